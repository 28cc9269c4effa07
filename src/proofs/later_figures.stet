// Why each lane's course makes the right figures.
part of later_figures

spec fn are_courses(
  company: Company,
  outcomes: [Outcome],
  courses: [Course],
  verdicts: WholeRow,
) -> Bool {
  outcomes.size == width and courses.size == width and every k in 0..width {
    is_course(company, outcomes[k], courses[k])
      and verdicts[k] == Int(plain_verdict_of_outcome(company, outcomes[k]))
  }
}

spec fn has_round(
  company: Company,
  courses: [Course],
  verdicts: WholeRow,
  round: Int,
  block: [WholeRow],
) -> Bool {
  opaque

  courses.size == width and block.size == block_size and every k in 0..width {
    block[Int(Figure.verdict)][k] == verdicts[k]
      and if courses[k] is :settled(all) {
        all.get(round) is some(counts) and has_totals(company, counts.issue(), block, k)
      } else {
        true
      }
  }
}

proof fn a_course_is_followed(
  company: Company,
  outcomes: [Outcome],
  courses: [Course],
  verdicts: WholeRow,
  round: Int,
  block: [WholeRow],
  lane: Int,
) {
  require 0 <= lane < width, are_courses(company, outcomes, courses, verdicts)
  require has_round(company, courses, verdicts, round, block)
  claim follows_from(company, outcomes[lane], round, block, lane)

  follower.a_wipeout_lasts(company, outcomes[lane], courses[lane])
}
