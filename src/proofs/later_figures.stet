// Why each lane's course makes the right figures.
part of later_figures

spec fn has_sold(courses: [Course], at: Int, sold: WholeRow) -> Bool {
  courses.size == width and every k in 0..width {
    if courses[k] is :settled(rounds) { rounds.get(at + 1)?.sold == sold[k] }
  }
}

spec fn has_totals(company: Company, courses: [Course], figures: [WholeRow]) -> Bool {
  courses.size == width and figures.size >= LastFigure.all.size and every k in 0..width {
    if courses[k] is :settled(rounds) {
      rounds.get(company.later.size) is some(last)
        and figures[Int(LastFigure.total)][k] == last.total()
        and figures[Int(LastFigure.pool)][k] == company.pool + last.top_up
        and figures[Int(LastFigure.votes)][k]
          == company.held_by(:team) + company.held_by(:investor) + last.converted + last.sold
    }
  }
}

spec fn has_last(
  company: Company,
  outcomes: [Outcome],
  courses: [Course],
  figures: [WholeRow],
) -> Bool {
  outcomes.size == width and has_totals(company, courses, figures) and every k in 0..width {
    figures[Int(LastFigure.verdict)][k] == Int(plain_verdict_of_outcome(company, outcomes[k]))
  }
}

proof fn a_course_is_followed(
  company: Company,
  outcomes: [Outcome],
  courses: [Course],
  figures: [WholeRow],
  lane: Int,
) {
  require 0 <= lane < width, figures.size == RoundFigure.sold.index(company.later.size)
  require has_last(company, outcomes, courses, figures)
  require is_course(company, outcomes[lane], courses[lane])
  require every at in 0..company.later.size {
    has_sold(courses, at, figures[RoundFigure.sold.index(at)])
  }

  claim follows_from(company, figures, lane, outcomes[lane])

  follower.a_wipeout_lasts(company, outcomes[lane], courses[lane])
}
