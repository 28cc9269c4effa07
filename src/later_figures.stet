// The later rounds' numbers in a batch of the CSV's rows, and the rules that they're proved to
// keep.
part proofs/later_figures

import ./csv_figures { Baseline, Figure, block_size, has_totals, set_offers_and_verdicts }
import ./endings { Outcome, Verdict, plain_verdict_of_outcome }
import ./follower { Course, Follower, is_course }
import ./lane_holdings { Rounds }
import ./later_model { after }
import ./pricing { Counts }
import ./rows { WholeRow, width }
import ./terms { Company, Offer }

// Each later round's block is what the plain version makes of the round that `first` shows.
pub spec fn is_followed(company: Company, first: [WholeRow], later: [WholeRow], lane: Int) -> Bool {
  later.size == block_size * company.later.size and every at in 0..company.later.size {
    any outcome: Outcome {
      shows(company, first, lane, outcome)
        and follows_from(company, outcome, at + 1, block_at(later, at), lane)
    }
  }
}

spec fn block_at(blocks: [WholeRow], at: Int) -> [WholeRow] {
  require 0 <= at, block_size * (at + 1) <= blocks.size

  blocks[block_size * at..block_size * (at + 1)]
}

spec fn shows(company: Company, first: [WholeRow], lane: Int, outcome: Outcome) -> Bool {
  if not (0 <= lane < width and first.size == block_size) { return false }

  verdict = Verdict.all.get(first[Int(Figure.verdict)][lane]) else return false
  match outcome {
    :impossible => verdict is :impossible
    :wiped_out => verdict is :wiped_out
    :settled(counts) => verdict.settles()
      and first[Int(Figure.total)][lane] == counts.issue().total(company.today())
      and first[Int(Figure.pool)][lane] == company.pool + counts.top_up
      and first[Int(Figure.sold)][lane] == counts.sold
  }
}

spec fn follows_from(
  company: Company,
  outcome: Outcome,
  round: Int,
  block: [WholeRow],
  lane: Int,
) -> Bool {
  if not (0 <= lane < width and block.size == block_size) { return false }

  verdict = plain_verdict_of_outcome(company, outcome)
  if block[Int(Figure.verdict)][lane] != Int(verdict) { return false }
  if not verdict.settles() { return true }

  :settled(start) = outcome else return false
  has_totals(company, after(company, start.issue(), round), block, lane)
}

pub type LaterTabulator { pub readonly follower: Follower, baseline: Baseline }
  claim @baseline.is_of(@follower.company)

pub fn LaterTabulator.new(company: Company) -> LaterTabulator {
  claim result.follower.company == company

  LaterTabulator { follower: Follower(company), baseline: Baseline(company) }
}

// Follows each lane from the block of its first round.
pub fn LaterTabulator.fill(self, first: [WholeRow], edit later: [WholeRow]) {
  require first.size == block_size, later.size == block_size * @follower.company.later.size
  spec company = @follower.company
  claim every lane in 0..width { is_followed(company, first, later, lane) }

  if later.is_empty() { return }  // This only saves time.

  outcomes = List.filled_by(width, lane => first_outcome(@follower, first, lane))
  courses = outcomes.map(outcome => @follower.follow(outcome))
  verdicts = judge_all(@follower, courses)
  for at, round in @follower.company.later {
    invariant every done in 0..at {
      has_round(company, courses, verdicts, done + 1, block_at(later, done))
    }

    edit block = later[block_size * at..block_size * (at + 1)]
    @set_round(courses, verdicts, at + 1, round.offer, edit block)
  }

  prove every lane in 0..width { is_followed(company, first, later, lane) } by {
    prove every at in 0..company.later.size {
      follows_from(company, outcomes[lane], at + 1, block_at(later, at), lane)
    } by {
      a_course_is_followed(company, outcomes, courses, verdicts, at + 1, block_at(later, at), lane)
    }
  }
}

fn first_outcome(follower: Follower, first: [WholeRow], lane: Int) -> Outcome {
  require 0 <= lane < width, first.size == block_size
  claim shows(follower.company, first, lane, result)

  verdict = Verdict.all[first[Int(Figure.verdict)][lane]]
  if not verdict.settles() {
    return if verdict is :impossible { :impossible } else { :wiped_out }
  }

  top_up = first[Int(Figure.pool)][lane] - follower.company.pool
  sold = first[Int(Figure.sold)][lane]
  converted = first[Int(Figure.total)][lane] - follower.today - top_up - sold
  :settled(Counts { today: follower.today, converted, top_up, sold })
}

inline fn judge_all(follower: Follower, courses: [Course]) -> WholeRow {
  require courses.size == width
  claim every k in 0..width { result[k] == Int(follower.judge(courses[k])) }

  var verdicts = [0; width]
  for k in 0..width { verdicts[k] = Int(follower.judge(courses[k])) }
  verdicts
}

simd fn LaterTabulator.set_round(
  self,
  courses: [Course],
  verdicts: WholeRow,
  round: Size,
  offer: Offer,
  edit block: [WholeRow],
) {
  require courses.size == width, block.size == block_size
  claim has_round(@follower.company, courses, verdicts, round, block)

  rounds = in_lanes(courses, round, offer)
  @baseline.set_totals(rounds, edit block)
  set_offers_and_verdicts(rounds, verdicts, edit block)
}

// A lane that doesn't settle prints none of these counts, and gets zeros.
inline fn in_lanes(courses: [Course], round: Size, offer: Offer) -> Rounds {
  require courses.size == width
  claim every k in 0..width {
    if courses[k] is :settled(all) { all.get(round)?.issue() == result.issue(k) }
  }

  var rounds = Rounds {
    valuation: [offer.valuation; width],
    raise: [offer.raise; width],
    converted: [0; width],
    top_up: [0; width],
    sold: [0; width],
  }

  for k in 0..width {
    :settled(all) = courses[k] else continue
    Counts { converted, top_up, sold, .. } = all[round]
    (rounds.converted[k], rounds.top_up[k], rounds.sold[k]) = (converted, top_up, sold)
  }

  rounds
}
