// The numbers that later rounds add to a batch of the CSV's rows.
part proofs/later_figures

import ./csv_figures { Figure, first_early }
import ./csv_prices { shown_prices }
import ./endings { Outcome, Verdict, plain_verdict_of_outcome }
import ./follower { Course, Follower, is_course }
import ./later_model { after }
import ./pricing { Counts }
import ./rows { WholeRow, whole_parts, width }
import ./terms { Company, Dollars }

// These stand as they are after the last round,
pub type LastFigure = verdict | votes | total | pool

// and are followed by these for each later round.
pub type RoundFigure = sold | price_dollars | price_zeros | price_fraction

pub inline fn RoundFigure.index(self, round: Size) -> Size {
  LastFigure.all.size + RoundFigure.all.size * round + Int(self)
}

pub fn count(company: Company) -> Size {
  if company.later.is_empty() { 0 } else { RoundFigure.sold.index(company.later.size) }
}

// The figures are what the plain version makes of the first round that `first` shows.
pub spec fn is_followed(
  company: Company,
  first: [WholeRow],
  figures: [WholeRow],
  lane: Int,
) -> Bool {
  any outcome: Outcome {
    shows(company, first, lane, outcome) and follows_from(company, figures, lane, outcome)
  }
}

spec fn shows(company: Company, first: [WholeRow], lane: Int, outcome: Outcome) -> Bool {
  if not (0 <= lane < width and first.size >= first_early) { return false }

  verdict = Verdict.all.get(first[Int(Figure.verdict)][lane]) else return false
  match outcome {
    :impossible => verdict is :impossible
    :wiped_out => verdict is :wiped_out
    :settled(counts) => verdict.settles()
      and first[Int(Figure.total)][lane] == counts.issue().total(company.today())
      and first[Int(Figure.pool)][lane] == company.pool + counts.top_up
      and first[Int(Figure.sold)][lane] == counts.sold
  }
}

spec fn follows_from(company: Company, figures: [WholeRow], lane: Int, outcome: Outcome) -> Bool {
  rounds = company.later.size
  if not (0 <= lane < width and figures.size == RoundFigure.sold.index(rounds)) { return false }

  verdict = plain_verdict_of_outcome(company, outcome)
  if figures[Int(LastFigure.verdict)][lane] != Int(verdict) { return false }
  if not verdict.settles() { return true }

  :settled(start) = outcome else return false
  last = after(company, start.issue(), rounds)
  figures[Int(LastFigure.total)][lane] == last.total(company.today())
    and figures[Int(LastFigure.pool)][lane] == company.pool + last.top_up
    and figures[Int(LastFigure.votes)][lane]
      == company.held_by(:team) + company.held_by(:investor) + last.converted + last.sold
    and every round in 0..rounds {
      figures[RoundFigure.sold.index(round)][lane] == after(company, start.issue(), round + 1).sold
    }
}

// Follows each lane from the figures of its first round.
pub fn fill(follower: Follower, first: [WholeRow], edit figures: [WholeRow]) {
  require first.size >= first_early
  require figures.size == RoundFigure.sold.index(follower.company.later.size)
  claim every lane in 0..width { is_followed(follower.company, first, figures, lane) }

  company = follower.company
  outcomes = List.filled_by(width, lane => first_outcome(follower, first, lane))
  courses = outcomes.map(outcome => follower.follow(outcome))
  set_last(follower, courses, edit figures)
  for at, round in company.later { set_round(courses, at, round.offer.valuation, edit figures) }

  prove every lane in 0..width { is_followed(company, first, figures, lane) } by {
    a_course_is_followed(company, outcomes, courses, figures, lane)
  }
}

fn set_last(follower: Follower, courses: [Course], edit figures: [WholeRow]) {
  require courses.size == width, figures.size >= LastFigure.all.size
  claim every k in 0..width {
    figures[Int(LastFigure.verdict)][k] == Int(follower.judge(courses[k]))
  }

  claim has_totals(follower.company, courses, figures)

  company = follower.company
  (last, todays_votes) =
    (company.later.size, company.shares_of(:team) + company.shares_of(:investor))
  figures[Int(LastFigure.verdict)] = row_of(lane => Int(follower.judge(courses[lane])))
  figures[Int(LastFigure.votes)] =
    row_after(courses, last, counts => todays_votes + counts.converted + counts.sold)
  figures[Int(LastFigure.total)] = row_after(courses, last, counts => counts.total())
  figures[Int(LastFigure.pool)] = row_after(courses, last, counts => company.pool + counts.top_up)
}

fn first_outcome(follower: Follower, first: [WholeRow], lane: Int) -> Outcome {
  require 0 <= lane < width, first.size >= first_early
  claim shows(follower.company, first, lane, result)

  verdict = Verdict.all[first[Int(Figure.verdict)][lane]]
  if not verdict.settles() {
    return if verdict is :impossible { :impossible } else { :wiped_out }
  }

  top_up = first[Int(Figure.pool)][lane] - follower.company.pool
  sold = first[Int(Figure.sold)][lane]
  converted = first[Int(Figure.total)][lane] - follower.today - top_up - sold
  :settled(Counts { today: follower.today, converted, top_up, sold })
}

simd fn set_round(courses: [Course], at: Size, valuation: Dollars, edit figures: [WholeRow]) {
  require courses.size == width
  spec start = RoundFigure.sold.index(at)
  claim has_sold(courses, at, figures[start])
  claim every index in 0..start { figures[index] == (old figures)[index] }

  pre_money = row_after(courses, at + 1, counts => counts.total() - counts.sold)
  var prices = [0.0; width]
  for k in 0..width { prices[k] = F64(valuation) / F64(pre_money[k]) }

  shown = shown_prices(prices)
  figures[RoundFigure.sold.index(at)] = row_after(courses, at + 1, counts => counts.sold)
  figures[RoundFigure.price_dollars.index(at)] = whole_parts(shown.dollars)
  figures[RoundFigure.price_zeros.index(at)] = whole_parts(shown.zeros)
  figures[RoundFigure.price_fraction.index(at)] = whole_parts(shown.fraction)
}

// A lane that doesn't settle prints no such figure. It gets a 1, which still makes a finite price.
inline fn row_after(courses: [Course], round: Size, figure: pure fn(Counts) -> Int) -> WholeRow {
  row_of(lane => if courses[lane] is :settled(rounds) { figure(rounds[round]) } else { 1 })
}

inline fn row_of(figure: pure fn(Int) -> Int) -> WholeRow {
  claim every lane in 0..width { result[lane] == figure(lane) }

  var row = [0; width]
  for lane in 0..width { row[lane] = figure(lane) }
  row
}
