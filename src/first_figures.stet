// The first round's numbers in a batch of the CSV's rows, and the rules that they're proved to
// keep.
part proofs/first_figures

import ./csv_figures { Baseline, Figure, block_size, has_totals, set_offers_and_verdicts }
import ./endings { Verdict, plain_verdict }
import ./lane_holdings { Registrar, Rounds, are_others_right, is_holding }
import ./model { buys, early_shares, early_total, uses_ceiling }
import ./ownership { is_vote_limit, most_new_votes }
import ./rows { Lanes, WholeRow, all_lanes, has_lane, width }
import ./solver { Batch, Solver }
import ./splits { is_possible }
import ./terms { Company, Dollars, Offer, max_dollars }

// For each agreement, `early` has its shares, and `by_ceiling` the lanes that use its ceiling.
pub spec fn is_right_row(
  company: Company,
  early: [WholeRow],
  by_ceiling: [Lanes],
  block: [WholeRow],
  lane: Int,
) -> Bool {
  if not (0 <= lane < width and early.size == by_ceiling.size and block.size == block_size) {
    return false
  }

  valuation = Dollars.of(block[Int(Figure.valuation)][lane]) else return false
  raise = Dollars.of(block[Int(Figure.raise)][lane]) else return false
  verdict = Verdict.all.get(block[Int(Figure.verdict)][lane]) else return false
  offer = Offer { valuation, raise }
  if not verdict.settles() { return verdict == plain_verdict(company, offer) }

  is_possible(company, offer) and is_right_table(company, offer, Table {
    verdict: Int(verdict),
    votes: block[Int(Figure.votes)][lane],
    total: block[Int(Figure.total)][lane],
    pool: block[Int(Figure.pool)][lane],
    sold: block[Int(Figure.sold)][lane],
    early: early.map(shares => shares[lane]),
    by_ceiling: by_ceiling.map(lanes => has_lane(lanes, lane)),
  })
}

// What a row says of a round that settles.
pub spec data Table {
  verdict: Int,
  votes: Int,
  total: Int,
  pool: Int,
  sold: Int,
  early: List<Int>,
  by_ceiling: List<Bool>,
}

pub spec fn is_right_table(company: Company, offer: Offer, row: Table) -> Bool {
  (team, converted) = (company.held_by(:team), row.early.sum())
  prices = model.prices(offer.valuation, company.today(), converted, row.pool - company.pool)

  // The holdings add up exactly to the total.
  company.holders.sum(holder => holder.shares) + converted + row.pool + row.sold == row.total
    // Each early investor gets the whole shares that the better clause buys, and it's named.
    and row.early == company.agreements.map(agreement => early_shares(agreement, prices))
    and row.by_ceiling == company.agreements.map(agreement => uses_ceiling(agreement, prices))
    // The new investors get the whole shares that they pay for, and the pool is topped up.
    and row.sold == buys(offer.raise, row.total - row.sold, offer.valuation)
    and row.pool == max(buys(company.pool_target, row.total, 10_000), company.pool)
    // The team is in control exactly when its votes are above the threshold.
    and row.votes == team + company.held_by(:investor) + converted + row.sold
    and is_right_verdict(company, row.votes, row.verdict)
}

pub spec fn is_right_verdict(company: Company, votes: Int, verdict: Int) -> Bool {
  is_kept = company.held_by(:team) * 10_000 > company.control_above * votes
  verdict == Int(if is_kept { Verdict.in_control } else { Verdict.control_lost })
}

pub type FirstTabulator {
  pub readonly solver: Solver,
  registrar: Registrar,
  most_new_votes: Int,
  baseline: Baseline,
}
  claim @registrar.company == @solver.company and @baseline.is_of(@solver.company)
  claim is_vote_limit(@solver.company, @solver.company.control_above, @most_new_votes)

pub fn FirstTabulator.new(take company: Company) -> FirstTabulator {
  require company.later.is_empty()
  claim result.solver.company == company

  FirstTabulator {
    registrar: Registrar(company),
    most_new_votes: most_new_votes(company, company.control_above),
    baseline: Baseline(company),
    solver: Solver(company),
  }
}

// Fills in every lane's figures. It panics if the solver's floats were wrong.
pub simd fn FirstTabulator.fill(
  self,
  batch: Batch,
  edit early: [WholeRow],
  edit by_ceiling: [Lanes],
  edit block: [WholeRow],
) {
  require early.size == by_ceiling.size, block.size == block_size
  spec company = @solver.company
  claim every lane in 0..width { is_right_row(company, early, by_ceiling, block, lane) }

  verdicts = @verdicts(batch)
  if not @is_all_possible(batch) and not @confirms_verdicts(batch.rounds, verdicts) {
    panic("a verdict failed its check")
  }

  rounds = batch.settled_rounds()
  if batch.settled != 0 {
    @registrar.find_holdings(rounds, edit early, edit by_ceiling)
    @baseline.set_totals(rounds, edit block)
  }

  set_offers_and_verdicts(batch.rounds, verdicts, edit block)
  prove every lane in 0..width { is_right_row(company, early, by_ceiling, block, lane) } by {
    offer = batch.rounds.offer(lane)
    if has_lane(batch.settled, lane) {
      prove is_possible(company, offer) and rounds.is_like(batch.rounds, lane)
      prove has_totals(company, rounds.issue(lane), block, lane)
      new_votes = rounds.converted[lane] + rounds.sold[lane]
      new_votes_decide(company, @most_new_votes, new_votes, verdicts[lane])
      prove is_right_verdict(company, block[Int(Figure.votes)][lane], verdicts[lane])
      prove every at, agreement in company.agreements {
        is_holding(agreement, rounds, company.today(), early[at], by_ceiling[at])
      }

      a_settled_row_is_right(company, rounds, early, by_ceiling, block, lane)
    } else {
      prove verdicts[lane] == Int(plain_verdict(company, offer))
    }
  }
}

inline fn FirstTabulator.verdicts(self, batch: Batch) -> WholeRow {
  claim every k in 0..width { result[k] == @verdict(batch, k) }

  var verdicts = [0; width]
  for k in 0..width { verdicts[k] = @verdict(batch, k) }
  verdicts
}

inline fn FirstTabulator.verdict(self, batch: Batch, k: Int) -> Int {
  require 0 <= k < width

  is_kept = batch.rounds.converted[k] + batch.rounds.sold[k] <= @most_new_votes
  settled = if is_kept { Int(Verdict.in_control) } else { Int(Verdict.control_lost) }
  unsettled = if has_lane(batch.impossible, k) {
    Int(Verdict.impossible)
  } else {
    Int(Verdict.wiped_out)
  }

  if has_lane(batch.settled, k) { settled } else { unsettled }
}

// In most batches every lane settles, and one offer that's no better than any is still possible.
inline fn FirstTabulator.is_all_possible(self, batch: Batch) -> Bool {
  claim if result {
    every k in 0..width {
      has_lane(batch.settled, k) and is_possible(@solver.company, batch.rounds.offer(k))
    }
  }

  var valuation = max_dollars, raise = 1
  for k in 0..width {
    valuation = min(valuation, batch.rounds.valuation[k])
    raise = max(raise, batch.rounds.raise[k])
  }

  worst = Offer { valuation, raise }
  if batch.settled != all_lanes or @solver.auditor.is_impossible(worst) { return false }
  prove every k in 0..width { is_possible(@solver.company, batch.rounds.offer(k)) } by {
    splits.better_offer_stays_possible(@solver.company, batch.rounds.offer(k), worst)
  }

  true
}

fn FirstTabulator.confirms_verdicts(self, rounds: Rounds, codes: WholeRow) -> Bool {
  claim if result {
    every k in 0..width {
      codes[k] == Int(plain_verdict(@solver.company, rounds.offer(k)))
    }
  }

  // The lanes run from worst to best, and the auditor is quickest the other way.
  var offers = [rounds.offer(0); width], verdicts = [Verdict.impossible; width]
  for at in 0..width {
    offers[at] = rounds.offer(width - 1 - at)
    verdicts[at] = Verdict.all[codes[width - 1 - at]]
  }

  prove every k in 0..width {
    offers[width - 1 - k] == rounds.offer(k) and Int(verdicts[width - 1 - k]) == codes[k]
  }

  @solver.auditor.confirms_verdicts(offers, verdicts)
}
