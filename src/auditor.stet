// Checks what the solver's floats find. It works in integers, and is proved to agree with the plain
// version.
part answer_bounds, proofs/answer_bounds

import ./exact_ladder { ExactLadder, Micros, micro_prices, micros_per_dollar }
import ./model { Issue, Prices, answer, early_total, is_owed, times }
import ./promises
import ./splits { Split, is_possible, keeps_promises }
import ./terms { Company, ExistingShares, Offer, Shares, max_growth, whole }

pub type Auditor {
  pub readonly company: Company,
  pub readonly today: ExistingShares,
  pub readonly limit: Shares,
  ladder: ExactLadder,
}
  claim @today == @company.today() and @limit == model.limit(@company)
  claim @ladder.is_of(@company.agreements)

pub fn Auditor.new(company: Company) -> Auditor {
  claim result.company == company

  today = company.existing_shares()
  Auditor { company, today, limit: today * max_growth, ladder: ExactLadder(company.agreements) }
}

// Exact fractions decide only the terms that are too close for the ladder to call.
pub fn Auditor.is_impossible(self, offer: Offer) -> Bool {
  claim result == not is_possible(@company, offer)

  scale = micros_per_dollar / whole
  proof splits.no_room_is_impossible(@company, offer, scale)
  pool = (offer.valuation + offer.raise) * @company.pool_target * scale
  room = offer.valuation * micros_per_dollar - pool
  if room <= 0 or @least_worth(room, pool) is some(least) and least >= room { return true }

  if @most_worth(room, pool + 1) is some(most) and most < room - @company.agreements.size {
    proof splits.room_is_possible(@company, offer, scale)
    return false
  }

  promises.is_impossible(@company, offer)
}
