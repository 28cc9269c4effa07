// What it means for terms to be possible: some split of the company keeps every promise in full.
// Like the plain version, this is only for claims to refer to.
part proofs/splits

import ./model { Issue, Prices, buys, early_shares, early_total, is_no_worse, times }
import ./terms { Agreement, Company, Offer, max_dollars }

// The new shares of a round, in fractions: each share is cut into `parts`, and these count parts.
// Its numbers have no limit.
pub spec data Split { parts: Int, converted: Int, top_up: Int, sold: Int }

pub spec fn Split.prices(self, company: Company, offer: Offer) -> Prices {
  model.prices(offer.valuation, company.today() * @parts, @converted, @top_up)
}

// Everyone has more than they were promised, even if each early investor's parts are rounded up.
pub spec fn keeps_promises(company: Company, offer: Offer, split: Split) -> Bool {
  opaque

  prices = split.prices(company, offer)
  pool = company.pool * split.parts + split.top_up
  split.parts >= 1
    and split.top_up >= 0
    and split.converted > early_total(company.agreements, prices) + company.agreements.size
    and pool * 10_000 > company.pool_target * (prices.pre_money + split.sold)
    and split.sold * offer.valuation > offer.raise * prices.pre_money
}

pub spec fn is_possible(company: Company, offer: Offer) -> Bool {
  opaque

  any split: Split { keeps_promises(company, offer, split) }
}

// A higher valuation or a smaller raise never makes terms impossible.
pub proof fn better_offer_stays_possible(company: Company, better: Offer, worse: Offer) {
  require is_no_worse(better, worse)
  claim if is_possible(company, worse) { is_possible(company, better) }

  prove every split: Split {
    if keeps_promises(company, worse, split) { keeps_promises(company, better, split) }
  } by {
    better_offer_promises_less(company, better, worse, split)
  }
}

// The rest ties that to a sum of money, in ten-thousandths of a dollar. This is the pool's worth,
pub spec fn pool_worth(company: Company, offer: Offer) -> Int {
  (offer.valuation + offer.raise) * company.pool_target
}

// and this is what it leaves of the valuation, for the early investors and today's holders.
pub spec fn room(company: Company, offer: Offer) -> Int {
  offer.valuation * 10_000 - pool_worth(company, offer)
}

// The prices if today's holders had nothing, and a ten-thousandth of a dollar bought `scale`
// shares.
pub spec fn bare_prices(company: Company, offer: Offer, scale: Int) -> Prices {
  Prices {
    valuation: 1,
    pre_money: 10_000 * scale,
    post_basis: room(company, offer) * scale,
    pre_basis: pool_worth(company, offer) * scale,
  }
}

// Today's holders can't quite have nothing, and a pre-money ceiling counts what they do have.
pub spec fn with_a_holder(bare: Prices) -> Prices {
  Prices { ..bare, pre_basis: bare.pre_basis + 1 }
}
