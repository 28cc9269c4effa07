// Why the exact sum of the stakes tells whether terms are possible.
part of promises

// The agreements' stakes come to `over / under`. At a multiple of that scale, none is rounded.
spec fn is_worth(
  agreements: [Agreement],
  company: Company,
  offer: Offer,
  over: Int,
  under: Int,
) -> Bool {
  under > 0 and every multiple: Multiple {
    multiple.times <= 0
      or early_total(agreements, bare_prices(company, offer, under * multiple.times))
        == over * multiple.times
  }
}

spec data Multiple { times: Int }

proof fn worth_at(
  agreements: [Agreement],
  company: Company,
  offer: Offer,
  worth: (Int, Int),
  multiple: Multiple,
) {
  require is_worth(agreements, company, offer, worth.0, worth.1), multiple.times > 0
  claim early_total(agreements, bare_prices(company, offer, worth.1 * multiple.times))
    == worth.0 * multiple.times
}

proof fn buys_exactly(amount: Int, shares: Int, cost: Int, bought: Int) {
  require amount > 0, cost > 0, bought >= 0
  claim if amount * shares <= bought * cost { model.buys(amount, shares, cost) <= bought }
  claim if amount * shares == bought * cost { model.buys(amount, shares, cost) == bought }
}

spec fn better_stake(agreement: Agreement, company: Company, offer: Offer) -> (Int, Int) {
  by_discount = (agreement.amount * 100_000_000, 10_000 - agreement.discount)
  ceiling = agreement.ceiling else return by_discount
  over = agreement.amount * bare_prices(company, offer, 1).basis(ceiling.basis)
  if by_discount.0 * ceiling.valuation < over * by_discount.1 {
    (over, ceiling.valuation)
  } else {
    by_discount
  }
}

proof fn stake_is_the_better(
  agreement: Agreement,
  company: Company,
  offer: Offer,
  over: Int,
  under: Int,
) {
  require (over, under) == better_stake(agreement, company, offer)
  claim is_worth([agreement], company, offer, over, under)

  prove every multiple: Multiple {
    if multiple.times > 0 {
      early_total([agreement], bare_prices(company, offer, under * multiple.times))
        == over * multiple.times
    }
  } by {
    stake_scales(agreement, company, offer, over, under, multiple.times)
  }
}

proof fn stake_scales(
  agreement: Agreement,
  company: Company,
  offer: Offer,
  over: Int,
  under: Int,
  times: Int,
) {
  require (over, under) == better_stake(agreement, company, offer), times > 0
  claim early_shares(agreement, bare_prices(company, offer, under * times)) == over * times

  (amount, paid) = (agreement.amount, 10_000 - agreement.discount)
  bare = bare_prices(company, offer, under * times)
  mul_nonnegative(over * paid - amount * 100_000_000 * under, times)
  buys_exactly(amount * 10_000, bare.pre_money, paid, over * times)
  if agreement.ceiling is some(ceiling) {
    basis = bare_prices(company, offer, 1).basis(ceiling.basis)
    buys_exactly(amount, basis * under * times, ceiling.valuation, over * times)
  }
}

proof fn stakes_add(company: Company, offer: Offer, at: Int, sum: (Int, Int), next: (Int, Int)) {
  require 0 <= at < company.agreements.size
  require is_worth(company.agreements[..at], company, offer, sum.0, sum.1)
  require is_worth([company.agreements[at]], company, offer, next.0, next.1)
  claim is_worth(
    company.agreements[..at + 1],
    company,
    offer,
    sum.0 * next.1 + next.0 * sum.1,
    sum.1 * next.1,
  )

  prove every multiple: Multiple {
    if multiple.times > 0 {
      early_total(
        company.agreements[..at + 1],
        bare_prices(company, offer, sum.1 * next.1 * multiple.times),
      ) == (sum.0 * next.1 + next.0 * sum.1) * multiple.times
    }
  } by {
    worth_at(company.agreements[..at], company, offer, sum, Multiple {
      times: next.1 * multiple.times,
    })

    worth_at([company.agreements[at]], company, offer, next, Multiple {
      times: sum.1 * multiple.times,
    })
  }
}

proof fn stakes_decide(company: Company, offer: Offer, over: Int, under: Int) {
  require is_worth(company.agreements, company, offer, over, under)
  claim is_possible(company, offer) == (over < room(company, offer) * under)

  if over >= room(company, offer) * under {
    splits.no_room_is_impossible(company, offer, under)
  } else {
    // At this scale, what's left of the room is more than rounding up can take.
    times = (max_dollars + 1) * company.agreements.size + 1
    splits.a_holder_adds_little(company.agreements, bare_prices(company, offer, under * times))
    splits.room_is_possible(company, offer, under * times)
  }
}
