// Why a comparison of worths puts counts on one side of the answer.
part of auditor

spec fn worth_of(prices: Prices) -> Int { prices.valuation * micros_per_dollar }

proof fn worth_covers_shares(
  company: Company,
  offer: Offer,
  split: Split,
  micro: Prices,
  worth: Int,
) {
  spec prices = split.prices(company, offer)
  spec count = company.agreements.size

  require micro == micro_prices(micro.post_basis, micro.pre_basis), micro.is_sound()
  require prices.is_sound(), prices.pre_money > 0
  require prices.post_basis * worth_of(prices) <= prices.pre_money * micro.post_basis
  require prices.pre_basis * worth_of(prices) <= prices.pre_money * micro.pre_basis
  require early_total(company.agreements, micro) <= worth
  require (worth + count) * prices.pre_money < (split.converted - count) * worth_of(prices)

  claim split.converted > early_total(company.agreements, prices) + count

  splits.early_total_scales(company.agreements, prices, micro, prices.pre_money, worth_of(prices))
}

proof fn worth_owes_shares(
  company: Company,
  offer: Offer,
  issue: Issue,
  micro: Prices,
  worth: Int,
) {
  spec prices = issue.prices(company, offer)
  spec count = company.agreements.size

  require micro == micro_prices(micro.post_basis, micro.pre_basis), micro.is_sound()
  require prices.post_basis * worth_of(prices) >= prices.pre_money * micro.post_basis
  require prices.pre_basis * worth_of(prices) >= prices.pre_money * micro.pre_basis
  require early_total(company.agreements, micro) >= worth
  require worth * prices.pre_money >= (issue.converted + count) * worth_of(prices)

  claim issue.converted <= early_total(company.agreements, prices)

  splits.early_total_scales(company.agreements, micro, prices, worth_of(prices), prices.pre_money)
}

proof fn the_rest_is_owed(company: Company, offer: Offer, issue: Issue, total: Int) {
  spec limit = model.limit(company)

  require issue.converted <= min(model.converted_owed(company, offer, issue), limit)
  require issue.top_up <= limit, issue.sold <= limit, 0 <= total <= issue.total(company.today())
  require issue.top_up == 0 or (company.pool + issue.top_up) * 10_000 <= total * company.pool_target
  require issue.sold * (offer.valuation + offer.raise) <= total * offer.raise

  claim is_owed(company, offer, issue)
}

// Otherwise, stretch the split until it only just holds the answer. It would still give everyone
// more than they're owed, yet one of its counts would be the answer's.
proof fn a_split_bounds_the_answer(company: Company, offer: Offer, split: Split) {
  spec issue = answer(company, offer)

  require keeps_promises(company, offer, split)

  claim is_possible(company, offer)
  claim issue.converted * split.parts <= split.converted
  claim issue.top_up * split.parts <= split.top_up and issue.sold * split.parts <= split.sold

  splits.is_positive(company, offer, split)
  converted = Stretch { over: issue.converted, under: split.converted }
  pool = Stretch {
    over: company.pool + issue.top_up,
    under: company.pool * split.parts + split.top_up,
  }

  sold = Stretch { over: issue.sold, under: split.sold }
  longest = longer(longer(converted, pool), sold)
  if longest.over * split.parts > longest.under {
    a_stretched_split_has_room(company, offer, split, issue, longest.over, longest.under)
  } else {
    unstretched = Stretch { over: 1, under: split.parts }
    stretches_are_ordered(converted, longest, unstretched)
    stretches_are_ordered(pool, longest, unstretched)
    stretches_are_ordered(sold, longest, unstretched)
  }
}

spec data Stretch { over: Int, under: Int }

spec fn Stretch.is_within(self, other: Stretch) -> Bool {
  @over * other.under <= other.over * @under
}

spec fn longer(one: Stretch, other: Stretch) -> Stretch {
  opaque

  claim (result == one or result == other) and one.is_within(result) and other.is_within(result)

  if one.is_within(other) { other } else { one }
}

proof fn stretches_are_ordered(short: Stretch, middle: Stretch, long: Stretch) {
  require short.under > 0, middle.under > 0, long.under > 0
  require short.is_within(middle), middle.is_within(long)
  claim short.is_within(long)
}

proof fn a_stretched_split_has_room(
  company: Company,
  offer: Offer,
  split: Split,
  issue: Issue,
  over: Int,
  under: Int,
) {
  require keeps_promises(company, offer, split), is_owed(company, offer, issue)
  require over * split.parts > under > 0
  require issue.converted * under <= over * split.converted, issue.sold * under <= over * split.sold
  require (company.pool + issue.top_up) * under
    <= over * (company.pool * split.parts + split.top_up)
  claim issue.converted * under < over * split.converted and issue.sold * under < over * split.sold
  claim (company.pool + issue.top_up) * under < over * (company.pool * split.parts + split.top_up)

  splits.is_positive(company, offer, split)
  times(over, 0, split.parts)
  (these, those) = (issue.prices(company, offer), split.prices(company, offer))
  mul_nonnegative(company.pool, over * split.parts - under)
  prove these.pre_money * under <= over * those.pre_money

  prove issue.converted * under < over * split.converted by {
    splits.early_total_scales(company.agreements, these, those, over, under)
  }

  prove issue.sold * under < over * split.sold by {
    model.buys_at_least(offer.raise, these.pre_money, offer.valuation, issue.sold)
    times(these.pre_money * under, over * those.pre_money, offer.raise)
    times(split.sold * offer.valuation, offer.raise * those.pre_money, over)
  }

  (target, pool) = (company.pool_target, company.pool * split.parts + split.top_up)
  (total, split_total) = (these.pre_money + issue.sold, those.pre_money + split.sold)
  if issue.top_up == 0 {
    // Today's pool doesn't stretch with the split, so it falls short of the split's.
    times(company.pool * split.parts, pool, under)
    times(over * split.parts, under, pool)
    times(over * pool, company.pool * under, split.parts)
  } else {
    times((company.pool + issue.top_up) * 10_000, target * total, under)
    mul_nonnegative(target, over * split_total - total * under)
    times(pool * 10_000, target * split_total, over)
  }
}
