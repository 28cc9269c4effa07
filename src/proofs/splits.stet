// Why a sum of money tells whether there's a split that keeps every promise.
part of splits

proof fn better_offer_promises_less(company: Company, better: Offer, worse: Offer, split: Split) {
  require is_no_worse(better, worse), keeps_promises(company, worse, split)
  claim keeps_promises(company, better, split)

  (dear, cheap) = (split.prices(company, better), split.prices(company, worse))
  model.early_total_grows(company.agreements, dear, cheap)
  product_grows(split.sold, worse.valuation, split.sold, better.valuation)
}

pub proof fn is_positive(company: Company, offer: Offer, split: Split) {
  require keeps_promises(company, offer, split)
  claim split.parts > 0 and split.converted > 0 and split.top_up >= 0 and split.sold > 0
  claim company.today() * split.parts >= company.pool * split.parts >= 0
  claim company.pool * split.parts + split.top_up > 0

  product_grows(company.pool, split.parts, company.today(), split.parts)
}

// A dollar buys at most `over / under` times as many shares at `these` prices as at `those`.
pub spec fn is_scaled(these: Prices, those: Prices, over: Int, under: Int) -> Bool {
  over > 0
    and under > 0
    and these.is_sound()
    and those.is_sound()
    and these.pre_money * those.valuation * under <= over * those.pre_money * these.valuation
    and these.post_basis * under <= over * those.post_basis
    and these.pre_basis * under <= over * those.pre_basis
}

proof fn buys_scaled(amount: Int, this: (Int, Int), that: (Int, Int), over: Int, under: Int) {
  require amount > 0, this.0 >= 0, this.1 > 0, that.0 >= 0, that.1 > 0, over > 0, under > 0
  require this.0 * that.1 * under <= over * that.0 * this.1
  claim buys(amount, this.0, this.1) * under <= over * (buys(amount, that.0, that.1) + 1)

  (few, many) = (buys(amount, this.0, this.1), buys(amount, that.0, that.1) + 1)
  times(few * this.1, amount * this.0, that.1 * under)
  times(amount * that.0, many * that.1, over * this.1)
}

proof fn early_shares_scale(
  agreement: Agreement,
  these: Prices,
  those: Prices,
  over: Int,
  under: Int,
) {
  require is_scaled(these, those, over, under)
  claim early_shares(agreement, these) * under <= over * (early_shares(agreement, those) + 1)

  (amount, paid) = (agreement.amount, 10_000 - agreement.discount)
  (this, that) =
    ((these.pre_money, these.valuation * paid), (those.pre_money, those.valuation * paid))
  buys_scaled(amount * 10_000, this, that, over, under)
  if agreement.ceiling is some(ceiling) {
    (basis, cost) = (ceiling.basis, ceiling.valuation)
    buys_scaled(amount, (these.basis(basis), cost), (those.basis(basis), cost), over, under)
  }
}

pub proof fn early_total_scales(
  agreements: [Agreement],
  these: Prices,
  those: Prices,
  over: Int,
  under: Int,
) {
  require is_scaled(these, those, over, under)
  claim early_total(agreements, these) * under
    <= over * (early_total(agreements, those) + agreements.size)

  if agreements.last() is some(last) {
    rest = agreements[..agreements.size - 1]
    early_total_scales(rest, these, those, over, under)
    early_shares_scale(last, these, those, over, under)
  }
}

// Terms are impossible if the early investors fill the room, even with their shares rounded down.
pub proof fn no_room_is_impossible(company: Company, offer: Offer, scale: Int) {
  require scale > 0
  claim if early_total(company.agreements, bare_prices(company, offer, scale))
      >= room(company, offer) * scale {
    not is_possible(company, offer)
  }

  prove every split: Split {
    if keeps_promises(company, offer, split) {
      early_total(company.agreements, bare_prices(company, offer, scale))
        < room(company, offer) * scale
    }
  } by {
    a_split_leaves_room(company, offer, split, scale)
  }
}

proof fn a_split_fills_the_pool(company: Company, offer: Offer, split: Split) {
  require keeps_promises(company, offer, split)
  claim (company.pool * split.parts + split.top_up) * 10_000 * offer.valuation
    > pool_worth(company, offer) * split.prices(company, offer).pre_money

  (pre_money, target) = (split.prices(company, offer).pre_money, company.pool_target)
  pool = company.pool * split.parts + split.top_up
  times(pool * 10_000, target * (pre_money + split.sold), offer.valuation)
}

proof fn a_split_leaves_room(company: Company, offer: Offer, split: Split, scale: Int) {
  require keeps_promises(company, offer, split), scale > 0
  claim early_total(company.agreements, bare_prices(company, offer, scale))
    < room(company, offer) * scale

  a_split_fills_the_pool(company, offer, split)
  (bare, prices) = (bare_prices(company, offer, scale), split.prices(company, offer))
  pool = company.pool * split.parts + split.top_up
  (left, others) = (room(company, offer) * scale, prices.pre_money - pool)
  room_is_scaled(bare, prices, room(company, offer), pool_worth(company, offer), pool, scale)
  early_total_scales(company.agreements, bare, prices, left, others)
  times(others, early_total(company.agreements, prices) + company.agreements.size, left)
  times(left, early_total(company.agreements, bare), others)
}

proof fn room_is_scaled(
  bare: Prices,
  prices: Prices,
  left: Int,
  worth: Int,
  pool: Int,
  scale: Int,
) {
  require scale > 0, worth >= 0, left + worth == prices.valuation * 10_000, prices.is_sound()
  require bare == Prices {
    valuation: 1,
    pre_money: 10_000 * scale,
    post_basis: left * scale,
    pre_basis: worth * scale,
  }

  require 0 < pool <= prices.pre_basis, 0 < prices.pre_money - pool <= prices.post_basis
  require pool * 10_000 * prices.valuation > worth * prices.pre_money
  claim is_scaled(bare, prices, left * scale, prices.pre_money - pool)
}

// Terms are possible if the early investors leave room, even with their shares rounded up.
pub proof fn room_is_possible(company: Company, offer: Offer, scale: Int) {
  require scale > 0
  require early_total(company.agreements, with_a_holder(bare_prices(company, offer, scale)))
      + company.agreements.size
    < room(company, offer) * scale
  claim is_possible(company, offer)

  // With enough shares, today's fit in what's left.
  (bare, left) = (with_a_holder(bare_prices(company, offer, scale)), room(company, offer) * scale)
  (spare, count) = (company.today() + 1, company.agreements.size)
  many = spare * left + count + 1
  split = grown_split(company, offer, many * scale)
  prices = split.prices(company, offer)
  grown_prices_are_scaled(prices, bare, many, spare)
  early_total_scales(company.agreements, prices, bare, many + spare, 1)
  times(early_total(company.agreements, bare) + count, left - 1, many + spare)
  grown_split_keeps_promises(company, offer, many * scale)
}

spec fn grown_split(company: Company, offer: Offer, scale: Int) -> Split {
  Split {
    parts: 1,
    converted: room(company, offer) * scale - company.today() - 1,
    top_up: pool_worth(company, offer) * scale + 1,
    sold: offer.raise * 10_000 * scale + 1,
  }
}

proof fn grown_prices_are_scaled(grown: Prices, bare: Prices, many: Int, spare: Int) {
  require many > 0, spare > 0, grown.valuation > 0
  require bare.valuation == 1, bare.pre_money > 0, bare.post_basis > 0, bare.pre_basis > 0
  require grown.pre_money == many * bare.pre_money * grown.valuation
  require grown.post_basis == many * bare.post_basis - 1
  require grown.pre_basis == many * (bare.pre_basis - 1) + spare
  claim is_scaled(grown, bare, many + spare, 1)
}

proof fn grown_split_keeps_promises(company: Company, offer: Offer, scale: Int) {
  spec split = grown_split(company, offer, scale)

  require scale > 0

  claim if split.converted
      > early_total(company.agreements, split.prices(company, offer)) + company.agreements.size {
    keeps_promises(company, offer, split)
  }
}

// One more share in a basis buys each investor at most a share for each of their dollars.
pub proof fn a_holder_adds_little(agreements: [Agreement], bare: Prices) {
  require bare.pre_basis >= 0
  claim early_total(agreements, with_a_holder(bare))
    <= early_total(agreements, bare) + max_dollars * agreements.size

  if agreements.last() is some(last) {
    a_holder_adds_little(agreements[..agreements.size - 1], bare)
  }
}
