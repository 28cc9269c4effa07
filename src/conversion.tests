import random
import ./pricing { Counts, best_deal }
import ./samples { Scale, any_company, any_offer }
import ./terms { max_existing_shares, max_shares }

test "an agreement buys what it does in integers, on each side of the quick limit" (
  seed: u64,
  scale: Scale,
) {
  var rng = random.new(seed)
  valuation = any_offer(edit rng, scale).valuation
  for agreement in any_company(edit rng, scale).agreements {
    early = Early(agreement)
    limit = early.most_quick_shares.to_int() else panic("the limit is a whole number")
    for shares in [valuation, valuation + 1, limit, limit + 1, 100 * limit] {
      existing = min(shares, max_existing_shares)
      counts = Counts { existing, converted: 0, top_up: 0, sold: 0 }
      expected = best_deal(agreement, valuation, counts).price.shares_for(agreement.amount)
      if expected > max_shares { continue }

      prices = PriceRows {
        valuation: [F64(valuation); width],
        pre_money: [F64(existing); width],
        per_dollar: [F64(existing) * raised_ratio(1.0, F64(valuation)); width],
        basis: [F64(existing); width],
      }

      var total = [0.0; width]
      add_shares([early], prices, F64(existing), edit total)
      expect total[0] == F64(Int(expected))
    }
  }
}
