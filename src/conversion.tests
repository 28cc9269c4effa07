import random
import ./pricing { Counts, best_deal }
import ./samples { Scale, any_company, any_offer }
import ./terms { max_todays_shares, max_shares }

test "an agreement buys what it does in integers, on each side of the quick limit" (
  seed: u64,
  scale: Scale,
) {
  var rng = random.new(seed)
  valuation = any_offer(edit rng, scale).valuation
  for agreement in any_company(edit rng, scale).agreements {
    early = Early(agreement)
    limit = early.most_quick_shares.to_int() else panic("the limit is a whole number")
    for shares in [valuation, valuation + 1, limit, limit + 1, 100 * limit] {
      today = min(shares, max_todays_shares)
      counts = Counts { today, converted: 0, top_up: 0, sold: 0 }
      expected = best_deal(agreement, valuation, counts).price.shares_for(agreement.amount)
      if expected > max_shares { continue }

      prices = PriceRows {
        valuation: [F64(valuation); width],
        pre_money: [F64(today); width],
        per_dollar: [F64(today) * raised_ratio(1.0, F64(valuation)); width],
        basis: [F64(today); width],
      }

      var total = [0.0; width]
      add_shares([early], prices, F64(today), edit total)
      expect total[0] == F64(Int(expected))
    }
  }
}
