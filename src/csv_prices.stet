// Rounds the CSV's prices, in vectors.
import ./rows { Row, lanes_where, width }

// A price is shown as its dollars, a point, some zeros and four more digits.
pub data ShownPrices { dollars: Row, zeros: Row, fraction: Row }

// Rounds each lane's price as `printing.per_share` does.
pub inline fn shown_prices(prices: Row) -> ShownPrices {
  var scale = [10_000.0; width], zeros = [0.0; width]
  while lanes_where(k => prices[k] * scale[k] < 100.0) != 0 {
    for k in 0..width {
      is_short = prices[k] * scale[k] < 100.0
      zeros[k] += if is_short { 1.0 } else { 0.0 }
      scale[k] *= if is_short { 10.0 } else { 1.0 }
    }
  }

  // The product may have been rounded up to a half, which the fused multiply-add sees through.
  var dollars = [0.0; width], fraction = [0.0; width]
  for k in 0..width {
    rest = prices[k] - prices[k].floor()
    guess = (rest * scale[k] + 0.5).floor()
    rounded = if rest.mul_add(scale[k], 0.5 - guess) < 0.0 { guess - 1.0 } else { guess }
    dollars[k] = prices[k].floor() + (if rounded == scale[k] { 1.0 } else { 0.0 })
    fraction[k] = if rounded == scale[k] { 0.0 } else { rounded }
  }

  ShownPrices { dollars, zeros, fraction }
}
