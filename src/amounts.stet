// Numbers as founders write them: 4,500,000 shares, $2.5M and 12.5%.
import ./pricing { Price }
import ./rows { Row, lanes_where, width }
import ./terms { BasisPoints, Dollars, whole }

table Suffix | letter: Str | zeros: Size {
  billion    | "B"         | 9
  million    | "M"         | 6
  thousand   | "k"         | 3
}

pub const dollars_hint = "whole dollars from $1 to $900B"

// Commas have to separate thousands, so that a decimal comma, as in 1,5M, isn't taken for 15M.
// Nobody writes thousands after a leading 0, so the comma in 0,500M is a decimal one too.
fn without_commas(text: Str) -> Text? {
  if text.starts_with("0") and text.has(',') { return none }

  groups = text.split(',').list()
  if groups.size > 1
      and not (1 <= groups[0].size <= 3 and groups[1..].all(group => group.size == 3)) {
    return none
  }

  groups.join("")
}

// Reads a decimal and moves its point `places` to the right. What results has to be whole.
fn read_scaled(text: Str, places: Size) -> Int? {
  (before_point, after_point) = text.cut('.')
  units = try without_commas(before_point)
  fraction = (after_point else "").pad_end(places, '0')
  if units.is_empty() or not fraction.is_ascii() { return none }
  if fraction.bytes[places..].any(digit => digit != '0') { return none }

  Int.of(try (units + fraction[..places]).to_u64())
}

pub fn read_count(text: Str) -> Int? {
  lower = text.lower_ascii()
  for suffix in Suffix.all {
    if lower.strip_suffix(suffix.letter.lower_ascii()) is some(number) {
      return read_scaled(number, suffix.zeros)
    }
  }

  // 500.000 is more likely to have a point between its thousands than to mean 500.
  if text.ends_with(".000") { return none }
  read_scaled(text, 0)
}

pub fn read_dollars(text: Str) -> Dollars? { Dollars.of(try read_count(text.trim_prefix("$"))) }

pub fn read_percent(text: Str) -> BasisPoints? {
  BasisPoints.of(try read_scaled(try text.strip_suffix("%"), 2))
}

// Abbreviates only if that loses nothing.
pub fn dollars(amount: Int) -> Text {
  for suffix in Suffix.all {
    unit = Int(10).pow(suffix.zeros)
    if amount < unit { continue }
    if amount % (unit / 100) != 0 { break }
    return "${hundredths(amount / (unit / 100)).without_trailing_zeros()}{suffix.letter}"
  }

  "${amount.with_commas()}"
}

pub fn percent(part: Int, total: Int) -> Text {
  require 0 <= part <= total and total > 0

  points = part.mul_div(whole, total, :half_up) else panic("a part is at most the whole")
  "{hundredths(points)}%"
}

pub fn basis_points(points: BasisPoints) -> Text {
  "{hundredths(points).without_trailing_zeros()}%"
}

// Shows four decimal places, or more if it takes more to show three digits.
pub fn per_share(price: Price) -> Text {
  value = F64(price.cost) / F64(whole) / F64(price.shares)
  var places = 4
  while value * F64(10).powi(places) < 100.0 { places += 1 }
  "${value.to_fixed(places)}"
}

// A price is shown as its dollars, a point, some zeros and four more digits.
pub data ShownPrices { dollars: Row, zeros: Row, fraction: Row }

// Rounds each lane's price as `per_share` does.
pub inline fn shown_prices(prices: Row) -> ShownPrices {
  var scale = [10_000.0; width], zeros = [0.0; width]
  while lanes_where(k => prices[k] * scale[k] < 100.0) != 0 {
    for k in 0..width {
      is_short = prices[k] * scale[k] < 100.0
      zeros[k] += if is_short { 1.0 } else { 0.0 }
      scale[k] *= if is_short { 10.0 } else { 1.0 }
    }
  }

  // The product may have been rounded up to a half, which the fused multiply-add sees through.
  var dollars = [0.0; width], fraction = [0.0; width]
  for k in 0..width {
    rest = prices[k] - prices[k].floor()
    guess = (rest * scale[k] + 0.5).floor()
    rounded = if rest.mul_add(scale[k], 0.5 - guess) < 0.0 { guess - 1.0 } else { guess }
    dollars[k] = prices[k].floor() + (if rounded == scale[k] { 1.0 } else { 0.0 })
    fraction[k] = if rounded == scale[k] { 0.0 } else { rounded }
  }

  ShownPrices { dollars, zeros, fraction }
}

fn hundredths(count: Int) -> Text { "{count / 100}.{(count % 100).zero_pad(2)}" }
