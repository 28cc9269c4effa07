// Prints sums, percentages and prices for the reports.
import ./amounts { Suffix }
import ./pricing { Price }
import ./terms { BasisPoints, whole }

// Abbreviates only if that loses nothing.
pub fn dollars(amount: Int) -> Text {
  for suffix in Suffix.all {
    unit = Int(10).pow(suffix.zeros)
    if amount < unit { continue }
    if amount % (unit / 100) != 0 { break }
    return "${hundredths(amount / (unit / 100)).without_trailing_zeros()}{suffix.letter}"
  }

  "${amount.with_commas()}"
}

pub fn percent(part: Int, total: Int) -> Text {
  require 0 <= part <= total and total > 0

  points = part.mul_div(whole, total, :half_up) else panic("a part is at most the whole")
  "{hundredths(points)}%"
}

pub fn basis_points(points: BasisPoints) -> Text {
  "{hundredths(points).without_trailing_zeros()}%"
}

// Shows four decimal places, or more if it takes more to show three digits.
pub fn per_share(price: Price) -> Text {
  value = F64(price.cost) / F64(whole) / F64(price.shares)
  var places = 4
  while value * F64(10).powi(places) < 100.0 { places += 1 }
  "${value.to_fixed(places)}"
}

fn hundredths(count: Int) -> Text { "{count / 100}.{(count % 100).zero_pad(2)}" }
