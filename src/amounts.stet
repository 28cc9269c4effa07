// Reads numbers as founders write them: 4,500,000 shares, $2.5M and 12.5%.
import ./terms { BasisPoints, Dollars }

pub table Suffix | letter: Str | zeros: Size {
  billion        | "B"         | 9
  million        | "M"         | 6
  thousand       | "k"         | 3
}

pub const dollars_hint = "whole dollars from $1 to $900B"

// Commas have to separate thousands, so that a decimal comma, as in 1,5M, isn't taken for 15M.
// Nobody writes thousands after a leading 0, so the comma in 0,500M is a decimal one too.
fn without_commas(text: Str) -> Text? {
  if text.starts_with("0") and text.has(',') { return none }

  groups = text.split(',').list()
  if groups.size > 1
      and not (1 <= groups[0].size <= 3 and groups[1..].all(group => group.size == 3)) {
    return none
  }

  groups.join("")
}

// Reads a decimal and moves its point `places` to the right. What results has to be whole.
fn read_scaled(text: Str, places: Size) -> Int? {
  (before_point, after_point) = text.cut('.')
  units = try without_commas(before_point)
  fraction = (after_point else "").pad_end(places, '0')
  if units.is_empty() or not fraction.is_ascii() { return none }
  if fraction.bytes[places..].any(digit => digit != '0') { return none }

  Int.of(try (units + fraction[..places]).to_u64())
}

pub fn read_count(text: Str) -> Int? {
  lower = text.lower_ascii()
  for suffix in Suffix.all {
    if lower.strip_suffix(suffix.letter.lower_ascii()) is some(number) {
      return read_scaled(number, suffix.zeros)
    }
  }

  // 500.000 is more likely to have a point between its thousands than to mean 500.
  if text.ends_with(".000") { return none }
  read_scaled(text, 0)
}

pub fn read_dollars(text: Str) -> Dollars? { Dollars.of(try read_count(text.trim_prefix("$"))) }

pub fn read_percent(text: Str) -> BasisPoints? {
  BasisPoints.of(try read_scaled(try text.strip_suffix("%"), 2))
}
