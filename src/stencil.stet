// Prints lines that differ only in their digits. One lane's line is written out in full, and those
// of the lanes that fit it are copies, with digits that are made in vectors.
import ./rows { Lanes, WholeRow, lanes_where, raised_ratio, whole_part, width }

// Where a column's number is in the line. Any other from `least` to `most` could take its place.
data Slot { column: Size, at: Size, digits: Size, value: Int, least: Int, most: Int }

pub type Stencil { line: List<u8>, slots: List<Slot>, copies: List<u8> }

pub fn Stencil.new() -> Stencil { Stencil { line: [], slots: [], copies: [] } }

pub fn Stencil.clear(edit self) {
  @line.clear()
  @slots.clear()
  @copies.clear()
}

pub fn Stencil.add_text(edit self, text: Str) { @line.extend(text) }

// A line's first cell needs none.
pub inline fn Stencil.add_separator(edit self, separator: u8) {
  if not @line.is_empty() { @line.push(separator) }
}

const powers_of_ten: List<Int> = List.filled_by(17, zeros => Int(10).pow(zeros))

// Adds a whole number from 0 to `max_shares`, padded with zeros to `least_digits`.
pub fn Stencil.add_number(edit self, column: Size, value: Int, least_digits: Size = 1) {
  at = @line.size
  for digits in 1..least_digits {
    if value < powers_of_ten[digits] { @line.push('0') }
  }

  @line.extend_number(value, 10)
  digits = @line.size - at
  least = if digits == least_digits { 0 } else { powers_of_ten[digits - 1] }
  @slots.push(Slot { column, at, digits, value, least, most: powers_of_ten[digits] - 1 })
}

// Only lanes that have this value in the column will fit.
pub fn Stencil.demand(edit self, column: Size, value: Int) {
  @slots.push(Slot { column, at: @line.size, digits: 0, value, least: value, most: value })
}

pub inline fn Stencil.fitting_lanes(self, columns: [WholeRow]) -> Lanes {
  if @line.is_empty() { return 0 }

  // This is negative if any of its differences is.
  var slack = [0; width]
  for slot in @slots {
    (values, least, most) = (columns[slot.column], slot.least, slot.most)
    for k in 0..width { slack[k] |= (values[k] -% least) | (most -% values[k]) }
  }

  lanes_where(k => slack[k] >= 0)
}

// This many digits fill a u64.
const word_digits = 8
const word_limit = 100_000_000

// The last word may run this far past the last line.
const spare_bytes = word_digits

// Adds a line to `out` for each of `count` lanes from `first`, which all have to fit.
pub simd fn Stencil.print(
  edit self,
  columns: [WholeRow],
  first: Size,
  count: Size,
  edit out: List<u8>,
) {
  require count >= 1, first + count <= width

  (start, stride) = (out.size, @line.size)
  size = count * stride
  while @copies.size < size + spare_bytes { @copies.extend(@line) }
  out.extend(@copies[..size + spare_bytes])

  for slot in @slots {
    values = columns[slot.column]
    if slot.digits == 0 or is_all(values, first, count, slot.value) { continue }

    edit bytes = out[start + slot.at..]
    if slot.digits <= word_digits {
      store_digits(edit bytes, stride, values, slot.digits, first, count)
    } else {
      store_long_digits(edit bytes, stride, values, slot.digits, first, count)
    }
  }

  out.truncate(start + size)
}

inline fn is_all(values: WholeRow, first: Size, count: Size, value: Int) -> Bool {
  values[first + count - 1] == value and (count == 1 or lanes_where(k => values[k] != value) == 0)
}

simd fn store_long_digits(
  edit bytes: [u8],
  stride: Size,
  values: WholeRow,
  digits: Size,
  first: Size,
  count: Size,
) {
  var upper = [0; width], lower = [0; width]
  for k in 0..width {
    upper[k] = whole_part(F64(values[k]) * raised_ratio(1.0, F64(word_limit)))
    lower[k] = values[k] -% (upper[k] *% word_limit)
  }

  store_digits(edit bytes, stride, upper, digits - word_digits, first, count)
  store_digits(edit bytes[digits - word_digits..], stride, lower, word_digits, first, count)
}

// Each word also covers the bytes that follow its digits, so fill slots from left to right.
inline fn store_digits(
  edit bytes: [u8],
  stride: Size,
  values: WholeRow,
  digits: Size,
  first: Size,
  count: Size,
) {
  require 1 <= digits <= word_digits, first + count <= width

  // Only a lane that doesn't fit can be clamped, and its word isn't stored.
  var numbers = [u32(0); width], left = [u32(0); width], right = [u32(0); width]
  for k in 0..width { numbers[k] = min(u32.wrap(values[k]), word_limit - 1) }

  for k in 0..width {
    left[k] = four_digits(numbers[k] / 10_000)
    right[k] = four_digits(numbers[k] % 10_000)
  }

  unused_bits = 8 * (word_digits - digits)
  kept_bits = ~(u64(0x0f0f_0f0f_0f0f_0f0f) >> unused_bits)
  var words = [u64(0); width]
  for k in 0..width {
    words[k] = (u64(left[k]) | (u64(right[k]) << 32)) >> unused_bits
  }

  // Unless a word reaches into the next line, what follows its digits is the same in every line.
  if count == width and (width - 1) * stride + word_digits <= bytes.size - spare_bytes {
    rest = bytes.load_le64(0) & kept_bits
    for k in 0..width { words[k] |= rest }
    for k in 0..width { bytes.store_le64(k * stride, words[k]) }
  } else {
    for line in 0..count {
      rest = bytes.load_le64(line * stride) & kept_bits
      bytes.store_le64(line * stride, words[first + line] | rest)
    }
  }
}

// Puts a digit in each byte, with the first in the lowest. A multiply and a shift divide by 100,
// and then another divides both halves by 10.
inline fn four_digits(n: u32) -> u32 {
  require n < 10_000

  hundreds = (n * 5243) >> 19
  pairs = hundreds | ((n - 100 * hundreds) << 16)
  tens = ((pairs * 103) >> 10) & 0x000f_000f
  tens | ((pairs - 10 * tens) << 8)
}
