// A line of text for each lane. The lines grow side by side, so their digits are made in vectors.
import hint
import ./rows { Lanes, Row, all_lanes, has_lane, lanes_where, raised_ratio, width }

// Text is copied in blocks of this size, which may run past its end.
const block_size = 32

// Text that's padded to a whole number of blocks.
pub type Padded { size: Size, bytes: List<u8> }

pub fn Padded.new(text: Str) -> Padded {
  var bytes = copy text.bytes
  bytes.grow_to(text.size.round_up(block_size), 0)
  Padded { size: text.size, bytes }
}

pub type LaneText { bytes: List<u8>, starts: [Size; width], ends: [Size; width] }

pub fn LaneText.new(longest_line: Size) -> LaneText {
  // An odd number of cache lines apart, the lanes don't compete for the same few slots in the
  // cache.
  stride = (longest_line + block_size).round_up(64) | 64
  var starts: [Size; width] = [0; width]
  for k in 0..width { starts[k] = k * stride }
  LaneText { bytes: List.filled(width * stride, u8(0)), starts, ends: starts }
}

pub inline fn LaneText.clear(edit self) { @ends = @starts }

pub inline fn LaneText.line(self, lane: Int) -> [u8] { @bytes[@starts[lane]..@ends[lane]] }

pub inline fn LaneText.sizes(self) -> [Int; width] {
  var sizes = [0; width]
  for k in 0..width { sizes[k] = @ends[k] - @starts[k] }
  sizes
}

pub inline fn LaneText.add_to(edit self, lanes: Lanes, text: Padded) {
  if lanes == all_lanes {
    @add_to_all(text)
  } else if lanes != 0 {
    @add_to_some(lanes, text.bytes[..text.size])
  }
}

fn LaneText.add_to_some(edit self, lanes: Lanes, text: [u8]) {
  for lane, edit end in @ends[..] {
    if not has_lane(lanes, lane) { continue }
    @bytes[end..end + text.size].copy_from(text)
    end += text.size
  }
}

pub simd fn LaneText.add_to_all(edit self, text: Padded) {
  for at in 0..text.bytes.size by block_size {
    var block = [u8(0); block_size]
    block.copy_from(text.bytes[at..at + block_size])
    edit bytes = @bytes[at..]
    for k in 0..width { bytes[@ends[k]..Int(@ends[k]) + block_size].copy_from(block) }
  }

  for k in 0..width { @ends[k] += text.size }
}

const group_digits = 7  // With the byte that follows them, these fill a u64.
const group = 10_000_000

type DigitCount = u32 where it <= group_digits
type Group = u32 where it <= group

// Adds whole numbers from 0 to `max_shares`, each followed by `ending`.
pub simd fn LaneText.add_numbers(
  edit self,
  numbers: Row,
  ending: u8,
  least_digits: DigitCount = 1,
) {
  capped = cap(numbers)
  var largest: u32 = 0
  for k in 0..width { largest = max(largest, capped[k]) }
  if largest < group {
    @add_group(capped, capped, least_digits, ending)
  } else {
    @add_long_numbers(numbers, ending, least_digits)
  }
}

simd fn LaneText.add_long_numbers(edit self, numbers: Row, ending: u8, least_digits: DigitCount) {
  hint.no_inline()
  (upper, last) = split_off_group(numbers)
  if lanes_where(k => upper[k] >= F64(group)) == 0 {
    @add_group(cap(upper), cap(upper), 0, none)
  } else {
    (first, middle) = split_off_group(upper)
    @add_group(cap(first), cap(first), 0, none)
    @add_group(cap(middle), cap(upper), 0, none)
  }

  @add_group(cap(last), cap(numbers), least_digits, ending)
}

inline fn split_off_group(numbers: Row) -> (Row, Row) {
  var upper = [0.0; width], last = [0.0; width]
  for k in 0..width {
    upper[k] = (numbers[k] * raised_ratio(1.0, F64(group))).floor()
    last[k] = numbers[k] - upper[k] * F64(group)
  }

  (upper, last)
}

// A number that's too long for one group becomes `group`.
inline fn cap(numbers: Row) -> [Group; width] {
  var capped: [Group; width] = [0; width]
  for k in 0..width { capped[k] = u32(numbers[k].to_int_clamped(0, group)) }
  capped
}

// Adds the last group of each number. The numbers, capped, say how many of its digits to show.
inline fn LaneText.add_group(
  edit self,
  groups: [Group; width],
  numbers: [Group; width],
  least_digits: DigitCount,
  ending: u8?,
) {
  var counts: [DigitCount; width] = [0; width]
  for k in 0..width { counts[k] = max(digit_count(numbers[k]), least_digits) }

  last_byte = u32(ending else 0) << 24
  var first = [u32(0); width], second = [u32(0); width]
  for k in 0..width {
    first[k] = four_digits(groups[k] / 1000) | 0x3030_3030
    second[k] = four_digits(groups[k] % 1000 * 10) | 0x30_3030 | last_byte
  }

  var words = [u64(0); width]
  for k in 0..width {
    words[k] = (u64(first[k]) | (u64(second[k]) << 32)) >> (8 * (group_digits - counts[k]))
  }

  edit bytes = @bytes[..]
  for k in 0..width { bytes.store_le64(@ends[k], words[k]) }
  ending_size = u32(ending is not none)
  for k in 0..width { @ends[k] += counts[k] + ending_size }
}

inline fn digit_count(n: Group) -> DigitCount {
  var count: DigitCount = 0
  for power in [u32(1), 10, 100, 1000, 10_000, 100_000, 1_000_000] { count += u32(n >= power) }
  count
}

// Puts a digit in each byte, with the first in the lowest. A multiply and a shift divide by 100,
// and then another divides both halves by 10.
inline fn four_digits(n: u32) -> u32 {
  require n <= 10_000

  hundreds = (n * 5243) >> 19
  pairs = hundreds | ((n - 100 * hundreds) << 16)
  tens = ((pairs * 103) >> 10) & 0x000f_000f
  tens | ((pairs - 10 * tens) << 8)
}

// Adds prices in dollars, to the same places and with the same rounding as `amounts.per_share`.
pub simd fn LaneText.add_prices(edit self, prices: Row, ending: u8) {
  var scale = [10_000.0; width], zeros = [0; width]
  var has_zeros = false
  while lanes_where(k => prices[k] * scale[k] < 100.0) != 0 {
    has_zeros = true
    for k in 0..width {
      is_short = prices[k] * scale[k] < 100.0
      zeros[k] += Int(is_short)
      scale[k] = if is_short { 10.0 * scale[k] } else { scale[k] }
    }
  }

  // The product may have been rounded up to a half, which the fused multiply-add sees through.
  var dollars = [0.0; width], fraction = [0.0; width]
  for k in 0..width {
    rest = prices[k] - prices[k].floor()
    guess = (rest * scale[k] + 0.5).floor()
    rounded = if rest.mul_add(scale[k], 0.5 - guess) < 0.0 { guess - 1.0 } else { guess }
    dollars[k] = prices[k].floor() + (if rounded == scale[k] { 1.0 } else { 0.0 })
    fraction[k] = if rounded == scale[k] { 0.0 } else { rounded }
  }

  @add_numbers(dollars, '.')
  if has_zeros { @add_zeros(zeros) }
  @add_numbers(fraction, ending, least_digits: 4)
}

fn LaneText.add_zeros(edit self, counts: [Int]) {
  for lane, count in counts {
    @bytes[@ends[lane]..@ends[lane] + count].fill('0')
    @ends[lane] += count
  }
}
