import random
import ./rows { has_lane }
import ./terms { max_shares }

fn stencil_for(number: Int, least_digits: Size = 1) -> Stencil {
  var stencil = Stencil()
  for text in ["from ", ","] {
    stencil.add_text(text)
    stencil.add_number(0, number, least_digits)
  }

  stencil.add_text(" on\n")
  stencil
}

test "only numbers of the same length fit" {
  var row = [0; width]
  for k in 0..width { row[k] = Int(10).pow(k / 2) - k % 2 }
  (number, least_digits) = (Int(10).pow(each(0..16)) - each(0, 1), each(1, 4))
  fitting = stencil_for(number, least_digits).fitting_lanes([row])
  for k in 0..width {
    expect has_lane(fitting, k)
      == (max(row[k].text().size, least_digits) == number.zero_pad(least_digits).size)
  }
}

test "only a demanded value fits" {
  var stencil = stencil_for(5), row = [2; width]
  stencil.demand(1, 3)
  (row[1], row[2]) = (3, 4)
  expect stencil.fitting_lanes([row, row]) == 1 << 1
}

test "any run of lanes gets its own digits" (seed: u64) {
  var rng = random.new(seed)
  least = Int(10).pow(rng.below(16))
  most = min(10 * least - 1, max_shares)
  numbers =
    List.filled_by(width, _ => [least, most, least + rng.below(most - least + 1)][rng.below(3)])
  var row = [0; width]
  for k in 0..width { row[k] = numbers[k] }

  first = rng.below(width)
  count = 1 + rng.below(width - first)
  var stencil = stencil_for(most, least_digits: 4), out = List<u8>()
  stencil.print([row], first, count, edit out)
  stencil.print([row], 0, width, edit out)
  lines = numbers.map(number => "from {number.zero_pad(4)},{number.zero_pad(4)} on\n")
  expect out.utf8_lossy() == lines[first..first + count].join("") + lines.join("")
}

test "every group of four digits is printed correctly" {
  for n in 0..10_000 {
    expect (four_digits(u32(n)) | 0x3030_3030).le_bytes()[..] == n.zero_pad(4).bytes
  }
}
