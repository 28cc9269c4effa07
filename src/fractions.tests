import random

test "a running total is the exact sum, however often it has to start afresh" (seed: u64) {
  var rng = random.new(seed)
  bits = each(4, 20, 40, 62)
  terms = List.filled_by(rng.below(30), _ => {
    Ratio { over: rng.below(1 << bits), under: 1 + rng.below(1 << bits) }
  })

  totals = RunningTotals(terms)
  var sum = Fraction(0)
  for count in 0..=terms.size {
    found = totals.of_first(count)
    expect not found.is_below(sum) and not sum.is_below(found)
    if terms.get(count) is some(term) { sum = sum.add(Fraction(term.over, term.under)) }
  }
}

// The sum would be right without this, but slow to use.
test "terms that cancel have a total in lowest terms, though their denominators all differ" {
  terms = List.filled_by(1000, at => Ratio { over: 1, under: (at + 1) * (at + 2) })
  expect RunningTotals(terms).of_first(1000) == Fraction(1000, 1001)
}
