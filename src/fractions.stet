// Exact fractions, and the sums of many of them.
part proofs/fractions

import big { Integer }

pub type Fraction { numerator: Integer, denominator: Integer }

pub spec fn Fraction.over(self) -> Int { @numerator.value() }

pub spec fn Fraction.under(self) -> Int { @denominator.value() }

pub fn Fraction.new(numerator: Int, denominator: Int = 1) -> Fraction {
  Fraction { numerator: Integer.from_int(numerator), denominator: Integer.from_int(denominator) }
}

pub fn Fraction.add(self, other: Fraction) -> Fraction {
  Fraction {
    numerator: @numerator.mul(other.denominator).add(other.numerator.mul(@denominator)),
    denominator: @denominator.mul(other.denominator),
  }
}

pub fn Fraction.times(take self, factor: Int) -> Fraction {
  Fraction { ..self, numerator: @numerator.mul_int(factor) }
}

pub fn Fraction.divided_by(take self, divisor: Int) -> Fraction {
  Fraction { ..self, denominator: @denominator.mul_int(divisor) }
}

pub fn Fraction.is_below(self, other: Fraction) -> Bool {
  @numerator.mul(other.denominator).compare(other.numerator.mul(@denominator)) < 0
}

pub fn Fraction.to_float(self) -> F64 {
  @numerator.divide_to_float(@denominator) else panic("a promise is a finite part of the company")
}

// A fraction that fits in two Ints.
pub data Ratio { over: Int where it >= 0, under: Int where it >= 1 }

// Returns the sum in lowest terms, or none if working it out would overflow.
fn Ratio.checked_add(self, other: Ratio) -> Ratio? {
  claim if result is some(sum) {
    sum.over * (@under * other.under) == (@over * other.under + other.over * @under) * sum.under
  }

  common = @under.gcd(other.under)
  (mine, theirs) = (@under / common, other.under / common)
  over = try Int.of(i128(@over) * theirs + i128(other.over) * mine)
  under = try Int.of(i128(@under) * theirs)
  factor = over.gcd(under)
  Ratio { over: over / factor, under: under / factor }
}

// The sum of the terms from `start` up to and including one of them.
data Subtotal { start: Size, sum: Ratio }

// A subtotal for each of a list's terms. One starts afresh only where it would overflow, which
// round figures seldom do. Exact totals from the first term would take memory that grows with the
// square of the number of uneven terms.
pub type RunningTotals { pub readonly terms: ProofOnly<List<Ratio>>, subtotals: List<Subtotal> }
  claim @subtotals.size == @terms.size and are_subtotals(@subtotals, @terms)

pub fn RunningTotals.new(terms: [Ratio]) -> RunningTotals {
  claim result.terms == terms

  var subtotals = List<Subtotal>()
  for at, term in terms {
    invariant subtotals.size == at and are_subtotals(subtotals, terms)

    if subtotals.last() is some(last) and last.sum.checked_add(term) is some(sum) {
      proof sums_join(
        terms[last.start..at],
        [term],
        (last.sum.over, last.sum.under),
        (term.over, term.under),
        (sum.over, sum.under),
      )
      subtotals.push(Subtotal { start: last.start, sum })
    } else {
      subtotals.push(Subtotal { start: at, sum: term })
    }
  }

  RunningTotals { terms: proof_only(terms), subtotals }
}

pub fn RunningTotals.of_first(self, count: Size) -> Fraction {
  require count <= @subtotals.size
  claim is_sum(@terms[..count], result.over(), result.under())

  var total = Fraction(0), end = count
  while end > 0 {
    // The subtotals are added from the last, and each ends where the one after it starts.
    invariant end <= count and is_sum(@terms[end..count], total.over(), total.under())

    Subtotal { start, sum } = @subtotals[end - 1]
    next = total.add(Fraction(sum.over, sum.under))
    proof sums_join(
      @terms[start..end],
      @terms[end..count],
      (sum.over, sum.under),
      (total.over(), total.under()),
      (next.over(), next.under()),
    )
    (total, end) = (next, start)
  }

  total
}
