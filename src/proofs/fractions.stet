// What it means for a fraction to be a sum. At a scale that every denominator divides, the terms
// are whole numbers, and so can be added up in any order.
part of fractions

pub spec data Scale { size: Int }

pub spec fn Ratio.fits(self, scale: Scale) -> Bool { scale.size % @under == 0 }

pub spec fn Ratio.at(self, scale: Scale) -> Int { @over * (scale.size / @under) }

pub spec fn all_fit(terms: [Ratio], scale: Scale) -> Bool {
  every term in terms { term.fits(scale) }
}

pub spec fn total_at(terms: [Ratio], scale: Scale) -> Int { terms.sum(term => term.at(scale)) }

pub spec fn is_sum(terms: [Ratio], over: Int, under: Int) -> Bool {
  opaque

  claim if result { under > 0 }

  under > 0 and every scale: Scale {
    not all_fit(terms, scale) or total_at(terms, scale) * under == over * scale.size
  }
}

spec fn are_subtotals(subtotals: [Subtotal], terms: [Ratio]) -> Bool {
  subtotals.size <= terms.size and every at, subtotal in subtotals {
    subtotal.start <= at
      and is_sum(terms[subtotal.start..at + 1], subtotal.sum.over, subtotal.sum.under)
  }
}

pub proof fn sum_at(terms: [Ratio], over: Int, under: Int, scale: Scale) {
  require is_sum(terms, over, under), all_fit(terms, scale)
  claim total_at(terms, scale) * under == over * scale.size
}

proof fn sums_join(
  first: [Ratio],
  rest: [Ratio],
  one: (Int, Int),
  other: (Int, Int),
  both: (Int, Int),
) {
  require is_sum(first, one.0, one.1), is_sum(rest, other.0, other.1), both.1 > 0
  require both.0 * (one.1 * other.1) == (one.0 * other.1 + other.0 * one.1) * both.1
  claim is_sum(first + rest, both.0, both.1)

  prove every scale: Scale {
    if all_fit(first + rest, scale) {
      total_at(first + rest, scale) * both.1 == both.0 * scale.size
    }
  }
}
