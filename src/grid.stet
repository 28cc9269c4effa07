// The scenarios of a sweep: every valuation in one range with every amount in another.
import ./rows { Row, width }
import ./terms { Dollars, Offer }

// Both ends are included, so the last step may be a short one.
pub data Range { low: Dollars, high: Dollars, step: Int where it >= 1 } where low <= high

pub fn Range.count(self) -> Int {
  // The last value is the first that reaches the high end.
  claim result >= 1 and @nth(result - 1) == @high and (result == 1 or @nth(result - 2) < @high)
  claim never panics

  (@high - @low).ceil_div(@step) + 1
}

pub spec fn Range.nth(self, index: Int) -> Dollars { min(max(@low + @step * index, @low), @high) }

pub fn Range.value_at(self, index: Int) -> Dollars {
  claim if index >= 0 { result == @nth(index) }

  min(@low + @step * index, @high)
}

pub fn Range.values(self) -> List<Dollars> { List.filled_by(@count(), index => @value_at(index)) }

// Picks at most `most` of the values, evenly spaced and with both ends, to fit on a screen.
pub fn Range.sample(self, most: Int) -> List<Dollars> {
  require most >= 2

  stride = max((@count() - 1).ceil_div(most - 1), 1)
  Range { ..self, step: @step * stride }.values()
}

pub data Grid { valuations: Range, raises: Range }

pub fn Grid.count(self) -> i128 { i128(@valuations.count()) * @raises.count() }

pub inline fn Grid.offer(self, row: Int, column: Int) -> Offer {
  Offer { valuation: @valuations.value_at(column), raise: @raises.value_at(row) }
}

// A scenario, by its index in each range. Scenarios are in order of raise, and then of valuation.
pub data Place { raise: Int = 0, valuation: Int = 0 }

pub fn Grid.after(self, place: Place, steps: Size) -> Place {
  (columns, index) = (@valuations.count(), place.valuation + steps)
  Place { raise: place.raise + index / columns, valuation: index % columns }
}

// Counts the scenarios from `place` to the end, up to `most`.
pub fn Grid.count_from(self, place: Place, most: Size) -> Size {
  left = i128(@raises.count() - place.raise) * @valuations.count() - place.valuation
  Size(left.clamp(0, most))
}

// The valuations and raises from `place` on. Lanes beyond the end have other offers of the grid.
pub inline fn Grid.rows_from(self, place: Place) -> (Row, Row) {
  columns = @valuations.count()
  var valuation = [0.0; width], raise = [F64(@raises.value_at(place.raise)); width]
  if place.valuation + width < columns {
    (first, step) = (F64(@valuations.value_at(place.valuation)), F64(@valuations.step))
    for k in 0..width { valuation[k] = first + step * F64(k) }
    return (valuation, raise)
  }

  var at = copy place
  for k in 0..width {
    valuation[k] = F64(@valuations.value_at(at.valuation))
    raise[k] = F64(@raises.value_at(at.raise))
    at.valuation += 1
    if at.valuation == columns { at = Place { raise: at.raise + 1 } }
  }

  (valuation, raise)
}
