// The scenarios of a sweep: every valuation in one range with every amount in another.
import ./terms { Dollars, Offer }

// Both ends are included, so the last step may be a short one.
pub data Range { low: Dollars, high: Dollars, step: Int where it >= 1 } where low <= high

pub fn Range.count(self) -> Int {
  claim result >= 1

  (@high - @low).ceil_div(@step) + 1
}

pub fn Range.value_at(self, index: Int) -> Dollars { min(@low + @step * index, @high) }

fn Range.each<E>(self, visit: fn(Dollars) fails E) {
  for value in @low..@high by @step { visit(value) }
  visit(@high)
}

pub fn Range.values(self) -> List<Dollars> {
  var values = List<Dollars>()
  @each(value => values.push(value))
  values
}

// Picks at most `most` of the values, evenly spaced and with both ends, to fit on a screen.
pub fn Range.sample(self, most: Int) -> List<Dollars> {
  require most >= 2

  stride = max((@count() - 1).ceil_div(most - 1), 1)
  Range { ..self, step: @step * stride }.values()
}

pub data Grid { valuations: Range, raises: Range }

pub fn Grid.count(self) -> i128 { i128(@valuations.count()) * @raises.count() }

// Visits every offer, by raise and then by valuation. A block at a time keeps memory flat.
pub fn Grid.each_block<E>(self, block_size: Size, visit: fn([Offer]) fails E) {
  var block = List<Offer>()
  @raises.each(raise => {
    @valuations.each(valuation => {
      block.push(Offer { valuation, raise })
      if block.size == block_size {
        visit(block)
        block.clear()
      }
    })
  })

  if not block.is_empty() { visit(block) }
}
