test "a range includes both of its ends" {
  expect Range { low: 2, high: 8, step: 3 }.values() == [2, 5, 8]
  expect Range { low: 2, high: 9, step: 3 }.values() == [2, 5, 8, 9]
  expect Range { low: 2, high: 2, step: 3 }.values() == [2]
}

test "a value can be found by its index" {
  range = Range { low: 3, high: each(3..12), step: 4 }
  expect range.values() == List.filled_by(range.count(), index => range.value_at(index))
}

test "a sample has both ends, and all the values if they fit" {
  range = Range { low: 3, high: each(3..30), step: 2 }
  most = each(2, 3, 7)
  sample = range.sample(most)
  expect sample.size <= most and sample.first() == range.low and sample.last() == range.high
  expect sample == range.values().filter(value => sample.has(value))
  expect range.count() > most or sample == range.values()
}

test "blocks hold every offer once, in order" {
  grid = Grid {
    valuations: Range { low: 1, high: each(1..8), step: 2 },
    raises: Range { low: 5, high: 7, step: 1 },
  }

  block_size = each(1, 2, 5, 100)
  var offers = List<Offer>()
  grid.each_block(block_size, block => {
    expect 1 <= block.size <= block_size
    offers.extend(block)
  })

  valuations = grid.valuations.values()
  expect offers.size == grid.count()
  expect offers == grid.raises.values()
    .flat_map(raise => valuations.map(valuation => Offer { valuation, raise }))
}
