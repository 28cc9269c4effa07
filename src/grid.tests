test "a range includes both of its ends" {
  expect Range { low: 2, high: 8, step: 3 }.values() == [2, 5, 8]
  expect Range { low: 2, high: 9, step: 3 }.values() == [2, 5, 8, 9]
  expect Range { low: 2, high: 2, step: 3 }.values() == [2]
}

test "a sample has both ends, and all the values if they fit" {
  range = Range { low: 3, high: each(3..30), step: 2 }
  most = each(2, 3, 7)
  sample = range.sample(most)
  expect sample.size <= most and sample.first() == range.low and sample.last() == range.high
  expect sample == range.values().filter(value => sample.has(value))
  expect range.count() > most or sample == range.values()
}

test "batches hold every offer once, in order" {
  grid = Grid {
    valuations: Range { low: 1, high: each(0, 58, 122) + each(1..8), step: 2 },
    raises: Range { low: 5, high: 7, step: 1 },
  }

  batch_size = each(1, 2, 5, width)
  var offers = List<(F64, F64)>(), place = Place {}
  while grid.count_from(place, batch_size) > 0 {
    (valuation, raise) = grid.rows_from(place)
    for k in 0..grid.count_from(place, batch_size) { offers.push((valuation[k], raise[k])) }
    place = grid.after(place, batch_size)
  }

  valuations = grid.valuations.values()
  expect offers.size == grid.count()
  expect offers == grid.raises.values()
    .flat_map(raise => valuations.map(valuation => (F64(valuation), F64(raise))))
}
