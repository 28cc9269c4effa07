// Stops a lane as soon as its answer is known well enough.
//
// The head start is a few shares above the answer. The same equations, less the most that rounding
// can take, give counts a few shares below it. Most questions get the same reply from both.
part of solver

// Returns `class_of` each offer's outcome. Counts that lie between two of one class have to be of
// that class too.
pub fn Solver.classify<T: Equal + Copy>(
  self,
  offers: [Offer],
  class_of: fn(Outcome) -> T,
) -> List<T> {
  var classes = List<T>()
  classes.reserve(offers.size)
  for batch in offers.chunks(width) {
    offer_rows = OfferRows(batch)
    limits = @limits(offer_rows)
    var most = @head_start(offer_rows, limits)
    least = @lower_bound(offer_rows, most)

    first = classes.size
    var undecided = List<Int>(), open_limits = [0.0; width]
    for k in 0..batch.size {
      classes.push(class_of(@outcome(limits, most, k)))
      if classes[first + k] != class_of(@outcome(limits, least, k)) {
        undecided.push(k)
        open_limits[k] = limits[k]
      }
    }

    if undecided.is_empty() { continue }
    most.lower_to(CountRows.all(open_limits))
    @settle(offer_rows, edit most)
    for k in undecided { classes[first + k] = class_of(@outcome(limits, most, k)) }
  }

  classes
}

// This guess isn't trusted either. Counts that leave at least themselves owed can't be above the
// answer, and a lane whose guess doesn't gets zeros.
simd fn Solver.lower_bound(self, offers: OfferRows, most: CountRows) -> CountRows {
  demanded = 1.0 - @rounding_error()
  aimed = 1.0 - 2.0 * @rounding_error()
  early_loss = F64(@company.agreements.size)
  rates = @rates_at(offers, most.converted, most.top_up)

  var sold_rate = [0.0; width], pool_rate = [0.0; width]
  var converted = [0.0; width], top_up = [0.0; width]
  for k in 0..width {
    sold_rate[k] = offers.raise[k] * offers.reciprocal[k]
    pool_rate[k] = @pool_part * (1.0 + sold_rate[k])
    rate = pool_rate[k] * aimed
    gain = if most.top_up[k] > 0.0 { 1.0 / (1.0 - rate) } else { 0.0 }
    base = (rate * @today - (@pool + most_pool_loss)) * gain
    slope = rate * gain
    fixed = aimed * (rates.today[k] * @today + rates.top_up[k] * base) - early_loss
    feedback = aimed * (rates.converted[k] + rates.top_up[k] * slope)
    converted[k] = larger(fixed / (1.0 - feedback), 0.0)
    top_up[k] = larger(base + slope * converted[k], 0.0)
  }

  // No count may pass the limit, so a wipeout is scaled down until it's only just one.
  for k in 0..width {
    issued = (@today + converted[k] + top_up[k]) * (1.0 + sold_rate[k]) - @today
    scale = smaller(@limit / issued, 1.0)
    converted[k] = smaller(scale * converted[k], most.converted[k])
    top_up[k] = smaller(scale * top_up[k], most.top_up[k])
  }

  var sold = [0.0; width]
  for k in 0..width {
    owed = rates.today[k] * @today + rates.converted[k] * converted[k] + rates.top_up[k] * top_up[k]
    pool_owed = pool_rate[k] * (@today + converted[k] + top_up[k])
    is_owed = (converted[k] <= larger(owed * demanded - early_loss, 0.0))
      & (top_up[k] <= larger(pool_owed * demanded - (@pool + most_pool_loss), 0.0))

    converted[k] = if is_owed { converted[k].floor() } else { 0.0 }
    top_up[k] = if is_owed { top_up[k].floor() } else { 0.0 }
    bought = sold_rate[k] * (@today + converted[k] + top_up[k]) * demanded
    sold[k] = smaller(bought.floor(), most.sold[k])
  }

  CountRows { converted, top_up, sold }
}
