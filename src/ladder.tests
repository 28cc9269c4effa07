import random

// Small whole numbers and sixteenths make ties, and add up exactly.
test "a ladder adds up the better clause of each stake" (seed: u64) {
  var rng = random.new(seed)
  stakes = List.filled_by(rng.below(4 * few_rungs), _ => {
    FloatStake { buying_power: F64(1 + rng.below(20)), ceiling_part: F64(rng.below(9)) / 16.0 }
  })

  (least, spread) = (rng.below(200) - 20, 1 + rng.below(200))
  var worth = [0.0; width]
  for k in 0..width { worth[k] = F64(least + rng.below(spread)) }

  total = Ladder(stakes).total_at(worth)
  for k in 0..width {
    expect total.buying_power[k] + total.ceiling_part[k] * worth[k]
      == stakes.sum(stake => max(stake.buying_power, stake.ceiling_part * worth[k]))
  }
}
