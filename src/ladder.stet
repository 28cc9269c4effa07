// Adds up the better clause of many agreements in floats, for the solver's guesses. stakes.stet
// explains the idea, and has the integers that check those guesses.
import ./rows { Row, highest, lowest, width }
import ./terms { Agreement, whole }

pub data FloatStake {
  buying_power: F64,  // The dollars that would buy as much without the discount.
  ceiling_part: F64,  // The amount over the ceiling, or 0 if there's no ceiling.
}

pub fn FloatStake.new(agreement: Agreement) -> FloatStake {
  FloatStake {
    buying_power: F64(agreement.amount * whole) / F64(whole - agreement.discount),
    ceiling_part: agreement.ceiling.map(given => F64(agreement.amount) / F64(given.valuation))
      else 0.0,
  }
}

// The worth above which the ceiling is the better clause. It's infinite if there's no ceiling.
pub fn FloatStake.threshold(self) -> F64 { @buying_power / @ceiling_part }

// Above `threshold`, the agreements up to this one use their ceilings, and the rest don't.
data Rung { threshold: F64, total: FloatStake }

pub type Ladder { rungs: List<Rung> }

// The stakes' ceilings all have to be spread over the same shares.
pub fn Ladder.new(take stakes: List<FloatStake>) -> Ladder {
  stakes.sort_by(stake => stake.threshold())
  nothing = FloatStake { buying_power: 0.0, ceiling_part: 0.0 }
  var rungs = List.filled(stakes.size + 1, Rung { threshold: -F64.infinity(), total: nothing })
  for at, stake in stakes {
    rungs[at + 1].threshold = stake.threshold()
    rungs[at + 1].total.ceiling_part = rungs[at].total.ceiling_part + stake.ceiling_part
  }

  // These are added from the top, since subtracting them from their sum would lose precision.
  for at, stake in reverse stakes {
    rungs[at].total.buying_power = rungs[at + 1].total.buying_power + stake.buying_power
  }

  rungs.retain(rung => rung.threshold < F64.infinity())
  Ladder { rungs }
}

pub data FloatStakeRows { buying_power: Row, ceiling_part: Row }

// Up to this many rungs, it's quicker to try them all than to find those that the lanes span.
const few_rungs = 16

// The agreements' shares are together worth `buying_power + ceiling_part * worth`.
pub inline fn Ladder.total_at(self, worth: Row) -> FloatStakeRows {
  var first = 0, end = @rungs.size
  if @rungs.size > few_rungs {
    (least, most) = (lowest(worth), highest(worth))
    first = @rungs[1..].partition_point(rung => rung.threshold < least)
    end = first + 1 + @rungs[first + 1..].partition_point(rung => rung.threshold < most)
  }

  var buying_power = [@rungs[first].total.buying_power; width]
  var ceiling_part = [@rungs[first].total.ceiling_part; width]
  for rung in @rungs[first + 1..end] {
    Rung { threshold, total } = rung
    for k in 0..width {
      buying_power[k] = if worth[k] > threshold { total.buying_power } else { buying_power[k] }
      ceiling_part[k] = if worth[k] > threshold { total.ceiling_part } else { ceiling_part[k] }
    }
  }

  FloatStakeRows { buying_power, ceiling_part }
}
