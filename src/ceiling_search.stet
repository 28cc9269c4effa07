// Bisects for the point where a ceiling starts to matter, without solving most of the probes.
//
// Rounding can make a ceiling and a discount trade places several times, so the point that's found
// depends on the probes. But one settled round bounds the price at every other valuation, since a
// higher one never has more shares. So a round or two near the point answer every probe that isn't
// within a few shares' worth of it. Guesses only choose which rounds to solve.
part of turning_points

// These are indexes into the agreements and the raises.
data Goal { agreement: Int, raise: Int }

// The ceilings all have the same basis.
fn search_side_by_side(solver: Solver, take searches: List<Search>) -> List<Point> {
  make_first_guesses(solver, edit searches)

  var probes = searches.map(search => Offer { valuation: max_dollars, raise: search.raise })
  var at_most = CountRows.all([F64.infinity(); width])
  var open = List.filled_by(searches.size, lane => lane)
  loop {
    open.retain(lane => {
      valuation = searches[lane].next_probe() else {
        at_most.clear(lane)  // A lane with no shares doesn't hold up the others.
        return false
      }

      probes[lane].valuation = valuation
      true
    })

    if open.is_empty() { return searches.map(search => search.bracket.point()) }

    outcomes = solver.solve_from(probes, at_most)
    for lane in open {
      edit search = searches[lane]
      valuation = probes[lane].valuation
      search.learn(solver, valuation, outcomes[lane])

      // If every later probe will be higher, they can start from these counts.
      if outcomes[lane] is :settled(counts) and valuation <= search.low() {
        at_most.set(lane, counts)
      }
    }
  }
}

fn make_first_guesses(solver: Solver, edit searches: [Search]) {
  var turns = TurnRows {
    basis: searches[0].turn.basis,
    threshold: [0.0; width],
    raise: [0.0; width],
  }

  for k in 0..width {
    turn = searches[min(k, searches.size - 1)].turn
    (turns.threshold[k], turns.raise[k]) = (turn.threshold, turn.raise)
  }

  guesses = solver.guess_turns(turns)
  for k, edit search in searches {
    search.guess = guesses.valuation[k].to_int()
    search.price_slope = guesses.slope[k]
  }
}

// After this many guesses, a search only solves the bisection's own probes.
const most_guesses = 6

// A generous bound on the relative error of each term of a crossing.
const rounding_error = 1e-14

data Search {
  agreement: read Agreement,
  raise: Dollars,
  turn: Turn,
  bracket: Bracket = Bracket {},
  fails_up_to: Int = 0,               // The ceiling isn't used at this valuation or any lower,
  holds_from: Int = max_dollars + 1,  // and is at this one and every higher.
  unsettled_up_to: Int = 0,
  settles_from: Int = max_dollars + 1,
  guess: Int? = none,
  guesses_made: Int = 0,
  price_slope: F64 = 0.0,
}

fn Search.new(solver: Solver, agreement: Agreement, raise: Dollars, lowest: Round?) -> Search {
  ceiling = agreement.ceiling else panic("only an agreement with a ceiling has a search")
  turn = Turn {
    basis: ceiling.basis,
    threshold: FloatStake(agreement).threshold(),
    raise: F64(raise),
  }

  var search = Search { agreement, raise, turn }
  if lowest is some(Round { offer, outcome }) {
    (search.unsettled_up_to, search.fails_up_to) = (offer.valuation - 1, offer.valuation - 1)
    search.learn(solver, offer.valuation, outcome)
  }

  search
}

// Only the valuations between these two are still in question.
fn Search.low(self) -> Int { max(@bracket.low, @fails_up_to) }

fn Search.high(self) -> Int { min(@bracket.high, @holds_from) }

// Returns the valuation to solve next, or none once the bracket has its point.
fn Search.next_probe(edit self) -> Dollars? {
  @bisect_by_what_is_known()
  if not @bracket.is_open() {
    @bracket.low_settles = @bracket.low >= @settles_from
    return if @unsettled_up_to < @bracket.low < @settles_from { @bracket.low } else { none }
  }

  if @guess.take() is some(guess) and @low() < guess < @high() and @guesses_made < most_guesses {
    @guesses_made += 1
    return guess
  }

  @bracket.middle()
}

fn Search.bisect_by_what_is_known(edit self) {
  var bracket = @bracket
  while bracket.is_open() {
    middle = bracket.middle()
    if middle <= @fails_up_to {
      bracket.low = middle
    } else if middle >= @holds_from {
      bracket.high = middle
    } else {
      break
    }
  }

  @bracket = bracket
}

fn Search.learn(edit self, solver: Solver, valuation: Dollars, outcome: Outcome) {
  :settled(counts) = outcome else {
    @unsettled_up_to = valuation
    @fails_up_to = max(@fails_up_to, valuation)
    return
  }

  @settles_from = min(@settles_from, valuation)
  if not @bracket.is_open() { return }
  if valuation == @bracket.middle() {
    if best_deal(@agreement, valuation, counts).clause is :ceiling {
      @bracket.high = valuation
    } else {
      @bracket.low = valuation
    }
  }

  // With these shares, the price would be too high at lower valuations, and too low at higher ones.
  here = F64(valuation)
  per_dollar = 1.0 / F64(counts.round_price(valuation).shares)
  (first, last) = @band(solver, PriceLine { base: 0.0, slope: per_dollar })
  if smaller(first, here).to_int(0, max_dollars) is some(below) {
    @fails_up_to = max(@fails_up_to, below)
  }

  if larger(last.ceil(), here).to_int(0, max_dollars) is some(above) {
    @holds_from = min(@holds_from, above)
  }

  @make_guess(solver, PriceLine { base: here * (per_dollar - @price_slope), slope: @price_slope })
}

// Aims at an edge of the band, if much of what's in question lies beyond it.
fn Search.make_guess(edit self, solver: Solver, price: PriceLine) {
  (first, last) = @band(solver, price)
  much = last - first + 2.0
  if first - F64(@low()) > much {
    @guess = smaller(first, F64(@high() - 1)).to_int()
  } else if F64(@high()) - last > much {
    @guess = last.ceil().to_int()
  }
}

// At these prices, the ceiling isn't used up to the first valuation, and is from the second.
inline fn Search.band(self, solver: Solver, price: PriceLine) -> (F64, F64) {
  // What the pool loses to rounding is a gain for the post-money basis.
  (first_loss, last_loss) = match @turn.basis {
    :post_money => (most_pool_loss, 0.0)
    :pre_money => (0.0, most_pool_loss)
  }

  margin = (@turn.threshold + @turn.raise) * rounding_error
  (
    solver.crossing(Turn { ..@turn, threshold: @turn.threshold - margin }, price, first_loss),
    solver.crossing(Turn { ..@turn, threshold: @turn.threshold + margin }, price, last_loss),
  )
}
