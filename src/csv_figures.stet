// The numbers that vary from row to row of the CSV, for one batch of rows.
//
// The stencil needs them in one list. That has each early investor's shares, and then a block for
// each round. first_figures.stet fills in the shares and the first block, and later_figures.stet
// any others.
import ./csv_prices { shown_prices }
import ./lane_holdings { Rounds }
import ./model { Issue }
import ./rows { WholeRow, whole_parts, width }
import ./terms { Company, Dollars, Shares, TodaysShares }

// A round's block. The first round's verdict is on that round alone, and a later round's is on the
// whole scenario. So the last block always has the scenario's.
pub type Figure =
  | valuation
  | raise
  | verdict
  | price_dollars
  | price_zeros
  | price_fraction
  | votes
  | total
  | pool
  | sold

pub const block_size = Figure.all.size

// The first round is number 0.
pub inline fn block_start(company: Company, round: Size) -> Int {
  company.agreements.size + block_size * round
}

pub fn count(company: Company) -> Size { block_start(company, company.later.size + 1) }

// What the company has before its first round.
pub type Baseline { pub readonly today: TodaysShares, votes: Shares, pool: Shares }

pub fn Baseline.new(company: Company) -> Baseline {
  claim result.is_of(company)

  Baseline {
    today: company.count_today(),
    votes: company.shares_of(:team) + company.shares_of(:investor),
    pool: company.pool,
  }
}

pub spec fn Baseline.is_of(self, company: Company) -> Bool {
  @today == company.today()
    and @votes == company.held_by(:team) + company.held_by(:investor)
    and @pool == company.pool
}

// In this lane, the block has the totals of a round that ends with these new shares.
pub spec fn has_totals(company: Company, issue: Issue, block: [WholeRow], lane: Int) -> Bool {
  0 <= lane < width
    and block.size == block_size
    and block[Int(Figure.votes)][lane]
      == company.held_by(:team) + company.held_by(:investor) + issue.converted + issue.sold
    and block[Int(Figure.total)][lane] == issue.total(company.today())
    and block[Int(Figure.pool)][lane] == company.pool + issue.top_up
    and block[Int(Figure.sold)][lane] == issue.sold
}

// Sets the figures that only a round that settles has.
pub inline fn Baseline.set_totals(self, rounds: Rounds, edit block: [WholeRow]) {
  require block.size == block_size
  claim every company: Company {
    if @is_of(company) {
      every k in 0..width { has_totals(company, rounds.issue(k), block, k) }
    }
  }

  var prices = [0.0; width], votes = [0; width], totals = [0; width]
  var pool = [0; width], sold = [0; width]
  for k in 0..width {
    pre_money = @today + rounds.converted[k] + rounds.top_up[k]
    prices[k] = F64(rounds.valuation[k]) / F64(pre_money)
    votes[k] = @votes + rounds.converted[k] + rounds.sold[k]
    totals[k] = pre_money + rounds.sold[k]
    pool[k] = @pool + rounds.top_up[k]
    sold[k] = rounds.sold[k]
  }

  shown = shown_prices(prices)
  block[Int(Figure.price_dollars)] = whole_parts(shown.dollars)
  block[Int(Figure.price_zeros)] = whole_parts(shown.zeros)
  block[Int(Figure.price_fraction)] = whole_parts(shown.fraction)
  block[Int(Figure.votes)] = votes
  block[Int(Figure.total)] = totals
  block[Int(Figure.pool)] = pool
  block[Int(Figure.sold)] = sold
}

// Sets the figures that every round has.
pub inline fn set_offers_and_verdicts(rounds: Rounds, verdicts: WholeRow, edit block: [WholeRow]) {
  require block.size == block_size

  block[Int(Figure.valuation)] = as_figures(rounds.valuation)
  block[Int(Figure.raise)] = as_figures(rounds.raise)
  block[Int(Figure.verdict)] = verdicts
}

inline fn as_figures(dollars: [Dollars; width]) -> WholeRow {
  claim every k in 0..width { result[k] == dollars[k] }

  var row = [0; width]
  for k in 0..width { row[k] = dollars[k] }
  row
}
