// What a founder enters: the company as it is today, and the rounds that it might raise.
import ./later_model

// 100% and 50%, in basis points.
pub const whole = 10_000
pub const half = whole / 2

// The solver keeps whole numbers in F64s, which are exact up to 2^53. These limits keep dollars
// times basis points below that, and share counts below 2^50.
pub const max_dollars = 900_000_000_000
pub const max_shares = 1_000_000_000_000_000

// A round that multiplies the number of shares by more than this wipes out today's holders.
pub const max_growth = 10_000
pub const max_todays_shares = max_shares / max_growth

pub type Dollars = Int where 1 <= it <= max_dollars
pub type Shares = Int where 0 <= it <= max_shares
pub type TodaysShares = Int where 1 <= it <= max_todays_shares
pub type BasisPoints = Int where 0 <= it < whole

// The lines that an ownership table has besides the holders' and the agreements'.
pub table OwnLine | label: Str {
  pool            | "Employee pool"
  new_investors   | "New investors"
  total           | "Total"
}

pub fn OwnLine.named(name: Str) -> OwnLine? {
  claim (result is not none)
    == (name.equals_no_case_ascii("Employee pool")
      or name.equals_no_case_ascii("New investors")
      or name.equals_no_case_ascii("Total"))

  OwnLine.all.first_where(line => name.equals_no_case_ascii(line.label))
}

pub type Name = Text where OwnLine.named(it) is none

pub type Role = team | investor | nonvoting
pub data Holder { name: Name, role: Role, shares: TodaysShares }

// Besides today's shares, a post-money ceiling is spread over the early investors' shares, and a
// pre-money one over the pool's top-up.
pub type Basis = post_money | pre_money
pub data Ceiling { valuation: Dollars, basis: Basis = :post_money }

// An early investor's money, which turns into shares in the round.
pub data Agreement {
  name: Name,
  amount: Dollars,
  discount: BasisPoints = 0,
  ceiling: Ceiling? = none,
}

// An agreement with no ceiling buys the same shares on either basis. It counts as post-money.
pub inline fn Agreement.basis(self) -> Basis { @ceiling?.basis else :post_money }

// A round after the first. Its name labels its investors.
pub data LaterRound {
  name: Name,
  offer: Offer,
  pool_target: BasisPoints = 0,
  control_above: BasisPoints? = none,  // This lasts until another round sets its own.
}

pub data Company {
  holders: List<Holder>,
  pool: Shares = 0,  // These are reserved for employees, and not yet granted.
  agreements: List<Agreement> = [],
  pool_target: BasisPoints = 0,       // The pool's part of all the shares after the first round.
  control_above: BasisPoints = half,  // A later round may replace this.
  later: List<LaterRound> = [],
} where 1 <= total_held(holders) + pool <= max_todays_shares

// No number of holders can overflow this, so a file's can be added up before they're accepted.
pub fn total_held(holders: [Holder]) -> i128 { holders.sum(holder => i128(holder.shares)) }

// The valuation is pre-money. Each scenario has its own offer for the first round.
pub data Offer { valuation: Dollars, raise: Dollars }

// What a pool of this part of the company is worth after the round, in ten-thousandths of a dollar,
pub inline fn Offer.pool_worth(self, target: BasisPoints) -> Int { (@valuation + @raise) * target }

// and what that leaves of the valuation for the other shares that came before the new money.
pub inline fn Offer.room(self, target: BasisPoints) -> Int {
  @valuation * whole - @pool_worth(target)
}

// The same company with only this many of its later rounds.
pub fn Company.through(self, rounds: Size) -> Company {
  require rounds <= @later.size

  Company { ..self, later: copy @later[..rounds] }
}

// The team needs more than this part of the votes after that round. The first is number 0.
pub fn Company.threshold(self, round: Size) -> BasisPoints {
  require round <= @later.size
  claim result == later_model.threshold(self, round)

  var threshold = @control_above
  for later in @later[..round] { threshold = later.control_above else threshold }
  threshold
}

// Counts today's shares, which are those in the file. A field or a local that holds them is named
// `today`, like the spec function that this is checked against.
pub fn Company.count_today(self) -> TodaysShares {
  claim result == @today()

  @holders.sum(holder => holder.shares) + @pool
}

pub fn Company.shares_of(self, role: Role) -> Int {
  claim result == @held_by(role)

  @holders.sum(holder => if holder.role == role { holder.shares } else { 0 })
}

// Each of today's shares is in the pool or has one role, so none is left out or counted twice.
pub spec fn Company.today(self) -> Int {
  claim result == @held_by(:team) + @held_by(:investor) + @held_by(:nonvoting) + @pool by {
    roles_add_up(@holders)
  }

  claim 1 <= result <= max_todays_shares

  @holders.sum(holder => holder.shares) + @pool
}

pub spec fn Company.has_plausible_pool(self) -> Bool { @pool * 100 <= @today() * 90 }

pub spec fn Company.held_by(self, role: Role) -> Int {
  claim result >= 0

  held(@holders, role)
}

spec fn held(holders: [Holder], role: Role) -> Int {
  holders.filter(holder => holder.role == role).sum(holder => holder.shares)
}

proof fn roles_add_up(holders: [Holder]) {
  claim held(holders, :team) + held(holders, :investor) + held(holders, :nonvoting)
    == holders.sum(holder => holder.shares)
}
