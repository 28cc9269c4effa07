// Who holds what after a round, and whether the team still controls the company.
import ./pricing { Counts, Deal, best_deal }
import ./terms { BasisPoints, Company, Offer, OwnLine, Shares, max_shares, whole }

pub type Ownership {
  pub readonly holders: List<Shares>,  // These are in the order of the company's holders,
  pub readonly early: List<Shares>,    // and these two in the order of its agreements.
  pub readonly deals: List<Deal>,
  pub readonly pool: Shares,
  pub readonly sold: Shares,
  pub readonly later: List<Shares>,  // These are the investors' of each later round so far.
  pub readonly total: Shares,
}
  claim @holders.sum() + @early.sum() + @pool + @sold + @later.sum() == @total

// Works out every holding from the prices that settled counts give. It does so in integers, and
// panics unless the holdings come to those same counts, so it also checks the solver's floats.
pub fn Ownership.new(company: Company, offer: Offer, counts: Counts) -> Ownership {
  claim result.total == counts.total() and result.later.is_empty()

  // A round takes no share away from anyone.
  claim result.holders == company.holders.map(holder => holder.shares)
  claim result.pool >= company.pool

  // Every investor gets what their money buys, and an early one gets it at their best price.
  claim result.sold == counts.round_price(offer.valuation).shares_for(offer.raise)
  claim result.early.size == company.agreements.size and result.deals.size == result.early.size
  claim every at, agreement in company.agreements {
    result.deals[at] == best_deal(agreement, offer.valuation, counts)
      and result.early[at] == result.deals[at].price.shares_for(agreement.amount)
  }

  holders: List<Shares> = company.holders.map(holder => holder.shares)
  var deals = List<Deal>(), early = List<Shares>()
  for agreement in company.agreements {
    deal = best_deal(agreement, offer.valuation, counts)
    deals.push(deal)
    early.push(Int(deal.price.shares_for(agreement.amount)))
  }

  pool = max(company.pool, Int(i128(counts.total()) * company.pool_target / whole))
  sold = Int(counts.round_price(offer.valuation).shares_for(offer.raise))
  is_settled = holders.sum() + company.pool == counts.today
    and early.sum() == counts.converted
    and pool == company.pool + counts.top_up
    and sold == counts.sold
  if not is_settled { panic("the share counts don't agree with their own prices") }

  Ownership { holders, early, deals, pool, sold, later: [], total: counts.total() }
}

// Adds a later round. It panics unless the round started from exactly these holdings.
pub fn Ownership.add_round(edit self, company: Company, counts: Counts) {
  claim @total == counts.total() and @pool == company.pool + counts.top_up

  // It changes no holding but the pool's, and never shrinks that.
  claim @holders == old @holders and @early == old @early and @deals == old @deals
  claim @sold == old @sold and @later == old @later + [counts.sold] and @pool >= old @pool

  pool = company.pool + counts.top_up
  if pool < @pool or counts.total() - counts.sold - pool != @total - @pool {
    panic("a later round didn't start from the holdings before it")
  }

  @later.push(counts.sold)
  (@pool, @total) = (pool, counts.total())
}

// The lines of an ownership table, which `holding_names` labels.
pub fn Ownership.holdings(self) -> List<Shares> {
  claim result.sum() == @total

  @holders + @early + [@pool, @sold] + @later
}

pub fn holding_names(company: Company) -> List<Text> {
  company.holders.map(holder => holder.name)
    + company.agreements.map(agreement => agreement.name)
    + [OwnLine.pool.label, OwnLine.new_investors.label]
    + company.later.map(round => round.name)
}

pub data Votes { team: Int, others: Int }

pub fn Votes.new(company: Company, counts: Counts) -> Votes {
  // Every share has a vote, apart from the pool's and the nonvoting ones.
  claim result.team == company.held_by(:team)
  claim if counts.today == company.today() {
    result.total() == counts.total() - company.pool - counts.top_up - company.held_by(:nonvoting)
  }

  Votes {
    team: company.shares_of(:team),
    others: company.shares_of(:investor) + counts.converted + counts.sold,
  }
}

pub fn Votes.total(self) -> Int { @team + @others }

// Whether the team's votes are above this threshold. That's only control if no earlier round has
// lost it, which `Follower.find_loss` tells.
pub fn has_enough_votes(company: Company, counts: Counts, threshold: BasisPoints) -> Bool {
  spec team = company.held_by(:team)
  spec investors = company.held_by(:investor) + counts.converted + counts.sold
  claim result == (team * 10_000 > threshold * (team + investors))

  // If control means a majority or more, all the investors together can't even tie with the team.
  claim if result and threshold >= 5000 { team > investors }

  votes = Votes(company, counts)
  i128(votes.team) * whole > i128(votes.total()) * threshold
}

// The early investors' and the new investors'.
const max_new_votes = 2 * max_shares

// The most new shares that investors can have, and leave the team's votes above the threshold. It's
// negative if they aren't above it today.
pub fn most_new_votes(company: Company, threshold: BasisPoints) -> Int {
  claim is_vote_limit(company, threshold, result)

  if threshold == 0 {
    return if company.shares_of(:team) > 0 { max_new_votes } else { -1 }
  }

  team = company.shares_of(:team)
  (team * whole - 1).floor_div(threshold) - team - company.shares_of(:investor)
}

pub spec fn is_vote_limit(company: Company, threshold: BasisPoints, most: Int) -> Bool {
  (team, investors) = (company.held_by(:team), company.held_by(:investor))
  every new in 0..=max_new_votes {
    (new <= most) == (team * 10_000 > threshold * (team + investors + new))
  }
}

claim every company: Company, counts: Counts, threshold: BasisPoints {
  has_enough_votes(company, counts, threshold)
    == (counts.converted + counts.sold <= most_new_votes(company, threshold))
}
