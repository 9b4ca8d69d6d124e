// An employee's grants, and which of them a sale comes from.
import time { Date }
import ./amounts { PositiveShares, Shares }
import ./vesting { Schedule }

pub type GrantName = Text where 1 <= it.size <= 64

pub data Grant { name: GrantName, schedule: Schedule, sold: Shares = 0 }
  where sold <= schedule.final_shares()

// The shares that have vested by `day` and haven't been sold. On a day before an earlier sale, more
// may have been sold than had vested, and then there are none.
pub fn Grant.available_on(self, day: Date) -> Shares { max(@schedule.vested_on(day) - @sold, 0) }

pub fn available_on(grants: [Grant], day: Date) -> Size {
  grants.sum(grant => grant.available_on(day))
}

// Whether finance may give the grant this schedule. Once shares have been sold, only the day on
// which vesting stops can change, and not so as to take back any that were sold.
pub fn Grant.may_follow(self, schedule: Schedule) -> Bool {
  @sold == 0
    or (schedule == Schedule { ..@schedule, stops_on: schedule.stops_on }
      and @sold <= schedule.final_shares())
}

// The part of a sale that came from one grant.
pub data Lot { grant: GrantName, shares: PositiveShares }

// Marks `shares` as sold, using up each grant's available shares before it touches the next.
pub fn sell(edit grants: List<Grant>, shares: Int, day: Date) -> List<Lot> {
  require 0 <= shares <= available_on(grants, day)
  spec before = old grants
  claim grants.size == before.size
  claim every i, was in before {
    grants[i].name == was.name and grants[i].schedule == was.schedule
  }

  // Nothing is sold that hasn't vested, or that was sold before.
  claim every i, was in before {
    grants[i].sold == was.sold or was.sold < grants[i].sold <= was.schedule.vested_on(day)
  }

  // The lots add up to the sale, and each says just what its grant lost.
  claim result.sum(lot => lot.shares) == shares
  claim grants.sum(grant => grant.sold) == before.sum(grant => grant.sold) + shares
  claim every lot in result {
    any i, was in before {
      lot.grant == was.name and lot.shares == grants[i].sold - was.sold
    }
  }

  var lots = List<Lot>(), left = shares
  for at in 0..grants.size {
    // The grants that are still to come are untouched, and have enough to cover what's left.
    invariant grants.size == before.size and every i in at..grants.size { grants[i] == before[i] }
    invariant 0 <= left <= before[at..].sum(grant => grant.available_on(day))
    invariant lots.sum(lot => lot.shares) == shares - left
    invariant grants.sum(grant => grant.sold) == before.sum(grant => grant.sold) + shares - left

    taken = min(grants[at].available_on(day), left)
    if taken == 0 { continue }
    grants[at].sold += taken
    left -= taken
    lots.push(Lot { grant: grants[at].name, shares: taken })
  }

  lots
}
