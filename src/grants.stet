// An employee's grants, and which of them a sale comes from.
import time { Date }
import ./amounts { PositiveShares, Shares }
import ./vesting { Schedule }

// The most that one employee may have, which keeps a closing small enough to be one change.
pub const max_grants = 50

pub type GrantName = Text where 1 <= it.size <= 64

pub data Grant { name: GrantName, schedule: Schedule, sold: Shares = 0 }
  where sold <= schedule.final_shares()

// The shares that have vested by `day` and haven't been sold. On a day before an earlier sale, more
// may have been sold than had vested, and then there are none.
pub fn Grant.available_on(self, day: Date) -> Shares { max(@schedule.vested_on(day) - @sold, 0) }

pub fn available_on(grants: [Grant], day: Date) -> Size {
  require grants.size <= max_grants
  claim never panics

  grants.sum(grant => grant.available_on(day))
}

// Whether every share that's been sold had vested by `day`.
pub fn sales_vested_by(grants: [Grant], day: Date) -> Bool {
  grants.all(grant => grant.sold <= grant.schedule.vested_on(day))
}

// Whether finance may give the grant this schedule, which has to have vested what's been sold by
// the day `served`. If only `stops_on` changes, it's enough that those shares vest in the end.
fn Grant.may_follow(self, schedule: Schedule, served: Date) -> Bool {
  only_stops = schedule == Schedule { ..@schedule, stops_on: schedule.stops_on }
  @sold <= if only_stops { schedule.final_shares() } else { schedule.vested_on(served) }
}

// Whether the oldest grant comes first, so that it's sold first, and a name picks out just one.
pub spec fn are_in_order(grants: [Grant]) -> Bool {
  opaque
  grants.all_distinct(grant => grant.name)
    and grants.sorted((a, b) => a.schedule.starts_on < b.schedule.starts_on)
}

// Whether every past sale is still on record, against the same grant, and no other sale is.
pub spec fn keeps_sales(before: [Grant], after: [Grant]) -> Bool {
  opaque
  before.count(grant => grant.sold > 0) == after.count(grant => grant.sold > 0)
    and every was in before {
      was.sold == 0 or any grant in after { has_same_sale(was, grant) }
    }
}

spec fn has_same_sale(was: Grant, grant: Grant) -> Bool {
  grant.name == was.name and grant.sold == was.sold
}

// `vested` is how many of the `sold` shares the new schedule has vested.
pub type Refusal = already_sold(sold: Shares, vested: Shares) | too_many_grants

// Adds a grant, or replaces its schedule. `served` is today, or its holder's last day if that's
// earlier.
pub fn put(edit grants: List<Grant>, name: GrantName, schedule: Schedule, served: Date) {
  spec before = old grants
  claim if succeeds {
    any grant in grants { grant.name == name and grant.schedule == schedule }
  }

  claim keeps_sales(before, grants)
  claim if are_in_order(before) { are_in_order(grants) }

  // Nothing that's been sold becomes unvested, and a correction that covers its sales goes through.
  claim every day: Date {
    if day >= served and sales_vested_by(before, day) { sales_vested_by(grants, day) }
  }

  spec named = before.filter(was => was.name == name)
  claim if not named.is_empty() and named.all(was => was.sold <= schedule.vested_on(served)) {
    succeeds
  }

  if grants.find_where(grant => grant.name == name) is some(at) {
    if not grants[at].may_follow(schedule, served) {
      fail Refusal.already_sold(grants[at].sold, schedule.vested_on(served))
    }

    grants[at].schedule = schedule
  } else if grants.size < max_grants {
    grants.push(Grant { name, schedule })
  } else {
    fail Refusal.too_many_grants
  }

  prove every i, was in before { was.sold == 0 or has_same_sale(was, grants[i]) }
  prove if are_in_order(before) { grants.all_distinct(grant => grant.name) }
  prove every day: Date {
    every i, was in before {
      if day >= served and was.sold <= was.schedule.vested_on(day) {
        grants[i].sold <= grants[i].schedule.vested_on(day)
      }
    }
  } by {
    vesting.stopping_only_caps(was.schedule, grants[i].schedule, day)
    vesting.vesting_never_goes_back(schedule, served, day)
  }

  grants.sort_by(grant => (grant.schedule.starts_on, grant.name[..]))
}

// The part of a sale that came from one grant.
pub data Lot { grant: GrantName, shares: PositiveShares }

// Whether the grants changed by just these lots, all of which had vested by `day`.
pub spec fn is_sale(before: [Grant], after: [Grant], lots: [Lot], day: Date) -> Bool {
  opaque
  after.size == before.size
    and (every i, was in before { sold_only_vested(was, after[i], day) })
    and lists_losses(lots, before, after)
}

// Whether the grant is the same, but for selling shares that had vested and weren't sold before.
pub spec fn sold_only_vested(was: Grant, grant: Grant, day: Date) -> Bool {
  grant.name == was.name
    and grant.schedule == was.schedule
    and (grant.sold == was.sold or was.sold < grant.sold <= was.schedule.vested_on(day))
}

// Whether there's one lot for each grant that lost shares, in order, with its name and its loss.
pub spec fn lists_losses(lots: [Lot], before: [Grant], after: [Grant]) -> Bool {
  was = before.last() else return lots.is_empty()
  at = before.size - 1
  grant = after.get(at) else return false
  lost = grant.sold - was.sold
  if lost == 0 { return lists_losses(lots, before[..at], after[..at]) }
  lots.last() is some(lot)
    and lot.grant == was.name
    and lot.shares == lost
    and lists_losses(lots[..lots.size - 1], before[..at], after[..at])
}

// Whether each grant that lost shares comes after only grants that have none left to sell.
pub spec fn sold_in_order(before: [Grant], after: [Grant], day: Date) -> Bool {
  opaque
  after.size == before.size and every j, was in before {
    if after[j].sold != was.sold {
      every i in 0..j { after[i].sold >= before[i].schedule.vested_on(day) }
    }
  }
}

pub proof fn sale_keeps_order(before: [Grant], after: [Grant], lots: [Lot], day: Date) {
  about is_sale
  claim if is_sale(before, after, lots, day) { are_in_order(after) == are_in_order(before) }
}

// What a sale takes is still vested on every later day.
pub proof fn sale_stays_vested(
  before: [Grant],
  after: [Grant],
  lots: [Lot],
  day: Date,
  later: Date,
) {
  require day <= later
  claim if is_sale(before, after, lots, day) { is_sale(before, after, lots, later) }
  claim if is_sale(before, after, lots, day) and sales_vested_by(before, later) {
    sales_vested_by(after, later)
  }

  prove every was in before { was.schedule.vested_on(day) <= was.schedule.vested_on(later) } by {
    vesting.vesting_never_goes_back(was.schedule, day, later)
  }
}

// Marks `shares` as sold, using up each grant's available shares before it touches the next.
pub fn sell(edit grants: List<Grant>, shares: Int, day: Date) -> List<Lot> {
  require grants.size <= max_grants, 0 <= shares <= available_on(grants, day)
  spec before = old grants
  claim is_sale(before, grants, result, day)
  claim sold_in_order(before, grants, day)

  // The lots add up to the sale, and so do the shares that came off the grants.
  claim result.sum(lot => lot.shares) == shares
  claim grants.sum(grant => grant.sold) == before.sum(grant => grant.sold) + shares
  claim every lot in result {
    any i, was in before {
      lot.grant == was.name and lot.shares == grants[i].sold - was.sold
    }
  }

  var lots = List<Lot>(), left = shares
  for at in 0..grants.size {
    // The grants that are still to come are untouched, and have enough to cover what's left.
    invariant grants.size == before.size and every i in at..grants.size { grants[i] == before[i] }
    invariant 0 <= left <= before[at..].sum(grant => grant.available_on(day))
    invariant lots.sum(lot => lot.shares) == shares - left
    invariant grants.sum(grant => grant.sold) == before.sum(grant => grant.sold) + shares - left

    // The lots list what the earlier grants lost, and those are used up unless the sale is done.
    invariant every i in 0..at { sold_only_vested(before[i], grants[i], day) }
    invariant lists_losses(lots, before[..at], grants[..at])
    invariant left == 0 or every i in 0..at { grants[i].sold >= before[i].schedule.vested_on(day) }

    taken = min(grants[at].available_on(day), left)
    if taken == 0 { continue }
    grants[at].sold += taken
    left -= taken
    lots.push(Lot { grant: grants[at].name, shares: taken })
  }

  lots
}
