// The checks that `State.rules` makes on the rows that are about to be saved. Each is proved to say
// just what the code's claims do, so it never refuses a change that meets those.
import time { Date }
import ./amounts { PositiveMoney }
import ./grants { Grant, Lot }
import ./offer { Offer }
import ./settlement

// Whether the seller agreed to sell these lots at the price.
pub fn was_offered(offer: Offer, lots: [Lot], price: PositiveMoney?) -> Bool {
  claim result == settlement.is_agreed(offer, lots, price)

  shares = lots.sum(lot => lot.shares)
  shares == 0 or (price is some(paid) and offer.minimum <= shares <= offer.shares_at(paid))
}

// Whether the grants changed by just these lots, all of which had vested by `day`.
pub fn lots_match(before: [Grant], after: [Grant], lots: [Lot], day: Date) -> Bool {
  claim result == grants.is_sale(before, after, lots, day)

  if before.size != after.size { return false }
  var taken = List<Lot>()
  for at, was in before {
    invariant every i in 0..at { grants.sold_only_vested(before[i], after[i], day) }
    invariant grants.lists_losses(taken, before[..at], after[..at])

    grant = after[at]
    if grant.name != was.name or grant.schedule != was.schedule { return false }
    if grant.sold == was.sold { continue }
    if grant.sold < was.sold or grant.sold > grant.schedule.vested_on(day) { return false }
    taken.push(Lot { grant: grant.name, shares: grant.sold - was.sold })
  }

  proof losses_have_one_list(taken, lots, before, after)
  taken == lots
}

proof fn losses_have_one_list(a: [Lot], b: [Lot], before: [Grant], after: [Grant]) {
  claim if grants.lists_losses(a, before, after) and grants.lists_losses(b, before, after) {
    a == b
  }

  at = before.size - 1
  if 0 <= at < after.size {
    losses_have_one_list(a, b, before[..at], after[..at])
    if a.size > 0 and b.size > 0 {
      losses_have_one_list(a[..a.size - 1], b[..b.size - 1], before[..at], after[..at])
    }
  }
}

// Whether an edit by finance leaves every past sale on record, and adds none.
pub fn keeps_sales(before: [Grant], after: [Grant]) -> Bool {
  claim result == grants.keeps_sales(before, after)

  before.count(grant => grant.sold > 0) == after.count(grant => grant.sold > 0)
    and before.all(
      was => was.sold == 0 or after.any(grant => grant.name == was.name and grant.sold == was.sold)
    )
}

pub fn are_in_order(held: [Grant]) -> Bool {
  claim result == grants.are_in_order(held)

  every j in 0..held.size {
    every i in 0..j {
      held[i].schedule.starts_on <= held[j].schedule.starts_on and held[i].name != held[j].name
    }
  }
}
