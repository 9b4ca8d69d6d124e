// Runs the auction on the shares that the sellers may sell, and writes each seller's statement.
import time { Date }
import ./allowance { Allowance, Limits }
import ./amounts { max_sellers, PositiveMoney, Shares }
import ./auction { Bid }
import ./grants { Grant, Lot, max_grants }
import ./offer { Offer }

pub data Seller {
  offer: Offer,
  grants: List<Grant>,
  left_on: Date? = none,
  personal_limit: Shares? = none,
} where grants.size <= max_grants

pub fn Seller.allowance(self, limits: Limits, day: Date) -> Allowance {
  limits.allowance(@grants, @left_on, @personal_limit, day)
}

pub fn Seller.bid(self, limits: Limits, day: Date) -> Bid {
  claim result.offer == @offer
  claim result.available == @allowance(limits, day).shares
  claim never panics

  Bid { offer: @offer, available: @allowance(limits, day).shares }
}

// Why a seller sold what they did. `filled` means all that they could sell at the price.
pub type Outcome =
  | filled
  | cut_back
  | minimum_not_met
  | asked_too_much
  | no_vested_shares
  | nothing_bought
  | not_allowed

pub data Statement { outcome: Outcome, lots: List<Lot> = [] }

pub fn Statement.shares(self) -> Int {
  claim result == total(@lots)

  @lots.sum(lot => lot.shares)
}

// The statements are in the order of the sellers. There's no price if nothing was bought.
pub data Settlement { price: PositiveMoney?, statements: List<Statement> }

pub spec fn total(lots: [Lot]) -> Int { lots.sum(lot => lot.shares) }

// Whether the offer allows these lots to be sold. Without a price, none can be.
pub spec fn is_agreed(offer: Offer, lots: [Lot], price: PositiveMoney?) -> Bool {
  opaque
  if price is some(paid) { offer.allows(total(lots), paid) } else { lots.is_empty() }
}

// Whether the lots say just what came off each grant, and those were its seller's oldest vested
// shares.
pub spec fn accounts_for(lots: [Lot], before: [Grant], after: [Grant], day: Date) -> Bool {
  grants.is_sale(before, after, lots, day)
    and grants.sold_in_order(before, after, day)
    and after.sum(grant => grant.sold) == before.sum(grant => grant.sold) + total(lots)
}

// Marks the shares that are bought as sold. Ties favor the seller who is listed first.
pub fn settle(
  edit sellers: List<Seller>,
  budget: PositiveMoney,
  day: Date,
  limits: Limits,
  min_price: PositiveMoney? = none,
) -> Settlement {
  require sellers.size <= max_sellers
  spec before = old sellers
  claim sellers.size == before.size and result.statements.size == before.size
  claim if result.price is some(price) {
    result.statements.sum(statement => total(statement.lots)) * price.units <= budget.units
  }

  claim every i, was in before {
    is_agreed(was.offer, result.statements[i].lots, result.price)
  }

  claim every i, was in before {
    accounts_for(
      result.statements[i].lots,
      was.grants,
      sellers[i].grants,
      limits.sells_by(was.left_on, day),
    )
  }

  claim every i, was in before {
    total(result.statements[i].lots) <= was.allowance(limits, day).shares
  }

  // Nobody sells a share that vests after the closing day, or after their own last day.
  claim every i, was in before {
    grants.is_sale(was.grants, sellers[i].grants, result.statements[i].lots, day)
  } by {
    grants.sale_stays_vested(
      was.grants,
      sellers[i].grants,
      result.statements[i].lots,
      limits.sells_by(was.left_on, day),
      day,
    )
  }

  claim every i, was in before {
    if was.left_on is some(last_day) and grants.sales_vested_by(was.grants, last_day) {
      grants.sales_vested_by(sellers[i].grants, last_day)
    }
  } by {
    grants.sale_stays_vested(
      was.grants,
      sellers[i].grants,
      result.statements[i].lots,
      limits.sells_by(was.left_on, day),
      was.left_on else day,
    )
  }

  spec offered = before.map(seller => seller.bid(limits, day))
  spec sold = result.statements.map(statement => total(statement.lots))
  claim auction.is_right_price(result.price, sold.sum(), offered, budget, min_price)
  claim if result.price is some(price) {
    auction.is_fair(sold, offered, budget, price)
      and (min_price == some(price) or any was in before { was.offer.asks(price) })
  }

  // A closing that couldn't finish would hold up every later buyback.
  claim never panics
  claim terminates

  bids = sellers.map(seller => seller.bid(limits, day))
  clearing = auction.clear(bids, budget, min_price) else return Settlement {
    price: none,
    statements: List.filled(bids.size, Statement { outcome: :nothing_bought }),
  }

  var statements = List<Statement>()
  for at, bid in bids {
    // The statements so far add up to what the clearing gave their sellers.
    invariant statements.sum(statement => total(statement.lots)) == clearing.sold[..at].sum()

    edit seller = sellers[at]
    why = outcome(bid, seller.allowance(limits, day), clearing.price, clearing.sold[at])
    lots = grants.sell(edit seller.grants, clearing.sold[at], limits.sells_by(seller.left_on, day))
    statements.push(Statement { outcome: why, lots })
  }

  // So what's proved of the clearing is true of the statements.
  prove statements.map(statement => total(statement.lots)) == clearing.sold
  Settlement { price: clearing.price, statements }
}

fn outcome(bid: Bid, allowance: Allowance, price: PositiveMoney, sold: Int) -> Outcome {
  supply = bid.supply_at(price)
  if allowance.shares == 0 {
    return if allowance.limited_by is :vesting { :no_vested_shares } else { :not_allowed }
  }

  if supply.shares == 0 { return :asked_too_much }
  if sold < supply.minimum { return :minimum_not_met }
  if sold < supply.shares { :cut_back } else { :filled }
}
