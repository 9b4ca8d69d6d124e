// Finds the one price, and how many shares each seller sells at it.
part best_price

import ./amounts { max_sellers, Money, PositiveMoney }
import ./cutback { Lineup, Supply }
import ./offer { Offer }

// An offer, and how many shares its seller may sell.
pub data Bid { offer: Offer, available: Size }

// If the seller has fewer shares than they offered, it's the dearest tiers that go short.
pub fn Bid.supply_at(self, price: Money) -> Supply {
  spec willing = @offer.tiers.filter(tier => tier.price <= price).sum(tier => tier.shares)
  claim result.shares == min(willing, @available) and result.minimum == @offer.minimum
  claim never panics

  Supply { shares: min(@offer.shares_at(price), @available), minimum: @offer.minimum }
}

fn affordable_shares(budget: PositiveMoney, price: PositiveMoney) -> Int {
  budget.units / price.units
}

pub spec fn supplies_at(bids: [Bid], price: Money) -> [Supply] {
  bids.map(bid => bid.supply_at(price))
}

// Whether all that's on offer at the price is cut back fairly, to what the whole budget buys.
pub spec fn is_fair(sold: [Int], bids: [Bid], budget: PositiveMoney, price: PositiveMoney) -> Bool {
  cutback.is_fair(sold, supplies_at(bids, price), budget.units / price.units)
}

// How many shares would be bought if this were the price.
pub spec fn bought_at(price: PositiveMoney, bids: [Bid], budget: PositiveMoney) -> Int {
  opaque

  claim 0 <= result <= budget.units / price.units

  cutback.shares_bought(supplies_at(bids, price), budget.units / price.units)
}

// Whether `price` buys `shares`, and of the prices from `min_price` up, none buys more and no lower
// one buys as many. There's no price just if none of them buys anything.
pub spec fn is_right_price(
  price: PositiveMoney?,
  shares: Int,
  bids: [Bid],
  budget: PositiveMoney,
  min_price: PositiveMoney?,
) -> Bool {
  opaque
  buys(price, shares, bids, budget)
    and (if price is some(paid) { is_allowed(paid, min_price) })
    and every other: PositiveMoney {
      if is_allowed(other, min_price) { is_no_better(other, price, shares, bids, budget) }
    }
}

spec fn is_allowed(price: PositiveMoney, min_price: PositiveMoney?) -> Bool {
  price >= (min_price else price)
}

spec fn buys(price: PositiveMoney?, shares: Int, bids: [Bid], budget: PositiveMoney) -> Bool {
  if price is some(paid) {
    shares > 0 and shares == bought_at(paid, bids, budget)
  } else {
    shares == 0
  }
}

spec fn is_no_better(
  other: PositiveMoney,
  price: PositiveMoney?,
  shares: Int,
  bids: [Bid],
  budget: PositiveMoney,
) -> Bool {
  bought = bought_at(other, bids, budget)
  if price is some(paid) and other < paid { bought < shares } else { bought <= shares }
}

// `sold` has the shares that each bid sells, in the order of the bids.
pub data Clearing { price: PositiveMoney, sold: List<Int> }

// Returns none if no share can be bought at any price from `min_price` up. Ties favor the earlier
// bid.
pub fn clear(bids: [Bid], budget: PositiveMoney, min_price: PositiveMoney?) -> Clearing? {
  claim if result is some(clearing) {
    clearing.sold.size == bids.size
      and clearing.sold.sum() * clearing.price.units <= budget.units
      and every i, bid in bids {
        0 <= clearing.sold[i] <= bid.available
          and bid.offer.allows(clearing.sold[i], clearing.price)
      }
  }

  claim if result is some(clearing) { is_fair(clearing.sold, bids, budget, clearing.price) }
  claim if result is some(clearing) {
    is_right_price(clearing.price, clearing.sold.sum(), bids, budget, min_price)
  } else {
    is_right_price(none, 0, bids, budget, min_price)
  }

  claim if result is some(clearing) {
    min_price == some(clearing.price) or any bid in bids { bid.offer.asks(clearing.price) }
  }

  price = try best_price(bids, budget, min_price)
  supplies = bids.map(bid => bid.supply_at(price))
  Clearing { price, sold: cutback.allocate(supplies, affordable_shares(budget, price)) }
}
