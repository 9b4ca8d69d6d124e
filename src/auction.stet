// Finds the one price, and how many shares each seller sells at it.
import ./amounts { PositiveMoney }
import ./cutback { Supply }
import ./offer { Offer }

// An offer, and how many vested shares its seller has left to sell.
pub data Bid { offer: Offer, available: Size }

// If the seller has fewer shares than they offered, it's the dearest tiers that go short.
pub fn Bid.supply_at(self, price: PositiveMoney) -> Supply {
  spec willing = @offer.tiers.filter(tier => tier.price <= price).sum(tier => tier.shares)
  claim result.shares == min(willing, @available) and result.minimum == @offer.minimum
  claim never panics

  Supply { shares: min(@offer.shares_at(price), @available), minimum: @offer.minimum }
}

fn affordable_shares(budget: PositiveMoney, price: PositiveMoney) -> Int {
  budget.units / price.units
}

pub spec fn supplies_at(bids: [Bid], price: PositiveMoney) -> [Supply] {
  bids.map(bid => bid.supply_at(price))
}

// Whether all that's on offer at the price is cut back fairly, to what the whole budget buys.
pub spec fn is_fair(sold: [Int], bids: [Bid], budget: PositiveMoney, price: PositiveMoney) -> Bool {
  cutback.is_fair(sold, supplies_at(bids, price), budget.units / price.units)
}

// `sold` has the shares that each bid sells, in the order of the bids.
pub data Clearing { price: PositiveMoney, sold: List<Int> }

// Returns none if no share can be bought at any price. Ties favor the earlier bid.
pub fn clear(bids: [Bid], budget: PositiveMoney) -> Clearing? {
  claim if result is some(clearing) {
    clearing.sold.size == bids.size
      and clearing.sold.sum() * clearing.price.units <= budget.units
      and every i, bid in bids {
        0 <= clearing.sold[i] <= bid.available
          and bid.offer.allows(clearing.sold[i], clearing.price)
      }
  }

  claim if result is some(clearing) { is_fair(clearing.sold, bids, budget, clearing.price) }

  price = try best_price(bids, budget)
  supplies = bids.map(bid => bid.supply_at(price))
  Clearing { price, sold: cutback.allocate(supplies, affordable_shares(budget, price)) }
}

// Returns the price that buys the most shares, or the lowest of those that tie. That's always an
// asking price, since a higher one with the same offers only buys fewer.
//
// Calling `cutback.allocate` at each price would sort every offer each time. So this walks up the
// prices, and moves only the offers that grow at each.
fn best_price(bids: [Bid], budget: PositiveMoney) -> PositiveMoney? {
  var asks = List<(PositiveMoney, Int)>()
  for seller, bid in bids {
    for tier in bid.offer.tiers { asks.push((tier.price, seller)) }
  }

  asks.sort_by_int(ask => ask.0.units)

  var lineup = Lineup {}, best: PositiveMoney? = none, most_shares = 0
  for same_price in asks.chunks_by(ask => ask.0) {
    price = same_price[0].0
    limit = affordable_shares(budget, price)
    if limit <= most_shares { break }
    for (_, seller) in same_price { lineup.put(seller, bids[seller].supply_at(price)) }

    shares = lineup.shares_bought(limit)
    if shares > most_shares {
      best = price
      most_shares = shares
    }
  }

  best
}

// The sellable offers, in the order that `cutback.allocate` considers them.
type Lineup { places: List<Place> = [] }

data Place { strictness: Int, seller: Int, supply: Supply }

// Adds a seller's offer, in place of any that they had.
fn Lineup.put(edit self, seller: Int, supply: Supply) {
  if @places.find_where(place => place.seller == seller) is some(at) { _ = @places.remove(at) }
  if not supply.is_sellable() { return }

  strictness = supply.strictness()
  at = @places.partition_point(place => (place.strictness, place.seller) < (strictness, seller))
  @places.insert(at, Place { strictness, seller, supply })
}

fn Lineup.shares_bought(self, limit: Int) -> Int {
  var total = 0
  for place in @places {
    if place.supply.survives(total + place.supply.shares, limit) { total += place.supply.shares }
  }

  min(total, limit)
}
