// The search for the price that buys the most shares.
part of auction

data Ask { price: PositiveMoney, seller: Int }

// Whether these are just the bids' asking prices.
spec fn lists_asks(asks: [Ask], bids: [Bid]) -> Bool {
  (every ask in asks {
    0 <= ask.seller < bids.size and bids[ask.seller].offer.asks(ask.price)
  })
    and every seller, bid in bids {
      every tier in bid.offer.tiers { has_ask(asks, tier.price, seller) }
    }
}

spec fn has_ask(asks: [Ask], price: Money, seller: Int) -> Bool {
  any ask in asks { ask.price == price and ask.seller == seller }
}

spec fn is_cheapest_first(asks: [Ask]) -> Bool {
  every j in 0..asks.size {
    every i in 0..j { asks[i].price <= asks[j].price }
  }
}

fn sorted_asks(bids: [Bid]) -> List<Ask> {
  claim lists_asks(result, bids) and is_cheapest_first(result)

  var asks = List<Ask>()
  for seller, bid in bids {
    asks.append(bid.offer.tiers.map(tier => Ask { price: tier.price, seller }))
  }

  asks.sort_by_int(ask => ask.price.units)
  asks
}

// Returns the price from `min_price` up that buys the most shares, or the lowest of those that tie.
// That's always `min_price` or an asking price, since a higher one with the same offers buys no
// more.
//
// Calling `cutback.allocate` at each price would sort every offer each time. So this lines them up
// once, at the lowest price allowed, and then walks up the dearer asks, moving only the offers that
// grow at each.
fn best_price(bids: [Bid], budget: PositiveMoney, min_price: PositiveMoney?) -> PositiveMoney? {
  require bids.size <= max_sellers
  claim if result is some(price) {
    is_right_price(price, bought_at(price, bids, budget), bids, budget, min_price)
  } else {
    is_right_price(none, 0, bids, budget, min_price)
  }

  claim if result is some(price) {
    min_price == some(price) or any bid in bids { bid.offer.asks(price) }
  }

  asks = sorted_asks(bids)
  prove every other: PositiveMoney {
    if is_below_rest(other, asks, 0) { bought_at(other, bids, budget) == 0 }
  } by {
    nothing_is_bought_below_asks(other, asks, bids, budget)
  }

  var price: PositiveMoney = min_price else (try asks.first()).price
  var next = asks.partition_point(ask => ask.price <= price)
  var lineup = Lineup(bids.map(bid => bid.supply_at(price)))
  var best: PositiveMoney? = none, most_shares = 0
  loop {
    // The lineup has the asks up to `price`, and `best` is the best of the prices below it.
    invariant splits_at(asks, next, price) and lineup.supplies == supplies_at(bids, price)
    invariant is_allowed(price, min_price)
    invariant min_price == some(price) or any bid in bids { bid.offer.asks(price) }
    invariant buys(best, most_shares, bids, budget)
    invariant if best is some(found) {
      found < price
        and is_allowed(found, min_price)
        and (min_price == some(found) or any bid in bids { bid.offer.asks(found) })
    }

    invariant every other: PositiveMoney {
      if is_allowed(other, min_price) and other < price {
        is_no_better(other, best, most_shares, bids, budget)
      }
    }

    shares = lineup.shares_bought(affordable_shares(budget, price))
    prove shares == bought_at(price, bids, budget)
    if shares > most_shares { (best, most_shares) = (price, shares) }

    prove every other: PositiveMoney {
      if other >= price and is_below_rest(other, asks, next) {
        bought_at(other, bids, budget) <= shares
      }
    } by {
      dearer_buys_no_more(price, other, asks, next, bids, budget)
    }

    // Stop after the last ask, or once the budget affords too few shares to beat the best.
    dearer = asks.get(next)?.price else break
    prove every other: PositiveMoney {
      if other >= dearer {
        bought_at(other, bids, budget) <= affordable_shares(budget, dearer)
      }
    }

    if affordable_shares(budget, dearer) <= most_shares { break }
    next = add_next_price(edit lineup, asks, next, bids, proof_only(price))
    price = dearer
  }

  best
}

// Whether just the asks before `at` are at or below the price.
spec fn splits_at(asks: [Ask], at: Int, price: Money) -> Bool {
  0 <= at <= asks.size and every i, ask in asks { (ask.price <= price) == (i < at) }
}

spec fn is_below_rest(price: Money, asks: [Ask], at: Int) -> Bool {
  if asks.get(at) is some(ask) { price < ask.price } else { true }
}

// Moves the lineup up from the price `reached` to that of `asks[first]`, and returns the position
// of the first dearer ask.
fn add_next_price(
  edit lineup: Lineup,
  asks: [Ask],
  first: Int,
  bids: [Bid],
  reached: ProofOnly<Money>,
) -> Int {
  proved require lists_asks(asks, bids) and is_cheapest_first(asks)
  proved require first < asks.size and splits_at(asks, first, reached)
  proved require lineup.supplies == supplies_at(bids, reached)
  claim result > first and splits_at(asks, result, asks[first].price)
  claim lineup.supplies == supplies_at(bids, asks[first].price)

  price = asks[first].price
  var at = first
  while at < asks.size and asks[at].price == price {
    invariant first <= at <= asks.size and lineup.supplies.size == bids.size
    invariant every seller, bid in bids {
      has_grown = any i in first..at { asks[i].seller == seller }
      lineup.supplies[seller] == bid.supply_at(if has_grown { price } else { reached })
    }

    seller = asks[at].seller
    lineup.put(seller, bids[seller].supply_at(price))
    at += 1
  }

  prove every seller, bid in bids {
    if every i in first..at { asks[i].seller != seller } {
      bid.supply_at(reached) == bid.supply_at(price)
    }
  } by {
    same_tiers_same_supply(bid, reached, price)
  }

  at
}

proof fn same_tiers_same_supply(bid: Bid, a: Money, b: Money) {
  require every tier in bid.offer.tiers { (tier.price <= a) == (tier.price <= b) }
  claim bid.supply_at(a) == bid.supply_at(b)
}

proof fn supplies_are_level(price: Money, dearer: Money, asks: [Ask], next: Int, bids: [Bid]) {
  require lists_asks(asks, bids), is_cheapest_first(asks), splits_at(asks, next, price)
  require price <= dearer, is_below_rest(dearer, asks, next)
  claim supplies_at(bids, dearer) == supplies_at(bids, price)

  prove every bid in bids { bid.supply_at(dearer) == bid.supply_at(price) } by {
    same_tiers_same_supply(bid, dearer, price)
  }
}

// Up to the next ask, a dearer price brings the same offers, and affords no more of them.
proof fn dearer_buys_no_more(
  price: PositiveMoney,
  dearer: PositiveMoney,
  asks: [Ask],
  next: Int,
  bids: [Bid],
  budget: PositiveMoney,
) {
  require lists_asks(asks, bids), is_cheapest_first(asks), splits_at(asks, next, price)
  require price <= dearer, is_below_rest(dearer, asks, next)
  claim bought_at(dearer, bids, budget) <= bought_at(price, bids, budget)

  supplies_are_level(price, dearer, asks, next, bids)
  cutback.smaller_limit_buys_no_more(
    supplies_at(bids, price),
    budget.units / dearer.units,
    budget.units / price.units,
  )
}

proof fn nothing_is_bought_below_asks(
  price: PositiveMoney,
  asks: [Ask],
  bids: [Bid],
  budget: PositiveMoney,
) {
  require lists_asks(asks, bids), is_cheapest_first(asks), is_below_rest(price, asks, 0)
  claim bought_at(price, bids, budget) == 0

  supplies_are_level(0, price, asks, 0, bids)
}
