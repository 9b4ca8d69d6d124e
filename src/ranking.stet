// Defines the order in which offers are considered, and how many shares are then bought. None of
// this runs. It's what the code's claims are measured against.
part of cutback

// Whether the first of two sellable offers is considered before the second.
spec fn is_ahead(first: Int, second: Int, supplies: [Supply]) -> Bool {
  supplies.get(first) is some(a)
    and supplies.get(second) is some(b)
    and a.is_sellable()
    and b.is_sellable()
    and (a.strictness() < b.strictness() or (a.strictness() == b.strictness() and first < second))
}

spec fn is_in_order(order: [Int], supplies: [Supply]) -> Bool {
  every j in 0..order.size {
    every i in 0..j { is_ahead(order[i], order[j], supplies) }
  }
}

// Whether these are the sellers of just the sellable offers, from the laxest to the strictest.
spec fn is_ranking(order: [Int], supplies: [Supply]) -> Bool {
  (every seller in order {
    0 <= seller < supplies.size and supplies[seller].is_sellable()
  })
    and (every seller, supply in supplies {
      if supply.is_sellable() { order.has(seller) }
    })
    and is_in_order(order, supplies)
}

spec fn ranking(supplies: [Supply]) -> [Int] {
  opaque

  claim is_ranking(result, supplies) and result.size <= supplies.size

  if supplies.is_empty() { return [] }
  last = supplies.size - 1
  others = ranking(supplies[..last])
  if not supplies[last].is_sellable() { return others }
  at = others.find_where(seller => not is_ahead(seller, last, supplies)) else others.size
  prove is_in_order(others, supplies)
  prove every i in 0..at { is_ahead(others[i], last, supplies) }
  prove at == others.size or is_ahead(last, others[at], supplies)
  prove every i in at..others.size { is_ahead(last, others[i], supplies) }
  proof insertion_keeps_order(others, at, last, supplies)
  others[..at] + [last] + others[at..]
}

proof fn insertion_keeps_order(order: [Int], at: Int, seller: Int, supplies: [Supply]) {
  require 0 <= at <= order.size, is_in_order(order, supplies)
  require every i in 0..at { is_ahead(order[i], seller, supplies) }
  require every i in at..order.size { is_ahead(seller, order[i], supplies) }
  claim is_in_order(order[..at] + [seller] + order[at..], supplies)
}

// The shares that stay on offer when these sellers are considered in turn.
spec fn total_kept(order: [Int], supplies: [Supply], limit: Int) -> Int {
  claim 0 <= result <= order.size * max_shares

  seller = order.last() else return 0
  supply = supplies.get(seller) else return 0
  total = total_kept(order[..order.size - 1], supplies, limit)
  is_met = supply.minimum * (total + supply.shares) <= supply.shares * limit
  if is_met { total + supply.shares } else { total }
}

// How many shares `allocate` sells in all.
pub spec fn shares_bought(supplies: [Supply], limit: Int) -> Int {
  min(total_kept(ranking(supplies), supplies, limit), limit)
}

proof fn ranking_is_unique(order: [Int], supplies: [Supply]) {
  require is_ranking(order, supplies)
  claim order == ranking(supplies)

  same_members_sorted(order, ranking(supplies), (a, b) => is_ahead(a, b, supplies))
}

// Two limits keep the same offers, until the larger keeps one that takes it past the smaller.
proof fn limits_agree(order: [Int], supplies: [Supply], smaller: Int, larger: Int) {
  require 0 <= smaller <= larger
  require every seller in order {
    0 <= seller < supplies.size and supplies[seller].is_sellable()
  }

  spec total = total_kept(order, supplies, larger)
  claim total == total_kept(order, supplies, smaller) or total > smaller

  if order.size > 0 {
    limits_agree(order[..order.size - 1], supplies, smaller, larger)
  }
}

// A smaller limit may drop an offer that was in a bigger one's way, but it never buys more.
pub proof fn smaller_limit_buys_no_more(supplies: [Supply], smaller: Int, larger: Int) {
  require 0 <= smaller <= larger
  claim shares_bought(supplies, smaller) <= shares_bought(supplies, larger)

  limits_agree(ranking(supplies), supplies, smaller, larger)
}
