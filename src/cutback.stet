// Decides who sells how many shares at one price, when the budget buys at most `limit` of them.
part lineup, ranking

import decimal
import ./amounts { max_sellers, max_shares, Shares }

// What one seller offers at that price. A `minimum` of 0 means that any sale will do.
pub data Supply { shares: Shares, minimum: Shares }

// Whether the seller could sell anything, even if nobody were cut back.
pub fn Supply.is_sellable(self) -> Bool { @shares > 0 and @shares >= @minimum }

// The minimum as a part of the shares. The scale is so fine that rounding never ties two different
// fractions. A smaller cutback is enough to make a stricter offer fail.
pub fn Supply.strictness(self) -> Int {
  require @is_sellable()
  claim never panics

  @minimum.mul_div(max_shares * max_shares, @shares, :floor) else panic("the part is at most 1")
}

// Whether the seller's exact proportional share meets their minimum, if `total` shares are on offer
// in all.
pub fn Supply.survives(self, total: Int, limit: Int) -> Bool {
  i128(@minimum) * i128(total) <= i128(@shares) * i128(limit)
}

// Two different fractions of at most a billion shares differ by at least 1 in `scale`.
proof fn strictness_is_exact(lax: Supply, strict: Supply) {
  require lax.is_sellable(), strict.is_sellable(), lax.strictness() <= strict.strictness()
  claim lax.minimum * strict.shares <= strict.minimum * lax.shares

  scale = max_shares * max_shares
  both = lax.shares * strict.shares
  prove lax.minimum * scale < (strict.strictness() + 1) * lax.shares
  prove lax.minimum * strict.shares * scale < (strict.strictness() + 1) * both
}

// This is why admitting a stricter offer never breaks the minimum of one that's already in.
proof fn laxer_survives(lax: Supply, strict: Supply, total: Int, limit: Int) {
  require lax.is_sellable(), strict.is_sellable(), lax.strictness() <= strict.strictness()
  require total >= 0, strict.minimum * total <= strict.shares * limit
  claim lax.minimum * total <= lax.shares * limit

  strictness_is_exact(lax, strict)
}

// The sellers of the sellable offers. Of two that are as strict, the earlier comes first.
fn laxest_first(supplies: [Supply]) -> List<Int> {
  require supplies.size <= max_sellers
  claim result == ranking(supplies)
  claim never panics

  var order = List.filled_by(supplies.size, i => i).filter(i => supplies[i].is_sellable())
  order.sort_by_int(i => supplies[i].strictness())
  proof ranking_is_unique(order, supplies)
  order
}

// Returns the shares that each seller still has on offer once those whose minimums fail are
// dropped.
//
// Dropping the strictest offer until the rest survive, and then trying each dropped one again in
// reverse, comes to the same as this one pass from the laxest to the strictest.
fn shares_kept(supplies: [Supply], limit: Int) -> List<Int> {
  require limit >= 0, supplies.size <= max_sellers
  claim never panics
  claim result.size == supplies.size
  claim result.sum() == total_kept(ranking(supplies), supplies, limit)
  claim every i, supply in supplies {
    result[i] == 0 or (result[i] == supply.shares and supply.is_sellable())
  }

  claim every i, supply in supplies {
    if result[i] > 0 { supply.minimum * result.sum() <= supply.shares * limit }
  }

  // Nobody stays dropped whose minimum would be met if they came back.
  claim every i, supply in supplies {
    if result[i] == 0 and supply.is_sellable() {
      supply.minimum * (result.sum() + supply.shares) > supply.shares * limit
    }
  }

  order = laxest_first(supplies)
  var kept = List.filled(supplies.size, 0), total = 0
  for done, seller in order {
    invariant kept.size == supplies.size and total == kept.sum() and total >= 0
    invariant total == total_kept(order[..done], supplies, limit)
    invariant every j in done..order.size { kept[order[j]] == 0 }
    invariant every i, each in supplies {
      kept[i] == 0 or (kept[i] == each.shares and each.is_sellable())
    }

    invariant every i, each in supplies {
      if kept[i] > 0 { each.minimum * total <= each.shares * limit }
    }

    invariant every j in 0..done {
      each = supplies[order[j]]
      if kept[order[j]] == 0 { each.minimum * (total + each.shares) > each.shares * limit }
    }

    supply = supplies[seller]
    if supply.survives(total + supply.shares, limit) {
      prove every i, each in supplies {
        if kept[i] > 0 {
          each.minimum * (total + supply.shares) <= each.shares * limit
        }
      } by {
        if kept[i] > 0 { laxer_survives(each, supply, total + supply.shares, limit) }
      }

      kept[seller] = supply.shares
      total += supply.shares
    }
  }

  kept
}

// The shares of each seller who wasn't dropped. Anyone who sells less than their minimum was.
spec fn still_offered(sold: [Int], supplies: [Supply]) -> [Int] {
  require sold.size == supplies.size

  range_list(0, sold.size)
    .map(i => if sold[i] < supplies[i].minimum { 0 } else { Int(supplies[i].shares) })
}

// Whether those who aren't dropped sell all that they can, each within a share of the same
// proportion, and nobody stays dropped whose minimum would be met if they came back.
pub spec fn is_fair(sold: [Int], supplies: [Supply], limit: Int) -> Bool {
  opaque
  if sold.size != supplies.size { return false }
  kept = still_offered(sold, supplies)
  total = kept.sum()
  sold.sum() == min(total, limit)
    and (every i, shares in kept {
      if total > 0 { (sold[i] * total - shares * sold.sum()).abs() < total }
    })
    and every i, supply in supplies {
      if sold[i] < supply.minimum <= supply.shares {
        supply.minimum * (total + supply.shares) > supply.shares * limit
      }
    }
}

// Returns how many shares each seller sells. Shares that are left by rounding down go to the
// largest remainders. Here and in dropping, a tie favors the seller who is listed first.
pub fn allocate(supplies: [Supply], limit: Int) -> List<Int> {
  require limit >= 0, supplies.size <= max_sellers
  claim never panics
  claim result.size == supplies.size
  claim result.sum() == shares_bought(supplies, limit) and result.sum() <= limit
  claim every i, supply in supplies { 0 <= result[i] <= supply.shares }
  claim every i, supply in supplies { result[i] == 0 or result[i] >= supply.minimum }
  claim is_fair(result, supplies, limit)

  // What's left of the budget couldn't have bought the minimum of anyone who sold nothing.
  claim every i, supply in supplies {
    if result[i] == 0 and supply.is_sellable() { limit - result.sum() < max(supply.minimum, 1) }
  }

  kept = shares_kept(supplies, limit)
  if kept.sum() <= limit {
    prove still_offered(kept, supplies) == kept
    return kept
  }

  sold = decimal.split_by_weights(limit, kept) else panic("some shares are on offer")
  prove every i, supply in supplies {
    if kept[i] == 0 { sold[i] == 0 } else { sold[i] >= supply.minimum }
  }

  prove still_offered(sold, supplies) == kept
  sold
}
