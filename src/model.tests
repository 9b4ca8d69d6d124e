// A slow version of the auction, written from the words of SPEC.md and NOTES.md. It calls none of
// the real code.

pub data Seller { position: Int, shares: Int, minimum: Int }

fn all_minimums_are_met(sellers: [Seller], limit: Int) -> Bool {
  total = sellers.sum(seller => seller.shares)
  sellers.all(seller => i128(seller.shares) * min(limit, total) / total >= seller.minimum)
}

// The position of the seller whose minimum is the largest part of their shares. Of two that tie,
// it's the later.
fn strictest(sellers: [Seller]) -> Int {
  var found = 0
  for at, seller in sellers {
    if seller.minimum * sellers[found].shares >= sellers[found].minimum * seller.shares {
      found = at
    }
  }

  found
}

// Takes each seller's shares and minimum, and returns how many each sells.
pub fn sales(offered: [(Int, Int)], limit: Int) -> List<Int> {
  var staying = List<Seller>(), dropped = List<Seller>()
  for position, (shares, minimum) in offered {
    if shares >= max(minimum, 1) { staying.push(Seller { position, shares, minimum }) }
  }

  while not all_minimums_are_met(staying, limit) {
    dropped.push(staying.remove(strictest(staying)))
  }

  for seller in dropped.reversed() {
    if all_minimums_are_met(staying + [seller], limit) { staying.push(seller) }
  }

  total = staying.sum(seller => seller.shares)
  bought = min(total, limit)
  var sold = List.filled(offered.size, 0)
  for seller in staying {
    sold[seller.position] = Int(i128(seller.shares) * bought / total)
  }

  staying.sort_by(seller => (-Int(i128(seller.shares) * bought % total), seller.position))
  for seller in staying.first_items(bought - sold.sum()) { sold[seller.position] += 1 }
  sold
}

// Each tier is an asking price in cents, and a number of shares.
pub data Bidder { tiers: List<(Int, Int)>, minimum: Int, available: Int }

// Tries each of the prices, which are in cents. Returns the lowest that buys the most shares, and
// what each bidder sells at it.
pub fn auction(bidders: [Bidder], budget_cents: Int, prices: [Int]) -> (Int, List<Int>)? {
  var best: (Int, List<Int>)? = none, most = 0
  for cents in prices.sorted() {
    offered = bidders.map(bidder => {
      willing = bidder.tiers.filter(tier => tier.0 <= cents).sum(tier => tier.1)
      (min(willing, bidder.available), bidder.minimum)
    })

    sold = sales(offered, budget_cents / cents)
    if sold.sum() > most {
      most = sold.sum()
      best = (cents, sold)
    }
  }

  best
}

// The same from a floor up. That's in cents too, and is tried even if it isn't one of the prices.
pub fn auction_with_floor(
  bidders: [Bidder],
  budget_cents: Int,
  prices: [Int],
  floor: Int?,
) -> (Int, List<Int>)? {
  lowest = floor else return auction(bidders, budget_cents, prices)
  auction(bidders, budget_cents, prices.filter(cents => cents > lowest) + [lowest])
}
