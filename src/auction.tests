import random
import ./amounts { Money }
import ./model { Bidder }
import ./offer { Tier }

// Each tier is an asking price in cents, and a number of shares.
fn bidder(tiers: [(Int, Int)], minimum: Int = 0, available: Int = 1_000_000_000) -> Bidder {
  Bidder { tiers: copy tiers, minimum, available }
}

// Returns the price in cents, and what each bidder sells.
fn outcome(bidders: [Bidder], budget_cents: Int, floor: Int? = none) -> (Int, List<Int>)? {
  bids = bidders.map(each => {
    tiers = each.tiers.map(((cents, shares)) => Tier { price: Money.units(cents), shares })
    Bid { offer: Offer { tiers, minimum: each.minimum }, available: each.available }
  })

  clearing = try clear(bids, Money.units(budget_cents), floor.map(cents => Money.units(cents)))
  (clearing.price.units, clearing.sold)
}

test "with money to spare, everyone sells at the highest asking price" {
  expect outcome([bidder([(5, 10)]), bidder([(8, 10), (6, 5)])], 1_000) == some((8, [10, 15]))
}

test "everyone at or below the price is cut back alike, and those above it sell nothing" {
  bidders = [bidder([(5, 40)]), bidder([(10, 160)]), bidder([(11, 500)])]
  expect outcome(bidders, 1_009) == some((10, [20, 80, 0]))
}

test "with money to spare, one dear share raises the price of all the others" {
  expect outcome([bidder([(1_000, 1_000)]), bidder([(99_900, 1)])], 100_000_000)
    == some((99_900, [1_000, 1]))
}

test "one share can displace an all-or-nothing offer that would have used the whole budget" {
  expect outcome([bidder([(100, 1_000)], 1_000), bidder([(100, 1)])], 100_000)
    == some((100, [0, 1]))
}

test "a dear offer can't make the company pay more for fewer shares, or for as many" {
  expect outcome([bidder([(100, 99)]), bidder([(5_000, 1)])], 10_000) == some((100, [99, 0]))
  expect outcome([bidder([(1, 50)]), bidder([(2, 50)])], 100) == some((1, [50, 0]))
}

test "the price moves up past an offer whose minimum can't be met" {
  expect outcome([bidder([(1, 500)], 500), bidder([(2, 30)])], 100) == some((2, [0, 30]))
}

test "an offer that's dropped at one price is reconsidered at the next" {
  bidders = [bidder([(10, 50), (11, 50)], 60), bidder([(10, 10)])]
  expect outcome(bidders, 1_100) == some((11, [91, 9]))
}

test "an offer that ends up dropped can still move the price" {
  others: List<Bidder> = [bidder([(1, 100)], 100), bidder([(2, 65)])]
  expect outcome(others, 130) == some((1, [100, 0]))
  expect outcome([bidder([(1, 60)], 60)] + others, 130) == some((2, [0, 0, 65]))
}

test "shares that the seller doesn't have come off their dearest tier" {
  expect outcome([bidder([(9, 10), (5, 10)], available: 10)], 1_000) == some((5, [10]))
  expect outcome([bidder([(5, 10)], 10, available: 9)], 1_000) is none
}

test "there's no price if nothing can be bought" {
  expect outcome([], 100) is none
  expect outcome([bidder([(101, 5)])], 100) is none
}

test "the largest budget and offers don't overflow" {
  (most, budget) = (1_000_000_000, 100_000_000_000_000)
  expect outcome([bidder([(1, most)], most), bidder([(budget, most)])], budget)
    == some((1, [most, 0]))
  expect outcome([bidder([(budget, most)])], budget) == some((budget, [1]))
}

test "the price is the floor if everyone asks that or less, and otherwise the dearer ask" {
  for (asked, paid) in [(6, 10), (9, 10), (10, 10), (11, 11)] {
    expect outcome([bidder([(4, 10)]), bidder([(asked, 20)])], 1_000, floor: 10)
      == some((paid, [10, 20]))
  }
}

test "the floor buys only what the budget affords, and minimums still hold" {
  expect outcome([bidder([(4, 100)]), bidder([(4, 100)])], 1_000, floor: 10) == some((10, [50, 50]))
  expect outcome([bidder([(4, 100)], 51), bidder([(4, 100)])], 1_000, floor: 10)
    == some((10, [0, 100]))
}

test "at the floor, everyone who asked that or less is cut back alike" {
  bidders = [bidder([(4, 100)]), bidder([(10, 100)])]
  expect outcome(bidders, 1_000) == some((4, [100, 0]))
  expect outcome(bidders, 1_000, floor: 10) == some((10, [50, 50]))
}

test "the price passes the floor just if that buys more" {
  (too_many, dear) = (bidder([(4, 200)], 200), bidder([(12, 50)]))
  expect outcome([too_many, dear, bidder([(4, 1)])], 1_000, floor: 10) == some((12, [0, 50, 1]))
  expect outcome([too_many, dear, bidder([(4, 83)])], 1_000, floor: 10) == some((10, [0, 0, 83]))
  expect outcome([too_many, dear], 1_000, floor: 10) == some((12, [0, 50]))
  expect outcome([too_many], 1_000, floor: 10) is none
}

test "a floor gives no price if there are no offers, or the budget can't pay it" {
  expect outcome([], 1_000, floor: 10) is none
  expect outcome([bidder([(1, 5)])], 9, floor: 10) is none
  expect outcome([bidder([(1, 5)])], 10, floor: 10) == some((10, [1]))
}

type Cents = Int where 1 <= it <= 8
type Count = Int where 1 <= it <= 20
type Percent = Int where 0 <= it <= 130
type Budget = Int where 1 <= it <= 400

// The minimum and the available shares are percentages of what's offered.
data Drawn { first: (Cents, Count), more: [(Cents, Count)?; 2], minimum: Percent, short: Percent? }

fn Drawn.bidder(self) -> Bidder {
  var tiers: List<(Int, Int)> = [(@first.0, @first.1)]
  for tier in @more {
    if tier is some((cents, shares)) { tiers.push((cents, shares)) }
  }

  total = tiers.sum(tier => tier.1)
  bidder(tiers, total * min(@minimum, 100) / 100, total * (@short else 100) / 100)
}

test "the auction agrees with trying every price" (drawn: List<Drawn>, budget: Budget) {
  bidders = drawn.map(each => each.bidder())
  expect outcome(bidders, budget) == model.auction(bidders, budget, List.filled_by(12, i => i + 1))
}

test "under every floor, the auction agrees with trying every price" (
  drawn: List<Drawn>,
  budget: Budget,
) {
  (bidders, prices) = (drawn.map(each => each.bidder()), List.filled_by(12, i => i + 1))
  for floor in 1..=10 {
    expect outcome(bidders, budget, floor)
      == model.auction_with_floor(bidders, budget, prices, floor)
  }
}

// Up to ten tiers, and often a minimum, or too few shares to cover them.
fn any_bidder(edit rng: random.Rng, top_cents: Int, top_shares: Int) -> Bidder {
  tiers =
    List.filled_by(1 + rng.below(10), _ => (1 + rng.below(top_cents), 1 + rng.below(top_shares)))
  total = tiers.sum(tier => tier.1)
  minimums = [0, total, rng.below(total)]
  available = if rng.below(4) == 0 { rng.below(total) } else { total }
  bidder(tiers, minimums[rng.below(3)], available)
}

test "at every size, it agrees with trying the prices around each ask" (seed: u64) {
  var rng = random.new(seed)
  largest = 100_000_000_000_000
  for top_cents in [5, 10_000, largest] {
    for top_shares in [3, 1_000, 100_000_000] {
      bidders = List.filled_by(1 + rng.below(12), _ => any_bidder(edit rng, top_cents, top_shares))
      tiers = bidders.flat_map(each => each.tiers)
      prices = tiers.flat_map(((cents, _)) => [max(cents - 1, 1), cents, cents + 1])

      // A budget that buys everything would never cut anyone back.
      cost_of_all = i128(tiers.sum(tier => tier.1)) * top_cents
      budget = 1 + rng.below(Int(min(cost_of_all, largest)))
      expect outcome(bidders, budget) == model.auction(bidders, budget, prices)

      floor = 1 + rng.below(top_cents)
      expect outcome(bidders, budget, floor)
        == model.auction_with_floor(bidders, budget, prices, floor)
    }
  }
}
