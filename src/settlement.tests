import ./dates { on }
import ./offer { Tier }
import ./vesting { Schedule }

// The seller has one grant of 100 shares, which all vest on `vests_on`.
fn seller(
  price: PositiveMoney,
  shares: Int,
  minimum: Int = 0,
  vests_on: Str = "2027-03-01",
) -> Seller {
  schedule = Schedule { shares: 100, starts_on: on(vests_on), months: 0 }
  Seller {
    offer: Offer { tiers: [Tier { price, shares }], minimum },
    grants: [Grant { name: "hire", schedule }],
  }
}

test "each statement says what was sold, and why" {
  var sellers: List<Seller> = [
    seller(2, 100),
    seller(1, 1),
    seller(2, 100, 100),
    seller(3, 100),
    seller(1, 100, vests_on: "2027-03-02"),
  ]

  settled = settle(edit sellers, 160, on("2027-03-01"), Limits {})
  expect settled.price == some(2)
  expect settled.statements.map(statement => statement.outcome)
    == [:cut_back, :filled, :minimum_not_met, :asked_too_much, :no_vested_shares]
  expect settled.statements[0].lots == [Lot { grant: "hire", shares: 79 }]
  expect sellers.map(each => each.grants[0].sold) == [79, 1, 0, 0, 0]
}

test "shares that were sold in one buyback can't be sold in the next" {
  var sellers: List<Seller> = [seller(1, 70)]
  expect settle(edit sellers, 1_000, on("2027-03-01"), Limits {}).statements[0].shares() == 70
  expect settle(edit sellers, 1_000, on("2027-04-01"), Limits {}).statements[0].shares() == 30
  expect settle(edit sellers, 1_000, on("2027-05-01"), Limits {})
    == Settlement { price: none, statements: [Statement { outcome: :nothing_bought }] }
}

test "a seller who may sell none of their shares is told so, unless nothing is bought" {
  (day, limits) = (on("2027-04-01"), Limits { hold_months: 1 })
  var sellers: List<Seller> = [
    seller(1, 100, vests_on: "2027-03-02"),
    seller(9, 100, vests_on: "2027-03-02"),
    seller(1, 100, vests_on: "2027-04-02"),
  ]

  expect settle(edit sellers, 500, day, limits).statements.all(it => it.outcome is :nothing_bought)
  sellers.push(seller(2, 100))
  expect settle(edit sellers, 500, day, limits).statements.map(statement => statement.outcome)
    == [:not_allowed, :not_allowed, :no_vested_shares, :filled]
}

test "under a floor, outcomes are judged at the price that's paid" {
  var sellers: List<Seller> = [seller(4, 100), seller(10, 25), seller(9, 90, 90), seller(11, 10)]
  settled = settle(edit sellers, 1_000, on("2027-03-01"), Limits {}, min_price: 10)
  expect settled.price == some(10)
  expect settled.statements.map(statement => (statement.outcome, statement.shares()))
    == [(:cut_back, 80), (:cut_back, 20), (:minimum_not_met, 0), (:asked_too_much, 0)]
}
