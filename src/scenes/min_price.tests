// Buybacks that have a floor on their price.
import server/scenarios { TestClient, day, kill, start, wait }
import ../amounts { Money }
import ./helpers {
  hire, hire_with_shares, log_in, offer, open_buyback, outcomes_of, Person, result_of, save_grant,
  Terms, totals_of, try_open_buyback, with_server,
}

// Opens a buyback in which Ann, Bo and Cy make offers, and returns them and its path.
fn offer_around_3_33(finance: TestClient, terms: Terms) -> (List<Person>, Text) {
  people = ["ann", "bo", "cy"].map(name => hire_with_shares(finance, name, 5_000))
  buyback = open_buyback(finance, terms)
  expect offer(people[0], buyback, [(1, 10), (3.33, 10)]).status() == 200
  expect offer(people[1], buyback, [(2, 11)]).status() == 200
  expect offer(people[2], buyback, [(3.34, 50)]).status() == 200
  (people, buyback)
}

test "a min_price is money, above 0 and at most max_price" with scenarios {
  with_server(() => {
    finance = log_in("finance")
    for min_price in ["0", "-1", "10.001", "20.01", "1e99", "true", `"ten"`] {
      refusal = try_open_buyback(finance, raw: [("min_price", min_price)])
      expect refusal.status() == 400 and refusal.text_at("field") == "min_price"
    }

    expect finance.get("/buybacks").int_at("buybacks.size") == 0
    lowest = open_buyback(finance, Terms { min_price: 0.01 })
    expect finance.post("{lowest}/cancel", "").json_at("min_price") == "0.01"

    ann = hire_with_shares(finance, "ann", 1_000)
    buyback = open_buyback(finance, Terms { min_price: 20 })
    _ = offer(ann, buyback, [(4, 100)])
    wait(day)
    expect totals_of(finance, buyback) == ("20.00", 100, "2000.00")
  })
}

test "a min_price that's left out or null isn't shown, and sets no floor" with scenarios {
  with_server(() => {
    finance = log_in("finance")
    (ann, bo) = (hire_with_shares(finance, "ann", 1_000), hire_with_shares(finance, "bo", 1_000))
    buyback =
      open_buyback(finance, raw: if each(false, true) { [("min_price", "null")] } else { [] })
    for path in [buyback, "/buybacks"] { expect not ann.client.get(path).contains("min_price") }
    _ = offer(ann, buyback, [(4, 100)])
    _ = offer(bo, buyback, [(6, 200)])
    wait(day)
    expect totals_of(finance, buyback) == ("6.00", 300, "1800.00")
  })
}

test "sellers who ask less than min_price are paid it, and no reply shows the lower price"
    with scenarios {
  with_server(() => {
    finance = log_in("finance")
    (ann, bo) = (hire_with_shares(finance, "ann", 1_000), hire_with_shares(finance, "bo", 1_000))
    buyback = open_buyback(finance, Terms { min_price: 10 })
    for (person, price, shares) in [(ann, 4, 100), (bo, 6, 200)] {
      expect person.client.get(buyback).json_at("min_price") == "10.00"
      expect person.client.get("/buybacks").json_at("buybacks.0.min_price") == "10.00"
      saved = offer(person, buyback, [(Money(price), shares)])
      expect saved.json_at("tiers.0.price") == "{price}.00"
      expect person.client.get("{buyback}/offer").body == saved.body
    }

    wait(day)
    expect result_of(ann, buyback) == ("filled", 100, "1000.00")
    expect result_of(bo, buyback) == ("filled", 200, "2000.00")
    expect totals_of(finance, buyback) == ("10.00", 300, "3000.00")
    sales = finance.get("{buyback}/sales")
    expect sales.json_at("sales.0.proceeds") == "1000.00"
    expect sales.json_at("sales.1.lots.0.proceeds") == "2000.00"
    for reply in [ann.client.get(buyback), ann.client.get("{buyback}/statement"), sales] {
      expect reply.json_at("price") == "10.00" and not reply.body.contains(":6.00")
    }
  })
}

test "an ask at or above min_price can be the price" with scenarios {
  (cents, totals) = each(
    (1_250, ("12.50", 300, "3750.00")),
    (1_000, ("10.00", 300, "3000.00")),
    (1_001, ("10.01", 300, "3003.00")),
  )
  with_server(() => {
    finance = log_in("finance")
    (ann, bo) = (hire_with_shares(finance, "ann", 1_000), hire_with_shares(finance, "bo", 1_000))
    buyback = open_buyback(finance, Terms { min_price: 10 })
    _ = offer(ann, buyback, [(4, 100)])
    _ = offer(bo, buyback, [(Money.units(cents), 200)])
    wait(day)
    expect totals_of(finance, buyback) == totals
  })
}

test "min_price can be the price though nobody asked it" with scenarios {
  with_server(() => {
    finance = log_in("finance")
    people = ["ann", "bo"].map(name => hire_with_shares(finance, name, 5_000))
    buyback = open_buyback(finance, Terms { budget: 1_000, min_price: 10 })
    for person in people { _ = offer(person, buyback, [(4, 1_000)]) }
    wait(day)
    expect totals_of(finance, buyback) == ("10.00", 100, "1000.00")
    for person in people {
      expect result_of(person, buyback) == ("cut_back", 50, "500.00")
    }
  })
}

test "if min_price and a higher price buy as many, the price is min_price" with scenarios {
  with_server(() => {
    finance = log_in("finance")
    people = ["ann", "bo", "cy"].map(name => hire_with_shares(finance, name, 5_000))
    buyback = open_buyback(finance, Terms { budget: 1_000, min_price: 10 })
    _ = offer(people[0], buyback, [(4, 200)], 200)
    _ = offer(people[1], buyback, [(4, 50)])
    _ = offer(people[2], buyback, [(20, 50)])
    wait(day)
    expect totals_of(finance, buyback) == ("10.00", 50, "500.00")
    expect outcomes_of(people, buyback) == ["minimum_not_met", "filled", "asked_too_much"]
  })
}

test "under a min_price, an offer that can't sell doesn't stop everyone else's" with scenarios {
  with_server(() => {
    finance = log_in("finance")
    people = ["ann", "bo", "cy"].map(name => hire_with_shares(finance, name, 5_000))
    buyback = open_buyback(finance, Terms { min_price: 10 })
    _ = offer(people[0], buyback, [(4, 2_000)], 2_000)
    _ = offer(people[1], buyback, [(10, 1)])
    _ = offer(people[2], buyback, [(12, 800)])
    wait(day)
    expect totals_of(finance, buyback) == ("12.00", 801, "9612.00")
    expect outcomes_of(people, buyback) == ["minimum_not_met", "filled", "filled"]
  })
}

test "under a min_price, sellers are cut back to what the budget buys at the price that's paid"
    with scenarios {
  (asked, totals, to_ann, to_bo) = each(
    (12, ("12.00", 833, "9996.00"), (417, "5004.00"), (416, "4992.00")),
    (4, ("10.00", 1_000, "10000.00"), (500, "5000.00"), (500, "5000.00")),
  )
  with_server(() => {
    finance = log_in("finance")
    (ann, bo) = (hire_with_shares(finance, "ann", 1_000), hire_with_shares(finance, "bo", 1_000))
    buyback = open_buyback(finance, Terms { min_price: 10 })
    for person in [ann, bo] { _ = offer(person, buyback, [(Money(asked), 1_000)]) }
    wait(day)
    expect totals_of(finance, buyback) == totals
    expect result_of(ann, buyback) == ("cut_back", to_ann.0, to_ann.1)
    expect result_of(bo, buyback) == ("cut_back", to_bo.0, to_bo.1)
  })
}

test "at a min_price in odd cents, a tier that asks just that sells, and a dearer one doesn't"
    with scenarios {
  with_server(() => {
    finance = log_in("finance")
    (people, buyback) = offer_around_3_33(finance, Terms { budget: 100, min_price: 3.33 })
    wait(day)
    expect totals_of(finance, buyback) == ("3.33", 30, "99.90")
    expect people.map(person => result_of(person, buyback))
      == [("cut_back", 19, "63.27"), ("filled", 11, "36.63"), ("asked_too_much", 0, "0.00")]
  })
}

test "nobody who asked min_price or less is told that they asked too much" with scenarios {
  with_server(() => {
    finance = log_in("finance")
    people = ["ann", "bo", "cy"].map(name => hire_with_shares(finance, name, 1_000))
    buyback = open_buyback(finance, Terms { budget: 1_000, min_price: 10 })
    _ = offer(people[0], buyback, [(4, 50)])
    _ = offer(people[1], buyback, [(9, 500)], 500)
    _ = offer(people[2], buyback, [(12, 500)], 500)
    wait(day)
    expect totals_of(finance, buyback) == ("10.00", 50, "500.00")
    expect outcomes_of(people, buyback) == ["filled", "minimum_not_met", "asked_too_much"]
  })
}

test "min_price outlasts a restart, and each lot is paid it" with scenarios {
  with_server(() => {
    finance = log_in("finance")
    (ann, buyback) = (hire(finance, "ann"), open_buyback(finance, Terms { min_price: 10.25 }))
    _ = save_grant(finance, ann, "hire", 60, "2020-01-01")
    _ = save_grant(finance, ann, "bonus", 40, "2021-01-01")
    _ = offer(ann, buyback, [(3, 50), (7, 30)], 80)
    kill()
    start([])
    wait(day)
    expect ann.client.get("{buyback}/statement").body
      == `{"outcome":"filled","price":10.25,"shares":80,"proceeds":820.00,"lots":[`
        + `{"grant":"hire","shares":60,"proceeds":615.00},`
        + `{"grant":"bonus","shares":20,"proceeds":205.00}]}`
  })
}

test "a buyback with a min_price that buys nothing has no price" with scenarios {
  with_server(() => {
    finance = log_in("finance")
    bo = hire_with_shares(finance, "bo", 1_000)
    buyback = open_buyback(finance, Terms { budget: 1_000, min_price: 10 })

    // Without the floor, the second of these would sell.
    (price, shares) = each((9, 500), (4, 200))
    _ = offer(bo, buyback, [(Money(price), shares)], shares)
    wait(day)
    expect not bo.client.get(buyback).body.contains(`"price"`)
    expect bo.client.get("{buyback}/statement").body
      == `{"outcome":"nothing_bought","shares":0,"proceeds":0.00,"lots":[]}`
  })
}

test "a min_price above the budget is accepted, and buys nothing" with scenarios {
  with_server(() => {
    finance = log_in("finance")
    (people, buyback) = offer_around_3_33(finance, Terms { budget: 5, min_price: 10 })
    wait(day)
    closed = finance.get(buyback)
    expect closed.text_at("status") == "closed" and not closed.body.contains(`"price"`)
    expect outcomes_of(people, buyback) == ["nothing_bought", "nothing_bought", "nothing_bought"]
  })
}
