// Opening and canceling a buyback.
import json
import tasks
import server/scenarios { anonymous, day, start, wait }
import ./helpers {
  hire, hire_with_shares, is_conflict, log_in, offer, open_buyback, shares_sold, Terms, tomorrow,
  try_open_buyback, with_server,
}

test "one buyback is open at a time, and employees see its terms" with scenarios {
  with_server(() => {
    finance = log_in("finance")
    ann = hire(finance, "ann").client
    expect try_open_buyback(ann).status() == 403
    first = open_buyback(finance)
    expect try_open_buyback(finance, Terms { budget: 200 }).text_at("error") == "already_open"
    expect ann.post("{first}/cancel", "").status() == 403
    expect finance.post("{first}/cancel", "").text_at("status") == "canceled"
    expect finance.post("{first}/cancel", "").text_at("error") == "not_open"

    terms = Terms { closes_at: "2027-03-31T17:00:00-07:00" }
    second = open_buyback(finance, terms, raw: [("budget", "200.5")])
    expect ann.get(second).text_at("closes_at") == "2027-04-01T00:00:00.000Z"
    expect ann.get(second).text_at("vested_by") == "2027-03-31"
    expect ann.get("/buybacks").json_at("buybacks.0.budget") == "200.50"
    expect anonymous().get(second).status() == 401
  })
}

test "of two buybacks that are opened at once, one is refused" with scenarios {
  with_server(() => {
    finance = log_in("finance")
    statuses = simulate(only: [], () => tasks.map_index(2, _ => try_open_buyback(finance).status()))
    expect statuses.has(201) and statuses.has(409)
  })
}

test "a buyback needs a budget in whole cents, and a closing time that's still to come"
    with scenarios {
  with_server(() => {
    finance = log_in("finance")
    for budget in ["0", "-5", "1.001", "1000000000000.01", "1e99"] {
      expect try_open_buyback(finance, raw: [("budget", budget)]).status() == 400
    }

    for closes_at in ["", "2027-03-02", "2027-02-30T09:00:00Z", "2027-03-01T08:00:00Z"] {
      expect try_open_buyback(finance, Terms { closes_at }).status() == 400
    }

    latest = Terms { closes_at: "9999-12-31T23:59:59Z" }
    expect try_open_buyback(finance, latest, raw: [("budget", "1000000000000")]).status() == 201
  })
}

test "a buyback needs a max_price, so one share can't set any price" with scenarios {
  with_server(() => {
    finance = log_in("finance")
    (ann, bo) = (hire_with_shares(finance, "ann", 1_000), hire_with_shares(finance, "bo", 1))
    left_out = json.object().put("budget", 1_000_000).put("closes_at", tomorrow).finish()
    for refusal in [
      finance.post("/buybacks", left_out),
      try_open_buyback(finance, raw: [("max_price", "null")]),
    ] {
      expect refusal.status() == 400 and refusal.text_at("field") == "max_price"
    }

    expect finance.get("/buybacks").int_at("buybacks.size") == 0

    buyback = open_buyback(finance, Terms { budget: 1_000_000, max_price: 12 })
    expect offer(ann, buyback, [(10, 1_000)]).status() == 200
    too_dear = offer(bo, buyback, [(999, 1)])
    expect too_dear.status() == 409 and too_dear.text_at("error") == "above_max_price"

    wait(day)
    sales = finance.get("{buyback}/sales")
    expect sales.json_at("price") == "10.00" and sales.json_at("spent") == "10000.00"
  })
}

test "a canceled buyback buys nothing" with scenarios {
  with_server(() => {
    finance = log_in("finance")
    ann = hire_with_shares(finance, "ann", 100)
    buyback = open_buyback(finance, Terms { budget: 300 })
    _ = offer(ann, buyback, [(5, 100)])
    _ = finance.post("{buyback}/cancel", "")
    wait(2 * day)
    expect finance.get(buyback).text_at("status") == "canceled" and shares_sold(ann) == 0
  })
}

test "a canceled buyback's statements and sales say so, whoever made an offer" with scenarios {
  with_server(() => {
    finance = log_in("finance")
    (ann, bo) = (hire_with_shares(finance, "ann", 5_000), hire_with_shares(finance, "bo", 5_000))
    buyback = open_buyback(finance)
    _ = offer(ann, buyback, [(5, 100)])
    reads = [(ann.client, "statement"), (bo.client, "statement"), (finance, "sales")]
    for (client, page) in reads {
      expect is_conflict(client.get("{buyback}/{page}"), "not_closed")
    }

    _ = finance.post("{buyback}/cancel", "")
    for step in 0..3 {
      if step == 1 { wait(2 * day) }
      if step == 2 { start([]) }
      for (client, page) in reads {
        refusal = client.get("{buyback}/{page}")
        expect refusal.status() == 409
        expect refusal.body
          == `{"error":"canceled","message":"The buyback was canceled, and nothing was bought."}`
      }
    }
  })
}
