// What the log says, and what it must never say.
import server/scenarios { day, wait }
import ./helpers {
  depart, hire_with_shares, log_in, offer, open_buyback, set_limit, shares_sold, Terms, with_server,
}

test "the log doesn't say that Ann has made an offer" with scenarios {
  with_server(() => {
    finance = log_in("finance")
    (ann, buyback) = (hire_with_shares(finance, "ann", 100), open_buyback(finance))
    since = scenarios.checkpoint()
    expect offer(ann, buyback, [(5, 10)]).status() == 200
    wait(1m)
    expect not since.was_logged(ann.id)
  })
}

test "however a request about an offer ends, neither its sender nor its amounts are logged"
    with scenarios {
  with_server(() => {
    finance = log_in("finance")
    ann = hire_with_shares(finance, "annabel", 9_999_999)
    buyback = open_buyback(finance, Terms { budget: 1_000_000_000, max_price: 50 })
    since = scenarios.checkpoint()
    valid = `{"tiers":[{"price":43.21,"shares":7654321}],"minimum":1234567}`
    bodies = [
      valid,
      `{"tiers":[{"price":54.32,"shares":7654321}],"minimum":1234567}`,   // above max_price
      `{"tiers":[{"price":43.21,"shares":76543210}],"minimum":1234567}`,  // more than she has
      `{"tiers":[{"price":43.21,"shares":7654321}],"minimum":12345678}`,  // too high a minimum
      `{"tiers":[{"price":43.21,"shares":7654321,"minimum":1234567}`,     // not JSON
      valid,
    ]

    // The first round is before closing, and the second is after.
    for _ in 0..2 {
      for client in [ann.client.with_header("idempotency-key", "reused"), ann.client] {
        for body in bodies {
          _ = client.delete("{buyback}/offer")
          _ = client.put("{buyback}/offer", body)
          for page in ["offer", "statement"] { _ = client.get("{buyback}/{page}") }
        }
      }

      wait(day + 1m)
    }

    expect shares_sold(ann) == 7_654_321
    expect since.places_reached(ann.id) == []

    // The library logs the sender of a request that it turns away before any handler runs.
    expect ann.client.put("{buyback}/offer", valid + " ".repeat(70_000)).status() == 413
    expect ann.client.get("{buyback}/sales").status() == 403
    wait(1m)
    expect since.places_reached(ann.id) == [:log]
    for secret in ["annabel", "43.21", "54.32", "7654321", "1234567", "9999999"] {
      expect since.places_reached(secret) == []
    }
  })
}

test "each change that finance makes is logged, and a refused one isn't" with scenarios {
  with_server(() => {
    (finance, since) = (log_in("finance"), scenarios.checkpoint())
    (ann, buyback) = (hire_with_shares(finance, "ann", 100), open_buyback(finance))
    for _ in 0..2 {
      _ = set_limit(finance, ann, buyback, 5)
      _ = finance.delete("{buyback}/limits/{ann.id}")
      _ = finance.delete("/employees/{ann.id}/grants/ann-grant")
      _ = finance.post("{buyback}/cancel", "")
    }

    for left_on in ["2029-07-15", "never"] { _ = depart(finance, ann, left_on) }
    for _ in 0..2 { _ = finance.delete("/employees/{ann.id}/departure") }

    wait(1s)
    lines = since.log_lines().filter(line => line.contains("finance: "))
    actions = [
      "invited",
      "saved a grant",
      "opened buyback",
      "saved a limit",
      "deleted a limit",
      "deleted a grant",
      "canceled buyback",
      "saved the departure",
      "deleted the departure",
    ]
    expect lines.size == actions.size
    for at, action in actions { expect lines[at].contains(action) }
  })
}
