// Making, replacing and withdrawing an offer, and the limit on idempotency keys.
import server/scenarios { anonymous, day, wait }
import ./helpers {
  hire_with_shares, is_conflict, log_in, offer, open_buyback, Person, recovery_form, save_grant,
  Terms, tomorrow, try_change_password, with_server,
}

fn with_key(person: Person, key: Str) -> Person {
  Person { ..person, client: person.client.with_header("idempotency-key", key) }
}

// How many replies the server is keeping for repeats of an Idempotency-Key.
fn kept_replies() -> Int { scenarios.stored_rows("kit_keys_used").size }

type EmployeeWrite = save_offer | withdraw_offer | change_password | recover | log_out

test "an offer can be replaced or withdrawn until closing" with scenarios {
  with_server(() => {
    finance = log_in("finance")
    (ann, buyback) = (hire_with_shares(finance, "ann", 100), open_buyback(finance))
    path = "{buyback}/offer"
    expect offer(ann, buyback, [(5, 10)]).status() == 200
    expect ann.client.delete(path).status() == 204
    expect ann.client.get(path).status() == 404 and ann.client.delete(path).status() == 404
    expect offer(ann, buyback, [(5, 10)]).status() == 200
    expect offer(ann, buyback, [(6, 20), (7, 30)], 25).status() == 200
    expect finance.get(path).status() == 404

    wait(day)
    expect offer(ann, buyback, [(5, 10)]).text_at("error") == "not_open"
    expect ann.client.delete(path).text_at("error") == "not_open"
    expect ann.client.get(path).json_at("tiers")
      == `[{"price":6.00,"shares":20},{"price":7.00,"shares":30}]`
  })
}

test "an employee can offer only what will have vested by the closing day" with scenarios {
  with_server(() => {
    finance = log_in("finance")
    ann = hire_with_shares(finance, "ann", 100)
    _ = save_grant(finance, ann, "in-time", 20, "2027-03-31")
    _ = save_grant(finance, ann, "too-late", 3, "2027-04-01")
    buyback = open_buyback(finance, Terms { closes_at: "2027-03-31T23:00:00-07:00" })
    expect ann.client.get("/me?as_of=2027-03-31").int_at("grants.1.vested") == 20
    expect offer(ann, buyback, [(5, 60), (6, 60)]).status() == 200
    expect offer(ann, buyback, [(5, 60), (6, 61)]).text_at("message")
      == "You'll have 120 vested, unsold shares at closing."
  })
}

test "an offer that makes no sense is refused" with scenarios {
  with_server(() => {
    finance = log_in("finance")
    ann = hire_with_shares(finance, "ann", 100)
    buyback = open_buyback(finance, Terms { max_price: 50 })
    expect offer(ann, buyback, []).status() == 400
    expect offer(ann, buyback, List.filled(11, (5, 1))).status() == 400
    expect offer(ann, buyback, [(0, 1)]).status() == 400
    expect offer(ann, buyback, [(5, 0)]).status() == 400
    expect offer(ann, buyback, [(5, 10)], 11).status() == 400
    expect offer(ann, buyback, [(5, 1_000_000_000), (6, 1)]).status() == 400
    expect offer(ann, buyback, [(50, 1), (51, 1)]).text_at("error") == "above_max_price"
    expect offer(ann, "/buybacks/none", [(5, 1)]).status() == 404
    expect offer(Person { id: "", client: finance }, buyback, [(5, 1)]).status() == 403
  })
}

test "an offer's refusals come in a fixed order, and its tiers are kept as they were sent"
    with scenarios {
  with_server(() => {
    finance = log_in("finance")
    ann = hire_with_shares(finance, "ann", 5_000)
    buyback = open_buyback(finance, Terms { max_shares: 100 })
    path = "{buyback}/offer"
    expect is_conflict(offer(ann, buyback, [(21, 5_001)]), "above_max_price")
    expect is_conflict(offer(ann, buyback, [(20, 5_001)]), "not_enough_shares")
    expect is_conflict(offer(ann, buyback, [(20, 101)]), "over_limit")

    sent = `{"tiers":[{"price":7,"shares":40},{"price":5,"shares":30},{"price":7,"shares":30}]}`
    kept = `[{"price":7.00,"shares":40},{"price":5.00,"shares":30},{"price":7.00,"shares":30}]`
    expect ann.client.put(path, sent).status() == 200
    expect ann.client.get(path).json_at("tiers") == kept
    expect is_conflict(offer(ann, buyback, [(20, 101)]), "over_limit")
    expect ann.client.get(path).json_at("tiers") == kept

    expect finance.post("{buyback}/cancel", "").status() == 200
    expect is_conflict(offer(ann, buyback, [(21, 5_001)]), "not_open")
    expect is_conflict(ann.client.delete(path), "not_open")
    expect ann.client.get(path).json_at("tiers") == kept
  })
}

test "finance isn't an employee, so it has no grants and can't make an offer" with scenarios {
  with_server(() => {
    finance = log_in("finance")
    expect finance.get("/me").status() == 404
    for buyback in [open_buyback(finance), "/buybacks/none"] {
      refusal = offer(Person { id: "", client: finance }, buyback, [(5, 1)])
      expect refusal.status() == 403 and refusal.text_at("error") == "not_an_employee"
    }
  })
}

test "an employee can't fill the memory that a closing needs by saving an offer again and again"
    with scenarios {
  with_server(() => {
    finance = log_in("finance")
    (ann, buyback) = (hire_with_shares(finance, "ann", 100), open_buyback(finance))
    for i in 0..300 { _ = offer(with_key(ann, "{i}"), buyback, [(5, 10)]) }
    expect kept_replies() == 100
  })
}

test "an employee who has used up their keys holds nobody up, and can still change their offer"
    with scenarios {
  with_server(() => {
    finance = log_in("finance")
    (ann, bo) = (hire_with_shares(finance, "ann", 100), hire_with_shares(finance, "bo", 100))
    buyback = open_buyback(finance, Terms { closes_at: "2027-03-09T09:00:00Z" })
    for i in 0..=100 {
      expect offer(with_key(ann, "{i}"), buyback, [(5, 10)]).status()
        == if i < 100 { 200 } else { 429 }
      keyed_finance = finance.with_header("idempotency-key", "{i}")
      expect save_grant(keyed_finance, bo, "bo-grant", 100, "2020-01-01").status() == 200
    }

    expect offer(ann, buyback, [(6, 10)]).status() == 200
    expect ann.client.delete("{buyback}/offer").status() == 204

    // A late repeat doesn't bring back an offer that has been withdrawn.
    first = offer(with_key(bo, "1"), buyback, [(5, 10)])
    expect bo.client.delete("{buyback}/offer").status() == 204
    expect offer(with_key(bo, "1"), buyback, [(5, 10)]).body == first.body
    expect bo.client.get("{buyback}/offer").status() == 404

    wait(day + 1m)
    expect offer(with_key(ann, "tomorrow"), buyback, [(5, 10)]).status() == 200
  })
}

test "whichever write an employee repeats, at most 100 replies a day are kept for them"
    with scenarios {
  set_time_limit(2m)
  write = each(EmployeeWrite.all)
  with_server(() => {
    finance = log_in("finance")
    var ann = hire_with_shares(finance, "ann", 100)
    buyback = open_buyback(finance)
    for i in 0..120 {
      _ = offer(ann, buyback, [(5, 10)])
      keyed = with_key(ann, "{i}")
      _ = match write {
        :save_offer => offer(keyed, buyback, [(6, 10)])
        :withdraw_offer => keyed.client.delete("{buyback}/offer")
        :change_password => try_change_password(keyed.client, "ann password", "ann password")
        :recover => {
          wait(1s)
          form = recovery_form("ann", ann.recovery_code, "ann password")
          reply = anonymous().with_header("idempotency-key", "{i}").post("/recover", form)
          ann.recovery_code = reply.text_at("recovery_code")
          reply
        }
        :log_out => keyed.client.post("/logout", "")
      }

      if ann.client.get("/me").status() == 401 { ann.client = log_in("ann") }
    }

    expect kept_replies() <= 100
  })
}
