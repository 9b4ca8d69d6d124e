// These tests find every route by themselves, and try it as every kind of caller. The scenes about
// each subject are in src/scenes.
import server/access_test { Customer }
import server/request_search
import server/scenarios { wait }
import ./paging
import ./scenes/helpers {
  depart, get_after, hire_with_shares, log_in, offer, open_buyback, recover, set_limit, Terms,
  try_change_password, with_server,
}

// Each employee's set-up has to send the same requests, so even the first finds a buyback open.
fn with_buyback_open(scene: fn()) {
  with_server(() => {
    _ = open_buyback(log_in("finance"), Terms { budget: 30, max_price: 50 })
    scene()
  })
}

// One employee, for the tests that find every route by themselves.
fn set_up_customer(name: Str) -> Customer {
  finance = log_in("finance")
  var person = hire_with_shares(finance, name, 10)
  password = "{name} password"
  changed = try_change_password(person.client, password, password)
  expect recover(name, changed.text_at("recovery_code"), password).status() == 200
  person.client = log_in(name)
  spare = log_in(name)
  _ = depart(finance, person, "2029-07-15")

  _ = finance.post("/buybacks/{finance.get("/buybacks").text_at("buybacks.0.id")}/cancel", "")
  earlier =
    open_buyback(finance, Terms { budget: 20, max_price: 50, closes_at: "{Clock.now() + 1m}" })
  _ = offer(person, earlier, [(5, 5)])
  wait(2m)

  buyback = open_buyback(finance, Terms { budget: 30, max_price: 50 })
  _ = offer(person, buyback, [(4, 1)])
  _ = person.client.delete("{buyback}/offer")
  _ = offer(person, buyback, [(5, 2), (6, 3)], 2)
  _ = set_limit(finance, person, buyback, 4)

  _ = finance.get("/employees?from={paging.cursor("employees", person.id)}")
  _ = get_after(finance, earlier, "sales", person)
  _ = get_after(finance, buyback, "allowances", person)

  Customer {
    people: [person.client],
    staff: [finance],
    staff_only: [
      "/employees/*",
      "POST /buybacks",
      "POST /buybacks/:id/cancel",
      "GET /buybacks/:id/sales",
      "GET /buybacks/:id/allowances",
      "/buybacks/:id/limits/*",
    ],
    leavers: [(spare, spare.new_request("POST", "/logout", ""))],
  }
}

test "each route keeps employees apart" with scenarios {
  set_time_limit(5m)

  access_test.run(with_buyback_open, set_up_customer, [
    // An invitation's code is for someone who can't sign in yet, so it works for whoever holds it.
    :shared_input("POST /join", "code"),
    // The leaver has only logged out, and a recovery code is for someone who isn't signed in.
    :outlives_removal("POST /recover"),
    // A buyback is for the whole company, though the offers in it aren't.
    :shared_reply("GET /buybacks"),
    :shared_input("GET /buybacks/:id", "id"),
    :shared_input("PUT /buybacks/:id/offer", "id"),
  ])
}

test "no sequence of requests breaks a rule" (seed: request_search.Seed) with scenarios {
  set_time_limit(5m)
  request_search.run(with_buyback_open, seed, set_up_customer)
}
