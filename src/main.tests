// The scenes that aren't yet in src/scenes.
import json
import random
import time { Date }
import server/access_test { Customer }
import server/request_search
import server/scenarios { Reply, TestClient, anonymous, day, start, wait }
import ./allowance_model
import ./amounts { Money }
import ./grants { Grant }
import ./model
import ./paging
import ./vesting { Schedule }
import ./scenes/helpers {
  depart, get_after, has_allowance, hire, hire_with_shares, invite, is_bad_code, is_conflict,
  log_in, noon_on, offer, open_buyback, outcomes_of, Person, recover, restart_as, set_limit, Terms,
  totals_of, try_change_password, try_log_in, with_server, with_token,
}

test "someone who joined before there were codes gets one by changing their password"
    with scenarios {
  name = each("ann", "finance")
  with_data(data_without_max_price, () => {
    for code in ["", "0".repeat(32)] { expect is_bad_code(recover(name, code)) }
    changed = try_change_password(log_in(name), "{name} password", "something else")
    expect recover(name, changed.text_at("recovery_code")).status() == 200
    expect try_log_in(name, "a recovered password").status() == 200
  })
}

// The data that commit 1af8bc7 saved in a scene, with the finance accounts `first` and `second`.
// Each of two buybacks has a budget of 10,000 and a `min_price` of 10, and in each Ann offered
// 2,000 at 4, all or nothing, Bo 1 at 10 and Cy 800 at 12. One has closed, and the other closes
// tomorrow.
const data_with_two_finance_accounts = embed "../test/data_with_two_finance_accounts/"

test "of two finance accounts that an earlier release saved, only the one that's named works"
    with scenarios {
  with_data(data_with_two_finance_accounts, () => {
    first = with_token("s_907ed9344dc33d96cbc0b4bd79555831")
    second = with_token("s_845b18873c0285a2293b5dd98c304cba")
    for finance in [first, second] { expect finance.get("/employees").status() == 200 }

    restart_as("second", each("second password", ""))
    expect first.get("/employees").status() == 401 and second.get("/employees").status() == 200
    expect try_log_in("first", "first password").status() == 403
  })
}

test "finance pages through the employees" with scenarios {
  with_server(() => {
    finance = log_in("finance")
    for name in ["ann", "bo", "cy"] { _ = invite(finance, name) }
    first = finance.get("/employees?limit=2")
    expect first.int_at("employees.size") == 2
    expect finance.get("/employees?from={first.text_at("next")}").int_at("employees.size") == 1
  })
}

// The data that commit d3d4bc8 saved in a scene. Ann and Bo have joined, and have 100 shares each.
// Ann offers 10 at 50 to a buyback that closes tomorrow, with a budget of 1,000 and no max_price.
const data_without_max_price = embed "../test/data_without_max_price/"

fn with_data(files: [(Str, [u8])], scene: fn()) {
  scenarios.run(main, autostart: false, () => {
    for (name, bytes) in files { scenarios.write_file("data/{name}", bytes) }
    wait(1m)
    start(["TIME_ZONE=America/Los_Angeles"])
    scene()
  })
}

test "a buyback that was saved without a max_price still shows, takes offers and closes"
    with scenarios {
  with_data(data_without_max_price, () => {
    (finance, bo) = (log_in("finance"), Person { id: "", client: log_in("bo") })
    buyback = "/buybacks/{finance.get("/buybacks").text_at("buybacks.0.id")}"
    shown = bo.client.get(buyback)
    expect shown.text_at("status") == "open" and not shown.contains("max_price")
    expect offer(bo, buyback, [(60, 5)]).status() == 200

    wait(day)
    sales = finance.get("{buyback}/sales")
    expect sales.json_at("price") == "60.00" and sales.json_at("spent") == "900.00"
  })
}

// The data that commit 2920f20 saved in a scene. Ann's grant stopped in 2021, with 100 shares
// vested. She offers 10 at 15 to a buyback that closes at noon tomorrow, with a budget of 1,000. Bo
// has a statement from an earlier one, which bought nothing.
const data_before_limits = embed "../test/data_before_limits/"

test "a buyback that was saved before there were limits closes as it would have" with scenarios {
  with_data(data_before_limits, () => {
    (ann, bo) = (log_in("ann"), log_in("bo"))
    listed = ann.get("/buybacks")
    (buyback, earlier) =
      ("/buybacks/{listed.text_at("buybacks.0.id")}", "/buybacks/{listed.text_at("buybacks.1.id")}")
    expect not ann.get("/me").contains("left_on")
    expect ann.get("{buyback}/allowance").body == `{"shares":100,"limited_by":"vesting"}`
    expect bo.get("{earlier}/statement").text_at("outcome") == "nothing_bought"

    wait(day + 3h)
    statement = ann.get("{buyback}/statement")
    expect statement.json_at("price") == "15.00" and statement.int_at("shares") == 10
  })
}

// The data that commit ee35c75 saved in a scene. Ann offers 100 at 4 to a buyback that closes
// tomorrow, with a `max_shares` of 100.
const data_before_min_price = embed "../test/data_before_min_price/"

test "a buyback that was saved before there was a min_price closes as it would have"
    with scenarios {
  with_data(data_before_min_price, () => {
    ann = log_in("ann")
    buyback = "/buybacks/{ann.get("/buybacks").text_at("buybacks.0.id")}"
    expect ann.get(buyback).int_at("max_shares") == 100
    expect not ann.get(buyback).contains("min_price")

    wait(day)
    statement = ann.get("{buyback}/statement")
    expect statement.json_at("price") == "4.00" and statement.int_at("shares") == 100
    expect statement.json_at("proceeds") == "400.00"
  })
}

fn is_bad_from(reply: Reply) -> Bool { reply.status() == 400 and reply.text_at("field") == "from" }

// Returns the path of a buyback that has closed, in which each of them sold 10 shares.
fn buy_ten_from_each(finance: TestClient, sellers: [Person]) -> Text {
  buyback = open_buyback(finance, Terms { closes_at: "{Clock.now() + 10s}" })
  for seller in sellers { expect offer(seller, buyback, [(5, 10)]).status() == 200 }
  wait(11s)
  buyback
}

test "a damaged from, or another list's, is refused" with scenarios {
  with_server(() => {
    finance = log_in("finance")
    people = ["ann", "bo", "cy"].map(name => hire_with_shares(finance, name, 5_000))
    sales = "{buy_ten_from_each(finance, people)}/sales"
    other_sales = "{buy_ten_from_each(finance, people)}/sales"
    first = finance.get("{sales}?limit=2")
    next = first.text_at("next")
    expect first.int_at("sales.size") == 2
      and finance.get("{sales}?limit=2&from=").body == first.body

    start([])
    last = finance.get("{sales}?from={next}")
    expect last.int_at("sales.size") == 1 and last.text_at("sales.0.name") == "cy"
    for from in [
      next[..next.size - 1],
      "x{next[1..]}",
      "junk",
      "%ff",
      finance.get("/employees?limit=2").text_at("next"),
      finance.get("{other_sales}?limit=2").text_at("next"),
    ] {
      expect is_bad_from(finance.get("{sales}?from={from}"))
    }

    for list in ["/employees", "/buybacks", "{open_buyback(finance)}/allowances"] {
      expect is_bad_from(finance.get("{list}?from=junk"))
    }
  })
}

test "who may read a list, and whether it's there to read, is judged before its from"
    with scenarios {
  from = each("junk", "%ff", "a&from=b")
  with_server(() => {
    finance = log_in("finance")
    ann = hire_with_shares(finance, "ann", 5_000)
    (closed, open) = (buy_ten_from_each(finance, [ann]), open_buyback(finance))
    expect anonymous().get("/buybacks?from={from}").status() == 401
    for list in ["{closed}/sales", "{open}/allowances", "/employees"] {
      expect ann.client.get("{list}?from={from}").status() == 403
    }

    for list in ["sales", "allowances"] {
      expect finance.get("/buybacks/none/{list}?from={from}").status() == 404
    }

    expect is_conflict(finance.get("{open}/sales?from={from}"), "not_closed")
    expect is_conflict(finance.get("{closed}/allowances?from={from}"), "not_open")
  })
}

// A paged list, and the member of a reply that has its items.
data Listing { path: Text, items: Text }

fn Listing.items_in(self, page: Reply) -> List<Text> {
  List.filled_by(page.int_at("{@items}.size"), at => page.json_at("{@items}.{at}"))
}

// Follows `next` to the end, checks that this gives each item once, and returns each `next`.
fn Listing.follow(self, finance: TestClient, limit: Int) -> List<Text> {
  var items = List<Text>(), nexts = List<Text>()
  loop {
    page = finance.get("{@path}?limit={limit}&from={nexts.last() else ""}")
    items += @items_in(page)
    if not page.body.contains(`"next"`) { break }
    nexts.push(page.text_at("next"))
  }

  expect items == @items_in(finance.get(@path))
  nexts
}

// Replaces up to two of its characters with up to two others, or cuts it short.
fn damage(edit rng: random.Rng, next: Str) -> Text {
  at = [0, next.size - 1, rng.below(next.size)][rng.below(3)]
  added = ["", "0", "a", "A", "h", "_", ".", "%20", "%00", "%", "%c3%a9", "00"][rng.below(12)]
  rest = [at, at + 1, min(at + 2, next.size), next.size][rng.below(4)]
  "{next[..at]}{added}{next[rest..]}"
}

test "every list takes just the from that it gave, and then goes on where it stopped" (seed: u64)
    with scenarios {
  set_time_limit(2m)
  var rng = random.new(seed)
  with_server(() => {
    finance = log_in("finance")
    people = List.filled_by(5, at => hire_with_shares(finance, "person{at}", 100))
    var lists: List<Listing> = [
      Listing { path: "/employees", items: "employees" },
      Listing { path: "/buybacks", items: "buybacks" },
    ]

    for _ in 0..2 {
      left_out = rng.below(people.size)
      buyback = open_buyback(finance, Terms {
        budget: 400,
        max_price: 50,
        closes_at: "{Clock.now() + 10s}",
      })

      for at, person in people {
        _ = offer(person, buyback, [(if at == left_out { 50 } else { 5 }, 10)])
      }

      wait(11s)
      lists.push(Listing { path: "{buyback}/sales", items: "sales" })
    }

    canceled = open_buyback(finance)
    stale = finance.get("{canceled}/allowances?limit=1").text_at("next")
    _ = finance.post("{canceled}/cancel", "")
    lists.push(Listing { path: "{open_buyback(finance)}/allowances", items: "allowances" })

    limit = 1 + rng.below(3)
    given = lists.map(list => list.follow(finance, limit))
    start([])
    _ = invite(finance, "newcomer")
    for at, list in lists {
      expect list.items_in(finance.get("{list.path}?from={given[at][0]}"))
        == list.items_in(finance.get(list.path))[limit..]

      damaged = List.filled_by(12, _ => damage(edit rng, given[at][rng.below(given[at].size)]))
      others = List.filled_by(lists.size, other => other).filter(other => other != at)
      for from in others.flat_map(other => given[other]) + [stale] {
        expect is_bad_from(finance.get("{list.path}?from={from}"))
      }

      for from in damaged.filter(from => from != "" and not given[at].has(from)) {
        expect is_bad_from(finance.get("{list.path}?from={from}"))
      }
    }
  })
}

test "an earlier release's offers close at the best price, and its closed buyback stays as it was"
    with scenarios {
  with_data(data_with_two_finance_accounts, () => {
    finance = log_in("second")
    people = ["ann", "bo", "cy"].map(name => Person { id: "", client: log_in(name) })
    listed = finance.get("/buybacks")
    (buyback, earlier) =
      ("/buybacks/{listed.text_at("buybacks.0.id")}", "/buybacks/{listed.text_at("buybacks.1.id")}")
    wait(day)
    expect totals_of(finance, buyback) == ("12.00", 801, "9612.00")
    expect outcomes_of(people, buyback) == ["minimum_not_met", "filled", "filled"]
    expect totals_of(finance, earlier) == ("10.00", 1, "10.00")
    expect outcomes_of(people, earlier) == ["minimum_not_met", "filled", "asked_too_much"]
  })
}

// An employee, and what the slow models say of them.
data Modeled {
  person: Person,
  holder: allowance_model.Person,
  tiers: List<(Int, Int)> = [],
  minimum: Int = 0,
}

// Finance records or deletes a departure, and sets a personal limit, at random.
fn change_at_random(edit rng: random.Rng, finance: TestClient, edit seller: Modeled, buyback: Str) {
  edit holder = seller.holder
  if rng.below(3) == 0 {
    left_on = allowance_model.draw_date(edit rng)
    is_vested = holder.grants.all(grant => grant.sold <= grant.schedule.vested_on(left_on))
    expect depart(finance, seller.person, "{left_on}").status() == if is_vested { 200 } else { 409 }
    if is_vested { holder.left_on = left_on }
  } else if rng.below(3) == 0 {
    _ = finance.delete("/employees/{seller.person.id}/departure")
    holder.left_on = none
  }

  if rng.below(4) == 0 {
    most = rng.below(30)
    expect set_limit(finance, seller.person, buyback, most).status() == 200
    holder.personal_limit = most
  }
}

// Finance tries to correct each grant: its shares, its `stops_on` or all of it.
fn correct_at_random(edit rng: random.Rng, finance: TestClient, edit seller: Modeled, today: Date) {
  for at in 0..seller.holder.grants.size {
    (was, drawn) = (seller.holder.grants[at], allowance_model.draw_schedule(edit rng))
    schedule = match rng.below(3) {
      0 => Schedule { ..was.schedule, shares: drawn.shares }
      1 => Schedule { ..was.schedule, stops_on: drawn.stops_on }
      else => drawn
    }

    reply = finance.put("/employees/{seller.person.id}/grants/{was.name}", json.encode(schedule))
    if seller.holder.may_correct(was, schedule, today) {
      expect reply.status() == 200
      seller.holder.grants[at].schedule = schedule
    } else {
      expect is_conflict(reply, "already_sold")
    }
  }

  seller.holder.grants.sort_by(it => (it.schedule.starts_on, it.name[..]))
  record = seller.person.client.get("/me")
  for at, held in seller.holder.grants {
    expect record.json_at("grants.{at}.schedule") == json.encode(held.schedule)
    expect record.int_at("grants.{at}.sold") == held.sold
    expect held.sold <= record.int_at("grants.{at}.vested")
  }
}

// Checks the statement's lots against a sale from the oldest shares that were held long enough.
fn check_lots(edit seller: Modeled, statement: Reply, shares: Int, date: Date, hold_months: Int) {
  var left = shares, lot = 0
  for at in 0..seller.holder.grants.size {
    taken = min(left, seller.holder.unsold(seller.holder.grants[at], date, hold_months))
    if taken == 0 { continue }
    expect statement.text_at("lots.{lot}.grant") == seller.holder.grants[at].name
    expect statement.int_at("lots.{lot}.shares") == taken
    seller.holder.grants[at].sold += taken
    (left, lot) = (left - taken, lot + 1)
  }

  expect left == 0 and statement.int_at("lots.size") == lot
}

test "buybacks with limits, departures, corrections and floors sell what the slow models do" (
  seed: u64,
) with scenarios {
  set_time_limit(2m)
  var rng = random.new(seed)
  with_server(() => {
    var finance = log_in("finance"), sellers = List<Modeled>()
    names = ["ann", "bo", "cy"]
    for name in names {
      person = hire(finance, name)
      held = List.filled_by(3, at => Grant {
        name: "g{at}",
        schedule: allowance_model.draw_schedule(edit rng),
      })

      for each_grant in held {
        _ = finance.put(
          "/employees/{person.id}/grants/{each_grant.name}",
          json.encode(each_grant.schedule),
        )
      }

      oldest_first = held.sorted_by(it => it.schedule.starts_on)
      sellers.push(Modeled { person, holder: allowance_model.Person { grants: oldest_first } })
    }

    for closing_day in Set.of(List.filled_by(3, _ => allowance_model.draw_date(edit rng)))
        .keys()
        .sorted() {
      scenarios.move_clock(closing_day.start_of_day() + 12h - 1m - Clock.now())
      finance = log_in("finance")
      (limits, budget) = (allowance_model.draw_limits(edit rng), 1 + rng.below(150))
      floor: Int? = if rng.below(2) == 0 { 1 + rng.below(3) } else { none }
      buyback = open_buyback(finance, Terms {
        budget: Money(budget),
        max_price: 3,
        min_price: floor.map(price => Money(price)),
        closes_at: noon_on("{closing_day}"),
        max_shares: limits.max_shares,
        max_percent: limits.max_percent,
        hold_months: limits.hold_months,
        leavers_may_sell: limits.leavers_may_sell,
      })

      for at in 0..sellers.size {
        edit seller = sellers[at]
        (seller.person.client, seller.holder.personal_limit) = (log_in(names[at]), none)
        change_at_random(edit rng, finance, edit seller, buyback)
        (shares, limited_by) = allowance_model.allowance(seller.holder, limits, closing_day)
        expect has_allowance(seller.person, buyback, shares, limited_by)
        expect offer(seller.person, buyback, [(1, shares + 1)]).status() == 409

        cheap = rng.below(shares + 1)
        seller.tiers = [(1, cheap), (2 + rng.below(2), shares - cheap)].filter(tier => tier.1 > 0)
        seller.minimum = rng.below(2) * rng.below(shares + 1)
        if shares > 0 {
          expect offer(seller.person, buyback, seller.tiers, seller.minimum).status() == 200
        }

        change_at_random(edit rng, finance, edit seller, buyback)
        correct_at_random(edit rng, finance, edit seller, closing_day)
      }

      bidders = sellers.map(seller => model.Bidder {
        tiers: seller.tiers.map(((price, shares)) => (100 * price, shares)),
        minimum: seller.minimum,
        available: allowance_model.allowance(seller.holder, limits, closing_day).0,
      })

      expect finance.get("{buyback}/allowances").int_at("shares") == bidders.sum(it => it.available)
      (cents, sold) = model.auction_with_floor(
        bidders,
        100 * budget,
        [100, 200, 300],
        floor.map(it => 100 * it),
      ) else (0, List.filled(3, 0))
      wait(2m)
      expect finance.get("{buyback}/sales").json_at("spent") == "{cents / 100 * sold.sum()}.00"
      for at in 0..sellers.size {
        if sellers[at].tiers.is_empty() { continue }
        statement = sellers[at].person.client.get("{buyback}/statement")
        expect statement.json_at("proceeds") == "{cents / 100 * sold[at]}.00"
        check_lots(edit sellers[at], statement, sold[at], closing_day, limits.hold_months else 0)
      }
    }
  })
}

// Each employee's set-up has to send the same requests, so even the first finds a buyback open.
fn with_buyback_open(scene: fn()) {
  with_server(() => {
    _ = open_buyback(log_in("finance"), Terms { budget: 30, max_price: 50 })
    scene()
  })
}

// One employee, for the tests that find every route by themselves.
fn set_up_customer(name: Str) -> Customer {
  finance = log_in("finance")
  var person = hire_with_shares(finance, name, 10)
  password = "{name} password"
  changed = try_change_password(person.client, password, password)
  expect recover(name, changed.text_at("recovery_code"), password).status() == 200
  person.client = log_in(name)
  spare = log_in(name)
  _ = depart(finance, person, "2029-07-15")

  _ = finance.post("/buybacks/{finance.get("/buybacks").text_at("buybacks.0.id")}/cancel", "")
  earlier =
    open_buyback(finance, Terms { budget: 20, max_price: 50, closes_at: "{Clock.now() + 1m}" })
  _ = offer(person, earlier, [(5, 5)])
  wait(2m)

  buyback = open_buyback(finance, Terms { budget: 30, max_price: 50 })
  _ = offer(person, buyback, [(4, 1)])
  _ = person.client.delete("{buyback}/offer")
  _ = offer(person, buyback, [(5, 2), (6, 3)], 2)
  _ = set_limit(finance, person, buyback, 4)

  _ = finance.get("/employees?from={paging.cursor("employees", person.id)}")
  _ = get_after(finance, earlier, "sales", person)
  _ = get_after(finance, buyback, "allowances", person)

  Customer {
    people: [person.client],
    staff: [finance],
    staff_only: [
      "/employees/*",
      "POST /buybacks",
      "POST /buybacks/:id/cancel",
      "GET /buybacks/:id/sales",
      "GET /buybacks/:id/allowances",
      "/buybacks/:id/limits/*",
    ],
    leavers: [(spare, spare.new_request("POST", "/logout", ""))],
  }
}

test "each route keeps employees apart" with scenarios {
  set_time_limit(5m)

  access_test.run(with_buyback_open, set_up_customer, [
    // An invitation's code is for someone who can't sign in yet, so it works for whoever holds it.
    :shared_input("POST /join", "code"),
    // The leaver has only logged out, and a recovery code is for someone who isn't signed in.
    :outlives_removal("POST /recover"),
    // A buyback is for the whole company, though the offers in it aren't.
    :shared_reply("GET /buybacks"),
    :shared_input("GET /buybacks/:id", "id"),
    :shared_input("PUT /buybacks/:id/offer", "id"),
  ])
}

test "no sequence of requests breaks a rule" (seed: request_search.Seed) with scenarios {
  set_time_limit(5m)
  request_search.run(with_buyback_open, seed, set_up_customer)
}
