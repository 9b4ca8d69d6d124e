// The scenes that aren't yet in src/scenes.
import json
import random
import time { Date }
import server/access_test { Customer }
import server/request_search
import server/scenarios { Reply, TestClient, anonymous, day, kill, start, wait }
import ./allowance_model
import ./amounts { Money }
import ./grants { Grant }
import ./model
import ./paging
import ./vesting { Schedule }
import ./scenes/helpers {
  depart, get_after, has_allowance, hire, hire_with_monthly_grant, hire_with_shares, invite,
  is_bad_code, is_conflict, log_in, noon_on, offer, on_the_morning_of, open_buyback, outcomes_of,
  Person, recover, restart_as, result_of, save_grant, set_limit, shares_sold, Terms, totals_of,
  try_change_password, try_log_in, try_open_buyback, with_server, with_token,
}

test "someone who joined before there were codes gets one by changing their password"
    with scenarios {
  name = each("ann", "finance")
  with_data(data_without_max_price, () => {
    for code in ["", "0".repeat(32)] { expect is_bad_code(recover(name, code)) }
    changed = try_change_password(log_in(name), "{name} password", "something else")
    expect recover(name, changed.text_at("recovery_code")).status() == 200
    expect try_log_in(name, "a recovered password").status() == 200
  })
}

// The data that commit 1af8bc7 saved in a scene, with the finance accounts `first` and `second`.
// Each of two buybacks has a budget of 10,000 and a `min_price` of 10, and in each Ann offered
// 2,000 at 4, all or nothing, Bo 1 at 10 and Cy 800 at 12. One has closed, and the other closes
// tomorrow.
const data_with_two_finance_accounts = embed "../test/data_with_two_finance_accounts/"

test "of two finance accounts that an earlier release saved, only the one that's named works"
    with scenarios {
  with_data(data_with_two_finance_accounts, () => {
    first = with_token("s_907ed9344dc33d96cbc0b4bd79555831")
    second = with_token("s_845b18873c0285a2293b5dd98c304cba")
    for finance in [first, second] { expect finance.get("/employees").status() == 200 }

    restart_as("second", each("second password", ""))
    expect first.get("/employees").status() == 401 and second.get("/employees").status() == 200
    expect try_log_in("first", "first password").status() == 403
  })
}

test "finance pages through the employees" with scenarios {
  with_server(() => {
    finance = log_in("finance")
    for name in ["ann", "bo", "cy"] { _ = invite(finance, name) }
    first = finance.get("/employees?limit=2")
    expect first.int_at("employees.size") == 2
    expect finance.get("/employees?from={first.text_at("next")}").int_at("employees.size") == 1
  })
}

// The data that commit d3d4bc8 saved in a scene. Ann and Bo have joined, and have 100 shares each.
// Ann offers 10 at 50 to a buyback that closes tomorrow, with a budget of 1,000 and no max_price.
const data_without_max_price = embed "../test/data_without_max_price/"

fn with_data(files: [(Str, [u8])], scene: fn()) {
  scenarios.run(main, autostart: false, () => {
    for (name, bytes) in files { scenarios.write_file("data/{name}", bytes) }
    wait(1m)
    start(["TIME_ZONE=America/Los_Angeles"])
    scene()
  })
}

test "a buyback that was saved without a max_price still shows, takes offers and closes"
    with scenarios {
  with_data(data_without_max_price, () => {
    (finance, bo) = (log_in("finance"), Person { id: "", client: log_in("bo") })
    buyback = "/buybacks/{finance.get("/buybacks").text_at("buybacks.0.id")}"
    shown = bo.client.get(buyback)
    expect shown.text_at("status") == "open" and not shown.contains("max_price")
    expect offer(bo, buyback, [(60, 5)]).status() == 200

    wait(day)
    sales = finance.get("{buyback}/sales")
    expect sales.json_at("price") == "60.00" and sales.json_at("spent") == "900.00"
  })
}

// The data that commit 2920f20 saved in a scene. Ann's grant stopped in 2021, with 100 shares
// vested. She offers 10 at 15 to a buyback that closes at noon tomorrow, with a budget of 1,000. Bo
// has a statement from an earlier one, which bought nothing.
const data_before_limits = embed "../test/data_before_limits/"

test "a buyback that was saved before there were limits closes as it would have" with scenarios {
  with_data(data_before_limits, () => {
    (ann, bo) = (log_in("ann"), log_in("bo"))
    listed = ann.get("/buybacks")
    (buyback, earlier) =
      ("/buybacks/{listed.text_at("buybacks.0.id")}", "/buybacks/{listed.text_at("buybacks.1.id")}")
    expect not ann.get("/me").contains("left_on")
    expect ann.get("{buyback}/allowance").body == `{"shares":100,"limited_by":"vesting"}`
    expect bo.get("{earlier}/statement").text_at("outcome") == "nothing_bought"

    wait(day + 3h)
    statement = ann.get("{buyback}/statement")
    expect statement.json_at("price") == "15.00" and statement.int_at("shares") == 10
  })
}

// The data that commit ee35c75 saved in a scene. Ann offers 100 at 4 to a buyback that closes
// tomorrow, with a `max_shares` of 100.
const data_before_min_price = embed "../test/data_before_min_price/"

test "a buyback that was saved before there was a min_price closes as it would have"
    with scenarios {
  with_data(data_before_min_price, () => {
    ann = log_in("ann")
    buyback = "/buybacks/{ann.get("/buybacks").text_at("buybacks.0.id")}"
    expect ann.get(buyback).int_at("max_shares") == 100
    expect not ann.get(buyback).contains("min_price")

    wait(day)
    statement = ann.get("{buyback}/statement")
    expect statement.json_at("price") == "4.00" and statement.int_at("shares") == 100
    expect statement.json_at("proceeds") == "400.00"
  })
}

fn is_bad_from(reply: Reply) -> Bool { reply.status() == 400 and reply.text_at("field") == "from" }

// Returns the path of a buyback that has closed, in which each of them sold 10 shares.
fn buy_ten_from_each(finance: TestClient, sellers: [Person]) -> Text {
  buyback = open_buyback(finance, Terms { closes_at: "{Clock.now() + 10s}" })
  for seller in sellers { expect offer(seller, buyback, [(5, 10)]).status() == 200 }
  wait(11s)
  buyback
}

test "a damaged from, or another list's, is refused" with scenarios {
  with_server(() => {
    finance = log_in("finance")
    people = ["ann", "bo", "cy"].map(name => hire_with_shares(finance, name, 5_000))
    sales = "{buy_ten_from_each(finance, people)}/sales"
    other_sales = "{buy_ten_from_each(finance, people)}/sales"
    first = finance.get("{sales}?limit=2")
    next = first.text_at("next")
    expect first.int_at("sales.size") == 2
      and finance.get("{sales}?limit=2&from=").body == first.body

    start([])
    last = finance.get("{sales}?from={next}")
    expect last.int_at("sales.size") == 1 and last.text_at("sales.0.name") == "cy"
    for from in [
      next[..next.size - 1],
      "x{next[1..]}",
      "junk",
      "%ff",
      finance.get("/employees?limit=2").text_at("next"),
      finance.get("{other_sales}?limit=2").text_at("next"),
    ] {
      expect is_bad_from(finance.get("{sales}?from={from}"))
    }

    for list in ["/employees", "/buybacks", "{open_buyback(finance)}/allowances"] {
      expect is_bad_from(finance.get("{list}?from=junk"))
    }
  })
}

test "who may read a list, and whether it's there to read, is judged before its from"
    with scenarios {
  from = each("junk", "%ff", "a&from=b")
  with_server(() => {
    finance = log_in("finance")
    ann = hire_with_shares(finance, "ann", 5_000)
    (closed, open) = (buy_ten_from_each(finance, [ann]), open_buyback(finance))
    expect anonymous().get("/buybacks?from={from}").status() == 401
    for list in ["{closed}/sales", "{open}/allowances", "/employees"] {
      expect ann.client.get("{list}?from={from}").status() == 403
    }

    for list in ["sales", "allowances"] {
      expect finance.get("/buybacks/none/{list}?from={from}").status() == 404
    }

    expect is_conflict(finance.get("{open}/sales?from={from}"), "not_closed")
    expect is_conflict(finance.get("{closed}/allowances?from={from}"), "not_open")
  })
}

// A paged list, and the member of a reply that has its items.
data Listing { path: Text, items: Text }

fn Listing.items_in(self, page: Reply) -> List<Text> {
  List.filled_by(page.int_at("{@items}.size"), at => page.json_at("{@items}.{at}"))
}

// Follows `next` to the end, checks that this gives each item once, and returns each `next`.
fn Listing.follow(self, finance: TestClient, limit: Int) -> List<Text> {
  var items = List<Text>(), nexts = List<Text>()
  loop {
    page = finance.get("{@path}?limit={limit}&from={nexts.last() else ""}")
    items += @items_in(page)
    if not page.body.contains(`"next"`) { break }
    nexts.push(page.text_at("next"))
  }

  expect items == @items_in(finance.get(@path))
  nexts
}

// Replaces up to two of its characters with up to two others, or cuts it short.
fn damage(edit rng: random.Rng, next: Str) -> Text {
  at = [0, next.size - 1, rng.below(next.size)][rng.below(3)]
  added = ["", "0", "a", "A", "h", "_", ".", "%20", "%00", "%", "%c3%a9", "00"][rng.below(12)]
  rest = [at, at + 1, min(at + 2, next.size), next.size][rng.below(4)]
  "{next[..at]}{added}{next[rest..]}"
}

test "every list takes just the from that it gave, and then goes on where it stopped" (seed: u64)
    with scenarios {
  set_time_limit(2m)
  var rng = random.new(seed)
  with_server(() => {
    finance = log_in("finance")
    people = List.filled_by(5, at => hire_with_shares(finance, "person{at}", 100))
    var lists: List<Listing> = [
      Listing { path: "/employees", items: "employees" },
      Listing { path: "/buybacks", items: "buybacks" },
    ]

    for _ in 0..2 {
      left_out = rng.below(people.size)
      buyback = open_buyback(finance, Terms {
        budget: 400,
        max_price: 50,
        closes_at: "{Clock.now() + 10s}",
      })

      for at, person in people {
        _ = offer(person, buyback, [(if at == left_out { 50 } else { 5 }, 10)])
      }

      wait(11s)
      lists.push(Listing { path: "{buyback}/sales", items: "sales" })
    }

    canceled = open_buyback(finance)
    stale = finance.get("{canceled}/allowances?limit=1").text_at("next")
    _ = finance.post("{canceled}/cancel", "")
    lists.push(Listing { path: "{open_buyback(finance)}/allowances", items: "allowances" })

    limit = 1 + rng.below(3)
    given = lists.map(list => list.follow(finance, limit))
    start([])
    _ = invite(finance, "newcomer")
    for at, list in lists {
      expect list.items_in(finance.get("{list.path}?from={given[at][0]}"))
        == list.items_in(finance.get(list.path))[limit..]

      damaged = List.filled_by(12, _ => damage(edit rng, given[at][rng.below(given[at].size)]))
      others = List.filled_by(lists.size, other => other).filter(other => other != at)
      for from in others.flat_map(other => given[other]) + [stale] {
        expect is_bad_from(finance.get("{list.path}?from={from}"))
      }

      for from in damaged.filter(from => from != "" and not given[at].has(from)) {
        expect is_bad_from(finance.get("{list.path}?from={from}"))
      }
    }
  })
}

test "a buyback shows just the limits that it was opened with" with scenarios {
  with_server(() => {
    finance = log_in("finance")
    ann = hire(finance, "ann").client
    for (terms, shown) in [
      (
        Terms { max_shares: 1, max_percent: 1, hold_months: 0, leavers_may_sell: true },
        `"max_shares":1,"max_percent":1,"hold_months":0,"leavers_may_sell":true}`,
      ),
      (
        Terms {
          max_shares: 1_000_000_000,
          max_percent: 100,
          hold_months: 120,
          leavers_may_sell: false,
        },
        `"max_shares":1000000000,"max_percent":100,"hold_months":120,"leavers_may_sell":false}`,
      ),
      (Terms { hold_months: 6 }, `"hold_months":6}`),
    ] {
      buyback = open_buyback(finance, terms)
      expect ann.get(buyback).body.ends_with(`"vested_by":"2027-03-02",` + shown)
      _ = finance.post("{buyback}/cancel", "")
    }

    expect try_open_buyback(finance, raw: [("max_shares", "null")]).body
      .ends_with(`"vested_by":"2027-03-02"}`)
  })
}

test "a bad limit is refused by name, and opens nothing" with scenarios {
  with_server(() => {
    finance = log_in("finance")
    for (field, value) in [
      ("max_percent", "0"),
      ("max_percent", "101"),
      ("max_percent", "12.5"),
      ("max_shares", "0"),
      ("max_shares", "1000000001"),
      ("hold_months", "-1"),
      ("hold_months", "121"),
      ("leavers_may_sell", `"no"`),
      ("max_share", "5"),
    ] {
      refusal = try_open_buyback(finance, raw: [(field, value)])
      expect refusal.status() == 400 and refusal.text_at("field") == field
    }

    long_ago = Terms { closes_at: noon_on("0001-01-31"), hold_months: 120 }
    expect try_open_buyback(finance, long_ago).status() == 400

    expect finance.get("/buybacks").int_at("buybacks.size") == 0
  })
}

test "max_percent rounds down once, and counts earlier buybacks" with scenarios {
  on_the_morning_of("2030-01-31", finance => {
    (ann, bo) = (hire_with_monthly_grant(finance, "ann"), hire_with_shares(finance, "bo", 7))
    _ = save_grant(finance, bo, "second", 7, "2020-01-01")
    first = open_buyback(finance, Terms {
      budget: 100_000,
      closes_at: noon_on("2030-01-31"),
      max_percent: 25,
    })

    expect has_allowance(ann, first, 600, "max_percent")
      and has_allowance(bo, first, 3, "max_percent")
    expect is_conflict(offer(ann, first, [(10, 2_401)]), "not_enough_shares")
    expect is_conflict(offer(ann, first, [(10, 601)]), "over_limit")
    expect is_conflict(offer(bo, first, [(10, 2), (11, 2)]), "over_limit")
    expect offer(ann, first, [(10, 600)]).status() == 200
    wait(1h)
    expect shares_sold(ann) == 600

    second = open_buyback(finance, Terms { closes_at: noon_on("2030-07-31"), max_percent: 25 })

    expect has_allowance(ann, second, 150, "max_percent")
    expect offer(ann, second, [(10, 151)]).text_at("message")
      == "You may sell at most 150 shares in this buyback."
    _ = finance.post("{second}/cancel", "")
    third = open_buyback(finance, Terms { closes_at: noon_on("2030-07-31"), max_percent: 10 })

    expect has_allowance(ann, third, 0, "max_percent")
    expect is_conflict(offer(ann, third, [(10, 1)]), "over_limit")
  })
}

test "under a hold, the oldest grant gives only the shares that were held long enough"
    with scenarios {
  on_the_morning_of("2030-08-31", finance => {
    cy = hire_with_monthly_grant(finance, "cy")
    saved = save_grant(finance, cy, "bonus", 1_200, "2029-03-01", months: 12)
    expect saved.int_at("grants.0.vested") + saved.int_at("grants.1.vested") == 4_300
    first = open_buyback(finance, Terms {
      budget: 100_000,
      closes_at: noon_on("2030-08-31"),
      hold_months: 6,
    })

    expect has_allowance(cy, first, 3_600, "hold")
    expect is_conflict(offer(cy, first, [(10, 3_601)]), "over_limit")
    expect offer(cy, first, [(10, 3_000)]).status() == 200
    wait(1h)
    expect cy.client.get("{first}/statement").json_at("lots")
      == `[{"grant":"hire","shares":2500,"proceeds":25000.00},`
        + `{"grant":"bonus","shares":500,"proceeds":5000.00}]`

    for (months, shares) in [(6, 700), (12, 100)] {
      next = open_buyback(finance, Terms { closes_at: noon_on("2030-09-01"), hold_months: months })

      expect has_allowance(cy, next, shares, "hold")
      _ = finance.post("{next}/cancel", "")
    }
  })
}

test "limits spread a buyback over the staff, and finance's list doesn't show who offers"
    with scenarios {
  on_the_morning_of("2030-01-31", finance => {
    founder = hire_with_shares(finance, "founder", 400_000)
    staff = List.filled_by(20, at => hire_with_shares(finance, "staff{at}", 2_000))
    lee = hire_with_shares(finance, "lee", 60_000)
    _ = depart(finance, lee, "2029-12-31")
    buyback = open_buyback(finance, Terms {
      budget: 100_000,
      closes_at: noon_on("2030-01-31"),
      max_shares: 5_000,
      leavers_may_sell: false,
    })

    (path, first_page) = ("{buyback}/allowances", finance.get("{buyback}/allowances?limit=20"))
    (whole, last_page) =
      (finance.get(path), finance.get("{path}?from={first_page.text_at("next")}"))
    for (page, size) in [(whole, 22), (first_page, 20), (last_page, 2)] {
      expect page.int_at("allowances.size") == size and page.int_at("shares") == 45_000
    }

    expect whole.json_at("allowances.0")
      == `{"employee":"`
        + founder.id
        + `","name":"founder","shares":5000,"limited_by":"max_shares"}`
    expect last_page.json_at("allowances.1")
      == `{"employee":"` + lee.id + `","name":"lee","shares":0,"limited_by":"left"}`
    expect is_conflict(offer(lee, buyback, [(10, 1)]), "over_limit")
    expect offer(founder, buyback, [(10, 5_000)]).status() == 200
    for person in reverse staff {
      expect has_allowance(person, buyback, 2_000, "vesting")
      expect offer(person, buyback, [(10, 2_000)]).status() == 200
    }

    expect finance.get(path).body == whole.body
    wait(1h)
    expect shares_sold(founder) == 1_111
    for at, person in staff {
      expect shares_sold(person) == if at >= 11 { 445 } else { 444 }
    }
  })
}

test "employees read their own allowance and finance the list, while the buyback is open"
    with scenarios {
  on_the_morning_of("2030-01-31", finance => {
    ann = hire(finance, "ann").client
    buyback = open_buyback(finance, Terms { closes_at: noon_on("2030-01-31"), max_shares: 5 })
    refusal = finance.get("{buyback}/allowance")
    expect refusal.status() == 403 and refusal.text_at("error") == "not_an_employee"
    expect ann.get("{buyback}/allowances").status() == 403
    expect ann.get("/buybacks/none/allowance").status() == 404
    expect finance.get("/buybacks/none/allowances").status() == 404
    _ = invite(finance, "bo")
    expect finance.get("{buyback}/allowances").text_at("allowances.1.name") == "bo"

    wait(1h)
    expect is_conflict(ann.get("{buyback}/allowance"), "not_open")
    expect is_conflict(finance.get("{buyback}/allowances"), "not_open")
  })
}

test "a personal limit replaces max_shares and max_percent, in just that buyback" with scenarios {
  on_the_morning_of("2030-01-31", finance => {
    (ann, bo) = (hire_with_monthly_grant(finance, "ann"), hire_with_monthly_grant(finance, "bo"))
    terms = Terms {
      closes_at: noon_on("2030-01-31"),
      max_percent: 10,
      max_shares: 50,
      hold_months: 6,
    }

    buyback = open_buyback(finance, terms)
    (own, limit) = ("{buyback}/allowance", "{buyback}/limits/{ann.id}")
    usual = `{"shares":50,"limited_by":"max_shares"}`
    expect ann.client.get(own).body == usual
    for (most, shares, limited_by) in [
      (2_000, 1_800, "hold"),
      (1_800, 1_800, "hold"),
      (0, 0, "personal"),
      (1_000, 1_000, "personal"),
    ] {
      saved = set_limit(finance, ann, buyback, most)
      start([])
      expect has_allowance(ann, buyback, shares, limited_by)
        and saved.int_at("personal_limit") == most
      expect saved.body == ann.client.get(own).body and bo.client.get(own).body == usual
    }

    listed = finance.get("{buyback}/allowances")
    expect listed.int_at("shares") == 1_050
      and listed.int_at("allowances.0.personal_limit") == 1_000
    expect is_conflict(offer(ann, buyback, [(10, 1_001)]), "over_limit")
    expect offer(ann, buyback, [(10, 1_000)]).status() == 200
    expect finance.delete(limit).status() == 204 and finance.delete(limit).status() == 404
    expect ann.client.get(own).body == usual

    _ = set_limit(finance, ann, buyback, 1_000)
    _ = finance.post("{buyback}/cancel", "")
    for refusal in [
      ann.client.get(own),
      finance.get("{buyback}/allowances"),
      set_limit(finance, ann, buyback, 5),
      finance.delete(limit),
    ] {
      expect is_conflict(refusal, "not_open")
    }

    expect ann.client.get("{open_buyback(finance, terms)}/allowance").body == usual
  })
}

test "only finance sets a personal limit, of up to a billion and for a real employee"
    with scenarios {
  with_server(() => {
    finance = log_in("finance")
    (ann, buyback) = (hire_with_shares(finance, "ann", 100), open_buyback(finance))
    saved = set_limit(finance, ann, buyback, 1_000_000_000)
    for most in [-1, 1_000_000_001] {
      refusal = set_limit(finance, ann, buyback, most)
      expect refusal.status() == 400 and refusal.text_at("field") == "max_shares"
    }

    expect set_limit(ann.client, ann, buyback, 5).status() == 403
    expect ann.client.delete("{buyback}/limits/{ann.id}").status() == 403
    expect set_limit(finance, Person { ..ann, id: "nobody" }, buyback, 5).status() == 404
    expect finance.delete("{buyback}/limits/nobody").status() == 404
    expect set_limit(finance, ann, "/buybacks/none", 5).status() == 404
    expect ann.client.get("{buyback}/allowance").body == saved.body
  })
}

test "allowances that fall leave offers as they were saved, and count at closing" with scenarios {
  on_the_morning_of("2030-01-31", finance => {
    people = ["ann", "bo", "cy", "di"].map(name => hire_with_shares(finance, name, 1_000))
    (ann, bo, cy, di) = (people[0], people[1], people[2], people[3])
    buyback = open_buyback(finance, Terms {
      budget: 100_000,
      closes_at: noon_on("2030-01-31"),
      leavers_may_sell: false,
    })

    saved = [
      offer(ann, buyback, [(8, 300), (12, 700)]),
      offer(bo, buyback, [(9, 1_000)], 600),
      offer(cy, buyback, [(11, 500)]),
      offer(di, buyback, [(10, 200)]),
    ]

    _ = set_limit(finance, ann, buyback, 300)
    _ = set_limit(finance, bo, buyback, 500)
    _ = depart(finance, cy, "2030-01-30")
    _ = depart(finance, di, "2030-01-31")
    for at, person in people {
      expect person.client.get("{buyback}/offer").body == saved[at].body
    }

    wait(1h)
    sales = finance.get("{buyback}/sales")
    expect sales.json_at("price") == "10.00" and sales.json_at("spent") == "5000.00"
    expect people.map(shares_sold) == [300, 0, 0, 200]
    expect outcomes_of(people, buyback) == ["filled", "minimum_not_met", "not_allowed", "filled"]
  })
}

test "sellers who ask less than min_price are paid it, and no reply shows the lower price"
    with scenarios {
  with_server(() => {
    finance = log_in("finance")
    (ann, bo) = (hire_with_shares(finance, "ann", 1_000), hire_with_shares(finance, "bo", 1_000))
    buyback = open_buyback(finance, Terms { min_price: 10 })
    for (person, price, shares) in [(ann, 4, 100), (bo, 6, 200)] {
      expect person.client.get(buyback).json_at("min_price") == "10.00"
      expect person.client.get("/buybacks").json_at("buybacks.0.min_price") == "10.00"
      saved = offer(person, buyback, [(price, shares)])
      expect saved.json_at("tiers.0.price") == "{price}.00"
      expect person.client.get("{buyback}/offer").body == saved.body
    }

    wait(day)
    expect result_of(ann, buyback) == ("filled", 100, "1000.00")
    expect result_of(bo, buyback) == ("filled", 200, "2000.00")
    expect totals_of(finance, buyback) == ("10.00", 300, "3000.00")
    sales = finance.get("{buyback}/sales")
    expect sales.json_at("sales.0.proceeds") == "1000.00"
    expect sales.json_at("sales.1.lots.0.proceeds") == "2000.00"
    for reply in [ann.client.get(buyback), ann.client.get("{buyback}/statement"), sales] {
      expect reply.json_at("price") == "10.00" and not reply.body.contains(":6.00")
    }
  })
}

test "a min_price that's left out or null isn't shown, and raises nothing" with scenarios {
  with_server(() => {
    finance = log_in("finance")
    (ann, bo) = (hire_with_shares(finance, "ann", 1_000), hire_with_shares(finance, "bo", 1_000))
    buyback =
      open_buyback(finance, raw: if each(false, true) { [("min_price", "null")] } else { [] })
    for path in [buyback, "/buybacks"] { expect not ann.client.get(path).contains("min_price") }
    _ = offer(ann, buyback, [(4, 100)])
    _ = offer(bo, buyback, [(6, 200)])
    wait(day)
    expect totals_of(finance, buyback) == ("6.00", 300, "1800.00")
  })
}

test "a price at or above min_price stays as it is" with scenarios {
  (price, spent) = each(("12.50", "3750.00"), ("10.00", "3000.00"), ("10.01", "3003.00"))
  with_server(() => {
    finance = log_in("finance")
    (ann, bo) = (hire_with_shares(finance, "ann", 1_000), hire_with_shares(finance, "bo", 1_000))
    buyback = open_buyback(finance, Terms { min_price: 10 })
    _ = offer(ann, buyback, [(4, 100)])
    _ = bo.client.put("{buyback}/offer", `{"tiers":[{"shares":200,"price":` + price + "}]}")
    wait(day)
    expect totals_of(finance, buyback) == (price, 300, spent)
  })
}

test "min_price outlasts a restart, and each lot is paid it" with scenarios {
  with_server(() => {
    finance = log_in("finance")
    (ann, buyback) = (hire(finance, "ann"), open_buyback(finance, Terms { min_price: 10.25 }))
    _ = save_grant(finance, ann, "hire", 60, "2020-01-01")
    _ = save_grant(finance, ann, "bonus", 40, "2021-01-01")
    _ = offer(ann, buyback, [(3, 50), (7, 30)], 80)
    kill()
    start([])
    wait(day)
    expect ann.client.get("{buyback}/statement").body
      == `{"outcome":"filled","price":10.25,"shares":80,"proceeds":820.00,"lots":[`
        + `{"grant":"hire","shares":60,"proceeds":615.00},`
        + `{"grant":"bonus","shares":20,"proceeds":205.00}]}`
  })
}

test "under a min_price, sellers are cut back to what the budget buys at the price that's paid"
    with scenarios {
  (asked, totals, to_ann, to_bo) = each(
    (12, ("12.00", 833, "9996.00"), (417, "5004.00"), (416, "4992.00")),
    (4, ("10.00", 1_000, "10000.00"), (500, "5000.00"), (500, "5000.00")),
  )
  with_server(() => {
    finance = log_in("finance")
    (ann, bo) = (hire_with_shares(finance, "ann", 1_000), hire_with_shares(finance, "bo", 1_000))
    buyback = open_buyback(finance, Terms { min_price: 10 })
    for person in [ann, bo] { _ = offer(person, buyback, [(asked, 1_000)]) }
    wait(day)
    expect totals_of(finance, buyback) == totals
    expect result_of(ann, buyback) == ("cut_back", to_ann.0, to_ann.1)
    expect result_of(bo, buyback) == ("cut_back", to_bo.0, to_bo.1)
  })
}

test "nobody who asked min_price or less is told that they asked too much" with scenarios {
  with_server(() => {
    finance = log_in("finance")
    people = ["ann", "bo", "cy"].map(name => hire_with_shares(finance, name, 1_000))
    buyback = open_buyback(finance, Terms { budget: 1_000, min_price: 10 })
    _ = offer(people[0], buyback, [(4, 50)])
    _ = offer(people[1], buyback, [(9, 500)], 500)
    _ = offer(people[2], buyback, [(12, 500)], 500)
    wait(day)
    expect totals_of(finance, buyback) == ("10.00", 50, "500.00")
    expect outcomes_of(people, buyback) == ["filled", "minimum_not_met", "asked_too_much"]
  })
}

test "under a min_price, an offer that can't sell doesn't stop everyone else's" with scenarios {
  with_server(() => {
    finance = log_in("finance")
    people = ["ann", "bo", "cy"].map(name => hire_with_shares(finance, name, 5_000))
    buyback = open_buyback(finance, Terms { min_price: 10 })
    _ = offer(people[0], buyback, [(4, 2_000)], 2_000)
    _ = offer(people[1], buyback, [(10, 1)])
    _ = offer(people[2], buyback, [(12, 800)])
    wait(day)
    expect totals_of(finance, buyback) == ("12.00", 801, "9612.00")
    expect outcomes_of(people, buyback) == ["minimum_not_met", "filled", "filled"]
  })
}

test "an earlier release's offers close at the best price, and its closed buyback stays as it was"
    with scenarios {
  with_data(data_with_two_finance_accounts, () => {
    finance = log_in("second")
    people = ["ann", "bo", "cy"].map(name => Person { id: "", client: log_in(name) })
    listed = finance.get("/buybacks")
    (buyback, earlier) =
      ("/buybacks/{listed.text_at("buybacks.0.id")}", "/buybacks/{listed.text_at("buybacks.1.id")}")
    wait(day)
    expect totals_of(finance, buyback) == ("12.00", 801, "9612.00")
    expect outcomes_of(people, buyback) == ["minimum_not_met", "filled", "filled"]
    expect totals_of(finance, earlier) == ("10.00", 1, "10.00")
    expect outcomes_of(people, earlier) == ["minimum_not_met", "filled", "asked_too_much"]
  })
}

test "if min_price and a higher price buy as many, the price is min_price" with scenarios {
  with_server(() => {
    finance = log_in("finance")
    people = ["ann", "bo", "cy"].map(name => hire_with_shares(finance, name, 5_000))
    buyback = open_buyback(finance, Terms { budget: 1_000, min_price: 10 })
    _ = offer(people[0], buyback, [(4, 200)], 200)
    _ = offer(people[1], buyback, [(4, 50)])
    _ = offer(people[2], buyback, [(20, 50)])
    wait(day)
    expect totals_of(finance, buyback) == ("10.00", 50, "500.00")
    expect outcomes_of(people, buyback) == ["minimum_not_met", "filled", "asked_too_much"]
  })
}

test "min_price can be the price though nobody asked it" with scenarios {
  with_server(() => {
    finance = log_in("finance")
    people = ["ann", "bo"].map(name => hire_with_shares(finance, name, 5_000))
    buyback = open_buyback(finance, Terms { budget: 1_000, min_price: 10 })
    for person in people { _ = offer(person, buyback, [(4, 1_000)]) }
    wait(day)
    expect totals_of(finance, buyback) == ("10.00", 100, "1000.00")
    for person in people {
      expect result_of(person, buyback) == ("cut_back", 50, "500.00")
    }
  })
}

test "a buyback with a min_price that buys nothing has no price" with scenarios {
  with_server(() => {
    finance = log_in("finance")
    bo = hire_with_shares(finance, "bo", 1_000)
    buyback = open_buyback(finance, Terms { budget: 1_000, min_price: 10 })

    // Without the floor, the second of these would sell.
    (price, shares) = each((9, 500), (4, 200))
    _ = offer(bo, buyback, [(price, shares)], shares)
    wait(day)
    expect not bo.client.get(buyback).body.contains(`"price"`)
    expect bo.client.get("{buyback}/statement").body
      == `{"outcome":"nothing_bought","shares":0,"proceeds":0.00,"lots":[]}`
  })
}

test "a min_price is money, above 0 and at most max_price" with scenarios {
  with_server(() => {
    finance = log_in("finance")
    for min_price in ["0", "-1", "10.001", "20.01", "1e99", "true", `"ten"`] {
      refusal = try_open_buyback(finance, raw: [("min_price", min_price)])
      expect refusal.status() == 400 and refusal.text_at("field") == "min_price"
    }

    expect finance.get("/buybacks").int_at("buybacks.size") == 0
    lowest = open_buyback(finance, Terms { min_price: 0.01 })
    expect finance.post("{lowest}/cancel", "").json_at("min_price") == "0.01"

    ann = hire_with_shares(finance, "ann", 1_000)
    buyback = open_buyback(finance, Terms { min_price: 20 })
    _ = offer(ann, buyback, [(4, 100)])
    wait(day)
    expect totals_of(finance, buyback) == ("20.00", 100, "2000.00")
  })
}

// An employee, and what the slow models say of them.
data Modeled {
  person: Person,
  holder: allowance_model.Person,
  tiers: List<(Int, Int)> = [],
  minimum: Int = 0,
}

// Finance records or deletes a departure, and sets a personal limit, at random.
fn change_at_random(edit rng: random.Rng, finance: TestClient, edit seller: Modeled, buyback: Str) {
  edit holder = seller.holder
  if rng.below(3) == 0 {
    left_on = allowance_model.draw_date(edit rng)
    is_vested = holder.grants.all(grant => grant.sold <= grant.schedule.vested_on(left_on))
    expect depart(finance, seller.person, "{left_on}").status() == if is_vested { 200 } else { 409 }
    if is_vested { holder.left_on = left_on }
  } else if rng.below(3) == 0 {
    _ = finance.delete("/employees/{seller.person.id}/departure")
    holder.left_on = none
  }

  if rng.below(4) == 0 {
    most = rng.below(30)
    expect set_limit(finance, seller.person, buyback, most).status() == 200
    holder.personal_limit = most
  }
}

// Finance tries to correct each grant: its shares, its `stops_on` or all of it.
fn correct_at_random(edit rng: random.Rng, finance: TestClient, edit seller: Modeled, today: Date) {
  for at in 0..seller.holder.grants.size {
    (was, drawn) = (seller.holder.grants[at], allowance_model.draw_schedule(edit rng))
    schedule = match rng.below(3) {
      0 => Schedule { ..was.schedule, shares: drawn.shares }
      1 => Schedule { ..was.schedule, stops_on: drawn.stops_on }
      else => drawn
    }

    reply = finance.put("/employees/{seller.person.id}/grants/{was.name}", json.encode(schedule))
    if seller.holder.may_correct(was, schedule, today) {
      expect reply.status() == 200
      seller.holder.grants[at].schedule = schedule
    } else {
      expect is_conflict(reply, "already_sold")
    }
  }

  seller.holder.grants.sort_by(it => (it.schedule.starts_on, it.name[..]))
  record = seller.person.client.get("/me")
  for at, held in seller.holder.grants {
    expect record.json_at("grants.{at}.schedule") == json.encode(held.schedule)
    expect record.int_at("grants.{at}.sold") == held.sold
    expect held.sold <= record.int_at("grants.{at}.vested")
  }
}

// Checks the statement's lots against a sale from the oldest shares that were held long enough.
fn check_lots(edit seller: Modeled, statement: Reply, shares: Int, date: Date, hold_months: Int) {
  var left = shares, lot = 0
  for at in 0..seller.holder.grants.size {
    taken = min(left, seller.holder.unsold(seller.holder.grants[at], date, hold_months))
    if taken == 0 { continue }
    expect statement.text_at("lots.{lot}.grant") == seller.holder.grants[at].name
    expect statement.int_at("lots.{lot}.shares") == taken
    seller.holder.grants[at].sold += taken
    (left, lot) = (left - taken, lot + 1)
  }

  expect left == 0 and statement.int_at("lots.size") == lot
}

test "buybacks with limits, departures, corrections and floors sell what the slow models do" (
  seed: u64,
) with scenarios {
  set_time_limit(2m)
  var rng = random.new(seed)
  with_server(() => {
    var finance = log_in("finance"), sellers = List<Modeled>()
    names = ["ann", "bo", "cy"]
    for name in names {
      person = hire(finance, name)
      held = List.filled_by(3, at => Grant {
        name: "g{at}",
        schedule: allowance_model.draw_schedule(edit rng),
      })

      for each_grant in held {
        _ = finance.put(
          "/employees/{person.id}/grants/{each_grant.name}",
          json.encode(each_grant.schedule),
        )
      }

      oldest_first = held.sorted_by(it => it.schedule.starts_on)
      sellers.push(Modeled { person, holder: allowance_model.Person { grants: oldest_first } })
    }

    for closing_day in Set.of(List.filled_by(3, _ => allowance_model.draw_date(edit rng)))
        .keys()
        .sorted() {
      scenarios.move_clock(closing_day.start_of_day() + 12h - 1m - Clock.now())
      finance = log_in("finance")
      (limits, budget) = (allowance_model.draw_limits(edit rng), 1 + rng.below(150))
      floor: Int? = if rng.below(2) == 0 { 1 + rng.below(3) } else { none }
      buyback = open_buyback(finance, Terms {
        budget: Money(budget),
        max_price: 3,
        min_price: floor.map(price => Money(price)),
        closes_at: noon_on("{closing_day}"),
        max_shares: limits.max_shares,
        max_percent: limits.max_percent,
        hold_months: limits.hold_months,
        leavers_may_sell: limits.leavers_may_sell,
      })

      for at in 0..sellers.size {
        edit seller = sellers[at]
        (seller.person.client, seller.holder.personal_limit) = (log_in(names[at]), none)
        change_at_random(edit rng, finance, edit seller, buyback)
        (shares, limited_by) = allowance_model.allowance(seller.holder, limits, closing_day)
        expect has_allowance(seller.person, buyback, shares, limited_by)
        expect offer(seller.person, buyback, [(1, shares + 1)]).status() == 409

        cheap = rng.below(shares + 1)
        seller.tiers = [(1, cheap), (2 + rng.below(2), shares - cheap)].filter(tier => tier.1 > 0)
        seller.minimum = rng.below(2) * rng.below(shares + 1)
        if shares > 0 {
          expect offer(seller.person, buyback, seller.tiers, seller.minimum).status() == 200
        }

        change_at_random(edit rng, finance, edit seller, buyback)
        correct_at_random(edit rng, finance, edit seller, closing_day)
      }

      bidders = sellers.map(seller => model.Bidder {
        tiers: seller.tiers.map(((price, shares)) => (100 * price, shares)),
        minimum: seller.minimum,
        available: allowance_model.allowance(seller.holder, limits, closing_day).0,
      })

      expect finance.get("{buyback}/allowances").int_at("shares") == bidders.sum(it => it.available)
      (cents, sold) = model.auction_with_floor(
        bidders,
        100 * budget,
        [100, 200, 300],
        floor.map(it => 100 * it),
      ) else (0, List.filled(3, 0))
      wait(2m)
      expect finance.get("{buyback}/sales").json_at("spent") == "{cents / 100 * sold.sum()}.00"
      for at in 0..sellers.size {
        if sellers[at].tiers.is_empty() { continue }
        statement = sellers[at].person.client.get("{buyback}/statement")
        expect statement.json_at("proceeds") == "{cents / 100 * sold[at]}.00"
        check_lots(edit sellers[at], statement, sold[at], closing_day, limits.hold_months else 0)
      }
    }
  })
}

// Each employee's set-up has to send the same requests, so even the first finds a buyback open.
fn with_buyback_open(scene: fn()) {
  with_server(() => {
    _ = open_buyback(log_in("finance"), Terms { budget: 30, max_price: 50 })
    scene()
  })
}

// One employee, for the tests that find every route by themselves.
fn set_up_customer(name: Str) -> Customer {
  finance = log_in("finance")
  var person = hire_with_shares(finance, name, 10)
  password = "{name} password"
  changed = try_change_password(person.client, password, password)
  expect recover(name, changed.text_at("recovery_code"), password).status() == 200
  person.client = log_in(name)
  spare = log_in(name)
  _ = depart(finance, person, "2029-07-15")

  _ = finance.post("/buybacks/{finance.get("/buybacks").text_at("buybacks.0.id")}/cancel", "")
  earlier =
    open_buyback(finance, Terms { budget: 20, max_price: 50, closes_at: "{Clock.now() + 1m}" })
  _ = offer(person, earlier, [(5, 5)])
  wait(2m)

  buyback = open_buyback(finance, Terms { budget: 30, max_price: 50 })
  _ = offer(person, buyback, [(4, 1)])
  _ = person.client.delete("{buyback}/offer")
  _ = offer(person, buyback, [(5, 2), (6, 3)], 2)
  _ = set_limit(finance, person, buyback, 4)

  _ = finance.get("/employees?from={paging.cursor("employees", person.id)}")
  _ = get_after(finance, earlier, "sales", person)
  _ = get_after(finance, buyback, "allowances", person)

  Customer {
    people: [person.client],
    staff: [finance],
    staff_only: [
      "/employees/*",
      "POST /buybacks",
      "POST /buybacks/:id/cancel",
      "GET /buybacks/:id/sales",
      "GET /buybacks/:id/allowances",
      "/buybacks/:id/limits/*",
    ],
    leavers: [(spare, spare.new_request("POST", "/logout", ""))],
  }
}

test "each route keeps employees apart" with scenarios {
  set_time_limit(5m)

  access_test.run(with_buyback_open, set_up_customer, [
    // An invitation's code is for someone who can't sign in yet, so it works for whoever holds it.
    :shared_input("POST /join", "code"),
    // The leaver has only logged out, and a recovery code is for someone who isn't signed in.
    :outlives_removal("POST /recover"),
    // A buyback is for the whole company, though the offers in it aren't.
    :shared_reply("GET /buybacks"),
    :shared_input("GET /buybacks/:id", "id"),
    :shared_input("PUT /buybacks/:id/offer", "id"),
  ])
}

test "no sequence of requests breaks a rule" (seed: request_search.Seed) with scenarios {
  set_time_limit(5m)
  request_search.run(with_buyback_open, seed, set_up_customer)
}
