// The `limit`, `from` and `next` of the four lists.
import random
import server/scenarios { Reply, TestClient, anonymous, start, wait }
import ./helpers {
  hire_with_shares, invite, is_conflict, log_in, offer, open_buyback, Person, Terms, with_server,
}

fn is_bad_from(reply: Reply) -> Bool { reply.status() == 400 and reply.text_at("field") == "from" }

// Returns the path of a buyback that has closed, in which each of them sold 10 shares.
fn buy_ten_from_each(finance: TestClient, sellers: [Person]) -> Text {
  buyback = open_buyback(finance, Terms { closes_at: "{Clock.now() + 10s}" })
  for seller in sellers { expect offer(seller, buyback, [(5, 10)]).status() == 200 }
  wait(11s)
  buyback
}

// A paged list, and the member of a reply that has its items.
data Listing { path: Text, items: Text }

fn Listing.items_in(self, page: Reply) -> List<Text> {
  List.filled_by(page.int_at("{@items}.size"), at => page.json_at("{@items}.{at}"))
}

// Follows `next` to the end, checks that this gives each item once, and returns each `next`.
fn Listing.follow(self, finance: TestClient, limit: Int) -> List<Text> {
  var items = List<Text>(), nexts = List<Text>()
  loop {
    page = finance.get("{@path}?limit={limit}&from={nexts.last() else ""}")
    items += @items_in(page)
    if not page.body.contains(`"next"`) { break }
    nexts.push(page.text_at("next"))
  }

  expect items == @items_in(finance.get(@path))
  nexts
}

// Replaces up to two of its characters with up to two others, or cuts it short.
fn damage(edit rng: random.Rng, next: Str) -> Text {
  at = [0, next.size - 1, rng.below(next.size)][rng.below(3)]
  added = ["", "0", "a", "A", "h", "_", ".", "%20", "%00", "%", "%c3%a9", "00"][rng.below(12)]
  rest = [at, at + 1, min(at + 2, next.size), next.size][rng.below(4)]
  "{next[..at]}{added}{next[rest..]}"
}

test "finance pages through the employees" with scenarios {
  with_server(() => {
    finance = log_in("finance")
    for name in ["ann", "bo", "cy"] { _ = invite(finance, name) }
    first = finance.get("/employees?limit=2")
    expect first.int_at("employees.size") == 2
    expect finance.get("/employees?from={first.text_at("next")}").int_at("employees.size") == 1
  })
}

test "a page has 50 items unless limit says otherwise" with scenarios {
  with_server(() => {
    finance = log_in("finance")
    for number in 0..51 { expect invite(finance, "person{number}").status() == 201 }
    buyback = open_buyback(finance)
    for (path, items) in [("/employees", "employees"), ("{buyback}/allowances", "allowances")] {
      for (query, size) in [("", 50), ("?limit=51", 51), ("?limit=200", 51)] {
        page = finance.get("{path}{query}")
        expect page.int_at("{items}.size") == size and page.body.contains(`"next"`) == (size < 51)
      }
    }
  })
}

test "a bad limit is refused on every list, ahead of a bad from, a 404 or a 409" with scenarios {
  with_server(() => {
    finance = log_in("finance")
    (closed, open) = (buy_ten_from_each(finance, []), open_buyback(finance))
    var lists: List<Text> = ["/employees", "/buybacks"]
    for buyback in [closed, open, "/buybacks/none"] {
      lists += ["{buyback}/sales", "{buyback}/allowances"]
    }

    for list in lists {
      for query in ["limit=0", "limit=201", "from=junk&limit=0", "from=%ff&limit=0"] {
        refusal = finance.get("{list}?{query}")
        expect refusal.status() == 400 and refusal.text_at("field") == "limit"
      }
    }
  })
}

test "a damaged from, or another list's, is refused" with scenarios {
  with_server(() => {
    finance = log_in("finance")
    people = ["ann", "bo", "cy"].map(name => hire_with_shares(finance, name, 5_000))
    sales = "{buy_ten_from_each(finance, people)}/sales"
    other_sales = "{buy_ten_from_each(finance, people)}/sales"
    first = finance.get("{sales}?limit=2")
    next = first.text_at("next")
    expect first.int_at("sales.size") == 2
      and finance.get("{sales}?limit=2&from=").body == first.body

    start([])
    last = finance.get("{sales}?from={next}")
    expect last.int_at("sales.size") == 1 and last.text_at("sales.0.name") == "cy"
    for from in [
      next[..next.size - 1],
      "x{next[1..]}",
      "junk",
      "%ff",
      finance.get("/employees?limit=2").text_at("next"),
      finance.get("{other_sales}?limit=2").text_at("next"),
    ] {
      expect is_bad_from(finance.get("{sales}?from={from}"))
    }

    for list in ["/employees", "/buybacks", "{open_buyback(finance)}/allowances"] {
      expect is_bad_from(finance.get("{list}?from=junk"))
    }
  })
}

test "who may read a list, and whether it's there to read, is judged before its from"
    with scenarios {
  from = each("junk", "%ff", "a&from=b")
  with_server(() => {
    finance = log_in("finance")
    ann = hire_with_shares(finance, "ann", 5_000)
    (closed, open) = (buy_ten_from_each(finance, [ann]), open_buyback(finance))
    expect anonymous().get("/buybacks?from={from}").status() == 401
    for list in ["{closed}/sales", "{open}/allowances", "/employees"] {
      expect ann.client.get("{list}?from={from}").status() == 403
    }

    for list in ["sales", "allowances"] {
      expect finance.get("/buybacks/none/{list}?from={from}").status() == 404
    }

    expect is_conflict(finance.get("{open}/sales?from={from}"), "not_closed")
    expect is_conflict(finance.get("{closed}/allowances?from={from}"), "not_open")
  })
}

test "every list takes just the from that it gave, and then goes on where it stopped" (seed: u64)
    with scenarios {
  set_time_limit(2m)
  var rng = random.new(seed)
  with_server(() => {
    finance = log_in("finance")
    people = List.filled_by(5, at => hire_with_shares(finance, "person{at}", 100))
    var lists: List<Listing> = [
      Listing { path: "/employees", items: "employees" },
      Listing { path: "/buybacks", items: "buybacks" },
    ]

    for _ in 0..2 {
      left_out = rng.below(people.size)
      buyback = open_buyback(finance, Terms {
        budget: 400,
        max_price: 50,
        closes_at: "{Clock.now() + 10s}",
      })

      for at, person in people {
        _ = offer(person, buyback, [(if at == left_out { 50 } else { 5 }, 10)])
      }

      wait(11s)
      lists.push(Listing { path: "{buyback}/sales", items: "sales" })
    }

    canceled = open_buyback(finance)
    stale = finance.get("{canceled}/allowances?limit=1").text_at("next")
    _ = finance.post("{canceled}/cancel", "")
    lists.push(Listing { path: "{open_buyback(finance)}/allowances", items: "allowances" })

    limit = 1 + rng.below(3)
    given = lists.map(list => list.follow(finance, limit))
    start([])
    _ = invite(finance, "newcomer")
    for at, list in lists {
      expect list.items_in(finance.get("{list.path}?from={given[at][0]}"))
        == list.items_in(finance.get(list.path))[limit..]

      damaged = List.filled_by(12, _ => damage(edit rng, given[at][rng.below(given[at].size)]))
      others = List.filled_by(lists.size, other => other).filter(other => other != at)
      for from in others.flat_map(other => given[other]) + [stale] {
        expect is_bad_from(finance.get("{list.path}?from={from}"))
      }

      for from in damaged.filter(from => from != "" and not given[at].has(from)) {
        expect is_bad_from(finance.get("{list.path}?from={from}"))
      }
    }
  })
}
