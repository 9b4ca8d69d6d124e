// When a buyback closes, who wins a tie, and the races and failures around that moment.
import random
import tasks
import server/scenarios { day, kill, start, wait }
import ../amounts { Money }
import ./helpers {
  depart, hire_with_shares, is_conflict, log_in, offer, open_buyback, Person, save_grant, set_limit,
  shares_sold, Terms, with_server,
}

// Saves and withdraws offers of one share at random, with restarts and changes to the clock in
// between. Returns the positions of those who have an offer, starting with the one saved first.
fn shuffle_offers(edit rng: random.Rng, people: [Person], buyback: Str, minimum: Int) -> List<Int> {
  var earliest_first = List<Int>()
  for _ in 0..8 {
    at = rng.below(people.size)
    earliest_first.retain(other => other != at)
    if rng.below(5) == 0 {
      _ = people[at].client.delete("{buyback}/offer")
    } else {
      expect offer(people[at], buyback, [(1, 1)], minimum).status() == 200
      earliest_first.push(at)
    }

    scenarios.move_clock(1s * (rng.below(3) - 1))
    if rng.below(8) == 0 {
      kill()
      start([])
    }
  }

  earliest_first
}

test "a buyback closes by itself, and what it bought can't be offered again" with scenarios {
  with_server(() => {
    finance = log_in("finance")
    ann = hire_with_shares(finance, "ann", 100)
    first = open_buyback(finance, Terms { budget: 300 })
    _ = offer(ann, first, [(5, 100)])
    wait(23h)
    expect finance.get(first).text_at("status") == "open"
    wait(1h)
    expect finance.get(first).text_at("status") == "closed"
    expect ann.client.get(first).json_at("price") == "5.00" and shares_sold(ann) == 60

    expect is_conflict(save_grant(finance, ann, "ann-grant", 59, "2020-01-01"), "already_sold")
    expect finance.delete("/employees/{ann.id}/grants/ann-grant").text_at("error") == "already_sold"

    second = open_buyback(finance, Terms { budget: 300, closes_at: "2027-03-03T09:00:00Z" })
    expect offer(ann, second, [(5, 41)]).text_at("error") == "not_enough_shares"
    expect offer(ann, second, [(5, 40)]).status() == 200
    wait(day)
    expect shares_sold(ann) == 100
  })
}

test "a late closing sells only what had vested by the closing day, under the corrected grants"
    with scenarios {
  with_server(() => {
    finance = log_in("finance")
    ann = hire_with_shares(finance, "ann", 100)
    buyback = open_buyback(finance, Terms { budget: 900 })
    _ = offer(ann, buyback, [(5, 100)])
    _ = save_grant(finance, ann, "ann-grant", 30, "2020-01-01")
    _ = save_grant(finance, ann, "later", 70, "2027-03-03")

    kill()
    wait(5 * day)
    start([])
    wait(1s)
    expect shares_sold(ann) == 30 and ann.client.get("/me").int_at("grants.1.sold") == 0
  })
}

test "a closing waits for room on the disk, and then settles the offers as they stood"
    with scenarios {
  with_server(() => {
    finance = log_in("finance")
    ann = hire_with_shares(finance, "ann", 100)
    buyback = open_buyback(finance, Terms { budget: 300, closes_at: "{Clock.now() + 1m}" })
    _ = offer(ann, buyback, [(5, 100)])
    scenarios.set_disk_fault(:full)
    wait(10m)
    expect finance.get(buyback).text_at("status") == "closing" and shares_sold(ann) == 0
    expect ann.client.delete("{buyback}/offer").text_at("error") == "not_open"
    expect finance.post("{buyback}/cancel", "").text_at("error") == "not_open"

    scenarios.set_disk_fault(:ok)
    wait(2m)
    expect finance.get(buyback).text_at("status") == "closed" and shares_sold(ann) == 60
  })
}

test "the offer that was saved first wins a tie" with scenarios {
  with_server(() => {
    finance = log_in("finance")
    people = [hire_with_shares(finance, "ann", 100), hire_with_shares(finance, "bo", 100)]
    (buyback, first) = (open_buyback(finance, Terms { budget: 150 }), each(0, 1))
    for at in [first, 1 - first] {
      _ = offer(people[at], buyback, [(1, 100)], 100)
      wait(1s)
    }

    wait(day)
    expect shares_sold(people[first]) == 100 and shares_sold(people[1 - first]) == 0
  })
}

test "the offer that was saved first wins a tie, even in the same millisecond" with scenarios {
  with_server(() => {
    finance = log_in("finance")
    (ann, bo) = (hire_with_shares(finance, "ann", 100), hire_with_shares(finance, "bo", 100))
    buyback = open_buyback(finance, Terms { budget: 150 })
    start_time = Clock.now()
    first = offer(bo, buyback, [(1, 100)], 100)
    scenarios.move_clock(start_time - Clock.now())
    expect offer(ann, buyback, [(1, 100)], 100).text_at("saved_at") == first.text_at("saved_at")

    wait(2 * day)
    expect (shares_sold(bo), shares_sold(ann)) == (100, 0)
  })
}

test "whatever the clock says, ties go by the order in which the offers were last saved" (seed: u64)
    with scenarios {
  set_time_limit(2m)
  var rng = random.new(seed)
  with_server(() => {
    finance = log_in("finance")
    people = ["ann", "bo", "cy"].map(name => hire_with_shares(finance, name, 10))

    // Without a minimum the tie is for an odd share, and with one it's about who is dropped.
    for (winners, minimum) in [(1, 0), (2, 0), (1, 1), (2, 1)] {
      buyback =
        open_buyback(finance, Terms { budget: Money(winners), closes_at: "{Clock.now() + 1m}" })
      earliest_first = shuffle_offers(edit rng, people, buyback, minimum)
      wait(2m)
      for place, at in earliest_first {
        sold = people[at].client.get("{buyback}/statement").int_at("shares")
        expect sold == if place < winners { 1 } else { 0 }
      }
    }
  })
}

test "an offer that races the closing is either refused or counted" with scenarios {
  with_server(() => {
    finance = log_in("finance")
    people = ["ann", "bo", "cy"].map(name => hire_with_shares(finance, name, 10))
    closes_at = Clock.now() + 10s
    buyback = open_buyback(finance, Terms { budget: 1_000, closes_at: "{closes_at}" })
    statuses = simulate(only: [], () => tasks.map_index(3, i => {
      wait(closes_at - Clock.now() + [-1s, -2ms, 2ms][i])
      is_late = Clock.now() >= closes_at
      status = offer(people[i], buyback, [(5, 10)]).status()
      if is_late { expect status == 409 }
      status
    }))

    wait(1m)
    expect statuses[0] == 200 and statuses[2] == 409
    for i, person in people {
      expect (statuses[i], shares_sold(person)) is (200, 10) | (409, 0)
    }
  })
}

test "a limit or a departure that races the closing is either refused or counted" with scenarios {
  with_server(() => {
    finance = log_in("finance")
    (ann, bo) = (hire_with_shares(finance, "ann", 10), hire_with_shares(finance, "bo", 10))
    closes_at = Clock.now() + 10s
    buyback = open_buyback(finance, Terms { budget: 1_000, closes_at: "{closes_at}" })
    for person in [ann, bo] { _ = offer(person, buyback, [(5, 10)]) }
    lead = each(-1s, -2ms, 1s)
    statuses = simulate(only: [], () => tasks.map_index(2, i => {
      wait(closes_at - Clock.now() + lead)
      (if i == 0 {
        set_limit(finance, ann, buyback, 3)
      } else {
        depart(finance, bo, "2019-12-31")
      }).status()
    }))

    wait(1m)
    expect (statuses[0], shares_sold(ann)) is (200, 3) | (409, 10)
    expect (statuses[1], shares_sold(bo)) is (200, 0) | (409, 10)
    if lead != -2ms {
      expect statuses.all(status => (status == 200) == (lead < 0s))
    }
  })
}

test "whatever fails around closing, each acknowledged offer is settled exactly once"
    with scenarios {
  set_time_limit(5m)
  with_server(() => {
    finance = log_in("finance")
    (ann, bo) = (hire_with_shares(finance, "ann", 100), hire_with_shares(finance, "bo", 100))
    buyback = open_buyback(finance, Terms { budget: 200, closes_at: "{Clock.now() + 10s}" })
    expect offer(ann, buyback, [(5, 60)]).status() == 200
    reply = simulate(() => {
      sent = offer(bo, buyback, [(5, 20)])
      wait(11s)
      sent
    })

    wait(5m)
    is_saved = bo.client.get("{buyback}/offer").status() == 200
    if reply.end is :status(200) { expect is_saved }
    expect (shares_sold(ann), shares_sold(bo)) == if is_saved { (30, 10) } else { (40, 0) }
    expect ann.client.get("{buyback}/statement").int_at("shares") == shares_sold(ann)
    expect finance.get("{buyback}/sales").json_at("spent") == "200.00"
  })
}
