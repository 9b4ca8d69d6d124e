// Nobody else can tell what's in an offer, or that there is one. Each scene is run with the secret
// and without it, and the outsiders' replies have to be the same.
import server/scenarios { TestClient, anonymous, day, wait }
import server/two_worlds
import ../amounts { Money }
import ./helpers {
  depart, get_after, hire_with_shares, log_in, noon_on, offer, open_buyback, Person, save_grant,
  set_limit, shares_sold, Terms, with_server,
}

// The requests that `two_worlds` doesn't make up by itself.
fn pry(outsider: TestClient, ann: Person, buyback: Str) {
  _ = outsider.get("{buyback}/sales?limit=1")
  _ = outsider.delete("{buyback}/offer")
  _ = outsider.post("{buyback}/cancel", "")
  _ = outsider.delete("/employees/{ann.id}/grants/ann-grant")
  _ = depart(outsider, ann, "2020-01-01")
  _ = set_limit(outsider, ann, buyback, 0)
  _ = outsider.delete("{buyback}/limits/{ann.id}")
}

// Ann's secret offer sells nothing. Bo's is for the whole budget. She's hired before him in one run
// and after him in another, since a list may show what follows its last item.
fn check_secret_after_ending(tiers: [(Money, Int)], minimum: Int = 0, is_canceled: Bool = false) {
  ann_at = each(0, 1)
  two_worlds.run(with_server, worlds => {
    finance = log_in("finance")
    people = List.filled_by(
      2,
      at => hire_with_shares(finance, if at == ann_at { "ann" } else { "bo" }, 100),
    )
    (ann, bo) = (people[ann_at], people[1 - ann_at])
    buyback = open_buyback(finance, Terms { budget: 60 })
    _ = offer(bo, buyback, [(6, 10)])
    _ = worlds.secretly(
      owner: ann.client,
      outsiders: [finance, bo.client],
      () => offer(ann, buyback, tiers, minimum),
    )

    if is_canceled { _ = finance.post("{buyback}/cancel", "") }
    wait(day)
    expect (shares_sold(ann), shares_sold(bo)) == (0, if is_canceled { 0 } else { 10 })
    for outsider in [finance, bo.client] { pry(outsider, ann, buyback) }
    expect get_after(finance, buyback, "sales", ann).status() == if is_canceled { 409 } else { 200 }
  })
}

test "neither finance nor a colleague can tell that Ann has made an offer" with scenarios {
  set_time_limit(5m)
  two_worlds.run(with_server, worlds => {
    finance = log_in("finance")
    (ann, bo) = (hire_with_shares(finance, "ann", 100), hire_with_shares(finance, "bo", 100))
    buyback = open_buyback(finance)
    _ = offer(bo, buyback, [(6, 10)])
    _ = worlds.secretly(
      owner: ann.client,
      outsiders: [finance, bo.client, anonymous()],
      () => offer(ann, buyback, [(5, 10)]),
    )

    _ = save_grant(finance, ann, "ann-grant", 1, "2020-01-01")  // fewer shares than she offered
    for outsider in [finance, bo.client] { _ = outsider.delete("{buyback}/offer") }
  })
}

test "an offer that asked too much is still a secret after closing" with scenarios {
  set_time_limit(5m)
  check_secret_after_ending([(7, 10)])
}

test "an offer that was dropped for its minimum is still a secret after closing" with scenarios {
  set_time_limit(5m)
  check_secret_after_ending([(6, 10)], minimum: 10)
}

test "an offer is still a secret after its buyback is canceled" with scenarios {
  set_time_limit(5m)
  check_secret_after_ending([(5, 10)], is_canceled: true)
}

test "a sale doesn't tell finance the rest of the offer, or that it was cut back" with scenarios {
  set_time_limit(5m)
  two_worlds.run(with_server, worlds => {
    finance = log_in("finance")
    ann = hire_with_shares(finance, "ann", 100)
    buyback = open_buyback(finance, Terms { budget: 60 })
    _ = worlds.secretly_either(
      owner: ann.client,
      outsiders: [finance],
      () => offer(ann, buyback, [(6, 10)]),
      () => offer(ann, buyback, [(2, 3), (6, 40), (9, 50)], 8),
    )

    // The first of these leaves too few shares for just one of the two offers.
    for shares in [20, 100] {
      _ = save_grant(finance, ann, "ann-grant", shares, "2020-01-01")
    }

    wait(day)
    expect finance.get("{buyback}/sales").int_at("sales.0.shares") == 10
    pry(finance, ann, buyback)
  })
}

test "limits and departures don't tell finance about an offer that they shut out" with scenarios {
  set_time_limit(5m)
  two_worlds.run(with_server, worlds => {
    finance = log_in("finance")
    (ann, bo) = (hire_with_shares(finance, "ann", 100), hire_with_shares(finance, "bo", 100))
    buyback = open_buyback(finance, Terms {
      budget: 100_000,
      closes_at: noon_on("2027-03-01"),
      leavers_may_sell: false,
    })

    _ = offer(bo, buyback, [(6, 10)])
    _ = worlds.secretly(
      owner: ann.client,
      outsiders: [finance],
      () => offer(ann, buyback, [(5, 50)], 20),
    )
    for most in [49, 19, 0] {
      _ = set_limit(finance, ann, buyback, most)
      _ = finance.get("{buyback}/allowances")
    }

    _ = finance.delete("{buyback}/limits/{ann.id}")
    for left_on in ["2019-12-31", "2027-02-28"] { _ = depart(finance, ann, left_on) }
    wait(3h)
    expect (shares_sold(ann), shares_sold(bo)) == (0, 10)
    pry(finance, ann, buyback)
  })
}

test "a colleague can't tell that Ann has a personal limit, or has left" with scenarios {
  set_time_limit(5m)
  two_worlds.run(with_server, worlds => {
    finance = log_in("finance")
    (ann, bo) = (hire_with_shares(finance, "ann", 100), hire_with_shares(finance, "bo", 100))
    buyback = open_buyback(finance, Terms { closes_at: noon_on("2027-03-02"), max_shares: 50 })

    _ = worlds.secretly(owner: ann.client, outsiders: [bo.client, anonymous()], () => {
      _ = depart(finance, ann, "2027-01-01")
      set_limit(finance, ann, buyback, 70)
    })

    for shares in [70, 50] { _ = offer(bo, buyback, [(6, shares)]) }
    pry(bo.client, ann, buyback)
  })
}
