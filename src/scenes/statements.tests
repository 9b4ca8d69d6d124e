// What sellers and finance read once a buyback has closed.
import server/scenarios { day, wait }
import ../amounts { Money }
import ../buybacks
import ./helpers {
  hire, hire_with_shares, log_in, offer, open_buyback, save_grant, Terms, with_server,
}

test "sellers get statements by grant, and finance sees only whom to pay" with scenarios {
  with_server(() => {
    finance = log_in("finance")
    (ann, bo) = (hire_with_shares(finance, "ann", 100), hire_with_shares(finance, "bo", 100))
    (cy, di) = (hire_with_shares(finance, "cy", 100), hire_with_shares(finance, "di", 100))
    _ = save_grant(finance, ann, "founding", 30, "2019-01-01")
    buyback = open_buyback(finance, Terms { budget: 1_005 })
    _ = offer(ann, buyback, [(8, 40), (10, 80), (20, 10)])
    _ = offer(bo, buyback, [(9, 30)], 20)
    _ = offer(cy, buyback, [(10, 100)], 100)
    expect ann.client.get("{buyback}/statement").text_at("error") == "not_closed"
    expect finance.get("{buyback}/sales").text_at("error") == "not_closed"

    wait(day)
    lots = `[{"grant":"founding","shares":30,"proceeds":300.00},`
      + `{"grant":"ann-grant","shares":50,"proceeds":500.00}]`
    expect ann.client.get("{buyback}/statement").body
      == `{"outcome":"cut_back","price":10.00,"shares":80,"proceeds":800.00,"lots":` + lots + "}"
    expect cy.client.get("{buyback}/statement").body
      == `{"outcome":"minimum_not_met","price":10.00,"shares":0,"proceeds":0.00,"lots":[]}`
    expect di.client.get("{buyback}/statement").status() == 404

    sales = finance.get("{buyback}/sales")
    expect sales.int_at("shares") == 100 and sales.json_at("spent") == "1000.00"
    expect sales.int_at("sales.size") == 2 and sales.json_at("sales.0.lots") == lots
    expect sales.text_at("sales.1.name") == "bo" and sales.json_at("sales.1.proceeds") == "200.00"
    expect ann.client.get("{buyback}/sales").status() == 403
  })
}

test "a buyback that can buy nothing closes without a price" with scenarios {
  with_server(() => {
    finance = log_in("finance")
    ann = hire_with_shares(finance, "ann", 100)
    buyback = open_buyback(finance, Terms { budget: 4.99 })
    _ = offer(ann, buyback, [(5, 1)])
    wait(day)
    expect ann.client.get("{buyback}/statement").body
      == `{"outcome":"nothing_bought","shares":0,"proceeds":0.00,"lots":[]}`
    expect finance.get("{buyback}/sales").body == `{"shares":0,"spent":0.00,"sales":[]}`
  })
}

test "whoever is told to wait for a buyback's results gets them in the end" with scenarios {
  (phase, asked) = (each(buybacks.Phase.all), each(5, 50))
  with_server(() => {
    finance = log_in("finance")
    (ann, bo) = (hire_with_shares(finance, "ann", 100), hire(finance, "bo"))
    buyback =
      open_buyback(finance, Terms { budget: 20, max_price: 50, closes_at: "{Clock.now() + 1m}" })
    _ = offer(ann, buyback, [(Money(asked), 100)])
    match phase {
      :open | :closed => {}
      :closing => scenarios.set_disk_fault(:full)
      :canceled => _ = finance.post("{buyback}/cancel", "")
    }

    if phase is :closing | :closed { wait(2m) }
    expect finance.get(buyback).text_at("status") == phase.name
    reads = [(ann.client, "statement"), (bo.client, "statement"), (finance, "sales")]
    first = reads.map(((client, page)) => client.get("{buyback}/{page}"))

    if phase is :closing { scenarios.set_disk_fault(:ok) }
    wait(1h)
    for at, (client, page) in reads {
      last = client.get("{buyback}/{page}")
      expect not last.contains("not_closed")
      expect first[at].contains("not_closed") == (first[at].body != last.body)
    }
  })
}
