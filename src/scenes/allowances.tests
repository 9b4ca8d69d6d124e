// A buyback's limits, personal limits, and the allowances that come of them.
import server/scenarios { day, start, wait }
import ./helpers {
  depart, has_allowance, hire, hire_with_monthly_grant, hire_with_shares, invite, is_conflict,
  log_in, noon_on, offer, on_the_morning_of, open_buyback, outcomes_of, Person, save_grant,
  set_limit, shares_sold, Terms, try_open_buyback, with_server,
}

test "a buyback shows just the limits that it was opened with" with scenarios {
  with_server(() => {
    finance = log_in("finance")
    ann = hire(finance, "ann").client
    for (terms, shown) in [
      (
        Terms { max_shares: 1, max_percent: 1, hold_months: 0, leavers_may_sell: true },
        `"max_shares":1,"max_percent":1,"hold_months":0,"leavers_may_sell":true}`,
      ),
      (
        Terms {
          max_shares: 1_000_000_000,
          max_percent: 100,
          hold_months: 120,
          leavers_may_sell: false,
        },
        `"max_shares":1000000000,"max_percent":100,"hold_months":120,"leavers_may_sell":false}`,
      ),
      (Terms { hold_months: 6 }, `"hold_months":6}`),
    ] {
      buyback = open_buyback(finance, terms)
      expect ann.get(buyback).body.ends_with(`"vested_by":"2027-03-02",` + shown)
      _ = finance.post("{buyback}/cancel", "")
    }

    expect try_open_buyback(finance, raw: [("max_shares", "null")]).body
      .ends_with(`"vested_by":"2027-03-02"}`)
  })
}

test "a bad limit is refused by name, and opens nothing" with scenarios {
  with_server(() => {
    finance = log_in("finance")
    for (field, value) in [
      ("max_percent", "0"),
      ("max_percent", "101"),
      ("max_percent", "12.5"),
      ("max_shares", "0"),
      ("max_shares", "1000000001"),
      ("hold_months", "-1"),
      ("hold_months", "121"),
      ("leavers_may_sell", `"no"`),
      ("max_share", "5"),
    ] {
      refusal = try_open_buyback(finance, raw: [(field, value)])
      expect refusal.status() == 400 and refusal.text_at("field") == field
    }

    long_ago = Terms { closes_at: noon_on("0001-01-31"), hold_months: 120 }
    expect try_open_buyback(finance, long_ago).status() == 400

    expect finance.get("/buybacks").int_at("buybacks.size") == 0
  })
}

test "employees read their own allowance and finance the list, while the buyback is open"
    with scenarios {
  on_the_morning_of("2030-01-31", finance => {
    ann = hire(finance, "ann").client
    buyback = open_buyback(finance, Terms { closes_at: noon_on("2030-01-31"), max_shares: 5 })
    refusal = finance.get("{buyback}/allowance")
    expect refusal.status() == 403 and refusal.text_at("error") == "not_an_employee"
    expect ann.get("{buyback}/allowances").status() == 403
    expect ann.get("/buybacks/none/allowance").status() == 404
    expect finance.get("/buybacks/none/allowances").status() == 404
    _ = invite(finance, "bo")
    expect finance.get("{buyback}/allowances").text_at("allowances.1.name") == "bo"

    wait(1h)
    expect is_conflict(ann.get("{buyback}/allowance"), "not_open")
    expect is_conflict(finance.get("{buyback}/allowances"), "not_open")
  })
}

test "max_percent rounds down once, and counts earlier buybacks" with scenarios {
  on_the_morning_of("2030-01-31", finance => {
    (ann, bo) = (hire_with_monthly_grant(finance, "ann"), hire_with_shares(finance, "bo", 7))
    _ = save_grant(finance, bo, "second", 7, "2020-01-01")
    first = open_buyback(finance, Terms {
      budget: 100_000,
      closes_at: noon_on("2030-01-31"),
      max_percent: 25,
    })

    expect has_allowance(ann, first, 600, "max_percent")
      and has_allowance(bo, first, 3, "max_percent")
    expect is_conflict(offer(ann, first, [(10, 2_401)]), "not_enough_shares")
    expect is_conflict(offer(ann, first, [(10, 601)]), "over_limit")
    expect is_conflict(offer(bo, first, [(10, 2), (11, 2)]), "over_limit")
    expect offer(ann, first, [(10, 600)]).status() == 200
    wait(1h)
    expect shares_sold(ann) == 600

    second = open_buyback(finance, Terms { closes_at: noon_on("2030-07-31"), max_percent: 25 })

    expect has_allowance(ann, second, 150, "max_percent")
    expect offer(ann, second, [(10, 151)]).text_at("message")
      == "You may sell at most 150 shares in this buyback."
    _ = finance.post("{second}/cancel", "")
    third = open_buyback(finance, Terms { closes_at: noon_on("2030-07-31"), max_percent: 10 })

    expect has_allowance(ann, third, 0, "max_percent")
    expect is_conflict(offer(ann, third, [(10, 1)]), "over_limit")
  })
}

test "max_percent follows a grant that's corrected after a sale" with scenarios {
  with_server(() => {
    finance = log_in("finance")
    (di, first) = (hire_with_shares(finance, "di", 48_000), open_buyback(finance))
    _ = offer(di, first, [(10, 100)])
    wait(day)
    second = open_buyback(finance, Terms { closes_at: noon_on("2027-03-03"), max_percent: 25 })
    expect shares_sold(di) == 100 and has_allowance(di, second, 11_900, "max_percent")
    for (granted, shares, limited_by) in [
      (4_800, 1_100, "max_percent"),
      (404, 1, "max_percent"),
      (403, 0, "max_percent"),
      (100, 0, "vesting"),
    ] {
      expect save_grant(finance, di, "di-grant", granted, "2020-01-01").status() == 200
      expect has_allowance(di, second, shares, limited_by)
    }
  })
}

test "under a hold, the oldest grant gives only the shares that were held long enough"
    with scenarios {
  on_the_morning_of("2030-08-31", finance => {
    cy = hire_with_monthly_grant(finance, "cy")
    saved = save_grant(finance, cy, "bonus", 1_200, "2029-03-01", months: 12)
    expect saved.int_at("grants.0.vested") + saved.int_at("grants.1.vested") == 4_300
    first = open_buyback(finance, Terms {
      budget: 100_000,
      closes_at: noon_on("2030-08-31"),
      hold_months: 6,
    })

    expect has_allowance(cy, first, 3_600, "hold")
    expect is_conflict(offer(cy, first, [(10, 3_601)]), "over_limit")
    expect offer(cy, first, [(10, 3_000)]).status() == 200
    wait(1h)
    expect cy.client.get("{first}/statement").json_at("lots")
      == `[{"grant":"hire","shares":2500,"proceeds":25000.00},`
        + `{"grant":"bonus","shares":500,"proceeds":5000.00}]`

    for (months, shares) in [(6, 700), (12, 100)] {
      next = open_buyback(finance, Terms { closes_at: noon_on("2030-09-01"), hold_months: months })

      expect has_allowance(cy, next, shares, "hold")
      _ = finance.post("{next}/cancel", "")
    }
  })
}

test "limits spread a buyback over the staff, and finance's list doesn't show who offers"
    with scenarios {
  on_the_morning_of("2030-01-31", finance => {
    founder = hire_with_shares(finance, "founder", 400_000)
    staff = List.filled_by(20, at => hire_with_shares(finance, "staff{at}", 2_000))
    lee = hire_with_shares(finance, "lee", 60_000)
    _ = depart(finance, lee, "2029-12-31")
    buyback = open_buyback(finance, Terms {
      budget: 100_000,
      closes_at: noon_on("2030-01-31"),
      max_shares: 5_000,
      leavers_may_sell: false,
    })

    (path, first_page) = ("{buyback}/allowances", finance.get("{buyback}/allowances?limit=20"))
    (whole, last_page) =
      (finance.get(path), finance.get("{path}?from={first_page.text_at("next")}"))
    for (page, size) in [(whole, 22), (first_page, 20), (last_page, 2)] {
      expect page.int_at("allowances.size") == size and page.int_at("shares") == 45_000
    }

    expect whole.json_at("allowances.0")
      == `{"employee":"`
        + founder.id
        + `","name":"founder","shares":5000,"limited_by":"max_shares"}`
    expect last_page.json_at("allowances.1")
      == `{"employee":"` + lee.id + `","name":"lee","shares":0,"limited_by":"left"}`
    expect is_conflict(offer(lee, buyback, [(10, 1)]), "over_limit")
    expect offer(founder, buyback, [(10, 5_000)]).status() == 200
    for person in reverse staff {
      expect has_allowance(person, buyback, 2_000, "vesting")
      expect offer(person, buyback, [(10, 2_000)]).status() == 200
    }

    expect finance.get(path).body == whole.body
    wait(1h)
    expect shares_sold(founder) == 1_111
    for at, person in staff {
      expect shares_sold(person) == if at >= 11 { 445 } else { 444 }
    }
  })
}

test "a personal limit replaces max_shares and max_percent, in just that buyback" with scenarios {
  on_the_morning_of("2030-01-31", finance => {
    (ann, bo) = (hire_with_monthly_grant(finance, "ann"), hire_with_monthly_grant(finance, "bo"))
    terms = Terms {
      closes_at: noon_on("2030-01-31"),
      max_percent: 10,
      max_shares: 50,
      hold_months: 6,
    }

    buyback = open_buyback(finance, terms)
    (own, limit) = ("{buyback}/allowance", "{buyback}/limits/{ann.id}")
    usual = `{"shares":50,"limited_by":"max_shares"}`
    expect ann.client.get(own).body == usual
    for (most, shares, limited_by) in [
      (2_000, 1_800, "hold"),
      (1_800, 1_800, "hold"),
      (0, 0, "personal"),
      (1_000, 1_000, "personal"),
    ] {
      saved = set_limit(finance, ann, buyback, most)
      start([])
      expect has_allowance(ann, buyback, shares, limited_by)
        and saved.int_at("personal_limit") == most
      expect saved.body == ann.client.get(own).body and bo.client.get(own).body == usual
    }

    listed = finance.get("{buyback}/allowances")
    expect listed.int_at("shares") == 1_050
      and listed.int_at("allowances.0.personal_limit") == 1_000
    expect is_conflict(offer(ann, buyback, [(10, 1_001)]), "over_limit")
    expect offer(ann, buyback, [(10, 1_000)]).status() == 200
    expect finance.delete(limit).status() == 204 and finance.delete(limit).status() == 404
    expect ann.client.get(own).body == usual

    _ = set_limit(finance, ann, buyback, 1_000)
    _ = finance.post("{buyback}/cancel", "")
    for refusal in [
      ann.client.get(own),
      finance.get("{buyback}/allowances"),
      set_limit(finance, ann, buyback, 5),
      finance.delete(limit),
    ] {
      expect is_conflict(refusal, "not_open")
    }

    expect ann.client.get("{open_buyback(finance, terms)}/allowance").body == usual
  })
}

test "only finance sets a personal limit, of up to a billion and for a real employee"
    with scenarios {
  with_server(() => {
    finance = log_in("finance")
    (ann, buyback) = (hire_with_shares(finance, "ann", 100), open_buyback(finance))
    saved = set_limit(finance, ann, buyback, 1_000_000_000)
    for most in [-1, 1_000_000_001] {
      refusal = set_limit(finance, ann, buyback, most)
      expect refusal.status() == 400 and refusal.text_at("field") == "max_shares"
    }

    expect set_limit(ann.client, ann, buyback, 5).status() == 403
    expect ann.client.delete("{buyback}/limits/{ann.id}").status() == 403
    expect set_limit(finance, Person { ..ann, id: "nobody" }, buyback, 5).status() == 404
    expect finance.delete("{buyback}/limits/nobody").status() == 404
    expect set_limit(finance, ann, "/buybacks/none", 5).status() == 404
    expect ann.client.get("{buyback}/allowance").body == saved.body
  })
}

test "allowances that fall leave offers as they were saved, and count at closing" with scenarios {
  on_the_morning_of("2030-01-31", finance => {
    people = ["ann", "bo", "cy", "di"].map(name => hire_with_shares(finance, name, 1_000))
    (ann, bo, cy, di) = (people[0], people[1], people[2], people[3])
    buyback = open_buyback(finance, Terms {
      budget: 100_000,
      closes_at: noon_on("2030-01-31"),
      leavers_may_sell: false,
    })

    saved = [
      offer(ann, buyback, [(8, 300), (12, 700)]),
      offer(bo, buyback, [(9, 1_000)], 600),
      offer(cy, buyback, [(11, 500)]),
      offer(di, buyback, [(10, 200)]),
    ]

    _ = set_limit(finance, ann, buyback, 300)
    _ = set_limit(finance, bo, buyback, 500)
    _ = depart(finance, cy, "2030-01-30")
    _ = depart(finance, di, "2030-01-31")
    for at, person in people {
      expect person.client.get("{buyback}/offer").body == saved[at].body
    }

    wait(1h)
    sales = finance.get("{buyback}/sales")
    expect sales.json_at("price") == "10.00" and sales.json_at("spent") == "5000.00"
    expect people.map(shares_sold) == [300, 0, 0, 200]
    expect outcomes_of(people, buyback) == ["filled", "minimum_not_met", "not_allowed", "filled"]
  })
}
