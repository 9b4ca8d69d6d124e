// Recording grants, and correcting them after a sale.
import server/scenarios { day, start, wait }
import ./helpers {
  depart, has_allowance, hire, is_conflict, log_in, noon_on, offer, on_the_morning_of, open_buyback,
  save_grant, shares_sold, Terms, with_server,
}

test "finance records, corrects and deletes grants, and the employee sees them vest"
    with scenarios {
  with_server(() => {
    finance = log_in("finance")
    ann = hire(finance, "ann")
    path = "/employees/{ann.id}/grants/hire"
    schedule = `{"shares":4800,"starts_on":"2026-03-02","months":48,"cliff_months":12}`
    expect ann.client.put(path, schedule).status() == 403
    too_short = save_grant(finance, ann, "hire", 4_800, "2026-03-02", months: 6, cliff_months: 12)
    expect too_short.status() == 400
    expect finance.put("/employees/nobody/grants/hire", schedule).status() == 404
    mistyped = save_grant(finance, ann, "hire", 480, "2026-03-02", months: 48, cliff_months: 12)
    expect mistyped.status() == 200
    expect finance.put(path, schedule).int_at("grants.0.vested") == 0
    wait(day)
    expect ann.client.get("/me").int_at("grants.0.vested") == 1_200

    expect save_grant(finance, ann, "older", 5, "2020-01-01").text_at("grants.0.name") == "older"
    expect finance.delete(path).status() == 204 and finance.delete(path).status() == 404
    expect finance.get("/employees/{ann.id}").int_at("grants.size") == 1
  })
}

test "an employee has at most 50 grants, which can still be corrected" with scenarios {
  with_server(() => {
    finance = log_in("finance")
    ann = hire(finance, "ann")
    for i in 0..50 {
      expect save_grant(finance, ann, "g{i}", 1, "2020-01-01").status() == 200
    }

    refusal = save_grant(finance, ann, "g50", 1, "2020-01-01")
    expect is_conflict(refusal, "too_many_grants")
    expect refusal.text_at("message") == "An employee can have at most 50 grants."
    expect save_grant(finance, ann, "g49", 2, "2020-01-01").status() == 200
  })
}

test "a grant's name has at most 64 bytes" with scenarios {
  with_server(() => {
    finance = log_in("finance")
    di = hire(finance, "di")
    for (longest, too_long) in [
      ("a".repeat(64), "a".repeat(65)),
      ("%C3%A9".repeat(32), "%C3%A9".repeat(33)),
    ] {
      expect save_grant(finance, di, longest, 10, "2020-01-01").status() == 200
      refusal = save_grant(finance, di, too_long, 10, "2020-01-01")
      expect refusal.status() == 404 and refusal.text_at("field") == "name"
    }
  })
}

test "grants that start on the same day are sold in the byte order of their names" with scenarios {
  with_server(() => {
    finance = log_in("finance")
    (di, buyback) = (hire(finance, "di"), open_buyback(finance))
    for name in ["b", "a9", "a10", "B"] { _ = save_grant(finance, di, name, 10, "2020-01-01") }
    _ = offer(di, buyback, [(2, 25)])
    wait(day)
    expect di.client.get("{buyback}/statement").json_at("lots")
      == `[{"grant":"B","shares":10,"proceeds":20.00},`
        + `{"grant":"a10","shares":10,"proceeds":20.00},`
        + `{"grant":"a9","shares":5,"proceeds":10.00}]`
    expect finance.delete("/employees/{di.id}/grants/b").status() == 204
    expect is_conflict(finance.delete("/employees/{di.id}/grants/a9"), "already_sold")
  })
}

test "a mistyped grant can be corrected after a sale, and the next sale uses the correction"
    with scenarios {
  with_server(() => {
    finance = log_in("finance")
    (di, first) = (hire(finance, "di"), open_buyback(finance))
    _ = save_grant(finance, di, "hire", 48_000, "2015-01-01", months: 12)
    _ = offer(di, first, [(10, 100)])
    wait(day)
    (statement, sales) = (di.client.get("{first}/statement"), finance.get("{first}/sales"))

    refusal = save_grant(finance, di, "hire", 99, "2015-01-01", months: 12)
    expect is_conflict(refusal, "already_sold")
    for shares in [100, 4_800] {
      expect save_grant(finance, di, "hire", shares, "2015-01-01", months: 12).status() == 200
    }

    expect refusal.text_at("message")
      == "Only 99 of the 100 sold from this grant would have vested by today, or by an earlier left_on."
    start([])
    expect di.client.get("/me").int_at("grants.0.vested") == 4_800 and shares_sold(di) == 100
    expect is_conflict(finance.delete("/employees/{di.id}/grants/hire"), "already_sold")

    second = open_buyback(finance, Terms { closes_at: "2027-03-03T09:00:00Z" })
    expect has_allowance(di, second, 4_700, "vesting")
    expect offer(di, second, [(1, 4_700)]).status() == 200
    expect save_grant(finance, di, "bonus", 500, "2016-01-01", months: 12).status() == 200
    expect save_grant(finance, di, "hire", 1_100, "2017-01-01", months: 12).status() == 200
    wait(day)
    expect di.client.get("{second}/statement").json_at("lots")
      == `[{"grant":"bonus","shares":500,"proceeds":500.00},`
        + `{"grant":"hire","shares":1000,"proceeds":1000.00}]`
    expect di.client.get("{first}/statement").body == statement.body
    expect finance.get("{first}/sales").body == sales.body
  })
}

test "a corrected grant has to have vested what was sold, by today and by its holder's last day"
    with scenarios {
  on_the_morning_of("2030-01-31", finance => {
    di = hire(finance, "di")
    buyback = open_buyback(finance, Terms { budget: 2_000, closes_at: noon_on("2030-01-31") })
    _ = save_grant(finance, di, "hire", 48_000, "2028-01-15", months: 48)
    _ = offer(di, buyback, [(1, 2_000)])
    wait(1h)
    record = di.client.get("/me")
    for refusal in [
      save_grant(finance, di, "hire", 3_999, "2028-01-15", months: 48),
      save_grant(finance, di, "hire", 4_800, "2028-06-15", months: 48),
      save_grant(finance, di, "hire", 4_800, "2028-01-15", months: 48, cliff_months: 25),
      save_grant(finance, di, "hire", 48_000, "2028-01-15", months: 48, stops_on: "2028-03-14"),
    ] {
      expect is_conflict(refusal, "already_sold")
    }

    expect di.client.get("/me").body == record.body
    for (shares, starts_on, vested) in [
      (4_800, "2028-01-15", 2_400),
      (4_000, "2028-01-15", 2_000),
      (4_800, "2028-05-15", 2_000),
      (48_000, "2028-01-15", 24_000),
    ] {
      saved = save_grant(finance, di, "hire", shares, starts_on, months: 48)
      expect saved.int_at("grants.0.vested") == vested
    }

    expect depart(finance, di, "2029-07-15").status() == 200
    too_few = save_grant(finance, di, "hire", 4_800, "2028-01-15", months: 48)
    expect is_conflict(too_few, "already_sold")
    expect save_grant(finance, di, "hire", 9_600, "2028-01-15", months: 48).status() == 200
  })
}

test "a correction goes by the company's day, and a change to stops_on alone by no day"
    with scenarios {
  on_the_morning_of("2030-01-31", finance => {
    // She sells shares that vest on February 1, while it's January 31 in UTC.
    closes_at = "2030-02-01T02:00:00+14:00"
    (di, buyback) = (hire(finance, "di"), open_buyback(finance, Terms { closes_at }))
    _ = save_grant(finance, di, "hire", 100, "2030-02-01")
    _ = offer(di, buyback, [(1, 100)])
    wait(1h)
    expect shares_sold(di) == 100
    for stops_on in [some("2030-02-01"), none] {
      expect save_grant(finance, di, "hire", 100, "2030-02-01", stops_on: stops_on).status() == 200
    }

    expect is_conflict(save_grant(finance, di, "hire", 200, "2030-02-01"), "already_sold")
    start(["TIME_ZONE=Pacific/Kiritimati"])
    expect save_grant(finance, di, "hire", 200, "2030-02-01").status() == 200
  })
}
