// What an employee's last day does to their grants.
import server/scenarios { wait }
import ./helpers {
  depart, has_allowance, hire, hire_with_monthly_grant, is_conflict, log_in, noon_on, offer,
  on_the_morning_of, open_buyback, Person, save_grant, Terms, with_server,
}

fn vested_by_2031(person: Person) -> List<Int> {
  record = person.client.get("/me?as_of=2031-01-01")
  List.filled_by(record.int_at("grants.size"), at => record.int_at("grants.{at}.vested"))
}

test "a departure stops each grant, and can't unvest what was sold" with scenarios {
  on_the_morning_of("2030-01-31", finance => {
    di = hire_with_monthly_grant(finance, "di")
    (path, record) = ("/employees/{di.id}", "/employees/{di.id}?as_of=2031-01-01")
    saved =
      save_grant(finance, di, "bonus", 1_200, "2029-01-15", months: 12, stops_on: "2029-04-15")
    expect depart(finance, di, "2029-07-15").body == finance.get(path).body
    expect finance.get(record).text_at("left_on") == "2029-07-15"
    expect vested_by_2031(di) == [1_800, 300]
    for schedule in ["grants.0.schedule", "grants.1.schedule"] {
      expect finance.get(record).json_at(schedule) == saved.json_at(schedule)
    }

    buyback = open_buyback(finance, Terms { budget: 100_000, closes_at: noon_on("2030-01-31") })
    expect has_allowance(di, buyback, 2_100, "vesting")
    expect is_conflict(offer(di, buyback, [(10, 2_101)]), "not_enough_shares")
    expect offer(di, buyback, [(10, 1_800)]).status() == 200
    wait(1h)
    expect di.client.get("{buyback}/statement").json_at("lots")
      == `[{"grant":"hire","shares":1800,"proceeds":18000.00}]`

    after_sale = finance.get(record).body
    expect is_conflict(depart(finance, di, "2029-07-14"), "already_sold")
    expect finance.get(record).body == after_sale
    expect finance.delete("{path}/departure").status() == 204
    expect vested_by_2031(di) == [3_500, 300] and not finance.get(record).contains("left_on")
    expect finance.delete("{path}/departure").status() == 404
  })
}

test "a departure stops grants that are added later, and shares that were already offered"
    with scenarios {
  on_the_morning_of("2030-01-31", finance => {
    ann = hire_with_monthly_grant(finance, "ann")
    buyback = open_buyback(finance, Terms { budget: 100_000, closes_at: noon_on("2030-01-31") })
    expect offer(ann, buyback, [(10, 2_400)]).status() == 200
    expect depart(finance, ann, "2030-06-15").int_at("grants.0.vested") == 2_400
    expect vested_by_2031(ann) == [2_900]

    _ = depart(finance, ann, "2029-01-14")
    _ = save_grant(finance, ann, "last-day", 7, "2029-01-14")
    _ = save_grant(finance, ann, "too-late", 9, "2029-01-15")
    expect vested_by_2031(ann) == [1_100, 7, 0]
    wait(1h)
    statement = ann.client.get("{buyback}/statement")
    expect statement.int_at("shares") == 1_107 and statement.int_at("lots.1.shares") == 7
  })
}

test "only finance records a departure, on a real date and for a real employee" with scenarios {
  with_server(() => {
    finance = log_in("finance")
    ann = hire(finance, "ann")
    (path, record) = ("/employees/{ann.id}/departure", depart(finance, ann, "2029-07-15"))
    for refusal in [depart(finance, ann, "2029-02-30"), finance.put(path, "\{}")] {
      expect refusal.status() == 400 and refusal.text_at("field") == "left_on"
    }

    expect depart(ann.client, ann, "2030-01-01").status() == 403
    expect ann.client.delete(path).status() == 403
    expect depart(finance, Person { ..ann, id: "nobody" }, "2030-01-01").status() == 404
    expect finance.delete("/employees/nobody/departure").status() == 404
    expect ann.client.get("/me").body == record.body
  })
}
