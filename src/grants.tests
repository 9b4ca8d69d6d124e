import ./dates { on }

// Ten shares vest each month, for a year.
fn grant(name: Str, starts_on: Str, sold: Int = 0) -> Grant {
  Grant { name, schedule: Schedule { shares: 120, starts_on: on(starts_on), months: 12 }, sold }
}

test "a sale uses up the vested shares of one grant before the next" {
  var grants: List<Grant> = [
    grant("spent", "2024-01-01", 120),
    grant("old", "2026-06-01", 15),
    grant("new", "2026-10-01"),
    grant("newest", "2026-12-01"),
  ]

  day = on("2027-01-01")
  expect available_on(grants, day) == 55 + 30 + 10
  expect sell(edit grants, 60, day)
    == [Lot { grant: "old", shares: 55 }, Lot { grant: "new", shares: 5 }]
  expect grants.map(each => each.sold) == [120, 70, 5, 0]
  expect available_on(grants, day) == 35
  expect sell(edit grants, 0, day) == []
}

test "nothing is available on a day before the sold shares vested" {
  expect available_on([grant("a", "2026-01-01", 100)], on("2026-03-01")) == 0
}

test "a grant that has been sold from can change, so long as those shares stay vested" {
  (unsold, sold) = (grant("a", "2026-01-01"), grant("a", "2026-01-01", 30))
  (schedule, today) = (sold.schedule, on("2026-04-01"))
  expect unsold.may_follow(Schedule { ..schedule, shares: 1 }, today)
  expect not sold.may_follow(Schedule { ..schedule, months: 48 }, today)
  expect sold.may_follow(Schedule { ..schedule, months: 48 }, on("2027-01-01"))
  expect sold.may_follow(Schedule { ..schedule, stops_on: on("2026-04-01") }, today)
  expect not sold.may_follow(Schedule { ..schedule, stops_on: on("2026-03-31") }, today)
}
