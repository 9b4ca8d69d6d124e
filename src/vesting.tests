import ./dates { on }

fn four_years() -> Schedule {
  Schedule { shares: 4_800, starts_on: on("2025-03-15"), months: 48, cliff_months: 12 }
}

test "a year vests at the cliff, and then a month at a time" {
  expect four_years().vested_on(on("2024-01-01")) == 0
  expect four_years().vested_on(on("2026-03-14")) == 0
  expect four_years().vested_on(on("2026-03-15")) == 1_200
  expect four_years().vested_on(on("2026-04-14")) == 1_200
  expect four_years().vested_on(on("2026-04-15")) == 1_300
  expect four_years().vested_on(on("2029-03-14")) == 4_700
  expect four_years().vested_on(on("2029-03-15")) == 4_800
  expect four_years().vested_on(on("9999-12-31")) == 4_800
}

test "a month that starts on the 31st ends on the last day of a shorter one" {
  schedule = Schedule { shares: 12, starts_on: on("2028-01-31"), months: 12 }
  expect schedule.vested_on(on("2028-02-28")) == 0
  expect schedule.vested_on(on("2028-02-29")) == 1
  expect schedule.vested_on(on("2028-03-30")) == 1
  expect schedule.vested_on(on("2028-03-31")) == 2
}

test "fractions round down, and the last step vests what's left" {
  schedule = Schedule { shares: 101, starts_on: on("2027-01-01"), months: 10, every_months: 3 }
  expect schedule.vested_on(on("2027-03-31")) == 0
  expect schedule.vested_on(on("2027-04-01")) == 30
  expect schedule.vested_on(on("2027-10-31")) == 90
  expect schedule.vested_on(on("2027-11-01")) == 101
}

test "a schedule of no months vests on its first day" {
  schedule = Schedule { shares: 5, starts_on: on("2027-01-02"), months: 0 }
  expect schedule.vested_on(on("2027-01-01")) == 0 and schedule.vested_on(on("2027-01-02")) == 5
}

test "nothing more vests after stops_on" {
  stopped = Schedule { ..four_years(), stops_on: on("2026-04-15") }
  expect stopped.vested_on(on("2026-04-14")) == 1_200
    and stopped.vested_on(on("2040-01-01")) == 1_300
  expect Schedule { ..four_years(), stops_on: on("2026-03-14") }.vested_on(on("2040-01-01")) == 0
}

// Walks through the calendar a month at a time, as someone with the grant letter would.
fn vested_by_calendar(schedule: Schedule, day: Date) -> Int {
  var earned = 0, vested = 0
  for month in 0..=schedule.months {
    date = schedule.starts_on.plus_months(month) else break
    if date > day or (schedule.stops_on is some(last_day) and date > last_day) { break }
    if month == schedule.months { return schedule.shares }
    if month % schedule.every_months == 0 { earned = schedule.shares * month / schedule.months }
    if month >= schedule.cliff_months { vested = earned }
  }

  vested
}

type Days = Int where -40 <= it <= 2_000

test "vesting agrees with the calendar" (drawn: Schedule, days: Days, days_to_stop: Days?) {
  day = drawn.starts_on.plus_days(days) else drawn.starts_on
  var schedule = drawn
  if days_to_stop is some(count) { schedule.stops_on = drawn.starts_on.plus_days(count) }
  expect schedule.vested_on(day) == vested_by_calendar(schedule, day)
}
