// A slow version of allowances, written from the words of NOTES.md, and inputs to try it on. Of the
// real code, it calls only `Schedule.vested_on`, which has a model of its own.
import random
import time { Date }
import ./allowance { Limits }
import ./grants { Grant }
import ./vesting { Schedule }

pub data Person { grants: List<Grant> = [], left_on: Date? = none, personal_limit: Int? = none }

pub fn Person.vested(self, grant: Grant, day: Date) -> Int {
  stops = [grant.schedule.stops_on, @left_on].filter_map(stop => stop)
  Schedule { ..grant.schedule, stops_on: stops.min_by(stop => stop) }.vested_on(day)
}

fn months_before(day: Date, months: Int) -> Date {
  var year = Int(day.year), month = Int(day.month), day_of_month = Int(day.day)
  for _ in 0..months {
    (year, month) = if month == 1 { (year - 1, 12) } else { (year, month - 1) }
  }

  loop {
    if Date.of(year, month, day_of_month) is some(date) { return date }
    day_of_month -= 1
  }
}

// Numbers the grant's shares as they vest. Earlier sales took the lowest numbers.
pub fn Person.unsold(self, grant: Grant, closing_day: Date, hold_months: Int) -> Int {
  old_enough = @vested(grant, months_before(closing_day, hold_months))
  List.filled_by(old_enough, number => number).count(number => number >= grant.sold)
}

// Whether finance may give the grant this schedule today.
pub fn Person.may_correct(self, grant: Grant, schedule: Schedule, today: Date) -> Bool {
  corrected = Grant { name: grant.name, schedule }
  if Schedule { ..schedule, stops_on: none } == Schedule { ..grant.schedule, stops_on: none } {
    in_the_end = Date.of(9999, 12, 31) else panic("that's a date")
    return schedule.vested_on(in_the_end) >= grant.sold
  }

  @vested(corrected, today) >= grant.sold
}

// Returns the shares, and the name of the tightest limit.
pub fn allowance(person: Person, limits: Limits, day: Date) -> (Int, Text) {
  var listed: List<(Int, Text)> = [
    (person.grants.sum(grant => person.unsold(grant, day, 0)), "vesting"),
  ]
  if not (limits.leavers_may_sell else true) and person.left_on is some(last) and last < day {
    listed.push((0, "left"))
  }

  if limits.hold_months is some(months) {
    listed.push((person.grants.sum(grant => person.unsold(grant, day, months)), "hold"))
  }

  if person.personal_limit is some(most) {
    listed.push((most, "personal"))
  } else {
    if limits.max_shares is some(most) { listed.push((most, "max_shares")) }
    if limits.max_percent is some(percent) {
      vested = person.grants.sum(grant => person.vested(grant, day))
      sold = person.grants.sum(grant => grant.sold)
      var more = 0
      while (sold + more + 1) * 100 <= vested * percent { more += 1 }
      listed.push((more, "max_percent"))
    }
  }

  listed.sorted_by(limit => limit.0)[0]
}

// The dates are close together, and near the ends of months, so that they often tie.
pub fn draw_date(edit rng: random.Rng) -> Date {
  first = Date.of(2029 + rng.below(2), 1 + rng.below(12), 1) else panic("that's a date")
  first.plus_days(-rng.below(4)) else panic("that's a date")
}

pub fn draw_schedule(edit rng: random.Rng) -> Schedule {
  months = rng.below(13)
  Schedule {
    shares: 1 + rng.below(40),
    starts_on: months_before(draw_date(edit rng), rng.below(13)),
    months,
    cliff_months: rng.below(2) * rng.below(months + 1),
    every_months: 1 + rng.below(2),
    stops_on: if rng.below(4) == 0 { draw_date(edit rng) } else { none },
  }
}

pub fn draw_limits(edit rng: random.Rng) -> Limits {
  var limits = Limits {}
  if rng.below(2) == 0 { limits.max_shares = 1 + rng.below(30) }
  if rng.below(2) == 0 { limits.max_percent = 1 + rng.below(100) }
  if rng.below(2) == 0 { limits.hold_months = rng.below(13) }
  if rng.below(2) == 0 { limits.leavers_may_sell = rng.below(2) == 0 }
  limits
}
