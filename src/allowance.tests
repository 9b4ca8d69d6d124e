import random
import ./allowance_model
import ./dates { on }
import ./vesting { Schedule }

// One share vests on each monthly anniversary, for 100 months.
fn monthly(starts_on: Str, sold: Int = 0) -> Grant {
  Grant {
    name: "g",
    schedule: Schedule { shares: 100, starts_on: on(starts_on), months: 100 },
    sold,
  }
}

test "a tie goes to the limit that's listed first, even if a later one is below 0" {
  limits = Limits { max_shares: 10, max_percent: 100, hold_months: 0, leavers_may_sell: false }
  (day, ten) = (on("2030-11-01"), [monthly("2030-01-01")])
  expect limits.allowance(ten, none, none, day)
    is Allowance { shares: 10, limited_by: :vesting, .. }
  expect limits.allowance([], on("2020-01-01"), 0, day).limited_by == :vesting
  expect limits.allowance(ten, on("2030-10-31"), 0, day).limited_by == :left
  expect Limits { max_shares: 5, max_percent: 50 }.allowance(ten, none, none, day).limited_by
    == :max_shares
  expect Limits { max_percent: 1, hold_months: 3 }.allowance(
    [monthly("2030-01-01", 8)],
    none,
    none,
    day,
  ) is Allowance { shares: 0, limited_by: :hold, .. }
}

test "a hold ends on the last day of a month that's too short" {
  limits = Limits { hold_months: 6 }
  expect limits.sells_by(none, on("2030-08-31")) == on("2030-02-28")
  expect limits.sells_by(none, on("2032-08-31")) == on("2032-02-29")
  expect limits.sells_by(none, on("2030-02-28")) == on("2029-08-28")
}

test "a leaver's hold is counted back from the closing day, and not from their last" {
  expect Limits { hold_months: 6 }.allowance(
    [monthly("2030-01-01")],
    on("2030-11-01"),
    none,
    on("2031-03-01"),
  ) is Allowance { shares: 8, limited_by: :hold, vested_unsold: 10, .. }
}

test "the first and last dates and the largest grants have allowances too" {
  schedule = Schedule { shares: 1_000_000_000, starts_on: on("0000-01-01"), months: 0 }
  held = List.filled(50, Grant { name: "g", schedule })
  limits = Limits { max_percent: 99, hold_months: 120 }
  expect limits.allowance(held, on("9999-12-31"), none, on("9999-12-31")).shares == 49_500_000_000
  expect limits.allowance(held, none, none, on("0009-12-31")).shares == 0
}

test "allowances agree with the slow model" (seed: u64) {
  var rng = random.new(seed)
  for _ in 0..20 {
    var held = List<Grant>()
    for _ in 0..rng.below(4) {
      schedule = allowance_model.draw_schedule(edit rng)
      sold = rng.below(2) * rng.below(schedule.final_shares() + 1)
      held.push(Grant { name: "g", schedule, sold })
    }

    (limits, day) = (allowance_model.draw_limits(edit rng), allowance_model.draw_date(edit rng))
    left_on: Date? = [none, some(day), some(allowance_model.draw_date(edit rng))][rng.below(3)]
    personal_limit: Shares? = if rng.below(3) == 0 { rng.below(20) } else { none }
    found = limits.allowance(held, left_on, personal_limit, day)
    expect (found.shares, "{found.limited_by.name}") == allowance_model.allowance(
      allowance_model.Person { grants: held, left_on, personal_limit },
      limits,
      day,
    )
  }
}
