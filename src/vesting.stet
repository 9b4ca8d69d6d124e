// How many of a grant's shares have been earned by a given day.
import json { Json }
import time { Date }
import ./amounts { PositiveShares, Shares }

pub type Months = Int where 0 <= it <= 1_200
pub type Interval = Int where 1 <= it <= 1_200

// The shares vest evenly over `months`, in a step every `every_months`. Nothing vests before the
// cliff, or after `stops_on`.
pub data Schedule {
  shares: PositiveShares,
  starts_on: Date,
  months: Months,
  cliff_months: Months = 0,
  every_months: Interval = 1,
  stops_on: Date? = none,
} where cliff_months <= months, "the cliff can't be longer than the schedule"

pub Schedule is Json

// Counts whole months, and is negative before `start`. Unlike `Date.months_until`, this ends a
// month that began on January 31 on the last day of February.
fn months_between(start: Date, day: Date) -> Int {
  claim (result >= 0) == (start <= day)
  claim if start.plus_months(result) is some(reached) { reached <= day }
  claim if start.plus_months(result + 1) is some(next) { day < next }

  months = (day.year - start.year) * 12 + (day.month - start.month)
  anniversary = start.plus_months(months) else panic("it's in the same month as `day`")
  if anniversary.day <= day.day { months } else { months - 1 }
}

fn Schedule.vested_after(self, months_served: Int) -> Shares {
  claim result <= @shares
  claim if months_served < @cliff_months { result == 0 }
  claim (result == @shares) == (months_served >= @months)
  claim if @cliff_months <= months_served < @months {
    result == @shares * (months_served - months_served % @every_months) / @months
  }

  // Vesting is never ahead of the time that's been served.
  claim if months_served >= 0 { result * @months <= @shares * months_served }

  if months_served < @cliff_months { return 0 }
  if months_served >= @months { return @shares }
  @shares * (months_served / @every_months * @every_months) / @months
}

// Whether the grant has reached this monthly anniversary by `day`, with vesting not yet stopped.
spec fn Schedule.has_served(self, months: Int, day: Date) -> Bool {
  require 0 <= months <= 1_200

  @starts_on.plus_months(months) is some(anniversary)
    and anniversary <= day
    and anniversary <= (@stops_on else day)
}

// The shares that have vested by `day`, including those that vest on it.
pub fn Schedule.vested_on(self, day: Date) -> Shares {
  claim result <= @final_shares()
  claim if day < @starts_on { result == 0 }
  claim if not @has_served(@cliff_months, day) { result == 0 }
  claim (result == @shares) == @has_served(@months, day)

  // From the cliff to the end, it's the part of the grant that whole steps have earned.
  claim every served in @cliff_months..@months {
    if @has_served(served, day) and not @has_served(served + 1, day) {
      result == @shares * (served - served % @every_months) / @months
    }
  }

  // Nobody has shares for a month that they haven't served.
  claim every served in 0..@months {
    if not @has_served(served + 1, day) { result * @months <= @shares * served }
  }

  min(@vested_after(months_between(@starts_on, day)), @final_shares())
}

// The shares that will have vested in the end.
pub fn Schedule.final_shares(self) -> Shares {
  claim result <= @shares

  last_day = @stops_on else return @shares
  @vested_after(months_between(@starts_on, last_day))
}

// So shares that were sold as vested are still vested on every later day.
pub proof fn vesting_never_goes_back(schedule: Schedule, earlier: Date, later: Date) {
  require earlier <= later
  claim schedule.vested_on(earlier) <= schedule.vested_on(later)
}

// The day to count vesting by, for someone whose last day may come before `day`.
pub fn served_until(day: Date, left_on: Date?) -> Date {
  claim result <= day and result <= (left_on else day)
  claim result == day or some(result) == left_on

  if left_on is some(last_day) and last_day < day { last_day } else { day }
}

// Counting by that day is the same as stopping at the earlier of `left_on` and `stops_on`.
pub proof fn leaving_stops_vesting(schedule: Schedule, left_on: Date, day: Date) {
  spec stop = if schedule.stops_on is some(own) and own < left_on { own } else { left_on }
  claim schedule.vested_on(served_until(day, left_on))
    == Schedule { ..schedule, stops_on: stop }.vested_on(day)

  schedule.earns_no_less(left_on, day)
  schedule.earns_no_less(day, left_on)
  if schedule.stops_on is some(own) {
    schedule.earns_no_less(left_on, own)
    schedule.earns_no_less(own, left_on)
  }
}

proof fn Schedule.earns_no_less(self, earlier: Date, later: Date) {
  claim if earlier <= later {
    @vested_after(months_between(@starts_on, earlier))
      <= @vested_after(months_between(@starts_on, later))
  }

  prove if earlier <= later {
    months_between(@starts_on, earlier) <= months_between(@starts_on, later)
  }
}

// A share that's vested stays so if `stops_on` changes, unless the grant stops before it.
pub proof fn stopping_only_caps(schedule: Schedule, stopped: Schedule, day: Date) {
  claim if stopped == Schedule { ..schedule, stops_on: stopped.stops_on } {
    stopped.vested_on(day) >= min(schedule.vested_on(day), stopped.final_shares())
  }
}
