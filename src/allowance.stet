// The most that one person may sell in a buyback, under the board's limits.
import json { Json }
import time { Date }
import ./amounts { PositiveShares, Shares }
import ./grants { Grant, max_grants }
import ./vesting { served_until }

pub type Percent = Int where 1 <= it <= 100
pub type HoldMonths = Int where 0 <= it <= 120

// Each is none unless the buyback was opened with it. NOTES.md says what they mean.
pub data Limits {
  max_shares: PositiveShares? = none,
  max_percent: Percent? = none,
  hold_months: HoldMonths? = none,
  leavers_may_sell: Bool? = none,
}

pub Limits is Json

pub type Reason = vesting | left | hold | personal | max_shares | max_percent
pub data Allowance { shares: Size, limited_by: Reason }

// A tie goes to the limit that was applied first.
fn Allowance.lower_to(edit self, shares: Size, limited_by: Reason) {
  if shares < @shares { self = Allowance { shares, limited_by } }
}

// It's none if the hold reaches back before the first date, so that no share is old enough.
fn Limits.held_by(self, closing_day: Date) -> Date? {
  months = @hold_months else return closing_day
  closing_day.plus_months(-months)
}

// A sale takes only shares that had vested by this day.
pub fn Limits.sells_by(self, left_on: Date?, closing_day: Date) -> Date {
  served_until(@held_by(closing_day) else closing_day, left_on)
}

pub fn Limits.allowance(
  self,
  held: [Grant],
  left_on: Date?,
  personal_limit: Shares?,
  closing_day: Date,
) -> Allowance {
  require held.size <= max_grants

  served = served_until(closing_day, left_on)
  var allowance = Allowance { shares: grants.available_on(held, served), limited_by: :vesting }
  if @leavers_may_sell == some(false) and served < closing_day { allowance.lower_to(0, :left) }

  if @held_by(closing_day) is some(day) {
    allowance.lower_to(grants.available_on(held, served_until(day, left_on)), :hold)
  } else {
    allowance.lower_to(0, :hold)
  }

  if personal_limit is some(most) {
    allowance.lower_to(most, :personal)
    return allowance
  }

  if @max_shares is some(most) { allowance.lower_to(most, :max_shares) }
  if @max_percent is some(percent) {
    vested = held.sum(grant => grant.schedule.vested_on(served))
    sold = held.sum(grant => grant.sold)
    allowance.lower_to(max(vested * percent / 100 - sold, 0), :max_percent)
  }

  allowance
}
