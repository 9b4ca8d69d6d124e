// The most that one person may sell in a buyback, under the board's limits. The routes are in
// allowance_routes.stet.
import json { Json }
import time { Date }
import ./amounts { PositiveShares, Shares }
import ./grants { Grant, max_grants }
import ./vesting { served_until }

pub type Percent = Int where 1 <= it <= 100
pub type HoldMonths = Int where 0 <= it <= 120

// Each is none unless the buyback was opened with it. NOTES.md says what they mean.
pub data Limits {
  max_shares: PositiveShares? = none,
  max_percent: Percent? = none,
  hold_months: HoldMonths? = none,
  leavers_may_sell: Bool? = none,
}

pub Limits is Json

pub type Reason = vesting | left | hold | personal | max_shares | max_percent

// They may sell `shares` of their `vested_unsold` ones.
pub data Allowance {
  shares: Size,
  limited_by: Reason,
  vested_unsold: Size,
  personal_limit: Shares?,
}

// A tie goes to the limit that was applied first.
fn Allowance.lower_to(edit self, shares: Size, limited_by: Reason) {
  if shares < @shares { (@shares, @limited_by) = (shares, limited_by) }
}

// It's none if the hold reaches back before the first date, so that no share is old enough.
fn Limits.held_by(self, closing_day: Date) -> Date? {
  months = @hold_months else return closing_day
  closing_day.plus_months(-months)
}

// A sale takes only shares that had vested by this day.
pub fn Limits.sells_by(self, left_on: Date?, closing_day: Date) -> Date {
  claim result <= closing_day and result <= (left_on else closing_day)
  claim if closing_day.plus_months(-(@hold_months else 0)) is some(old_enough) {
    result == served_until(old_enough, left_on)
  }

  served_until(@held_by(closing_day) else closing_day, left_on)
}

spec fn unsold(held: [Grant], day: Date) -> Int {
  held.sum(grant => max(grant.schedule.vested_on(day) - grant.sold, 0))
}

// Whether selling this many shares would keep to every one of the board's rules.
spec fn Limits.permit(
  self,
  shares: Int,
  held: [Grant],
  left_on: Date?,
  personal_limit: Shares?,
  closing_day: Date,
) -> Bool {
  served = served_until(closing_day, left_on)
  vested = held.sum(grant => grant.schedule.vested_on(served))
  sold = held.sum(grant => grant.sold)
  has_left = left_on is some(last_day) and last_day < closing_day
  is_held = if @hold_months is some(months) {
    closing_day.plus_months(-months) is some(day)
      and shares <= unsold(held, served_until(day, left_on))
  } else {
    true
  }

  is_within_cap = if personal_limit is some(most) {
    shares <= most
  } else {
    shares <= (@max_shares else shares)
      and if @max_percent is some(percent) { (sold + shares) * 100 <= vested * percent }
  }

  shares <= unsold(held, served)
    and ((@leavers_may_sell else true) or not has_left)
    and is_held
    and is_within_cap
}

pub fn Limits.allowance(
  self,
  held: [Grant],
  left_on: Date?,
  personal_limit: Shares?,
  closing_day: Date,
) -> Allowance {
  require held.size <= max_grants
  claim result.shares <= grants.available_on(held, @sells_by(left_on, closing_day))
  claim result.vested_unsold == unsold(held, served_until(closing_day, left_on))
  claim never panics

  // No sale within it breaks a rule, and every larger one does.
  claim every shares: Int {
    if shares > 0 {
      @permit(shares, held, left_on, personal_limit, closing_day) == (shares <= result.shares)
    }
  }

  served = served_until(closing_day, left_on)
  prove grants.available_on(held, served) == unsold(held, served)
  vested_unsold = grants.available_on(held, served)
  var allowance = Allowance {
    shares: vested_unsold,
    limited_by: :vesting,
    vested_unsold,
    personal_limit,
  }

  if @leavers_may_sell == some(false) and served < closing_day { allowance.lower_to(0, :left) }

  if @held_by(closing_day) is some(day) {
    prove grants.available_on(held, served_until(day, left_on))
      == unsold(held, served_until(day, left_on))
    allowance.lower_to(grants.available_on(held, served_until(day, left_on)), :hold)
  } else {
    allowance.lower_to(0, :hold)
  }

  if personal_limit is some(most) {
    allowance.lower_to(most, :personal)
    return allowance
  }

  if @max_shares is some(most) { allowance.lower_to(most, :max_shares) }
  if @max_percent is some(percent) {
    vested = held.sum(grant => grant.schedule.vested_on(served))
    sold = held.sum(grant => grant.sold)
    allowance.lower_to(max(vested * percent / 100 - sold, 0), :max_percent)
  }

  allowance
}
