// These tests break each rule in `State.rules` on purpose. The routes never do, so nothing else
// would notice if a rule were weakened or removed.

import settings
import ./closing
import ./amounts { Money }
import ./dates { on }
import ./grants { Lot }
import ./offer { Tier }
import ./vesting { Schedule }

with settings.Given = settings.give(calendar.from_settings())

// Returns the name or message of the rule that refuses this change, or "" if it's allowed.
fn refusal(
  before: State,
  user_id: Str,
  now: Moment = Moment.epoch(),
  make_edit: fn(edit State),
) -> Text {
  role = if user_id == "finance" { finance_role } else { 0 }
  var after = copy before, tx = saved_state.fake_tx(user_id, now, role)
  make_edit(edit after)
  saved_state.run_rules(before, after, edit tx)
  if tx.broken_rule is some(broken) { "{broken.text()}" } else { "" }
}

fn add_employees(edit state: State, count: Int) {
  for i in 0..count { state.employees.insert("{i}", Employee { name: "{i}" }) }
}

test "only finance adds employees, up to the quota" {
  expect refusal(State {}, "finance", state => add_employees(edit state, 2_000)) == ""
  expect refusal(State {}, "finance", state => add_employees(edit state, 2_001)).contains("2,000")
  expect refusal(State {}, "ann", state => add_employees(edit state, 1)).contains("only finance")
}

fn set_code(edit state: State, byte: u8) { state.recovery_codes.put("ann", [byte; 32]) }

test "only its owner or a recovery changes a recovery code" {
  rule = "only its owner or a recovery changes a recovery code"
  var before = State {}
  for user in ["finance", "bo", ""] {
    expect refusal(before, user, state => set_code(edit state, 1)) == rule
  }

  expect refusal(before, "ann", state => set_code(edit state, 1)) == ""

  set_code(edit before, 1)
  for user in ["ann", ""] {
    expect refusal(before, user, state => set_code(edit state, 2)) == ""
  }

  expect refusal(before, "finance", state => set_code(edit state, 2)) == rule
  for user in ["finance", ""] {
    expect refusal(before, user, state => state.recovery_codes.remove("ann")) == rule
  }
}

fn closing_time() -> Moment { Moment.epoch() + 1h }

fn new_buyback() -> Buyback {
  closes_at = closing_time()
  Buyback { terms: Terms { budget: 100, max_price: 9, closes_at, vested_by: time.date(closes_at) } }
}

fn with_buyback() -> State {
  var state = State {}
  state.buybacks.insert("b", new_buyback())
  state
}

fn set_status(edit state: State, status: Status) {
  _ = state.buybacks.update("b", buyback => buyback.status = status)
}

test "only finance opens or cancels a buyback, before closing, and its terms never change" {
  rule = "a buyback keeps its terms, and ends once"
  expect refusal(State {}, "finance", state => state.buybacks.insert("b", new_buyback())) == ""
  expect refusal(State {}, "ann", state => state.buybacks.insert("b", new_buyback())) == rule

  var before = with_buyback(), richer = new_buyback()
  richer.terms.budget = 200
  expect refusal(before, "finance", state => state.buybacks.put("b", richer)) == rule
  expect refusal(before, "finance", state => state.buybacks.remove("b")) == rule
  expect refusal(before, "finance", state => set_status(edit state, :canceled)) == ""
  expect refusal(before, "ann", state => set_status(edit state, :canceled)) == rule
  expect refusal(before, "finance", closing_time(), state => set_status(edit state, :canceled))
    == rule

  set_status(edit before, :canceled)
  expect refusal(before, "finance", state => set_status(edit state, :open)) == rule
}

test "a new buyback has a max_price, and an older one without it can still end" {
  var uncapped = new_buyback(), before = State {}
  uncapped.terms.max_price = none
  expect refusal(before, "finance", state => state.buybacks.insert("b", uncapped))
    == "a new buyback has a max_price"

  before.buybacks.insert("b", uncapped)
  expect refusal(before, "finance", state => set_status(edit state, :canceled)) == ""
  expect refusal(before, "", closing_time(), state => set_status(edit state, :closed(none))) == ""
}

// Ten shares at 5 and ten more at 8, with a minimum of 4.
fn put_offer(edit state: State, seller: Str, owner: Str) {
  tiers: List<Tier> = [Tier { price: 5, shares: 10 }, Tier { price: 8, shares: 10 }]
  sealed = SealedOffer { offer: Offer { tiers, minimum: 4 }, saved_at: Moment.epoch() }
  state.offers.put(("b", seller), Private(owner, sealed))
}

test "only its owner changes an offer, and only before closing" {
  rule = "only its owner changes an offer, and only before closing"
  var before = with_buyback()
  expect refusal(before, "ann", closing_time() - 1ms, state => put_offer(edit state, "ann", "ann"))
    == ""
  expect refusal(before, "ann", closing_time(), state => put_offer(edit state, "ann", "ann"))
    == rule
  expect refusal(before, "ann", state => put_offer(edit state, "ann", "bo")) == rule
  expect refusal(before, "bo", state => put_offer(edit state, "ann", "ann")) == rule

  put_offer(edit before, "ann", "ann")
  expect refusal(before, "ann", state => state.offers.remove(("b", "ann"))) == ""
  expect refusal(before, "finance", state => state.offers.remove(("b", "ann"))) == rule
}

test "a buyback closes once, and not before its time" {
  rule = "a buyback keeps its terms, and ends once"
  var before = with_buyback()
  expect refusal(before, "", closing_time(), state => set_status(edit state, :closed(none))) == ""
  expect refusal(before, "", closing_time() - 1ms, state => set_status(edit state, :closed(none)))
    == rule

  set_status(edit before, :canceled)
  expect refusal(before, "", closing_time(), state => set_status(edit state, :closed(none))) == rule
}

// Ann has made her offer, and 15 of her 30 shares have vested.
fn ready_to_close() -> State {
  var state = with_buyback()
  starts_on = on("1969-01-01")
  grant = Grant { name: "hire", schedule: Schedule { shares: 30, starts_on, months: 24 } }
  for name in ["ann", "bo"] {
    state.employees.insert(name, Employee { name, grants: [grant] })
  }

  put_offer(edit state, "ann", "ann")
  state
}

fn close(edit state: State) {
  var tx = saved_state.fake_tx("", closing_time())
  closing.close(edit state, edit tx, "b")
}

test "a statement is written at closing, and never changes" {
  rule = "a statement is written at closing, and never changes"
  var before = ready_to_close()
  other = Private("ann", Statement { outcome: :nothing_bought })
  expect refusal(before, "", closing_time(), state => close(edit state)) == ""
  expect refusal(before, "finance", state => state.statements.put(("b", "ann"), other)) == rule

  close(edit before)
  expect refusal(before, "finance", state => state.statements.put(("b", "ann"), other)) == rule
  expect refusal(before, "ann", state => state.statements.remove(("b", "ann"))) == rule
}

test "a closing leaves alone anyone who made no offer" {
  expect refusal(ready_to_close(), "", closing_time(), state => {
    close(edit state)
    _ = state.employees.update("bo", employee => employee.grants[0].sold = 1)
  }) == "only finance or a sale changes an employee"
}

fn sell(edit state: State, shares: Int, price: Money) {
  statement = Statement { outcome: :filled, lots: [Lot { grant: "hire", shares }] }
  state.statements.insert(("b", "ann"), Private("ann", statement))
  set_sold(edit state, shares)
  set_status(edit state, :closed(Purchase { price, shares }))
}

// A closing in which Ann sells `shares` at `price`, and which also makes `make_edit`.
fn refusal_of_sale(shares: Int, price: Money, make_edit: fn(edit State)) -> Text {
  refusal(ready_to_close(), "", closing_time(), state => {
    sell(edit state, shares, price)
    make_edit(edit state)
  })
}

fn set_sold(edit state: State, shares: Int) {
  _ = state.employees.update("ann", employee => employee.grants[0].sold = shares)
}

test "a sale is within its offer, its grants and the buyback's terms" {
  expect refusal_of_sale(10, 5, _ => {}) == "" and refusal_of_sale(12, 8, _ => {}) == ""
  expect refusal_of_sale(11, 7.99, _ => {}) == "a sale is one that its seller offered"
  expect refusal_of_sale(3, 5, _ => {}) == "a sale is one that its seller offered"
  expect refusal_of_sale(16, 8, _ => {}) == "a statement lists the vested shares that were sold"
  expect refusal_of_sale(13, 8, _ => {}) == "a purchase is within the budget"
  expect refusal_of_sale(4, 9.01, _ => {}) == "the price is at most max_price"
}

test "a sale is at min_price or more" {
  var before = ready_to_close()
  (floor, expected) =
    each((Money.units(800), ""), (Money.units(801), "the price is at least min_price"))
  _ = before.buybacks.update("b", buyback => buyback.terms.min_price = floor)
  expect refusal(before, "", closing_time(), state => sell(edit state, 12, 8)) == expected
}

test "the statements agree with the offers, the grants and the purchase" {
  expect refusal_of_sale(10, 5, state => set_sold(edit state, 9))
    == "a statement lists the vested shares that were sold"
  expect refusal_of_sale(10, 5, state => set_status(edit state, :closed(Purchase {
    price: 5,
    shares: 9,
  }))) == "the statements add up to the purchase"

  expect refusal(
    ready_to_close(),
    "",
    closing_time(),
    state => set_status(edit state, :closed(none)),
  ) == "each offer gets a statement"
}

test "a closing writes no statement for someone who made no offer, or for the wrong grant" {
  empty = Private("bo", Statement { outcome: :nothing_bought })
  expect refusal_of_sale(10, 5, state => state.statements.put(("b", "bo"), empty))
    == "a sale is one that its seller offered"

  misnamed =
    Private("ann", Statement { outcome: :filled, lots: [Lot { grant: "bonus", shares: 10 }] })
  expect refusal_of_sale(10, 5, state => state.statements.put(("b", "ann"), misnamed))
    == "a statement lists the vested shares that were sold"
}

test "only a closing changes what has been sold" {
  rule = "only a closing changes what has been sold"
  var before = ready_to_close()
  expect refusal(before, "finance", state => set_sold(edit state, 1)) == rule

  close(edit before)
  expect refusal(before, "finance", state => set_sold(edit state, 1)) == rule
  expect refusal(before, "finance", state => state.employees.remove("ann")) == rule
  expect refusal(before, "finance", state => {
    _ = state.employees.update("ann", employee => employee.grants[0].name = "bonus")
  }) == rule
}

test "a correction leaves what's been sold vested" {
  rule = "what's been sold and has vested stays vested"
  var before = ready_to_close()
  close(edit before)  // She sells 12 of her 30 shares, 12 months after they began to vest.
  (months, expected) = each((30, ""), (31, rule), (1_000, rule))
  expect refusal(before, "finance", state => {
    _ = state.employees.update("ann", employee => employee.grants[0].schedule.months = months)
  }) == expected
}

test "grants are kept oldest first, and no two have the same name" {
  rule = "grants are kept oldest first, and no two have the same name"
  (name, year, expected) = each(("bonus", 1969, ""), ("bonus", 1968, rule), ("hire", 1970, rule))
  starts_on = on("{year}-01-01")
  added = Grant { name, schedule: Schedule { shares: 1, starts_on, months: 0 } }
  expect refusal(ready_to_close(), "finance", state => {
    _ = state.employees.update("ann", employee => employee.grants.push(added))
  }) == expected
}

fn set_left_on(edit state: State, text: Str) {
  _ = state.employees.update("ann", employee => employee.left_on = Date.parse(text))
}

test "only finance records a departure, and not one that unvests a sale" {
  var before = ready_to_close()
  expect refusal(before, "ann", state => set_left_on(edit state, "1980-01-01"))
    == "only finance or a sale changes an employee"
  expect refusal_of_sale(10, 5, state => set_left_on(edit state, "1980-01-01"))
    == "a closing changes nobody's last day"

  close(edit before)  // She sells 12, and the last of those vested on 1969-11-01.
  expect refusal(before, "finance", state => set_left_on(edit state, "1969-11-01")) == ""
  expect refusal(before, "finance", state => set_left_on(edit state, "1969-10-31"))
    == "what's been sold had vested by its seller's last day"
}

fn set_limit(edit state: State, most: Shares) { state.personal_limits.put(("b", "ann"), most) }

test "only finance changes a personal limit, and only before closing" {
  rule = "only finance changes a personal limit, and only before closing"
  var before = with_buyback()
  expect refusal(before, "finance", state => set_limit(edit state, 1)) == ""
  expect refusal(before, "finance", closing_time(), state => set_limit(edit state, 1)) == rule
  expect refusal(before, "ann", state => set_limit(edit state, 1)) == rule

  set_limit(edit before, 1)
  expect refusal(before, "ann", state => state.personal_limits.remove(("b", "ann"))) == rule
}

// A closing in which Ann sells 12 shares, as she may when there are no limits.
fn refusal_under(limits: Limits, left_on: Str = "", personal_limit: Shares? = none) -> Text {
  var before = ready_to_close(), sold = ready_to_close()
  close(edit sold)
  set_left_on(edit before, left_on)
  if personal_limit is some(most) { set_limit(edit before, most) }
  _ = before.buybacks.update("b", buyback => buyback.terms.limits = limits)
  refusal(before, "", closing_time(), state => {
    state.statements.insert(("b", "ann"), sold.statements.get(("b", "ann")) else panic("she sold"))
    set_sold(edit state, 12)
    set_status(edit state, :closed(Purchase { price: 8, shares: 12 }))
  })
}

test "a sale is within its seller's allowance, and takes only shares that were held long enough" {
  rule = "a sale is within its seller's allowance"
  expect refusal_under(Limits { max_shares: 12, max_percent: 80, hold_months: 2 }) == ""
  expect refusal_under(Limits { max_shares: 11 }) == rule
  expect refusal_under(Limits { max_percent: 79 }) == rule
  expect refusal_under(Limits { leavers_may_sell: false }, "1969-12-31") == rule
  expect refusal_under(Limits { max_shares: 1 }, personal_limit: 12) == ""
  expect refusal_under(Limits {}, personal_limit: 11) == rule
  expect refusal_under(Limits { hold_months: 3 })
    == "a statement lists the vested shares that were sold"
}
