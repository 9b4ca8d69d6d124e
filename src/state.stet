// The stored data, and the rules that every change to it has to pass.
import time { Date }
import server/private_rows { Private }
import server/saved_state { Tx }
import server/store
import ./allowance { Allowance, Limits }
import ./amounts { PositiveMoney, Shares }
import ./audit
import ./calendar
import ./grants { Grant, max_grants }
import ./offer { Offer }
import ./settlement { Statement }

// The role of the finance account. Employees have role 0.
pub const finance_role = 1

// This quota keeps a closing small enough to be one change.
pub const max_employees = 2_000

// The grants are in the order that they're sold from. Nothing vests after `left_on`, their last
// day.
pub data Employee { name: Text, grants: List<Grant> = [], left_on: Date? = none }
  where grants.size <= max_grants

// Whether all that they've sold had vested by their last day, if they have one.
pub fn Employee.are_sales_vested(self) -> Bool {
  if @left_on is some(last_day) { grants.sales_vested_by(@grants, last_day) } else { true }
}

// Only shares that have vested by the day `vested_by` can be sold.
pub data Terms {
  budget: PositiveMoney,
  max_price: PositiveMoney?,
  closes_at: Moment,
  vested_by: Date,
  limits: Limits = Limits {},
  min_price: PositiveMoney? = none,
} where if min_price is some(floor) and max_price is some(most) { floor <= most }

pub fn Terms.sells_by(self, employee: Employee) -> Date {
  @limits.sells_by(employee.left_on, @vested_by)
}

pub fn Terms.allowance(self, employee: Employee, personal_limit: Shares?) -> Allowance {
  @limits.allowance(employee.grants, employee.left_on, personal_limit, @vested_by)
}

pub fn Terms.may_pay(self, price: PositiveMoney) -> Bool { price <= (@max_price else price) }

pub data Purchase { price: PositiveMoney, shares: Size }

fn Terms.can_afford(self, purchase: Purchase) -> Bool {
  i128(purchase.shares) * purchase.price.units <= @budget.units
}

// A closed buyback has no purchase if no share could be bought.
pub type Status = open | canceled | closed(Purchase?)
pub data Buyback { terms: Terms, status: Status = :open }

// Whether it still takes offers. It stops at its closing time, even if it hasn't been settled yet.
pub fn Buyback.is_open(self, now: Moment) -> Bool {
  // The rules and the routes both call this, so they'd share a mistake in it.
  claim if now >= @terms.closes_at or @status is not :open { not result }

  @status is :open and now < @terms.closes_at
}

// Whether it's waiting to be settled.
pub fn Buyback.is_due(self, now: Moment) -> Bool { @status is :open and now >= @terms.closes_at }

pub fn Buyback.purchase(self) -> Purchase? {
  if @status is :closed(purchase) { purchase } else { none }
}

pub data BuybackIndexes { only_open: store.Index<Text>, closes: store.Due }

pub BuybackIndexes is store.Indexes<Text, Buyback> {
  fn add_keys(edit self, _id: Text, buyback: Buyback) {
    if buyback.status is :open {
      @only_open.add_unique("open")  // so that the same shares are never on offer twice
      @closes.add(buyback.terms.closes_at)
    }
  }
}

// The offer with the lower `number` was saved first, and wins a tie. No reply may show it, since it
// counts other people's offers. It's 0 if the offer is from a release that didn't number them.
pub data SealedOffer { offer: Offer, saved_at: Moment, number: Int = 0 }

// A buyback's id, and an employee's.
pub type Entry = (Text, Text)

// The SHA-256 of a recovery code. A code is random, so unlike a password it needs no slow hash.
pub type CodeHash = [u8; 32]

pub type State {
  pub employees: store.Table<Text, Employee> = store.Table(),  // by member id
  pub buybacks: store.Table<Text, Buyback, store.InMemory, BuybackIndexes> = store.Table(),
  pub offers: store.Table<Entry, Private<SealedOffer>> = store.Table(),
  pub statements: store.Table<Entry, Private<Statement>> = store.Table(),

  // This numbers the offers. With `tx.new_id()`, they'd leave gaps in the ids that others see.
  pub offers_saved: Int = 0,

  // Each member's latest, by member id. Someone who joined before there were codes may have none.
  pub recovery_codes: store.Table<Text, CodeHash> = store.Table(),

  // Each replaces a buyback's `max_shares` and `max_percent`, for one employee.
  pub personal_limits: store.Table<Entry, Shares> = store.Table(),
}

pub State is store.Tables

pub const database = saved_state.Database<State>.new()

// What the entry's employee may sell in its buyback. The caller has found both of those already.
pub fn State.allowance(self, entry: Entry, terms: Terms, employee: Employee) -> Allowance {
  terms.allowance(employee, @personal_limits.get(entry))
}

// Opens an offer or a statement. The claim in main.stet lets only the closing and the rules do so.
pub fn unseal<T: Copy + Owned>(rows: store.Table<Entry, Private<T>>, entry: Entry) -> T? {
  stored = try rows.get(entry)
  stored.read(private_rows.read_as(entry.1))
}

pub spec fn sold_at(statements: store.Table<Entry, Private<Statement>>, entry: Entry) -> Int {
  if unseal(statements, entry) is some(statement) { settlement.total(statement.lots) } else { 0 }
}

fn shares_sold(statements: store.Table<Entry, Private<Statement>>, entries: [Entry]) -> Int {
  claim result == entries.sum(entry => sold_at(statements, entry))

  entries.sum(entry => unseal(statements, entry)?.shares() else 0)
}

// What a closing takes for granted about rows that earlier changes saved. If any of it were false,
// the buyback could never be settled, and no other could open.
pub spec fn State.is_valid(self) -> Bool {
  every entry: Entry { @has_valid_offer(entry) and @has_valid_statement(entry) }
}

// An offer is its seller's, who is an employee, and it asks no more than its buyback may pay.
spec fn State.has_valid_offer(self, entry: Entry) -> Bool {
  not @offers.has(entry)
    or (unseal(@offers, entry) is some(sealed)
      and @employees.has(entry.1)
      and @buybacks.row(entry.0) is some(buyback)
      and every tier in sealed.offer.tiers { buyback.terms.may_pay(tier.price) })
}

spec fn State.has_valid_statement(self, entry: Entry) -> Bool {
  not @statements.has(entry) or @buybacks.row(entry.0)?.status is some(:closed(_))
}

pub proof fn new_state_is_valid() { claim State {}.is_valid() }

pub State is saved_state.Stored {
  keeps_members = true

  fn rules(before: State, after: State, edit tx: Tx) {
    // A new table won't compile until it's listed here, so that it isn't left without rules.
    State {
      employees: _,
      buybacks: _,
      offers: _,
      statements: _,
      offers_saved: _,
      recovery_codes: _,
      personal_limits: _,
    } = after

    closing = closed_between(before, after)

    // These are for every change.
    check_employees(before, after, closing, edit tx)
    check_buybacks(before, after, edit tx)
    check_offers_and_statements(before, after, closing, edit tx)
    check_recovery_codes(before, after, edit tx)

    // This one never runs. The tests that break a rule on purpose skip its proof.
    proved require if before.is_valid() and not tx.skips_proof { after.is_valid() }

    if closing is some(id) {
      buyback = after.buybacks.get(id) else panic("it has just closed")
      check_sales_at_closing(before, after, buyback, edit tx)
      check_totals_at_closing(before, after, id, buyback, edit tx)
    } else {
      check_outside_closing(before, after, edit tx)
    }
  }
}

// `closing` is the id of the buyback that this change closes, if it closes one.
fn check_employees(before: State, after: State, closing: Text?, edit tx: Tx) {
  is_finance = tx.role >= finance_role
  kept_employees = tx.keeps_rule(
    "only finance or a sale changes an employee",
    after.employees.all_changes(before.employees, (seller, _, _) => {
      if closing is some(id) { after.statements.has((id, seller)) } else { is_finance }
    }),
  )
  proved require kept_employees

  tx.guard_rule(
    "there are at most 2,000 employees",
    after.employees.size() <= max_employees,
    message: "There can be at most 2,000 employees.",
  )

  kept_order = tx.keeps_rule(
    "grants are kept oldest first, and no two have the same name",
    stays_true(before, after, employee => audit.are_in_order(employee.grants)),
  )
  proved require kept_order

  kept_vested_by_last_day = tx.keeps_rule(
    "what's been sold had vested by its seller's last day",
    stays_true(before, after, employee => employee.are_sales_vested()),
  )
  proved require kept_vested_by_last_day
}

fn check_buybacks(before: State, after: State, edit tx: Tx) {
  is_finance = tx.role >= finance_role
  kept_buybacks = tx.keeps_rule(
    "a buyback keeps its terms, and ends once",
    after.buybacks.all_changes(
      before.buybacks,
      (_, was, is_now) => is_next_step(was, is_now, is_finance, tx.now),
    ),
  )
  proved require kept_buybacks

  kept_max_price = tx.keeps_rule(
    "a new buyback has a max_price",
    after.buybacks.all_changes(before.buybacks, (_, was, buyback) => {
      was is not none or buyback?.terms.max_price is not none
    }),
  )
  proved require kept_max_price

  kept_limits = tx.keeps_rule(
    "only finance changes a personal limit, and only before closing",
    after.personal_limits.all_changes(before.personal_limits, ((id, _), _, _) => {
      is_finance and before.buybacks.get(id) is some(buyback) and buyback.is_open(tx.now)
    }),
  )
  proved require kept_limits
}

fn check_offers_and_statements(before: State, after: State, closing: Text?, edit tx: Tx) {
  kept_offers = tx.keeps_rule(
    "only its owner changes an offer, and only before closing",
    after.offers.all_changes(before.offers, ((id, seller), _, row) => {
      seller == tx.user_id
        and (row?.owner else seller) == seller
        and before.buybacks.get(id) is some(buyback)
        and buyback.is_open(tx.now)
    }),
  )
  proved require kept_offers

  kept_statements = tx.keeps_rule(
    "a statement is written at closing, and never changes",
    after.statements.all_changes(before.statements, ((id, seller), was, row) => {
      closing == some(id) and was is none and row?.owner == some(seller)
    }),
  )
  proved require kept_statements
}

fn check_recovery_codes(before: State, after: State, edit tx: Tx) {
  // Someone who's recovering isn't signed in. The claims in main.stet say what they have to show.
  kept_codes = tx.keeps_rule(
    "only its owner or a recovery changes a recovery code",
    after.recovery_codes.all_changes(before.recovery_codes, (member, was, hash) => {
      member == tx.user_id or (tx.user_id == "" and was is not none and hash is not none)
    }),
  )
  proved require kept_codes
}

// The rules for what each seller sold, in the change that closes this buyback.
fn check_sales_at_closing(before: State, after: State, buyback: Buyback, edit tx: Tx) {
  (terms, purchase) = (buyback.terms, buyback.purchase())
  kept_last_days = tx.keeps_rule(
    "a closing changes nobody's last day",
    after.employees.all_changes(before.employees, (_, was, employee) => {
      was?.left_on == employee?.left_on
    }),
  )
  proved require kept_last_days

  kept_offered = tx.keeps_rule(
    "a sale is one that its seller offered",
    after.statements.all_changes(before.statements, (entry, _, _) => {
      unseal(after.offers, entry) is some(sealed)
        and unseal(after.statements, entry) is some(statement)
        and audit.was_offered(sealed.offer, statement.lots, purchase?.price)
    }),
  )
  proved require kept_offered

  kept_lots = tx.keeps_rule(
    "a statement lists the vested shares that were sold",
    after.statements.all_changes(before.statements, (entry, _, _) => {
      before.employees.get(entry.1) is some(was)
        and after.employees.get(entry.1) is some(employee)
        and unseal(after.statements, entry) is some(statement)
        and audit.lots_match(was.grants, employee.grants, statement.lots, terms.sells_by(was))
    }),
  )
  proved require kept_lots

  kept_allowances = tx.keeps_rule(
    "a sale is within its seller's allowance",
    after.statements.all_changes(before.statements, (entry, _, _) => {
      before.employees.get(entry.1) is some(was)
        and unseal(after.statements, entry) is some(statement)
        and statement.shares() <= terms.allowance(was, before.personal_limits.get(entry)).shares
    }),
  )
  proved require kept_allowances
}

// The rules for the buyback as a whole, in that same change.
fn check_totals_at_closing(before: State, after: State, id: Text, buyback: Buyback, edit tx: Tx) {
  (terms, purchase) = (buyback.terms, buyback.purchase())
  entries = after.offers.keys_in(:under(id))
  kept_complete = tx.keeps_rule(
    "each offer gets a statement",
    entries.all(entry => after.statements.has(entry) and not before.statements.has(entry)),
  )
  proved require kept_complete

  prove if not tx.skips_proof {
    entries.sum(entry => sold_at(after.statements, entry)) == (purchase?.shares else 0)
  }

  kept_total = tx.keeps_rule(
    "the statements add up to the purchase",
    shares_sold(after.statements, entries) == (purchase?.shares else 0),
  )
  proved require kept_total

  kept_budget = tx.keeps_rule(
    "a purchase is within the budget",
    if purchase is some(made) { terms.can_afford(made) } else { true },
  )
  proved require kept_budget

  kept_floor = tx.keeps_rule(
    "the price is at least min_price",
    if purchase is some(made) and terms.min_price is some(floor) {
      made.price >= floor
    } else {
      true
    },
  )
  proved require kept_floor

  is_within_max = if purchase is some(made) { terms.may_pay(made.price) } else { true }
  tx.guard_rule("the price is at most max_price", is_within_max)
  proved require if before.is_valid() and not tx.skips_proof { is_within_max }
}

// The rules for every change but a closing.
fn check_outside_closing(before: State, after: State, edit tx: Tx) {
  kept_sales = tx.keeps_rule(
    "only a closing changes what has been sold",
    after.employees.all_changes(before.employees, (_, was, employee) => {
      audit.keeps_sales(was?.grants else [], employee?.grants else [])
    }),
  )
  proved require kept_sales

  today = calendar.company().date_at(tx.now)
  kept_vested_by_today = tx.keeps_rule(
    "what's been sold and has vested stays vested",
    stays_true(before, after, employee => grants.sales_vested_by(employee.grants, today)),
  )
  proved require kept_vested_by_today
}

// Whether `holds` is true of each employee that the change saves, unless it was already false of
// them. There are two reasons to let those off:
// - A proof starts from any stored rows at all, so it can only show that a change breaks nothing.
// - Refusing every change to such a row would block work that does no harm, even a closing. For the
//   rule about today that can really happen, since without `TIME_ZONE` the closing day can be
//   tomorrow.
fn stays_true(before: State, after: State, holds: fn(Employee) -> Bool) -> Bool {
  after.employees.all_changes(before.employees, (_, was, is_now) => {
    employee = is_now else return true
    holds(employee) or (was is some(earlier) and not holds(earlier))
  })
}

// The id of the buyback that this change closes, if it closes one.
fn closed_between(before: State, after: State) -> Text? {
  (id, _) = try before.buybacks.find(it => it.only_open, "open")
  if (try after.buybacks.get(id)).status is :closed(_) { id } else { none }
}

fn is_next_step(before: Buyback?, after: Buyback?, is_finance: Bool, now: Moment) -> Bool {
  buyback = after else return false
  was = before else return is_finance and buyback.is_open(now)
  was.terms == buyback.terms and match buyback.status {
    :open => false
    :canceled => is_finance and was.is_open(now)
    :closed(_) => was.status is :open and now >= was.terms.closes_at
  }
}
