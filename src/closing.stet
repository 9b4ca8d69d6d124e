// Settles a buyback when its closing time comes, or as soon after as the server is running.
import server/http
import server/jobs
import server/private_rows { Private }
import server/saved_state { Tx }
import server/store
import ./amounts { PositiveMoney }
import ./auction
import ./grants
import ./settlement { Seller, Statement }
import ./state { database, Employee, Entry, Purchase, SealedOffer, sold_at, State, Terms, unseal }

pub fn add_job(edit router: http.Router<Text>) {
  router.background(
    () => jobs.when_due(database, state => state.buybacks.times(it => it.closes), close)
  )
}

// This is one change, so a crash leaves the buyback either untouched or wholly settled.
pub fn close(edit state: State, edit tx: Tx, id: Str) {
  spec before = old state

  // Each of the buyback's offers is settled, and nobody else's statement or grants are touched.
  claim state.buybacks.row(id) is some(closed) and every entry: Entry {
    if entry.0 == id and before.offers.has(entry) {
      is_settled(entry, before, state, closed.purchase()?.price, closed.terms)
    } else {
      identical(state.statements.row(entry), before.statements.row(entry))
    }
  }

  claim every seller: Text {
    state.statements.has((id, seller))
      or identical(state.employees.row(seller), before.employees.row(seller))
  }

  claim every seller: Text {
    keeps_departure(before.employees.row(seller), state.employees.row(seller))
  }

  // The statements add up to the purchase.
  claim state.buybacks.row(id)?.status is some(:closed(purchase))
    and state.offers.keys_in(:under(id)).sum(entry => sold_at(state.statements, entry))
      == (purchase?.shares else 0)

  // The price and the cutback take in all of the offers, and the whole budget.
  spec offered = entries_in_order(before, id)
  claim state.buybacks.row(id) is some(closed)
    and is_best_and_fair(
      closed.purchase(),
      offered.map(entry => sold_at(state.statements, entry)),
      sellers_of(before, offered),
      closed.terms,
    )

  // A valid state stays valid. Its offers ask at most `max_price`, and the price is one of theirs
  // or `min_price`.
  claim if before.is_valid() { state.is_valid() }
  claim if before.is_valid()
      and state.buybacks.row(id) is some(closed)
      and closed.purchase() is some(made)
      and closed.terms.max_price is some(most) {
    made.price <= most
  }

  var buyback = state.buybacks.get(id) else panic("a buyback that's due exists")
  if not buyback.is_due(tx.now) { panic("only a buyback that's due is closed") }

  entries = entries_in_order(state, id)
  buyback.status = :closed(buy(edit state, entries, buyback.terms))
  state.buybacks.put(id, buyback)

  // `buy` added up the same statements in another order.
  proof permutation_sum(
    entries,
    state.offers.keys_in(:under(id)),
    entry => sold_at(state.statements, entry),
  )
}

// Settles these offers, and saves their sellers' statements and grants.
fn buy(edit state: State, entries: [Entry], terms: Terms) -> Purchase? {
  proved require entries.all_distinct(entry => entry.1)
  spec before = old state
  claim every entry in entries { is_settled(entry, before, state, result?.price, terms) }

  claim every other: Entry {
    entries.has(other) or identical(state.statements.row(other), before.statements.row(other))
  }

  claim every other: Text {
    entries.any(entry => entry.1 == other)
      or identical(state.employees.row(other), before.employees.row(other))
  }

  claim every id: Text {
    if before.employees.row(id) is some(was) {
      state.employees.row(id) is some(employee)
        and grants.are_in_order(employee.grants) == grants.are_in_order(was.grants)
    } else {
      not state.employees.has(id)
    }
  }

  claim every id: Text {
    keeps_departure(before.employees.row(id), state.employees.row(id))
  }

  claim entries.sum(entry => sold_at(state.statements, entry)) == (result?.shares else 0)
  claim if result is some(made) { made.shares * made.price.units <= terms.budget.units }
  claim if result is some(made) {
    terms.min_price == some(made.price) or any entry in entries {
      unseal(before.offers, entry) is some(sealed) and sealed.offer.asks(made.price)
    }
  }

  claim is_best_and_fair(
    result,
    entries.map(entry => sold_at(state.statements, entry)),
    sellers_of(before, entries),
    terms,
  )

  var sellers = sellers_of(state, entries)
  settled =
    settlement.settle(edit sellers, terms.budget, terms.vested_by, terms.limits, terms.min_price)
  save_statements(edit state.statements, entries, settled.statements)
  save_grants(edit state.employees, entries, sellers)

  prove entries.map(entry => sold_at(state.statements, entry))
    == settled.statements.map(statement => settlement.total(statement.lots))
  shares = settled.statements.sum(statement => statement.shares())
  settled.price.map(price => Purchase { price, shares })
}

// Whether the offer's seller has a statement that the offer and their allowance permit, and that
// accounts for what came off their own grants.
spec fn is_settled(
  entry: Entry,
  before: State,
  after: State,
  price: PositiveMoney?,
  terms: Terms,
) -> Bool {
  unseal(before.offers, entry) is some(sealed)
    and not before.statements.has(entry)
    and unseal(after.statements, entry) is some(statement)
    and before.employees.row(entry.1) is some(was)
    and after.employees.row(entry.1) is some(employee)
    and settlement.accounts_for(statement.lots, was.grants, employee.grants, terms.sells_by(was))
    and settlement.is_agreed(sealed.offer, statement.lots, price)
    and settlement.total(statement.lots)
      <= terms.allowance(was, before.personal_limits.row(entry)).shares
}

// Whether their last day is the same, and they've sold nothing more that vests after it.
spec fn keeps_departure(was: Employee?, employee: Employee?) -> Bool {
  opaque
  was?.left_on == employee?.left_on
    and if was?.are_sales_vested() else true { employee?.are_sales_vested() else true }
}

// Whether what each seller sold is a fair cutback, at the price that buys the most shares from
// any `min_price` up.
spec fn is_best_and_fair(
  purchase: Purchase?,
  sold: [Int],
  sellers: [Seller],
  terms: Terms,
) -> Bool {
  opaque
  bids = sellers.map(seller => seller.bid(terms.limits, terms.vested_by))
  auction.is_right_price(
    purchase?.price,
    purchase?.shares else 0,
    bids,
    terms.budget,
    terms.min_price,
  ) and if purchase is some(made) { auction.is_fair(sold, bids, terms.budget, made.price) }
}

fn offer_at(state: State, entry: Entry) -> SealedOffer {
  unseal(state.offers, entry) else panic("an offer is its seller's")
}

// The keys of the buyback's offers, starting with the one that was saved first.
fn entries_in_order(state: State, id: Str) -> List<Entry> {
  claim every entry: Entry {
    result.has(entry) == (entry.0 == id and state.offers.has(entry))
  }

  claim result.all_distinct(entry => entry.1)
  claim is_permutation(result, state.offers.keys_in(:under(id)))

  var entries = state.offers.keys_in(:under(id))
  entries.sort_by(entry => {
    sealed = offer_at(state, entry)
    (sealed.number, sealed.saved_at)
  })

  entries
}

fn sellers_of(state: State, entries: [Entry]) -> List<Seller> {
  claim result.size == entries.size
  claim every i, entry in entries {
    unseal(state.offers, entry)?.offer == some(result[i].offer)
      and state.employees.row(entry.1)?.grants == some(result[i].grants)
      and state.employees.row(entry.1)?.left_on == result[i].left_on
      and state.personal_limits.row(entry) == result[i].personal_limit
  }

  entries.map(entry => {
    employee = state.employees.get(entry.1) else panic("only employees make offers")
    Seller {
      offer: offer_at(state, entry).offer,
      grants: employee.grants,
      left_on: employee.left_on,
      personal_limit: state.personal_limits.get(entry),
    }
  })
}

fn save_statements(
  edit saved: store.Table<Entry, Private<Statement>>,
  entries: [Entry],
  statements: [Statement],
) {
  require statements.size == entries.size
  claim every entry in entries { (old saved).row(entry) is none }
  claim every i, entry in entries {
    saved.row(entry)?.owner == some(entry.1) and unseal(saved, entry) == some(statements[i])
  }

  claim every other: Entry {
    entries.has(other) or identical(saved.row(other), (old saved).row(other))
  }

  for at, entry in entries { saved.insert(entry, Private(entry.1, statements[at])) }
}

fn save_grants(edit employees: store.Table<Text, Employee>, entries: [Entry], sellers: [Seller]) {
  require sellers.size == entries.size
  proved require entries.all_distinct(entry => entry.1)
  claim every id: Text { employees.has(id) == (old employees).has(id) }
  claim every id: Text {
    employees.row(id)?.left_on == (old employees).row(id)?.left_on
  }

  claim every i, entry in entries {
    if employees.row(entry.1) is some(employee) { employee.grants == sellers[i].grants }
  }

  claim every other: Text {
    entries.any(entry => entry.1 == other)
      or identical(employees.row(other), (old employees).row(other))
  }

  for at, entry in entries {
    _ = employees.update(entry.1, employee => employee.grants = sellers[at].grants)
  }
}
