// Settles a buyback when its closing time comes, or as soon after as the server is running.
import server/http
import server/jobs
import server/private_rows { Private }
import server/saved_state { Tx }
import server/store
import ./settlement { Seller, Statement }
import ./state { SealedOffer, database, Employee, Entry, Purchase, State }

pub fn add_job(edit router: http.Router<Text>) {
  router.background(
    () => jobs.when_due(database, state => state.buybacks.times(it => it.closes), close)
  )
}

// This is one change, so a crash leaves the buyback either untouched or wholly settled.
pub fn close(edit state: State, edit tx: Tx, id: Str) {
  var buyback = state.buybacks.get(id) else panic("a buyback that's due exists")
  if not buyback.is_due(tx.now) { panic("only a buyback that's due is closed") }

  entries = entries_in_order(state, id)
  var sellers = entries.map(entry => seller_of(state, entry))
  settled = settlement.settle(edit sellers, buyback.terms.budget, buyback.terms.vested_by)
  save_statements(edit state.statements, entries, settled.statements)
  save_grants(edit state.employees, entries, sellers)

  shares = settled.statements.sum(statement => statement.shares())
  buyback.status = :closed(settled.price.map(price => Purchase { price, shares }))
  state.buybacks.put(id, buyback)
}

fn unseal(state: State, entry: Entry) -> SealedOffer {
  state.offer_at(entry) else panic("an offer is its seller's")
}

// The keys of the buyback's offers, starting with the one that was saved first.
fn entries_in_order(state: State, id: Str) -> List<Entry> {
  claim every entry: Entry {
    result.has(entry) == (entry.0 == id and state.offers.has(entry))
  }

  claim result.all_distinct(entry => entry.1)

  var entries = state.offers.keys_in(:under(id))
  prove entries.all_distinct(entry => entry.1)
  entries.sort_by(entry => unseal(state, entry).saved_at)
  entries
}

fn seller_of(state: State, entry: Entry) -> Seller {
  employee = state.employees.get(entry.1) else panic("only employees make offers")
  Seller { offer: unseal(state, entry).offer, grants: employee.grants }
}

fn save_statements(
  edit saved: store.Table<Entry, Private<Statement>>,
  entries: [Entry],
  statements: [Statement],
) {
  require statements.size == entries.size
  claim every entry in entries { (old saved).row(entry) is none }
  claim every i, entry in entries { saved.row(entry) == some(Private(entry.1, statements[i])) }
  claim every other: Entry {
    entries.has(other) or identical(saved.row(other), (old saved).row(other))
  }

  for at, entry in entries { saved.insert(entry, Private(entry.1, statements[at])) }
}

fn save_grants(edit employees: store.Table<Text, Employee>, entries: [Entry], sellers: [Seller]) {
  require sellers.size == entries.size
  claim every other: Text {
    entries.any(entry => entry.1 == other)
      or identical(employees.row(other), (old employees).row(other))
  }

  for at, entry in entries {
    _ = employees.update(entry.1, employee => employee.grants = sellers[at].grants)
  }
}
