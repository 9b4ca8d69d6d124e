// Settles a buyback when its closing time comes, or as soon after as the server is running.
import server/http
import server/jobs
import server/private_rows { Private }
import server/saved_state { Tx }
import ./settlement { Seller }
import ./state { database, Purchase, State }

pub fn add_job(edit router: http.Router<Text>) {
  router.background(
    () => jobs.when_due(database, state => state.buybacks.times(it => it.closes), close)
  )
}

// This is one change, so a crash leaves the buyback either untouched or wholly settled.
pub fn close(edit state: State, edit _tx: Tx, id: Str) {
  var buyback = state.buybacks.get(id) else panic("a buyback that's due exists")
  var offers = state.offers.all().under(id).to_list().map((((_, seller_id), stored)) => {
    (seller_id, stored.read(private_rows.read_as(seller_id)) else panic("an offer is its seller's"))
  })

  offers.sort_by(((_, sealed)) => sealed.saved_at)
  var sellers = offers.map(((seller_id, sealed)) => {
    employee = state.employees.get(seller_id) else panic("only employees make offers")
    Seller { offer: sealed.offer, grants: employee.grants }
  })

  settled = settlement.settle(edit sellers, buyback.terms.budget, buyback.terms.vested_by)
  for at, (seller_id, _) in offers {
    state.statements.insert((id, seller_id), Private(seller_id, settled.statements[at]))
    _ = state.employees.update(seller_id, employee => employee.grants = sellers[at].grants)
  }

  shares = settled.statements.sum(statement => statement.shares())
  buyback.status = :closed(settled.price.map(price => Purchase { price, shares }))
  state.buybacks.put(id, buyback)
}
