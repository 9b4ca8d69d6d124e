// The routes for a closed buyback's results: a statement for each seller, and whom finance pays.
import error
import json { Json }
import server/http { Later, Request, SignedIn, Staff }
import server/verbs { Verbs }
import ./access
import ./amounts { Money }
import ./grants { Lot }
import ./paging { PageQuery, ValidLimit }
import ./settlement { Outcome }
import ./state { database, Purchase, State }

pub fn add_routes(edit router: http.Router<Text>) {
  router.read("GET /buybacks/:id/statement", show_own)
  router.read("GET /buybacks/:id/sales", list_sales)
}

// Fails unless the buyback has closed, and returns none if it bought nothing.
fn find_purchase(state: State, id: Str) -> Purchase? {
  match error.found(state.buybacks.get(id)).status {
    :closed(purchase) => purchase
    :open => fail error.conflict("The buyback hasn't closed.", code: "not_closed")
    :canceled =>
      fail error.conflict("The buyback was canceled, and nothing was bought.", code: "canceled")
  }
}

fn cost(shares: Int, purchase: Purchase?) -> Money {
  require shares == 0 or purchase is not none

  if purchase is some(made) { made.price * shares } else { 0 }
}

pub data LotView is Json { grant: Text, shares: Int, proceeds: Money }

fn lot_views(lots: [Lot], purchase: Purchase?) -> List<LotView> {
  lots.map(lot => LotView {
    grant: lot.grant,
    shares: lot.shares,
    proceeds: cost(lot.shares, purchase),
  })
}

pub data StatementView is Json {
  outcome: Outcome,
  price: Money?,
  shares: Int,
  proceeds: Money,
  lots: List<LotView>,
}

fn show_own(caller: SignedIn<Text>, request: Request, id: Str) -> StatementView {
  database.read(request, state => own_statement(state, caller, id))
}

pub fn own_statement(state: State, caller: SignedIn<Text>, id: Str) -> StatementView {
  // Whoever asks, each of their shares is paid the one price that the buyback closed at.
  spec price = state.buybacks.row(id)?.purchase()?.price
  spec cents = price?.units else 0
  claim if succeeds {
    result.price == price
      and result.proceeds.units == result.shares * cents
      and every lot in result.lots { lot.proceeds.units == lot.shares * cents }
  }

  purchase = find_purchase(state, id)
  stored = error.found(state.statements.get((id, caller.id)))
  statement = error.found(access.read_own_statement(caller, stored))
  StatementView {
    outcome: statement.outcome,
    price: purchase?.price,
    shares: statement.shares(),
    proceeds: cost(statement.shares(), purchase),
    lots: lot_views(statement.lots, purchase),
  }
}

pub data Sale is Json {
  employee: Text,
  name: Text,
  shares: Int,
  proceeds: Money,
  lots: List<LotView>,
}

// The totals are for the whole buyback, and not just this page.
pub data SaleList is Json {
  price: Money?,
  shares: Int,
  spent: Money,
  sales: List<Sale>,
  next: Text?,
}

fn list_sales(
  caller: Staff<Text>,
  request: Request,
  id: Str,
  _: ValidLimit,
  sent: Later<PageQuery>,
) -> SaleList {
  query = paging.read_query(sent)
  database.read(request, state => page_of_sales(state, caller, id, query))
}

pub fn page_of_sales(state: State, caller: Staff<Text>, id: Str, query: PageQuery) -> SaleList {
  purchase = find_purchase(state, id)
  page = query.page(
    "sales in {id}",
    rows_after: last_id => state.statements.all().under(id).after((id, last_id else "")),
    id_of: sale => sale.employee,
    ((_, seller), stored) => {
      lots = try access.read_sale(caller, stored)
      employee = state.employees.get(seller) else panic("employees are never removed")
      shares = lots.sum(lot => lot.shares)
      Sale {
        employee: seller,
        name: employee.name,
        shares,
        proceeds: cost(shares, purchase),
        lots: lot_views(lots, purchase),
      }
    },
  )

  bought = purchase?.shares else 0
  SaleList {
    price: purchase?.price,
    shares: bought,
    spent: cost(bought, purchase),
    sales: page.items,
    next: page.next,
  }
}
