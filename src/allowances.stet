// The routes for allowances in an open buyback. An employee sees only their own.
import error
import format { Flat }
import json { Json }
import server/http { Request, SignedIn, Staff }
import server/verbs { Verbs }
import ./allowance { Allowance, Reason }
import ./buybacks
import ./paging { PageQuery }
import ./state { database, Employee, State, Terms }

pub fn add_routes(edit router: http.Router<Text>) {
  router.read("GET /buybacks/:id/allowance", show_own)
  router.read("GET /buybacks/:id/allowances", list)
}

pub data AllowanceView is Json { shares: Int, limited_by: Reason }

fn view(terms: Terms, employee: Employee) -> AllowanceView {
  Allowance { shares, limited_by } = terms.allowance(employee)
  AllowanceView { shares, limited_by }
}

fn show_own(caller: SignedIn<Text>, request: Request, id: Str) -> AllowanceView {
  now = Clock.now()
  database.read(request, state => own_allowance(state, caller, id, now))
}

pub fn own_allowance(state: State, caller: SignedIn<Text>, id: Str, now: Moment) -> AllowanceView {
  employee = state.employees.get(caller.id)
    else fail error.forbidden("Only employees have an allowance.", code: "not_an_employee")
  view(buybacks.find_open(state, id, now).terms, employee)
}

pub data ListedAllowance is Json { employee: Text, name: Text, allowance: Flat<AllowanceView> }

// `shares` is for the whole company, and not just this page.
pub data AllowanceList is Json { shares: Int, allowances: List<ListedAllowance>, next: Text? }

fn list(_: Staff<Text>, request: Request, id: Str, query: PageQuery) -> AllowanceList {
  now = Clock.now()
  database.read(request, state => page_of(state, id, query, now))
}

pub fn page_of(state: State, id: Str, query: PageQuery, now: Moment) -> AllowanceList {
  terms = buybacks.find_open(state, id, now).terms
  page = state.employees.all().page(query.from, query.limit, (seller, employee) => {
    ListedAllowance {
      employee: seller,
      name: employee.name,
      allowance: Flat(view(terms, employee)),
    }
  })

  shares = state.employees.all().map(row => view(terms, row.value()).shares).sum()
  AllowanceList { shares, allowances: page.items, next: page.next }
}
