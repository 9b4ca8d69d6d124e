// The routes for allowances and personal limits in an open buyback. An employee sees only their
// own.
import error
import format { Flat }
import json { Json }
import server/http { Later, Request, Response, SignedIn, Staff }
import server/verbs { Verbs }
import ./allowance { Allowance, Reason }
import ./amounts { Shares }
import ./buybacks
import ./paging { PageQuery, ValidLimit }
import ./state { database, Entry, State }

pub fn add_routes(edit router: http.Router<Text>) {
  router.read("GET /buybacks/:id/allowance", show_own)
  router.read("GET /buybacks/:id/allowances", list)
  router.write("PUT /buybacks/:id/limits/:employee", put_limit)
  router.write("DELETE /buybacks/:id/limits/:employee", delete_limit)
}

pub data AllowanceView is Json { shares: Int, personal_limit: Shares?, limited_by: Reason }

fn view(allowance: Allowance) -> AllowanceView {
  Allowance { shares, personal_limit, limited_by, .. } = allowance
  AllowanceView { shares, personal_limit, limited_by }
}

fn show_own(caller: SignedIn<Text>, request: Request, id: Str) -> AllowanceView {
  now = Clock.now()
  database.read(request, state => own_allowance(state, caller, id, now))
}

pub fn own_allowance(state: State, caller: SignedIn<Text>, id: Str, now: Moment) -> AllowanceView {
  employee = state.employees.get(caller.id)
    else fail error.forbidden("Only employees have an allowance.", code: "not_an_employee")
  terms = buybacks.find_open(state, id, now).terms
  view(state.allowance((id, caller.id), terms, employee))
}

pub data ListedAllowance is Json { employee: Text, name: Text, allowance: Flat<AllowanceView> }

// `shares` is for the whole company, and not just this page.
pub data AllowanceList is Json { shares: Int, allowances: List<ListedAllowance>, next: Text? }

fn list(
  _: Staff<Text>,
  request: Request,
  id: Str,
  _: ValidLimit,
  sent: Later<PageQuery>,
) -> AllowanceList {
  query = paging.read_query(sent)
  now = Clock.now()
  database.read(request, state => page_of(state, id, query, now))
}

pub fn page_of(state: State, id: Str, query: PageQuery, now: Moment) -> AllowanceList {
  terms = buybacks.find_open(state, id, now).terms
  page = query.page(
    "allowances in {id}",
    rows_after: last_id => state.employees.all().after(last_id),
    id_of: listed => listed.employee,
    (seller, employee) => ListedAllowance {
      employee: seller,
      name: employee.name,
      allowance: Flat(view(state.allowance((id, seller), terms, employee))),
    },
  )

  shares = state.employees.keys_in(:all).sum(seller => {
    employee = state.employees.get(seller) else panic("that's one of the table's keys")
    state.allowance((id, seller), terms, employee).shares
  })

  AllowanceList { shares, allowances: page.items, next: page.next }
}

data PersonalLimit is Json { max_shares: Shares }

fn put_limit(
  caller: Staff<Text>,
  request: Request,
  id: Str,
  employee: Str,
  limit: PersonalLimit,
) -> Response {
  database.write(request, caller, (state, tx) => {
    tx.log_after_commit("finance: {caller.id} saved a limit of {employee} in buyback {id}")
    save_limit(edit state, (id, employee), limit.max_shares, tx.now)
  })
}

pub fn save_limit(edit state: State, entry: Entry, max_shares: Shares, now: Moment) -> Response {
  terms = buybacks.find_open(state, entry.0, now).terms
  employee = error.found(state.employees.get(entry.1))
  state.personal_limits.put(entry, max_shares)
  http.json_of(200, view(state.allowance(entry, terms, employee)))
}

fn delete_limit(caller: Staff<Text>, request: Request, id: Str, employee: Str) -> Response {
  database.write(request, caller, (state, tx) => {
    tx.log_after_commit("finance: {caller.id} deleted a limit of {employee} in buyback {id}")
    remove_limit(edit state, (id, employee), tx.now)
  })
}

pub fn remove_limit(edit state: State, entry: Entry, now: Moment) -> Response {
  _ = buybacks.find_open(state, entry.0, now)
  if not state.personal_limits.has(entry) { fail error.not_found() }
  state.personal_limits.remove(entry)
  http.empty(204)
}
