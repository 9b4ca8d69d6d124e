// The routes for employees, their grants and their departures. Finance keeps them all, and an
// employee sees only their own.
import error
import json { Json }
import time { Date }
import server/auth
import server/http { Later, Request, Response, SignedIn, Staff }
import server/members
import server/password_reset
import server/verbs { Verbs }
import ./calendar
import ./grants { Grant, GrantName, max_grants }
import ./paging { PageQuery, ValidLimit }
import ./state { database, Employee, State }
import ./vesting { Schedule }

pub fn add_routes(edit router: http.Router<Text>) {
  router.write("POST /employees", invite)
  router.read("GET /employees", list)
  router.read("GET /employees/:id", show)
  router.write("PUT /employees/:id/grants/:name", put_grant)
  router.write("DELETE /employees/:id/grants/:name", delete_grant)
  router.write("PUT /employees/:id/departure", put_departure)
  router.write("DELETE /employees/:id/departure", delete_departure)
  router.read("GET /me", show_own)
}

data Invitation is Json { name: Text }
pub data EmployeeSummary is Json { id: Text, name: Text }

// The employee chooses their own password with the code in the reply, since whoever knows their
// password can read their offers. Inviting them again before they've done so replaces the code.
fn invite(caller: Staff<Text>, request: Request, invitation: Invitation) -> Response {
  code = auth.new_token()
  database.write(request, caller, (state, tx) => {
    permission = members.as_staff(caller)
    member = password_reset.invite_by_hand(edit tx, invitation.name, code, permission, database)
    if not state.employees.has(member.id) {
      state.employees.insert(member.id, Employee { name: member.name })
    }

    tx.log_after_commit("finance: {caller.id} invited {member.id}")
    summary = EmployeeSummary { id: member.id, name: member.name }
    http.json(201, json.encode(summary)).with_token("code", code)
  })
}

pub data EmployeeList is Json { employees: List<EmployeeSummary>, next: Text? }

fn list(_: Staff<Text>, request: Request, _: ValidLimit, sent: Later<PageQuery>) -> EmployeeList {
  query = paging.read_query(sent)
  database.read(request, state => page_of(state, query))
}

pub fn page_of(state: State, query: PageQuery) -> EmployeeList {
  page = query.page(
    "employees",
    rows_after: last_id => state.employees.all().after(last_id),
    id_of: summary => summary.id,
    (id, employee) => EmployeeSummary { id, name: employee.name },
  )

  EmployeeList { employees: page.items, next: page.next }
}

pub data GrantView is Json { name: Text, schedule: Schedule, vested: Int, sold: Int }

pub data EmployeeView is Json {
  id: Text,
  name: Text,
  left_on: Date?,
  as_of: Date,
  grants: List<GrantView>,
}

fn view(id: Str, employee: Employee, as_of: Date) -> EmployeeView {
  views = employee.grants.map(grant => GrantView {
    name: grant.name,
    schedule: grant.schedule,
    vested: grant.schedule.vested_on(vesting.served_until(as_of, employee.left_on)),
    sold: grant.sold,
  })

  EmployeeView { id, name: employee.name, left_on: employee.left_on, as_of, grants: views }
}

// With a buyback's `vested_by` as `as_of`, this shows what can be offered in it.
data VestingQuery is http.Query { as_of: Date? }

fn look_up(request: Request, id: Str, query: VestingQuery) -> EmployeeView {
  as_of = query.as_of else calendar.company().date_at(Clock.now())
  database.read(request, state => find(state, id, as_of))
}

pub fn find(state: State, id: Str, as_of: Date) -> EmployeeView {
  view(id, error.found(state.employees.get(id)), as_of)
}

fn show(_: Staff<Text>, request: Request, id: Str, query: VestingQuery) -> EmployeeView {
  look_up(request, id, query)
}

fn show_own(caller: SignedIn<Text>, request: Request, query: VestingQuery) -> EmployeeView {
  look_up(request, caller.id, query)
}

// Adds a grant, or replaces its schedule.
fn put_grant(
  caller: Staff<Text>,
  request: Request,
  id: Str,
  name: GrantName,
  schedule: Schedule,
) -> Response {
  database.write(request, caller, (state, tx) => {
    tx.log_after_commit("finance: {caller.id} saved a grant of {id}")
    save_grant(edit state, id, name, schedule, calendar.company().date_at(tx.now))
  })
}

pub fn save_grant(
  edit state: State,
  id: Str,
  name: GrantName,
  schedule: Schedule,
  today: Date,
) -> Response {
  var employee = error.found(state.employees.get(id))
  served = vesting.served_until(today, employee.left_on)
  grants.put(edit employee.grants, name, schedule, served) catch refusal {
    fail match refusal {
      :already_sold(sold, vested) => error.conflict(
        "Only {vested} of the {sold} sold from this grant would have vested by today, or by an earlier left_on.",
        code: "already_sold",
      )
      :too_many_grants =>
        error.conflict("An employee can have at most {max_grants} grants.", code: "too_many_grants")
    }
  }

  state.employees.put(id, employee)
  http.json_of(200, view(id, employee, today))
}

fn delete_grant(caller: Staff<Text>, request: Request, id: Str, name: GrantName) -> Response {
  database.write(request, caller, (state, tx) => {
    tx.log_after_commit("finance: {caller.id} deleted a grant of {id}")
    remove_grant(edit state, id, name)
  })
}

pub fn remove_grant(edit state: State, id: Str, name: GrantName) -> Response {
  var employee = error.found(state.employees.get(id))
  at = error.found(employee.grants.find_where(grant => grant.name == name))
  if employee.grants.remove(at).sold > 0 {
    fail error.conflict(
      "Shares have been sold from this grant, so it can't be deleted.",
      code: "already_sold",
    )
  }

  state.employees.put(id, employee)
  http.empty(204)
}

data Departure is Json { left_on: Date }

fn put_departure(caller: Staff<Text>, request: Request, id: Str, departure: Departure) -> Response {
  database.write(request, caller, (state, tx) => {
    tx.log_after_commit("finance: {caller.id} saved the departure of {id}")
    save_departure(edit state, id, departure.left_on, calendar.company().date_at(tx.now))
  })
}

pub fn save_departure(edit state: State, id: Str, left_on: Date, today: Date) -> Response {
  var employee = error.found(state.employees.get(id))
  employee.left_on = left_on
  if not employee.are_sales_vested() {
    fail error.conflict("Shares have been sold that vested after that day.", code: "already_sold")
  }

  state.employees.put(id, employee)
  http.json_of(200, view(id, employee, today))
}

fn delete_departure(caller: Staff<Text>, request: Request, id: Str) -> Response {
  database.write(request, caller, (state, tx) => {
    tx.log_after_commit("finance: {caller.id} deleted the departure of {id}")
    remove_departure(edit state, id)
  })
}

pub fn remove_departure(edit state: State, id: Str) -> Response {
  var employee = error.found(state.employees.get(id))
  if employee.left_on is none { fail error.not_found() }
  employee.left_on = none
  state.employees.put(id, employee)
  http.empty(204)
}
