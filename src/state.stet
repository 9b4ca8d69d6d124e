// The stored data, and the rules that every change to it has to pass.
import server/saved_state { Tx }
import server/store
import ./grants { Grant }

// The role of the finance account. Employees have role 0.
pub const finance_role = 1

// These quotas keep a closing small enough to be one change.
pub const max_employees = 2_000
pub const max_grants = 50

// The grants are in the order that they're sold from.
pub data Employee { name: Text, grants: List<Grant> = [] } where grants.size <= max_grants

pub type State {
  pub employees: store.Table<Text, Employee> = store.Table(),  // by member id
}

pub State is store.Tables

pub const database = saved_state.Database<State>.new()

pub State is saved_state.Stored {
  keeps_members = true

  fn rules(before: State, after: State, edit tx: Tx) {
    // A new table won't compile until it's listed here.
    State { employees } = after

    is_finance = tx.role >= finance_role
    tx.guard_rule(
      "only finance adds or changes an employee",
      employees.all_changes(before.employees, (_, _, _) => is_finance),
    )

    tx.guard_rule(
      "there are at most 2,000 employees",
      employees.size() <= max_employees,
      message: "There can be at most 2,000 employees.",
    )
  }
}
