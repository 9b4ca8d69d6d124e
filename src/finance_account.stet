// Only one finance account works, and `FINANCE_NAME` says which.
import settings
import server/members { Member, Members }
import server/rules
import server/saved_state { Tx }
import ./state { database, finance_role }

// Call this before serving. If the name isn't set, is an employee's or can't be added, nobody's
// access changes.
pub fn appoint() {
  name = settings.text("FINANCE_NAME") else return
  if database.members().by_name(name) is some(member) and member.role >= finance_role {
    // An ordinary restart saves nothing, so that it still works on a full disk.
    if with_wrong_access(database.members(), member.id).is_empty() { return }
    return database.change(rules.no_caller(), (_, tx) => hand_over(edit tx, member.id))
  }

  // This is one change, so a crash can't leave both the new account and the old one working.
  members.add_admin_from_env_with(
    "FINANCE_NAME",
    "FINANCE_PASSWORD",
    database,
    role: finance_role,
    (draft, added) => hand_over(edit draft.tx, added.id),
  )
}

// The named account if it's shut out, and each other finance account that isn't.
fn with_wrong_access(all: Members, named_id: Str) -> List<Member> {
  all.list().items
    .filter(member => member.role >= finance_role and member.disabled == (member.id == named_id))
}

// Lets this finance account in, and shuts out the others, which ends their sessions.
fn hand_over(edit tx: Tx, id: Str) {
  tx.allow_when_full()
  for member in with_wrong_access(tx.members, id) {
    if member.id == id {
      members.enable(edit tx, member.id, members.allowed_by_app(), database)
      tx.log_after_commit("finance: {member.id} was let back in")
    } else {
      members.disable(edit tx, member.id, members.allowed_by_app(), database)
      tx.log_after_commit("finance: {member.id} was shut out")
    }
  }
}
