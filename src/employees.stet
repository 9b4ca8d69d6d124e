// The routes for the list of employees, which finance keeps.
import error
import json { Json }
import server/auth
import server/http { Request, Response, SignedIn, Staff }
import server/members
import server/password_reset
import server/verbs { Verbs }
import ./state { database, Employee }

pub fn add_routes(edit router: http.Router<Text>) {
  router.write("POST /employees", invite)
  router.read("GET /me", show_own)
}

data Invitation is Json { name: Text }
data EmployeeSummary is Json { id: Text, name: Text }

// The employee chooses their own password with the code in the reply, since whoever knows their
// password can read their offers. Inviting them again before they've done so replaces the code.
fn invite(caller: Staff<Text>, request: Request, invitation: Invitation) -> Response {
  code = auth.new_token()
  database.write(request, caller, (state, tx) => {
    permission = members.as_staff(caller)
    member = password_reset.invite_by_hand(edit tx, invitation.name, code, permission, database)
    if not state.employees.has(member.id) {
      state.employees.insert(member.id, Employee { name: member.name })
    }

    summary = EmployeeSummary { id: member.id, name: member.name }
    http.json(201, json.encode(summary)).with_token("code", code)
  })
}

fn show_own(caller: SignedIn<Text>, request: Request) -> EmployeeSummary {
  database.read(request, state => {
    EmployeeSummary { id: caller.id, name: error.found(state.employees.get(caller.id)).name }
  })
}
