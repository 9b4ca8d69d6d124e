// Accepting an invitation, logging in and out, and changing a password.
import json { Json }
import server/account
import server/auth
import server/http { Anyone, NoLimit, Request, Response, SignedIn }
import server/members
import server/password_reset
import server/saved_state { Draft }
import server/verbs { Verbs }
import ./state { CodeHash, database, State }

pub fn add_routes(edit router: http.Router<Text>) {
  router.write("POST /logout", log_out)

  // These hash a password, so they get a longer time limit.
  router.with(members.slow, group => {
    group.write("POST /join", join)
    group.write("POST /login", log_in)
    group.write("POST /password", change_password)
  })
}

data Acceptance is Json { code: Text, password: account.Password }

// The library limits the rate of this and of logging in.
fn join(_: Anyone<NoLimit>, request: Request, form: Acceptance) -> Response {
  code = auth.new_token()
  password_reset.finish(request, form.code, form.password, database, (Draft { state, tx }, _) => {
    save_code(edit state, tx.user_id, code.hash)
    http.empty(200).with_token("recovery_code", code)
  })
}

fn log_in(_: Anyone<NoLimit>, request: Request) -> Response {
  members.log_in_by_name(request, database)
}

fn log_out(caller: SignedIn<Text>, request: Request) -> Response {
  members.log_out(request, caller, database)
}

data PasswordChange is Json { password: account.Password, new_password: account.Password }

fn change_password(caller: SignedIn<Text>, request: Request, form: PasswordChange) -> Response {
  code = auth.new_token()
  members.new_password(
    request,
    caller,
    form.password,
    form.new_password,
    database,
    (Draft { state, tx }, member) => {
      save_code(edit state, tx.user_id, code.hash)
      member.to_response().with_token("recovery_code", code)
    },
  )
}

pub fn save_code(edit state: State, member: Str, hash: CodeHash) {
  state.recovery_codes.put(member, hash)
}
