// Accepting an invitation, logging in and out, and changing or recovering a password.
import error
import json { Json }
import sha256
import server/account
import server/auth
import server/http { Anyone, NoLimit, Request, Response, SignedIn }
import server/members
import server/password_reset
import server/rate
import server/rules
import server/saved_state { Draft }
import server/verbs { Verbs }
import ./state { CodeHash, database, State }

pub fn add_routes(edit router: http.Router<Text>) {
  router.write("POST /logout", log_out)

  // These hash a password, so they get a longer time limit.
  router.with(members.slow, group => {
    group.write("POST /join", join)
    group.write("POST /login", log_in)
    group.write("POST /password", change_password)
    group.write("POST /recover", recover)
  })
}

data Acceptance is Json { code: Text, password: account.Password }

// The library limits the rate of this and of logging in.
fn join(_: Anyone<NoLimit>, request: Request, form: Acceptance) -> Response {
  code = auth.new_token()
  password_reset.finish(request, form.code, form.password, database, (Draft { state, tx }, _) => {
    save_code(edit state, tx.user_id, code.hash)
    http.empty(200).with_token("recovery_code", code)
  })
}

fn log_in(_: Anyone<NoLimit>, request: Request) -> Response {
  members.log_in_by_name(request, database)
}

fn log_out(caller: SignedIn<Text>, request: Request) -> Response {
  members.log_out(request, caller, database)
}

data PasswordChange is Json { password: account.Password, new_password: account.Password }

fn change_password(caller: SignedIn<Text>, request: Request, form: PasswordChange) -> Response {
  code = auth.new_token()
  members.new_password(
    request,
    caller,
    form.password,
    form.new_password,
    database,
    (Draft { state, tx }, member) => {
      save_code(edit state, tx.user_id, code.hash)
      member.to_response().with_token("recovery_code", code)
    },
  )
}

pub fn save_code(edit state: State, member: Str, hash: CodeHash) {
  state.recovery_codes.put(member, hash)
}

// The limit is for each address. With one for each account, a stranger could keep its owner out.
type RecoveryTries {}

RecoveryTries is http.Limit {
  rate = rate.Rate { name: "recovery tries", n: 1, per: 1s, burst: 30 }
}

// `new_password` is a Text because `hash_password` takes one, so never log this.
data Recovery is Json { name: Text, recovery_code: Text, new_password: Text }

fn recover(_: Anyone<RecoveryTries>, form: Recovery) -> Response {
  claim before members.set_password(_, id, _, _, _) {
    use_code(member: id, code: form.recovery_code) returned _
  }

  // A wrong guess is refused before it costs a password hash, or holds up other changes.
  member = database.members().by_name(form.name) else fail bad_code()
  if member.disabled { fail bad_code() }
  check_code(database.state(), member.id, form.recovery_code)
  password = members.hash_password(form.new_password, database)

  // The code works once, so this needs no idempotency key, and keeps no reply in memory for one.
  next = auth.new_token()
  database.change(rules.no_caller(), (state, tx) => {
    use_code(edit state, member.id, form.recovery_code, next.hash)
    members.set_password(edit tx, member.id, password, members.allowed_by_app(), database)
  })

  http.empty(200).with_token("recovery_code", next)
}

// Replaces the member's code, but only for someone who has it.
pub fn use_code(edit state: State, member: Str, code: Str, next: CodeHash) {
  claim succeeds == ((old state).recovery_codes.row(member) == some(sha256.sha256_of(code)))
  claim if succeeds { state.recovery_codes.row(member) == some(next) }
  claim if fails { identical(state, old state) }
  claim state.recovery_codes.differs_only_at((old state).recovery_codes, member)
  claim identical(state, State { ..old state, recovery_codes: state.recovery_codes })

  check_code(state, member, code)
  save_code(edit state, member, next)
}

fn check_code(state: State, member: Str, code: Str) {
  latest = state.recovery_codes.get(member) else fail bad_code()
  if not sha256.constant_time_eq(sha256.sha256(code), latest) { fail bad_code() }
}

fn bad_code() -> error.Error { error.forbidden(code: "bad_code") }
