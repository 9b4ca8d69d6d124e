// A service that spends a fixed budget on employees' sealed offers of shares. NOTES.md lists what
// must always hold, and README.md says what's proved and what's only tested.

import cores
import settings
import system
import server/auth
import server/config
import server/http
import server/members
import server/private_rows
import server/saved_state
import server/store
import ./access
import ./accounts
import ./allowance_routes
import ./buybacks
import ./calendar
import ./closing
import ./employees
import ./finance_account
import ./offer_routes
import ./privacy
import ./state { database, finance_role }
import ./statements

// Only its owner and the closing, with its audit, can open a sealed offer. This trusts sign-in, and
// doesn't cover the data's files.
claim never uses private_rows.read_as except [
  access.read_own_offer,
  access.read_own_statement,
  access.read_sale,
  closing.close,
  state.State.rules,
]

// That's the other way into a sealed row, and any code can search an index.
claim never uses private_rows.Private.read_for_index

// No other route sets someone's password, not even one of finance's. The library's own ways to
// choose one take an invitation, or the old password.
claim never uses members.set_password except [accounts.recover]

// The store takes a bad cursor for the first page, so no list may hand it one from a client.
claim before store.Iter.page(_, cursor, _, _, _) { cursor == "" }

fn add_routes(edit router: http.Router<Text>) {
  accounts.add_routes(edit router)
  employees.add_routes(edit router)
  buybacks.add_routes(edit router)
  allowance_routes.add_routes(edit router)
  offer_routes.add_routes(edit router)
  statements.add_routes(edit router)
  closing.add_job(edit router)
  router.health("/healthz", () => true)
}

fn sign_in(request: http.SignInRequest) -> auth.SignIn<Text> {
  members.identify_caller(request, database.members())
}

fn main() {
  system.private_file_modes()  // so that this machine's other users can't read what it saves
  host = settings.host("HOST") else "127.0.0.1"
  port = settings.port("PORT") else 8080
  http_config = http.Config {
    max_body: 65_536,
    staff_role: finance_role,
    audit_before_write: false,  // Those lines would say who has made an offer.
  }

  // Check the settings first, since opening the data may upgrade it, and that can't be undone.
  http_config.validate(host)
  company_calendar = calendar.from_settings()
  with settings.Given = settings.give(company_calendar), saved_state.Store = database.open() {
    finance_account.appoint()
    cores.each(config.core_count(port), _ => {
      http.serve(
        host,
        port,
        http_config,
        sign_in,
        http.coded_errors,
        add_routes,
        store: database.upkeep(),
      )
    })
  }
}
