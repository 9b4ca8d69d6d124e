// Proves that no reply depends on someone else's offer. Nothing calls this code.
import error
import time { Date }
import server/http { Response, SignedIn, Staff }
import server/private_rows { Private }
import server/store
import ./accounts
import ./allowance_routes
import ./amounts { Shares }
import ./buybacks
import ./employees
import ./grants { GrantName }
import ./offer { Offer }
import ./offer_routes
import ./paging { PageQuery }
import ./state { CodeHash, Entry, SealedOffer, State, Terms, unseal }
import ./statements
import ./vesting { Schedule }

// Every route that uses the tables, apart from inviting. Add a case for each new one.
pub type Call =
  | choose_password(next: CodeHash)
  | recover(member: Text, code: Text, next: CodeHash)
  | list_employees(query: PageQuery)
  | show_employee(id: Text, as_of: Date)
  | put_grant(id: Text, name: GrantName, schedule: Schedule, today: Date)
  | delete_grant(id: Text, name: GrantName)
  | put_departure(id: Text, left_on: Date, today: Date)
  | delete_departure(id: Text)
  | open_buyback(id: Text, terms: Terms)
  | list_buybacks(query: PageQuery)
  | show_buyback(id: Text)
  | cancel_buyback(id: Text)
  | show_allowance(id: Text)
  | list_allowances(id: Text, query: PageQuery)
  | put_limit(entry: Entry, max_shares: Shares)
  | delete_limit(entry: Entry)
  | put_offer(id: Text, new: Offer)
  | show_offer(id: Text)
  | withdraw_offer(id: Text)
  | show_statement(id: Text)
  | list_sales(staff: Staff<Text>, id: Text, query: PageQuery)

fn reply_to(edit state: State, caller: SignedIn<Text>, call: Call, now: Moment) -> Response {
  match call {
    :choose_password(next) => {
      accounts.save_code(edit state, caller.id, next)
      http.empty(200)
    }
    :recover(member, code, next) => {
      accounts.use_code(edit state, member, code, next)
      http.empty(200)
    }
    :list_employees(query) => http.json_of(200, employees.page_of(state, query))
    :show_employee(id, as_of) => http.json_of(200, employees.find(state, id, as_of))
    :put_grant(id, name, schedule, today) =>
      employees.save_grant(edit state, id, name, schedule, today)
    :delete_grant(id, name) => employees.remove_grant(edit state, id, name)
    :put_departure(id, left_on, today) => employees.save_departure(edit state, id, left_on, today)
    :delete_departure(id) => employees.remove_departure(edit state, id)
    :open_buyback(id, terms) => buybacks.add(edit state, id, terms, now)
    :list_buybacks(query) => http.json_of(200, buybacks.page_of(state, query, now))
    :show_buyback(id) => http.json_of(200, buybacks.find(state, id, now))
    :cancel_buyback(id) => buybacks.mark_canceled(edit state, id, now)
    :show_allowance(id) => http.json_of(200, allowance_routes.own_allowance(state, caller, id, now))
    :list_allowances(id, query) =>
      http.json_of(200, allowance_routes.page_of(state, id, query, now))
    :put_limit(entry, max_shares) => allowance_routes.save_limit(edit state, entry, max_shares, now)
    :delete_limit(entry) => allowance_routes.remove_limit(edit state, entry, now)
    :put_offer(id, new) => offer_routes.save(edit state, caller.id, id, new, now)
    :show_offer(id) => http.json_of(200, offer_routes.own_offer(state, caller, id))
    :withdraw_offer(id) => offer_routes.remove(edit state, caller.id, id, now)
    :show_statement(id) => http.json_of(200, statements.own_statement(state, caller, id))
    :list_sales(staff, id, query) =>
      http.json_of(200, statements.page_of_sales(state, staff, id, query))
  }
}

type Outcome = replied(Response) | refused(error.Error)

fn outcome_of(edit state: State, caller: SignedIn<Text>, call: Call, now: Moment) -> Outcome {
  :replied(reply_to(edit state, caller, call, now) catch refusal { return :refused(refusal) })
}

// Other people's offers, and how many they've saved, make no difference to what the caller is told,
// even in a refusal. Only the closing acts on them.
pub fn offers_change_no_reply(
  edit state: State,
  caller: SignedIn<Text>,
  call: Call,
  now: Moment,
  take other_offers: store.Table<Entry, Private<SealedOffer>>,
  other_count: Int,
) -> ProofOnly<Bool> fails nothing {
  claim result

  var other = copy state

  // allow(lost-edit): the copy is only there to be compared
  other.offers = other_offers
  other.offers_saved = other_count

  spec were_alike = look_alike(state, other, caller.id)
  first = outcome_of(edit state, caller, call, now)
  second = outcome_of(edit other, caller, call, now)

  // Saving an offer is the hard case, since its number differs.
  prove if were_alike and call is :put_offer(_, _) { identical(first, second) }
  prove if were_alike and call is :put_offer(_, _) { have_same_tables(state, other) }
  prove if were_alike and call is :put_offer(_, _) {
    every entry: Entry {
      if entry.1 == caller.id { have_same_offer(state, other, entry) }
    }
  }

  prove if were_alike and call is :put_offer(_, _) { look_alike(state, other, caller.id) }

  // The list of allowances is slow to prove along with the others.
  prove if were_alike and call is :list_allowances(_, _) { identical(first, second) }

  // There are too many routes to search all at once.
  prove if were_alike { identical(first, second) } by { cases call }
  prove if were_alike { have_same_tables(state, other) } by { cases call }
  prove if were_alike { look_alike(state, other, caller.id) } by { cases call }

  // They stay alike, so a write can't copy an offer to where a later request would see it.
  proof_only(not were_alike or (identical(first, second) and look_alike(state, other, caller.id)))
}

// Whether the states differ only in other people's offers, and in the numbers of this seller's.
spec fn look_alike(state: State, other: State, seller: Str) -> Bool {
  have_same_tables(state, other) and every entry: Entry {
    if entry.1 == seller { have_same_offer(state, other, entry) }
  }
}

spec fn have_same_tables(state: State, other: State) -> Bool {
  identical(state.employees.contents(), other.employees.contents())
    and identical(state.buybacks.contents(), other.buybacks.contents())
    and identical(state.statements.contents(), other.statements.contents())
    and identical(state.recovery_codes.contents(), other.recovery_codes.contents())
    and identical(state.personal_limits.contents(), other.personal_limits.contents())
}

spec fn have_same_offer(state: State, other: State, entry: Entry) -> Bool {
  (one, another) = (unseal(state.offers, entry), unseal(other.offers, entry))
  state.offers.has(entry) == other.offers.has(entry)
    and identical(one?.offer, another?.offer)
    and identical(one?.saved_at, another?.saved_at)
}
