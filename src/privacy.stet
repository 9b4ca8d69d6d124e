// Proves that no reply depends on someone else's offer. Nothing calls this code.
import error
import time { Date }
import server/http { Response, SignedIn, Staff }
import server/private_rows { Private }
import ./buybacks
import ./employees
import ./grants { GrantName }
import ./offer { Offer }
import ./offers
import ./paging { PageQuery }
import ./state { Entry, SealedOffer, State, Terms }
import ./statements
import ./vesting { Schedule }

// Every route that uses the tables, apart from inviting. Add a case for each new one.
pub type Call =
  | list_employees(query: PageQuery)
  | show_employee(id: Text, as_of: Date)
  | put_grant(id: Text, name: GrantName, schedule: Schedule)
  | delete_grant(id: Text, name: GrantName)
  | open_buyback(id: Text, terms: Terms)
  | list_buybacks(query: PageQuery)
  | show_buyback(id: Text)
  | cancel_buyback(id: Text)
  | put_offer(id: Text, new: Offer)
  | show_offer(id: Text)
  | withdraw_offer(id: Text)
  | show_statement(id: Text)
  | list_sales(staff: Staff<Text>, id: Text, query: PageQuery)

fn reply_to(edit state: State, caller: SignedIn<Text>, call: Call, now: Moment) -> Response {
  match call {
    :list_employees(query) => http.json_of(200, employees.page_of(state, query))
    :show_employee(id, as_of) => http.json_of(200, employees.find(state, id, as_of))
    :put_grant(id, name, schedule) => employees.save_grant(edit state, id, name, schedule, now)
    :delete_grant(id, name) => employees.remove_grant(edit state, id, name)
    :open_buyback(id, terms) => buybacks.add(edit state, id, terms, now)
    :list_buybacks(query) => http.json_of(200, buybacks.page_of(state, query, now))
    :show_buyback(id) => http.json_of(200, buybacks.find(state, id, now))
    :cancel_buyback(id) => buybacks.mark_canceled(edit state, id, now)
    :put_offer(id, new) => offers.save(edit state, caller.id, id, new, now)
    :show_offer(id) => http.json_of(200, offers.own_offer(state, caller, id))
    :withdraw_offer(id) => offers.remove(edit state, caller.id, id, now)
    :show_statement(id) => http.json_of(200, statements.own_statement(state, caller, id))
    :list_sales(staff, id, query) =>
      http.json_of(200, statements.page_of_sales(state, staff, id, query))
  }
}

type Outcome = replied(Response) | refused(error.Error)

fn outcome_of(edit state: State, caller: SignedIn<Text>, call: Call, now: Moment) -> Outcome {
  :replied(reply_to(edit state, caller, call, now) catch refusal { return :refused(refusal) })
}

// Making, changing or withdrawing an offer makes no difference to what anyone else is told, even in
// a refusal. Only the closing acts on it.
pub fn offer_changes_no_reply(
  edit state: State,
  caller: SignedIn<Text>,
  call: Call,
  now: Moment,
  entry: Entry,
  other_offer: Private<SealedOffer>?,
) -> ProofOnly<Bool> fails nothing {
  claim result

  if entry.1 == caller.id { return proof_only(true) }
  var other = copy state

  // allow(lost-edit): the copy is only there to be compared
  if other_offer is some(row) { other.offers.put(entry, row) } else { other.offers.remove(entry) }

  first = outcome_of(edit state, caller, call, now)
  second = outcome_of(edit other, caller, call, now)
  proof_only(identical(first, second) and differ_only_in_offer(state, other, entry))
}

// So a write can't copy the offer to where a later request would see it.
spec fn differ_only_in_offer(state: State, other: State, entry: Entry) -> Bool {
  identical(state.employees.contents(), other.employees.contents())
    and identical(state.buybacks.contents(), other.buybacks.contents())
    and identical(state.statements.contents(), other.statements.contents())
    and every key: Entry {
      key == entry or identical(state.offers.row(key), other.offers.row(key))
    }
}
