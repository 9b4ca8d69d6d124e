// The routes with which an employee makes, reads and withdraws their own offer.
import error
import json { Json }
import server/http { Request, Response, SignedIn }
import server/private_rows { Private }
import server/rate
import server/verbs { Verbs }
import ./access
import ./allowance { Allowance }
import ./buybacks
import ./offer { Offer, Tier }
import ./state { database, SealedOffer, State }

pub fn add_routes(edit router: http.Router<Text>) {
  router.write("PUT /buybacks/:id/offer", put)
  router.read("GET /buybacks/:id/offer", show)
  router.write("DELETE /buybacks/:id/offer", withdraw)
}

pub data OfferView is Json { tiers: List<Tier>, minimum: Int, saved_at: Moment }

fn view(sealed: SealedOffer) -> OfferView {
  OfferView { tiers: sealed.offer.tiers, minimum: sealed.offer.minimum, saved_at: sealed.saved_at }
}

const keyed_writes = rate.Rate { name: "keyed offer writes", n: 100, per: 24h }

// The reply to a write with an idempotency key stays in memory for a day. Without this limit, an
// employee could use up the memory that a closing needs.
fn limit_kept_replies(caller: SignedIn<Text>, request: Request) {
  if request.header("idempotency-key") is not none { rate.enforce(keyed_writes, caller.id) }
}

fn put(caller: SignedIn<Text>, request: Request, id: Str, new: Offer) -> Response {
  limit_kept_replies(caller, request)
  database.write(request, caller, (state, tx) => save(edit state, tx.user_id, id, new, tx.now))
}

pub fn save(edit state: State, seller: Str, id: Str, new: Offer, now: Moment) -> Response {
  employee = state.employees.get(seller)
    else fail error.forbidden("Only employees can offer shares.", code: "not_an_employee")
  terms = buybacks.find_open(state, id, now).terms
  if not new.tiers.all(tier => terms.may_pay(tier.price)) {
    fail error.conflict(
      "An asking price is above the buyback's max_price.",
      code: "above_max_price",
    )
  }

  check_shares(new.total_shares(), state.allowance((id, seller), terms, employee))
  state.offers_saved += 1
  sealed = SealedOffer { offer: new, saved_at: now, number: state.offers_saved }
  state.offers.put((id, seller), Private(seller, sealed))
  http.json_of(200, view(sealed))
}

fn check_shares(shares: Int, allowance: Allowance) {
  if shares > allowance.vested_unsold {
    fail error.conflict(
      "You'll have {allowance.vested_unsold} vested, unsold shares at closing.",
      code: "not_enough_shares",
    )
  }

  if shares > allowance.shares {
    fail error.conflict(
      "You may sell at most {allowance.shares} shares in this buyback.",
      code: "over_limit",
    )
  }
}

fn show(caller: SignedIn<Text>, request: Request, id: Str) -> OfferView {
  database.read(request, state => own_offer(state, caller, id))
}

pub fn own_offer(state: State, caller: SignedIn<Text>, id: Str) -> OfferView {
  stored = error.found(state.offers.get((id, caller.id)))
  view(error.found(access.read_own_offer(caller, stored)))
}

fn withdraw(caller: SignedIn<Text>, request: Request, id: Str) -> Response {
  limit_kept_replies(caller, request)
  database.write(request, caller, (state, tx) => remove(edit state, tx.user_id, id, tx.now))
}

pub fn remove(edit state: State, seller: Str, id: Str, now: Moment) -> Response {
  _ = buybacks.find_open(state, id, now)
  if not state.offers.has((id, seller)) { fail error.not_found() }
  state.offers.remove((id, seller))
  http.empty(204)
}
