// The routes with which an employee makes, reads and withdraws their own offer.
import error
import json { Json }
import server/http { Request, Response, SignedIn }
import server/private_rows { Private }
import server/verbs { Verbs }
import ./access
import ./buybacks
import ./grants
import ./offer { Offer, Tier }
import ./state { database, SealedOffer }

pub fn add_routes(edit router: http.Router<Text>) {
  router.write("PUT /buybacks/:id/offer", put)
  router.read("GET /buybacks/:id/offer", show)
  router.write("DELETE /buybacks/:id/offer", withdraw)
}

data OfferView is Json { tiers: List<Tier>, minimum: Int, saved_at: Moment }

fn view(sealed: SealedOffer) -> OfferView {
  OfferView { tiers: sealed.offer.tiers, minimum: sealed.offer.minimum, saved_at: sealed.saved_at }
}

fn put(caller: SignedIn<Text>, request: Request, id: Str, new: Offer) -> Response {
  database.write(request, caller, (state, tx) => {
    employee = state.employees.get(tx.user_id)
      else fail error.forbidden("Only employees can offer shares.", code: "not_an_employee")
    terms = buybacks.find_open(state, id, tx.now).terms
    if not new.tiers.all(tier => terms.may_pay(tier.price)) {
      fail error.conflict(
        "An asking price is above the buyback's max_price.",
        code: "above_max_price",
      )
    }

    available = grants.available_on(employee.grants, terms.vested_by)
    if new.total_shares() > available {
      fail error.conflict(
        "You'll have {available} vested, unsold shares at closing.",
        code: "not_enough_shares",
      )
    }

    sealed = SealedOffer { offer: new, saved_at: tx.now }
    state.offers.put((id, tx.user_id), Private(tx.user_id, sealed))
    http.json_of(200, view(sealed))
  })
}

fn show(caller: SignedIn<Text>, request: Request, id: Str) -> OfferView {
  database.read(request, state => {
    stored = error.found(state.offers.get((id, caller.id)))
    view(error.found(access.read_own_offer(caller, stored)))
  })
}

fn withdraw(caller: SignedIn<Text>, request: Request, id: Str) -> Response {
  database.write(request, caller, (state, tx) => {
    _ = buybacks.find_open(state, id, tx.now)
    if not state.offers.has((id, tx.user_id)) { fail error.not_found() }
    state.offers.remove((id, tx.user_id))
    http.empty(204)
  })
}
