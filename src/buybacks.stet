// The routes for buybacks. Finance opens them, and every employee may see their terms and price.
import error
import format { Flat }
import json { Json }
import time { Date }
import server/http { Later, Request, Response, SignedIn, Staff }
import server/verbs { Verbs }
import ./allowance { Limits }
import ./amounts { PositiveMoney }
import ./calendar
import ./paging { PageQuery, ValidLimit }
import ./state { Buyback, database, State, Terms }

pub fn add_routes(edit router: http.Router<Text>) {
  router.write("POST /buybacks", open)
  router.read("GET /buybacks", list)
  router.read("GET /buybacks/:id", show)
  router.write("POST /buybacks/:id/cancel", cancel)
}

// Fails unless there's such a buyback, and it still takes offers.
pub fn find_open(state: State, id: Str, now: Moment) -> Buyback {
  buyback = error.found(state.buybacks.get(id))
  if not buyback.is_open(now) {
    fail error.conflict("The buyback isn't open.", code: "not_open")
  }

  buyback
}

pub type Phase = open | closing | closed | canceled

pub data BuybackView is Json {
  id: Text,
  status: Phase,
  budget: PositiveMoney,
  max_price: PositiveMoney?,
  min_price: PositiveMoney?,
  closes_at: Moment,
  vested_by: Date,
  limits: Flat<Limits>,
  price: PositiveMoney?,
}

fn view(id: Str, buyback: Buyback, now: Moment) -> BuybackView {
  Terms { budget, max_price, min_price, closes_at, vested_by, limits } = buyback.terms
  status: Phase = match buyback.status {
    :open => if buyback.is_open(now) { :open } else { :closing }
    :closed(_) => :closed
    :canceled => :canceled
  }

  BuybackView {
    id,
    status,
    budget,
    max_price,
    min_price,
    closes_at,
    vested_by,
    limits: Flat(limits),
    price: buyback.purchase()?.price,
  }
}

data NewBuyback is Json {
  budget: PositiveMoney,
  closes_at: Text,
  max_price: PositiveMoney,
  min_price: PositiveMoney?,
  limits: Flat<Limits>,
}

// Only a buyback that an earlier release saved can be without a `max_price`.
type NewTerms = Terms where it.max_price is not none

fn NewBuyback.terms(self) -> NewTerms? {
  require (@min_price else @max_price) <= @max_price

  closes_at = Moment.from_ms((try time.parse(@closes_at)).ms())  // as precise as a change's `now`
  written = try Date.parse(@closes_at.first_bytes(10))
  vested_by = calendar.company().closing_day(closes_at, written)
  Terms {
    budget: @budget,
    max_price: @max_price,
    min_price: @min_price,
    closes_at,
    vested_by,
    limits: @limits.value,
  }
}

fn open(caller: Staff<Text>, request: Request, new: NewBuyback) -> Response {
  if new.min_price is some(floor) and floor > new.max_price {
    fail error.with_field(error.bad_request("must be at most max_price"), "min_price")
  }

  terms = error.check_field("closes_at", new.terms(), "must be like 2027-06-30T17:00:00-07:00")
  database.write(request, caller, (state, tx) => {
    id = tx.new_id()
    tx.log_after_commit("finance: {caller.id} opened buyback {id}")
    add(edit state, id, terms, tx.now)
  })
}

pub fn add(edit state: State, id: Str, terms: Terms, now: Moment) -> Response {
  buyback = Buyback { terms }
  error.check(buyback.is_open(now), "closes_at must be in the future.")
  if state.buybacks.has_conflict(id, buyback) {
    fail error.conflict("Another buyback is still open.", code: "already_open")
  }

  state.buybacks.insert(id, buyback)
  http.json_of(201, view(id, buyback, now))
}

pub data BuybackList is Json { buybacks: List<BuybackView>, next: Text? }

fn list(_: SignedIn<Text>, request: Request, _: ValidLimit, sent: Later<PageQuery>) -> BuybackList {
  query = paging.read_query(sent)
  now = Clock.now()
  database.read(request, state => page_of(state, query, now))
}

pub fn page_of(state: State, query: PageQuery, now: Moment) -> BuybackList {
  newest_first = query.page(
    "buybacks",
    rows_after: last_id => state.buybacks.all().before(last_id).reversed(),
    id_of: buyback => buyback.id,
    (id, buyback) => view(id, buyback, now),
  )

  BuybackList { buybacks: newest_first.items, next: newest_first.next }
}

fn show(_: SignedIn<Text>, request: Request, id: Str) -> BuybackView {
  now = Clock.now()
  database.read(request, state => find(state, id, now))
}

pub fn find(state: State, id: Str, now: Moment) -> BuybackView {
  view(id, error.found(state.buybacks.get(id)), now)
}

fn cancel(caller: Staff<Text>, request: Request, id: Str) -> Response {
  database.write(request, caller, (state, tx) => {
    tx.log_after_commit("finance: {caller.id} canceled buyback {id}")
    mark_canceled(edit state, id, tx.now)
  })
}

pub fn mark_canceled(edit state: State, id: Str, now: Moment) -> Response {
  var buyback = find_open(state, id, now)
  buyback.status = :canceled
  state.buybacks.put(id, buyback)
  http.json_of(200, view(id, buyback, now))
}
