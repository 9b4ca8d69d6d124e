// The steps that scenes about several subjects share. A scene runs the real server on a simulated
// network, disk and clock, and starts just after 09:00 UTC on 2027-03-01.
import json { RawJson }
import server/scenarios { Reply, TestClient, anonymous, as_user, start }
import ../amounts { Money }
import ../dates { on }
import ../main
import ../paging

// The server

pub fn with_server(scene: fn()) {
  scenarios.run(
    main.main,
    settings: ["FINANCE_NAME=finance", "FINANCE_PASSWORD=finance password"],
    scene,
  )
}

// Starts the scene an hour before noon UTC on that day, with finance signed in.
pub fn on_the_morning_of(date: Str, scene: fn(TestClient)) {
  with_server(() => {
    scenarios.move_clock(on(date).start_of_day() + 11h - Clock.now())
    scene(log_in("finance"))
  })
}

pub fn restart_as(name: Str, password: Str? = none) {
  start(["FINANCE_NAME={name}", "FINANCE_PASSWORD={password else "{name} password"}"])
}

// Accounts

pub data Person { id: Text, client: TestClient, recovery_code: Text = "" }

pub fn try_log_in(name: Str, password: Str) -> Reply {
  anonymous().post("/login", json.object().put("name", name).put("password", password).finish())
}

pub fn log_in(name: Str) -> TestClient {
  as_user(name).with_login(try_log_in(name, "{name} password"))
}

pub fn with_token(token: Str) -> TestClient {
  as_user("someone").with_header("authorization", "Bearer {token}")
}

pub fn invite(finance: TestClient, name: Str) -> Reply {
  finance.post("/employees", json.object().put("name", name).finish())
}

pub fn join(name: Str, code: Str) -> Reply {
  anonymous()
    .post("/join", json.object().put("code", code).put("password", "{name} password").finish())
}

pub fn hire(finance: TestClient, name: Str) -> Person {
  invitation = invite(finance, name)
  joined = join(name, invitation.text_at("code"))
  expect joined.status() == 200
  Person {
    id: invitation.text_at("id"),
    client: log_in(name),
    recovery_code: joined.text_at("recovery_code"),
  }
}

pub fn try_change_password(client: TestClient, password: Str, new_password: Str) -> Reply {
  client.post(
    "/password",
    json.object().put("password", password).put("new_password", new_password).finish(),
  )
}

pub fn recovery_form(name: Str, code: Str, new_password: Str) -> Text {
  json.object()
    .put("name", name)
    .put("recovery_code", code)
    .put("new_password", new_password)
    .finish()
}

pub fn recover(name: Str, code: Str, new_password: Str = "a recovered password") -> Reply {
  anonymous().post("/recover", recovery_form(name, code, new_password))
}

// Grants and departures

data SentSchedule is json.Json {
  shares: Int,
  starts_on: Text,
  months: Int,
  cliff_months: Int?,
  stops_on: Text?,
}

// Adds a grant, or corrects it. With no `months`, all of its shares vest on `starts_on`.
pub fn save_grant(
  finance: TestClient,
  person: Person,
  name: Str,
  shares: Int,
  starts_on: Str,
  months: Int = 0,
  cliff_months: Int? = none,
  stops_on: Str? = none,
) -> Reply {
  schedule = SentSchedule { shares, starts_on, months, cliff_months, stops_on }
  finance.put("/employees/{person.id}/grants/{name}", json.encode(schedule))
}

pub fn hire_with_shares(finance: TestClient, name: Str, shares: Int) -> Person {
  person = hire(finance, name)
  expect save_grant(finance, person, "{name}-grant", shares, "2020-01-01").status() == 200
  person
}

// 100 of their shares vest on the 15th of each month, from February 2028.
pub fn hire_with_monthly_grant(finance: TestClient, name: Str) -> Person {
  person = hire(finance, name)
  expect save_grant(finance, person, "hire", 4_800, "2028-01-15", months: 48).status() == 200
  person
}

pub fn depart(finance: TestClient, person: Person, left_on: Str) -> Reply {
  finance.put("/employees/{person.id}/departure", json.object().put("left_on", left_on).finish())
}

pub fn shares_sold(person: Person) -> Int { person.client.get("/me").int_at("grants.0.sold") }

// Buybacks

pub const tomorrow = "2027-03-02T09:00:00Z"

pub fn noon_on(date: Str) -> Text { "{date}T12:00:00Z" }

// What finance sends to open a buyback. A field that's none is left out. The server's own types
// aren't used, so that a change to a field's name fails a test.
pub data Terms is json.Json {
  budget: Money = 10_000,
  max_price: Money = 20,
  min_price: Money? = none,
  closes_at: Text = tomorrow,
  max_shares: Int? = none,
  max_percent: Int? = none,
  hold_months: Int? = none,
  leavers_may_sell: Bool? = none,
}

// `raw` sets fields to JSON that `Terms` can't write, such as a null or a value of the wrong type.
pub fn try_open_buyback(
  finance: TestClient,
  terms: Terms = Terms {},
  raw: [(Str, Str)] = [],
) -> Reply {
  var body = json.try_decode<Map<Text, RawJson>>(json.encode(terms)) else panic("that's an object")
  for (field, value) in raw {
    body[field] = RawJson.read_json(value) else panic("that isn't JSON")
  }

  finance.post("/buybacks", json.encode(body))
}

// Returns the path of the new buyback.
pub fn open_buyback(finance: TestClient, terms: Terms = Terms {}, raw: [(Str, Str)] = []) -> Text {
  "/buybacks/{try_open_buyback(finance, terms, raw).text_at("id")}"
}

pub fn set_limit(finance: TestClient, person: Person, buyback: Str, max_shares: Int) -> Reply {
  finance.put("{buyback}/limits/{person.id}", json.object().put("max_shares", max_shares).finish())
}

pub fn has_allowance(person: Person, buyback: Str, shares: Int, limited_by: Str) -> Bool {
  allowance = person.client.get("{buyback}/allowance")
  allowance.int_at("shares") == shares and allowance.text_at("limited_by") == limited_by
}

// Asks for a buyback's list, with a made-up `from` that starts after this person.
pub fn get_after(finance: TestClient, buyback: Str, list: Str, person: Person) -> Reply {
  from = paging.cursor("{list} in {buyback.trim_prefix("/buybacks/")}", person.id)
  finance.get("{buyback}/{list}?from={from}")
}

// Offers and results

data SentTier is json.Json { price: Money, shares: Int }

// Each tier is an asking price and a number of shares.
pub fn offer(person: Person, buyback: Str, tiers: [(Money, Int)], minimum: Int = 0) -> Reply {
  sent = tiers.map(((price, shares)) => SentTier { price, shares })
  person.client.put(
    "{buyback}/offer",
    json.object().put("tiers", sent).put("minimum", minimum).finish(),
  )
}

// The outcome, the shares and the proceeds on their statement.
pub fn result_of(person: Person, buyback: Str) -> (Text, Int, Text) {
  statement = person.client.get("{buyback}/statement")
  (statement.text_at("outcome"), statement.int_at("shares"), statement.json_at("proceeds"))
}

pub fn outcomes_of(people: [Person], buyback: Str) -> List<Text> {
  people.map(person => result_of(person, buyback).0)
}

// The price, the shares and the amount spent in finance's list.
pub fn totals_of(finance: TestClient, buyback: Str) -> (Text, Int, Text) {
  sales = finance.get("{buyback}/sales")
  (sales.json_at("price"), sales.int_at("shares"), sales.json_at("spent"))
}

// Refusals

pub fn is_conflict(reply: Reply, code: Str) -> Bool {
  reply.status() == 409 and reply.text_at("error") == code
}

pub fn is_bad_code(reply: Reply) -> Bool {
  reply.status() == 403 and reply.text_at("error") == "bad_code"
}
