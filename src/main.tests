// These tests run the real server on a simulated network, disk and clock. Each scene starts just
// after 09:00 UTC on 2027-03-01.
import json
import server/access_test { Customer }
import server/request_search
import server/scenarios { Reply, TestClient, anonymous, as_user, day, kill, start, wait }

fn with_server(scene: fn()) {
  scenarios.run(
    main,
    settings: ["FINANCE_NAME=finance", "FINANCE_PASSWORD=finance password"],
    scene,
  )
}

fn try_log_in(name: Str, password: Str) -> Reply {
  anonymous().post("/login", json.object().put("name", name).put("password", password).finish())
}

fn log_in(name: Str) -> TestClient {
  as_user(name).with_login(try_log_in(name, "{name} password"))
}

fn invite(finance: TestClient, name: Str) -> Reply {
  finance.post("/employees", json.object().put("name", name).finish())
}

fn join(name: Str, code: Str) -> Reply {
  anonymous()
    .post("/join", json.object().put("code", code).put("password", "{name} password").finish())
}

data Person { id: Text, client: TestClient }

fn hire(finance: TestClient, name: Str) -> Person {
  invitation = invite(finance, name)
  expect join(name, invitation.text_at("code")).status() == 204
  Person { id: invitation.text_at("id"), client: log_in(name) }
}

test "only the latest invitation works, and only once" with scenarios {
  with_server(() => {
    finance = log_in("finance")
    (first, second) = (invite(finance, "ann"), invite(finance, "ann"))
    expect first.text_at("id") == second.text_at("id")

    kill()
    start([])
    expect join("ann", first.text_at("code")).status() == 403
    expect join("ann", second.text_at("code")).status() == 204
    expect join("ann", second.text_at("code")).status() == 403
  })
}

test "finance can't take over an account, and an employee can't invite" with scenarios {
  with_server(() => {
    finance = log_in("finance")
    ann = hire(finance, "ann")
    expect ann.client.get("/me").text_at("id") == ann.id
    expect invite(finance, "ann").status() == 409
    expect invite(ann.client, "bo").status() == 403
  })
}

test "a new password replaces the old one" with scenarios {
  with_server(() => {
    ann = hire(log_in("finance"), "ann")
    change = `{"password":"ann password","new_password":"something else"}`
    expect ann.client.post("/password", change).status() == 200
    expect try_log_in("ann", "ann password").status() == 401
    expect try_log_in("ann", "something else").status() == 200
  })
}

// A grant whose shares all vested on `date`.
fn grant(finance: TestClient, person: Person, name: Str, shares: Int, date: Str) -> Reply {
  body = json.object().put("shares", shares).put("starts_on", date).put("months", 0).finish()
  finance.put("/employees/{person.id}/grants/{name}", body)
}

test "finance records, corrects and deletes grants, and the employee sees them vest"
    with scenarios {
  with_server(() => {
    finance = log_in("finance")
    ann = hire(finance, "ann")
    path = "/employees/{ann.id}/grants/hire"
    schedule = `{"shares":4800,"starts_on":"2026-03-02","months":48,"cliff_months":12}`
    expect ann.client.put(path, schedule).status() == 403
    expect finance.put(path, schedule.replace(":48,", ":6,")).status() == 400
    expect finance.put("/employees/nobody/grants/hire", schedule).status() == 404
    expect finance.put(path, schedule.replace("4800", "480")).status() == 200
    expect finance.put(path, schedule).int_at("grants.0.vested") == 0
    wait(day)
    expect ann.client.get("/me").int_at("grants.0.vested") == 1_200

    expect grant(finance, ann, "older", 5, "2020-01-01").text_at("grants.0.name") == "older"
    expect finance.delete(path).status() == 204 and finance.delete(path).status() == 404
    expect finance.get("/employees/{ann.id}").int_at("grants.size") == 1
  })
}

test "an employee has at most 50 grants, which can still be corrected" with scenarios {
  with_server(() => {
    finance = log_in("finance")
    ann = hire(finance, "ann")
    for i in 0..50 {
      expect grant(finance, ann, "g{i}", 1, "2020-01-01").status() == 200
    }

    expect grant(finance, ann, "g50", 1, "2020-01-01").text_at("error") == "too_many_grants"
    expect grant(finance, ann, "g49", 2, "2020-01-01").status() == 200
  })
}

test "finance pages through the employees" with scenarios {
  with_server(() => {
    finance = log_in("finance")
    for name in ["ann", "bo", "cy"] { _ = invite(finance, name) }
    first = finance.get("/employees?limit=2")
    expect first.int_at("employees.size") == 2
    expect finance.get("/employees?from={first.text_at("next")}").int_at("employees.size") == 1
  })
}

// One employee, for the tests that find every route by themselves.
fn set_up_customer(name: Str) -> Customer {
  finance = log_in("finance")
  person = hire(finance, name)
  _ = grant(finance, person, "{name}-grant", 10, "2020-01-01")
  password = "{name} password"
  change = json.object().put("password", password).put("new_password", password).finish()
  owner = as_user(name).with_login(person.client.post("/password", change))
  spare = log_in(name)
  Customer {
    people: [owner],
    staff: [finance],
    staff_only: ["/employees/*"],
    leavers: [(spare, spare.new_request("POST", "/logout", ""))],
  }
}

test "each route keeps employees apart" with scenarios {
  set_time_limit(5m)

  // An invitation's code is for someone who can't sign in yet, so it works for whoever holds it.
  access_test.run(with_server, set_up_customer, [:shared_input("POST /join", "code")])
}

test "no sequence of requests breaks a rule" (seed: request_search.Seed) with scenarios {
  request_search.run(with_server, seed, set_up_customer)
}
