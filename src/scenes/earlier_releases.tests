// Data that earlier releases saved still opens, and means what it did.
import server/scenarios { day, start, wait }
import ../main
import ./helpers {
  is_bad_code, log_in, offer, outcomes_of, Person, recover, restart_as, totals_of,
  try_change_password, try_log_in, with_token,
}

// The data that commit 1af8bc7 saved in a scene, with the finance accounts `first` and `second`.
// Each of two buybacks has a budget of 10,000 and a `min_price` of 10, and in each Ann offered
// 2,000 at 4, all or nothing, Bo 1 at 10 and Cy 800 at 12. One has closed, and the other closes
// tomorrow.
const data_with_two_finance_accounts = embed "../../test/data_with_two_finance_accounts/"

// The data that commit d3d4bc8 saved in a scene. Ann and Bo have joined, and have 100 shares each.
// Ann offers 10 at 50 to a buyback that closes tomorrow, with a budget of 1,000 and no max_price.
const data_without_max_price = embed "../../test/data_without_max_price/"

fn with_data(files: [(Str, [u8])], scene: fn()) {
  scenarios.run(main.main, autostart: false, () => {
    for (name, bytes) in files { scenarios.write_file("data/{name}", bytes) }
    wait(1m)
    start(["TIME_ZONE=America/Los_Angeles"])
    scene()
  })
}

// The data that commit 2920f20 saved in a scene. Ann's grant stopped in 2021, with 100 shares
// vested. She offers 10 at 15 to a buyback that closes at noon tomorrow, with a budget of 1,000. Bo
// has a statement from an earlier one, which bought nothing.
const data_before_limits = embed "../../test/data_before_limits/"

// The data that commit ee35c75 saved in a scene. Ann offers 100 at 4 to a buyback that closes
// tomorrow, with a `max_shares` of 100.
const data_before_min_price = embed "../../test/data_before_min_price/"

test "a buyback that was saved without a max_price still shows, takes offers and closes"
    with scenarios {
  with_data(data_without_max_price, () => {
    (finance, bo) = (log_in("finance"), Person { id: "", client: log_in("bo") })
    buyback = "/buybacks/{finance.get("/buybacks").text_at("buybacks.0.id")}"
    shown = bo.client.get(buyback)
    expect shown.text_at("status") == "open" and not shown.contains("max_price")
    expect offer(bo, buyback, [(60, 5)]).status() == 200

    wait(day)
    sales = finance.get("{buyback}/sales")
    expect sales.json_at("price") == "60.00" and sales.json_at("spent") == "900.00"
  })
}

test "someone who joined before there were codes gets one by changing their password"
    with scenarios {
  name = each("ann", "finance")
  with_data(data_without_max_price, () => {
    for code in ["", "0".repeat(32)] { expect is_bad_code(recover(name, code)) }
    changed = try_change_password(log_in(name), "{name} password", "something else")
    expect recover(name, changed.text_at("recovery_code")).status() == 200
    expect try_log_in(name, "a recovered password").status() == 200
  })
}

test "a buyback that was saved before there were limits closes as it would have" with scenarios {
  with_data(data_before_limits, () => {
    (ann, bo) = (log_in("ann"), log_in("bo"))
    listed = ann.get("/buybacks")
    (buyback, earlier) =
      ("/buybacks/{listed.text_at("buybacks.0.id")}", "/buybacks/{listed.text_at("buybacks.1.id")}")
    expect not ann.get("/me").contains("left_on")
    expect ann.get("{buyback}/allowance").body == `{"shares":100,"limited_by":"vesting"}`
    expect bo.get("{earlier}/statement").text_at("outcome") == "nothing_bought"

    wait(day + 3h)
    statement = ann.get("{buyback}/statement")
    expect statement.json_at("price") == "15.00" and statement.int_at("shares") == 10
  })
}

test "a buyback that was saved before there was a min_price closes as it would have"
    with scenarios {
  with_data(data_before_min_price, () => {
    ann = log_in("ann")
    buyback = "/buybacks/{ann.get("/buybacks").text_at("buybacks.0.id")}"
    expect ann.get(buyback).int_at("max_shares") == 100
    expect not ann.get(buyback).contains("min_price")

    wait(day)
    statement = ann.get("{buyback}/statement")
    expect statement.json_at("price") == "4.00" and statement.int_at("shares") == 100
    expect statement.json_at("proceeds") == "400.00"
  })
}

test "of two finance accounts that an earlier release saved, only the one that's named works"
    with scenarios {
  with_data(data_with_two_finance_accounts, () => {
    first = with_token("s_907ed9344dc33d96cbc0b4bd79555831")
    second = with_token("s_845b18873c0285a2293b5dd98c304cba")
    for finance in [first, second] { expect finance.get("/employees").status() == 200 }

    restart_as("second", each("second password", ""))
    expect first.get("/employees").status() == 401 and second.get("/employees").status() == 200
    expect try_log_in("first", "first password").status() == 403
  })
}

test "an earlier release's offers close at the best price, and its closed buyback stays as it was"
    with scenarios {
  with_data(data_with_two_finance_accounts, () => {
    finance = log_in("second")
    people = ["ann", "bo", "cy"].map(name => Person { id: "", client: log_in(name) })
    listed = finance.get("/buybacks")
    (buyback, earlier) =
      ("/buybacks/{listed.text_at("buybacks.0.id")}", "/buybacks/{listed.text_at("buybacks.1.id")}")
    wait(day)
    expect totals_of(finance, buyback) == ("12.00", 801, "9612.00")
    expect outcomes_of(people, buyback) == ["minimum_not_met", "filled", "filled"]
    expect totals_of(finance, earlier) == ("10.00", 1, "10.00")
    expect outcomes_of(people, earlier) == ["minimum_not_met", "filled", "asked_too_much"]
  })
}

// Commit 44ddfad gave each of these for a first page of one item.
test "a next that an earlier release gave still works, on every list" with scenarios {
  with_data(data_with_two_finance_accounts, () => {
    (finance, buyback) = (log_in("second"), "/buybacks/0668a13ef0068813238a805e83f75676")
    for (path, items, next) in [
      ("/employees", "employees", "m0668a13e0934b02a350731eadaf9e027.2485609845fc66a3"),
      ("/buybacks", "buybacks", "0668a13ef0068813238a805e83f75676.997215a1e6962c35"),
      ("{buyback}/allowances", "allowances", "m0668a13e0934b02a350731eadaf9e027.0fe14a25042fe870"),
      ("{buyback}/sales", "sales", "m0668a13e09adc80c6d109538b6d39f3d.c4f9547ddd8fafbc"),
    ] {
      if items == "sales" { wait(day) }
      second_item = finance.get(path).json_at("{items}.1")
      expect finance.get("{path}?from={next}").json_at("{items}.0") == second_item
    }
  })
}
