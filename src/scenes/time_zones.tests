// Which day it is at the company, and so which shares have vested.
import random
import time { Date }
import zone
import server/scenarios { TestClient, day, start, wait }
import ../main
import ./helpers {
  hire, log_in, offer, open_buyback, Person, save_grant, Terms, try_open_buyback, with_server,
}

// The first 1,200 of Cleo's shares vest on 2030-04-01.
fn hire_cleo(finance: TestClient) -> Person {
  cleo = hire(finance, "cleo")
  saved = save_grant(finance, cleo, "hire", 4_800, "2029-04-01", months: 48, cliff_months: 12)
  expect saved.status() == 200
  cleo
}

// Each zone's offset from UTC, in minutes. Only California changes its clocks.
table Office | zone_name: Str        | winter_offset: Int {
  california | "America/Los_Angeles" | -480
  samoa      | "Pacific/Pago_Pago"   | -660
  nepal      | "Asia/Kathmandu"      | 345
  kiribati   | "Pacific/Kiritimati"  | 840
}

fn sunday_from(year: Int, month: Int, first_day: Int) -> Moment {
  date = Date.of(year, month, first_day) else panic("that's a date")
  date.start_of_day() + day * (7 - date.weekday())
}

// The office's offset at a moment, worked out without the tz database.
fn Office.offset_at(self, moment: Moment) -> Duration {
  year = time.date(moment).year
  is_summer = sunday_from(year, 3, 8) + 10h <= moment < sunday_from(year, 11, 1) + 9h
  1m * (@winter_offset + if self is :california and is_summer { 60 } else { 0 })
}

// Midnight in the office, the millisecond before it or any time of day, often as the clocks change.
fn Office.draw_moment(self, edit rng: random.Rng) -> Moment {
  year = 2028 + rng.below(40)
  date = [sunday_from(year, 3, 8), sunday_from(year, 11, 1)][rng.below(2)]
    + day * [0, 1, rng.below(365)][rng.below(3)]
  midnight = date - @offset_at(date)
  midnight + [0s, -1ms, 1m * rng.below(1_440)][rng.below(3)]
}

test "shares that vest on April 1 can't be offered while it's March 31 in California"
    with scenarios {
  with_server(() => {
    start(["TIME_ZONE=America/Los_Angeles"])
    finance = log_in("finance")
    cleo = hire_cleo(finance)
    for closes_at in [
      "2030-04-01T00:00:00Z",
      "2030-03-31T17:00:00-07:00",
      "2030-04-01T23:00:00+23:00",
      "2030-04-01T06:59:59Z",
    ] {
      buyback = open_buyback(finance, Terms { closes_at })
      refusal = offer(cleo, buyback, [(5, 1)])
      expect refusal.status() == 409 and refusal.text_at("error") == "not_enough_shares"
      expect finance.get(buyback).text_at("vested_by") == "2030-03-31"
      _ = finance.post("{buyback}/cancel", "")
    }

    at_midnight = open_buyback(finance, Terms { closes_at: "2030-04-01T07:00:00Z" })
    expect finance.get(at_midnight).text_at("vested_by") == "2030-04-01"
    expect offer(cleo, at_midnight, [(5, 1_200)]).status() == 200
    expect offer(cleo, at_midnight, [(5, 1_201)]).text_at("error") == "not_enough_shares"

    _ = finance.post("{at_midnight}/cancel", "")
    new_year = Terms { closes_at: "2030-01-01T07:30:00Z" }
    expect try_open_buyback(finance, new_year).text_at("vested_by") == "2029-12-31"
  })
}

test "a buyback keeps its closing day when the zone changes, or is taken away" with scenarios {
  with_server(() => {
    start(["TIME_ZONE=Asia/Tokyo"])
    (finance, closes_at) = (log_in("finance"), "2030-03-31T17:00:00-07:00")
    (cleo, buyback) = (hire_cleo(finance), open_buyback(finance, Terms { closes_at }))
    for name in ["Asia/Tokyo", "America/Los_Angeles", ""] {
      start(["TIME_ZONE={name}"])
      expect finance.get(buyback).text_at("vested_by") == "2030-04-01"
      expect offer(cleo, buyback, [(5, 1_200)]).status() == 200
    }

    _ = finance.post("{buyback}/cancel", "")
    expect try_open_buyback(finance, Terms { closes_at }).text_at("vested_by") == "2030-03-31"
  })
}

test "the closing day is never after the last date that can be written" with scenarios {
  with_server(() => {
    start(["TIME_ZONE=Asia/Tokyo"])
    latest = Terms { closes_at: "9999-12-31T23:59:59Z" }
    expect try_open_buyback(log_in("finance"), latest).text_at("vested_by") == "9999-12-31"
  })
}

test "an unknown zone stops the server before it has written anything" with scenarios {
  scenarios.run(main.main, autostart: false, () => {
    name = each("Mars/Olympus", "america/los_angeles", "PST", "-07:00", "../etc/localtime", "' '")
    result = scenarios.run_command("TIME_ZONE={name}")
    expect result.exit_code == 2 and result.stderr.contains("TIME_ZONE")
    expect scenarios.read_file_bytes("data/state.0") is none

    start(["TIME_ZONE=UTC"])
    expect scenarios.read_file_bytes("data/state.0") is not none
  })
}

test "every day that shares vest by is the company's, however the time was written" (seed: u64)
    with scenarios {
  set_time_limit(2m)
  var rng = random.new(seed)
  office = Office.all[rng.below(Office.all.size)]
  closes_at = office.draw_moment(edit rng)
  written = zone.Offset { seconds: 60 * (rng.below(2_879) - 1_439), name: "" }
  now = closes_at - 10s
  today = "{time.date(now + office.offset_at(now))}"
  closing_day = time.date(closes_at + office.offset_at(closes_at))
  with_server(() => {
    scenarios.move_clock(now - Clock.now())
    start(["TIME_ZONE={office.zone_name}"])
    finance = log_in("finance")
    ann = hire(finance, "ann")
    _ = save_grant(finance, ann, "too-late", 5, "{time.date(closing_day.start_of_day() + day)}")
    saved = save_grant(finance, ann, "in-time", 10, "{closing_day}")

    buyback = open_buyback(finance, Terms { closes_at: written.format("%FT%T%.3f%:z", closes_at) })

    expect finance.get(buyback).text_at("vested_by") == "{closing_day}"
    expect offer(ann, buyback, [(1, 11)]).text_at("error") == "not_enough_shares"
    expect offer(ann, buyback, [(1, 10)]).status() == 200
    for view in [saved, ann.client.get("/me"), finance.get("/employees/{ann.id}")] {
      expect view.text_at("as_of") == today
    }

    wait(20s)
    expect ann.client.get("{buyback}/statement").json_at("lots")
      == `[{"grant":"in-time","shares":10,"proceeds":10.00}]`
  })
}
