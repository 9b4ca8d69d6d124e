// Whole buybacks, drawn at random and compared with the slow models.
import json
import random
import time { Date }
import server/scenarios { Reply, TestClient, wait }
import ../allowance_model
import ../amounts { Money }
import ../grants { Grant }
import ../model
import ../vesting { Schedule }
import ./helpers {
  depart, has_allowance, hire, is_conflict, log_in, noon_on, offer, open_buyback, Person, set_limit,
  Terms, with_server,
}

// An employee, and what the slow models say of them.
data Modeled {
  person: Person,
  holder: allowance_model.Person,
  tiers: List<(Int, Int)> = [],
  minimum: Int = 0,
}

// Finance records or deletes a departure, and sets a personal limit, at random.
fn change_at_random(edit rng: random.Rng, finance: TestClient, edit seller: Modeled, buyback: Str) {
  edit holder = seller.holder
  if rng.below(3) == 0 {
    left_on = allowance_model.draw_date(edit rng)
    is_vested = holder.grants.all(grant => grant.sold <= grant.schedule.vested_on(left_on))
    expect depart(finance, seller.person, "{left_on}").status() == if is_vested { 200 } else { 409 }
    if is_vested { holder.left_on = left_on }
  } else if rng.below(3) == 0 {
    _ = finance.delete("/employees/{seller.person.id}/departure")
    holder.left_on = none
  }

  if rng.below(4) == 0 {
    most = rng.below(30)
    expect set_limit(finance, seller.person, buyback, most).status() == 200
    holder.personal_limit = most
  }
}

// Finance tries to correct each grant: its shares, its `stops_on` or all of it.
fn correct_at_random(edit rng: random.Rng, finance: TestClient, edit seller: Modeled, today: Date) {
  for at in 0..seller.holder.grants.size {
    (was, drawn) = (seller.holder.grants[at], allowance_model.draw_schedule(edit rng))
    schedule = match rng.below(3) {
      0 => Schedule { ..was.schedule, shares: drawn.shares }
      1 => Schedule { ..was.schedule, stops_on: drawn.stops_on }
      else => drawn
    }

    reply = finance.put("/employees/{seller.person.id}/grants/{was.name}", json.encode(schedule))
    if seller.holder.may_correct(was, schedule, today) {
      expect reply.status() == 200
      seller.holder.grants[at].schedule = schedule
    } else {
      expect is_conflict(reply, "already_sold")
    }
  }

  seller.holder.grants.sort_by(it => (it.schedule.starts_on, it.name[..]))
  record = seller.person.client.get("/me")
  for at, held in seller.holder.grants {
    expect record.json_at("grants.{at}.schedule") == json.encode(held.schedule)
    expect record.int_at("grants.{at}.sold") == held.sold
    expect held.sold <= record.int_at("grants.{at}.vested")
  }
}

// Checks the statement's lots against a sale from the oldest shares that were held long enough.
fn check_lots(edit seller: Modeled, statement: Reply, shares: Int, date: Date, hold_months: Int) {
  var left = shares, lot = 0
  for at in 0..seller.holder.grants.size {
    taken = min(left, seller.holder.unsold(seller.holder.grants[at], date, hold_months))
    if taken == 0 { continue }
    expect statement.text_at("lots.{lot}.grant") == seller.holder.grants[at].name
    expect statement.int_at("lots.{lot}.shares") == taken
    seller.holder.grants[at].sold += taken
    (left, lot) = (left - taken, lot + 1)
  }

  expect left == 0 and statement.int_at("lots.size") == lot
}

test "buybacks with limits, departures, corrections and floors sell what the slow models do" (
  seed: u64,
) with scenarios {
  set_time_limit(2m)
  var rng = random.new(seed)
  with_server(() => {
    var finance = log_in("finance"), sellers = List<Modeled>()
    names = ["ann", "bo", "cy"]
    for name in names {
      person = hire(finance, name)
      held = List.filled_by(3, at => Grant {
        name: "g{at}",
        schedule: allowance_model.draw_schedule(edit rng),
      })

      for each_grant in held {
        _ = finance.put(
          "/employees/{person.id}/grants/{each_grant.name}",
          json.encode(each_grant.schedule),
        )
      }

      oldest_first = held.sorted_by(it => it.schedule.starts_on)
      sellers.push(Modeled { person, holder: allowance_model.Person { grants: oldest_first } })
    }

    for closing_day in Set.of(List.filled_by(3, _ => allowance_model.draw_date(edit rng)))
        .keys()
        .sorted() {
      scenarios.move_clock(closing_day.start_of_day() + 12h - 1m - Clock.now())
      finance = log_in("finance")
      (limits, budget) = (allowance_model.draw_limits(edit rng), 1 + rng.below(150))
      floor: Int? = if rng.below(2) == 0 { 1 + rng.below(3) } else { none }
      buyback = open_buyback(finance, Terms {
        budget: Money(budget),
        max_price: 3,
        min_price: floor.map(price => Money(price)),
        closes_at: noon_on("{closing_day}"),
        max_shares: limits.max_shares,
        max_percent: limits.max_percent,
        hold_months: limits.hold_months,
        leavers_may_sell: limits.leavers_may_sell,
      })

      for at in 0..sellers.size {
        edit seller = sellers[at]
        (seller.person.client, seller.holder.personal_limit) = (log_in(names[at]), none)
        change_at_random(edit rng, finance, edit seller, buyback)
        (shares, limited_by) = allowance_model.allowance(seller.holder, limits, closing_day)
        expect has_allowance(seller.person, buyback, shares, limited_by)
        expect offer(seller.person, buyback, [(1, shares + 1)]).status() == 409

        cheap = rng.below(shares + 1)
        seller.tiers = [(1, cheap), (2 + rng.below(2), shares - cheap)].filter(tier => tier.1 > 0)
        seller.minimum = rng.below(2) * rng.below(shares + 1)
        if shares > 0 {
          tiers = seller.tiers.map(((price, count)) => (Money(price), count))
          expect offer(seller.person, buyback, tiers, seller.minimum).status() == 200
        }

        change_at_random(edit rng, finance, edit seller, buyback)
        correct_at_random(edit rng, finance, edit seller, closing_day)
      }

      bidders = sellers.map(seller => model.Bidder {
        tiers: seller.tiers.map(((price, shares)) => (100 * price, shares)),
        minimum: seller.minimum,
        available: allowance_model.allowance(seller.holder, limits, closing_day).0,
      })

      expect finance.get("{buyback}/allowances").int_at("shares") == bidders.sum(it => it.available)
      (cents, sold) = model.auction_with_floor(
        bidders,
        100 * budget,
        [100, 200, 300],
        floor.map(it => 100 * it),
      ) else (0, List.filled(3, 0))
      wait(2m)
      expect finance.get("{buyback}/sales").json_at("spent") == "{cents / 100 * sold.sum()}.00"
      for at in 0..sellers.size {
        if sellers[at].tiers.is_empty() { continue }
        statement = sellers[at].person.client.get("{buyback}/statement")
        expect statement.json_at("proceeds") == "{cents / 100 * sold[at]}.00"
        check_lots(edit sellers[at], statement, sold[at], closing_day, limits.hold_months else 0)
      }
    }
  })
}
