// Replacing the finance account.
import random
import server/scenarios { wait, as_user }
import ./helpers {
  depart, hire, hire_with_shares, invite, is_bad_code, join, log_in, offer, open_buyback, Person,
  recover, restart_as, save_grant, try_change_password, try_log_in, with_server, with_token,
}

// Whether they may sign in, and their session, which works only while `is_live`.
data Officer { name: Text, may_enter: Bool, code: Text, token: Text, is_live: Bool = true }

// Signs in, and changes the password to itself to get a recovery code.
fn take_office(name: Str) -> Officer {
  changed = try_change_password(log_in(name), "{name} password", "{name} password")
  Officer {
    name,
    may_enter: true,
    code: changed.text_at("recovery_code"),
    token: changed.text_at("token"),
  }
}

fn check_access(officer: Officer, ann: Person) {
  (client, status) = (with_token(officer.token), if officer.is_live { 200 } else { 401 })
  for path in ["/employees", "/buybacks"] { expect client.get(path).status() == status }
  expect save_grant(client, ann, "gift", 1, "2020-01-01").status() == status
  expect (try_log_in(officer.name, "{officer.name} password").status() == 200) == officer.may_enter
  if not officer.may_enter { expect is_bad_code(recover(officer.name, officer.code)) }
}

// How many lines of the log say that an account was shut out, and how many that one was let in.
fn access_changes_logged(since: scenarios.Checkpoint) -> (Int, Int) {
  wait(1s)
  lines = since.log_lines()
  (
    lines.count(it => it.contains("was shut out")),
    lines.count(it => it.contains("was let back in")),
  )
}

test "a new finance account shuts out the old one, until that's named again" with scenarios {
  with_server(() => {
    changed = try_change_password(log_in("finance"), "finance password", "a changed password")
    (first, code) = (with_token(changed.text_at("token")), changed.text_at("recovery_code"))
    (ann, buyback) = (hire_with_shares(first, "ann", 5_000), open_buyback(first))
    saved = offer(ann, buyback, [(5, 10)])
    (staff, terms) = (first.get("/employees"), first.get(buyback))

    restart_as("second")
    second = log_in("second")
    for _ in 0..2 {
      expect first.get("/employees").status() == 401
      expect save_grant(first, ann, "gift", 1_000_000, "2020-01-01").status() == 401
      refusal = try_log_in("finance", "a changed password")
      expect refusal.status() == 403 and not refusal.contains("token")
      expect is_bad_code(recover("finance", code))
      expect second.get("/employees").body == staff.body and second.get(buyback).body == terms.body
      expect ann.client.get("{buyback}/offer").body == saved.body
      expect invite(second, "finance").status() == 409
      restart_as("")
    }

    restart_as("finance")
    expect try_log_in("finance", "finance password").status() == 401
    again = as_user("finance").with_login(try_log_in("finance", "a changed password"))
    expect again.get("/employees").status() == 200 and first.get("/employees").status() == 401
    expect second.get("/employees").status() == 401
    expect try_log_in("second", "second password").status() == 403
    expect recover("finance", code).status() == 200
  })
}

test "an account that's shut out gets no repeated reply, and each takeover is logged once"
    with scenarios {
  with_server(() => {
    (first, since) = (log_in("finance"), scenarios.checkpoint())
    (ann, keyed) = (hire(first, "ann"), first.with_header("idempotency-key", "1"))
    expect depart(keyed, ann, "2029-07-15").status() == 200

    restart_as("second")
    expect depart(keyed, ann, "2029-07-15").status() == 401
    refusal = try_log_in("finance", "finance password")
    expect refusal.status() == 403 and refusal.text_at("error") == "shut_out"
    expect try_log_in("finance", "a wrong guess").status() == 401
    expect access_changes_logged(since) == (1, 0)

    restart_as("second")
    expect access_changes_logged(since) == (1, 0)
    restart_as("finance")
    expect access_changes_logged(since) == (2, 1)
  })
}

test "an unused invitation outlasts a takeover, until the new account invites that name again"
    with scenarios {
  with_server(() => {
    first = log_in("finance")
    (bo, cy) = (invite(first, "bo"), invite(first, "cy"))
    restart_as("second")
    second = log_in("second")
    expect join("bo", bo.text_at("code")).status() == 200
    expect invite(second, "bo").status() == 409

    again = invite(second, "cy")
    expect again.status() == 201 and again.text_at("id") == cy.text_at("id")
    expect again.text_at("code") != cy.text_at("code")
    expect is_bad_code(join("cy", cy.text_at("code")))
    expect join("cy", again.text_at("code")).status() == 200
  })
}

test "a FINANCE_NAME that's an employee's, or can't be added, changes nobody's access"
    with scenarios {
  with_server(() => {
    finance = log_in("finance")
    ann = hire(finance, "ann")
    for (name, password) in [
      ("ann", "a good password"),
      ("second", "x"),
      (" ", "a good password"),
    ] {
      restart_as(name, password)
      expect finance.get("/employees").status() == 200
      expect try_log_in("finance", "finance password").status() == 200
      expect ann.client.get("/employees").status() == 403 and ann.client.get("/me").status() == 200
    }
  })
}

test "on a full disk, the server starts unless a finance account has to be shut out"
    with scenarios {
  with_server(() => {
    restart_as("second")
    second = log_in("second")
    scenarios.set_disk_fault(:full)
    for name in ["second", "too-late-to-add"] {
      restart_as(name)
      expect second.get("/employees").status() == 200
    }

    // It can't save the takeover, so it mustn't answer the account that it was to shut out.
    since = scenarios.checkpoint()
    restart_as("finance")
    expect since.exit_codes() == [0, 1]
  })
}

test "after any restarts, just the finance account that was named last works" (seed: u64)
    with scenarios {
  set_time_limit(2m)
  var rng = random.new(seed)
  with_server(() => {
    ann = hire(log_in("finance"), "ann")
    var officers: List<Officer> = [take_office("finance")]
    for _ in 0..6 {
      name = ["finance", "second", "third@example.com", "ann", ""][rng.below(5)]
      is_password_good = rng.below(4) > 0
      if rng.below(2) == 0 { scenarios.power_loss() }
      restart_as(
        if rng.below(2) == 0 { name } else { name.upper_ascii() },
        if is_password_good { "{name} password" } else { "x" },
      )

      is_known = officers.any(officer => officer.name == name)
      if is_known or (is_password_good and name != "ann" and name != "") {
        for edit officer in officers {
          officer.may_enter = officer.name == name
          officer.is_live = officer.is_live and officer.may_enter
        }

        if not is_known { officers.push(take_office(name)) }
      }

      for officer in officers { check_access(officer, ann) }
      expect ann.client.get("/me").status() == 200 and ann.client.get("/employees").status() == 403
    }
  })
}

test "whatever fails as a finance account takes over, just one of the two works" with scenarios {
  set_time_limit(2m)
  with_server(() => {
    first = log_in("finance")
    simulate(() => {
      restart_as("second")
      if try_log_in("second", "second password").end is :status(200) {
        expect first.get("/employees").end is not :status(200)
      }
    })

    restart_as("")
    has_taken_over = try_log_in("second", "second password").status() == 200
    expect first.get("/employees").status() == if has_taken_over { 401 } else { 200 }
  })
}
