// Invitations, passwords and recovery codes.
import codec
import json
import random
import tasks
import server/scenarios { Reply, anonymous, as_user, day, kill, start, wait }
import ./helpers {
  hire, hire_with_shares, invite, is_bad_code, join, log_in, offer, open_buyback, recover,
  recovery_form, shares_sold, Terms, try_change_password, try_log_in, with_server, with_token,
}

// All that should open an account.
data Account { name: Text, password: Text, code: Text, sessions: List<Text> = [] }

// Half of the time it's the right one, and otherwise it's any secret that anyone has ever held.
fn guess(edit rng: random.Rng, right: Str, secrets: [Text]) -> Text {
  if rng.below(2) == 0 { right } else { secrets[rng.below(secrets.size)] }
}

test "only the latest invitation works, and only once" with scenarios {
  with_server(() => {
    finance = log_in("finance")
    (first, second) = (invite(finance, "ann"), invite(finance, "ann"))
    expect first.text_at("id") == second.text_at("id")

    kill()
    start([])
    expect join("ann", first.text_at("code")).status() == 403
    expect join("ann", second.text_at("code")).status() == 200
    expect join("ann", second.text_at("code")).status() == 403
  })
}

test "finance can't take over an account, and an employee can't invite" with scenarios {
  with_server(() => {
    finance = log_in("finance")
    ann = hire(finance, "ann")
    expect ann.client.get("/me").text_at("id") == ann.id
    expect invite(finance, "ann").status() == 409
    expect invite(ann.client, "bo").status() == 403
  })
}

test "if finance uses an invitation's code itself, the employee finds that it's used"
    with scenarios {
  with_server(() => {
    finance = log_in("finance")
    code = invite(finance, "ann").text_at("code")
    expect join("impostor", code).status() == 200
    expect try_log_in("ann", "impostor password").status() == 200

    // Finance can't get a new code for that account, but it can for a name that looks the same.
    expect join("ann", code).text_at("error") == "bad_code"
    expect invite(finance, "ann").status() == 409
    expect invite(finance, "\u{430}nn").status() == 201  // with a Cyrillic a
  })
}

test "a new password replaces the old one" with scenarios {
  with_server(() => {
    ann = hire(log_in("finance"), "ann")
    expect try_change_password(ann.client, "ann password", "something else").status() == 200
    expect try_log_in("ann", "ann password").status() == 401
    expect try_log_in("ann", "something else").status() == 200
  })
}

test "each choice of a password gives a new recovery code, which is neither logged nor saved"
    with scenarios {
  with_server(() => {
    (finance, since) = (log_in("finance"), scenarios.checkpoint())
    (ann, bo) = (hire(finance, "ann"), hire(finance, "bo"))
    var codes: List<Text> = [ann.recovery_code, bo.recovery_code]
    for (name, client) in [("ann", ann.client), ("finance", finance)] {
      keyed = client.with_header("idempotency-key", "1")
      expect not try_change_password(keyed, "a wrong guess", "something else").contains("recovery")
      codes.push(
        try_change_password(keyed, "{name} password", "something else").text_at("recovery_code")
      )
    }

    wait(1m)
    expect Set.of(codes).size == 4 and scenarios.count_writes_containing(ann.id) > 0
    for code in codes {
      expect codec.from_hex(code)?.size == some(16)
      expect since.places_reached(code) == [] and scenarios.count_writes_containing(code) == 0
    }
  })
}

test "a seller who has forgotten their password recovers it, and withdraws their offer"
    with scenarios {
  with_server(() => {
    finance = log_in("finance")
    (ann, buyback) = (hire_with_shares(finance, "ann", 100), open_buyback(finance))
    (saved, grants) = (offer(ann, buyback, [(5, 10)]), ann.client.get("/me"))
    other_session = log_in("ann")
    start([])

    recovered = recover("ann", ann.recovery_code)
    next_code = recovered.text_at("recovery_code")
    expect recovered.status() == 200 and next_code != ann.recovery_code
    expect recovered.body == json.object().put("recovery_code", next_code).finish()
    for session in [ann.client, other_session] { expect session.get("/me").status() == 401 }
    expect try_log_in("ann", "ann password").status() == 401
    expect is_bad_code(recover("ann", ann.recovery_code))
    expect finance.get(buyback).status() == 200

    again = as_user("ann").with_login(try_log_in("ann", "a recovered password"))
    expect again.get("/me").body == grants.body
    expect again.get("{buyback}/offer").body == saved.body
    expect again.delete("{buyback}/offer").status() == 204
  })
}

test "no other code recovers an account, and every refusal is the same" with scenarios {
  with_server(() => {
    finance = log_in("finance")
    (used, unused) = (invite(finance, "ann").text_at("code"), invite(finance, "cy").text_at("code"))
    (ann_code, bo) = (join("ann", used).text_at("recovery_code"), hire(finance, "bo"))
    first = recover("ann", bo.recovery_code)
    expect is_bad_code(first)
    for (name, code) in [
      ("ann", used),
      ("ann", ""),
      ("nobody", ann_code),
      ("", ann_code),
      ("cy", unused),
      ("finance", ""),
    ] {
      for password in ["a good password", "x"] {
        refusal = recover(name, code, password)
        expect (refusal.status(), refusal.body) == (403, first.body)
      }
    }

    expect is_bad_code(join("cy", bo.recovery_code))
    expect recover("ann", ann_code).status() == 200
    expect recover("bo", bo.recovery_code).status() == 200
    expect join("cy", unused).status() == 200
  })
}

test "a password that's refused leaves the code usable, and a changed one replaces it"
    with scenarios {
  with_server(() => {
    finance = log_in("finance")
    (ann, invitation) = (hire(finance, "ann"), invite(finance, "bo").text_at("code"))
    for password in ["x", "", "iloveyou", "e\u{301}".repeat(4), "a".repeat(4_097)] {
      form = json.object().put("code", invitation).put("password", password).finish()
      refusal = recover("ann", ann.recovery_code, password)
      expect refusal.status() == 400 and refusal.body == anonymous().post("/join", form).body
    }

    second = recover("ann", ann.recovery_code).text_at("recovery_code")
    again = as_user("ann").with_login(try_log_in("ann", "a recovered password"))
    third = try_change_password(again, "a recovered password", "a changed password")
    expect is_bad_code(recover("ann", second))
    expect recover("ann", third.text_at("recovery_code")).status() == 200
  })
}

test "a name and a password are read as they are at sign-in" with scenarios {
  with_server(() => {
    (name, typed) =
      each(("Ann@example.com", "ann@EXAMPLE.com"), ("ann", " Ann "), ("zo\u{eb}", "zoe\u{308}"))
    var code = hire(log_in("finance"), name).recovery_code
    for password in ["cafe\u{301} au lait", " with a \u{0} in it "] {
      code = recover(typed, code, password).text_at("recovery_code")
      expect try_log_in(typed, password).status() == 200
    }
  })
}

test "recovering keeps an offer's place in a tie, and a statement" with scenarios {
  with_server(() => {
    finance = log_in("finance")
    (bo, ann) = (hire_with_shares(finance, "bo", 100), hire_with_shares(finance, "ann", 100))
    buyback = open_buyback(finance, Terms { budget: 150, closes_at: "{Clock.now() + 1m}" })
    for person in [ann, bo] { _ = offer(person, buyback, [(1, 100)], 100) }
    code = recover("ann", ann.recovery_code, "ann password").text_at("recovery_code")
    expect ann.client.get("/me").status() == 401  // even though the password is the same

    wait(2m)
    statement = log_in("ann").get("{buyback}/statement")
    expect (statement.int_at("shares"), shares_sold(bo)) == (100, 0)
    expect recover("ann", code, "ann password").status() == 200
    expect log_in("ann").get("{buyback}/statement").body == statement.body
  })
}

test "guessing is slowed down, and doesn't spoil the code" with scenarios {
  with_server(() => {
    ann = hire(log_in("finance"), "ann")
    statuses = List.filled_by(100, guess => recover("ann", guess.hex(32)).status())
    expect statuses[..30].all(status => status == 403)
    expect statuses.count(status => status == 429) >= 65
    expect recover("nobody", "").status() == 429
      and try_log_in("ann", "ann password").status() == 200

    wait(1s)
    expect recover("ann", ann.recovery_code).status() == 200
  })
}

test "someone who keeps guessing doesn't hold up the owner at another address" with scenarios {
  with_server(() => {
    ann = hire(log_in("finance"), "ann")
    start(["STET_BEHIND_PROXY=http", "HOSTS=127.0.0.1"])
    guesser = anonymous().with_header("x-forwarded-for", "203.0.113.1")
    owner = anonymous().with_header("x-forwarded-for", "203.0.113.2")
    form = recovery_form("ann", ann.recovery_code, "a recovered password")
    for _ in 0..40 {
      _ = guesser.post("/recover", recovery_form("ann", "wrong", "a recovered password"))
    }

    expect guesser.post("/recover", form).status() == 429

    since = scenarios.checkpoint()
    expect owner.post("/recover", form).status() == 200
    wait(1s)
    expect since.was_logged("{ann.id} has a new password")
  })
}

test "of two recoveries at once with the same code, only one works" with scenarios {
  with_server(() => {
    ann = hire(log_in("finance"), "ann")
    replies = simulate(only: [], () => {
      tasks.map_index(2, i => recover("ann", ann.recovery_code, "password number {i}"))
    })

    winner = if replies[0].status() == 200 { 0 } else { 1 }
    expect is_bad_code(replies[1 - winner]) and not replies[1 - winner].contains("recovery_code")
    expect try_log_in("ann", "password number {1 - winner}").status() == 401
    expect try_log_in("ann", "password number {winner}").status() == 200
    expect recover("ann", replies[winner].text_at("recovery_code")).status() == 200
  })
}

test "a thief with the old password is shut out by a recovery, however the two race"
    with scenarios {
  with_server(() => {
    ann = hire(log_in("finance"), "ann")
    replies = simulate(only: [], () => tasks.map_index(3, i => match i {
      0 => recover("ann", ann.recovery_code)
      1 => try_change_password(ann.client, "ann password", "a thief's password")
      else => try_log_in("ann", "ann password")
    }))

    // If the change came first, it replaced the code.
    is_recovered = replies[0].status() == 200
    expect (replies[1].status() == 200) != is_recovered
    expect (try_log_in("ann", "a recovered password").status() == 200) == is_recovered
    expect (try_log_in("ann", "a thief's password").status() == 200) != is_recovered
    if replies[2].status() == 200 {
      expect as_user("thief").with_login(replies[2]).get("/me").status() == 401
    }
  })
}

test "whatever fails during a recovery, it happens wholly or not at all" with scenarios {
  set_time_limit(2m)
  with_server(() => {
    ann = hire(log_in("finance"), "ann")
    reply = simulate(() => recover("ann", ann.recovery_code))
    wait(1m)
    is_recovered = try_log_in("ann", "a recovered password").status() == 200
    expect ann.client.get("/me").status() == if is_recovered { 401 } else { 200 }
    expect recover("ann", ann.recovery_code).status() == if is_recovered { 403 } else { 200 }
    if reply.end is :status(200) {
      expect is_recovered and recover("ann", reply.text_at("recovery_code")).status() == 200
    }
  })
}

test "only the latest password, code and sessions ever open an account" (seed: u64) with scenarios {
  set_time_limit(2m)
  var rng = random.new(seed)
  with_server(() => {
    (finance, since) = (log_in("finance"), scenarios.checkpoint())
    var accounts = List<Account>(), secrets = List<Text>(), tokens = List<Text>()
    for name in ["ann", "bo"] {
      invitation = invite(finance, name).text_at("code")
      code = join(name, invitation).text_at("recovery_code")
      accounts.push(Account { name, password: "{name} password", code })
      secrets += [invitation, code, "{name} password"]
    }

    for step in 0..20 {
      edit account = accounts[rng.below(accounts.size)]
      new_password = "password number {step}"
      password = guess(edit rng, account.password, secrets)
      code = guess(edit rng, account.code, secrets)
      var chosen: Reply? = none
      match rng.below(4) {
        0 => {
          reply = recover(account.name, code, new_password)
          expect reply.status() == if code == account.code { 200 } else { 403 }
          if code == account.code { (chosen, account.sessions) = (reply, []) }
        }
        1 => {
          token = try_log_in(account.name, account.password).text_at("token")
          tokens.push(token)
          account.sessions.push(token)
          reply = try_change_password(with_token(token), password, new_password)
          expect reply.status() == if password == account.password { 200 } else { 403 }
          if password == account.password {
            (chosen, account.sessions) = (reply, [reply.text_at("token")])
            tokens.push(reply.text_at("token"))
          }
        }
        2 => {
          expect try_log_in(account.name, password).status()
            == if password == account.password { 200 } else { 401 }
          expect invite(finance, account.name).status() == 409
          expect is_bad_code(join(account.name, code))
        }
        else => {
          scenarios.power_loss()
          start([])
        }
      }

      if chosen is some(reply) {
        (account.password, account.code) = (new_password, reply.text_at("recovery_code"))
        expect not secrets.has(account.code)
        secrets += [account.password, account.code]
      }
    }

    for token in tokens {
      is_live = accounts.any(account => account.sessions.has(token))
      expect with_token(token).get("/me").status() == if is_live { 200 } else { 401 }
    }

    scenarios.move_clock(day * 3_650)
    for account in accounts { expect recover(account.name, account.code).status() == 200 }
    wait(1m)
    for secret in secrets {
      expect since.places_reached(secret) == [] and scenarios.count_writes_containing(secret) == 0
    }
  })
}
