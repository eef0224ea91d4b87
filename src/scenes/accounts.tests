// Signing in and out, first passwords, and closing an account.
import server/scenarios { anonymous, as_user, kill, move_clock, start, wait }
import /src/main { with_server }
import ./helpers/replies { refusal }
import ./helpers/requests {
  add_admin, add_newcomer, add_technician, close, credentials, handed_out, log_in, log_in_as_given,
  reopen, report, save, start_draft, try_change, try_login,
}
import ./helpers/samples { Person, draft_with }

with main

// What may happen to either of two new accounts.
type AccountStep =
  | change(is_right: Bool, is_same: Bool)
  | sign_out
  | close_and_reopen
  | add_again
  | restart

type AccountSteps = List<(Person, AccountStep)> where it.size <= 6

// A name is made of these, since each means something in an address or in a path.
const name_parts: List<Text> = [
  "d", "@", "lab.example", " ", ".", "/", "\\", ";", "%", "?", "+", "É",
]

type NamePart = Int where 0 <= it < name_parts.size
type NameParts = List<NamePart> where it.size <= 5

// ## Signing in and out

test "signing in takes the right password" {
  with_server(() => {
    expect try_login("admin", "a wrong guess").status() == 401
    expect try_login("nobody", "secret of admin").status() == 401
    expect not try_login("admin", "secret of admin").text_at("token").is_empty()
  })
}

test "only an admin adds technicians, and each name once" {
  with_server(() => {
    (ann, bo) = (add_technician("ann"), credentials("bo", "secret of bo"))
    expect anonymous().post("/technicians", bo).status() == 401
    expect ann.post("/technicians", bo).status() == 403
    expect log_in("admin").post("/technicians", credentials("Ann", "a new secret")).status() == 409
  })
}

test "signing out ends that session and no other" {
  with_server(() => {
    (first_bench, second_bench) = (add_technician("ann"), log_in("ann"))
    expect first_bench.post("/logout", "").status() == 204
    expect first_bench.post("/logout", "").status() == 401
    expect second_bench.post("/logout", "").status() == 204
  })
}

test "a session ends 12 hours after signing in, whether or not it's in use" {
  with_server(() => {
    (busy, idle) = (add_technician("ann"), log_in("ann"))
    for pause in [6h, 5h + 59m] {
      move_clock(pause)
      expect busy.get("/drafts").status() == 200
    }

    expect idle.get("/drafts").status() == 200
    move_clock(61s)
    expect busy.get("/drafts").status() == 401 and idle.get("/drafts").status() == 401
  })
}

test "a new password shuts out whoever knew the old one" {
  with_server(() => {
    (ann, other_session) = (add_technician("ann"), log_in("ann"))
    expect try_change(ann, "secret of ann", "known to ann alone").status() == 200
    expect other_session.post("/logout", "").status() == 401
    expect try_login("ann", "secret of ann").status() == 401
    expect try_login("ann", "known to ann alone").status() == 200
  })
}

// ## First passwords

test "a new account starts no draft until its password has been changed" {
  with_server(() => {
    (fay, as_fay, admin) = (add_newcomer("fay"), log_in_as_given("fay"), log_in("admin"))
    expect report(fay, 1, "a:mV").status() == 204 and fay.get("/devices").status() == 200
    for reply in [
      start_draft(fay),
      start_draft(fay, "DL-2", from: "null"),
      start_draft(fay, from: "999"),
    ] {
      expect refusal(reply) == "403 first_password"
    }

    expect start_draft(fay, "").status() == 400
    expect fay.get("/drafts").int_at("items.size") == 0

    expect refusal(try_change(fay, handed_out, handed_out)) == "400 same_password"
    for client in [fay, as_fay] { expect refusal(start_draft(client)) == "403 first_password" }

    expect close(admin, "fay").status() == 204 and reopen(admin, "fay").status() == 204
    expect refusal(start_draft(log_in_as_given("fay"))) == "403 first_password"
    kill()
    start([])
    (fay_again, as_fay_again) = (log_in_as_given("fay"), log_in_as_given("fay"))
    expect refusal(start_draft(fay_again)) == "403 first_password"

    changed = try_change(fay_again, handed_out, "secret of fay")
    expect start_draft(as_user("fay").with_login(changed)).status() == 201
    expect start_draft(as_fay_again).status() == 401
      and try_login("fay", handed_out).status() == 401
  })
}

test "no account's password is changed to itself, however its accents are encoded" {
  with_server(() => {
    (composed, decomposed) = ("caf\u{e9} secret\0", "cafe\u{301} secret\0")
    ann = as_user("ann").with_login(try_change(add_newcomer("ann"), handed_out, composed))
    expect try_login("ann", decomposed).status() == 200
    for (password, new_password) in [(composed, decomposed), (decomposed, composed)] {
      expect refusal(try_change(ann, password, new_password)) == "400 same_password"
    }

    admin = log_in("admin")
    expect refusal(try_change(admin, "secret of admin", "secret of admin")) == "400 same_password"
    expect refusal(try_change(admin, "a wrong guess", "a wrong guess")) == "403 bad_password"
    expect try_change(admin, "secret of admin", "Secret of admin").status() == 200
  })
}

test "whatever happens to an account, the password that it was given never reaches a draft" (
  steps: AccountSteps,
) {
  set_time_limit(5m)
  with_server(() => {
    // The admin keeps a session as each technician, and tries for another after every step.
    (admin, kept) = (log_in("admin"), Person.all.map(person => add_newcomer(person.name)))
    var passwords: List<Text> = [handed_out, handed_out]
    _ = report(admin, 1, "a:mV")

    for number, (person, step) in steps {
      (name, password) = (person.name, copy passwords[Int(person)])
      own = as_user(name).with_login(try_login(name, password))
      match step {
        :change(is_right, is_same) => {
          sent = if is_right { copy password } else { "a wrong guess" }
          new = if is_same { copy sent } else { "secret number {number}" }
          if try_change(own, sent, new).status() == 200 { passwords[Int(person)] = new }
        }
        :sign_out => _ = own.post("/logout", "")
        :close_and_reopen => _ = (close(admin, name), reopen(admin, name))
        :add_again => _ = admin.post("/technicians", credentials(name, handed_out))
        :restart => {
          kill()
          start([])
        }
      }

      wait(2m)  // Signing in has a rate limit.
      for each in Person.all {
        current = passwords[Int(each)]
        status = start_draft(as_user(each.name).with_login(try_login(each.name, current))).status()
        expect status == if current == handed_out { 403 } else { 201 }
        expect (try_login(each.name, handed_out).status() == 200) == (current == handed_out)
        expect start_draft(kept[Int(each)]).status() is 401 | 403
      }
    }
  })
}

// ## Closed accounts

test "a closed account can do nothing, and is as it was once it's reopened" {
  with_server(() => {
    benches = [add_technician("ann"), log_in("ann")]
    (bo, admin) = (add_technician("bo"), log_in("admin"))
    saved = save(benches[0], draft_with(benches[0], "a:mV b:K", "a=1/2 b=3/4"))
    draft = draft_with(benches[1], "a:mV b:K", "a=5/6")
    left = benches[0].get(draft).body

    expect close(anonymous(), "ann").status() == 401 and close(bo, "ann").status() == 403
    expect benches[0].get(draft).status() == 200
    for _ in 0..2 { expect close(admin, "ann").status() == 204 }
    expect reopen(anonymous(), "ann").status() == 401 and reopen(bo, "ann").status() == 403

    for bench in benches { expect bench.get(draft).status() == 401 }
    expect try_login("ann", "secret of ann").status() == 403
    expect try_login("ann", "a wrong guess").status() == 401
    expect admin.post("/technicians", credentials("ann", "a new secret")).status() == 409
    expect bo.get("/calibrations/{saved.int_at("id")}").body == saved.body
    for other in [bo, admin] { expect other.get(draft).status() == 404 }

    expect reopen(admin, "ANN").status() == 204
    for bench in benches { expect bench.get(draft).status() == 401 }
    expect log_in("ann").get(draft).body == left
  })
}

test "an account that's named by an email address is closed and reopened like any other" {
  with_server(() => {
    (dana, bo) = (add_technician("dana@lab.example"), add_technician("bo"))
    (admin, draft) = (log_in("admin"), draft_with(dana, "a:mV", "a=1/2"))
    left = dana.get(draft).body

    expect close(bo, "dana@lab.example").status() == 403
    expect close(admin, "dana@lab.example").status() == 204
    expect dana.get(draft).status() == 401
    expect try_login("dana@lab.example", "secret of dana@lab.example").status() == 403

    expect reopen(admin, "DANA%40lab.example").status() == 204
    expect log_in("dana@lab.example").get(draft).body == left
    expect close(admin, "nobody@lab.example").status() == 404
  })
}

test "any name that can sign in can be closed and reopened" (drawn: [NameParts; 4]) {
  set_time_limit(5m)
  with_server(() => {
    admin = log_in("admin")
    for name in drawn.map(parts => parts.map(part => copy name_parts[part]).join("")) + ["d @ l"] {
      _ = admin.post("/technicians", credentials(name, "a long secret"))
      if try_login(name, "a long secret").status() != 200 { continue }
      expect close(admin, name.percent_encode()).status() == 204
      expect try_login(name, "a long secret").status() == 403
      expect reopen(admin, name.percent_encode()).status() == 204
      expect try_login(name, "a long secret").status() == 200
    }
  })
}

test "an admin can't close their own account, or one that doesn't exist" {
  with_server(() => {
    (ann, admin) = (add_technician("ann"), log_in("admin"))
    for name in ["admin", "Admin"] { expect refusal(close(admin, name)) == "409 own_account" }
    expect close(admin, "nobody").status() == 404 and reopen(admin, "nobody").status() == 404

    // A technician can't even learn which names exist.
    for name in ["ann", "nobody"] {
      expect close(ann, name).status() == 403 and reopen(ann, name).status() == 403
    }

    expect admin.get("/drafts").status() == 200
  })
}

test "reopening an open account changes nothing" {
  with_server(() => {
    (ann, admin) = (add_technician("ann"), log_in("admin"))
    expect reopen(admin, "ann").status() == 204 and reopen(admin, "admin").status() == 204
    expect ann.get("/drafts").status() == 200 and admin.get("/drafts").status() == 200
  })
}

test "a name closes just the account that it signs in to" {
  (name, typed) = each(
    ("ann", "ANN"),
    ("ann", " ann "),
    ("ann", "ann\u{a0}"),
    ("ann", "an"),
    ("ann", "a%"),
    ("Zoë", "ZOË"),
    ("Zoë", "Zoe\u{308}"),
    ("Straße", "STRASSE"),
    ("Ann Lee", "ann lee"),
    ("Ann Lee", "ann  lee"),
    ("a+b%41?", "A+B%41?"),
    ("d @ l", "D @ L"),
    ("ann@lab.example", "ann"),
  )

  with_server(() => {
    (technician, admin) = (add_technician(name), log_in("admin"))
    is_match = try_login(typed, "secret of {name}").status() == 200
    expect close(admin, typed.percent_encode()).status() == if is_match { 204 } else { 404 }
    expect technician.get("/drafts").status() == if is_match { 401 } else { 200 }
  })
}

test "an admin who has left is closed like anyone else, and a restart doesn't let them back" {
  with_server(() => {
    (leaver, successor) = (log_in("admin"), add_admin("dee"))
    expect close(successor, "admin").status() == 204
    expect reopen(leaver, "admin").status() == 401

    kill()
    start(["ADMIN_NAME=admin", "ADMIN_PASSWORD=secret of admin"])
    expect try_login("admin", "secret of admin").status() == 403
    expect reopen(successor, "admin").status() == 204
    expect close(log_in("admin"), "dee").status() == 204
  })
}
