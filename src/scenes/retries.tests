// Requests that fail partway, and requests that are sent again.
import tasks
import server/scenarios { TestClient, as_user, day, kill, move_clock, start }
import /src/main { with_server }
import ./helpers/replies { path_of, refusal, sheet }
import ./helpers/requests {
  add_newcomer, add_technician, all_sheets, close, correct, count_saved, credentials, enter,
  handed_out, keyed, layout_json, layout_of, log_in, rebase, reopen, report, save, start_draft,
  tolerate, try_change, try_login,
}
import ./helpers/samples { Write, draft_with, send, verified_draft }

with main

// Returns the path of a stale draft, which is current if the write is a save.
fn prepare(client: TestClient, write: Write) -> Text {
  values = if write == :add_points { "a=1/2 b=(1,0)" } else { "a=1/2 b=3/4" }
  draft = draft_with(client, "a:mV b:K", values)
  if write != :save { _ = report(client, 2, "a:V b:K") }
  draft
}

// The status that a write gets after `prepare`, and the sheets once it's been done just once.
fn done_once(write: Write) -> (Int, List<Text>) {
  match write {
    :start => (201, ["drafts 1 a:mV=1/2 b:K=3/4", "drafts 2 a:V=null/null b:K=null/null"])
    :enter => (200, ["drafts 1 a:mV=5/6 b:K=3/4"])
    :add_points => (200, ["drafts 1 a:mV=1/2 b:K=1/2(1,0,0)(5,2,0)"])
    :rebase => (200, ["drafts 2 a:V=null/null b:K=3/4"])
    :discard => (204, [])
    :save => (201, ["calibrations 1 a:mV=1/2 b:K=3/4"])
  }
}

// ## Failures

test "whatever fails during a save, a retry gets the one calibration" {
  set_time_limit(5m)
  with_server(() => {
    ann = add_technician("ann")
    draft = draft_with(ann, "a:mV", "a=1/2")
    with_key = keyed(ann, "save")
    _ = simulate(() => save(with_key, draft))
    expect sheet(save(with_key, draft)) == "1 a:mV=1/2"
    expect count_saved(ann) == 1 and ann.get(draft).status() == 404
  })
}

test "a refused save runs again when it's retried under the same key" {
  with_server(() => {
    ann = add_technician("ann")
    draft = draft_with(ann, "a:mV", "")
    with_key = keyed(ann, "save")
    expect refusal(save(with_key, draft)) == "409 incomplete"
    _ = enter(ann, draft, 1, "a=1/2")
    expect save(with_key, draft).status() == 201
  })
}

test "a start that was refused for a first password is done once under the same key" {
  with_server(() => {
    newcomer = add_newcomer("fay")
    _ = report(newcomer, 1, "a:mV")
    expect refusal(start_draft(keyed(newcomer))) == "403 first_password"

    fay = as_user("fay").with_login(try_change(newcomer, handed_out, "secret of fay"))
    for _ in 0..2 { expect start_draft(keyed(fay)).status() == 201 }
    expect fay.get("/drafts").int_at("items.size") == 1
  })
}

test "whatever fails as an account is added or its password is changed, just a new one starts drafts" {
  set_time_limit(5m)
  is_change = each(false, true)
  with_server(() => {
    admin = log_in("admin")
    _ = report(admin, 1, "a:mV")
    if is_change {
      fay = add_newcomer("fay")
      _ = simulate(() => try_change(fay, handed_out, "secret of fay"))
    } else {
      _ = simulate(() => admin.post("/technicians", credentials("fay", handed_out)))
    }

    for (password, status) in [(handed_out, 403), ("secret of fay", 201)] {
      login = try_login("fay", password)
      if login.status() == 401 { continue }
      expect start_draft(as_user("fay").with_login(login)).status() == status
    }
  })
}

// ## Retries

test "a repeat of any write gets the first reply, even at another bench after a restart" {
  write = each(Write.all)
  with_server(() => {
    ann = add_technician("ann")
    draft = prepare(ann, write)
    first = send(keyed(ann), write, draft)
    kill()
    start([])
    repeat = send(keyed(log_in("ann")), write, draft)
    expect repeat.status() == first.status() and repeat.body == first.body
    expect (repeat.status(), all_sheets(ann)) == done_once(write)
  })
}

test "a write that races its own repeat is done once" {
  write = each(Write.all)
  with_server(() => {
    ann = add_technician("ann")
    draft = prepare(ann, write)
    replies = simulate(only: [], () => tasks.map_index(2, _ => send(keyed(ann), write, draft)))
    expect replies[0].status() == replies[1].status() and replies[0].body == replies[1].body
    expect (replies[0].status(), all_sheets(ann)) == done_once(write)
  })
}

test "whatever fails during any other write, a retry does it once" {
  set_time_limit(5m)
  write = each(Write.start, :enter, :add_points, :rebase, :discard)
  with_server(() => {
    ann = add_technician("ann")
    draft = prepare(ann, write)
    _ = simulate(() => send(keyed(ann), write, draft))
    expect (send(keyed(ann), write, draft).status(), all_sheets(ann)) == done_once(write)
  })
}

test "a late repeat of an entry or a rebase doesn't undo later work" {
  with_server(() => {
    ann = add_technician("ann")
    draft = draft_with(ann, "a:mV", "")
    _ = (enter(keyed(ann), draft, 1, "a=1/2"), enter(ann, draft, 1, "a=3/4"))
    expect sheet(enter(keyed(ann), draft, 1, "a=1/2")) == "1 a:mV=1/2"
    expect sheet(ann.get(draft)) == "1 a:mV=3/4"

    // The repeat gets its first reply, and leaves the value that was measured in volts.
    with_key = keyed(ann, "rebase")
    _ = (report(ann, 2, "a:V"), rebase(with_key, draft, ["a"]), enter(ann, draft, 2, "a=5/6"))
    _ = report(ann, 3, "a:K")
    expect sheet(rebase(with_key, draft, ["a"])) == "2 a:V=null/null"
    expect sheet(ann.get(draft)) == "2 a:V=5/6"
  })
}

test "a late repeat of a start gets its first reply, even if the earlier draft has gone" {
  with_server(() => {
    ann = add_technician("ann")
    earlier = verified_draft(ann)
    first = start_draft(keyed(ann), from: earlier)
    _ = (tolerate(ann, path_of(first), 1, "a=1"), ann.delete(earlier))
    expect start_draft(keyed(ann), from: earlier).body == first.body
    expect all_sheets(ann) == ["drafts 1 a:mV=null/null±1 b:K=null/null"]
  })
}

test "a late repeat of a closing or a correction doesn't undo what came after it" {
  with_server(() => {
    (ann, admin) = (add_technician("ann"), log_in("admin"))
    _ = report(ann, 300, "x:K")
    with_key = keyed(admin, "correct")
    _ = (correct(with_key, 300, 3, "a:mV"), report(ann, 300, "x:K"))
    expect correct(with_key, 300, 3, "a:mV").status() == 204
    expect layout_of(ann) == layout_json(300, "x:K")

    _ = (close(keyed(admin), "ann"), reopen(admin, "ann"))
    expect close(keyed(admin), "ann").status() == 204
    expect try_login("ann", "secret of ann").status() == 200
  })
}

test "a closed account isn't even given the reply to a repeat" {
  with_server(() => {
    ann = add_technician("ann")
    draft = prepare(ann, :enter)
    _ = (send(keyed(ann), :enter, draft), close(log_in("admin"), "ann"))
    for write in Write.all { expect send(keyed(ann), write, draft).status() == 401 }
  })
}

test "a repeat doesn't bring back a draft that's gone" {
  write = each(Write.start, :enter, :add_points, :rebase)
  with_server(() => {
    ann = add_technician("ann")
    draft = prepare(ann, write)
    expect ann.delete("/drafts/{send(keyed(ann), write, draft).int_at("id")}").status() == 204
    before = all_sheets(ann)
    expect refusal(send(keyed(ann), write, draft)) == "409 already_done"
    expect all_sheets(ann) == before
  })
}

test "a key is for one request of one technician, and lasts a day" {
  with_server(() => {
    (ann, bo) = (add_technician("ann"), add_technician("bo"))
    _ = report(ann, 1, "a:mV")
    draft = path_of(start_draft(keyed(ann)))
    expect refusal(keyed(ann).delete(draft)) == "409 key_reused"
    expect path_of(start_draft(keyed(bo))) != draft and all_sheets(bo).size == 1

    move_clock(day - 1m)
    expect path_of(start_draft(keyed(log_in("ann")))) == draft
    move_clock(2m)
    expect path_of(start_draft(keyed(log_in("ann")))) != draft
  })
}
