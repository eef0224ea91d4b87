// Several benches at once. With `only: []` there are no faults, and each run puts the server's
// steps in another order.
import tasks
import time
import server/scenarios { Reply, as_user, wait }
import /src/main { with_server }
import ./helpers/replies { blame, move_in, refusal, sheet }
import ./helpers/requests {
  add_admin, add_newcomer, add_points, add_technician, all_sheets, close, correct, count_saved,
  enter, handed_out, keyed, layout_json, layout_of, log_in, log_in_as_given, rebase, reopen, report,
  save, start_draft, tolerate, try_change, try_login,
}
import ./helpers/samples {
  corrected_three, draft_with, fit_of_three, from_verified, three, verified_draft,
}

with main

type Micros = Int where 0 <= it <= 20_000

// A save that has an idempotency key takes longer to reach its device, so others can overtake it.
data TimedSave { delay: Micros, has_key: Bool }

fn time_at(reply: Reply, path: Str) -> Moment {
  time.parse(reply.text_at(path)) else panic("a reply's time is RFC 3339")
}

test "a save that races a report either comes first or is refused" {
  with_server(() => {
    (ann, bo) = (add_technician("ann"), add_technician("bo"))
    draft = draft_with(ann, "a:mV", "a=1/2")
    (saved, reported) =
      simulate(only: [], () => tasks.all(() => save(ann, draft), () => report(bo, 2, "a:V")))
    expect reported.status() == 204
    if saved.status() == 201 {
      expect sheet(saved) == "1 a:mV=1/2"
    } else {
      expect refusal(saved) == "409 stale_layout" and count_saved(ann) == 0
    }
  })
}

test "a draft that two benches save at once is saved once" {
  with_server(() => {
    benches = [add_technician("ann"), log_in("ann")]
    draft = draft_with(benches[0], "a:mV", "a=1/2")
    statuses = simulate(only: [], () => tasks.map_index(2, i => save(benches[i], draft).status()))
    expect statuses.sorted() == [201, 404] and count_saved(benches[0]) == 1
  })
}

test "entries from two benches at once are both kept" {
  with_server(() => {
    (benches, entries) = ([add_technician("ann"), log_in("ann")], ["a=1/2", "b=3/4"])
    draft = draft_with(benches[0], "a:mV b:K", "")
    _ = simulate(only: [], () => tasks.map_index(2, i => enter(benches[i], draft, 1, entries[i])))
    expect sheet(benches[0].get(draft)) == "1 a:mV=1/2 b:K=3/4"
  })
}

test "a repeated point is added once, and points from two benches at once are both kept" {
  with_server(() => {
    (benches, points) = ([add_technician("ann"), log_in("ann")], ["a=(5,2)", "a=(12,4)"])
    draft = draft_with(benches[0], "a:mV", "")
    for _ in 0..2 {
      expect add_points(keyed(benches[0]), draft, 1, "a=(1,0)").status() == 200
    }

    _ = simulate(only: [], () => {
      tasks.map_index(2, i => add_points(benches[i], draft, 1, points[i]))
    })

    expect ["1 a:mV={fit_of_three}", "1 a:mV=0.5/2.75(1,0,-0.5)(12,4,-0.5)(5,2,1)"].has(
      sheet(benches[0].get(draft))
    )
  })
}

test "of two benches that replace the same points at once, only one does" {
  with_server(() => {
    (benches, points) = ([add_technician("ann"), log_in("ann")], [three, "(0,0)"])
    draft = draft_with(benches[0], "b:mV", "b={corrected_three}")
    replies = simulate(only: [], () => {
      tasks.map_index(2, i => enter(benches[i], draft, 1, "b={corrected_three}>{points[i]}"))
    })

    taken = if replies[0].status() == 200 { 0 } else { 1 }
    expect replies[taken].status() == 200 and blame(replies[1 - taken]) == "409 points_changed b"
    expect sheet(benches[0].get(draft))
      == ["1 b:mV={fit_of_three}", "1 b:mV=null/null(0,0,null)"][taken]
  })
}

test "of two benches that add a channel's last point at once, only one does" {
  with_server(() => {
    benches = [add_technician("ann"), log_in("ann")]
    draft = draft_with(benches[0], "a:mV", "a={"(1,0)".repeat(24)}")
    statuses = simulate(only: [], () => {
      tasks.map_index(2, i => add_points(benches[i], draft, 1, "a=(5,2)").status())
    })

    expect statuses.sorted() == [200, 400]
    expect benches[0].get(draft).int_at("channels.0.points.size") == 25
  })
}

test "a save that races a bad point or a tighter tolerance either comes first or is refused" {
  is_point = each(false, true)
  with_server(() => {
    (first_bench, second_bench) = (add_technician("ann"), log_in("ann"))
    draft = draft_with(first_bench, "a:mV", "a={three}")
    _ = tolerate(first_bench, draft, 1, "a=1")
    (saved, changed) = simulate(only: [], () => {
      tasks.all(
        () => save(first_bench, draft),
        () => if is_point {
          add_points(second_bench, draft, 1, "a=(1001,1)")
        } else {
          tolerate(second_bench, draft, 1, "a=0.5")
        },
      )
    })

    if saved.status() == 201 {
      expect changed.status() == 404 and sheet(saved) == "1 a:mV={fit_of_three}±1"
    } else {
      expect changed.status() == 200 and refusal(saved) == "409 not_verified"
    }
  })
}

test "a draft that's being saved is always found, to take its tolerances" (delays: [Micros; 2]) {
  set_time_limit(5m)
  with_server(() => {
    (first_bench, second_bench) = (add_technician("ann"), log_in("ann"))
    draft = verified_draft(first_bench)
    replies = tasks.map_index(2, i => {
      wait(1us * delays[i])
      if i == 0 { save(first_bench, draft) } else { start_draft(second_bench, from: draft) }
    })

    expect replies[0].status() == 201 and sheet(replies[1]) == from_verified
  })
}

test "an entry that races a rebase is either carried over or refused" {
  with_server(() => {
    (first_bench, second_bench) = (add_technician("ann"), log_in("ann"))
    draft = draft_with(first_bench, "a:mV b:K", "")
    _ = report(first_bench, 2, "a:V b:K")
    (entered, _) = simulate(only: [], () => {
      tasks.all(
        () => enter(first_bench, draft, 1, "a=1/2 b=3/4"),
        () => rebase(second_bench, draft, ["a"]),
      )
    })

    if entered.status() == 200 {
      expect sheet(first_bench.get(draft)) == "2 a:V=null/null b:K=3/4"
    } else {
      expect refusal(entered) == "409 other_version"
      expect sheet(first_bench.get(draft)) == "2 a:V=null/null b:K=null/null"
    }
  })
}

test "a drop that races a report never agrees to the new change" {
  with_server(() => {
    (ann, bo) = (add_technician("ann"), add_technician("bo"))
    draft = draft_with(ann, "a:mV", "a=1/2")
    _ = report(bo, 2, "a:V")
    (rebased, _) = simulate(only: [], () => {
      tasks.all(() => rebase(ann, draft, ["a"], 1, 2), () => report(bo, 3, "a:uV"))
    })

    if rebased.status() == 200 {
      expect sheet(ann.get(draft)) == "2 a:V=null/null"
    } else {
      expect move_in(rebased) == (1, 3) and sheet(ann.get(draft)) == "1 a:mV=1/2"
    }
  })
}

test "of a new device's first reports, the highest version stays" {
  with_server(() => {
    ann = add_technician("ann")
    statuses =
      simulate(only: [], () => tasks.map_index(2, i => report(ann, 2 - i, "a:mV").status()))
    expect statuses[0] == 204 and ann.get("/devices/DL-1/layout").int_at("version") == 2
  })
}

test "a correction that races a report never undoes it" {
  with_server(() => {
    (ann, admin) = (add_technician("ann"), log_in("admin"))
    _ = report(ann, 300, "x:K")
    (corrected, reported) = simulate(only: [], () => {
      tasks.all(() => correct(admin, 300, 3, "a:mV"), () => report(ann, 301, "a:V"))
    })

    expect corrected.status() == 204 or refusal(corrected) == "409 other_version"
    expect reported.status() == 204 and layout_of(ann) == layout_json(301, "a:V")
  })
}

test "of two corrections at once, only one is taken, and only its version is used up" {
  with_server(() => {
    admin = log_in("admin")
    _ = report(admin, 300, "x:K")
    replies = simulate(only: [], () => tasks.map_index(2, i => correct(admin, 300, i, "a:mV")))
    taken = if replies[0].status() == 204 { 0 } else { 1 }
    expect refusal(replies[1 - taken]) == "409 other_version"
    expect layout_of(admin) == layout_json(taken, "a:mV")
    expect correct(admin, taken, 1 - taken, "a:V").status() == 204
  })
}

test "a save that races a correction either comes first or is refused" {
  with_server(() => {
    (ann, admin) = (add_technician("ann"), log_in("admin"))
    draft = draft_with(ann, "a:mV", "a=1/2")
    (saved, corrected) =
      simulate(only: [], () => tasks.all(() => save(ann, draft), () => correct(admin, 1, 0, "a:V")))
    expect corrected.status() == 204
    if saved.status() == 201 {
      expect sheet(saved) == "1 a:mV=1/2"
    } else {
      expect refusal(saved) == "409 stale_layout" and count_saved(ann) == 0
    }
  })
}

test "a save that races a closing either comes first or is refused" {
  with_server(() => {
    (ann, admin) = (add_technician("ann"), log_in("admin"))
    draft = draft_with(ann, "a:mV", "a=1/2")
    (saved, count_once_closed) = simulate(only: [], () => {
      tasks.all(
        () => save(ann, draft),
        () => {
          expect close(admin, "ann").status() == 204
          count_saved(admin)
        },
      )
    })

    _ = reopen(admin, "ann")
    expect (saved.status(), count_once_closed, all_sheets(log_in("ann")))
      == if saved.status() == 201 {
        (201, 1, ["calibrations 1 a:mV=1/2"])
      } else {
        (401, 0, ["drafts 1 a:mV=1/2"])
      }
  })
}

test "a session that begins during a closing is ended too" {
  is_new_password = each(false, true)
  with_server(() => {
    (ann, admin) = (add_technician("ann"), log_in("admin"))
    (begun, closed) = simulate(only: [], () => {
      tasks.all(
        () => if is_new_password {
          try_change(ann, "secret of ann", "another secret")
        } else {
          try_login("ann", "secret of ann")
        },
        () => close(admin, "ann"),
      )
    })

    expect closed.status() == 204 and reopen(admin, "ann").status() == 204
    if begun.status() == 200 {
      expect as_user("ann").with_login(begun).get("/drafts").status() == 401
    } else {
      expect try_login("ann", "secret of ann").status() == 200
    }
  })
}

test "a session from the first password starts no draft while that's being changed" (
  delays: [Micros; 2],
) {
  set_time_limit(5m)
  with_server(() => {
    (fay, as_fay) = (add_newcomer("fay"), log_in_as_given("fay"))
    _ = report(fay, 1, "a:mV")
    statuses = tasks.map_index(2, i => {
      wait(1us * delays[i])
      (if i == 0 {
        try_change(fay, handed_out, "secret of fay")
      } else {
        start_draft(as_fay)
      }).status()
    })

    expect statuses[0] == 200 and statuses[1] is 401 | 403
    expect all_sheets(log_in("fay")).is_empty()
  })
}

test "two admins who close each other at once aren't both shut out" {
  with_server(() => {
    (admins, logins) = ([log_in("admin"), add_admin("dee")], ["admin", "dee"])
    statuses =
      simulate(only: [], () => tasks.map_index(2, i => close(admins[i], logins[1 - i]).status()))
    expect statuses.sorted() == [204, 401]
    for i in 0..2 {
      expect (admins[i].get("/drafts").status() == 200) == (statuses[i] == 204)
    }
  })
}

test "however saves overlap, each is dated during its request, and in the order of the list" (
  saves: [TimedSave; 4],
) {
  set_time_limit(5m)
  with_server(() => {
    ann = add_technician("ann")
    paths = saves.map(_ => draft_with(ann, "a:mV", "a=1/2"))
    _ = tasks.map_index(saves.size, i => {
      wait(1us * saves[i].delay)
      sent_at = Clock.now()
      bench = if saves[i].has_key { keyed(ann, "{i}") } else { copy ann }
      saved = save(bench, paths[i])
      expect sent_at <= time_at(saved, "saved_at") <= Clock.now()
    })

    listed = ann.get("/devices/DL-1/calibrations")
    times = List.filled_by(saves.size, i => time_at(listed, "items.{i}.saved_at"))
    expect times.reversed().is_sorted()
  })
}
