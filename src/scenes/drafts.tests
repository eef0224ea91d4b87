// Starting a draft, typing its values, and coming back to it.
import server/scenarios { as_user, day, kill, move_clock, start, wait }
import server/test_db
import /src/main { with_server }
import ./helpers/replies { path_of, refusal, sheet }
import ./helpers/requests {
  add_technician, enter, log_in, report, start_draft, try_change, try_login,
}
import ./helpers/samples { draft_with }

with main

type SessionEnd = sign_out | expiry | new_password | crowded_out

test "a draft starts blank, and stays with the layout that it was made against" {
  with_server(() => {
    ann = add_technician("ann")
    expect start_draft(ann).status() == 404
    _ = report(ann, 1, "b:K a:mV")
    draft = path_of(start_draft(ann))
    _ = report(ann, 2, "c:V")
    expect sheet(ann.get(draft)) == "1 b:K=null/null a:mV=null/null"
    expect ann.get(draft).int_at("device_layout_version") == 2
    expect ann.get("/drafts").int_at("items.0.device_layout_version") == 2
    expect sheet(ann.get(path_of(start_draft(ann)))) == "2 c:V=null/null"
  })
}

test "nobody else sees a draft, not even an admin" {
  with_server(() => {
    ann = add_technician("ann")
    _ = report(ann, 1, "a:mV")
    draft = path_of(start_draft(ann))
    for other in [add_technician("bo"), log_in("admin")] {
      expect other.get(draft).status() == 404
      expect other.get("/drafts").int_at("items.size") == 0
    }
  })
}

test "values are set, replaced and blanked one channel at a time" {
  with_server(() => {
    ann = add_technician("ann")
    draft = draft_with(ann, "a:mV b:K c:V", "a=0.5/2 b=-1/0")
    expect sheet(enter(ann, draft, 1, "c=3/4")) == "1 a:mV=0.5/2 b:K=-1/0 c:V=3/4"
    expect sheet(enter(ann, draft, 1, "a=null c=5/6")) == "1 a:mV=null/null b:K=-1/0 c:V=5/6"
  })
}

test "a value keeps all of a double's digits" {
  with_server(() => {
    ann = add_technician("ann")
    draft = draft_with(ann, "a:V", "a=0.30000000000000004/5.960464477539063e-8")
    expect ann.get(draft).json_at("channels.0.offset").to_float() == 0.30000000000000004
    expect ann.get(draft).json_at("channels.0.gain").to_float() == 5.960464477539063e-8
  })
}

test "a bad entry changes nothing, even if others beside it are good" {
  with_server(() => {
    ann = add_technician("ann")
    draft = draft_with(ann, "a:mV b:K", "a=1/2")
    expect refusal(enter(ann, draft, 1, "a=3/4 z=3/4")) == "400 unknown_channel"
    expect refusal(enter(ann, draft, 2, "a=3/4")) == "409 other_version"
    for bad in ["b=1e999/1", "b=1/null", `b={"offset":1}`, "a=5/6"] {
      expect enter(ann, draft, 1, "a=3/4 {bad}").status() == 400
    }

    expect sheet(ann.get(draft)) == "1 a:mV=1/2 b:K=null/null"
  })
}

test "only its owner changes or discards a draft" {
  with_server(() => {
    (ann, bo) = (add_technician("ann"), add_technician("bo"))
    draft = draft_with(ann, "a:mV", "a=1/2")
    expect enter(bo, draft, 1, "a=3/4").status() == 404 and bo.delete(draft).status() == 404
    expect sheet(ann.get(draft)) == "1 a:mV=1/2"
    expect ann.delete(draft).status() == 204 and ann.get(draft).status() == 404
  })
}

test "a draft is resumed at another bench, however the session ended" {
  ending = each(SessionEnd.all)
  with_server(() => {
    first_bench = add_technician("ann")
    draft = draft_with(first_bench, "a:mV b:K", "a=1/2")
    var password = "secret of ann"
    match ending {
      :sign_out => _ = first_bench.post("/logout", "")
      :expiry => {
        kill()  // Time passes quickest while the server is off.
        wait(day)
        start([])
      }
      :new_password => {
        password = "another secret"
        _ = try_change(first_bench, "secret of ann", password)
      }
      :crowded_out => for _ in 0..20 {
        wait(2m)  // Signing in has a rate limit.
        _ = log_in("ann")
      }
    }

    expect first_bench.get(draft).status() == 401
    second_bench = as_user("ann").with_login(try_login("ann", password))
    expect "/drafts/{second_bench.get("/drafts").int_at("items.0.id")}" == draft
    expect sheet(enter(second_bench, draft, 1, "b=3/4")) == "1 a:mV=1/2 b:K=3/4"
  })
}

test "a draft never expires" {
  with_server(() => {
    draft = draft_with(add_technician("ann"), "a:mV", "a=1/2")
    move_clock(day * 3_650)
    wait(2h)  // The server clears out old sessions and keys.
    expect sheet(log_in("ann").get(draft)) == "1 a:mV=1/2"
  })
}

// The library deletes sessions by its own SQL, which no claim sees.
test "no cascade or trigger of the database's can discard a draft" {
  with_server(() => {
    _ = draft_with(add_technician("ann"), "a:mV", "a=1/2")
    references = test_db.rows("""
      select confrelid::regclass::text || ' ' || confdeltype::text from pg_constraint
      where conrelid = 'draft'::regclass and contype = 'f' order by 1
      """)
    expect references.map(row => row[0] else "") == ["device a", "st_member a"]  // a: no action
    expect test_db.rows("""
      select tgname::text from pg_trigger
      where tgrelid in ('st_session'::regclass, 'st_member'::regclass) and not tgisinternal
      """)
      .is_empty()
  })
}
