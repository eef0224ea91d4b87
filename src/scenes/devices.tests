// Reports of a device's layout, and an admin's corrections.
import server/scenarios { anonymous, kill, start }
import /src/main { with_server }
import ./helpers/replies { move_in, path_of, refusal, sheet }
import ./helpers/requests {
  add_technician, all_sheets, correct, enter, layout_json, layout_of, log_in, rebase, report, save,
  start_draft,
}
import ./helpers/rows { accepted_versions, is_accepted }
import ./helpers/samples { draft_with }

with main

// ## Reports

test "a device's first report adds it, and a newer one replaces its layout" {
  with_server(() => {
    (ann, bo) = (add_technician("ann"), add_technician("bo"))
    expect ann.get("/devices/DL-1/layout").status() == 404
    expect report(anonymous(), 1, "a:mV").status() == 401
    expect report(ann, 1, "a:mV").status() == 204
    expect report(bo, 5, "z:°C a:V count:").status() == 204
    expect layout_of(ann) == layout_json(5, "z:°C a:V count:")
    expect ann.get("/devices").json_at("items") == `[{"serial":"DL-1","layout_version":5}]`
  })
}

test "a report never takes a layout back, and a version keeps its channels" {
  with_server(() => {
    ann = add_technician("ann")
    expect report(ann, 2, "a:mV b:K").status() == 204
    expect report(ann, 2, "b:K a:mV").status() == 204
    expect refusal(report(ann, 1, "a:mV b:K")) == "409 old_layout"
    expect refusal(report(ann, 2, "a:MV b:K")) == "409 version_reused"
    expect refusal(report(ann, 2, "a:mV")) == "409 version_reused"
    expect layout_of(ann) == layout_json(2, "a:mV b:K")
  })
}

test "a malformed report adds no device" {
  with_server(() => {
    ann = add_technician("ann")
    expect refusal(report(ann, 1, "a:mV a:V")) == "400 duplicate_channel"
    expect report(ann, -1, "a:mV").status() == 400
    expect report(ann, 1, ":mV").status() == 400
    expect ann.get("/devices").int_at("items.size") == 0
  })
}

test "a serial may have a slash" {
  with_server(() => {
    ann = add_technician("ann")
    expect report(ann, 1, "a:mV", serial: "27%2F001").status() == 204
    expect ann.get("/devices").text_at("items.0.serial") == "27/001"
  })
}

test "a device whose serial has a slash is corrected and calibrated like any other" {
  with_server(() => {
    ann = add_technician("ann")
    expect report(ann, 2, "a:V", "27%2F001").status() == 204
    expect correct(log_in("admin"), 2, 1, "a:mV", "27%2F001").status() == 204
    draft = path_of(start_draft(ann, "27/001"))
    expect enter(ann, draft, 1, "a=1/2").status() == 200
    saved = save(ann, draft)
    expect sheet(saved) == "1 a:mV=1/2" and saved.text_at("device") == "27/001"

    listed = ann.get("/devices/27%2F001/calibrations")
    expect listed.int_at("items.size") == 1 and listed.int_at("items.0.id") == saved.int_at("id")
    expect ann.get("/devices/27/001/layout").status() == 404
  })
}

test "a serial that would make its path ambiguous is refused" {
  with_server(() => {
    ann = add_technician("ann")
    for serial in ["%2E", "%2E%2E", "a%2F..%2Fb", "..%5Ca", "..%3Ba", "a%0A", "a%7F"] {
      expect refusal(report(ann, 1, "a:mV", serial)) == "400 odd_path"
    }

    expect ann.get("/devices").int_at("items.size") == 0
    expect report(ann, 1, "a:mV", serial: "1..2").status() == 204
  })
}

// ## Corrections

test "an admin takes back a mistaken report, and the device has to skip its number" {
  with_server(() => {
    (ann, admin) = (add_technician("ann"), log_in("admin"))
    _ = (report(ann, 3, "a:mV"), report(ann, 300, "x:K"))
    expect refusal(report(admin, 3, "a:mV")) == "409 old_layout"
    expect correct(anonymous(), 300, 3, "a:mV").status() == 401
    expect correct(ann, 300, 3, "a:mV").status() == 403
    expect layout_of(ann) == layout_json(300, "x:K")

    expect correct(admin, 300, 3, "a:mV").status() == 204
    expect layout_of(ann) == layout_json(3, "a:mV")
    expect refusal(correct(admin, 300, 3, "a:mV")) == "409 other_version"

    expect report(ann, 4, "a:V").status() == 204
    expect refusal(report(ann, 300, "a:V")) == "409 version_reused"
    kill()
    start([])
    expect refusal(report(ann, 300, "a:V")) == "409 version_reused"
    expect report(ann, 301, "a:V").status() == 204
    expect refusal(report(ann, 300, "a:V")) == "409 old_layout"
  })
}

test "a correction can't give a version other channels, even one that no draft used" {
  with_server(() => {
    admin = log_in("admin")
    _ = (report(admin, 1, "a:mV"), report(admin, 2, "a:V"), report(admin, 300, "a:K"))
    for version in [1, 300] {
      expect refusal(correct(admin, 300, version, "a:V")) == "409 version_reused"
    }

    expect refusal(correct(admin, 2, 1, "a:V")) == "409 other_version"
    expect layout_of(admin) == layout_json(300, "a:K")
    expect correct(admin, 300, 3, "a:V").status() == 204

    // A correction's own version is remembered too.
    expect correct(admin, 3, 2, "a:V").status() == 204
    expect refusal(report(admin, 3, "a:K")) == "409 version_reused"
  })
}

test "a version may come back with its own channels, in any order" {
  with_server(() => {
    ann = add_technician("ann")
    (admin, draft) = (log_in("admin"), draft_with(ann, "a:mV b:K", "a=1/2 b=3/4"))
    _ = report(ann, 300, "x:K y:K")
    expect correct(admin, 300, 300, "y:K x:K").status() == 204
    expect layout_of(ann) == layout_json(300, "x:K y:K")
    expect correct(admin, 300, 1, "b:K a:mV").status() == 204
    expect layout_of(ann) == layout_json(1, "b:K a:mV")
    expect sheet(rebase(ann, path_of(start_draft(ann)))) == "1 b:K=null/null a:mV=null/null"
    expect rebase(ann, draft).status() == 200 and save(ann, draft).status() == 201
    expect report(ann, 300, "y:K x:K").status() == 204
  })
}

test "a correction changes no draft or calibration, and a draft is rebased to the lower version" {
  with_server(() => {
    (ann, bo) = (add_technician("ann"), add_technician("bo"))
    _ = report(ann, 3, "a:mV")
    first = path_of(start_draft(ann))
    _ = (enter(ann, first, 3, "a=1/1"), report(bo, 300, "a:mV x:K"))
    (of_bo, second) = (path_of(start_draft(bo)), path_of(start_draft(ann)))
    _ = (enter(bo, of_bo, 300, "a=2/1 x=3/1"), enter(ann, second, 300, "a=4/1 x=5/1"))
    saved = save(bo, of_bo)

    before = all_sheets(ann)
    expect correct(log_in("admin"), 300, 3, "a:mV").status() == 204
    expect all_sheets(ann) == before
    expect bo.get("/calibrations/{saved.int_at("id")}").body == saved.body
    expect sheet(save(ann, first)) == "3 a:mV=1/1"

    stale = save(ann, second)
    expect refusal(stale) == "409 stale_layout" and move_in(stale) == (300, 3)
    expect stale.json_at("reasons") == `[{"channel":"x","reason":"removed","unit":"K"}]`
    expect sheet(rebase(ann, second, ["x"], 300, 3)) == "3 a:mV=4/1"
    expect sheet(save(ann, second)) == "3 a:mV=4/1"
  })
}

test "a correction has a report's limits, and never adds a device" {
  with_server(() => {
    admin = log_in("admin")
    expect correct(admin, 300, 3, "a:mV").status() == 404
    expect admin.get("/devices").int_at("items.size") == 0

    _ = report(admin, 300, "x:K")
    expect refusal(correct(admin, 300, 3, "a:mV a:V")) == "400 duplicate_channel"
    for reply in [
      admin.post("/devices/DL-1/correction", layout_json(3, "a:mV")),
      admin.post("/devices/DL-1/correction", `{"replaces":300,"version":3,"channels":[],"x":1}`),
      admin.put("/devices/DL-1/layout", `{"replaces":300,"version":3,"channels":[]}`),
      correct(admin, -1, 3, "a:mV"),
      correct(admin, 300, -1, "a:mV"),
      correct(admin, 300, 3, ":mV"),
      correct(admin, 300, 3, "a:\0"),
      correct(admin, 300, 3, "{"a".repeat(65)}:mV"),
      correct(admin, 300, 3, "a:{"u".repeat(33)}"),
      correct(admin, 300, 3, "a:mV", serial: "S".repeat(101)),
    ] {
      expect reply.status() == 400
    }

    expect layout_of(admin) == layout_json(300, "x:K")
  })
}

// ## Accepted versions

test "each accepted version is remembered for its own device, and a refused one isn't" {
  with_server(() => {
    ann = add_technician("ann")
    _ = (report(ann, 1, "a:mV b:K"), report(ann, 1, "b:K a:mV"), report(ann, 3, "a:V"))
    _ = (report(ann, 2, "a:K"), report(ann, 3, "a:K"), report(ann, 3, "a:K", serial: "DL-2"))
    expect accepted_versions()
      == [`DL-1 1 {"a":"mV","b":"K"}`, `DL-1 3 {"a":"V"}`, `DL-2 3 {"a":"K"}`]
  })
}

test "the database itself refuses a layout that wasn't accepted" {
  with_server(() => {
    ann = add_technician("ann")
    _ = (report(ann, 1, "a:mV b:K"), report(ann, 2, "a:V"))
    (first, reordered) = (`{"a":"mV","b":"K"}`, `{"b":"K","a":"mV"}`)
    expect not is_accepted("insert into device values ('DL-2', 1, {first})")
    expect not is_accepted("update device set layout_version = 3")
    expect not is_accepted("update device set layout_version = 1")
    expect is_accepted("update device set layout_version = 1, units = {reordered}")
  })
}
