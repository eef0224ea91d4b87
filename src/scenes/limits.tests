// The limits on a request's sizes and numbers. test/run.py has the largest layouts and drafts.
import /src/main { with_server }
import ./helpers/replies { path_of, sheet }
import ./helpers/requests { add_technician, enter, layout_json, rebase, report, save, start_draft }
import ./helpers/samples { draft_with }

with main

// Returns text of `size` bytes. With "é" it has fewer characters, so a limit can't be on those.
fn text_of(size: Size, letter: Str) -> Text {
  letter.repeat(size / letter.size) + "x".repeat(size % letter.size)
}

test "an id, a unit and a serial may be as long as their limits, and not a byte longer" {
  letter = each("a", "é")
  with_server(() => {
    ann = add_technician("ann")
    (id, unit, serial) = (text_of(64, letter), text_of(32, letter), text_of(100, letter))
    in_path = serial.percent_encode()
    expect report(ann, 1, "{id}x:{unit}", in_path).status() == 400
    expect report(ann, 1, "{id}:{unit}x", in_path).status() == 400
    expect report(ann, 1, "{id}:{unit}", "{in_path}x").status() == 400
    expect ann.get("/devices").int_at("items.size") == 0

    expect report(ann, 1, "{id}:{unit}", in_path).status() == 204
    for bad in ["", "{serial}x"] { expect start_draft(ann, bad).status() == 400 }

    draft = path_of(start_draft(ann, serial))
    expect enter(ann, draft, 1, "{id}x=1/2").status() == 400
    expect enter(ann, draft, 1, "{id}=1/2").status() == 200
    expect rebase(ann, draft, ["{id}x"]).status() == 400
    expect rebase(ann, draft, [id]).status() == 200

    saved = save(ann, draft)
    expect sheet(saved) == "1 {id}:{unit}=1/2" and saved.text_at("device") == serial
  })
}

test "a body may have 2 MB, and not a byte more" {
  with_server(() => {
    (ann, body) = (add_technician("ann"), layout_json(1, "a:mV"))
    expect ann.put("/devices/DL-1/layout", body.pad_end(2_000_001)).status() == 413
    expect ann.put("/devices/DL-1/layout", body.pad_end(2_000_000)).status() == 204
  })
}

test "the lowest and highest versions work, and so does a layout with no channels" {
  with_server(() => {
    ann = add_technician("ann")
    expect report(ann, 0, "").status() == 204
    expect sheet(save(ann, path_of(start_draft(ann)))) == "0"

    draft = path_of(start_draft(ann))
    expect report(ann, Int.max_value(), "a:").status() == 204
    _ = (rebase(ann, draft), enter(ann, draft, Int.max_value(), "a=1/2"))
    expect sheet(save(ann, draft)) == "{Int.max_value()} a:=1/2"
  })
}

// Postgres can't keep a NUL in text, and the library won't write one in JSON either.
test "a NUL is refused in a serial, an id or a unit" {
  with_server(() => {
    ann = add_technician("ann")
    expect report(ann, 1, "a:mV", serial: "DL%00").status() == 400
    expect start_draft(ann, "DL\0").status() == 400
    expect report(ann, 1, "a\0:mV").status() == 400 and report(ann, 1, "a:\0").status() == 400
    expect ann.get("/devices").int_at("items.size") == 0

    // This is a backslash and five more characters, which only looks like a NUL in JSON.
    expect report(ann, 1, `a:\u0000`).status() == 204
    expect ann.get("/devices/DL-1/layout").text_at("channels.0.unit") == `\u0000`
  })
}

test "the extremes of a double are saved as they were entered" {
  with_server(() => {
    ann = add_technician("ann")
    draft = draft_with(ann, "a:V b:V", "a=5e-324/1.7976931348623157e308 b=0/0")
    _ = enter(ann, draft, 1, "b=-0.0/0")
    saved = save(ann, draft)
    for (at, entered) in [("0.offset", 5e-324), ("0.gain", F64.max_value()), ("1.offset", -0.0)] {
      expect saved.json_at("channels.{at}").to_float().map(number => number.bits())
        == entered.bits()
    }
  })
}
