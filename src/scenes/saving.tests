// Turning a draft into a calibration.
import /src/main { with_server }
import ./helpers/replies { move_in, refusal, sheet }
import ./helpers/requests { add_technician, count_saved, enter, log_in, rebase, report, save }
import ./helpers/rows { is_accepted }
import ./helpers/samples { draft_with }

with main

test "only its owner saves a draft, and then everyone can read it" {
  with_server(() => {
    (ann, bo) = (add_technician("ann"), add_technician("bo"))
    draft = draft_with(ann, "a:mV b:K", "b=0/0 a=1/2")
    expect save(bo, draft).status() == 404 and save(log_in("admin"), draft).status() == 404
    expect count_saved(bo) == 0

    saved = save(ann, draft)
    expect saved.status() == 201 and saved.text_at("technician") == "ann"
    expect sheet(saved) == "1 a:mV=1/2 b:K=0/0"
    expect ann.get(draft).status() == 404 and save(ann, draft).status() == 404

    _ = report(bo, 2, "a:V")
    expect bo.get("/calibrations/{saved.int_at("id")}").body == saved.body
  })
}

test "a draft with a blank channel isn't saved" {
  with_server(() => {
    ann = add_technician("ann")
    draft = draft_with(ann, "a:mV b:K", "a=1/2")
    reply = save(ann, draft)
    expect refusal(reply) == "409 incomplete" and not reply.contains("layout_version")
    expect reply.json_at("reasons") == `[{"channel":"b","reason":"blank","unit":"K"}]`
    expect count_saved(ann) == 0 and ann.get(draft).status() == 200
  })
}

test "a stale draft has to be rebased, even if no channel changed" {
  with_server(() => {
    ann = add_technician("ann")
    draft = draft_with(ann, "a:mV", "a=1/2")
    _ = report(ann, 2, "a:mV")
    expect refusal(save(ann, draft)) == "409 stale_layout"
    _ = rebase(ann, draft)
    expect sheet(save(ann, draft)) == "2 a:mV=1/2"
  })
}

test "a draft that's both stale and incomplete is told what a rebase will cost" {
  with_server(() => {
    ann = add_technician("ann")
    draft = draft_with(ann, "a:mV b:K c:V", "a=1/2")
    _ = report(ann, 2, "a: c:V")
    reasons = [
      `{"channel":"a","reason":"unit_changed","unit":"mV","new_unit":""}`,
      `{"channel":"b","reason":"removed","unit":"K"}`,
    ]

    reply = save(ann, draft)
    expect refusal(reply) == "409 stale_layout" and move_in(reply) == (1, 2)
    expect reply.json_at("reasons") == "[{reasons.join(",")}]"
  })
}

test "a changed channel has to be measured again before a save" {
  with_server(() => {
    ann = add_technician("ann")
    draft = draft_with(ann, "a:mV b:K", "a=1/2 b=3/4")
    _ = report(ann, 2, "a:V b:K")
    expect save(ann, draft).text_at("reasons.0.reason") == "unit_changed"
    _ = rebase(ann, draft, ["a"])
    expect refusal(save(ann, draft)) == "409 incomplete"
    _ = enter(ann, draft, 2, "a=0.001/2")
    expect sheet(save(ann, draft)) == "2 a:V=0.001/2 b:K=3/4"
  })
}

test "a device lists its own calibrations, with the last saved first" {
  with_server(() => {
    ann = add_technician("ann")
    (older, newer) = (draft_with(ann, "a:mV", "a=1/2"), draft_with(ann, "a:mV", "a=3/4"))
    _ = (save(ann, newer), save(ann, older), report(ann, 1, "a:mV", serial: "DL-2"))
    listed = ann.get("/devices/DL-1/calibrations")
    expect "/drafts/{listed.int_at("items.0.draft_id")}" == older
    expect "/drafts/{listed.int_at("items.1.draft_id")}" == newer
    expect ann.get("/devices/DL-2/calibrations").int_at("items.size") == 0
    expect ann.get("/devices/DL-3/calibrations").status() == 404
  })
}

test "the database itself refuses a stale calibration, and a change to a saved one" {
  with_server(() => {
    ann = add_technician("ann")
    _ = save(ann, draft_with(ann, "a:mV", "a=1/2"))
    _ = report(ann, 2, "a:mV")
    for version in [1, 2] {
      expect (version == 2) == is_accepted("""
        insert into calibration (device, draft_id, technician_id, layout_version, units, channel_values)
        select device, 99, technician_id, {version}, units, channel_values from calibration
        """)
    }

    expect not is_accepted("update calibration set layout_version = 2")
    expect not is_accepted("delete from calibration")
  })
}
