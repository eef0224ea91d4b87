// Giving channels tolerances, and holding a save to them.
import /src/main { with_server }
import ./helpers/replies { blame, listed_channels, number_at, objections, path_of, refusal, sheet }
import ./helpers/requests {
  add_points, add_technician, close, count_saved, enter, log_in, rebase, report, save, start_draft,
  tolerate,
}
import ./helpers/samples {
  corrected_three, draft_with, fit_of_three, from_verified, three, verified_draft,
}

with main

// ## A draft's own tolerances

test "a tolerance never makes an entry fail, and outlasts its channel being cleared" {
  with_server(() => {
    ann = add_technician("ann")
    draft = draft_with(ann, "a:mV b:mV", "")
    expect sheet(tolerate(ann, draft, 1, "a=0.5", "a={three}"))
      == "1 a:mV={fit_of_three}±0.5 b:mV=null/null"
    expect sheet(enter(ann, draft, 1, "a={three}>{corrected_three}"))
      == "1 a:mV=1/2(1,0,0)(5,2,0)(9,4,0)±0.5 b:mV=null/null"
    expect sheet(enter(ann, draft, 1, "a={corrected_three}>(1,0)"))
      == "1 a:mV=null/null(1,0,null)±0.5 b:mV=null/null"
    expect blame(enter(ann, draft, 1, "a=1/2")) == "409 mixed_entry a"
    expect sheet(enter(ann, draft, 1, "a=null")) == "1 a:mV=null/null±0.5 b:mV=null/null"
    expect enter(ann, draft, 1, "a=1/2").status() == 200
    expect blame(add_points(ann, draft, 1, "b=(1,0) a=(1,0)")) == "409 mixed_entry a"
    expect sheet(ann.get(draft)) == "1 a:mV=1/2±0.5 b:mV=null/null"
    expect sheet(tolerate(ann, draft, 1, "a=null b=5e-324")) == "1 a:mV=1/2 b:mV=null/null±5e-324"
  })
}

test "values and tolerances that are sent together are taken or refused together" {
  with_server(() => {
    ann = add_technician("ann")
    draft = draft_with(ann, "a:mV b:mV", "a=(1,0)")
    before = ann.get(draft).body
    expect blame(tolerate(ann, draft, 1, "b=1 zz=1", "b=1/2")) == "400 unknown_channel zz"
    expect blame(tolerate(ann, draft, 1, "zz=null", "a=1/2")) == "400 unknown_channel zz"
    expect blame(tolerate(ann, draft, 1, "b=1", "a=1/2")) == "409 mixed_entry a"
    expect refusal(tolerate(ann, draft, 2, "b=1")) == "409 other_version"
    for bad in ["0", "-0.0", "-1", "1e999", "1e-999", `"1"`] {
      expect tolerate(ann, draft, 1, "b={bad}", "b=1/2").status() == 400
    }

    expect ann.patch(draft, `{"layout_version":1,"values":null}`).status() == 400
    expect tolerate(add_technician("bo"), draft, 1, "b=1").status() == 404
    expect ann.patch(draft, `{"layout_version":1}`).body == before
  })
}

test "a rebase keeps the points and the tolerances of just the unchanged channels" {
  with_server(() => {
    ann = add_technician("ann")
    draft = draft_with(ann, "a:mV b:mV c:mV", "a={three} c={three}")
    _ = (tolerate(ann, draft, 1, "a=1 b=1 c=1"), report(ann, 2, "a:V b:mV c:mV d:mV"))
    expect add_points(ann, draft, 1, "b=(1,0)").status() == 200

    told = ann.post("{draft}/rebase", "\{}")
    expect refusal(told) == "409 channels_changed" and listed_channels(told) == ["a"]
    expect sheet(rebase(ann, draft, ["a"], 1, 2))
      == "2 a:V=null/null b:mV=null/null(1,0,null)±1 c:mV={fit_of_three}±1 d:mV=null/null"
    expect refusal(add_points(ann, draft, 1, "b=(5,2)")) == "409 other_version"
  })
}

test "a refusal gives each tolerance that a rebase would drop" {
  with_server(() => {
    ann = add_technician("ann")
    draft = draft_with(ann, "a:mV b:K c:V d:K", "")
    _ = tolerate(ann, draft, 1, "a=0.5 b=2 d=1")
    incomplete = save(ann, draft)
    expect refusal(incomplete) == "409 incomplete" and not incomplete.contains("tolerance")

    _ = report(ann, 2, "a:V d:K")
    (saved, rebased) = (save(ann, draft), ann.post("{draft}/rebase", "\{}"))
    expect refusal(saved) == "409 stale_layout" and refusal(rebased) == "409 channels_changed"
    reasons = [
      `{"channel":"a","reason":"unit_changed","unit":"mV","new_unit":"V","tolerance":0.5}`,
      `{"channel":"b","reason":"removed","unit":"K","tolerance":2}`,
      `{"channel":"c","reason":"removed","unit":"V"}`,
    ]

    for reply in [saved, rebased] { expect reply.json_at("reasons") == "[{reasons.join(",")}]" }
    expect sheet(rebase(ann, draft, ["a", "b", "c"])) == "2 a:V=null/null d:K=null/null±1"
  })
}

test "a drop takes even a tolerance that another bench has set since the refusal" {
  with_server(() => {
    (first_bench, second_bench) = (add_technician("ann"), log_in("ann"))
    draft = draft_with(first_bench, "a:mV", "")
    _ = report(first_bench, 2, "a:V")
    told = first_bench.post("{draft}/rebase", "\{}")
    expect refusal(told) == "409 channels_changed"
    expect told.json_at("reasons")
      == `[{"channel":"a","reason":"unit_changed","unit":"mV","new_unit":"V"}]`

    expect tolerate(second_bench, draft, 1, "a=0.5").status() == 200
    rebased = rebase(first_bench, draft, ["a"], 1, 2)
    expect rebased.status() == 200 and sheet(rebased) == "2 a:V=null/null"
  })
}

test "dropped points and tolerances don't return with their channel" {
  with_server(() => {
    ann = add_technician("ann")
    draft = draft_with(ann, "a:mV", "a={three}")
    _ = (tolerate(ann, draft, 1, "a=1"), report(ann, 2, ""), rebase(ann, draft, ["a"]))
    _ = report(ann, 3, "a:mV")
    expect sheet(rebase(ann, draft)) == "3 a:mV=null/null"
  })
}

test "a complete draft is saved only once every channel passes its tolerance" {
  with_server(() => {
    ann = add_technician("ann")
    values = "d={three} c=(0,0)(1,1)(1,1) b=1/2 a={three}"
    draft = draft_with(ann, "a:mV b:mV c:mV d:mV e:mV", values)
    _ = tolerate(ann, draft, 1, "c=1 b=1 a=0.5")
    expect refusal(save(ann, draft)) == "409 incomplete"
      and listed_channels(save(ann, draft)) == ["e"]

    before = enter(ann, draft, 1, "e=3/4").body
    reasons = [
      `{"channel":"a","reason":"out_of_tolerance","unit":"mV"}`,
      `{"channel":"b","reason":"too_few_points","unit":"mV"}`,
      `{"channel":"c","reason":"too_few_points","unit":"mV"}`,
    ]

    reply = save(ann, draft)
    expect refusal(reply) == "409 not_verified" and not reply.contains("layout_version")
    expect reply.json_at("reasons") == "[{reasons.join(",")}]"
    expect count_saved(ann) == 0 and ann.get(draft).body == before

    _ = ann.patch(draft, `{"layout_version":1,"tolerances":{"a":1,"b":null,"c":null}}`)
    expect sheet(save(ann, draft))
      == "1 a:mV={fit_of_three}±1 b:mV=1/2 c:mV=0/1(0,0,0)(1,1,0)(1,1,0) d:mV={fit_of_three} e:mV=3/4"
  })
}

test "a tolerance only checks how straight a channel is, so a dead one can pass" {
  with_server(() => {
    ann = add_technician("ann")
    draft = draft_with(ann, "a:mV", "a=(0,5)(5,5.001)(10,5.002)")
    expect tolerate(ann, draft, 1, "a=0.01").status() == 200
    saved = save(ann, draft)
    expect saved.status() == 201
    expect (number_at(saved, "channels.0.gain") - 5_000.0).abs() <= 0.000001
    expect (number_at(saved, "channels.0.offset") + 25_000.0).abs() <= 0.000001
  })
}

test "a stale draft is told to rebase before it's told of its tolerances" {
  with_server(() => {
    ann = add_technician("ann")
    draft = draft_with(ann, "a:mV b:mV", "a=1/2 b=1/2")
    _ = (tolerate(ann, draft, 1, "a=1 b=1"), report(ann, 2, "b:mV a:mV"))
    expect refusal(save(ann, draft)) == "409 stale_layout"
    _ = rebase(ann, draft)
    expect listed_channels(save(ann, draft)) == ["b", "a"]
  })
}

// ## Tolerances from an earlier draft

test "a draft starts with an earlier one's tolerances, and none of its values or points" {
  with_server(() => {
    ann = add_technician("ann")
    first = verified_draft(ann)
    before = ann.get(first).body
    reply = start_draft(ann, from: first)
    expect sheet(reply) == from_verified and ann.get(path_of(reply)).body == reply.body
    expect ann.get(first).body == before

    for plain in [path_of(start_draft(ann)), path_of(start_draft(ann, from: "null"))] {
      expect sheet(ann.get(plain)) == "1 a:mV=null/null b:K=null/null"
    }
  })
}

test "anyone takes a saved draft's tolerances, and a save has to meet them" {
  with_server(() => {
    (ann, bo) = (add_technician("ann"), add_technician("bo"))
    saved = save(ann, verified_draft(ann))
    draft = path_of(start_draft(bo, from: saved.json_at("draft_id")))
    expect sheet(bo.get(draft)) == from_verified and ann.get(draft).status() == 404

    _ = (enter(bo, draft, 1, "b=3/4"), add_points(bo, draft, 1, "a={three}"))
    expect objections(save(bo, draft)) == "409 not_verified a:mV=out_of_tolerance"
    _ = tolerate(bo, draft, 1, "a=1")
    second = save(bo, draft)
    expect sheet(second) == "1 a:mV={fit_of_three}±1 b:K=3/4"
    expect second.text_at("technician") == "bo"
    expect ann.get("/calibrations/{saved.int_at("id")}").body == saved.body
  })
}

test "a saved draft is named by its own id, and keeps its units, even once its account is closed" {
  with_server(() => {
    (ann, bo) = (add_technician("ann"), add_technician("bo"))
    (left_open, draft) = (verified_draft(ann), verified_draft(ann))
    expect left_open == "/drafts/{save(ann, draft).int_at("id")}"  // It's the calibration's id too.
    _ = (report(bo, 1, "a:mV b:K", "DL-2"), report(bo, 2, "a:V b:K"))
    expect close(log_in("admin"), "ann").status() == 204

    expect start_draft(bo, from: left_open).status() == 404
    expect refusal(start_draft(bo, from: draft)) == "409 no_tolerances"
    expect sheet(start_draft(bo, "DL-2", from: draft)) == from_verified
  })
}

test "tolerances are matched by id and by the earlier draft's own units, and are copied once" {
  with_server(() => {
    ann = add_technician("ann")
    _ = (report(ann, 1, "a:mV b:K"), report(ann, 1, "a:mV b:K c:V", "DL-2"))
    earlier = path_of(start_draft(ann, "DL-2"))
    _ = (tolerate(ann, earlier, 1, "a=0.5 b=2 c=0.1"), report(ann, 1, "c:V a:V d:K", "DL-3"))
    expect sheet(start_draft(ann, "DL-3", from: earlier))
      == "1 c:V=null/null±0.1 a:V=null/null d:K=null/null"

    _ = report(ann, 2, "a:V b:K", "DL-2")
    replies = [start_draft(ann, "DL-2", from: earlier), start_draft(ann, "DL-1", from: earlier)]
    expect sheet(replies[0]) == "2 a:V=null/null b:K=null/null±2"
    expect sheet(replies[1]) == "1 a:mV=null/null±0.5 b:K=null/null±2"

    expect tolerate(ann, earlier, 1, "b=3").status() == 200 and ann.delete(earlier).status() == 204
    for reply in replies { expect ann.get(path_of(reply)).body == reply.body }

    listed = ann.get("/drafts").body
    for gone in [earlier[..], "999"] { expect start_draft(ann, from: gone).status() == 404 }
    expect start_draft(ann, from: "1.5").status() == 400
    expect ann.get("/drafts").body == listed
  })
}

test "a copied tolerance is rebased, changed and removed like any other, in its own draft alone" {
  with_server(() => {
    ann = add_technician("ann")
    first = verified_draft(ann)
    (before, second) = (sheet(ann.get(first)), path_of(start_draft(ann, from: first)))
    _ = report(ann, 1, "c:V a:V d:K", "DL-3")
    expect refusal(start_draft(ann, "DL-3", from: second)) == "409 no_tolerances"

    _ = report(ann, 2, "a:mV b:K")
    expect sheet(rebase(ann, second)) == "2 a:mV=null/null±0.5 b:K=null/null"
    expect sheet(tolerate(ann, second, 2, "a=null b=1")) == "2 a:mV=null/null b:K=null/null±1"
    expect ann.delete(second).status() == 204 and sheet(ann.get(first)) == before
  })
}

test "a tolerance that matched no channel doesn't turn up after a rebase" {
  with_server(() => {
    ann = add_technician("ann")
    earlier = verified_draft(ann)
    _ = (tolerate(ann, earlier, 1, "b=2"), report(ann, 1, "b:K", "DL-2"))
    draft = path_of(start_draft(ann, "DL-2", from: earlier))
    _ = report(ann, 2, "a:mV b:K", "DL-2")
    expect sheet(rebase(ann, draft)) == "2 a:mV=null/null b:K=null/null±2"
  })
}

test "an earlier draft that would give no tolerance starts no draft" {
  with_server(() => {
    (ann, bo) = (add_technician("ann"), add_technician("bo"))
    _ = (report(ann, 1, "x:K", "DL-2"), report(ann, 1, "a:mV b:K", "DL-3"))
    unrelated = path_of(start_draft(ann, "DL-2", from: "null"))
    expect tolerate(ann, unrelated, 1, "x=2").status() == 200
    saved = save(ann, verified_draft(ann))
    expect unrelated == "/drafts/{saved.int_at("id")}"  // It's the calibration's id too.
    unchecked = path_of(start_draft(ann, "DL-3"))

    listed = ann.get("/drafts").body
    for earlier in [unrelated, unchecked] {
      expect refusal(start_draft(ann, "DL-3", from: earlier)) == "409 no_tolerances"
      expect start_draft(bo, "DL-3", from: earlier).status() == 404
      expect start_draft(ann, "DL-4", from: earlier).status() == 404
    }

    expect ann.get("/drafts").body == listed
    expect sheet(start_draft(ann, "DL-3", from: saved.json_at("draft_id"))) == from_verified
  })
}

test "a bad id or an unknown device starts no draft" {
  with_server(() => {
    ann = add_technician("ann")
    expect verified_draft(ann) == "/drafts/1"
    listed = ann.get("/drafts").body
    for never_given in [0, -1, 2, Int.max_value()] {
      expect start_draft(ann, from: "{never_given}").status() == 404
    }

    for bad in ["1.0000000000000001", `"1"`, "true", "[1]", "9223372036854775808"] {
      expect start_draft(ann, from: bad).status() == 400
    }

    expect start_draft(ann, "DL-2", from: "1").status() == 404
    expect ann.get("/drafts").body == listed
    expect sheet(start_draft(ann, from: "1.0")) == from_verified  // This is still a whole number.
  })
}

test "nobody else takes an open draft's tolerances, not even an admin" {
  with_server(() => {
    draft = verified_draft(add_technician("ann"))
    for other in [add_technician("bo"), log_in("admin")] {
      reply = start_draft(other, from: draft)
      expect reply.status() == 404 and reply.body == start_draft(other, from: "999").body
      expect other.get("/drafts").int_at("items.size") == 0
    }
  })
}
