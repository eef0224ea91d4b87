// Channels whose values are fitted to measured points.
import server/scenarios { kill, start }
import /src/main { with_server }
import ./helpers/replies { blame, number_at, objections, refusal, sheet }
import ./helpers/requests {
  add_points, add_technician, enter, keyed, log_in, points_json, rebase, report, save, tolerate,
}
import ./helpers/samples {
  blank_ten, corrected_three, draft_with, fit_of_three, noisy_ends, noisy_ten, three,
}

with main

// ## Entering points

test "a channel is measured at two benches, and its calibration shows what it rests on" {
  with_server(() => {
    (first_bench, bo) = (add_technician("ann"), add_technician("bo"))
    draft = draft_with(first_bench, "a:mV", "")
    first = first_bench.post(
      "{draft}/points",
      `{"layout_version":1,"points":{"a":[{"reference":1,"reading":0}]}}`,
    )
    expect first.status() == 200 and sheet(first) == "1 a:mV=null/null(1,0,null)"
    expect refusal(save(first_bench, draft)) == "409 incomplete"
    expect first_bench.post("/logout", "").status() == 204

    second_bench = log_in("ann")
    expect sheet(add_points(second_bench, draft, 1, "a=(5,2)")) == "1 a:mV=1/2(1,0,0)(5,2,0)"
    expect sheet(add_points(second_bench, draft, 1, "a=(12,4)")) == "1 a:mV={fit_of_three}"
    saved = save(second_bench, draft)
    kill()
    start([])
    expect sheet(bo.get("/calibrations/{saved.int_at("id")}")) == "1 a:mV={fit_of_three}"
  })
}

test "a repeated reading gives no line, and a frequency counter's give an exact one" {
  with_server(() => {
    ann = add_technician("ann")
    draft = draft_with(ann, "a:mV f:Hz", "")
    expect sheet(add_points(ann, draft, 1, "a=(1,2)(3,2)"))
      == "1 a:mV=null/null(1,2,null)(3,2,null) f:Hz=null/null"

    counted = "(1000000000.5,1000000000)(1000000001.5,1000000001)(1000000002.5,1000000002)"
    expect sheet(add_points(ann, draft, 1, "a=(6,4) f={counted}"))
      == "1 a:mV=-2/2(1,2,1)(3,2,-1)(6,4,0) f:Hz=0.5/1{counted.replace(")", ",0)")}"
  })
}

test "points that are refused for one channel are added to none" {
  with_server(() => {
    ann = add_technician("ann")
    draft = draft_with(ann, "a:mV b:mV c:mV", "c=1/2")
    for count in [24, 1] {
      expect add_points(ann, draft, 1, "a={"(1,0)".repeat(count)}").status() == 200
    }

    before = ann.get(draft).body
    expect blame(add_points(ann, draft, 1, "b=(1,0) a=(1,0)")) == "400 too_many_points a"
    expect blame(add_points(ann, draft, 1, "b={"(1,0)".repeat(26)}")) == "400 too_many_points b"
    expect blame(add_points(ann, draft, 1, "b=(1,0) c=(1,0)")) == "409 mixed_entry c"
    expect blame(add_points(ann, draft, 1, "b=(1,0) zz=(1,0)")) == "400 unknown_channel zz"
    expect refusal(add_points(ann, draft, 2, "b=(1,0)")) == "409 other_version"
    for bad in ["(1,1e31)", "(1,1e-31)", `{"reading":1}`, "null", ""] {
      expect add_points(ann, draft, 1, "b={bad}").status() == 400
    }

    for other in [add_technician("bo"), log_in("admin")] {
      expect add_points(other, draft, 1, "b=(1,0)").status() == 404
    }

    expect ann.get(draft).body == before
  })
}

test "a refusal names its channel in full, whatever is in its id" {
  id = each("\"\\\{x}", "é".repeat(32), "a.b[0]")
  with_server(() => {
    ann = add_technician("ann")
    reply = add_points(ann, draft_with(ann, "a:mV", ""), 1, "{id}=(1,0)")
    expect blame(reply) == "400 unknown_channel {id}" and reply.text_at("field") == id
  })
}

test "a channel's points are replaced as a whole, and leave no value behind" {
  with_server(() => {
    ann = add_technician("ann")
    draft = draft_with(ann, "a:mV", "a={three}")
    expect sheet(ann.get(draft)) == "1 a:mV={fit_of_three}"
    expect sheet(enter(ann, draft, 1, "a={three}>{corrected_three}"))
      == "1 a:mV=1/2(1,0,0)(5,2,0)(9,4,0)"
    expect sheet(enter(ann, draft, 1, "a={corrected_three}>(1,0)")) == "1 a:mV=null/null(1,0,null)"
    expect save(ann, draft).json_at("reasons") == `[{"channel":"a","reason":"blank","unit":"mV"}]`
  })
}

test "a channel is cleared before it goes from measured to typed, or back" {
  points = each(three, "(1,0)")
  with_server(() => {
    ann = add_technician("ann")
    draft = draft_with(ann, "a:mV b:mV c:mV", "a={points} b=1/2")
    before = ann.get(draft).body
    expect blame(enter(ann, draft, 1, "c=3/4 a=3/4")) == "409 mixed_entry a"
    expect blame(enter(ann, draft, 1, "c={points} b={points}")) == "409 mixed_entry b"
    expect ann.get(draft).body == before

    expect sheet(enter(ann, draft, 1, "a=null b=null"))
      == "1 a:mV=null/null b:mV=null/null c:mV=null/null"
    expect sheet(enter(ann, draft, 1, "a=3/4 b={three}"))
      == "1 a:mV=3/4 b:mV={fit_of_three} c:mV=null/null"
  })
}

test "a bad list of points changes nothing" {
  with_server(() => {
    ann = add_technician("ann")
    draft = draft_with(ann, "a:mV b:mV", "a={"(1,0)".repeat(25)}")
    before = ann.get(draft).body
    expect blame(enter(ann, draft, 1, "b=1/2 a={"(1,0)".repeat(25)}>{"(1,0)".repeat(26)}"))
      == "400 too_many_points a"
    expect blame(enter(ann, draft, 1, "b={three} zz={three}")) == "400 unknown_channel zz"
    for bad in [
      "(1,1e31)",
      "(1,1e-31)",
      "(-1.0000000000000002e30,1)",
      "(-9.999999999999999e-31,1)",
      "(null,1)",
      `{"points":[{"reading":1}]}`,
      `{"points":[{"reference":1,"reading":1,"error":0}]}`,
      `{"points":[]}`,
      `{"points":null}`,
      `{"points":[{"reference":1,"reading":1}],"gain":1}`,
      `{"points":[{"reference":1,"reading":1}],"offset":0,"gain":1}`,
      `{"points":null,"offset":0,"gain":1}`,
      `{"offset":0,"gain":1,"other":1}`,
      `{}`,
    ] {
      expect enter(ann, draft, 1, "a=null b={bad}").status() == 400
    }

    expect ann.get(draft).body == before
    expect enter(ann, draft, 1, "b=(1e30,-1e-30)(-1e30,1e-30)(0,-0.0)").status() == 200
  })
}

test "points are rebased and saved with their channel" {
  with_server(() => {
    ann = add_technician("ann")
    draft = draft_with(ann, "a:mV b:mV c:mV", "a={three} b=(1,0) c={three}")
    _ = report(ann, 2, "c:mV b:mV a:V")
    expect sheet(rebase(ann, draft, ["a"]))
      == "2 c:mV={fit_of_three} b:mV=null/null(1,0,null) a:V=null/null"

    _ = enter(ann, draft, 2, "a=3/4 b=(1,0)>(1,0)(5,2)")
    expect sheet(save(ann, draft)) == "2 c:mV={fit_of_three} b:mV=1/2(1,0,0)(5,2,0) a:V=3/4"
  })
}

// ## Replacing points

test "correcting a point never loses one that another bench added" {
  with_server(() => {
    (first_bench, second_bench) = (add_technician("ann"), log_in("ann"))
    draft = draft_with(first_bench, "a:mV", "a={three}")
    _ = tolerate(first_bench, draft, 1, "a=0.5")
    all_four = add_points(second_bench, draft, 1, "a=(20,6)").body

    for entry in ["a={corrected_three}", "a={three}>{corrected_three}"] {
      reply = enter(first_bench, draft, 1, entry)
      expect blame(reply) == "409 points_changed a" and reply.text_at("field") == "a"
      expect first_bench.get(draft).body == all_four
    }

    shown = enter(first_bench, draft, 1, "a={three}(20,6)>{corrected_three}(20,6)")
    expect (number_at(shown, "channels.0.gain") - 3.05).abs() <= 0.000001
    expect (number_at(shown, "channels.0.offset") + 0.4).abs() <= 0.000001
    expect objections(save(first_bench, draft)) == "409 not_verified a:mV=out_of_tolerance"
  })
}

test "a replacement has to give just the channel's points, in order" {
  with_server(() => {
    ann = add_technician("ann")
    draft = draft_with(ann, "a:mV b:mV c:mV", "a={three} c=1/2")
    expect blame(enter(ann, draft, 1, "b={three}>{three}")) == "409 points_changed b"
    expect enter(ann, draft, 1, "b={corrected_three}").status() == 200
    correction = "a={three}>{corrected_three}"
    for _ in 0..2 {
      expect enter(keyed(ann), draft, 1, correction).status() == 200
    }

    before = ann.get(draft).body
    for seen in [three, "(9,4)(5,2)(1,0)", "(1,0)(5,2)", "{corrected_three}(9,4)", ""] {
      expect blame(tolerate(ann, draft, 1, "b=1", "a={seen}>{three}")) == "409 points_changed a"
    }

    // A channel is checked for mixed_entry first, and for too_many_points last.
    too_many = "(1,0)".repeat(26)
    expect blame(enter(ann, draft, 1, "c={three}>{three}")) == "409 mixed_entry c"
    expect blame(enter(ann, draft, 1, "a={too_many}>{too_many}")) == "409 points_changed a"
    expect blame(enter(ann, draft, 1, "a={corrected_three}>{too_many} b={three}"))
      == "400 too_many_points a"

    expect ann.get(draft).body == before
    expect enter(ann, draft, 1, "a=null").int_at("channels.0.points.size") == 0
  })
}

test "replaces may be null, and a list there needs points beside it" {
  with_server(() => {
    ann = add_technician("ann")
    draft = draft_with(ann, "a:mV b:mV", "")
    for bad in [
      `{"offset":0,"gain":1,"replaces":` + points_json(three) + "}",
      `{"offset":0,"gain":1,"replaces":[]}`,
      `{"replaces":[]}`,
      `{"replaces":null}`,
      `{"points":null,"replaces":[]}`,
      "(1,0)>",
      "(1,1e31)>(1,0)",
      `{"points":[{"reference":1,"reading":0}],"replaces":[{"reference":1,"reading":0,"error":0}]}`,
    ] {
      expect enter(ann, draft, 1, "a={bad}").status() == 400
    }

    with_null = `a={"points":[{"reference":1,"reading":-0.0}],"replaces":null}`
    expect enter(ann, draft, 1, with_null + ` b={"offset":0,"gain":1,"replaces":null}`).status()
      == 200
    expect blame(enter(ann, draft, 1, with_null)) == "409 points_changed a"

    // Numbers are compared, and not how they're written.
    expect sheet(enter(ann, draft, 1, "a=(1.0,0)>{three}")) == "1 a:mV={fit_of_three} b:mV=0/1"
  })
}

test "a malformed entry is told what's wrong with it, and where" {
  with_server(() => {
    ann = add_technician("ann")
    draft = draft_with(ann, "a:mV", "a={three}")
    before = ann.get(draft).body
    (held, other) = (points_json(three), points_json(corrected_three))
    needs_one_kind = "values.a: must have an offset and a gain, or else points"
    needs_points = "values.a: must have points if it has replaces"
    cases: List<(Text, Text)> = [
      (`{"offset":1}`, needs_one_kind),
      (`{"replaces":null}`, needs_one_kind),
      (`{"points":` + other + `,"gain":1,"replaces":` + held + "}", needs_one_kind),
      (`{"offset":0,"gain":1,"replaces":[]}`, needs_points),
      (`{"replaces":` + held + "}", needs_points),
      (`{"points":[]}`, "values.a.points: can't be empty"),
      (`{"points":null}`, "values.a.points: is null"),
    ]

    for (entry, message) in cases {
      reply = enter(ann, draft, 1, "a={entry}")
      expect reply.status() == 400 and reply.text_at("error") == message
      expect reply.text_at("field") == message.cut(':').0
      expect ann.get(draft).body == before
    }
  })
}

test "an unknown channel is refused first, and then the first channel at fault in the body" {
  with_server(() => {
    ann = add_technician("ann")
    draft = draft_with(ann, "a:mV b:mV", "a={three} b=1/2")
    before = ann.get(draft).body
    (new, many) = (corrected_three, "(1,0)".repeat(23))
    expect blame(enter(ann, draft, 1, "a={new} b={new}")) == "409 points_changed a"
    expect blame(enter(ann, draft, 1, "b={new} a={new}")) == "409 mixed_entry b"
    expect blame(enter(ann, draft, 1, "a={new} b={new} zz={new}")) == "400 unknown_channel zz"
    expect blame(add_points(ann, draft, 1, "a={many} b={many}")) == "400 too_many_points a"
    expect blame(add_points(ann, draft, 1, "b={many} a={many}")) == "409 mixed_entry b"
    expect blame(add_points(ann, draft, 1, "a={many} b={many} zz={many}"))
      == "400 unknown_channel zz"
    expect ann.get(draft).body == before
  })
}

// ## Several readings at one reference

test "a channel that was read at just one reference is blank, and still counts as measured" {
  with_server(() => {
    ann = add_technician("ann")
    draft = draft_with(ann, "a:mV", "a={noisy_ten}")
    expect sheet(tolerate(ann, draft, 1, "a=0.05")) == "1 a:mV={blank_ten}±0.05"
    expect objections(save(ann, draft)) == "409 incomplete a:mV=blank"
    expect sheet(tolerate(ann, draft, 1, "a=null")) == "1 a:mV={blank_ten}"
    expect objections(save(ann, draft)) == "409 incomplete a:mV=blank"
    expect blame(enter(ann, draft, 1, "a=0/1")) == "409 mixed_entry a"
  })
}

test "repeats at the two ends pass no tolerance until a reference between them is checked" {
  with_server(() => {
    ann = add_technician("ann")
    draft = draft_with(ann, "a:mV", "a={noisy_ends}")
    shown = tolerate(ann, draft, 1, "a=0.05")
    expect (number_at(shown, "channels.0.gain") - 0.999996).abs() <= 0.000001
    expect objections(save(ann, draft)) == "409 not_verified a:mV=too_few_points"
    _ = add_points(ann, draft, 1, "a=(5,6)")
    expect objections(save(ann, draft)) == "409 not_verified a:mV=out_of_tolerance"
    _ = enter(ann, draft, 1, "a={noisy_ends}(5,6)>{noisy_ends}(5,5)")
    expect save(ann, draft).status() == 201
  })
}

test "two references give a value, and are too few for a tolerance however large the errors are" {
  with_server(() => {
    ann = add_technician("ann")
    blank = "1 a:mV=null/null(1,0,null)(1,2,null)"
    fitted = "1 a:mV=1/1.25(1,0,0)(1,2,2.5)(6,2,-2.5)(6,4,0)"
    draft = draft_with(ann, "a:mV", "a=(1,0)(1,2)")
    expect sheet(ann.get(draft)) == blank
    expect sheet(add_points(ann, draft, 1, "a=(6,2)(6,4)")) == fitted
    _ = tolerate(ann, draft, 1, "a=1")
    expect objections(save(ann, draft)) == "409 not_verified a:mV=too_few_points"
    _ = tolerate(ann, draft, 1, "a=null")
    expect sheet(save(ann, draft)) == fitted

    second = draft_with(ann, "a:mV", "a=(1,0)(1,2)(6,2)(6,4)")
    expect sheet(enter(ann, second, 1, "a=(1,0)(1,2)(6,2)(6,4)>(1,0)(1,2)")) == blank
  })
}

test "references are compared exactly, and a typed gain may be 0" {
  with_server(() => {
    ann = add_technician("ann")
    values = "a=(0,1)(-0.0,2) b=(10,9)(10.001,10) c=(1,2)(3,2)(6,4)"
    draft = draft_with(ann, "a:mV b:mV c:mV", values)
    shown = tolerate(ann, draft, 1, "c=1")
    expect objections(save(ann, draft)) == "409 incomplete a:mV=blank"
    expect (number_at(shown, "channels.1.gain") - 0.001).abs() <= 0.000001

    expect enter(ann, draft, 1, "a=null").status() == 200
    expect enter(ann, draft, 1, "a=0/0").status() == 200
    expect objections(save(ann, draft)) == "409 not_verified c:mV=too_few_points"
  })
}
