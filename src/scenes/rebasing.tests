// Moving a draft to its device's current layout.
import server/scenarios { Reply, TestClient }
import /src/main { with_server }
import ./helpers/replies { listed_channels, move_in, refusal, sheet }
import ./helpers/requests { add_technician, enter, log_in, rebase, report }
import ./helpers/samples { draft_with }

with main

// Agrees to a refusal as a bench would, by sending back its channels and its versions.
fn agree_to(client: TestClient, draft: Str, refused: Reply) -> Reply {
  (channels, (from, to)) = (listed_channels(refused), move_in(refused))
  rebase(client, draft, channels.map(channel => channel[..]), from, to)
}

test "a rebase carries values over by id, and leaves new channels blank" {
  with_server(() => {
    (ann, bo) = (add_technician("ann"), add_technician("bo"))
    draft = draft_with(ann, "a:mV b:mV c:K", "a=1/2 b=3/4")
    _ = report(bo, 2, "new:mV c:K b:mV a:mV")
    expect rebase(bo, draft).status() == 404

    rebased = "2 new:mV=null/null c:K=null/null b:mV=3/4 a:mV=1/2"
    expect sheet(ann.post("{draft}/rebase", "\{}")) == rebased
    expect sheet(rebase(ann, draft)) == rebased
  })
}

test "a removed or changed channel refuses a rebase, until the technician drops it" {
  with_server(() => {
    ann = add_technician("ann")
    draft = draft_with(ann, "a:mV b:mV c:K d:K", "a=1/2 b=3/4 c=5/6")
    _ = report(ann, 2, "a:mV b:MV")
    reasons = [
      `{"channel":"b","reason":"unit_changed","unit":"mV","new_unit":"MV"}`,
      `{"channel":"c","reason":"removed","unit":"K"}`,
      `{"channel":"d","reason":"removed","unit":"K"}`,
    ]

    for reply in [rebase(ann, draft), rebase(ann, draft, ["b", "c"])] {
      expect refusal(reply) == "409 channels_changed"
      expect reply.json_at("reasons") == "[{reasons.join(",")}]"
    }

    expect sheet(ann.get(draft)) == "1 a:mV=1/2 b:mV=3/4 c:K=5/6 d:K=null/null"

    // Naming an unchanged channel doesn't lose its value.
    expect sheet(rebase(ann, draft, ["a", "b", "c", "d"])) == "2 a:mV=1/2 b:MV=null/null"
  })
}

test "a dropped value doesn't return with its channel" {
  with_server(() => {
    ann = add_technician("ann")
    draft = draft_with(ann, "a:mV b:K", "a=1/2 b=3/4")
    _ = (report(ann, 2, "a:mV"), rebase(ann, draft, ["b"]), report(ann, 3, "a:mV b:K"))
    expect sheet(rebase(ann, draft)) == "3 a:mV=1/2 b:K=null/null"
  })
}

test "a rebase compares only the draft's layout and the current one" {
  with_server(() => {
    ann = add_technician("ann")
    draft = draft_with(ann, "a:mV", "a=1/2")
    _ = (report(ann, 2, "a:V"), report(ann, 3, "a:mV"))
    expect sheet(rebase(ann, draft)) == "3 a:mV=1/2"
  })
}

test "a bench that missed a rebase can't enter a value in the old unit" {
  with_server(() => {
    (first_bench, second_bench) = (add_technician("ann"), log_in("ann"))
    draft = draft_with(first_bench, "a:mV", "")
    _ = (report(second_bench, 2, "a:V"), rebase(second_bench, draft, ["a"]))
    expect refusal(enter(first_bench, draft, 1, "a=500/1")) == "409 other_version"
  })
}

test "an old drop doesn't wipe a value that was measured since at another bench" {
  with_server(() => {
    (first_bench, second_bench) = (add_technician("ann"), log_in("ann"))
    draft = draft_with(first_bench, "a:mV", "a=1/1")
    _ = report(first_bench, 2, "a:V")
    told = rebase(first_bench, draft)

    expect agree_to(second_bench, draft, rebase(second_bench, draft)).status() == 200
    _ = (enter(second_bench, draft, 2, "a=3/1"), report(second_bench, 3, "a:uV"))

    late = agree_to(first_bench, draft, told)
    expect sheet(first_bench.get(draft)) == "2 a:V=3/1"
    expect refusal(late) == "409 channels_changed"
    expect late.json_at("reasons")
      == `[{"channel":"a","reason":"unit_changed","unit":"V","new_unit":"uV"}]`
  })
}

test "a drop has to give the versions of the refusal that it answers" {
  with_server(() => {
    ann = add_technician("ann")
    draft = draft_with(ann, "a:mV b:K", "a=1/1 b=2/1")
    _ = report(ann, 2, "a:V b:K")
    told = ann.post("{draft}/rebase", "\{}")
    expect refusal(told) == "409 channels_changed" and move_in(told) == (1, 2)

    for body in [
      `{"drop":["a"]}`,
      `{"drop":["b"]}`,
      `{"drop":["a"],"layout_version":1}`,
      `{"drop":["a"],"device_layout_version":2}`,
      `{"drop":["a"],"layout_version":1,"device_layout_version":null}`,
    ] {
      expect refusal(ann.post("{draft}/rebase", body)) == "400 versions_needed"
    }

    expect sheet(rebase(ann, draft, ["a"], 1, 2)) == "2 a:V=null/null b:K=2/1"
    _ = (enter(ann, draft, 2, "a=3/1"), report(ann, 3, "a:uV b:K"))
    for (from, to) in [(1, 2), (1, 3), (2, 2), (2, 4), (3, 2)] {
      reply = rebase(ann, draft, ["a"], from, to)
      expect refusal(reply) == "409 channels_changed" and move_in(reply) == (2, 3)
      expect reply.json_at("reasons")
        == `[{"channel":"a","reason":"unit_changed","unit":"V","new_unit":"uV"}]`
    }

    expect sheet(ann.get(draft)) == "2 a:V=3/1 b:K=2/1"
    expect sheet(rebase(ann, draft, ["a"], 2, 3)) == "3 a:uV=null/null b:K=2/1"
  })
}

test "an old drop, or an empty one, doesn't stop a rebase that loses nothing" {
  body = each(
    `{"drop":["a"],"layout_version":1,"device_layout_version":2}`,
    `{"drop":[]}`,
    `{"layout_version":7}`,
  )

  with_server(() => {
    ann = add_technician("ann")
    draft = draft_with(ann, "a:mV", "a=1/1")
    _ = report(ann, 2, "a:V")
    expect refusal(ann.post("{draft}/rebase", "\{}")) == "409 channels_changed"
    _ = report(ann, 3, "a:mV")
    expect sheet(ann.post("{draft}/rebase", body)) == "3 a:mV=1/1"
  })
}
