// What a technician can learn of someone else's drafts, and what any route does with any request.
import server/access_test { Customer }
import server/request_search
import server/scenarios { TestClient }
import server/two_worlds
import /src/main { with_server }
import ./helpers/requests {
  add_points, add_technician, correct, enter, log_in, rebase, report, save, start_draft, tolerate,
}
import ./helpers/samples { draft_with, three }

with main

// Sends the writes whose inputs `two_worlds` can't make up, or that have to agree with each other.
fn pry(client: TestClient, draft: Str) {
  for version in [1, 2] {
    for values in ["a=1/2", "z=1/2", "a={three}>(1,0)"] {
      _ = enter(client, draft, version, values)
    }

    for points in ["a=(1,0)", "b=(1,0)"] { _ = add_points(client, draft, version, points) }
    _ = tolerate(client, draft, version, "a=1")
  }

  _ = (start_draft(client, from: draft), rebase(client, draft), rebase(client, draft, ["a"]))
  _ = (save(client, draft), client.delete(draft))
  _ = client.post("/password", `{"password":"a wrong guess","new_password":"another secret"}`)
}

fn set_up_technician(name: Str) -> Customer {
  technician = add_technician(name)
  for _ in 0..2 {
    _ = save(technician, draft_with(technician, "a:mV", "a=1/2"))
  }

  for _ in 0..2 {
    _ = rebase(technician, draft_with(technician, "a:mV", "a=1/2"))
  }

  // Every technician sees a device, so its serial doesn't spell the name. Once it has moved on,
  // only this draft does.
  serial = "unit-{name.bytes.sum(byte => Int(byte))}"
  _ = report(technician, 1, "a:{name} b:K", serial)
  id = start_draft(technician, serial).int_at("id")
  _ = report(technician, 2, "a:mV b:K", serial)
  _ = add_points(technician, "/drafts/{id}", 1, "a=(1,0) b=(1,0)")
  _ = tolerate(technician, "/drafts/{id}", 1, "a=1 b=2", "a=(1,0)>{three} b=null")
  expect start_draft(technician, serial, from: "{id}").status() == 201
  _ = technician.get("/drafts/{id}")

  _ = correct(log_in("admin"), 1, 1, "a:mV")
  _ = technician.get("/drafts?after={technician.get("/drafts?limit=1").text_at("next")}")
  Customer {
    people: [technician, log_in(name)],
    staff: [log_in("admin")],
    staff_only: ["/technicians/*", "/devices/:serial*/correction"],
  }
}

// ## What others can learn
// Each scene is played in two worlds, and Bo and the admin have to get the same replies in both.

test "no reply to anyone else depends on what's in a draft" {
  set_time_limit(5m)
  two_worlds.run(with_server, worlds => {
    (ann, outsiders) = (add_technician("ann"), [add_technician("bo"), log_in("admin")])
    draft = draft_with(ann, "a:mV b:K", "b=3/4")
    _ = (draft_with(outsiders[0], "a:mV b:K", "a=7/8"), report(ann, 2, "a:V b:K"))
    _ = worlds.secretly_either(
      owner: ann,
      outsiders: outsiders,
      () => tolerate(ann, draft, 1, "a=0.5", "a={three} b=5/6"),
      () => rebase(ann, draft, ["a"]),
    )

    for outsider in outsiders { pry(outsider, draft) }
    worlds.also_get([draft, "/drafts?limit=1"])
  })
}

test "nobody else can tell whether a draft is still open" {
  set_time_limit(5m)
  two_worlds.run(with_server, worlds => {
    (ann, outsiders) = (add_technician("ann"), [add_technician("bo"), log_in("admin")])
    draft = draft_with(ann, "a:mV b:K", "b=3/4")
    _ = (draft_with(outsiders[0], "a:mV b:K", "a=7/8"), report(ann, 2, "a:V b:K"))
    _ = worlds.secretly(owner: ann, outsiders: outsiders, () => ann.delete(draft))
    for outsider in outsiders { pry(outsider, draft) }
    worlds.also_get([draft, "/drafts?limit=1"])
  })
}

// ## Every route

test "each route keeps technicians' drafts apart" {
  set_time_limit(5m)
  access_test.run(with_server, set_up_technician, [
    :shared("/devices/*"),
    :shared("/calibrations/*"),
    :shared_input("POST /drafts", "device"),
  ])
}

test "no sequence of requests gets a 500" (seed: request_search.Seed) {
  set_time_limit(5m)
  request_search.run(with_server, seed, set_up_technician)
}
