// The people, points, drafts and writes that the scenes of several subjects use.
import server/scenarios { Reply, TestClient }
import ./replies { path_of }
import ./requests { add_points, enter, rebase, report, save, start_draft, tolerate }

pub type Person = ann | bo

// ## Points

// Three points, and how a channel that has just those is shown.
pub const three = "(1,0)(5,2)(12,4)"
pub const fit_of_three = "0.5/2.75(1,0,-0.5)(5,2,1)(12,4,-0.5)"

// `three`, once its last reference has been put right.
pub const corrected_three = "(1,0)(5,2)(9,4)"

// Three readings at one reference, and how a channel that has just those is shown.
pub const noisy_ten = "(10,9.98)(10,9.99)(10,10.01)"
pub const blank_ten = "null/null(10,9.98,null)(10,9.99,null)(10,10.01,null)"

// Two readings at each of two references.
pub const noisy_ends = "(0,0.01)(0,-0.01)(10,9.99)(10,10.01)"

// ## Drafts

// Reports version 1 of DL-1, and returns the path of a draft for it that has these values.
pub fn draft_with(client: TestClient, channels: Str, values: Str) -> Text {
  expect report(client, 1, channels).status() == 204
  draft = path_of(start_draft(client))
  expect enter(client, draft, 1, values).status() == 200
  draft
}

// Returns the path of a draft for DL-1 that's ready to save, with a tolerance of 0.5 on a.
pub fn verified_draft(client: TestClient) -> Text {
  draft = draft_with(client, "a:mV b:K", "a=(1,0)(5,2)(9,4) b=-2/1")
  expect tolerate(client, draft, 1, "a=0.5").status() == 200
  draft
}

// How a draft for DL-1 is shown when it's just been started from that one.
pub const from_verified = "1 a:mV=null/null±0.5 b:K=null/null"

// ## One write of each kind

pub type Write = start | enter | add_points | rebase | discard | save

pub fn send(client: TestClient, write: Write, draft: Str) -> Reply {
  match write {
    :start => start_draft(client)
    :enter => enter(client, draft, 1, "a=5/6")
    :add_points => add_points(client, draft, 1, "b=(5,2)")
    :rebase => rebase(client, draft, ["a"])
    :discard => client.delete(draft)
    :save => save(client, draft)
  }
}
