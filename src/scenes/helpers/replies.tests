// Reads replies into short forms that a test can compare.
import server/scenarios { Reply }

pub fn number_at(reply: Reply, path: Str) -> F64 {
  reply.json_at(path).to_float() else panic("it's a number")
}

// ## Drafts and calibrations

// Returns the path of the draft that a reply started.
pub fn path_of(reply: Reply) -> Text {
  expect reply.status() == 201
  "/drafts/{reply.int_at("id")}"
}

// Returns a reply's layout version and channels, like "1 a:mV=0.5/2 b:K=null/null". A channel's
// value is followed by any points, each as (reference,reading,error), and any tolerance, as ±1.
pub fn sheet(reply: Reply) -> Text {
  var text = "{reply.int_at("layout_version")}"
  for index in 0..reply.int_at("channels.size") {
    at = "channels.{index}"
    text.add(" {reply.text_at("{at}.id")}:{reply.text_at("{at}.unit")}")
    text.add("={reply.json_at("{at}.offset")}/{reply.json_at("{at}.gain")}")
    for n in 0..reply.int_at("{at}.points.size") {
      parts = ["reference", "reading", "error"].map(part => reply.json_at("{at}.points.{n}.{part}"))
      text.add("({parts.join(",")})")
    }

    tolerance = reply.json_at("{at}.tolerance")
    if tolerance != "null" { text.add("±{tolerance}") }
  }

  text
}

// ## Refusals

pub fn refusal(reply: Reply) -> Text { "{reply.status()} {reply.text_at("code")}" }

// Returns a refusal, and the channel that its message begins with.
pub fn blame(reply: Reply) -> Text { "{refusal(reply)} {reply.text_at("error").cut(':').0}" }

// Returns a refusal and its reasons, like "409 incomplete a:mV=blank".
pub fn objections(reply: Reply) -> Text {
  var text = refusal(reply)
  for n in 0..reply.int_at("reasons.size") {
    parts = ["channel", "unit", "reason"].map(part => reply.text_at("reasons.{n}.{part}"))
    text.add(" {parts[0]}:{parts[1]}={parts[2]}")
  }

  text
}

pub fn listed_channels(reply: Reply) -> List<Text> {
  List.filled_by(reply.int_at("reasons.size"), n => reply.text_at("reasons.{n}.channel"))
}

// Returns the versions that a refusal gives.
pub fn move_in(reply: Reply) -> (Int, Int) {
  (reply.int_at("layout_version"), reply.int_at("device_layout_version"))
}
