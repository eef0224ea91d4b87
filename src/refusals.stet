// Why a draft can't go ahead, channel by channel, and how that's sent.
import json { Json }
import server/http { Response }
import server/row_ids
import ./fits { Tolerance }
import ./layouts { ChannelId, Move, Unit }

pub type Trouble = removed | unit_changed | blank | too_few_points | out_of_tolerance

// `unit` is the channel's in the draft, and `new_unit` is the device's, if it has changed.
// `tolerance` is one that a rebase would drop, in the draft's unit.
pub data Reason is Json {
  channel: ChannelId,
  reason: Trouble,
  unit: Unit,
  new_unit: Unit? = none,
  tolerance: Tolerance? = none,
}

pub table Code     | message: Str {
  channels_changed | "channels were removed or changed units, so name each in drop, or discard the draft"
  stale_layout     | "the device has another layout now, so rebase the draft first"
  incomplete       | "some channels have no value"
  not_verified     | "some channels fail their tolerances"
}

// If the draft is stale, `move` is the one that the reasons are about.
pub data Refusal { code: Code, reasons: List<Reason>, move: Move? = none }

// A refusal is never kept for a repeated request, so it needs no row's id.
pub Refusal is row_ids.Searchable { skip reasons }

// For an action that records.keep_rules is proved never to refuse with reasons.
pub fn unexpected() { panic("only a rebase or a save is refused with reasons") }

// A handler's reply. A refusal is a 409 in the form of every other error, with its reasons added.
pub type Verdict<R> = done(R) | refused(Refusal)

pub Verdict<R: http.Reply> is http.Reply {
  fn respond(take self) -> Response {
    match take self {
      :done(reply) => http.Reply.respond(reply)
      :refused(refusal) => http.json(409, refusal.body())
    }
  }
}

fn Refusal.body(self) -> Text {
  var body = json.object().put("error", @code.message).put("code", @code.name)
  if @move is some(move) {
    body = body.put("layout_version", move.from).put("device_layout_version", move.to)
  }

  body.put("reasons", @reasons).finish()
}
