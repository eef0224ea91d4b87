// The server against a plain model. The proofs stop at the rows and the replies. This goes from
// requests to replies, and shares no code with the server.
import json
import server/scenarios { Reply, TestClient, wait }
import /src/main { with_server }
import ./helpers/replies { blame, listed_channels, move_in, path_of, refusal, sheet }
import ./helpers/requests {
  add_points, add_technician, all_sheets, correct, enter, log_in, rebase, report, save, start_draft,
  tolerate,
}
import ./helpers/samples { Person, Write, send }

with main

type Channel = a | b | c
type Wiring = absent | volt | ohm

// Which of a rebase's versions is out of date, if either is.
type Outdated = neither | from | to

// There are few levels, so readings often repeat, and errors fall on both sides of a tolerance.
type Notch = Int where 0 <= it <= 3
data ModelPoint { reference: Notch, reading: Notch }
type ModelPoints = List<ModelPoint> where 1 <= it.size <= 15

// Points are added, or else replace those that the bench saw: the channel's, or some others.
type Measuring = adding | seeing_all | missing_last | seeing_backward | seeing(ModelPoints)

// `pick` chooses among the open drafts. A step is its owner's, unless it pries. A correction's
// chooses among the accepted versions, and it has that version's own channels unless it gives
// `units`. `start_from`'s chooses among all drafts, whoever's they are and whatever became of them.
type Step =
  | report(units: [Wiring; 3])
  | correct(pick: u8, units: [Wiring; 3]?)
  | start(by: Person)
  | start_from(by: Person, pick: u8)
  | fill(pick: u8)
  | blank(pick: u8, channel: Channel)
  | retype(pick: u8, channel: Channel)
  | measure(pick: u8, channel: Channel, points: ModelPoints, how: Measuring)
  | tolerate(pick: u8, channel: Channel, halves: Notch)
  | rebase(pick: u8, keep: Channel?, outdated: Outdated)
  | save(pick: u8)
  | discard(pick: u8)
  | pry(pick: u8)
  | sign_out(by: Person)

type Steps = List<Step> where it.size <= 24

data ModelLine {
  channel: Channel,
  unit: Wiring,
  typed: Text? = none,
  points: List<ModelPoint> = [],
  tolerance: F64? = none,
}

data ModelSheet { version: Int, lines: List<ModelLine> }
type Fate = open | saved | discarded
data ModelDraft { path: Text, owner: Person, sheet: ModelSheet, fate: Fate = :open }

fn ModelLine.count_readings(self) -> Int { Set.of(@points.map(point => point.reading)).size }
fn ModelLine.count_references(self) -> Int { Set.of(@points.map(point => point.reference)).size }

// Returns the offset and the gain. Each point's distance from the mean is multiplied by the number
// of points, so all the sums are whole.
fn ModelLine.fit(self) -> (F64, F64)? {
  if @count_readings() < 2 or @count_references() < 2 { return none }
  (n, xs, ys) = (@points.size, @points.sum(p => p.reading), @points.sum(p => p.reference))
  rise = @points.sum(p => (n * p.reading - xs) * (n * p.reference - ys))
  run = @points.sum(p => (n * p.reading - xs) * (n * p.reading - xs))
  (F64(ys * run - xs * rise) / F64(n * run), F64(rise) / F64(run))
}

fn ModelLine.error_of(self, point: ModelPoint) -> F64? {
  (offset, gain) = try @fit()
  gain * F64(point.reading) + offset - F64(point.reference)
}

// Returns why a line that has a value isn't verified, if it isn't.
fn ModelLine.failure(self) -> Text? {
  tolerance = try @tolerance
  if @count_readings() < 3 or @count_references() < 3 { return "too_few_points" }
  errors = @points.filter_map(point => @error_of(point))
  if errors.any(error => error.abs() > tolerance) { "out_of_tolerance" } else { none }
}

fn ModelLine.text(self) -> Text {
  value = @typed else @fit().map(((offset, gain)) => "{offset}/{gain}") else "null/null"
  points = @points.map(p => "({p.reference},{p.reading},{json.encode(@error_of(p))})").join("")
  " {@channel.name}:{@unit.name}={value}{points}" + (@tolerance.map(size => "±{size}") else "")
}

fn ModelSheet.text(self) -> Text { "{@version}" + @lines.map(line => line.text()).join("") }

fn ModelSheet.line_like(self, other: ModelLine) -> ModelLine? {
  copy @lines.first_where(line => line.channel == other.channel and line.unit == other.unit)
}

// Returns a layout as a blank sheet. The order of the channels flips at each version.
fn model_layout(version: Int, units: [Wiring; 3]) -> ModelSheet {
  var lines = Channel.all.map(channel => ModelLine { channel, unit: units[Int(channel)] })
  lines.retain(line => line.unit != :absent)
  if version % 2 == 0 { lines.reverse() }
  ModelSheet { version, lines }
}

fn ModelSheet.channels(self) -> Text {
  @lines.map(line => "{line.channel.name}:{line.unit.name}").join(" ")
}

// Checks the reply to a report or a correction of `sent`, and follows it if it should be accepted.
fn take_layout(
  reply: Reply,
  sent: ModelSheet,
  edit device: ModelSheet,
  edit accepted: List<ModelSheet>,
) {
  if accepted.any(earlier => earlier.version == sent.version and earlier.lines != sent.lines) {
    expect refusal(reply) == "409 version_reused"
  } else {
    expect reply.status() == 204
    accepted.push_unique(sent)
    device = sent
  }
}

// Returns what a replacement says that it replaces, if the channel has `held`.
fn Measuring.seen(self, held: [ModelPoint]) -> List<ModelPoint> {
  match self {
    :adding | :seeing_all => copy held
    :missing_last => copy held.first_items(max(held.size - 1, 0))
    :seeing_backward => held.reversed()
    :seeing(others) => copy others
  }
}

fn pairs_of(points: [ModelPoint]) -> Text {
  points.map(point => "({point.reference},{point.reading})").join("")
}

fn send_for_channel(owner: TestClient, draft: ModelDraft, id: Str, step: Step) -> Reply {
  (path, version) = (draft.path, draft.sheet.version)
  match step {
    :retype(_, _) => enter(owner, path, version, "{id}=-1/-2")
    :measure(_, _, points, :adding) => add_points(owner, path, version, "{id}={pairs_of(points)}")
    :measure(_, channel, points, how) => {
      held = draft.sheet.lines.filter(line => line.channel == channel).flat_map(line => line.points)
      enter(owner, path, version, "{id}={pairs_of(how.seen(held))}>{pairs_of(points)}")
    }
    :tolerate(_, _, 0) => tolerate(owner, path, version, "{id}=null")
    :tolerate(_, _, halves) => tolerate(owner, path, version, "{id}={F64(halves) / 2.0}")
    else => enter(owner, path, version, "{id}=null")
  }
}

// Follows a step that names this line's channel, or returns the refusal that it should get.
fn ModelLine.follow(edit self, step: Step) -> Text? {
  match step {
    :retype(_, _) => {
      if not @points.is_empty() { return "409 mixed_entry" }
      @typed = "-1/-2"
    }
    :measure(_, _, points, how) => {
      if @typed is not none { return "409 mixed_entry" }
      if how.seen(@points) != @points { return "409 points_changed" }
      all = if how is :adding { @points + points } else { points }
      if all.size > 25 { return "400 too_many_points" }
      @points = all
    }
    :tolerate(_, _, halves) => @tolerance = if halves == 0 { none } else { F64(halves) / 2.0 }
    else => (@typed, @points) = (none, [])
  }

  none
}

// Returns the reason that a stale draft is given for this line, if a rebase would lose it.
fn ModelLine.loss(self, device: ModelSheet) -> Text? {
  new_unit = device.lines.first_where(line => line.channel == @channel)?.unit
  if new_unit == @unit { return none }
  var reason = json.object().put("channel", @channel.name)
  reason = reason.put("reason", if new_unit is none { "removed" } else { "unit_changed" })
  reason = reason.put("unit", @unit.name)
  if new_unit is some(unit) { reason = reason.put("new_unit", unit.name) }
  if @tolerance is some(size) { reason = reason.put("tolerance", size) }
  reason.finish()
}

// Takes one of the steps that name a draft. `device` is its current layout, as a blank sheet.
fn take_step(
  owner: TestClient,
  edit draft: ModelDraft,
  device: ModelSheet,
  step: Step,
  number: Int,
) {
  was = copy draft.sheet
  lost = was.lines.filter(line => device.line_like(line) is none).map(line => line.channel)
  losses = "[{was.lines.filter_map(line => line.loss(device)).join(",")}]"
  blanks =
    was.lines.filter(line => line.typed is none and line.fit() is none).map(line => line.channel)
  match step {
    :fill(_) => {
      var values = ""
      for edit line in draft.sheet.lines {
        if not line.points.is_empty() { continue }
        line.typed = "{number}/{Int(line.channel)}"
        values.add(" {line.channel.name}={number}/{Int(line.channel)}")
      }

      expect enter(owner, draft.path, was.version, values).status() == 200
    }
    :blank(_, channel)
        | :retype(_, channel)
        | :measure(_, channel, _, _)
        | :tolerate(_, channel, _) => {
      reply = send_for_channel(owner, draft, channel.name, step)
      wanted = if edit draft.sheet.lines.first_where(line => line.channel == channel)
          is some(line) {
        line.follow(step)
      } else {
        some("400 unknown_channel")
      }

      match wanted {
        some(refused) => expect blame(reply) == "{refused} {channel.name}"
        none => expect sheet(reply) == draft.sheet.text()
      }
    }
    :rebase(_, keep, outdated) => {
      reply = rebase(
        owner,
        draft.path,
        Channel.all.filter(each => some(each) != keep).map(each => each.name),
        if outdated == :from { was.version - 1 } else { was.version },
        if outdated == :to { device.version - 1 } else { device.version },
      )
      if lost.any(channel => some(channel) == keep or outdated != :neither) {
        expect refusal(reply) == "409 channels_changed" and reply.json_at("reasons") == losses
        expect move_in(reply) == (was.version, device.version)
      } else {
        expect reply.status() == 200
        draft.sheet = ModelSheet {
          version: device.version,
          lines: device.lines.map(line => was.line_like(line) else copy line),
        }
      }
    }
    :save(_) => {
      reply = save(owner, draft.path)
      if was.version != device.version {
        expect refusal(reply) == "409 stale_layout" and reply.json_at("reasons") == losses
        expect move_in(reply) == (was.version, device.version)
      } else if not blanks.is_empty() {
        expect refusal(reply) == "409 incomplete" and listed_channels(reply) == names(blanks)
      } else if was.lines.any(line => line.failure() is not none) {
        reasons = was.lines.filter_map(line => {
          reason = json.object().put("channel", line.channel.name).put("reason", try line.failure())
          reason.put("unit", line.unit.name).finish()
        })

        expect refusal(reply) == "409 not_verified"
        expect reply.json_at("reasons") == "[{reasons.join(",")}]"
      } else {
        expect sheet(reply) == was.text() and reply.text_at("technician") == draft.owner.name
        draft.fate = :saved
      }
    }
    else => {
      expect owner.delete(draft.path).status() == 204
      draft.fate = :discarded
    }
  }
}

// Returns the draft that `by` starts from an earlier one, unless they should be refused.
fn follow_start_from(
  client: TestClient,
  by: Person,
  earlier: ModelDraft,
  device: ModelSheet,
) -> ModelDraft? {
  reply = start_draft(client, from: earlier.path)
  if earlier.fate == :discarded or (earlier.fate == :open and earlier.owner != by) {
    expect reply.status() == 404
    return none
  }

  var blank = copy device
  for edit line in blank.lines { line.tolerance = earlier.sheet.line_like(line)?.tolerance }
  if blank.lines.all(line => line.tolerance is none) {
    expect refusal(reply) == "409 no_tolerances"
    return none
  }

  expect sheet(reply) == blank.text()
  ModelDraft { path: path_of(reply), owner: by, sheet: blank }
}

fn names(channels: [Channel]) -> List<Text> { channels.map(channel => copy channel.name) }

// Tries to save a draft whose points share a few references, which drawn steps seldom do. It needs
// no other draft to be open, and leaves none.
fn repeat_at(references: Int, points: ModelPoints, halves: Notch) -> List<Step> {
  repeats = points.map(point => ModelPoint { ..point, reference: point.reference % references })
  [
    :start(:bo),
    :measure(0, :a, repeats, :adding),
    :tolerate(0, :a, halves),
    :fill(0),
    :save(0),
    :discard(0),
  ]
}

// Changes a channel that has a tolerance, and tries to save and rebase its draft. It too needs no
// other draft to be open, and leaves none.
fn rewire(wiring: Wiring, halves: Notch) -> List<Step> {
  [
    :start(:bo),
    :tolerate(0, :a, halves),
    :report([wiring, :volt, :absent]),
    :save(0),
    :rebase(0, :a, :neither),
    :discard(0),
    :report([:volt, :volt, :absent]),
  ]
}

test "the server agrees with a plain model" (
  steps: Steps,
  points: ModelPoints,
  how: Measuring,
  halves: Notch,
  wiring: Wiring,
) {
  set_time_limit(5m)
  with_server(() => {
    var clients = [add_technician("ann"), add_technician("bo")]
    admin = log_in("admin")
    var device = ModelSheet { version: 0, lines: [] }
    var accepted = List<ModelSheet>()
    var open = List<ModelDraft>()
    var ended = List<ModelDraft>()
    var saved = List<Text>()
    repeats = repeat_at(1, points, halves) + repeat_at(2, points, halves)
    first: List<Step> = [:report([:volt, :volt, :absent])] + repeats + rewire(wiring, halves) + [
      :start(:ann),
      :fill(0),
      :start(:ann),
      :measure(1, :a, points, :adding),
      :measure(1, :a, points.reversed(), how),
      :tolerate(1, :a, halves),
      :fill(1),
      :start_from(:ann, 1),
    ]

    for number, step in first + steps {
      match step {
        :report(units) => {
          sent = model_layout(device.version + 1, units)
          reply = report(clients[number % 2], sent.version, sent.channels())
          take_layout(reply, sent, edit device, edit accepted)
        }
        :correct(pick, units) => {
          earlier = copy accepted[pick % accepted.size]
          sent = units.map(other => model_layout(earlier.version, other)) else earlier
          reply = correct(admin, device.version, sent.version, sent.channels())
          take_layout(reply, sent, edit device, edit accepted)
        }
        :start(by) => open.push(ModelDraft {
          path: path_of(start_draft(clients[Int(by)])),
          owner: by,
          sheet: device,
        })
        :start_from(by, pick) => {
          all = open + ended
          new = follow_start_from(clients[Int(by)], by, all[pick % all.size], device)
          if new is some(draft) { open.push(draft) }
        }
        :sign_out(by) => {
          expect clients[Int(by)].post("/logout", "").status() == 204
          wait(2m)  // Signing in has a rate limit.
          clients[Int(by)] = log_in(by.name)
        }
        :pry(pick) => if not open.is_empty() {
          draft = open[pick % open.size]
          for write in [Write.enter, :add_points, :rebase, :save, :discard] {
            expect send(clients[1 - Int(draft.owner)], write, draft.path).status() == 404
          }
        }
        :fill(pick)
          | :blank(pick, _)
          | :retype(pick, _)
          | :measure(pick, _, _, _)
          | :tolerate(pick, _, _)
          | :rebase(pick, _, _)
          | :save(pick)
          | :discard(pick) => if not open.is_empty() {
            edit draft = open[pick % open.size]
            take_step(clients[Int(draft.owner)], edit draft, device, step, number)
            if draft.fate == :saved { saved.insert(0, "calibrations {draft.sheet.text()}") }
            if draft.fate != :open { ended.push(draft) }
            open.retain(each => each.fate == :open)
          }
      }

      for person in Person.all {
        own = open
          .filter(draft => draft.owner == person)
          .map(draft => "drafts {draft.sheet.text()}")
        expect all_sheets(clients[Int(person)]) == own + saved
      }
    }
  })
}
