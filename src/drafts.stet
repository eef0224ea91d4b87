// A calibration draft as a plain value, and the rules for filling it in, rebasing it and saving it.
import error
import json
import sql { Row }
import ./entries { Change, Entry, Points, max_points }
import ./fits { Point, Tolerance, Value }
import ./layouts { ChannelId, Layout, Move, Version }
import ./refusals { Reason, Refusal, Trouble }
import ./verification

// `layout` is a copy of the one that the draft was made against. A channel that has no typed value
// and no points isn't in `entries`.
pub data Draft {
  owner_id: Text,
  layout: Layout,
  entries: json.AsText<Map<ChannelId, Entry>>,
  tolerances: json.AsText<Map<ChannelId, Tolerance>>,
}

pub Draft is Row { entries as "channel_values" }

// All that a new draft is told of an earlier one, so no value or point can come with it.
pub data Earlier is Row { layout: Layout, tolerances: json.AsText<Map<ChannelId, Tolerance>> }

// An earlier draft, if one is named, has to give some channel a tolerance.
pub spec fn can_start(earlier: Earlier?, layout: Layout) -> Bool {
  source = earlier else return true
  any id, _ in source.tolerances.value { is_unchanged(id, source.layout, layout) }
}

// Each channel gets the tolerance of the one in `earlier` that has the same id and unit, if any.
pub fn Draft.blank(owner_id: Str, layout: Layout, earlier: Earlier?) -> Draft {
  claim succeeds == can_start(earlier, layout)

  var tolerances = Map<ChannelId, Tolerance>()
  if earlier is some(source) {
    tolerances = source.tolerances.value
    tolerances.retain((id, _) => carries_over(id, source.layout, layout))
    if tolerances.is_empty() {
      fail error.conflict("that draft has no tolerance for any of these channels", "no_tolerances")
    }
  }

  Draft {
    owner_id,
    layout,
    entries: json.AsText(Map<ChannelId, Entry>()),
    tolerances: json.AsText(tolerances),
  }
}

// The other claims see a draft's channels through these four, so they'd share a slip in them.

pub fn Draft.entry_of(self, channel: Str) -> read Entry? {
  claim identical(result, @entries.value.get(channel))

  @entries.value.get(channel)
}

// It's none if the channel is blank.
pub fn Draft.value_of(self, channel: Str) -> Value? {
  claim identical(result, match @entry_of(channel) {
    some(:typed(value)) => some(value)
    some(:measured(points)) => fits.best_fit(points)
    none => none
  })

  @entry_of(channel)?.value()
}

pub fn Draft.points_of(self, channel: Str) -> [Point] {
  claim match @entry_of(channel) {
    some(:measured(points)) => identical(result, points[..])
    else => result.is_empty()
  }

  if @entry_of(channel) is some(:measured(points)) { points } else { [] }
}

pub fn Draft.tolerance_of(self, channel: Str) -> Tolerance? {
  claim identical(result, @tolerances.value.get(channel))

  @tolerances.value.get(channel)
}

// ## Entering

// Whether the draft has this channel, and it may be given this change.
pub spec fn takes_change(draft: Draft, channel: Str, change: Change?) -> Bool {
  if not draft.layout.units.value.has(channel) { return false }
  given = change else return true
  match given {
    :typed(_) => draft.entry_of(channel) is not some(:measured(_))
    :measured(points, replaces) => draft.entry_of(channel) is not some(:typed(_))
      and replaces == draft.points_of(channel)
      and points.size <= 25
  }
}

// Whether the channel has just the entry that `changes` gives it, or else is as it was.
pub spec fn has_entered(
  now: Draft,
  was: Draft,
  channel: Str,
  changes: Map<ChannelId, Change?>,
) -> Bool {
  match changes.get(channel) {
    some(some(:typed(value))) => identical(now.entry_of(channel), some(Entry.typed(value)))
    some(some(:measured(points, _))) =>
      identical(now.entry_of(channel), some(Entry.measured(points)))
    some(none) => now.entry_of(channel) is none
    none => identical(now.entry_of(channel), was.entry_of(channel))
  }
}

// Sets each entry that `changes` names and each tolerance that `tolerances` does, or removes those
// that are none. `seen` is the layout version that the technician was looking at. If the draft has
// since been rebased at another bench, their numbers may be in the wrong unit.
pub fn Draft.enter(
  edit self,
  seen: Version,
  changes: Map<ChannelId, Change?>,
  tolerances: Map<ChannelId, Tolerance?>,
) {
  claim succeeds
    == (seen == @layout.version
      and (every id, change in changes { takes_change(old self, id, change) })
      and every id, _ in tolerances { @layout.units.value.has(id) })
  claim if fails { identical(self, old self) }
  claim every id: ChannelId {
    if succeeds {
      has_entered(self, old self, id, changes)
        and identical(@tolerance_of(id), tolerances.get(id) else (old self).tolerance_of(id))
    }
  }

  @check_version(seen)
  for id, _ in changes { @check_channel(id) }
  for id, _ in tolerances { @check_channel(id) }
  for id, change in changes {
    if change is some(given) { @check_change(id, given) }
  }

  set_entries(edit @entries.value, changes)
  set_tolerances(edit @tolerances.value, tolerances)
}

fn set_entries(edit held: Map<ChannelId, Entry>, changes: Map<ChannelId, Change?>) {
  claim every id: ChannelId {
    match changes.get(id) {
      some(change) => identical(held.get(id), change?.entry())
      none => identical(held.get(id), (old held).get(id))
    }
  }

  for id, change in changes {
    match change {
      some(given) => held[id] = given.entry()
      none => _ = held.swap_remove(id)
    }
  }
}

fn set_tolerances(edit held: Map<ChannelId, Tolerance>, tolerances: Map<ChannelId, Tolerance?>) {
  claim every id: ChannelId {
    identical(held.get(id), tolerances.get(id) else (old held).get(id))
  }

  for id, tolerance in tolerances {
    match tolerance {
      some(given) => held[id] = given
      none => _ = held.swap_remove(id)
    }
  }
}

// Whether the draft has this channel, and it may be given these points as well as its own.
pub spec fn takes_points(draft: Draft, channel: Str, points: [Point]) -> Bool {
  draft.layout.units.value.has(channel)
    and draft.entry_of(channel) is not some(:typed(_))
    and draft.points_of(channel).size + points.size <= 25
}

// Whether the channel has the points that it had and then those in `added`, or else is as it was.
pub spec fn has_added(now: Draft, was: Draft, channel: Str, added: Map<ChannelId, Points>) -> Bool {
  match added.get(channel) {
    some(points) => identical(now.points_of(channel), was.points_of(channel) + points)
    none => identical(now.entry_of(channel), was.entry_of(channel))
  }
}

// Adds points after each channel's own.
pub fn Draft.add_points(edit self, seen: Version, added: Map<ChannelId, Points>) {
  claim succeeds
    == (seen == @layout.version
      and every id, points in added { takes_points(old self, id, points) })
  claim if fails { identical(self, old self) }
  claim every id: ChannelId {
    if succeeds {
      has_added(self, old self, id, added)
        and identical(@tolerance_of(id), (old self).tolerance_of(id))
    }
  }

  @check_version(seen)
  for id, _ in added { @check_channel(id) }
  for id, points in added {
    if @entry_of(id) is some(:typed(_)) { fail mixed_entry(id) }
    check_point_count(id, @points_of(id).size + points.size)
  }

  for id, points in added {
    invariant every other: ChannelId {
      if _rest.has(other) {
        identical(@entry_of(other), (old self).entry_of(other))
      } else {
        has_added(self, old self, other, added)
      }
    }

    @entries.value[id] = :measured(@points_of(id) + points)
  }
}

fn Draft.check_version(self, seen: Version) {
  if seen != @layout.version {
    fail error.conflict("the draft is at layout version {@layout.version}", "other_version")
  }
}

fn Draft.check_channel(self, channel: Str) {
  if @layout.unit_of(channel) is none {
    unknown = error.bad_request("the draft's layout has no such channel", "unknown_channel")
    fail error.with_field(unknown, channel)
  }
}

fn Draft.check_change(self, channel: Str, change: Change) {
  if (@entry_of(channel), change) is (some(:typed(_)), :measured(_, _))
      | (some(:measured(_)), :typed(_)) {
    fail mixed_entry(channel)
  }

  :measured(points, replaces) = change else return
  if replaces != @points_of(channel) {
    changed =
      error.conflict("its points aren't those in replaces, so look at it again", "points_changed")
    fail error.with_field(changed, channel)
  }

  check_point_count(channel, points.size)
}

fn mixed_entry(channel: Str) -> error.Error {
  mixed = error.conflict("it can't be both typed and measured, so clear it first", "mixed_entry")
  error.with_field(mixed, channel)
}

fn check_point_count(channel: Str, count: Int) {
  if count > max_points {
    too_many = error.bad_request("it can only hold {max_points} points", "too_many_points")
    fail error.with_field(too_many, channel)
  }
}

// ## Rebasing

// Whether the channel is in both layouts, with the same unit.
pub spec fn is_unchanged(channel: Str, from: Layout, to: Layout) -> Bool {
  from.units.value.has(channel) and from.units.value.get(channel) == to.units.value.get(channel)
}

// Whether the channel has the typed value or the points that it had, and the same tolerance.
pub spec fn has_same(now: Draft, was: Draft, channel: Str) -> Bool {
  identical(now.entry_of(channel), was.entry_of(channel))
    and identical(now.tolerance_of(channel), was.tolerance_of(channel))
}

pub spec fn has_nothing(draft: Draft, channel: Str) -> Bool {
  draft.entry_of(channel) is none and draft.tolerance_of(channel) is none
}

// Whether a reason tells the truth about what became of its channel, both units and its tolerance.
pub spec fn is_true_conflict(listed: Reason, draft: Draft, to: Layout) -> Bool {
  draft.layout.units.value.get(listed.channel) == some(listed.unit)
    and to.units.value.get(listed.channel) == listed.new_unit
    and identical(listed.tolerance, draft.tolerance_of(listed.channel))
    and match listed.reason {
      :removed => listed.new_unit is none
      :unit_changed => listed.new_unit is some(new_unit) and new_unit != listed.unit
      :blank | :too_few_points | :out_of_tolerance => false
    }
}

pub spec fn names_each_once(reasons: [Reason]) -> Bool {
  every i in 0..reasons.size {
    every j in 0..i { reasons[i].channel != reasons[j].channel }
  }
}

// Whether the reasons are just the channels that were removed or changed units.
pub spec fn lists_conflicts(reasons: [Reason], draft: Draft, to: Layout) -> Bool {
  names_each_once(reasons)
    and (every listed in reasons { is_true_conflict(listed, draft, to) })
    and every id, _ in draft.layout.units.value {
      is_unchanged(id, draft.layout, to) or reasons.any(listed => listed.channel == id)
    }
}

// Lists the draft's channels that `current` has removed, or given another unit.
fn Draft.conflicts(self, current: Layout) -> List<Reason> {
  claim lists_conflicts(result, self, current)
  claim every id: ChannelId {
    result.any(listed => listed.channel == id)
      == (@layout.units.value.has(id) and not is_unchanged(id, @layout, current))
  }

  var reasons = List<Reason>()
  for channel, unit in @layout.units.value {
    invariant names_each_once(reasons)
    invariant every listed in reasons { not _rest.has(listed.channel) }
    invariant every listed in reasons { is_true_conflict(listed, self, current) }
    invariant every id, _ in @layout.units.value {
      _rest.has(id)
        or is_unchanged(id, @layout, current)
        or reasons.any(listed => listed.channel == id)
    }

    tolerance = @tolerance_of(channel)
    match current.unit_of(channel) {
      none => reasons.push(Reason { channel, reason: :removed, unit, tolerance })
      some(new_unit) => if new_unit != unit {
        reasons.push(Reason { channel, reason: :unit_changed, unit, new_unit, tolerance })
      }
    }
  }

  reasons
}

fn Draft.move_to(self, current: Layout) -> Move {
  Move { from: @layout.version, to: current.version }
}

// Moves the draft to the device's current layout. It's refused, and lists every channel that was
// removed or changed units, unless the technician has named them all in `drop`. `seen` is the move
// that they were told of. If either end has changed since, they haven't agreed to this one.
pub fn Draft.rebase(edit self, current: Layout, seen: Move?, drop: Set<ChannelId>) {
  claim succeeds == every id, _ in (old @layout).units.value {
    is_unchanged(id, old @layout, current)
      or (drop.has(id) and layouts.is_move(seen, old @layout, current))
  }

  claim if fails { identical(self, old self) }
  claim if fails {
    fails Refusal(refusal)
      and refusal.code == :channels_changed
      and lists_conflicts(refusal.reasons, self, current)
      and layouts.is_move(refusal.move, @layout, current)
  }

  claim every id: ChannelId {
    if fails Refusal(refusal) {
      refusal.reasons.any(listed => listed.channel == id)
        == (@layout.units.value.has(id) and not is_unchanged(id, @layout, current))
    }
  }

  claim if succeeds { identical(@layout, current) }
  claim every id: ChannelId {
    if succeeds {
      if is_unchanged(id, old @layout, current) {
        has_same(self, old self, id)
      } else {
        has_nothing(self, id)
      }
    }
  }

  // No work is lost unless the technician named it.
  claim every id, _ in (old @layout).units.value { drop.has(id) or has_same(self, old self, id) }

  (move, reasons) = (@move_to(current), @conflicts(current))
  if reasons.any(listed => seen != move or not drop.has(listed.channel)) {
    fail Refusal { code: :channels_changed, reasons, move }
  }

  previous = replace(edit @layout, current)
  @entries.value.retain((id, _) => carries_over(id, previous, current))
  @tolerances.value.retain((id, _) => carries_over(id, previous, current))
}

fn carries_over(channel: Str, from: Layout, to: Layout) -> Bool {
  from.unit_of(channel) is some(unit) and to.unit_of(channel) == some(unit)
}

// ## Saving

// `values` has the fitted ones too, so a later build can't change them by fitting another way.
pub data Calibration {
  technician_id: Text,
  layout: Layout,
  values: json.AsText<Map<ChannelId, Value>>,
  points: json.AsText<Map<ChannelId, Points>>,
  tolerances: json.AsText<Map<ChannelId, Tolerance>>,
}

pub Calibration is Row { values as "channel_values" }

pub fn Calibration.points_of(self, channel: Str) -> [Point] {
  if @points.value.get(channel) is some(points) { points } else { [] }
}

// Whether the calibration has just the draft's channels, each with its value and its points.
pub spec fn has_channels_of(saved: Calibration, draft: Draft) -> Bool {
  units = draft.layout.units.value
  (every id, _ in saved.values.value { units.has(id) })
    and (every id, _ in saved.points.value { units.has(id) })
    and every id, _ in units {
      identical(saved.values.value.get(id), draft.value_of(id))
        and identical(saved.points_of(id), draft.points_of(id))
    }
}

// Whether the reasons are just the draft's blank channels, each with its unit.
pub spec fn lists_blanks(reasons: [Reason], draft: Draft) -> Bool {
  names_each_once(reasons)
    and (every listed in reasons {
      listed.reason == :blank
        and draft.layout.units.value.get(listed.channel) == some(listed.unit)
        and listed.new_unit is none
        and listed.tolerance is none
        and draft.value_of(listed.channel) is none
    })
    and every id, _ in draft.layout.units.value {
      draft.value_of(id) is not none or reasons.any(listed => listed.channel == id)
    }
}

pub spec fn is_complete(draft: Draft) -> Bool {
  every id, _ in draft.layout.units.value { draft.value_of(id) is not none }
}

// Why the channel fails its tolerance, if it has one and a value.
pub spec fn failure_of(draft: Draft, channel: Str) -> Trouble? {
  tolerance = draft.tolerance_of(channel) else return none
  value = draft.value_of(channel) else return none
  verification.verify(value, draft.points_of(channel), tolerance)
}

pub spec fn is_verified(draft: Draft) -> Bool {
  every id, _ in draft.layout.units.value { failure_of(draft, id) is none }
}

pub spec fn is_true_failure(listed: Reason, draft: Draft) -> Bool {
  failure_of(draft, listed.channel) == some(listed.reason)
    and draft.layout.units.value.get(listed.channel) == some(listed.unit)
    and listed.new_unit is none
    and listed.tolerance is none
}

// Whether the reasons are just the channels that fail their tolerances, each with why and its unit.
pub spec fn lists_failures(reasons: [Reason], draft: Draft) -> Bool {
  names_each_once(reasons)
    and (every listed in reasons { is_true_failure(listed, draft) })
    and every id, _ in draft.layout.units.value {
      failure_of(draft, id) is none or reasons.any(listed => listed.channel == id)
    }
}

// A stale draft is told to rebase, and what that will cost, even if it has blank channels too. Only
// one that's current and complete is told of its tolerances.
pub spec fn explains_unsaved(refusal: Refusal, draft: Draft, current: Layout) -> Bool {
  if draft.layout == current {
    refusal.move is none
      and if is_complete(draft) {
        refusal.code == :not_verified and lists_failures(refusal.reasons, draft)
      } else {
        refusal.code == :incomplete and lists_blanks(refusal.reasons, draft)
      }
  } else {
    refusal.code == :stale_layout
      and lists_conflicts(refusal.reasons, draft, current)
      and layouts.is_move(refusal.move, draft.layout, current)
  }
}

pub fn Draft.to_calibration(self, current: Layout) -> Calibration {
  claim succeeds == (@layout == current and is_complete(self) and is_verified(self))
  claim if succeeds { has_channels_of(result, self) }
  claim if fails {
    fails Refusal(refusal) and explains_unsaved(refusal, self, current)
  }

  if @layout != current {
    fail Refusal { code: :stale_layout, reasons: @conflicts(current), move: @move_to(current) }
  }

  values = @all_values()
  @check_tolerances(values)
  Calibration {
    technician_id: @owner_id,
    layout: @layout,
    values: json.AsText(values),
    points: json.AsText(@all_points()),
    tolerances: @tolerances,
  }
}

spec fn are_values_of(values: Map<ChannelId, Value>, draft: Draft) -> Bool {
  (every id, _ in values { draft.layout.units.value.has(id) })
    and every id, _ in draft.layout.units.value {
      values.has(id) and identical(values.get(id), draft.value_of(id))
    }
}

// Every channel's value. It's refused if any is blank.
fn Draft.all_values(self) -> Map<ChannelId, Value> {
  claim succeeds == is_complete(self)
  claim if succeeds { are_values_of(result, self) }
  claim if fails {
    fails Refusal(refusal)
      and refusal.code == :incomplete
      and lists_blanks(refusal.reasons, self)
      and refusal.move is none
  }

  var values = Map<ChannelId, Value>(), blanks = List<Reason>()
  for channel, unit in @layout.units.value {
    invariant every id, _ in values { @layout.units.value.has(id) and not _rest.has(id) }
    invariant every id, _ in @layout.units.value {
      _rest.has(id) or identical(values.get(id), @value_of(id))
    }

    invariant names_each_once(blanks)
    invariant every listed in blanks { not _rest.has(listed.channel) }
    invariant every id, _ in @layout.units.value {
      _rest.has(id) or values.has(id) or blanks.any(listed => listed.channel == id)
    }

    match @value_of(channel) {
      some(value) => values[channel] = value
      none => blanks.push(Reason { channel, reason: :blank, unit })
    }
  }

  if not blanks.is_empty() { fail Refusal { code: :incomplete, reasons: blanks } }
  values
}

// It takes the draft's values so as not to fit them again.
fn Draft.check_tolerances(self, values: Map<ChannelId, Value>) {
  proved require are_values_of(values, self)
  claim succeeds == is_verified(self)
  claim if fails {
    fails Refusal(refusal)
      and refusal.code == :not_verified
      and lists_failures(refusal.reasons, self)
      and refusal.move is none
  }

  var failures = List<Reason>()
  for channel, unit in @layout.units.value {
    invariant names_each_once(failures)
    invariant every listed in failures { not _rest.has(listed.channel) }
    invariant every listed in failures { is_true_failure(listed, self) }
    invariant every id, _ in @layout.units.value {
      _rest.has(id) or failure_of(self, id) is none or failures.any(listed => listed.channel == id)
    }

    tolerance = @tolerance_of(channel) else continue
    if verification.verify(values[channel], @points_of(channel), tolerance) is some(reason) {
      failures.push(Reason { channel, reason, unit })
    }
  }

  if not failures.is_empty() { fail Refusal { code: :not_verified, reasons: failures } }
}

fn Draft.all_points(self) -> Map<ChannelId, Points> {
  claim every id, _ in result { @layout.units.value.has(id) }
  claim every id, _ in @layout.units.value {
    match @entry_of(id) {
      some(:measured(points)) => identical(result.get(id), some(points))
      else => not result.has(id)
    }
  }

  var all = Map<ChannelId, Points>()
  for channel, _ in @layout.units.value {
    if @entry_of(channel) is some(:measured(points)) { all[channel] = points }
  }

  all
}
