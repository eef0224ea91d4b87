// A calibration draft as a plain value, and the rules for filling it in, rebasing it and saving it.
import error
import json
import sql { Row }
import ./fits { Value }
import ./layouts { ChannelId, Layout, Move, Version }
import ./refusals { Reason, Refusal }

// `layout` is a copy of the one that the draft was made against. A blank channel isn't in `values`.
pub data Draft { owner_id: Text, layout: Layout, values: json.AsText<Map<ChannelId, Value>> }
pub Draft is Row { values as "channel_values" }

pub fn Draft.blank(owner_id: Str, layout: Layout) -> Draft {
  Draft { owner_id, layout, values: json.AsText(Map<ChannelId, Value>()) }
}

pub fn Draft.value_of(self, channel: Str) -> Value? {
  // The other claims see a draft's values through this, so they'd share a slip in it.
  claim identical(result, @values.value.get(channel))

  @values.value.get(channel)
}

// Sets each channel that `entries` names, or blanks it if its entry is none. `seen` is the layout
// version that the technician was looking at. If the draft has since been rebased at another bench,
// their numbers may be in the wrong unit.
pub fn Draft.enter(edit self, seen: Version, entries: Map<ChannelId, Value?>) {
  claim succeeds
    == (seen == @layout.version and every id, _ in entries { @layout.unit_of(id) is not none })
  claim every id: ChannelId {
    if succeeds {
      identical(@value_of(id), entries.get(id) else (old self).value_of(id))
    }
  }

  if seen != @layout.version {
    fail error.conflict("the draft is at layout version {@layout.version}", "other_version")
  }

  if entries.any((id, _) => @layout.unit_of(id) is none) {
    fail error.bad_request("the draft's layout has no such channel", "unknown_channel")
  }

  for id, entry in entries {
    match entry {
      some(value) => @values.value[id] = value
      none => _ = @values.value.swap_remove(id)
    }
  }
}

// ## Rebasing

// Whether the channel is in both layouts, with the same unit.
pub spec fn is_unchanged(channel: Str, from: Layout, to: Layout) -> Bool {
  from.units.value.has(channel) and from.units.value.get(channel) == to.units.value.get(channel)
}

// Whether a reason tells the truth about what became of its channel, and about both units.
pub spec fn is_true_conflict(listed: Reason, from: Layout, to: Layout) -> Bool {
  from.units.value.get(listed.channel) == some(listed.unit)
    and to.units.value.get(listed.channel) == listed.new_unit
    and match listed.reason {
      :removed => listed.new_unit is none
      :unit_changed => listed.new_unit is some(new_unit) and new_unit != listed.unit
      :blank => false
    }
}

pub spec fn names_each_once(reasons: [Reason]) -> Bool {
  every i in 0..reasons.size {
    every j in 0..i { reasons[i].channel != reasons[j].channel }
  }
}

// Whether the reasons are just the channels that were removed or changed units.
pub spec fn lists_conflicts(reasons: [Reason], from: Layout, to: Layout) -> Bool {
  names_each_once(reasons)
    and (every listed in reasons { is_true_conflict(listed, from, to) })
    and every id, _ in from.units.value {
      is_unchanged(id, from, to) or reasons.any(listed => listed.channel == id)
    }
}

// Lists the draft's channels that `current` has removed, or given another unit.
fn Draft.conflicts(self, current: Layout) -> List<Reason> {
  claim lists_conflicts(result, @layout, current)
  claim every id: ChannelId {
    result.any(listed => listed.channel == id)
      == (@layout.units.value.has(id) and not is_unchanged(id, @layout, current))
  }

  var reasons = List<Reason>()
  for channel, unit in @layout.units.value {
    match current.unit_of(channel) {
      none => reasons.push(Reason { channel, reason: :removed, unit })
      some(new_unit) => if new_unit != unit {
        reasons.push(Reason { channel, reason: :unit_changed, unit, new_unit })
      }
    }
  }

  reasons
}

fn Draft.move_to(self, current: Layout) -> Move {
  Move { from: @layout.version, to: current.version }
}

// Moves the draft to the device's current layout. It's refused, and lists every channel that was
// removed or changed units, unless the technician has named them all in `drop`. `seen` is the move
// that they were told of. If either end has changed since, they haven't agreed to this one.
pub fn Draft.rebase(edit self, current: Layout, seen: Move?, drop: Set<ChannelId>) {
  claim succeeds == every id, _ in (old @layout).units.value {
    is_unchanged(id, old @layout, current)
      or (drop.has(id) and layouts.is_move(seen, old @layout, current))
  }

  claim if fails { identical(self, old self) }
  claim if fails {
    fails Refusal(refusal)
      and refusal.code == :channels_changed
      and lists_conflicts(refusal.reasons, @layout, current)
      and layouts.is_move(refusal.move, @layout, current)
  }

  claim every id: ChannelId {
    if fails Refusal(refusal) {
      refusal.reasons.any(listed => listed.channel == id)
        == (@layout.units.value.has(id) and not is_unchanged(id, @layout, current))
    }
  }

  claim if succeeds { identical(@layout, current) }
  claim every id: ChannelId {
    if succeeds {
      if is_unchanged(id, old @layout, current) {
        identical(@value_of(id), (old self).value_of(id))
      } else {
        @value_of(id) is none
      }
    }
  }

  // No work is lost unless the technician named it.
  claim every id, _ in (old @layout).units.value {
    drop.has(id) or identical(@value_of(id), (old self).value_of(id))
  }

  (move, reasons) = (@move_to(current), @conflicts(current))
  if reasons.any(listed => seen != move or not drop.has(listed.channel)) {
    fail Refusal { code: :channels_changed, reasons, move }
  }

  previous = replace(edit @layout, current)
  @values.value.retain(
    (id, _) => previous.unit_of(id) is some(unit) and current.unit_of(id) == some(unit)
  )
}

// ## Saving

pub data Calibration {
  technician_id: Text,
  layout: Layout,
  values: json.AsText<Map<ChannelId, Value>>,
}

pub Calibration is Row { values as "channel_values" }

// Whether the reasons are just the draft's blank channels, each with its unit.
pub spec fn lists_blanks(reasons: [Reason], draft: Draft) -> Bool {
  names_each_once(reasons)
    and (every listed in reasons {
      listed.reason == :blank
        and draft.layout.units.value.get(listed.channel) == some(listed.unit)
        and listed.new_unit is none
        and not draft.values.value.has(listed.channel)
    })
    and every id, _ in draft.layout.units.value {
      draft.values.value.has(id) or reasons.any(listed => listed.channel == id)
    }
}

// A stale draft is told to rebase, and what that will cost, even if it has blank channels too.
pub spec fn explains_unsaved(refusal: Refusal, draft: Draft, current: Layout) -> Bool {
  if draft.layout == current {
    refusal.code == :incomplete and lists_blanks(refusal.reasons, draft) and refusal.move is none
  } else {
    refusal.code == :stale_layout
      and lists_conflicts(refusal.reasons, draft.layout, current)
      and layouts.is_move(refusal.move, draft.layout, current)
  }
}

pub fn Draft.to_calibration(self, current: Layout) -> Calibration {
  claim succeeds
    == (@layout == current and every id, _ in current.units.value { @values.value.has(id) })
  claim if fails {
    fails Refusal(refusal) and explains_unsaved(refusal, self, current)
  }

  if @layout != current {
    fail Refusal { code: :stale_layout, reasons: @conflicts(current), move: @move_to(current) }
  }

  var blanks = List<Reason>()
  for channel, unit in @layout.units.value {
    if @value_of(channel) is none { blanks.push(Reason { channel, reason: :blank, unit }) }
  }

  if not blanks.is_empty() { fail Refusal { code: :incomplete, reasons: blanks } }
  Calibration { technician_id: @owner_id, layout: @layout, values: @values }
}
