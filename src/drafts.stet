// A calibration draft, as a plain value.
import error
import json { Json }
import sql { Row }
import ./layouts { ChannelId, Layout, Version }

pub type Finite = F64 where it.is_finite()
pub data Value is Json { offset: Finite, gain: Finite }

// `layout` is a copy of the one that the draft was made against. A blank channel isn't in `values`.
pub data Draft { owner_id: Text, layout: Layout, values: json.AsText<Map<ChannelId, Value>> }
pub Draft is Row { values as "channel_values" }

pub fn Draft.blank(owner_id: Str, layout: Layout) -> Draft {
  Draft { owner_id, layout, values: json.AsText(Map<ChannelId, Value>()) }
}

pub fn Draft.value_of(self, channel: Str) -> Value? { @values.value.get(channel) }

// Sets each channel that `entries` names, or blanks it if its entry is none. `seen` is the layout
// version that the technician was looking at. If the draft has since been rebased at another bench,
// their numbers may be in the wrong unit.
pub fn Draft.enter(edit self, seen: Version, entries: Map<ChannelId, Value?>) {
  claim succeeds
    == (seen == @layout.version and every id, _ in entries { @layout.unit_of(id) is not none })
  claim every id: ChannelId {
    if succeeds {
      identical(@value_of(id), entries.get(id) else (old self).value_of(id))
    }
  }

  if seen != @layout.version {
    fail error.conflict("the draft is at layout version {@layout.version}", "other_version")
  }

  if entries.any((id, _) => @layout.unit_of(id) is none) {
    fail error.bad_request("the draft's layout has no such channel", "unknown_channel")
  }

  for id, entry in entries {
    match entry {
      some(value) => @values.value[id] = value
      none => _ = @values.value.swap_remove(id)
    }
  }
}
