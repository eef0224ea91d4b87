// A calibration draft, as a plain value.
import json { Json }
import sql { Row }
import ./layouts { ChannelId, Layout }

pub type Finite = F64 where it.is_finite()
pub data Value is Json { offset: Finite, gain: Finite }

// `layout` is a copy of the one that the draft was made against. A blank channel isn't in `values`.
pub data Draft { owner_id: Text, layout: Layout, values: json.AsText<Map<ChannelId, Value>> }
pub Draft is Row { values as "channel_values" }

pub fn Draft.blank(owner_id: Str, layout: Layout) -> Draft {
  Draft { owner_id, layout, values: json.AsText(Map<ChannelId, Value>()) }
}

pub fn Draft.value_of(self, channel: Str) -> Value? { @values.value.get(channel) }
