// What a technician has entered for one channel. It's sent and stored in the same form.
import json { Json }
import ./fits { Finite, Point, Value }

pub const max_points = 25

// The limit isn't in this type, since going over it has a refusal of its own.
pub type Points = List<Point> where not it.is_empty(), "can't be empty"

// A measured channel has no stored value, so it can't keep one that's left over from other points.
pub type Entry = typed(Value) | measured(Points)

pub fn Entry.value(self) -> Value? {
  match self {
    :typed(value) => value
    :measured(points) => fits.best_fit(points)
  }
}

pub data EntryFields { offset: Finite? = none, gain: Finite? = none, points: Points? = none }
pub EntryFields is Json { null_is_none = false }

pub Entry is StandIn {
  rejection = "must have an offset and a gain, or else points"

  fn stand_in(self) -> EntryFields {
    match self {
      :typed(value) => EntryFields { offset: value.offset, gain: value.gain }
      :measured(points) => EntryFields { points }
    }
  }

  fn from_stand_in(take fields: EntryFields) -> Entry? {
    match (fields.offset, fields.gain, fields.points) {
      (some(offset), some(gain), none) => :typed(Value { offset, gain })
      (none, none, some(points)) => :measured(points)
      else => none
    }
  }
}
