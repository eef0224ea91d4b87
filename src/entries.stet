// What a technician has entered for one channel, as it's stored and as it's sent.
import json { Json }
import ./fits { Finite, Point, Value }

pub const max_points = 25

// The limit isn't in this type, since going over it has a refusal of its own.
pub type Points = List<Point> where not it.is_empty(), "can't be empty"

// A measured channel has no stored value, so it can't keep one that's left over from other points.
pub type Entry = typed(Value) | measured(Points)

pub fn Entry.value(self) -> Value? {
  match self {
    :typed(value) => value
    :measured(points) => fits.best_fit(points)
  }
}

// An entry as a bench sends it. `replaces` is the points that the bench last saw.
pub type Change = typed(Value) | measured(points: Points, replaces: List<Point>)

pub fn Change.entry(self) -> Entry {
  match self {
    :typed(value) => :typed(value)
    :measured(points, _) => :measured(points)
  }
}

// ## As JSON

// Both are written as this, but an Entry never has `replaces`. Any field may be left out, and only
// `replaces` may be null. That's what its second `?` is for, and a null is read as `some(none)`.
pub data EntryFields {
  offset: Finite? = none,
  gain: Finite? = none,
  points: Points? = none,
  replaces: List<Point>?? = none,
} where points is not none or replaces is not some(some(_)), "must have points if it has replaces"

pub EntryFields is Json { null_is_none = false }

pub Entry is StandIn {
  rejection = "must have an offset and a gain, or else points"

  fn stand_in(self) -> EntryFields {
    match self {
      :typed(value) => EntryFields { offset: value.offset, gain: value.gain }
      :measured(points) => EntryFields { points }
    }
  }

  fn from_stand_in(take fields: EntryFields) -> Entry? {
    match (fields.offset, fields.gain, fields.points) {
      (some(offset), some(gain), none) => :typed(Value { offset, gain })
      (none, none, some(points)) => :measured(points)
      else => none
    }
  }
}

pub Change is StandIn {
  rejection = Entry.rejection

  fn stand_in(self) -> EntryFields {
    :measured(points, replaces) = self else return @entry().stand_in()
    EntryFields { points, replaces: some(some(replaces)) }
  }

  fn from_stand_in(take fields: EntryFields) -> Change? {
    replaces: List<Point> = if fields.replaces.take() is some(some(seen)) { seen } else { [] }
    match try Entry.from_stand_in(fields) {
      :typed(value) => :typed(value)
      :measured(points) => :measured(points, replaces)
    }
  }
}
