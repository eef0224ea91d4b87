// What a technician has entered for one channel, as it's stored and as it's sent.
import json { Json }
import ./fits { Finite, Point, Value }

pub const max_points = 25

// The limit isn't in this type, since going over it has a refusal of its own.
pub type Points = List<Point> where not it.is_empty(), "can't be empty"

// A measured channel has no stored value, so it can't keep one that's left over from other points.
pub type Entry = typed(Value) | measured(Points)

pub fn Entry.value(self) -> Value? {
  match self {
    :typed(value) => value
    :measured(points) => fits.best_fit(points)
  }
}

pub data EntryFields { offset: Finite? = none, gain: Finite? = none, points: Points? = none }
pub EntryFields is Json { null_is_none = false }

pub Entry is StandIn {
  rejection = "must have an offset and a gain, or else points"

  fn stand_in(self) -> EntryFields {
    match self {
      :typed(value) => EntryFields { offset: value.offset, gain: value.gain }
      :measured(points) => EntryFields { points }
    }
  }

  fn from_stand_in(take fields: EntryFields) -> Entry? {
    match (fields.offset, fields.gain, fields.points) {
      (some(offset), some(gain), none) => :typed(Value { offset, gain })
      (none, none, some(points)) => :measured(points)
      else => none
    }
  }
}

// An entry as a bench sends it. If it's measured, `replaces` is the points that the bench last saw.
pub data Change { entry: Entry, replaces: List<Point> }

pub data ChangeFields {
  offset: Finite? = none,
  gain: Finite? = none,
  points: Points? = none,
  replaces: List<Point>?? = none,
} where points is not none or replaces is not some(some(_)), "must have points if it has replaces"

pub ChangeFields is Json { null_is_none = false }

pub Change is StandIn {
  rejection = Entry.rejection

  fn stand_in(self) -> ChangeFields {
    match @entry {
      :typed(value) => ChangeFields { offset: value.offset, gain: value.gain }
      :measured(points) => ChangeFields { points, replaces: some(some(@replaces)) }
    }
  }

  fn from_stand_in(take fields: ChangeFields) -> Change? {
    ChangeFields { offset, gain, points, replaces } = take fields
    Change {
      entry: try Entry.from_stand_in(EntryFields { offset, gain, points }),
      replaces: if take replaces is some(some(seen)) { seen } else { [] },
    }
  }
}
