// A device's layout, and which reports may replace it.
import error
import json
import sql { Row }

pub type Version = Int where it >= 0
pub type ChannelId = Text where 1 <= it.size <= 64
pub type Unit = Text where it.size <= 32  // It's empty for a plain count or ratio.

// `units` is in the order that the device listed its channels, which `==` ignores.
pub data Layout { version: Version, units: json.AsText<Map<ChannelId, Unit>> }
pub Layout is Row { version as "layout_version" }

pub fn Layout.unit_of(self, channel: Str) -> Unit? { @units.value.get(channel) }

// A rebase's move, from the draft's version to the device's.
pub data Move { from: Version, to: Version }

pub spec fn is_move(move: Move?, from: Layout, to: Layout) -> Bool {
  move is some(given) and given.from == from.version and given.to == to.version
}

// The channels that one version of a device was first accepted with.
pub data Accepted is Row { units: json.AsText<Map<ChannelId, Unit>> }

// The rows that a report concerns. A new device has no `current`, and a new version no `accepted`.
pub data Known { current: Layout? = none, accepted: Accepted? = none }

spec fn is_reused(known: Known, reported: Layout) -> Bool {
  (known.accepted is some(first) and first.units != reported.units)
    or (known.current is some(was) and was.version == reported.version and was != reported)
}

// Takes in what a device says that its layout is.
pub fn take_report(edit known: Known, reported: Layout) {
  claim succeeds == match (old known).current {
    some(was) if reported.version < was.version => false
    else => not is_reused(old known, reported)
  }

  claim if succeeds { known.current == some(reported) }

  // A layout only ever gives way to a higher version.
  claim if (old known).current is some(was) {
    known.current is some(now) and (now.version > was.version or identical(now, was))
  }

  // A version is remembered with its channels, and never changes its meaning.
  claim if succeeds {
    known.accepted is some(first) and first.units == reported.units
  }

  claim if (old known).accepted is not none { identical(known.accepted, (old known).accepted) }

  if known.current is some(current) {
    if reported.version < current.version {
      fail error.conflict("the device has already reported version {current.version}", "old_layout")
    }

    if reported.version == current.version and reported != current { fail reused(reported.version) }
  }

  match known.accepted {
    some(first) => if first.units != reported.units { fail reused(reported.version) }
    none => known.accepted = Accepted { units: reported.units }
  }

  if known.current != reported { known.current = reported }
}

fn reused(version: Version) -> error.Error {
  error.conflict("version {version} has other channels", "version_reused")
}
