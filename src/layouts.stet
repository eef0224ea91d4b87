// A device's layout, and which reports may replace it.
import error
import json
import sql { Row }

pub type Version = Int where it >= 0
pub type ChannelId = Text where 1 <= it.size <= 64
pub type Unit = Text where it.size <= 32  // It's empty for a plain count or ratio.

// `units` is in the order that the device listed its channels, which `==` ignores.
pub data Layout { version: Version, units: json.AsText<Map<ChannelId, Unit>> }
pub Layout is Row { version as "layout_version" }

pub fn Layout.unit_of(self, channel: Str) -> Unit? { @units.value.get(channel) }

// A rebase's move, from the draft's version to the device's.
pub data Move { from: Version, to: Version }

pub spec fn is_move(move: Move?, from: Layout, to: Layout) -> Bool {
  move is some(given) and given.from == from.version and given.to == to.version
}

// The channels that one version of a device was first accepted with.
pub data Accepted is Row { units: json.AsText<Map<ChannelId, Unit>> }

// The rows that a report concerns. A new device has no `current`, and a new version no `accepted`.
pub data Known { current: Layout? = none, accepted: Accepted? = none }

spec fn is_reused(known: Known, reported: Layout) -> Bool {
  (known.accepted is some(first) and first.units != reported.units)
    or (known.current is some(was) and was.version == reported.version and was != reported)
}

// Whether a layout has stayed as it was, given way to a higher version, or been taken back by a
// correction that named it.
pub spec fn follows(before: Layout?, after: Layout?, replaces: Version?) -> Bool {
  was = before else return true
  now = after else return false
  identical(now, was)
    or now.version > was.version
    or (now.version < was.version and replaces == some(was.version))
}

// Takes in what a device says that its layout is. A correction names the version that it
// `replaces`.
pub fn take_report(edit known: Known, reported: Layout, replaces: Version?) {
  claim succeeds
    == (not is_reused(old known, reported) and match ((old known).current, replaces) {
      (none, none) => true
      (none, some(_)) => false
      (some(was), none) => reported.version >= was.version
      (some(was), some(mistaken)) => mistaken == was.version
    })

  claim if succeeds { known.current == some(reported) }
  claim follows((old known).current, known.current, replaces)

  // A version is remembered with its channels, and never changes its meaning.
  claim if succeeds {
    known.accepted is some(first) and first.units == reported.units
  }

  claim if (old known).accepted is not none { identical(known.accepted, (old known).accepted) }

  if replaces is some(mistaken) {
    current = known.current else fail no_such_device()
    if current.version != mistaken {
      fail error.conflict("the device is at layout version {current.version}", "other_version")
    }
  } else if known.current is some(current) and reported.version < current.version {
    fail error.conflict("the device has already reported version {current.version}", "old_layout")
  }

  if known.has_other_channels(reported) {
    fail error.conflict("version {reported.version} has other channels", "version_reused")
  }

  if known.accepted is none { known.accepted = Accepted { units: reported.units } }
  if known.current != reported { known.current = reported }
}

// Whether either row gives the reported version other channels. In stored rows, `accepted` settles
// it, since the database checks that a device's layout is one of its accepted versions. The proofs
// can't see that check, so `take_report`'s claims need `current` to be compared too.
fn Known.has_other_channels(self, reported: Layout) -> Bool {
  if @accepted is some(first) and first.units != reported.units { return true }
  current = @current else return false
  current.version == reported.version and current.units != reported.units
}

pub fn no_such_device() -> error.Error {
  error.not_found("no device with that serial has reported")
}
