// A device's layout, and which reports may replace it.
import error
import json
import sql { Row }

pub type Version = Int where it >= 0
pub type ChannelId = Text where 1 <= it.size <= 64
pub type Unit = Text where it.size <= 32  // It's empty for a plain count or ratio.

// `units` is in the order that the device listed its channels, which `==` ignores.
pub data Layout { version: Version, units: json.AsText<Map<ChannelId, Unit>> }
pub Layout is Row { version as "layout_version" }

pub fn Layout.unit_of(self, channel: Str) -> Unit? { @units.value.get(channel) }

// A rebase's move, from the draft's version to the device's.
pub data Move { from: Version, to: Version }

pub spec fn is_move(move: Move?, from: Layout, to: Layout) -> Bool {
  move is some(given) and given.from == from.version and given.to == to.version
}

// Takes in what a device says that its layout is. A device that isn't known yet has none.
pub fn take_report(edit current: Layout?, reported: Layout) {
  claim succeeds == match old current {
    none => true
    some(known) => reported.version > known.version or reported == known
  }

  claim if succeeds { current == some(reported) }

  // A layout only ever gives way to a higher version, so a version never changes its meaning.
  claim if old current is some(known) {
    current is some(now) and (now.version > known.version or identical(now, known))
  }

  if current is some(known) {
    if reported == known { return }
    if reported.version < known.version {
      fail error.conflict("the device has already reported version {known.version}", "old_layout")
    }

    if reported.version == known.version {
      fail error.conflict("version {known.version} has other channels", "version_reused")
    }
  }

  current = reported
}
