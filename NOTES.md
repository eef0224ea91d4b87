# Notes

## Open questions
- **What does a removed or changed channel refuse?** SPEC.md calls it "a reason for refusal", and
  also says what a rebase keeps when there is one. Here the rebase is refused, lists every such
  channel and leaves the draft alone. The technician can then rebase again and name those channels
  in `drop`, which keeps the other values, or discard the draft.
- **How does a device report its layout?** Here the bench passes it on, under the session of any
  technician. Devices have no credentials of their own. Versions only rise, so a report with too high
  a version can't be taken back. After one, the device's true reports are refused, and calibrations
  can only be saved against the mistaken layout, even if it has no channels. An admin could be allowed
  to withdraw a report, but rule 7 would have to give way.
- **Who makes accounts?** Here an admin does, and so knows a technician's password until they change
  it. SPEC.md doesn't ask for a way to close an account or reset a password, and there's none. So
  someone who has left can still sign in, and a forgotten password puts its drafts out of reach. An
  admin who could reset one could also read and save those drafts.
- **May others know how many drafts there have been?** Draft ids count up across all technicians, so
  a gap in mine shows that someone started one, though not who, for which device or what's in it.
  SPEC.md doesn't ask for that to be hidden, and hiding it would take random ids.
- **Should there be a limit on what one technician stores?** Here there's none. Each draft has a copy
  of its layout, so with 4,096 long channels, a request of 20 bytes stores about 400 KB, and a looping
  script can add 10 MB a second. A quota would stop that, but SPEC.md gives no number.

## Rules that must always hold
1. A calibration is saved only against the device's current layout, with a value for every channel.
2. A rebase keeps exactly the values of channels whose id and unit are unchanged, and never makes one
   up.
3. A rebase never loses a value without telling me: every removed or changed channel is listed. It
   drops a channel only if I named it for just that move, from that version to that one.
4. My draft is mine. Nobody else can see, change, discard or save it.
5. Ending a session never discards my draft.
6. What's saved is what I entered, and it never changes afterward.
7. A device's layout never goes back, and one version never means two sets of channels.

## Other rules
- A session ends 12 hours after signing in. A technician may have 20, and one more ends the least
  recently used, to within a minute or two. A draft never expires.
- A technician may have several drafts for one device. Saving one leaves the others open.
- Someone else's draft gets 404, even for an admin. So does a draft that's been saved, and its
  calibration has its `draft_id`.
- Every technician can read every device's layout and calibrations.
- A calibration's `saved_at` is by the database's clock. A device's calibrations are listed by the
  order of their saves, and their times follow it unless that clock is set back.
- Serials, channel ids and units are compared exactly, so `mV` isn't `MV`. Units are never converted.
- A report of an older version gets 409, and so does the current version with other channels. The
  current version with the same channels, in any order, is accepted and changes nothing.
- An offset and a gain are entered together. Each is a finite double, and may be zero or negative.
- A stale draft can still be edited, against its own layout.
- A newer version needs a rebase even if its channels are the same.
- A rebase compares the draft's layout with the current one, and ignores versions in between.
- A removed or changed channel refuses a rebase even if it's blank. Naming any other channel in
  `drop` does nothing.
- A `drop` whose versions are out of date counts as empty, so its rebase still goes ahead if no
  channel was removed or changed.
- A save takes the draft's values as they are then, whichever of its owner's benches entered them.
- A layout has 0 to 4,096 channels, each with its own id of 1 to 64 bytes and a unit of up to 32. A
  serial has 1 to 100 bytes, a version is 0 or more, and a request's body is at most 2 MB.
- A report gets 400 if its serial, an id or a unit has a NUL. So does one whose serial has another
  ASCII control character, or is `.` or `..` in whole or between slashes, since it's sent in the path.
