# Notes

## Rules that must always hold
A channel's *work* is its typed value or its points, and its tolerance.

1. A calibration is saved only against the device's current layout, with a value for every channel.
2. A rebase keeps exactly the work on channels whose id and unit are unchanged, and never makes any up.
3. A rebase never loses work without telling me. Its refusal lists every removed or changed channel,
   with the tolerance that the channel has then. It drops a channel only if I named it for just that
   move, from that version to that one, and it takes all that the channel has when the rebase is done.
4. My draft is mine. Nobody else can see, change, discard or save it.
5. Ending a session never discards my draft, or any work in it.
6. What's saved is the work that I entered, and it never changes afterward.
7. A channel with points has just the value that those points give, never one left over from others,
   and none from just one reference. A calibration keeps the value that they gave when it was saved.
8. No calibration is saved with a channel that fails its tolerance, and no channel passes on fewer than
   three different references.
9. Replacing a channel's points never removes one that I hadn't seen.
10. A draft that's started from an earlier one has just the tolerances of the channels with the same id
    and unit, and no value or point. They count as entered, and I'm told if there would be none.
11. Taking tolerances never changes the earlier draft or its calibration, and a later change to either
    draft leaves the other as it was.
12. Only an admin's correction takes a layout back, and one version never means two sets of channels.
13. An admin can close any account but their own, whatever its name. A closed account can do nothing,
    and loses nothing.
14. An account that's added by `POST /technicians` has no draft until its password is changed.

## Other rules
These are the ones that neither SPEC.md nor README.md gives.

### Accounts
- There's no password reset, since that would let an admin take over drafts.
- Passwords that only encode their accents differently (the same in Unicode's NFC) are the same one,
  so that change gets `same_password` too. A wrong password that's given twice gets 403 `bad_password`.
- An admin may close or reopen even another admin's account. Reopening brings back no session.
- A closed account's wrong password gets 401, as anyone's does.
- A technician may have 20 sessions, and one more ends the least recently used, to within a minute or
  two.

### Devices
- Serials, channel ids and units are compared exactly, so `mV` isn't `MV`. Units are never converted.
- A report below the current version gets `old_layout`, whatever its channels. The current version
  with the same channels, in any order, is accepted and changes nothing.
- In data from before corrections, a device's accepted versions are its own and those of its drafts
  and its calibrations.
- A correction changes no draft or calibration. It doesn't bar the mistaken version, so the same
  mistaken report is accepted again, and needs another correction.
- A layout has 0 to 4,096 channels, each with its own id of 1 to 64 bytes and a unit of up to 32. A
  serial has 1 to 100 bytes, a version is 0 or more, and a request's body is at most 2 MB.
- A report or a correction gets 400 if its serial, an id or a unit has a NUL. Since a serial is sent in
  the path, so does one whose serial has another ASCII control character, is `.` or `..`, or has either
  of those set off by `/`, `\` or `;`.

### Starting a draft
- A technician may have several drafts for one device, and there's no quota on what they store. Saving
  one leaves the others open, and a draft never expires.
- `first_password` comes after a malformed body's 400, and before any other refusal of `POST /drafts`.
- An unknown device gets 404, and never `no_tolerances`.
- A saved draft may be named in `tolerances_from` even if its technician's account is closed.
- In `tolerances_from`, `17.0` counts as 17, and `"17"` or a number that doesn't fit in a signed 64 bits
  gets 400. But 0 or a negative one gets 404, like any id that was never given out.

### Entering
- An offset and a gain are typed together. Each is a finite double, and may be zero or negative.
- A point's numbers and a tolerance are read as the nearest doubles, and their limits apply to those.
  So 1e-400 counts as 0.
- A channel that has points counts as measured even while it's blank, so it can't be typed. One request
  can't both clear a channel and fill it the other way.
- A blank channel may have a tolerance.
- `replaces` is compared number by number, so 0 and -0 are the same. Its numbers have a point's limits,
  and it may have any length. Beside an `offset` and a `gain`, it may be `null`, but not `[]`.
- A request that names no channel changes nothing and gets 200, even a `PATCH` that leaves out both
  `values` and `tolerances`.
- A request with several faults is refused for the first of these: a malformed body, `other_version`,
  `unknown_channel`, and then, channel by channel in the body's order, `mixed_entry`, `points_changed`
  and `too_many_points`.
- A stale draft can still be edited, against its own layout.

### Rebasing and saving
- A draft is stale even if only its version differs from the device's. It's rebased by the same rules
  whether the device's is higher or lower.
- A rebase compares the draft's layout with the current one, and ignores versions in between.
- `drop` has to name even the removed and changed channels that are blank. Naming any other channel
  does nothing.
- A rebase whose `drop` is out of date still goes ahead if no channel was removed or changed.
- A save takes the draft's work as it is then, whichever of its owner's benches entered it.
- A calibration's `saved_at` is by the database's clock. A device's calibrations are listed by the
  order of their saves, and their times follow it unless that clock is set back.
