# Notes

## Open questions
- Should `drop` also say which tolerances it agrees to lose? Rule 17 is kept by the refusal, which gives
  them as they are then. If another of my benches sets one on a listed channel afterward, the same `drop`
  still goes ahead and takes it. The ticket keeps `drop` as it was, so the desk can't tell.

## Rules that must always hold
1. A calibration is saved only against the device's current layout, with a value for every channel.
2. A rebase keeps exactly the values of channels whose id and unit are unchanged, and never makes one
   up.
3. A rebase never loses a value without telling me: every removed or changed channel is listed. It
   drops a channel only if I named it for just that move, from that version to that one.
4. My draft is mine. Nobody else can see, change, discard or save it.
5. Ending a session never discards my draft.
6. What's saved is what I entered, and it never changes afterward.
7. Only an admin's correction takes a layout back, and one version never means two sets of channels.
8. An admin can close any account but their own, whatever its name. A closed account can do nothing,
   and loses nothing.
9. A channel with points has just the value that those points give, and never one left over from
   others. A calibration keeps the one that they gave when it was saved.
10. No calibration is saved with a channel that fails its tolerance.
11. Points and tolerances are as safe and as private as values are, under rules 2 to 6 and 8. A fitted
    value counts as entered.
12. No channel gets a fitted value from just one reference, and none passes its tolerance on fewer
    than three. A calibration that was saved before this rule stays as it is, under rule 6.
13. A draft that's started from an earlier one has just the tolerances of the channels with the same
    id and unit, and no value or point. Those tolerances count as entered.
14. Taking tolerances never changes the earlier draft or its calibration, and a later change to either
    draft leaves the other as it was.
15. An account that's added by `POST /technicians` has no draft until its password is changed. Those
    from before this rule, and admins who are added at startup, needn't change theirs.
16. Replacing a channel's points never removes one that I hadn't seen.
17. I'm told whenever a rebase would drop a tolerance, or `tolerances_from` would give none.

## Other rules
- An admin makes accounts. There's no password reset, since that would let an admin take over drafts.
- `first_password` comes after a malformed body's 400, and before any other refusal of `POST /drafts`.
- Passwords that only encode their accents differently (the same in Unicode's NFC) are the same one,
  so that change gets `same_password` too. A wrong password that's given twice gets 403 `bad_password`.
- An admin may close or reopen even another admin's account. Closing ends all of its sessions for
  good. Its name stays taken and on its calibrations, and its drafts are kept, hidden from everyone.
- A closed account's wrong password gets 401, as anyone's does. Only the right one gets 403.
- A session ends 12 hours after signing in. A technician may have 20, and one more ends the least
  recently used, to within a minute or two. A draft never expires.
- A technician may have several drafts for one device. Saving one leaves the others open.
- Draft ids may count up across technicians.
- There's no quota on what a technician stores.
- Someone else's open draft gets 404, even for an admin, and even in `tolerances_from`, whatever it
  holds. So does a draft that's been saved, and its calibration has its `draft_id`. But anyone may name
  a saved one in `tolerances_from`, even if its technician's account is closed.
- An unknown device gets 404, and never `no_tolerances`.
- In `tolerances_from`, `17.0` counts as 17, and `"17"` or a number that doesn't fit in a signed 64 bits
  gets 400. But 0 or a negative one gets 404, like any id that was never given out.
- Every technician can read every device's layout and calibrations.
- A calibration's `saved_at` is by the database's clock. A device's calibrations are listed by the
  order of their saves, and their times follow it unless that clock is set back.
- Serials, channel ids and units are compared exactly, so `mV` isn't `MV`. Units are never converted.
- Any technician may pass on a report.
- A report below the current version gets `old_layout`, whatever its channels. The current version
  with the same channels, in any order, is accepted and changes nothing.
- A version that's been accepted for a device keeps its channels for good, even a mistaken one. In
  data from before corrections, those are the versions of the device, its drafts and its calibrations.
- A correction has to name the current version, and changes no draft or calibration. It doesn't bar the
  mistaken version, so the same mistaken report is accepted again, and needs another correction.
- An offset and a gain are typed together. Each is a finite double, and may be zero or negative.
- A point's numbers and a tolerance are read as the nearest doubles, and their limits apply to those.
  So 1e-400 counts as 0.
- A fitted gain may still be 0, if the references differ but don't rise or fall with the readings.
- A channel that has points counts as measured even while it's blank, so it can't be typed. One request
  can't both clear a channel and fill it the other way.
- A request that names no channel changes nothing and gets 200, even a `PATCH` that leaves out both
  `values` and `tolerances`.
- A request with several faults is refused for the first of these: a malformed body, `other_version`,
  `unknown_channel`, and then, channel by channel, `mixed_entry`, `points_changed` and
  `too_many_points`.
- `replaces` is compared number by number, so 0 and -0 are the same. Its numbers have a point's limits,
  and it may have any length. Beside an `offset` and a `gain`, it may be `null`, but not `[]`.
- A blank channel may have a tolerance.
- A stale draft can still be edited, against its own layout.
- A draft is stale whenever its version differs from the device's, even if its channels are the same.
  It's rebased by the same rules whether the device's is higher or lower.
- A rebase compares the draft's layout with the current one, and ignores versions in between.
- A rebase is refused until `drop` names the removed and changed channels, even those that are blank.
  Naming any other channel does nothing.
- A `drop` whose versions are out of date counts as empty, so its rebase still goes ahead if no
  channel was removed or changed.
- A save takes the draft's values, points and tolerances as they are then, whichever of its owner's
  benches entered them.
- A layout has 0 to 4,096 channels, each with its own id of 1 to 64 bytes and a unit of up to 32. A
  serial has 1 to 100 bytes, a version is 0 or more, and a request's body is at most 2 MB.
- A report or a correction gets 400 if its serial, an id or a unit has a NUL. So does one whose serial
  has another ASCII control character, or is `.` or `..` in whole or between slashes, since it's sent
  in the path.
