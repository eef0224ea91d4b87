# Notes

## Open questions
- **What does a removed or changed channel refuse?** SPEC.md calls it "a reason for refusal", and
  also says what a rebase keeps when there is one. Here the rebase is refused, lists every such
  channel and leaves the draft alone. The technician can then rebase again and name those channels
  in `drop`, which keeps the other values, or discard the draft.
- **How does a device report its layout?** Here the bench passes it on, under the session of any
  technician. Devices have no credentials of their own. Versions only rise, so a report with too high
  a version can't be taken back.
- **Who makes accounts?** Here an admin does, and so knows a technician's password until they change
  it. SPEC.md doesn't ask for a way to close an account or reset a password, and there's none.

## Rules that must always hold
1. A calibration is saved only against the device's current layout, with a value for every channel.
2. A rebase keeps exactly the values of channels whose id and unit are unchanged, and never makes one
   up.
3. A rebase never loses a value without telling me: every removed or changed channel is listed.
4. My draft is mine. Nobody else can see, change, discard or save it.
5. Ending a session never discards my draft.
6. What's saved is what I entered, and it never changes afterward.
7. A device's layout never goes back, and one version never means two sets of channels.
