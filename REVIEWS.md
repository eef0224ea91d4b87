# Reviews

## 2027-01-07, at 7d3f593
One bug was found.

### Bug: an account that's named by an email address can't be closed
As an admin:

    POST /technicians  {"name":"dana@lab.example","password":"long secret 12"}   201, and Dana signs in
    POST /technicians/dana@lab.example/close

- **The right answer** is 204. Dana's token should then get 401, and signing in should get 403. README.md's
  routes say so, and NOTES.md says that an admin may close any account but their own.
- **The program gave** 404 `{"error":"it wasn't found"}`, as if there were no such account. Dana's token
  still worked, and she signed in again, reported a layout and saved a calibration under her name. So
  if she leaves, no route can shut her out.
- It's the same with `%40` for the `@`, and `/reopen` gets 404 too. It happened for every name that was
  added by `POST /technicians` with an `@` after its first character, such as `dana@lab` and `d @ l`.
  `@dana` can be closed, and so can an admin who was added as `ADMIN_NAME=root@lab.example`.

### For the owner to decide
README.md or NOTES.md allows each of these, but it could hurt a user. A point is (reference, reading).
1. **A calibration's `id` in `tolerances_from` can silently name another draft.** Calibration 1897 had
   `draft_id` 2075 and tolerance 0.5. Starting from 1897 got 201 with no tolerance, since draft 1897 was
   another device's. A new draft doesn't show where its tolerances came from, and no match is no error.
2. **A change of unit takes the tolerance away, and the refusal doesn't mention it.** After `a` went from
   mV to V and was dropped, (0, 0), (9, 1) and (2, 2) were saved with an error of 5.3 V. Its tolerance
   had been 0.5 mV.
3. **A dead channel can be saved, even with a tolerance.** (0, 5), (5, 5.001) and (10, 5.002) passed 0.01
   with gain 5000. With no tolerance, (0, 5), (10, 5), (0, 5.001) and (10, 5.001) were saved with gain 0.
4. **Nearly equal references count as different.** (0, 0), (0, 0.001), (10, 10) and (10.001, 10.002)
   passed 0.01, though nothing between 0 and 10 was measured.
5. **An error that equals the tolerance on paper may go either way.** With tolerance 0.1, (0, 0),
   (5.15, 5) and (10, 10) got `out_of_tolerance`, for an error of -0.10000000000000053. (0, 0), (1.15, 1)
   and (2, 2) have the same errors on paper, and were saved.
6. **Any technician's mistaken report can use up the device's next number.** Bob reported version 2 with
   the wrong channels, and the admin corrected it to 1. The real version 2 then got `version_reused`,
   even as a correction, so a device that can't skip a number can't be calibrated at that version. A
   value that Ann had dropped for the mistaken version didn't come back.
7. **A save may take values that its bench never showed.** Ann typed gain 1 at one bench and 7 at
   another. Her save at the first made a calibration with 7, which can't be changed.

### Tried, with nothing else found
All of it was on the built server, mostly with two copies on one database.
- README.md's walk-throughs, odd serials, names, ids, numbers and JSON, strangers, other technicians'
  drafts, and the pages of the device and calibration lists.
- 18,000 typed channels over the whole range of doubles, and 18,000 measured ones, whose fits and
  refusals were compared with exact fractions.
- Eight benches retrying under keys while the layout changed and a copy was killed 20 times. Each of
  1,878 drafts was saved once, with just its points. Repeats after a new password and a reopening held too.
- The largest drafts. One request took under a second, and 16 writes at once took up to 6.4 s.
- An upgrade from the first release (0975bb6), which then couldn't start again. The build from just
  before `tolerances_from` (96aadff) still can, though README.md says that an older one can't. That's
  harmless, since it has the same rules for saving.
