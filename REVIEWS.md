# Reviews

## 2027-01-07, at 7d3f593
One bug was found.

### Bug: an account that's named by an email address can't be closed
As an admin:

    POST /technicians  {"name":"dana@lab.example","password":"long secret 12"}   201, and Dana signs in
    POST /technicians/dana@lab.example/close

- **The right answer** is 204. Dana's token should then get 401, and signing in should get 403. README.md's
  routes say so, and NOTES.md says that an admin may close any account but their own.
- **The program gave** 404 `{"error":"it wasn't found"}`, as if there were no such account. Dana's token
  still worked, and she signed in again, reported a layout and saved a calibration under her name. So
  if she leaves, no route can shut her out.
- It's the same with `%40` for the `@`, and `/reopen` gets 404 too. It happened for every name that was
  added by `POST /technicians` with an `@` after its first character, such as `dana@lab` and `d @ l`.
  `@dana` can be closed, and so can an admin who was added as `ADMIN_NAME=root@lab.example`.

### For the owner to decide
README.md or NOTES.md allows each of these, but it could hurt a user. A point is (reference, reading).
1. **A calibration's `id` in `tolerances_from` can silently name another draft.** Calibration 1897 had
   `draft_id` 2075 and tolerance 0.5. Starting from 1897 got 201 with no tolerance, since draft 1897 was
   another device's. A new draft doesn't show where its tolerances came from, and no match is no error.
2. **A change of unit takes the tolerance away, and the refusal doesn't mention it.** After `a` went from
   mV to V and was dropped, (0, 0), (9, 1) and (2, 2) were saved with an error of 5.3 V. Its tolerance
   had been 0.5 mV.
3. **A dead channel can be saved, even with a tolerance.** (0, 5), (5, 5.001) and (10, 5.002) passed 0.01
   with gain 5000. With no tolerance, (0, 5), (10, 5), (0, 5.001) and (10, 5.001) were saved with gain 0.
4. **Nearly equal references count as different.** (0, 0), (0, 0.001), (10, 10) and (10.001, 10.002)
   passed 0.01, though nothing between 0 and 10 was measured.
5. **An error that equals the tolerance on paper may go either way.** With tolerance 0.1, (0, 0),
   (5.15, 5) and (10, 10) got `out_of_tolerance`, for an error of -0.10000000000000053. (0, 0), (1.15, 1)
   and (2, 2) have the same errors on paper, and were saved.
6. **Any technician's mistaken report can use up the device's next number.** Bob reported version 2 with
   the wrong channels, and the admin corrected it to 1. The real version 2 then got `version_reused`,
   even as a correction, so a device that can't skip a number can't be calibrated at that version. A
   value that Ann had dropped for the mistaken version didn't come back.
7. **A save may take values that its bench never showed.** Ann typed gain 1 at one bench and 7 at
   another. Her save at the first made a calibration with 7, which can't be changed.

### Tried, with nothing else found
All of it was on the built server, mostly with two copies on one database.
- README.md's walk-throughs, odd serials, names, ids, numbers and JSON, strangers, other technicians'
  drafts, and the pages of the device and calibration lists.
- 18,000 typed channels over the whole range of doubles, and 18,000 measured ones, whose fits and
  refusals were compared with exact fractions.
- Eight benches retrying under keys while the layout changed and a copy was killed 20 times. Each of
  1,878 drafts was saved once, with just its points. Repeats after a new password and a reopening held too.
- The largest drafts. One request took under a second, and 16 writes at once took up to 6.4 s.
- An upgrade from the first release (0975bb6), which then couldn't start again. The build from just
  before `tolerances_from` (96aadff) still can, though README.md says that an older one can't. That's
  harmless, since it has the same rules for saving.

## 2027-01-07, at e967837
This looked where the review above didn't, and found no new bug. That review's bug is still there:
closing `dana@lab.example` gets 404.

### For the owner to decide
None of these breaks a written rule, but each could hurt a user. The numbers go on from the list above.

8. **The admin who adds an account can act as its technician, until they change the password.** Nothing
   makes them change it, and README.md's walk-through doesn't. With the password that the admin gave
   Fay, a second session typed gain 9 in her draft and saved it under her name. NOTES.md leaves out a
   password reset to prevent just that.
9. **Correcting a point can silently remove one that another bench added.** Ann had (1, 0), (5, 2) and
   (12, 4), with tolerance 0.5, and added (20, 6) at another bench. At the first, she replaced the list
   to change 12 to 9, as README.md shows. That got 200, (20, 6) was gone, and the draft was saved,
   though it would have failed its tolerance with that point.
10. **A channel that was removed and then put back keeps its old value.** `a` was in version 1, missing
    from 2 and back in 3, as when a module is swapped. A draft on version 1 was rebased to 3 with no
    refusal, and saved with the value from before. A rebase during version 2 would have listed `a`.
11. **`GET /healthz` says `ok` while the database can't be reached.** It did so throughout a 16 s outage,
    in which signing in and `GET /drafts` got 503. README.md calls it a readiness check, so a proxy
    would keep sending benches to a copy that can't serve them.
12. **Restoring a backup brings back sessions that were signed out since.** After `pg_dump`, Ann's
    `POST /logout` and `pg_restore`, her old token got 200. That lasts until its 12 hours are up.
    README.md says nothing of backups, and `stet doc SQL-OPERATIONS.backups` has the step that ends them.

NOTES.md's list of refused serials is a little short. `.` or `..` that's set off by `\` or `;`, as in
`..\a`, gets 400 too. No real serial is likely to have that.

### Tried, with nothing else found
All of it was on the built server.
- A relay cut the database's connections about 2,700 times while six benches retried under keys. Each
  of 2,009 drafts was saved once, with just its points. Four requests got 500 in place of 503, and
  their retries worked. Without a key, every write that was done but got 503 said that it may have been.
- A copy that was frozen during a write held up its device for 3 s, and the retry was then right.
- Four copies starting at once on an empty schema, and kills during a first start. An upgrade from the
  first release with points (b97e7c5), with repeats across it. A database role with another time zone,
  date style and isolation level.
- Two changes of password at once, racing sign-ins with the old one. Long and odd passwords, the limit
  of 20 sessions over two copies, an expired session, and a technician's name as `ADMIN_NAME`. Of some
  300 odd names with no `@`, each was refused or could be closed.
- README.md's settings for a proxy. One address's wrong guesses didn't hold up another's sign-in, and
  neither a forged X-Forwarded-For nor a change of case got around the wait. No log had a password or
  a token.
- Keys that were reused for another draft or account, repeated JSON names, other encodings, 0 after -0,
  reordered channels through a rebase and a correction, and layouts of up to 4,096 channels whose ids
  and units were mostly escapes.
- With 300,000 drafts and as many calibrations, the lists, a start and a save each took under 0.1 s.
  Of 48 writes at once to the largest draft, 37 were done and 11 got 503 within 30 s, and just those
  37 were kept. Meanwhile a write for another device took 1.4 s.
