# Calibration Draft Desk

An HTTP service, on Postgres, where technicians keep calibration drafts for multichannel data
loggers. A draft has an offset and a gain for each channel of one layout version, either typed or
fitted to measured points, and can be resumed at any bench. If the device's layout changes, the draft
has to be rebased before it's saved.

## Running it
`stet build` writes tmp/main. Give it a database, on Postgres 14 or later, and its first admin:

    export DATABASE_URL=postgres://localhost/calibration
    ADMIN_NAME=admin ADMIN_PASSWORD='choose a long secret' tmp/main

It creates its tables, and listens on 127.0.0.1:8080 unless you set HOST or PORT. Several copies can
share a database. **When upgrading, stop the older copies first.** One that's still running wouldn't
keep the newer rules, such as that a new account has to change its password, and one from before there
were points wouldn't check tolerances at all. Once the new build has started, an older one can't start
again. Open drafts follow the new rules, and saved calibrations read as they did, even those with too
few references.

Serve it to other machines behind a TLS proxy that sends X-Forwarded-For. Set HOSTS to the server's
names, and set STET_BEHIND_PROXY=https. Without that, all benches count as one address, so anyone's
wrong guesses at a technician's password hold up that technician's own sign-in.

This walk-through needs bash, curl and sed:

    call() { curl -s -X "$1" "127.0.0.1:8080$2" -H "Authorization: Bearer $token" ${3:+--json "$3"}; echo; }
    log_in() { token=$(call POST /login "$1" | sed 's/.*"token":"\([^"]*\)".*/\1/'); }

    log_in '{"name":"admin","password":"choose a long secret"}'
    call POST /technicians '{"name":"ann","password":"from the admin"}'

    # Ann can't start a draft until she's changed the password that she was given.
    log_in '{"name":"ann","password":"from the admin"}'
    call POST /password '{"password":"from the admin","new_password":"a secret for ann"}'

    log_in '{"name":"ann","password":"a secret for ann"}'
    call PUT /devices/DL-1/layout '{"version":1,"channels":[{"id":"a","unit":"mV"},{"id":"b","unit":"K"}]}'
    call POST /drafts '{"device":"DL-1"}'
    call PATCH /drafts/1 '{"layout_version":1,"values":{"a":{"offset":0.5,"gain":1.002},"b":{"offset":-2,"gain":1}}}'
    call POST /logout

    # The next day, channel a is in volts.
    log_in '{"name":"ann","password":"a secret for ann"}'
    call PUT /devices/DL-1/layout '{"version":2,"channels":[{"id":"a","unit":"V"},{"id":"b","unit":"K"}]}'
    call POST /drafts/1/rebase '{}'  # refused, with channel a as the reason
    call POST /drafts/1/rebase '{"drop":["a"],"layout_version":1,"device_layout_version":2}'  # b keeps its value
    call PATCH /drafts/1 '{"layout_version":2,"values":{"a":{"offset":0.0005,"gain":1.002}}}'
    call POST /drafts/1/save

An account that's added by `POST /technicians` gets 403 `first_password` from `POST /drafts` until its
password has been changed, and its other routes work as usual. **The desk can't know who changed a
password, or who else knows it.** An admin can still act as the technician by changing it first, by
learning the new one, or if it's changed back to the one that they gave. Accounts from before this rule
and the first admin aren't made to change theirs.

## Measuring a channel
A point is a `reference` that was applied and the `reading` that it gave, in the channel's unit. Each
is 0, or from 1e-30 to 1e30 in size. A channel holds up to 25 points, and is blank until it has two
different references and two different readings. Until then, each point's `error` is `null`. Its value
is the one with the least sum of squared errors, and every repeat counts. With x for each point's
reading, y for its reference, and x̄ and ȳ for their means:

    gain   = Σ (x − x̄)(y − ȳ) / Σ (x − x̄)²
    offset = ȳ − gain × x̄
    error  = gain × x + offset − y

The gain and the offset are worked out exactly, and then each is rounded to the nearest double, so
they stay accurate when readings are large and close together. A point's `error` is worked out in
doubles, from the gain and the offset as they're shown, so it includes their rounding.

References are compared exactly, as readings are, so 0 and -0 are the same. **The desk can't know that
10 and 10.001 were meant as one level, so they count as two.** Give every repeat at a level the same
`reference`.

A channel that has a tolerance is saved only with three different references, three different readings,
and no `error` greater in size than the tolerance. So a typed channel can't be saved with one. This goes
on from the walk-through:

    call PUT /devices/DL-2/layout '{"version":1,"channels":[{"id":"a","unit":"mV"}]}'
    call POST /drafts '{"device":"DL-2"}'
    call POST /drafts/2/points '{"layout_version":1,"points":{"a":[{"reference":1,"reading":0}]}}'  # still blank
    call POST /drafts/2/points '{"layout_version":1,"points":{"a":[{"reference":5,"reading":2}]}}'  # offset 1, gain 2
    call PATCH /drafts/2 '{"layout_version":1,"tolerances":{"a":0.5}}'
    call POST /drafts/2/save  # refused: too_few_points
    call POST /drafts/2/points '{"layout_version":1,"points":{"a":[{"reference":12,"reading":4}]}}'  # offset 0.5, gain 2.75
    call POST /drafts/2/save  # refused: out_of_tolerance, since the errors are -0.5, 1 and -0.5

    # The last reference was really 9, so replace the channel's points.
    call PATCH /drafts/2 '{"layout_version":1,"values":{"a":{
      "replaces":[{"reference":1,"reading":0},{"reference":5,"reading":2},{"reference":12,"reading":4}],
      "points":[{"reference":1,"reading":0},{"reference":5,"reading":2},{"reference":9,"reading":4}]}}}'
    call POST /drafts/2/save

`replaces` is the channel's points as the bench last saw them, each with just its `reference` and
`reading`. Left out or `null`, it counts as `[]`. Unless it's just the channel's points, in order, the
request gets 409 `points_changed`, so a point from another bench isn't lost. A list there without
`points` gets 400. Clearing a channel with `null` takes no `replaces`, and removes whatever it has.

The calibration shows the channel as the draft did. A typed one has `"points":[]`.

    {"id":"a","unit":"mV","offset":1,"gain":2,"tolerance":0.5,"points":[
      {"reference":1,"reading":0,"error":0},{"reference":5,"reading":2,"error":0},{"reference":9,"reading":4,"error":0}]}

## Reusing tolerances
A new draft can take its tolerances from an earlier one, for any device. `tolerances_from` is the id of
one of your own open drafts, or the `draft_id` of anyone's calibration. This goes on from above:

    call PUT /devices/DL-3/layout '{"version":1,"channels":[{"id":"a","unit":"mV"},{"id":"b","unit":"K"}]}'
    call POST /drafts '{"device":"DL-3","tolerances_from":2}'  # a has tolerance 0.5, and b has none

Each channel gets the tolerance of the earlier draft's channel with the same id and unit, by that
draft's own layout, even if it's stale. Any other channel gets none. No value or point is copied. The copy
is made once, and each tolerance then counts as one that you entered.

If no channel would get a tolerance, the request gets 409 `no_tolerances`, and one match is enough.
**The desk can't know that an id is mistaken if its draft does match,** as it may if you send a
calibration's `id` in place of its `draft_id`. So look at the reply.

An earlier draft that's been discarded, never existed or is someone else's and still open gets 404, and
an id that isn't a whole number gets 400. No refusal starts a draft. With `tolerances_from` left out or
`null`, the draft has no tolerances.

## Routes
| Route | What it does |
|-|-|
| `POST /login`, `POST /logout` | Begins or ends a session. Every route below needs its token |
| `POST /password` | Takes `password` and `new_password`, ends the caller's sessions and begins a new one. If they're the same, it gets 400 `same_password` and changes nothing |
| `POST /technicians` | Adds an account. Only an admin may |
| `POST /technicians/:name/close` | Ends an account's sessions, and signing in to it then gets 403. It keeps its name, drafts and calibrations. Only an admin may, and their own gets 409 `own_account` |
| `POST /technicians/:name/reopen` | Lets it sign in again, with its old password. Only an admin may |
| `PUT /devices/:serial/layout` | Passes on a device's layout. The first report adds the device |
| `POST /devices/:serial/correction` | Takes a report and the mistaken version that it `replaces`, and makes it current even if it's lower. Only an admin may |
| `GET /devices`, `GET /devices/:serial/layout` | Lists the devices, or shows one's current layout |
| `POST /drafts` | Starts a blank draft against the current layout of `device`. If `tolerances_from` is an earlier draft's id, it gets that one's tolerances for the channels with the same id and unit |
| `GET /drafts`, `GET /drafts/:id` | Shows the caller's drafts. One is stale if `device_layout_version` differs from its `layout_version` |
| `PATCH /drafts/:id` | Gives each channel in `values` an `offset` and a `gain`, or `points` in place of those that it `replaces`, or clears both if it's `null`. Sets each one in `tolerances`, or removes it if it's `null`. `layout_version` has to be the draft's |
| `POST /drafts/:id/points` | Adds each list in `points` after its channel's own. `layout_version` has to be the draft's |
| `POST /drafts/:id/rebase` | Moves the draft to the current layout, if `drop` names every channel that was removed or changed units. Only the others keep their values, points and tolerances |
| `POST /drafts/:id/save` | Turns the draft into a calibration |
| `DELETE /drafts/:id` | Discards the draft |
| `GET /devices/:serial/calibrations`, `GET /calibrations/:id` | Lists a device's calibrations, latest first, or shows one |

A list has up to 100 `items`, and a `next` to pass as `?after=` if there are more. `GET /healthz` is a
readiness check.

A channel is typed or measured, and has to be cleared before it's given the other kind of entry, or
that gets 409 `mixed_entry`. Clearing it keeps its tolerance. A 26th point gets 400 `too_many_points`,
and a channel that isn't in the draft's layout gets 400 `unknown_channel`. These three and
`points_changed` begin their `error` with a channel at fault, and give it as `field`. A refused request
changes no channel.

A version that's been accepted for a device keeps its channels for good, even a mistaken one, and a
report or a correction that gives it others gets 409 `version_reused`. **So a device has to skip a
mistaken number:** if 300 was reported by mistake, it later goes from 299 to 301. A report below the
current version gets 409 `old_layout`, and a correction whose `replaces` isn't the current version
gets 409 `other_version`.

For a day, a write to a draft may be retried safely under the same `Idempotency-Key` header. The
repeat gets the first reply, or 409 `already_done` if that was over 1 MiB or showed a draft that's
since gone. A write that was refused runs again.

A refused rebase or save is a 409 that leaves the draft as it was. Its `code` is `channels_changed`,
`stale_layout`, `incomplete` or `not_verified`, and its `reasons` list channels in the draft's order,
as `removed`, `unit_changed`, `blank`, `too_few_points` or `out_of_tolerance`:

    {"error":"…","code":"channels_changed","layout_version":1,"device_layout_version":2,
     "reasons":[{"channel":"a","reason":"unit_changed","unit":"mV","new_unit":"V","tolerance":0.5}]}

In the first two codes, a reason has its channel's `tolerance`, in the draft's unit, if it has one.
Dropping the channel drops that too, even one that's been set since the refusal. **A dropped channel is
unchecked until it's given a new tolerance.**

Those two codes also give the draft's `layout_version` and the `device_layout_version`. Send both
back with `drop`, or a `drop` that isn't empty gets 400 `versions_needed`. Unless both are still
right, `drop` counts as empty, so it never agrees to a change that wasn't listed.

## What's proved, and what's tested
**Proved of every change to a draft** (`keep_rules` in src/actions.stet, src/drafts.stet and src/fits.stet):
- A new draft is blank, with no points, and has the device's current layout. If it's started from an
  earlier one, it has just that one's tolerances for the channels with the same id and unit, and
  otherwise it has none. A start from an earlier one is refused just when it would give no tolerance.
  Starting a draft never changes another draft or a calibration.
- Entering values, points or tolerances changes just the channels that are named, to just what's
  given. Added points go after the channel's own. An entry is refused just when its version isn't the
  draft's, or it names an unknown channel, mixes a typed value with points, gives points whose
  `replaces` isn't just the channel's own or would leave a channel with over 25 points. So a replacement
  only removes points that were in its `replaces`.
- A channel with points has the value that the fit gives for just those points, in a draft and in a
  calibration as it's saved. It's blank just when its references are all the same, or its readings
  are. That the fit is the least-squares line, and that it never panics, are only tested, against
  exact fractions.
- A rebase moves the draft to the current layout. It keeps exactly the values, points and tolerances
  of channels whose id and unit are unchanged, and leaves every other channel with none. It's refused
  just when a removed or changed channel isn't in `drop`, which only counts if it was sent with the
  draft's version and the device's.
- A save is accepted just when the draft has the device's current layout and a value for every
  channel, and each channel that has a tolerance has three different references, three different
  readings and no `error` greater in size than that tolerance. The references needn't be far apart, so
  0, 10 and 10.001 will do. The calibration has exactly the draft's values, points, tolerances and
  owner, and doesn't change afterward.
- A refused rebase or save has the right code, and lists just the channels at fault, each once and
  with its true reason and units. For a stale draft, those are the removed and changed ones, each with
  any tolerance that it has, and the refusal has its version and the device's. For `incomplete` they're
  the blank ones, and for `not_verified` those that fail their tolerances. Neither gives a tolerance.
- Nobody but its owner changes, discards or saves a draft, and it lasts until they discard or save
  it. These rules refuse its owner only for the reasons above.

**Proved, or checked by the compiler, of the code around those rules** (src/main.stet, src/records.stet,
src/technicians.stet and the handlers):
- Only the six handlers that write to a draft can change one. Each takes just its own action, on
  the draft that was named, and with the values, points and tolerances, or the `drop` and its versions,
  that were sent. It passes on a refusal untouched, and the rows go to be stored as the rules left them.
  That it acts just once, and so never adds the same points twice, is only tested.
- No draft is started until a lookup has said that the caller's password isn't a first one, and only
  the handler that changes a password can clear that mark. It's only tested that a new account gets the
  mark, that the lookup finds it, and that it's cleared just when the password becomes a different one.
- A new draft's tolerances come only from looking up the `tolerances_from` that was sent, and the
  lookup writes nothing. It's only tested that the lookup finds the right draft or calibration, even
  during its save, and gives 404 if there's none or it's someone else's open draft.
- Signing out, changing a password, closing or reopening an account and finding that a session has
  expired never run code that changes a draft. That the library's own SQL for accounts and sessions
  leaves drafts alone is only tested.
- A query can only ask for the caller's own drafts, and an action on someone else's is refused just
  as on a missing one. That the library's SQL picks out just the caller's rows is only tested, and so
  is that no reply depends on someone else's open draft. Timing isn't tested, and a new draft's id does
  show how many came before it (NOTES.md).
- An accepted report or correction leaves the device with just the version, channels and units that
  were sent. A layout only goes back by a correction that names the current version, and a change to
  a draft never alters it. Neither a report nor a correction runs code that changes a draft.
- An accepted version is stored with its channels, which are never replaced, and a report or a
  correction that gives it others is refused. Finding the stored version is only tested, and so is
  filling in those from before there were corrections.

**Where the proofs stop.** They're about the rows as they were loaded, the caller that the session
names, and a request once it's been read. They trust what src/records.stet declares about each table
and its owner, and say nothing of a call that panics, of migrations or of other programs. These are
only tested (src/main.tests and test/run.py):
- Signing in, a session's 12 hours, and that the admins' routes refuse everyone else.
- Finding an account by its name, that a closed one can do nothing, and that it's as it was once it's
  reopened.
- Which handler a path runs, reading and writing JSON, and building a reply from rows, with the
  errors that it shows. Generated runs of requests are compared with a plain model.
- That drafts and calibrations from before there were points keep their values. That those from before
  references were counted keep their points and tolerances, and the calibrations their values too.
- That a valid request gets as far as the rules, and isn't refused by the code around them.
- Finding, loading and storing the rows, that a refused request stores nothing, and the locking that
  orders saves, rebases, reports and corrections.
- Retries of each write to a draft, after failures and in races.
- The code of a refused start, entry, report or correction, the channel that a message names, the order
  of a refusal's reasons, a calibration's time, the pages of each list, and the other limits on sizes.

**Checked at run time.** Postgres checks that a new calibration has the current version, that none is
changed or deleted, and that a device's layout is one of its stored versions, with the same channels.
