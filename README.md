# Calibration Draft Desk

The desk is an HTTP service, on Postgres, for technicians who calibrate multichannel data loggers. A
technician starts a *draft* for a device, and gives each of its channels an offset and a gain, either by
typing them or by measuring points. They can leave the draft unfinished and resume it at any bench.
Saving it makes a *calibration*, which every technician can read and nobody can change.

A draft is made against one version of the device's *layout*, which lists each channel's id and unit. If
the device reports another version, the draft is *stale*, and has to be *rebased* before it can be saved.
That keeps a value that was measured in millivolts from being saved for a channel that's now in volts.

## Your first calibration
You need Stet, Postgres 14 or later, bash, curl and sed. Build the desk, and start it with an empty
database and its first admin. Change the address if your Postgres needs a password or another user.

    stet build
    createdb calibration
    export DATABASE_URL="postgres://$USER@localhost/calibration"
    ADMIN_NAME=admin ADMIN_PASSWORD='choose a long secret' tmp/main

It creates its tables, and listens on 127.0.0.1:8080. Paste the rest into a second terminal, where each
`call` prints its reply. First the admin adds Ann, who has to change her password before she can start a
draft.

    call() { curl -s -X "$1" "127.0.0.1:8080$2" -H "Authorization: Bearer $token" ${3:+--json "$3"}; echo; }
    log_in() { token=$(call POST /login "$1" | sed 's/.*"token":"\([^"]*\)".*/\1/'); }

    log_in '{"name":"admin","password":"choose a long secret"}'
    call POST /technicians '{"name":"ann","password":"from the admin"}'
    log_in '{"name":"ann","password":"from the admin"}'
    call POST /password '{"password":"from the admin","new_password":"a secret for ann"}'

Ann passes on the layout that the device DL-1 reports, fills in a draft for it, and goes home.

    log_in '{"name":"ann","password":"a secret for ann"}'
    call PUT /devices/DL-1/layout '{"version":1,"channels":[{"id":"a","unit":"mV"},{"id":"b","unit":"K"}]}'
    call POST /drafts '{"device":"DL-1"}'
    call PATCH /drafts/1 '{"layout_version":1,"values":{"a":{"offset":0.5,"gain":1.002},"b":{"offset":-2,"gain":1}}}'
    call POST /logout

The next day, channel `a` is in volts. Her rebase is refused until she agrees to drop that channel's old
value. Then she types a new one, and saves the draft.

    log_in '{"name":"ann","password":"a secret for ann"}'
    call PUT /devices/DL-1/layout '{"version":2,"channels":[{"id":"a","unit":"V"},{"id":"b","unit":"K"}]}'
    call POST /drafts/1/rebase '{}'  # refused, with channel a as the reason
    call POST /drafts/1/rebase '{"drop":["a"],"layout_version":1,"device_layout_version":2}'  # b keeps its value
    call PATCH /drafts/1 '{"layout_version":2,"values":{"a":{"offset":0.0005,"gain":1.002}}}'
    call POST /drafts/1/save

The last reply is the calibration, with the time that it was saved:

    {"id":1,"draft_id":1,"device":"DL-1","layout_version":2,"technician":"ann","saved_at":"…","channels":[
      {"id":"a","unit":"V","offset":0.0005,"gain":1.002,"tolerance":null,"points":[]},
      {"id":"b","unit":"K","offset":-2,"gain":1,"tolerance":null,"points":[]}]}

## Measuring a channel
The desk can work out a channel's offset and gain from *points*. A point is a `reference` that was applied
and the `reading` that it gave, in the channel's unit. The channel is blank, and each point's `error` is
`null`, until it has two different references and two different readings.

A channel may also have a *tolerance*. It's then saved only with three different references, three
different readings, and no `error` greater in size than the tolerance. So a typed channel can't be saved
with one. This goes on from the example above:

    call PUT /devices/DL-2/layout '{"version":1,"channels":[{"id":"a","unit":"mV"}]}'
    call POST /drafts '{"device":"DL-2"}'
    call POST /drafts/2/points '{"layout_version":1,"points":{"a":[{"reference":1,"reading":0}]}}'  # still blank
    call POST /drafts/2/points '{"layout_version":1,"points":{"a":[{"reference":5,"reading":2}]}}'  # offset 1, gain 2
    call PATCH /drafts/2 '{"layout_version":1,"tolerances":{"a":0.5}}'
    call POST /drafts/2/save  # refused: too_few_points
    call POST /drafts/2/points '{"layout_version":1,"points":{"a":[{"reference":12,"reading":4}]}}'  # offset 0.5, gain 2.75
    call POST /drafts/2/save  # refused: out_of_tolerance, since the errors are -0.5, 1 and -0.5

    # The last reference was really 9, so replace the channel's points.
    call PATCH /drafts/2 '{"layout_version":1,"values":{"a":{
      "replaces":[{"reference":1,"reading":0},{"reference":5,"reading":2},{"reference":12,"reading":4}],
      "points":[{"reference":1,"reading":0},{"reference":5,"reading":2},{"reference":9,"reading":4}]}}}'
    call POST /drafts/2/save

The calibration shows the channel as the draft did:

    {"id":"a","unit":"mV","offset":1,"gain":2,"tolerance":0.5,"points":[
      {"reference":1,"reading":0,"error":0},{"reference":5,"reading":2,"error":0},{"reference":9,"reading":4,"error":0}]}

`replaces` is the channel's points as the bench last saw them, in order, each with just its `reference`
and `reading`. It keeps a point that another bench has added from being lost. If it's left out or `null`,
it counts as `[]`. Clearing a channel with `null` takes no `replaces`. It removes whatever value or points
the channel has, and keeps its tolerance.

A channel holds up to 25 points, and each number in a point is 0, or from 1e-30 to 1e30 in size. The
channel's value is the one with the least sum of squared errors, and every repeat counts. With x for each
point's reading, y for its reference, and x̄ and ȳ for their means:

    gain   = Σ (x − x̄)(y − ȳ) / Σ (x − x̄)²
    offset = ȳ − gain × x̄
    error  = gain × x + offset − y

The gain and the offset are worked out exactly, and then each is rounded to the nearest double, so they
stay accurate when readings are large and close together. A point's `error` is worked out in doubles, from
the gain and the offset as they're shown, so it includes their rounding.

## Reusing tolerances
A new draft can take its tolerances from an earlier one, for any device. `tolerances_from` is the id of
one of your own open drafts, or the `draft_id` of anyone's calibration. This goes on from above:

    call PUT /devices/DL-3/layout '{"version":1,"channels":[{"id":"a","unit":"mV"},{"id":"b","unit":"K"}]}'
    call POST /drafts '{"device":"DL-3","tolerances_from":2}'  # a has tolerance 0.5, and b has none

Each channel gets the tolerance of the earlier draft's channel with the same id and unit, by that draft's
own layout, even if it's stale. Any other channel gets none, and no value or point is copied. The copy is
made once, and each tolerance then counts as one that you entered. If `tolerances_from` is left out or
`null`, the draft has no tolerances.

## What the desk can't check for you
- **A tolerance checks only how straight a channel is, so a dead one can pass.** The readings 5, 5.001 and
  5.002, at the references 0, 5 and 10, pass a tolerance of 0.01 with a gain of 5000. A fitted gain may
  also be 0. So look at the gain before you save.
- **An error that equals the tolerance on paper may pass or fail,** depending on how it's rounded.
- **References are compared exactly,** as readings are. So 0 and -0 are the same, but 10 and 10.001 count
  as two, and 0, 10 and 10.001 are enough for a tolerance. Give every repeat at a level the same
  `reference`.
- **A channel that a rebase has dropped is unchecked until it's given a new tolerance.** Its old one goes
  with it, even one that another bench has set since the refusal.
- **A mistaken `tolerances_from` is accepted if that draft has a matching tolerance,** as it may if you
  send a calibration's `id` in place of its `draft_id`. So look at the reply.
- **The desk can't know who changed a password, or who else knows it.** An admin can still act as a
  technician by changing their first password before they do, by learning the new one, or if it's changed
  back to the one that the admin gave.

## Routes
Signing in gives a token that lasts 12 hours, and every other route but `/healthz` needs it. A slash in a
serial is sent in a path as `%2F`, so the layout of the device `27/001` is at `/devices/27%2F001/layout`.

| Route | What it does |
|-|-|
| `POST /login`, `POST /logout` | Begins or ends a session |
| `POST /password` | Takes `password` and `new_password`, ends the caller's sessions and begins a new one |
| `POST /technicians` | Adds an account. Only an admin may |
| `POST /technicians/:name/close` | Ends an account's sessions, and keeps it from signing in. It keeps its name, drafts and calibrations. Only an admin may |
| `POST /technicians/:name/reopen` | Lets it sign in again, with its old password. Only an admin may |
| `PUT /devices/:serial/layout` | Passes on a device's layout, as any technician may. The first report adds the device |
| `POST /devices/:serial/correction` | Takes a report and the mistaken version that it `replaces`, and makes it current even if it's lower. Only an admin may |
| `GET /devices`, `GET /devices/:serial/layout` | Lists the devices, or shows one's current layout, to any technician |
| `POST /drafts` | Starts a blank draft against the current layout of `device`, with any tolerances that `tolerances_from` gives |
| `GET /drafts`, `GET /drafts/:id` | Shows the caller's drafts. One is stale if `device_layout_version` differs from its `layout_version` |
| `PATCH /drafts/:id` | Gives each channel in `values` an `offset` and a `gain`, or `points` in place of those that it `replaces`, or clears it if it's `null`. Sets each one in `tolerances`, or removes it if it's `null` |
| `POST /drafts/:id/points` | Adds each list in `points` after its channel's own |
| `POST /drafts/:id/rebase` | Moves the draft to the current layout, if `drop` names every channel that was removed or changed units. Only the others keep their values, points and tolerances |
| `POST /drafts/:id/save` | Turns the draft into a calibration, which has its id as `draft_id` |
| `DELETE /drafts/:id` | Discards the draft |
| `GET /devices/:serial/calibrations`, `GET /calibrations/:id` | Lists a device's calibrations, latest first, or shows one |
| `GET /healthz` | Says `ok` while the server is running, even if the database can't be reached |

A list has up to 100 `items`, and a `next` to pass as `?after=` if there are more.

For a day, a write to a draft may be retried safely under the same `Idempotency-Key` header, and the
repeat gets the first reply. A write that was refused runs again.

## Refusals
A refused request changes nothing. Its reply says why in `error`, and the main refusals have these codes:

| Request | Refusal | Why |
|-|-|-|
| Changing a password | 403 `bad_password` | The old password is wrong |
| | 400 `same_password` | The new password is the old one |
| Closing an account | 409 `own_account` | It's the admin's own |
| A report | 409 `old_layout` | Its version is below the current one |
| A correction | 409 `other_version` | `replaces` isn't the current version |
| A report or a correction | 409 `version_reused` | That version was accepted before, with other channels |
| | 400 `duplicate_channel` | Two channels have the same id |
| Starting a draft | 403 `first_password` | The account was added by `POST /technicians`, and hasn't changed its password. Its other routes work as usual. The first admin, and accounts from before this rule, needn't change theirs |
| | 409 `no_tolerances` | `tolerances_from` would give no channel a tolerance. One match is enough |
| Entering values, points or tolerances | 409 `other_version` | `layout_version` isn't the draft's |
| | 400 `unknown_channel` | A channel isn't in the draft's layout |
| | 409 `mixed_entry` | A typed channel was given points, or a measured one a typed value. Clear it first |
| | 409 `points_changed` | `replaces` isn't just the channel's points, in order |
| | 400 `too_many_points` | A channel would have over 25 points |
| A rebase | 409 `channels_changed` | `drop` doesn't name every channel whose reason is `removed` or `unit_changed` |
| | 400 `versions_needed` | `drop` isn't empty, and wasn't sent with both versions |
| A save | 409 `stale_layout` | The draft has to be rebased. Any reasons are those that its rebase would give |
| | 409 `incomplete` | A channel is `blank` |
| | 409 `not_verified` | A channel has `too_few_points` for its tolerance, or is `out_of_tolerance` |
| A repeat | 409 `already_done` | The first reply was over 1 MiB, or showed a draft that has since gone |
| | 409 `key_reused` | The key was used for a different request |

A malformed body gets 400, as when `tolerances_from` isn't a whole number, or a list in `replaces` has no
`points` beside it. Signing in to a closed account gets 403. A draft gets 404 if it never existed, has been
discarded or is someone else's, even for an admin. So does a saved one, except in `tolerances_from`.

`unknown_channel`, `mixed_entry`, `points_changed` and `too_many_points` begin their `error` with a channel
at fault, and give it as `field`. The 409s of a rebase and a save list every channel at fault in `reasons`,
in the draft's order:

    {"error":"…","code":"channels_changed","layout_version":1,"device_layout_version":2,
     "reasons":[{"channel":"a","reason":"unit_changed","unit":"mV","new_unit":"V","tolerance":0.5}]}

In `channels_changed` and `stale_layout`, a reason has any `tolerance` that its channel has then, in the
draft's unit. Those two also give the draft's `layout_version` and the `device_layout_version`, which you
send back with `drop`. Unless both are still right, `drop` counts as empty, so it never drops a channel for
a change of layout that wasn't listed.

A version that's been accepted for a device keeps its channels for good, even a mistaken one. **So a device
has to skip a mistaken number.** If 300 was reported by mistake, it later goes from 299 to 301.

## Running it in a lab
Set HOST and PORT to listen somewhere else. Several copies of the desk can share a database.

**Serve other machines from behind a TLS proxy** that sends X-Forwarded-For. Set HOSTS to the server's
names, and set STET_BEHIND_PROXY=https. Without that, all benches count as one address, so anyone's wrong
guesses at a technician's password hold up that technician's own sign-in. `GET /healthz` says `ok` even
while the database can't be reached, so it can't tell the proxy whether a copy is able to serve.

**When you restore a backup, mark the data as a copy** before you start the desk on it, as the last line
here does. The desk then ends every session as it starts. Otherwise, the tokens that were signed out since
the backup work again, until their 12 hours are up.

    pg_dump -Fc -f calibration.dump calibration

    createdb restored
    pg_restore -d restored calibration.dump
    psql -d restored -c "update public.st_origin set is_copy = true"

Even then, accounts are as they were at the backup, so repeat any later closing or change of password.

**When you upgrade, stop the older copies first.** One that's still running wouldn't keep the newer rules,
and one from before there were points wouldn't check tolerances at all. Once this build has started, the
builds from before new accounts had to change their passwords can't start on that database. Those are the
ones that lack the step `create_first_password` in src/database.stet. Any build that has that step can
still start, even if it lacks a later rule. After an upgrade, open drafts follow the new rules, and saved
calibrations read as they did, even those with too few references.

## What's proved
`stet prove` proves each of these for all inputs, or has the compiler check it. The proofs are about the
rows as they were loaded, the caller that the session names, and a request once it's been read. They trust
what src/records.stet declares about each table and its owner, and say nothing of a call that panics, of
migrations or of other programs.

These hold for every change to a draft. Their claims start at `keep_rules`, in src/actions.stet.
- A new draft is blank, with no points, and has the device's current layout. If it's started from an
  earlier one, it has just that one's tolerances for the channels with the same id and unit, and otherwise
  it has none. A start from an earlier one is refused just when it would give no tolerance. Starting a
  draft never changes another draft or a calibration.
- Entering values, points or tolerances changes just the channels that are named, to just what's given.
  Added points go after the channel's own. An entry is refused just when its version isn't the draft's, or
  it names an unknown channel, mixes a typed value with points, gives points whose `replaces` isn't just
  the channel's own or would leave a channel with over 25 points. So a replacement only removes points
  that were in its `replaces`.
- A channel with points has the value that the desk's fit gives for just those points, in a draft and in a
  calibration as it's saved. It's blank just when its references are all the same, or its readings are.
- A rebase moves the draft to the current layout. It keeps exactly the values, points and tolerances of
  channels whose id and unit are unchanged, and leaves every other channel with none. It's refused just
  when a removed or changed channel isn't in `drop`, which only counts if it was sent with the draft's
  version and the device's.
- A save is accepted just when the draft has the device's current layout and a value for every channel,
  and each channel that has a tolerance has three different references, three different readings and no
  `error` greater in size than that tolerance. The calibration has exactly the draft's values, points,
  tolerances and owner, and doesn't change afterward.
- A refused rebase or save has the right code, and lists just the channels at fault, each once and with
  its true reason and units. For a stale draft, those are the removed and changed ones, each with any
  tolerance that it has, and the refusal has the draft's version and the device's. For `incomplete` they're
  the blank ones, and for `not_verified` those that fail their tolerances. Neither gives a tolerance.
- Nobody but its owner changes, discards or saves a draft, and it lasts until they discard or save it.
  These rules refuse its owner only for the reasons above.

These hold for the code around those rules. Their claims are in src/main.stet, src/records.stet,
src/layouts.stet and the handlers.
- Only the six handlers that write to a draft can change one. Each takes just its own action, on the draft
  that was named, and with the values, points and tolerances, or the `drop` and its versions, that were
  sent. It passes on a refusal untouched, and the rows go to be stored as the rules left them.
- No draft is started until a lookup has said that the caller's password isn't marked as a first one, and
  only the handler that changes a password can clear that mark.
- A new draft's tolerances come only from looking up the `tolerances_from` that was sent, and the lookup
  writes nothing.
- Signing out, changing a password, closing or reopening an account and finding that a session has expired
  never run code that changes a draft.
- A query can only ask for the caller's own drafts, and an action on someone else's is refused just as on
  a missing one.
- An accepted report or correction leaves the device with just the version, channels and units that were
  sent. A layout only goes back by a correction that names the current version, and a change to a draft
  never alters it. Neither a report nor a correction runs code that changes a draft.
- An accepted version is stored with its channels, which are never replaced, and a report or a correction
  that gives it others is refused.

Apart from the proofs, Postgres checks at each write that a new calibration has the current version, that
none is changed or deleted, and that a device's layout is one of its stored versions, with the same
channels.

## What's only tested
`stet test --scripts` tests the rest, and compares generated runs of requests with a plain model. The tests
check that:
- The fit is the least-squares line, as exact fractions give it, and never panics.
- Signing in takes the right password, a session lasts 12 hours, and the admins' routes refuse everyone
  else.
- An account is found by its name, can do nothing while it's closed, and is as it was once it's reopened.
- A new account's password is marked as a first one, the lookup finds that mark, and it's cleared just
  when the password becomes a different one.
- The library's own SQL for accounts and sessions leaves drafts alone.
- The library's SQL picks out just the caller's drafts, and no reply depends on someone else's open draft.
  Timing isn't tested, and a new draft's id does show how many came before it, whoever started them.
- `tolerances_from` finds the right draft or calibration, even during its save, and gives 404 if there's
  none or it's someone else's open draft.
- A report finds its stored version, and the versions from before there were corrections are filled in.
- Each path runs the right handler, JSON is read and written correctly, and a reply shows what its rows
  hold, with the right errors for its points.
- A valid request gets as far as the rules, and its handler acts just once, so the same points are never
  added twice.
- The right rows are loaded and stored, a refused request stores nothing, and locking puts saves, rebases,
  reports and corrections in order.
- Each write to a draft can be retried, after failures and in races.
- Drafts and calibrations from before there were points keep their values. Those from before references
  were counted keep their points and tolerances, and the calibrations keep their values too.
- A refused start, entry, report or correction has the right code, a message names the right channel, and
  a refusal's reasons are in order.
- A calibration has the right time, the pages of each list give each item once, and the other limits on
  sizes hold.

NOTES.md lists the rules that must always hold and the finer points of each route, and AGENTS.md says
where the code and its tests are.
