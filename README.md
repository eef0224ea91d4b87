# Calibration Draft Desk

An HTTP service, on Postgres, where technicians keep calibration drafts for multichannel data
loggers. A draft has an offset and a gain for each channel of one layout version, and can be resumed
at any bench. If the device reports a newer layout, the draft has to be rebased before it's saved.

## Running it
`stet build` writes tmp/main. Give it a database, on Postgres 14 or later, and its first admin:

    export DATABASE_URL=postgres://localhost/calibration
    ADMIN_NAME=admin ADMIN_PASSWORD='choose a long secret' tmp/main

It creates its tables, and listens on 127.0.0.1:8080 unless you set HOST or PORT. Several copies can
share a database. Serve it to other machines behind TLS. This walk-through needs bash, curl and sed:

    call() { curl -s -X "$1" "127.0.0.1:8080$2" -H "Authorization: Bearer $token" ${3:+--json "$3"}; echo; }
    log_in() { token=$(call POST /login "$1" | sed 's/.*"token":"\([^"]*\)".*/\1/'); }

    log_in '{"name":"admin","password":"choose a long secret"}'
    call POST /technicians '{"name":"ann","password":"a secret for ann"}'

    log_in '{"name":"ann","password":"a secret for ann"}'
    call PUT /devices/DL-1/layout '{"version":1,"channels":[{"id":"a","unit":"mV"},{"id":"b","unit":"K"}]}'
    call POST /drafts '{"device":"DL-1"}'
    call PATCH /drafts/1 '{"layout_version":1,"values":{"a":{"offset":0.5,"gain":1.002},"b":{"offset":-2,"gain":1}}}'
    call POST /logout

    # The next day, channel a is in volts.
    log_in '{"name":"ann","password":"a secret for ann"}'
    call PUT /devices/DL-1/layout '{"version":2,"channels":[{"id":"a","unit":"V"},{"id":"b","unit":"K"}]}'
    call POST /drafts/1/rebase '{}'              # refused, with channel a as the reason
    call POST /drafts/1/rebase '{"drop":["a"]}'  # b keeps its value, and a is blank
    call PATCH /drafts/1 '{"layout_version":2,"values":{"a":{"offset":0.0005,"gain":1.002}}}'
    call POST /drafts/1/save

## Routes
| Route | What it does |
|-|-|
| `POST /login`, `POST /logout` | Begins or ends a session. Every route below needs its token |
| `POST /password` | Takes `password` and `new_password`, ends the caller's sessions and begins a new one |
| `POST /technicians` | Adds an account. Only an admin may |
| `PUT /devices/:serial/layout` | Passes on a device's layout. The first report adds the device |
| `GET /devices`, `GET /devices/:serial/layout` | Lists the devices, or shows one's current layout |
| `POST /drafts` | Starts a blank draft against the current layout |
| `GET /drafts`, `GET /drafts/:id` | Shows the caller's drafts. One is stale if `device_layout_version` is above its `layout_version` |
| `PATCH /drafts/:id` | Sets the channels in `values`, or blanks those that are `null`. `layout_version` has to be the draft's |
| `POST /drafts/:id/rebase` | Moves the draft to the current layout, if `drop` names every channel that was removed or changed units |
| `POST /drafts/:id/save` | Turns the draft into a calibration |
| `DELETE /drafts/:id` | Discards the draft |
| `GET /devices/:serial/calibrations`, `GET /calibrations/:id` | Lists a device's calibrations, latest first, or shows one |

A list has up to 100 `items`, and a `next` to pass as `?after=` if there are more. `GET /healthz` is a
readiness check.

For a day, a write to a draft may be retried safely under the same `Idempotency-Key` header. The
repeat gets the first reply, or 409 `already_done` if that was over 1 MiB or showed a draft that's
since gone. A write that was refused runs again.

A refused rebase or save is a 409 that leaves the draft as it was. Its `code` is `channels_changed`,
`stale_layout` or `incomplete`, and its `reasons` list the channels that are `removed`,
`unit_changed` or `blank`:

    {"error":"…","code":"channels_changed","reasons":[{"channel":"a","reason":"unit_changed","unit":"mV","new_unit":"V"}]}

## What's proved, and what's tested
Proved for every route that changes a draft (src/records.stet):
- A calibration is saved only against the device's current layout, with a value for every channel.
- It has exactly the values of the caller's own draft, and doesn't change afterward.
- Nobody but its owner changes, discards or saves a draft.

Proved of the rules that the routes call (src/drafts.stet, src/layouts.stet):
- A rebase keeps exactly the values of channels whose id and unit are unchanged, and leaves every
  other channel blank.
- A rebase is refused just when a removed or changed channel isn't in `drop`. It then lists exactly
  the removed and changed channels, and leaves the draft alone.
- A complete draft on the current layout is never refused a save.
- A layout only gives way to a higher version.

The proofs are about the rows as they were loaded, and the caller that the session names. These are
only tested: signing in, that a draft outlasts its session and is hidden from other technicians, the
locking that orders a save and a report, retries after failures, and reading and writing JSON and
rows. Postgres also checks at run time that a new calibration has the current version, and that none
is changed or deleted.
