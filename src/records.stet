// The only way to the tables. Every write locks its device first, so the writes that concern one
// device take turns, across all copies of the server.
import error
import sql
import server/db { Tx }
import server/db_group
import server/http { SignedIn }
import server/members_sql
import server/row_ids
import server/tables
import ./drafts { Calibration, Draft }
import ./layouts { ChannelId, Layout }

pub type Serial = Text where 1 <= it.size <= 100

// ## Reading

// Every technician may see every device.
pub type Devices {}
Devices is tables.Shared { name = "device" }

pub fn devices() -> sql.Rows<Devices> { Devices.rows().read_only() }

pub type Drafts {}

Drafts is tables.OfMember {
  name = "draft"
  member_column = "owner_id"
}

pub Drafts is row_ids.Table {
  Key = Int
  fn column() -> row_ids.Column { Drafts.whole().ids_in("id") }
}

pub fn own_drafts(caller: SignedIn<Text>) -> sql.Rows<Drafts> { Drafts.readable(caller.owner()) }

pub type Calibrations {}
Calibrations is tables.Shared { name = "calibration" }

pub Calibrations is row_ids.Table {
  Key = Int
  fn column() -> row_ids.Column { Calibrations.whole().ids_in("id") }
}

pub fn calibrations() -> sql.Rows<Calibrations> { Calibrations.rows().read_only() }

pub fn technician_names() -> sql.Rows<members_sql.MemberName> { members_sql.member_names() }

// ## Changing a device

fn device_tables(edit layout: Layout?, edit group: db_group.Tables) {
  group.row("device (serial)", edit layout)
}

pub fn report_layout(edit tx: Tx, serial: Serial, reported: Layout) {
  unknown: Layout? = none
  _ = db_group.update(
    edit tx,
    db_group.key([serial]),
    unknown,
    device_tables,
    _ => true,
    current => { layouts.take_report(edit current, reported) },
  )
}

// ## Changing a draft

// The rows that one draft's id names. Saving replaces the first with the second.
pub data Work { draft: Draft? = none, calibration: Calibration? = none }

fn Work.tables(edit self, edit group: db_group.Tables) {
  group.lock_by(["device"])
  group.row("draft (device, id)", edit @draft)
  group.row("calibration (device, draft_id)", edit @calibration)
}

// Every change to a draft runs in here, so these claims are proved for each route. `change` is
// given the rows, the device's current layout and the caller's id.
fn keep_rules<T: Owned, E>(
  edit work: Work,
  current: Layout,
  who: Str,
  change: pure fn(edit Work, Layout, Str) -> T fails E | error.Error,
) -> T {
  // Nobody but its owner does anything with a draft, and it never changes hands.
  claim if succeeds and (old work).draft is some(draft) { draft.owner_id == who }
  claim if succeeds and work.draft is some(draft) { draft.owner_id == who }

  // A value is never carried to a layout where its channel is missing or has another unit.
  claim every id: ChannelId {
    if succeeds and (old work).draft is some(was) and work.draft is some(now) {
      identical(now.layout, was.layout)
        or now.value_of(id) is none
        or drafts.is_unchanged(id, was.layout, now.layout)
    }
  }

  // A calibration is saved only against the device's current layout, with every channel's value.
  claim if succeeds and (old work).calibration is none and work.calibration is some(saved) {
    saved.layout.version == current.version
      and saved.layout.units == current.units
      and every id, _ in current.units.value { saved.values.value.has(id) }
  }

  // What's saved is exactly the caller's own draft, under their name, and it uses the draft up.
  claim if succeeds and (old work).calibration is none and work.calibration is some(saved) {
    (old work).draft is some(draft)
      and draft.owner_id == who
      and saved.technician_id == who
      and identical(saved.layout, draft.layout)
      and identical(saved.values, draft.values)
      and work.draft is none
  }

  // A saved calibration is final.
  claim if succeeds and (old work).calibration is not none {
    identical(work.calibration, (old work).calibration)
  }

  if work.calibration is not none { fail error.not_found("the draft has been saved") }
  if work.draft is some(draft) and draft.owner_id != who { fail error.not_found() }
  change(edit work, current, who)
}

data Locked { layout: Layout? = none, work: Work = Work {} }

fn update_work<T: Owned, E>(
  edit tx: Tx,
  caller: SignedIn<Text>,
  serial: Str,
  id: Int,
  change: pure fn(edit Work, Layout, Str) -> T fails E | error.Error,
) -> T {
  (outcome, _) = db_group.update_several(
    edit tx,
    Locked {},
    (locked, groups) => {
      groups.add(db_group.key([serial]), edit locked.layout, device_tables, _ => true)
      groups.add(db_group.key([serial, "{id}"]), edit locked.work, Work.tables, _ => true)
    },
    locked => {
      current = locked.layout else fail error.not_found("no device with that serial has reported")
      keep_rules(edit locked.work, current, caller.id, change)
    },
  )

  outcome
}

// Returns the new draft's id.
pub fn start_draft(edit tx: Tx, caller: SignedIn<Text>, serial: Serial) -> Int {
  id = db_group.next_id(edit tx, "draft (id)")
  update_work(edit tx, caller, serial, id, (work, current, who) => {
    work.draft = Draft.blank(who, current)
  })

  id
}

// Fails with 404 unless the caller has a draft with this id. The draft may still be gone once its
// device is locked, so `change` has to look for it again.
pub fn update_draft<T: Owned, E>(
  edit tx: Tx,
  caller: SignedIn<Text>,
  id: Int,
  change: pure fn(edit Work, Layout, Str) -> T fails E | error.Error,
) -> T {
  // A draft never moves to another device, so this can be read before the lock.
  serial = error.found(tx.one<Text>("select device from {own_drafts(caller)} where id = {id}"))
  update_work(edit tx, caller, serial, id, change)
}
