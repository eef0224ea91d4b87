// The only way to the tables. Every write that concerns a device locks it first, so those writes
// take turns, across all copies of the server.
import error
import sql
import server/auth { Owner }
import server/db { Db, Tx }
import server/db_group
import server/http { SignedIn }
import server/members_sql
import server/row_ids
import server/tables
import ./actions { Action, Work, keep_rules }
import ./drafts { Earlier }
import ./layouts { Accepted, Known, Layout, Version }
import ./refusals { Refusal }

pub type Serial = Text where 1 <= it.size <= 100

// ## Reading

// Every technician may see every device.
pub type Devices {}
Devices is tables.Shared { name = "device" }

pub fn devices() -> sql.Rows<Devices> { Devices.rows().read_only() }

pub type Drafts {}

Drafts is tables.OfMember {
  name = "draft"
  member_column = "owner_id"
}

pub Drafts is row_ids.Table {
  Key = Int
  fn column() -> row_ids.Column { Drafts.whole().ids_in("id") }
}

pub fn own_drafts(caller: SignedIn<Text>) -> sql.Rows<Drafts> {
  claim if succeeds {
    any tables.OfMember.readable<Drafts>(member, _) returned rows {
      identical(result, rows) and identical(member, caller.owner())
    }
  }

  Drafts.readable(caller.owner())
}

pub type Calibrations {}
Calibrations is tables.Shared { name = "calibration" }

pub Calibrations is row_ids.Table {
  Key = Int
  fn column() -> row_ids.Column { Calibrations.whole().ids_in("id") }
}

pub fn calibrations() -> sql.Rows<Calibrations> { Calibrations.rows().read_only() }

pub fn technician_names() -> sql.Rows<members_sql.MemberName> { members_sql.member_names() }

// Fails with 404 unless this id is that of the caller's own open draft, or of anyone's saved one.
// It takes no lock, and has to be one statement, so that it can't miss a draft that's being saved.
pub fn find_earlier(edit tx: Tx, caller: SignedIn<Text>, id: Int) -> Earlier {
  claim never uses Db.write

  error.found(tx.one<Earlier>("""
    select layout_version, units, tolerances from {own_drafts(caller)} where id = {id}
    union all
    select layout_version, units, tolerances from {calibrations()} where draft_id = {id}
    """))
}

// ## First passwords

// An account has a row here while its password is still the one that an admin gave it.
type FirstPasswords {}

FirstPasswords is tables.OfMember {
  name = "first_password"
  member_column = "member_id"
}

fn first_password_of(account: Owner) -> sql.Writable<FirstPasswords> {
  FirstPasswords.writable(account)
}

pub fn mark_first_password(edit tx: Tx, account: Owner) {
  claim never uses tables.Shared.rows

  tx.execute("insert into {first_password_of(account)} (given_at) values (now())")
}

pub fn clear_first_password(edit tx: Tx, account: Owner) {
  claim never uses tables.Shared.rows

  tx.execute("delete from {first_password_of(account)}")
}

pub fn has_first_password(edit tx: Tx, caller: SignedIn<Text>) -> Bool {
  tx.one<Text>("select member_id from {first_password_of(caller.owner())}") is not none
}

// ## Changing a device

fn device_tables(edit layout: Layout?, edit group: db_group.Tables) {
  group.row("device (serial)", edit layout)
}

// A report loads just its own version, so it doesn't slow down as a device gets more of them.
fn version_tables(edit accepted: Accepted?, edit group: db_group.Tables) {
  group.lock_by(["device"])
  group.row("accepted_layout (device, layout_version)", edit accepted)
}

// If `replaces` is given, this is a correction, which src/main.stet keeps to an admin's route.
pub fn report_layout(edit tx: Tx, serial: Serial, reported: Layout, replaces: Version?) {
  claim never uses Db.write except [db_group.update_several]
  claim db_group.update_several.calls.size <= 1
  claim if succeeds { layouts.take_report returned _ }

  _ = db_group.update_several(
    edit tx,
    Known {},
    (known, groups) => {
      version_key = db_group.key([serial, "{reported.version}"])
      groups.add(db_group.key([serial]), edit known.current, device_tables, _ => true)
      groups.add(version_key, edit known.accepted, version_tables, _ => true)
    },
    known => {
      // The row that's stored has the reported layout, and only a correction takes it back.
      claim if succeeds { known.current == some(reported) }
      claim layouts.follows((old known).current, known.current, replaces)

      // Its version is stored with the same channels, and those are never replaced.
      claim if succeeds {
        known.accepted is some(first) and first.units == reported.units
      }

      claim if (old known).accepted is not none { identical(known.accepted, (old known).accepted) }

      layouts.take_report(edit known, reported, replaces)
    },
  )
}

// ## Changing a draft

fn work_tables(edit work: Work, edit group: db_group.Tables) {
  group.lock_by(["device"])
  group.row("draft (device, id)", edit work.draft)
  group.row("calibration (device, draft_id)", edit work.calibration)
}

data Locked { layout: Layout? = none, work: Work = Work {} }

fn update_work(edit tx: Tx, caller: SignedIn<Text>, serial: Str, id: Int, action: Action) {
  claim never uses Db.write except [db_group.update_several]
  claim db_group.update_several.calls.size <= 1
  claim before keep_rules(_, _, who, done) { who == caller.id and identical(done, action) }
  claim if succeeds { keep_rules returned _ }

  _ = db_group.update_several(
    edit tx,
    Locked {},
    (locked, groups) => {
      groups.add(db_group.key([serial]), edit locked.layout, device_tables, _ => true)
      groups.add(db_group.key([serial, "{id}"]), edit locked.work, work_tables, _ => true)
    },
    locked => {
      // `keep_rules` gets the rows as they were loaded, and they're stored as it left them.
      claim before keep_rules(work, layout, _, _) {
        identical(work, (old locked).work) and identical(some(layout), (old locked).layout)
      }

      claim if succeeds {
        any keep_rules(left, _, _, _) returned _ { identical(left, locked.work) }
      }

      claim identical(locked.layout, (old locked).layout)

      current = locked.layout else fail layouts.no_such_device()
      keep_rules(edit locked.work, current, caller.id, action)
    },
  )
}

// Returns the new draft's id.
pub fn start_draft(edit tx: Tx, caller: SignedIn<Text>, serial: Serial, earlier: Earlier?) -> Int {
  claim never uses Db.write except [db_group.next_id, update_work]

  id = db_group.next_id(edit tx, "draft (id)")
  update_work(edit tx, caller, serial, id, :start(earlier)) catch Refusal(_) {
    refusals.unexpected()
  }

  id
}

// Fails with 404 unless the caller has a draft with this id, and still has it once its device is
// locked.
pub fn update_draft(edit tx: Tx, caller: SignedIn<Text>, id: Int, action: Action) {
  // A draft never moves to another device, so this can be read before the lock.
  serial = error.found(tx.one<Text>("select device from {own_drafts(caller)} where id = {id}"))
  update_work(edit tx, caller, serial, id, action)
}
