// The only way to the tables. Every write that concerns a device locks it first, so those writes
// take turns, across all copies of the server.
import error
import sql
import server/auth { Owner }
import server/db { Db, Tx }
import server/db_group
import server/http { SignedIn }
import server/members_sql
import server/row_ids
import server/tables
import ./drafts { Calibration, Draft, Earlier }
import ./entries { Change, Points }
import ./fits { Tolerance }
import ./layouts { Accepted, ChannelId, Known, Layout, Move, Version }
import ./refusals { Refusal, Verdict }

pub type Serial = Text where 1 <= it.size <= 100

// ## Reading

// Every technician may see every device.
pub type Devices {}
Devices is tables.Shared { name = "device" }

pub fn devices() -> sql.Rows<Devices> { Devices.rows().read_only() }

pub type Drafts {}

Drafts is tables.OfMember {
  name = "draft"
  member_column = "owner_id"
}

pub Drafts is row_ids.Table {
  Key = Int
  fn column() -> row_ids.Column { Drafts.whole().ids_in("id") }
}

pub fn own_drafts(caller: SignedIn<Text>) -> sql.Rows<Drafts> {
  claim if succeeds {
    any tables.OfMember.readable<Drafts>(member, _) returned rows {
      identical(result, rows) and identical(member, caller.owner())
    }
  }

  Drafts.readable(caller.owner())
}

pub type Calibrations {}
Calibrations is tables.Shared { name = "calibration" }

pub Calibrations is row_ids.Table {
  Key = Int
  fn column() -> row_ids.Column { Calibrations.whole().ids_in("id") }
}

pub fn calibrations() -> sql.Rows<Calibrations> { Calibrations.rows().read_only() }

pub fn technician_names() -> sql.Rows<members_sql.MemberName> { members_sql.member_names() }

// Fails with 404 unless this id is that of the caller's own open draft, or of anyone's saved one.
// It takes no lock, and has to be one statement, so that it can't miss a draft that's being saved.
pub fn find_earlier(edit tx: Tx, caller: SignedIn<Text>, id: Int) -> Earlier {
  claim never uses Db.write

  error.found(tx.one<Earlier>("""
    select layout_version, units, tolerances from {own_drafts(caller)} where id = {id}
    union all
    select layout_version, units, tolerances from {calibrations()} where draft_id = {id}
    """))
}

// ## First passwords

// An account has a row here while its password is still the one that an admin gave it.
type FirstPasswords {}

FirstPasswords is tables.OfMember {
  name = "first_password"
  member_column = "member_id"
}

fn first_password_of(account: Owner) -> sql.Writable<FirstPasswords> {
  FirstPasswords.writable(account)
}

pub fn mark_first_password(edit tx: Tx, account: Owner) {
  claim never uses tables.Shared.rows

  tx.execute("insert into {first_password_of(account)} (given_at) values (now())")
}

pub fn clear_first_password(edit tx: Tx, account: Owner) {
  claim never uses tables.Shared.rows

  tx.execute("delete from {first_password_of(account)}")
}

pub fn has_first_password(edit tx: Tx, caller: SignedIn<Text>) -> Bool {
  tx.one<Text>("select member_id from {first_password_of(caller.owner())}") is not none
}

// ## Changing a device

fn device_tables(edit layout: Layout?, edit group: db_group.Tables) {
  group.row("device (serial)", edit layout)
}

// A report loads just its own version, so it doesn't slow down as a device gets more of them.
fn version_tables(edit accepted: Accepted?, edit group: db_group.Tables) {
  group.lock_by(["device"])
  group.row("accepted_layout (device, layout_version)", edit accepted)
}

// If `replaces` is given, this is a correction, which src/main.stet keeps to an admin's route.
pub fn report_layout(edit tx: Tx, serial: Serial, reported: Layout, replaces: Version?) {
  claim never uses Db.write except [db_group.update_several]
  claim db_group.update_several.calls.size <= 1
  claim if succeeds { layouts.take_report returned _ }

  _ = db_group.update_several(
    edit tx,
    Known {},
    (known, groups) => {
      version_key = db_group.key([serial, "{reported.version}"])
      groups.add(db_group.key([serial]), edit known.current, device_tables, _ => true)
      groups.add(version_key, edit known.accepted, version_tables, _ => true)
    },
    known => {
      // The row that's stored has the reported layout, and only a correction takes it back.
      claim if succeeds { known.current == some(reported) }
      claim layouts.follows((old known).current, known.current, replaces)

      // Its version is stored with the same channels, and those are never replaced.
      claim if succeeds {
        known.accepted is some(first) and first.units == reported.units
      }

      claim if (old known).accepted is not none { identical(known.accepted, (old known).accepted) }

      layouts.take_report(edit known, reported, replaces)
    },
  )
}

// ## Changing a draft

// What a technician has asked for. `seen` is the version or the move that they were looking at.
pub type Action =
  | start(earlier: Earlier?)
  | enter(seen: Version, changes: Map<ChannelId, Change?>, tolerances: Map<ChannelId, Tolerance?>)
  | add_points(seen: Version, added: Map<ChannelId, Points>)
  | rebase(seen: Move?, drop: Set<ChannelId>)
  | save
  | discard

// The rows that one draft's id names. Saving replaces the first with the second.
data Work { draft: Draft? = none, calibration: Calibration? = none }

fn Work.tables(edit self, edit group: db_group.Tables) {
  group.lock_by(["device"])
  group.row("draft (device, id)", edit @draft)
  group.row("calibration (device, draft_id)", edit @calibration)
}

// Every change to a draft is made here, so these claims hold for each route, and for any action
// that's added later. `current` is the device's layout, and `who` is the caller's id.
fn keep_rules(edit work: Work, current: Layout, who: Str, action: Action) {
  // Nobody but its owner does anything with a draft, and it never changes hands.
  claim if succeeds and (old work).draft is some(draft) { draft.owner_id == who }
  claim if succeeds and work.draft is some(draft) { draft.owner_id == who }

  // Someone else's draft gets just the refusal that a missing one does, whatever is in it.
  claim if action is not :start(_)
      and (old work).calibration is none
      and not ((old work).draft is some(draft) and draft.owner_id == who) {
    fails error.Error(refusal) and identical(refusal, error.not_found())
  }

  // A new draft is blank, and has the device's current layout.
  claim if succeeds and (old work).draft is none and work.draft is some(new) {
    action is :start(earlier)
      and identical(new.layout, current)
      and new.entries.value.is_empty()
      and (earlier is not none or new.tolerances.value.is_empty())
  }

  // If it's started from an earlier one, it has just the tolerances of the matching channels.
  claim every id: ChannelId {
    if succeeds and action is :start(some(earlier)) and work.draft is some(new) {
      identical(
        new.tolerance_of(id),
        if drafts.is_unchanged(id, earlier.layout, current) {
          earlier.tolerances.value.get(id)
        } else {
          none
        },
      )
    }
  }

  // Whoever asked for tolerances never gets a draft that nothing would check.
  claim if succeeds and action is :start(some(_)) and work.draft is some(new) {
    any id, _ in new.tolerances.value { new.layout.units.value.has(id) }
  }

  // Starting a draft never changes one that's already there, or a calibration.
  claim if action is :start(_)
      and ((old work).draft is not none or (old work).calibration is not none) {
    fails and identical(work, old work)
  }

  // A rebase moves a draft to the current layout, and nothing else moves it.
  claim if succeeds and (old work).draft is some(was) and work.draft is some(now) {
    if action is :rebase(_, _) {
      identical(now.layout, current)
    } else {
      identical(now.layout, was.layout)
    }
  }

  // A typed value or a channel's points are just what was entered. A rebase keeps exactly those of
  // the unchanged channels.
  claim every id: ChannelId {
    if succeeds and (old work).draft is some(was) and work.draft is some(now) {
      match action {
        :enter(_, changes, _) => drafts.has_entered(now, was, id, changes)
        :add_points(_, added) => drafts.has_added(now, was, id, added)
        :rebase(_, _) if not drafts.is_unchanged(id, was.layout, current) =>
          now.entry_of(id) is none
        else => identical(now.entry_of(id), was.entry_of(id))
      }
    }
  }

  // So is a tolerance, which nothing but a change to it or a rebase takes away.
  claim every id: ChannelId {
    if succeeds and (old work).draft is some(was) and work.draft is some(now) {
      identical(now.tolerance_of(id), match action {
        :enter(_, _, tolerances) => tolerances.get(id) else was.tolerance_of(id)
        :rebase(_, _) if not drafts.is_unchanged(id, was.layout, current) => none
        else => was.tolerance_of(id)
      })
    }
  }

  // A channel that's left with any points has only lost those that its owner said they had seen.
  claim every id: ChannelId {
    if succeeds
        and (old work).draft is some(was)
        and work.draft is some(now)
        and not now.points_of(id).is_empty() {
      every point in was.points_of(id) {
        now.points_of(id).has(point)
          or (action is :enter(_, changes, _)
            and changes.get(id) is some(some(change))
            and change.replaces.has(point))
      }
    }
  }

  // No value, point or tolerance is ever carried to a layout where its channel is missing or has
  // another unit.
  claim every id: ChannelId {
    if succeeds and (old work).draft is some(was) and work.draft is some(now) {
      identical(now.layout, was.layout)
        or drafts.has_nothing(now, id)
        or drafts.is_unchanged(id, was.layout, now.layout)
    }
  }

  // A draft only loses a channel, or its unit, if its owner named that channel for just this move.
  claim every id: ChannelId {
    if succeeds
        and (old work).draft is some(was)
        and work.draft is some(now)
        and was.layout.units.value.has(id)
        and now.layout.units.value.get(id) != was.layout.units.value.get(id) {
      action is :rebase(some(seen), drop)
        and drop.has(id)
        and seen.from == was.layout.version
        and seen.to == now.layout.version
    }
  }

  // A draft lasts until it's discarded or saved.
  claim if succeeds and (old work).draft is not none {
    (work.draft is none) == (action is :discard | :save)
  }

  claim if succeeds { (work.calibration is not none) == (action is :save) }

  // A calibration is saved only against the device's current layout, with every channel's value.
  claim if succeeds and (old work).calibration is none and work.calibration is some(saved) {
    saved.layout.version == current.version
      and saved.layout.units == current.units
      and every id, _ in current.units.value { saved.values.value.has(id) }
  }

  // What's saved is exactly the caller's own draft, under their name, and it uses the draft up.
  claim if succeeds and (old work).calibration is none and work.calibration is some(saved) {
    (old work).draft is some(draft)
      and draft.owner_id == who
      and saved.technician_id == who
      and identical(saved.layout, draft.layout)
      and drafts.has_channels_of(saved, draft)
      and identical(saved.tolerances, draft.tolerances)
      and work.draft is none
  }

  // No calibration has a channel that fails its tolerance, by the numbers that it stores.
  claim if succeeds and (old work).calibration is none and work.calibration is some(saved) {
    every id, value in saved.values.value {
      if saved.tolerances.value.get(id) is some(tolerance) {
        fits.has_three_readings(saved.points_of(id))
          and fits.is_within(value, saved.points_of(id), tolerance)
      }
    }
  }

  // Nor does it have a value that its own points don't give.
  claim if succeeds and (old work).calibration is none and work.calibration is some(saved) {
    every id, points in saved.points.value {
      identical(saved.values.value.get(id), fits.best_fit(points))
    }
  }

  // Every fitted value was measured over a range, from a lower reference to a higher one.
  claim if succeeds and (old work).calibration is none and work.calibration is some(saved) {
    every _, points in saved.points.value {
      any low in points {
        any high in points { low.reference < high.reference }
      }
    }
  }

  // Every channel that's saved with a tolerance was checked somewhere between its ends.
  claim if succeeds and (old work).calibration is none and work.calibration is some(saved) {
    every id, _ in saved.values.value {
      if saved.tolerances.value.has(id) { fits.has_middle(saved.points_of(id)) }
    }
  }

  // A saved calibration is final.
  claim if succeeds and (old work).calibration is not none {
    identical(work.calibration, (old work).calibration)
  }

  // A valid request is never refused, and an invalid one always is.
  claim succeeds == is_valid(old work, current, who, action)

  // Only a rebase or a save is refused with reasons, and those tell the owner exactly why.
  claim if fails Refusal(_) { action is :rebase(_, _) | :save }
  claim if fails
      and (old work).calibration is none
      and (old work).draft is some(was)
      and was.owner_id == who {
    match action {
      :rebase(_, _) => fails Refusal(refusal)
        and refusal.code == :channels_changed
        and drafts.lists_conflicts(refusal.reasons, was, current)
        and layouts.is_move(refusal.move, was.layout, current)
      :save => fails Refusal(refusal) and drafts.explains_unsaved(refusal, was, current)
      else => true
    }
  }

  // Whatever the refusal of a stale draft is, it gives every tolerance that a rebase would drop.
  claim if fails Refusal(refusal) and (old work).draft is some(was) {
    every id, _ in was.layout.units.value {
      drafts.is_unchanged(id, was.layout, current) or refusal.reasons.any(listed => {
        listed.channel == id and identical(listed.tolerance, was.tolerance_of(id))
      })
    }
  }

  if work.calibration is not none { fail error.not_found("the draft has been saved") }
  if action is :start(earlier) and work.draft is none {
    work.draft = Draft.blank(who, current, earlier)
    return
  }

  edit draft = work.draft else fail error.not_found()
  if draft.owner_id != who { fail error.not_found() }
  match action {
    :start(_) => fail error.conflict("the draft has already been started")
    :enter(seen, changes, tolerances) => draft.enter(seen, changes, tolerances)
    :add_points(seen, added) => draft.add_points(seen, added)
    :rebase(seen, drop) => draft.rebase(current, seen, drop)
    :save => {
      work.calibration = draft.to_calibration(current)
      work.draft = none
    }
    :discard => work.draft = none
  }
}

spec fn is_valid(work: Work, current: Layout, who: Str, action: Action) -> Bool {
  if work.calibration is not none { return false }
  draft = work.draft else return action is :start(earlier) and drafts.can_start(earlier, current)
  units = draft.layout.units.value
  draft.owner_id == who and match action {
    :start(_) => false
    :enter(seen, changes, tolerances) => seen == draft.layout.version
      and (every id, change in changes { drafts.takes_change(draft, id, change) })
      and every id, _ in tolerances { units.has(id) }
    :add_points(seen, added) => seen == draft.layout.version
      and every id, points in added { drafts.takes_points(draft, id, points) }
    :rebase(seen, drop) => every id, _ in units {
      drafts.is_unchanged(id, draft.layout, current)
        or (drop.has(id) and layouts.is_move(seen, draft.layout, current))
    }
    :save => draft.layout == current and drafts.is_complete(draft) and drafts.is_verified(draft)
    :discard => true
  }
}

data Locked { layout: Layout? = none, work: Work = Work {} }

fn update_work(edit tx: Tx, caller: SignedIn<Text>, serial: Str, id: Int, action: Action) {
  claim never uses Db.write except [db_group.update_several]
  claim db_group.update_several.calls.size <= 1
  claim before keep_rules(_, _, who, done) { who == caller.id and identical(done, action) }
  claim if succeeds { keep_rules returned _ }

  _ = db_group.update_several(
    edit tx,
    Locked {},
    (locked, groups) => {
      groups.add(db_group.key([serial]), edit locked.layout, device_tables, _ => true)
      groups.add(db_group.key([serial, "{id}"]), edit locked.work, Work.tables, _ => true)
    },
    locked => {
      // `keep_rules` gets the rows as they were loaded, and they're stored as it left them.
      claim before keep_rules(work, layout, _, _) {
        identical(work, (old locked).work) and identical(some(layout), (old locked).layout)
      }

      claim if succeeds {
        any keep_rules(left, _, _, _) returned _ { identical(left, locked.work) }
      }

      claim identical(locked.layout, (old locked).layout)

      current = locked.layout else fail layouts.no_such_device()
      keep_rules(edit locked.work, current, caller.id, action)
    },
  )
}

// Returns the new draft's id.
pub fn start_draft(edit tx: Tx, caller: SignedIn<Text>, serial: Serial, earlier: Earlier?) -> Int {
  claim never uses Db.write except [db_group.next_id, update_work]

  id = db_group.next_id(edit tx, "draft (id)")
  update_work(edit tx, caller, serial, id, :start(earlier)) catch Refusal(_) {
    refusals.unexpected()
  }

  id
}

// Fails with 404 unless the caller has a draft with this id, and still has it once its device is
// locked.
pub fn update_draft(edit tx: Tx, caller: SignedIn<Text>, id: Int, action: Action) {
  // A draft never moves to another device, so this can be read before the lock.
  serial = error.found(tx.one<Text>("select device from {own_drafts(caller)} where id = {id}"))
  update_work(edit tx, caller, serial, id, action)
}

// Whether a handler's reply tells what came of its action, with any refusal passed on untouched.
pub spec fn is_true_verdict<R>(verdict: Verdict<R>) -> Bool {
  match verdict {
    :done(_) => keep_rules returned _
    :refused(sent) => any keep_rules(_, _, _, _) failed Refusal(refusal) {
      identical(sent, refusal)
    }
  }
}

// Whether a handler's error is the very one that the rules gave, if they refused its action.
pub spec fn is_true_error(sent: error.Error) -> Bool {
  keep_rules never failed _
    or any keep_rules(_, _, _, _) failed error.Error(refusal) { identical(sent, refusal) }
}
