// A technician's own drafts. Anyone else's gets 404, as if it didn't exist.
import error
import json { Json }
import sql { Row }
import server/db { Page, Tx }
import server/http { Created, SignedIn }
import server/owned
import server/row_ids { Id }
import server/verbs { Verbs }
import ./actions
import ./channel_views { ChannelView }
import ./drafts { Draft }
import ./entries { Change, Points }
import ./fits { Tolerance }
import ./layouts { ChannelId, Move, Version }
import ./records { Drafts, Serial }
import ./refusals { Refusal, Verdict }

pub fn add_routes(edit router: http.Router<Text>) {
  router.change("POST /drafts", start_draft)
  router.read("GET /drafts", list_drafts)
  router.query("GET /drafts/:id", show_draft)
  router.change("PATCH /drafts/:id", patch_draft)
  router.change("POST /drafts/:id/points", add_points)
  router.change("DELETE /drafts/:id", discard_draft)
  router.change("POST /drafts/:id/rebase", rebase_draft)
}

data DraftView is Json {
  id: Id<Drafts>,
  device: Text,
  layout_version: Int,
  device_layout_version: Int,
  channels: List<ChannelView>,
}

DraftView is row_ids.Searchable { skip channels }

data DraftRow is Row { id: Id<Drafts>, device: Text, draft: Draft, device_layout_version: Int }

fn show_draft(caller: SignedIn<Text>, edit tx: Tx, id: Int) -> DraftView {
  found = error.found(tx.one<DraftRow>("""
    select draft.*, device.layout_version as device_layout_version
    from {records.own_drafts(caller)} join {records.devices()} on device.serial = draft.device
    where draft.id = {id}
    """))

  DraftView {
    id: found.id,
    device: found.device,
    layout_version: found.draft.layout.version,
    device_layout_version: found.device_layout_version,
    channels: channel_views.of_draft(found.draft),
  }
}

data DraftSummary is Json, Row {
  id: Int,
  device: Text,
  layout_version: Int,
  device_layout_version: Int,
  started_at: Moment,
}

fn list_drafts(caller: SignedIn<Text>, paging: owned.Wanted<100>) -> Page<DraftSummary> {
  rows: sql.Rows<DraftSummary> = """
    select draft.id, draft.device, draft.layout_version, draft.started_at,
      device.layout_version as device_layout_version
    from {records.own_drafts(caller)} join {records.devices()} on device.serial = draft.device
    """
  db.page<DraftSummary>(rows, "id", paging.page())
}

// Each handler below claims that it does what was asked, to the draft that was named, and no more.

data NewDraft is Json { device: Serial, tolerances_from: Int? = none }

fn start_draft(caller: SignedIn<Text>, edit tx: Tx, new: NewDraft) -> Created<DraftView> {
  claim before records.update_work(_, _, serial, _, action) {
    serial == new.device and action is :start(earlier) and match new.tolerances_from {
      some(named) => any records.find_earlier(_, _, sought) returned found {
        sought == named and identical(earlier, some(found))
      }
      none => earlier is none
    }
  }

  // No draft is started by an account whose password is one that an admin chose.
  claim before records.update_work(_, owner, _, _, _) {
    any records.has_first_password(_, checked) returned false { checked.id == owner.id }
  }

  claim if succeeds { records.update_work returned _ }
  claim if fails { fails error.Error(sent) and actions.is_true_error(sent) }

  if records.has_first_password(edit tx, caller) {
    fail error.forbidden("change the password that you were given first", "first_password")
  }

  earlier = new.tolerances_from.map(from => records.find_earlier(edit tx, caller, from))
  id = records.start_draft(edit tx, caller, new.device, earlier)
  Created(show_draft(caller, edit tx, id))
}

// A channel's null clears its typed value or its points, or removes its tolerance.
data DraftPatch is Json {
  layout_version: Version,
  values: Map<ChannelId, Change?> = Map(),
  tolerances: Map<ChannelId, Tolerance?> = Map(),
}

fn patch_draft(caller: SignedIn<Text>, edit tx: Tx, id: Int, take patch: DraftPatch) -> DraftView {
  claim before records.update_work(_, _, _, changed, asked) {
    changed == id
      and asked is :enter(seen, changes, tolerances)
      and seen == patch.layout_version
      and identical(changes, patch.values)
      and identical(tolerances, patch.tolerances)
  }

  claim if succeeds { records.update_work returned _ }
  claim if fails { fails error.Error(sent) and actions.is_true_error(sent) }

  action = actions.Action.enter(patch.layout_version, patch.values, patch.tolerances)
  records.update_draft(edit tx, caller, id, action) catch Refusal(_) { refusals.unexpected() }
  show_draft(caller, edit tx, id)
}

data NewPoints is Json { layout_version: Version, points: Map<ChannelId, Points> }

fn add_points(caller: SignedIn<Text>, edit tx: Tx, id: Int, take new: NewPoints) -> DraftView {
  claim before records.update_work(_, _, _, changed, asked) {
    changed == id
      and asked is :add_points(seen, added)
      and seen == new.layout_version
      and identical(added, new.points)
  }

  claim if succeeds { records.update_work returned _ }
  claim if fails { fails error.Error(sent) and actions.is_true_error(sent) }

  action = actions.Action.add_points(new.layout_version, new.points)
  records.update_draft(edit tx, caller, id, action) catch Refusal(_) { refusals.unexpected() }
  show_draft(caller, edit tx, id)
}

fn discard_draft(caller: SignedIn<Text>, edit tx: Tx, id: Int) {
  claim before records.update_work(_, _, _, changed, action) {
    changed == id and action is :discard
  }

  claim if succeeds { records.update_work returned _ }
  claim if fails { fails error.Error(sent) and actions.is_true_error(sent) }

  records.update_draft(edit tx, caller, id, :discard) catch Refusal(_) { refusals.unexpected() }
}

// The versions are those of the refusal that `drop` answers.
data Rebase is Json {
  drop: Set<ChannelId> = Set(),
  layout_version: Version? = none,
  device_layout_version: Version? = none,
}

fn Rebase.seen(self) -> Move? {
  Move { from: try @layout_version, to: try @device_layout_version }
}

fn rebase_draft(
  caller: SignedIn<Text>,
  edit tx: Tx,
  id: Int,
  take rebase: Rebase,
) -> Verdict<DraftView> {
  claim before records.update_work(_, _, _, changed, action) {
    changed == id
      and action is :rebase(seen, drop)
      and identical(drop, rebase.drop)
      and match (rebase.layout_version, rebase.device_layout_version) {
        (some(from), some(to)) => seen == some(Move { from, to })
        else => seen is none
      }
  }

  claim if succeeds { actions.is_true_verdict(result) }
  claim if fails { fails error.Error(sent) and actions.is_true_error(sent) }

  move = rebase.seen()
  error.check(
    rebase.drop.is_empty() or move is not none,
    "send the refusal's layout_version and device_layout_version with drop",
    "versions_needed",
  )

  asked = actions.Action.rebase(move, rebase.drop)
  records.update_draft(edit tx, caller, id, asked) catch Refusal(refusal) {
    return :refused(refusal)
  }

  :done(show_draft(caller, edit tx, id))
}
