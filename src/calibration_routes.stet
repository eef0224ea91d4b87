// Saving a draft, and reading what's been saved. Every technician may read every calibration.
import error
import json { Json }
import sql { Row }
import server/db { Page, Tx }
import server/http { Created, SignedIn, WithSlashes }
import server/owned
import server/row_ids { Id }
import server/verbs { Verbs }
import ./actions
import ./channel_views { ChannelView }
import ./drafts { Calibration }
import ./records { Calibrations }
import ./refusals { Refusal, Verdict }

pub fn add_routes(edit router: http.Router<Text>) {
  router.change("POST /drafts/:id/save", save_draft)
  router.query("GET /calibrations/:id", show_calibration)
  router.query("GET /devices/:serial*/calibrations", list_calibrations)
}

fn save_draft(caller: SignedIn<Text>, edit tx: Tx, id: Int) -> Verdict<Created<CalibrationView>> {
  claim before records.update_work(_, _, _, changed, action) { changed == id and action is :save }
  claim if succeeds { actions.is_true_verdict(result) }
  claim if fails { fails error.Error(sent) and actions.is_true_error(sent) }

  records.update_draft(edit tx, caller, id, :save) catch Refusal(refusal) {
    return :refused(refusal)
  }

  :done(Created(find_view(edit tx, "draft_id = {id}") else panic("it was just saved")))
}

data CalibrationView is Json {
  id: Id<Calibrations>,
  draft_id: Int,
  device: Text,
  layout_version: Int,
  technician: Text,
  saved_at: Moment,
  channels: List<ChannelView>,
}

CalibrationView is row_ids.Searchable { skip channels }

data CalibrationRow is Row {
  id: Id<Calibrations>,
  draft_id: Int,
  device: Text,
  technician: Text,
  saved_at: Moment,
  calibration: Calibration,
}

fn find_view(edit tx: Tx, condition: sql.Fragment<CalibrationRow>) -> CalibrationView? {
  found = try tx.one<CalibrationRow>("""
    select calibration.*, member.name as technician
    from {records.calibrations()}
    join {records.technician_names()} member on member.id = calibration.technician_id
    where {condition}
    """)

  CalibrationView {
    id: found.id,
    draft_id: found.draft_id,
    device: found.device,
    layout_version: found.calibration.layout.version,
    technician: found.technician,
    saved_at: found.saved_at,
    channels: channel_views.of_calibration(found.calibration),
  }
}

fn show_calibration(_: SignedIn<Text>, edit tx: Tx, id: Int) -> CalibrationView {
  error.found(find_view(edit tx, "calibration.id = {id}"))
}

data CalibrationSummary is Json, Row {
  id: Int,
  draft_id: Int,
  layout_version: Int,
  saved_at: Moment,
}

// The latest comes first. An id is given out while the device is locked, so ids follow the saves.
fn list_calibrations(
  _: SignedIn<Text>,
  edit tx: Tx,
  serial: WithSlashes,
  paging: owned.Wanted<100>,
) -> Page<CalibrationSummary> {
  device =
    error.found(tx.one<Text>("select serial from {records.devices()} where serial = {serial.text}"))
  tx.page<CalibrationSummary>(
    records.calibrations().where("device = {device}"),
    "id desc",
    paging.page(),
  )
}
