// Benches pass on the layouts that devices report, and an admin corrects a mistaken one.
import error
import format
import json { Json }
import sql { Row }
import server/db { Page, Tx }
import server/http { SignedIn, Staff, WithSlashes }
import server/owned
import server/verbs { Verbs }
import ./layouts { ChannelId, Layout, Unit, Version }
import ./records { Serial }

pub fn add_routes(edit router: http.Router<Text>) {
  router.read("GET /devices", list_devices)
  router.read("GET /devices/:serial*/layout", show_layout)
  router.change("PUT /devices/:serial*/layout", report_layout)
  router.change("POST /devices/:serial*/correction", correct_layout)
}

const max_channels = 4_096

data Channel { id: ChannelId, unit: Unit }
type Channels = List<Channel> where it.size <= max_channels
data LayoutBody is Json { version: Version, channels: Channels }

// Whether the layout has the report's version, and just its channels, each with its unit.
spec fn is_as_reported(layout: Layout, body: LayoutBody) -> Bool {
  units = layout.units.value
  layout.version == body.version
    and (every channel in body.channels { units.get(channel.id) == some(channel.unit) })
    and every id, _ in units { body.channels.any(channel => channel.id == id) }
}

fn LayoutBody.to_layout(self) -> Layout {
  claim if succeeds { is_as_reported(result, self) }

  var units = Map<ChannelId, Unit>()
  for channel in @channels {
    error.check(not units.has(channel.id), "two channels have the same id", "duplicate_channel")
    units[channel.id] = channel.unit
  }

  Layout { version: @version, units: json.AsText(units) }
}

fn checked_serial(serial: WithSlashes) -> Serial {
  error.check_field("serial", Serial.of(serial.text), "must have 1 to 100 bytes")
}

// A device's first report is what adds it.
fn report_layout(_: SignedIn<Text>, edit tx: Tx, serial: WithSlashes, body: LayoutBody) {
  claim before records.report_layout(_, device, layout, replaces) {
    device == serial.text and is_as_reported(layout, body) and replaces is none
  }

  claim if succeeds { records.report_layout returned _ }

  records.report_layout(edit tx, checked_serial(serial), body.to_layout(), replaces: none)
}

data Correction is Json { replaces: Version, report: format.Flat<LayoutBody> }

fn correct_layout(_: Staff<Text>, edit tx: Tx, serial: WithSlashes, body: Correction) {
  claim before records.report_layout(_, device, layout, replaces) {
    device == serial.text
      and is_as_reported(layout, body.report.value)
      and replaces == some(body.replaces)
  }

  claim if succeeds { records.report_layout returned _ }

  valid = checked_serial(serial)
  records.report_layout(edit tx, valid, body.report.value.to_layout(), body.replaces)
}

data LayoutView is Json { version: Version, channels: List<Channel> }

fn show_layout(_: SignedIn<Text>, serial: WithSlashes) -> LayoutView {
  layout =
    error.found(db.one<Layout>("select * from {records.devices()} where serial = {serial.text}"))
  LayoutView {
    version: layout.version,
    channels: layout.units.value.map((id, unit) => Channel { id, unit }),
  }
}

data DeviceSummary is Json, Row { serial: Text, layout_version: Int }

fn list_devices(_: SignedIn<Text>, paging: owned.Wanted<100>) -> Page<DeviceSummary> {
  db.page<DeviceSummary>(records.devices(), "serial", paging.page())
}
