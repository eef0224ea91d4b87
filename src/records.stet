// The only way to the tables. Every write locks its device first, so the writes that concern one
// device take turns, across all copies of the server.
import sql
import server/db { Tx }
import server/db_group
import server/tables
import ./layouts { Layout }

pub type Serial = Text where 1 <= it.size <= 100

// ## Reading

// Every technician may see every device.
pub type Devices {}
Devices is tables.Shared { name = "device" }

pub fn devices() -> sql.Rows<Devices> { Devices.rows().read_only() }

// ## Changing a device

fn device_tables(edit layout: Layout?, edit group: db_group.Tables) {
  group.row("device (serial)", edit layout)
}

pub fn report_layout(edit tx: Tx, serial: Serial, reported: Layout) {
  unknown: Layout? = none
  _ = db_group.update(
    edit tx,
    db_group.key([serial]),
    unknown,
    device_tables,
    _ => true,
    current => { layouts.take_report(edit current, reported) },
  )
}
