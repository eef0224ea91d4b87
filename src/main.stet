// The Calibration Draft Desk. Any number of copies can share the database. NOTES.md lists the rules
// that must always hold.

import cores
import settings
import server/account
import server/config
import server/db { Db }
import server/http
import server/members
import server/session
import server/session_sql
import server/tables
import ./actions
import ./calibration_routes
import ./database
import ./device_routes
import ./draft_routes
import ./records
import ./technicians

// Nothing else writes to the database, so no route gets around the claims in records.stet and
// actions.stet.
claim never uses Db.write except [
  records.report_layout,
  records.update_work,
  records.start_draft,
  records.mark_first_password,
  records.clear_first_password,
]

// Nothing but a change of password lets a new account start drafts.
claim never uses records.clear_first_password except [technicians.change_password]

// Only these handlers change a draft, and each claims which action it takes.
claim never uses records.update_work except [
  draft_routes.start_draft,
  draft_routes.patch_draft,
  draft_routes.add_points,
  draft_routes.discard_draft,
  draft_routes.rebase_draft,
  calibration_routes.save_draft,
]

// The rules only run on a draft's stored rows, so a handler can't answer with a verdict on others.
claim never uses actions.keep_rules except [records.update_work]

// Only an admin takes a layout back. The first of these handlers claims that it never asks to, and
// the second only runs for an admin.
claim never uses records.report_layout except [
  device_routes.report_layout,
  device_routes.correct_layout,
]

// Nobody else sees a draft. A statement can only read drafts through `own_drafts`, and the two
// functions that can reach any row return nothing.
claim never uses tables.OfMember.readable except [records.own_drafts]
claim never uses tables.OfMember.writable except [records.first_password_of]
claim never uses tables.OfMember.whole except [records.Drafts.column]
claim never uses db.unchecked except [records.report_layout, records.update_work]

// An admin can close and reopen an account, but can't take it over or remove it.
claim never uses members.allowed_by_app except [
  technicians.close_account,
  technicians.reopen_account,
]

claim never uses members.set_password
claim never uses members.set_name
claim never uses members.remove_account

fn add_routes(edit router: http.Router<Text>) {
  technicians.add_routes(edit router)
  device_routes.add_routes(edit router)

  // The largest draft has 102,400 points. Reading, fitting and writing those can take more than the
  // usual 250 ms.
  router.with(http.Options { cpu: 2s }, group => {
    draft_routes.add_routes(edit group)
    calibration_routes.add_routes(edit group)
  })

  router.health("/healthz", () => true)
}

fn main() {
  host = settings.host("HOST") else "127.0.0.1"
  port = settings.port("PORT") else 8080
  http_config = http.Config { staff_role: technicians.admin_role }
  session.bearer_only()
  account.reserve_hash_memory()

  // Check the settings first, since a migration can't be undone.
  http_config.validate(host)

  var opened = db.open_from_settings(db.all_read_committed())
  opened.migrate<database.Migrations>()

  with Db = opened, session.Sessions = session_sql.in_db() {
    technicians.add_first_admin()
    cores.each(config.core_count(port), _ => {
      http.serve(host, port, http_config, technicians.identify, http.json_errors, add_routes)
    })
  }
}
