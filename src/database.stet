// The tables.
import server/db
import server/db_group
import server/db_rules
import server/idempotency_sql
import server/members_sql
import server/session_sql

pub type Migrations {}

const is_accepted: Literal = """
  exists (select 1 from accepted_layout accepted
    where accepted.device = new.serial and accepted.layout_version = new.layout_version
      and accepted.units::jsonb = new.units::jsonb)
  """

// At startup the server runs any of these that it hasn't run before. To change a table, add a step
// at the end, and never edit one that has run.
pub Migrations is db.Schema {
  steps = [
    db.app_id("6bd04c7a4d1a075a"),
    idempotency_sql.create_table,
    members_sql.create_table,
    session_sql.create_table,
    db_group.create_table,
    // `units` is JSON. It isn't jsonb, which would lose the order of the channels.
    db.step(
      "create_device",
      """
        create table device (
          serial text primary key,
          layout_version bigint not null,
          units text not null)
        """,
    ),
    // A draft refers to its technician, and to no session, so it outlives them all.
    db.step(
      "create_draft",
      """
        create table draft (
          id bigserial primary key,
          device text not null references device,
          owner_id text not null references st_member,
          layout_version bigint not null,
          units text not null,
          channel_values text not null,
          started_at timestamptz not null default now());
        create index draft_by_owner on draft (owner_id, id)
        """,
    ),
    db.step(
      "create_calibration",
      """
        create table calibration (
          id bigserial primary key,
          device text not null references device,
          draft_id bigint not null unique,
          technician_id text not null references st_member,
          layout_version bigint not null,
          units text not null,
          channel_values text not null,
          saved_at timestamptz not null default now());
        create index calibration_by_device on calibration (device, id)
        """,
    ),
    // The server keeps these rules itself. The database's own check also covers other programs, and
    // a fault in the locking.
    db_rules.on_insert(
      "calibration_is_current",
      "calibration",
      "new.layout_version = (select layout_version from device where serial = new.device)",
    ),
    db_rules.on_update("calibration_is_never_changed", "calibration", "false"),
    db_rules.on_delete("calibration_is_never_deleted", "calibration", "false"),
    // A calibration is dated while its device is locked, so times follow the saves, as ids do.
    // `now()` is when the transaction began, which is before it waits for that lock.
    db.step(
      "date_calibration_under_lock",
      "alter table calibration alter column saved_at set default clock_timestamp()",
    ).ignorable(),
    // Every version that a device has had. An older build wouldn't add to this.
    db.step(
      "create_accepted_layout",
      """
        create table accepted_layout (
          device text not null references device,
          layout_version bigint not null,
          units text not null,
          primary key (device, layout_version))
        """,
    ).block_rollback(),
    // These come before the fill, so an older copy that's still serving can't take a report that
    // the fill would miss.
    db_rules.on_insert("first_layout_is_accepted", "device", is_accepted),
    db_rules.on_update("later_layout_is_accepted", "device", is_accepted),
    // Until now a layout never went back, so the rows that share a version have the same channels.
    db.step(
      "fill_accepted_layout",
      """
        insert into accepted_layout (device, layout_version, units)
        select distinct on (device, layout_version) device, layout_version, units from (
          select serial as device, layout_version, units from device
          union all select device, layout_version, units from draft
          union all select device, layout_version, units from calibration) layouts
        """,
    ),
    // A draft's points are in its `channel_values`, where an older build couldn't read them.
    db.step(
      "add_calibration_points",
      "alter table calibration add column points text not null default '\{}'",
    ).block_rollback(),
    db.step(
      "add_calibration_tolerances",
      "alter table calibration add column tolerances text not null default '\{}'",
    ),
    // An older build would save a draft without checking these.
    db.step(
      "add_draft_tolerances",
      "alter table draft add column tolerances text not null default '\{}'",
    ).block_rollback(),
    // This changes no data. An older build would save a channel that has too few references.
    db.step("count_references", "select 1 as count_references").block_rollback(),
    // It starts empty, so existing accounts can still start drafts. An older build would let any.
    db.step(
      "create_first_password",
      """
        create table first_password (
          member_id text primary key references st_member,
          given_at timestamptz not null)
        """,
    ).block_rollback(),
  ]
}
