// Today's server, on the data that older builds left.
import sql
import server/db { Schema }
import server/scenarios { TestClient, as_user }
import /src/database
import /src/main { with_database }
import ./helpers/replies { objections, refusal, sheet }
import ./helpers/requests {
  add_points, add_technician, by_channel, close, correct, enter, entry_json, log_in, points_json,
  rebase, report, save, start_draft, try_login,
}
import ./helpers/rows { accepted_versions, is_accepted }
import ./helpers/samples { blank_ten, corrected_three, fit_of_three, noisy_ends, noisy_ten, three }

with main

// Each is known by the first migration that it lacked, whose statement begins with these words.
table OldBuild            | lacks: Str {
  before_corrections      | "create table accepted_layout"
  before_points           | "alter table calibration add column points"
  before_reference_counts | "select 1 as count_references"
  before_first_passwords  | "create table first_password"
}

// Starts today's server on the tables of an older build, which have the rows of `inserts`.
fn with_upgrade(from: OldBuild, inserts: [Sql], scene: fn()) {
  steps = database.Migrations.steps
  first_new = steps.find_where(step => {
    step.statement().text_if_constant() is some(text) and text.starts_with(from.lacks)
  })

  with_database(steps[..first_new else panic("a migration is never edited")], inserts, scene)
}

// Adds an account whose id is m1. It has no password.
fn insert_member(name: Str) -> Sql {
  "insert into st_member (id, name, login_name, stamp) values ('m1', {name}, {name}, '')"
}

// Adds DL-1, with these units as its accepted version 1.
fn insert_device(units: Str) -> Sql {
  """
    with first as (insert into device values ('DL-1', 1, {units}) returning *)
    insert into accepted_layout select * from first
    """
}

// Starts on what a build that didn't count references left of DL-1's channel a. Ann's draft 1 and
// calibration 1 both have these points and a tolerance of 0.05, and the calibration has `value`.
fn with_old_points(points: Str, value: Str, scene: fn(TestClient)) {
  with_upgrade(:before_reference_counts, [insert_device(`{"a":"mV"}`)], () => {
    ann = add_technician("ann")
    expect is_accepted("""
      insert into calibration
        (device, draft_id, technician_id, layout_version, units, channel_values, points, tolerances)
      select serial, 101, id, 1, units, {by_channel("a={value}", entry_json)},
        {by_channel("a={points}", points_json)}, '\{"a":0.05}'
      from device, st_member where name = 'ann'
      """)
    expect is_accepted("""
      insert into draft (device, owner_id, layout_version, units, channel_values, tolerances)
      select serial, id, 1, units, {by_channel("a={points}", entry_json)}, '\{"a":0.05}'
      from device, st_member where name = 'ann'
      """)
    scene(ann)
  })
}

test "in older data, the accepted versions are those of devices, drafts and calibrations" {
  // DL-1 is on version 300, with drafts on 2 and 3, and calibrations on 1 and 2.
  inserts: List<Sql> = [
    insert_member("cy"),
    `insert into device values ('DL-1', 1, '{"a":"mV"}'), ('DL-2', 1, '{}')`,
    `
      insert into calibration (device, draft_id, technician_id, layout_version, units, channel_values)
      values ('DL-1', 101, 'm1', 1, '{"a":"mV"}', '{"a":{"offset":1,"gain":1}}')
      `,
    `update device set layout_version = 2, units = '{"a":"V"}' where serial = 'DL-1'`,
    `
      insert into calibration (device, draft_id, technician_id, layout_version, units, channel_values)
      values ('DL-1', 102, 'm1', 2, '{"a":"V"}', '{"a":{"offset":1,"gain":1}}')
      `,
    `
      insert into draft (device, owner_id, layout_version, units, channel_values)
      values ('DL-1', 'm1', 2, '{"a":"V"}', '{}'), ('DL-1', 'm1', 3, '{"a":"uV"}', '{}')
      `,
    `update device set layout_version = 300, units = '{"x":"K"}' where serial = 'DL-1'`,
  ]

  with_upgrade(:before_corrections, inserts, () => {
    expect accepted_versions() == [
      `DL-1 1 {"a":"mV"}`,
      `DL-1 2 {"a":"V"}`,
      `DL-1 3 {"a":"uV"}`,
      `DL-1 300 {"x":"K"}`,
      `DL-2 1 {}`,
    ]

    admin = log_in("admin")
    for version in [1, 2, 3] {
      expect refusal(correct(admin, 300, version, "a:K")) == "409 version_reused"
    }

    expect correct(admin, 300, 3, "a:uV").status() == 204
    expect refusal(report(admin, 300, "a:uV")) == "409 version_reused"
    expect report(admin, 301, "x:K").status() == 204
  })
}

test "a draft and a calibration from before there were points keep their values" {
  inserts: List<Sql> = [
    insert_member("cy"),
    insert_device(`{"a":"mV","b":"K"}`),
    `
      insert into calibration (device, draft_id, technician_id, layout_version, units, channel_values)
      select serial, 101, 'm1', 1, units, '{"a":{"offset":1,"gain":2},"b":{"offset":3,"gain":4}}'
      from device
      `,
    `
      insert into draft (device, owner_id, layout_version, units, channel_values)
      select serial, 'm1', 1, units, '{"a":{"offset":-0.5,"gain":1e+300}}' from device
      `,
  ]

  with_upgrade(:before_points, inserts, () => {
    ann = add_technician("ann")
    expect is_accepted("update draft set owner_id = (select id from st_member where name = 'ann')")
    expect sheet(ann.get("/calibrations/1")) == "1 a:mV=1/2 b:K=3/4"
    expect refusal(start_draft(ann, from: "101")) == "409 no_tolerances"
    expect sheet(ann.get("/drafts/1")) == "1 a:mV=-0.5/1e+300 b:K=null/null"
    expect add_points(ann, "/drafts/1", 1, "b={three}").status() == 200
    expect sheet(save(ann, "/drafts/1")) == "1 a:mV=-0.5/1e+300 b:K={fit_of_three}"
  })
}

test "an old calibration from one reference reads as it did, and an old draft keeps its points" {
  with_old_points(noisy_ten, "10/0", ann => {
    as_saved = "1 a:mV=10/0(10,9.98,0)(10,9.99,0)(10,10.01,0)±0.05"
    expect sheet(ann.get("/calibrations/1")) == as_saved
    expect sheet(ann.get("/drafts/1")) == "1 a:mV={blank_ten}±0.05"

    _ = report(ann, 2, "a:mV")
    expect sheet(rebase(ann, "/drafts/1")) == "2 a:mV={blank_ten}±0.05"
    expect add_points(ann, "/drafts/1", 2, "a=(0,0)(5,5)").status() == 200
    expect save(ann, "/drafts/1").int_at("channels.0.points.size") == 5
    expect sheet(ann.get("/calibrations/1")) == as_saved
  })
}

test "an old calibration from two references reads as it did, and an old draft needs a third" {
  with_old_points(noisy_ends, "1.999992000031957e-05/0.999996000016", ann => {
    saved = ann.get("/calibrations/1")
    expect sheet(saved) == sheet(ann.get("/drafts/1")) and sheet(saved).ends_with("±0.05")
    expect objections(save(ann, "/drafts/1")) == "409 not_verified a:mV=too_few_points"
  })
}

test "an account from before first passwords were marked works as it did, and can be closed" {
  inserts: List<Sql> = [
    insert_member("eve@lab.example"),
    insert_device(`{"a":"mV"}`),
    `
      insert into draft (device, owner_id, layout_version, units, channel_values)
      select serial, 'm1', 1, units, '{"a":{"points":[{"reference":1,"reading":0},
        {"reference":5,"reading":2},{"reference":12,"reading":4}]}}' from device
      `,
  ]

  with_upgrade(:before_first_passwords, inserts, () => {
    // A hash has to be made during the test, so Eve gets the admin's.
    expect is_accepted("update st_member set stamp = (select max(stamp) from st_member)")
    eve = as_user("eve").with_login(try_login("eve@lab.example", "secret of admin"))
    expect sheet(eve.get("/drafts/1")) == "1 a:mV={fit_of_three}"
    expect enter(eve, "/drafts/1", 1, "a={three}>{corrected_three}").status() == 200
    expect save(eve, "/drafts/1").status() == 201 and start_draft(eve).status() == 201

    admin = log_in("admin")
    expect start_draft(admin).status() == 201 and close(admin, "eve@lab.example").status() == 204
  })
}
