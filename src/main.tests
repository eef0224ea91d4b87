// These tests run the real server beside an empty database, on a simulated network and clock.
import json
import keys { FakeKeys }
import server/db { Schema }
import server/scenarios { Reply, TestClient, anonymous, as_user }
import server/test_db

with scenarios

// The test database accepts any client, so its password is empty.
with Keys, KeyChecks = FakeKeys.with_keys([("DATABASE_URL", "".bytes)])

fn with_server(scene: fn()) {
  settings: List<Str> = ["ADMIN_NAME=admin", "ADMIN_PASSWORD=secret of admin"]
  test_db.run(main, database.Migrations.steps, settings: settings, scene)
}

// ## Accounts

fn credentials(name: Str, password: Str) -> Text {
  json.object().put("name", name).put("password", password).finish()
}

fn try_login(name: Str, password: Str) -> Reply {
  anonymous().post("/login", credentials(name, password))
}

// Each call begins a session of its own, as at another bench.
fn log_in(name: Str) -> TestClient {
  as_user(name).with_login(try_login(name, "secret of {name}"))
}

fn add_technician(name: Str) -> TestClient {
  expect log_in("admin").post("/technicians", credentials(name, "secret of {name}")).status() == 201
  log_in(name)
}

test "signing in takes the right password" {
  with_server(() => {
    expect try_login("admin", "a wrong guess").status() == 401
    expect try_login("nobody", "secret of admin").status() == 401
    expect not try_login("admin", "secret of admin").text_at("token").is_empty()
  })
}

test "only an admin adds technicians, and each name once" {
  with_server(() => {
    (ann, bo) = (add_technician("ann"), credentials("bo", "secret of bo"))
    expect anonymous().post("/technicians", bo).status() == 401
    expect ann.post("/technicians", bo).status() == 403
    expect log_in("admin").post("/technicians", credentials("Ann", "a new secret")).status() == 409
  })
}

test "signing out ends that session and no other" {
  with_server(() => {
    (first_bench, second_bench) = (add_technician("ann"), log_in("ann"))
    expect first_bench.post("/logout", "").status() == 204
    expect first_bench.post("/logout", "").status() == 401
    expect second_bench.post("/logout", "").status() == 204
  })
}

test "a new password shuts out whoever knew the old one" {
  with_server(() => {
    (ann, other_session) = (add_technician("ann"), log_in("ann"))
    change = `{"password":"secret of ann","new_password":"known to ann alone"}`
    expect ann.post("/password", change).status() == 200
    expect other_session.post("/logout", "").status() == 401
    expect try_login("ann", "secret of ann").status() == 401
    expect try_login("ann", "known to ann alone").status() == 200
  })
}
