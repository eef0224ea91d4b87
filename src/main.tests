// These tests run the real server beside an empty database, on a simulated network and clock.
import json
import keys { FakeKeys }
import server/db { Schema }
import server/scenarios { Reply, TestClient, anonymous, as_user }
import server/test_db

with scenarios

// The test database accepts any client, so its password is empty.
with Keys, KeyChecks = FakeKeys.with_keys([("DATABASE_URL", "".bytes)])

fn with_server(scene: fn()) {
  settings: List<Str> = ["ADMIN_NAME=admin", "ADMIN_PASSWORD=secret of admin"]
  test_db.run(main, database.Migrations.steps, settings: settings, scene)
}

// ## Accounts

fn credentials(name: Str, password: Str) -> Text {
  json.object().put("name", name).put("password", password).finish()
}

fn try_login(name: Str, password: Str) -> Reply {
  anonymous().post("/login", credentials(name, password))
}

test "signing in takes the right password" {
  with_server(() => {
    expect try_login("admin", "a wrong guess").status() == 401
    expect try_login("nobody", "secret of admin").status() == 401
    expect not try_login("admin", "secret of admin").text_at("token").is_empty()
  })
}
