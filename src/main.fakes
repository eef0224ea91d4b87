// Starts the real server beside a database of its own, on a simulated network and clock. Each file
// in src/scenes says `with main` to get these providers.
import keys { FakeKeys }
import sql
import server/db { Schema }
import server/scenarios
import server/test_db
import ./database

with scenarios

// The test database accepts any client, so its password is empty.
with Keys, KeyChecks = FakeKeys.with_keys([("DATABASE_URL", "".bytes)])

// The database has had `migrations` and then `inserts`. The server runs any other migrations.
pub fn with_database(migrations: [db.Step], inserts: [Sql], scene: fn()) {
  settings: List<Str> = ["ADMIN_NAME=admin", "ADMIN_PASSWORD=secret of admin"]
  test_db.run(main, migrations, settings: settings, inserts: inserts, scene)
}

pub fn with_server(scene: fn()) { with_database(database.Migrations.steps, [], scene) }
