// Starts the real server beside its own database, on a simulated network and clock. A file of
// scenes gets those by saying `with main`.
import keys { FakeKeys }
import sql
import server/db { Schema }
import server/scenarios
import server/test_db

pub const admin_token: Str = "the admin's token for tests"

with scenarios

// The test database accepts any client, so its password is empty.
with Keys, KeyChecks =
  FakeKeys.with_keys([("DATABASE_URL", "".bytes), ("ADMIN_TOKEN", admin_token.bytes)])

pub fn with_server(scene: fn()) { with_settings([], scene) }

pub fn with_settings(settings: [Str], scene: fn()) {
  test_db.run(main, database.Migrations.steps, settings: settings, scene)
}

// Older versions of the database, with the number of migrations that each had run.
pub table OlderVersion        | migrations: Int {
  admin_has_stored_token      | 3   // through create_account
  stays_have_no_places        | 13  // through admin_has_no_stored_token
  cancellations_have_only_ids | 19  // through create_host_cancellation
}

// The server starts on a database of that version which has these rows, and updates it.
pub fn with_upgraded_server(version: OlderVersion, rows: Sql, scene: fn()) {
  test_db.run(main, database.Migrations.steps[..version.migrations], inserts: [rows], scene)
}
