// Runs the real server beside an empty database, on a simulated network and clock, for the tests
// in server_tests/. Each of their files says `with main`, to get the providers below.
import keys { FakeKeys, KeyChecks }
import sql
import server/db { Schema }
import server/scenarios
import server/test_db

pub const admin_token: Str = "the admin's token for tests"

with scenarios

// The test database accepts any client, so its password is empty.
with Keys, KeyChecks =
  FakeKeys.with_keys([("DATABASE_URL", "".bytes), ("ADMIN_TOKEN", admin_token.bytes)])

// The first version's migrations ended with "create_history", which is the tenth.
const first_version_migrations = 10

// Runs a test's scene. `setup` has any statements to run on the database before the server starts.
pub fn with_server(setup: [Sql] = [], scene: fn()) {
  test_db.run(main, database.Migrations.steps, inserts: setup, scene)
}

// Here `setup` runs on the first version's tables, which the server then has to upgrade.
pub fn with_upgraded_server(setup: [Sql], scene: fn()) {
  test_db.run(main, database.Migrations.steps[..first_version_migrations], inserts: setup, scene)
}
