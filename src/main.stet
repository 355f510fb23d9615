// A service that keeps a film crew's virtual sets in Postgres. Any number of copies can share the
// database. NOTES.md has the rules that must always hold, and README.md says what checks each.

import cores
import keys
import settings
import system
import server/config
import server/db { Db, Tx }
import server/http
import ./access { Login, Role }
import ./accounts
import ./database
import ./editing
import ./history
import ./planning
import ./queries
import ./sets

fn add_routes(edit router: http.Router<Login>) {
  accounts.add_routes(edit router)
  history.add_routes(edit router)

  // These load a whole set, and a full one can take longer than the usual limit.
  router.with(http.Options { cpu: 2s }, group => {
    sets.add_routes(edit group)
    planning.add_routes(edit group)

    // This is the usual time limit. Stating it makes `cpu` apply to each step of a batch, and not
    // to all of them together, even on a busy server.
    group.with(http.Options { time_limit: 30s }, batching => editing.add_routes(edit batching))
  })

  router.health("/healthz", () => true)
}

// HOSTS lists the names that the server answers to, and DATABASE_URL names the database.
fn main() {
  system.private_file_modes()  // so that this machine's other users can't read what it saves
  host = settings.host("HOST") else "127.0.0.1"
  port = settings.port("PORT") else 8080
  admin_token = Keys.get("ADMIN_TOKEN") else fail config.invalid("ADMIN_TOKEN", "it isn't set")
  if not keys.has_min_size(admin_token, 16) {
    fail config.invalid("ADMIN_TOKEN", "it's under 16 bytes, so it could be guessed")
  }

  // A body has room to list every object in a full set.
  http_config = http.Config { max_body: 256 << 10, staff_role: Int(Role.admin) }

  // Check the settings first, since a migration can't be undone.
  http_config.validate(host)

  // A change locks its set before it reads anything in it (`access.lock_set`). At this level it
  // then sees what it waited for, and changes to different sets never conflict.
  var opened = db.open_from_settings(db.all_read_committed())
  opened.migrate<database.Migrations>()

  // Up to four cores serve requests. They share what's created above, and the database's
  // connections. Each has its own copy of anything that's created inside this call.
  cores.each(config.core_count(port), _ => {
    with Db = opened {
      http.serve(
        host,
        port,
        http_config,
        request => access.sign_in(request, admin_token),
        http.json_errors,
        add_routes,
        order: queries.KnownNamesOnly {},
      )
    }
  })
}
