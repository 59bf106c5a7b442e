// A water authority's property register. Any number of copies can share the database.
// database.stet has the tables and their rules, and access.stet says who may reach which rows.

import cores
import keys
import settings
import system
import server/config
import server/db { Db }
import server/http
import ./access { Role }
import ./accounts
import ./approval
import ./changes
import ./connections
import ./customers
import ./database
import ./impact
import ./meters
import ./notices
import ./occupants
import ./properties
import ./readings
import ./withdrawals

fn add_routes(edit router: http.Router<Text>) {
  accounts.add_routes(edit router)
  customers.add_routes(edit router)
  properties.add_routes(edit router)
  connections.add_routes(edit router)
  meters.add_routes(edit router)
  readings.add_routes(edit router)
  withdrawals.add_routes(edit router)
  occupants.add_routes(edit router)
  notices.add_routes(edit router)
  impact.add_routes(edit router)
  changes.add_routes(edit router)
  approval.add_routes(edit router)
  router.health("/healthz", () => true)
}

// HOSTS lists the names that the server answers to, and DATABASE_URL names the database.
pub fn main() {
  system.private_file_modes()  // so that this machine's other users can't read what it saves
  host = settings.host("HOST") else "127.0.0.1"
  port = settings.port("PORT") else 8080
  admin_token = Keys.get("ADMIN_TOKEN") else fail config.invalid("ADMIN_TOKEN", "it isn't set")
  if not keys.has_min_size(admin_token, 16) {
    fail config.invalid("ADMIN_TOKEN", "it's under 16 bytes, so it could be guessed")
  }

  http_config = http.Config { max_body: 65_536, staff_role: Int(Role.officer) }

  // Check the settings first, since a migration can't be undone.
  http_config.validate(host)

  // Transactions behave as if they ran one at a time, across all copies of the server. So what a
  // handler has checked is still true when it commits.
  var opened = db.open_from_settings(db.all_serializable())

  // A large approval takes seconds, and conflicts even with writes that are about other land. It
  // gets through by running alone, which it only may if it takes less than this. That's half of a
  // request's time, so the writes that wait for it still have time to run.
  opened.max_write_pause = 15s
  opened.migrate<database.Migrations>()

  // Up to four cores serve requests. They share what's created above, and the database's
  // connections. Each has its own copy of anything that's created inside this call.
  cores.each(config.core_count(port), _ => {
    with Db = opened {
      http.serve(
        host,
        port,
        http_config,
        request => access.sign_in(request, admin_token),
        http.json_errors,
        add_routes,
      )
    }
  })
}
