// Selects the earthquakes that were recorded well enough, and ranks the broken stations by how many
// more they might have rescued. NOTES.md lists the rules that must always hold. Any number of
// copies can share the database.

import cores
import keys
import settings
import system
import server/config
import server/db { Db, Tx }
import server/http
import server/owned
import server/slots
import server/tables
import ./access { Role }
import ./accounts
import ./arrivals
import ./batches
import ./database
import ./errors
import ./events
import ./faults
import ./positions
import ./queries
import ./research
import ./stations

// Whatever goes through the catalog waits for a turn, since it keeps a connection for so long.
claim before batches.read_batch inside slots.run_when_free { true }

// No route reads or changes a table until its request's query has been checked for unknown names.
claim before tables.Shared.rows inside http.run_route { queries.refuse_other_names returned _ }

claim before access.accounts_for_staff inside http.run_route {
  queries.refuse_other_names returned _
}

// No list is paged until its request's query has been checked for unknown names.
claim before owned.Wanted.page inside http.run_route { queries.read_strictly returned _ }

fn add_routes(edit router: http.Router<Text>) {
  accounts.add_routes(edit router)
  stations.add_routes(edit router)
  positions.add_routes(edit router)
  faults.add_routes(edit router)
  events.add_routes(edit router)
  arrivals.add_routes(edit router)
  research.add_routes(edit router)
  router.health("/healthz", () => true)
}

// HOSTS lists the names that the server answers to, and DATABASE_URL names the database.
pub fn main() {
  system.private_file_modes()  // so that this machine's other users can't read what it saves
  host = settings.host("HOST") else "127.0.0.1"
  port = settings.port("PORT") else 8080
  admin_token = Keys.get("ADMIN_TOKEN") else fail config.invalid("ADMIN_TOKEN", "it isn't set")
  if not keys.has_min_size(admin_token, 16) {
    fail config.invalid("ADMIN_TOKEN", "it's under 16 bytes, so it could be guessed")
  }

  http_config = http.Config { max_body: 65_536, staff_role: Int(Role.admin) }

  // Check the settings first, since a migration can't be undone.
  http_config.validate(host)

  // Transactions behave as if they ran one at a time, across all copies of the server. So what a
  // handler has checked is still true when it commits.
  var opened = db.open_from_settings(db.all_serializable())
  opened.migrate<database.Migrations>()

  // Up to four cores serve requests, and share the database's connections and the selections'
  // turns.
  with slots.Slots = slots.SlotTable.new() {
    cores.each(config.core_count(port), _ => {
      with Db = opened {
        http.serve(
          host,
          port,
          http_config,
          request => access.sign_in(request, admin_token),
          errors.respond,
          add_routes,
        )
      }
    })
  }
}
