// Finds stocked substitutes for the missing parts of hobby kits. Any number of copies can share the
// database. database.stet has the tables, and access.stet says who may do what. NOTES.md lists the
// rules that must always hold.

import cores
import keys
import settings
import system
import server/config
import server/db { Db }
import server/http
import ./access
import ./accounts
import ./approvals
import ./database
import ./kit_records
import ./kits
import ./packing
import ./packing_list
import ./parts
import ./positions
import ./queries
import ./repeating
import ./reporting
import ./run_views
import ./search
import ./starting

// Every plan is made from a kit's rows, so what's proved of those covers any route that packs.
claim never uses packing.plan except [kit_records.KitRecords.plan]

fn add_routes(edit router: http.Router<access.User>) {
  accounts.add_routes(edit router)
  parts.add_routes(edit router)
  kits.add_routes(edit router)
  positions.add_routes(edit router)
  search.add_routes(edit router)
  approvals.add_routes(edit router)
  packing_list.add_routes(edit router)
  starting.add_routes(edit router)
  repeating.add_routes(edit router)
  reporting.add_routes(edit router)
  run_views.add_routes(edit router)
  router.health("/healthz", () => true)
}

const query_records: List<queries.Taken> = accounts.query_records
  + parts.query_records
  + kits.query_records
  + positions.query_records
  + search.query_records
  + approvals.query_records
  + packing_list.query_records
  + run_views.query_records

// HOSTS lists the names that the server answers to, and DATABASE_URL names the database.
pub fn main() {
  system.private_file_modes()  // so that this machine's other users can't read what it saves
  host = settings.host("HOST") else "127.0.0.1"
  port = settings.port("PORT") else 8080
  admin_token = Keys.get("ADMIN_TOKEN") else fail config.invalid("ADMIN_TOKEN", "it isn't set")
  if not keys.has_min_size(admin_token, 16) {
    fail config.invalid("ADMIN_TOKEN", "it's under 16 bytes, so it could be guessed")
  }

  http_config = http.Config { max_body: 65_536, staff_role: access.admin_rank }

  // Check the settings first, since a migration can't be undone.
  http_config.validate(host)

  // Transactions behave as if they ran one at a time, across all copies of the server. So what a
  // handler has checked is still true when it commits.
  var opened = db.open_from_settings(db.all_serializable())
  opened.migrate<database.Migrations>()

  // Up to four cores serve requests. They share what's created above, and the database's
  // connections.
  cores.each(config.core_count(port), _ => {
    with Db = opened {
      http.serve(
        host,
        port,
        http_config,
        request => access.sign_in(request, admin_token),
        http.json_errors,
        add_routes,
        order: queries.Strict { records: query_records },
      )
    }
  })
}
