// A lodging search that offers shifted or split stays when nothing fits. Any number of copies can
// share the database. rules/ decides, with no access to the outside. database.stet has the tables,
// access.stet says who may reach which rows, and the other modules have the routes.

import cores
import keys
import settings
import system
import server/config
import server/db { Db, Tx }
import server/http
import ./access { Role }
import ./accounts
import ./bookings
import ./calendars
import ./database
import ./key_limit
import ./listings
import ./searches

// A new route can't get round the claims on `book`, unless it's added here.
claim never uses Db.write except [
  accounts.add_account,
  accounts.replace_token,
  bookings.book,
  bookings.host_cancel,
  bookings.traveler_cancel,
  calendars.change_calendar,
  listings.add_listing,
  listings.change_listing,
]

fn add_routes(edit router: http.Router<access.Token>) {
  accounts.add_routes(edit router)
  listings.add_routes(edit router)
  calendars.add_routes(edit router)
  bookings.add_routes(edit router)
  searches.add_routes(edit router)
  router.health("/healthz", () => true)
}

// HOSTS lists the names that the server answers to, and DATABASE_URL names the database.
fn main() {
  system.private_file_modes()  // so that this machine's other users can't read what it saves
  host = settings.host("HOST") else "127.0.0.1"
  port = settings.port("PORT") else 8080
  admin_token = Keys.get("ADMIN_TOKEN") else fail config.invalid("ADMIN_TOKEN", "it isn't set")
  if not keys.has_min_size(admin_token, 16) {
    fail config.invalid("ADMIN_TOKEN", "it's under 16 bytes, so it could be guessed")
  }

  keys_per_day = settings.int("KEYS_PER_DAY", 1, 1_000_000_000) else 100_000
  http_config = http.Config { max_body: 65_536, staff_role: Int(Role.staff) }

  // Check the settings first, since a migration can't be undone.
  http_config.validate(host)

  // Transactions behave as if they ran one at a time, across all copies of the server. That needn't
  // be the order of their answers, so access/ also locks tokens and listings.
  var opened = db.open_from_settings(db.all_serializable())
  opened.migrate<database.Migrations>()

  // Up to four cores serve requests. They share what's created above, and the database's
  // connections. Each has its own copy of anything that's created inside this call.
  cores.each(config.core_count(port), _ => {
    with Db = opened {
      http.serve(
        host,
        port,
        http_config,
        request => access.sign_in(request, admin_token),
        http.json_errors,
        add_routes,
        order: key_limit.KeyLimit { per_day: keys_per_day },
      )
    }
  })
}
