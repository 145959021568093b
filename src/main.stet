// Keeps a club's repeaters and their voting receiver sites. Any number of copies of the server can
// share the database. NOTES.md lists the rules that must always hold.

import cores
import settings
import server/config
import server/db { Db }
import server/http
import ./access { Role }
import ./accounts
import ./database
import ./listing
import ./plans
import ./search
import ./sites
import ./stored
import ./systems

// Every write to a system goes through the one function that's proved to keep its rules.
claim never uses Db.write except [stored.update, accounts.add_account, accounts.remove_account]

// A route that saves is for trustees, and only the health check is open to a stranger.
claim before http.Router.adds(_, route, _) { route.entry is :staff or not route.writes }

claim before http.Router.adds(_, route, _) {
  route.entry is :credential | :staff or route.text == "GET /healthz"
}

// Whoever writes still has their account, and keeps it until the write is saved.
claim before Db.write inside db.change { access.hold_account returned _ }

fn add_routes(edit router: http.Router<Text>) {
  accounts.add_routes(edit router)
  systems.add_routes(edit router)
  sites.add_routes(edit router)
  plans.add_routes(edit router)
  search.add_routes(edit router)
  listing.add_routes(edit router)
  router.health("/healthz", () => true)
}

// HOSTS lists the names that the server answers to, and DATABASE_URL names the database.
pub fn main() {
  host = settings.host("HOST") else "127.0.0.1"
  port = settings.port("PORT") else 8080
  admin_token = access.read_admin_token()
  http_config = http.Config { max_body: 65_536, staff_role: Int(Role.trustee) }

  // Check the settings first, since a migration can't be undone.
  http_config.validate(host)

  // Transactions behave as if they ran one at a time, across all copies of the server. So what a
  // handler has checked is still true when it commits.
  var opened = db.open_from_settings(db.all_serializable())
  opened.migrate<database.Migrations>()

  cores.each(config.core_count(port), _ => {
    with Db = opened {
      http.serve(
        host,
        port,
        http_config,
        request => access.sign_in(request, admin_token),
        http.json_errors,
        add_routes,
      )
    }
  })
}
