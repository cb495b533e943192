// Proxy Vote Chains: a voting service on Postgres. Any number of copies can share the database.
// NOTES.md lists the rules that must always hold.

import cores
import keys
import settings
import system
import server/config
import server/db { Db }
import server/http
import ./access
import ./ballots
import ./counting
import ./database
import ./members
import ./motions
import ./proxies
import ./recusals
import ./results
import ./topics
import ./traces

// Nothing else is given the tables of results and votes to write to.
claim never uses access.results_for_count except [counting.save]
claim never uses access.votes_for_count except [counting.save]

fn add_routes(edit router: http.Router<access.Bearer>) {
  members.add_routes(edit router)
  topics.add_routes(edit router)
  proxies.add_routes(edit router)
  motions.add_routes(edit router)
  ballots.add_routes(edit router)
  recusals.add_routes(edit router)
  results.add_routes(edit router)
  router.background(counting.run)
  traces.add_routes(edit router)
  router.health("/healthz", () => true)
}

// HOSTS lists the names that the server answers to, and DATABASE_URL names the database.
fn main() {
  system.private_file_modes()  // so that this machine's other users can't read what it saves
  host = settings.host("HOST") else "127.0.0.1"
  port = settings.port("PORT") else 8080
  admin_token = Keys.get("ADMIN_TOKEN") else fail config.invalid("ADMIN_TOKEN", "it isn't set")
  if not keys.has_min_size(admin_token, 16) {
    fail config.invalid("ADMIN_TOKEN", "it's under 16 bytes, so it could be guessed")
  }

  http_config = http.Config { max_body: 65_536 }

  // Check the settings first, since a migration can't be undone.
  http_config.validate(host)

  // Transactions behave as if they ran one at a time, across all copies of the server. So what a
  // handler has checked is still true when it commits.
  var opened = db.open_from_settings(db.all_serializable())
  opened.migrate<database.Migrations>()

  // Up to four cores serve requests. They share what's created above, and the database's
  // connections. Each has its own copy of anything that's created inside this call.
  cores.each(config.core_count(port), _ => {
    with Db = opened {
      http.serve(
        host,
        port,
        http_config,
        request => access.sign_in(request, admin_token),
        http.json_errors,
        add_routes,
      )
    }
  })
}
