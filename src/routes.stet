// The server's routes.
import server/backend
import server/http
import server/verbs { Verbs }
import ./account
import ./account_mail
import ./anglers
import ./batches
import ./catches
import ./changes
import ./derbies
import ./entries
import ./logbook
import ./notes
import ./people
import ./reset
import ./results
import ./rulings
import ./setup
import ./species
import ./spreadsheet
import ./standings
import ./state { database }
import ./team_standings
import ./team_targets
import ./teams
import ./vouching

// To keep one user from filling the server, add `calls_per_tenant` (`stet doc OVERLOAD`).
pub fn config() -> http.Config {
  http.Config {
    logged_params: ["id"],  // The log shows each mutation's id, so it mustn't be a secret.
  }
}

// A file's add_routes serves its queries and mutations.
pub fn add(edit router: backend.Router) {
  account.add_routes(edit router)
  anglers.add_routes(edit router)
  catches.add_routes(edit router)
  changes.add_routes(edit router)
  derbies.add_routes(edit router)
  entries.add_routes(edit router)
  logbook.add_routes(edit router)
  notes.add_routes(edit router)
  people.add_routes(edit router)
  reset.add_routes(edit router)
  results.add_routes(edit router)
  rulings.add_routes(edit router)
  setup.add_routes(edit router)
  species.add_routes(edit router)
  standings.add_routes(edit router)
  team_standings.add_routes(edit router)
  team_targets.add_routes(edit router)
  teams.add_routes(edit router)
  vouching.add_routes(edit router)

  // At 200 bytes a fish, this allows for about as many as an inbox can show.
  router.with(http.Options { max_body: 40_000_000 }, group => batches.add_routes(edit group))
  router.read("GET /downloads/:id/catches.csv", spreadsheet.send)
  backend.add_sign_out(edit router, database)
  router.background(() => account_mail.send_codes(database))
  router.background(() => account_mail.send_links(database))
}

// Says who sent each request.
pub fn identify(request: backend.Credentials) -> backend.Identity {
  backend.identify(request, database.members())
}
