// The server's routes.
import server/backend
import server/http
import ./account
import ./account_mail
import ./arrangements
import ./blocks
import ./households
import ./matching
import ./notices
import ./people
import ./plans
import ./proposals
import ./put_backs
import ./reset
import ./rounds
import ./state { database }
import ./survey
import ./visits

// To keep one user from filling the server, add `calls_per_tenant` (`stet doc OVERLOAD`).
pub fn config() -> http.Config {
  http.Config {
    // Apart from a round, the largest call, which changes a household's details, is under 5 KB.
    max_body: 65_536,
    logged_params: ["id"],  // The log shows each mutation's id, so it mustn't be a secret.
  }
}

// A round has a line of about 120 bytes for each request, and goes in one call. This is room for
// more lines than a proposal could be drawn up with in the time that a call has.
const round_options = http.Options { max_body: 8 << 20 }

// A file's add_routes serves its queries and mutations.
pub fn add(edit router: backend.Router) {
  account.add_routes(edit router)
  arrangements.add_routes(edit router)
  blocks.add_routes(edit router)
  households.add_routes(edit router)
  matching.add_routes(edit router)
  people.add_routes(edit router)
  plans.add_routes(edit router)
  proposals.add_routes(edit router)
  put_backs.add_routes(edit router)
  reset.add_routes(edit router)
  router.with(round_options, group => rounds.add_routes(edit group))
  survey.add_routes(edit router)
  visits.add_routes(edit router)
  backend.add_sign_out(edit router, database)
  router.background(() => account_mail.send_codes(database))
  router.background(() => account_mail.send_links(database))
  router.background(() => notices.send_all())
}

// Says who sent each request.
pub fn identify(request: backend.Credentials) -> backend.Identity {
  backend.identify(request, database.members())
}
