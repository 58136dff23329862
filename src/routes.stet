// The server's routes.
import server/backend
import server/http
import server/verbs { Verbs }
import ./account
import ./account_mail
import ./inspections
import ./notes
import ./people
import ./permits
import ./records
import ./register
import ./reset
import ./same_address
import ./samples
import ./sets
import ./sheets
import ./state { database }
import ./worklist

// To keep one user from filling the server, add `calls_per_tenant` (`stet doc OVERLOAD`).
pub fn config() -> http.Config {
  http.Config {
    logged_params: ["id", "number"],  // The log shows these, so they mustn't be secrets.
  }
}

// A file's add_routes serves its queries and mutations.
pub fn add(edit router: backend.Router) {
  account.add_routes(edit router)
  inspections.add_routes(edit router)
  notes.add_routes(edit router)
  people.add_routes(edit router)
  permits.add_routes(edit router)
  records.add_routes(edit router)
  register.add_routes(edit router)
  reset.add_routes(edit router)
  same_address.add_routes(edit router)
  samples.add_routes(edit router)
  worklist.add_routes(edit router)

  // A drawing may be sent from a building site, on a slow connection.
  router.with(http.Options { time_limit: 5m }, group => {
    sets.add_routes(edit group)
    sheets.add_routes(edit group)
  })

  router.stream("GET /drawings/:number/:entry", sheets.send_drawing)

  backend.add_sign_out(edit router, database)
  router.background(() => account_mail.send_codes(database))
  router.background(() => account_mail.send_links(database))
}

// Says who sent each request.
pub fn identify(request: backend.Credentials) -> backend.Identity {
  backend.identify(request, database.members())
}
