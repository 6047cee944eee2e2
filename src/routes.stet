// The server's routes.
import server/backend
import server/http
import ./account
import ./account_mail
import ./batch_log
import ./batch_range
import ./batches
import ./bench
import ./bins
import ./jobs
import ./models
import ./overview
import ./people
import ./plans
import ./reset
import ./sample
import ./state { database }

// To keep one user from filling the server, add `calls_per_tenant` (`stet doc OVERLOAD`).
pub fn config() -> http.Config {
  http.Config {
    logged_params: ["id"],  // The log shows each mutation's id, so it mustn't be a secret.
  }
}

// A file's add_routes serves its queries and mutations.
pub fn add(edit router: backend.Router) {
  account.add_routes(edit router)
  batch_log.add_routes(edit router)
  batch_range.add_routes(edit router)
  batches.add_routes(edit router)
  bench.add_routes(edit router)
  bins.add_routes(edit router)
  jobs.add_routes(edit router)
  models.add_routes(edit router)
  overview.add_routes(edit router)
  people.add_routes(edit router)
  plans.add_routes(edit router)
  reset.add_routes(edit router)
  sample.add_routes(edit router)
  backend.add_sign_out(edit router, database)
  router.background(() => account_mail.send_links(database))
}

// Says who sent each request.
pub fn identify(request: backend.Credentials) -> backend.Identity {
  backend.identify(request, database.members())
}
