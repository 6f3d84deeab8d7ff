// The server's routes.
import server/backend
import server/http
import ./account
import ./account_mail
import ./classes
import ./term
import ./subjects
import ./weekly
import ./calendar
import ./make_up_days
import ./progress
import ./weeks
import ./loans
import ./borrowing
import ./catch_up
import ./bundles
import ./loan_lists
import ./news
import ./notices
import ./dry_runs
import ./people
import ./reset
import ./state { database }

// To keep one user from filling the server, add `calls_per_tenant` (`stet doc OVERLOAD`).
pub fn config() -> http.Config {
  http.Config {
    logged_params: ["id"],  // The log shows each mutation's id, so it mustn't be a secret.
  }
}

// A file's add_routes serves its queries and mutations.
pub fn add(edit router: backend.Router) {
  account.add_routes(edit router)
  classes.add_routes(edit router)
  term.add_routes(edit router)
  subjects.add_routes(edit router)
  weekly.add_routes(edit router)
  calendar.add_routes(edit router)
  make_up_days.add_routes(edit router)
  progress.add_routes(edit router)
  weeks.add_routes(edit router)
  loans.add_routes(edit router)
  borrowing.add_routes(edit router)
  catch_up.add_routes(edit router)
  bundles.add_routes(edit router)
  loan_lists.add_routes(edit router)
  news.add_routes(edit router)
  dry_runs.add_routes(edit router)
  people.add_routes(edit router)
  reset.add_routes(edit router)
  backend.add_sign_out(edit router, database)
  router.background(() => account_mail.send_links(database))
  router.background(() => notices.send_mail())
}

// Says who sent each request.
pub fn identify(request: backend.Credentials) -> backend.Identity {
  backend.identify(request, database.members())
}
