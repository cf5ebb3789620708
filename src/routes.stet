// The server's routes.
import server/backend
import server/http
import server/jobs
import ./account
import ./account_mail
import ./closing
import ./consent
import ./conversation
import ./corrections
import ./family
import ./news
import ./people
import ./plan
import ./proposals
import ./reading
import ./replies
import ./reset
import ./state { database }
import ./statements
import ./threads
import ./time_outs

pub fn config() -> http.Config {
  http.Config {
    logged_params: ["id"],  // The log shows each mutation's id, so it mustn't be a secret.

    // These keep one person's requests from taking all the memory at once. The largest request has
    // a statement twice, at up to 12 bytes for each character.
    max_body: 250_000,
    calls_per_tenant: 32,
  }
}

// A file's add_routes serves its queries and mutations.
pub fn add(edit router: backend.Router) {
  account.add_routes(edit router)
  closing.add_routes(edit router)
  consent.add_routes(edit router)
  conversation.add_routes(edit router)
  corrections.add_routes(edit router)
  family.add_routes(edit router)
  people.add_routes(edit router)
  plan.add_routes(edit router)
  proposals.add_routes(edit router)
  reading.add_routes(edit router)
  replies.add_routes(edit router)
  reset.add_routes(edit router)
  statements.add_routes(edit router)
  threads.add_routes(edit router)
  time_outs.add_routes(edit router)
  backend.add_sign_out(edit router, database)
  add_jobs(edit router)
}

fn add_jobs(edit router: backend.Router) {
  router.background(() => account_mail.send_links(database))
  router.background(() => news.send_letters())
  router.background(() => news.send_notices())
  router.background(() => {
    jobs.when_due(database, db => db.reminders.times(it => it.due), news.remind)
  })

  router.background(() => {
    jobs.when_due(database, db => db.time_outs.times(it => it.ends), time_outs.run_out)
  })

  router.background(() => {
    jobs.when_due(database, db => db.threads.times(it => it.closes), closing.close_at_deadline)
  })
}

// Says who sent each request.
pub fn identify(request: backend.Credentials) -> backend.Identity {
  backend.identify(request, database.members())
}
