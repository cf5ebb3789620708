// Proves that these queries give away nothing about a sealed statement, not even that it exists.
// Each function asks, changes a statement, and asks again. Nothing calls them.
import server/backend { Now, User }
import server/private_rows { Private }
import ./access
import ./account
import ./closing
import ./consent
import ./conversation
import ./corrections
import ./family
import ./plan
import ./state { InPause, InThread, State, Statement }
import ./threads

// Writing a statement, revising it, or with no row, removing it.
pub data Change { key: InPause, row: Private<Statement>? }

type Outcome<T, E> = replied(T) | refused(E)

// A refusal could give something away too.
fn outcome<T, E>(query: fn() -> T fails E) -> Outcome<T, E> {
  :replied(query() catch refusal { return :refused(refusal) })
}

// Until its pause's end is saved, a statement makes no difference to any thread as others read it.
pub fn thread_keeps_the_seal(
  edit db: State,
  change: Change,
  user: User,
  now: Now,
  id: Int,
) -> ProofOnly<Bool> fails nothing {
  claim result

  (thread_id, number, author_id) = change.key
  is_sealed = db.time_outs.get((thread_id, number)) is some(pause) and pause.stage is :running
  if user.id == author_id or not is_sealed { return proof_only(true) }

  before = outcome(() => conversation.read(user, db, now, id))
  readable = outcome(() => access.statements(db, access.viewer(db, user), id))
  db.store_statement(change.key, change.row)
  after = outcome(() => conversation.read(user, db, now, id))
  still_readable = outcome(() => access.statements(db, access.viewer(db, user), id))

  // This is the only part of the query that reads the table.
  prove identical(readable, still_readable)
  proof_only(identical(before, after))
}

// No statement ever makes a difference to these.
pub fn other_queries_ignore_statements(
  edit db: State,
  change: Change,
  user: User,
  now: Now,
  id: Int?,
  key: InThread,
) -> ProofOnly<Bool> fails nothing {
  claim result

  before = (
    outcome(() => account.me(user, db)),
    outcome(() => closing.records(user, db)),
    outcome(() => consent.asked_of_me(user, db)),
    outcome(() => corrections.offer(user, db, key.0, key.1)),
    outcome(() => family.roster(user, db, now)),
    outcome(() => family.settings(user, db)),
    outcome(() => plan.read(user, db, now)),
    outcome(() => threads.dates(user, db, now)),
    outcome(() => threads.open(user, db, now)),
    outcome(() => threads.subject(user, db, id)),
  )
  db.store_statement(change.key, change.row)
  after = (
    outcome(() => account.me(user, db)),
    outcome(() => closing.records(user, db)),
    outcome(() => consent.asked_of_me(user, db)),
    outcome(() => corrections.offer(user, db, key.0, key.1)),
    outcome(() => family.roster(user, db, now)),
    outcome(() => family.settings(user, db)),
    outcome(() => plan.read(user, db, now)),
    outcome(() => threads.dates(user, db, now)),
    outcome(() => threads.open(user, db, now)),
    outcome(() => threads.subject(user, db, id)),
  )
  proof_only(identical(before, after))
}
