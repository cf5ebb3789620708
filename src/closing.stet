// How a thread comes to an end, and the record of those that have.
import calls
import time
import server/backend { Tx, User }
import ./access
import ./arrangements { Decision }
import ./calendar
import ./news
import ./state { Closing, Outcome, State, Terms, Thread, Topic }
import ./tally

// Call this after a vote.
pub fn close_if_agreed(edit db: State, edit tx: Tx, thread_id: Int) {
  winner = tally.unanimous(db.ballots(thread_id, db.voters_in(thread_id))) else return
  close(edit db, edit tx, thread_id, :decided(winner), tx.now)
}

// A job calls this at the deadline. The thread takes nothing after that, even if the job is late.
pub fn close_at_deadline(edit db: State, edit tx: Tx, thread_id: Int) {
  // Nothing that anyone has done can keep a thread open past its deadline.
  claim if (old db).threads.row(thread_id) is some(row) and old tx.now >= row.deadline {
    succeeds and db.threads.row(thread_id)?.closing is not none
  }

  thread = db.threads.get(thread_id) else return
  if thread.closing is not none or tx.now < thread.deadline { return }
  winner = winner_at_deadline(db, thread_id, thread)
  outcome: Outcome = if winner is some(number) { :decided(number) } else { :undecided }
  close(edit db, edit tx, thread_id, outcome, thread.deadline)
}

fn winner_at_deadline(db: State, thread_id: Int, thread: Thread) -> Int? {
  ballots = db.ballots(thread_id, db.voters_in(thread_id))
  if thread.is_urgent() { tally.unanimous(ballots) } else { tally.majority(ballots) }
}

// This is the cure for a wrong date, since a deadline can't be moved.
export mutation withdraw(user: User, edit db: State, edit tx: Tx, thread_id: Int) {
  viewer = access.viewer(db, user)
  if access.withdrawal_refusal(db, viewer, thread_id, tx.now) is some(refusal) { fail refusal }
  close(edit db, edit tx, thread_id, :withdrawn, tx.now)
}

// Writes down how the family settled a thread that had closed without a decision.
export mutation settle(user: User, edit db: State, thread_id: Int, terms: Terms) {
  moderator = access.viewer_as(db, user, :moderator)
  thread = access.thread(db, moderator, thread_id)
  was = thread.closing
    else fail calls.invalid("The siblings have until the deadline to decide this.")
  if was.outcome is not :undecided { fail calls.invalid("This thread already has its outcome.") }
  closing = Closing { ..was, outcome: :settled(moderator.id, terms) }
  db.threads.put(thread_id, Thread { ..thread, closing })
}

fn close(edit db: State, edit tx: Tx, thread_id: Int, take outcome: Outcome, at: Moment) {
  thread = db.threads.get(thread_id) else panic("the caller has just found it")
  closing = Closing {
    outcome,
    at,
    sibling_ids: db.voters_in(thread_id),
    was_urgent: thread.is_urgent(),
  }

  db.threads.put(thread_id, Thread { ..thread, closing })
  is_in_force = db.is_in_force(thread_id) and not is_overtaken(db, thread_id, at, tx.now)
  news.tell(db, edit tx, thread_id, :closed(is_in_force))
}

// Whether a revisit will replace this decision as soon as it's counted. Threads that are due
// together are closed one at a time, and nobody should be asked for what's already replaced.
fn is_overtaken(db: State, thread_id: Int, closed_at: Moment, now: Moment) -> Bool {
  db.uncounted_revisits(thread_id, now).any(id => {
    db.threads.get(id) is some(rival)
      and (rival.deadline, id) > (closed_at, thread_id)
      and winner_at_deadline(db, id, rival) is not none
  })
}

// An outcome as the page shows it. `others` are those who counted, and didn't back the decision.
pub type Verdict =
  | decided(terms: Text, backers: List<Text>, others: List<Text>)
  | undecided
  | settled(terms: Text, moderator: Text)
  | withdrawn

// `day` is the day that it closed, in the family's time zone.
pub data Ending { verdict: Verdict, at: Moment, day: time.Date, was_urgent: Bool }

// Returns none until the thread's closing has been saved. `names` is access.names_on_record.
pub fn ending(db: State, names: [(Text, Text)], thread_id: Int, thread: Thread) -> Ending? {
  closing = try thread.closing
  verdict: Verdict = match closing.outcome {
    :decided(winner) => {
      proposal = db.decision(thread_id) else panic("`thread` is its saved row")
      backer_ids = closing.sibling_ids.filter(id => db.votes.get((thread_id, id)) == winner)
      other_ids = closing.sibling_ids.filter(id => not backer_ids.has(id))
      :decided(proposal.terms, named(backer_ids, names), named(other_ids, names))
    }
    :undecided => :undecided
    :settled(moderator_id, terms) => :settled(terms, db.person(moderator_id).name)
    :withdrawn => :withdrawn
  }

  // A deadline is the first instant of the next day, which isn't the day that people have in mind.
  day = min(calendar.date_at(db.settings.time_zone, closing.at), thread.decide_by)
  Ending { verdict, at: closing.at, day, was_urgent: closing.was_urgent }
}

// Gives a name for each id. An earlier release kept none when an invitation was taken back.
fn named(ids: [Text], names: [(Text, Text)]) -> List<Text> {
  var found = names.filter(((id, _)) => ids.has(id)).map(((_, name)) => name)
  while found.size < ids.size { found.push("someone whose invitation was taken back") }
  found
}

pub data Record { key id: Int, title: Text, topic: Topic, ending: Ending, decision: Decision? }

// The threads that have closed, with the latest first.
export query records(user: User, db: State) -> List<Record> {
  viewer = access.viewer(db, user)
  names = access.names_on_record(db, viewer)
  closed = access.thread_ids(db, viewer).filter_map(id => {
    thread = access.thread(db, viewer, id)
    Record {
      id,
      title: thread.title,
      topic: thread.topic,
      ending: try ending(db, names, id, thread),
      decision: arrangements.decided(db, viewer, id),
    }
  })

  closed.sorted_by(record => record.ending.at).reversed()
}
