// How much one person may add. Each quota is far more than anyone would type, and keeps a sibling
// with a script from filling the server, or making a thread too large for the others to open. Votes
// and time-outs don't count, and statements have a quota of their own, so someone who has used up
// their bytes still has those.
import calls
import time
import ./state { State }

const daily_bytes = 5_000_000
const total_bytes = 50_000_000
const daily_statements = 300
const daily_threads = 50
const thread_replies = 1_000
const thread_characters = 250_000
const thread_proposals = 50
const former_names = 50

pub spec fn has_room(db: State, person_id: Str, now: Moment, weight: Int) -> Bool {
  db.added_on((person_id, time.date(now))) + weight <= 5_000_000
    and db.added_in_all(person_id) + weight <= 50_000_000
}

// Call this for each thing that someone adds, with its weight from state.stet.
pub fn spend(edit db: State, person_id: Str, now: Moment, weight: Int) {
  claim succeeds == has_room(old db, person_id, now, weight)

  if db.added_in_all(person_id) > total_bytes - weight {
    fail calls.invalid("You've added as much as one person can, so that wasn't saved.")
  }

  key = (Text(person_id), time.date(now))
  if db.added_on(key) > daily_bytes - weight {
    fail calls.invalid("You've added as much as one person can in a day, so that wasn't saved.")
  }

  db.added.put(key, db.added_on(key) + weight)
}

// A statement has just one row, but the answer to each save is a copy, which is kept for a day.
pub fn spend_statement(edit db: State, author_id: Str, now: Moment) {
  key = (Text(author_id), time.date(now))
  if db.statements_saved(key) >= daily_statements {
    fail calls.invalid("You can save a statement up to {daily_statements} times in a day.")
  }

  db.count_statement(key)
}

pub fn check_thread(db: State, starter_id: Str, now: Moment) {
  if db.threads_in_last_day(starter_id, now) >= daily_threads {
    fail calls.invalid("You can start up to {daily_threads} threads in a day.")
  }
}

pub spec fn has_room_for_reply(db: State, thread_id: Int, author_id: Str, text: Str) -> Bool {
  lengths = db.reply_lengths(thread_id, author_id)
  lengths.size < 1_000 and lengths.sum() + text.char_count() <= 250_000
}

pub fn check_reply(db: State, thread_id: Int, author_id: Str, text: Str) {
  lengths = db.reply_lengths(thread_id, author_id)
  if lengths.size >= thread_replies or lengths.sum() > thread_characters - text.char_count() {
    fail calls.invalid("You've written as much as one person can in a thread, so that wasn't sent.")
  }
}

pub fn check_proposal(db: State, thread_id: Int, author_id: Str) {
  if db.proposals_by(thread_id, author_id) >= thread_proposals {
    fail calls.invalid(
      "You can make up to {thread_proposals} proposals in a thread, counting each correction."
    )
  }
}

// Call this before someone gives up the name that they have.
pub fn check_former_name(db: State, person_id: Str, name: Str) {
  if db.former_names.has((person_id, name)) { return }
  if db.former_names.count_under(person_id) >= former_names {
    fail calls.invalid("You've changed your name too many times.", field: "name")
  }
}
