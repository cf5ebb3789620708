// Who may see and do what. Queries and mutations get their rows from these functions, and don't
// test the caller themselves.
import calls { CallError }
import text_search
import server/backend { Now, User }
import server/private_rows
import ./commitments { Commitment, Holder }
import ./pauses { TimeOut }
import ./roles { Role }
import ./state { InPause, InThread, Message, Person, Post, Proposal, Settings, State, Thread }

// A caller who is in the family. Only this module can make one, so no export can skip the check.
pub check Viewer { pub readonly id: Text, pub readonly role: Role }

pub fn viewer(db: State, user: User) -> Viewer {
  claim succeeds == (db.role_of(user.id) is not none)
  claim if succeeds { result.id == user.id and db.role_of(user.id) == result.role }

  role = db.role_of(user.id) else fail calls.forbidden("You aren't part of this family's space.")
  Viewer { id: user.id, role }
}

// Like `viewer`, for what only one role may do.
pub fn viewer_as(db: State, user: User, role: Role) -> Viewer {
  found = viewer(db, user)
  if found.role == role { return found }
  fail calls.forbidden(match role {
    :sibling => "Only a sibling can do that."
    :moderator => "Only the moderator can do that."
  })
}

// ## The family

pub fn settings(db: State, _viewer: Viewer) -> Settings { db.settings }

// Gives everyone with their id, in the order of their names. That includes those who were removed.
pub fn people(db: State, _viewer: Viewer) -> List<(Text, Person)> {
  db.people.all().to_list().sorted_by(((_, person)) => text_search.fold(person.name))
}

// What a decision calls each person, by id, in the order of their names. A former invitee's name
// is marked, since someone else may have it now.
pub fn names_on_record(db: State, _viewer: Viewer) -> List<(Text, Text)> {
  current = db.people.all().to_list().map(((id, person)) => (id, Text(person.name)))
  former =
    db.former_invitees.all().to_list().map(((id, name)) => (id, "{name} (invitation taken back)"))
  (current + former).sorted_by(((_, name)) => text_search.fold(name))
}

// Those who count in a thread, in the order of their names. Some may no longer be siblings.
pub fn siblings(db: State, viewer: Viewer, thread_id: Int) -> List<(Text, Person)> {
  ids = db.voters_in(thread_id)
  people(db, viewer).filter(((id, _)) => ids.has(id))
}

// ## Threads

// Everyone in the family may read every thread. Fetch them one at a time, since a copy of all their
// openings might not fit in a request's memory.
pub fn thread_ids(db: State, _viewer: Viewer) -> List<Int> { db.threads.all().keys() }

pub fn thread(db: State, _viewer: Viewer, id: Int) -> Thread {
  db.threads.get(id) else fail calls.not_found("There's no such thread.")
}

pub fn title(db: State, _viewer: Viewer, id: Int) -> Text? {
  db.threads.read(id, thread => Text(thread.title))
}

pub fn replies(db: State, _viewer: Viewer, thread_id: Int) -> List<Post> {
  db.replies.all().under(thread_id).values()
}

pub fn proposals(db: State, _viewer: Viewer, thread_id: Int) -> List<(InThread, Proposal)> {
  db.proposals.all().under(thread_id).to_list()
}

pub fn proposal(db: State, _viewer: Viewer, key: InThread) -> Proposal {
  db.proposals.get(key) else fail calls.not_found("There's no such proposal.")
}

// Gives them oldest first.
pub fn earlier_versions(db: State, _viewer: Viewer, key: InThread) -> List<Proposal> {
  db.earlier_versions.all().under(key).values()
}

// Refuses unless the viewer can correct this proposal now.
pub fn check_may_correct(db: State, viewer: Viewer, key: InThread, now: Moment) {
  if viewer.role is not :sibling or proposal(db, viewer, key).author_id != viewer.id {
    fail calls.forbidden("Only its author can correct a proposal.")
  }

  check_open(db, viewer, key.0, now)
  if db.is_backed_by_others(key, viewer.id) {
    fail calls.invalid(
      "Someone else is backing this proposal, so it can't be corrected. You can make a new one instead."
    )
  }
}

// Votes aren't secret.
pub fn vote(db: State, _viewer: Viewer, thread_id: Int, sibling_id: Str) -> Int? {
  db.votes.get((thread_id, sibling_id))
}

pub fn events_seen(db: State, viewer: Viewer, thread_id: Int) -> Int {
  db.events_seen.get((thread_id, viewer.id)) else 0
}

const closed = "This thread has closed."

// Refuses unless people can add to this thread now.
pub fn check_open(db: State, viewer: Viewer, thread_id: Int, now: Moment) {
  if thread(db, viewer, thread_id).is_closed(now) { fail calls.invalid(closed) }
  if db.is_paused(thread_id, now) {
    fail calls.invalid("This thread is paused for a time-out, so that wasn't sent.")
  }
}

// Returns why the viewer can't withdraw a thread, or none if they can.
pub fn withdrawal_refusal(db: State, viewer: Viewer, thread_id: Int, now: Moment) -> CallError? {
  found = thread(db, viewer, thread_id)
  if found.starter_id != viewer.id {
    return calls.forbidden("Only whoever started a thread can withdraw it.")
  }

  if found.is_closed(now) { return calls.invalid(closed) }
  if db.is_only_by(thread_id, viewer.id) { return none }
  calls.invalid("This thread is under way, so it can no longer be withdrawn.")
}

// ## Decisions

pub fn ids_in_force(db: State, viewer: Viewer) -> List<Int> {
  thread_ids(db, viewer).filter(id => db.is_in_force(id))
}

pub fn open_revisit_ids(db: State, viewer: Viewer, now: Moment) -> List<Int> {
  ids = db.threads.all_by(it => it.open_revisit_in).keys()
  ids.filter(id => not thread(db, viewer, id).is_closed(now))
}

pub fn revisit_ids(db: State, _viewer: Viewer, thread_id: Int) -> List<Int> {
  db.threads.all_with_key(it => it.revisit_of, thread_id).keys()
}

// Refuses unless this thread has a decision that's current, as in State.is_current. One that's in
// force is still refused while a revisit that may replace it awaits its count.
pub fn check_current(db: State, viewer: Viewer, thread_id: Int, now: Moment) {
  if thread(db, viewer, thread_id).winner() is none {
    fail calls.invalid("The siblings haven't made a decision in that thread.")
  }

  if not db.is_in_force(thread_id) { fail calls.invalid("That decision has been replaced.") }
  if not db.uncounted_revisits(thread_id, now).is_empty() {
    fail calls.invalid("A revisit's votes are just being counted. Try again in a moment.")
  }
}

// Gives a share or a duty of a decision that's current.
pub fn commitment(
  db: State,
  viewer: Viewer,
  thread_id: Int,
  position: Int,
  now: Moment,
) -> Commitment {
  check_current(db, viewer, thread_id, now)
  db.commitment(thread_id, position) else fail calls.not_found("There's no such share or duty.")
}

pub fn may_answer(viewer: Viewer, holder: Holder) -> Bool {
  viewer.role is :sibling and holder == :sibling(viewer.id)
}

pub fn may_mark(viewer: Viewer, holder: Holder) -> Bool {
  viewer.role is :sibling and (holder is :parents_funds or holder == :sibling(viewer.id))
}

// ## Time-outs and statements

pub fn time_outs(db: State, _viewer: Viewer, thread_id: Int) -> List<(InThread, TimeOut)> {
  db.time_outs.all().under(thread_id).to_list()
}

// When the brief lets a sibling call a time-out.
pub spec fn is_time_out_allowed(db: State, sibling_id: Str, thread_id: Int, now: Now) -> Bool {
  db.threads.row(thread_id) is some(row)
    and row.closing is none
    and now + 24h <= row.deadline - 48h
    and not db.is_paused(thread_id, now)
    and db.time_outs_used(sibling_id, db.month_at(now)) < 2
}

// Returns why the viewer can't call a time-out now, or none if they can. The thread's screen asks
// too, so that it offers just what the server would allow.
pub fn time_out_refusal(db: State, viewer: Viewer, thread_id: Int, now: Now) -> CallError? {
  claim (succeeds and result is none)
    == (viewer.role is :sibling and is_time_out_allowed(db, viewer.id, thread_id, now))

  found = thread(db, viewer, thread_id)
  if viewer.role is not :sibling {
    return calls.forbidden("Only a sibling can call a time-out.")
  }

  if found.is_closed(now) { return calls.invalid(closed) }
  used = db.time_outs_used(viewer.id, db.month_at(now))
  refusal = try pauses.refusal(db.time_outs_in(thread_id), found.deadline, used, now)
  calls.invalid(refusal.message)
}

// A request names the pause that it's for, so one that arrives late can't land in the next.
pub fn running_time_out(db: State, _viewer: Viewer, key: InThread, now: Moment) -> TimeOut {
  if db.time_outs.get(key) is some(time_out) and time_out.is_running(now) { return time_out }
  fail calls.invalid("That pause is already over.")
}

pub fn is_ready(db: State, _viewer: Viewer, key: InPause) -> Bool { db.ready.get(key) else false }

// Its author may always read a statement, and everyone else once its pause's end has been saved.
// Until then they get none, just as if it hadn't been written.
pub spec fn statement_for(db: State, reader_id: Str, key: InPause) -> Message? {
  is_over = db.time_outs.row((key.0, key.1)) is some(pause) and pause.stage is not :running
  if reader_id != key.2 and not is_over { return none }
  stored = try db.stored_statement(key)
  stored.read(private_rows.read_as(key.2))?.text
}

// The only way to look inside a statement.
pub fn statement(db: State, viewer: Viewer, key: InPause) -> Message? {
  claim result == statement_for(db, viewer.id, key)

  // What someone else can read is final, whatever time a change that's saved later may have.
  claim if viewer.id != key.2 and result is not none {
    every at: Moment { not db.is_running((key.0, key.1), at) }
  }

  (thread_id, number, author_id) = key
  if viewer.id != author_id {
    time_out = try db.time_outs.get((thread_id, number))
    if time_out.is_sealed() { return none }
  }

  stored = try db.stored_statement(key)
  stored.read(private_rows.read_as(author_id))?.text
}

// What `statement` gives for each person in each of a thread's pauses. They go by name, so that
// nobody's comes first for having been written first.
pub fn statements(db: State, viewer: Viewer, thread_id: Int) -> List<(InPause, Message?)> {
  claim every (key, text) in result {
    key.0 == thread_id and text == statement_for(db, viewer.id, key)
  }

  claim every key, _ in db.time_outs.contents() {
    every id, _ in db.people.contents() {
      if key.0 == thread_id {
        any (listed, _) in result { listed == (key.0, key.1, id) }
      }
    }
  }

  ids = people(db, viewer).map(((id, _)) => id)
  pause_keys = time_outs(db, viewer, thread_id).map(((key, _)) => key)
  keys = pause_keys.flat_map(key => ids.map(id => (key.0, key.1, id)))
  listed = keys.map(key => (key, statement(db, viewer, key)))

  // These follow a key through each list above.
  prove every key in pause_keys { key.0 == thread_id }
  prove every key in keys { key.0 == thread_id }
  prove every id, _ in db.people.contents() { ids.has(id) }
  prove every key, _ in db.time_outs.contents() { key.0 != thread_id or pause_keys.has(key) }
  prove every key in pause_keys {
    every id in ids { keys.has((key.0, key.1, id)) }
  }

  prove every key in keys {
    any (found, _) in listed { found == key }
  }

  listed
}
