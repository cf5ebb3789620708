// Starting a thread, and listing them.
import calls
import time
import server/backend { Now, Tx, User }
import ../share/limits { final_stretch, is_urgent }
import ./access { Viewer }
import ./calendar
import ./news
import ./reading
import ./quotas
import ./state { Revisit, State, Thread }

pub type Title = state.Title
pub type Message = state.Message
pub type Topic = state.Topic

// `most_backers` is how many siblings are behind the leading proposal.
pub data Summary {
  key id: Int,
  title: Text,
  topic: Topic,
  starter: Text,
  decide_by: time.Date,
  deadline: Moment,
  is_urgent: Bool,
  is_paused: Bool,
  new_count: Int,
  proposal_count: Int,
  most_backers: Int,
  sibling_count: Int,
  needs_my_vote: Bool,
}

// The threads that are still to be decided, with the nearest deadline first.
export query open(user: User, db: State, now: Now) -> List<Summary> {
  viewer = access.viewer(db, user)
  summaries = access.thread_ids(db, viewer).filter_map(id => {
    thread = access.thread(db, viewer, id)
    if thread.is_closed(now) { none } else { some(summary(db, viewer, id, thread, now)) }
  })

  summaries.sorted_by(it => it.deadline)
}

fn summary(db: State, viewer: Viewer, id: Int, thread: Thread, now: Moment) -> Summary {
  numbers = access.proposals(db, viewer, id).map((((_, number), _)) => number)
  ballots = db.ballots(id, db.voters_in(id))
  may_vote = viewer.role is :sibling and not numbers.is_empty() and db.is_open(id, now)
  Summary {
    id,
    title: thread.title,
    topic: thread.topic,
    starter: db.person(thread.starter_id).name,
    decide_by: thread.decide_by,
    deadline: thread.deadline,
    is_urgent: thread.is_urgent(),
    is_paused: db.is_paused(id, now),
    new_count: reading.event_count(db, id, now) - access.events_seen(db, viewer, id),
    proposal_count: numbers.size,
    most_backers: numbers.map(number => ballots.count(it => it == number)).max() else 0,
    sibling_count: ballots.size,
    needs_my_vote: may_vote and access.vote(db, viewer, id, viewer.id) is none,
  }
}

// A thread that starts now is urgent if it's due from `today` until the day before
// `first_unhurried`.
pub data Dates { today: time.Date, first_unhurried: time.Date }

// The page can't work these out, since they go by the server's clock and the family's time zone.
export query dates(user: User, db: State, now: Now) -> Dates {
  time_zone = access.settings(db, access.viewer(db, user)).time_zone
  today = calendar.date_at(time_zone, now)
  var date = today
  while is_urgent(now, calendar.end_of(time_zone, date)) {
    date = date.plus_days(1) else panic("it's within a week of today")
  }

  Dates { today, first_unhurried: date }
}

pub data Subject { title: Text, topic: Topic }

// What the form for a revisit starts from. It's none for any other new thread.
export query subject(user: User, db: State, revisits: Int?) -> Subject? {
  viewer = access.viewer(db, user)
  thread = access.thread(db, viewer, try revisits)
  Subject { title: thread.title, topic: thread.topic }
}

// `revisits` is the thread of a decision that this one may replace.
pub data NewThread {
  title: Title,
  topic: Topic,
  opening: Message,
  decide_by: time.Date,
  revisits: Int? = none,
}

// Returns the thread's id.
export mutation start(user: User, edit db: State, edit tx: Tx, new: NewThread) -> Int {
  viewer = access.viewer(db, user)
  NewThread { title, topic, opening, decide_by, revisits } = new
  revisit = if revisits is some(of) { some(revisit_of(db, viewer, of, tx.now)) } else { none }
  check_date(decide_by, today: calendar.date_at(db.settings.time_zone, tx.now))
  quotas.check_thread(db, viewer.id, tx.now)
  id = db.threads.size() + 1
  deadline = calendar.end_of(db.settings.time_zone, decide_by)
  thread = Thread {
    title,
    topic,
    opening,
    starter_id: viewer.id,
    started_at: tx.now,
    decide_by,
    deadline,
    revisit,
  }

  quotas.spend(edit db, viewer.id, tx.now, thread.weight())
  db.threads.insert(id, thread)
  reminder = deadline - final_stretch
  if reminder > tx.now { db.reminders.put(id, reminder) }
  news.tell(db, edit tx, id, :started)
  id
}

fn revisit_of(db: State, viewer: Viewer, of: Int, now: Moment) -> Revisit {
  access.check_current(db, viewer, of, now)
  Revisit { of, line: access.thread(db, viewer, of).line(of) }
}

// A deadline can't be moved, so a mistyped year mustn't get through.
fn check_date(decide_by: time.Date, today: time.Date) {
  if decide_by < today {
    fail calls.invalid("That date has passed.", field: "decide_by")
  }

  if today.plus_months(12) is some(latest) and decide_by > latest {
    fail calls.invalid("Choose a date within the next year.", field: "decide_by")
  }
}
