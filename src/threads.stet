// Starting a thread, and listing them.
import calls
import time
import server/backend { Now, Tx, User }
import ./access
import ./calendar
import ./state { State, Thread }

pub type Title = state.Title
pub type Message = state.Message
pub type Topic = state.Topic

pub data Summary {
  key id: Int,
  title: Text,
  topic: Topic,
  starter: Text,
  decide_by: time.Date,
  deadline: Moment,
  is_paused: Bool,
}

// The threads that are still to be decided, with the most urgent first.
export query open(user: User, db: State, now: Now) -> List<Summary> {
  access.threads(db, access.viewer(db, user))
    .filter(((_, thread)) => not thread.is_closed(now))
    .map(((id, thread)) => summary(db, id, thread, now))
    .sorted_by(it => it.deadline)
}

fn summary(db: State, id: Int, thread: Thread, now: Moment) -> Summary {
  Summary {
    id,
    title: thread.title,
    topic: thread.topic,
    starter: db.person(thread.starter_id).name,
    decide_by: thread.decide_by,
    deadline: thread.deadline,
    is_paused: db.is_paused(id, now),
  }
}

pub data NewThread { title: Title, topic: Topic, opening: Message, decide_by: time.Date }

// Returns the thread's id.
export mutation start(user: User, edit db: State, edit tx: Tx, new: NewThread) -> Int {
  viewer = access.viewer(db, user)
  NewThread { title, topic, opening, decide_by } = new
  check_date(decide_by, today: calendar.date_at(db.settings.time_zone, tx.now))
  id = db.threads.size() + 1
  db.threads.insert(id, Thread {
    title,
    topic,
    opening,
    starter_id: viewer.id,
    started_at: tx.now,
    decide_by,
    deadline: calendar.end_of(db.settings.time_zone, decide_by),
  })

  id
}

// A deadline can't be moved, so a mistyped year mustn't get through.
fn check_date(decide_by: time.Date, today: time.Date) {
  if decide_by < today {
    fail calls.invalid("That date has passed.", field: "decide_by")
  }

  if today.plus_months(12) is some(latest) and decide_by > latest {
    fail calls.invalid("Choose a date within the next year.", field: "decide_by")
  }
}
