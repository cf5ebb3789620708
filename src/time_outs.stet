// Calling a time-out, and ending one.
import calls
import server/backend { Tx, User }
import ./access
import ./news
import ./pauses { TimeOut }
import ./state { State }

// Returns the time-out's number in its thread.
export mutation call(user: User, edit db: State, edit tx: Tx, thread_id: Int) -> Int {
  spec was = old db
  spec now = old tx.now
  claim succeeds
    == (was.role_of(user.id) is some(:sibling)
      and access.is_time_out_allowed(was, user.id, thread_id, now))
  claim if succeeds {
    db.time_outs.row((thread_id, result)) == TimeOut(user.id, was.month_at(now), now)
      and db.time_outs.differs_only_at(was.time_outs, (thread_id, result))
  }

  // A time-out that is refused costs nothing.
  claim if fails { identical(db, old db) }

  viewer = access.viewer(db, user)
  if access.time_out_refusal(db, viewer, thread_id, tx.now) is some(refusal) { fail refusal }
  number = db.time_outs.count_under(thread_id) + 1
  time_out = TimeOut(viewer.id, db.month_at(tx.now), tx.now)
  db.time_outs.insert((thread_id, number), time_out)
  news.tell(db, edit tx, thread_id, :paused(time_out.ends_at))
  number
}

export mutation set_ready(
  user: User,
  edit db: State,
  edit tx: Tx,
  thread_id: Int,
  number: Int,
  is_ready: Bool,
) {
  sibling = access.viewer_as(db, user, :sibling)
  _ = access.running_time_out(db, sibling, (thread_id, number), tx.now)
  db.ready.put((thread_id, number, sibling.id), is_ready)
}

export mutation end_early(user: User, edit db: State, edit tx: Tx, thread_id: Int, number: Int) {
  claim succeeds
    == ((old db).role_of(user.id) is some(:moderator)
      and (old db).is_running((thread_id, number), old tx.now))
  claim if succeeds {
    db.time_outs.row((thread_id, number))?.stage == :ended_early(user.id)
  }

  moderator = access.viewer_as(db, user, :moderator)
  key = (thread_id, number)
  time_out = access.running_time_out(db, moderator, key, tx.now)
  db.time_outs.put(key, TimeOut { ..time_out, ends_at: tx.now, stage: :ended_early(moderator.id) })
  news.tell(db, edit tx, thread_id, :resumed)
}

// A job calls this when a pause's day is up, and that's what makes its statements appear.
pub fn run_out(edit db: State, edit tx: Tx, key: state.InThread) {
  claim if (old db).time_outs.row(key) is some(row) and old tx.now >= row.ends_at {
    succeeds and db.time_outs.row(key) is some(ended) and ended.stage is not :running
  }

  time_out = db.time_outs.get(key) else return
  if time_out.stage is :running and tx.now >= time_out.ends_at {
    db.time_outs.put(key, TimeOut { ..time_out, stage: :ran_out })

    // If this job is late, the thread may have been paused again, or have closed.
    if db.is_open(key.0, tx.now) { news.tell(db, edit tx, key.0, :resumed) }
  }
}
