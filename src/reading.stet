// What each person has caught up with. Nobody is shown anyone else's place.
import server/backend { Tx, User }
import ./access
import ./state { State }

// How many things have happened in a thread, which only goes up. A pause counts as it begins, and
// again as it ends. Statements don't count, or the number would give them away.
pub fn event_count(db: State, thread_id: Int, now: Moment) -> Int {
  pauses = db.time_outs_in(thread_id).sum(time_out => if time_out.is_running(now) { 1 } else { 2 })
  versions = db.proposals.count_under(thread_id) + db.earlier_versions.count_under(thread_id)
  1 + db.replies.count_under(thread_id) + versions + pauses
}

// `seen` is the count that the page has shown, so that whatever came since still counts as new.
export mutation mark(user: User, edit db: State, edit tx: Tx, thread_id: Int, seen: Int) {
  viewer = access.viewer(db, user)
  _ = access.thread(db, viewer, thread_id)
  if access.events_seen(db, viewer, thread_id) < seen <= event_count(db, thread_id, tx.now) {
    db.events_seen.put((thread_id, viewer.id), seen)
  }
}
