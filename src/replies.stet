// Ordinary replies.
import server/backend { Tx, User }
import ./access
import ./state { Post, State }

pub type Message = state.Message

export mutation add(user: User, edit db: State, edit tx: Tx, thread_id: Int, text: Message) {
  viewer = access.viewer(db, user)
  access.check_open(db, viewer, thread_id, tx.now)
  number = db.replies.count_under(thread_id) + 1
  db.replies.insert((thread_id, number), Post { author_id: viewer.id, text, at: tx.now })
}
