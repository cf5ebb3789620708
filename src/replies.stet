// Ordinary replies.
import server/backend { Tx, User }
import ./access
import ./quotas
import ./state { Post, State }

pub type Message = state.Message

export mutation add(user: User, edit db: State, edit tx: Tx, thread_id: Int, text: Message) {
  spec was = old db
  spec now = old tx.now
  spec has_room = quotas.has_room_for_reply(was, thread_id, user.id, text)
    and quotas.has_room(was, user.id, now, 100 + text.size)
  claim succeeds == (was.role_of(user.id) is not none and was.is_open(thread_id, now) and has_room)
  claim if succeeds {
    any key, row in db.replies.contents() {
      key.0 == thread_id
        and was.replies.row(key) is none
        and row == Post { author_id: user.id, text, at: now }
    }
  }

  viewer = access.viewer(db, user)
  access.check_open(db, viewer, thread_id, tx.now)
  quotas.check_reply(db, thread_id, viewer.id, text)
  reply = Post { author_id: viewer.id, text, at: tx.now }
  quotas.spend(edit db, viewer.id, tx.now, reply.weight())
  number = db.replies.count_under(thread_id) + 1
  db.replies.insert((thread_id, number), reply)
}
