// The one private statement that each sibling may write during a pause. conversation.stet shows
// them, and access.stet says to whom.
import calls { Edit }
import time
import server/backend { Tx, User }
import server/private_rows { Private }
import ./access
import ./quotas
import ./state { State, Statement }

pub type Message = state.Message

// Writes the caller's statement, revises it, or with no text removes it. An Edit can't overwrite a
// revision that they've made on another device.
export mutation save(
  user: User,
  edit db: State,
  edit tx: Tx,
  thread_id: Int,
  number: Int,
  change: Edit<Message?>,
) -> Message? {
  spec was = old db
  spec now = old tx.now
  spec own = (thread_id, number, user.id)
  spec may_write =
    was.role_of(user.id) is some(:sibling) and was.is_running((thread_id, number), now)
  claim may_write or fails
  claim before access.statement(_, _, asked) { asked.2 == user.id }
  claim if change.over(access.statement_for(was, user.id, own)) returns written {
    if may_write and (written is none or was.statements_saved((user.id, time.date(now))) < 300) {
      succeeds and access.statement_for(db, user.id, own) == written
    }
  }

  sibling = access.viewer_as(db, user, :sibling)
  _ = access.running_time_out(db, sibling, (thread_id, number), tx.now)
  key = (thread_id, number, sibling.id)
  revised = change.over(access.statement(db, sibling, key))
  if revised is not none { quotas.spend_statement(edit db, sibling.id, tx.now) }
  db.store_statement(key, revised.map(text => Private(sibling.id, Statement { text })))
  revised
}
