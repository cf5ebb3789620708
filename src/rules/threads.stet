// The rules for starting a thread, and replying to one.
part of state

fn guard_threads(before: State, after: State, edit tx: Tx) {
  // Rules 11 and 12
  thread_is_own_and_fixed = tx.keeps_rule(
    "a thread is in its starter's name, and its words and deadline never change",
    threads_are_fixed(before, after, tx),
  )
  proved require thread_is_own_and_fixed

  // Rules 7 and 12
  reply_is_own_and_fixed = tx.keeps_rule(
    "a reply is in its author's name, goes in an open thread, and never changes",
    replies_are_fixed(before, after, tx),
  )
  proved require reply_is_own_and_fixed
}

fn threads_are_fixed(before: State, after: State, tx: Tx) -> Bool {
  after.threads.all_changes(before.threads, (_, previous, thread) => {
    saved = thread else return false
    if previous is some(was) { return saved == Thread { ..was, closing: saved.closing } }
    saved.starter_id == tx.user_id
      and before.role_of(tx.user_id) is not none
      and saved.started_at == tx.now
      and saved.deadline == calendar.end_of(before.settings.time_zone, saved.decide_by)
      and saved.closing is none
  })
}

fn replies_are_fixed(before: State, after: State, tx: Tx) -> Bool {
  after.replies.all_changes(before.replies, ((thread_id, _), previous, reply) => {
    previous is none
      and reply?.author_id == tx.user_id
      and reply?.at == tx.now
      and before.role_of(tx.user_id) is not none
      and before.is_open(thread_id, tx.now)
  })
}
