// The rules for how much one person may add, which all serve rule 16. A thread is sent whole, and
// nothing is ever deleted. Each quota is one person's, so that nobody can use up another's.
part of state

fn guard_quotas(before: State, after: State, edit tx: Tx) {
  rows_are_within_quota = tx.keeps_rule(
    "nobody adds more than their quota to what everyone has to load",
    counts_are_within_quotas(before, after, tx),
  )
  proved require rows_are_within_quota

  bytes_are_counted = tx.keeps_rule(
    "what someone writes is counted toward their own quota",
    writing_is_counted(before, after, tx),
  )
  proved require bytes_are_counted

  bytes_are_within_quota = tx.keeps_rule(
    "nobody adds more than 5 MB in a day, or 50 MB in all",
    room_is_left(before, after, tx),
  )
  proved require bytes_are_within_quota

  statement_saves_are_within_quota = tx.keeps_rule(
    "a sibling saves a statement up to 300 times in a day",
    statements_are_counted(before, after, tx),
  )
  proved require statement_saves_are_within_quota
}

// Taking the next number keeps one change from adding two rows. A correction takes no number, so a
// change may touch only one proposal.
fn counts_are_within_quotas(before: State, after: State, tx: Tx) -> Bool {
  has_few_threads = after.threads.all_changes(before.threads, (id, previous, _) => {
    previous is not none
      or (id == before.threads.size() + 1 and before.threads_in_last_day(tx.user_id, tx.now) < 50)
  })

  has_few_replies = after.replies.all_changes(before.replies, ((thread_id, number), _, reply) => {
    lengths = before.reply_lengths(thread_id, tx.user_id)
    number == before.replies.count_under(thread_id) + 1
      and lengths.size < 1_000
      and reply is some(added)
      and lengths.sum() <= 250_000 - added.text.char_count()
  })

  has_few_proposals = after.proposals.all_changes(
    before.proposals,
    ((thread_id, number), previous, proposal) => {
      (previous is not none or number == before.proposals.count_under(thread_id) + 1)
        and after.proposals.all_changes(before.proposals, (key, _, _) => key == (thread_id, number))
        and proposal is some(added)
        and added.duties.size <= 10
        and before.proposals_by(thread_id, tx.user_id) < 50
    },
  )

  has_few_names = after.former_names.all_changes(before.former_names, ((id, _), previous, _) => {
    previous is not none or before.former_names.count_under(id) < 50
  })

  has_few_threads and has_few_replies and has_few_proposals and has_few_names
}

fn writing_is_counted(before: State, after: State, tx: Tx) -> Bool {
  written = after.threads.total_change(before.threads, it => it.weight())
    + after.replies.total_change(before.replies, it => it.weight())
    + after.proposals.total_change(before.proposals, it => it.weight())
    + after.earlier_versions.total_change(before.earlier_versions, it => it.weight())
  today = (Text(tx.user_id), time.date(tx.now))
  written <= i128(after.added_on(today)) - before.added_on(today)
}

fn room_is_left(before: State, after: State, tx: Tx) -> Bool {
  after.added.all_changes(before.added, (key, previous, added) => {
    bytes = added else return false
    growth = i128(bytes) - (previous else 0)
    key == (tx.user_id, time.date(tx.now))
      and bytes <= 5_000_000
      and 0 <= growth <= 50_000_000 - i128(before.added_in_all(tx.user_id))
  })
}

fn statements_are_counted(before: State, after: State, tx: Tx) -> Bool {
  today = (Text(tx.user_id), time.date(tx.now))
  saves = before.statement_saves.get(today) else 0
  is_counted = after.statements.all_changes(before.statements, (_, _, statement) => {
    statement is none or after.statement_saves.get(today) != before.statement_saves.get(today)
  })

  is_counted and after.statement_saves.all_changes(before.statement_saves, (key, _, count) => {
    key == today and saves < 300 and count == saves + 1
  })
}
