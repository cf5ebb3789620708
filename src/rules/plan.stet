// The rules for what the plan is worked out from: revisits, answers and paid marks.
part of state

fn guard_plan(before: State, after: State, edit tx: Tx) {
  // Rule 19
  answer_is_own = tx.keeps_rule(
    "a sibling answers only for themselves, in a decision in force, and what's agreed stays so",
    answers_are_own(before, after, tx),
  )
  proved require answer_is_own

  paid_mark_is_own = tx.keeps_rule(
    "a sibling marks only an agreed one-off share in force, of their own or of Parent's funds",
    paid_marks_are_own(before, after, tx),
  )
  proved require paid_mark_is_own

  // Rule 21
  revisit_joins_its_line = tx.keeps_rule(
    "a revisit is of a decision in force, and joins its line",
    revisits_join_lines(before, after, tx),
  )
  proved require revisit_joins_its_line
}

fn answers_are_own(before: State, after: State, tx: Tx) -> Bool {
  after.answers.all_changes(before.answers, ((thread_id, position, id), previous, answer) => {
    id == tx.user_id
      and before.role_of(id) is some(:sibling)
      and before.is_current(thread_id, tx.now)
      and before.commitment(thread_id, position)?.holder == Holder.sibling(id)
      and before.votes.get((thread_id, id)) != before.winner(thread_id)
      and previous is not some(:accepted)
      and answer is not none
  })
}

fn paid_marks_are_own(before: State, after: State, tx: Tx) -> Bool {
  after.paid.all_changes(before.paid, ((thread_id, position), _, _) => {
    Commitment { holder, burden } = before.commitment(thread_id, position) else return false
    burden is :share(_, :one_off)
      and (holder is :parents_funds or holder == :sibling(tx.user_id))
      and before.role_of(tx.user_id) is some(:sibling)
      and before.is_current(thread_id, tx.now)
      and before.standing(thread_id, position, holder) is :agreed | :paid
  })
}

fn revisits_join_lines(before: State, after: State, tx: Tx) -> Bool {
  after.threads.all_changes(before.threads, (_, previous, thread) => {
    (none, some(revisit)) = (previous, thread?.revisit) else return true
    before.is_current(revisit.of, tx.now) and before.line_of(revisit.of) == revisit.line
  })
}
