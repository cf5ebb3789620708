// The rules for time-outs, and for what's written during their pauses. The limits are written out
// here, so that a slip in share/limits.stet can't change them too.
part of state

fn guard_time_outs(before: State, after: State, edit tx: Tx) {
  // Rule 1
  is_paid_for = tx.keeps_rule(
    "a sibling spends one of their two time-outs for the month",
    time_outs_are_paid_for(before, after, tx),
  )
  proved require is_paid_for

  // Rule 2
  lasts_a_day =
    tx.keeps_rule("a time-out pauses its thread for a day", time_outs_last_a_day(before, after, tx))
  proved require lasts_a_day

  // Rule 3
  overlaps_no_other =
    tx.keeps_rule("a time-out never overlaps another", time_outs_are_apart(before, after, tx))
  proved require overlaps_no_other

  // Rule 4
  leaves_two_days = tx.keeps_rule(
    "a time-out leaves the last two days free",
    time_outs_leave_two_days(before, after),
  )
  proved require leaves_two_days

  // Rules 2 and 6
  ends_on_time_or_by_moderator = tx.keeps_rule(
    "a pause ends when its day is up, or earlier if the moderator ends it",
    time_outs_only_end(before, after, tx),
  )
  proved require ends_on_time_or_by_moderator

  // Rule 7
  has_no_last_word =
    tx.keeps_rule("a time-out comes with no last word", time_outs_come_alone(before, after))
  proved require has_no_last_word

  // Rules 9 and 10
  statement_is_own = tx.keeps_rule(
    "only its author changes a statement, and only during its pause",
    statements_are_own(before, after, tx),
  )
  proved require statement_is_own

  readiness_is_own = tx.keeps_rule(
    "a sibling says only for themselves that they're ready, and only during the pause",
    after.ready.all_changes(before.ready, (key, _, _) => is_own_in_pause(before, tx, key)),
  )
  proved require readiness_is_own
}

fn time_outs_are_paid_for(before: State, after: State, tx: Tx) -> Bool {
  all_new_time_outs(before, after, (_, time_out) => {
    before.role_of(tx.user_id) is some(:sibling)
      and time_out.caller_id == tx.user_id
      and time_out.month == before.month_at(tx.now)
      and after.time_outs_used(tx.user_id, time_out.month) <= 2
  })
}

fn all_new_time_outs(before: State, after: State, rule: fn(InThread, TimeOut) -> Bool) -> Bool {
  after.time_outs.all_changes(before.time_outs, (key, previous, time_out) => {
    previous is not none or (time_out is some(added) and rule(key, added))
  })
}

fn time_outs_last_a_day(before: State, after: State, tx: Tx) -> Bool {
  all_new_time_outs(before, after, (_, time_out) => {
    time_out.stage is :running
      and time_out.started_at == tx.now
      and time_out.ends_at == tx.now + 24h
  })
}

// Taking the next number keeps one change from adding two.
fn time_outs_are_apart(before: State, after: State, tx: Tx) -> Bool {
  all_new_time_outs(before, after, ((thread_id, number), _) => {
    before.is_open(thread_id, tx.now) and number == before.time_outs.count_under(thread_id) + 1
  })
}

fn time_outs_leave_two_days(before: State, after: State) -> Bool {
  all_new_time_outs(before, after, ((thread_id, _), time_out) => {
    before.threads.get(thread_id) is some(thread) and thread.deadline - time_out.ends_at >= 48h
  })
}

fn time_outs_only_end(before: State, after: State, tx: Tx) -> Bool {
  after.time_outs.all_changes(before.time_outs, (_, previous, time_out) => {
    was = previous else return true
    if was.stage is not :running { return false }
    if tx.now >= was.ends_at { return time_out == TimeOut { ..was, stage: :ran_out } }
    before.role_of(tx.user_id) is some(:moderator)
      and time_out == TimeOut { ..was, ends_at: tx.now, stage: :ended_early(tx.user_id) }
  })
}

// The other rules ask whether a thread was open before the change, so they'd let all of these by.
fn time_outs_come_alone(before: State, after: State) -> Bool {
  all_new_time_outs(before, after, (_, _) => false)
    or (after.replies.all_changes(before.replies, (_, _, _) => false)
      and after.proposals.all_changes(before.proposals, (_, _, _) => false)
      and after.votes.all_changes(before.votes, (_, _, _) => false)
      and after.threads.all_changes(before.threads, (_, _, _) => false))
}

fn statements_are_own(before: State, after: State, tx: Tx) -> Bool {
  after.statements.all_changes(before.statements, (key, _, statement) => {
    is_own_in_pause(before, tx, key) and (statement is none or statement?.owner == tx.user_id)
  })
}

fn is_own_in_pause(before: State, tx: Tx, key: InPause) -> Bool {
  (thread_id, number, sibling_id) = key
  sibling_id == tx.user_id
    and before.role_of(sibling_id) is some(:sibling)
    and before.time_outs.get((thread_id, number)) is some(time_out)
    and time_out.is_running(tx.now)
}
