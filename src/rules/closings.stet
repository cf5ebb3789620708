// The rules for how a thread closes, and who counts in it.
part of state

fn guard_closings(before: State, after: State, edit tx: Tx) {
  // Rules 13 and 21
  outcome_follows_votes = tx.keeps_rule(
    "a thread closes as its votes say, and a decision stands",
    closings_are_fair(before, after, tx),
  )
  proved require outcome_follows_votes

  // Rule 15
  majority_waited_96_hours = tx.keeps_rule(
    "a thread is only decided against someone once it has been open for 96 hours",
    nobody_is_rushed(before, after),
  )
  proved require majority_waited_96_hours

  // Rule 14
  voters_go_on_counting = tx.keeps_rule(
    "only a sibling starts to count in a thread, and only an invitee ever stops",
    voters_stay(before, after),
  )
  proved require voters_go_on_counting

  siblings_stay_until_count = tx.keeps_rule(
    "nobody starts or stops being a sibling between a deadline and its count",
    voters_wait_for_closings(before, after, tx),
  )
  proved require siblings_stay_until_count
}

fn closings_are_fair(before: State, after: State, tx: Tx) -> Bool {
  after.threads.all_changes(before.threads, (id, previous, thread) => {
    was = previous else return true
    closing = thread?.closing else return false
    if was.closing is some(earlier) { return is_settled_by_moderator(before, tx, earlier, closing) }
    if closing.sibling_ids != before.voters_in(id) { return false }
    if closing.at != min(tx.now, was.deadline) { return false }
    if closing.was_urgent != (was.deadline - was.started_at < 96h) { return false }
    ballots = after.ballots(id, closing.sibling_ids)
    is_due = tx.now >= was.deadline
    match closing.outcome {
      :decided(winner) => {
        backers = ballots.count(it => it == winner)
        backers > ballots.size / 2
          and (backers == ballots.size or (is_due and not closing.was_urgent))
      }
      :undecided if closing.was_urgent => is_due and tally.unanimous(ballots) is none
      :undecided => is_due and tally.majority(ballots) is none
      :withdrawn =>
        not is_due and was.starter_id == tx.user_id and before.is_only_by(id, tx.user_id)
      :settled(_, _) => false
    }
  })
}

fn is_settled_by_moderator(before: State, tx: Tx, earlier: Closing, closing: Closing) -> Bool {
  earlier.outcome is :undecided
    and closing.outcome is :settled(moderator_id, _)
    and moderator_id == tx.user_id
    and before.role_of(tx.user_id) is some(:moderator)
    and closing == Closing { ..earlier, outcome: closing.outcome }
}

fn nobody_is_rushed(before: State, after: State) -> Bool {
  after.threads.all_changes(before.threads, (id, previous, thread) => {
    (some(was), some(closing)) = (previous, thread?.closing) else return true
    :decided(winner) = closing.outcome else return true
    closing.at - was.started_at >= 96h
      or after.ballots(id, before.voters_in(id)).all(it => it == winner)
  })
}

// Only an invitation that's taken back removes a row. This reads every thread, so it skips a change
// to just a name or a choice about mail.
fn voters_stay(before: State, after: State) -> Bool {
  after.people.all_changes(before.people, (id, previous, person) => {
    saved = person else return true
    if previous is some(was)
        and saved == Person { ..was, name: saved.name, wants_mail: saved.wants_mail } {
      return true
    }

    before.threads.all().keys().all(thread_id => {
      counted = before.voters_in(thread_id).has(id)
      counts = after.voters_in(thread_id).has(id)
      counts == counted or (counts and after.role_of(id) is some(:sibling))
    })
  })
}

// A closing has those who count when it's saved, which may be after the deadline.
fn voters_wait_for_closings(before: State, after: State, tx: Tx) -> Bool {
  after.people.all_changes(before.people, (id, _, _) => {
    (before.role_of(id) is some(:sibling)) == (after.role_of(id) is some(:sibling))
      or not before.awaits_closing(tx.now)
  })
}
