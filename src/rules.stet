// The rules that every change has to follow, whichever mutation or job makes it. A change that
// breaks one saves nothing. Each `proved require` also has `stet prove` show that none can.
part of state

pub State is saved_state.Stored {
  keeps_members = true
  keeps_jobs = true
  staff_role = Role.moderator.rank

  fn rules(before: State, after: State, edit tx: Tx) {
    // A new table won't compile until it's listed here, and then it needs a rule. If people can
    // add rows to it at will, it needs a quota too.
    State {
      settings: _,
      people: _,
      former_names: _,
      former_invitees: _,
      threads: _,
      replies: _,
      time_outs: _,
      statements: _,
      ready: _,
      proposals: _,
      earlier_versions: _,
      votes: _,
      answers: _,
      paid: _,
      added: _,
      statement_saves: _,
      events_seen: _,  // Nothing depends on these but a count of what's new.
      reminders: _,    // These only send mail.
    } = after

    is_moderator = tx.role >= Role.moderator.rank
    kept_settings = tx.keeps_rule(
      "only a moderator changes the settings",
      is_moderator or after.settings == before.settings,
    )
    proved require kept_settings

    kept_people = tx.keeps_rule(
      "only a moderator adds or removes people, and gives out roles",
      is_moderator or only_renames_self(before, after, tx),
    )
    proved require kept_people

    // These three depend on the accounts, which a proof can't follow.
    tx.guard_rule(
      "an account is only given the rank of its person's role",
      tx.members.new_roles().all(it => after.people.get(it.id)?.role.rank == it.role),
    )

    tx.guard_rule(
      "a person's row agrees with their account",
      rows_match_accounts(before, after, tx),
    )
    tx.guard_rule(
      "whoever has taken part keeps their row, and only they change their name",
      authors_keep_names(before, after, tx),
    )

    kept_names = tx.keeps_rule(
      "nobody takes a name that looks like one that someone else has or had",
      new_names_are_free(before, after),
    )
    proved require kept_names

    kept_funds = tx.keeps_rule(
      "nobody takes a name that looks like Parent's funds",
      funds_keep_their_name(before, after),
    )
    proved require kept_funds

    kept_former_names = tx.keeps_rule(
      "a name that someone gives up stays theirs",
      former_names_are_kept(before, after, tx),
    )
    proved require kept_former_names

    kept_invitees = tx.keeps_rule(
      "a former invitee is remembered by the name that they had",
      former_invitees_are_fixed(before, after),
    )
    proved require kept_invitees

    kept_threads = tx.keeps_rule(
      "a thread is in its starter's name, and its words and deadline never change",
      threads_are_fixed(before, after, tx),
    )
    proved require kept_threads

    kept_lines = tx.keeps_rule(
      "a revisit is of a decision in force, and joins its line",
      revisits_join_lines(before, after, tx),
    )
    proved require kept_lines

    kept_replies = tx.keeps_rule(
      "a reply is in its author's name, goes in an open thread, and never changes",
      replies_are_fixed(before, after, tx),
    )
    proved require kept_replies

    kept_allowance = tx.keeps_rule(
      "a sibling spends one of their two time-outs for the month",
      time_outs_are_paid_for(before, after, tx),
    )
    proved require kept_allowance

    kept_length = tx.keeps_rule(
      "a time-out pauses its thread for a day",
      time_outs_last_a_day(before, after, tx),
    )
    proved require kept_length

    kept_apart =
      tx.keeps_rule("a time-out never overlaps another", time_outs_are_apart(before, after, tx))
    proved require kept_apart

    kept_silence =
      tx.keeps_rule("a time-out comes with no last word", time_outs_come_alone(before, after))
    proved require kept_silence

    kept_final_days = tx.keeps_rule(
      "a time-out leaves the last two days free",
      time_outs_leave_two_days(before, after),
    )
    proved require kept_final_days

    kept_endings = tx.keeps_rule(
      "a pause ends when its day is up, or earlier if the moderator ends it",
      time_outs_only_end(before, after, tx),
    )
    proved require kept_endings

    kept_statements = tx.keeps_rule(
      "only its author changes a statement, and only during its pause",
      statements_are_own(before, after, tx),
    )
    proved require kept_statements

    kept_ready = tx.keeps_rule(
      "a sibling says only for themselves that they're ready, and only during the pause",
      after.ready.all_changes(before.ready, (key, _, _) => is_own_in_pause(before, tx, key)),
    )
    proved require kept_ready

    kept_proposals = tx.keeps_rule(
      "a sibling makes or corrects only their own proposal, and only in an open thread",
      proposals_are_own(before, after, tx),
    )
    proved require kept_proposals

    kept_versions = tx.keeps_rule(
      "a correction keeps the version that it replaces, which never changes",
      earlier_versions_are_kept(before, after),
    )
    proved require kept_versions

    kept_backing = tx.keeps_rule(
      "nobody is left backing a proposal that has changed under them",
      corrections_have_no_backing(before, after, tx),
    )
    proved require kept_backing

    kept_named = tx.keeps_rule(
      "a share or a duty names a sibling who has accepted their invitation",
      proposals_name_siblings(before, after, tx),
    )
    proved require kept_named

    kept_votes = tx.keeps_rule(
      "a sibling casts or takes back only their own vote, and only in an open thread",
      votes_are_own(before, after, tx),
    )
    proved require kept_votes

    kept_outcomes = tx.keeps_rule(
      "a thread closes as its votes say, and a decision stands",
      closings_are_fair(before, after, tx),
    )
    proved require kept_outcomes

    kept_time = tx.keeps_rule(
      "a thread is only decided against someone once it has been open for 96 hours",
      nobody_is_rushed(before, after),
    )
    proved require kept_time

    kept_answers = tx.keeps_rule(
      "a sibling answers only for themselves, in a decision in force, and what's agreed stays so",
      answers_are_own(before, after, tx),
    )
    proved require kept_answers

    kept_marks = tx.keeps_rule(
      "a sibling marks only an agreed one-off share in force, of their own or of Parent's funds",
      paid_marks_are_own(before, after, tx),
    )
    proved require kept_marks

    kept_voters = tx.keeps_rule(
      "nobody starts or stops being a sibling between a deadline and its count",
      voters_wait_for_closings(before, after, tx),
    )
    proved require kept_voters

    kept_counts = tx.keeps_rule(
      "only a sibling starts to count in a thread, and only an invitee ever stops",
      voters_stay(before, after),
    )
    proved require kept_counts

    kept_quotas = tx.keeps_rule(
      "nobody adds more than their quota to what everyone has to load",
      counts_are_within_quotas(before, after, tx),
    )
    proved require kept_quotas

    kept_weights = tx.keeps_rule(
      "what someone writes is counted toward their own quota",
      writing_is_counted(before, after, tx),
    )
    proved require kept_weights

    kept_room = tx.keeps_rule(
      "nobody adds more than 5 MB in a day, or 50 MB in all",
      room_is_left(before, after, tx),
    )
    proved require kept_room

    kept_saves = tx.keeps_rule(
      "a sibling saves a statement up to 300 times in a day",
      statements_are_counted(before, after, tx),
    )
    proved require kept_saves
  }
}

// ## People and threads

fn only_renames_self(before: State, after: State, tx: Tx) -> Bool {
  after.people.all_changes(before.people, (id, previous, person) => {
    id == tx.user_id
      and previous?.role == person?.role
      and previous?.is_removed == person?.is_removed
      and previous?.counts_through == person?.counts_through
  })
}

fn rows_match_accounts(before: State, after: State, tx: Tx) -> Bool {
  after.people.all_changes(before.people, (id, previous, person) => {
    if previous?.role == person?.role and previous?.is_removed == person?.is_removed { return true }
    account = tx.members.get(id)
    account?.role == person?.role.rank and account?.disabled == person?.is_removed
  })
}

fn authors_keep_names(before: State, after: State, tx: Tx) -> Bool {
  after.people.all_changes(before.people, (id, previous, person) => {
    previous is none
      or previous?.name == person?.name
      or (id == tx.user_id and person is not none)
      or not has_taken_part(before, id)
  })
}

// This reads every row, but only when an invitation is taken back or corrected.
fn has_taken_part(db: State, id: Str) -> Bool {
  is_in_thread = db.threads.all().values().any(thread => {
    thread.starter_id == id or (thread.closing?.outcome is some(:settled(by, _)) and by == id)
  })

  is_in_thread
    or db.replies.all().values().any(it => it.author_id == id)
    or db.time_outs.all().values().any(it => it.caller_id == id or it.stage == :ended_early(id))
    or db.statements.all().keys().any(((_, _, author_id)) => author_id == id)
    or db.proposals.all().values().any(it => it.involves(id))
    or db.earlier_versions.all().values().any(it => it.involves(id))
    or db.votes.all().keys().any(((_, voter_id)) => voter_id == id)
}

fn Proposal.involves(self, id: Str) -> Bool {
  @author_id == id or @commitments().any(it => it.holder == :sibling(id))
}

fn new_names_are_free(before: State, after: State) -> Bool {
  after.people.all_changes(before.people, (id, previous, person) => {
    name = person?.name else return true
    previous?.name == name or after.is_name_free(id, name)
  })
}

fn funds_keep_their_name(before: State, after: State) -> Bool {
  after.people.all_new_values(
    before.people,
    person => person.name,
    name => not names.look_alike(name, funds_name),
  )
}

fn former_names_are_kept(before: State, after: State, tx: Tx) -> Bool {
  is_recorded = after.people.all_changes(before.people, (id, previous, person) => {
    (some(was), some(name)) = (previous?.name, person?.name) else return true
    id != tx.user_id or name == was or after.former_names.has((id, was))
  })

  is_recorded and after.former_names.all_changes(before.former_names, ((id, name), _, given_up) => {
    given_up is not none and before.people.get(id)?.name == name
  })
}

fn former_invitees_are_fixed(before: State, after: State) -> Bool {
  after.former_invitees.all_changes(before.former_invitees, (id, previous, name) => {
    previous is none and name == before.people.get(id)?.name and not after.people.has(id)
  })
}

fn threads_are_fixed(before: State, after: State, tx: Tx) -> Bool {
  after.threads.all_changes(before.threads, (_, previous, thread) => {
    saved = thread else return false
    if previous is some(was) { return saved == Thread { ..was, closing: saved.closing } }
    saved.starter_id == tx.user_id
      and before.role_of(tx.user_id) is not none
      and saved.started_at == tx.now
      and saved.deadline == calendar.end_of(before.settings.time_zone, saved.decide_by)
      and saved.closing is none
  })
}

fn revisits_join_lines(before: State, after: State, tx: Tx) -> Bool {
  after.threads.all_changes(before.threads, (_, previous, thread) => {
    (none, some(revisit)) = (previous, thread?.revisit) else return true
    before.is_current(revisit.of, tx.now) and before.line_of(revisit.of) == revisit.line
  })
}

fn replies_are_fixed(before: State, after: State, tx: Tx) -> Bool {
  after.replies.all_changes(before.replies, ((thread_id, _), previous, reply) => {
    previous is none
      and reply?.author_id == tx.user_id
      and reply?.at == tx.now
      and before.role_of(tx.user_id) is not none
      and before.is_open(thread_id, tx.now)
  })
}

// ## Time-outs
// The limits are written out here, so that a slip in share/limits.stet can't change them too.

fn all_new_time_outs(before: State, after: State, rule: fn(InThread, TimeOut) -> Bool) -> Bool {
  after.time_outs.all_changes(before.time_outs, (key, previous, time_out) => {
    previous is not none or (time_out is some(added) and rule(key, added))
  })
}

fn time_outs_are_paid_for(before: State, after: State, tx: Tx) -> Bool {
  all_new_time_outs(before, after, (_, time_out) => {
    before.role_of(tx.user_id) is some(:sibling)
      and time_out.caller_id == tx.user_id
      and time_out.month == before.month_at(tx.now)
      and after.time_outs_used(tx.user_id, time_out.month) <= 2
  })
}

fn time_outs_last_a_day(before: State, after: State, tx: Tx) -> Bool {
  all_new_time_outs(before, after, (_, time_out) => {
    time_out.stage is :running
      and time_out.started_at == tx.now
      and time_out.ends_at == tx.now + 24h
  })
}

// Taking the next number keeps one change from adding two.
fn time_outs_are_apart(before: State, after: State, tx: Tx) -> Bool {
  all_new_time_outs(before, after, ((thread_id, number), _) => {
    before.is_open(thread_id, tx.now) and number == before.time_outs.count_under(thread_id) + 1
  })
}

// The other rules ask whether a thread was open before the change, so they'd let all of these by.
fn time_outs_come_alone(before: State, after: State) -> Bool {
  all_new_time_outs(before, after, (_, _) => false)
    or (after.replies.all_changes(before.replies, (_, _, _) => false)
      and after.proposals.all_changes(before.proposals, (_, _, _) => false)
      and after.votes.all_changes(before.votes, (_, _, _) => false)
      and after.threads.all_changes(before.threads, (_, _, _) => false))
}

fn time_outs_leave_two_days(before: State, after: State) -> Bool {
  all_new_time_outs(before, after, ((thread_id, _), time_out) => {
    before.threads.get(thread_id) is some(thread) and thread.deadline - time_out.ends_at >= 48h
  })
}

fn time_outs_only_end(before: State, after: State, tx: Tx) -> Bool {
  after.time_outs.all_changes(before.time_outs, (_, previous, time_out) => {
    was = previous else return true
    if was.stage is not :running { return false }
    if tx.now >= was.ends_at { return time_out == TimeOut { ..was, stage: :ran_out } }
    before.role_of(tx.user_id) is some(:moderator)
      and time_out == TimeOut { ..was, ends_at: tx.now, stage: :ended_early(tx.user_id) }
  })
}

fn statements_are_own(before: State, after: State, tx: Tx) -> Bool {
  after.statements.all_changes(before.statements, (key, _, statement) => {
    is_own_in_pause(before, tx, key) and (statement is none or statement?.owner == tx.user_id)
  })
}

fn is_own_in_pause(before: State, tx: Tx, key: InPause) -> Bool {
  (thread_id, number, sibling_id) = key
  sibling_id == tx.user_id
    and before.role_of(sibling_id) is some(:sibling)
    and before.time_outs.get((thread_id, number)) is some(time_out)
    and time_out.is_running(tx.now)
}

// ## Deciding

fn proposals_are_own(before: State, after: State, tx: Tx) -> Bool {
  after.proposals.all_changes(before.proposals, ((thread_id, _), previous, proposal) => {
    (previous is none or previous?.author_id == tx.user_id)
      and proposal?.author_id == tx.user_id
      and proposal?.at == tx.now
      and before.role_of(tx.user_id) is some(:sibling)
      and before.is_open(thread_id, tx.now)
  })
}

fn is_corrected(before: State, after: State, key: InThread) -> Bool {
  before.proposals.get(key) is some(was) and after.proposals.get(key) != was
}

fn earlier_versions_are_kept(before: State, after: State) -> Bool {
  is_recorded = after.proposals.all_changes(before.proposals, (key, previous, _) => {
    previous is none
      or after.earlier_versions.get((key.0, key.1, before.version_of(key))) == previous
  })

  is_recorded
    and after.earlier_versions.all_changes(
      before.earlier_versions,
      ((thread_id, number, version), previous, _) => {
        previous is none
          and version == before.version_of((thread_id, number))
          and is_corrected(before, after, (thread_id, number))
      },
    )
}

fn corrections_have_no_backing(before: State, after: State, tx: Tx) -> Bool {
  after.proposals.all_changes(before.proposals, (key, previous, _) => {
    previous is none
      or (after.votes.get((key.0, tx.user_id)) != key.1
        and not after.is_backed_by_others(key, tx.user_id))
  })
}

fn proposals_name_siblings(before: State, after: State, tx: Tx) -> Bool {
  after.proposals.all_changes(before.proposals, (_, _, proposal) => {
    added = proposal else return true
    added.commitments().all(it => {
      :sibling(id) = it.holder else return true
      before.may_name(tx.members, id)
    })
  })
}

fn votes_are_own(before: State, after: State, tx: Tx) -> Bool {
  after.votes.all_changes(before.votes, ((thread_id, sibling_id), _, vote) => {
    if vote is some(number) and not before.proposals.has((thread_id, number)) { return false }
    sibling_id == tx.user_id
      and before.role_of(sibling_id) is some(:sibling)
      and before.is_open(thread_id, tx.now)
  })
}

fn closings_are_fair(before: State, after: State, tx: Tx) -> Bool {
  after.threads.all_changes(before.threads, (id, previous, thread) => {
    was = previous else return true
    closing = thread?.closing else return false
    if was.closing is some(earlier) { return is_settled_by_moderator(before, tx, earlier, closing) }
    if closing.sibling_ids != before.voters_in(id) { return false }
    if closing.at != min(tx.now, was.deadline) { return false }
    if closing.was_urgent != (was.deadline - was.started_at < 96h) { return false }
    ballots = after.ballots(id, closing.sibling_ids)
    is_due = tx.now >= was.deadline
    match closing.outcome {
      :decided(winner) => {
        backers = ballots.count(it => it == winner)
        backers > ballots.size / 2
          and (backers == ballots.size or (is_due and not closing.was_urgent))
      }
      :undecided if closing.was_urgent => is_due and tally.unanimous(ballots) is none
      :undecided => is_due and tally.majority(ballots) is none
      :withdrawn =>
        not is_due and was.starter_id == tx.user_id and before.is_only_by(id, tx.user_id)
      :settled(_, _) => false
    }
  })
}

fn nobody_is_rushed(before: State, after: State) -> Bool {
  after.threads.all_changes(before.threads, (id, previous, thread) => {
    (some(was), some(closing)) = (previous, thread?.closing) else return true
    :decided(winner) = closing.outcome else return true
    closing.at - was.started_at >= 96h
      or after.ballots(id, before.voters_in(id)).all(it => it == winner)
  })
}

// A closing has those who count when it's saved, which may be after the deadline.
fn voters_wait_for_closings(before: State, after: State, tx: Tx) -> Bool {
  after.people.all_changes(before.people, (id, _, _) => {
    (before.role_of(id) is some(:sibling)) == (after.role_of(id) is some(:sibling))
      or not before.awaits_closing(tx.now)
  })
}

// Only an invitation that's taken back removes a row. This reads every thread, so it skips a change
// to just a name or a choice about mail.
fn voters_stay(before: State, after: State) -> Bool {
  after.people.all_changes(before.people, (id, previous, person) => {
    saved = person else return true
    if previous is some(was)
        and saved == Person { ..was, name: saved.name, wants_mail: saved.wants_mail } {
      return true
    }

    before.threads.all().keys().all(thread_id => {
      counted = before.voters_in(thread_id).has(id)
      counts = after.voters_in(thread_id).has(id)
      counts == counted or (counts and after.role_of(id) is some(:sibling))
    })
  })
}

fn is_settled_by_moderator(before: State, tx: Tx, earlier: Closing, closing: Closing) -> Bool {
  earlier.outcome is :undecided
    and closing.outcome is :settled(moderator_id, _)
    and moderator_id == tx.user_id
    and before.role_of(tx.user_id) is some(:moderator)
    and closing == Closing { ..earlier, outcome: closing.outcome }
}

// ## The plan

fn answers_are_own(before: State, after: State, tx: Tx) -> Bool {
  after.answers.all_changes(before.answers, ((thread_id, position, id), previous, answer) => {
    id == tx.user_id
      and before.role_of(id) is some(:sibling)
      and before.is_current(thread_id, tx.now)
      and before.commitment(thread_id, position)?.holder == Holder.sibling(id)
      and before.votes.get((thread_id, id)) != before.winner(thread_id)
      and previous is not some(:accepted)
      and answer is not none
  })
}

fn paid_marks_are_own(before: State, after: State, tx: Tx) -> Bool {
  after.paid.all_changes(before.paid, ((thread_id, position), _, _) => {
    Commitment { holder, burden } = before.commitment(thread_id, position) else return false
    burden is :share(_, :one_off)
      and (holder is :parents_funds or holder == :sibling(tx.user_id))
      and before.role_of(tx.user_id) is some(:sibling)
      and before.is_current(thread_id, tx.now)
      and before.standing(thread_id, position, holder) is :agreed | :paid
  })
}

// ## Quotas
// A thread is sent whole, and nothing is ever deleted. Each quota is one person's, so that nobody
// can use up another's. Taking the next number keeps one change from adding two rows. A
// correction takes no number, so a change may touch only one proposal.

fn counts_are_within_quotas(before: State, after: State, tx: Tx) -> Bool {
  has_few_threads = after.threads.all_changes(before.threads, (id, previous, _) => {
    previous is not none
      or (id == before.threads.size() + 1 and before.threads_in_last_day(tx.user_id, tx.now) < 50)
  })

  has_few_replies = after.replies.all_changes(before.replies, ((thread_id, number), _, reply) => {
    lengths = before.reply_lengths(thread_id, tx.user_id)
    number == before.replies.count_under(thread_id) + 1
      and lengths.size < 1_000
      and reply is some(added)
      and lengths.sum() <= 250_000 - added.text.char_count()
  })

  has_few_proposals = after.proposals.all_changes(
    before.proposals,
    ((thread_id, number), previous, proposal) => {
      (previous is not none or number == before.proposals.count_under(thread_id) + 1)
        and after.proposals.all_changes(before.proposals, (key, _, _) => key == (thread_id, number))
        and proposal is some(added)
        and added.duties.size <= 10
        and before.proposals_by(thread_id, tx.user_id) < 50
    },
  )

  has_few_names = after.former_names.all_changes(before.former_names, ((id, _), previous, _) => {
    previous is not none or before.former_names.count_under(id) < 50
  })

  has_few_threads and has_few_replies and has_few_proposals and has_few_names
}

fn writing_is_counted(before: State, after: State, tx: Tx) -> Bool {
  written = after.threads.total_change(before.threads, it => it.weight())
    + after.replies.total_change(before.replies, it => it.weight())
    + after.proposals.total_change(before.proposals, it => it.weight())
    + after.earlier_versions.total_change(before.earlier_versions, it => it.weight())
  today = (Text(tx.user_id), time.date(tx.now))
  written <= i128(after.added_on(today)) - before.added_on(today)
}

fn room_is_left(before: State, after: State, tx: Tx) -> Bool {
  after.added.all_changes(before.added, (key, previous, added) => {
    bytes = added else return false
    growth = i128(bytes) - (previous else 0)
    key == (tx.user_id, time.date(tx.now))
      and bytes <= 5_000_000
      and 0 <= growth <= 50_000_000 - i128(before.added_in_all(tx.user_id))
  })
}

fn statements_are_counted(before: State, after: State, tx: Tx) -> Bool {
  today = (Text(tx.user_id), time.date(tx.now))
  saves = before.statement_saves.get(today) else 0
  is_counted = after.statements.all_changes(before.statements, (_, _, statement) => {
    statement is none or after.statement_saves.get(today) != before.statement_saves.get(today)
  })

  is_counted and after.statement_saves.all_changes(before.statement_saves, (key, _, count) => {
    key == today and saves < 300 and count == saves + 1
  })
}
