// The rules that every change has to follow, whichever mutation or job makes it. A change that
// breaks one saves nothing. Each `proved require` also has `stet prove` show that none can.
part of state

pub State is saved_state.Stored {
  keeps_members = true
  keeps_jobs = true
  staff_role = Role.moderator.rank

  fn rules(before: State, after: State, edit tx: saved_state.Tx) {
    // A new table won't compile until it's listed here, and then it needs a rule.
    State { settings, people, threads, replies } = after

    is_moderator = tx.role >= Role.moderator.rank
    tx.guard_rule(
      "only a moderator changes the settings",
      is_moderator or settings == before.settings,
    )

    only_own_name = people.all_changes(before.people, (id, previous, person) => {
      id == tx.user_id
        and previous?.role == person?.role
        and previous?.is_removed == person?.is_removed
    })

    tx.guard_rule(
      "only a moderator adds or removes people, and gives out roles",
      is_moderator or only_own_name,
    )

    threads_are_fixed = threads.all_changes(before.threads, (_, previous, thread) => {
      previous is none and thread?.starter_id == tx.user_id
    })

    kept_threads =
      tx.keeps_rule("a thread is in its starter's name, and never changes", threads_are_fixed)
    proved require kept_threads

    replies_are_fixed = replies.all_changes(before.replies, ((thread_id, _), previous, reply) => {
      previous is none and reply?.author_id == tx.user_id and before.is_open(thread_id, tx.now)
    })

    kept_replies = tx.keeps_rule(
      "a reply is in its author's name, goes in an open thread, and never changes",
      replies_are_fixed,
    )
    proved require kept_replies
  }
}
