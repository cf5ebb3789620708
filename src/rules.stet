// The rules that every change has to follow, whichever mutation or job makes it. A change that
// breaks one saves nothing. Each `proved require` also has `stet prove` show that none can.
part of state

pub State is saved_state.Stored {
  keeps_members = true
  keeps_jobs = true
  staff_role = Role.staff.rank()

  fn rules(before: State, after: State, edit tx: saved_state.Tx) {
    // A new table won't compile until it's listed here, and then it needs a rule.
    State { names, threads } = after

    only_own_name = names.all_changes(before.names, (member_id, _, _) => member_id == tx.user_id)
    tx.guard_rule(
      "only staff can set someone else's name",
      only_own_name or tx.role >= Role.staff.rank(),
    )

    threads_are_fixed = threads.all_changes(before.threads, (_, previous, thread) => {
      previous is none and thread?.starter_id == tx.user_id
    })

    kept_threads =
      tx.keeps_rule("a thread is in its starter's name, and never changes", threads_are_fixed)
    proved require kept_threads
  }
}
