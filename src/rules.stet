// The rules that every change has to follow, whichever mutation or job makes it. A change that
// breaks one saves nothing. Each `proved require` also has `stet prove` show that none can.
//
// Each `guard_` function below has a file in rules/, where its checks give the numbers that their
// rules have in NOTES.md. Rules that go beyond what's saved rest on these:
// - 5: the claims of time_outs.call.
// - 8: access.statement, secrecy.stet and the `never uses` claims in main.stet.
// - 10: the claims of access.statement and conversation.read.
// - 11: the claim of closing.close_at_deadline.
// - 16: routes.config and state.store_options, which the floods in test/ try.
// - 18: news.tell_of_change, which family_model.tests checks.
// - 19 to 21: the claims of plan.read, and state.one_is_in_force.
// - 23: the claims of conversation.read.
// - 24: the claims of proposals.back and corrections.save.
part of state

pub State is saved_state.Stored {
  keeps_members = true
  keeps_jobs = true
  staff_role = Role.moderator.rank

  fn rules(before: State, after: State, edit tx: Tx) {
    // A new table won't compile until it's listed here, and then it needs a rule. If people can
    // add rows to it at will, it needs a quota too.
    State {
      settings: _,
      people: _,
      former_names: _,
      former_invitees: _,
      threads: _,
      replies: _,
      time_outs: _,
      statements: _,
      ready: _,
      proposals: _,
      earlier_versions: _,
      votes: _,
      answers: _,
      paid: _,
      added: _,
      statement_saves: _,
      events_seen: _,  // Nothing depends on these but a count of what's new.
      reminders: _,    // These only send mail.
    } = after

    // Keep this one here. A function only passes its helpers' `proved require` lines on to its
    // callers, the mutations and jobs, if it has such a line of its own.
    only_moderator_changes_settings = tx.keeps_rule(
      "only a moderator changes the settings",
      tx.role >= Role.moderator.rank or after.settings == before.settings,
    )
    proved require only_moderator_changes_settings

    // Each is followed by the numbers of the rules that it guards.
    guard_people(before, after, edit tx)     // 12 and 17
    guard_threads(before, after, edit tx)    // 7, 11 and 12
    guard_time_outs(before, after, edit tx)  // 1 to 4, 6, 7, 9 and 10
    guard_proposals(before, after, edit tx)  // 7, 12 and 22 to 25
    guard_closings(before, after, edit tx)   // 13 to 15, and 21
    guard_plan(before, after, edit tx)       // 19 and 21
    guard_quotas(before, after, edit tx)     // 16
  }
}
