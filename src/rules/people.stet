// The rules for the family's people, their roles and their names.
part of state

fn guard_people(before: State, after: State, edit tx: Tx) {
  only_moderator_changes_people = tx.keeps_rule(
    "only a moderator adds or removes people, and gives out roles",
    tx.role >= Role.moderator.rank or only_renames_self(before, after, tx),
  )
  proved require only_moderator_changes_people

  // The next three depend on the accounts, which a proof can't follow.

  // Rule 17
  tx.guard_rule(
    "an account is only given the rank of its person's role",
    tx.members.new_roles().all(it => after.people.get(it.id)?.role.rank == it.role),
  )

  // Rule 17
  tx.guard_rule("a person's row agrees with their account", rows_match_accounts(before, after, tx))

  // Rule 12
  tx.guard_rule(
    "whoever has taken part keeps their row, and only they change their name",
    authors_keep_names(before, after, tx),
  )

  // Rule 12
  new_name_is_free = tx.keeps_rule(
    "nobody takes a name that looks like one that someone else has or had",
    new_names_are_free(before, after),
  )
  proved require new_name_is_free

  no_name_is_like_funds = tx.keeps_rule(
    "nobody takes a name that looks like Parent's funds",
    funds_keep_their_name(before, after),
  )
  proved require no_name_is_like_funds

  // Rule 12
  former_name_is_kept = tx.keeps_rule(
    "a name that someone gives up stays theirs",
    former_names_are_kept(before, after, tx),
  )
  proved require former_name_is_kept

  former_invitee_is_remembered = tx.keeps_rule(
    "a former invitee is remembered by the name that they had",
    former_invitees_are_fixed(before, after),
  )
  proved require former_invitee_is_remembered
}

fn only_renames_self(before: State, after: State, tx: Tx) -> Bool {
  after.people.all_changes(before.people, (id, previous, person) => {
    id == tx.user_id
      and previous?.role == person?.role
      and previous?.is_removed == person?.is_removed
      and previous?.counts_through == person?.counts_through
  })
}

fn rows_match_accounts(before: State, after: State, tx: Tx) -> Bool {
  after.people.all_changes(before.people, (id, previous, person) => {
    if previous?.role == person?.role and previous?.is_removed == person?.is_removed { return true }
    account = tx.members.get(id)
    account?.role == person?.role.rank and account?.disabled == person?.is_removed
  })
}

fn authors_keep_names(before: State, after: State, tx: Tx) -> Bool {
  after.people.all_changes(before.people, (id, previous, person) => {
    previous is none
      or previous?.name == person?.name
      or (id == tx.user_id and person is not none)
      or not has_taken_part(before, id)
  })
}

// This reads every row, but only when an invitation is taken back or corrected.
fn has_taken_part(db: State, id: Str) -> Bool {
  is_in_thread = db.threads.all().values().any(thread => {
    thread.starter_id == id or (thread.closing?.outcome is some(:settled(by, _)) and by == id)
  })

  is_in_thread
    or db.replies.all().values().any(it => it.author_id == id)
    or db.time_outs.all().values().any(it => it.caller_id == id or it.stage == :ended_early(id))
    or db.statements.all().keys().any(((_, _, author_id)) => author_id == id)
    or db.proposals.all().values().any(it => it.involves(id))
    or db.earlier_versions.all().values().any(it => it.involves(id))
    or db.votes.all().keys().any(((_, voter_id)) => voter_id == id)
}

fn Proposal.involves(self, id: Str) -> Bool {
  @author_id == id or @commitments().any(it => it.holder == :sibling(id))
}

fn new_names_are_free(before: State, after: State) -> Bool {
  after.people.all_changes(before.people, (id, previous, person) => {
    name = person?.name else return true
    previous?.name == name or after.is_name_free(id, name)
  })
}

fn funds_keep_their_name(before: State, after: State) -> Bool {
  after.people.all_new_values(
    before.people,
    person => person.name,
    name => not names.look_alike(name, funds_name),
  )
}

fn former_names_are_kept(before: State, after: State, tx: Tx) -> Bool {
  is_recorded = after.people.all_changes(before.people, (id, previous, person) => {
    (some(was), some(name)) = (previous?.name, person?.name) else return true
    id != tx.user_id or name == was or after.former_names.has((id, was))
  })

  is_recorded and after.former_names.all_changes(before.former_names, ((id, name), _, given_up) => {
    given_up is not none and before.people.get(id)?.name == name
  })
}

fn former_invitees_are_fixed(before: State, after: State) -> Bool {
  after.former_invitees.all_changes(before.former_invitees, (id, previous, name) => {
    previous is none and name == before.people.get(id)?.name and not after.people.has(id)
  })
}
