// The rules for making, correcting and backing a proposal.
part of state

fn guard_proposals(before: State, after: State, edit tx: Tx) {
  // Rules 7, 12 and 22
  proposal_is_own = tx.keeps_rule(
    "a sibling makes or corrects only their own proposal, and only in an open thread",
    proposals_are_own(before, after, tx),
  )
  proved require proposal_is_own

  // Rule 23
  keeps_earlier_version = tx.keeps_rule(
    "a correction keeps the version that it replaces, which never changes",
    earlier_versions_are_kept(before, after),
  )
  proved require keeps_earlier_version

  // Rule 24
  correction_has_no_backers = tx.keeps_rule(
    "nobody is left backing a proposal that has changed under them",
    corrections_have_no_backing(before, after, tx),
  )
  proved require correction_has_no_backers

  names_only_siblings = tx.keeps_rule(
    "a share or a duty names a sibling who has accepted their invitation",
    proposals_name_siblings(before, after, tx),
  )
  proved require names_only_siblings

  // Rules 7, 12 and 25
  vote_is_own = tx.keeps_rule(
    "a sibling casts or takes back only their own vote, and only in an open thread",
    votes_are_own(before, after, tx),
  )
  proved require vote_is_own
}

fn proposals_are_own(before: State, after: State, tx: Tx) -> Bool {
  after.proposals.all_changes(before.proposals, ((thread_id, _), previous, proposal) => {
    (previous is none or previous?.author_id == tx.user_id)
      and proposal?.author_id == tx.user_id
      and proposal?.at == tx.now
      and before.role_of(tx.user_id) is some(:sibling)
      and before.is_open(thread_id, tx.now)
  })
}

fn earlier_versions_are_kept(before: State, after: State) -> Bool {
  is_recorded = after.proposals.all_changes(before.proposals, (key, previous, _) => {
    previous is none
      or after.earlier_versions.get((key.0, key.1, before.version_of(key))) == previous
  })

  is_recorded
    and after.earlier_versions.all_changes(
      before.earlier_versions,
      ((thread_id, number, version), previous, _) => {
        previous is none
          and version == before.version_of((thread_id, number))
          and is_corrected(before, after, (thread_id, number))
      },
    )
}

fn is_corrected(before: State, after: State, key: InThread) -> Bool {
  before.proposals.get(key) is some(was) and after.proposals.get(key) != was
}

fn corrections_have_no_backing(before: State, after: State, tx: Tx) -> Bool {
  after.proposals.all_changes(before.proposals, (key, previous, _) => {
    previous is none
      or (after.votes.get((key.0, tx.user_id)) != key.1
        and not after.is_backed_by_others(key, tx.user_id))
  })
}

fn proposals_name_siblings(before: State, after: State, tx: Tx) -> Bool {
  after.proposals.all_changes(before.proposals, (_, _, proposal) => {
    added = proposal else return true
    added.commitments().all(it => {
      :sibling(id) = it.holder else return true
      before.may_name(tx.members, id)
    })
  })
}

fn votes_are_own(before: State, after: State, tx: Tx) -> Bool {
  after.votes.all_changes(before.votes, ((thread_id, sibling_id), _, vote) => {
    if vote is some(number) and not before.proposals.has((thread_id, number)) { return false }
    sibling_id == tx.user_id
      and before.role_of(sibling_id) is some(:sibling)
      and before.is_open(thread_id, tx.now)
  })
}
