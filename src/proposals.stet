// Proposals, and which one each sibling backs.
import calls
import server/backend { Tx, User }
import ./access
import ./closing
import ./shares
import ./state { Proposal, State }

pub type Terms = state.Terms

// Returns the proposal's number in its thread.
export mutation add(user: User, edit db: State, edit tx: Tx, thread_id: Int, terms: Terms) -> Int {
  spec was = old db
  spec now = old tx.now
  spec has_room = was.proposals_by(thread_id, user.id) < 50
  claim succeeds
    == (was.role_of(user.id) is some(:sibling) and was.is_open(thread_id, now) and has_room)
  claim if succeeds { db.proposals.row((thread_id, result))?.terms == terms }

  sibling = access.viewer_as(db, user, :sibling)
  access.check_open(db, sibling, thread_id, tx.now)
  shares.check_proposal(db, thread_id, sibling.id)
  number = db.proposals.count_under(thread_id) + 1
  db.proposals.insert((thread_id, number), Proposal { author_id: sibling.id, terms, at: tx.now })
  number
}

// Backs a proposal in place of any other, or with none takes the caller's backing away. A proposal
// never changes, so its number says all that they're agreeing to.
export mutation back(user: User, edit db: State, edit tx: Tx, thread_id: Int, choice: Int?) {
  spec was = old db
  spec now = old tx.now
  spec is_on_offer = if choice is some(it) { was.proposals.row((thread_id, it)) is not none }
  claim succeeds
    == (was.role_of(user.id) is some(:sibling) and was.is_open(thread_id, now) and is_on_offer)
  claim if succeeds { db.votes.row((thread_id, user.id)) == choice }

  sibling = access.viewer_as(db, user, :sibling)
  access.check_open(db, sibling, thread_id, tx.now)
  number = choice else return db.votes.remove((thread_id, sibling.id))
  if not db.proposals.has((thread_id, number)) { fail calls.not_found("There's no such proposal.") }
  db.votes.put((thread_id, sibling.id), number)
  closing.close_if_agreed(edit db, edit tx, thread_id)
}
