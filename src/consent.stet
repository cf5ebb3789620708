// What each sibling says of their own shares and duties. A decision never changes, so its thread
// and a position in it say all that they're agreeing to.
import calls
import server/backend { Tx, User }
import ./access
import ./arrangements { Link }
import ./commitments { Answer, Holder, is_payable }
import ./state { State }

// The decisions in force that are waiting for the caller's answer.
export query asked_of_me(user: User, db: State) -> List<Link> {
  viewer = access.viewer(db, user)
  ids = access.ids_in_force(db, viewer).filter(id => db.asks(id, viewer.id))
  ids.map(id => arrangements.link(db, viewer, id))
}

export mutation answer(
  user: User,
  edit db: State,
  edit tx: Tx,
  thread_id: Int,
  position: Int,
  given: Answer,
) {
  spec was = old db
  spec is_own = was.commitment(thread_id, position)?.holder == Holder.sibling(user.id)
  spec is_agreed = was.has_consent(thread_id, position, :sibling(user.id))
  claim succeeds
    == (was.role_of(user.id) is some(:sibling)
      and was.is_current(thread_id, old tx.now)
      and is_own
      and (given is :accepted or not is_agreed))
  claim if succeeds {
    db.has_consent(thread_id, position, :sibling(user.id)) == (given is :accepted)
  }

  sibling = access.viewer_as(db, user, :sibling)
  commitment = access.commitment(db, sibling, thread_id, position, tx.now)
  if not access.may_answer(sibling, commitment.holder) {
    fail calls.forbidden("Only the person who is asked can answer.")
  }

  if not db.standing(thread_id, position, commitment.holder).is_covered {
    db.answers.put((thread_id, position, sibling.id), given)
  } else if given is :declined {
    fail calls.invalid("That's agreed, so it can't be declined.")
  }
}

// This only keeps a note. No money moves.
export mutation set_paid(
  user: User,
  edit db: State,
  edit tx: Tx,
  thread_id: Int,
  position: Int,
  is_paid: Bool,
) {
  spec was = old db
  spec is_markable = was.commitment(thread_id, position) is some(it)
    and it.burden is :share(_, :one_off)
    and (it.holder is :parents_funds or it.holder == :sibling(user.id))
    and was.has_consent(thread_id, position, it.holder)
  claim succeeds
    == (was.role_of(user.id) is some(:sibling)
      and was.is_current(thread_id, old tx.now)
      and is_markable)
  claim if succeeds { db.paid.row((thread_id, position)) == is_paid }

  sibling = access.viewer_as(db, user, :sibling)
  commitment = access.commitment(db, sibling, thread_id, position, tx.now)
  if not access.may_mark(sibling, commitment.holder) {
    fail calls.forbidden("You can only mark your own share, or one from Parent's funds.")
  }

  if not is_payable(commitment.burden, db.standing(thread_id, position, commitment.holder)) {
    fail calls.invalid("Only a one-off share that's agreed can be marked paid.")
  }

  db.paid.put((thread_id, position), is_paid)
}
