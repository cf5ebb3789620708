// Correcting a proposal. The version that's replaced is kept, and conversation.stet shows it.
import calls { Edit }
import server/backend { Tx, User }
import ../share/duties { Duty, DutyRow }
import ../share/limits { most_duties }
import ../share/money { dollars }
import ./access
import ./commitments { Cost }
import ./proposals { NewCost, NewProposal, NewShare, Offer }
import ./quotas
import ./state { Proposal, State }

spec fn repeats(new: NewProposal, saved: Proposal) -> Bool {
  new.terms == saved.terms and new.duties == saved.duties and match (new.cost, saved.cost) {
    (some(typed), some(cost)) => money.read(typed.amount) == cost.amount
      and typed.schedule == cost.schedule
      and every share in cost.shares {
        any it in typed.shares {
          it.payer == share.payer and money.read(it.amount) == share.amount
        }
      }
    (typed, cost) => typed is none and cost is none
  }
}

// What the form for a correction starts from.
export query offer(user: User, db: State, thread_id: Int, number: Int) -> Offer {
  key = (thread_id, number)
  offer_of(access.proposal(db, access.viewer(db, user), key), db.version_of(key))
}

// Each version's rows have ids of their own, so that a form never mixes up two versions' duties.
fn offer_of(proposal: Proposal, version: Int) -> Offer {
  cost = proposal.cost.map(it => NewCost {
    amount: dollars(it.amount),
    schedule: it.schedule,
    shares: it.shares.map(share => NewShare { payer: share.payer, amount: dollars(share.amount) }),
  })

  duties = List.filled_by(proposal.duties.size, i => {
    Duty { sibling_id, text } = proposal.duties[i]
    DutyRow { id: version * most_duties + i, sibling_id, text }
  })

  Offer { terms: proposal.terms, cost, duties }
}

// An Edit can't undo a correction that they've made on another device.
export mutation save(
  user: User,
  edit db: State,
  edit tx: Tx,
  thread_id: Int,
  number: Int,
  change: Edit<Offer>,
) -> Offer {
  spec was = old db
  spec own = (thread_id, number)
  spec may_correct = was.role_of(user.id) is some(:sibling)
    and was.proposals.row(own)?.author_id == user.id
    and was.is_open(thread_id, old tx.now)
    and not was.is_backed_by_others(own, user.id)
    and was.proposals_by(thread_id, user.id) < 50
  claim may_correct or fails

  // So a vote that was on its way, for the version before, is refused.
  claim if succeeds { db.version_of(own) == was.version_of(own) + 1 }
  claim if was.proposals.row(own) is some(before)
      and change.over(offer_of(before, was.version_of(own))) returns offered {
    given = offered.proposed()
    succeeds
        == (may_correct
          and given.is_valid(was, old tx.members)
          and not repeats(given, before)
          and quotas.has_room(was, user.id, old tx.now, given.weight()))
      and if succeeds {
        db.proposals.row(own) is some(saved) and given.is_saved_as(saved)
      }
  }

  sibling = access.viewer_as(db, user, :sibling)
  key = (thread_id, number)
  earlier = access.proposal(db, sibling, key)
  access.check_may_correct(db, sibling, key, tx.now)
  version = db.version_of(key)
  typed = change.over(offer_of(earlier, version))
  corrected = proposals.checked(db, tx, sibling, thread_id, typed.proposed())
  if says_the_same(earlier, corrected) {
    fail calls.invalid("You haven't changed anything, so there's nothing to correct.")
  }

  quotas.spend(edit db, sibling.id, tx.now, corrected.weight())
  db.earlier_versions.insert((thread_id, number, version), earlier)
  db.proposals.put(key, corrected)

  // Backing a proposal is agreeing to one's part in it, so it can't carry over to another version.
  if db.votes.get((thread_id, sibling.id)) == number { db.votes.remove((thread_id, sibling.id)) }
  offer_of(corrected, version + 1)
}

fn says_the_same(a: Proposal, b: Proposal) -> Bool {
  a.terms == b.terms and a.duties == b.duties and match (a.cost, b.cost) {
    (some(first), some(second)) => is_same_cost(first, second)
    (none, none) => true
    else => false
  }
}

// The form puts shares in the order of the names, which changes when someone changes theirs.
// Both add up to the same amount, so `b` can't have a share besides those of `a`.
fn is_same_cost(a: Cost, b: Cost) -> Bool {
  a.amount == b.amount and a.schedule == b.schedule and a.shares.all(it => b.shares.has(it))
}
