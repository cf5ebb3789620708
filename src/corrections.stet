// Correcting a proposal. The version that's replaced is kept, and conversation.stet shows it.
import calls { Edit }
import server/backend { Tx, User }
import ../share/limits { most_duties }
import ../share/money { dollars }
import ./access
import ./commitments { Cost, Duty, DutyText }
import ./proposals { NewCost, NewShare, Terms }
import ./state { Proposal, State }

// A proposal as its form holds it. A row's `id` only tells it from the form's other rows.
pub data DutyRow { key id: Int, sibling_id: Text, text: DutyText }
pub data Offer { terms: Terms, cost: NewCost?, duties: List<DutyRow> }

fn Offer.plain_duties(self) -> List<Duty> {
  @duties.map(row => Duty { sibling_id: row.sibling_id, text: row.text })
}

// What the form for a correction starts from.
export query offer(user: User, db: State, thread_id: Int, number: Int) -> Offer {
  key = (thread_id, number)
  offer_of(access.proposal(db, access.viewer(db, user), key), db.version_of(key))
}

// Each version's rows have ids of their own, so that a form never mixes up two versions' duties.
fn offer_of(proposal: Proposal, version: Int) -> Offer {
  cost = proposal.cost.map(it => NewCost {
    amount: dollars(it.amount),
    schedule: it.schedule,
    shares: it.shares.map(share => NewShare { payer: share.payer, amount: dollars(share.amount) }),
  })

  var duties = List<DutyRow>()
  for i, duty in proposal.duties {
    duties.push(DutyRow {
      id: version * most_duties + i,
      sibling_id: duty.sibling_id,
      text: duty.text,
    })
  }

  Offer { terms: proposal.terms, cost, duties }
}

// An Edit can't undo a correction that they've made on another device.
export mutation save(
  user: User,
  edit db: State,
  edit tx: Tx,
  thread_id: Int,
  number: Int,
  change: Edit<Offer>,
) -> Offer {
  sibling = access.viewer_as(db, user, :sibling)
  key = (thread_id, number)
  earlier = access.proposal(db, sibling, key)
  if not access.may_correct(sibling, earlier) {
    fail calls.forbidden("Only its author can correct a proposal.")
  }

  version = db.version_of(key)
  typed = change.over(offer_of(earlier, version))
  corrected =
    proposals.checked(db, tx, sibling, thread_id, typed.terms, typed.cost, typed.plain_duties())
  if says_the_same(earlier, corrected) {
    fail calls.invalid("You haven't changed anything, so there's nothing to correct.")
  }

  db.earlier_versions.insert((thread_id, number, version), earlier)
  db.proposals.put(key, corrected)

  // Backing a proposal is agreeing to one's part in it, so it can't carry over to another version.
  for (vote_key, backed) in db.votes.all().under(thread_id).to_list() {
    if backed == number { db.votes.remove(vote_key) }
  }

  offer_of(corrected, version + 1)
}

fn says_the_same(a: Proposal, b: Proposal) -> Bool {
  a.terms == b.terms and a.duties == b.duties and match (a.cost, b.cost) {
    (some(first), some(second)) => is_same_cost(first, second)
    (none, none) => true
    else => false
  }
}

// The form puts shares in the order of the names, which changes when someone changes theirs.
// Both add up to the same amount, so `b` can't have a share besides those of `a`.
fn is_same_cost(a: Cost, b: Cost) -> Bool {
  a.amount == b.amount and a.schedule == b.schedule and a.shares.all(it => b.shares.has(it))
}
