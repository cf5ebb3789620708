// Proposals, and which one each sibling backs.
import calls { Seen }
import server/backend { Tx, User }
import server/members { Members }
import ../share/duties { Duty, DutyRow, plain_duties }
import ../share/limits { most_duties }
import ../share/money { amount_hint, dollars }
import ./access { Viewer }
import ./arrangements { Party }
import ./closing
import ./commitments { Cost, Holder, Schedule, Share }
import ./quotas
import ./state { database, Proposal, State }

pub type Terms = state.Terms

// Those whom a new proposal can name, in the order of their names, and then Parent's funds.
export query parties(user: User) -> List<Party> {
  (db, accounts) = (database.state(), database.members())
  siblings = access.people(db, access.viewer(db, user))
    .filter(((id, _)) => db.may_name(accounts, id))
    .map(((id, _)) => Holder.sibling(id))
  (siblings + [Holder.parents_funds]).map(holder => arrangements.party(db, holder))
}

// Amounts come as they were typed, and money.read says what they mean.
pub data NewShare { payer: Holder, amount: Text }
pub data NewCost { amount: Text, schedule: Schedule, shares: List<NewShare> }

// What a sibling proposes, at first or in a correction, before it has been checked.
pub data NewProposal { terms: Terms, cost: NewCost?, duties: List<Duty> }

// The same while a form holds it, where each duty needs an id.
pub data Offer { terms: Terms, cost: NewCost?, duties: List<DutyRow> }

pub fn Offer.proposed(self) -> NewProposal {
  NewProposal { terms: @terms, cost: @cost, duties: plain_duties(@duties) }
}

spec fn NewShare.is_valid(self, db: State, accounts: Members) -> Bool {
  money.read(@amount) is not none and if @payer is :sibling(id) { db.may_name(accounts, id) }
}

spec fn NewCost.is_valid(self, db: State, accounts: Members) -> Bool {
  money.read(@amount) is some(total)
    and @shares.sum(it => money.read(it.amount) else 0) == total
    and @shares.all_distinct(it => it.payer)
    and every it in @shares { it.is_valid(db, accounts) }
}

spec fn NewCost.reads_as(self, cost: Cost) -> Bool {
  cost.amount == money.read(@amount)
    and cost.schedule == @schedule
    and read_as(@shares, cost.shares)
}

spec fn read_as(typed: [NewShare], parts: [Share]) -> Bool {
  parts.size == typed.size and every i, it in typed {
    parts[i].payer == it.payer and parts[i].amount == money.read(it.amount)
  }
}

pub spec fn NewProposal.is_valid(self, db: State, accounts: Members) -> Bool {
  @duties.size <= 10
    and (every duty in @duties { db.may_name(accounts, duty.sibling_id) })
    and if @cost is some(typed) { typed.is_valid(db, accounts) }
}

pub spec fn NewProposal.is_saved_as(self, saved: Proposal) -> Bool {
  saved.terms == @terms
    and saved.duties == @duties
    and if @cost is some(typed) {
      saved.cost is some(it) and typed.reads_as(it)
    } else {
      saved.cost is none
    }
}

pub spec fn NewProposal.weight(self) -> Int {
  200 + @terms.size + 100 * (@cost?.shares.size else 0) + 500 * @duties.size
}

// Returns the proposal's number in its thread. The parts come separately, since a tab that's still
// open from an earlier release sends them that way.
export mutation add(
  user: User,
  edit db: State,
  edit tx: Tx,
  thread_id: Int,
  terms: Terms,
  cost: NewCost? = none,
  duties: List<Duty> = [],
) -> Int {
  spec was = old db
  spec now = old tx.now
  spec given = NewProposal { terms, cost, duties }
  spec has_room =
    was.proposals_by(thread_id, user.id) < 50 and quotas.has_room(was, user.id, now, given.weight())
  spec is_valid = given.is_valid(was, old tx.members)
  claim succeeds
    == (was.role_of(user.id) is some(:sibling)
      and was.is_open(thread_id, now)
      and has_room
      and is_valid)
  claim if succeeds {
    db.proposals.row((thread_id, result)) is some(saved) and given.is_saved_as(saved)
  }

  sibling = access.viewer_as(db, user, :sibling)
  proposal = checked(db, tx, sibling, thread_id, NewProposal { terms, cost, duties })
  quotas.spend(edit db, sibling.id, tx.now, proposal.weight())
  number = db.proposals.count_under(thread_id) + 1
  db.proposals.insert((thread_id, number), proposal)
  number
}

// Gives the row to save, for a new proposal or a correction, or else refuses it.
pub fn checked(
  db: State,
  tx: Tx,
  author: Viewer,
  thread_id: Int,
  take new: NewProposal,
) -> Proposal {
  NewProposal { terms, cost: typed, duties } = take new
  access.check_open(db, author, thread_id, tx.now)
  quotas.check_proposal(db, thread_id, author.id)
  cost = if typed is some(it) { some(checked_cost(db, tx.members, it)) } else { none }
  check_duties(db, tx.members, duties)
  Proposal { author_id: author.id, terms, at: tx.now, cost, duties }
}

const only_siblings = "Choose a sibling who has accepted their invitation."

fn checked_cost(db: State, accounts: Members, typed: NewCost) -> Cost {
  claim succeeds == typed.is_valid(db, accounts)
  claim if succeeds { typed.reads_as(result) }
  claim if succeeds {
    every it in result.shares {
      if it.payer is :sibling(id) { db.may_name(accounts, id) }
    }
  }

  amount = money.read(typed.amount) else fail calls.invalid(amount_hint, field: "cost.amount")
  var parts = List<Share>()
  for i, share in typed.shares {
    invariant read_as(typed.shares[..i], parts) and typed.shares[..i].all_distinct(it => it.payer)
    invariant every it in typed.shares[..i] { it.is_valid(db, accounts) }
    invariant parts.sum(it => it.amount)
      == typed.shares[..i].sum(it => money.read(it.amount) else 0)

    field: Text = "cost.shares[{i}].amount"
    if share.payer is :sibling(id) and not db.may_name(accounts, id) {
      fail calls.invalid(only_siblings, field: field)
    }

    if parts.any(it => it.payer == share.payer) {
      fail calls.invalid("Each payer can have only one share.", field: field)
    }

    cents = money.read(share.amount) else fail calls.invalid(amount_hint, field: field)
    parts.push(Share { payer: share.payer, amount: cents })
  }

  total = parts.sum(it => it.amount)
  if total < amount {
    fail calls.invalid("The shares are {dollars(amount - total)} short.")
  }

  if total > amount {
    fail calls.invalid("The shares are {dollars(total - amount)} over.")
  }

  Cost { amount, schedule: typed.schedule, shares: parts }
}

fn check_duties(db: State, accounts: Members, duties: [Duty]) {
  if duties.size > most_duties {
    fail calls.invalid("A proposal can have up to {most_duties} duties.")
  }

  if duties.find_where(it => not db.may_name(accounts, it.sibling_id)) is some(i) {
    fail calls.invalid(only_siblings, field: "duties[{i}].sibling_id")
  }
}

// Backs a proposal in place of any other, or with none takes the caller's backing away. A version
// never changes, so the proposal's number and its version say all that they're agreeing to.
export mutation back(
  user: User,
  edit db: State,
  edit tx: Tx,
  thread_id: Int,
  choice: Int?,
  // allow(unchecked-edit): a page from before corrections sends none, and is refused after one.
  version: Seen<Int> = Seen.of(1),
) {
  spec was = old db
  spec now = old tx.now
  spec is_on_offer = if choice is some(it) {
    was.proposals.row((thread_id, it)) is not none
      and version.value == was.version_of((thread_id, it))
  }

  claim succeeds
    == (was.role_of(user.id) is some(:sibling) and was.is_open(thread_id, now) and is_on_offer)
  claim if succeeds { db.votes.row((thread_id, user.id)) == choice }

  sibling = access.viewer_as(db, user, :sibling)
  access.check_open(db, sibling, thread_id, tx.now)
  number = choice else return db.votes.remove((thread_id, sibling.id))
  _ = access.proposal(db, sibling, (thread_id, number))
  version.check_unchanged(
    db.version_of((thread_id, number)),
    message: "That proposal has just been corrected. Read it again before you back it.",
  )
  db.votes.put((thread_id, sibling.id), number)
  closing.close_if_agreed(edit db, edit tx, thread_id)
}
