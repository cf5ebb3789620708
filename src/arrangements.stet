// A proposal's cost and duties as the page shows them, and what has become of a decision.
import ../share/money { Cents }
import ./access { Viewer }
import ./commitments { Burden, Commitment, Holder, Schedule, Standing, funds_name, is_payable }
import ./state { Proposal, State }

// `is_former` is true of someone who is no longer a sibling.
pub data Party { holder: Holder, name: Text, is_former: Bool }

// One share or duty. `position` is its place in its proposal, and it only has a `standing` as part
// of a decision.
pub data Item {
  key position: Int,
  party: Party,
  burden: Burden,
  standing: Standing? = none,
  may_answer: Bool = false,
  may_mark: Bool = false,
}

// Whether this is part of that thread's decision, and is shown as covered just if it's agreed.
pub spec fn Item.is_faithful(self, db: State, thread_id: Int) -> Bool {
  db.commitment(thread_id, @position) == Commitment { holder: @party.holder, burden: @burden }
    and @standing?.is_covered == db.has_consent(thread_id, @position, @party.holder)
    and if @party.holder is :sibling(id) { db.people.row(id) is not none }
}

pub data Arrangement { cost: (Cents, Schedule)?, items: List<Item> }

// Whether this has just that proposal's cost, and each of its shares and duties in order.
pub spec fn Arrangement.shows(self, proposal: Proposal) -> Bool {
  listed = proposal.commitments()
  @cost == proposal.cost.map(it => (it.amount, it.schedule))
    and @items.size == listed.size
    and every i, it in @items {
      it.party.holder == listed[i].holder and it.burden == listed[i].burden
    }
}

pub fn party(db: State, holder: Holder) -> Party {
  claim result.holder == holder
  claim if holder is :sibling(id) { db.people.row(id) is not none }

  :sibling(id) = holder else return Party { holder, name: funds_name, is_former: false }
  person = db.person(id)
  Party { holder, name: person.name, is_former: not person.is_sibling() }
}

pub fn proposed(db: State, proposal: Proposal) -> Arrangement {
  spec listed = proposal.commitments()
  claim result.shows(proposal)
  claim result.items.sum(it => it.burden.cents()) == (proposal.cost?.amount else 0)
  claim every it in result.items {
    listed.get(it.position) == Commitment { holder: it.party.holder, burden: it.burden }
      and if it.party.holder is :sibling(id) { db.people.row(id) is not none }
  }

  var items = List<Item>()
  for position, it in proposal.commitments() {
    items.push(Item { position, party: party(db, it.holder), burden: it.burden })
  }

  Arrangement { cost: proposal.cost.map(it => (it.amount, it.schedule)), items }
}

pub data Link { key id: Int, title: Text }

pub fn link(db: State, viewer: Viewer, id: Int) -> Link {
  claim result.id == id

  Link { id, title: access.title(db, viewer, id) else panic("a thread is never removed") }
}

// The words of the decision that this thread would replace, if that has any share or duty. It's the
// one in force now, which may not be the one that was revisited.
pub fn at_stake(db: State, viewer: Viewer, thread_id: Int, now: Moment) -> Text? {
  if access.thread(db, viewer, thread_id).is_closed(now) { return none }
  decision = try db.decision(try db.in_force_for(thread_id))
  if decision.commitments().is_empty() { none } else { Text(decision.terms) }
}

// `replaced_by` is the decision that's in force instead of this one.
pub data Decision { thread_id: Int, arrangement: Arrangement, replaced_by: Link? }

// Returns none unless the siblings have decided this thread.
pub fn decided(db: State, viewer: Viewer, thread_id: Int) -> Decision? {
  claim if result is some(decision) {
    decision.arrangement.items.sum(it => it.burden.cents()) == db.cost_of(thread_id)
      and every item in decision.arrangement.items { item.is_faithful(db, thread_id) }
  }

  claim if result is some(decision) {
    (decision.replaced_by is none) == db.is_last_in_line(thread_id)
  }

  Arrangement { cost, items } = proposed(db, try db.decision(thread_id))
  in_force = db.in_force_for(thread_id) else panic("its line has at least this decision")
  is_in_force = in_force == thread_id
  standings = items.map(item => {
    holder = item.party.holder
    standing = db.standing(thread_id, item.position, holder)
    Item {
      ..item,
      standing,
      may_answer: is_in_force and not standing.is_covered and access.may_answer(viewer, holder),
      may_mark: is_in_force
        and is_payable(item.burden, standing)
        and access.may_mark(viewer, holder),
    }
  })

  replaced_by = if is_in_force { none } else { some(link(db, viewer, in_force)) }
  Decision { thread_id, arrangement: Arrangement { cost, items: standings }, replaced_by }
}
