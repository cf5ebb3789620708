// A proposal's cost and duties, as the page shows them.
import ../share/money { Cents }
import ./commitments { Burden, Commitment, Holder, Schedule }
import ./state { Proposal, State }

// `is_former` is true of someone who is no longer a sibling.
pub data Party { holder: Holder, name: Text, is_former: Bool }

// One share or duty. `position` is its place in its proposal.
pub data Item { key position: Int, party: Party, burden: Burden }

pub data Arrangement { cost: (Cents, Schedule)?, items: List<Item> }

pub fn party(db: State, holder: Holder) -> Party {
  :sibling(id) = holder else return Party { holder, name: "Parent's funds", is_former: false }
  person = db.person(id)
  Party { holder, name: person.name, is_former: not person.is_sibling() }
}

pub fn proposed(db: State, proposal: Proposal) -> Arrangement {
  listed = proposal.commitments()
  items = List.filled_by(listed.size, position => {
    Item { position, party: party(db, listed[position].holder), burden: listed[position].burden }
  })

  Arrangement { cost: proposal.cost.map(it => (it.amount, it.schedule)), items }
}

// Returns none unless the siblings have decided this thread.
pub fn decided(db: State, thread_id: Int) -> Arrangement? {
  proposed(db, try db.decision(thread_id))
}
