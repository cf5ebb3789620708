// Who pays and who does what, by the decisions that are in force. It's worked out from them each
// time, so it can't disagree with the record.
import server/backend { Now, User }
import ./access { Viewer }
import ./arrangements { Item, Link, Party }
import ./commitments { Holder, Schedule }
import ./state { State }

pub data Entry { decision: Link, item: Item }

// The totals are in cents, and `one_off` leaves out what's been paid.
pub data Part { monthly: Int, one_off: Int, entries: List<Entry> }

pub data Pledge { party: Party, part: Part }

pub data Plan { not_covered: Part, pledges: List<Pledge>, open_revisits: List<Link> }

spec fn cents_in(entries: [Entry]) -> Int { entries.sum(it => it.item.burden.cents()) }

spec fn cents_in_force(db: State) -> Int {
  db.threads.all().keys().filter(id => db.is_in_force(id)).sum(id => db.cost_of(id))
}

spec fn Entry.is_faithful(self, db: State) -> Bool {
  db.is_last_in_line(@decision.id) and @item.is_faithful(db, @decision.id)
}

export query read(user: User, db: State, now: Now) -> Plan {
  // Nothing is listed as someone's unless it's in force, and they backed it or accepted it.
  claim if succeeds {
    every pledge in result.pledges {
      every it in pledge.part.entries {
        it.is_faithful(db) and it.is_covered() and it.item.party.holder == pledge.party.holder
      }
    }
  }

  claim if succeeds {
    every it in result.not_covered.entries { it.is_faithful(db) and not it.is_covered() }
  }

  // No cent is lost, or listed twice.
  claim if succeeds {
    cents_in(result.not_covered.entries) + result.pledges.sum(it => cents_in(it.part.entries))
      == cents_in_force(db)
  }

  viewer = access.viewer(db, user)
  entries = entries_in_force(db, viewer)
  holders = listed_holders(db, viewer, entries)
  pledges = pledges_of(db, holders, entries)
  uncovered = entries.filter(it => not it.is_covered())
  prove every it in entries { holders.has(it.item.party.holder) }
  prove cents_in(entries.filter(it => it.is_covered() and holders.has(it.item.party.holder)))
      + cents_in(uncovered)
    == cents_in(entries)
  open_revisits =
    access.open_revisit_ids(db, viewer, now).map(id => arrangements.link(db, viewer, id))
  Plan { not_covered: part(uncovered), pledges, open_revisits }
}

fn entries_in_force(db: State, viewer: Viewer) -> List<Entry> {
  claim every it in result { it.is_faithful(db) }
  claim cents_in(result) == cents_in_force(db)

  access.ids_in_force(db, viewer).flat_map(id => entries_of(db, viewer, id))
}

fn entries_of(db: State, viewer: Viewer, id: Int) -> List<Entry> {
  claim every it in result { it.decision.id == id and it.item.is_faithful(db, id) }
  claim cents_in(result) == db.cost_of(id)

  decision = arrangements.decided(db, viewer, id) else panic("only a decision is in force")
  link = arrangements.link(db, viewer, id)
  decision.arrangement.items.map(item => Entry { decision: link, item })
}

// The siblings, and any former ones whom an entry names, and then Parent's funds.
fn listed_holders(db: State, viewer: Viewer, entries: [Entry]) -> List<Holder> {
  claim result.all_distinct(it => it)
  claim every it in entries {
    if it.is_faithful(db) { result.has(it.item.party.holder) }
  }

  people = access.people(db, viewer)
  listed = people.filter(((id, person)) => {
    person.is_sibling() or entries.any(it => it.item.party.holder == :sibling(id))
  })

  siblings = listed.map(((id, _)) => Holder.sibling(id))
  prove every id, _ in db.people.contents() {
    any (found, _) in people { found == id }
  }

  prove every it in entries {
    if it.item.party.holder is :sibling(id) and db.people.row(id) is not none {
      any (found, _) in listed { found == id }
    }
  }

  prove every (id, _) in listed { siblings.has(:sibling(id)) }
  siblings + [Holder.parents_funds]
}

fn pledges_of(db: State, holders: [Holder], entries: [Entry]) -> List<Pledge> {
  proved require holders.all_distinct(it => it)
  claim every pledge in result {
    every it in pledge.part.entries {
      entries.has(it) and it.is_covered() and it.item.party.holder == pledge.party.holder
    }
  }

  claim result.sum(it => cents_in(it.part.entries))
    == cents_in(entries.filter(it => it.is_covered() and holders.has(it.item.party.holder)))

  var pledges = List<Pledge>()
  for done, holder in holders {
    invariant pledges.sum(it => cents_in(it.part.entries)) == cents_in(
      entries.filter(it => it.is_covered() and holders[..done].has(it.item.party.holder))
    )

    own = entries.filter(it => it.is_covered() and it.item.party.holder == holder)
    pledges.push(Pledge { party: arrangements.party(db, holder), part: part(own) })
  }

  pledges
}

fn Entry.is_covered(self) -> Bool { @item.standing?.is_covered == true }

fn Entry.is_paid(self) -> Bool { @item.standing is some(:paid) }

fn Entry.cents(self, schedule: Schedule) -> Int {
  if @item.burden is :share(amount, own) and own == schedule { amount } else { 0 }
}

fn part(take entries: List<Entry>) -> Part {
  monthly = entries.sum(it => it.cents(:monthly))
  one_off = entries.sum(it => if it.is_paid() { 0 } else { it.cents(:one_off) })
  Part { monthly, one_off, entries }
}
