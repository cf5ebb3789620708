// Who pays and who does what, by the decisions that are in force. It's worked out from them each
// time, so it can't disagree with the record.
import server/backend { Now, User }
import ./access { Viewer }
import ./arrangements { Item, Link, Party }
import ./commitments { Holder, Schedule }
import ./state { State }

pub data Entry { decision: Link, item: Item }

// The totals are in cents, and `one_off` leaves out what's been paid.
pub data Part { monthly: Int, one_off: Int, entries: List<Entry> }

pub data Pledge { party: Party, part: Part }

pub data Plan { not_covered: Part, pledges: List<Pledge>, open_revisits: List<Link> }

export query read(user: User, db: State, now: Now) -> Plan {
  viewer = access.viewer(db, user)
  entries = entries_in_force(db, viewer)
  siblings = access.people(db, viewer)
    .filter(((id, person)) => {
      person.is_sibling() or entries.any(it => it.item.party.holder == :sibling(id))
    })
    .map(((id, _)) => Holder.sibling(id))
  pledges = (siblings + [Holder.parents_funds]).map(holder => Pledge {
    party: arrangements.party(db, holder),
    part: part(entries.filter(it => it.is_covered() and it.item.party.holder == holder)),
  })

  open_revisits =
    access.open_revisit_ids(db, viewer, now).map(id => arrangements.link(db, viewer, id))
  Plan { not_covered: part(entries.filter(it => not it.is_covered())), pledges, open_revisits }
}

fn entries_in_force(db: State, viewer: Viewer) -> List<Entry> {
  access.ids_in_force(db, viewer).flat_map(id => {
    decision = arrangements.decided(db, viewer, id) else panic("only a decision is in force")
    link = arrangements.link(db, viewer, id)
    decision.arrangement.items.map(item => Entry { decision: link, item })
  })
}

fn Entry.is_covered(self) -> Bool { @item.standing?.is_covered == true }

fn Entry.cents(self, schedule: Schedule) -> Int {
  if @item.burden is :share(amount, own) and own == schedule { amount } else { 0 }
}

fn part(take entries: List<Entry>) -> Part {
  Part {
    monthly: entries.sum(it => it.cents(:monthly)),
    one_off: entries.sum(it => if it.item.standing is some(:paid) {
      0
    } else {
      it.cents(:one_off)
    }),
    entries,
  }
}
