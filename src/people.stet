// The moderator invites people, gives out roles, and removes those who have left. Nobody can change
// their own role, so there's always a moderator. Everyone else is told of each change.
//
// Nothing here sets a password or an address, since whoever could do that could sign in as a
// sibling and read their statement. People choose their own passwords, by a link that's mailed.
import calls
import server/backend { After, Staff, Tx }
import server/members
import server/password_reset
import ./account { UserName }
import ./account_mail
import ./commitments { funds_name }
import ./names
import ./news
import ./roles { Role }
import ./quotas
import ./state { database, family_change_weight, Person, State }

// If the role went to whoever came first, a stranger could take over a new server. A new
// ADMIN_EMAIL adds another, for when no moderator can sign in.
pub fn add_first_moderator() {
  members.add_admin_from_env_with(
    "ADMIN_EMAIL",
    "ADMIN_PASSWORD",
    database,
    Role.moderator.rank,
    (draft, admin) => {
      // The library promises this, and the rules' proofs need to see it.
      if draft.tx.role != Role.moderator.rank { panic("this change is the new moderator's own") }
      name = placeholder_name(draft.state, admin.id)
      draft.state.people.insert(admin.id, Person { name, role: :moderator })
    },
  )
}

// The first of "Moderator", "Moderator 2" and so on that's free.
fn placeholder_name(db: State, id: Str) -> UserName {
  claim db.is_name_free(id, result) and not names.look_alike(result, funds_name)

  var name: UserName = "Moderator", number = 1
  while not db.is_name_free(id, name) or names.look_alike(name, funds_name) {
    number += 1
    name = UserName.of("Moderator {number}") else panic("a number has at most 19 digits")
  }

  name
}

pub data Account {
  key id: Text,
  name: UserName,
  email: Text,
  role: Role,
  is_invited: Bool,
  is_removed: Bool,
  is_me: Bool,
}

export query list(staff: Staff) -> List<Account> {
  database.members().list().items.filter_map(member => {
    person = try database.state().people.get(member.id)
    Account {
      id: member.id,
      name: person.name,
      email: member.name,
      role: person.role,
      is_invited: member.invited,
      is_removed: person.is_removed,
      is_me: member.id == staff.id,
    }
  })
}

// Adds someone, and mails them a link. Until they've used it, inviting them again sends a new one.
// Checking the mail settings needs a port, which a transaction can't use. So this returns `After`,
// and Invitation's `save` is the transaction.
export mutation invite(_: Staff, name: UserName, email: Text, role: Role) -> After<Invitation, ()> {
  account_mail.check_can_send()
  After(Invitation { name, email, role })
}

data Invitation { name: UserName, email: Text, role: Role }

Invitation is backend.Change {
  fn save(self, staff: Staff, edit db: State, edit tx: Tx) {
    check_votes_are_counted(db, tx.now)
    member = password_reset.invite(edit tx, @email, members.as_staff(staff), database)
    if member.id == tx.user_id { panic("someone who is signed in can't be invited") }
    account.check_name(db, member.id, @name)
    members.set_role(edit tx, member.id, @role.rank, members.as_staff(staff), database)
    counts_through = db.people.get(member.id)?.counts_through
    save_person(edit db, edit tx, member.id, Person { name: @name, role: @role, counts_through })
  }
}

// Takes back an invitation that hasn't been accepted, which ends its link and frees its address.
export mutation withdraw(staff: Staff, edit db: State, edit tx: Tx, id: Text) {
  check_votes_are_counted(db, tx.now)
  members.withdraw_invitation(edit tx, id, members.as_staff(staff), database)
  was = db.people.get(id) else fail calls.not_found()
  if db.counted_in_a_closing(id) { db.former_invitees.insert(id, was.name) }
  db.people.remove(id)
  news.tell_of_change(db, edit tx, id, was, none)
}

export mutation set_role(staff: Staff, edit db: State, edit tx: Tx, id: Text, role: Role) {
  check_votes_are_counted(db, tx.now)
  person = db.people.get(id) else fail calls.not_found()
  members.set_role(edit tx, id, role.rank, members.as_staff(staff), database)
  save_person(edit db, edit tx, id, Person { ..person, role })
}

// Someone who is removed is signed out and can't sign in. What they wrote stays.
export mutation set_removed(staff: Staff, edit db: State, edit tx: Tx, id: Text, is_removed: Bool) {
  check_votes_are_counted(db, tx.now)
  person = db.people.get(id) else fail calls.not_found()
  if is_removed {
    members.disable(edit tx, id, members.as_staff(staff), database)
  } else {
    members.enable(edit tx, id, members.as_staff(staff), database)
  }

  save_person(edit db, edit tx, id, Person { ..person, is_removed })
}

// Someone who stops being a sibling goes on counting in the threads that have started.
fn save_person(edit db: State, edit tx: Tx, id: Str, take person: Person) {
  quotas.spend(edit db, tx.user_id, tx.now, family_change_weight)

  if db.role_of(id) is some(:sibling) and not person.is_sibling() {
    person.counts_through = db.newest_thread_id()
  }

  was = db.people.get(id)
  db.people.put(id, person)
  news.tell_of_change(db, edit tx, id, was, person)
}

// Between a deadline and the job that counts its votes, a change to the family would alter them.
fn check_votes_are_counted(db: State, now: Moment) {
  if db.awaits_closing(now) {
    fail calls.invalid("A thread's votes are just being counted. Try again in a moment.")
  }
}
