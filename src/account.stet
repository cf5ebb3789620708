// Signing in, and a person's own account. Nobody joins by themselves: see people.stet.
import calls { Edit }
import server/backend { Password, Session, Tx, User }
import ./access
import ./commitments { funds_name }
import ./names
import ./roles { Role }
import ./quotas
import ./state { database, State }

pub type UserName = state.UserName

pub data Me { name: UserName, role: Role, wants_mail: Bool }

export query me(user: User, db: State) -> Me {
  viewer = access.viewer(db, user)
  person = db.person(viewer.id)
  Me { name: person.name, role: viewer.role, wants_mail: person.wants_mail }
}

// Refuses a name that a reader could take for someone else's.
pub fn check_name(db: State, person_id: Str, name: Str) {
  if not names.is_plain(name) {
    fail calls.invalid("Write it in plain letters, with one alphabet in each word.", field: "name")
  }

  // Someone who took such a name under an earlier release keeps it.
  if names.look_alike(name, funds_name) and db.people.get(person_id)?.name != name {
    fail calls.invalid(
      "That could be taken for {funds_name}, so choose another name.",
      field: "name",
    )
  }

  if not db.is_name_free(person_id, name) {
    fail calls.invalid("Someone in the family goes by that name, or used to.", field: "name")
  }
}

export mutation rename(user: User, edit db: State, edit tx: Tx, name: Edit<UserName>) -> UserName {
  viewer = access.viewer(db, user)
  was = db.person(viewer.id)
  new_name = name.over(was.name)
  check_name(db, viewer.id, new_name)
  if new_name != was.name {
    quotas.check_former_name(db, viewer.id, was.name)
    db.former_names.put((viewer.id, was.name), tx.now)
  }

  db.people.put(viewer.id, state.Person { ..was, name: new_name })
  new_name
}

export mutation set_wants_mail(user: User, edit db: State, wants_mail: Bool) {
  viewer = access.viewer(db, user)
  db.people.put(viewer.id, state.Person { ..db.person(viewer.id), wants_mail })
}

export mutation sign_in(edit session: Session, email: Text, password: Password) by anyone {
  safe to repeat

  backend.sign_in(edit session, email, password, database)
}

export mutation change_password(
  edit session: Session,
  user: User,
  old_password: Password,
  new_password: Password,
) {
  backend.change_password(edit session, user, old_password, new_password, database, (_, _) => {})
}
