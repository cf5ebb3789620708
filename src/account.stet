// Signing in, and a person's own account. Nobody joins by themselves: see people.stet.
import calls { Edit }
import unicode
import server/backend { Password, Session, User }
import ./access
import ./roles { Role }
import ./state { database, State }

pub type UserName = state.UserName

pub data Me { name: UserName, role: Role, wants_mail: Bool }

export query me(user: User, db: State) -> Me {
  viewer = access.viewer(db, user)
  person = db.person(viewer.id)
  Me { name: person.name, role: viewer.role, wants_mail: person.wants_mail }
}

// The page shows people by name alone, so two with the same name could speak for each other.
pub fn check_name_is_free(db: State, person_id: Str, name: Str) {
  for id, person in db.people.all().to_map() {
    if id != person_id and unicode.name_key(person.name) == unicode.name_key(name) {
      fail calls.invalid("Someone in the family already goes by that name.", field: "name")
    }
  }
}

export mutation rename(user: User, edit db: State, name: Edit<UserName>) -> UserName {
  viewer = access.viewer(db, user)
  var person = db.person(viewer.id)
  person.name = name.over(person.name)
  check_name_is_free(db, viewer.id, person.name)
  db.people.put(viewer.id, person)
  person.name
}

export mutation set_wants_mail(user: User, edit db: State, wants_mail: Bool) {
  viewer = access.viewer(db, user)
  db.people.put(viewer.id, state.Person { ..db.person(viewer.id), wants_mail })
}

export mutation sign_in(edit session: Session, email: Text, password: Password) by anyone {
  safe to repeat

  backend.sign_in(edit session, email, password, database)
}

export mutation change_password(
  edit session: Session,
  user: User,
  old_password: Password,
  new_password: Password,
) {
  backend.change_password(edit session, user, old_password, new_password, database, (_, _) => {})
}
