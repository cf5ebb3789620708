// Who is in the family, and its settings.
import calls { Edit }
import time
import tzdata
import server/backend { Now, Staff, User }
import ./access
import ./roles { Role }
import ./state { State }

pub data Relative { key id: Text, name: Text, role: Role, time_outs_left: Int }
pub data Roster { month: time.Date, relatives: List<Relative> }

// Lists the siblings, and then the moderator.
export query roster(user: User, db: State, now: Now) -> Roster {
  relatives = access.people(db, access.viewer(db, user))
    .filter(((_, person)) => not person.is_removed)
    .map(((id, person)) => Relative {
      id,
      name: person.name,
      role: person.role,
      time_outs_left: db.time_outs_left(id, now),
    })

  Roster { month: db.month_at(now), relatives: relatives.sorted_by(it => it.role.rank) }
}

// `time_zone` is optional because its field can be left blank.
pub data Settings { name: state.UserName, time_zone: Text? }

fn shown(saved: state.Settings) -> Settings {
  Settings { name: saved.name, time_zone: saved.time_zone }
}

export query settings(user: User, db: State) -> Settings {
  shown(access.settings(db, access.viewer(db, user)))
}

export query time_zones(_: Staff) -> List<Text> { tzdata.names() }

export mutation change_settings(_: Staff, edit db: State, change: Edit<Settings>) -> Settings {
  changed = change.over(shown(db.settings))
  time_zone = changed.time_zone else ""
  if tzdata.load(time_zone) is none {
    fail calls.invalid("Choose a time zone from the list.", field: "time_zone")
  }

  db.settings = state.Settings { name: changed.name, time_zone }
  changed
}
