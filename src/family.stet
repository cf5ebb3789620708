// The family's settings.
import calls { Edit }
import tzdata
import server/backend { Staff, User }
import ./access
import ./state { State }

pub data Settings { name: state.UserName, time_zone: Text }

fn shown(saved: state.Settings) -> Settings {
  Settings { name: saved.name, time_zone: saved.time_zone }
}

export query settings(user: User, db: State) -> Settings {
  shown(access.settings(db, access.viewer(db, user)))
}

export query time_zones(_: Staff) -> List<Text> { tzdata.names() }

export mutation change_settings(_: Staff, edit db: State, change: Edit<Settings>) -> Settings {
  changed = change.over(shown(db.settings))
  if tzdata.load(changed.time_zone) is none {
    fail calls.invalid("Choose a time zone from the list.", field: "time_zone")
  }

  db.settings = state.Settings { name: changed.name, time_zone: changed.time_zone }
  changed
}
