// Compares the server with a plain model of who's in the family, and of who hears when that
// changes. The model shares no code with it. Di is only ever invited, and never accepts.
import random
import server/scenarios { TestClient, checkpoint, kill, set_peer, start, wait }
import ./account
import ./main { play }
import ./news { named_rose, subjects }
import ./people { invited }
import ./roles { Role }

with scenarios

table Who | label: Str {
  ann     | "Ann"
  bo      | "Bo"
  cy      | "Cy"
  di      | "Di"
}

type Change = invite_di(Role) | withdraw_di | set_role(Who, Role) | set_removed(Who, Bool)

data Relative {
  is_listed: Bool = true,
  role: Role = :sibling,
  is_removed: Bool = false,
  takes_mail: Bool = true,
  mail: List<Text> = [],
}

data Model { relatives: List<Relative> }

// Returns whether the change is accepted.
fn Model.apply(edit self, change: Change) -> Bool {
  who = match change {
    :invite_di(_) | :withdraw_di => Who.di
    :set_role(it, _) | :set_removed(it, _) => it
  }

  (was, name) = (copy @relatives[Int(who)], who.label)
  edit relative = @relatives[Int(who)]
  deed: Text = match change {
    :invite_di(role) if not was.is_listed => {
      relative = Relative { role, takes_mail: false }
      "invited Di as a {role.name}"
    }
    _ if not was.is_listed => return false
    :invite_di(_) if was.is_removed => return false
    :withdraw_di => {
      relative.is_listed = false
      "took back Di's invitation"
    }
    :invite_di(role) | :set_role(_, role) => {
      if role == was.role { return true }
      relative.role = role
      "made {name} a {role.name}"
    }
    :set_removed(_, is_removed) => {
      if is_removed == was.is_removed { return true }
      relative.is_removed = is_removed
      if is_removed { "removed {name}" } else { "let {name} back in as a {was.role.name}" }
    }
  }

  for i, edit reader in @relatives {
    is_in_family = not reader.is_removed or (i == Int(who) and not was.is_removed)
    if is_in_family and reader.takes_mail { reader.mail.push("Family: Rose {deed}") }
  }

  true
}

// Makes the change on the server, and returns whether it's accepted.
fn perform(rose: TestClient, change: Change) -> Bool {
  everyone = rose.send(Server.people.list())
  ids = Who.all.map(who => everyone.first_where(it => it.name == who.label)?.id else "nobody")
  reply = rose.post_call(match change {
    :invite_di(role) => Server.people.invite("Di", "di@example.com", role)
    :withdraw_di => Server.people.withdraw(ids[Int(Who.di)])
    :set_role(who, role) => Server.people.set_role(ids[Int(who)], role)
    :set_removed(who, is_removed) => Server.people.set_removed(ids[Int(who)], is_removed)
  })

  expect reply.status() is 200 | 404 | 409
  reply.status() == 200
}

fn draw_change(edit rng: random.Rng) -> Change {
  (who, role) = (Who.all[rng.below(4)], Role.all[rng.below(2)])
  match rng.below(8) {
    0 | 1 => :invite_di(role)
    2 => :withdraw_di
    3 | 4 => :set_role(who, role)
    else => :set_removed(who, rng.below(2) == 0)
  }
}

fn first_family() -> Model {
  di = Relative { is_listed: false, takes_mail: false }
  Model { relatives: [Relative {}, Relative {}, Relative {}, di] }
}

// The relay may be down throughout, so that people have come and gone again before any mail goes.
test "everyone hears once of each change made while they're in the family" (seed: u32) {
  set_time_limit(2m)
  play(() => {
    var rng = random.new(seed), model = first_family()
    (_, bo, _) = (invited("Ann"), invited("Bo"), invited("Cy"))
    model.relatives[Int(Who.bo)].takes_mail = rng.below(2) == 0
    bo.send(Server.account.set_wants_mail(model.relatives[Int(Who.bo)].takes_mail))
    (rose, is_relay_down) = (named_rose(), each(false, true))
    var since = checkpoint()
    if is_relay_down { set_peer("smtp", :down) }
    for _ in 0..20 {
      change = draw_change(edit rng)
      expect perform(rose, change) == model.apply(change)
    }

    if is_relay_down {
      kill()
      start([])
      wait(1m)
      since = checkpoint()
      set_peer("smtp", :ok)
    }

    wait(15m)
    for who in Who.all {
      heard = subjects(who.name, since).filter(it => not it.contains("invited to your family"))
      expect heard.sorted() == model.relatives[Int(who)].mail.sorted()
    }

    expect subjects("admin", since).is_empty()
  })
}
