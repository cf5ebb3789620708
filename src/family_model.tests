// Compares the server with a plain model of who's in the family, who hears when that changes, and
// who counts in each thread. The model shares no code with it. Di never accepts her invitation.
import random
import server/scenarios { TestClient, checkpoint, kill, set_peer, start, wait }
import ./account
import ./closing { Verdict }
import ./conversation
import ./helpers { named_rose, signed_in, start_thread, subjects, three_siblings, wait_past }
import ./main { play }
import ./people
import ./proposals
import ./roles { Role }

with scenarios

table Who | label: Str {
  ann     | "Ann"
  bo      | "Bo"
  cy      | "Cy"
  di      | "Di"
}

type Change = invite_di(Role) | withdraw_di | set_role(Who, Role) | set_removed(Who, Bool)

data Relative {
  is_listed: Bool = true,
  role: Role = :sibling,
  is_removed: Bool = false,
  takes_mail: Bool = true,
  mail: List<Text> = [],
}

data Model { relatives: List<Relative> }

// Returns whether the change is accepted.
fn Model.apply(edit self, change: Change) -> Bool {
  who = match change {
    :invite_di(_) | :withdraw_di => Who.di
    :set_role(it, _) | :set_removed(it, _) => it
  }

  (was, name) = (copy @relatives[Int(who)], who.label)
  edit relative = @relatives[Int(who)]
  deed: Text = match change {
    :invite_di(role) if not was.is_listed => {
      relative = Relative { role, takes_mail: false }
      "invited Di as a {role.name}"
    }
    _ if not was.is_listed => return false
    :invite_di(_) if was.is_removed => return false
    :withdraw_di => {
      relative.is_listed = false
      "took back Di's invitation"
    }
    :invite_di(role) | :set_role(_, role) => {
      if role == was.role { return true }
      relative.role = role
      "made {name} a {role.name}"
    }
    :set_removed(_, is_removed) => {
      if is_removed == was.is_removed { return true }
      relative.is_removed = is_removed
      if is_removed { "removed {name}" } else { "let {name} back in as a {was.role.name}" }
    }
  }

  for i, edit reader in @relatives {
    is_in_family = not reader.is_removed or (i == Int(who) and not was.is_removed)
    if is_in_family and reader.takes_mail { reader.mail.push("Family: Rose {deed}") }
  }

  true
}

// Makes the change on the server, and returns whether it's accepted.
fn perform(rose: TestClient, change: Change) -> Bool {
  everyone = rose.send(Server.people.list())
  ids = Who.all.map(who => everyone.first_where(it => it.name == who.label)?.id else "nobody")
  reply = rose.post_call(match change {
    :invite_di(role) => Server.people.invite("Di", "di@example.com", role)
    :withdraw_di => Server.people.withdraw(ids[Int(Who.di)])
    :set_role(who, role) => Server.people.set_role(ids[Int(who)], role)
    :set_removed(who, is_removed) => Server.people.set_removed(ids[Int(who)], is_removed)
  })

  expect reply.status() is 200 | 404 | 409
  reply.status() == 200
}

fn draw_change(edit rng: random.Rng) -> Change {
  (who, role) = (Who.all[rng.below(4)], Role.all[rng.below(2)])
  match rng.below(8) {
    0 | 1 => :invite_di(role)
    2 => :withdraw_di
    3 | 4 => :set_role(who, role)
    else => :set_removed(who, rng.below(2) == 0)
  }
}

fn first_family() -> Model {
  di = Relative { is_listed: false, takes_mail: false }
  Model { relatives: [Relative {}, Relative {}, Relative {}, di] }
}

// The relay may be down throughout, so that people have come and gone again before any mail goes.
test "everyone hears once of each change made while they're in the family" (seed: u32) {
  set_time_limit(2m)
  play(() => {
    var rng = random.new(seed), model = first_family()
    (_, bo, _) = three_siblings()
    model.relatives[Int(Who.bo)].takes_mail = rng.below(2) == 0
    bo.send(Server.account.set_wants_mail(model.relatives[Int(Who.bo)].takes_mail))
    (rose, is_relay_down) = (named_rose(), each(false, true))
    var since = checkpoint()
    if is_relay_down { set_peer("smtp", :down) }
    for _ in 0..20 {
      change = draw_change(edit rng)
      expect perform(rose, change) == model.apply(change)
    }

    if is_relay_down {
      kill()
      start([])
      wait(1m)
      since = checkpoint()
      set_peer("smtp", :ok)
    }

    wait(15m)
    for who in Who.all {
      heard = subjects(who.name, since).filter(it => not it.contains("invited to your family"))
      expect heard.sorted() == model.relatives[Int(who)].mail.sorted()
    }

    expect subjects("admin", since).is_empty()
  })
}

fn Model.is_sibling(self, who: Who) -> Bool {
  relative = @relatives[Int(who)]
  relative.is_listed and relative.role is :sibling and not relative.is_removed
}

// Everyone votes on its first proposal.
data ModelThread {
  is_urgent: Bool,
  is_agreed: Bool = false,
  counts: [Bool; 4] = [false; 4],
  backs: [Bool; 4] = [false; 4],
}

fn ModelThread.follow(edit self, family: Model) {
  if @is_agreed { return }
  for i, who in Who.all {
    @counts[i] = family.is_sibling(who) or (@counts[i] and family.relatives[i].is_listed)
  }
}

fn ModelThread.names(self, is_backer: Bool) -> List<Text> {
  Who.all.filter(it => @counts[Int(it)] and @backs[Int(it)] == is_backer).map(it => Text(it.label))
}

// Returns whether the server accepts this vote.
fn vote(client: TestClient, id: Int, is_backing: Bool) -> Bool {
  _ = client.post_call(Server.proposals.add(id, "Split it."))
  client.post_call(Server.proposals.back(id, if is_backing { 1 } else { none })).status() == 200
}

fn compare(rose: TestClient, id: Int, thread: ModelThread, family: Model) {
  shown = rose.send(Server.conversation.read(id))
  expect shown.is_closed == thread.is_agreed
  expect shown.sibling_count == thread.counts.count(it => it)
  expect (shown.proposals.first()?.backers else []) == thread.names(true)
  if thread.is_agreed { return }
  expect shown.unable_to_vote
    == Who.all
      .filter(it => thread.counts[Int(it)] and not family.is_sibling(it))
      .map(it => Text(it.label))
}

test "whoever has been a sibling while a thread was open counts in it" (seed: u32) {
  set_time_limit(2m)
  play(() => {
    var rng = random.new(seed), family = first_family(), started = List<ModelThread>()
    (ann, bo, cy) = three_siblings()
    var clients = [ann, bo, cy]
    rose = named_rose()
    for step in 0..48 {
      if step % 12 == 0 {
        is_urgent = rng.below(2) == 0
        _ = start_thread(rose, if is_urgent { 4 } else { 5 })
        started.push(ModelThread { is_urgent })
      } else if rng.below(2) == 0 {
        change = draw_change(edit rng)
        expect perform(rose, change) == family.apply(change)
        if change is :set_removed(who, false) and who is not :di {
          clients[Int(who)] = signed_in(who.label)
        }
      } else {
        (voter, at, is_backing) = (rng.below(3), rng.below(started.size), rng.below(5) > 0)
        edit thread = started[at]
        may_vote = family.is_sibling(Who.all[voter]) and not thread.is_agreed
        expect vote(clients[voter], at + 1, is_backing) == may_vote
        if may_vote {
          thread.backs[voter] = is_backing
          thread.is_agreed = thread.names(false).is_empty()
        }
      }

      for i, edit thread in started {
        thread.follow(family)
        compare(rose, i + 1, thread, family)
      }
    }

    wait_past(5)
    for i, thread in started {
      (backers, others) = (thread.names(true), thread.names(false))
      is_decided = backers.size > others.size and (others.is_empty() or not thread.is_urgent)
      expected: Verdict = if is_decided {
        :decided("Split it.", backers, others)
      } else {
        :undecided
      }

      expect rose.send(Server.conversation.read(i + 1)).ending?.verdict == expected
    }
  })
}
