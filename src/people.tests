import calls { Edit }
import tasks
import test_tabs { css }
import server/scenarios { anonymous, checkpoint, kill, start }
import ./account
import ./helpers { id_of, invited, mailed_code, moderator, signed_in }
import ./main { play }
import ./reset

with scenarios

test "the moderator invites a sibling, changes their role, and removes them" with test_tabs {
  play(() => {
    (tab, since) = (moderator().open_tab("/"), checkpoint())
    tab.click("Invite the siblings")
    tab.type("Their name", "Ann")
    tab.type("Their email", "ann@example.com")
    tab.click("Send the invitation")
    expect tab.texts(css(".people .badge")) == ["Moderator", "Invited", "Sibling"]
    anonymous().send(Server.reset.set_password(mailed_code("Ann", since), "a-password"))

    expect moderator().open_tab("/").count(css(".first-steps")) == 0

    ann = signed_in("Ann")
    expect ann.send(Server.account.me()).role is :sibling
    tab.click("Change Ann")
    tab.click("Make a moderator")
    tab.click("Make moderator")
    expect ann.send(Server.account.me()).role is :moderator
    expect ann.send(Server.people.list()).size == 2

    tab.click("Change Ann")
    tab.click("Remove from the family's space")
    tab.click("Remove")
    expect ann.send(Server.account.me()) fails e and e.kind is :signed_out
    tab.click("Change Ann")
    tab.click("Let back in")
    expect signed_in("Ann").send(Server.account.me()).name == "Ann"
  })
}

test "an invitation that's taken back no longer works" with test_tabs {
  play(() => {
    since = checkpoint()
    moderator().send(Server.people.invite("Ann", "ann@example.com", :sibling))
    (code, tab) = (mailed_code("Ann", since), moderator().open_tab("/family"))
    tab.click("Change Ann")
    tab.click("Take back the invitation")
    expect tab.texts(css(".people strong")) == ["Moderator"]
    expect anonymous().send(Server.reset.set_password(code, "a-password")) fails _
  })
}

test "a sibling can't invite or remove anyone, or make themselves moderator" with test_tabs {
  play(() => {
    ann = invited("Ann")
    expect ann.open_tab("/").count(css("nav a", text: "Family")) == 0
    for call in [
      Server.people.invite("Cy", "cy@example.com", :sibling),
      Server.people.set_role(id_of("Ann"), :moderator),
      Server.people.set_removed(id_of("Moderator"), true),
    ] {
      expect ann.send(call) fails e and e.kind is :forbidden
    }
  })
}

test "one moderator can hand over to another, but can't leave the family without one" {
  play(() => {
    (rose, rose_id, first) = (invited("Rose", :moderator), id_of("Rose"), moderator())
    rose.send(Server.people.set_role(id_of("Moderator"), :sibling))
    expect first.send(Server.account.me()).role is :sibling
    expect first.send(Server.people.list()) fails e and e.kind is :forbidden
    expect rose.send(Server.people.set_role(rose_id, :sibling)) fails e and e.kind is :forbidden
    expect rose.send(Server.people.set_removed(rose_id, true)) fails e and e.kind is :forbidden
  })
}

test "of two moderators who turn each other out at once, one stays" {
  play(() => {
    (rose, first) = (invited("Rose", :moderator), moderator())
    (rose_id, first_id) = (id_of("Rose"), id_of("Moderator"))
    simulate(only: [], () => {
      _ = tasks.map_index(2, i => match i {
        0 => rose.post_call(Server.people.set_role(first_id, :sibling))
        else => first.post_call(Server.people.set_removed(rose_id, true))
      })

      expect [copy rose, copy first].count(it => it.post_call(Server.people.list()).status() == 200)
        == 1
    })
  })
}

const taken = "Someone in the family goes by that name, or used to."

test "nobody can go by someone else's name" with test_tabs {
  play(() => {
    (_, bo) = (invited("Ann"), invited("Bo"))
    expect moderator().send(Server.people.invite("ann", "amy@example.com", :sibling)) fails e
      and e.message == taken
    tab = bo.open_tab("/account")
    tab.type("Your name", " ANN")
    tab.click("Save name")
    expect tab.has_text(css("body"), taken) and bo.send(Server.account.me()).name == "Bo"
  })
}

test "nobody can take a name that only looks like someone else's" {
  play(() => {
    (ann, _) = (invited("Ann"), invited("Bo"))
    not_plain = "Write it in plain letters, with one alphabet in each word."
    for (disguise, refusal) in [
      ("B\u{200b}o", not_plain),
      ("\u{202e}oB", not_plain),
      ("\u{412}\u{43e}", taken),
    ] {
      name = UserName.of(disguise) else never
      expect ann.send(renaming("Ann", name)) fails e and e.message == refusal
      expect moderator().send(Server.people.invite(name, "cy@example.com", :sibling)) fails e
        and e.message == refusal
    }

    expect ann.send(renaming("Ann", "ANN")) == "ANN"
  })
}

test "nobody can pass for Bill or Meg with a bar, a second dot or a phonetic letter" {
  play(() => {
    (ann, _, _) = (invited("Ann"), invited("Bill"), invited("Meg"))
    disguise = UserName.of(each("Bi||", "Bi\u{307}ll", "bi11", "Me\u{261}")) else never
    expect ann.send(renaming("Ann", disguise)) fails e and e.kind is :invalid
  })
}

test "a name can have a heart as a phone types it, which doesn't make it another name" {
  play(() => {
    (ann, bo) = (invited("Ann"), invited("Bo"))
    name: UserName = "Ann \u{2764}\u{fe0f}"
    expect ann.send(renaming("Ann", name)) == name
    expect bo.send(renaming("Bo", name)) fails e and e.message == taken
    expect bo.send(renaming("Bo", "B\u{200b}o")) fails e and e.kind is :invalid
  })
}

const like_funds = "That could be taken for Parent's funds, so choose another name."

test "nobody can go by the name of Parent's funds" {
  play(() => {
    bo = invited("Bo")
    name = UserName.of(each("Parent's funds", "PARENTS FUNDS", "Parent’s Funds")) else never
    expect bo.send(renaming("Bo", name)) fails e and e.message == like_funds
    expect moderator().send(Server.people.invite(name, "cy@example.com", :sibling)) fails e
      and e.message == like_funds
  })
}

test "someone who already goes by the name of Parent's funds keeps it" {
  var db = state.sample()
  db.people.put("bo", Person { name: "Parent's funds", role: :sibling })
  account.check_name(db, "bo", "Parent's funds")
  expect account.check_name(db, "bo", "PARENTS FUNDS") fails e and e.message == like_funds
}

fn renaming(was: UserName, name: UserName) -> calls.ExportCall<UserName> {
  Server.account.rename(Edit.of(was, name))
}

test "a name that Bo has given up is still only his, even after a restart or his removal" {
  play(() => {
    (ann, bo) = (invited("Ann"), invited("Bo"))
    _ = bo.send(renaming("Bo", "Bob"))
    expect bo.send(renaming("Bob", "Bo")) == "Bo"
    _ = bo.send(renaming("Bo", "Robert"))
    if each(false, true) {
      moderator().send(Server.people.set_removed(id_of("Robert"), true))
    }

    kill()
    start([])
    his_names: List<UserName> = ["Bo", "BOB", "Robert"]
    for name in his_names {
      expect ann.send(renaming("Ann", name)) fails e and e.message == taken
      expect moderator().send(Server.people.invite(name, "cy@example.com", :sibling)) fails e
        and e.message == taken
    }
  })
}

test "the longest name can be given up too" {
  play(() => {
    (ann, longest) = (invited("Ann"), UserName.of("\u{20bb7}".repeat(100)) else never)
    _ = ann.send(renaming("Ann", longest))
    expect ann.send(renaming(longest, "Ann")) == "Ann"
  })
}

test "of two siblings who take one name at once, one gets it" {
  play(() => {
    (ann, bo) = (invited("Ann"), invited("Bo"))
    simulate(only: [], () => {
      _ = tasks.map_index(2, i => match i {
        0 => ann.post_call(renaming("Ann", "Sam"))
        else => bo.post_call(renaming("Bo", "Sam"))
      })

      expect moderator().send(Server.people.list()).count(it => it.name == "Sam") == 1
    })
  })
}

test "a moderator whom the server adds later gets a name of their own" {
  var db = state.sample()
  expect placeholder_name(db, "new") == "Moderator"
  db.former_names.insert(("rose", "Moderator"), Moment.epoch())
  db.people.insert("cy", Person { name: "moderator 2", role: :sibling })
  expect placeholder_name(db, "new") == "Moderator 3"
}

test "an invitation that has expired can be sent again" with test_tabs {
  play(() => {
    moderator().send(Server.people.invite("Ann", "ann@example.com", each(Role.all)))
    scenarios.wait(8 * 24h)
    (tab, since) = (moderator().open_tab("/family"), checkpoint())
    tab.click("Change Ann")
    tab.click("Send the invitation again")
    anonymous().send(Server.reset.set_password(mailed_code("Ann", since), "a-password"))
    expect signed_in("Ann").send(Server.account.me()).name == "Ann"
  })
}

test "inviting someone again changes their role everywhere, and doesn't undo their removal" {
  play(() => {
    moderator().send(Server.people.invite("Anne", "ann@example.com", :moderator))
    scenarios.wait(20s)
    ann = invited("Ann")
    expect ann.send(Server.account.me()).role is :sibling
    expect ann.send(Server.people.list()) fails e and e.kind is :forbidden

    invitation = Server.people.invite("Bo", "bo@example.com", :sibling)
    moderator().send(invitation)
    moderator().send(Server.people.set_removed(id_of("Bo"), true))
    expect moderator().send(invitation) fails e and e.code == "taken"
  })
}

test "the moderator's mistakes are explained" {
  play(() => {
    _ = invited("Ann")
    for (call, words) in [
      (Server.people.invite("Amy", "ann@example.com", :sibling), "already has an account"),
      (Server.people.invite("Amy", "admin@example.com", :sibling), "already has an account"),
      (Server.people.invite("Amy", "amy", :sibling), "isn't a valid name or email address"),
      (Server.people.withdraw(id_of("Ann")), "can't be withdrawn"),
    ] {
      expect moderator().send(call) fails e and e.message.contains(words)
    }
  })
}
