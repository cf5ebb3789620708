import test_tabs { css }
import server/scenarios { TestClient, becomes_true, wait }
import ./account { moderator }
import ./conversation
import ./main { play }
import ./people { id_of, invited }
import ./roles { Role }
import ./threads { start_thread }
import ./time_outs

with scenarios

// Starts a thread in which proposal 1 is "Split it evenly." and proposal 2 is "Split it by income."
pub fn thread_with_proposals(sibling: TestClient, day: Int = 10) -> Int {
  id = start_thread(sibling, day)
  _ = sibling.send(Server.proposals.add(id, "Split it evenly."))
  _ = sibling.send(Server.proposals.add(id, "Split it by income."))
  id
}

test "a sibling proposes, backs one proposal at a time, and changes their mind" with test_tabs {
  play(() => {
    (ann, bo, _, _) = (invited("Ann"), invited("Bo"), invited("Cy"), invited("Di"))
    id = thread_with_proposals(bo)
    bo.send(Server.proposals.back(id, 2))
    tab = ann.open_tab("/threads/{id}")
    expect tab.has_text(css("#proposals"), "At the deadline, 3 of 4 is enough.")
    tab.type("Your proposal", "Sell the car.")
    tab.click("Propose")
    expect tab.texts(css(".proposal .prose"))
      == ["Split it evenly.", "Split it by income.", "Sell the car."]
    expect tab.texts(css(".proposal-note"))
      == ["Bo made proposal 1", "Bo made proposal 2", "Ann made proposal 3"]

    tab.click("Back proposal 3")
    expect tab.texts(css(".backers")) == ["No backers", "1 of 4: Bo", "1 of 4: Ann"]
    tab.click("Back proposal 2")
    expect tab.texts(css(".backers")) == ["No backers", "2 of 4: Ann and Bo", "No backers"]
    expect tab.count(css(".backed .meter span")) == 4 and tab.count(css(".meter .filled")) == 2
    tab.click("Stop backing proposal 2")
    expect tab.texts(css(".backers")) == ["No backers", "1 of 4: Bo", "No backers"]
  })
}

test "someone who is no longer a sibling still counts, with their vote as they left it"
    with test_tabs {
  play(() => {
    (ann, bo, _) = (invited("Ann"), invited("Bo"), invited("Cy"))
    id = thread_with_proposals(ann)
    for sibling in [copy ann, copy bo] { sibling.send(Server.proposals.back(id, 1)) }
    bo_id = id_of("Bo")
    moderator()
      .send(each(Server.people.set_removed(bo_id, true), Server.people.set_role(bo_id, :moderator)))
    expect bo.send(Server.proposals.back(id, none)) fails e and e.kind is :signed_out | :forbidden
    tab = ann.open_tab("/threads/{id}")
    expect tab.texts(css(".backers")) == ["2 of 3: Ann and Bo", "No backers"]
    expect tab.has_text(css("#proposals"), "At the deadline, 2 of 3 is enough.")
    expect tab.is_visible("Still counted, but can no longer vote: Bo.")
    tab.click("All threads")
    expect tab.texts(css(".progress")) == ["2 proposals, the leading one with 2 of 3 behind it"]
  })
}

// How many back a thread's first proposal, as in "1 of 3".
pub fn support(reader: TestClient, id: Int) -> Text {
  thread = reader.send(Server.conversation.read(id))
  "{thread.proposals[0].backers.size} of {thread.sibling_count}"
}

test "an invitee who is made a moderator counts until their invitation is taken back" {
  play(() => {
    (ann, rose) = (invited("Ann"), moderator())
    id = thread_with_proposals(ann)
    for role in [Role.sibling, :moderator, :moderator] {
      rose.send(Server.people.invite("Di", "di@example.com", role))
      expect support(ann, id) == "0 of 2"
    }

    expect support(ann, thread_with_proposals(ann)) == "0 of 1"
    rose.send(Server.people.withdraw(id_of("Di")))
    expect support(ann, id) == "0 of 1"
  })
}

test "nobody proposes or votes during a pause, or after the deadline" with test_tabs {
  play(() => {
    (ann, bo) = (invited("Ann"), invited("Bo"))
    id = thread_with_proposals(ann)
    bo.send(Server.proposals.back(id, 1))
    if each(true, false) { _ = ann.send(Server.time_outs.call(id)) } else { wait(10 * 24h) }
    expect bo.send(Server.proposals.add(id, "You never visit.")) fails e and e.kind is :invalid
    expect bo.send(Server.proposals.back(id, 2)) fails e and e.kind is :invalid
    expect bo.send(Server.proposals.back(id, none)) fails e and e.kind is :invalid
    tab = bo.open_tab("/threads/{id}")
    expect tab.count(css(".proposal button")) == 0 and not tab.is_visible("Propose")
  })
}

test "the moderator has no say, and nobody backs a proposal that isn't there" with test_tabs {
  play(() => {
    (ann, rose) = (invited("Ann"), moderator())
    id = thread_with_proposals(ann)
    expect rose.send(Server.proposals.add(id, "Do as I say.")) fails e and e.kind is :forbidden
    expect rose.send(Server.proposals.back(id, 1)) fails e and e.kind is :forbidden
    expect rose.open_tab("/threads/{id}").count(css("#proposals button")) == 0
    expect ann.send(Server.proposals.back(id, 3)) fails e and e.kind is :not_found
  })
}
