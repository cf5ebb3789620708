import tasks
import test_tabs { css }
import server/scenarios { TestClient, becomes_true, kill, move_clock, start, wait }
import ./conversation
import ./helpers {
  aide_thread, all_back, dialysis, id_of, invited, march, moderator, start_thread, support,
  thread_with_proposals, three_siblings, until_end_of, wait_past,
}
import ./main { play }
import ./people
import ./proposals
import ./replies
import ./threads
import ./time_outs

with scenarios

fn verdicts(reader: TestClient) -> List<Verdict> {
  reader.send(Server.closing.records()).map(record => record.ending.verdict)
}

test "a thread is decided as soon as every sibling backs the same proposal" with test_tabs {
  play(() => {
    (ann, bo) = (invited("Ann"), invited("Bo"))
    id = thread_with_proposals(ann)
    bo.send(Server.proposals.back(id, 2))
    tab = ann.open_tab("/threads/{id}")
    tab.click("Back proposal 1")
    expect verdicts(ann).is_empty()
    tab.click("Back proposal 2")
    tab.click("Agree and close")
    expect tab.texts(css(".verdict p"))
      == ["Agreed by everyone", "Split it by income.", "Backed by Ann and Bo."]
    expect ann.send(Server.threads.open()).is_empty()

    for call in [Server.proposals.back(id, 1), Server.replies.add(id, "Wait!")] {
      expect bo.send(call) fails e and e.message == "This thread has closed."
    }

    expect bo.send(Server.time_outs.call(id)) fails e and e.message == "This thread has closed."
  })
}

test "a sibling who stays silent can't stall a thread past its deadline" with test_tabs {
  play(() => {
    (ann, bo, _) = three_siblings()
    id = thread_with_proposals(ann, 5)
    all_back([copy ann, bo], id)
    tab = ann.open_tab("/threads/{id}")
    expect tab.count(css(".verdict")) == 0
    move_clock(until_end_of(5))
    expect becomes_true(15s, () => tab.is_visible("Decided at the deadline, by 2 of 3"))
    expect tab.texts(css(".verdict .prose")) == ["Split it evenly."]
  })
}

test "a tie decides nothing, and a thread closes even if the server was down at its deadline" {
  play(() => {
    (ann, bo) = (invited("Ann"), invited("Bo"))
    id = thread_with_proposals(ann, 5)
    ann.send(Server.proposals.back(id, 1))
    bo.send(Server.proposals.back(id, 2))
    kill()
    wait_past(6)
    start([])
    expect bo.send(Server.proposals.back(id, 1)) fails e and e.message == "This thread has closed."
    expect becomes_true(15s, () => verdicts(ann) == [:undecided])
  })
}

test "those who count are the siblings at the deadline, even if the closing is saved late" {
  play(() => {
    (ann, bo, _) = three_siblings()
    _ = invited("Di")
    (rose, bo_id, di_id) = (moderator(), id_of("Bo"), id_of("Di"))
    rose.send(Server.people.set_removed(di_id, true))
    id = thread_with_proposals(ann, 5)
    all_back([copy ann, bo], id)
    change = each(
      Server.people.set_removed(bo_id, true),
      Server.people.set_role(bo_id, :moderator),
      Server.people.set_removed(di_id, false),
      Server.people.invite("Ed", "ed@example.com", :sibling),
    )

    move_clock(until_end_of(5))  // The job takes up to two seconds to notice.
    expect rose.send(change) fails e and e.message.contains("Try again in a moment.")
    wait(5s)
    rose.send(change)
    expect verdicts(ann) == [:decided("Split it evenly.", ["Ann", "Bo"], ["Cy"])]
  })
}

test "a decision stands as it was made, whoever comes or goes afterward" {
  play(() => {
    (ann, bo) = (invited("Ann"), invited("Bo"))
    id = thread_with_proposals(ann)
    all_back([copy ann, bo], id)
    moderator().send(Server.people.set_removed(id_of("Bo"), true))
    (_, _) = (invited("Cy"), invited("Di"))
    expect verdicts(ann) == [:decided("Split it evenly.", ["Ann", "Bo"], [])]
    thread = ann.send(Server.conversation.read(id))
    expect thread.sibling_count == 2 and thread.proposals[0].backers == ["Ann", "Bo"]
  })
}

test "if the last vote races a time-out, the thread is decided or paused, and never both" {
  play(() => {
    (ann, bo) = (invited("Ann"), invited("Bo"))
    id = thread_with_proposals(ann)
    ann.send(Server.proposals.back(id, 1))
    simulate(only: [], () => {
      _ = tasks.map_index(2, i => match i {
        0 => bo.post_call(Server.proposals.back(id, 1))
        else => ann.post_call(Server.time_outs.call(id))
      })

      thread = ann.send(Server.conversation.read(id))
      expect thread.is_paused != thread.is_closed
      expect thread.time_outs_left == if thread.is_paused { 1 } else { 2 }
    })
  })
}

test "the record has the latest first, leaves out open threads, and can be searched"
    with test_tabs {
  play(() => {
    ann = invited("Ann")
    expect ann.send(Server.closing.records()).is_empty()
    (_, _) = (start_thread(ann, 2, "Who drives?"), start_thread(ann, 20, "Still open?"))
    ann.send(Server.proposals.back(thread_with_proposals(ann), 2))
    wait_past(2)
    tab = ann.open_tab("/decisions")
    expect tab.texts(css(".record h2")) == ["Who drives?", "Who pays?"]
    expect tab.texts(css(".record hgroup p")) == ["Costs · Mar 2, 2027", "Costs · Mar 1, 2027"]
    expect tab.texts(css(".how")) == ["Closed without a decision", "Agreed by everyone"]
    tab.type("Search", "INCOME")
    expect tab.texts(css(".record h2")) == ["Who pays?"]
    tab.type("Search", "piano")
    expect tab.is_visible("Nothing matches that search.")
  })
}

test "the moderator writes down, once, how an undecided thread was settled" with test_tabs {
  play(() => {
    (ann, rose) = (invited("Ann"), moderator())
    id = start_thread(ann, 1)
    settling = Server.closing.settle(id, "Do as I say.")
    expect rose.send(settling) fails e and e.message.contains("have until the deadline")
    wait_past(1)
    expect ann.send(settling) fails e and e.kind is :forbidden
    expect not ann.open_tab("/threads/{id}").is_visible("Write it down")

    tab = rose.open_tab("/threads/{id}")
    tab.type("How did the family settle it?", "Ann pays until June.")
    tab.click("Write it down")
    expect tab.texts(css(".verdict p"))
      == ["Settled after the deadline, as written down by Moderator", "Ann pays until June."]
    expect rose.send(settling) fails e and e.message == "This thread already has its outcome."
  })
}

test "the moderator can't overrule a decision" {
  play(() => {
    ann = invited("Ann")
    id = thread_with_proposals(ann)
    ann.send(Server.proposals.back(id, 1))
    expect moderator().send(Server.closing.settle(id, "No.")) fails e and e.kind is :invalid
  })
}

test "only its starter withdraws a thread" with test_tabs {
  play(() => {
    (ann, bo) = (invited("Ann"), invited("Bo"))
    id = thread_with_proposals(ann)
    ann.send(Server.replies.add(id, "That's the wrong date."))
    expect bo.send(Server.closing.withdraw(id)) fails e and e.kind is :forbidden
    tab = ann.open_tab("/threads/{id}")
    tab.click("Withdraw this thread")
    tab.click("Withdraw")
    expect tab.texts(css(".verdict p")) == ["Withdrawn"]
      and ann.send(Server.threads.open()).is_empty()
    expect ann.send(Server.closing.withdraw(id)) fails e and e.message == "This thread has closed."
  })
}

test "a thread that's under way can't be withdrawn to get out of its deadline" {
  play(() => {
    (ann, bo) = (invited("Ann"), invited("Bo"))
    id = thread_with_proposals(ann)
    match each(0..4) {
      0 => bo.send(Server.replies.add(id, "Yes, let's."))
      1 => _ = bo.send(Server.proposals.add(id, "Ann pays."))
      2 => bo.send(Server.proposals.back(id, 1))
      else => _ = ann.send(Server.time_outs.call(id))
    }

    expect not ann.send(Server.conversation.read(id)).may_withdraw
    expect ann.send(Server.closing.withdraw(id)) fails e and e.message.contains("under way")
  })
}

test "an invitee who counted at the deadline still does once their invitation is taken back" {
  play(() => {
    (ann, bo) = (invited("Ann"), invited("Bo"))
    moderator().send(Server.people.invite("Cy", "cy@example.com", :sibling))
    id = thread_with_proposals(ann, 5)
    all_back([copy ann, bo], id)
    wait_past(5)
    moderator().send(Server.people.withdraw(id_of("Cy")))
    _ = invited("Cy")  // Someone else may have the name now.
    expect verdicts(ann)
      == [:decided("Split it evenly.", ["Ann", "Bo"], ["Cy (invitation taken back)"])]
    expect ann.send(Server.conversation.read(id)).sibling_count == 3
  })
}

test "the moderator can't decide a vote by removing those who haven't agreed" with test_tabs {
  play(() => {
    (ann, _, _) = three_siblings()
    id = start_thread(ann, 9)
    backing = Server.proposals.back(id, ann.send(Server.proposals.add(id, "Bo pays.")))
    ann.send(backing)
    for name in ["Bo", "Cy"] {
      moderator().send(Server.people.set_removed(id_of(name), true))
    }

    ann.send(backing)
    expect verdicts(ann).is_empty()
    tab = ann.open_tab("/threads/{id}")
    expect tab.texts(css(".backers")) == ["1 of 3: Ann"]
    expect tab.is_visible("Still counted, but can no longer vote: Bo and Cy.")
    move_clock(until_end_of(9))
    expect becomes_true(15s, () => tab.is_visible("Closed without a decision"))
    expect tab.count(css(".unable-to-vote")) == 0
  })
}

test "someone who is let back in counts from then on, even if they're removed again" {
  play(() => {
    (ann, bo, _) = three_siblings()
    (rose, cy_id) = (moderator(), id_of("Cy"))
    rose.send(Server.people.set_removed(cy_id, true))
    id = thread_with_proposals(ann, 9)
    ann.send(Server.proposals.back(id, 1))
    expect support(ann, id) == "1 of 2"
    for is_removed in [false, true] {
      rose.send(Server.people.set_removed(cy_id, is_removed))
      expect support(ann, id) == "1 of 3"
    }

    bo.send(Server.proposals.back(id, 1))
    expect verdicts(ann).is_empty()
    wait_past(9)
    expect verdicts(ann) == [:decided("Split it evenly.", ["Ann", "Bo"], ["Cy"])]
  })
}

test "if the last vote races the removal of the sibling who disagrees, nothing is decided" {
  play(() => {
    (ann, bo, _) = three_siblings()
    (rose, cy_id, id) = (moderator(), id_of("Cy"), thread_with_proposals(ann))
    simulate(only: [], () => {
      statuses = tasks.map_index(3, i => match i {
        0 => ann.post_call(Server.proposals.back(id, 1)).status()
        1 => bo.post_call(Server.proposals.back(id, 1)).status()
        else => rose.post_call(Server.people.set_removed(cy_id, true)).status()
      })

      expect statuses == [200, 200, 200]
      expect support(ann, id) == "2 of 3" and verdicts(ann).is_empty()
    })
  })
}

test "a decision names its backers and the others who counted, in its thread and in the record"
    with test_tabs {
  play(() => {
    (_, bo, ann) = (invited("Cy"), invited("Bo"), invited("Ann"))
    id = thread_with_proposals(ann, 9)
    all_back([bo, copy ann], id)
    moderator().send(Server.people.set_role(id_of("Bo"), :moderator))
    wait_past(9)
    for address in ["/threads/{id}", "/decisions"] {
      expect ann.open_tab(address).texts(css(".verdict p")) == [
        "Decided at the deadline, by 2 of 3",
        "Split it evenly.",
        "Backed by Ann and Bo. Also counted: Cy.",
      ]
    }
  })
}

test "an old decision has its names in order, and counts an invitee whose name wasn't kept" {
  var db = state.sample()
  sibling_ids: List<Text> = ["gone", "rose", "ed", "bo", "di", "ann", "cy"]
  for id in ["rose", "bo", "di", "ann"] { db.votes.insert((1, id), 1) }
  db.votes.insert((1, "cy"), 2)
  db.votes.insert((1, "uncounted"), 1)
  closing = Closing { outcome: :decided(1), at: Moment.epoch(), sibling_ids }
  thread = Thread { ..(db.threads.get(1) else never), closing }
  db.threads.put(1, thread)
  names =
    ["ann", "bo", "cy", "di", "ed", "rose", "uncounted"].map(id => (Text(id), id.upper_ascii()))
  expect ending(db, names, 1, thread)?.verdict == :decided(
    "Split it.",
    ["ANN", "BO", "DI", "ROSE"],
    ["CY", "ED", "someone whose invitation was taken back"],
  )
}

test "two siblings can't rush a decision past the third" with test_tabs {
  play(() => {
    (ann, bo, _) = three_siblings()
    wait(until_end_of(1) - 2m)
    id = start_thread(ann, 1)
    backing = Server.proposals.back(id, ann.send(Server.proposals.add(id, "Cy pays.")))
    for sibling in [copy ann, bo] { sibling.send(backing) }
    wait(3m)
    expect verdicts(ann) == [:undecided]
    for address in ["/threads/{id}", "/decisions"] {
      expect ann.open_tab(address).texts(css(".verdict p")) == [
        "Closed without a decision",
        "It was urgent, so it needed everyone to back the same proposal by the deadline.",
      ]
    }

    moderator().send(Server.closing.settle(id, "We share it."))
    expect verdicts(ann) == [:settled("We share it.", "Moderator")]
  })
}

test "an urgent thread is decided as soon as everyone agrees, and promises nothing less"
    with test_tabs {
  play(() => {
    (ann, bo, cy) = three_siblings()
    wait(until_end_of(1) - 2m)
    id = thread_with_proposals(ann, 1)
    all_back([copy ann, bo], id)
    tab = ann.open_tab("/threads/{id}")
    expect tab.has_text(css("#proposals"), "urgent, so it needs everyone: 3 of 3 behind the same")
    expect not tab.screen().contains("is enough")
    wait(1m)
    cy.send(Server.proposals.back(id, 1))
    expect verdicts(ann) == [:decided("Split it evenly.", ["Ann", "Bo", "Cy"], [])]
  })
}

test "an urgent thread is decided at its deadline if by then everyone who counts agrees" {
  play(() => {
    (ann, bo) = (invited("Ann"), invited("Bo"))
    moderator().send(Server.people.invite("Di", "di@example.com", :sibling))
    id = thread_with_proposals(ann, 1)
    all_back([copy ann, bo], id)
    moderator().send(Server.people.withdraw(id_of("Di")))
    expect verdicts(ann).is_empty()
    wait_past(1)
    expect verdicts(ann) == [:decided("Split it evenly.", ["Ann", "Bo"], [])]
  })
}

test "a thread with exactly 96 hours isn't urgent, and one that starts a minute later is" {
  play(() => {
    (ann, bo, _) = three_siblings()
    midnight = march(2).start_of_day()
    move_clock(midnight - Clock.now())
    first = start_thread(ann, 5)
    expect ann.send(Server.conversation.read(first)).opening.at == midnight
    wait(1m)
    second = start_thread(ann, 5)
    for id in [first, second] {
      backing = Server.proposals.back(id, ann.send(Server.proposals.add(id, "Cy pays.")))
      for sibling in [copy ann, copy bo] { sibling.send(backing) }
    }

    wait(96h)
    expect [first, second].map(id => ann.send(Server.conversation.read(id)).ending?.verdict)
      == [some(:decided("Cy pays.", ["Ann", "Bo"], ["Cy"])), some(:undecided)]
  })
}

test "a short thread that an earlier release closed isn't said to have needed everyone" {
  db = state.sample()
  open = db.threads.get(1) else never
  short = Thread { ..open, deadline: open.started_at + 1h }
  closing = Closing { outcome: :undecided, at: short.deadline, sibling_ids: ["ann", "bo"] }
  closed = Thread { ..short, closing }
  expect short.is_urgent() and not closed.is_urgent()
  expect ending(db, [], 1, closed)?.was_urgent == false
}

test "a search of the record finds a decision by its duties and its amounts" with test_tabs {
  play(() => {
    (ann, bo, cy) = three_siblings()
    id = aide_thread(cy, [dialysis()])
    all_back([copy ann, bo, cy], id)
    tab = ann.open_tab("/decisions")
    for (search, is_found) in [("dialysis", true), ("Mondays", false), ("1,200", true)] {
      tab.type("Search", search)
      expect tab.texts(css(".record .prose")) == if is_found { ["Hire the aide."] } else { [] }
      expect tab.is_visible("Nothing matches that search.") == not is_found
    }
  })
}

test "taking back the invitation of the only one who hasn't agreed doesn't close a thread early"
    with test_tabs {
  play(() => {
    (ann, bo, cy) = three_siblings()
    id = aide_thread(cy, [dialysis()])
    moderator().send(Server.people.invite("Di", "di@example.com", :sibling))
    all_back([copy ann, bo, cy], id)
    expect support(ann, id) == "3 of 4"
    moderator().send(Server.people.withdraw(id_of("Di")))
    wait_past(8)
    expect support(ann, id) == "3 of 3" and not ann.send(Server.conversation.read(id)).is_closed
    wait_past(9)
    expect ann.open_tab("/decisions").texts(css(".how")) == ["Agreed by everyone"]
  })
}
