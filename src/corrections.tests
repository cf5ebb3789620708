import calls { Seen }
import random
import tasks
import test_tabs { BrowserTab, css }
import server/scenarios { TestClient, becomes_true, checkpoint, kill, move_clock, start, wait }
import ./account
import ./conversation
import ./helpers {
  aide, aide_thread, all_back, correcting, cost_of, dearer_aide, dialysis, id_of, in_words, invited,
  moderator, offering, propose, signed_in, standings, start_thread, subjects, support,
  thread_with_proposals, three_siblings, totals, until_end_of, wait_past,
}
import ./main { play }
import ./people
import ./proposals { Terms }
import ./replies
import ./time_outs

with scenarios

// The aide, with Bo's and Cy's shares the other way round.
fn swapped() -> NewCost {
  cost_of("2,400", :monthly, [("Ann", "600"), ("Bo", "1,200"), ("Cy", "600")])
}

const unchanged = "You haven't changed anything, so there's nothing to correct."

const is_backed =
  "Someone else is backing this proposal, so it can't be corrected. You can make a new one instead."

test "a proposal that's decided is in the record and the plan as last corrected" with test_tabs {
  play(() => {
    (ann, bo, cy) = three_siblings()
    id = aide_thread(cy)
    _ = cy.send(correcting(cy, id, in_words("Ask the neighbor instead")))
    all_back([copy ann, bo, cy], id, version: 2)
    tab = ann.open_tab("/decisions")
    expect tab.texts(css(".verdict .prose")) == ["Ask the neighbor instead"]
    expect tab.count(css(".cost, .item")) == 0
    tab.click("Plan")
    expect tab.count(css(".pledge")) == 4 and tab.count(css(".item")) == 0
  })
}

test "a correction takes away its author's backing of that proposal, and no other vote" {
  play(() => {
    (ann, bo, cy) = three_siblings()
    id = aide_thread(cy)
    _ = ann.send(Server.proposals.add(id, "Wait until May"))
    cys_choice = each(1, 2)
    ann.send(Server.proposals.back(id, 2))
    cy.send(Server.proposals.back(id, cys_choice))
    other = start_thread(ann)
    _ = ann.send(Server.proposals.add(other, "Sell the car."))
    all_back([bo, copy cy], other)

    _ = cy.send(correcting(cy, id, offering(swapped())))
    expect ann.send(Server.conversation.read(id)).proposals.map(it => it.backers.join(" "))
      == ["", if cys_choice == 1 { "Ann" } else { "Ann Cy" }]
    expect ann.send(Server.conversation.read(other)).proposals[0].backers == ["Bo", "Cy"]

    all_back([copy ann, cy], id, version: 2)
    wait_past(9)
    expect standings(ann, id) == [:agreed, :asked, :agreed]
  })
}

test "someone who has been removed can't be named in a correction" {
  play(() => {
    (_, _, cy) = three_siblings()
    id = aide_thread(cy)
    moderator().send(Server.people.set_removed(id_of("Bo"), true))
    expect cy.send(correcting(cy, id, offering(swapped()))) fails e
      and e.field == "cost.shares[1].amount"
    _ = cy.send(correcting(cy, id, in_words("Sell the car.")))
  })
}

test "a backer who can no longer vote still stops a correction" {
  play(() => {
    (ann, bo, cy) = three_siblings()
    (id, bo_id) = (aide_thread(cy, [dialysis()]), id_of("Bo"))
    all_back([bo, copy cy], id)
    (out, back_in) = each(
      (Server.people.set_removed(bo_id, true), Server.people.set_removed(bo_id, false)),
      (Server.people.set_role(bo_id, :moderator), Server.people.set_role(bo_id, :sibling)),
    )

    moderator().send(out)
    typed = offering(aide(), [dialysis()], "Hire the aide")
    expect cy.send(correcting(cy, id, typed)) fails e and e.message == is_backed
    expect support(ann, id) == "2 of 3"
    moderator().send(back_in)
    signed_in("Bo").send(Server.proposals.back(id, none))
    _ = cy.send(correcting(cy, id, typed))
    expect support(ann, id) == "0 of 3"
  })
}

test "an author who can't correct is told why, and a new proposal can win instead" with test_tabs {
  play(() => {
    (ann, bo, cy) = three_siblings()
    id = aide_thread(cy, [dialysis()])
    ann.send(Server.proposals.back(id, 1))
    tab = cy.open_tab("/threads/{id}")
    expect tab.count(css(".byline button")) == 0
      and tab.texts(css(".uncorrectable")) == [
        "You can't correct this while someone else is backing it, but you can make a new proposal.",
      ]
    expect bo.open_tab("/threads/{id}").count(css(".uncorrectable")) == 0

    _ = cy.send(Server.proposals.add(id, "Pay the new rate.", dearer_aide(), [dialysis("Ann")]))
    all_back([copy ann, bo, cy], id, 2)
    tab.visit("/decisions")
    expect tab.texts(css(".verdict :is(.prose, .cost, .what)")) == [
      "Pay the new rate.",
      "Cost: $2,700.00 a month",
      "Ann $900.00 a month",
      "Bo $900.00 a month",
      "Cy $900.00 a month",
      "Ann Drive to dialysis on Fridays",
    ]

    tab.click("Plan")
    expect tab.texts(css(".pledge :is(h2, .what > span)")) == [
      "Ann", "$900.00 a month", "Drive to dialysis on Fridays", "Bo", "$900.00 a month", "Cy",
      "$900.00 a month", "Parent's funds",
    ]
  })
}

test "a correction is checked as a new proposal is, and one that's refused keeps the backing" {
  play(() => {
    (ann, _, cy) = three_siblings()
    id = aide_thread(cy, [dialysis()])
    cy.send(Server.proposals.back(id, 1))
    reordered = cost_of("2400.0", :monthly, [("Cy", "$1200"), ("Bo", "600"), ("Ann", "600.00")])
    only_siblings = "Choose a sibling who has accepted their invitation."
    refusals: List<(Offer, Str)> = [
      (offering(NewCost { ..aide(), amount: "2,300" }), "The shares are $100.00 over."),
      (offering(cost_of("1", :one_off, [("Moderator", "1")])), only_siblings),
      (offering(none, [dialysis("Moderator")]), only_siblings),
      (offering(none, List.filled(11, dialysis())), "A proposal can have up to 10 duties."),
      (offering(aide(), [dialysis()]), unchanged),
      (offering(reordered, [dialysis()]), unchanged),
    ]

    was = ann.send(Server.conversation.read(id))
    for (typed, message) in refusals {
      expect cy.send(correcting(cy, id, typed)) fails e and e.message == message
    }

    expect cy.send(Server.corrections.save(id, 2, Edit.of(in_words("A"), in_words("B")))) fails e
      and e.kind is :not_found
    expect ann.send(Server.conversation.read(id)) == was
  })
}

test "changing any one part is a correction" {
  play(() => {
    (_, _, cy) = three_siblings()
    id = aide_thread(cy, [dialysis()])
    with_funds =
      cost_of("2,401", :monthly, [("Ann", "600"), ("Bo", "600"), ("Cy", "1,200"), ("funds", "1")])
    for typed in [
      offering(aide(), [dialysis()], "Hire the aide!"),
      offering(NewCost { ..aide(), schedule: :one_off }, [dialysis()]),
      offering(swapped(), [dialysis()]),
      offering(with_funds, [dialysis()]),
      offering(none, [dialysis()]),
      offering(aide(), [dialysis("Ann")]),
      offering(aide(), [Duty { ..dialysis(), text: "Drive on Mondays" }]),
      offering(aide()),
    ] {
      _ = cy.send(correcting(cy, id, typed))
      _ = cy.send(correcting(cy, id, offering(aide(), [dialysis()])))
    }
  })
}

test "each correction that's saved counts as one of its author's 50 proposals" {
  play(() => {
    (ann, _, cy) = three_siblings()
    id = aide_thread(cy)
    ann.send(Server.proposals.back(id, 1))
    expect cy.send(correcting(cy, id, in_words("Plan 0"))) fails e and e.message == is_backed
    ann.send(Server.proposals.back(id, none))
    for count in 1..=49 {
      _ = cy.send(correcting(cy, id, in_words(Terms.of("Plan {count}") else never)))
    }

    limit = "You can make up to 50 proposals in a thread, counting each correction."
    expect cy.send(correcting(cy, id, in_words("Plan 50"))) fails e and e.message == limit
    expect cy.send(Server.proposals.add(id, "Another.")) fails e and e.message == limit
    expect ann.send(Server.proposals.add(id, "Mine.")) == 2
    _ = cy.send(correcting(cy, aide_thread(cy), in_words("Elsewhere.")))
  })
}

test "each correction is noted and counts as new, and its earlier versions can be read"
    with test_tabs {
  play(() => {
    (ann, bo, _) = three_siblings()
    id = start_thread(ann, 9)
    _ = ann.send(Server.proposals.add(id, "Get a ramp"))
    _ = bo.send(Server.proposals.add(id, "Wait until May"))
    wait(30m)
    bo.open_tab("/threads/{id}").close()
    since = checkpoint()
    cost = cost_of("900", :one_off, [("Ann", "300"), ("Bo", "300"), ("Cy", "300")])
    for (delay, name) in [(30m, "Bo"), (1h, "Cy")] {
      wait(delay)
      duty = Duty { sibling_id: id_of(name), text: "Get two quotes" }
      _ = ann.send(correcting(ann, id, offering(cost, [duty], "Get a ramp")))
    }

    if each(false, true) {
      kill()
      start([])
    }

    expect subjects("bo", since).is_empty() and since.outgoing_calls("MAIL").is_empty()
    tab = bo.open_tab("/")
    expect tab.texts(css(".badge.new")) == ["2 new"]
    tab.click("Who pays?")
    expect tab.texts(css(".proposal > .prose")) == ["Get a ramp", "Wait until May"]
    expect tab.texts(css(".proposal > .items .what")).last() == "Cy Get two quotes"
    expect tab.texts(css(".corrected"))
      == ["Corrected Mon, Mar 1 at 11:00 AM. Only backing since then counts."]
    expect tab.texts(css(".proposal-note")) == [
      "Ann made proposal 1",
      "Bo made proposal 2",
      "Ann corrected proposal 1",
      "Ann corrected proposal 1",
    ]

    tab.click("2 earlier versions")
    expect tab.texts(css(".version :is(small, p, .what)")) == [
      "Written Mon, Mar 1 at 9:00 AM",
      "Get a ramp",
      "Written Mon, Mar 1 at 10:00 AM",
      "Get a ramp",
      "Cost: $900.00 one-off",
      "Ann $300.00 one-off",
      "Bo $300.00 one-off",
      "Cy $300.00 one-off",
      "Bo Get two quotes",
    ]
  })
}

test "backing is refused unless it's for the latest version" {
  play(() => {
    (ann, _, cy) = three_siblings()
    id = aide_thread(cy)
    for cost in [swapped(), aide()] { _ = cy.send(correcting(cy, id, offering(cost))) }
    for version in [1, 2, 4] {
      expect ann.send(Server.proposals.back(id, 1, Seen.of(version))) fails e
        and e.message == "That proposal has just been corrected. Read it again before you back it."
    }

    expect support(ann, id) == "0 of 3"
    ann.send(Server.proposals.back(id, 1, Seen.of(3)))
    expect support(ann, id) == "1 of 3"
  })
}

test "a press that a correction has overtaken backs nothing, and the next one does" with test_tabs {
  play(() => {
    (ann, bo, cy) = three_siblings()
    id = aide_thread(cy)
    is_asked_first = each(false, true)
    if is_asked_first { all_back([copy ann, copy cy], id) }

    tab = bo.open_tab("/threads/{id}")
    if is_asked_first { tab.click("Back proposal 1") }
    ann.send(Server.proposals.back(id, none))
    _ = cy.send(correcting(cy, id, offering(swapped())))
    expect becomes_true(10s, () => tab.count(css(".corrected")) == 1)
    tab.click(if is_asked_first { "Agree and close" } else { "Back proposal 1" })
    expect support(ann, id) == "0 of 3"
    expect tab.has_text(css("#notices"), "This proposal has changed since you opened it")
    tab.click("Back proposal 1")
    expect support(ann, id) == "1 of 3"
  })
}

fn expect_a_warning_first(tab: BrowserTab) {
  tab.click("Back proposal 1")
  wait(10s)
  expect tab.texts(css(".backers")).first() == "No backers"
  expect tab.has_text(css("#notices"), "has changed since you opened it")
  tab.click("Back proposal 1")
  wait(10s)
  expect tab.texts(css(".backers")).first() == "1 of 3: Bo"
}

test "on a slow connection, one press doesn't back a correction that followed a reply"
    with test_tabs {
  play(() => {
    (ann, bo, cy) = three_siblings()
    id = aide_thread(cy, [dialysis()])
    tab = bo.open_tab("/threads/{id}")
    tab.set_network(:late_request(2s))
    ann.send(Server.replies.add(id, "That's fair."))
    wait(1s)
    _ = cy.send(correcting(cy, id, offering(swapped(), [dialysis()])))
    wait(3s)
    expect_a_warning_first(tab)
  })
}

test "one press doesn't back a correction that came just after backing was stopped on a phone"
    with test_tabs {
  play(() => {
    (_, bo, cy) = three_siblings()
    id = aide_thread(cy, [dialysis()])
    bo.send(Server.proposals.back(id, 1))
    tab = bo.open_tab("/threads/{id}")
    bo.send(Server.proposals.back(id, none))
    _ = cy.send(correcting(cy, id, offering(swapped(), [dialysis()])))
    wait(3s)
    expect_a_warning_first(tab)
  })
}

test "whatever else happens in an open page, a correction costs its reader exactly one press" (
  seed: u32,
) with test_tabs {
  set_time_limit(2m)
  play(() => {
    (ann, bo, cy) = three_siblings()
    id = aide_thread(cy)
    var rng = random.new(seed), version = 1
    for _ in 0..2 {
      if rng.below(2) == 0 { bo.send(Server.proposals.back(id, 1, Seen.of(version))) }
      tab = bo.open_tab("/threads/{id}")
      bo.send(Server.proposals.back(id, none))
      for _ in 0..1 + rng.below(2) {
        for _ in 0..rng.below(3) { stir(edit rng, tab, ann, id) }
        version += 1
        _ = cy.send(correcting(cy, id, in_words(Terms.of("Plan {version}") else never)))
      }

      for _ in 0..rng.below(3) { stir(edit rng, tab, ann, id) }
      tab.show()
      expect becomes_true(1m, () => tab.texts(css(".proposal > .prose")) == ["Plan {version}"])
      wait(1s)
      expect_a_warning_first(tab)
      tab.close()
    }
  })
}

fn stir(edit rng: random.Rng, tab: BrowserTab, ann: TestClient, id: Int) {
  match rng.below(8) {
    0 | 1 => ann.send(Server.replies.add(id, "That's fair."))
    2 => tab.set_network(:late_request(2s), optional: true)
    3 => tab.set_network(:late_reply(2s), optional: true)
    4 => tab.hide()
    5 => {
      tab.show()
      tab.type("Your reply", "Let me see.")
      tab.click("Send reply")
    }
    6 => wait(11m)
    else => wait(3s)
  }
}

test "a correction is warned of even if the page never showed the version before" with test_tabs {
  play(() => {
    (_, bo, cy) = three_siblings()
    id = start_thread(cy, 9)
    tab = bo.open_tab("/threads/{id}")
    tab.hide()
    _ = cy.send(Server.proposals.add(id, "Hire the aide.", aide()))
    _ = cy.send(correcting(cy, id, offering(swapped())))
    tab.show()
    wait(5s)
    expect_a_warning_first(tab)
  })
}

test "a press that the server refuses counts as the warning, however many corrections it missed"
    with test_tabs {
  play(() => {
    (ann, bo, cy) = three_siblings()
    id = aide_thread(cy)
    tab = bo.open_tab("/threads/{id}")
    tab.set_network(:late_request(1s), only: "/_calls/proposals/back")
    tab.click("Back proposal 1")
    for cost in [swapped(), dearer_aide()][..each(1, 2)] {
      _ = cy.send(correcting(cy, id, offering(cost)))
    }

    wait(10s)
    expect support(ann, id) == "0 of 3"
    expect tab.has_text(css("#notices"), "has changed since you opened it")
    tab.click("Back proposal 1")
    expect support(ann, id) == "1 of 3"
  })
}

test "a double click is one press" with test_tabs {
  play(() => {
    (ann, bo, cy) = three_siblings()
    id = aide_thread(cy)
    tab = bo.open_tab("/threads/{id}")
    _ = cy.send(correcting(cy, id, offering(swapped())))
    wait(5s)
    tab.double_click("Back proposal 1")
    expect support(ann, id) == "0 of 3"
    expect tab.has_text(css("#notices"), "has changed since you opened it")
  })
}

test "if a vote races a correction, only one of them is saved, even if it's the last vote" {
  play(() => {
    (bo, cy, is_last) = (invited("Bo"), invited("Cy"), each(true, false))
    if not is_last { _ = invited("Ann") }
    id = start_thread(cy, 9)
    _ = propose(cy, id, offering(cost_of("600", :monthly, [("Bo", "600")])))
    cy.send(Server.proposals.back(id, 1))
    rivals = [correcting(cy, id, in_words("Bo pays.")), correcting(cy, id, in_words("Ann pays."))]
    simulate(only: [], () => {
      are_saved = tasks.map_index(3, i => match i {
        2 => bo.post_call(Server.proposals.back(id, 1)).status() == 200
        else => cy.post_call(rivals[i]).status() == 200
      })

      thread = bo.send(Server.conversation.read(id))
      shown = thread.proposals[0]
      expect (thread.is_closed, shown.terms, shown.earlier.size, shown.backers.size)
        == match are_saved {
          [true, false, false] => (false, "Bo pays.", 1, 0)
          [false, true, false] => (false, "Ann pays.", 1, 0)
          [false, false, true] => (is_last, "Hire the aide.", 0, 2)
          else => panic("{are_saved}")
        }
    })
  })
}

// Opens the thread, and the form that corrects its first proposal.
fn open_form(author: TestClient, id: Int) -> BrowserTab {
  tab = author.open_tab("/threads/{id}")
  tab.click("Correct proposal 1")
  tab
}

test "a correction a minute before the deadline doesn't undo a majority" with test_tabs {
  play(() => {
    (ann, bo, cy) = three_siblings()
    id = aide_thread(cy, [dialysis()])
    tab = open_form(cy, id)
    all_back([copy ann, bo], id)
    move_clock(until_end_of(9) - 2m)
    wait(until_end_of(9) - 1m)
    tab.type("Your corrected proposal", "Hire the aide")
    tab.click("Save correction")
    expect support(ann, id) == "2 of 3"
    expect tab.is_visible(is_backed) and tab.value("Your corrected proposal") == "Hire the aide"
    expect tab.count(css(".corrected")) == 0

    wait_past(9)
    expect ann.send(Server.conversation.read(id)).ending?.verdict
      == some(:decided("Hire the aide.", ["Ann", "Bo"], ["Cy"]))
    expect standings(ann, id) == [:agreed, :agreed, :asked, :agreed]
  })
}

test "shares that were the wrong way round are swapped, and the plan has them right"
    with test_tabs {
  play(() => {
    (ann, bo, cy) = three_siblings()
    id = start_thread(cy, 9)
    _ = propose(cy, id, offering(swapped()))
    tab = open_form(cy, id)
    expect tab.is_focused("Your corrected proposal") and not tab.is_visible("Your proposal")
    fields = [
      "Your corrected proposal",
      "Cost in dollars",
      "Share for Ann",
      "Share for Bo",
      "Share for Cy",
    ]
    expect fields.map(it => tab.value(it))
      == ["Hire the aide.", "$2,400.00", "$600.00", "$1,200.00", "$600.00"]
    tab.type("Share for Bo", "600")
    tab.type("Share for Cy", "1,200")
    tab.click("Save correction")
    expect tab.count(css(".correction")) == 0 and tab.is_visible("Your proposal")
    expect tab.texts(css(".byline small")) == ["Proposal 1, from Cy"]
      and tab.is_visible("Corrected")

    roses = moderator().open_tab("/threads/{id}")
    expect not roses.is_visible(css(".version"))
    roses.click("1 earlier version")
    expect roses.texts(css(".version .what"))
      == ["Ann $600.00 a month", "Bo $1,200.00 a month", "Cy $600.00 a month"]

    tab.click("Back proposal 1")
    ann.open_tab("/threads/{id}").click("Back proposal 1")
    last = bo.open_tab("/threads/{id}")
    last.click("Back proposal 1")
    last.click("Agree and close")
    expect totals(ann)[..3] == ["Ann $600.00 $0.00", "Bo $600.00 $0.00", "Cy $1,200.00 $0.00"]
  })
}

test "a refused correction stays in its form, and cancelling leaves the proposal as it was"
    with test_tabs {
  play(() => {
    (_, _, cy) = three_siblings()
    tab = open_form(cy, aide_thread(cy))
    tab.type("Cost in dollars", "$2,500")
    tab.click("Save correction")
    expect tab.is_visible("The shares are $100.00 short.")
      and tab.value("Cost in dollars") == "$2,500"
    tab.type("Share for Bo", "1.005")
    tab.click("Save correction")
    expect tab.texts(css(".payer .field-error")) == [money.amount_hint]
    tab.click("Cancel")
    expect tab.texts(css(".cost")) == ["Cost: $2,400.00 a month"]
    expect tab.count(css(".corrected, .correction")) == 0

    tab.click("Correct proposal 1")
    expect tab.value("Cost in dollars") == "$2,400.00"
    tab.click("Save correction")
    expect tab.is_visible(unchanged) and tab.count(css(".corrected")) == 0
  })
}

test "the form adds, changes and takes out a cost and duties, and warns of lost backing"
    with test_tabs {
  play(() => {
    (ann, _, _) = three_siblings()
    id = start_thread(ann, 9)
    ann.send(Server.proposals.back(id, ann.send(Server.proposals.add(id, "Get a ramp"))))
    tab = open_form(ann, id)
    expect tab.is_visible("Saving takes away your backing, so you would have to back it again.")
    tab.click("It has a cost")
    tab.type("Cost in dollars", "900")
    tab.type("How often", "One-off")
    for name in ["Ann", "Bo", "Cy"] { tab.click(css(".payer label", text: name)) }
    tab.click("Split equally")
    for (number, text) in [(1, "Measure the step"), (2, "Get two quotes")] {
      tab.click("Add a duty")
      tab.type("Duty {number}", text)
      tab.type("Who does duty {number}", "Bo")
    }

    tab.click("Save correction")
    expect tab.texts(css(".proposal > .items .what")) == [
      "Ann $300.00 one-off",
      "Bo $300.00 one-off",
      "Cy $300.00 one-off",
      "Bo Measure the step",
      "Bo Get two quotes",
    ]

    tab.click("Correct proposal 1")
    expect tab.count(css(".correction .alert")) == 0
    tab.click("Remove duty 1")
    tab.type("Who does duty 1", "Cy")
    tab.click("It has a cost")
    tab.type("Your corrected proposal", "Price a ramp")
    tab.click("Save correction")
    expect tab.texts(css(".proposal > :is(.prose, .cost), .proposal > .items .what"))
      == ["Price a ramp", "Cy Get two quotes"]
  })
}

test "only its author corrects a proposal, and not during a pause or after the deadline"
    with test_tabs {
  play(() => {
    (ann, bo, cy) = three_siblings()
    id = aide_thread(cy)
    for other in [ann, moderator()] {
      theirs = other.open_tab("/threads/{id}")
      expect theirs.count(css(".byline")) == 1 and theirs.count(css(".byline button")) == 0
      expect other.send(correcting(other, id, in_words("Cy pays."))) fails e
        and e.kind is :forbidden
      theirs.close()
    }

    tab = open_form(cy, id)
    tab.type("Your corrected proposal", "Hire her for a month.")
    pause = bo.send(Server.time_outs.call(id))
    tab.click("Save correction")
    expect tab.is_visible("This thread is paused for a time-out, so that wasn't sent.")
    expect cy.open_tab("/threads/{id}").count(css(".byline button")) == 0
    moderator().send(Server.time_outs.end_early(id, pause))
    tab.click("Save correction")
    expect tab.texts(css(".proposal > .prose")) == ["Hire her for a month."]

    tab.click("Correct proposal 1")
    tab.type("Your corrected proposal", "Hire her for a year.")
    move_clock(until_end_of(9))
    wait(5s)
    tab.click("Save correction")
    expect tab.is_visible("This thread has closed.")
    expect tab.value("Your corrected proposal") == "Hire her for a year."
    tab.click("Cancel")
    tab.click("1 earlier version")
    expect tab.texts(css(".version .prose")) == ["Hire the aide."]
    expect tab.count(css(".byline button")) == 0
  })
}

test "an author who is no longer a sibling can't correct their proposal" with test_tabs {
  play(() => {
    (_, _, cy) = three_siblings()
    id = aide_thread(cy)
    moderator().send(Server.people.set_role(id_of("Cy"), :moderator))
    now_moderator = signed_in("Cy")
    expect now_moderator.send(correcting(now_moderator, id, in_words("Ann pays."))) fails e
      and e.message == "Only a sibling can do that."
    expect now_moderator.open_tab("/threads/{id}").count(css(".byline button")) == 0
  })
}

test "a former sibling's share and duty have to be given to someone else" with test_tabs {
  play(() => {
    (_, _, cy) = three_siblings()
    id = aide_thread(cy, [dialysis()])
    moderator().send(Server.people.set_removed(id_of("Bo"), true))
    tab = open_form(cy, id)
    tab.click("Save correction")
    expect tab.texts(css(".payer:has(.field-error) label")) == ["Bo No longer a sibling"]
    tab.click("Bo No longer a sibling")
    tab.click("Save correction")
    expect tab.is_visible("The shares are $600.00 short.")
    tab.click("Split equally")
    tab.click("Save correction")
    expect tab.count(css(".duty-fields .field-error")) == 1
    tab.type("Who does duty 1", "Ann")
    tab.click("Save correction")
    expect tab.texts(css(".proposal > .items .what"))
      == ["Ann $1,200.00 a month", "Cy $1,200.00 a month", "Ann Drive to dialysis on Fridays"]
  })
}

test "a change of name is no correction, and spare cents go by the names as they are now"
    with test_tabs {
  play(() => {
    (ann, _, cy) = three_siblings()
    id = aide_thread(cy)
    _ = ann.send(Server.account.rename(Edit.of("Ann", "Zoe")))
    tab = open_form(cy, id)
    tab.click("Save correction")
    expect tab.is_visible(unchanged)
    tab.type("Cost in dollars", "100")
    tab.click("Split equally")
    expect ["Bo", "Cy", "Zoe"].map(it => tab.value("Share for {it}"))
      == ["$33.34", "$33.33", "$33.33"]
  })
}

test "a form that was left open doesn't undo a correction from another device" with test_tabs {
  play(() => {
    (_, _, cy) = three_siblings()
    id = start_thread(cy, 9)
    _ = propose(cy, id, offering(swapped(), [dialysis()]))
    tab = open_form(cy, id)
    tab.type("Your corrected proposal", "Hire her for a month.")
    _ = cy.send(correcting(cy, id, offering(aide(), [dialysis("Ann")])))
    expect becomes_true(10s, () => tab.value("Share for Bo") == "$600.00")
    tab.click("Save correction")
    expect tab.is_visible("1 earlier version")
    tab.click("Save correction")
    expect tab.is_visible("2 earlier versions")
    expect tab.texts(css(".proposal > .prose, .proposal > .items .what")) == [
      "Hire her for a month.",
      "Ann $600.00 a month",
      "Bo $600.00 a month",
      "Cy $1,200.00 a month",
      "Ann Drive to dialysis on Fridays",
    ]
  })
}

test "a correction whose reply is lost is saved once" with test_tabs {
  play(() => {
    (_, _, cy) = three_siblings()
    tab = open_form(cy, aide_thread(cy))
    tab.type("Your corrected proposal", "Hire her for a month.")
    tab.set_network(:lost_reply(1))
    tab.click("Save correction")
    expect becomes_true(1m, () => tab.count(css(".correction")) == 0)
    expect tab.is_visible("1 earlier version")
  })
}

test "an author is warned of their own correction, except on the page where they saved it"
    with test_tabs {
  play(() => {
    (ann, _, cy) = three_siblings()
    id = aide_thread(cy, [dialysis()])
    (laptop, phone) = (open_form(cy, id), signed_in("Cy").open_tab("/threads/{id}"))
    laptop.type("Your corrected proposal", "Hire the aide for a year.")
    laptop.click("Save correction")
    wait(5s)
    phone.click("Back proposal 1")
    expect support(ann, id) == "0 of 3"
    expect phone.has_text(css("#notices"), "has changed since you opened it")
    laptop.click("Back proposal 1")
    expect support(ann, id) == "1 of 3"
    expect not laptop.screen().contains("has changed since you opened it")
  })
}

test "each proposal has a warning of its own" with test_tabs {
  play(() => {
    (_, bo, cy) = three_siblings()
    id = thread_with_proposals(cy)
    _ = cy.send(Server.proposals.add(id, "Wait until May"))
    tab = bo.open_tab("/threads/{id}")
    for number in [1, 2] {
      _ = cy.send(correcting(cy, id, in_words("Bo pays."), number))
    }

    wait(5s)
    for (pressed, backed) in [(3, 3), (1, 3), (2, 3), (1, 1), (2, 2)] {
      tab.click("Back proposal {pressed}")
      expect tab.texts(css(".backed .byline small")) == ["Proposal {backed}, from Cy"]
    }
  })
}
