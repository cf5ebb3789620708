import test_tabs { BrowserTab, css }
import server/scenarios { becomes_true }
import ./helpers {
  aide, all_back, cost_of, dialysis, id_of, invited, moderator, start_thread, support,
  thread_with_proposals, three_siblings, wait_past,
}
import ./main { play }
import ./people
import ./roles { Role }
import ./time_outs

with scenarios

test "a sibling proposes, backs one proposal at a time, and changes their mind" with test_tabs {
  play(() => {
    (ann, bo, _) = three_siblings()
    _ = invited("Di")
    id = thread_with_proposals(bo)
    bo.send(Server.proposals.back(id, 2))
    tab = ann.open_tab("/threads/{id}")
    expect tab.has_text(css("#proposals"), "At the deadline, 3 of 4 is enough.")
    tab.type("Your proposal", "Sell the car.")
    tab.click("Propose")
    expect tab.texts(css(".proposal .prose"))
      == ["Split it evenly.", "Split it by income.", "Sell the car."]
    expect tab.texts(css(".proposal-note"))
      == ["Bo made proposal 1", "Bo made proposal 2", "Ann made proposal 3"]

    tab.click("Back proposal 3")
    expect tab.texts(css(".backers")) == ["No backers", "1 of 4: Bo", "1 of 4: Ann"]
    tab.click("Back proposal 2")
    expect tab.texts(css(".backers")) == ["No backers", "2 of 4: Ann and Bo", "No backers"]
    expect tab.count(css(".backed .meter span")) == 4 and tab.count(css(".meter .filled")) == 2
    tab.click("Stop backing proposal 2")
    expect tab.texts(css(".backers")) == ["No backers", "1 of 4: Bo", "No backers"]
  })
}

test "someone who is no longer a sibling still counts, with their vote as they left it"
    with test_tabs {
  play(() => {
    (ann, bo, _) = three_siblings()
    id = thread_with_proposals(ann)
    all_back([copy ann, copy bo], id)
    bo_id = id_of("Bo")
    moderator()
      .send(each(Server.people.set_removed(bo_id, true), Server.people.set_role(bo_id, :moderator)))
    expect bo.send(Server.proposals.back(id, none)) fails e and e.kind is :signed_out | :forbidden
    tab = ann.open_tab("/threads/{id}")
    expect tab.texts(css(".backers")) == ["2 of 3: Ann and Bo", "No backers"]
    expect tab.has_text(css("#proposals"), "At the deadline, 2 of 3 is enough.")
    expect tab.is_visible("Still counted, but can no longer vote: Bo.")
    tab.click("All threads")
    expect tab.texts(css(".progress")) == ["2 proposals, the leading one with 2 of 3 behind it"]
  })
}

test "an invitee who is made a moderator counts until their invitation is taken back" {
  play(() => {
    (ann, rose) = (invited("Ann"), moderator())
    id = thread_with_proposals(ann)
    for role in [Role.sibling, :moderator, :moderator] {
      rose.send(Server.people.invite("Di", "di@example.com", role))
      expect support(ann, id) == "0 of 2"
    }

    expect support(ann, thread_with_proposals(ann)) == "0 of 1"
    rose.send(Server.people.withdraw(id_of("Di")))
    expect support(ann, id) == "0 of 1"
  })
}

test "nobody proposes or votes during a pause, or after the deadline" with test_tabs {
  play(() => {
    (ann, bo) = (invited("Ann"), invited("Bo"))
    id = thread_with_proposals(ann)
    bo.send(Server.proposals.back(id, 1))
    if each(true, false) { _ = ann.send(Server.time_outs.call(id)) } else { wait_past(10) }
    expect bo.send(Server.proposals.add(id, "You never visit.")) fails e and e.kind is :invalid
    expect bo.send(Server.proposals.back(id, 2)) fails e and e.kind is :invalid
    expect bo.send(Server.proposals.back(id, none)) fails e and e.kind is :invalid
    tab = bo.open_tab("/threads/{id}")
    expect tab.count(css(".proposal button")) == 0 and not tab.is_visible("Propose")
  })
}

test "the moderator has no say, and nobody backs a proposal that isn't there" with test_tabs {
  play(() => {
    (ann, rose) = (invited("Ann"), moderator())
    id = thread_with_proposals(ann)
    expect rose.send(Server.proposals.add(id, "Do as I say.")) fails e and e.kind is :forbidden
    expect rose.send(Server.proposals.back(id, 1)) fails e and e.kind is :forbidden
    expect rose.open_tab("/threads/{id}").count(css("#proposals button")) == 0
    expect ann.send(Server.proposals.back(id, 3)) fails e and e.kind is :not_found
  })
}

test "a cost and its duties show wherever the proposal's words do" with test_tabs {
  play(() => {
    (ann, bo, cy) = three_siblings()
    id = start_thread(cy)
    _ = cy.send(Server.proposals.add(id, "Hire the aide.", aide(), [dialysis()]))
    all_back([bo, cy], id)
    items: List<Text> = [
      "Ann $600.00 a month",
      "Bo $600.00 a month",
      "Cy $1,200.00 a month",
      "Bo Drive to dialysis on Fridays",
    ]

    tab = ann.open_tab("/threads/{id}")
    expect tab.texts(css(".proposal .cost")) == ["Cost: $2,400.00 a month"]
    expect tab.texts(css(".proposal .what")) == items
    tab.click("Back proposal 1")
    expect tab.has_text(css("dialog"), "It costs $2,400.00 a month. Ann: $600.00 a month. Bo:")
    expect tab.has_text(css("dialog"), "Bo: Drive to dialysis on Fridays.")
    tab.click("Agree and close")
    for address in ["/threads/{id}", "/decisions?search=dialysis"] {
      tab.visit(address)
      expect tab.texts(css(".verdict .cost")) == ["Cost: $2,400.00 a month"]
      expect tab.texts(css(".verdict .what")) == items
    }
  })
}

test "a cost is refused unless its amounts are valid and its shares add up" {
  play(() => {
    (ann, _) = (invited("Ann"), invited("Bo"))
    moderator().send(Server.people.invite("Di", "di@example.com", :sibling))
    id = start_thread(ann)
    refusals: List<(Str, List<(Str, Str)>, Str)> = [
      ("100", [("Ann", "100"), ("Bo", "0")], amount_hint),
      ("100", [("Ann", "105"), ("Bo", "-5")], amount_hint),
      ("2.01", [("Ann", "1.005"), ("Bo", "1.005")], amount_hint),
      ("1,000,000.01", [("Ann", "1,000,000"), ("Bo", "0.01")], amount_hint),
      ("0", [], amount_hint),
      ("100", [("Ann", "50"), ("Ann", "50")], "Each payer can have only one share."),
      ("100", [("funds", "50"), ("funds", "50")], "Each payer can have only one share."),
      ("100", [("Moderator", "100")], only_siblings),
      ("100", [("Di", "100")], only_siblings),
      ("100", [], "The shares are $100.00 short."),
      ("100", [("Ann", "50"), ("funds", "49.99")], "The shares are $0.01 short."),
      ("100", [("Ann", "50"), ("Bo", "1,050.01")], "The shares are $1,000.01 over."),
    ]

    for (amount, parts, message) in refusals {
      cost = cost_of(amount, :one_off, parts)
      expect ann.send(Server.proposals.add(id, "Pay.", cost)) fails e and e.message == message
    }

    largest = cost_of("1,000,000.00", :one_off, [("Ann", "0.01"), ("funds", "999,999.99")])
    expect ann.send(Server.proposals.add(id, "Pay.", largest)) == 1
  })
}

test "a proposal has up to ten duties, each for a sibling who has accepted" {
  play(() => {
    (ann, _, _) = three_siblings()
    rose = moderator()
    rose.send(Server.people.invite("Di", "di@example.com", :sibling))
    rose.send(Server.people.set_removed(id_of("Cy"), true))
    id = start_thread(ann)
    for duty in [dialysis("Di"), dialysis("Cy"), dialysis("Moderator")] {
      expect ann.send(Server.proposals.add(id, "Drive.", none, [duty])) fails e
        and e.message == only_siblings
    }

    expect ann.send(Server.proposals.add(id, "Drive.", none, List.filled(11, dialysis()))) fails e
      and e.message == "A proposal can have up to 10 duties."
    expect ann.send(Server.proposals.add(id, "Drive.", none, List.filled(10, dialysis()))) == 1
  })
}

expect duties.DutyText.of("é".repeat(120)) is not none
expect duties.DutyText.of(each("é".repeat(121), " ")) is none

test "a cost can't be proposed during a pause" {
  play(() => {
    (ann, _, _) = three_siblings()
    id = start_thread(ann, 9)
    _ = ann.send(Server.time_outs.call(id))
    expect ann.send(Server.proposals.add(id, "Hire the aide.", aide())) fails e
      and e.message == "This thread is paused for a time-out, so that wasn't sent."
  })
}

fn typed_shares(tab: BrowserTab, names: [Str]) -> List<Text> {
  names.map(name => tab.value("Share for {name}"))
}

test "shares that fall short are refused, and the form keeps what was typed" with test_tabs {
  play(() => {
    (_, _, cy) = three_siblings()
    tab = cy.open_tab("/threads/{start_thread(cy, 9)}")
    tab.type("Your proposal", "Hire the aide.")
    tab.click("It has a cost")
    tab.type("Cost in dollars", "$2,400")
    tab.type("How often", "Monthly")
    for (name, amount) in [("Cy", "1200"), ("Ann", "600"), ("Bo", "$500")] {
      tab.click(name)
      tab.type("Share for {name}", amount)
    }

    tab.click("Add a duty")
    tab.type("Duty 1", "Drive to dialysis on Fridays")
    tab.type("Who does duty 1", "Bo")
    tab.click("Propose")
    expect tab.is_visible("The shares are $100.00 short.") and tab.count(css(".proposal")) == 0
    expect tab.value("Your proposal") == "Hire the aide."
      and tab.value("Cost in dollars") == "$2,400"
    expect typed_shares(tab, ["Ann", "Bo", "Cy"]) == ["600", "$500", "1200"]

    tab.type("Share for Bo", "1.005")
    tab.click("Propose")
    expect tab.texts(css(".payer .field-error")) == [amount_hint]
    tab.type("Share for Bo", "600")
    tab.click("Propose")
    expect tab.texts(css(".proposal .what")) == [
      "Ann $600.00 a month",
      "Bo $600.00 a month",
      "Cy $1,200.00 a month",
      "Bo Drive to dialysis on Fridays",
    ]

    expect not tab.is_checked("It has a cost") and not tab.is_visible("Duty 1")
  })
}

test "splitting equally gives spare cents in the order of the names, with Parent's funds last"
    with test_tabs {
  play(() => {
    (cy, _, _, _) = (invited("Cy"), invited("Bo"), invited("Ann"), invited("Zoe"))
    moderator().send(Server.people.invite("Di", "di@example.com", :sibling))
    tab = cy.open_tab("/threads/{start_thread(cy)}")
    tab.click("It has a cost")
    expect tab.texts(css(".payer")) == ["Ann", "Bo", "Cy", "Zoe", "Parent's funds"]
    tab.click("Split equally")
    expect tab.is_visible(amount_hint)
    tab.type("Cost in dollars", "100")
    tab.click("Split equally")
    expect tab.is_visible("Tick who pays. Each needs a share of at least a cent.")
    for name in ["Cy", "Bo", "Ann"] { tab.click(name) }
    tab.click("Split equally")
    expect typed_shares(tab, ["Ann", "Bo", "Cy"]) == ["$33.34", "$33.33", "$33.33"]

    tab.click("Parent's funds")
    tab.type("Cost in dollars", "$1,000.02")
    tab.click("Split equally")
    expect typed_shares(tab, ["Ann", "Bo", "Cy", "Parent's funds"])
      == ["$250.01", "$250.01", "$250.00", "$250.00"]

    // Ann is unticked, and Bo is removed while the form is open.
    for name in ["Zoe", "Ann"] { tab.click(name) }
    moderator().send(Server.people.set_removed(id_of("Bo"), true))
    expect becomes_true(10s, () => not tab.is_visible("Share for Bo"))
    tab.type("Cost in dollars", "0.05")
    tab.click("Split equally")
    tab.type("How often", "One-off")
    tab.type("Your proposal", "Buy a stamp.")
    tab.click("Propose")
    expect tab.texts(css(".proposal .what"))
      == ["Cy $0.02 one-off", "Zoe $0.02 one-off", "Parent's funds $0.01 one-off"]
  })
}

test "the form offers ten duties, and leaves out a duty or a cost that's taken off" with test_tabs {
  play(() => {
    ann = invited("Ann")
    tab = ann.open_tab("/threads/{start_thread(ann)}")
    for number in 1..=10 {
      tab.click("Add a duty")
      tab.type("Duty {number}", "Job {number}")
      tab.type("Who does duty {number}", "Ann")
    }

    expect not tab.is_visible("Add a duty")
    for _ in 0..8 { tab.click("Remove duty 2") }
    tab.click("It has a cost")
    tab.type("Cost in dollars", "5")
    tab.click("It has a cost")
    tab.type("Your proposal", "Ann does it.")
    tab.click("Propose")
    expect tab.texts(css(".proposal .what")) == ["Ann Job 1", "Ann Job 10"]
    expect tab.count(css(".cost")) == 0
  })
}
