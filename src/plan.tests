import test_tabs { css }
import server/scenarios { anonymous, kill, start, wait }
import ./closing
import ./consent
import ./helpers {
  aide_thread, all_back, correcting, cost_of, dialysis, id_of, in_words, invited, moderator,
  new_rate, offering, outvote_bo, propose, revisit, signed_in, standings, start_thread,
  three_siblings, totals, wait_past,
}
import ./main { play }
import ./people
import ./proposals { Offer }

with scenarios

const all_agreed: List<Text> = [
  "Ann $600.00 $0.00",
  "Bo $600.00 $0.00",
  "Cy $1,200.00 $0.00",
  "Parent's funds $0.00 $0.00",
]

test "everyone in the family sees the same plan, and a visitor sees none" with test_tabs {
  play(() => {
    expect totals(moderator()) == ["Parent's funds $0.00 $0.00"]
    (cy, bo, ann) = (invited("Cy"), invited("Bo"), invited("Ann"))
    id = aide_thread(cy, backers: [copy cy, bo, copy ann])
    expect totals(ann) == all_agreed and totals(moderator()) == all_agreed
    expect anonymous().send(Server.plan.read()) fails e and e.kind is :signed_out

    tab = ann.open_tab("/")
    tab.click("Plan")
    expect tab.is_visible("Nothing is asked or declined, so everything here is covered.")
    expect tab.texts(css(".pledge .what"))
      == ["$600.00 a month The aide", "$600.00 a month The aide", "$1,200.00 a month The aide"]
    tab.click(css(".pledge:first-child a"))
    expect tab.address() == "/threads/{id}"
  })
}

test "what's asked or declined comes first, as not covered, until it's accepted" with test_tabs {
  play(() => {
    (ann, bo, cy) = three_siblings()
    _ = outvote_bo(ann, cy)
    without_bo: List<Text> = [
      "Not covered $600.00 $0.00",
      "Ann $600.00 $0.00",
      "Bo $0.00 $0.00",
      "Cy $1,200.00 $0.00",
      "Parent's funds $0.00 $0.00",
    ]

    expect totals(ann) == without_bo
    tab = bo.open_tab("/plan")
    expect tab.texts(css(".not-covered .what"))
      == ["Bo $600.00 a month The aide", "Bo Drive to dialysis on Fridays The aide"]
    tab.click("Accept Drive to dialysis on Fridays")
    tab.click("Accept it")
    tab.click("Decline $600.00 a month")
    expect tab.texts(css(".not-covered .standing")) == ["Declined"] and totals(ann) == without_bo
    expect tab.texts(css(".pledge:nth-child(2) .what")) == ["Drive to dialysis on Fridays The aide"]
    tab.click("Accept $600.00 a month")
    tab.click("Accept it")
    expect totals(ann) == all_agreed
  })
}

test "the plan mentions an open revisit, and only changes once that's decided" with test_tabs {
  play(() => {
    (ann, bo, cy) = three_siblings()
    first = aide_thread(ann, backers: [copy ann, bo, copy cy])
    _ = propose(ann, revisit(ann, first, 20), new_rate(), backers: [copy ann, cy])
    _ = start_thread(ann, 20)
    wait_past(19)
    tab = ann.open_tab("/plan")
    expect totals(ann) == all_agreed
    expect tab.texts(css(".open-revisit"))
      == ["A revisit is open, and may change this plan: The new rate"]
    tab.close()

    wait_past(20)
    expect totals(ann) == [
      "Not covered $900.00 $0.00",
      "Ann $900.00 $0.00",
      "Bo $0.00 $0.00",
      "Cy $900.00 $0.00",
      "Parent's funds $0.00 $0.00",
    ]

    expect ann.send(Server.plan.read()).open_revisits.is_empty()
  })
}

test "an urgent revisit that the moderator settles leaves the plan as it was" with test_tabs {
  play(() => {
    (ann, bo, cy) = three_siblings()
    id = revisit(ann, aide_thread(ann, backers: [copy ann, bo, copy cy]), 3)
    _ = propose(ann, id, new_rate(), backers: [copy ann, cy])
    wait_past(3)
    moderator().send(Server.closing.settle(id, "We pay $2,700."))
    expect totals(ann) == all_agreed
  })
}

test "a replacement with only words empties the plan, even after an outage" with test_tabs {
  play(() => {
    (ann, bo, cy) = three_siblings()
    first = aide_thread(ann, backers: [copy ann, copy bo, copy cy])
    _ = propose(ann, revisit(ann, first, 20), new_rate(), backers: [copy ann, copy cy])
    _ = propose(bo, revisit(bo, first, 20), in_words("Stop the aide"), backers: [copy bo, cy])
    wait_past(18)
    kill()
    wait_past(21)
    start([])
    wait(10s)
    expect totals(ann)
      == ["Ann $0.00 $0.00", "Bo $0.00 $0.00", "Cy $0.00 $0.00", "Parent's funds $0.00 $0.00"]
    expect bo.open_tab("/plan").count(css(".item")) == 0
  })
}

test "a backer who is removed keeps their share, and is marked" with test_tabs {
  play(() => {
    (ann, bo, cy) = three_siblings()
    id = aide_thread(bo, backers: [copy bo])
    moderator().send(Server.people.set_removed(id_of("Bo"), true))
    all_back([copy ann, copy cy], id)
    expect ann.open_tab("/threads/{id}").is_visible("Agreed by everyone")
    expect totals(ann)[..3]
      == ["Ann $600.00 $0.00", "Bo No longer a sibling $600.00 $0.00", "Cy $1,200.00 $0.00"]

    _ = propose(ann, revisit(ann, id, 20), in_words("Stop the aide"), backers: [copy ann, cy])
    expect totals(ann) == ["Ann $0.00 $0.00", "Cy $0.00 $0.00", "Parent's funds $0.00 $0.00"]
  })
}

test "a removed sibling's share isn't covered until they're let back in and accept" with test_tabs {
  play(() => {
    (ann, _, cy) = three_siblings()
    id = aide_thread(ann, backers: [copy ann, cy])
    moderator().send(Server.people.set_removed(id_of("Bo"), true))
    wait_past(9)
    expect ann.open_tab("/plan").texts(css(".not-covered .what"))
      == ["Bo No longer a sibling $600.00 a month The aide"]
    moderator().send(Server.people.set_removed(id_of("Bo"), false))
    expect totals(ann)[..3] == ["Not covered $600.00 $0.00", "Ann $600.00 $0.00", "Bo $0.00 $0.00"]
    signed_in("Bo").send(Server.consent.answer(id, 1, :accepted))
    expect totals(ann) == all_agreed
  })
}

fn ramp() -> Offer {
  cost = cost_of("900", :one_off, [("Ann", "300"), ("Bo", "300"), ("funds", "300")])
  offering(cost, [], "Get a ramp")
}

test "a sibling marks their own one-off share paid, or that of Parent's funds" with test_tabs {
  play(() => {
    (ann, bo, cy) = three_siblings()
    all = [copy ann, copy bo, copy cy]
    (monthly, id) = (aide_thread(ann, backers: all), start_thread(ann, 9, "A ramp"))
    _ = propose(ann, id, ramp(), backers: all)
    tab = bo.open_tab("/plan")
    expect tab.count(css(".item button")) == 2
    tab.click("Mark paid: Bo, $300.00 one-off")
    expect totals(ann) == [
      "Ann $600.00 $300.00",
      "Bo $600.00 $0.00",
      "Cy $1,200.00 $0.00",
      "Parent's funds $0.00 $300.00",
    ]

    expect ann.send(Server.consent.set_paid(id, 1, false)) fails e and e.kind is :forbidden
    expect bo.send(Server.consent.set_paid(monthly, 1, true)) fails e and e.kind is :invalid
    expect bo.send(Server.consent.answer(id, 1, :declined)) fails e and e.kind is :invalid
    expect moderator().send(Server.consent.set_paid(id, 2, true)) fails e and e.kind is :forbidden
    expect moderator().open_tab("/plan").count(css(".item button")) == 0
    cy.send(Server.consent.set_paid(id, 2, true))
    tab.click("Mark unpaid: Bo, $300.00 one-off")
    expect totals(ann)[1..]
      == ["Bo $600.00 $300.00", "Cy $1,200.00 $0.00", "Parent's funds $0.00 $0.00"]
    expect tab.texts(css(".pledge:last-child .standing")) == ["Paid"]
  })
}

test "a share that's only asked can't be marked paid, and a replaced mark stays behind"
    with test_tabs {
  play(() => {
    (ann, bo, cy) = three_siblings()
    id = start_thread(ann, 9, "A ramp")
    _ = propose(ann, id, ramp(), backers: [copy ann, copy cy])
    wait_past(9)
    expect bo.send(Server.consent.set_paid(id, 1, true)) fails e and e.kind is :invalid
    ann.send(Server.consent.set_paid(id, 0, true))
    expect totals(ann)[..3] == ["Not covered $0.00 $300.00", "Ann $0.00 $0.00", "Bo $0.00 $0.00"]

    _ = propose(ann, revisit(ann, id, 20), ramp(), backers: [copy ann, bo, cy])
    expect ann.send(Server.consent.set_paid(id, 0, false)) fails e
      and e.message == "That decision has been replaced."
    expect standings(ann, id) == [:paid, :asked, :agreed]
    expect ann.open_tab("/threads/{id}").count(css(".item button")) == 0
    expect totals(ann)[0] == "Ann $0.00 $300.00"
  })
}

test "the plan has the proposal that won, as corrected, and nothing of the one that lost"
    with test_tabs {
  play(() => {
    (ann, bo, cy) = three_siblings()
    id = aide_thread(cy, [dialysis()])
    number = ann.send(Server.proposals.add(id, "Get a ramp"))
    _ = ann.send(correcting(ann, id, ramp(), number))
    bo.send(Server.proposals.back(id, 1))
    all_back([copy ann, cy], id, number, version: 2)
    wait_past(9)
    expect ann.open_tab("/decisions").texts(css(".verdict :is(.prose, .cost)"))
      == ["Get a ramp", "Cost: $900.00 one-off"]
    expect totals(ann) == [
      "Not covered $0.00 $300.00",
      "Ann $0.00 $300.00",
      "Bo $0.00 $0.00",
      "Cy $0.00 $0.00",
      "Parent's funds $0.00 $300.00",
    ]

    expect ann.open_tab("/plan").texts(css(".not-covered .what > :is(strong, span)"))
      == ["Bo", "$300.00 one-off"]
  })
}
