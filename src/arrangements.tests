import test_tabs { css }
import server/scenarios { TestClient, kill, move_clock, start, wait }
import ./closing
import ./conversation
import ./helpers {
  aide, aide_thread, all_back, dialysis, in_words, moderator, new_rate, offering, propose, revisit,
  start_thread, three_siblings, until_end_of, wait_past,
}
import ./main { play }
import ./plan
import ./proposals { Offer }

with scenarios

// The decision that's in force in each of these threads' lines, as their pages have it.
fn in_force(reader: TestClient, ids: [Int]) -> List<Int> {
  ids.map(id => {
    decision = reader.send(Server.conversation.read(id)).decision else panic("it's undecided")
    decision.replaced_by?.id else id
  })
}

test "a revisit links to its decision, and replaces it once it's decided" with test_tabs {
  play(() => {
    (ann, bo, cy) = three_siblings()
    first = aide_thread(ann, backers: [copy ann, bo, copy cy])
    tab = ann.open_tab("/decisions")
    tab.click("Revisit this decision")
    expect tab.value("What needs deciding?") == "The aide" and tab.is_checked("Costs")
    tab.type("What needs deciding?", "The new rate")
    tab.type("What should everyone know?", "It has gone up.")
    tab.type("Decide by", "2027-03-20")
    tab.click("Start the thread")
    expect tab.texts(css(".related")) == ["Revisits the decision in The aide"]
    tab.click("The aide")
    expect tab.texts(css(".related")) == ["Revisited in The new rate"]
    tab.click("The new rate")
    expect tab.address() == "/threads/2"
    tab.close()

    _ = propose(ann, 2, new_rate(), backers: [copy ann, cy])
    wait_past(19)
    expect in_force(ann, [first]) == [first]
    wait_past(20)
    record = ann.open_tab("/decisions")
    expect record.texts(css(".cost")) == ["Cost: $2,700.00 a month", "Cost: $2,400.00 a month"]
    expect record.texts(css(".record:last-child .replaced"))
      == ["Replaced Now in force: The new rate"]
    expect record.attribute(css(".replaced a"), "href") == "/threads/2"
    expect record.attribute("Revisit this decision", "href") == "/new?revisits=2"
    expect revisit(ann, first, 30) fails e and e.message == "That decision has been replaced."
  })
}

test "the last revisit to close is in force, or on a tie the one that started later" {
  play(() => {
    (ann, bo, cy) = three_siblings()
    first = aide_thread(ann, backers: [copy ann, copy bo, copy cy])
    anns_day = each(20, 21)
    (anns, bos) = (revisit(ann, first, anns_day), revisit(bo, first, 20))
    _ = propose(ann, anns, new_rate(), backers: [copy ann, copy cy])
    _ = propose(bo, bos, in_words("Stop the aide"), backers: [copy bo, cy])
    wait_past(18)
    kill()
    wait_past(21)
    start([])
    wait(10s)
    expected = if anns_day == 20 { bos } else { anns }
    expect in_force(ann, [first, anns, bos]) == [expected, expected, expected]
  })
}

test "a revisit stays in its line when its decision is replaced, and other lines are left alone" {
  play(() => {
    (ann, bo, cy) = three_siblings()
    all = [copy ann, bo, cy]
    (first, other) = (aide_thread(ann, backers: all), aide_thread(ann, backers: all))
    (slow, quick) = (revisit(ann, first, 20), revisit(moderator(), first, 20))
    _ = propose(ann, quick, new_rate(), backers: all)
    third = revisit(ann, quick, 20)
    _ = propose(ann, third, in_words("Stop the aide"), backers: all)
    expect in_force(ann, [first, quick, third, other]) == [third, third, third, other]
    wait(1m)
    _ = propose(ann, slow, offering(aide()), backers: all)
    expect in_force(ann, [first, quick, third, slow, other]) == [slow, slow, slow, slow, other]
  })
}

test "a revisit that's open, withdrawn, undecided or settled replaces nothing, and isn't revisited" {
  play(() => {
    (ann, bo, cy) = three_siblings()
    first = aide_thread(ann, backers: [copy ann, bo, copy cy])
    (open, withdrawn) = (revisit(ann, first, 20), revisit(ann, first, 20))
    (undecided, settled) = (revisit(ann, first, 3), revisit(ann, first, 3))
    ann.send(Server.closing.withdraw(withdrawn))
    _ = propose(ann, settled, new_rate(), backers: [copy ann, cy])
    wait_past(3)
    moderator().send(Server.closing.settle(settled, "We pay the new rate."))
    expect in_force(ann, [first]) == [first]
    for id in [open, withdrawn, undecided, settled] {
      expect revisit(ann, id, 20) fails e
        and e.message == "The siblings haven't made a decision in that thread."
    }

    expect revisit(ann, 99, 20) fails e and e.kind is :not_found
  })
}

test "a decision can't be revisited between another revisit's deadline and its count" {
  play(() => {
    (ann, bo, cy) = three_siblings()
    first = aide_thread(ann, backers: [copy ann, bo, copy cy])
    _ = propose(ann, revisit(ann, first, 5), new_rate(), backers: [copy ann, cy])
    move_clock(until_end_of(5))  // The job takes up to two seconds to notice.
    expect revisit(ann, first, 20) fails e and e.message.contains("Try again in a moment.")
  })
}

fn leaves_the_plan(terms: Str = "Hire the aide.") -> Text {
  "If this revisit is decided, every share and duty of “{terms}” will leave the plan."
}

const leaves_none = "This proposal has no cost or duty, so it would replace the current decision's shares and duties, and leave none. An undecided revisit keeps things as they are."

test "those who propose and vote in a revisit are warned that it can empty the plan"
    with test_tabs {
  play(() => {
    (ann, bo, cy) = three_siblings()
    first = aide_thread(cy, [dialysis()], backers: [copy cy, copy ann, copy bo])
    plan = ann.send(Server.plan.read())
    id = revisit(ann, first, 9)
    anns = ann.open_tab("/threads/{id}")
    expect anns.texts(css("#proposals form .alert")) == [leaves_the_plan()]
    anns.type("Your proposal", "Keep everything as it is.")
    anns.click("Propose")
    anns.close()
    all_back([copy ann, copy cy], id)
    (roses, bos) = (moderator().open_tab("/threads/{id}"), bo.open_tab("/threads/{id}"))
    for tab in [roses, bos] { expect tab.texts(css(".proposal .alert")) == [leaves_none] }
    bos.click("Back proposal 1")
    expect bos.has_text(css("dialog"), leaves_the_plan())
      and bos.has_text(css("dialog"), leaves_none)
    bos.click("Cancel")
    for tab in [roses, bos] { tab.close() }

    for sibling in [copy ann, cy] { sibling.send(Server.proposals.back(id, none)) }
    wait_past(9)
    expect ann.send(Server.plan.read()) == plan
  })
}

type Content = cost | duty | words

fn offer_with(content: Content, terms: state.Terms = "Hire the aide.") -> Offer {
  match content {
    :cost => offering(aide(), [], terms)
    :duty => offering(none, [dialysis()], terms)
    :words => in_words(terms)
  }
}

fn ids_in_plan(reader: TestClient) -> List<Int> {
  reader.send(Server.plan.read()).pledges
    .flat_map(it => it.part.entries.map(entry => entry.decision.id))
}

// What's right comes from the plan itself, as it is before and after the last vote.
test "voters are warned just when their vote takes something out of the plan" with test_tabs {
  set_time_limit(2m)
  play(() => {
    (ann, bo, cy) = three_siblings()
    (all, first) = ([copy ann, copy bo, copy cy], start_thread(ann))
    _ = propose(ann, first, offer_with(each(Content.all)), backers: all)
    id = if each(true, false) { revisit(ann, first, 9) } else { start_thread(ann) }
    _ = propose(bo, id, offer_with(each(Content.all), "Try this."))
    tab = bo.open_tab("/threads/{id}")

    // Another revisit may replace the decision while this one is open.
    if each(none, some(Content.cost), some(Content.words)) is some(rival_content) {
      _ = propose(cy, revisit(cy, first, 9), offer_with(rival_content), backers: all)
    }

    wait(5s)
    tab.click("Correct proposal 1")
    in_correction = tab.texts(css(".correction .alert"))
    tab.click("Cancel")
    all_back([copy ann, cy], id)
    wait(5s)
    (in_form, on_proposal) =
      (tab.texts(css("#proposals form .alert")), tab.texts(css(".proposal .alert")))
    tab.click("Back proposal 1")
    question = tab.texts(css("dialog")).join("")
    before = ids_in_plan(ann)
    tab.click("Agree and close")
    after = ids_in_plan(ann)

    is_loss = before.any(it => not after.has(it))
    is_emptied = is_loss and not after.has(id)
    expect in_form == in_correction == if is_loss { [leaves_the_plan()] } else { [] }
    expect on_proposal == if is_emptied { [leaves_none] } else { [] }
    expect question.contains("leave the plan") == is_loss
    expect question.contains(leaves_none) == is_emptied
    expect tab.count(css("#proposals .alert")) == 0
  })
}

test "an open revisit's warning follows the decision that's in force" with test_tabs {
  play(() => {
    (ann, bo, cy) = three_siblings()
    all = [copy ann, copy bo, copy cy]
    first = aide_thread(cy, [dialysis()], backers: all)
    (anns, bos) = (revisit(ann, first, 9), revisit(bo, first, 9))
    (tab, warning) = (ann.open_tab("/threads/{anns}"), css("#proposals form .alert"))
    expect tab.texts(warning) == [leaves_the_plan("Hire the aide.")]
    _ = propose(bo, bos, new_rate(), backers: all)
    wait(5s)
    expect tab.texts(warning) == [leaves_the_plan("Pay the new rate.")]
  })
}
