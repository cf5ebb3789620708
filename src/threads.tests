import test_tabs { css }
import server/scenarios { anonymous, kill, move_clock, wait }
import ./helpers {
  invited, march, moderator, move_family_to, new_thread, start_thread, thread_with_proposals,
  three_siblings, until_end_of,
}
import ./main { play }
import ./proposals
import ./time_outs

with scenarios

test "a thread is started from the page, but not with a date that has passed" with test_tabs {
  play(() => {
    tab = invited("Ann").open_tab("/")
    expect tab.is_visible("Nothing to decide right now")
    tab.click("Start a thread")
    tab.type("What needs deciding?", "Who drives on Fridays?")
    tab.click("Duties")
    tab.type("What should everyone know?", "Dialysis is at ten.")
    tab.type("Decide by", "2027-02-28")
    tab.click("Start the thread")
    expect tab.is_visible("That date has passed.")
    tab.type("Decide by", "2027-03-10")
    tab.click("Start the thread")
    expect tab.is_visible("Dialysis is at ten.")
    expect tab.has_text(css(".heading"), "Decide by Wednesday, March 10, 2027")
    tab.click("All threads")
    expect tab.texts(css(".thread-card h2")) == ["Who drives on Fridays?"]
    expect tab.texts(css(".thread-card p")) == ["Duties · started by Ann · closes in 1 week"]
  })
}

test "the nearest deadline is first, and one leaves the list at its deadline" with test_tabs {
  play(() => {
    ann = invited("Ann")
    for (day, title) in [(20, "Stairlift?"), (1, "Tonight?"), (9, "Carer?")] {
      _ = start_thread(ann, day, Title.of(title) else never)
    }

    tab = ann.open_tab("/")
    expect tab.texts(css(".thread-card h2")) == ["Tonight?", "Carer?", "Stairlift?"]
    expect tab.texts(css(".date-tile strong")) == ["1", "9", "20"]
    wait(until_end_of(1))
    tab.reload()
    expect tab.texts(css(".thread-card h2")) == ["Carer?", "Stairlift?"]
  })
}

test "a date can be up to a year ahead" {
  play(() => {
    ann = invited("Ann")
    in_a_year = march(1).plus_months(12) else never
    _ = ann.send(Server.threads.start(new_thread("Next year?", in_a_year)))
    too_far = each(in_a_year.plus_days(1), time.Date.of(9999, 12, 31)) else never
    expect ann.send(Server.threads.start(new_thread("Ever?", too_far))) fails e
      and e.message == "Choose a date within the next year."
  })
}

test "a thread is started once, even if it's sent again after the server is killed" {
  play(() => {
    ann = invited("Ann")
    same_call = ann.with_header("idempotency-key", "k1")
    _ = start_thread(same_call)
    kill()
    scenarios.start([])
    _ = start_thread(same_call)
    expect ann.send(Server.threads.open()).size == 1
    expect anonymous().send(Server.threads.open()) fails e and e.kind is :signed_out
  })
}

test "the list says how close each thread is to a decision, and what it's waiting for"
    with test_tabs {
  play(() => {
    (ann, bo, cy) = three_siblings()
    di = invited("Di")
    _ = start_thread(ann, 2, "Urgent?")
    (split, _) = (thread_with_proposals(ann, 3), thread_with_proposals(ann, 12))
    for (sibling, number) in [(copy ann, 1), (bo, 2), (cy, 2)] {
      sibling.send(Server.proposals.back(split, number))
    }

    tab = ann.open_tab("/")
    expect tab.texts(css(".progress")) == [
      "No proposals yet",
      "2 proposals, the leading one with 2 of 4 behind it",
      "2 proposals, with no backers yet",
    ]
    expect tab.texts(css(".badge.warning")) == ["Last two days", "You haven't backed a proposal"]
    expect di.send(Server.threads.open()).map(it => it.needs_my_vote) == [false, true, true]
    expect not moderator().send(Server.threads.open()).any(it => it.needs_my_vote)
  })
}

const urgent_warning = css(".alert.warning")

test "the form says when a date is urgent, and which is the first that isn't" with test_tabs {
  play(() => {
    tab = invited("Ann").open_tab("/new")
    expect tab.count(urgent_warning) == 0
    tab.type("Decide by", "2027-03-04")
    expect tab.has_text(urgent_warning, "this thread will be urgent and need everyone")
    expect tab.has_text(urgent_warning, "wouldn't be urgent is Friday, March 5, 2027.")
    for (date, count) in [("03-05", 0), ("02-28", 0), ("03-01", 1)] {
      tab.type("Decide by", "2027-{date}")
      expect tab.count(urgent_warning) == count
    }

    wait(5s)
    tab.reload()
    expect tab.value("Decide by") == "2027-03-01" and tab.count(urgent_warning) == 1
  })
}

test "a form that's left open warns once its date has become urgent" with test_tabs {
  play(() => {
    ann = invited("Ann")
    wait(until_end_of(1) - 2m)
    tab = ann.open_tab("/new")
    tab.type("Decide by", "2027-03-05")
    expect tab.count(urgent_warning) == 0
    wait(3m)
    expect tab.has_text(urgent_warning, "wouldn't be urgent is Saturday, March 6, 2027.")
  })
}

// New York's clocks go forward on March 14, so four of its days are then only 95 hours.
test "the first date that isn't urgent goes by the family's midnight, even as clocks change" {
  play(() => {
    ann = invited("Ann")
    (time_zone, moment, day) = each(
      ("UTC", "2027-03-01T23:59:59Z", 5),
      ("UTC", "2027-03-02T00:00:01Z", 6),
      ("Asia/Tokyo", "2027-03-01T15:30:00Z", 6),
      ("America/New_York", "2027-03-11T03:59:59Z", 14),
      ("America/New_York", "2027-03-11T04:00:01Z", 15),
    )

    move_family_to(time_zone)
    move_clock((time.parse(moment) else never) - Clock.now())
    expect ann.send(Server.threads.dates()).first_unhurried == march(day)
    (_, _) = (start_thread(ann, day), start_thread(ann, day - 1))
    expect ann.send(Server.threads.open()).map(it => it.is_urgent) == [true, false]
  })
}

test "an urgent thread is marked in the list and on its page, and can still be paused"
    with test_tabs {
  play(() => {
    (ann, cy) = (invited("Ann"), invited("Cy"))
    (id, _) = (start_thread(ann, 4, "Soon?"), start_thread(ann, 5, "Later?"))
    tab = ann.open_tab("/")
    expect tab.texts(css(".thread-card:has(.danger) :is(h2, .danger)"))
      == ["Soon?", "Urgent: needs everyone"]
    tab.click("Later?")
    expect tab.texts(css(".heading .badge")) == ["Costs"]
    tab.visit("/threads/{id}")
    expect tab.texts(css(".heading .badge")) == ["Costs", "Urgent: needs everyone"]
    tab.close()

    // A call takes up to a millisecond to arrive. state.tests has the last instant itself.
    late = each(-1ms, 1ms)
    move_clock(until_end_of(1) + late)
    expect cy.post_call(Server.time_outs.call(id)).status() == if late < 0s { 200 } else { 400 }
  })
}
