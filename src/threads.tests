import test_tabs { css }
import server/scenarios { TestClient, anonymous, kill, wait }
import ./account { moderator }
import ./main { play }
import ./people { invited }
import ./proposals { thread_with_proposals }

with scenarios

// A scene starts on Monday 2027-03-01, just after 09:00 UTC.
pub fn march(day: Int) -> time.Date { time.Date.of(2027, 3, day) else panic("no such day") }

pub fn new_thread(title: Title, decide_by: time.Date) -> NewThread {
  NewThread { title, topic: :costs, opening: "The bill has come.", decide_by }
}

// Starts a thread that's to be decided by that day in March, and returns its id.
pub fn start_thread(starter: TestClient, day: Int = 10, title: Title = "Who pays?") -> Int {
  starter.send(Server.threads.start(new_thread(title, march(day))))
}

test "a thread is started from the page, but not with a date that has passed" with test_tabs {
  play(() => {
    tab = invited("Ann").open_tab("/")
    expect tab.is_visible("Nothing to decide right now")
    tab.click("Start a thread")
    tab.type("What needs deciding?", "Who drives on Fridays?")
    tab.click("Duties")
    tab.type("What should everyone know?", "Dialysis is at ten.")
    tab.type("Decide by", "2027-02-28")
    tab.click("Start the thread")
    expect tab.is_visible("That date has passed.")
    tab.type("Decide by", "2027-03-10")
    tab.click("Start the thread")
    expect tab.is_visible("Dialysis is at ten.")
    expect tab.has_text(css(".heading"), "Decide by Wednesday, March 10, 2027")
    tab.click("All threads")
    expect tab.texts(css(".thread-card h2")) == ["Who drives on Fridays?"]
    expect tab.texts(css(".thread-card p")) == ["Duties · started by Ann · closes in 1 week"]
  })
}

test "the most urgent thread is first, and one leaves the list at its deadline" with test_tabs {
  play(() => {
    ann = invited("Ann")
    for (day, title) in [(20, "Stairlift?"), (1, "Tonight?"), (9, "Carer?")] {
      _ = start_thread(ann, day, Title.of(title) else never)
    }

    tab = ann.open_tab("/")
    expect tab.texts(css(".thread-card h2")) == ["Tonight?", "Carer?", "Stairlift?"]
    expect tab.texts(css(".date-tile strong")) == ["1", "9", "20"]
    wait(15h)
    tab.reload()
    expect tab.texts(css(".thread-card h2")) == ["Carer?", "Stairlift?"]
  })
}

test "a date can be up to a year ahead" {
  play(() => {
    ann = invited("Ann")
    in_a_year = march(1).plus_months(12) else never
    _ = ann.send(Server.threads.start(new_thread("Next year?", in_a_year)))
    too_far = each(in_a_year.plus_days(1), time.Date.of(9999, 12, 31)) else never
    expect ann.send(Server.threads.start(new_thread("Ever?", too_far))) fails e
      and e.message == "Choose a date within the next year."
  })
}

test "a thread is started once, even if it's sent again after the server is killed" {
  play(() => {
    ann = invited("Ann")
    same_call = ann.with_header("idempotency-key", "k1")
    _ = start_thread(same_call)
    kill()
    scenarios.start([])
    _ = start_thread(same_call)
    expect ann.send(Server.threads.open()).size == 1
    expect anonymous().send(Server.threads.open()) fails e and e.kind is :signed_out
  })
}

test "the list says how close each thread is to a decision, and what it's waiting for"
    with test_tabs {
  play(() => {
    (ann, bo, cy, di) = (invited("Ann"), invited("Bo"), invited("Cy"), invited("Di"))
    _ = start_thread(ann, 2, "Urgent?")
    (split, _) = (thread_with_proposals(ann, 3), thread_with_proposals(ann, 12))
    for (sibling, number) in [(copy ann, 1), (bo, 2), (cy, 2)] {
      sibling.send(Server.proposals.back(split, number))
    }

    tab = ann.open_tab("/")
    expect tab.texts(css(".progress")) == [
      "No proposals yet",
      "2 proposals, the leading one with 2 of 4 behind it",
      "2 proposals, with no backers yet",
    ]
    expect tab.texts(css(".badge.warning")) == ["Last two days", "You haven't backed a proposal"]
    expect di.send(Server.threads.open()).map(it => it.needs_my_vote) == [false, true, true]
    expect not moderator().send(Server.threads.open()).any(it => it.needs_my_vote)
  })
}
