import tasks
import test_tabs { css }
import server/scenarios { Checkpoint, checkpoint, kill, move_clock, start, wait }
import ./commitments { Answer, Standing }
import ./helpers {
  aide, aide_thread, all_back, cost_of, id_of, in_words, moderator, new_rate, offering, outvote_bo,
  propose, revisit, standings, start_thread, three_siblings, until_end_of, wait_past,
}
import ./main { play }
import ./people
import ./proposals

with scenarios

test "someone who is outvoted is only asked, and can accept after declining" with test_tabs {
  play(() => {
    (ann, bo, cy) = three_siblings()
    id = outvote_bo(ann, cy)
    tab = bo.open_tab("/threads/{id}")
    expect tab.texts(css(".standing")) == ["Agreed", "Asked", "Agreed", "Asked"]
    tab.click("Accept Drive to dialysis on Fridays")
    tab.click("Accept it")
    tab.click("Decline $600.00 a month")
    expect tab.texts(css(".standing")) == ["Agreed", "Declined", "Agreed", "Agreed"]
    expect tab.texts(css(".item button")) == ["Accept"]
    tab.click("Accept $600.00 a month")
    tab.click("Accept it")
    expect standings(ann, id) == [:agreed, :agreed, :agreed, :agreed]
    expect tab.count(css(".item button")) == 0

    bo.send(Server.consent.answer(id, 1, :accepted))
    for (sibling, position) in [(bo, 1), (ann, 0)] {
      expect sibling.send(Server.consent.answer(id, position, :declined)) fails e
        and e.message == "That's agreed, so it can't be declined."
    }
  })
}

test "nobody answers for someone else, or before the thread is decided" with test_tabs {
  play(() => {
    (ann, bo, cy) = three_siblings()
    (id, open) = (outvote_bo(ann, cy), start_thread(ann, 20))
    _ = propose(ann, open, offering(aide()), backers: [copy ann])
    for other in [copy ann, moderator()] {
      for given in Answer.all {
        expect other.send(Server.consent.answer(id, 1, given)) fails e and e.kind is :forbidden
      }

      expect other.open_tab("/threads/{id}").count(css(".item button")) == 0
    }

    expect bo.send(Server.consent.answer(open, 1, :accepted)) fails e and e.kind is :invalid
    for position in [-1, 4] {
      expect bo.send(Server.consent.answer(id, position, :accepted)) fails e
        and e.kind is :not_found
    }

    expect standings(ann, id) == [:agreed, :asked, :agreed, :asked]
  })
}

test "making a proposal, or backing another, isn't agreeing to it, and Parent's funds always agree" {
  play(() => {
    (ann, bo, cy) = three_siblings()
    id = start_thread(ann, 9)
    cost = cost_of("10", :monthly, [("Bo", "4"), ("funds", "6")])
    _ = bo.send(Server.proposals.add(id, "We share it.", cost))
    bo.send(Server.proposals.back(id, 1))
    _ = propose(bo, id, in_words("Stop the aide"), backers: [copy bo])
    all_back([copy ann, cy], id)
    wait_past(9)
    expect standings(ann, id) == [:asked, :agreed]
  })
}

test "someone who was made a moderator answers only once they're a sibling again" with test_tabs {
  play(() => {
    (ann, bo, cy) = three_siblings()
    id = outvote_bo(ann, cy)
    moderator().send(Server.people.set_role(id_of("Bo"), :moderator))
    expect bo.send(Server.consent.answer(id, 1, :accepted)) fails e and e.kind is :forbidden
    expect bo.open_tab("/threads/{id}").count(css(".item button")) == 0
    moderator().send(Server.people.set_role(id_of("Bo"), :sibling))
    bo.send(Server.consent.answer(id, 1, :accepted))
  })
}

test "a replaced decision's answers still show, and stop changing at the revisit's deadline"
    with test_tabs {
  play(() => {
    (ann, bo, cy) = three_siblings()
    id = outvote_bo(ann, cy)
    bo.send(Server.consent.answer(id, 1, :declined))
    _ = propose(ann, revisit(ann, id, 20), new_rate(), backers: [copy ann, cy])
    move_clock(until_end_of(20))  // The job takes up to two seconds to notice.
    accepting = Server.consent.answer(id, each(1, 3), :accepted)
    expect bo.send(accepting) fails e and e.message.contains("Try again in a moment.")
    wait(5s)
    expect bo.send(accepting) fails e and e.message == "That decision has been replaced."
    tab = bo.open_tab("/threads/{id}")
    expect tab.texts(css(".standing")) == ["Agreed", "Declined", "Agreed", "Asked"]
    expect tab.count(css(".item button")) == 0
  })
}

test "if accepting races declining and a replacement, what was accepted stays agreed" {
  play(() => {
    (ann, bo, cy) = three_siblings()
    id = outvote_bo(ann, cy)
    next = revisit(ann, id, 20)
    _ = propose(ann, next, in_words("Stop the aide"), backers: [copy ann, copy bo])
    simulate(only: [], () => {
      statuses = tasks.map_index(3, i => match i {
        0 => bo.post_call(Server.consent.answer(id, 1, :accepted)).status()
        1 => bo.post_call(Server.consent.answer(id, 1, :declined)).status()
        else => cy.post_call(Server.proposals.back(next, 1)).status()
      })

      expected: Standing = match statuses {
        [200, 200 | 400, 200] => :agreed
        [400, 200, 200] => :declined
        [400, 400, 200] => :asked
        else => panic("{statuses}")
      }

      expect standings(ann, id)[1] == expected
    })
  })
}

// The first line of each closing mail that has gone to someone.
fn closing_mail(name: Str, since: Checkpoint) -> List<Text> {
  lines = since.outgoing_calls("MAIL {name}@example.com").map(it => copy it.body.lines()[0])
  lines.filter(it => it.starts_with("This thread has closed."))
}

const plain_mail = "This thread has closed. You can see how it came out."
const asking_mail = "{plain_mail} Something is asked of you, which only you can accept or decline."

test "the closing mail and the home page say that something is asked, until it's all answered"
    with test_tabs {
  play(() => {
    (ann, bo, cy) = three_siblings()
    since = checkpoint()
    id = outvote_bo(ann, cy)
    expect closing_mail("bo", since) == [asking_mail]
    for name in ["ann", "cy", "admin"] { expect closing_mail(name, since) == [plain_mail] }
    expect not since.outgoing_calls("MAIL").any(it => it.text.contains("dialysis"))
    expect ann.open_tab("/").count(css(".asked")) == 0

    bo.send(Server.consent.answer(id, 3, :accepted))
    tab = bo.open_tab("/")
    expect tab.texts(css(".asked")) == ["Something is asked of you in The aide"]
    tab.click("The aide")
    tab.click("Decline $600.00 a month")
    tab.click("All threads")
    expect tab.count(css(".asked")) == 0
  })
}

test "after an outage, nobody is asked for something that's already replaced" {
  play(() => {
    (ann, bo, cy) = three_siblings()
    first = aide_thread(ann, backers: [copy ann, copy bo, copy cy])
    (anns_day, bos_day, is_bos_backed) = (each(20, 21), each(20, 21), each(true, false))
    (anns, bos) = (revisit(ann, first, anns_day), revisit(bo, first, bos_day))
    _ = propose(ann, anns, new_rate(), backers: [copy ann, copy cy])
    if is_bos_backed {
      _ = propose(bo, bos, in_words("Stop the aide"), backers: [copy bo, cy])
    }

    wait_past(18)
    since = checkpoint()
    kill()
    wait_past(21)
    start([])
    wait(1m)
    if is_bos_backed and bos_day >= anns_day {
      expect closing_mail("bo", since) == [plain_mail, plain_mail]
      expect bo.send(Server.consent.asked_of_me()).is_empty()
    } else {
      expect closing_mail("bo", since).sorted() == [plain_mail, asking_mail]
      expect bo.send(Server.consent.asked_of_me()).map(it => it.id) == [anns]
    }
  })
}
