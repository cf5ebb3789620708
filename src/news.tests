import test_tabs
import server/scenarios {
  anonymous, checkpoint, kill, last_as_reply, move_clock, set_peer, start, wait,
}
import ./account
import ./conversation
import ./helpers {
  all_back, id_of, invited, mailed_code, moderator, move_family_to, named_rose, start_thread,
  subjects, support, thread_with_proposals, three_siblings, until_end_of, wait_past, writing,
}
import ./main { play }
import ./people
import ./proposals
import ./reset
import ./time_outs

with scenarios

test "the family hears as a thread starts, pauses, resumes, runs short of time and closes" {
  play(() => {
    (ann, _) = (invited("Ann"), invited("Bo"))
    move_family_to("Europe/Berlin")
    since = checkpoint()
    id = start_thread(ann)
    wait(1m)
    _ = ann.send(Server.time_outs.call(id))
    _ = ann.send(writing(id, "I'm exhausted."))
    expect subjects("bo", since) == ["To decide: Who pays?", "Time-out: Who pays?"]
    letter = last_as_reply(since.outgoing_calls("MAIL bo@example.com"))
    expect letter.contains("until Tuesday, March 2 at 10:01 AM CET")
    expect letter.contains("https://app.example/threads/{id}")

    wait(until_end_of(8) - 90m)  // In Berlin, the last two days begin in half an hour.
    expect subjects("ann", since) == ["The pause is over: Who pays?"]
    wait(1h)
    expect subjects("ann", since)[1..] == ["Two days left: Who pays?"]
    wait(48h)
    expect subjects("ann", since)[2..] == ["Closed: Who pays?"]
    expect not since.outgoing_calls("MAIL").any(call => call.text.contains("exhausted"))
  })
}

test "a pause that's ended early is announced once, and a decided thread needs no reminder" {
  play(() => {
    ann = invited("Ann")
    id = thread_with_proposals(ann)
    since = checkpoint()
    moderator().send(Server.time_outs.end_early(id, ann.send(Server.time_outs.call(id))))
    wait(1m)
    ann.send(Server.proposals.back(id, 1))
    wait_past(11)
    expect subjects("ann", since) == ["The pause is over: Who pays?"]
    expect subjects("admin", since).count(it => it == "Closed: Who pays?") == 1
  })
}

test "nothing goes to someone who has turned it off, been removed or not yet accepted"
    with test_tabs {
  play(() => {
    (ann, bo, _) = three_siblings()
    bo.open_tab("/account").click("Email me when a thread needs me")
    moderator().send(Server.people.set_removed(id_of("Cy"), true))
    moderator().send(Server.people.invite("Di", "di@example.com", :sibling))
    wait(20s)
    since = checkpoint()
    _ = start_thread(ann, title: "Who\r\nBcc: pays?")
    expect subjects("admin", since) == ["To decide: Who Bcc: pays?"]
    expect since.outgoing_calls("MAIL").size == 1
  })
}

test "a time-out works while the mail relay is down, and its news goes out later" {
  play(() => {
    ann = invited("Ann")
    id = start_thread(ann)
    wait(20s)
    set_peer("smtp", :down)
    _ = ann.send(Server.time_outs.call(id))
    wait(1m)
    since = checkpoint()
    set_peer("smtp", :ok)
    wait(11m)
    expect subjects("admin", since) == ["Time-out: Who pays?"]
  })
}

test "nobody is told that replies are open again in a thread that closed during an outage" {
  play(() => {
    ann = invited("Ann")
    _ = ann.send(Server.time_outs.call(start_thread(ann, 4)))
    wait(1m)
    kill()
    wait_past(5)
    since = checkpoint()
    start([])
    expect subjects("ann", since) == ["Closed: Who pays?"]
  })
}

// The pause ends after one day, the last two days begin after 7.6, and the deadline is after 9.6.
test "however late the jobs run, each mail says what's true of the thread by then" {
  play(() => {
    (ann, rose) = (invited("Ann"), moderator())
    id = start_thread(ann)
    _ = ann.send(Server.time_outs.call(id))
    wait(1m)
    since = checkpoint()
    move_clock(each(0..=11) * 24h)
    if each(false, true) { _ = ann.post_call(Server.time_outs.call(id)) }
    (sent, thread) = (subjects("admin", since), rose.send(Server.conversation.read(id)))
    for subject in sent {
      expect match subject.cut(':').0 {
        "Time-out" => thread.is_paused
        "The pause is over" => not thread.is_paused and not thread.is_closed
        "Two days left" => not thread.is_closed
        "Closed" => thread.is_closed
        else => false
      }
    }

    expect thread.is_paused or not sent.is_empty()
  })
}

test "a removal is mailed once, to whoever was removed and the others who take mail" {
  play(() => {
    (ann, bo, _) = three_siblings()
    bo.send(Server.account.set_wants_mail(false))
    (rose, since) = (named_rose(), checkpoint())
    for _ in 0..2 {
      rose.send(Server.people.set_removed(id_of("Cy"), true))
      for name in ["ann", "cy"] { expect subjects(name, since) == ["Family: Rose removed Cy"] }
      expect since.outgoing_calls("MAIL").size == 2
    }

    _ = start_thread(ann)
    expect subjects("cy", since) == ["Family: Rose removed Cy"]
  })
}

test "the siblings hear of an invitation that changes a count, and of its being taken back" {
  play(() => {
    (ann, bo, _) = three_siblings()
    id = thread_with_proposals(ann, 9)
    all_back([copy ann, bo], id)
    (rose, since) = (named_rose(), checkpoint())
    rose.send(Server.people.invite("Di", "di@example.com", :sibling))
    expect support(ann, id) == "2 of 4"
    wait(20s)
    rose.send(Server.people.withdraw(id_of("Di")))
    expect support(ann, id) == "2 of 3"
    for name in ["ann", "bo", "cy"] {
      expect subjects(name, since)
        == ["Family: Rose invited Di as a sibling", "Family: Rose took back Di's invitation"]
    }

    expect subjects("di", since).size == 1 and subjects("admin", since).is_empty()
    expect last_as_reply(since.outgoing_calls("MAIL cy@example.com"))
      .contains("On Monday, March 1 at 9:00 AM UTC, Rose took back Di's invitation.")
  })
}

test "a change is heard of after a long outage, but not by someone who accepted meanwhile" {
  play(() => {
    (_, _, before) = (invited("Ann"), invited("Bo"), checkpoint())
    moderator().send(Server.people.invite("Di", "di@example.com", :sibling))
    (code, rose) = (mailed_code("Di", before), named_rose())
    set_peer("smtp", :down)
    rose.send(Server.people.set_role(id_of("Bo"), :moderator))
    anonymous().send(Server.reset.set_password(code, "a-password"))
    wait(4 * 24h)
    since = checkpoint()
    set_peer("smtp", :ok)
    wait(15m)
    expect subjects("ann", since) == ["Family: Rose made Bo a moderator"]
    expect subjects("di", since).is_empty()
  })
}

test "the mail that announces a thread says if it's urgent" {
  play(() => {
    (ann, _) = (invited("Ann"), invited("Bo"))
    wait(20s)
    (since, day) = (checkpoint(), each(4, 5))
    _ = start_thread(ann, day)
    expect subjects("bo", since)
      == [if day == 4 { "To decide urgently: Who pays?" } else { "To decide: Who pays?" }]
    letter = last_as_reply(since.outgoing_calls("MAIL bo@example.com"))
    expect letter.contains("It's urgent, so it needs everyone") == (day == 4)
  })
}
