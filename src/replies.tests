import test_tabs { css }
import server/scenarios { becomes_true, wait }
import ./conversation
import ./helpers {
  invited, march, moderator, new_thread, start_thread, thread_with_proposals, until_end_of, writing,
}
import ./main { play }
import ./proposals
import ./threads { NewThread }
import ./time_outs

with scenarios

test "replies reach everyone's screen, in order and under the right names" with test_tabs {
  play(() => {
    (ann, bo) = (invited("Ann"), invited("Bo"))
    (id, other_id) = (start_thread(ann), start_thread(bo, title: "Who drives?"))
    tab = bo.open_tab("/")
    tab.click("Who pays?")
    tab.type("Your reply", "I can do a third.")
    tab.click("Send reply")
    expect tab.value("Your reply") == ""
    ann.send(Server.replies.add(other_id, "Not me."))
    moderator().send(Server.replies.add(id, "Thank you, Bo."))

    expect becomes_true(15s, () => tab.count(css(".post")) == 3)
    expect tab.texts(css(".post strong")) == ["Ann", "Bo", "Moderator"]
    expect tab.texts(css(".post .prose"))
      == ["The bill has come.", "I can do a third.", "Thank you, Bo."]
    expect tab.texts(css(".post.mine strong")) == ["Bo"]
  })
}

test "a reply is saved once, whatever the network does" with test_tabs {
  play(() => {
    ann = invited("Ann")
    id = start_thread(ann)
    tab = ann.open_tab("/threads/{id}")
    tab.type("Your reply", "Anyone?")
    tab.set_network(each(:lost_request(1), :lost_reply(1), :repeat(5s)))
    tab.click("Send reply")
    wait(45s)
    expect ann.send(Server.conversation.read(id)).entries.size == 1
    expect tab.value("Your reply") == ""
  })
}

test "a thread takes replies until its deadline, and none after" with test_tabs {
  play(() => {
    ann = invited("Ann")
    id = start_thread(ann, 1)
    wait(until_end_of(1) - 1m)
    ann.send(Server.replies.add(id, "Just in time."))
    wait(1m)
    expect ann.send(Server.replies.add(id, "Too late.")) fails e
      and e.message == "This thread has closed."
    expect ann.open_tab("/threads/{id}").count(css("textarea")) == 0
  })
}

test "a thread that doesn't exist can't be read or replied to" with test_tabs {
  play(() => {
    ann = invited("Ann")
    expect ann.open_tab("/threads/7").is_visible("There's no such thread.")
    expect ann.send(Server.replies.add(7, "Hello?")) fails e and e.kind is :not_found
  })
}

test "someone who has used up their quota keeps their typing, and still has their say"
    with test_tabs {
  play(() => {
    (ann, bo) = (invited("Ann"), invited("Bo"))
    id = thread_with_proposals(ann)
    longest = Message.of("a".repeat(10_000)) else never
    for _ in 0..25 { ann.send(Server.replies.add(id, longest)) }
    tab = ann.open_tab("/threads/{id}")
    tab.type("Your reply", "And another thing.")
    tab.click("Send reply")
    expect tab.is_visible(
      "You've written as much as one person can in a thread, so that wasn't sent."
    )
    expect tab.value("Your reply") == "And another thing."

    bo.send(Server.replies.add(id, "That's a lot."))
    ann.send(Server.proposals.back(id, 1))
    _ = ann.send(Server.time_outs.call(id))
    _ = ann.send(writing(id, "I'm sorry."))
  })
}

// A browser takes a second to wrap 10,000 letters that have no space, and the time grows with the
// square of their number.
test "no long text reaches the browser as one unbroken run, and each still reads the same"
    with test_tabs {
  play(() => {
    ann = invited("Ann")
    text = Message.of(each("ص".repeat(10_000), "AV".repeat(5_000))) else never
    id = ann.send(Server.threads.start(NewThread {
      ..new_thread("Who pays?", march(9)),
      opening: text,
    }))

    for reply in [copy text, "Some ordinary words. ".repeat(400).trim()] {
      ann.send(Server.replies.add(id, Message.of(reply) else never))
    }

    pause = ann.send(Server.time_outs.call(id))
    _ = ann.send(writing(id, text))
    moderator().send(Server.time_outs.end_early(id, pause))
    tab = ann.open_tab("/threads/{id}")
    expect tab.count(css(".prose:has(wbr)")) == 3
      and tab.texts(css(".prose:has(wbr)")).all(it => it == text)
    expect tab.count(css(".prose wbr")) >= 3 * 49
  })
}
