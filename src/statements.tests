import tasks
import test_tabs { css }
import server/scenarios {
  TestClient, anonymous, becomes_true, checkpoint, kill, move_clock, set_disk_fault, start, wait,
}
import server/two_worlds
import ./conversation
import ./helpers { id_of, invited, moderator, sign_in_by_form, start_thread, writing }
import ./main { play }
import ./people
import ./time_outs

with scenarios

// Starts a thread and calls its first time-out. Returns the thread's id.
fn paused_thread(sibling: TestClient) -> Int {
  id = start_thread(sibling)
  _ = sibling.send(Server.time_outs.call(id))
  id
}

// The statements that someone is sent, by time-out.
fn statements_for(reader: TestClient, thread_id: Int) -> List<List<Text>> {
  reader.send(Server.conversation.read(thread_id)).entries.filter_map(entry => {
    :time_out(pause) = entry else return none
    pause.statements.map(it => "{it.author}: {it.text}")
  })
}

test "statements are written and revised in private, and then appear together" with test_tabs {
  play(() => {
    (cy, ann, bo) = (invited("Cy"), invited("Ann"), invited("Bo"))
    id = paused_thread(ann)
    _ = cy.send(writing(id, "I feel left out."))
    (anns, bos) = (ann.open_tab("/threads/{id}"), bo.open_tab("/threads/{id}"))
    roses = moderator().open_tab("/threads/{id}")
    for text in ["I'm furious.", "I'm exhausted."] {
      anns.type("Your private statement", text)
      expect anns.is_visible("Not saved yet")
      anns.click("Save statement")
      expect anns.is_visible("Saved and sealed")
    }

    anns.reload()
    expect anns.value("Your private statement") == "I'm exhausted."
    expect bos.value("Your private statement") == "" and not roses.is_visible("Save statement")
    for tab in [bos, roses] {
      expect not ["left out", "furious", "exhausted"].any(it => tab.received_text().contains(it))
    }

    move_clock(24h)
    for tab in [anns, bos, roses] {
      expect becomes_true(15s, () => tab.count(css(".statement")) > 0)
      expect tab.texts(css(".statement strong")) == ["Ann", "Cy"]
      expect tab.texts(css(".statement .prose")) == ["I'm exhausted.", "I feel left out."]
    }
  })
}

test "a statement that's taken back never appears" with test_tabs {
  play(() => {
    ann = invited("Ann")
    id = paused_thread(ann)
    _ = ann.send(writing(id, "I'm furious."))
    tab = ann.open_tab("/threads/{id}")
    tab.type("Your private statement", "")
    tab.click("Save statement")
    moderator().send(Server.time_outs.end_early(id, 1))
    expect becomes_true(15s, () => tab.is_visible("Nobody wrote a statement."))
  })
}

test "if the pause is ended while someone is typing, only they see what wasn't saved"
    with test_tabs {
  play(() => {
    ann = invited("Ann")
    id = paused_thread(ann)
    _ = ann.send(writing(id, "First thoughts."))
    tab = ann.open_tab("/threads/{id}")
    tab.type("Your private statement", "Second thoughts.")
    moderator().send(Server.time_outs.end_early(id, 1))
    expect becomes_true(15s, () => tab.texts(css(".statement .prose")) == ["First thoughts."])
    expect tab.has_text(css("body"), "Second thoughts.")
  })
}

test "statements stay sealed to the last minute, and through a restart" {
  play(() => {
    (ann, bo) = (invited("Ann"), invited("Bo"))
    id = paused_thread(ann)
    _ = ann.send(writing(id, "I'm tired."))
    _ = bo.send(writing(id, "I'm broke."))
    kill()
    start([])
    wait(23h + 59m)
    expect statements_for(bo, id) == [["Bo: I'm broke."]]
    expect statements_for(moderator(), id) == [[]]
    wait(1m)
    expect statements_for(moderator(), id) == [["Ann: I'm tired.", "Bo: I'm broke."]]
  })
}

test "a statement can't be changed once it has appeared, or slip into the next pause" {
  play(() => {
    (ann, bo) = (invited("Ann"), invited("Bo"))
    id = paused_thread(ann)
    _ = ann.send(writing(id, "First."))
    if each(true, false) { wait(24h) } else { moderator().send(Server.time_outs.end_early(id, 1)) }
    _ = bo.send(Server.time_outs.call(id))
    for late in [writing(id, "Revised.", was: "First."), writing(id, none, was: "First.")] {
      expect ann.send(late) fails e and e.message == "That pause is already over."
    }

    _ = ann.send(writing(id, "Second.", number: 2))
    expect statements_for(bo, id) == [["Ann: First."], []]
  })
}

test "a statement that's taken back at the last moment isn't shown while the disk catches up" {
  play(() => {
    (ann, bo) = (invited("Ann"), invited("Bo"))
    id = paused_thread(ann)
    _ = ann.send(writing(id, "I'm furious."))
    wait(24h - 2s)
    set_disk_fault(:slow(4s))
    _ = tasks.map_index(2, i => {
      if i == 0 {
        expect ann.send(writing(id, none, was: "I'm furious.")) is none
      } else {
        wait(3s)
        expect statements_for(bo, id) == [[]]
      }
    })
  })
}

test "until a pause's end has been saved, the page doesn't say that nobody wrote" with test_tabs {
  play(() => {
    (ann, bo) = (invited("Ann"), invited("Bo"))
    id = paused_thread(ann)
    _ = ann.send(writing(id, "I'm tired."))
    wait(24h - 2s)
    set_disk_fault(:slow(10s))
    wait(3s)
    tab = bo.open_tab("/threads/{id}")
    expect tab.texts(css(".pause.past > p")) == ["Any statements will appear in a moment."]
    set_disk_fault(:ok)
    expect becomes_true(1m, () => tab.texts(css(".statement .prose")) == ["I'm tired."])
  })
}

test "if the clock is set back, nobody who has read the statements can still write their own" {
  play(() => {
    (ann, bo) = (invited("Ann"), invited("Bo"))
    id = paused_thread(ann)
    _ = ann.send(writing(id, "I'm furious."))
    move_clock(24h)
    wait(each(0s, 5s))  // The job that ends the pause comes between these.
    has_read = statements_for(bo, id) == [["Ann: I'm furious."]]
    move_clock(-10m)
    has_written = bo.post_call(writing(id, "So am I.")).status() == 200
    expect has_read != has_written
  })
}

test "only a sibling writes a statement, and only during a pause" {
  play(() => {
    ann = invited("Ann")
    expect ann.send(writing(start_thread(ann), "Early.")) fails e and e.kind is :invalid
    expect moderator().send(writing(paused_thread(ann), "Me too.")) fails e and e.kind is :forbidden
  })
}

test "a revision from one device doesn't overwrite one from another" {
  play(() => {
    ann = invited("Ann")
    id = paused_thread(ann)
    _ = ann.send(writing(id, "From my phone."))
    expect ann.send(writing(id, "From my laptop.")) fails e and e.code == "changed_elsewhere"
    expect statements_for(ann, id) == [["Ann: From my phone."]]
  })
}

test "a statement keeps its seal, and still appears, if its author is removed" {
  play(() => {
    (ann, bo) = (invited("Ann"), invited("Bo"))
    id = paused_thread(ann)
    _ = ann.send(writing(id, "Goodbye."))
    moderator().send(Server.people.set_removed(id_of("Ann"), true))
    expect statements_for(bo, id) == [[]]
    wait(24h)
    expect statements_for(bo, id) == [["Ann: Goodbye."]]
  })
}

test "a half-written statement outlasts a reload, but not a sign-out" with test_tabs {
  play(() => {
    ann = invited("Ann")
    address = "/threads/{paused_thread(ann)}"
    tab = ann.open_tab(address)
    tab.type("Your private statement", "I'm exhau")
    tab.reload()
    expect tab.value("Your private statement") == "I'm exhau"
    tab.click("Your menu")
    tab.click("Sign out")
    sign_in_by_form(tab, "ann", "a-password")
    tab.visit(address)
    expect tab.value("Your private statement") == "" and not tab.screen().contains("exhau")
  })
}

// This runs once with Ann's statement and once without. The others then make every call, including
// any that's added later, and the test fails if any of their replies differ.
test "during the pause, nobody else can even tell whether Ann has written a statement" {
  set_time_limit(5m)
  two_worlds.run(
    play,
    worlds => {
      (ann, bo, rose) = (invited("Ann"), invited("Bo"), moderator())
      id = paused_thread(ann)
      _ = worlds.secretly(
        owner: ann,
        outsiders: [copy bo, copy rose, anonymous()],
        () => ann.post_call(writing(id, "I'm exhausted.")),
      )

      _ = bo.post_call(writing(id, "Is this it?", was: "I'm exhausted."))
      _ = bo.send(writing(id, "I'm sorry."))
      bo.send(Server.time_outs.set_ready(id, 1, true))
      for outsider in [copy bo, rose] { _ = outsider.send(Server.conversation.read(id)) }

      // Bo's would hide a reply that only tells whether anyone has written one.
      _ = bo.send(writing(id, none, was: "I'm sorry."))
    },
    except: ["POST /_calls/time_outs/end_early"],
  )
}

// The first pause's statements are out by now, which mustn't let the second's through.
test "in a second pause, nobody else can tell whether Ann has written, revised or removed hers" {
  set_time_limit(5m)
  (furious, exhausted) = (Message.of("I'm furious."), Message.of("I'm exhausted."))
  edits: List<(Message?, Message?)> = [(none, exhausted), (furious, exhausted), (furious, none)]
  (was, text) = each(edits)
  two_worlds.run(
    play,
    worlds => {
      (ann, bo, rose) = (invited("Ann"), invited("Bo"), moderator())
      id = paused_thread(ann)
      _ = ann.send(writing(id, "Last time."))
      rose.send(Server.time_outs.end_early(id, 1))
      number = bo.send(Server.time_outs.call(id))
      _ = ann.send(writing(id, was, number: number))
      _ = worlds.secretly(
        owner: ann,
        outsiders: [copy bo, copy rose, anonymous()],
        () => ann.post_call(writing(id, text, was: was, number: number)),
      )

      _ = bo.post_call(writing(id, "Is this it?", was: furious, number: number))
      _ = bo.send(writing(id, "I'm sorry.", number: number))
      bo.send(Server.time_outs.set_ready(id, number, true))
      _ = bo.send(writing(id, none, was: "I'm sorry.", number: number))
      move_clock(23h + 50m)
      for outsider in [bo, rose] { _ = outsider.send(Server.conversation.read(id)) }
    },
    except: ["POST /_calls/time_outs/end_early"],
  )
}

// two_worlds doesn't compare the mail, the log, or what's pushed to an open tab.
test "writing, revising or removing a statement sends nothing to anyone else" with test_tabs {
  play(() => {
    (ann, bo) = (invited("Ann"), invited("Bo"))
    id = paused_thread(ann)
    tabs = [bo.open_tab("/threads/{id}"), moderator().open_tab("/")]
    wait(27s)  // A tab gets a heartbeat every 25 seconds, so the rest of this falls between two.
    (since, received) = (checkpoint(), tabs.map(tab => tab.received_text()))
    _ = ann.send(writing(id, "I'm furious."))
    wait(5s)
    _ = ann.send(writing(id, "I'm exhausted.", was: "I'm furious."))
    wait(5s)
    _ = ann.send(writing(id, none, was: "I'm exhausted."))
    wait(5s)
    expect tabs.map(tab => tab.received_text()) == received
    ann.send(Server.time_outs.set_ready(id, 1, true))  // which isn't a secret
    wait(5s)
    expect tabs[0].received_text() != received[0]

    wait(20s)
    expect since.outgoing_calls("MAIL").is_empty()
    expect ["furious", "exhausted"].all(word => since.places_reached(word).is_empty())
  })
}

test "the mail that goes out during a pause, and at its end, is the same with a statement or none" {
  play(() => {
    (ann, bo) = (invited("Ann"), invited("Bo"))
    id = start_thread(ann)
    wait(20s)
    since = checkpoint()
    _ = ann.send(Server.time_outs.call(id))
    if each(true, false) { _ = ann.send(writing(id, "I'm exhausted.")) }
    wait(20s)
    _ = start_thread(ann, title: "Who drives?")
    wait(25h)
    letters = since.outgoing_calls("MAIL bo@example.com").map(it => copy it.body.lines()[0])
    expect letters == [
      "This thread is paused until Tuesday, March 2 at 9:00 AM UTC. Meanwhile, each sibling may write one private statement.",
      "There's a new thread, which closes on Wednesday, March 10 at 11:59 PM UTC.",
      "Any statements have appeared, and replies are open again.",
    ]
    expect since.places_reached("exhausted").is_empty()
  })
}
