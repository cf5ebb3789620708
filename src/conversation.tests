// These scenes follow a time-out on each person's screen. An open tab keeps calling the server, so
// they skip a day with `move_clock` while there is one.
import test_tabs { BrowserTab, css }
import server/scenarios { becomes_true, move_clock, wait }
import ./helpers { id_of, invited, moderator, start_thread, three_siblings, until_end_of }
import ./main { play }
import ./people
import ./replies
import ./time_outs

with scenarios

test "a time-out shows on everyone's screen, and the thread reopens by itself" with test_tabs {
  play(() => {
    (ann, bo) = (invited("Ann"), invited("Bo"))
    address = "/threads/{start_thread(ann)}"
    (anns, bos) = (ann.open_tab(address), bo.open_tab(address))
    expect anns.is_visible("You have 2 time-outs left this month.")
    anns.click("Call a time-out")
    expect anns.has_text(css("dialog"), "This uses one of your two time-outs for the month.")
    anns.click("Pause for a day")
    expect becomes_true(15s, () => bos.is_visible("Ann called a time-out"))
    expect bos.has_text(css(".pause.running"), "on Tue, Mar 2 at 9:00")
    expect not bos.is_visible("Send reply")

    move_clock(24h)
    expect becomes_true(15s, () => bos.is_enabled("Send reply"))
    expect bos.has_text(css(".pause.past"), "It ended on Tue, Mar 2 at 9:00")
    expect bos.is_visible("You have 2 time-outs left this month.")
    expect becomes_true(15s, () => anns.is_visible("You have 1 time-out left this month."))
    anns.click("Call a time-out")
    expect anns.has_text(css("dialog"), "This uses your last time-out for the month.")
  })
}

test "a reply that a time-out overtakes is refused, and is kept for later" with test_tabs {
  play(() => {
    (ann, bo) = (invited("Ann"), invited("Bo"))
    id = start_thread(ann)
    tab = bo.open_tab("/threads/{id}")
    tab.type("Your reply", "You never visit!")
    tab.set_network(:late_request(2s))
    tab.click("Send reply")
    _ = ann.send(Server.time_outs.call(id))
    refusal = "This thread is paused for a time-out, so that wasn't sent."
    expect becomes_true(15s, () => tab.is_visible(refusal) and tab.is_disabled("Send reply"))
    expect tab.value("Your reply") == "You never visit!"
    expect ann.send(Server.conversation.read(id)).entries.all(entry => entry is :time_out(_))
  })
}

test "replies and time-outs are shown in the order in which they happened" with test_tabs {
  play(() => {
    (ann, bo) = (invited("Ann"), invited("Bo"))
    id = start_thread(ann)
    for sibling in [copy bo, copy ann] {
      sibling.send(Server.replies.add(id, "Well?"))
      _ = sibling.send(Server.time_outs.call(id))
      wait(25h)
    }

    expect ann.open_tab("/threads/{id}").texts(css(".post strong, .pause h2"))
      == ["Ann", "Bo", "Bo called a time-out", "Ann", "Ann called a time-out"]
  })
}

test "the button goes off, and says why, once it's too late for a time-out" with test_tabs {
  play(() => {
    ann = invited("Ann")
    address = "/threads/{start_thread(ann, 4)}"
    wait(until_end_of(1) - 2m)
    tab = ann.open_tab(address)
    expect tab.is_enabled("Call a time-out")
    wait(4m)
    expect tab.is_disabled("Call a time-out")
    expect tab.is_visible("A time-out now would reach into the last two days before the deadline.")
    expect moderator().open_tab(address).count(css(".time-out-button")) == 0
  })
}

test "the first screen shows what's paused, and each sibling's time-outs" with test_tabs {
  play(() => {
    (cy, ann, _) = (invited("Cy"), invited("Ann"), invited("Bo"))
    _ = invited("Di")
    moderator().send(Server.people.set_removed(id_of("Di"), true))
    for sibling in [copy ann, copy ann] {
      _ = sibling.send(Server.time_outs.call(start_thread(ann)))
    }

    wait(25h)
    _ = cy.send(Server.time_outs.call(start_thread(ann, 20, "Who drives?")))
    tab = ann.open_tab("/")
    expect tab.texts(css(".thread-card:has(.paused) h2")) == ["Who drives?"]
    expect tab.is_visible("Time-outs left in March")
    expect tab.texts(css(".roster .name")) == ["Ann", "Bo", "Cy", "Moderator"]
    for (name, left) in [("Ann", 0), ("Bo", 2), ("Cy", 1)] {
      expect tab.count(css("[aria-label='{name} has {left} left'] .token:not(.spent)")) == left
      expect tab.count(css("[aria-label='{name} has {left} left'] .spent")) == 2 - left
    }
  })
}

test "siblings say that they're ready, and the moderator ends the pause early" with test_tabs {
  play(() => {
    (ann, bo, _) = three_siblings()
    id = start_thread(ann)
    number = ann.send(Server.time_outs.call(id))
    (bos, roses) = (bo.open_tab("/threads/{id}"), moderator().open_tab("/threads/{id}"))
    expect not bos.is_visible("End the pause now") and roses.count(css("[role=switch]")) == 0
    bos.click("I'm ready to talk again")
    ann.send(Server.time_outs.set_ready(id, number, true))
    expect becomes_true(15s, () => roses.is_visible("Ready to talk again: Ann and Bo (2 of 3)."))
    bos.click("I'm ready to talk again")
    expect becomes_true(15s, () => roses.is_visible("Ready to talk again: Ann (1 of 3)."))
    expect not bos.is_checked("I'm ready to talk again")
    moderator().send(Server.people.set_removed(id_of("Cy"), true))
    expect becomes_true(15s, () => roses.is_visible("Still counted, but can no longer vote: Cy."))
    expect roses.is_visible("Ready to talk again: Ann (1 of 3).")

    roses.click("End the pause now")
    roses.click("End it for everyone")
    expect becomes_true(15s, () => bos.is_enabled("Send reply"))
    expect bos.has_text(css(".pause.past"), "Moderator ended it early, on Mon, Mar 1 at 9:00")
  })
}

// Where a part of the timeline begins, and how wide it is.
fn span(tab: BrowserTab, part: Str) -> List<Text> {
  ["x", "width"].map(name => tab.attribute(css("rect.{part}"), name) else "")
}

test "the timeline shows the pause, the last two days and now, in proportion" with test_tabs {
  play(() => {
    ann = invited("Ann")
    wait(until_end_of(1))
    id = start_thread(ann, 11)  // so that it runs for ten days
    wait(72h)
    _ = ann.send(Server.time_outs.call(id))
    wait(48h)
    tab = ann.open_tab("/threads/{id}")
    expect span(tab, "paused") == ["30.0%", "10.0%"] and span(tab, "final") == ["80.0%", "20.0%"]
    expect span(tab, "elapsed") == ["0.0%", "50.0%"]
    expect tab.attribute(css("circle.today"), "cx") == "50.0%"
    expect tab.has_text(css(".timeline hgroup"), "Thu, Mar 11 at 11:59")
    expect tab.has_text(css(".timeline small"), "can be called until Mon, Mar 8 at 11:59")
  })
}

test "a thread that's due today is all in its last two days" with test_tabs {
  play(() => {
    ann = invited("Ann")
    tab = ann.open_tab("/threads/{start_thread(ann, 1)}")
    expect span(tab, "final") == ["0.0%", "100.0%"]
    expect tab.is_visible("It's too close to the deadline for a new time-out.")
  })
}
