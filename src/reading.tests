import random
import test_tabs { css }
import server/scenarios { TestClient, kill, start, wait }
import ./helpers { correcting, in_words, invited, start_thread, three_siblings }
import ./main { play }
import ./proposals
import ./replies
import ./threads
import ./time_outs

with scenarios

fn new_counts(reader: TestClient) -> List<Int> {
  reader.send(Server.threads.open()).map(thread => thread.new_count)
}

test "what's happened since someone looked counts as new, for them alone" with test_tabs {
  play(() => {
    (ann, bo) = (invited("Ann"), invited("Bo"))
    id = start_thread(ann)
    ann.send(Server.replies.add(id, "Anyone?"))
    tab = bo.open_tab("/")
    expect tab.texts(css(".badge.new")) == ["2 new"]
    tab.click("Who pays?")
    tab.type("Your reply", "Here.")
    tab.click("Send reply")
    tab.click("All threads")
    expect tab.count(css(".badge.new")) == 0 and new_counts(ann) == [3]
    tab.close()

    _ = ann.send(Server.time_outs.call(id))
    expect new_counts(bo) == [1]
    wait(24h)
    expect new_counts(bo) == [2]
  })
}

test "a mark that's late, or that's ahead of the thread, changes nothing" {
  play(() => {
    ann = invited("Ann")
    id = start_thread(ann)
    for _ in 0..2 { ann.send(Server.replies.add(id, "Anyone?")) }
    for seen in [2, 1, 99] { ann.send(Server.reading.mark(id, seen)) }
    expect new_counts(ann) == [1]
  })
}

test "what comes while a thread's tab is in the background stays new until it's looked at"
    with test_tabs {
  play(() => {
    (ann, bo, cy) = three_siblings()
    id = start_thread(cy, 9)
    _ = cy.send(Server.proposals.add(id, "Hire the aide."))
    tab = bo.open_tab("/threads/{id}")
    tab.hide()
    ann.send(Server.replies.add(id, "That's fair."))
    _ = cy.send(correcting(cy, id, in_words("Hire the aide")))
    wait(1h)
    expect new_counts(bo) == [2]
    tab.show()
    wait(5s)
    expect new_counts(bo) == [0]
  })
}

test "what's new is just what has come since the thread was last on the screen" (seed: u32)
    with test_tabs {
  play(() => {
    (ann, bo) = (invited("Ann"), invited("Bo"))
    id = start_thread(ann)
    tab = bo.open_tab("/threads/{id}")
    var rng = random.new(seed), is_shown = true, unseen = 0
    for _ in 0..12 {
      match rng.below(7) {
        0 | 1 => {
          is_shown = not is_shown
          if is_shown { tab.show() } else { tab.hide() }
        }
        2 | 3 => {
          ann.send(Server.replies.add(id, "Anyone?"))
          unseen += 1
        }
        4 => tab.reload()
        5 if not is_shown => wait(16m)
        else => {
          kill()
          start([])
        }
      }

      wait(20s)
      if is_shown { unseen = 0 }
      expect new_counts(bo) == [unseen]
    }
  })
}
