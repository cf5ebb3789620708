import test_tabs { css }
import server/scenarios { TestClient, wait }
import ./main { play }
import ./people { invited }
import ./replies
import ./threads { start_thread }
import ./time_outs

with scenarios

fn new_counts(reader: TestClient) -> List<Int> {
  reader.send(Server.threads.open()).map(thread => thread.new_count)
}

test "what's happened since someone looked counts as new, for them alone" with test_tabs {
  play(() => {
    (ann, bo) = (invited("Ann"), invited("Bo"))
    id = start_thread(ann)
    ann.send(Server.replies.add(id, "Anyone?"))
    tab = bo.open_tab("/")
    expect tab.texts(css(".badge.new")) == ["2 new"]
    tab.click("Who pays?")
    tab.type("Your reply", "Here.")
    tab.click("Send reply")
    tab.click("All threads")
    expect tab.count(css(".badge.new")) == 0 and new_counts(ann) == [3]
    tab.close()

    _ = ann.send(Server.time_outs.call(id))
    expect new_counts(bo) == [1]
    wait(24h)
    expect new_counts(bo) == [2]
  })
}

test "a mark that's late, or that's ahead of the thread, changes nothing" {
  play(() => {
    ann = invited("Ann")
    id = start_thread(ann)
    for _ in 0..2 { ann.send(Server.replies.add(id, "Anyone?")) }
    for seen in [2, 1, 99] { ann.send(Server.reading.mark(id, seen)) }
    expect new_counts(ann) == [1]
  })
}
