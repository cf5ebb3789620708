import tasks
import server/scenarios { TestClient, kill, start, wait }
import ./helpers {
  invited, march, moderator, move_family_to, new_thread, signed_in, start_thread, three_siblings,
  until_end_of,
}
import ./main { play }
import ./replies
import ./threads

with scenarios

// A thread that's far enough off for any time-out in March or April.
fn distant_thread(starter: TestClient) -> Int {
  starter.send(Server.threads.start(new_thread("Summer?", march(1).plus_months(4) else never)))
}

// Returns why the time-out was refused, or "" if it wasn't.
fn try_time_out(sibling: TestClient, thread_id: Int) -> Text {
  _ = sibling.send(Server.time_outs.call(thread_id)) catch e { return e.message }
  ""
}

const overlaps = "This thread is already paused, and time-outs can't overlap."
const too_late = "A time-out now would reach into the last two days before the deadline."
const none_left = "You've used both of your time-outs this month."

test "a time-out stops everyone's replies in its own thread, for a day" {
  play(() => {
    (ann, bo) = (invited("Ann"), invited("Bo"))
    (id, other_id) = (start_thread(ann), start_thread(ann))
    expect try_time_out(ann, id) == ""
    bo.send(Server.replies.add(other_id, "This one is still open."))

    wait(23h + 59m)
    for person in [copy ann, copy bo, moderator()] {
      expect person.send(Server.replies.add(id, "But listen!")) fails e
        and e.message == "This thread is paused for a time-out, so that wasn't sent."
    }

    wait(1m)
    bo.send(Server.replies.add(id, "I've slept on it."))
  })
}

test "each sibling has two time-outs a month across all threads, and they don't carry over" {
  play(() => {
    (ann, bo) = (invited("Ann"), invited("Bo"))
    ids = List.filled_by(3, _ => distant_thread(ann))
    expect ids.map(id => try_time_out(ann, id)) == ["", "", none_left]
    expect try_time_out(bo, ids[2]) == ""

    wait(29 * 24h)
    expect try_time_out(ann, ids[0]) == none_left
    wait(2 * 24h)
    expect ids.map(id => try_time_out(signed_in("Bo"), id)) == ["", "", none_left]
  })
}

test "a new month begins at midnight where the family lives" {
  play(() => {
    ann = invited("Ann")
    move_family_to("Asia/Tokyo")
    ids = List.filled_by(3, _ => distant_thread(ann))
    expect try_time_out(ann, ids[0]) == "" and try_time_out(ann, ids[1]) == ""
    wait(30 * 24h + 5h + 58m)  // It's now 23:58 on March 31 in Tokyo.
    expect try_time_out(signed_in("Ann"), ids[2]) == none_left
    wait(2m)
    expect try_time_out(signed_in("Ann"), ids[2]) == ""
  })
}

test "the last moment for a time-out is three days before the deadline" {
  play(() => {
    ann = invited("Ann")
    (id, other_id) = (start_thread(ann, 4), start_thread(ann, 4))
    wait(until_end_of(1) - 1m)
    expect try_time_out(ann, id) == ""
    wait(1m)
    expect try_time_out(ann, other_id) == too_late
    wait(until_end_of(4))
    expect try_time_out(ann, other_id) == "This thread has closed."
  })
}

test "a refused time-out costs nothing" {
  play(() => {
    (ann, bo) = (invited("Ann"), invited("Bo"))
    (paused, urgent) = (start_thread(ann), start_thread(ann, 2))
    expect try_time_out(ann, paused) == ""
    expect [paused, urgent, 99].map(id => try_time_out(bo, id))
      == [overlaps, too_late, "There's no such thread."]
    expect List.filled_by(3, _ => try_time_out(bo, start_thread(bo))) == ["", "", none_left]
  })
}

test "the moderator has no time-outs" {
  play(() => {
    rose = moderator()
    expect try_time_out(rose, start_thread(rose)) == "Only a sibling can call a time-out."
  })
}

test "of three siblings who call a time-out at once, one gets it" {
  play(() => {
    (ann, bo, cy) = three_siblings()
    siblings = [ann, bo, cy]
    id = start_thread(siblings[0])
    simulate(only: [], () => {
      expect tasks.map_index(3, i => try_time_out(siblings[i], id)).sorted()
        == ["", overlaps, overlaps]
    })
  })
}

test "a sibling who calls time-outs in three threads at once gets two" {
  play(() => {
    ann = invited("Ann")
    ids = List.filled_by(3, _ => start_thread(ann))
    simulate(only: [], () => {
      expect tasks.map_index(3, i => try_time_out(ann, ids[i])).sorted() == ["", "", none_left]
    })
  })
}

test "a time-out is charged once, even if the server crashes or its disk fails" {
  play(() => {
    ann = invited("Ann")
    ids = List.filled_by(3, _ => start_thread(ann))
    same_call = ann.with_header("idempotency-key", "first")
    _ = simulate(() => same_call.post_call(Server.time_outs.call(ids[0])))
    expect try_time_out(same_call, ids[0]) == ""
    expect ids.map(id => try_time_out(ann, id)) == [overlaps, "", none_left]
  })
}

test "a pause outlasts a restart, and ends on time even if the server was down" {
  play(() => {
    ann = invited("Ann")
    id = start_thread(ann)
    expect try_time_out(ann, id) == ""
    kill()
    start([])
    expect ann.send(Server.replies.add(id, "Now?")) fails _
    kill()
    wait(24h)
    start([])
    ann.send(Server.replies.add(id, "Now?"))
  })
}

test "only the moderator ends a pause early, and it's still spent" {
  play(() => {
    (ann, bo) = (invited("Ann"), invited("Bo"))
    id = start_thread(ann)
    for _ in 0..2 {
      ending = Server.time_outs.end_early(id, ann.send(Server.time_outs.call(id)))
      for sibling in [copy ann, copy bo] {
        expect sibling.send(ending) fails e and e.message == "Only the moderator can do that."
      }

      moderator().send(ending)
      bo.send(Server.replies.add(id, "Thank you."))
    }

    expect try_time_out(ann, id) == none_left
  })
}

test "a late request to end one pause doesn't end the next" {
  play(() => {
    ann = invited("Ann")
    id = start_thread(ann)
    first = ann.send(Server.time_outs.call(id))
    wait(24h)
    expect try_time_out(ann, id) == ""
    for call in [Server.time_outs.end_early(id, first), Server.time_outs.end_early(id, 9)] {
      expect moderator().send(call) fails e and e.message == "That pause is already over."
    }

    expect ann.send(Server.time_outs.set_ready(id, first, true)) fails _
    expect moderator().send(Server.time_outs.set_ready(id, first + 1, true)) fails e
      and e.kind is :forbidden
    expect ann.send(Server.replies.add(id, "Now?")) fails _
  })
}
