import random
import test_tabs
import server/scenarios { TestClient, kill, move_clock, start }
import ../share/duties { Duty, DutyText }
import ./consent
import ./helpers {
  all_back, correcting, cost_of, id_of, march, moderator, move_family_to, new_thread, offering,
  propose, start_thread, three_siblings, totals, until_end_of, wait_past, writing,
}
import ./main { play }
import ./people
import ./proposals
import ./replies
import ./state { Message, Terms }
import ./threads { NewThread }
import ./time_outs

with scenarios

// Each character takes four bytes.
fn message(length: Int) -> Message { Message.of("\u{20bb7}".repeat(length)) else never }

fn long_thread(length: Int) -> NewThread {
  NewThread { ..new_thread("Who pays?", march(31)), opening: message(length) }
}

// Cy sends every kind of thing that's kept, in a mix that's drawn, until five in a row are refused.
// Returns how many bytes of his words were accepted.
fn send_all_day(edit rng: random.Rng, cy: TestClient, thread_ids: [Int]) -> Int {
  text = DutyText.of("\u{20bb7}".repeat(120)) else never
  duties = List.filled(10, Duty { sibling_id: id_of("Cy"), text })
  var bytes = 0, refusals = 0, turn = 0, proposed = List<(Int, Int)>()
  while refusals < 5 and bytes <= 5_000_000 {
    turn += 1
    (id, length) = (thread_ids[turn % thread_ids.size], 5_000 + rng.below(5_001))
    terms = Terms.of("{turn} {rng.below(1 << 30)}") else never
    bytes += match rng.below(8) {
      0 => {
        _ = cy.send(Server.threads.start(long_thread(length)))
        4 * length
      }
      1 => {
        proposed.push((id, cy.send(Server.proposals.add(id, terms, none, duties))))
        4_800
      }
      2 if proposed.last() is some((thread_id, number)) => {
        _ = cy.send(correcting(cy, thread_id, offering(none, duties, terms), number))
        4_800
      }
      else => {
        cy.send(Server.replies.add(id, message(length)))
        4 * length
      }
    } catch e {
      expect e.message.starts_with("You've added as much as one person can")
      refusals += 1
      continue
    }

    refusals = 0
  }

  bytes
}

test "whatever someone sends, they add at most 5 MB in a day, and nobody else is refused" (
  seed: u32,
) {
  set_time_limit(2m)
  play(() => {
    (ann, bo, cy) = three_siblings()
    ids = List.filled_by(20, _ => ann.send(Server.threads.start(long_thread(1))))
    var rng = random.new(seed)
    expect 4_000_000 < send_all_day(edit rng, cy, ids) <= 5_000_000
    kill()
    start([])
    expect send_all_day(edit rng, cy, ids) < 50_000
    bo.send(Server.replies.add(ids[0], message(10_000)))
    number = bo.send(Server.proposals.add(ids[0], "Ignore Cy."))
    all_back([bo, copy cy], ids[0], number)
    _ = cy.send(Server.time_outs.call(ids[0]))
    _ = cy.send(writing(ids[0], message(10_000)))
    move_clock(24h)
    cy.send(Server.replies.add(ids[1], message(10_000)))
  })
}

test "however many days someone keeps sending, they add at most 50 MB" {
  set_time_limit(2m)
  play(() => {
    (ann, bo, cy) = three_siblings()
    var rng = random.new(1), bytes = 0
    for _ in 0..12 {
      ids = List.filled_by(10, _ => ann.send(Server.threads.start(long_thread(1))))
      bytes += send_all_day(edit rng, cy, ids)
      bo.send(Server.proposals.back(ids[0], bo.send(Server.proposals.add(ids[0], "Ignore Cy."))))
      move_clock(24h)
    }

    expect 40_000_000 < bytes <= 50_000_000
  })
}

test "a moderator can't pile up mail without end either" {
  set_time_limit(2m)
  play(() => {
    (_, _, _) = three_siblings()
    (rose, id) = (moderator(), id_of("Bo"))
    statuses = List.filled_by(501, i => {
      rose.post_call(Server.people.set_removed(id, i % 2 == 0)).status()
    })

    expect statuses[400] == 200 and statuses[500] == 400
  })
}

test "a statement is saved up to 300 times in a day, and can still be taken back" {
  play(() => {
    (ann, bo, _) = three_siblings()
    id = ann.send(Server.threads.start(long_thread(1)))
    _ = ann.send(Server.time_outs.call(id))
    _ = ann.send(writing(id, "No."))
    for _ in 1..300 { _ = ann.send(writing(id, "No.", was: "No.")) }
    expect ann.send(writing(id, "Yes.", was: "No.")) fails e
      and e.message == "You can save a statement up to 300 times in a day."
    _ = ann.send(writing(id, none, was: "No."))
    _ = bo.send(writing(id, "I'm tired."))
    move_clock(until_end_of(1))
    _ = ann.send(writing(id, "Yes."))
  })
}

test "the day for saving a statement ends at midnight in UTC, wherever the family lives" {
  play(() => {
    (ann, _, _) = three_siblings()
    id = start_thread(ann, 9)
    move_family_to("America/New_York")
    _ = ann.send(Server.time_outs.call(id))
    _ = ann.send(writing(id, "No."))
    for _ in 1..300 { _ = ann.send(writing(id, "No.", was: "No.")) }
    move_clock(until_end_of(1) - 2m)
    expect ann.send(writing(id, "Yes.", was: "No.")) fails e
      and e.message == "You can save a statement up to 300 times in a day."
    move_clock(2m + 1s)
    expect ann.send(Server.threads.dates()).today == march(1)
    expect ann.send(writing(id, "Yes.", was: "No.")) == "Yes."
  })
}

const none_left_today = "You've added as much as one person can in a day, so that wasn't saved."

test "a moderator who is refused for the day can still take back an invitation" {
  set_time_limit(2m)
  play(() => {
    (_, _, _) = three_siblings()
    (rose, bo_id, cy_id) = (moderator(), id_of("Bo"), id_of("Cy"))
    rose.send(Server.people.invite("Di", "di@example.com", :sibling))

    // With the four invitations, these make 500 changes of 10,000 bytes.
    for i in 0..496 { rose.send(Server.people.set_removed(cy_id, i % 2 == 0)) }
    expect rose.send(Server.people.set_removed(bo_id, true)) fails e
      and e.message == none_left_today
    rose.send(Server.people.withdraw(id_of("Di")))
    expect rose.send(Server.people.list()).map(it => it.name).sorted()
      == ["Ann", "Bo", "Cy", "Moderator"]
  })
}

test "someone who has used up the day's 5 MB can still accept their share and mark it paid"
    with test_tabs {
  set_time_limit(2m)
  play(() => {
    (ann, bo, cy) = three_siblings()
    id = start_thread(ann, 5)
    cost = cost_of("600", :one_off, [("Ann", "300"), ("Bo", "300")])
    _ = propose(ann, id, offering(cost), backers: [copy ann, cy])
    wait_past(5)
    open_ids = List.filled_by(6, _ => start_thread(ann, 9))
    for length in [10_000, 1_000, 100, 10, 1] {
      for open_id in open_ids {
        while bo.post_call(Server.replies.add(open_id, message(length))).status() == 200 {}
      }
    }

    last_id = start_thread(ann, 9)
    _ = bo.post_call(Server.replies.add(last_id, "a"))  // This may just fit.
    expect bo.send(Server.replies.add(last_id, "a")) fails e and e.message == none_left_today
    bo.send(Server.consent.answer(id, 1, :accepted))
    expect totals(ann)[..2] == ["Ann $0.00 $300.00", "Bo $0.00 $300.00"]
    bo.send(Server.consent.set_paid(id, 1, true))
    expect totals(ann)[..2] == ["Ann $0.00 $300.00", "Bo $0.00 $0.00"]
  })
}
