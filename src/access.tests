import server/access_test { Customer }
import server/request_search
import server/scenarios { anonymous, move_clock, wait }
import server/two_worlds
import ./closing
import ./consent
import ./helpers {
  correcting, cost_of, dialysis, id_of, in_words, invited, moderator, offering, propose, revisit,
  signed_in, start_thread, thread_with_proposals, writing,
}
import ./main { play }
import ./people
import ./proposals
import ./time_outs

with scenarios

// The family shares its threads, so this is about roles. It finds each export by itself, and fails
// if one serves a visitor or someone who has been removed, or lets a sibling manage accounts.
test "each route refuses those whom it isn't for" {
  set_time_limit(5m)
  access_test.run(play_after_a_decision, set_up_people, [:shared("/*")])
}

// This sends generated requests, moves the clock and restarts the server. Setting a password takes
// a mailed code, so reset.tests has that.
test "no request breaks a rule or panics" (seed: request_search.Seed) {
  set_time_limit(10m)
  request_search.run(play_after_a_decision, seed, set_up_people, except: [
    "POST /_calls/reset/set_password",
  ])
}

// This plays a scene twice, changing only a secret, and fails if any route then sends an outsider
// something different.
test "only a moderator can tell what someone's email address is" {
  set_time_limit(5m)
  two_worlds.run(play, worlds => {
    (rose, bo) = (moderator(), invited("bo"))
    _ = worlds.secretly_either(
      owner: rose,
      outsiders: [bo, anonymous()],
      () => rose.post_call(Server.people.invite("Ann", "ann@example.com", :sibling)),
      () => rose.post_call(Server.people.invite("Ann", "amy@example.com", :sibling)),
    )

    // It can't work out the arguments for these by itself.
    id = thread_with_proposals(bo)
    _ = bo.send(correcting(bo, id, in_words("Sell the car.")))
    number = bo.send(Server.time_outs.call(id))
    _ = bo.send(writing(id, "I'm sorry."))
    bo.send(Server.time_outs.set_ready(id, number, true))
    _ = bo.post_call(Server.time_outs.end_early(id, number))
    _ = bo.post_call(Server.closing.settle(id, "Bo pays."))
  })
}

const all_but_signing_in = """
  /_calls/* except /_calls/account/sign_in /_calls/reset/* /_calls/session /_calls/sign_out
  """

fn set_up_people(name: Str) -> Customer {
  (sibling, signed_out, removed) = (invited(name), invited("old-{name}"), invited("left-{name}"))
  expect signed_out.post("/_calls/sign_out", "").status() == 204
  moderator().send(Server.people.set_removed(id_of("left-{name}"), true))
  moderator().send(Server.people.invite("typo-{name}", "typo-{name}@example.com", :sibling))
  moderator().send(Server.people.withdraw(id_of("typo-{name}")))
  open_id = thread_with_proposals(sibling, 15)
  sibling.send(Server.proposals.back(open_id, 1))
  _ = sibling.send(correcting(sibling, open_id, in_words("Sell the car."), number: 2))
  ray = signed_in("Ray")
  ray.send(Server.consent.answer(1, 1, :declined))
  sibling.send(Server.consent.set_paid(1, 0, true))
  (cost, duty) = (cost_of("3", :one_off, [(name, "1"), ("funds", "2")]), dialysis(name))
  (revisit_id, duties) = (revisit(sibling, 1, 20), List.filled(2, duty))
  _ = sibling.send(Server.proposals.add(revisit_id, "Share it.", cost, duties))
  _ = sibling.send(correcting(sibling, revisit_id, offering(cost, duties)))
  paused_id = thread_with_proposals(sibling, 15)
  moderator()
    .send(Server.time_outs.end_early(paused_id, ray.send(Server.time_outs.call(paused_id))))
  _ = sibling.send(Server.time_outs.call(paused_id))
  _ = sibling.send(writing(paused_id, "I'm tired.", number: 2))
  Customer {
    people: [sibling, ray],
    staff: [moderator()],
    staff_only: ["/_calls/people/*", "/_calls/family/change_settings", "/_calls/family/time_zones"],
    refused: [(signed_out, all_but_signing_in), (removed, all_but_signing_in)],
  }
}

// Pat and Quin first outvote Ray in thread 1, so that there's a decision to answer and revisit.
fn play_after_a_decision(scene: fn()) {
  play(() => {
    (pat, quin, _) = (invited("Pat"), invited("Quin"), invited("Ray"))
    cost = cost_of("2", :one_off, [("funds", "1"), ("Ray", "1")])
    _ = propose(pat, start_thread(pat, 5), offering(cost), backers: [copy pat, quin])
    move_clock(5 * 24h)
    wait(5s)
    scene()
  })
}
