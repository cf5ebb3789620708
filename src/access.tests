import server/access_test { Customer }
import server/scenarios { anonymous }
import server/two_worlds
import ./account { moderator }
import ./main { play }
import ./people { id_of, invited }

with scenarios

// The family shares its threads, so this is about roles. It finds each export by itself, and fails
// if one serves a visitor or someone who has been removed, or lets a sibling manage accounts.
test "each route refuses those whom it isn't for" {
  set_time_limit(5m)
  access_test.run(play, set_up_people, [:shared("/*")])
}

// This plays a scene twice, changing only a secret, and fails if any route then sends an outsider
// something different.
test "only a moderator can tell what someone's email address is" {
  set_time_limit(5m)
  two_worlds.run(play, worlds => {
    (rose, bo) = (moderator(), invited("bo"))
    _ = worlds.secretly_either(
      owner: rose,
      outsiders: [bo, anonymous()],
      () => rose.post_call(Server.people.invite("Ann", "ann@example.com", :sibling)),
      () => rose.post_call(Server.people.invite("Ann", "amy@example.com", :sibling)),
    )
  })
}

const all_but_signing_in = """
  /_calls/* except /_calls/account/sign_in /_calls/reset/* /_calls/session /_calls/sign_out
  """

fn set_up_people(name: Str) -> Customer {
  (sibling, signed_out, removed) = (invited(name), invited("old-{name}"), invited("left-{name}"))
  expect signed_out.post("/_calls/sign_out", "").status() == 204
  moderator().send(Server.people.set_removed(id_of("left-{name}"), true))
  Customer {
    people: [sibling],
    staff: [moderator()],
    staff_only: ["/_calls/people/*", "/_calls/family/change_settings", "/_calls/family/time_zones"],
    refused: [(signed_out, all_but_signing_in), (removed, all_but_signing_in)],
  }
}
