// These tests break each rule on purpose. The mutations never do, so nothing else would notice if a
// rule were weakened or removed.

const noon = Moment.from_seconds(1_803_902_400)  // on 2027-03-01

fn thread_by(starter_id: Str) -> Thread {
  Thread {
    title: "Who pays?",
    topic: :costs,
    opening: "The bill has come.",
    starter_id,
    started_at: noon,
    decide_by: time.date(noon + 216h),
    deadline: noon + 228h,
  }
}

// Ann and Bo are siblings, and Rose is the moderator. Ann has started thread 1, and replied.
fn sample() -> State {
  var db = State {}
  for id in ["ann", "bo"] {
    db.people.insert(id, Person { name: "A sibling", role: :sibling })
  }

  db.people.insert("rose", Person { name: "Rose", role: :moderator })
  db.threads.insert(1, thread_by("ann"))
  db.replies.insert((1, 1), post_by("ann"))
  db
}

fn post_by(author_id: Str) -> Post { Post { author_id, text: "Well?", at: noon } }

// Returns whether the rules let `user_id` make this edit.
fn is_allowed(user_id: Str, now: Moment = noon, make_edit: fn(edit State)) -> Bool {
  before = sample()
  var after = copy before
  var tx = saved_state.fake_tx(user_id, now, before.role_of(user_id)?.rank else 0)
  make_edit(edit after)
  saved_state.run_rules(before, after, edit tx)
  tx.broken_rule is none
}

test "only a moderator adds or removes people, and gives out roles" {
  renamed = Person { name: "Annie", role: :sibling }
  expect is_allowed("ann", db => db.people.put("ann", renamed))
  expect not is_allowed("bo", db => db.people.put("ann", renamed))
  expect not is_allowed("cy", db => db.people.put("cy", renamed))

  changed = each(Person { ..renamed, role: :moderator }, Person { ..renamed, is_removed: true })
  expect is_allowed("rose", db => db.people.put("ann", changed))
  expect not is_allowed("ann", db => db.people.put("ann", changed))
}

test "only a moderator changes the settings" {
  expect is_allowed("rose", db => { db.settings.time_zone = "Asia/Tokyo" })
  expect not is_allowed("ann", db => { db.settings.time_zone = "Asia/Tokyo" })
}

test "a thread is in its starter's name, and never changes" {
  expect is_allowed("bo", db => db.threads.put(2, thread_by("bo")))
  expect not is_allowed("bo", db => db.threads.put(2, thread_by("ann")))
  expect not is_allowed("ann", db => db.threads.remove(1))
  postponed = Thread { ..thread_by("ann"), deadline: noon + 999h }
  expect not is_allowed("ann", db => db.threads.put(1, postponed))
}

test "a reply is in its author's name, goes in an open thread, and never changes" {
  expect is_allowed("bo", db => db.replies.put((1, 2), post_by("bo")))
  expect not is_allowed("bo", db => db.replies.put((1, 2), post_by("ann")))
  expect not is_allowed("bo", db => db.replies.put((7, 1), post_by("bo")))
  expect not is_allowed("bo", noon + 228h, db => db.replies.put((1, 2), post_by("bo")))
  expect not is_allowed("ann", db => db.replies.put((1, 1), Post { ..post_by("ann"), text: "No." }))
  expect not is_allowed("ann", db => db.replies.remove((1, 1)))
}
