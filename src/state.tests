// These tests break each rule on purpose. The mutations never do, so nothing else would notice if a
// rule were weakened or removed.

const noon = Moment.from_seconds(1_803_902_400)  // on 2027-03-01

fn thread_by(starter_id: Str) -> Thread {
  Thread {
    title: "Who pays?",
    topic: :costs,
    opening: "The bill has come.",
    starter_id,
    started_at: noon,
    decide_by: time.date(noon + 216h),
    deadline: noon + 228h,
  }
}

// Ann has started thread 1.
fn sample() -> State {
  var db = State {}
  db.threads.insert(1, thread_by("ann"))
  db
}

// Returns whether the rules let `user_id` make this edit.
fn is_allowed(user_id: Str, role: Int = 0, make_edit: fn(edit State)) -> Bool {
  before = sample()
  var after = copy before, tx = saved_state.fake_tx(user_id, noon, role)
  make_edit(edit after)
  saved_state.run_rules(before, after, edit tx)
  tx.broken_rule is none
}

test "only staff can set someone else's name" {
  expect is_allowed("ann", db => db.names.put("ann", "Ann"))
  expect not is_allowed("bo", db => db.names.put("ann", "Ann"))
  expect is_allowed("bo", Role.staff.rank(), db => db.names.put("ann", "Ann"))
}

test "a thread is in its starter's name, and never changes" {
  expect is_allowed("bo", db => db.threads.put(2, thread_by("bo")))
  expect not is_allowed("bo", db => db.threads.put(2, thread_by("ann")))
  expect not is_allowed("ann", db => db.threads.remove(1))
  postponed = Thread { ..thread_by("ann"), deadline: noon + 999h }
  expect not is_allowed("ann", db => db.threads.put(1, postponed))
}
