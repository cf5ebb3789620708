// These tests break each rule on purpose. The mutations never do, so nothing else would notice if a
// rule were weakened or removed.
import server/backend
import ./commitments { Holder, Share }

const noon: backend.Now = Moment.from_seconds(1_803_902_400)  // on 2027-03-01

fn thread_by(starter_id: Str) -> Thread {
  Thread {
    title: "Who pays?",
    topic: :costs,
    opening: "The bill has come.",
    starter_id,
    started_at: noon,
    decide_by: time.date(noon + 216h),
    deadline: noon + 228h,
  }
}

// Ann and Bo are siblings, and Rose is the moderator. Ann has started thread 1, replied, and made a
// proposal.
pub fn sample() -> State {
  var db = State {}
  db.people.insert("ann", Person { name: "Ann", role: :sibling })
  db.people.insert("bo", Person { name: "Bo", role: :sibling })
  db.people.insert("rose", Person { name: "Rose", role: :moderator })
  db.threads.insert(1, thread_by("ann"))
  db.replies.insert((1, 1), post_by("ann"))
  db.proposals.insert((1, 1), proposal_by("ann"))
  db
}

fn post_by(author_id: Str, at: Moment = noon) -> Post { Post { author_id, text: "Well?", at } }

// Returns whether the rules let `user_id` make this edit, once it's been counted toward their
// quota.
fn is_allowed(
  user_id: Str,
  now: Moment = noon,
  before: State = sample(),
  make_edit: fn(edit State),
) -> Bool {
  var after = copy before
  make_edit(edit after)
  count_generously(edit after, user_id, now)
  keeps_rules(user_id, before, after, now)
}

fn count_generously(edit db: State, user_id: Str, now: Moment = noon) {
  today = (Text(user_id), time.date(now))
  db.added.put(today, db.added_on(today) + 100_000)
  db.count_statement(today)
}

fn keeps_rules(user_id: Str, before: State, after: State, now: Moment = noon) -> Bool {
  var tx = saved_state.fake_tx(user_id, now, before.role_of(user_id)?.rank else 0)
  saved_state.run_rules(before, after, edit tx)
  tx.broken_rule is none
}

fn rename(edit db: State, id: Str, name: UserName) {
  was = db.person(id)
  db.former_names.put((id, was.name), noon)
  db.people.put(id, Person { ..was, name })
}

test "nobody takes a name that looks like one that someone else has or had" {
  expect not is_allowed("ann", db => rename(edit db, "ann", "B\u{200b}o"))
  var renamed = sample()
  rename(edit renamed, "bo", "Bob")
  expect not is_allowed("ann", noon, renamed, db => rename(edit db, "ann", "Bo"))
  expect is_allowed("bo", noon, renamed, db => rename(edit db, "bo", "Bo"))
}

test "nobody takes a name that looks like Parent's funds, but someone who has one keeps it" {
  expect not is_allowed("bo", db => rename(edit db, "bo", "parents funds"))
  var db = sample()
  rename(edit db, "bo", "Parent's funds")
  expect is_allowed("bo", noon, db, after => {
    after.people.put("bo", Person { ..after.person("bo"), wants_mail: false })
  })
}

test "a name that someone gives up stays theirs" {
  expect not is_allowed("bo", db => db.people.put("bo", Person { name: "Bob", role: :sibling }))
  expect not is_allowed("bo", db => db.former_names.put(("bo", "Ann"), noon))
  var renamed = sample()
  rename(edit renamed, "bo", "Bob")
  expect not is_allowed(
    each("bo", "rose"),
    noon,
    renamed,
    db => db.former_names.remove(("bo", "Bo")),
  )
}

test "a former invitee is remembered by the name that they had" {
  name: UserName = each("Bo", "Ann")
  expect not is_allowed("rose", db => db.former_invitees.put("bo", name))
  expect is_allowed("rose", db => {
    db.people.remove("bo")
    db.former_invitees.put("bo", name)
  }) == (name == "Bo")

  var remembered = sample()
  remembered.former_invitees.insert("cy", "Cy")
  expect not is_allowed("rose", noon, remembered, db => db.former_invitees.put("cy", name))
  expect not is_allowed("rose", noon, remembered, db => db.former_invitees.remove("cy"))
}

test "only a moderator adds or removes people, and gives out roles" {
  expect is_allowed("ann", db => rename(edit db, "ann", "Annie"))
  expect not is_allowed("bo", db => rename(edit db, "ann", "Annie"))
  expect not is_allowed("cy", db => db.people.put("cy", Person { name: "Cy", role: :sibling }))

  changed = each(promoted_cy, removed_cy)
  expect may_change_cy(:moderator, row: changed, account: changed)
  expect not may_change_cy(:sibling, row: changed, account: changed)
}

const cy = Person { name: "Cy", role: :sibling }
const promoted_cy = Person { ..cy, role: :moderator, counts_through: 1 }
const removed_cy = Person { ..cy, is_removed: true, counts_through: 1 }

// Returns whether Cy's row and account may be changed to these, by a moderator or by Cy.
fn may_change_cy(caller: Role, row: Person?, account: Person?) -> Bool {
  var tx = saved_state.fake_tx("rose", noon, caller.rank), before = sample()
  id = members.add_account(edit tx, "cy", members.no_password(), database).id
  if caller is :sibling { saved_state.act_as(edit tx, id) }
  before.people.insert(id, cy)
  var after = copy before
  if row is some(person) { after.people.put(id, person) } else { after.people.remove(id) }

  permission = members.allowed_by_app()
  if account is some(person) {
    if person.role != cy.role {
      members.set_role(edit tx, id, person.role.rank, permission, database)
    }

    if person.is_removed { members.disable(edit tx, id, permission, database) }
  } else {
    members.remove_account(edit tx, id, permission, database)
  }

  saved_state.run_rules(before, after, edit tx)
  tx.broken_rule is none
}

test "a role is changed in the row and the account together, and so is a removal" {
  changed = each(some(promoted_cy), removed_cy, none)
  expect may_change_cy(:moderator, row: changed, account: changed)
  expect not may_change_cy(:moderator, row: changed, account: cy)
}

test "an account is only given the rank of its person's role" {
  expect not may_change_cy(:moderator, row: cy, account: Person { ..cy, role: :moderator })
}

test "whoever has taken part keeps their row, and only they change their name" {
  expect is_allowed("rose", db => db.people.remove("bo"))
  expect is_allowed("rose", db => rename(edit db, "bo", "Bob"))

  var db = paused()
  match each(0..10) {
    0 => db.threads.insert(2, thread_by("bo"))
    1 => db.replies.insert((1, 2), post_by("bo"))
    2 => db.time_outs.put((1, 1), time_out_by("bo"))
    3 => db.time_outs.put((1, 1), TimeOut { ..time_out_by("ann"), stage: :ended_early("bo") })
    4 => db.statements.insert((1, 1, "bo"), statement_by("bo"))
    5 => db.proposals.insert((1, 2), proposal_by("bo"))
    6 => db.votes.insert((1, "bo"), 1)
    7 => db.proposals.insert((1, 2), Proposal { ..proposal_by("ann"), duties: [duty_for("bo")] })
    8 => db.earlier_versions.insert((1, 1, 1), proposal_naming(:sibling("bo"), "ann"))
    else => close(edit db, :settled("bo", "Ann pays."))
  }

  expect not is_allowed(each("rose", "bo"), noon, db, after => after.people.remove("bo"))
  expect not is_allowed("rose", noon, db, after => rename(edit after, "bo", "Bob"))
  expect is_allowed("bo", noon, db, after => rename(edit after, "bo", "Bob"))
}

test "only a moderator changes the settings" {
  expect is_allowed("rose", db => { db.settings.time_zone = "Asia/Tokyo" })
  expect not is_allowed("ann", db => { db.settings.time_zone = "Asia/Tokyo" })
}

test "a thread is in its starter's name, and its words and deadline never change" {
  expect is_allowed("bo", db => db.threads.put(2, thread_by("bo")))
  expect not is_allowed("bo", db => db.threads.put(2, thread_by("ann")))
  expect not is_allowed("ann", db => db.threads.remove(1))
  postponed = Thread { ..thread_by("ann"), deadline: noon + 999h }
  expect not is_allowed("ann", db => db.threads.put(1, postponed))
  expect not is_allowed("ann", db => db.threads.put(2, postponed))
}

test "a stranger, or someone who has been removed, starts no thread and sends no reply" {
  var db = sample()
  db.people.insert("cy", Person { ..cy, is_removed: true })
  id = each("rose", "cy", "stranger")
  expect is_allowed(id, noon, db, after => after.threads.put(2, thread_by(id))) == (id == "rose")
  expect is_allowed(id, noon, db, after => after.replies.put((1, 2), post_by(id))) == (id == "rose")
}

test "nothing is backdated" {
  expect not is_allowed("bo", noon + 1h, db => db.threads.put(2, thread_by("bo")))
  expect not is_allowed("bo", noon + 1h, db => db.replies.put((1, 2), post_by("bo")))
  expect not is_allowed("bo", noon + 1h, db => db.proposals.put((1, 2), proposal_by("bo")))
  expect not is_allowed("ann", noon + 1h, db => close(edit db, :withdrawn))
}

test "a reply is in its author's name, goes in an open thread, and never changes" {
  expect is_allowed("bo", db => db.replies.put((1, 2), post_by("bo")))
  expect not is_allowed("bo", db => db.replies.put((1, 2), post_by("ann")))
  expect not is_allowed("bo", db => db.replies.put((7, 1), post_by("bo")))
  expect not is_allowed("bo", deadline, db => db.replies.put((1, 2), post_by("bo", deadline)))
  expect not is_allowed("ann", db => db.replies.put((1, 1), Post { ..post_by("ann"), text: "No." }))
  expect not is_allowed("ann", db => db.replies.remove((1, 1)))
}

fn time_out_by(caller_id: Str, now: backend.Now = noon) -> TimeOut {
  TimeOut(caller_id, time.date(now).with_day(1), now)
}

// The sample, after Ann has paused thread 1 at noon.
fn paused() -> State {
  var db = sample()
  db.time_outs.insert((1, 1), time_out_by("ann"))
  db
}

test "nobody replies during a pause" {
  now = noon + each(23h, 24h)
  expect is_allowed("bo", now, paused(), db => db.replies.put((1, 2), post_by("bo", now)))
    == (now == noon + 24h)
}

test "whoever calls a time-out can't slip in a last word with it" {
  last_word = each(0..5)
  expect not is_allowed("ann", db => {
    db.time_outs.put((1, 1), time_out_by("ann"))
    match last_word {
      0 => db.replies.put((1, 2), post_by("ann"))
      1 => db.proposals.put((1, 2), proposal_by("ann"))
      2 => db.votes.put((1, "ann"), 1)
      3 => correct(edit db)
      else => close(edit db, :withdrawn)
    }
  })
}

test "a sibling spends one of their two time-outs for the month" {
  expect is_allowed("bo", db => db.time_outs.put((1, 1), time_out_by("bo")))
  expect not is_allowed("bo", db => db.time_outs.put((1, 1), time_out_by("ann")))
  expect not is_allowed("rose", db => db.time_outs.put((1, 1), time_out_by("rose")))
  borrowed = TimeOut { ..time_out_by("bo"), month: time.date(noon + 31 * 24h) }
  expect not is_allowed("bo", db => db.time_outs.put((1, 1), borrowed))

  var spent = sample()
  for thread_id in [8, 9] { spent.time_outs.insert((thread_id, 1), time_out_by("bo")) }
  expect not is_allowed("bo", noon, spent, db => db.time_outs.put((1, 1), time_out_by("bo")))
}

test "a time-out pauses its thread for a day" {
  uneven = TimeOut { ..time_out_by("bo"), ends_at: noon + each(23h, 25h) }
  expect not is_allowed("bo", db => db.time_outs.put((1, 1), uneven))
}

test "a time-out never overlaps another" {
  now = noon + each(23h, 24h)
  expect is_allowed("bo", now, paused(), db => db.time_outs.put((1, 2), time_out_by("bo", now)))
    == (now == noon + 24h)
  expect not is_allowed("bo", db => {
    for number in [1, 2] { db.time_outs.put((1, number), time_out_by("bo")) }
  })
}

test "a time-out leaves the last two days free" {
  now = noon + 156h + each(0ms, 1ms)
  expect is_allowed("bo", now, db => db.time_outs.put((1, 1), time_out_by("bo", now)))
    == (now == noon + 156h)
}

test "a pause ends when its day is up, and is never extended or removed" {
  over = TimeOut { ..time_out_by("ann"), stage: :ran_out }
  expect is_allowed("", noon + 24h, paused(), db => db.time_outs.put((1, 1), over))
  expect not is_allowed("ann", noon + 23h, paused(), db => db.time_outs.put((1, 1), over))
  expect not is_allowed("ann", noon, paused(), db => db.time_outs.remove((1, 1)))
  longer = TimeOut { ..time_out_by("ann"), ends_at: noon + 25h }
  expect not is_allowed(each("ann", "rose"), noon, paused(), db => db.time_outs.put((1, 1), longer))
}

test "only the moderator ends a pause early" {
  user_id = each("ann", "bo", "rose", "")
  ended = TimeOut { ..time_out_by("ann"), ends_at: noon + 1h, stage: :ended_early(user_id) }
  expect is_allowed(user_id, noon + 1h, paused(), db => db.time_outs.put((1, 1), ended))
    == (user_id == "rose")
}

test "who ended a pause early stays on the record" {
  var db = paused()
  ended = TimeOut { ..time_out_by("ann"), ends_at: noon + 1h, stage: :ended_early("rose") }
  db.time_outs.put((1, 1), ended)
  rewritten = TimeOut { ..ended, stage: :ran_out }
  expect not is_allowed("", noon + 24h, db, after => after.time_outs.put((1, 1), rewritten))
}

test "a sibling says only for themselves that they're ready, and only during the pause" {
  expect not is_allowed("bo", noon + 24h, paused(), db => db.ready.put((1, 1, "bo"), true))
  expect not is_allowed("rose", noon, paused(), db => db.ready.put((1, 1, "rose"), true))
  expect is_allowed("bo", noon, paused(), db => db.ready.put((1, 1, "bo"), true))
  expect not is_allowed("ann", noon, paused(), db => db.ready.put((1, 1, "bo"), true))
}

fn statement_by(author_id: Str) -> Private<Statement> {
  Private(author_id, Statement { text: "I'm tired." })
}

test "only its author changes a statement, and only during its pause" {
  expect is_allowed("bo", noon, paused(), db => db.statements.put((1, 1, "bo"), statement_by("bo")))
  for (user_id, key, author_id) in [
    ("ann", (1, 1, "bo"), "bo"),
    ("bo", (1, 1, "bo"), "ann"),
    ("bo", (1, 2, "bo"), "bo"),
    ("rose", (1, 1, "rose"), "rose"),
  ] {
    expect not is_allowed(
      user_id,
      noon,
      paused(),
      db => db.statements.put(key, statement_by(author_id)),
    )
  }

  var written = paused()
  written.statements.insert((1, 1, "bo"), statement_by("bo"))
  expect is_allowed("bo", noon + 23h, written, db => db.statements.remove((1, 1, "bo")))
  expect not is_allowed("bo", noon + 24h, written, db => db.statements.remove((1, 1, "bo")))
  expect not is_allowed("rose", noon, written, db => db.statements.remove((1, 1, "bo")))
}

fn proposal_by(author_id: Str) -> Proposal { Proposal { author_id, terms: "Split it.", at: noon } }

test "a proposal is in a sibling's own name, and goes in an open thread" {
  expect is_allowed("bo", db => db.proposals.put((1, 2), proposal_by("bo")))
  expect not is_allowed("bo", db => db.proposals.put((1, 2), proposal_by("ann")))
  expect not is_allowed("rose", db => db.proposals.put((1, 2), proposal_by("rose")))
  expect not is_allowed("bo", noon, paused(), db => db.proposals.put((1, 2), proposal_by("bo")))
  expect not is_allowed("bo", db => db.proposals.put((1, 1), proposal_by("bo")))
}

fn correction_by(author_id: Str, at: Moment = noon) -> Proposal {
  Proposal { author_id, terms: "Share it.", at }
}

// Replaces a proposal in thread 1, and keeps the version that it had.
fn correct(edit db: State, take proposal: Proposal = correction_by("ann"), number: Int = 1) {
  was = db.proposals.get((1, number)) else panic("there's no such proposal")
  db.earlier_versions.put((1, number, db.version_of((1, number))), was)
  db.proposals.put((1, number), proposal)
}

test "only its author corrects a proposal, and it stays theirs" {
  (user_id, author_id) = (each("ann", "bo", "rose"), each("ann", "bo", "rose"))
  expect is_allowed(user_id, db => correct(edit db, correction_by(author_id)))
    == (user_id == "ann" and author_id == "ann")
}

test "a correction is made by a sibling, in an open thread, and isn't backdated" {
  var db = sample(), now: Moment = noon
  match each(0..4) {
    0 => db.people.put("ann", Person { name: "Ann", role: :moderator })
    1 => db = paused()
    2 => close(edit db, :withdrawn)
    else => now = deadline
  }

  expect not is_allowed("ann", now, db, after => correct(edit after, correction_by("ann", now)))
  expect not is_allowed("ann", noon + 1h, after => correct(edit after))
}

test "a correction keeps the version that it replaces, which never changes" {
  var db = sample()
  correct(edit db)
  (next, forged) = (proposal_by("ann"), Proposal { ..proposal_by("ann"), terms: "Bo pays." })
  slip = each(0..7)
  expect is_allowed("ann", noon, db, after => {
    correct(edit after, next)
    match slip {
      0 => after.earlier_versions.remove((1, 1, 2))
      1 => after.earlier_versions.put((1, 1, 2), forged)
      2 => after.earlier_versions.remove((1, 1, 1))
      3 => after.earlier_versions.put((1, 1, 1), forged)
      4 => after.earlier_versions.put((1, 1, 3), forged)
      5 => after.proposals.remove((1, 1))
      else => {}
    }
  }) == (slip == 6)

  expect not is_allowed("ann", noon, db, after => after.earlier_versions.put((1, 1, 2), forged))
}

test "a correction takes away its author's backing, and nobody else's" {
  var db = backed_by(["ann"])
  db.proposals.insert((1, 2), proposal_by("ann"))
  (backed, left) = (each(1, 2), each(none, some(1), some(2)))
  db.votes.insert((1, "bo"), backed)
  expect is_allowed("ann", noon, db, after => {
    correct(edit after)
    after.votes.remove((1, "ann"))
    if left is some(number) {
      after.votes.put((1, "bo"), number)
    } else {
      after.votes.remove((1, "bo"))
    }
  }) == ((backed, left) is (2, some(2)))

  expect not is_allowed("ann", noon, db, after => after.votes.remove((1, "bo")))
  expect not is_allowed("ann", noon, backed_by(["ann"]), after => correct(edit after))
}

fn duty_for(sibling_id: Str) -> Duty { Duty { sibling_id, text: "Drive" } }

// Ann's proposal, with a one-off share and then a duty for whoever is named.
fn proposal_naming(payer: Holder, doer_id: Str) -> Proposal {
  cost = Cost { amount: 500, schedule: :one_off, shares: [Share { payer, amount: 500 }] }
  Proposal { ..proposal_by("ann"), cost, duties: [duty_for(doer_id)] }
}

test "a share or a duty names a sibling who has accepted their invitation" {
  var tx = saved_state.fake_tx("ann", noon, Role.sibling.rank), before = sample()
  invitee_id = members.add_account(edit tx, "di", members.no_password(), database).id
  before.people.insert(invitee_id, Person { name: "Di", role: :sibling })
  before.people.insert("cy", removed_cy)
  id = each(invitee_id, "bo", "cy", "rose", "stranger")
  proposal = each(proposal_naming(:sibling(id), "ann"), proposal_naming(:parents_funds, id))
  var after = copy before
  after.proposals.insert((1, 2), proposal)
  count_generously(edit after, "ann")
  saved_state.run_rules(before, after, edit tx)
  expect (tx.broken_rule is none) == (id == "bo")
}

test "a proposal has up to ten duties" {
  count = each(10, 11)
  proposal = Proposal { ..proposal_by("ann"), duties: List.filled(count, duty_for("bo")) }
  expect is_allowed("ann", db => db.proposals.put((1, 2), proposal)) == (count == 10)
}

test "a sibling casts only their own vote, for a proposal in an open thread" {
  expect is_allowed("bo", db => db.votes.put((1, "bo"), 1))
  expect not is_allowed("ann", db => db.votes.put((1, "bo"), 1))
  expect not is_allowed("rose", db => db.votes.put((1, "rose"), 1))
  expect not is_allowed("bo", db => db.votes.put((1, "bo"), 2))
  expect not is_allowed("bo", noon, paused(), db => db.votes.put((1, "bo"), 1))
}

fn close(
  edit db: State,
  take outcome: Outcome,
  take sibling_ids: List<Text> = ["ann", "bo"],
  at: Moment = noon,
) {
  db.threads.put(1, Thread { ..thread_by("ann"), closing: Closing { outcome, at, sibling_ids } })
}

// The sample, with these siblings behind proposal 1.
fn backed_by(sibling_ids: [Str]) -> State {
  var db = sample()
  for id in sibling_ids { db.votes.insert((1, id), 1) }
  db
}

const deadline = noon + 228h

test "a decision needs everyone before the deadline, and more than half at it" {
  expect is_allowed("bo", noon, backed_by(["ann", "bo"]), db => close(edit db, :decided(1)))
  expect not is_allowed(
    "",
    deadline,
    backed_by(["ann"]),
    db => close(edit db, :decided(1), at: deadline),
  )
  expect not is_allowed("ann", noon, backed_by(["ann"]), db => close(edit db, :decided(1), ["ann"]))

  var two_of_three = backed_by(["ann", "bo"])
  two_of_three.people.insert("cy", Person { name: "Cy", role: :sibling })
  (now, outcome) = (each(noon, deadline), each(Outcome.decided(1), Outcome.undecided))
  expect is_allowed(
    "",
    now,
    two_of_three,
    db => close(edit db, outcome, ["ann", "bo", "cy"], at: now),
  ) == (now == deadline and outcome is :decided(_))
}

test "a thread is only decided against someone once it has been open for 96 hours" {
  var db = backed_by(["ann", "bo"])
  db.people.insert("cy", cy)
  (length, is_cy_a_backer) = (each(96h - 1ms, 96h), each(false, true))
  if is_cy_a_backer { db.votes.insert((1, "cy"), 1) }
  thread = Thread { ..thread_by("ann"), started_at: deadline - length }
  db.threads.put(1, thread)
  (outcome, was_urgent) = (each(Outcome.decided(1), Outcome.undecided), each(false, true))
  closing = Closing { outcome, at: deadline, sibling_ids: ["ann", "bo", "cy"], was_urgent }
  expect is_allowed("", deadline, db, after => after.threads.put(1, Thread { ..thread, closing }))
    == (was_urgent == (length < 96h)
      and (outcome is :decided(_)) == (length == 96h or is_cy_a_backer))
}

test "nobody starts or stops being a sibling between a deadline and its count" {
  now = each(deadline - 1ms, deadline)
  expect is_allowed("rose", now, db => db.people.remove("bo")) == (now < deadline)
  expect is_allowed("bo", now, db => rename(edit db, "bo", "Bob"))

  var closed = sample()
  close(edit closed, :undecided, at: deadline)
  expect is_allowed("rose", deadline, closed, db => db.people.remove("bo"))
}

test "only a sibling starts to count in a thread, and only an invitee ever stops" {
  uncounted = Person { ..each(promoted_cy, removed_cy), counts_through: each(none, some(0)) }
  expect not may_change_cy(:moderator, row: uncounted, account: uncounted)

  var db = sample()
  db.people.insert("cy", uncounted)
  counted = Person { ..uncounted, counts_through: 1 }
  expect not is_allowed("rose", noon, db, after => after.people.put("cy", counted))
}

test "a sibling can't arrange to count in threads that start after they've gone" {
  expect not is_allowed("bo", db => {
    db.people.put("bo", Person { ..db.person("bo"), counts_through: 99 })
  })
}

test "a closing counts someone who was a sibling while the thread was open" {
  var db = backed_by(["ann", "bo"])
  db.people.insert("cy", each(promoted_cy, removed_cy))
  expect not is_allowed("bo", noon, db, after => close(edit after, :decided(1)))
  expect is_allowed("", deadline, db, after => {
    close(edit after, :decided(1), ["ann", "bo", "cy"], at: deadline)
  })
}

test "a decision stands" {
  var decided = backed_by(["ann", "bo"])
  close(edit decided, :decided(1))
  expect not is_allowed("rose", deadline, decided, db => close(edit db, :undecided))
  expect not is_allowed("ann", noon, decided, db => db.threads.put(1, thread_by("ann")))
  expect not is_allowed("bo", noon, decided, db => db.votes.remove((1, "bo")))
}

// Adds a revisit of thread 1, which everyone agreed at this time if there is one.
fn add_revisit(edit db: State, id: Int, decided_at: Moment?) {
  closing = decided_at.map(at => Closing { outcome: :decided(1), at, sibling_ids: ["ann", "bo"] })
  db.threads.put(id, Thread { ..thread_by("bo"), revisit: Revisit { of: 1, line: 1 }, closing })
}

test "a revisit is of a decision in force, and joins its line" {
  var db = backed_by(["ann", "bo"])
  outcome = each(Outcome.decided(1), :undecided, :settled("rose", "Ann pays."), :withdrawn)
  close(edit db, outcome)
  expect is_allowed("bo", noon, db, after => add_revisit(edit after, 2, none))
    == (outcome is :decided(_))

  close(edit db, :decided(1))
  add_revisit(edit db, 2, noon)
  for (of, line) in [(1, 1), (2, 1), (2, 2), (7, 7)] {
    revisit = Thread { ..thread_by("bo"), revisit: Revisit { of, line } }
    expect is_allowed("bo", noon, db, after => after.threads.put(3, revisit))
      == ((of, line) == (2, 1))
  }
}

test "a thread never joins a line later, or leaves one" {
  var db = backed_by(["ann", "bo"])
  close(edit db, :decided(1))
  db.threads.insert(2, thread_by("bo"))
  add_revisit(edit db, 3, none)
  expect not is_allowed("bo", noon, db, after => add_revisit(edit after, 2, none))
  expect not is_allowed("bo", noon, db, after => after.threads.put(3, thread_by("bo")))
}

// Thread 1 has decided on a share and a duty for Bo, and only these siblings backed it.
fn decided_for_bo(backer_ids: [Str] = ["ann"]) -> State {
  var db = backed_by(backer_ids)
  db.proposals.put((1, 1), proposal_naming(:sibling("bo"), "bo"))
  close(edit db, :decided(1))
  db
}

test "a sibling answers only for themselves, and only what's asked of them" {
  (user_id, id, position) = (each("ann", "bo", "rose"), each("ann", "bo"), each(-1..3))
  expect is_allowed(
    user_id,
    noon,
    decided_for_bo(),
    db => db.answers.put((1, position, id), :accepted),
  ) == (user_id == "bo" and id == "bo" and position is 0 | 1)
}

test "an answer is given by a sibling, in a decision in force, and what's agreed stays so" {
  var db = decided_for_bo()
  db.answers.insert((1, 0, "bo"), :declined)
  expect is_allowed("bo", noon, db, after => after.answers.put((1, 0, "bo"), :accepted))
  expect not is_allowed("bo", noon, db, after => after.answers.remove((1, 0, "bo")))
  match each(0..6) {
    0 => db.people.put("bo", Person { name: "Bo", role: :moderator })
    1 => db.threads.put(1, thread_by("ann"))
    2 => add_revisit(edit db, 2, noon)
    3 => add_revisit(edit db, 2, none)
    4 => db.votes.insert((1, "bo"), 1)
    else => db.answers.put((1, 1, "bo"), :accepted)
  }

  expect not is_allowed("bo", deadline, db, after => after.answers.put((1, 1, "bo"), :declined))
}

test "a sibling marks only an agreed one-off share in force, of their own or of Parent's funds" {
  (user_id, position) = (each("ann", "bo", "rose"), each(0..3))
  var db = decided_for_bo(["ann", "bo"])
  expect is_allowed(user_id, noon, db, after => after.paid.put((1, position), true))
    == (user_id == "bo" and position == 0)
  db.proposals.put((1, 1), proposal_naming(:parents_funds, "bo"))
  expect is_allowed(user_id, noon, db, after => after.paid.put((1, position), true))
    == (user_id != "rose" and position == 0)
}

test "a share that's only asked, monthly or replaced isn't marked paid or unpaid" {
  var db = decided_for_bo(["ann", "bo"])
  cost = Cost {
    amount: 5,
    schedule: :monthly,
    shares: [Share { payer: :sibling("bo"), amount: 5 }],
  }

  match each(0..3) {
    0 => db.votes.remove((1, "bo"))
    1 => db.proposals.put((1, 1), Proposal { ..proposal_by("ann"), cost })
    else => add_revisit(edit db, 2, noon)
  }

  expect not is_allowed("bo", noon, db, after => after.paid.put((1, 0), each(true, false)))
}

test "only the moderator settles a thread, and only one that was undecided" {
  var closed = backed_by(["ann", "bo"])
  (user_id, outcome) = (each("ann", "rose"), each(Outcome.undecided, Outcome.decided(1)))
  close(edit closed, outcome)
  expect is_allowed(user_id, deadline, closed, db => close(edit db, :settled(user_id, "Ann pays.")))
    == (user_id == "rose" and outcome is :undecided)
  expect not is_allowed("rose", db => close(edit db, :settled("rose", "Ann pays.")))
  expect not is_allowed("rose", deadline, closed, db => {
    close(edit db, :settled("rose", "Ann pays."), at: deadline)
  })
}

test "only its starter withdraws a thread, before anyone else takes part" {
  expect is_allowed("ann", db => close(edit db, :withdrawn))
  expect not is_allowed("bo", db => close(edit db, :withdrawn))
  expect not is_allowed("ann", noon, backed_by(["bo"]), db => close(edit db, :withdrawn))
}

test "each person starts up to 50 threads in a day" {
  var db = sample()
  (count, age) = (each(49, 50), each(23h, 24h))
  for id in 2..count + 2 {
    db.threads.insert(id, Thread { ..thread_by("bo"), started_at: noon - age })
  }

  expect is_allowed("bo", noon, db, after => after.threads.put(count + 2, thread_by("bo")))
    == (count == 49 or age == 24h)
  expect is_allowed("ann", noon, db, after => after.threads.put(count + 2, thread_by("ann")))
}

test "each person has 1,000 replies in a thread, and 250,000 characters" {
  var db = sample()
  (count, length, has_room) =
    each((999, 1, true), (1_000, 1, false), (35, 7_142, true), (25, 10_000, false))
  text = Message.of("é".repeat(length)) else never
  for number in 2..count + 2 {
    db.replies.insert((1, number), Post { ..post_by("bo"), text })
  }

  db.threads.insert(2, thread_by("ann"))
  next = (1, count + 2)
  expect is_allowed("bo", noon, db, after => after.replies.put(next, post_by("bo"))) == has_room
  expect is_allowed("ann", noon, db, after => after.replies.put(next, post_by("ann")))
  expect is_allowed("bo", noon, db, after => after.replies.put((2, 1), post_by("bo")))
}

test "each sibling has 50 proposals in a thread" {
  var db = sample()
  count = each(49, 50)
  for number in 2..count + 2 { db.proposals.insert((1, number), proposal_by("bo")) }
  db.threads.insert(2, thread_by("ann"))
  next = (1, count + 2)
  expect is_allowed("bo", noon, db, after => after.proposals.put(next, proposal_by("bo")))
    == (count == 49)
  expect is_allowed("ann", noon, db, after => after.proposals.put(next, proposal_by("ann")))
  expect is_allowed("bo", noon, db, after => after.proposals.put((2, 1), proposal_by("bo")))
}

test "each correction counts as one of its author's 50 proposals" {
  var db = sample()
  count = each(48, 49)
  for _ in 0..count { correct(edit db, proposal_by("ann")) }
  expect is_allowed("ann", noon, db, after => correct(edit after)) == (count == 48)
  expect is_allowed("ann", noon, db, after => after.proposals.put((1, 2), proposal_by("ann")))
    == (count == 48)
  expect is_allowed("bo", noon, db, after => after.proposals.put((1, 2), proposal_by("bo")))
  expect not is_allowed("ann", noon, db, after => {
    correct(edit after)
    after.proposals.put((1, 2), proposal_by("ann"))
  })
}

test "each person gives up 50 names at most" {
  var db = sample()
  count = each(49, 50)
  for number in 0..count { db.former_names.insert(("bo", "Bo {number}"), noon) }
  expect is_allowed("bo", noon, db, after => rename(edit after, "bo", "Bob")) == (count == 49)
  expect is_allowed("ann", noon, db, after => rename(edit after, "ann", "Annie"))
}

test "one change can't get past a quota by adding many rows" {
  table_number = each(0..3)
  expect not is_allowed("bo", db => {
    for number in [2, 3] {
      match table_number {
        0 => db.threads.put(number, thread_by("bo"))
        1 => db.replies.put((1, number), post_by("bo"))
        else => db.proposals.put((1, number), proposal_by("bo"))
      }
    }
  })
}

test "what someone writes is counted toward their own quota, for that day" {
  var after = sample()
  weight = match each(0..4) {
    0 => {
      after.threads.put(2, thread_by("ann"))
      10_027
    }
    1 => {
      after.replies.put((1, 2), post_by("ann"))
      105
    }
    2 => {
      after.proposals.put((1, 2), proposal_by("ann"))
      209
    }
    else => {
      correct(edit after)
      209
    }
  }

  (id, days_ago, short_by) = each(("ann", 0, 0), ("ann", 0, 1), ("ann", 1, 0), ("bo", 0, 0))
  after.added.put((id, time.date(noon - days_ago * 24h)), weight - short_by)
  expect keeps_rules("ann", sample(), after) == ((id, days_ago, short_by) == ("ann", 0, 0))
}

test "each person adds up to 5 MB in a day and 50 MB in all, and gets none of it back" {
  var db = sample()
  (days_ago, limit) = each((0, 5_000_000), (1, 50_000_000))
  key = (Text("bo"), time.date(noon - days_ago * 24h))
  over = each(0, 1)
  db.added.insert(key, limit - 100_000 + over)
  expect is_allowed("bo", noon, db, after => after.replies.put((1, 2), post_by("bo")))
    == (over == 0)
  expect is_allowed("ann", noon, db, after => after.replies.put((1, 2), post_by("ann")))
  expect not is_allowed("bo", noon, db, after => after.added.remove(key))
}

test "a sibling saves a statement up to 300 times in a day" {
  var db = paused()
  key = (Text("bo"), time.date(noon))
  (saves, counted) = (each(299, 300), each(-1, 0, 1))
  db.statement_saves.insert(key, saves)
  var after = copy db
  after.statements.put((1, 1, "bo"), statement_by("bo"))
  after.statement_saves.put(key, saves + counted)
  expect keeps_rules("bo", db, after) == (saves == 299 and counted == 1)
}
