// All that a thread's screen shows. It's one query, so that its parts always agree.
import time
import server/backend { Now, User }
import ./access
import ./access { Viewer }
import ./arrangements { Arrangement, Decision, Link }
import ./closing { Ending }
import ./pauses { TimeOut }
import ./reading
import ./roles { Role }
import ./state { InPause, InThread, Message, Person, Post, State, Topic }

pub data Said { author: Text, is_mine: Bool, text: Text, at: Moment }

pub data Statement { key author_id: Text, author: Text, is_mine: Bool, text: Message }

// It's sealed while it's running, and then for the moment that its end takes to save. Meanwhile,
// `statements` has at most the viewer's own. `ready` names the siblings who are ready to talk
// again.
pub data Pause {
  thread_id: Int,
  number: Int,
  caller: Text,
  started_at: Moment,
  ends_at: Moment,
  is_running: Bool,
  is_sealed: Bool,
  ended_early_by: Text?,
  statements: List<Statement>,
  ready: List<Text>,
  am_ready: Bool,
}

pub data Version { terms: Text, arrangement: Arrangement, at: Moment }

// `earlier` has the versions that were corrected, oldest first.
pub data Proposal {
  key number: Int,
  author: Text,
  terms: Text,
  arrangement: Arrangement,
  at: Moment,
  earlier: List<Version>,
  backers: List<Text>,
  is_backed_by_me: Bool,
  is_backed_by_others: Bool,
  is_mine: Bool,
}

// Marks where a proposal was made or corrected, without sending all of it a second time.
pub data Mention { number: Int, author: Text, is_correction: Bool, at: Moment }

pub type Entry = reply(Said) | proposal(Mention) | time_out(Pause)

fn Entry.at(self) -> Moment {
  match self {
    :reply(post) => post.at
    :proposal(proposal) => proposal.at
    :time_out(time_out) => time_out.started_at
  }
}

// `sibling_count` is how many count in the thread, and `unable_to_vote` names those of them who are
// no longer siblings. `at_stake` has the words of a decision whose shares and duties will leave the
// plan if this thread is decided.
pub data Conversation {
  id: Int,
  title: Text,
  topic: Topic,
  decide_by: time.Date,
  deadline: Moment,
  opening: Said,
  entries: List<Entry>,
  event_count: Int,
  proposals: List<Proposal>,
  ending: Ending?,
  decision: Decision?,
  revisit_of: Link?,
  revisits: List<Link>,
  at_stake: Text?,
  is_urgent: Bool,
  is_closed: Bool,
  is_paused: Bool,
  my_role: Role,
  sibling_count: Int,
  unable_to_vote: List<Text>,
  may_withdraw: Bool,
  time_outs_left: Int,
  time_out_refusal: Text?,
}

// Whether a pause has just the statements that its reader may see, as saved and under their names.
spec fn Pause.is_faithful(self, db: State, reader_id: Str) -> Bool {
  is_true = every shown in @statements {
    access.statement_for(db, reader_id, (@thread_id, @number, shown.author_id)) == shown.text
      and db.people.row(shown.author_id)?.name == shown.author
  }

  is_complete = every id, _ in db.people.contents() {
    access.statement_for(db, reader_id, (@thread_id, @number, id)) is none
      or any shown in @statements { shown.author_id == id }
  }

  is_true and is_complete
}

spec fn Version.shows(self, saved: state.Proposal) -> Bool {
  @terms == saved.terms and @at == saved.at and @arrangement.shows(saved)
}

// Whether each of a thread's proposals is listed as it's saved, and with all its earlier versions.
spec fn have_every_version(listed: [Proposal], db: State, thread_id: Int) -> Bool {
  is_complete = every key, _ in db.proposals.contents() {
    key.0 != thread_id or any it in listed { it.number == key.1 }
  }

  is_complete and every it in listed { it.is_faithful(db, thread_id) }
}

spec fn Proposal.is_faithful(self, db: State, thread_id: Int) -> Bool {
  latest = db.proposals.row((thread_id, @number)) else return false
  saved = db.earlier_versions.all().under((thread_id, @number)).values()
  @terms == latest.terms
    and @arrangement.shows(latest)
    and @earlier.size == saved.size
    and every i, it in @earlier { it.shows(saved[i]) }
}

export query read(user: User, db: State, now: Now, id: Int) -> Conversation {
  claim succeeds == (db.role_of(user.id) is not none and db.threads.row(id) is not none)
  claim if succeeds {
    every entry in result.entries {
      if entry is :time_out(it) { it.thread_id == id and it.is_faithful(db, user.id) }
    }
  }

  claim if succeeds {
    every key, _ in db.time_outs.contents() {
      key.0 != id or any entry in result.entries { entry is :time_out(it) and it.number == key.1 }
    }
  }

  claim if succeeds { have_every_version(result.proposals, db, id) }

  viewer = access.viewer(db, user)
  conversation(db, viewer, id, access.statements(db, viewer, id), now)
}

// `readable` is passed down, so that secrecy.stet can prove that nothing below reads a statement.
fn conversation(
  db: State,
  viewer: Viewer,
  id: Int,
  readable: [(InPause, Message?)],
  now: Now,
) -> Conversation {
  claim if succeeds {
    identical(result.entries, entries(db, viewer, id, readable, now))
  }

  claim if succeeds { have_every_version(result.proposals, db, id) }

  thread = access.thread(db, viewer, id)
  opening = Post { author_id: thread.starter_id, text: thread.opening, at: thread.started_at }
  Conversation {
    id,
    title: thread.title,
    topic: thread.topic,
    decide_by: thread.decide_by,
    deadline: thread.deadline,
    opening: said(db, viewer, opening),
    entries: entries(db, viewer, id, readable, now),
    event_count: reading.event_count(db, id, now),
    proposals: proposals(db, viewer, id),
    ending: closing.ending(db, access.names_on_record(db, viewer), id, thread),
    decision: arrangements.decided(db, viewer, id),
    revisit_of: thread.revisit.map(it => arrangements.link(db, viewer, it.of)),
    revisits: access.revisit_ids(db, viewer, id).map(it => arrangements.link(db, viewer, it)),
    at_stake: arrangements.at_stake(db, viewer, id, now),
    is_urgent: thread.is_urgent(),
    is_closed: thread.is_closed(now),
    is_paused: db.is_paused(id, now),
    my_role: viewer.role,
    sibling_count: db.voters_in(id).size,
    unable_to_vote: access.siblings(db, viewer, id)
      .filter(((_, person)) => not person.is_sibling())
      .map(((_, person)) => person.name),
    may_withdraw: access.withdrawal_refusal(db, viewer, id, now) is none,
    time_outs_left: db.time_outs_left(viewer.id, now),
    time_out_refusal: access.time_out_refusal(db, viewer, id, now)?.message,
  }
}

// The sort is stable, so a reply stays ahead of a time-out that was called in the same instant.
fn entries(
  db: State,
  viewer: Viewer,
  thread_id: Int,
  readable: [(InPause, Message?)],
  now: Moment,
) -> List<Entry> {
  claim every entry in result {
    if entry is :time_out(it) {
      it.thread_id == thread_id
        and db.time_outs.row((thread_id, it.number)) is not none
        and are_taken_from(it.statements, db, it.number, readable)
    }
  }

  claim every key, _ in db.time_outs.contents() {
    key.0 != thread_id or any entry in result { entry is :time_out(it) and it.number == key.1 }
  }

  replies = access.replies(db, viewer, thread_id).map(post => Entry.reply(said(db, viewer, post)))
  time_outs = access.time_outs(db, viewer, thread_id)
    .map(((key, time_out)) => Entry.time_out(pause(db, viewer, key, time_out, readable, now)))
  made = mentions(db, viewer, thread_id).map(it => Entry.proposal(it))
  (replies + made + time_outs).sorted_by(entry => entry.at())
}

fn mentions(db: State, viewer: Viewer, thread_id: Int) -> List<Mention> {
  var found = List<Mention>()
  for (key, latest) in access.proposals(db, viewer, thread_id) {
    author = db.person(latest.author_id).name
    times = access.earlier_versions(db, viewer, key).map(it => it.at) + [latest.at]
    for i, at in times {
      found.push(Mention { number: key.1, author, is_correction: i > 0, at })
    }
  }

  found
}

fn pause(
  db: State,
  viewer: Viewer,
  key: InThread,
  time_out: TimeOut,
  readable: [(InPause, Message?)],
  now: Moment,
) -> Pause {
  claim (result.thread_id, result.number) == key
  claim are_taken_from(result.statements, db, key.1, readable)

  (thread_id, number) = key
  ready = access.siblings(db, viewer, thread_id)
    .filter(((id, _)) => access.is_ready(db, viewer, (thread_id, number, id)))
  Pause {
    thread_id,
    number,
    caller: db.person(time_out.caller_id).name,
    started_at: time_out.started_at,
    ends_at: time_out.ends_at,
    is_running: time_out.is_running(now),
    is_sealed: time_out.is_sealed(),
    ended_early_by: if time_out.stage is :ended_early(id) { db.person(id).name } else { none },
    statements: statements(db, viewer, key, readable),
    ready: ready.map(((_, person)) => person.name),
    am_ready: ready.any(((id, _)) => id == viewer.id),
  }
}

spec fn are_taken_from(
  shown: [Statement],
  db: State,
  number: Int,
  readable: [(InPause, Message?)],
) -> Bool {
  is_true = every it in shown {
    db.people.row(it.author_id)?.name == it.author and any (key, text) in readable {
      key.1 == number and key.2 == it.author_id and text == it.text
    }
  }

  is_complete = every (key, text) in readable {
    key.1 != number or text is none or any it in shown { it.author_id == key.2 }
  }

  is_true and is_complete
}

fn statements(
  db: State,
  viewer: Viewer,
  key: InThread,
  readable: [(InPause, Message?)],
) -> List<Statement> {
  claim are_taken_from(result, db, key.1, readable)

  readable.filter_map((((_, number, author_id), text)) => {
    if number != key.1 { return none }
    Statement {
      author_id,
      author: db.person(author_id).name,
      is_mine: author_id == viewer.id,
      text: try text,
    }
  })
}

fn proposals(db: State, viewer: Viewer, thread_id: Int) -> List<Proposal> {
  claim have_every_version(result, db, thread_id)

  siblings = access.siblings(db, viewer, thread_id)
  var listed = List<Proposal>()
  for (key, saved) in access.proposals(db, viewer, thread_id) {
    invariant every it in listed { it.is_faithful(db, thread_id) }

    listed.push(proposal(db, viewer, key, saved, siblings))
  }

  listed
}

fn proposal(
  db: State,
  viewer: Viewer,
  key: InThread,
  saved: state.Proposal,
  siblings: [(Text, Person)],
) -> Proposal {
  claim result.number == key.1
  claim if db.proposals.row(key) == saved { result.is_faithful(db, key.0) }

  (thread_id, number) = key
  backers = siblings.filter(((id, _)) => access.vote(db, viewer, thread_id, id) == number)
  Proposal {
    number,
    author: db.person(saved.author_id).name,
    terms: saved.terms,
    arrangement: arrangements.proposed(db, saved),
    at: saved.at,
    earlier: access.earlier_versions(db, viewer, key).map(it => version(db, it)),
    backers: backers.map(((_, person)) => person.name),
    is_backed_by_me: backers.any(((id, _)) => id == viewer.id),
    is_backed_by_others: db.is_backed_by_others(key, viewer.id),
    is_mine: saved.author_id == viewer.id,
  }
}

fn version(db: State, saved: state.Proposal) -> Version {
  claim result.shows(saved)

  Version { terms: saved.terms, arrangement: arrangements.proposed(db, saved), at: saved.at }
}

fn said(db: State, viewer: Viewer, post: Post) -> Said {
  Said {
    author: db.person(post.author_id).name,
    is_mine: post.author_id == viewer.id,
    text: post.text,
    at: post.at,
  }
}
