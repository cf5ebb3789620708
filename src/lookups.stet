// What the saved rows say. The rules and the mutations both use these functions, so a slip in one
// wouldn't break a rule. A function's claims would catch it, but many have none, such as
// `decision`, `may_name` and the counts for the quotas. Those rely on the tests.
part of state

// Only someone who never accepted their invitation loses their row, so every author has one.
pub fn State.person(self, id: Str) -> Person {
  @people.get(id) else panic("everyone who has signed in has a row")
}

// Returns none for a stranger, or for someone who has been removed.
pub fn State.role_of(self, id: Str) -> Role? {
  claim if @people.row(id) is some(row) and not row.is_removed {
    result == row.role
  } else {
    result is none
  }

  person = try @people.get(id)
  if person.is_removed { none } else { person.role }
}

// Whether nobody else goes by a name that looks like this one, or ever has.
pub fn State.is_name_free(self, person_id: Str, name: Str) -> Bool {
  claim result
    == (every id, person in @people.contents() {
      id == person_id or not names.look_alike(person.name, name)
    }
      and every key, _ in @former_names.contents() {
        key.0 == person_id or not names.look_alike(key.1, name)
      })

  current = @people.all().to_list()
  former = @former_names.all().keys()
  current.all(((id, person)) => id == person_id or not names.look_alike(person.name, name))
    and former.all(((id, was)) => id == person_id or not names.look_alike(was, name))
}

// Whether people can add to this thread.
pub fn State.is_open(self, thread_id: Int, now: Moment) -> Bool {
  claim result
    == (@threads.row(thread_id) is some(row)
      and row.closing is none
      and now < row.deadline
      and not @is_paused(thread_id, now))

  @threads.get(thread_id) is some(thread)
    and not thread.is_closed(now)
    and not @is_paused(thread_id, now)
}

// Whether any thread has reached its deadline, and its closing hasn't been saved yet.
pub fn State.awaits_closing(self, now: Moment) -> Bool {
  claim result == any _, row in @threads.contents() { row.closing is none and now >= row.deadline }

  @threads.all().keys().any(id => {
    @threads.get(id) is some(thread) and thread.closing is none and now >= thread.deadline
  })
}

pub fn State.is_paused(self, thread_id: Int, now: Moment) -> Bool {
  claim result
    == any key, row in @time_outs.contents() { key.0 == thread_id and row.is_running(now) }

  @time_outs_in(thread_id).any(time_out => time_out.is_running(now))
}

// Whether this is a time-out, and its pause isn't over.
pub spec fn State.is_running(self, key: InThread, now: Moment) -> Bool {
  @time_outs.row(key) is some(row) and row.stage is :running and now < row.ends_at
}

// Gives them in the order of their numbers.
pub fn State.time_outs_in(self, thread_id: Int) -> List<TimeOut> {
  @time_outs.all().under(thread_id).values()
}

// The first day of the month that the family is in.
pub fn State.month_at(self, now: Moment) -> time.Date {
  spec today = calendar.date_at(@settings.time_zone, now)
  claim result.year == today.year and result.month == today.month and result.day == 1

  calendar.date_at(@settings.time_zone, now).with_day(1)
}

pub fn State.time_outs_used(self, sibling_id: Str, month: time.Date) -> Int {
  spec counted = @time_outs.rows_with(it => it.charged_to, (sibling_id, month))
  claim result == min(counted.size(), 1 << 50)
  claim every key, row in @time_outs.contents() {
    counted.has(key) == (row.caller_id == sibling_id and row.month == month)
  }

  @time_outs.count_by(it => it.charged_to, (sibling_id, month))
}

pub fn State.time_outs_left(self, sibling_id: Str, now: Moment) -> Int {
  claim result == 2 - @time_outs_used(sibling_id, @month_at(now))

  monthly_time_outs - @time_outs_used(sibling_id, @month_at(now))
}

pub fn State.newest_thread_id(self) -> Int? {
  claim every id, _ in @threads.contents() { result is some(newest) and id <= newest }

  @threads.all().keys().max()
}

// Those who count in a thread. Once it has closed, that's those who counted then.
pub fn State.voters_in(self, thread_id: Int) -> List<Text> {
  claim if @threads.row(thread_id)?.closing is some(closing) {
    result == closing.sibling_ids
  } else {
    result.all_distinct(id => id)  // so that nobody's vote counts twice
      and every id: Text {
        result.has(id) == (@people.row(id) is some(person) and person.counts_in(thread_id))
      }
  }

  // No sibling is left out of a thread that's still to be decided.
  claim every id: Text {
    if @threads.row(thread_id)?.closing is none and @role_of(id) is some(:sibling) {
      result.has(id)
    }
  }

  if @threads.get(thread_id)?.closing is some(closing) { return closing.sibling_ids }
  @people.all().to_list().filter(((_, person)) => person.counts_in(thread_id)).map(((id, _)) => id)
}

pub fn State.counted_in_a_closing(self, person_id: Str) -> Bool {
  @threads.all().keys().any(id => {
    @threads.get(id)?.closing is some(closing) and closing.sibling_ids.has(person_id)
  })
}

// What each of these siblings backs in a thread.
pub fn State.ballots(self, thread_id: Int, sibling_ids: [Text]) -> List<Int?> {
  claim result.size == sibling_ids.size
  claim every i, id in sibling_ids { result[i] == @votes.row((thread_id, id)) }

  sibling_ids.map(id => @votes.get((thread_id, id)))
}

// Whether anyone but this person is backing a proposal, even someone who can no longer vote.
pub fn State.is_backed_by_others(self, proposal: InThread, person_id: Str) -> Bool {
  claim result == any key: (Int, Text) {
    key.0 == proposal.0 and key.1 != person_id and @votes.row(key) == proposal.1
  }

  votes = @votes.all().under(proposal.0).to_list()
  votes.any((((_, voter_id), backed)) => backed == proposal.1 and voter_id != person_id)
}

// Whether no time-out has been called in this thread, and nobody but this person has taken part.
pub fn State.is_only_by(self, thread_id: Int, person_id: Str) -> Bool {
  spec has_time_out = any key, _ in @time_outs.contents() { key.0 == thread_id }
  spec has_reply = any key, row in @replies.contents() {
    key.0 == thread_id and row.author_id != person_id
  }

  spec has_proposal = any key, row in @proposals.contents() {
    key.0 == thread_id and row.author_id != person_id
  }

  spec has_vote = any key, _ in @votes.contents() { key.0 == thread_id and key.1 != person_id }
  claim result == not (has_time_out or has_reply or has_proposal or has_vote)

  @time_outs_in(thread_id).is_empty()
    and @replies.all().under(thread_id).values().all(it => it.author_id == person_id)
    and @proposals.all().under(thread_id).values().all(it => it.author_id == person_id)
    and @votes.all().under(thread_id).to_list().all((((_, voter_id), _)) => voter_id == person_id)
}

pub fn State.threads_in_last_day(self, starter_id: Str, now: Moment) -> Int {
  @threads.all().keys().count(id => {
    @threads.get(id) is some(it) and it.starter_id == starter_id and now - it.started_at < 24h
  })
}

// How many characters there are in each of someone's replies to a thread.
pub fn State.reply_lengths(self, thread_id: Int, author_id: Str) -> List<Int> {
  @replies.all()
    .under(thread_id)
    .values()
    .filter(it => it.author_id == author_id)
    .map(it => Int(it.text.char_count()))
}

// Each correction counts as one more.
pub fn State.proposals_by(self, thread_id: Int, author_id: Str) -> Int {
  @proposals.all().under(thread_id).values().count(it => it.author_id == author_id)
    + @earlier_versions.all().under(thread_id).values().count(it => it.author_id == author_id)
}

pub fn State.added_on(self, key: OnDay) -> Int { @added.get(key) else 0 }

pub fn State.added_in_all(self, person_id: Str) -> Int {
  @added.all().under(person_id).values().sum()
}

// The version that a proposal is at, which is 1 until it's corrected.
pub fn State.version_of(self, key: InThread) -> Int { @earlier_versions.count_under(key) + 1 }

// Whether a new share or duty can be given to this person.
pub fn State.may_name(self, accounts: members.Members, id: Str) -> Bool {
  @role_of(id) is some(:sibling) and accounts.get(id)?.invited != true
}

// ## Decisions

pub fn State.winner(self, thread_id: Int) -> Int? {
  claim result == @threads.row(thread_id)?.winner()

  try @threads.read(thread_id, thread => thread.winner())
}

pub fn State.decision(self, thread_id: Int) -> Proposal? {
  @proposals.get((thread_id, try @winner(thread_id))) else panic("a vote is for a proposal")
}

pub spec fn State.cost_of(self, thread_id: Int) -> Int { @decision(thread_id)?.cost?.amount else 0 }

pub fn State.line_of(self, thread_id: Int) -> Int? {
  claim result == @threads.row(thread_id)?.line(thread_id)

  @threads.read(thread_id, thread => thread.line(thread_id))
}

// The decision that's in force in this thread's line. That's the last to close, or on a tie the one
// that started later.
pub fn State.in_force_for(self, thread_id: Int) -> Int? { @last_decided(try @line_of(thread_id)) }

fn State.last_decided(self, line: Int) -> Int? {
  claim if result is some(id) {
    @threads.row(id) is some(row) and row.line(id) == line and row.winner() is not none
  }

  claim if result is some(id) { @is_last_in_line(id) }
  claim if result is none {
    every id, row in @threads.contents() { row.line(id) != line or row.winner() is none }
  }

  @threads.all_by(it => it.decided).under(line).keys().last()
}

pub fn State.is_in_force(self, thread_id: Int) -> Bool {
  claim result == @is_last_in_line(thread_id)

  @in_force_for(thread_id) == thread_id
}

pub spec fn State.is_last_in_line(self, id: Int) -> Bool {
  row = @threads.row(id) else return false
  closing = row.closing else return false
  closing.outcome is :decided(_) and every rival_id, rival in @threads.contents() {
    if rival.line(rival_id) == row.line(id)
        and rival.closing is some(it)
        and it.outcome is :decided(_) {
      it.at < closing.at or (it.at == closing.at and rival_id <= id)
    }
  }
}

// The rules put a revisit in its decision's line, for good.
pub proof fn one_is_in_force(db: State, id: Int, other_id: Int) {
  claim if db.line_of(id) == db.line_of(other_id) and id != other_id {
    not (db.is_last_in_line(id) and db.is_last_in_line(other_id))
  }
}

// The revisits in this thread's line that have reached their deadline, and aren't counted yet.
pub fn State.uncounted_revisits(self, thread_id: Int, now: Moment) -> List<Int> {
  claim every id: Int {
    result.has(id)
      == (@threads.row(id) is some(row)
        and row.closing is none
        and now >= row.deadline
        and row.revisit is some(revisit)
        and revisit.line == @line_of(thread_id))
  }

  line = @line_of(thread_id) else return []
  @threads
    .all_with_key(it => it.open_revisit_in, line)
    .keys()
    .filter(id => @threads.read(id, thread => now >= thread.deadline) == true)
}

// Whether a decision is in force, and no revisit that's still to be counted may have replaced it.
pub fn State.is_current(self, thread_id: Int, now: Moment) -> Bool {
  @is_in_force(thread_id) and @uncounted_revisits(thread_id, now).is_empty()
}

pub fn State.commitment(self, thread_id: Int, position: Int) -> Commitment? {
  (try @decision(thread_id)).commitments().get(position)
}

// Where the commitment at this position in a decision stands.
pub fn State.standing(self, thread_id: Int, position: Int, holder: Holder) -> Standing {
  claim result.is_covered == @has_consent(thread_id, position, holder)
  claim (result is :paid) == (result.is_covered and @paid.row((thread_id, position)) == true)

  if holder is :sibling(id) and not @backed_winner(thread_id, id) {
    answer = @answers.get((thread_id, position, id)) else return :asked
    if answer is :declined { return :declined }
  }

  if @paid.get((thread_id, position)) == true { :paid } else { :agreed }
}

// Whether its holder backed the decision or accepted this part of it. The rules let nobody else
// save that vote or that answer.
pub spec fn State.has_consent(self, thread_id: Int, position: Int, holder: Holder) -> Bool {
  :sibling(id) = holder else return true
  @answers.row((thread_id, position, id)) is some(:accepted)
    or (@threads.row(thread_id)?.closing?.outcome is some(:decided(winner))
      and @votes.row((thread_id, id)) == winner)
}

fn State.backed_winner(self, thread_id: Int, sibling_id: Str) -> Bool {
  @votes.get((thread_id, sibling_id)) is some(vote) and vote == @winner(thread_id)
}

// Whether this decision has a share or a duty for someone, which they haven't backed or answered.
pub fn State.asks(self, thread_id: Int, person_id: Str) -> Bool {
  listed = @decision(thread_id)?.commitments() else return false
  for position, it in listed {
    if it.holder == :sibling(person_id) and @standing(thread_id, position, it.holder) is :asked {
      return true
    }
  }

  false
}
