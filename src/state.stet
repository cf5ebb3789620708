// What the server saves. rules.stet has the rules that every change to it has to follow.
part lookups
part rules
part rules/people
part rules/threads
part rules/time_outs
part rules/proposals
part rules/closings
part rules/plan
part rules/quotas

import time
import server/members
import server/private_rows { Private }
import server/saved_state { Tx }
import server/store
import ../share/duties { Duty }
import ../share/limits { is_urgent, monthly_time_outs }
import ./calendar
import ./commitments { Answer, Commitment, Cost, Holder, Standing, funds_name }
import ./names
import ./pauses { TimeOut }
import ./roles { Role }
import ./tally

// A form shows the message that follows each `where`.
pub type UserName = Text
  where not it.is_blank() and it.char_count() <= 100, "Enter a name of up to 100 characters."

pub type Title = Text
  where not it.is_blank() and it.char_count() <= 120, "Enter a question of up to 120 characters."

pub type Message = Text
  where not it.is_blank() and it.char_count() <= 10_000,
    "Write something, in up to 10,000 characters."

pub type Terms = Text
  where not it.is_blank() and it.char_count() <= 600, "Say it in up to 600 characters."

pub data Settings { name: UserName = "A Family Time-Out", time_zone: Text = "UTC" }

pub data Person {
  name: UserName,
  role: Role,
  is_removed: Bool = false,
  wants_mail: Bool = true,

  // The id of the newest thread when they last stopped being a sibling.
  counts_through: Int? = none,
}

pub fn Person.is_sibling(self) -> Bool { @role is :sibling and not @is_removed }

// Whether they've been a sibling at any time since this thread started. Threads are numbered as
// they start, so this doesn't depend on the clock.
pub fn Person.counts_in(self, thread_id: Int) -> Bool {
  @is_sibling() or (@counts_through is some(newest) and thread_id <= newest)
}

// About how many bytes a moderator adds by saving someone's row, which count toward their quota. It
// can add an account, and mail that waits for as long as the relay is down.
pub const family_change_weight = 10_000

pub table Topic | label: Str {
  costs         | "Costs"
  duties        | "Duties"
  health        | "Health"
  home          | "Home"
}

pub type Outcome =
  | decided(proposal: Int)
  | undecided
  | settled(moderator_id: Text, terms: Terms)  // It was undecided, until the moderator wrote this.
  | withdrawn

// `sibling_ids` has those whose votes counted, so that later changes to the family don't alter it.
// `was_urgent` is false for a thread that an earlier release closed, however short it was.
pub data Closing { outcome: Outcome, at: Moment, sibling_ids: List<Text>, was_urgent: Bool = false }

// A decision, its revisits and their revisits form a line, which goes by the first one's id.
pub data Revisit { of: Int, line: Int }

// `deadline` is the midnight that ends the day `decide_by`, in the family's time zone.
pub data Thread {
  title: Title,
  topic: Topic,
  opening: Message,
  starter_id: Text,
  started_at: Moment,
  decide_by: time.Date,
  deadline: Moment,
  closing: Closing? = none,
  revisit: Revisit? = none,
}

pub fn Thread.line(self, id: Int) -> Int { @revisit?.line else id }

// The proposal that the siblings chose. A moderator's settlement isn't one.
pub fn Thread.winner(self) -> Int? {
  if @closing?.outcome is some(:decided(winner)) { winner } else { none }
}

pub fn Thread.is_closed(self, now: Moment) -> Bool { @closing is not none or now >= @deadline }

// An urgent thread is only decided if everyone who counts agrees.
pub fn Thread.is_urgent(self) -> Bool {
  @closing?.was_urgent else is_urgent(@started_at, @deadline)
}

// About how many bytes it adds, which count toward its starter's quota. That's well over its words,
// since it also brings votes and mail, and a place in everyone's list.
pub fn Thread.weight(self) -> Int { 10_000 + @title.size + @opening.size }

pub data ThreadIndexes {
  closes: store.Due,
  decided: store.Index<(Int, Moment, Int)>,  // its line, when it closed, and its id
  revisit_of: store.Index<Int>,
  open_revisit_in: store.Index<Int>,  // its line
}

pub ThreadIndexes is store.Indexes<Int, Thread> {
  fn add_keys(edit self, id: Int, thread: Thread) {
    if thread.closing is none { @closes.add(thread.deadline) }
    if thread.closing is some(closing) and closing.outcome is :decided(_) {
      @decided.add((thread.line(id), closing.at, id))
    }

    if thread.revisit is some(revisit) {
      @revisit_of.add(revisit.of)
      if thread.closing is none { @open_revisit_in.add(revisit.line) }
    }
  }
}

pub data Post { author_id: Text, text: Message, at: Moment }

pub fn Post.weight(self) -> Int { 100 + @text.size }

// One version of a proposal. `at` is when that version was written.
pub data Proposal {
  author_id: Text,
  terms: Terms,
  at: Moment,
  cost: Cost? = none,
  duties: List<Duty> = [],
}

pub fn Proposal.commitments(self) -> List<Commitment> { commitments.listed(@cost, @duties) }

pub fn Proposal.weight(self) -> Int {
  200 + @terms.size + 100 * (@cost?.shares.size else 0) + 500 * @duties.size
}

pub data Statement { text: Message }

// A thread's id, and a row's number within that thread. Both count from 1.
pub type InThread = (Int, Int)

// A thread's id, the number of one of its time-outs, and a sibling's id.
pub type InPause = (Int, Int, Text)

// A thread's id, the number of one of its proposals, and a version of that, which counts from 1.
pub type InProposal = (Int, Int, Int)

// A person's id, and a date in UTC.
pub type OnDay = (Text, time.Date)

pub data TimeOutIndexes { charged_to: store.Index<(Text, time.Date)>, ends: store.Due }

pub TimeOutIndexes is store.Indexes<InThread, TimeOut> {
  fn add_keys(edit self, _key: InThread, time_out: TimeOut) {
    @charged_to.add((time_out.caller_id, time_out.month))
    if time_out.stage is :running { @ends.add(time_out.ends_at) }
  }
}

pub data ReminderIndexes { due: store.Due }

pub ReminderIndexes is store.Indexes<Int, Moment> {
  fn add_keys(edit self, _thread_id: Int, at: Moment) { @due.add(at) }
}

pub type State {
  pub settings: Settings = Settings {},
  pub people: store.Table<Text, Person> = store.Table(),  // by account id
  pub threads: store.Table<Int, Thread, store.InMemory, ThreadIndexes> = store.Table(),
  pub replies: store.Table<InThread, Post> = store.Table(),
  pub time_outs: store.Table<InThread, TimeOut, store.InMemory, TimeOutIndexes> = store.Table(),
  statements: store.Table<InPause, Private<Statement>> = store.Table(),
  pub ready: store.Table<InPause, Bool> = store.Table(),  // whether they're ready to talk again
  pub proposals: store.Table<InThread, Proposal> = store.Table(),  // as last corrected
  pub earlier_versions: store.Table<InProposal, Proposal> = store.Table(),

  // When someone gave up a name, by person and name. It stays theirs, since readers remember it.
  pub former_names: store.Table<(Text, Text), Moment> = store.Table(),

  // The names of those who counted in a closed thread, and whose invitation was then taken back.
  pub former_invitees: store.Table<Text, UserName> = store.Table(),

  // The number of the proposal that a sibling backs, by thread and sibling.
  pub votes: store.Table<(Int, Text), Int> = store.Table(),

  // By a decision's thread, the position of a commitment in it, and the sibling who was asked.
  pub answers: store.Table<(Int, Int, Text), Answer> = store.Table(),

  // Whether a one-off share is marked paid, by its decision's thread and its position there.
  pub paid: store.Table<(Int, Int), Bool> = store.Table(),

  // How far someone has read, by thread and person.
  pub events_seen: store.Table<(Int, Text), Int> = store.Table(),

  // About how many bytes someone added that day.
  pub added: store.Table<OnDay, Int> = store.Table(),

  // How often someone saved a statement that day, which is as secret as the statement.
  statement_saves: store.Table<OnDay, Int> = store.Table(),

  // When to remind the family of a deadline, by thread.
  pub reminders: store.Table<Int, Moment, store.InMemory, ReminderIndexes> = store.Table(),
}

pub State is store.Tables

// `statements` is private, so that other modules can't count them or look for one. They have only
// these two functions, and main.stet says who may call the first.
pub fn State.stored_statement(self, key: InPause) -> Private<Statement>? {
  claim identical(result, @statements.row(key))

  @statements.get(key)
}

pub fn State.store_statement(edit self, key: InPause, statement: Private<Statement>?) {
  if statement is some(row) { @statements.put(key, row) } else { @statements.remove(key) }
}

// main.stet says who may call this, too.
pub fn State.statements_saved(self, key: OnDay) -> Int { @statement_saves.get(key) else 0 }

pub fn State.count_statement(edit self, key: OnDay) {
  @statement_saves.put(key, @statements_saved(key) + 1)
}

pub const database = saved_state.Database<State>.new()

// People sign in with an email address that they've shown is theirs. Their session is in a cookie.
pub const store_options: saved_state.Options = saved_state.Options {
  members: members.Options {
    token_transport: :cookie,
    names: :confirmed_emails,
    top_role: Role.moderator.rank,  // so that one moderator can hand over to another
  },

  // Each call's answer stays in memory for a day, in case the page has to send it again.
  max_idempotency_keys_per_caller: 20_000,
}
