// What the scenes share. A test file takes its helpers from here, and never from another feature's
// tests. Only `play` in main.tests and `sample` in state.tests can't be here, since each needs its
// module's private names.
import calls { Edit, Seen }
import test_tabs { BrowserTab, css }
import time
import server/scenarios {
  Checkpoint, TestClient, anonymous, as_user, becomes_true, checkpoint, last_as_reply, wait,
}
import ../share/duties { Duty, DutyRow }
import ./account
import ./commitments { Schedule, Standing }
import ./conversation
import ./corrections
import ./family { Settings }
import ./people
import ./proposals { NewCost, NewProposal, NewShare, Offer }
import ./reset
import ./roles { Role }
import ./state { Message, Terms, Title }
import ./statements
import ./threads { NewThread }

// ## People

pub fn signed_in(name: Str) -> TestClient {
  signing_in = Server.account.sign_in("{name.lower_ascii()}@example.com", "a-password")
  as_user(name).with_login(anonymous().post_call(signing_in))
}

// The settings in `play` add this account.
pub fn moderator() -> TestClient { signed_in("admin") }

// Gives the moderator a name, and waits until the mail so far has gone.
pub fn named_rose() -> TestClient {
  rose = moderator()
  _ = rose.send(Server.account.rename(Edit.of("Moderator", "Rose")))
  wait(20s)
  rose
}

// Returns someone whom the moderator has invited, and who has accepted.
pub fn invited(name: Str, role: Role = :sibling) -> TestClient {
  since = checkpoint()
  moderator().send(Server.people.invite(name, "{name.lower_ascii()}@example.com", role))
  anonymous().send(Server.reset.set_password(mailed_code(name, since), "a-password"))
  signed_in(name)
}

pub fn three_siblings() -> (TestClient, TestClient, TestClient) {
  (invited("Ann"), invited("Bo"), invited("Cy"))
}

pub fn id_of(name: Str) -> Text {
  everyone = moderator().send(Server.people.list())
  copy (everyone.first_where(it => it.name == name) else panic("not listed")).id
}

pub fn sign_in_by_form(tab: BrowserTab, name: Str, password: Str) {
  tab.type("Email", "{name}@example.com")
  tab.type("Password", password)
  tab.click("Sign in")
}

pub fn move_family_to(time_zone: Str) {
  was = moderator().send(Server.family.settings())
  _ = moderator().send(Server.family.change_settings(Edit.of(was, Settings { ..was, time_zone })))
}

// ## Mail

// Returns the code at the end of the link that starts the newest mail to them.
pub fn mailed_code(name: Str, since: Checkpoint) -> Text {
  to_them: Text = "MAIL {name.lower_ascii()}@example.com"
  expect becomes_true(20s, () => not since.outgoing_calls(to_them).is_empty())
  line = copy last_as_reply(since.outgoing_calls(to_them)).body.lines()[0]
  Text(line.cut('#').1 else line)
}

// The subjects of the mail that has gone to someone, once the queue has had time to send it.
pub fn subjects(name: Str, since: Checkpoint) -> List<Text> {
  wait(10s)
  since.outgoing_calls("MAIL {name}@example.com").map(call => {
    line = call.text.lines().first_where(it => it.lower_ascii().starts_with("subject: ")) else never
    Text(line[9..])
  })
}

// ## Time

// A scene starts on Monday 2027-03-01, just after 09:00 UTC.
pub fn march(day: Int) -> time.Date { time.Date.of(2027, 3, day) else panic("no such day") }

// How long it is until that day in March ends in UTC, which is the deadline of a thread due then.
pub fn until_end_of(day: Int) -> Duration { march(day + 1).start_of_day() - Clock.now() }

// Lets the clock run until a minute after that, by when such a thread's votes have been counted.
pub fn wait_past(day: Int) { wait(until_end_of(day) + 1m) }

// ## Threads

pub fn new_thread(title: Title, decide_by: time.Date) -> NewThread {
  NewThread { title, topic: :costs, opening: "The bill has come.", decide_by }
}

// Starts a thread that's to be decided by that day in March, and returns its id.
pub fn start_thread(starter: TestClient, day: Int = 10, title: Title = "Who pays?") -> Int {
  starter.send(Server.threads.start(new_thread(title, march(day))))
}

pub fn revisit(starter: TestClient, of: Int, day: Int, title: Title = "The new rate") -> Int {
  starter.send(Server.threads.start(NewThread { ..new_thread(title, march(day)), revisits: of }))
}

pub fn writing(
  thread_id: Int,
  text: Message?,
  was: Message? = none,
  number: Int = 1,
) -> calls.ExportCall<Message?> {
  Server.statements.save(thread_id, number, Edit.of(was, text))
}

// ## Costs and duties

// A cost with a share for each of these names. "funds" stands for Parent's funds.
pub fn cost_of(amount: Str, schedule: Schedule, parts: [(Str, Str)]) -> NewCost {
  typed = parts.map(((name, part)) => NewShare {
    payer: if name == "funds" { :parents_funds } else { :sibling(id_of(name)) },
    amount: part,
  })

  NewCost { amount, schedule, shares: typed }
}

pub fn aide() -> NewCost {
  cost_of("$2,400", :monthly, [("Ann", "600"), ("Bo", "600"), ("Cy", "1,200")])
}

pub fn dearer_aide() -> NewCost {
  cost_of("2,700", :monthly, [("Ann", "900"), ("Bo", "900"), ("Cy", "900")])
}

pub fn dialysis(name: Str = "Bo") -> Duty {
  Duty { sibling_id: id_of(name), text: "Drive to dialysis on Fridays" }
}

// ## Proposing and backing

pub fn in_words(terms: Terms) -> Offer { Offer { terms, cost: none, duties: [] } }

pub fn offering(cost: NewCost?, duties: [Duty] = [], terms: Terms = "Hire the aide.") -> Offer {
  rows = duties.map(it => DutyRow { id: 0, sibling_id: it.sibling_id, text: it.text })
  Offer { terms, cost, duties: rows }
}

pub fn new_rate() -> Offer { offering(dearer_aide(), [], "Pay the new rate.") }

// The call that a form would make, if it were opened now and changed to this.
pub fn correcting(
  reader: TestClient,
  thread_id: Int,
  typed: Offer,
  number: Int = 1,
) -> calls.ExportCall<Offer> {
  shown = reader.send(Server.corrections.offer(thread_id, number))
  Server.corrections.save(thread_id, number, Edit.of(shown, typed))
}

// Each of them backs that version of a proposal, in turn.
pub fn all_back(backers: [TestClient], thread_id: Int, number: Int = 1, version: Int = 1) {
  for backer in backers {
    backer.send(Server.proposals.back(thread_id, number, Seen.of(version)))
  }
}

// Makes a proposal, which any `backers` then back. Returns its number.
pub fn propose(
  author: TestClient,
  thread_id: Int,
  offer: Offer,
  backers: [TestClient] = [],
) -> Int {
  NewProposal { terms, cost, duties } = offer.proposed()
  number = author.send(Server.proposals.add(thread_id, terms, cost, duties))
  all_back(backers, thread_id, number)
  number
}

// Starts "The aide", which is due on March 9 and has "Hire the aide." as proposal 1.
pub fn aide_thread(author: TestClient, duties: [Duty] = [], backers: [TestClient] = []) -> Int {
  id = start_thread(author, 9, "The aide")
  _ = propose(author, id, offering(aide(), duties), backers)
  id
}

// Starts a thread in which proposal 1 is "Split it evenly." and proposal 2 is "Split it by income."
pub fn thread_with_proposals(sibling: TestClient, day: Int = 10) -> Int {
  id = start_thread(sibling, day)
  _ = sibling.send(Server.proposals.add(id, "Split it evenly."))
  _ = sibling.send(Server.proposals.add(id, "Split it by income."))
  id
}

// Returns a thread in which Bo was outvoted. His share is at position 1, and his duty at 3.
pub fn outvote_bo(ann: TestClient, cy: TestClient) -> Int {
  id = aide_thread(ann, [dialysis()], backers: [copy ann, copy cy])
  wait_past(9)
  id
}

// ## Reading back

// How many back a thread's first proposal, as in "1 of 3".
pub fn support(reader: TestClient, id: Int) -> Text {
  thread = reader.send(Server.conversation.read(id))
  "{thread.proposals[0].backers.size} of {thread.sibling_count}"
}

pub fn standings(reader: TestClient, id: Int) -> List<Standing> {
  decision = reader.send(Server.conversation.read(id)).decision else panic("it's undecided")
  decision.arrangement.items.map(item => item.standing else panic("it's decided"))
}

// Each heading on the plan's page, with its monthly and one-off totals.
pub fn totals(reader: TestClient) -> List<Text> {
  tab = reader.open_tab("/plan")
  lines = tab.texts(css(".card :is(h2, dd)")).chunks(3).map(it => it.join(" "))
  tab.close()
  lines
}
