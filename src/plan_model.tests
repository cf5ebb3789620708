// Compares the server with a plain model of the plan, written from the rules in NOTES.md. The model
// shares no code with it. It keeps one decision in force for each line, and swaps it as threads
// close.
import calls { Seen }
import random
import server/scenarios { TestClient, kill, move_clock, start, wait }
import ../share/duties { Duty }
import ./commitments
import ./consent
import ./helpers { correcting, id_of, march, moderator, new_thread, offering, three_siblings }
import ./main { play }
import ./people
import ./plan { Part }
import ./proposals { NewCost, NewShare }
import ./state
import ./threads { NewThread }

with scenarios

const names = ["Ann", "Bo", "Cy", "Parent's funds"]
const funds = 3

type Status = asked | declined | agreed | paid

// A duty has no cents.
data Job { who: Int, cents: Int, status: Status = :asked }

data ModelThread {
  line: Int,
  last_day: Int,
  is_urgent: Bool,
  is_monthly: Bool,
  jobs: List<Job>,
  version: Int = 1,
  backs: [Bool; 3] = [false; 3],
  is_open: Bool = true,
  is_in_force: Bool = false,
}

// Bo is sometimes a moderator, but is a sibling whenever a thread starts, so all three always
// count.
data Model { day: Int = 1, is_bo_a_sibling: Bool = true, threads: List<ModelThread> = [] }

fn Model.is_sibling(self, who: Int) -> Bool { who != 1 or @is_bo_a_sibling }

fn Model.decide(edit self, at: Int) {
  line = @threads[at].line
  for i, edit thread in @threads {
    if thread.line == line { thread.is_in_force = i == at }
  }

  edit thread = @threads[at]
  thread.is_open = false
  for edit job in thread.jobs {
    if job.who == funds or thread.backs[job.who] { job.status = :agreed }
  }
}

fn Model.end_day(edit self) {
  for at in 0..@threads.size {
    thread = copy @threads[at]
    if not thread.is_open or thread.last_day != @day { continue }
    @threads[at].is_open = false
    if not thread.is_urgent and thread.backs.count(it => it) == 2 { @decide(at) }
  }

  @day += 1
}

// Starts a thread, which may be a revisit, and makes its one proposal.
fn start_one(edit rng: random.Rng, edit model: Model, ann: TestClient, ids: [Text]) {
  of = if model.threads.is_empty() or rng.below(5) == 0 {
    none
  } else {
    some(pick(edit rng, model))
  }

  days = [2, 4, 4, 5][rng.below(4)]
  new = NewThread {
    ..new_thread("Who pays?", march(model.day + days)),
    revisits: of.map(it => it + 1),
  }

  may_start = of.map(it => model.threads[it].is_in_force) else true
  expect ann.post_call(Server.threads.start(new)).status() == if may_start { 200 } else { 400 }
  if not may_start { return }

  (jobs, is_monthly, cost, duties) = draw_proposal(edit rng, ids)
  id = model.threads.size + 1
  _ = ann.send(Server.proposals.add(id, "Do it.", cost, duties))
  line = of.map(it => model.threads[it].line) else id
  model.threads.push(ModelThread {
    line,
    last_day: model.day + days,
    is_urgent: days < 4,
    is_monthly,
    jobs,
  })
}

// Ann changes all of her proposal, unless Bo or Cy is backing it, and loses her own backing.
fn correct(edit rng: random.Rng, edit model: Model, ann: TestClient, ids: [Text]) {
  at = model.threads.size - 1 - rng.below(min(model.threads.size, 3))
  edit thread = model.threads[at]
  if not thread.is_open { return }
  (jobs, is_monthly, cost, duties) = draw_proposal(edit rng, ids)
  terms = state.Terms.of("Try {thread.version}.") else never
  is_backed = thread.backs[1] or thread.backs[2]
  reply = ann.post_call(correcting(ann, at + 1, offering(cost, duties, terms)))
  expect reply.status() == if is_backed { 400 } else { 200 }
  if is_backed { return }
  thread = ModelThread {
    ..thread,
    jobs,
    is_monthly,
    version: thread.version + 1,
    backs: [false; 3],
  }
}

// Gives a proposal's jobs and whether it's monthly, and then the same as it's sent.
fn draw_proposal(edit rng: random.Rng, ids: [Text]) -> (List<Job>, Bool, NewCost?, List<Duty>) {
  var jobs = List<Job>(), shares = List<NewShare>(), duties = List<Duty>()
  for who in 0..4 {
    if rng.below(3) == 0 { continue }
    cents = 1 + rng.below(99_999)
    jobs.push(Job { who, cents })
    payer: commitments.Holder = if who == funds { :parents_funds } else { :sibling(ids[who]) }
    shares.push(NewShare { payer, amount: typed(cents) })
  }

  for _ in 0..rng.below(3) {
    who = rng.below(3)
    jobs.push(Job { who, cents: 0 })
    duties.push(Duty { sibling_id: ids[who], text: "Drive" })
  }

  (is_monthly, total) = (rng.below(3) == 0, jobs.sum(it => it.cents))
  cost = NewCost {
    amount: typed(total),
    schedule: if is_monthly { :monthly } else { :one_off },
    shares,
  }

  (jobs, is_monthly, if total > 0 { some(cost) } else { none }, duties)
}

fn typed(cents: Int) -> Text { "{cents / 100}.{(cents % 100).zero_pad(2)}" }

// Mostly picks a decision that's in force.
fn pick(edit rng: random.Rng, model: Model) -> Int {
  for _ in 0..8 {
    at = rng.below(model.threads.size)
    if model.threads[at].is_in_force { return at }
  }

  rng.below(model.threads.size)
}

fn back(edit model: Model, client: TestClient, who: Int, at: Int) {
  if not model.is_sibling(who) or not model.threads[at].is_open { return }
  client.send(Server.proposals.back(at + 1, 1, Seen.of(model.threads[at].version)))
  model.threads[at].backs[who] = true
  if model.threads[at].backs.all(it => it) { model.decide(at) }
}

// Someone tries to accept, decline or mark a share or a duty, which may not be theirs.
fn respond(edit rng: random.Rng, edit model: Model, clients: [TestClient]) {
  at = pick(edit rng, model)
  thread = copy model.threads[at]
  if thread.jobs.is_empty() { return }
  position = rng.below(thread.jobs.size)
  job = thread.jobs[position]
  who = if job.who == funds or rng.below(4) == 0 { rng.below(3) } else { job.who }
  (is_own, is_agreed) = (who == job.who, job.status is :agreed | :paid)
  may_mark = (is_own or job.who == funds) and is_agreed and job.cents > 0 and not thread.is_monthly
  (call, is_allowed, status) = match rng.below(4) {
    0 => (
      Server.consent.answer(at + 1, position, :accepted),
      is_own,
      if is_agreed { job.status } else { Status.agreed },
    )
    1 => (
      Server.consent.answer(at + 1, position, :declined),
      is_own and not is_agreed,
      Status.declined,
    )
    2 => (Server.consent.set_paid(at + 1, position, true), may_mark, Status.paid)
    else => (Server.consent.set_paid(at + 1, position, false), may_mark, Status.agreed)
  }

  reply = clients[who].post_call(call)
  if is_allowed and thread.is_in_force and model.is_sibling(who) {
    expect reply.status() == 200
    model.threads[at].jobs[position].status = status
  } else {
    expect reply.status() is 400 | 403
  }
}

fn Model.expect_part(self, shown: Part, belongs: fn(Job) -> Bool) {
  var monthly = 0, one_off = 0, lines = List<Text>()
  for at, thread in @threads {
    for job in thread.jobs {
      if not thread.is_in_force or not belongs(job) { continue }
      lines.push("{at + 1} {names[job.who]} {job.cents} {job.status.name}")
      if thread.is_monthly {
        monthly += job.cents
      } else if job.status is not :paid {
        one_off += job.cents
      }
    }
  }

  expect (shown.monthly, shown.one_off) == (monthly, one_off)
  expect lines == shown.entries.map(it => {
    cents = if it.item.burden is :share(amount, _) { Int(amount) } else { 0 }
    "{it.decision.id} {it.item.party.name} {cents} {(it.item.standing else never).name}"
  })
}

fn compare(model: Model, reader: TestClient, who: Int) {
  shown = reader.send(Server.plan.read())
  model.expect_part(shown.not_covered, job => job.status is :asked | :declined)
  for i, name in names {
    pledge = shown.pledges.first_where(it => it.party.name == name) else {
      expect not model.is_sibling(i)
      expect not model.threads.any(it => it.is_in_force and it.jobs.any(job => job.who == i))
      continue
    }

    expect pledge.party.is_former == not model.is_sibling(i)
    model.expect_part(pledge.part, job => job.who == i and job.status is :agreed | :paid)
  }

  var open = List<Int>(), asked = List<Int>()
  for at, it in model.threads {
    if it.is_open and it.line != at + 1 { open.push(at + 1) }
    if it.is_in_force and it.jobs.any(job => job.who == who and job.status is :asked) {
      asked.push(at + 1)
    }
  }

  expect shown.open_revisits.map(it => it.id).sorted() == open
  expect reader.send(Server.consent.asked_of_me()).map(it => it.id) == asked
}

test "the plan agrees with a plain model of corrections, consent, payments and revisits" (
  seed: u32,
) {
  set_time_limit(3m)
  play(() => {
    (ann, bo, cy) = three_siblings()
    (clients, rose, ids) = ([ann, bo, cy], moderator(), names[..3].map(name => id_of(name)))
    var rng = random.new(seed), model = Model {}
    start_one(edit rng, edit model, clients[0], ids)
    while model.day < 20 {
      for _ in 0..18 {
        who = rng.below(3)
        match rng.below(9) {
          0 | 1 if model.is_bo_a_sibling => start_one(edit rng, edit model, clients[0], ids)
          2..=5 => {
            at = model.threads.size - 1 - rng.below(min(model.threads.size, 3))
            back(edit model, clients[who], who, at)
          }
          6 if model.is_bo_a_sibling => correct(edit rng, edit model, clients[0], ids)
          else => respond(edit rng, edit model, clients)
        }
      }

      if not model.is_bo_a_sibling or rng.below(3) == 0 {
        model.is_bo_a_sibling = not model.is_bo_a_sibling
        rose.send(
          Server.people.set_role(ids[1], if model.is_bo_a_sibling { :sibling } else { :moderator })
        )
      }

      // Several deadlines may pass at once, and the server may be down for them.
      (days, is_down) = (1 + rng.below(3), rng.below(4) == 0)
      if is_down { kill() }
      for _ in 0..days { model.end_day() }
      move_clock(days * 24h)
      if is_down { start([]) }
      wait(5s)
      reader = rng.below(3)
      compare(model, clients[reader], reader)
    }
  })
}
