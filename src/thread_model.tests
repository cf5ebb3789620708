// Compares the whole server, with its jobs, against a plain model of NOTES.md's rules for a thread:
// its time-outs, statements, corrections and votes. The model shares no code with it, and counts
// whole hours from March 29 at 09:00.
import calls { Edit, Seen }
import random
import server/scenarios { TestClient, kill, move_clock, start, wait }
import ./conversation
import ./helpers { correcting, in_words, march, moderator, new_thread, three_siblings }
import ./main { play }
import ./proposals
import ./replies
import ./state
import ./statements
import ./threads
import ./time_outs

with scenarios

table Who | label: Str {
  ann     | "Ann"
  bo      | "Bo"
  cy      | "Cy"
  rose    | "Moderator"
}

type Which = urgent | near | far
type Word = sorry | tired

type Act =
  | reply
  | time_out
  | end_early
  | write(Word)
  | take_back
  | back(Int)
  | back_stale(Int)
  | correct(Int, Word)

data Step { who: Who, which: Which, act: Act }

const april = 63

// The day in April by which each thread is to be decided.
const due_days = [1, 4, 9]

data ModelPause { caller: Who, from: Int, to: Int, statements: [Word?; 4] = [none; 4] }

data ModelThread {
  deadline: Int,
  replies: Int = 0,
  pauses: List<ModelPause> = [],
  votes: [Int; 3] = [0; 3],

  // The words of each version of the two proposals, which are Ann's and Bo's.
  plans: List<List<Text>> = [["Plan 1"], ["Plan 2"]],
}

data Model { hour: Int = 0, threads: List<ModelThread> }

fn ModelThread.is_paused(self, hour: Int) -> Bool { @pauses.any(pause => hour < pause.to) }

fn ModelThread.backers(self, choice: Int) -> Int { @votes.count(vote => vote == choice) }

fn ModelThread.words(self, choice: Int) -> Text { copy @plans[choice - 1].last() else never }

fn ModelThread.may_correct(self, who: Who, choice: Int) -> Bool {
  Int(who) == choice - 1 and @backers(choice) == if @votes[Int(who)] == choice { 1 } else { 0 }
}

fn ModelThread.outcome(self, hour: Int) -> Text {
  needed = if hour >= @deadline and @deadline >= 96 { 2 } else { 3 }
  for choice in 1..=2 {
    if @backers(choice) >= needed { return @words(choice) }
  }

  if hour >= @deadline { "undecided" } else { "open" }
}

fn Model.time_outs_left(self, who: Who) -> Int {
  2 - @threads.sum(thread => {
    thread.pauses.count(it => it.caller == who and (it.from >= april) == (@hour >= april))
  })
}

// Returns whether the step is accepted.
fn Model.apply(edit self, step: Step) -> Bool {
  (who, hour, left) = (step.who, @hour, @time_outs_left(step.who))
  edit thread = @threads[Int(step.which)]
  (is_sibling, is_paused) = (who is not :rose, thread.is_paused(hour))
  is_open = thread.outcome(hour) == "open" and not is_paused
  latest = thread.pauses.size - 1
  match step.act {
    :reply if is_open => thread.replies += 1
    :back(choice) if is_open and is_sibling => thread.votes[Int(who)] = choice
    :correct(choice, word)
        if is_open and thread.may_correct(who, choice) and thread.words(choice) != word.name => {
      thread.plans[choice - 1].push(word.name)
      if thread.votes[Int(who)] == choice { thread.votes[Int(who)] = 0 }
    }

    // A scene is a few seconds past the hour, so a pause that would just fit doesn't.
    :time_out if is_open and is_sibling and left > 0 and hour + 24 + 48 < thread.deadline =>
      thread.pauses.push(ModelPause { caller: who, from: hour, to: hour + 24 })
    :end_early if is_paused and not is_sibling => thread.pauses[latest].to = hour
    :write(word) if is_paused and is_sibling => thread.pauses[latest].statements[Int(who)] = word
    :take_back if is_paused and is_sibling => thread.pauses[latest].statements[Int(who)] = none
    else => return false
  }

  true
}

// Takes the step on the server, as the model stood before it, and returns whether it's accepted.
fn perform(client: TestClient, step: Step, model: Model) -> Bool {
  (id, pauses) = (Int(step.which) + 1, model.threads[Int(step.which)].pauses)
  plans = model.threads[Int(step.which)].plans
  saved = message(pauses.last()?.statements[Int(step.who)])
  reply = match step.act {
    :reply => client.post_call(Server.replies.add(id, "Well?"))
    :back(choice) =>
      client.post_call(Server.proposals.back(id, choice, Seen.of(plans[choice - 1].size)))
    :back_stale(choice) =>
      client.post_call(Server.proposals.back(id, choice, Seen.of(plans[choice - 1].size - 1)))
    :correct(choice, word) => client.post_call(
      correcting(client, id, in_words(state.Terms.of(word.name) else never), choice)
    )
    :time_out => client.post_call(Server.time_outs.call(id))
    :end_early => client.post_call(Server.time_outs.end_early(id, pauses.size))
    :write(word) =>
      client.post_call(Server.statements.save(id, pauses.size, Edit.of(saved, message(word))))
    :take_back => client.post_call(Server.statements.save(id, pauses.size, Edit.of(saved, none)))
  }

  expect reply.status() is 200 | 400 | 403
  reply.status() == 200
}

fn message(word: Word?) -> state.Message? { state.Message.of((try word).name) }

fn compare(client: TestClient, reader: Who, which: Which, model: Model) {
  (shown, thread) =
    (client.send(Server.conversation.read(Int(which) + 1)), model.threads[Int(which)])
  expect shown.is_paused == thread.is_paused(model.hour)
  expect shown.time_outs_left == model.time_outs_left(reader)
  expect shown.entries.count(entry => entry is :reply(_)) == thread.replies
  expect shown.proposals.map(it => it.backers.size) == [thread.backers(1), thread.backers(2)]
  expect shown.proposals.map(it => it.earlier.map(was => was.terms) + [copy it.terms])
    == thread.plans
  outcome: Text = match shown.ending?.verdict {
    none => "open"
    some(:decided(terms, _, _)) => copy terms
    some(:undecided) => "undecided"
    else => "something else"
  }

  expect outcome == thread.outcome(model.hour)
  statements = shown.entries.filter_map(entry => {
    :time_out(pause) = entry else return none
    pause.statements.map(it => "{it.author}: {it.text}")
  })

  expect statements == thread.pauses.map(pause => {
    Who.all
      .filter(author => author == reader or model.hour >= pause.to)
      .filter_map(author => "{author.label}: {(try pause.statements[Int(author)]).name}")
  })
}

// Time-outs and statements come up more often, since most of the rules are about those.
fn draw_step(edit rng: random.Rng) -> Step {
  acts: List<Act> = [
    :reply,
    :time_out,
    :time_out,
    :end_early,
    :write(:sorry),
    :write(:tired),
    :take_back,
    :back(1),
    :back(2),
    :back_stale(1),
    :correct(1 + rng.below(2), Word.all[rng.below(2)]),
  ]
  Step {
    who: Who.all[rng.below(4)],
    which: Which.all[rng.below(3)],
    act: copy acts[rng.below(acts.size)],
  }
}

test "the server agrees with a plain model of time-outs, statements, corrections and votes" (
  seed: u32,
) {
  set_time_limit(2m)
  play(() => {
    move_clock(28 * 24h)
    (ann, bo, cy) = three_siblings()
    clients = [ann, bo, cy, moderator()]
    for days in due_days {
      date = march(31).plus_days(days) else never
      id = clients[0].send(Server.threads.start(new_thread("Who pays?", date)))
      _ = clients[0].send(Server.proposals.add(id, "Plan 1"))
      _ = clients[1].send(Server.proposals.add(id, "Plan 2"))
    }

    var rng = random.new(seed)
    var model = Model { threads: due_days.map(days => ModelThread { deadline: april + 24 * days }) }
    while model.hour < april + 24 * 10 {
      for _ in 0..rng.below(22) {
        step = draw_step(edit rng)
        is_accepted = perform(clients[Int(step.who)], step, model)
        expect is_accepted == model.apply(step)
      }

      if rng.below(10) == 0 {
        kill()
        start([])
      }

      hours = [0, 1, 23, 24][rng.below(4)]
      model.hour += hours
      move_clock(hours * 1h)
      wait(3s)
      reader = Who.all[rng.below(4)]
      for which in Which.all { compare(clients[Int(reader)], reader, which, model) }
    }
  })
}
