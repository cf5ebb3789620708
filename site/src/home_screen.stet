// The first screen, which lists what's still to be decided.
import icons { Icon }
import locale
import time
import widgets/relative_time { RelativeTime }
import ../../share/limits { final_stretch }
import ../../src/consent
import ../../src/family
import ../../src/threads { Summary }
import ./layout { Shell }
import ./moments
import ./roster { RosterCard }

view HomeScreen() at "/" in Shell {
  live open = await Server.threads.open()
  live roster = await Server.family.roster()
  live asked = await Server.consent.asked_of_me()

  <main class="flow">
    <header>
      <hgroup>
        <h1>"To decide together"</h1>
        <p>"The nearest deadline comes first."</p>
      </hgroup>
      <a class="button primary" href="/new"><Icon name={icons.plus}/>"Start a thread"</a>
    </header>
    if not @roster.relatives.any(it => it.role is :sibling) { <FirstSteps/> }
    for link in @asked {
      <p class="alert warning asked">
        <span>"Something is asked of you in " <a href="/threads/{link.id}">{link.title}</a></span>
      </p>
    }
    <div class="with-aside">
      if @open.is_empty() {
        <div class="card empty">
          <h2>"Nothing to decide right now"</h2>
          <p>"When a cost or a duty needs settling, start a thread and give it a date."</p>
        </div>
      } else {
        <ul class="cards">
          for thread in @open { <ThreadCard thread={thread}/> }
        </ul>
      }
      <aside class="stack">
        <RosterCard roster={@roster}/>
        <HowItWorks/>
      </aside>
    </div>
  </main>
}

// With no siblings yet, whoever sees this is the moderator.
view FirstSteps() {
  <div class="card stack first-steps">
    <h2>"Welcome. You're the moderator."</h2>
    <p>"You take no side. You look after who is here, and can end a pause early."</p>
    <ol>
      <li><a href="/account">"Give your name"</a></li>
      <li><a href="/family">"Choose the family's time zone"</a></li>
      <li><a href="/family">"Invite the siblings"</a></li>
    </ol>
  </div>
}

view ThreadCard(thread: Summary) {
  <li class="card thread-card">
    <DateTile date={thread.decide_by}/>
    <div>
      <h2><a href="/threads/{thread.id}">{thread.title}</a></h2>
      <p class="muted">
        "{thread.topic.label} · started by {thread.starter} · closes "
        <RelativeTime at={thread.deadline}/>
      </p>
      <div class="row">
        if thread.new_count > 0 {
          <span class="badge primary new">"{thread.new_count} new"</span>
        }
        if thread.is_urgent { <span class="badge danger">"Urgent: needs everyone"</span> }
        if thread.is_paused {
          <span class="badge paused"><Icon name={icons.pause}/>"Paused"</span>
        }
        if thread.deadline - moments.now <= final_stretch {
          <span class="badge warning">"Last two days"</span>
        }
        if thread.needs_my_vote {
          <span class="badge warning">"You haven't backed a proposal"</span>
        }
        <small class="progress">{progress(thread)}</small>
      </div>
    </div>
  </li>
}

fn progress(thread: Summary) -> Text {
  if thread.proposal_count == 0 { return "No proposals yet" }
  proposals = thread.proposal_count.with_noun("proposal", "proposals")
  if thread.most_backers == 0 { return "{proposals}, with no backers yet" }
  leader = if thread.proposal_count == 1 { "with" } else { "the leading one with" }
  "{proposals}, {leader} {thread.most_backers} of {thread.sibling_count} behind it"
}

view DateTile(date: time.Date) {
  <div class="date-tile" role="img" aria-label="Decide by {locale.date(date, :full)}">
    <span>{locale.date(date, :short_month)}</span>
    <strong>"{date.day}"</strong>
    <small>{locale.date(date, :short_weekday)}</small>
  </div>
}

view HowItWorks() {
  <section class="how-it-works">
    <h2>"When it gets heated"</h2>
    <ol>
      <li>"Any sibling can call a time-out, which stops a thread's replies for a day."</li>
      <li>"Meanwhile, each of you may write one statement, which nobody else can read."</li>
      <li>"When the pause ends, they all appear together."</li>
    </ol>
    <p>"A time-out can't reach into the last two days before a deadline."</p>
  </section>
}
