// A thread's life as a bar, from its start to its deadline, with its pauses and its last two days.
import ../../share/limits { final_stretch, last_call }
import ../../src/conversation { Conversation }
import ./moments

pub view TimelineCard(thread: Conversation) {
  <section class="card stack timeline" aria-label="Deadline">
    <hgroup>
      <h2>"Deadline"</h2>
      // Midnight is easily taken for the start of a day, so this names the minute before it.
      <p>"{moments.day_and_time(thread.deadline - 1m)}, your time"</p>
    </hgroup>
    <Bar thread={thread}/>
    <ul class="legend">
      <li><span class="swatch today"></span>"Now"</li>
      <li><span class="swatch paused"></span>"Time-out"</li>
      <li><span class="swatch final"></span>"Last two days"</li>
    </ul>
    <small class="muted">
      if moments.now <= last_call(thread.deadline) {
        "A time-out can be called until {moments.day_and_time(last_call(thread.deadline) - 1m)}."
      } else {
        "It's too close to the deadline for a new time-out."
      }
    </small>
  </section>
}

view Bar(thread: Conversation) {
  <svg aria-hidden="true">
    <Span class="track" thread={thread} from={thread.opening.at} to={thread.deadline}/>
    <Span class="elapsed" thread={thread} from={thread.opening.at} to={moments.now}/>
    <Span
      class="final"
      thread={thread}
      from={thread.deadline - final_stretch}
      to={thread.deadline}
    />
    for i, entry in thread.entries key i {
      if entry is :time_out(pause) {
        <Span class="paused" thread={thread} from={pause.started_at} to={pause.ends_at}/>
      }
    }
    <circle class="today" cx="{percent(thread, moments.now).to_fixed(1)}%" cy="10" r="6"/>
  </svg>
}

view Span(thread: Conversation, from: Moment, to: Moment, ...rect) {
  live left = percent(thread, from)
  live width = max(0.0, percent(thread, to) - @left)

  <rect x="{@left.to_fixed(1)}%" width="{@width.to_fixed(1)}%" y="4" height="12" rx="3" .../>
}

// How far along the bar a moment is. One before the start or after the deadline is at that end.
fn percent(thread: Conversation, at: Moment) -> F64 {
  whole = (thread.deadline - thread.opening.at).float_seconds()
  (100.0 * (at - thread.opening.at).float_seconds() / whole).clamp(0.0, 100.0)
}
