// Calling a time-out, and how one looks while it runs and afterward.
import icons { Icon }
import locale
import widgets/dialog
import widgets/relative_time { RelativeTime }
import ../../src/conversation { Conversation, Pause }
import ../../src/time_outs
import ./moments
import ./statements { StatementForm, Statements }

pub view TimeOutButton(thread: Conversation) {
  fn call() {
    cost = if thread.time_outs_left == 1 {
      "your last time-out"
    } else {
      "one of your two time-outs"
    }

    detail = "Nobody can reply for a day, and each sibling may write one private statement. This uses {cost} for the month."
    if await dialog.confirm("Call a time-out?", detail, accept: "Pause for a day") {
      _ = await Server.time_outs.call(thread.id)
    }
  }

  <button
    type="button"
    class="time-out-button end"
    disabled={thread.time_out_refusal is not none}
    on.click={await call()}
  >
    <Icon name={icons.pause}/>
    "Call a time-out"
  </button>
  <small class="time-out-note muted">
    {
      thread.time_out_refusal
        else "You have {thread.time_outs_left.with_noun("time-out", "time-outs")} left this month."
    }
  </small>
}

// The pause itself is at the end of the conversation, which may be a long way down.
pub view PauseNotice() {
  <div class="pause-notice">
    <Icon name={icons.pause}/>
    <span>"This thread is paused. " <a href="#pause">"Go to the time-out"</a></span>
  </div>
}

pub view RunningPause(pause: Pause, thread: Conversation) {
  <section id="pause" class="pause running" aria-label="Time-out">
    <header>
      <span class="pause-mark"><Icon name={icons.pause}/></span>
      <div>
        <h2>"{pause.caller} called a time-out"</h2>
        <p>
          "Replies open again "
          <RelativeTime at={pause.ends_at}/>
          ", on {moments.day_and_time(pause.ends_at)}."
        </p>
      </div>
    </header>
    if thread.my_role is :sibling {
      <StatementForm pause={pause}/>
    } else {
      <p>"Each sibling may be writing a statement. You'll see them when everyone else does."</p>
    }
    <footer class="row">
      if thread.my_role is :sibling {
        <ReadySwitch pause={pause}/>
      } else {
        <EndButton pause={pause}/>
      }
      if not pause.ready.is_empty() {
        <small class="muted end">
          "Ready to talk again: {locale.list(pause.ready)} ({pause.ready.size} of {thread.sibling_count})."
        </small>
      }
    </footer>
  </section>
}

view ReadySwitch(pause: Pause) {
  // The switch shows the value that's being saved until the server replies.
  live is_ready =
    Server.time_outs.set_ready.pending_for(pause.thread_id)?.is_ready else pause.am_ready

  <label>
    <input
      type="checkbox"
      role="switch"
      checked={@is_ready}
      on.change={Server.time_outs.set_ready(pause.thread_id, pause.number, checked)}
    />
    "I'm ready to talk again"
  </label>
}

view EndButton(pause: Pause) {
  fn end() {
    detail = "Every statement appears as it was last saved, and replies open again. Someone may still be writing."
    if await dialog.confirm("End the pause now?", detail, accept: "End it for everyone") {
      await Server.time_outs.end_early(pause.thread_id, pause.number)
    }
  }

  <button class="primary" on.click={await end()}>
    <Icon name={icons.play}/>"End the pause now"
  </button>
}

pub view PastPause(pause: Pause) {
  <section class="pause past" aria-label="Past time-out">
    <header>
      <span class="pause-mark"><Icon name={icons.pause}/></span>
      <div>
        <h2>"{pause.caller} called a time-out"</h2>
        <p>
          if pause.ended_early_by is some(name) { "{name} ended it early, " } else { "It ended " }
          "on {moments.day_and_time(pause.ends_at)}."
        </p>
      </div>
    </header>
    <Statements pause={pause}/>
  </section>
}
