// Calling a time-out, and how one looks while it runs and afterward.
import icons { Icon }
import widgets/dialog
import widgets/relative_time { RelativeTime }
import ../../src/conversation { Conversation, Pause }
import ../../src/time_outs
import ./moments

pub view TimeOutButton(thread: Conversation) {
  fn call() {
    detail = "Nobody can reply for a day, and each sibling may write one private statement. This uses {if thread.time_outs_left == 1 { "your last time-out" } else { "one of your two time-outs" }} for the month."
    if await dialog.confirm("Call a time-out?", detail, accept: "Pause for a day") {
      _ = await Server.time_outs.call(thread.id)
    }
  }

  <button
    type="button"
    class="time-out-button end"
    disabled={thread.time_out_refusal is not none}
    on.click={await call()}
  >
    <Icon name={icons.pause}/>
    "Call a time-out"
  </button>
  <small class="time-out-note muted">
    {
      thread.time_out_refusal
        else "You have {thread.time_outs_left.with_noun("time-out", "time-outs")} left this month."
    }
  </small>
}

pub view RunningPause(pause: Pause) {
  <section class="pause running" aria-label="Time-out">
    <header>
      <span class="pause-mark"><Icon name={icons.pause}/></span>
      <div>
        <h2>"{pause.caller} called a time-out"</h2>
        <p>
          "Replies open again "
          <RelativeTime at={pause.ends_at}/>
          ", on {moments.day_and_time(pause.ends_at)}."
        </p>
      </div>
    </header>
  </section>
}

pub view PastPause(pause: Pause) {
  <section class="pause past" aria-label="Past time-out">
    <header>
      <span class="pause-mark"><Icon name={icons.pause}/></span>
      <div>
        <h2>"{pause.caller} called a time-out"</h2>
        <p>"It ended on {moments.day_and_time(pause.ends_at)}."</p>
      </div>
    </header>
  </section>
}
