// How a thread ended, and the ways to end one that aren't a vote.
import icons { Icon }
import locale
import widgets/dialog
import ../../src/arrangements { Decision }
import ../../src/closing { Ending }
import ./items { ArrangementView }

pub view VerdictView(ending: Ending, decision: Decision?) {
  match ending.verdict {
    :decided(terms, backers, others) => {
      <div class="verdict" class.decided={decision?.replaced_by is none}>
        if decision?.replaced_by is some(link) {
          <p class="replaced">
            <span class="badge warning">"Replaced"</span>
            " Now in force: "
            <a href="/threads/{link.id}">{link.title}</a>
          </p>
        }
        <p class="how">
          <Icon name={icons.circle_check}/>
          if others.is_empty() {
            "Agreed by everyone"
          } else {
            "Decided at the deadline, by {backers.size} of {backers.size + others.size}"
          }
        </p>
        <p class="prose">{terms}</p>
        if decision is some(it) {
          <ArrangementView thread_id={it.thread_id} arrangement={it.arrangement}/>
        }
        <p class="names">
          "Backed by {locale.list(backers)}."
          if not others.is_empty() { " Also counted: {locale.list(others)}." }
        </p>
        if decision is some(it) and it.replaced_by is none {
          <a class="button small revisit" href="/new?revisits={it.thread_id}">
            <Icon name={icons.rotate_ccw}/>
            "Revisit this decision"
          </a>
        }
      </div>
    }
    :undecided => {
      <div class="verdict undecided">
        <p class="how"><Icon name={icons.circle_dashed}/>"Closed without a decision"</p>
        if ending.was_urgent {
          <p>"It was urgent, so it needed everyone to back the same proposal by the deadline."</p>
        } else {
          <p>"No proposal had more than half of the siblings behind it at the deadline."</p>
        }
      </div>
    }
    :settled(terms, moderator) => {
      <div class="verdict decided">
        <p class="how">
          <Icon name={icons.notebook_pen}/>
          "Settled after the deadline, as written down by {moderator}"
        </p>
        <p class="prose">{terms}</p>
      </div>
    }
    :withdrawn => {
      <div class="verdict"><p class="how"><Icon name={icons.undo_2}/>"Withdrawn"</p></div>
    }
  }
}

pub view SettleForm(thread_id: Int) {
  <form
    class="card settle"
    key={thread_id}
    on.submit={await Server.closing.settle(thread_id, form)}
  >
    <div>
      <label>
        "How did the family settle it?"
        <textarea name="terms" required></textarea>
      </label>
    </div>
    <footer>
      <small class="muted">"This goes in the record under your name, and can't be changed."</small>
      <button class="primary">"Write it down"</button>
    </footer>
  </form>
}

pub view WithdrawButton(thread_id: Int) {
  fn withdraw() {
    detail = "It closes without a decision. If its date was wrong, start a new one."
    if await dialog.confirm(
      "Withdraw this thread?",
      detail,
      accept: "Withdraw",
      is_destructive: true,
    ) {
      await Server.closing.withdraw(thread_id)
    }
  }

  <button class="ghost" on.click={await withdraw()}>
    <Icon name={icons.undo_2}/>
    "Withdraw this thread"
  </button>
}
