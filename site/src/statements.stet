// A sibling's private statement while a pause runs, and everyone's once it's over.
import avatar { Avatar }
import drafts
import editing { Draft }
import icons { Icon }
import ../../src/conversation { Pause }
import ../../src/statements { Message }
import ./long_text { LongText }

pub view StatementForm(pause: Pause) {
  live saved: Message? = pause.statements.first_where(it => it.is_mine)?.text
  var draft = Draft.of(@saved)
  live is_saved = @draft.text() == (@saved else "")

  <form
    class="statement-form"
    edits={edit @draft}
    key={pause.number}
    on.submit={await Server.statements.save(pause.thread_id, pause.number, form)}
  >
    <div>
      <label>
        <span class="sealed"><Icon name={icons.lock}/>"Your private statement"</span>
        <textarea
          aria-label="Your private statement"
          placeholder="What matters most to you here? What could you offer?"
          value={edit @draft}
        ></textarea>
        <small>
          "Until the pause ends, nobody else can read this, not even the moderator. You can revise it, or clear it and save to take it back."
        </small>
      </label>
    </div>
    <drafts.Autosave name="statement {pause.thread_id} {pause.number}"/>
    <footer>
      <button class="primary">"Save statement"</button>
      <span role="status">
        if not @is_saved {
          <span class="status warning">"Not saved yet"</span>
        } else if @saved is not none {
          <span class="status success">"Saved and sealed"</span>
        }
      </span>
    </footer>
  </form>
}

pub view Statements(pause: Pause) {
  if pause.is_sealed {
    <p class="muted">"Any statements will appear in a moment."</p>
  } else if pause.statements.is_empty() {
    <p class="muted">"Nobody wrote a statement."</p>
  } else {
    <div class="statements">
      for statement in pause.statements {
        <article class="statement">
          <header><Avatar name={statement.author}/><strong>{statement.author}</strong></header>
          <LongText text={statement.text}/>
        </article>
      }
    </div>
  }
}
