// What someone has said in a thread, and the form for a reply.
import avatar { Avatar }
import drafts
import editing { Draft }
import widgets/relative_time { RelativeTime }
import ../../src/conversation { Conversation, Said }
import ../../src/replies
import ./long_text { LongText }
import ./pauses { TimeOutButton }

pub view PostView(post: Said) {
  <article class="post" class.mine={post.is_mine}>
    <Avatar name={post.author}/>
    <div class="bubble">
      <header>
        <strong>{post.author}</strong>
        <RelativeTime at={post.at} is_past={true} class="muted"/>
      </header>
      <LongText text={post.text}/>
    </div>
  </article>
}

// A time-out hides this, unless it would take a half-written reply with it.
pub view ReplyForm(thread: Conversation) {
  var draft = Draft<replies.Message>.blank()

  <form
    class="reply-form"
    hidden={thread.is_paused and @draft.text().is_empty()}
    edits={edit @draft}
    key={thread.id}
    on.submit={
      await Server.replies.add(thread.id, form)
      form.reset()
    }
  >
    <div>
      <textarea
        aria-label="Your reply"
        placeholder="Write a reply"
        value={edit @draft}
        required
      ></textarea>
    </div>
    <drafts.Autosave name="reply {thread.id}"/>
    <footer>
      <button class="primary" disabled={thread.is_paused}>"Send reply"</button>
      if thread.is_paused {
        <small class="muted">"Your unsent reply will wait here until the pause is over."</small>
      } else if thread.my_role is :sibling {
        <TimeOutButton thread={thread}/>
      }
    </footer>
  </form>
}
