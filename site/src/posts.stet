// What someone has said in a thread, and the form for a reply.
import avatar { Avatar }
import widgets/relative_time { RelativeTime }
import ../../src/conversation { Said }
import ../../src/replies

pub view PostView(post: Said) {
  <article class="post" class.mine={post.is_mine}>
    <Avatar name={post.author}/>
    <div class="bubble">
      <header>
        <strong>{post.author}</strong>
        <RelativeTime at={post.at} is_past={true} class="muted"/>
      </header>
      <p class="prose">{post.text}</p>
    </div>
  </article>
}

pub view ReplyForm(thread_id: Int) {
  <form
    class="reply-form"
    key={thread_id}
    on.submit={
      await Server.replies.add(thread_id, form)
      form.reset()
    }
  >
    <div>
      <textarea name="text" aria-label="Your reply" placeholder="Write a reply" required></textarea>
    </div>
    <footer>
      <button class="primary">"Send reply"</button>
      <small class="muted">"A reply can't be changed once it's sent."</small>
    </footer>
  </form>
}
