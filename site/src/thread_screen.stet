// One thread: its conversation, and beside that, where it stands.
import drafts
import icons { Icon }
import locale
import tab
import widgets/relative_time { RelativeTime }
import ../../src/conversation { Conversation }
import ../../src/reading
import ./layout { Shell }
import ./pauses { PastPause, PauseNotice, RunningPause }
import ./posts { PostView, ReplyForm }
import ./proposals { ProposalNote, ProposalsCard }
import ./timeline { TimelineCard }
import ./verdicts { SettleForm, VerdictView, WithdrawButton }

view ThreadScreen(id: Int) at "/threads/{id}" in Shell {
  live thread = await Server.conversation.read(id)

  task mark_as_read {
    run while tab.visible
    restart on @thread.event_count

    // A mark that isn't saved only leaves the thread looking new, which isn't worth a notice.
    await Server.reading.mark(id, @thread.event_count) catch _ {}
  }

  <title>{@thread.title}</title>
  <main class="flow">
    <Heading thread={@thread}/>
    if @thread.is_paused { <PauseNotice/> }
    if @thread.ending is some(ending) {
      <VerdictView ending={ending} decision={@thread.decision}/>
      if ending.verdict is :undecided and @thread.my_role is :moderator {
        <SettleForm thread_id={id}/>
      }
    }
    <div class="with-aside">
      <div class="conversation">
        <PostView post={@thread.opening}/>
        for i, entry in @thread.entries key i {
          match entry {
            :reply(post) => <PostView post={post}/>
            :proposal(proposal) => <ProposalNote proposal={proposal}/>
            :time_out(pause) if pause.is_running => <RunningPause pause={pause} thread={@thread}/>
            :time_out(pause) => <PastPause pause={pause}/>
          }
        }
        // This has what someone was still typing when a pause ended or the thread closed.
        <div class="unsaved"><drafts.UnsavedDrafts/></div>
        if not @thread.is_closed { <ReplyForm thread={@thread}/> }
      </div>
      <aside class="stack">
        if not @thread.is_closed { <TimelineCard thread={@thread}/> }
        <ProposalsCard thread={@thread}/>
        if @thread.may_withdraw { <WithdrawButton thread_id={id}/> }
      </aside>
    </div>
  </main>
}

view Heading(thread: Conversation) {
  <div class="heading">
    <a href="/" class="back"><Icon name={icons.arrow_left}/>"All threads"</a>
    <h1>{thread.title}</h1>
    <p class="muted">
      <span class="badge">{thread.topic.label}</span>
      if thread.is_urgent {
        <span class="badge danger">
          if thread.is_closed { "Urgent: needed everyone" } else { "Urgent: needs everyone" }
        </span>
      }
      <span>
        "Decide by {locale.date(thread.decide_by, :full)}"
        if not thread.is_closed {
          " · closes "
          <RelativeTime at={thread.deadline}/>
        }
      </span>
    </p>
    if thread.revisit_of is some(link) {
      <p class="related">
        "Revisits the decision in " <a href="/threads/{link.id}">{link.title}</a>
      </p>
    }
    for link in thread.revisits {
      <p class="related">"Revisited in " <a href="/threads/{link.id}">{link.title}</a></p>
    }
    <a href="#proposals" class="narrow-only">"Proposals ({thread.proposals.size})"</a>
  </div>
}
