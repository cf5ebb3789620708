// The proposals beside a conversation, with who backs each.
import icons { Icon }
import locale
import ../../src/conversation { Conversation, Mention, Proposal }
import ./backing { Backers, careful_backing }
import ./items { ArrangementView }
import ./proposal_form { Correction, ProposalForm }
import ./stakes { Warning, proposal_warning }
import ./versions { CorrectedNote, EarlierVersions }

pub view ProposalsCard(thread: Conversation) {
  live may_vote = thread.my_role is :sibling and not thread.is_closed and not thread.is_paused
  var correcting: Int? = none  // The forms have the same fields, so only one shows at a time.
  live backing = careful_backing(thread.proposals)

  <section id="proposals" class="card stack" aria-label="Proposals">
    <hgroup>
      <h2>"Proposals"</h2>
      if thread.is_paused {
        <p>"These wait until the pause is over."</p>
      } else if not thread.is_closed and thread.is_urgent {
        <p>
          "This thread is urgent, so it needs everyone: {thread.sibling_count} of {thread.sibling_count} behind the same one. Otherwise it closes without a decision."
        </p>
      } else if not thread.is_closed {
        <p>
          "It's decided as soon as every sibling backs the same one. At the deadline, {thread.sibling_count / 2 + 1} of {thread.sibling_count} is enough."
        </p>
      }
    </hgroup>
    if not thread.is_closed and not thread.unable_to_vote.is_empty() {
      <p class="unable-to-vote muted">
        "Still counted, but can no longer vote: {locale.list(thread.unable_to_vote)}."
      </p>
    }
    if thread.proposals.is_empty() { <p class="muted">"Nothing has been proposed."</p> }
    for proposal in thread.proposals {
      <ProposalView
        proposal={proposal}
        thread={thread}
        may_vote={@may_vote}
        backing={@backing}
        correcting={edit @correcting}
      />
    }
    if thread.my_role is :sibling and not thread.is_closed {
      <ProposalForm thread={thread} is_hidden={@correcting is not none}/>
    }
  </section>
}

view ProposalView(
  proposal: Proposal,
  thread: Conversation,
  may_vote: Bool,
  backing: careful_backing,
  edit correcting: Int?,
) {
  <article tabindex="-1" class="proposal" class.backed={proposal.is_backed_by_me}>
    <p class="prose">{proposal.terms}</p>
    <ArrangementView thread_id={thread.id} arrangement={proposal.arrangement}/>
    <Warning text={proposal_warning(thread, proposal)}/>
    <div class="byline">
      <small class="muted">"Proposal {proposal.number}, from {proposal.author}"</small>
      if may_vote
          and proposal.is_mine
          and not proposal.is_backed_by_others
          and @correcting is none {
        <button
          class="small ghost"
          aria-label="Correct proposal {proposal.number}"
          on.click={@correcting = proposal.number}
        >
          <Icon name={icons.pencil}/>
          "Correct"
        </button>
      }
    </div>
    if not proposal.earlier.is_empty() {
      <CorrectedNote proposal={proposal}/>
    }
    <Backers proposal={proposal} thread={thread} may_vote={may_vote} backing={backing}/>
    if may_vote and proposal.is_mine and proposal.is_backed_by_others {
      <small class="uncorrectable muted">
        "You can't correct this while someone else is backing it, but you can make a new proposal."
      </small>
    }
    if @correcting == proposal.number {
      <Correction
        thread={thread}
        proposal={proposal}
        on.save={backing.note_own_correction(proposal.number, value)}
        on.close={@correcting = none}
      />
    }
    if not proposal.earlier.is_empty() {
      <EarlierVersions proposal={proposal} thread_id={thread.id}/>
    }
  </article>
}

// Marks the point in the conversation at which a proposal was made or corrected.
pub view ProposalNote(proposal: Mention) {
  <p class="proposal-note muted">
    <Icon name={if proposal.is_correction { icons.pencil } else { icons.lightbulb }}/>
    verb = if proposal.is_correction { "corrected" } else { "made" }
    <span>"{proposal.author} {verb} " <a href="#proposals">"proposal {proposal.number}"</a></span>
  </p>
}
