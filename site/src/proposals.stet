// The proposals beside a conversation, with who backs each.
import calls { Seen }
import icons { Icon }
import locale
import widgets/dialog
import ../../src/conversation { Conversation, Mention, Proposal }
import ../../src/corrections
import ../../src/proposals
import ./items { ArrangementView, sentences }
import ./moments
import ./proposal_form { CorrectionForm, ProposalForm }
import ./stakes { Warning, proposal_warning, thread_warning }
import ./versions { version_of }

pub view ProposalsCard(thread: Conversation) {
  live may_vote = thread.my_role is :sibling and not thread.is_closed and not thread.is_paused
  var correcting: Int? = none  // The forms have the same fields, so only one shows at a time.
  var opening_versions = Map.of(thread.proposals, it => (it.number, version_of(it)))

  <section id="proposals" class="card stack" aria-label="Proposals">
    <hgroup>
      <h2>"Proposals"</h2>
      if thread.is_paused {
        <p>"These wait until the pause is over."</p>
      } else if not thread.is_closed and thread.is_urgent {
        <p>
          "This thread is urgent, so it needs everyone: {thread.sibling_count} of {thread.sibling_count} behind the same one. Otherwise it closes without a decision."
        </p>
      } else if not thread.is_closed {
        <p>
          "It's decided as soon as every sibling backs the same one. At the deadline, {thread.sibling_count / 2 + 1} of {thread.sibling_count} is enough."
        </p>
      }
    </hgroup>
    if not thread.is_closed and not thread.unable_to_vote.is_empty() {
      <p class="unable-to-vote muted">
        "Still counted, but can no longer vote: {locale.list(thread.unable_to_vote)}."
      </p>
    }
    if thread.proposals.is_empty() { <p class="muted">"Nothing has been proposed."</p> }
    for proposal in thread.proposals {
      <ProposalView
        proposal={proposal}
        thread={thread}
        may_vote={@may_vote}
        opening_version={@opening_versions.get(proposal.number) else 1}
        correcting={edit @correcting}
      />
    }
    if thread.my_role is :sibling and not thread.is_closed {
      <ProposalForm thread={thread} is_hidden={@correcting is not none}/>
    }
  </section>
}

const has_changed = "This proposal has changed since you opened it, so nothing was backed. Read it again, and then back it if you agree."

// `opening_version` is the version that it had when the page was opened, or 1 if it came later.
view ProposalView(
  proposal: Proposal,
  thread: Conversation,
  may_vote: Bool,
  opening_version: Int,
  edit correcting: Int?,
) {
  live version = version_of(proposal)

  // The latest version that the reader started with, wrote here or has been told of.
  // calls.deciding_on won't do, as it takes what comes with any save's answer for their own change.
  var known = opening_version
  var was_stopped = false

  fn stop(version_told: Int) {
    @known = version_told
    @was_stopped = true
    fail calls.invalid(has_changed)
  }

  fn back(is_double_click: Bool) {
    shown = @version  // The question keeps its words, even if they're corrected meanwhile.
    if shown > @known or (is_double_click and @was_stopped) { stop(shown) }
    @was_stopped = false
    if proposal.backers.size + 1 == thread.sibling_count {
      question = "Yours is the last vote that it needs"
      outcome = "“{proposal.terms}” becomes the family's decision, and the thread closes."
      warnings =
        [thread_warning(thread), proposal_warning(thread, proposal)].filter_map(it => copy it)
      detail = ([outcome] + sentences(proposal.arrangement) + warnings).join(" ")
      if not await dialog.confirm(question, detail, accept: "Agree and close") { return }
    }

    // allow(unchecked-edit): `known` has stopped any version that came unannounced.
    await Server.proposals.back(thread.id, proposal.number, Seen.of(shown)) catch e {
      if e.code != "changed_elsewhere" { fail e }

      // This is their warning too, and the page may not have the correction yet.
      latest = await Server.conversation.read(thread.id)
      stop(version_of(latest.proposals[proposal.number - 1]))
    }
  }

  <article tabindex="-1" class="proposal" class.backed={proposal.is_backed_by_me}>
    <p class="prose">{proposal.terms}</p>
    <ArrangementView thread_id={thread.id} arrangement={proposal.arrangement}/>
    <Warning text={proposal_warning(thread, proposal)}/>
    <div class="byline">
      <small class="muted">"Proposal {proposal.number}, from {proposal.author}"</small>
      if may_vote
          and proposal.is_mine
          and not proposal.is_backed_by_others
          and @correcting is none {
        <button
          class="small ghost"
          aria-label="Correct proposal {proposal.number}"
          on.click={@correcting = proposal.number}
        >
          <Icon name={icons.pencil}/>
          "Correct"
        </button>
      }
    </div>
    if not proposal.earlier.is_empty() {
      <p class="corrected">
        <span class="badge warning">"Corrected"</span>
        " "
        <small class="muted">
          "{moments.day_and_time(proposal.at)}. Only backing since then counts."
        </small>
      </p>
    }
    <div class="meter" aria-hidden="true">
      for i in 0..thread.sibling_count { <span class.filled={i < proposal.backers.size}></span> }
    </div>
    <footer>
      <small class="backers">
        if proposal.backers.is_empty() {
          "No backers"
        } else {
          "{proposal.backers.size} of {thread.sibling_count}: {locale.list(proposal.backers)}"
        }
      </small>
      if may_vote and proposal.is_backed_by_me {
        <button
          class="small ghost"
          aria-label="Stop backing proposal {proposal.number}"
          on.click={await Server.proposals.back(thread.id, none)}
        >
          "Stop backing"
        </button>
      } else if may_vote {
        <button
          class="small"
          aria-label="Back proposal {proposal.number}"
          on.click={await back(event.click_count > 1)}
        >
          <Icon name={icons.check}/>
          "Back this"
        </button>
      }
    </footer>
    if may_vote and proposal.is_mine and proposal.is_backed_by_others {
      <small class="uncorrectable muted">
        "You can't correct this while someone else is backing it, but you can make a new proposal."
      </small>
    }
    if @correcting == proposal.number {
      <Correction
        thread={thread}
        proposal={proposal}
        on.save={@known = value}
        on.close={@correcting = none}
      />
    }
    if not proposal.earlier.is_empty() {
      <EarlierVersions proposal={proposal} thread_id={thread.id}/>
    }
  </article>
}

view Correction(thread: Conversation, proposal: Proposal, on.save: Int, on.close) {
  live saved = Server.corrections.offer(thread.id, proposal.number)

  if @saved is some(saved) {
    <CorrectionForm
      thread={thread}
      proposal={proposal}
      saved={saved}
      on.save={on.save(value)}
      on.close={on.close()}
    />
  }
}

view EarlierVersions(proposal: Proposal, thread_id: Int) {
  <details class="earlier">
    <summary>{proposal.earlier.size.with_noun("earlier version", "earlier versions")}</summary>
    for i, version in proposal.earlier key i {
      <div class="version">
        <small class="muted">"Written {moments.day_and_time(version.at)}"</small>
        <p class="prose">{version.terms}</p>
        <ArrangementView thread_id={thread_id} arrangement={version.arrangement}/>
      </div>
    }
  </details>
}

// Marks the point in the conversation at which a proposal was made or corrected.
pub view ProposalNote(proposal: Mention) {
  <p class="proposal-note muted">
    <Icon name={if proposal.is_correction { icons.pencil } else { icons.lightbulb }}/>
    verb = if proposal.is_correction { "corrected" } else { "made" }
    <span>"{proposal.author} {verb} " <a href="#proposals">"proposal {proposal.number}"</a></span>
  </p>
}
