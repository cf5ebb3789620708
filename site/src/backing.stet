// Backing a proposal, and who has backed one.
import calls { Seen }
import icons { Icon }
import locale
import widgets/dialog
import ../../src/conversation { Conversation, Proposal }
import ../../src/proposals
import ./items { sentences }
import ./stakes { proposal_warning, thread_warning }
import ./versions { version_of }

const has_changed = "This proposal has changed since you opened it, so nothing was backed. Read it again, and then back it if you agree."

// Decides whether a press on "Back this" backs a proposal, or only warns that it has changed. The
// page redraws a correction by itself, so its reader may not have noticed one. A press only warns
// if the proposal is past the version that they know of, and from then on they know of that one.
pub helper careful_backing(on_opening: List<Proposal>) {
  // By a proposal's number, the latest version that the reader opened the page with, saved on it or
  // was warned of. For a proposal that came later, that starts as 1.
  var known = Map.of(on_opening, it => (it.number, version_of(it)))

  // Those whose last press only warned. The second half of a double click mustn't back one.
  var just_warned = Set<Int>()

  pub fn note_own_correction(number: Int, version: Int) { @known[number] = version }

  pub fn press(thread: Conversation, proposal: Proposal, is_double_click: Bool) {
    (number, shown) = (proposal.number, version_of(proposal))
    is_unknown = shown > (@known.get(number) else 1)
    if is_unknown or (is_double_click and @just_warned.has(number)) { warn(number, shown) }
    _ = @just_warned.swap_remove(number)

    is_last_vote = proposal.backers.size + 1 == thread.sibling_count
    if is_last_vote and not await confirm_last_vote(thread, proposal) { return }

    // allow(unchecked-edit): `known` has stopped any version that came unannounced.
    await Server.proposals.back(thread.id, number, Seen.of(shown)) catch e {
      if e.code != "changed_elsewhere" { fail e }

      // It was corrected after the press. The page may not have that version yet, so this asks.
      latest = await Server.conversation.read(thread.id)
      warn(number, version_of(latest.proposals[number - 1]))
    }
  }

  // Ends the press.
  fn warn(number: Int, version: Int) {
    @known[number] = version
    _ = @just_warned.add(number)
    fail calls.invalid(has_changed)
  }
}

// The question keeps its words, even if the proposal is corrected while it's open.
fn confirm_last_vote(thread: Conversation, proposal: Proposal) -> Bool {
  outcome = "“{proposal.terms}” becomes the family's decision, and the thread closes."
  warnings = [thread_warning(thread), proposal_warning(thread, proposal)].filter_map(it => copy it)
  detail = ([outcome] + sentences(proposal.arrangement) + warnings).join(" ")
  await dialog.confirm("Yours is the last vote that it needs", detail, accept: "Agree and close")
}

pub view Backers(
  proposal: Proposal,
  thread: Conversation,
  may_vote: Bool,
  backing: careful_backing,
) {
  <div class="meter" aria-hidden="true">
    for i in 0..thread.sibling_count { <span class.filled={i < proposal.backers.size}></span> }
  </div>
  <footer>
    <small class="backers">
      if proposal.backers.is_empty() {
        "No backers"
      } else {
        "{proposal.backers.size} of {thread.sibling_count}: {locale.list(proposal.backers)}"
      }
    </small>
    if may_vote and proposal.is_backed_by_me {
      <button
        class="small ghost"
        aria-label="Stop backing proposal {proposal.number}"
        on.click={await Server.proposals.back(thread.id, none)}
      >
        "Stop backing"
      </button>
    } else if may_vote {
      <button
        class="small"
        aria-label="Back proposal {proposal.number}"
        on.click={await backing.press(thread, proposal, event.click_count > 1)}
      >
        <Icon name={icons.check}/>
        "Back this"
      </button>
    }
  </footer>
}
