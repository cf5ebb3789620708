// A proposal's versions. Each correction makes a new one.
import ../../src/conversation { Proposal }
import ./items { ArrangementView }
import ./moments

// The version that it's at, which is 1 until it's corrected.
pub fn version_of(proposal: Proposal) -> Int { proposal.earlier.size + 1 }

pub view CorrectedNote(proposal: Proposal) {
  <p class="corrected">
    <span class="badge warning">"Corrected"</span>
    " "
    <small class="muted">
      "{moments.day_and_time(proposal.at)}. Only backing since then counts."
    </small>
  </p>
}

pub view EarlierVersions(proposal: Proposal, thread_id: Int) {
  <details class="earlier">
    <summary>{proposal.earlier.size.with_noun("earlier version", "earlier versions")}</summary>
    for i, version in proposal.earlier key i {
      <div class="version">
        <small class="muted">"Written {moments.day_and_time(version.at)}"</small>
        <p class="prose">{version.terms}</p>
        <ArrangementView thread_id={thread_id} arrangement={version.arrangement}/>
      </div>
    }
  </details>
}
