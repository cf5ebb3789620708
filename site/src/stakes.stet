// The warnings in a revisit that would take shares or duties out of the plan.
import ../../src/conversation { Conversation, Proposal }

pub fn thread_warning(thread: Conversation) -> Text? {
  "If this revisit is decided, every share and duty of “{try thread.at_stake}” will leave the plan."
}

pub fn proposal_warning(thread: Conversation, proposal: Proposal) -> Text? {
  if thread.at_stake is none or not proposal.arrangement.items.is_empty() { return none }
  "This proposal has no cost or duty, so it would replace the current decision's shares and duties, and leave none. An undecided revisit keeps things as they are."
}

pub view Warning(text: Text?) {
  if text is some(words) { <small class="alert warning stake">{words}</small> }
}
