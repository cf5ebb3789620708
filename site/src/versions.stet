// A proposal's versions. Each correction makes a new one.
import ../../src/conversation { Proposal }

// The version that it's at, which is 1 until it's corrected.
pub fn version_of(proposal: Proposal) -> Int { proposal.earlier.size + 1 }
