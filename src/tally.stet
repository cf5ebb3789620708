// Counting votes. There's a ballot for each sibling, with the proposal that they back, or none.

// The proposal that more than half of the siblings back.
pub fn majority(ballots: [Int?]) -> Int? {
  claim match result {
    some(winner) => 2 * ballots.count(it => it == winner) > ballots.size
    none => every ballot in ballots {
      ballot is none or 2 * ballots.count(it => it == ballot) <= ballots.size
    }
  }

  for ballot in ballots {
    if ballot is some(number) and ballots.count(it => it == ballot) > ballots.size / 2 {
      return number
    }
  }

  none
}

// The proposal that every sibling backs.
pub fn unanimous(ballots: [Int?]) -> Int? {
  claim if result is some(winner) {
    ballots.size > 0 and ballots.count(it => it == winner) == ballots.size
  } else {
    ballots.is_empty() or any ballot in ballots { ballot is none or ballot != ballots[0] }
  }

  winner = try majority(ballots)
  if ballots.all(it => it == winner) { winner } else { none }
}
