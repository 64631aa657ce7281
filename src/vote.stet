// The one place where an expected value is chosen.

pub spec fn is_majority<T: Exact + Equal>(value: T, votes: [T]) -> Bool {
  2 * votes.count(vote => vote == value) > votes.size
}

// Returns the value that more than half of the votes are for, if there is one.
pub fn strict_majority<T: Key + Copy>(votes: [T]) -> T? {
  claim if result is some(value) { is_majority(value, votes) }
  claim if result is none {
    every vote in votes { not is_majority(vote, votes) }
  }

  // Boyer and Moore's vote: pairs of different votes cancel, which only a majority can survive.
  var leader = try votes.first(), lead = 0
  for at, vote in votes {
    invariant 0 <= lead <= at
    invariant every value in votes {
      2 * votes[..at].count(other => other == value)
        <= if value == leader { at + lead } else { at - lead }
    }

    if lead == 0 { leader = vote }
    lead += if vote == leader { 1 } else { -1 }
  }

  if votes.count(vote => vote == leader) > votes.size / 2 { some(leader) } else { none }
}

expect strict_majority([8, 9, 8]) == 8
expect strict_majority([7, 9, 8, 8, 8]) == 8
expect strict_majority([8]) == 8

test "a tie or a mere plurality isn't a majority" {
  expect strict_majority([8, 8, 9, 9]) is none
  expect strict_majority([7, 9, 8, 8]) is none
  expect strict_majority(List<Int>()) is none
}
