// Learns from a full grid that has this many choices on each axis.
fn learned(sizes: [Size], value_at: fn([Size]) -> Int) -> List<Size> {
  var combinations: List<List<Size>> = [[]]
  for size in sizes {
    combinations =
      combinations.flat_map(start => List.filled_by(size, choice => start + [Size(choice)]))
  }

  governing_axes(combinations.map(it => Observation {
    combination: it,
    value: :json("{value_at(it)}"),
  }))
}

test "a property may depend on nothing, on one axis or on several" {
  expect learned([3, 4, 2], _ => 8).is_empty()
  expect learned([3, 4, 2], it => it[0]) == [0]
  expect learned([3, 4, 2], it => 10 * it[1] + it[2]) == [1, 2]
  expect learned([3, 4, 2, 2], it => 1000 * it[0] + 100 * it[1] + 10 * it[2] + it[3])
    == [0, 1, 2, 3]
}

test "two axes are found even if neither says anything alone" {
  expect learned([2, 3, 2], it => (it[0] + it[2]) % 2) == [0, 2]
}

test "one slip, wherever it is, doesn't change what's learned" {
  odd = [each(0..3), each(0..4), each(0..2)].map(choice => Size(choice))
  slip = each(0, 1, 99)
  expect learned([3, 4, 2], it => if it == odd { slip } else { 8 }).is_empty()
  expect learned([3, 4, 2], it => if it == odd { slip } else { it[0] }) == [0]
  expect learned([3, 4, 2], it => if it == odd { slip } else { 10 * it[1] + it[2] }) == [1, 2]
}

test "a slip that was copied to the other theme isn't taken for a rule" {
  expect learned([3, 3, 4, 2], it => Int(it[..3] == [1, 1, 1])).is_empty()
}

test "a special case that's kept consistently is a rule" {
  expect learned([3, 3, 5, 2], it => Int(it[0] == 2 and it[2] == 4)) == [0, 2]
  expect learned([5, 2], it => Int(it[0] == 4)) == [0]
  expect learned([4], it => Int(it[0] == 3)) == [0]
}

test "a pair that disagrees isn't explained away" {
  expect learned([3, 2], it => if it == [2, 1] { 99 } else { it[0] }) == [0]
}

test "a rule is found among more axes than are searched in full" {
  expect learned([2; 9], it => 4 * it[1] + 2 * it[4] + it[8]) == [1, 4, 8]
}

expect governing_axes([]).is_empty()
