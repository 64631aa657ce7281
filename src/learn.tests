import random
import ./plain

// Learns from a full grid that has this many choices on each axis.
fn learned(sizes: [Size], value_at: fn([Size]) -> Int) -> List<Size> {
  var combinations: List<List<Size>> = [[]]
  for size in sizes {
    combinations =
      combinations.flat_map(start => List.filled_by(size, choice => start + [Size(choice)]))
  }

  governing_axes(combinations.map(it => Observation {
    combination: it,
    value: :json("{value_at(it)}"),
  }))
}

test "a property may depend on nothing, on one axis or on several" {
  expect learned([3, 4, 2], _ => 8).is_empty()
  expect learned([3, 4, 2], it => it[0]) == [0]
  expect learned([3, 4, 2], it => 10 * it[1] + it[2]) == [1, 2]
  expect learned([3, 4, 2, 2], it => 1000 * it[0] + 100 * it[1] + 10 * it[2] + it[3])
    == [0, 1, 2, 3]
}

test "two axes are found even if neither says anything alone" {
  expect learned([2, 3, 2], it => (it[0] + it[2]) % 2) == [0, 2]
}

test "one slip, wherever it is, doesn't change what's learned" {
  odd = [each(0..3), each(0..4), each(0..2)].map(choice => Size(choice))
  slip = each(0, 1, 99)
  expect learned([3, 4, 2], it => if it == odd { slip } else { 8 }).is_empty()
  expect learned([3, 4, 2], it => if it == odd { slip } else { it[0] }) == [0]
  expect learned([3, 4, 2], it => if it == odd { slip } else { 10 * it[1] + it[2] }) == [1, 2]
}

test "a slip that was copied to the other theme isn't taken for a rule" {
  expect learned([3, 3, 4, 2], it => Int(it[..3] == [1, 1, 1])).is_empty()
}

test "a special case that's kept consistently is a rule" {
  expect learned([3, 3, 5, 2], it => Int(it[0] == 2 and it[2] == 4)) == [0, 2]
  expect learned([5, 2], it => Int(it[0] == 4)) == [0]
  expect learned([4], it => Int(it[0] == 3)) == [0]
}

test "a button that's colored by its kind, but always gray when disabled, has no fault" {
  gray = 99
  expect learned([4, 5, 3], it => if it[1] == 4 { gray } else { it[0] }) == [0, 1]
}

test "a pair that disagrees isn't explained away" {
  expect learned([3, 2], it => if it == [2, 1] { 99 } else { it[0] }) == [0]
}

test "a rule is found among more axes than are searched in full" {
  expect learned([2; 9], it => 4 * it[1] + 2 * it[4] + it[8]) == [1, 4, 8]
}

expect governing_axes([]).is_empty()

// A word is a variant's choices and its value, as in "01=a".
fn observed(words: Str) -> List<Observation> {
  words.words().map(word => {
    (choices, value) = word.cut('=')
    combination = choices.bytes.map(digit => Size(digit - '0'))
    Observation { combination, value: :json(value else panic("a word has a value")) }
  })
}

fn expect_as_plain_search(axis_count: Size, observations: [Observation]) {
  expect governing_axes(observations) == plain.governing_axes(axis_count, observations)
}

test "a third of the variants may break a pattern, and no more" {
  expect governing_axes(observed("00=a 01=a 10=a 11=b 20=c 21=a")).is_empty()
  expect governing_axes(observed("00=a 01=a 10=a 11=b 02=c")) == [0, 1]
}

test "a tie goes to fewer exceptions, then to fewer axes, and then to the first axis" {
  expect governing_axes(observed("0=a 1=a 2=b")) == [0]
  expect governing_axes(observed("000=a 031=a 140=a 111=b 121=b")) == [1]
  expect governing_axes(observed("000=a 011=b")) == [1]
}

test "the search goes on while its best pattern is broken, however brief that is" {
  observations = observed("10000=a 01000=a 00100=a 00010=a 00001=a 00000=b 00000=b 00000=c")
  expect governing_axes(observations) == [0, 1, 2, 3, 4]
  expect_as_plain_search(5, observations)
}

test "every way to leave out or fill a small grid is learned as a plain search would" {
  for number in 0..4.pow(6) {
    var observations = List<Observation>()
    for cell in 0..6 {
      value = number / 4.pow(cell) % 4
      if value == 0 { continue }
      observations.push(Observation { combination: [cell / 2, cell % 2], value: :json("{value}") })
    }

    expect_as_plain_search(2, observations)
  }
}

type AxisCount = Size where it <= 8

// The kits are sparse and have duplicates. Some axes govern the value, apart from a share of slips.
fn random_observations(axis_count: Size, seed: u32) -> List<Observation> {
  var rng = random.new(seed)
  sizes = List.filled_by(axis_count, _ => 1 + rng.below(3))
  weights = List.filled_by(axis_count, _ => rng.below(2) * rng.below(4))
  slips_in_ten = rng.below(6)
  List.filled_by(rng.below(24), _ => {
    combination = sizes.map(size => Size(rng.below(size)))
    var value = 0
    for axis, choice in combination { value += weights[axis] * choice }
    if rng.below(10) < slips_in_ten { value = rng.below(4) }
    Observation { combination, value: :json("{value % 4}") }
  })
}

test "with up to eight axes, no set of them is overlooked" (axis_count: AxisCount, seed: u32) {
  expect_as_plain_search(axis_count, random_observations(axis_count, seed))
}

test "a choice never has most of its variants blamed, unless that's one or two" (
  axis_count: AxisCount,
  seed: u32,
) {
  observations = random_observations(axis_count, seed)
  blamed = Rule(governing_axes(observations), observations).groups.flat_map(it => it.dissenters())
  for odd in blamed {
    for axis, choice in odd.combination {
      count = blamed.count(it => it.combination[axis] == choice)
      expect count <= 2 or 2 * count <= observations.count(it => it.combination[axis] == choice)
    }
  }
}

// The answer comes from how the kit was made, and not from counting lines. One choice of axis 2
// replaces the value or adds to it, and axis 3 never matters.
test "a choice that changes the value wherever it's made governs it, despite a slip" (seed: u32) {
  var rng = random.new(seed)
  sizes: List<Size> = [3 + rng.below(3), 2 + rng.below(2), 2 + rng.below(6), 3 + rng.below(2)]
  has_second_axis = rng.chance(0.5)
  special = rng.below(sizes[2])
  is_added = rng.chance(0.5)
  slip: List<Size> = if rng.chance(0.5) { sizes.map(size => Size(rng.below(size))) } else { [] }
  axes = learned(sizes, it => {
    if it == slip { return 0 }
    usual = it[0] + 10 * it[1] * Int(has_second_axis)
    if it[2] == special { 100 + usual * Int(is_added) } else { usual }
  })

  expect axes == if has_second_axis { [0, 1, 2].list() } else { [0, 2].list() }
}

// No smaller set says anything about these, so nothing leads the search toward them.
test "any of eight axes are found together, even if all are needed" {
  axes = each([0, 1, 2, 3].list(), [4, 5, 6, 7].list(), [0, 1, 2, 3, 4, 5, 6, 7].list())
  expect learned([2; 8], it => axes.sum(axis => it[axis]) % 2) == axes.map(axis => Size(axis))
}
