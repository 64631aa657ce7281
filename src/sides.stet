// Which side of the other layers a layer has been on. One that's only ever before the label isn't
// a new name for one that's only ever after it.
import bitset { BitSet }

// The others are numbered. `before` has those that this layer is only ever before.
pub type Sides { before: BitSet = BitSet(), after: BitSet = BitSet(), both: BitSet = BitSet() }

pub fn Sides.new() -> Sides { Sides {} }

pub fn Sides.add(edit self, other: Sides) {
  @before.add_all(other.before)
  @after.add_all(other.after)
  @both.add_all(other.both)

  var crossed = copy @before
  crossed.retain_all(@after)
  @both.add_all(crossed)
  @before.remove_all(@both)
  @after.remove_all(@both)
}

pub fn Sides.oppose(self, other: Sides) -> Bool {
  @before.has_any(other.after) or @after.has_any(other.before)
}

// Finds which side of the landmarks each name is on.
pub fn sides_by_name(lineups: [List<Text>], landmarks: [Text]) -> Map<Text, Sides> {
  var numbers = Map<Text, Size>(), sides = Map<Text, Sides>()
  for number, name in landmarks { numbers[name] = number }
  for lineup in lineups {
    var from_start = Sides(), from_end = Sides()
    for name in lineup {
      sides.get_or_insert(name, Sides()).add(from_start)
      if numbers.get(name) is some(number) { from_start.after.add(number) }
    }

    for _, name in reverse lineup {
      sides[name].add(from_end)
      if numbers.get(name) is some(number) { from_end.before.add(number) }
    }
  }

  sides
}
