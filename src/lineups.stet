// The different lists of names that one layer's children have in the variants.

// `by_name` has the position of each lineup that has a name, and how often it has it.
pub type Lineups { all: List<List<Text>>, by_name: Map<Text, Map<Size, Int>> }

// Takes them with the commonest first.
pub fn Lineups.new(take all: List<List<Text>>) -> Lineups {
  var by_name = Map<Text, Map<Size, Int>>()
  for at, lineup in all {
    for name in lineup { by_name.get_or_insert(name, Map()).increment(at) }
  }

  Lineups { all, by_name }
}

pub fn Lineups.having(self, name: Str) -> read Map<Size, Int> { @by_name[name] }

// Says whether each other name comes after this one, in the commonest lineup that has both.
pub fn Lineups.what_follows(self, name: Str) -> Map<Text, Bool> {
  var follows = Map<Text, Bool>()
  for position, _ in @having(name) {
    lineup = @all[position]
    own = lineup.find_where(it => it == name) else panic("the lineup has the name")
    for at, other in lineup { _ = follows.get_or_insert(other, at > own) }
  }

  follows
}
