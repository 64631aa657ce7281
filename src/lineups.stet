// The different lists of names that one layer's children have in the variants.

// The names of a layer's neighbors.
pub data Place { previous: Text?, next: Text? }

// `by_name` has the position of each lineup that has a name, and how often it has it.
pub type Lineups {
  all: List<List<Text>>,
  by_name: Map<Text, Map<Size, Int>>,
  places: Map<Text, Set<Place>>,
}

// Takes them with the commonest first.
pub fn Lineups.new(take all: List<List<Text>>) -> Lineups {
  var by_name = Map<Text, Map<Size, Int>>(), places = Map<Text, Set<Place>>()
  for position, lineup in all {
    for at, name in lineup {
      by_name.get_or_insert(name, Map()).increment(position)
      place = Place { previous: lineup.get(at - 1), next: lineup.get(at + 1) }
      places.get_or_insert(name, Set()).add(place)
    }
  }

  Lineups { all, by_name, places }
}

pub fn Lineups.having(self, name: Str) -> read Map<Size, Int> { @by_name[name] }

pub fn Lineups.places_of(self, name: Str) -> read Set<Place> { @places[name] }

// Says whether each other name comes after this one, in the commonest lineup that has both.
pub fn Lineups.what_follows(self, name: Str) -> Map<Text, Bool> {
  var follows = Map<Text, Bool>()
  for position, _ in @having(name) {
    lineup = @all[position]
    own = lineup.find_where(it => it == name) else panic("the lineup has the name")
    for at, other in lineup { _ = follows.get_or_insert(other, at > own) }
  }

  follows
}
