// The different lists of names that one layer's children have in the variants.
import ./namesakes
import ./sides { Sides, sides_by_name }

// The names of a layer's neighbors.
pub data Place { previous: Text?, next: Text? }

// A lower rank comes first. Both fields are negated counts: of the variants that have the lineup,
// and of the layers in its series.
pub data Rank { rarity: Int, brevity: Int }

Rank is Ordered

// `all` has the commonest first. `by_name` has the position of each lineup that has a name, and how
// often it has it.
pub type Lineups {
  ranks: Map<List<Text>, Rank>,
  all: List<List<Text>>,
  by_name: Map<Text, Map<Size, Int>>,
  places: Map<Text, Set<Place>>,
  sides: Map<Text, Sides>,
  of_varying_count: Set<Text>,
}

// Takes the number of variants that have each lineup.
pub fn Lineups.new(counts: Map<List<Text>, Int>) -> Lineups {
  ranks = Map.of(counts.keys(), lineup => {
    (lineup, Rank { rarity: -counts[lineup], brevity: -namesakes.series_length(lineup) })
  })

  // A series shows what its items are like, but says no more than another lineup about the order of
  // two names. So in `all`, equally common ones keep the variants' order.
  all = ranks.keys().sorted_by(lineup => ranks[lineup].rarity)
  var by_name = Map<Text, Map<Size, Int>>(), places = Map<Text, Set<Place>>()
  for position, lineup in all {
    for at, name in lineup {
      by_name.get_or_insert(name, Map()).increment(position)
      place = Place { previous: lineup.get(at - 1), next: lineup.get(at + 1) }
      places.get_or_insert(name, Set()).add(place)
    }
  }

  // A name that only one lineup has can't stand between two that never appear together.
  sides = sides_by_name(all, by_name.keys().filter(name => by_name[name].size > 1))
  variants = all.map(lineup => counts[lineup])
  varying = by_name.keys().filter(name => {
    namesakes.count_varies(variants_by_count(by_name[name], variants))
  })

  Lineups { ranks, all, by_name, places, sides, of_varying_count: Set.of(varying) }
}

// Takes how many layers of one name each lineup has, and how many variants have each lineup.
fn variants_by_count(counts: Map<Size, Int>, variants: [Int]) -> Map<Int, Int> {
  var by_count = Map<Int, Int>()
  for lineup, count in counts { by_count.get_or_insert(count, 0) += variants[lineup] }
  by_count
}

pub fn Lineups.rank_of(self, lineup: [Text]) -> Rank { @ranks[lineup] }

pub fn Lineups.count_varies(self, name: Str) -> Bool { @of_varying_count.has(name) }

pub fn Lineups.having(self, name: Str) -> read Map<Size, Int> { @by_name[name] }

pub fn Lineups.places_of(self, name: Str) -> read Set<Place> { @places[name] }

pub fn Lineups.sides_of(self, name: Str) -> read Sides { @sides[name] }

// Says whether each other name comes after this one, in the commonest lineup that has both.
pub fn Lineups.what_follows(self, name: Str) -> Map<Text, Bool> {
  var follows = Map<Text, Bool>()
  for position, _ in @having(name) {
    lineup = @all[position]
    own = lineup.find_where(it => it == name) else panic("the lineup has the name")
    for at, other in lineup { _ = follows.get_or_insert(other, at > own) }
  }

  follows
}
