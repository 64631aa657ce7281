// What one layer has been like in the variants so far. No single variant will do for that, since
// any choice may govern a layer's kind or its properties.
import ./kit { Layer, Property }
import ./lineups { Lineups, Place }
import ./sides { Sides }

// A spinner in an icon's place is an instance of another component, and not a renamed icon.
data Kind { layer_type: Text?, component_id: Text? }

fn kind_of(layer: Layer) -> Kind {
  Kind { layer_type: layer.property("type"), component_id: layer.property("componentId") }
}

// `values` counts the variants that have each, and `names_in` how often each lineup has these
// names.
pub type Profile {
  pub readonly variant_count: Int = 0,
  names: Set<Text> = Set(),
  names_in: Map<Size, Int> = Map(),
  places: Set<Place> = Set(),
  sides: Sides = Sides(),
  kinds: Set<Kind> = Set(),
  values: Map<Property, Int> = Map(),
}

pub fn Profile.new() -> Profile { Profile {} }

// A guess adds the layer's name and kind, but doesn't count it or its values.
pub fn Profile.add(edit self, layer: Layer, lineups: Lineups, is_guess: Bool) {
  if not @has_name(layer.name) {
    @names.add(layer.name)
    @places.add_all(lineups.places_of(layer.name))
    @sides.add(lineups.sides_of(layer.name))
    for lineup, count in lineups.having(layer.name) { @names_in.get_or_insert(lineup, 0) += count }
  }

  @kinds.add(kind_of(layer))
  if is_guess { return }

  @variant_count += 1
  for property in layer.properties { @values.increment(property) }
}

pub fn Profile.has_name(self, name: Str) -> Bool { @names.has(name) }

pub fn Profile.has_kind_of(self, layer: Layer) -> Bool { @kinds.has(kind_of(layer)) }

// For each of the layer's values that this one has had, says how often it has.
pub fn Profile.sightings_of(self, layer: Layer) -> List<Int> {
  layer.properties.filter_map(property => @values.get(property))
}

// This layer and the name have been between the same neighbors.
pub fn Profile.has_place_of(self, name: Str, lineups: Lineups) -> Bool {
  @places.has_any(lineups.places_of(name))
}

// This layer and the name keep to opposite sides of a third.
pub fn Profile.is_opposite(self, name: Str, lineups: Lineups) -> Bool {
  @sides.oppose(lineups.sides_of(name))
}

// Some variant has the name, as well as a layer with one of this one's other names.
pub fn Profile.appears_beside(self, name: Str, lineups: Lineups) -> Bool {
  @any_beside(name, lineups, others => others > 0)
}

// Some variant has the name, as well as enough such layers to fill this many columns.
pub fn Profile.all_appear_beside(self, name: Str, column_count: Int, lineups: Lineups) -> Bool {
  @any_beside(name, lineups, others => others >= column_count)
}

fn Profile.any_beside(self, name: Str, lineups: Lineups, is_enough: fn(Int) -> Bool) -> Bool {
  is_own = @has_name(name)
  lineups.having(name).any((lineup, count) => {
    is_enough((@names_in.get(lineup) else 0) - count * Int(is_own))
  })
}
