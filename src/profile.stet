// What one layer has been like in the variants so far. No single variant will do for that, since
// any choice may govern a layer's kind or its properties.
import ./kit { Layer, Property }
import ./lineups { Lineups, Place }
import ./pairing { Fit }
import ./sides { Sides }

// A spinner in an icon's place is an instance of another component, and not a renamed icon.
data Kind { layer_type: Text?, component_id: Text? }

fn kind_of(layer: Layer) -> Kind {
  Kind { layer_type: layer.property("type"), component_id: layer.property("componentId") }
}

// `values` counts the variants that have each, and `names_in` how often each lineup has these
// names.
pub type Profile {
  variant_count: Int = 0,
  names: Set<Text> = Set(),
  names_in: Map<Size, Int> = Map(),
  places: Set<Place> = Set(),
  sides: Sides = Sides(),
  kinds: Set<Kind> = Set(),
  values: Map<Property, Int> = Map(),
}

pub fn Profile.new() -> Profile { Profile {} }

// A guess adds the layer's name and kind, but doesn't count it or its values.
pub fn Profile.add(edit self, layer: Layer, lineups: Lineups, is_guess: Bool) {
  if not @has_name(layer.name) {
    @names.add(layer.name)
    @places.add_all(lineups.places_of(layer.name))
    @sides.add(lineups.sides_of(layer.name))
    for lineup, count in lineups.having(layer.name) { @names_in.get_or_insert(lineup, 0) += count }
  }

  @kinds.add(kind_of(layer))
  if is_guess { return }

  @variant_count += 1
  for property in layer.properties { @values.increment(property) }
}

fn Profile.has_name(self, name: Str) -> Bool { @names.has(name) }

fn Profile.has_kind_of(self, layer: Layer) -> Bool { @kinds.has(kind_of(layer)) }

// Whether the layer could be this one under another name, if it's in the right place.
pub fn Profile.may_be(self, layer: Layer, columns_named: Int, lineups: Lineups) -> Bool {
  @has_kind_of(layer)
    and not @appears_beside(layer.name, columns_named, lineups)
    and not @sides.oppose(lineups.sides_of(layer.name))
}

// A name can't be this layer's new name if some variant has it as well as this layer. Where
// `columns_named` layers share a name, that's only certain of a variant that has them all.
fn Profile.appears_beside(self, name: Str, columns_named: Int, lineups: Lineups) -> Bool {
  is_own = @has_name(name)
  lineups.having(name).any((lineup, count) => {
    (@names_in.get(lineup) else 0) - count * Int(is_own) >= columns_named
  })
}

// How well a layer fits that's out of the usual order. It has moved if it has one of these names.
// It may also be renamed, since a choice can govern the order, as by putting the icon on the right.
pub fn Profile.fit_out_of_order(self, layer: Layer, lineups: Lineups) -> Fit? {
  if @has_name(layer.name) { return Fit { ..@fit(layer, lineups), names: 1 } }

  is_renamed = @places.has_any(lineups.places_of(layer.name)) and @may_be(layer, 1, lineups)
  if is_renamed { Fit { ..@fit(layer, lineups), renames: 1 } } else { none }
}

// How well a layer fits, apart from its name. A value that was seen only once may be a slip, so it
// loses a tie. Higher counts say no more, as they depend on how many variants make each choice.
pub fn Profile.fit(self, layer: Layer, lineups: Lineups) -> Fit {
  counts = layer.properties.filter_map(property => @values.get(property))
  confirmed = if lineups.count_varies(layer.name) { 0 } else { counts.count(count => count > 1) }
  Fit {
    kinds: Int(@has_kind_of(layer)),
    likeness: counts.size,
    popularity: @variant_count + confirmed,
  }
}
