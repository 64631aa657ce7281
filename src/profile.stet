// What one layer has been like in the variants so far. No single variant will do for that, since
// any choice may govern a layer's kind or its properties.
import ./kit { Layer, Property }
import ./pairing { Fit }

// A spinner in an icon's place is an instance of another component, and not a renamed icon.
data Kind { layer_type: Text?, component_id: Text? }

fn kind_of(layer: Layer) -> Kind {
  Kind { layer_type: layer.property("type"), component_id: layer.property("componentId") }
}

// `values` counts the variants that have each.
pub type Profile {
  variant_count: Int = 0,
  names: Set<Text> = Set(),
  kinds: Set<Kind> = Set(),
  values: Map<Property, Int> = Map(),
}

pub fn Profile.new() -> Profile { Profile {} }

pub fn Profile.add(edit self, layer: Layer) {
  @variant_count += 1
  @names.add(layer.name)
  @kinds.add(kind_of(layer))
  for property in layer.properties { @values.increment(property) }
}

pub fn Profile.has_name(self, name: Str) -> Bool { @names.has(name) }

pub fn Profile.has_kind_of(self, layer: Layer) -> Bool { @kinds.has(kind_of(layer)) }

// How well a layer fits, apart from its name. A value that's rare here may be a slip, so how common
// the values are settles a tie.
pub fn Profile.fit(self, layer: Layer) -> Fit {
  counts = layer.properties.filter_map(property => @values.get(property))
  Fit {
    kinds: Int(@has_kind_of(layer)),
    likeness: counts.size,
    popularity: @variant_count + counts.sum(),
  }
}
