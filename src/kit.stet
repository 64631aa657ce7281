// What an interface kit is made of, whichever file it came from.

pub data Component { name: Text, variants: List<Variant> }

// The name gives the variant's choices, as in "Size=Small, State=Hover". The first layer is the
// variant's own frame, which holds all the others.
pub data Variant { name: Text, layers: List<Layer> }
  where layers.size > 0 and every at, layer in layers {
    every child in layer.children { at < child < layers.size }
  }

// `children` are positions in the variant's layers.
pub data Layer { name: Text, properties: List<Property>, children: List<Size> }

// The value is normalized JSON, so two values are the same exactly when their texts are.
pub data Property { name: Text, value: Text }

// Every layer but the frame is inside just one other.
pub spec fn is_tree(layers: [Layer]) -> Bool {
  every position in 1..layers.size { times_listed(layers, position) == 1 }
}

pub spec fn times_listed(layers: [Layer], position: Int) -> Int {
  layers.sum(layer => times_child(layer, position))
}

pub spec fn times_child(layer: Layer, position: Int) -> Int {
  layer.children.count(child => child == position)
}

Variant is Ordered
Layer is Ordered
Property is Ordered

pub fn Layer.property(self, name: Str) -> Str? {
  property = try @properties.first_where(it => it.name == name)
  property.value
}
