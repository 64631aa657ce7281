// Writes the JSON of an export. `members` are written as in an object, such as `"gap":4,"x":1`.
import json

// A layer, or a variant.
pub fn layer_json(name: Str, members: Str = "") -> Text {
  rest: Text = if members.is_empty() { "" } else { ",{members}" }
  "\{\"name\":{json.quote(name)}{rest}}"
}

// The member that holds these layers.
pub fn children_json(layers: [Text]) -> Text { `"children":[` + layers.join(",") + "]" }

pub fn component_json(name: Str, variants: [Text]) -> Text {
  layer_json(name, `"type":"COMPONENT_SET",` + children_json(variants))
}

// A Button with a variant for each size and state. `members` is given their positions, and returns
// none to leave that variant out.
pub fn grid_json(sizes: Str, states: Str, members: fn(Size, Size) -> Text?) -> Text {
  var variants = List<Text>()
  for row, size in sizes.words().list() {
    for column, state in states.words().list() {
      variants.push(layer_json("Size={size}, State={state}", members(row, column) else continue))
    }
  }

  component_json("Button", variants)
}
