// Reads the components out of a design tool's JSON export.
import json
import ./kit { Component, Layer, Property, Variant, is_tree, times_listed }

// The most that the JSON library can read. Its default would stop at 50 levels of layers.
pub const max_json_depth = 10_000

// These members aren't design: they identify a layer, place it on the canvas or link it to others.
const ignored_members: List<Text> = [
  "name", "children", "id", "key", "absoluteBoundingBox.x", "absoluteBoundingBox.y",
  "absoluteRenderBounds", "relativeTransform", "overrides", "exposedInstances", "interactions",
  "reactions", "transitionNodeID", "transitionDuration", "transitionEasing",
]

// Returns every component set in the export, however deep it lies, in the order of the file.
pub fn read_components(source: [u8]) -> List<Component> {
  claim if succeeds { has_only_trees(result) }

  document = json.parse_with(source, json.Options { max_depth: max_json_depth })
  var components = List<Component>()
  find_components(document.root(), edit components)
  components
}

spec fn has_only_trees(components: [Component]) -> Bool {
  every component in components {
    every variant in component.variants { is_tree(variant.layers) }
  }
}

fn find_components(node: json.Node, edit components: List<Component>) {
  claim if has_only_trees(old components) { has_only_trees(components) }

  if node.at("type").as_text() == "COMPONENT_SET" and not is_reference(node) {
    variants = node.at("children").list(f: child => read_variant(child))
    return components.push(Component { name: node.at("name").text(), variants })
  }

  match node.value() {
    :list(items) => for item in items { find_components(item, edit components) }
    :object(members) => for member in members { find_components(member.value, edit components) }
    else => {}
  }
}

// An instance swap lists the sets that it offers by their type and key alone.
fn is_reference(node: json.Node) -> Bool {
  node.at("key").has_value() and ["name", "children"].all(it => not node.at(it).has_value())
}

fn read_variant(node: json.Node) -> Variant {
  claim if succeeds { is_tree(result.layers) }

  var layers = List<Layer>()
  _ = add_layer(node, edit layers)
  Variant { name: node.at("name").text(), layers }
}

// Adds a layer and then those inside it, and returns its position.
fn add_layer(node: json.Node, edit layers: List<Layer>) -> Size {
  claim if succeeds { result == (old layers).size < layers.size }
  claim if succeeds { lists_each_new(old layers, layers) }

  var properties = List<Property>()
  for member in node.entries() {
    add_properties(path_step(member.name), member.value, edit properties)
  }

  properties.sort_by(property => property.name[..])
  position = layers.size
  layers.push(Layer { name: node.at("name").text(), properties, children: [] })
  if node.at("children").has_value() {
    for child in node.at("children").items() {
      invariant position < layers.size and lists_each_new(old layers, layers)

      child_position = add_layer(child, edit layers)
      layers[position].children.push(child_position)
    }
  }

  position
}

// Of the layers that were added, all but the first have become a child, once.
spec fn lists_each_new(before: [Layer], after: [Layer]) -> Bool {
  every position: Size {
    times_listed(after, position)
      == times_listed(before, position) + Int(before.size < position < after.size)
  }
}

// Takes a value apart, since different choices may govern its parts: in a text's style, the size
// may set `fontSize` and the state `fontWeight`. A color or a list of numbers stays whole.
fn add_properties(path: Str, node: json.Node, edit properties: List<Property>) {
  if ignored_members.any(ignored => ignored == path) { return }
  match node.value() {
    :null => {}
    :object(members) if not is_color(node) => for member in members {
      add_properties("{path}.{path_step(member.name)}", member.value, edit properties)
    }
    :list(items) if items.all(item => item.value() is :object(_)) => {
      for index, item in items.list() { add_properties("{path}[{index}]", item, edit properties) }
    }
    else => properties.push(Property { name: path, value: json.normalize(node.json()) })
  }
}

// Quotes a member's name if it could be mistaken for a path.
fn path_step(name: Str) -> Text {
  if name.has('.') or name.has('[') or name.has('"') { json.quote(name) } else { name }
}

fn is_color(node: json.Node) -> Bool {
  ["r", "g", "b"].all(channel => node.at(channel).has_value())
}
