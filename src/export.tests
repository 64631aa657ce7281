import ./kit_json { children_json, component_json, layer_json }

fn one_variant(members: Str) -> Text { component_json("Button", [layer_json("Size=S", members)]) }

fn properties_of(members: Str) -> Text {
  components = read_components(one_variant(members))
  components[0].variants[0].layers[0].properties.map(it => "{it.name}={it.value}").join(" ")
}

test "component sets are found at any depth" {
  set = one_variant(`"opacity":1`)
  source = `{"nodes":{"1:2":{"document":{"children":[` + set + `,{"children":[` + set + `]}]}}}}`
  expect read_components(source).map(component => component.name) == ["Button", "Button"]
  expect read_components(`{"type":"FRAME"}`).is_empty()
}

test "layers keep their nesting" {
  source = one_variant(`"children":[{"name":"Row","children":[{"name":"Icon"}]},{"name":"Ring"}]`)
  components = read_components(source)
  expect components[0].variants[0].layers.map(layer => "{layer.name} {layer.children}")
    == ["Size=S [1, 3]", "Row [2]", "Icon []", "Ring []"]
}

test "objects are taken apart, but colors and lists of numbers aren't" {
  expect properties_of(`"style":{"weight":600,"size":14}`) == "style.size=14 style.weight=600"
  expect properties_of(`"fills":[{"color":{"r":1,"g":0,"b":0}}]`)
    == `fills[0].color={"b":0,"g":0,"r":1}`
  expect properties_of(`"radii":[4, 4, 0, 0]`) == "radii=[4,4,0,0]"
  expect properties_of(`"a.b":1,"a":{"b":2}`) == `"a.b"=1 a.b=2`
}

test "a number's spelling doesn't matter, and nothing is rounded" {
  expect properties_of(`"a":8.0,"b":0.8e1,"c":8.00000000000000000001,"d":"8"`)
    == `a=8 b=8 c=8.00000000000000000001 d="8"`
}

test "ids, places on the canvas and empty values aren't properties" {
  expect properties_of(`"id":"1:2","absoluteBoundingBox":{"x":5,"y":9,"width":80}`)
    == "absoluteBoundingBox.width=80"
  expect properties_of(`"effects":[],"styles":{},"blend":null`) == ""
}

test "a damaged layer is refused, with its place" {
  expect read_components(one_variant(`"children":[{}]`)) fails json.Error {
    path: "children[0].children[0].name",
    ..,
  }

  expect read_components(one_variant(`"children":3`)) fails json.Error {
    path: "children[0].children",
    ..,
  }
}

test "a set that an instance swap offers isn't taken for a component" {
  card = `{"type":"COMPONENT","name":"Card","children":[],"componentPropertyDefinitions":`
    + `{"Icon#1:0":{"type":"INSTANCE_SWAP","defaultValue":"1:2",`
    + `"preferredValues":[{"type":"COMPONENT_SET","key":"9f3c"}]}}}`
  components = read_components("[{card},{one_variant(`"opacity":1`)}]")
  expect components.map(component => component.name) == ["Button"]
}

// What a page may hold. `wrap` puts all that came before it in a frame.
type Content = set | set_with_key | instance | swap_offer | catalog | caption | wrap

test "the components are just the sets that were drawn, whatever is around them" (
  contents: List<Content>,
) {
  offer = `{"Icon":{"preferredValues":[{"type":"COMPONENT_SET","key":"9f3c"}]}}`
  var nodes = List<Text>(), drawn = List<Text>()
  for at, content in contents {
    set = one_variant(`"componentProperties":` + offer).replace("Button", "Set {at}")
    if content is :set | :set_with_key { drawn.push("Set {at}") }
    node: Text = match content {
      :set => set
      :set_with_key => `{"key":"9f3c",` + set[1..]
      :instance => `{"type":"INSTANCE","name":"Card","componentProperties":` + offer + "}"
      :swap_offer => `{"type":"COMPONENT","componentPropertyDefinitions":` + offer + "}"
      :catalog => `{"componentSets":{"1:2":{"key":"9f3c","name":"Button"}}}`
      :caption => `{"type":"TEXT","name":"COMPONENT_SET","characters":"COMPONENT_SET"}`
      :wrap => `{"type":"FRAME","children":[` + replace(edit nodes, []).join(",") + "]}"
    }

    nodes.push(node)
  }

  expect read_components("[{nodes.join(",")}]").map(component => component.name) == drawn
}

test "a set that has lost its name or its variants is refused, and not passed over" {
  members = each(`"key":"9f3c","name":"Tag"`, `"key":"9f3c","children":[]`, `"id":"1:2"`)
  expect read_components(`{"type":"COMPONENT_SET",` + members + "}") fails json.Error { .. }
}

// The ways in which an export gives a prototype link, each with all of its members.
table Link    | members: Str {
  timed       | `"transitionNodeID":"1:2","transitionDuration":300,"transitionEasing":"EASE_OUT",`
  curved      | `"transitionNodeID":null,"transitionDuration":0.5,"transitionEasing":{"x1":0.4},`
  interaction | `"interactions":[{"trigger":{"type":"ON_CLICK"},"actions":[{"type":"BACK"}]}],`
  reaction    | `"reactions":[{"action":{"destinationId":"1:2","transition":{"duration":0.3}}}],`
}

// Each layer is inside the next, and the last is the variant.
fn nested_layers(links: [Link?]) -> Text {
  var layers = List<Text>()
  for link in links {
    layers = [layer_json("Size=S", "{link?.members else ""}\"gap\":4,{children_json(layers)}")]
  }

  component_json("Button", layers)
}

test "a kit reads the same with prototype links as without, wherever they are" (links: [Link?; 4]) {
  expect read_components(nested_layers(links)) == read_components(nested_layers([none; 4]))
}
