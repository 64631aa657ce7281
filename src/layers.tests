import ./kit { Property, Variant }

// A word is a layer, with properties after colons, as in "Label:type=TEXT". One that begins with
// ">" is inside the layer before it.
fn variant_of(words: Str) -> Placed {
  var layers: List<Layer> = [Layer { name: "", properties: [], children: [] }]
  for word in words.words() {
    parts = word.trim_prefix(">").split(':').list()
    properties = parts[1..].map(part => Property { name: part.cut('=').0, value: part })
    position = layers.size
    layers[if word.starts_with(">") { position - 1 } else { 0 }].children.push(position)
    layers.push(Layer { name: parts[0], properties, children: [] })
  }

  Placed { combination: [], variant: Variant { name: "", layers } }
}

// Takes variants between bars, and gives each layer's path and the variants that have it.
fn matched(variants: Str) -> Text {
  placed = variants.split('|').map(words => variant_of(words))
  slots = match_layers(placed)
  slots[1..]
    .map(slot => {
      slot.path.join(">") + "=" + slot.occurrences.map(it => "{it.variant}").join("")
    })
    .join(", ")
}

test "layers match by name, past optional and moved ones" {
  expect matched("Label | Icon Label | Label Arrow") == "Icon=1, Label=012, Arrow=2"
  expect matched("Label Icon | Icon Label | Icon Label") == "Icon=012, Label=012"
}

test "a renamed layer matches by its place, and so do the layers inside it" {
  expect matched("Icon Text | Icon Label | Icon Label") == "Icon=012, Label=012"
  expect matched("Frame9 >Label | Row >Label | Row >Label") == "Row=012, Row>Label=012"
  expect matched("A B | A B | X Y") == "A=012, B=012"
}

test "a renamed layer matches the absent one that it's most like" {
  expect matched("Badge:size=9 Label:size=14 | Badge:size=9 Label:size=14 | Text:size=14")
    == "Badge=01, Label=012"
}

test "layers that share a name stay apart, even if one is renamed" {
  expect matched("Dot Dot Dot | Dot Dot Dot | " + each("X Dot Dot", "Dot X Dot", "Dot Dot X"))
    == "Dot=012, Dot #2=012, Dot #3=012"
}

test "of layers that share a name, the one that's absent is told by its properties" {
  expect matched("Dot:x=1 Dot:x=2 | Dot:x=1 Dot:x=2 | Dot:x=2 | Dot:x=1") == "Dot=013, Dot #2=012"
}

test "a layer of another kind isn't a renamed one" {
  property = each("type", "componentId")
  expect matched("Icon:{property}=1 | Spinner:{property}=2") == "Icon=0, Spinner=1"
}

test "a layer in another place isn't a renamed one" {
  expect matched("Left Label | Label Right") == "Left=0, Label=01, Right=1"
}

test "layers that appear together are different layers" {
  expect matched("Title | Title | Hint | Title Hint") == "Title=013, Hint=23"
}
