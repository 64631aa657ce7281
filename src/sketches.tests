// Generates kits in which it's known which layer is which, so that a test needn't match them.
import json
import random
import ./kit_json { children_json, component_json, layer_json }

// `parent` is a position in the plan.
pub data Planned { name: Text, kind: Text, parent: Size? }

// Two layers in the row share a name, and so do two that have different parents.
pub const plan: List<Planned> = [
  Planned { name: "", kind: "COMPONENT", parent: none },
  Planned { name: "Icon", kind: "INSTANCE", parent: 0 },
  Planned { name: "Row", kind: "FRAME", parent: 0 },
  Planned { name: "Dot", kind: "ELLIPSE", parent: 2 },
  Planned { name: "Dot", kind: "STAR", parent: 2 },
  Planned { name: "Badge", kind: "GROUP", parent: 2 },
  Planned { name: "Label", kind: "TEXT", parent: 5 },
  Planned { name: "Label", kind: "TEXT", parent: 0 },
]

const row = 2
const last_label = 7

pub const axis_names: List<Text> = ["A", "B", "C"]

pub data Drawn { name: Text, size: Int? }

// A variant. `layers` follows the plan, and has none for each layer that the variant lacks.
pub data Sketch { combination: List<Size>, layers: List<Drawn?>, is_reversed: Bool = false }

pub fn Sketch.name(self) -> Text { choices_text([0, 1, 2], @combination) }

pub fn choices_text(axes: [Size], combination: [Size]) -> Text {
  axes.map(axis => "{axis_names[axis]}={combination[axis]}").join(", ")
}

// Each layer's size has its own axes, and C may govern whether one layer is there. Some
// combinations are missing, and some are drawn twice. The `fixed_axes` have only one choice.
pub fn random_sketches(seed: u32, fixed_axes: [Size] = []) -> List<Sketch> {
  var rng = random.new(seed), sketches = List<Sketch>()
  weights = plan.map(_ => axis_names.map(_ => rng.below(3) / 2))
  optional = rng.below(plan.size)
  slips_in_ten = rng.below(4)
  renames_in_ten = rng.below(2) * rng.below(8)
  drawn_in_ten = 3 + rng.below(8)
  for cell in 0..18 {
    combination: List<Size> = [cell / 6, cell / 2 % 3, cell % 2]
    if fixed_axes.any(axis => combination[axis] > 0) { continue }
    for _ in 0..Int(rng.below(10) < drawn_in_ten) + Int(rng.below(20) == 0) {
      var sketch = Sketch { combination, layers: [] }
      for at, planned in plan {
        var size: Int? = [0, 1, 2].sum(axis => weights[at][axis] * combination[axis])
        if rng.below(10) < slips_in_ten {
          size = if rng.chance(0.3) { none } else { rng.below(3) }
        }

        sketch.layers.push(Drawn { name: planned.name, size })
      }

      if combination[2] == 1 and optional > 0 and plan[optional].name != "Dot" {
        sketch.remove(optional)
      }

      // Which Dot is which can only be told while most variants have both. And a layer that moved
      // isn't a renamed one, so nothing moves in a kit where the label's name is unsettled.
      if sketches.count(it => it.combination[2] == combination[2]) % 3 == 2 {
        ways = if renames_in_ten > 0 { 2 } else { 3 }
        sketch.spoil(1 + rng.below(plan.size - 1), rng.below(ways))
      }

      if rng.below(10) < renames_in_ten { sketch.rename(last_label) }
      sketches.push(sketch)
    }
  }

  rng.shuffle(edit sketches)
  sketches
}

fn Sketch.spoil(edit self, layer: Size, way: Int) {
  match way {
    0 => @remove(layer)
    1 => @rename(layer)
    else => @is_reversed = true
  }
}

fn Sketch.remove(edit self, layer: Size) {
  @layers[layer] = none
  for at, planned in plan {
    if planned.parent == layer { @remove(at) }
  }
}

fn Sketch.rename(edit self, layer: Size) {
  if edit @layers[layer] is some(drawn) { drawn.name = "Layer {layer}" }
}

pub fn export_of(sketches: [Sketch]) -> Text {
  component_json("Tag", sketches.filter_map(sketch => drawn_json(sketch, 0)))
}

fn drawn_json(sketch: Sketch, layer: Size) -> Text? {
  drawn = try sketch.layers[layer]
  var children = List<Text>()
  for at, planned in plan {
    if planned.parent == layer and drawn_json(sketch, at) is some(child) { children.push(child) }
  }

  // Two layers of one name that swap places can't be told from two that swap their properties.
  if sketch.is_reversed and layer != row { children.reverse() }

  name = if layer == 0 { sketch.name() } else { drawn.name }
  members = `"type":` + json.quote(plan[layer].kind) + `,"size":` + json.encode(drawn.size)
  layer_json(name, "{members},{children_json(children)}")
}
