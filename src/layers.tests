import random
import ./kit { Property, Variant }

// A word is a layer, with properties after colons, as in "Label:type=TEXT". Each ">" at its start
// puts it one level deeper, and "_" is a space in its name.
fn variant_of(words: Str) -> Placed {
  var layers: List<Layer> = [Layer { name: "", properties: [], children: [] }]
  var ancestors: List<Size> = [0]
  for word in words.words() {
    depth = word.count(">")
    parts = word[depth..].split(':').list()
    properties = parts[1..].map(part => Property { name: part.cut('=').0, value: part })
    ancestors.truncate(depth + 1)
    position = layers.size
    layers[ancestors[depth]].children.push(position)
    ancestors.push(position)
    layers.push(Layer { name: parts[0].replace("_", " "), properties, children: [] })
  }

  Placed { combination: [], variant: Variant { name: "", layers } }
}

// Takes variants between bars, and gives each layer's path and the variants that have it.
fn matched(variants: Str) -> Text {
  placed = variants.split('|').map(words => variant_of(words))
  slots = match_layers(placed)
  slots[1..]
    .map(slot => {
      slot.path.join(">") + "=" + slot.occurrences.map(it => "{it.variant}").join("")
    })
    .join(", ")
}

test "layers match by name, past optional and moved ones" {
  expect matched("Label | Icon Label | Label Arrow") == "Icon=1, Label=012, Arrow=2"
  expect matched("Label Icon | Icon Label | Icon Label") == "Icon=012, Label=012"
}

test "a renamed layer matches by its place, and so do the layers inside it" {
  expect matched("Icon Text | Icon Label | Icon Label") == "Icon=012, Label=012"
  expect matched("Frame9 >Label | Row >Label | Row >Label") == "Row=012, Row>Label=012"
  expect matched("A B | A B | X Y") == "A=012, B=012"
}

test "a renamed layer matches the absent one that it's most like" {
  expect matched("Badge:size=9 Label:size=14 | Badge:size=9 Label:size=14 | Text:size=14")
    == "Badge=01, Label=012"
}

test "layers that share a name stay apart, even if one is renamed" {
  expect matched("Dot Dot Dot | Dot Dot Dot | " + each("X Dot Dot", "Dot X Dot", "Dot Dot X"))
    == "Dot=012, Dot #2=012, Dot #3=012"
}

test "of layers that share a name, the one that's absent is told by its properties" {
  expect matched("Dot:x=1 Dot:x=2 | Dot:x=1 Dot:x=2 | Dot:x=2 | Dot:x=1") == "Dot=013, Dot #2=012"
}

test "of layers that share a name, kind counts for more than other properties" {
  both = "Dot:type=A:x=1:y=1 Dot:type=B:x=0:y=0"
  expect matched("{both} | {both} | Dot:type=A:x=0:y=0") == "Dot=012, Dot #2=01"
}

test "a layer of another kind isn't a renamed one" {
  property = each("type", "componentId")
  expect matched("Icon:{property}=1 | Spinner:{property}=2") == "Icon=0, Spinner=1"
}

test "a layer in another place isn't a renamed one" {
  expect matched("Left Label | Label Right") == "Left=0, Label=01, Right=1"
}

test "layers that appear together are different layers" {
  expect matched("Title | Title | Hint | Title Hint") == "Title=013, Hint=23"
}

test "a numbered label isn't one that another layer has" {
  expect matched("Dot Dot_#2 Dot") == "Dot=0, Dot #2=0, Dot #3=0"
  expect matched("Dot Dot Dot_#2") == "Dot=0, Dot #2=0, Dot #2 #2=0"
}

// With so few names and kinds, layers are often renamed, moved, lost and named alike.
fn random_variants(seed: u32) -> List<Placed> {
  var rng = random.new(seed)
  List.filled_by(rng.below(8), _ => {
    var words = "", depth = -1
    for _ in 0..rng.below(9) {
      depth = rng.below(depth + 2)
      name = ["A", "A", "B", "C", "A_#2"][rng.below(5)]
      words.add("{">".repeat(depth)}{name}:type={rng.below(2)}:x={rng.below(2)} ")
    }

    variant_of(words)
  })
}

test "each layer of each variant is matched exactly once, inside its parent's match" (seed: u32) {
  placed = random_variants(seed)
  slots = match_layers(placed)
  expect slots.sum(slot => slot.occurrences.size) == placed.sum(it => it.variant.layers.size)
  for variant, it in placed {
    for position, layer in it.variant.layers {
      home = slot_of(slots, variant, position)
      expect slots[home].occurrences.filter(other => other.variant == variant).map(o => o.position)
        == [position]
      expect layer.children.all(child => slots[slot_of(slots, variant, child)].parent == home)
    }
  }
}

fn slot_of(slots: [Slot], variant: Int, position: Int) -> Int {
  slots.find_where(slot => {
    slot.occurrences.any(it => it.variant == variant and it.position == position)
  }) else panic("a layer wasn't matched")
}

test "each matched layer has its own path, which ends in its commonest name" (seed: u32) {
  placed = random_variants(seed)
  slots = match_layers(placed)
  expect Set.of(slots.map(slot => slot.path)).size == slots.size
  for slot in slots[1..] {
    [.., label] = slot.path else panic("only the frame has no path")
    expect slot.path == slots[slot.parent else panic("only the frame has no parent")].path + [label]

    own = slot.occurrences.map(it => it.layer.name)
    commonest = own.sorted().max_by(name => own.count(it => it == name)) else panic("it's empty")
    expect label == commonest or label.starts_with("{commonest} #")
  }
}

test "layers that appear together aren't both taken for a third one, renamed" {
  expect matched("A | A | B | C | B C") == "A=0124, C=34"
}

test "a layer that moved is found by any name that it has had" {
  expect matched("Text Icon | Label Icon | Icon Label") == "Label=012, Icon=012"
}

test "a layer's place doesn't depend on which variants come first" {
  expect matched("Label:type=T | Icon | Icon Label:type=T | Label:type=T Arrow")
    == "Icon=12, Label=023, Arrow=3"
  expect matched("Label:type=T | Icon | Icon Label:type=T | Glyph Label:type=T")
    == "Icon=123, Label=023"
}

fn has_child(it: Placed, name: Str) -> Bool {
  it.variant.layers[1..].any(layer => layer.name == name)
}

test "names are matched only as the rule for renaming allows" (seed: u32) {
  var rng = random.new(seed)
  for _ in 0..20 {
    placed = List.filled_by(rng.below(8), _ => {
      chosen = rng.sample(["A", "B", "C", "D", "E", "F"], rng.below(4))
      variant_of(chosen.map(name => "{name}:type={rng.below(4) / 3}").join(" "))
    })

    slots = match_layers(placed)
    for slot in slots[1..] {
      own = Set.of(slot.occurrences.map(it => copy it.layer.name)).keys()
      expect placed.all(it => own.count(name => has_child(it, name)) <= 1)

      // A name joins a layer of its own kind, and one that wasn't renamed is never split in two.
      expect own.size == 1 or own.all(name => shares_kind(slot, name))
      expect own.size > 1 or slot.occurrences.size == placed.count(it => has_child(it, own[0]))
    }
  }
}

fn shares_kind(slot: Slot, name: Str) -> Bool {
  slot.occurrences.any(a => slot.occurrences.any(b => {
    a.layer.name == name and b.layer.name != name and a.layer.properties == b.layer.properties
  }))
}

test "a namesake is told by a kind or a value that the first variant doesn't have" {
  key = each("componentId", "x")
  expect matched("Icon:{key}=1 Icon:{key}=2 | Icon:{key}=3 Icon:{key}=4 | Icon:{key}=3")
    == "Icon=012, Icon #2=01"
}

test "a namesake that moved is told by its kind" {
  full = "Dot:type=A Dot:type=B Label Arrow"
  expect matched("{full} | {full} | Label Arrow Dot:type=B")
    == "Dot=01, Dot #2=012, Label=012, Arrow=012"
}

// Each Dot has its own value at each size, in one property. Some variants have lost some of them,
// and have the rest moved or renamed. `id` is never seen twice, so only the test can go by it.
test "a layer is matched with those whose kind or value it shares, at any size" (seed: u32) {
  var rng = random.new(seed), variants = List<Text>()
  dots = 2 + rng.below(3)
  key = ["type", "componentId", "x"][rng.below(3)]
  for at in 0..11 {
    is_whole = at < 6
    size = if is_whole { at % 3 } else { rng.below(3) }
    kept = rng.sample(
      List.filled_by(dots, dot => dot),
      if is_whole { dots } else { 1 + rng.below(dots - 1) },
    )

    way = if is_whole { 0 } else { rng.below(3) }
    name = if way == 1 { "Spot" } else { "Dot" }
    own = kept.sorted().map(dot => "{name}:{key}={dot}-{size}:id={dot}-{at}").join(" ")
    variants.push(
      if way == 2 { "Label:type=T Arrow:type=U {own}" } else { "{own} Label:type=T Arrow:type=U" }
    )
  }

  rng.shuffle(edit variants)
  placed = variants.map(words => variant_of(words))
  slots = match_layers(placed)
  expect slots.size == 1 + dots + 2
  for slot in slots {
    ids = slot.occurrences.map(it => copy (it.layer.property("id") else "").cut('-').0)
    expect Set.of(ids).size == 1
  }
}

test "a layer is renamed if its siblings have it in the same place, though others don't" {
  left = "Icon:type=I Label"
  right = "Label Icon:type=I"
  expect matched("{left} | {left} | {right} | Text Icon:type=I") == "Icon=0123, Label=0123"
}

// A choice may govern the order of the layers. The renamed variant has a sibling in the same order.
test "a rename is found in any order of layers that the kit uses" (seed: u32) {
  var rng = random.new(seed), variants = List<Text>()
  layers = ["A", "B", "C", "D", "E"].map(name => "{name}:type={rng.below(2)}")[..2 + rng.below(4)]
  for _ in 0..1 + rng.below(4) {
    order = rng.sample(layers, layers.size).join(" ")
    for _ in 0..1 + rng.below(3) { variants.push(order) }
  }

  renamed = variants[rng.below(variants.size)].replace(["A", "B"][rng.below(2)], "New")
  for _ in 0..1 + rng.below(3) { variants.push(renamed) }
  rng.shuffle(edit variants)
  placed = variants.map(words => variant_of(words))
  slots = match_layers(placed)
  expect slots.size == 1 + layers.size
  for slot in slots {
    expect Set.of(names(slot.occurrences).filter(name => name != "New")).size == 1
  }
}

// A size's value for the second Text is the next size's for the first.
test "a value that's usual in both namesakes doesn't go to the one that has it once more" {
  large = "Text:x=20 Text:x=16"
  medium = "Text:x=16 Text:x=14"
  expect matched("{large} | {large} | {large} | {medium} | {medium} | Text:x=16")
    == "Text=012345, Text #2=01234"
  expect matched("{large} | {large} | {medium} | {medium} | {medium} | Text:x=16")
    == "Text=012345, Text #2=01234"
}

test "a slip that gives a layer its namesake's value doesn't draw others to it" {
  full = "Dot:x=1 Dot:x=2"
  expect matched("{full} | {full} | Dot:x=1 Dot:x=1 | Dot:x=1") == "Dot=0123, Dot #2=012"
  expect matched("{full} | {full} | Dot:x=2 Dot:x=2 | Dot:x=2") == "Dot=012, Dot #2=0123"
}

test "where nothing tells which namesakes a variant lacks, it lacks the last ones" {
  expect matched("Dot Dot Dot | Dot Dot Dot | Dot") == "Dot=012, Dot #2=01, Dot #3=01"
  expect matched("Dot | Dot | Dot Dot Dot") == "Dot=012, Dot #2=2, Dot #3=2"
  expect matched("Dot Dot | Dot Dot | Spot") == "Dot=012, Dot #2=01"
}

test "what one variant lacks doesn't tell what another does" {
  full = "Dot:x=1 Dot:x=2"
  expect matched("{full} | {full} | {full} | Dot:x=2 | Dot:x=9") == "Dot=0124, Dot #2=0123"
}

test "a namesake that few variants have is the one that's lacked" {
  expect matched("Dot:x=2 | Dot:x=2 | Dot:x=2 | Dot:x=1 Dot:x=2 | Dot:x=9 Label:type=T")
    == "Dot=3, Dot #2=01234, Label=4"
}

// What an item looks like before the active one, when it's active, and after it.
const looks: List<List<Text>> = [
  ["gray", "blue", "gray"],
  ["done", "current", "next"],
  ["full", "full", "empty"],
]

// Page dots, steps or stars, in rows of several lengths. A longer row goes on where a shorter one
// ends.
fn random_rows(seed: u32) -> List<Text> {
  var rng = random.new(seed), variants = List<Text>()
  look = looks[rng.below(looks.size)]
  counts = rng.sample([1, 2, 3, 4, 5, 6], 2 + rng.below(3))
  (first_active, last_active) = (rng.below(2), 2 + rng.below(5))
  (has_lines, has_arrows, is_scaled) = (rng.chance(0.3), rng.chance(0.3), rng.chance(0.3))
  for theme in 0..1 + rng.below(2) {
    for count in counts {
      for active in first_active..=min(count, last_active) {
        items = List.filled_by(count, at => {
          state = look[1 + (at + 1 - active).sign()]
          width = if is_scaled { ":width={state}{count}" } else { "" }
          "Item:fill={state}{theme}{width}"
        })

        row = items.join(if has_lines { " Line:type=L " } else { " " })
        variants.push(if has_arrows { "Back:type=A {row} Next:type=A" } else { row })
      }
    }
  }

  rng.shuffle(edit variants)
  variants
}

test "the items in rows of several lengths are matched as if they were numbered" (seed: u32) {
  placed = random_rows(seed).map(words => variant_of(words))
  slots = match_layers(placed)
  expect slots.size == (placed.map(it => it.variant.layers.size).max() else 0)
  for slot in slots {
    expect slot.path == ["Next"] or Set.of(slot.occurrences.map(it => it.position)).size == 1
  }
}

// Each variant has some of these layers, in this order. All but the label are of one kind.
const button_layers: List<Text> = ["Lead", "Left", "Label", "Right", "Trail"]

fn random_buttons(edit rng: random.Rng) -> List<Text> {
  List.filled_by(2 + rng.below(6), _ => {
    button_layers.filter(_ => rng.chance(0.4)).join(" ").replace("Label", "Label:type=T")
  })
}

fn is_ever_before(first: Str, second: Str, placed: [Placed]) -> Bool {
  placed.any(it => has_child(it, first) and has_child(it, second))
    and button_layers.join(" ").cut_text(first).1 is some(rest)
    and rest.contains(second)
}

test "names on opposite sides of a third are never one layer, whichever comes first" (seed: u32) {
  var rng = random.new(seed)
  placed = random_buttons(edit rng).map(words => variant_of(words))
  for slot in match_layers(placed)[1..] {
    own = names(slot.occurrences)
    for third in button_layers {
      expect not own.any(name => is_ever_before(name, third, placed))
        or not own.any(name => is_ever_before(third, name, placed))
    }
  }
}

test "a layer that's renamed where it stands is never taken for a new one" (seed: u32) {
  var rng = random.new(seed)
  buttons = random_buttons(edit rng)
  renamed = buttons[0].replace(button_layers[rng.below(button_layers.size)], "New")
  placed = (buttons + buttons + [renamed]).map(words => variant_of(words))
  expect match_layers(placed).all(slot => slot.path != ["New"])
}

test "names on opposite sides are two layers, though each also stands alone" {
  expect matched("Label:type=T Right | Right | Left | Left Label:type=T")
    == "Left=23, Label=03, Right=01"
}

test "a layer that's on both sides of the label may be renamed on either" {
  (left, right) = ("Icon Label:type=T", "Label:type=T Icon")
  expect matched("{left} | {left} | {right} | {right} | Left Label:type=T | Label:type=T Right")
    == "Icon=012345, Label=012345"
}

test "of equally common lineups, the first says where a new layer goes, and not a series" {
  (dot, star) = ("Dot:type=D", "Star:type=S")
  expect matched("{dot} {dot} {dot} | {star} {star} {star} | {star} {dot} | {dot} {star} {star}")
    == "Star=123, Star #2=13, Star #3=1, Dot=023, Dot #2=0, Dot #3=0"
}

// A has had the new layer's two values once, and B three times. `extra` more variants have only A.
fn home_of_new_layer(extra: Size) -> Text {
  (usual, slipped) = ("A:x=1:y=1 B:x=2:y=2 | ", "A:x=2:y=2 B:x=2:y=2 | ")
  variants = usual + usual + slipped + "A:x=1:y=1 | ".repeat(extra) + "New:x=2:y=2"
  slots = match_layers(variants.split('|').map(words => variant_of(words)))
  slots[slot_of(slots, variant: 3 + extra, position: 1)].path[0]
}

test "confirmed values and a commoner layer can each outweigh the other" {
  expect home_of_new_layer(extra: 1) == "B"
  expect home_of_new_layer(extra: 3) == "A"
}
