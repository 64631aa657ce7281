// Holds the findings, as they're worded, against the rules in NOTES.md, on generated kits.
import random
import ./disputes { find_disputes }
import ./impossible { Declaration }
import ./kit { Component, Layer, Property, Variant }

type Digit = Int where 0 <= it <= 2

data Cell { is_drawn: Bool, slip: Digit? }

fn name_at(at: Int) -> Text { "A={at / 6}, B={at / 2 % 3}, C={at % 2}" }

// Gives each drawn variant's padding by its name. A governs it, apart from the slips.
fn paddings_of(cells: [Cell]) -> Map<Text, Text> {
  var paddings = Map<Text, Text>()
  for at, cell in cells {
    if cell.is_drawn { paddings[name_at(at)] = "{cell.slip else (at / 6)}" }
  }

  paddings
}

fn variant_of(name: Str, padding: Str, child: Str = "Label") -> Variant {
  frame = Layer { name, properties: [Property { name: "padding", value: padding }], children: [1] }
  Variant { name, layers: [frame, Layer { name: child, properties: [], children: [] }] }
}

fn findings_of(variants: [Variant], declarations: [Declaration]) -> List<Finding> {
  var findings = List<Finding>()
  review = Review(Component { name: "Tag", variants }, declarations)
  each_finding(review, find_disputes(review, []), it => findings.push(it))
  findings
}

fn has_choices(name: Str, choices: Str) -> Bool {
  choices.split(',').all(choice => name.contains(choice.trim()))
}

fn expect_supported(value: Str, support: Part, paddings: Map<Text, Text>) {
  scope = support.heading.cut_text(" with ").1 else ""
  peers = paddings.keys().filter(name => has_choices(name, scope))
  expect support.items == peers.filter(name => paddings[name] == value)
  expect 2 * support.items.size > peers.size
  expect support.heading.contains("as in {support.items.size} of {peers.size} ")
}

test "an offered value has a majority, its siblings have it, and the blamed don't" (
  cells: [Cell; 18],
) {
  paddings = paddings_of(cells)
  for finding in findings_of(paddings.map((name, padding) => variant_of(name, padding)), []) {
    for at, part in finding.parts {
      if part.heading.strip_prefix("expected ") is some(rest) {
        value = rest.cut(',').0
        expect_supported(value, part, paddings)
        expect finding.parts[..at].all(found => found.items.all(name => paddings[name] != value))
      }

      for item in part.items {
        value = item.strip_prefix("padding: ") else continue
        expect_supported(value, finding.parts[at + 1], paddings)
      }
    }
  }
}

// "For every A" stands for the choices of A that the kit has.
fn is_reported_by(title: Str, name: Str, drawn: [Text]) -> Bool {
  (picks, free) = title.cut_text(", for every ")
  name.split_text(", ").all(choice => {
    is_free = (free else "").contains(choice.cut('=').0)
    picks.contains(choice) or (is_free and drawn.any(other => other.contains(choice)))
  })
}

test "what's reported missing is what's neither drawn nor impossible" (
  cells: [Cell; 18],
  banned: List<(Digit, Digit)>,
) {
  drawn = paddings_of(cells).keys()
  texts = banned.map(((a, b)) => "B={b}, A={a}")
  declarations = impossible.read_declarations(`{"Tag":` + json.encode(texts) + `}`)
  findings = findings_of(drawn.map(name => variant_of(name, "8")), declarations)
  for at in 0..18 {
    name = name_at(at)
    is_missing = name.split(',').all(choice => drawn.any(other => has_choices(other, choice)))
      and not drawn.has(name)
      and not texts.any(text => has_choices(name, text))
    reports = findings.count(it => is_reported_by(it.title, name, drawn))
    expect reports == Int(is_missing)
  }
}

test "shuffling changes no finding, even among duplicates and ties" (
  drawn: List<(Digit, Digit, Digit, Digit)>,
  seed: u32,
) {
  var variants =
    drawn.map(((a, b, padding, child)) => variant_of("A={a}, B={b}", "{padding}", "L{child}"))
  before = findings_of(variants, [])
  var rng = random.new(seed)
  rng.shuffle(edit variants)
  expect findings_of(variants, []) == before
}

test "a missing variant's name includes an axis that has only one choice" {
  variants = ["A=0, B=0, C=1", "A=0, B=1, C=0"].map(name => variant_of(name, "8"))
  declarations = impossible.read_declarations(`{"Tag":["A=0, B=0"]}`)
  expect findings_of(variants, declarations).map(it => it.title) == ["Missing: A=0, B=1, C=1"]
}
