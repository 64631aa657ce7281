// Works out from a generated kit's plan all that its report should say. This shares no logic with
// the checker, so that one slip can't change both.
import ./plain
import ./report_reader { Offer, Said }
import ./rule { Observation, Value }
import ./sketches { Drawn, Sketch, axis_names, choices_text, plan }

// Something that's compared among variants, such as "size of Row > Dot". `owner` is the layer that
// a variant needs to have a say.
pub data Comparison { title: Text, owner: Size, axes: List<Size>, observations: List<Observation> }

fn observe(kit: [Sketch], layer: Size, value_of: fn(Sketch, Drawn) -> Text) -> List<Observation> {
  kit.filter_map(it => {
    Observation { combination: it.combination, value: :json(value_of(it, try it.layers[layer])) }
  })
}

// Steps down from a number, by the margin or less, for as long as there's another to step to.
fn lowest_linked(value: Value, observations: [Observation], margin: Int) -> Value {
  number = text_of(value).to_int() else return value
  lower = observations.first_where(it => {
    text_of(it.value).to_int() is some(other) and number - margin <= other < number
  }) else return value

  lowest_linked(lower.value, observations, margin)
}

fn learned(
  take title: Text,
  owner: Size,
  take observations: List<Observation>,
  margin: Int = 0,
) -> Comparison {
  bunched = observations.map(it => Observation {
    ..it,
    value: lowest_linked(it.value, observations, margin),
  })

  Comparison { title, owner, axes: plain.governing_axes(axis_names.size, bunched), observations }
}

fn path_of(kit: [Sketch], layer: Size) -> Text {
  names = kit.filter_map(it => it.layers[layer]).map(it => it.name).sorted()
  name = names.max_by(name => names.count(it => it == name)) else panic("a variant has the layer")
  parent = plan[layer].parent else panic("the frame has no path")
  number = if plan[layer].kind == "STAR" { " #2" } else { "" }
  if parent == 0 { name } else { "{path_of(kit, parent)} > {name}{number}" }
}

pub fn comparisons_in(kit: [Sketch], margin: Int = 0) -> List<Comparison> {
  var comparisons = List<Comparison>()
  for layer, planned in plan {
    if kit.all(it => it.layers[layer] is none) { continue }

    var suffix = ""
    if planned.parent is some(parent) {
      path = path_of(kit, layer)
      suffix = " of {path}"
      presence = observe(kit, parent, (it, _) => {
        if it.layers[layer] is none { "absent" } else { "present" }
      })

      comparisons.push(learned("layer {path}", parent, presence))
      names = observe(kit, layer, (_, drawn) => "\"{drawn.name}\"")
      comparisons.push(Comparison {
        title: "name of layer {path}",
        owner: layer,
        axes: [],
        observations: names,
      })
    }

    comparisons.push(
      learned("type{suffix}", layer, observe(kit, layer, (_, _) => "\"{planned.kind}\""))
    )
    sizes = observe(kit, layer, (_, drawn) => drawn.size.map(size => "{size}") else "not set")
    if sizes.any(it => it.value != :json("not set")) {
      comparisons.push(learned("size{suffix}", layer, sizes, margin))
    }
  }

  comparisons
}

pub fn text_of(value: Value) -> Text {
  :json(text) = value else panic("the model's values are all texts")
  text
}

fn holders_of(value: Value, group: [Observation]) -> List<Text> {
  group.filter(it => it.value == value).map(it => choices_text([0, 1, 2], it.combination)).sorted()
}

fn comparable_text(comparison: Comparison, group: [Observation]) -> Text {
  variants = "{group.size} comparable variant{if group.size == 1 { "" } else { "s" }}"
  if comparison.axes.is_empty() { return variants }
  "{variants} with {choices_text(comparison.axes, group[0].combination)}"
}

// The sizes are whole numbers, so the margin is one too.
fn are_same(a: Value, b: Value, margin: Int) -> Bool {
  if (text_of(a).to_int(), text_of(b).to_int()) is (some(x), some(y)) {
    (x - y).abs() <= margin
  } else {
    a == b
  }
}

fn all_agree(members: [Observation], margin: Int) -> Bool {
  members.all(a => members.all(b => are_same(a.value, b.value, margin)))
}

pub fn disagreement(comparison: Comparison, group: [Observation], margin: Int = 0) -> Said? {
  majority = plain.majority_of(group)
  var values = Set.of(group.map(it => it.value)).keys()
  if majority is some(expected) {
    values.retain(value => value == expected or not are_same(value, expected, margin))
  }

  if values.size == 1 or all_agree(group, margin) { return none }

  whole = comparable_text(comparison, group)
  var statements = values.map(value => {
    holders = holders_of(value, group)
    if majority != value { return ("found {text_of(value)} in", holders) }
    ("expected {text_of(value)}, as in {holders.size} of {whole}", holders)
  })

  if majority is none {
    statements.push(("no value is expected, since none has a majority of {whole}", []))
  }

  kind = if majority is none { "Split" } else { "Odd" }
  Said { title: "{kind}: {comparison.title}", statements: statements.sorted() }
}

pub fn duplicates_in(kit: [Sketch]) -> List<Said> {
  kit.group_by(it => it.name()).filter_map((name, copies) => {
    if copies.size == 1 { return none }
    statement: (Text, List<Text>) = ("found {copies.size} variants, and expected 1", [])
    Said { title: "Duplicate: {name}", statements: [statement] }
  })
}

// Returns none if the comparison depends on an axis that the gap leaves free.
fn comparable_to(gap: [Size?], comparison: Comparison) -> List<Observation>? {
  if comparison.axes.any(axis => gap[axis] is none) { return none }
  comparison.observations.filter(
    it => comparison.axes.all(axis => gap[axis] == it.combination[axis])
  )
}

fn should_have(kit: [Sketch], comparisons: [Comparison], gap: [Size?], layer: Size) -> Bool {
  parent = plan[layer].parent else return true
  presence = comparisons.first_where(it => it.title == "layer {path_of(kit, layer)}")
    else panic("a layer has a comparison")
  group = comparable_to(gap, presence) else return false
  plain.majority_of(group) == Value.json("present") and should_have(kit, comparisons, gap, parent)
}

pub fn offers_for(kit: [Sketch], comparisons: [Comparison], gap: [Size?]) -> List<Offer> {
  comparisons.filter_map(comparison => {
    if comparison.title.starts_with("name of ") { return none }
    if not should_have(kit, comparisons, gap, comparison.owner) { return none }

    group = try comparable_to(gap, comparison)
    value = try plain.majority_of(group)
    siblings = holders_of(value, group)
    support = "as in {siblings.size} of {comparable_text(comparison, group)}"
    ("{comparison.title}: {text_of(value)}", support, siblings)
  })
}

// An acceptance of `value`, as the report words it, where the choices on `axes` are like these.
pub data Accept { title: Text, axes: List<Size>, like: List<Size>, value: Text }

fn Accept.covers(self, comparison: Comparison, member: Observation) -> Bool {
  @title == comparison.title
    and @value == text_of(member.value)
    and @axes.all(axis => member.combination[axis] == @like[axis])
}

fn hidden_in(
  comparison: Comparison,
  group: [Observation],
  accepts: [Accept],
  margin: Int,
) -> List<Observation> {
  covered = group.filter(member => accepts.any(it => it.covers(comparison, member)))
  if plain.majority_of(group) is some(majority) {
    return covered.filter(it => not are_same(it.value, majority, margin))
  }

  uncovered = group.filter(it => not covered.has(it))
  if all_agree(group, margin) or not all_agree(uncovered, margin) { return [] }

  noise = covered.filter(member => {
    uncovered.all(it => it.value != member.value and are_same(it.value, member.value, margin))
  })

  if all_agree(noise, margin) { covered.filter(it => not noise.has(it)) } else { covered }
}

// Strikes the hidden variants from the finding that there would be without any acceptance.
fn shortened(
  comparison: Comparison,
  group: [Observation],
  hidden: [Observation],
  margin: Int,
) -> Said? {
  var said = try disagreement(comparison, group, margin)
  if said.title.starts_with("Split") {
    return if hidden.is_empty() { said } else { none }
  }

  for member in hidden {
    for edit statement in said.statements {
      if statement.0 != "found {text_of(member.value)} in" { continue }
      statement.1.retain(name => name != choices_text([0, 1, 2], member.combination))
    }
  }

  said.statements.retain(statement => not statement.1.is_empty())
  if said.statements.size > 1 { said } else { none }
}

// The Odd and Split findings that are left, the lines under "Accepted", and the acceptances that
// hid something.
pub data Judged { findings: List<Said> = [], lines: List<Text> = [], used: Set<Accept> = Set() }

pub fn judge(comparisons: [Comparison], accepts: [Accept], margin: Int) -> Judged {
  var judged = Judged {}
  for comparison in comparisons {
    for group in plain.groups_on(comparison.axes, comparison.observations) {
      hidden = hidden_in(comparison, group, accepts, margin)
      if shortened(comparison, group, hidden, margin) is some(said) { judged.findings.push(said) }
      for member in hidden {
        name = choices_text([0, 1, 2], member.combination)
        judged.lines.push("{comparison.title}: {text_of(member.value)} in {name}")
        judged.used.extend(accepts.filter(it => it.covers(comparison, member)))
      }
    }
  }

  judged
}
