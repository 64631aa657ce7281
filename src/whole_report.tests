// Works out from a generated kit's plan all that its report should say, and compares the two.
import json
import random
import ./export
import ./plain
import ./report { Report }
import ./review { Review }
import ./rule { Observation, Value }
import ./rulebook { Rulebook }
import ./sketches { Drawn, Sketch, axis_names, choices_text, export_of, plan, random_sketches }
import ./tolerance { Tolerance }

// Something that's compared among variants, such as "size of Row > Dot". `owner` is the layer that
// a variant needs to have a say.
data Topic { title: Text, owner: Size, axes: List<Size>, observations: List<Observation> }

fn observe(kit: [Sketch], layer: Size, value_of: fn(Sketch, Drawn) -> Text) -> List<Observation> {
  kit.filter_map(it => {
    Observation { combination: it.combination, value: :json(value_of(it, try it.layers[layer])) }
  })
}

// Steps down from a number, by the margin or less, for as long as there's another to step to.
fn lowest_linked(value: Value, observations: [Observation], margin: Int) -> Value {
  number = text_of(value).to_int() else return value
  lower = observations.first_where(it => {
    text_of(it.value).to_int() is some(other) and number - margin <= other < number
  }) else return value

  lowest_linked(lower.value, observations, margin)
}

fn learned(
  take title: Text,
  owner: Size,
  take observations: List<Observation>,
  margin: Int = 0,
) -> Topic {
  bunched = observations.map(it => Observation {
    ..it,
    value: lowest_linked(it.value, observations, margin),
  })

  Topic { title, owner, axes: plain.governing_axes(axis_names.size, bunched), observations }
}

fn path_of(kit: [Sketch], layer: Size) -> Text {
  names = kit.filter_map(it => it.layers[layer]).map(it => it.name).sorted()
  name = names.max_by(name => names.count(it => it == name)) else panic("a variant has the layer")
  parent = plan[layer].parent else panic("the frame has no path")
  number = if plan[layer].kind == "STAR" { " #2" } else { "" }
  if parent == 0 { name } else { "{path_of(kit, parent)} > {name}{number}" }
}

fn topics_of(kit: [Sketch], margin: Int = 0) -> List<Topic> {
  var topics = List<Topic>()
  for layer, planned in plan {
    if kit.all(it => it.layers[layer] is none) { continue }

    var suffix = ""
    if planned.parent is some(parent) {
      path = path_of(kit, layer)
      suffix = " of {path}"
      presence = observe(kit, parent, (it, _) => {
        if it.layers[layer] is none { "absent" } else { "present" }
      })

      topics.push(learned("layer {path}", parent, presence))
      names = observe(kit, layer, (_, drawn) => "\"{drawn.name}\"")
      topics.push(Topic {
        title: "name of layer {path}",
        owner: layer,
        axes: [],
        observations: names,
      })
    }

    topics.push(learned("type{suffix}", layer, observe(kit, layer, (_, _) => "\"{planned.kind}\"")))
    sizes = observe(kit, layer, (_, drawn) => drawn.size.map(size => "{size}") else "not set")
    if sizes.any(it => it.value != :json("not set")) {
      topics.push(learned("size{suffix}", layer, sizes, margin))
    }
  }

  topics
}

fn text_of(value: Value) -> Text {
  :json(text) = value else panic("the model's values are all texts")
  text
}

fn holders_of(value: Value, group: [Observation]) -> List<Text> {
  group.filter(it => it.value == value).map(it => choices_text([0, 1, 2], it.combination)).sorted()
}

fn comparable_text(topic: Topic, group: [Observation]) -> Text {
  variants = "{group.size} comparable variant{if group.size == 1 { "" } else { "s" }}"
  if topic.axes.is_empty() { return variants }
  "{variants} with {choices_text(topic.axes, group[0].combination)}"
}

// A finding's title and its statements, each with what it lists. Their order isn't compared.
data Said { title: Text, statements: List<(Text, List<Text>)> }

Said is Ordered

// The sizes are whole numbers, so the margin is one too.
fn are_same(a: Value, b: Value, margin: Int) -> Bool {
  if (text_of(a).to_int(), text_of(b).to_int()) is (some(x), some(y)) {
    (x - y).abs() <= margin
  } else {
    a == b
  }
}

fn all_agree(members: [Observation], margin: Int) -> Bool {
  members.all(a => members.all(b => are_same(a.value, b.value, margin)))
}

fn disagreement(topic: Topic, group: [Observation], margin: Int = 0) -> Said? {
  majority = plain.majority_of(group)
  var values = Set.of(group.map(it => it.value)).keys()
  if majority is some(expected) {
    values.retain(value => value == expected or not are_same(value, expected, margin))
  }

  if values.size == 1 or all_agree(group, margin) { return none }

  whole = comparable_text(topic, group)
  var statements = values.map(value => {
    holders = holders_of(value, group)
    if majority != value { return ("found {text_of(value)} in", holders) }
    ("expected {text_of(value)}, as in {holders.size} of {whole}", holders)
  })

  if majority is none {
    statements.push(("no value is expected, since none has a majority of {whole}", []))
  }

  kind = if majority is none { "Split" } else { "Odd" }
  Said { title: "{kind}: {topic.title}", statements: statements.sorted() }
}

fn check_sketches(kit: [Sketch], files: [Text] = [], margin: Int = 0) -> Report {
  var rules = Rulebook()
  for source in files { rules.add_file(source) }
  tolerance = Tolerance.read("{margin}") else panic("the margin is a plain decimal")
  reviews =
    export.read_components(export_of(kit)).map(it => Review(it, [], rules.stated, tolerance))
  Report(reviews, shows_all: true, rules.acceptances)
}

// Reads the full report's findings back, by their indents.
fn reported(report: Report) -> List<Said> {
  var findings = List<Said>()
  for line in report.text.cut_text("\n\n").1.map(rest => rest.lines()) else [] {
    if line.starts_with("      ") {
      edit statements = findings[findings.size - 1].statements
      statements[statements.size - 1].1.push(line.trim())
    } else if line.starts_with("    ") {
      findings[findings.size - 1].statements.push((line.trim(), []))
    } else if line.starts_with("  ") {
      findings.push(Said { title: line.trim(), statements: [] })
    }
  }

  expect report.finding_count == findings.size
  findings
}

test "every disagreement and duplicate is reported, with just the right variants" (seed: u32) {
  kit = random_sketches(seed)
  var expected = topics_of(kit).flat_map(topic => {
    plain.groups_on(topic.axes, topic.observations).filter_map(group => disagreement(topic, group))
  })

  for name, copies in kit.group_by(it => it.name()) {
    statement: (Text, List<Text>) = ("found {copies.size} variants, and expected 1", [])
    if copies.size > 1 {
      expected.push(Said { title: "Duplicate: {name}", statements: [statement] })
    }
  }

  found = reported(check_sketches(kit)).filter(it => not it.title.starts_with("Missing: "))
  expect found.map(it => Said { ..it, statements: it.statements.sorted() }).sorted()
    == expected.sorted()
}

// Reads "A=1, C=0, for every B" as a choice for A and for C.
fn choices_in(gap: Str) -> List<Size?> {
  axis_names.map(name => {
    rest = try gap.cut_text("{name}=").1
    Size(try rest[..1].to_int())
  })
}

// Returns none if the topic depends on an axis that the gap leaves free.
fn comparable_to(gap: [Size?], topic: Topic) -> List<Observation>? {
  if topic.axes.any(axis => gap[axis] is none) { return none }
  topic.observations.filter(it => topic.axes.all(axis => gap[axis] == it.combination[axis]))
}

fn should_have(kit: [Sketch], topics: [Topic], gap: [Size?], layer: Size) -> Bool {
  parent = plan[layer].parent else return true
  presence = topics.first_where(it => it.title == "layer {path_of(kit, layer)}")
    else panic("a layer has a topic")
  group = comparable_to(gap, presence) else return false
  plain.majority_of(group) == Value.json("present") and should_have(kit, topics, gap, parent)
}

// Each offer is a value, with the words and the siblings that support it.
fn offers_for(kit: [Sketch], topics: [Topic], gap: [Size?]) -> List<(Text, Text, List<Text>)> {
  topics.filter_map(topic => {
    if topic.title.starts_with("name of ") { return none }
    if not should_have(kit, topics, gap, topic.owner) { return none }

    group = try comparable_to(gap, topic)
    value = try plain.majority_of(group)
    siblings = holders_of(value, group)
    support = "as in {siblings.size} of {comparable_text(topic, group)}"
    ("{topic.title}: {text_of(value)}", support, siblings)
  })
}

fn offers_in(finding: Said) -> List<(Text, Text, List<Text>)> {
  if finding.statements == [("no value is expected, since no majority applies", [])] { return [] }

  finding.statements.chunks(2).list().flat_map(pair => {
    expect pair[0].0 == "expected"
    pair[0].1.map(value => (copy value, copy pair[1].0, copy pair[1].1))
  })
}

test "a missing variant is offered each majority's value for the layers it should have" (
  seed: u32,
) {
  kit = random_sketches(seed)
  topics = topics_of(kit)
  for finding in reported(check_sketches(kit)) {
    gap = finding.title.strip_prefix("Missing: ") else continue
    expect offers_in(finding).sorted() == offers_for(kit, topics, choices_in(gap)).sorted()
  }
}

// An acceptance of `value`, as the report words it, where the choices on `axes` are like these.
data Accept { title: Text, axes: List<Size>, like: List<Size>, value: Text }

fn Accept.covers(self, topic: Topic, member: Observation) -> Bool {
  @title == topic.title
    and @value == text_of(member.value)
    and @axes.all(axis => member.combination[axis] == @like[axis])
}

fn Accept.file(self) -> Text {
  found: Text = match @value {
    "not set" => "null"
    "present" => "true"
    "absent" => "false"
    else => @value
  }

  entry = json.object().put("what", @title).put("in", choices_text(@axes, @like)).finish()
  `{"Tag":{"accept":[{"found":` + found + "," + entry[1..] + "]}}"
}

fn random_axes(edit rng: random.Rng) -> List<Size> {
  var axes: List<Size> = [0, 1, 2]
  rng.shuffle(edit axes)
  axes.truncate(rng.below(4))
  axes
}

// `topics` have the stated axes in place of the learned ones, and `files` say all this in JSON.
data Rules { topics: List<Topic>, stated: List<Text>, accepts: List<Accept>, files: List<Text> }

fn random_rules(kit: [Sketch], seed: u32, margin: Int = 0) -> Rules {
  var rng = random.new(seed)
  var rules = Rules { topics: topics_of(kit, margin), stated: [], accepts: [], files: [] }
  for edit topic in rules.topics {
    if rng.chance(0.3) {
      axes = random_axes(edit rng)
      names = json.encode(axes.map(axis => axis_names[axis]))
      rules.files.push(`{"Tag":{"depends":{` + "{json.quote(topic.title)}:{names}" + "}}}")
      rules.stated.push(topic.title)
      topic.axes = axes.sorted()
    }

    for member in topic.observations {
      axes = random_axes(edit rng)
      if axes.is_empty() or rng.chance(0.8) { continue }
      value = text_of(member.value)
      rules.accepts.push(Accept { title: topic.title, axes, like: member.combination, value })
    }
  }

  rules.files.append(rules.accepts.map(it => it.file()))
  rules
}

fn hidden_in(
  topic: Topic,
  group: [Observation],
  accepts: [Accept],
  margin: Int,
) -> List<Observation> {
  covered = group.filter(member => accepts.any(it => it.covers(topic, member)))
  if plain.majority_of(group) is some(majority) {
    return covered.filter(it => not are_same(it.value, majority, margin))
  }

  uncovered = group.filter(it => not covered.has(it))
  if all_agree(group, margin) or not all_agree(uncovered, margin) { return [] }

  noise = covered.filter(member => {
    uncovered.all(it => it.value != member.value and are_same(it.value, member.value, margin))
  })

  if all_agree(noise, margin) { covered.filter(it => not noise.has(it)) } else { covered }
}

// Strikes the hidden variants from the finding that there would be without any acceptance.
fn shortened(topic: Topic, group: [Observation], hidden: [Observation], margin: Int) -> Said? {
  var said = try disagreement(topic, group, margin)
  if said.title.starts_with("Split") {
    return if hidden.is_empty() { said } else { none }
  }

  for member in hidden {
    for edit statement in said.statements {
      if statement.0 != "found {text_of(member.value)} in" { continue }
      statement.1.retain(name => name != choices_text([0, 1, 2], member.combination))
    }
  }

  said.statements.retain(statement => not statement.1.is_empty())
  if said.statements.size > 1 { said } else { none }
}

// The items of the opening lists whose headings begin so.
fn listed_under(report: Report, start: Str) -> List<Text> {
  var items = List<Text>(), is_wanted = false
  for line in report.text.cut_text("\n\n").0.lines() {
    if not line.starts_with("    ") {
      is_wanted = line.starts_with("  {start}")
    } else if is_wanted {
      items.push(line.trim())
    }
  }

  items
}

fn expect_as_modeled(kit_seed: u32, rules_seed: u32, margin: Int) {
  kit = random_sketches(kit_seed)
  rules = random_rules(kit, rules_seed, margin)
  var expected = List<Said>(), lines = List<Text>(), used = Set<Accept>()
  for topic in rules.topics {
    for group in plain.groups_on(topic.axes, topic.observations) {
      hidden = hidden_in(topic, group, rules.accepts, margin)
      if shortened(topic, group, hidden, margin) is some(said) { expected.push(said) }
      for member in hidden {
        name = choices_text([0, 1, 2], member.combination)
        lines.push("{topic.title}: {text_of(member.value)} in {name}")
        used.extend(rules.accepts.filter(it => it.covers(topic, member)))
      }
    }
  }

  report = check_sketches(kit, rules.files, margin)
  found =
    reported(report).filter(it => it.title.starts_with("Odd") or it.title.starts_with("Split"))
  expect found.map(it => Said { ..it, statements: it.statements.sorted() }).sorted()
    == expected.sorted()
  expect listed_under(report, "Stated").sorted() == rules.stated.sorted()
  expect listed_under(report, "Accepted") == lines.sorted()
  expect Set.of(report.used.map(it => "{it.subject} {it.variants.text}"))
    == Set.of(used.map(it => "{it.title} {choices_text(it.axes, it.like)}"))
}

test "stated rules decide the groups, and acceptances hide just what they cover" (
  kit_seed: u32,
  rules_seed: u32,
) {
  expect_as_modeled(kit_seed, rules_seed, margin: 0)
}

test "a tolerance lets off just the noise, on learned and stated axes" (
  kit_seed: u32,
  rules_seed: u32,
  is_wide: Bool,
) {
  expect_as_modeled(kit_seed, rules_seed, margin: if is_wide { 2 } else { 1 })
}

// The sizes are put ten apart, so each bunch is more than the margin from the next.
test "noise that leaves the numbers in their bunches changes nothing that's learned" (seed: u32) {
  kit = random_sketches(seed)
  var rng = random.new(seed), noisy = copy kit
  margin = 1 + rng.below(4)
  for edit sketch in noisy {
    for edit layer in sketch.layers {
      if edit layer is some(drawn) {
        drawn.size = drawn.size.map(size => 10 * size - 12 + rng.below(margin + 1))
      }
    }
  }

  expect check_sketches(noisy, margin: margin).text.cut_text("\n\n").0
    == check_sketches(kit).text.cut_text("\n\n").0
}

test "a tolerance changes nothing that's missing or duplicated, and offers need exact majorities" (
  seed: u32,
) {
  kit = random_sketches(seed)
  topics = topics_of(kit, margin: 1)
  (exact, tolerant) = (reported(check_sketches(kit)), reported(check_sketches(kit, margin: 1)))
  expect tolerant.filter(it => it.title.starts_with("Duplicate: "))
    == exact.filter(it => it.title.starts_with("Duplicate: "))
  expect tolerant.filter_map(it => it.title.strip_prefix("Missing: "))
    == exact.filter_map(it => it.title.strip_prefix("Missing: "))
  for finding in tolerant {
    gap = finding.title.strip_prefix("Missing: ") else continue
    expect offers_in(finding).sorted() == offers_for(kit, topics, choices_in(gap)).sorted()
  }
}

fn expect_offers_as_stated(kit: [Sketch], rules_seed: u32) {
  rules = random_rules(kit, rules_seed)
  findings = reported(check_sketches(kit, rules.files))
  for finding in findings {
    gap = finding.title.strip_prefix("Missing: ") else continue
    expect offers_in(finding).sorted() == offers_for(kit, rules.topics, choices_in(gap)).sorted()
  }

  for start in ["Missing: ", "Duplicate: "] {
    expect findings.count(it => it.title.starts_with(start))
      == reported(check_sketches(kit)).count(it => it.title.starts_with(start))
  }
}

test "a missing variant's values follow the stated rules, whatever is accepted" (
  kit_seed: u32,
  rules_seed: u32,
) {
  expect_offers_as_stated(random_sketches(kit_seed), rules_seed)
}

test "a missing variant's values follow the stated rules in a partial export too" (
  kit_seed: u32,
  rules_seed: u32,
) {
  expect_offers_as_stated(random_sketches(kit_seed, fixed_axes: [each(0..3)]), rules_seed)
}
