// Compares the whole report on a generated kit with what the model says that it should be.
import random
import ./export
import ./plain
import ./report { Report }
import ./report_model { Comparison, comparisons_in, disagreement, duplicates_in, judge, offers_for }
import ./report_reader { Said, choices_in, in_standard_order, listed_under, offers_in, reported }
import ./review { Review }
import ./rulebook { Rulebook }
import ./rules_files { random_rules }
import ./sketches { Sketch, choices_text, export_of, random_sketches }
import ./tolerance { Tolerance }

fn check_sketches(kit: [Sketch], files: [Text] = [], margin: Int = 0) -> Report {
  var rules = Rulebook()
  for source in files { rules.add_file(source) }
  tolerance = Tolerance.read("{margin}") else panic("the margin is a plain decimal")
  reviews =
    export.read_components(export_of(kit)).map(it => Review(it, [], rules.stated, tolerance))
  Report(reviews, shows_all: true, rules.acceptances)
}

test "every disagreement and duplicate is reported, with just the right variants" (seed: u32) {
  kit = random_sketches(seed)
  disagreements = comparisons_in(kit).flat_map(it => {
    plain.groups_on(it.axes, it.observations).filter_map(group => disagreement(it, group))
  })

  found = reported(check_sketches(kit)).filter(it => not it.title.starts_with("Missing: "))
  expect in_standard_order(found) == (disagreements + duplicates_in(kit)).sorted()
}

fn expect_as_modeled(kit_seed: u32, rules_seed: u32, margin: Int) {
  kit = random_sketches(kit_seed)
  rules = random_rules(kit, rules_seed, margin)
  expected = judge(rules.comparisons, rules.accepts, margin)

  report = check_sketches(kit, rules.files, margin)
  found =
    reported(report).filter(it => it.title.starts_with("Odd") or it.title.starts_with("Split"))
  expect in_standard_order(found) == expected.findings.sorted()
  expect listed_under(report, "Stated").sorted() == rules.stated.sorted()
  expect listed_under(report, "Accepted") == expected.lines.sorted()
  expect Set.of(report.used.map(it => "{it.topic.subject} {it.choices.text}"))
    == Set.of(expected.used.map(it => "{it.title} {choices_text(it.axes, it.like)}"))
}

test "stated rules decide the groups, and acceptances hide just what they cover" (
  kit_seed: u32,
  rules_seed: u32,
) {
  expect_as_modeled(kit_seed, rules_seed, margin: 0)
}

test "a tolerance lets off just the noise, on learned and stated axes" (
  kit_seed: u32,
  rules_seed: u32,
  is_wide: Bool,
) {
  expect_as_modeled(kit_seed, rules_seed, margin: if is_wide { 2 } else { 1 })
}

// The sizes are put ten apart, so each bunch is more than the margin from the next.
test "noise that leaves the numbers in their bunches changes nothing that's learned" (seed: u32) {
  kit = random_sketches(seed)
  var rng = random.new(seed), noisy = copy kit
  margin = 1 + rng.below(4)
  for edit sketch in noisy {
    for edit layer in sketch.layers {
      if edit layer is some(drawn) {
        drawn.size = drawn.size.map(size => 10 * size - 12 + rng.below(margin + 1))
      }
    }
  }

  expect check_sketches(noisy, margin: margin).text.cut_text("\n\n").0
    == check_sketches(kit).text.cut_text("\n\n").0
}

fn expect_offers(findings: [Said], kit: [Sketch], comparisons: [Comparison]) {
  for finding in findings {
    gap = finding.title.strip_prefix("Missing: ") else continue
    expect offers_in(finding).sorted() == offers_for(kit, comparisons, choices_in(gap)).sorted()
  }
}

test "a missing variant is offered each majority's value for the layers it should have" (
  seed: u32,
) {
  kit = random_sketches(seed)
  expect_offers(reported(check_sketches(kit)), kit, comparisons_in(kit))
}

test "a tolerance changes nothing that's missing or duplicated, and offers need exact majorities" (
  seed: u32,
) {
  kit = random_sketches(seed)
  (exact, tolerant) = (reported(check_sketches(kit)), reported(check_sketches(kit, margin: 1)))
  expect tolerant.filter(it => it.title.starts_with("Duplicate: "))
    == exact.filter(it => it.title.starts_with("Duplicate: "))
  expect tolerant.filter_map(it => it.title.strip_prefix("Missing: "))
    == exact.filter_map(it => it.title.strip_prefix("Missing: "))
  expect_offers(tolerant, kit, comparisons_in(kit, margin: 1))
}

fn expect_offers_as_stated(kit: [Sketch], rules_seed: u32) {
  rules = random_rules(kit, rules_seed)
  findings = reported(check_sketches(kit, rules.files))
  expect_offers(findings, kit, rules.comparisons)
  for start in ["Missing: ", "Duplicate: "] {
    expect findings.count(it => it.title.starts_with(start))
      == reported(check_sketches(kit)).count(it => it.title.starts_with(start))
  }
}

test "a missing variant's values follow the stated rules, whatever is accepted" (
  kit_seed: u32,
  rules_seed: u32,
) {
  expect_offers_as_stated(random_sketches(kit_seed), rules_seed)
}

test "a missing variant's values follow the stated rules in a partial export too" (
  kit_seed: u32,
  rules_seed: u32,
) {
  expect_offers_as_stated(random_sketches(kit_seed, fixed_axes: [each(0..3)]), rules_seed)
}
