// Turns a review and its disputes into findings, each with its evidence.
import json
import ./disputes { Dispute }
import ./forecast { Forecast }
import ./grid { Axis }
import ./review { Review }
import ./rule { Group, Observation }
import ./selection { Pick }
import ./wording {
  combination_text, list_text, selection_text, subject_text, value_text, value_text_among,
}

// A missing variant has a value for everything, which would bury the other findings. This is room
// for three sets of values, each with its siblings.
const main_parts = 6

// `details` are for a reader who asks to see everything.
pub data Finding { title: Text, parts: List<Part>, details: List<Part> = [] }

// A statement, and the variants or values that it's about.
pub data Part { heading: Text, items: List<Text> = [] }

// Findings are passed on one at a time, since each may name most of the variants.
pub fn each_finding(review: Review, disputes: [Dispute], found: fn(Finding)) {
  if not review.misnamed.is_empty() { found(misnamed(review)) }
  for duplicate in review.duplicates {
    found(Finding {
      title: "Duplicate: {combination_text(review.axes, duplicate.combination)}",
      parts: [Part { heading: "found {duplicate.copies} variants, and expected 1" }],
    })
  }

  for dispute in disputes {
    if dispute.verdict.is_reported { found(disagreement(review.axes, dispute)) }
  }

  // Without axes there is no combination to name.
  if review.gaps.is_empty() or review.axes.is_empty() { return }
  forecast = Forecast(review.patterns)
  for gap in review.gaps {
    found(missing(review.axes, spelled_out(review.axes, gap), forecast))
  }
}

// Has a line for each variant that was hidden.
pub fn accepted_lines(axes: [Axis], disputes: [Dispute]) -> List<Text> {
  var lines = List<Text>()
  for dispute in disputes {
    if dispute.verdict.hidden.is_empty() { continue }
    (subject, values) = (subject_text(dispute.subject), values_in(dispute.group))
    for value, holders in dispute.verdict.hidden.group_by(it => it.value) {
      text = value_text_among(value, values)
      for name in names(axes, holders) { lines.push("{subject}: {text} in {name}") }
    }
  }

  lines.sorted()
}

fn misnamed(review: Review) -> Finding {
  names = Part {
    heading: "found these names, and didn't check their variants",
    items: review.misnamed.map(name => json.quote(name)),
  }

  expected = if review.axes.is_empty() {
    Part { heading: "no axes are expected, since no list of Axis=Choice pairs has a majority" }
  } else {
    axis_names = review.axes.map(axis => axis.name).join(", ")
    Part {
      heading: "expected a choice for exactly {axis_names}, as in",
      items: review.drawn.map(combination => combination_text(review.axes, combination)),
    }
  }

  Finding { title: "Misnamed: {variant_count(review.misnamed.size)}", parts: [names, expected] }
}

fn disagreement(axes: [Axis], dispute: Dispute) -> Finding {
  group = dispute.group
  subject = subject_text(dispute.subject)
  values = values_in(group)
  whole = comparable(axes, group.members.size, group.scope)
  expected = group.expected else {
    no_majority = Part { heading: "no value is expected, since none has a majority of {whole}" }

    return Finding {
      title: "Split: {subject}",
      parts: found_values(axes, group.members, values) + [no_majority],
    }
  }

  siblings = group.siblings()
  share = "{siblings.size.with_commas()} of {whole}"
  support = Part {
    heading: "expected {value_text_among(expected, values)}, as in {share}",
    items: names(axes, siblings),
  }

  Finding {
    title: "Odd: {subject}",
    parts: found_values(axes, dispute.verdict.blamed, values) + [support],
  }
}

fn values_in(group: Group) -> List<rule.Value> { Set.of(group.members.map(it => it.value)).keys() }

fn found_values(axes: [Axis], members: [Observation], values: [rule.Value]) -> List<Part> {
  members.group_by(it => it.value).map((value, holders) => {
    Part { heading: "found {value_text_among(value, values)} in", items: names(axes, holders) }
  })
}

fn missing(axes: [Axis], gap: [Pick], forecast: Forecast) -> Finding {
  var parts = List<Part>()
  forecast.each_for(gap, (support, expectations) => {
    parts.push(Part {
      heading: "expected",
      items: expectations.map(it => "{subject_text(it.subject)}: {value_text(it.value)}"),
    })

    whole = comparable(axes, support.comparable, support.scope)
    parts.push(Part {
      heading: "as in {support.siblings.size.with_commas()} of {whole}",
      items: support.siblings.map(sibling => combination_text(axes, sibling)),
    })
  })

  if parts.is_empty() {
    parts.push(Part { heading: "no value is expected, since no majority applies" })
  }

  details = parts.split_off(min(parts.size, main_parts))
  Finding { title: "Missing: {gap_text(axes, gap)}", parts, details }
}

// An axis that has only one choice isn't free, so the gap gets that choice's name and its values.
fn spelled_out(axes: [Axis], take gap: List<Pick>) -> List<Pick> {
  for at, axis in axes {
    if axis.choices.size == 1 { gap.push_unique(Pick { axis: at, choice: 0 }) }
  }

  gap
}

fn gap_text(axes: [Axis], gap: [Pick]) -> Text {
  var free = List<Text>()
  for at, axis in axes {
    if gap.all(pick => pick.axis != at) { free.push(axis.name) }
  }

  picks = selection_text(axes, gap)
  if free.is_empty() { picks } else { "{picks}, for every {list_text(free)}" }
}

fn comparable(axes: [Axis], count: Size, scope: [Pick]) -> Text {
  variants = count.with_noun("comparable variant", "comparable variants")
  if scope.is_empty() { variants } else { "{variants} with {selection_text(axes, scope)}" }
}

fn names(axes: [Axis], members: [Observation]) -> List<Text> {
  members.map(it => combination_text(axes, it.combination))
}

pub fn variant_count(count: Int) -> Text { count.with_noun("variant", "variants") }
