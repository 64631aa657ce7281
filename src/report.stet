// Lays out what was learned and found, for a terminal.
import printf
import ./acceptance { Acceptance }
import ./disputes { find_disputes }
import ./findings { Part, accepted_lines, each_finding, variant_count }
import ./review { Review }
import ./wording { list_text, subject_text }

// How many items of a list are shown, unless the reader asks for them all.
const brief_items = 3

pub type Report {
  shows_all: Bool,
  pub readonly text: Text = "",
  pub readonly finding_count: Int = 0,
  pub readonly used: Set<Acceptance> = Set(),  // the acceptances that hid something
}

pub fn Report.new(reviews: [Review], shows_all: Bool, acceptances: [Acceptance] = []) -> Report {
  var report = Report { shows_all }
  for review in reviews { report.add_review(review, acceptances) }
  count = report.finding_count.with_noun("finding", "findings")
  report.add_line("{count} in {reviews.size.with_noun("component", "components")}")
  report
}

fn Report.add_review(edit self, review: Review, acceptances: [Acceptance]) {
  disputes = find_disputes(review, acceptances)
  for dispute in disputes { @used.extend(dispute.used) }

  @add_line("{review.component}: {variant_count(review.drawn.size + review.misnamed.size)}")
  for part in rule_parts(review) { @add_part("  ", part) }
  accepted = accepted_lines(review.axes, disputes)
  if not accepted.is_empty() {
    @add_part("  ", Part { heading: "Accepted", items: accepted })
  }

  @add_line("")

  each_finding(review, disputes, finding => {
    @finding_count += 1
    @add_line("  {finding.title}")
    for part in finding.parts { @add_part("    ", part) }
    if @shows_all {
      for part in finding.details { @add_part("    ", part) }
    } else if not finding.details.is_empty() {
      @add_line("    and more, which --all shows")
    }

    @add_line("")
  })
}

// Lists what each set of axes governs. A name is left out unless it's stated, since it isn't
// learned.
fn rule_parts(review: Review) -> List<Part> {
  var subjects = Map<(Bool, List<Size>), List<Text>>()
  for pattern in review.patterns {
    if pattern.subject.aspect is :name and not pattern.is_stated { continue }
    key = (pattern.is_stated, copy pattern.rule.axes)
    subjects.get_or_insert(key, []).push(subject_text(pattern.subject))
  }

  subjects.keys()
    .sorted_by(((is_stated, axes)) => (not is_stated, axes.is_empty(), axes.size, axes[..]))
    .map(key => {
      (is_stated, axes) = key
      heading = rule_heading(is_stated, axes.map(axis => review.axes[axis].name))
      Part { heading, items: subjects[key] }
    })
}

fn rule_heading(is_stated: Bool, axis_names: [Text]) -> Text {
  if axis_names.is_empty() {
    return if is_stated { "Stated to be the same throughout" } else { "The same throughout" }
  }

  names = list_text(axis_names)
  if is_stated { "Stated to depend on {names}" } else { "Depends on {names}" }
}

fn Report.add_part(edit self, indent: Str, part: Part) {
  @add_line("{indent}{part.heading}")

  // One more item takes no more room than saying that there's one more.
  is_cut = not @shows_all and part.items.size > brief_items + 1
  shown = if is_cut { brief_items } else { part.items.size }
  for item in part.items[..shown] { @add_line("{indent}  {item}") }
  if is_cut { @add_line("{indent}  and {part.items.size - shown} more") }
}

// Names come from the kit, so they mustn't be able to control the terminal or start a line.
fn Report.add_line(edit self, line: Str) { @text.add("{printf.replace_control_chars(line)}\n") }
