// Reads a report's text back, in a form that can be compared with the model's.
import ./report { Report }
import ./sketches { axis_names }

// A finding's title and its statements, each with what it lists. Their order isn't compared.
pub data Said { title: Text, statements: List<(Text, List<Text>)> }

Said is Ordered

pub fn in_standard_order(findings: [Said]) -> List<Said> {
  findings.map(it => Said { ..it, statements: it.statements.sorted() }).sorted()
}

// A value for a missing variant, with the words and the siblings that support it.
pub type Offer = (Text, Text, List<Text>)

// The items of the opening lists whose headings begin so.
pub fn listed_under(report: Report, start: Str) -> List<Text> {
  var items = List<Text>(), is_wanted = false
  for line in report.text.cut_text("\n\n").0.lines() {
    if not line.starts_with("    ") {
      is_wanted = line.starts_with("  {start}")
    } else if is_wanted {
      items.push(line.trim())
    }
  }

  items
}

// Reads the full report's findings back, by their indents.
pub fn reported(report: Report) -> List<Said> {
  var findings = List<Said>()
  for line in report.text.cut_text("\n\n").1.map(rest => rest.lines()) else [] {
    if line.starts_with("      ") {
      edit statements = findings[findings.size - 1].statements
      statements[statements.size - 1].1.push(line.trim())
    } else if line.starts_with("    ") {
      findings[findings.size - 1].statements.push((line.trim(), []))
    } else if line.starts_with("  ") {
      findings.push(Said { title: line.trim(), statements: [] })
    }
  }

  expect report.finding_count == findings.size
  findings
}

// Reads "A=1, C=0, for every B" as a choice for A and for C.
pub fn choices_in(gap: Str) -> List<Size?> {
  axis_names.map(name => {
    rest = try gap.cut_text("{name}=").1
    Size(try rest[..1].to_int())
  })
}

pub fn offers_in(finding: Said) -> List<Offer> {
  if finding.statements == [("no value is expected, since no majority applies", [])] { return [] }

  finding.statements.chunks(2).list().flat_map(pair => {
    expect pair[0].0 == "expected"
    pair[0].1.map(value => (copy value, copy pair[1].0, copy pair[1].1))
  })
}
