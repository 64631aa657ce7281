// The command: reads the files, and prints the report.
import cli
import io
import json
import system
import ./acceptance { Acceptance }
import ./export
import ./impossible { Declaration }
import ./kit { Component }
import ./report { Report }
import ./review { Review }
import ./rulebook { Conflict, Rulebook }
import ./stated { Stated }
import ./tolerance { Tolerance }

// Finds the variants in an interface kit that are missing or break the pattern.
data Options {
  kit: cli.FileOrDash,                       // the kit's JSON export, or - for standard input
  impossible: List<cli.File>,                // a JSON file of the combinations that can't exist
  rules: List<cli.File>,                     // a JSON file of stated rules and accepted exceptions
  tolerance: Tolerance = Tolerance.exact(),  // let numbers differ by up to N
  all: Bool,                                 // show every item of a long list
}

Options is cli.Cli {
  kit as "KIT",
  impossible as "-i --impossible FILE",
  rules as "-r --rules FILE",
  tolerance as "-t --tolerance N",
  all as "-a --all"
}

// A file couldn't be read, or the report couldn't be written.
type Failure { message: Text }

// The error's own text is meant for a log, so it masks the names that would lead the user to it.
fn bad_json(file_name: Str, error: json.Error) -> Failure {
  place: Text = if error.path.is_empty() { "" } else { "{json.quote(error.path)}: " }
  Failure { message: "{file_name}: {place}{error.reason}" }
}

fn read_kit(file: cli.FileOrDash) -> List<Component> {
  source = io.reader_or_stdin(file.path()).read_all() catch e {
    fail Failure { message: "{e.unquoted()}" }
  }

  components = export.read_components(source) catch e { fail bad_json(file.text(), e) }

  // Passing the wrong file mustn't look like a kit with no faults.
  if components.is_empty() {
    fail Failure { message: "{file.text()}: nothing in it has the type COMPONENT_SET" }
  }

  components
}

fn read_impossible(file: cli.File) -> List<Declaration> {
  source = io.read(file.path()) catch e { fail Failure { message: "{e.unquoted()}" } }
  impossible.read_declarations(source) catch e { fail bad_json(file.text(), e) }
}

fn read_rules(files: [cli.File]) -> Rulebook {
  var rules = Rulebook()
  for file in files {
    source = io.read(file.path()) catch e { fail Failure { message: "{e.unquoted()}" } }
    rules.add_file(source) catch e {
      fail match e {
        json.Error(error) => bad_json(file.text(), error)
        Conflict(conflict) => Failure {
          message: "{file.text()}: two different sets of axes are stated for {conflict.topic.text()}",
        }
      }
    }
  }

  rules
}

// What's unused only gets a warning, since the export may hold just a part of the kit.
fn warn(message: Str) {
  Log.line("odd-button-out: warning: {system.unquoted_line(message)}")
}

fn warn_if_unused(declaration: Declaration, reviews: [Review]) {
  if reviews.any(it => declaration.selection_in(it.component, it.axes) is not none) { return }
  warn("no component named {declaration.component} has the choices {declaration.choices.text}")
}

fn warn_of_unused_rules(stated: Stated, reviews: [Review]) {
  applied = Set.of(reviews.flat_map(review => review.stated_topics()))
  for topic, _ in stated {
    if not applied.has(topic) { warn("the rule for {topic.text()} applies nowhere") }
  }
}

fn warn_of_unused_acceptances(acceptances: [Acceptance], report: Report) {
  for it in acceptances {
    if report.used.has(it) { continue }
    warn("accepting {it.found} for {it.topic.text()} with {it.choices.text} hides nothing")
  }
}

fn run(options: Options) -> u8 {
  declarations = options.impossible.flat_map(file => read_impossible(file))
  rules = read_rules(options.rules)
  reviews = read_kit(options.kit).map(component => {
    Review(component, declarations, rules.stated, options.tolerance)
  })

  for declaration in declarations { warn_if_unused(declaration, reviews) }
  warn_of_unused_rules(rules.stated, reviews)

  report = Report(reviews, options.all, rules.acceptances)
  warn_of_unused_acceptances(rules.acceptances, report)
  io.write_stdout(report.text) catch e { fail Failure { message: "the report is incomplete: {e}" } }
  if report.finding_count == 0 { 0 } else { 1 }
}

fn main() -> u8 {
  options = cli.read<Options>("odd-button-out") catch e { return cli.report(e) }
  run(options) catch e {
    io.report(2, "odd-button-out: {system.unquoted_line(e.message)}")
  }
}
