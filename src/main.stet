// The command: reads the files, and prints the report.
import cli
import io
import json
import system
import ./export
import ./impossible { Declaration }
import ./kit { Component }
import ./report { Report }
import ./review { Review }

// Finds the variants in an interface kit that are missing or break the pattern.
data Options {
  kit: cli.FileOrDash,         // the kit's JSON export, or - for standard input
  impossible: List<cli.File>,  // a JSON file of the combinations that can't exist
  all: Bool,                   // show every item of a long list
}

Options is cli.Cli {
  kit as "KIT", impossible as "-i --impossible FILE", all as "-a --all"
}

// A file couldn't be read, or the report couldn't be written.
type Failure { message: Text }

// The error's own text is meant for a log, so it masks the names that would lead the user to it.
fn bad_json(file_name: Str, error: json.Error) -> Failure {
  place: Text = if error.path.is_empty() { "" } else { "{json.quote(error.path)}: " }
  Failure { message: "{file_name}: {place}{error.reason}" }
}

fn read_kit(file: cli.FileOrDash) -> List<Component> {
  source = io.reader_or_stdin(file.path()).read_all() catch e {
    fail Failure { message: "{e.unquoted()}" }
  }

  components = export.read_components(source) catch e { fail bad_json(file.text(), e) }

  // Passing the wrong file mustn't look like a kit with no faults.
  if components.is_empty() {
    fail Failure { message: "{file.text()}: nothing in it has the type COMPONENT_SET" }
  }

  components
}

fn read_impossible(file: cli.File) -> List<Declaration> {
  source = io.read(file.path()) catch e { fail Failure { message: "{e.unquoted()}" } }
  impossible.read_declarations(source) catch e { fail bad_json(file.text(), e) }
}

// It's only a warning, since the export may hold just a part of the kit.
fn warn_if_unused(declaration: Declaration, reviews: [Review]) {
  if reviews.any(it => declaration.selection_in(it.component, it.axes) is not none) { return }
  message = "no component named {declaration.component} has the choices {declaration.text}"
  Log.line("odd-button-out: warning: {system.unquoted_line(message)}")
}

fn run(options: Options) -> u8 {
  declarations = options.impossible.flat_map(file => read_impossible(file))
  reviews = read_kit(options.kit).map(component => Review(component, declarations))
  for declaration in declarations { warn_if_unused(declaration, reviews) }

  report = Report(reviews, options.all)
  io.write_stdout(report.text) catch e { fail Failure { message: "the report is incomplete: {e}" } }
  if report.finding_count == 0 { 0 } else { 1 }
}

fn main() -> u8 {
  options = cli.read<Options>("odd-button-out") catch e { return cli.report(e) }
  run(options) catch e {
    io.report(2, "odd-button-out: {system.unquoted_line(e.message)}")
  }
}
