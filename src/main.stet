// The command: reads the files, and prints the report.
import cli
import io
import system
import ./export
import ./kit { Component }
import ./report { Report }
import ./review { Review }

// Finds the variants in an interface kit that are missing or break the pattern.
data Options {
  kit: cli.FileOrDash,  // the kit's JSON export, or - for standard input
  all: Bool,            // show every item of a long list
}

Options is cli.Cli { kit as "KIT", all as "-a --all" }

// The kit couldn't be checked.
type BadInput { message: Text }

fn read_kit(file: cli.FileOrDash) -> List<Component> {
  source = io.reader_or_stdin(file.path()).read_all() catch e {
    fail BadInput { message: "{e.unquoted()}" }
  }

  components = export.read_components(source) catch e {
    fail BadInput { message: "{file.text()}: {e}" }
  }

  // Passing the wrong file mustn't look like a kit with no faults.
  if components.is_empty() {
    fail BadInput { message: "{file.text()}: nothing in it has the type COMPONENT_SET" }
  }

  components
}

fn run(options: Options) -> u8 {
  reviews = read_kit(options.kit).map(component => Review(component))
  report = Report(reviews, options.all)
  Console.print(report.text.trim_end())
  if report.finding_count == 0 { 0 } else { 1 }
}

fn main() -> u8 {
  options = cli.read<Options>("odd-button-out") catch e { return cli.report(e) }
  run(options) catch e {
    io.report(2, "odd-button-out: {system.unquoted_line(e.message)}")
  }
}
