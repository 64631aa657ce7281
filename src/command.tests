// Runs the real main on a simulated machine.
import server/scenarios { CommandResult, run_command, write_file }
import ./main as tool

pub fn with_tool(scene: fn()) { scenarios.run(tool.main, autostart: false, scene) }

// Checks the kit. Each of the rules is a file of its own, which follows the `flag`.
pub fn run_with(kit: Str, rules: [Str], options: Str = "", flag: Str = "--rules") -> CommandResult {
  var arguments: Text = if options.is_empty() { "-" } else { "- {options}" }
  for at, source in rules {
    write_file("{at}.json", source)
    arguments.add(" {flag} {at}.json")
  }

  run_command(arguments, input: kit)
}

pub fn refusal(message: Str) -> CommandResult {
  CommandResult { exit_code: 2, stderr: "odd-button-out: {message}\n" }
}
