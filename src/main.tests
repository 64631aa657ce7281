// These tests run the real main on a simulated machine.
import server/scenarios { CommandResult, run_command }

fn with_tool(scene: fn()) { scenarios.run(main, autostart: false, scene) }

fn refusal(message: Str) -> CommandResult {
  CommandResult { exit_code: 2, stderr: "odd-button-out: {message}\n" }
}

test "a kit is read from standard input" with scenarios {
  source = `{"type":"COMPONENT_SET","name":"Tag","children":[{"name":"Size=S"}]}`
  with_tool(() => {
    expect run_command("-", input: source).stdout.starts_with("Tag: 1 variant\n")
  })
}

test "a kit that can't be read exits with 2" with scenarios {
  with_tool(() => {
    expect run_command("x.json") == refusal("x.json: no such file or folder")
    expect run_command("-", input: "[]") == refusal("-: nothing in it has the type COMPONENT_SET")
    expect run_command("-", input: `{"type":"COMPONENT_SET","name":"Tag"}`)
      == refusal(`-: "children": is needed`)
    expect run_command("-", input: "[").exit_code == 2
  })
}
