// These tests run the real main with --tolerance, on a simulated machine.
import server/scenarios { CommandResult, run_command }
import ./command { run_with, with_tool }
import ./kit_json { component_json, grid_json, layer_json }

// These two take each variant's members, in alphabetical order.
fn two_sizes(members: [Text]) -> Text {
  grid_json("Large Small", "Hover Pressed Rest", (size, state) => members[3 * size + state])
}

fn three_sizes(states: Str, members: [Text]) -> Text {
  grid_json("Large Medium Small", states, (size, state) => members[members.size / 3 * size + state])
}

fn paddings(values: Str) -> List<Text> { values.words().map(it => "\"padding\":{it}") }

fn noisy_button() -> Text { two_sizes(paddings("12 11.999999 12 8.000001 8 8")) }

const opening = "Button: 6 variants\n  Depends on Size\n    padding\n"

test "a kit with nothing but noise passes" with scenarios {
  with_tool(() => {
    expect run_command("- --tolerance 0.01", input: noisy_button())
      == CommandResult { stdout: "{opening}\n0 findings in 1 component\n" }
  })
}

test "noise is reported without the option, or with 0" with scenarios {
  options = each("", " -t 0", " -t 0.00")
  with_tool(() => {
    outcome = run_command("-{options}", input: noisy_button())
    expect outcome.exit_code == 1 and outcome.stderr == ""
    expect outcome.stdout == opening + """

        Odd: padding
          found 11.999999 in
            Size=Large, State=Pressed
          expected 12, as in 2 of 3 comparable variants with Size=Large
            Size=Large, State=Hover
            Size=Large, State=Rest

        Odd: padding
          found 8.000001 in
            Size=Small, State=Hover
          expected 8, as in 2 of 3 comparable variants with Size=Small
            Size=Small, State=Pressed
            Size=Small, State=Rest

      2 findings in 1 component

      """
  })
}

test "a number that's off by just the tolerance passes, and a further one doesn't" with scenarios {
  with_tool(() => {
    outcome = run_command("- -t 0.3", input: two_sizes(paddings("12.3 12 12 8 8 7.699")))
    expect outcome.exit_code == 1 and outcome.stderr == ""
    expect outcome.stdout == opening + """

        Odd: padding
          found 7.699 in
            Size=Small, State=Rest
          expected 8, as in 2 of 3 comparable variants with Size=Small
            Size=Small, State=Hover
            Size=Small, State=Pressed

      1 finding in 1 component

      """
  })
}

test "a Split is reported only if its numbers are too far apart" with scenarios {
  kit = component_json("Button", [
    layer_json("State=Hover", `"gap":4,"width":96.004`),
    layer_json("State=Rest", `"gap":4.02,"width":95.997`),
  ])

  with_tool(() => {
    outcome = run_with(kit, [`{"Button": {"depends": {"gap": [], "width": []}}}`], "-t 0.01")
    expect outcome.exit_code == 1 and outcome.stderr == ""
    expect outcome.stdout == """
      Button: 2 variants
        Stated to be the same throughout
          gap
          width

        Split: gap
          found 4 in
            State=Hover
          found 4.02 in
            State=Rest
          no value is expected, since none has a majority of 2 comparable variants

      1 finding in 1 component

      """
  })
}

test "colors, lists, strings and what's not set are still compared exactly" with scenarios {
  kit = two_sizes([
    `"color":{"r":0,"g":0.4,"b":1},"dashes":[4,4],"padding":12`,
    `"color":{"r":0,"g":0.4,"b":1},"dashes":[4,4],"padding":"12"`,
    `"color":{"r":0,"g":0.6,"b":1},"dashes":[4,4],"padding":12`,
    `"color":{"r":0,"g":0,"b":1},"dashes":[2,2.5],"padding":0`,
    `"color":{"r":0,"g":0,"b":1},"dashes":[2,2],"padding":0`,
    `"color":{"r":0,"g":0,"b":1},"dashes":[2,2]`,
  ])

  with_tool(() => {
    outcome = run_command("- -t 1", input: kit)
    expect outcome == run_command("-", input: kit) and outcome.exit_code == 1
    expect outcome.stdout.lines().filter_map(it => it.strip_prefix("    found ")).join("; ")
      == `#0099FF in; [2,2.5] in; "12" in; not set in`
  })
}

test "noise gets no line beside an accepted exception" with scenarios {
  kit = two_sizes(paddings("12 20 12 8 8 7.999"))
  rules = `{"Button": {"accept": [`
    + `{"what": "padding", "in": "Size=Large, State=Pressed", "found": 20}]}}`
  accepted = "  Accepted\n    padding: 20 in Size=Large, State=Pressed\n"
  with_tool(() => {
    expect run_with(kit, [rules], "-t 0.01")
      == CommandResult { stdout: "{opening}{accepted}\n0 findings in 1 component\n" }
  })
}

test "a tolerance that's negative or isn't a plain decimal is refused" with scenarios {
  options = each("--tolerance 1px", "--tolerance=-0.5", "-t -0.5", "-t 1e-3", "--tolerance=")
  with_tool(() => {
    outcome = run_command("- {options}", input: noisy_button())
    expect outcome.exit_code == 2 and outcome.stdout == ""
    expect outcome.stderr.lines()[0].contains("tolerance")
  })
}

const five_states: List<Text> = ["State=A", "State=B", "State=C", "State=D", "State=E"]

// Compares the paddings all together at 0.01, and accepts some. Returns what's below the rule.
fn compare_all(values: Str, accepted: Str = "") -> CommandResult {
  acceptances = accepted.words().list().flat_map(found => {
    five_states.map(state => "\{\"what\":\"padding\",\"in\":\"{state}\",\"found\":{found}}")
  })

  rules = `{"Button": {"depends": {"padding": []}, "accept": [` + acceptances.join(",") + "]}}"
  members = paddings(values)
  variants = List.filled_by(members.size, at => layer_json(five_states[at], members[at]))
  outcome = run_with(component_json("Button", variants), [rules], "-t 0.01")
  CommandResult { ..outcome, stdout: outcome.stdout.cut_text("\n    padding\n").1 else "" }
}

test "a noisy variant is neither blamed nor cited as a sibling" with scenarios {
  with_tool(() => {
    expect compare_all("12 12 12 11.99 12.01").exit_code == 0
    expect compare_all("12 12 12 11.999 12.0100001").stdout == """

        Odd: padding
          found 12.0100001 in
            State=E
          expected 12, as in 3 of 5 comparable variants
            State=A
            State=B
            State=C

      1 finding in 1 component

      """
  })
}

test "a slip among noisy siblings is reported, but no value is expected" with scenarios {
  with_tool(() => {
    expect compare_all("12 11.999 12 20").stdout == """

        Split: padding
          found 12 in
            State=A
            State=C
          found 11.999 in
            State=B
          found 20 in
            State=D
          no value is expected, since none has a majority of 4 comparable variants

      1 finding in 1 component

      """
  })
}

test "an acceptance covers no number but its own" with scenarios {
  with_tool(() => {
    expect compare_all("12 12 20.001", accepted: "20").stdout.contains("found 20.001 in")
  })
}

test "an acceptance of noise hides nothing" with scenarios {
  values = each("12 11.999 12", "12 11.999 12.001")
  with_tool(() => {
    outcome = compare_all(values, accepted: "11.999")
    expect outcome.exit_code == 0 and outcome.stdout == "\n0 findings in 1 component\n"
    expect outcome.stderr.contains("11.999 for padding in Button with State=B hides nothing")
  })
}

test "a Split goes if its uncovered variants differ only by noise" with scenarios {
  with_tool(() => {
    expect compare_all("12 11.999 20", accepted: "20").stdout
      == "  Accepted\n    padding: 20 in State=C\n\n0 findings in 1 component\n"
  })
}

test "noise gets no line when a Split goes, even if it's covered" with scenarios {
  with_tool(() => {
    outcome = compare_all("12 11.999 12.001 20", accepted: "11.999 20")
    expect outcome.stdout == "  Accepted\n    padding: 20 in State=D\n\n0 findings in 1 component\n"
    expect outcome.stderr.contains("11.999 for padding in Button with State=B hides nothing")
  })
}

test "covered numbers that would be a Split by themselves aren't noise" with scenarios {
  with_tool(() => {
    expect compare_all("12 11.992 12.008", accepted: "11.992 12.008").stdout == """
        Accepted
          padding: 11.992 in State=B
          padding: 12.008 in State=C

      0 findings in 1 component

      """
  })
}

test "one noisy sibling doesn't hide a slip" with scenarios {
  kit = two_sizes(paddings("11.999999 20 12 8 8 8"))
  with_tool(() => {
    outcome = run_command("- -t 0.01", input: kit)
    expect outcome.exit_code == 1 and outcome.stderr == ""
    expect outcome.stdout == opening + """

        Split: padding
          found 11.999999 in
            Size=Large, State=Hover
          found 20 in
            Size=Large, State=Pressed
          found 12 in
            Size=Large, State=Rest
          no value is expected, since none has a majority of 3 comparable variants with Size=Large

      1 finding in 1 component

      """
  })
}

test "noise doesn't get good variants blamed" with scenarios {
  radii = "7.999999 8 4 4 4 4".words().map(it => "\"radius\":{it}")
  with_tool(() => {
    expect run_command("- -t 0.01", input: three_sizes("Hover Rest", radii)) == CommandResult {
      stdout: "Button: 6 variants\n  Depends on Size\n    radius\n\n0 findings in 1 component\n",
    }
  })
}

test "a slip is found although most variants have noise of their own" with scenarios {
  large = paddings("12 11.999999 12 13 12")
  medium = paddings("10.000002 9.999999 10.000001 9.999998 10")
  small = paddings("8.000001 7.999999 8.000002 8 7.999998")
  kit = three_sizes("Disabled Focus Hover Pressed Rest", large + medium + small)
  with_tool(() => {
    outcome = run_command("- -t 0.01", input: kit)
    expect outcome.exit_code == 1 and outcome.stderr == ""
    expect outcome.stdout == """
      Button: 15 variants
        Depends on Size
          padding

        Odd: padding
          found 13 in
            Size=Large, State=Pressed
          expected 12, as in 3 of 5 comparable variants with Size=Large
            Size=Large, State=Disabled
            Size=Large, State=Hover
            Size=Large, State=Rest

      1 finding in 1 component

      """
  })
}

test "steps that are within the tolerance form a chain, which is learned as one number"
    with scenarios {
  kit = three_sizes("Hover Rest", paddings("10 10 9 9 8 8"))
  with_tool(() => {
    expect run_command("- -t 0.9", input: kit).exit_code == 0

    outcome = run_command("- -t 1", input: kit)
    expect outcome.exit_code == 1 and outcome.stderr == ""
    expect outcome.stdout == """
      Button: 6 variants
        The same throughout
          padding

        Split: padding
          found 10 in
            Size=Large, State=Hover
            Size=Large, State=Rest
          found 9 in
            Size=Medium, State=Hover
            Size=Medium, State=Rest
          found 8 in
            Size=Small, State=Hover
            Size=Small, State=Rest
          no value is expected, since none has a majority of 6 comparable variants

      1 finding in 1 component

      """
  })
}
