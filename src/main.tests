// These tests run the real main on a simulated machine.
import server/scenarios { CommandResult, run_command, start_command, write_file }
import ./command { refusal, with_tool }
import ./kit_json { component_json, layer_json }

test "a kit is read from standard input" with scenarios {
  source = component_json("Tag", [layer_json("Size=S")])
  with_tool(() => {
    expect run_command("-", input: source).stdout.starts_with("Tag: 1 variant\n")
  })
}

test "a kit that can't be read exits with 2" with scenarios {
  with_tool(() => {
    expect run_command("x.json") == refusal("x.json: no such file or folder")
    expect run_command("-", input: "[]") == refusal("-: nothing in it has the type COMPONENT_SET")
    expect run_command("-", input: three_tags.replace("COMPONENT_SET", "FRAME"))
      == refusal("-: nothing in it has the type COMPONENT_SET")
    expect run_command("-", input: `{"type":"COMPONENT_SET","name":"Tag"}`)
      == refusal(`-: "children": is needed`)
    expect run_command("-", input: "[").exit_code == 2
  })
}

const three_tags: Text = component_json("Tag", [
  layer_json("Size=S, State=On"),
  layer_json("Size=S, State=Off"),
  layer_json("Size=L, State=On"),
])

fn run_declaring(declarations: Str) -> CommandResult {
  write_file("no.json", declarations)
  run_command("- --impossible no.json", input: three_tags)
}

test "an impossible combination isn't reported missing" with scenarios {
  with_tool(() => {
    for choices in ["Size=L, State=Off", "State = Off,Size=L", "State=Off"] {
      expect run_declaring(`{"Tag":["` + choices + `"]}`)
        == CommandResult { stdout: "Tag: 3 variants\n\n0 findings in 1 component\n" }
    }

    other = run_declaring(`{"Tag":["Size=L, State=On"]}`)
    expect other.exit_code == 1 and other.stdout.contains("Missing: Size=L, State=Off\n")
  })
}

test "each declaration applies to every component of its name, and to no other" with scenarios {
  with_tool(() => {
    kit = ["Tag", "Chip", "Tag", "Pill"].map(name => three_tags.replace("Tag", name)).join(",")
    write_file("no.json", `{"Tag":["Size=S","State=Off"],"Chip":["Size=S"],"Pill":["Size=L"]}`)
    outcome = run_command("- --impossible no.json", input: "[{kit}]")
    expect outcome.exit_code == 1 and outcome.stderr == ""
    expect outcome.stdout.split_text("\n\n").map(paragraph => paragraph.cut('\n').0) == [
      "Tag: 3 variants",
      "Chip: 3 variants",
      "  Missing: Size=L, State=Off",
      "Tag: 3 variants",
      "Pill: 3 variants",
      "1 finding in 4 components",
    ]
  })
}

test "a second file of declarations doesn't replace the first" with scenarios {
  with_tool(() => {
    write_file("a.json", `{"Tag":["Size=L, State=Off"]}`)
    write_file("b.json", `{"Tag":["Size=S, State=Off"]}`)
    expect run_command("- -i a.json -i b.json", input: three_tags)
      == CommandResult { stdout: "Tag: 3 variants\n\n0 findings in 1 component\n" }
  })
}

test "it doesn't matter how the declarations are divided among files" with scenarios {
  homes = [each(0..3), each(0..3)]
  with_tool(() => {
    kit = ["Tag", "Chip"].map(name => three_tags.replace("Tag", name)).join(",")
    var files = List.filled(3, List<Text>())
    files[homes[0]].push(`"Tag":["Size=L"]`)
    files[homes[1]].push(`"Chip":["State=Off"]`)
    for at, members in files { write_file("{at}.json", "\{{members.join(",")}}") }
    outcome = run_command("-i 0.json - --impossible 1.json -i 2.json", input: "[{kit}]")
    expect outcome.exit_code == 0 and outcome.stderr == ""
  })
}

test "a variant that's drawn although it's declared impossible is checked" with scenarios {
  with_tool(() => {
    write_file("no.json", `{"Tag":["State=Off"]}`)
    kit = three_tags
      .replace(`n"}`, `n","children":[{"name":"Label"}]}`)
      .replace(`f"}`, `f","children":[{"name":"Text"}]}`)
    outcome = run_command("- --impossible no.json", input: kit)
    expect outcome.exit_code == 1
    expect outcome.stdout.contains("found \"Text\" in\n      Size=S, State=Off\n")
  })
}

test "a component that's declared twice is refused, so that neither list is dropped"
    with scenarios {
  with_tool(() => {
    expect run_declaring(`{"Tag":["Size=L"],"Tag":["Size=S"]}`)
      == refusal("no.json: has a duplicate key in an object")
  })
}

test "a misspelled declaration hides nothing, and gets a warning" with scenarios {
  with_tool(() => {
    for (name, choices) in [
      ("Tab", "Size=L"),
      ("Tag", "Size=L, Stat=Off"),
      ("Tag", "Size=L, State=Of"),
    ] {
      outcome = run_declaring(`{"` + name + `":["` + choices + `"]}`)
      expect outcome.exit_code == 1
      expect outcome.stdout == """
        Tag: 3 variants

          Missing: Size=L, State=Off
            no value is expected, since no majority applies

        1 finding in 1 component

        """
      expect outcome.stderr
        == "odd-button-out: warning: no component named {name} has the choices {choices}\n"
    }
  })
}

test "declarations that can't be read are refused, and not taken to be none" with scenarios {
  with_tool(() => {
    expect run_command("- --impossible no.json", input: three_tags)
      == refusal("no.json: no such file or folder")
  })
}

test "an empty declaration is refused, and not taken to cover everything" with scenarios {
  with_tool(() => {
    expect run_declaring(`{"Tag":[""]}`)
      == refusal(`no.json: "Tag[0]": must be Axis=Choice pairs between commas, with no axis twice`)
  })
}

// Changes one byte of a valid export, or cuts the export there.
test "a damaged export is refused or checked, and never crashes" (position: u16, new_byte: u8?) {
  layers = `","fills":[{"color":{"r":1,"g":0,"b":0}}],"children":[{"name":"A","type":"TEXT"}]}`
  var source = three_tags.replace(`n"}`, "n" + layers).into_bytes()
  index = Int(position) % source.size
  if new_byte is some(byte) { source[index] = byte } else { source.truncate(index) }
  components = export.read_components(source) catch _ { return }
  _ = Report(components.map(component => Review(component, [])), true)
}

test "a report that can't be written exits with 2" with scenarios {
  with_tool(() => {
    write_file("kit.json", three_tags)
    process = start_command("kit.json")
    process.close_output()
    expect process.wait_for_exit(1m) == 2
  })
}

const example_kit: [u8] = embed "../examples/button.json"
const example_declarations: [u8] = embed "../examples/impossible.json"

test "the README's example has one finding of each main kind" with scenarios {
  with_tool(() => {
    write_file("button.json", example_kit)
    write_file("impossible.json", example_declarations)
    outcome = run_command("button.json --impossible impossible.json")
    expect outcome.exit_code == 1 and outcome.stderr == ""
    expect outcome.stdout.split_text("\n\n").map(paragraph => paragraph.cut('\n').0) == [
      "Button: 15 variants",
      "  Odd: padding",
      "  Odd: name of layer Label",
      "  Missing: Size=Large, State=Hover, Theme=Dark",
      "3 findings in 1 component",
    ]

    expect outcome.stdout.cut_text("\n\n  Odd: name").0 == """
      Button: 15 variants
        Depends on Size
          padding
        Depends on Theme
          color of Label
        The same throughout
          layer Label

        Odd: padding
          found 14 in
            Size=Medium, State=Hover, Theme=Light
          expected 12, as in 5 of 6 comparable variants with Size=Medium
            Size=Medium, State=Hover, Theme=Dark
            Size=Medium, State=Loading, Theme=Dark
            Size=Medium, State=Loading, Theme=Light
            and 2 more
      """
  })
}

const example_rules: [u8] = embed "../examples/rules.json"

test "the README's rules state the padding's axis, and accept its exception" with scenarios {
  with_tool(() => {
    write_file("button.json", example_kit)
    write_file("impossible.json", example_declarations)
    write_file("rules.json", example_rules)
    outcome = run_command("button.json --impossible impossible.json --rules rules.json")
    expect outcome.stderr == "" and outcome.stdout.ends_with("\n2 findings in 1 component\n")
    expect outcome.stdout.cut_text("\n\n").0 == """
      Button: 15 variants
        Stated to depend on Size
          padding
        Depends on Theme
          color of Label
        The same throughout
          layer Label
        Accepted
          padding: 14 in Size=Medium, State=Hover, Theme=Light
      """
  })
}

const scaled_kit: [u8] = embed "../examples/scaled.json"

test "the README's tolerance passes the noise, and leaves the slip" with scenarios {
  with_tool(() => {
    write_file("scaled.json", scaled_kit)
    expect run_command("scaled.json").stdout.contains("found 11.999999 in")
    expect run_command("scaled.json --tolerance 0.01").stdout.cut_text("\n\n").1 == """
        Odd: padding
          found 8.500001 in
            Size=Small, State=Rest
          expected 8, as in 2 of 3 comparable variants with Size=Small
            Size=Small, State=Hover
            Size=Small, State=Pressed

      1 finding in 1 component

      """
  })
}

test "a prototype link is neither compared nor listed" with scenarios {
  kit = `{"type":"COMPONENT_SET","name":"Button","children":[`
    + `{"name":"Size=Small, State=Rest","padding":8,"children":[{"name":"Label"}],`
    + `"transitionNodeID":"1:2","transitionDuration":300,"transitionEasing":"EASE_OUT"},`
    + `{"name":"Size=Small, State=Hover","padding":8,"children":[{"name":"Label"}]},`
    + `{"name":"Size=Small, State=Pressed","padding":8,"children":[{"name":"Label"}]},`
    + `{"name":"Size=Large, State=Rest","padding":12,"children":[{"name":"Label"}]},`
    + `{"name":"Size=Large, State=Hover","padding":12,"children":[{"name":"Label",`
    + `"transitionNodeID":"1:3","transitionDuration":150,"transitionEasing":"LINEAR"}]},`
    + `{"name":"Size=Large, State=Pressed","padding":12,"children":[{"name":"Label"}]}]}`
  with_tool(() => {
    outcome = run_command("-", input: kit)
    expect outcome.exit_code == 0 and outcome.stderr == ""
    expect outcome.stdout == """
      Button: 6 variants
        Depends on Size
          padding
        The same throughout
          layer Label

      0 findings in 1 component

      """
  })
}
