// These tests run the real main on small kits with faults, and compare the whole report.
import server/scenarios { run_command }
import ./command { with_tool }
import ./kit_json { children_json, component_json, grid_json, layer_json }

fn expect_findings(arguments: Str, kit: Str, report: Str) {
  with_tool(() => {
    outcome = run_command(arguments, input: kit)
    expect outcome.exit_code == 1 and outcome.stderr == ""
    expect outcome.stdout == report
  })
}

test "a misnamed variant isn't checked, and two spellings of a name are a duplicate"
    with scenarios {
  kit = component_json("Tag", [
    layer_json("Size=Small", `"padding":8`),
    layer_json("Tag copy", `"padding":99`),
    layer_json("Size=Large", `"padding":12`),
    layer_json("Size = Small", `"padding":8`),
  ])

  expect_findings("-", kit, """
    Tag: 4 variants
      Depends on Size
        padding

      Misnamed: 1 variant
        found these names, and didn't check their variants
          "Tag copy"
        expected a choice for exactly Size, as in
          Size=Large
          Size=Small
          Size=Small

      Duplicate: Size=Small
        found 2 variants, and expected 1

    2 findings in 1 component

    """)
}

test "a variant that's missing in every theme is offered what doesn't depend on it" with scenarios {
  drawn = [("Large", "Hover", 12), ("Large", "Rest", 12), ("Small", "Rest", 8)]
  variants = drawn.flat_map(((size, state, padding)) => {
    [("Light", "black"), ("Dark", "white")].map(((theme, color)) => {
      members = "\"padding\":{padding},\"color\":\"{color}\""
      layer_json("Size={size}, State={state}, Theme={theme}", members)
    })
  })

  expect_findings("-", component_json("Button", variants), """
    Button: 6 variants
      Depends on Size
        padding
      Depends on Theme
        color

      Missing: Size=Small, State=Hover, for every Theme
        expected
          padding: 8
        as in 2 of 2 comparable variants with Size=Small
          Size=Small, State=Rest, Theme=Dark
          Size=Small, State=Rest, Theme=Light

    1 finding in 1 component

    """)
}

test "a lost inner layer is one finding, and --all lists each of its siblings" with scenarios {
  kit = grid_json("Large Small", "Hover Pressed Rest", (size, state) => {
    icons: List<Text> = if (size, state) == (1, 0) {
      []
    } else {
      [layer_json("Icon", `"width":16`)]
    }

    children_json([layer_json("Row", children_json(icons))])
  })

  expect_findings("- --all", kit, """
    Button: 6 variants
      The same throughout
        layer Row
        layer Row > Icon
        width of Row > Icon

      Odd: layer Row > Icon
        found absent in
          Size=Small, State=Hover
        expected present, as in 5 of 6 comparable variants
          Size=Large, State=Hover
          Size=Large, State=Pressed
          Size=Large, State=Rest
          Size=Small, State=Pressed
          Size=Small, State=Rest

    1 finding in 1 component

    """)
}

test "each component of a document is checked, and colors that look alike are told apart"
    with scenarios {
  tag = component_json("Tag", ["Size=Small", "Size=Large"].map(it => layer_json(it, `"radius":4`)))
  button = grid_json("Large Small", "Hover Pressed Rest", (size, state) => {
    green = if (size, state) == (0, 2) { "0.4001" } else { "0.4" }
    `"fills":[{"color":{"r":0,"g":` + green + `,"b":1,"a":1}}]`
  })

  page = layer_json("Page 1", `"type":"CANVAS",` + children_json([tag, button]))
  kit = `{"document":{"type":"DOCUMENT",` + children_json([page]) + "}}"
  expect_findings("-", kit, """
    Tag: 2 variants
      The same throughout
        radius

    Button: 6 variants
      The same throughout
        fills[0].color

      Odd: fills[0].color
        found #0066FF \{"a":1,"b":1,"g":0.4001,"r":0} in
          Size=Large, State=Rest
        expected #0066FF \{"a":1,"b":1,"g":0.4,"r":0}, as in 5 of 6 comparable variants
          Size=Large, State=Hover
          Size=Large, State=Pressed
          Size=Small, State=Hover
          and 2 more

    1 finding in 2 components

    """)
}

test "a variant that lacks one of three alike dots is blamed for the last" with scenarios {
  kit = grid_json("Large Small", "Hover Pressed Rest", (size, state) => {
    children_json(List.filled(if (size, state) == (0, 0) { 2 } else { 3 }, layer_json("Dot")))
  })

  expect_findings("-", kit.replace("Button", "Loader"), """
    Loader: 6 variants
      The same throughout
        layer Dot
        layer Dot #2
        layer Dot #3

      Odd: layer Dot #3
        found absent in
          Size=Large, State=Hover
        expected present, as in 5 of 6 comparable variants
          Size=Large, State=Pressed
          Size=Large, State=Rest
          Size=Small, State=Hover
          and 2 more

    1 finding in 1 component

    """)
}
