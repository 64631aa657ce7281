// These tests run the real main with --rules, on a simulated machine.
import server/scenarios { run_command }
import ./command { refusal, run_with, with_tool }
import ./kit_json { children_json, component_json, grid_json, layer_json }

fn padding(value: Int) -> Text { "\"padding\":{value}" }

const padding_by_size = `{"Button": {"depends": {"padding": ["Size"]}}}`

test "a stated rule shows up a slip that was copied to every Hover variant" with scenarios {
  kit = grid_json("Small Medium Large", "Rest Hover Focus", (size, state) => {
    padding(8 + 4 * size + Int(state == 1)) + `,"radius":4`
  })

  with_tool(() => {
    outcome = run_with(kit, [padding_by_size])
    expect outcome.exit_code == 1 and outcome.stderr == ""
    expect outcome.stdout == """
      Button: 9 variants
        Stated to depend on Size
          padding
        The same throughout
          radius

        Odd: padding
          found 17 in
            Size=Large, State=Hover
          expected 16, as in 2 of 3 comparable variants with Size=Large
            Size=Large, State=Focus
            Size=Large, State=Rest

        Odd: padding
          found 13 in
            Size=Medium, State=Hover
          expected 12, as in 2 of 3 comparable variants with Size=Medium
            Size=Medium, State=Focus
            Size=Medium, State=Rest

        Odd: padding
          found 9 in
            Size=Small, State=Hover
          expected 8, as in 2 of 3 comparable variants with Size=Small
            Size=Small, State=Focus
            Size=Small, State=Rest

      3 findings in 1 component

      """
  })
}

test "a rule holds with one axis, and one for an unknown axis gets a warning" with scenarios {
  kit = component_json("Button", [
    layer_json("State=Disabled", `"opacity":0.5,"radius":4`),
    layer_json("State=Focus", `"opacity":1,"radius":4`),
    layer_json("State=Hover", `"opacity":1,"radius":5`),
    layer_json("State=Rest", `"opacity":1,"radius":4`),
  ])

  with_tool(() => {
    outcome = run_with(kit, [`{"Button": {"depends": {"radius": [], "opacity": ["Theme"]}}}`])
    expect outcome.exit_code == 1
    expect outcome.stderr
      == "odd-button-out: warning: the rule for opacity in Button applies nowhere\n"
    expect outcome.stdout == """
      Button: 4 variants
        Stated to be the same throughout
          radius
        Depends on State
          opacity

        Odd: radius
          found 5 in
            State=Hover
          expected 4, as in 3 of 4 comparable variants
            State=Disabled
            State=Focus
            State=Rest

      1 finding in 1 component

      """
  })
}

test "two layers that take turns may be stated to be named by the state" with scenarios {
  kit = grid_json("Small Large", "Hover Focus", (_, state) => {
    children_json([layer_json(["Overlay", "Ring"][state], `"type":"RECTANGLE"`)])
  })

  with_tool(() => {
    outcome =
      run_with(kit, [`{"Button": {"depends": {"name of layer Overlay": ["State"]}}}`], flag: "-r")
    expect outcome.exit_code == 0 and outcome.stderr == ""
    expect outcome.stdout == """
      Button: 4 variants
        Stated to depend on State
          name of layer Overlay
        The same throughout
          layer Overlay
          type of Overlay

      0 findings in 1 component

      """
  })
}

test "a missing variant's values come from the stated groups" with scenarios {
  kit = grid_json("Small Large", "Rest Hover Focus", (size, state) => {
    if size == 1 and state == 0 { none } else { padding(8) }
  })

  with_tool(() => {
    outcome = run_with(kit, [padding_by_size])
    expect outcome.exit_code == 1 and outcome.stderr == ""
    expect outcome.stdout == """
      Button: 5 variants
        Stated to depend on Size
          padding

        Missing: Size=Large, State=Rest
          expected
            padding: 8
          as in 2 of 2 comparable variants with Size=Large
            Size=Large, State=Focus
            Size=Large, State=Hover

      1 finding in 1 component

      """
  })
}

test "a missing variant is offered a value whose stated axis has only one choice" with scenarios {
  kit = grid_json("Small Large", "Rest Pressed Hover", (size, state) => {
    if size == 0 and state == 2 { none } else { padding(8 + 4 * size) }
  })

  rules = `{"Button": {"depends": {"padding": ["Size", "Theme"]}}}`
  with_tool(() => {
    outcome = run_with(kit.replace("Size=", "Theme=Light, Size="), [rules], flag: "-r")
    expect outcome.exit_code == 1 and outcome.stderr == ""
    expect outcome.stdout == """
      Button: 5 variants
        Stated to depend on Size and Theme
          padding

        Missing: Size=Small, State=Hover, Theme=Light
          expected
            padding: 8
          as in 2 of 2 comparable variants with Size=Small, Theme=Light
            Size=Small, State=Pressed, Theme=Light
            Size=Small, State=Rest, Theme=Light

      1 finding in 1 component

      """
  })
}

fn even_button() -> Text { grid_json("Small Large", "Rest Hover", (_, _) => padding(8)) }

test "rules that conflict or can't be read are refused, with no report" with scenarios {
  by_both = `{"Button": {"depends": {"padding": ["Size", "State"]}}}`
  with_tool(() => {
    expect run_with(even_button(), [padding_by_size, by_both])
      == refusal("1.json: two different sets of axes are stated for padding in Button")
    expect run_with(even_button(), [`{"Button": {"depends": {"padding": "Size"}}}`])
      == refusal(`0.json: "Button.depends.padding": must be a list`)
    expect run_command("- -r no.json", input: even_button())
      == refusal("no.json: no such file or folder")
  })
}

test "a rule gets a warning only if it applies to no component of its name" with scenarios {
  link = component_json("Button", [layer_json("Kind=Link", padding(8))])
  kit = "[{link},{even_button()}]"
  others = `{"Button": {"depends": {"gap": []}}, "Tag": {"depends": {"padding": ["Size"]}}}`
  with_tool(() => {
    outcome = run_with(kit, [padding_by_size, others])
    expect outcome.exit_code == 0 and outcome.stdout.count("Stated") == 1
    expect outcome.stderr.lines() == [
      "odd-button-out: warning: the rule for gap in Button applies nowhere",
      "odd-button-out: warning: the rule for padding in Tag applies nowhere",
    ]
  })
}

test "a subject with a line break may be copied from its title or from the export" with scenarios {
  kit = grid_json("Small Large", "Rest Hover", (_, _) => children_json([layer_json("Buy\nnow")]))
  subject = each(`layer Buy\nnow`, `layer Buy\ufffdnow`)
  with_tool(() => {
    outcome = run_with(kit, [`{"Button": {"depends": {"` + subject + `": ["Size"]}}}`])
    expect outcome.stderr == ""
    expect outcome.stdout.contains("Stated to depend on Size\n    layer Buy\u{fffd}now\n")
  })
}

test "a color, an unset property and a lost layer can be accepted" with scenarios {
  kit = grid_json("Small Medium Large", "Rest Hover Focus", (size, state) => {
    color = if (size, state) == (2, 1) { `"r":1,"g":0,"b":0` } else { `"r":0,"g":0.4,"b":1` }
    icon = if (size, state) == (0, 0) { "" } else { `{"name":"Icon"}` }
    gap = if (size, state) == (1, 2) { "" } else { `,"gap":4` }
    `"color":{` + color + `,"a":1},"children":[` + icon + "]" + gap
  })

  rules = `{"Button": {"accept": [`
    + `{"what": "layer Icon", "in": "State=Rest, Size=Small", "found": false},`
    + `{"what": "color", "in": "Size=Large", "found": "#FF0000"},`
    + `{"what": "gap", "in": "Size=Medium, State=Focus", "found": null}]}}`
  with_tool(() => {
    outcome = run_with(kit, [rules])
    expect outcome.exit_code == 0 and outcome.stderr == ""
    expect outcome.stdout == """
      Button: 9 variants
        The same throughout
          color
          gap
          layer Icon
        Accepted
          color: #FF0000 in Size=Large, State=Hover
          gap: not set in Size=Medium, State=Focus
          layer Icon: absent in Size=Small, State=Rest

      0 findings in 1 component

      """
  })
}

test "an Odd finding keeps the variants that aren't covered" with scenarios {
  radii = [[5, 4, 4], [4, 4, 6], [4, 6, 4]]
  kit = grid_json(
    "Small Medium Large",
    "Rest Hover Focus",
    (size, state) => "\"radius\":{radii[size][state]}",
  )
  rules = `{"Button": {"accept": [`
    + `{"what": "radius", "in": "Size=Large, State=Hover", "found": 6.0},`
    + `{"what": "radius", "in": "Size=Small, State=Rest", "found": 7}]}}`
  with_tool(() => {
    outcome = run_with(kit, [rules])
    expect outcome.exit_code == 1
    expect outcome.stderr
      == "odd-button-out: warning: "
        + "accepting 7 for radius in Button with Size=Small, State=Rest hides nothing\n"
    expect outcome.stdout == """
      Button: 9 variants
        The same throughout
          radius
        Accepted
          radius: 6 in Size=Large, State=Hover

        Odd: radius
          found 6 in
            Size=Medium, State=Focus
          found 5 in
            Size=Small, State=Rest
          expected 4, as in 6 of 9 comparable variants
            Size=Large, State=Focus
            Size=Large, State=Rest
            Size=Medium, State=Hover
            and 3 more

      1 finding in 1 component

      """
  })
}

test "a Split goes or is shown whole" with scenarios {
  paddings = [[16, 20, 20, 16], [8, 9, 10, 8]]
  kit = grid_json(
    "Large Small",
    "Disabled Focus Hover Rest",
    (size, state) => padding(paddings[size][state]),
  )
  rules = `{"Button": {"depends": {"padding": ["Size"]}, "accept": [`
    + `{"what": "padding", "in": "Size=Large", "found": 20},`
    + `{"what": "padding", "in": "Size=Small", "found": 9}]}}`
  with_tool(() => {
    outcome = run_with(kit, [padding_by_size, rules], flag: "-r")
    expect outcome.exit_code == 1
    expect outcome.stderr
      == "odd-button-out: warning: "
        + "accepting 9 for padding in Button with Size=Small hides nothing\n"
    expect outcome.stdout == """
      Button: 8 variants
        Stated to depend on Size
          padding
        Accepted
          padding: 20 in Size=Large, State=Focus
          padding: 20 in Size=Large, State=Hover

        Split: padding
          found 8 in
            Size=Small, State=Disabled
            Size=Small, State=Rest
          found 9 in
            Size=Small, State=Focus
          found 10 in
            Size=Small, State=Hover
          no value is expected, since none has a majority of 4 comparable variants with Size=Small

      1 finding in 1 component

      """
  })
}

test "hex covers two colors that look alike, and their lines tell them apart" with scenarios {
  greens = [["0.4001", "0.4", "0.4"], ["0.4", "0.3999", "0.4"]]
  kit = grid_json("Small Large", "Rest Hover Focus", (size, state) => {
    `"color":{"r":0,"b":1,"g":` + greens[size][state] + "}"
  })

  rules = `{"Button": {"accept": [{"what": "color", "in": "Size=Small", "found": "#0066FF"}]}}`
  with_tool(() => {
    report = run_with(kit, [rules]).stdout
    expect report.cut_text("Accepted\n").1.map(rest => rest.lines()[..5].join("\n"))
      == [
        `    color: #0066FF {"b":1,"g":0.4001,"r":0} in Size=Small, State=Rest`,
        "",
        "  Odd: color",
        `    found #0066FF {"b":1,"g":0.3999,"r":0} in`,
        "      Size=Large, State=Hover",
      ].join("\n")
  })
}

test "an acceptance applies to each component of its name, and needs to hide in just one"
    with scenarios {
  odd = grid_json(
    "Small Large",
    "Rest Hover Focus",
    (size, state) => padding(8 + Int(size + state == 0)),
  )
  kit = "[{odd},{even_button()},{odd.replace("Button", "Tag")},{odd}]"
  rules = `{"Button": {"accept": [{"what": "padding", "in": "Size=Small", "found": 9}]}}`
  with_tool(() => {
    outcome = run_with(kit, [rules])
    expect outcome.exit_code == 1 and outcome.stderr == ""
    expect outcome.stdout.split_text("\n\n").map(it => it.contains("Accepted"))
      == [true, false, false, false, true, false]
  })
}

test "the README's two disabled buttons are blamed until they're stated or accepted"
    with scenarios {
  themes = [
    ("Light", `"r":0,"g":0.4,"b":1`, `"r":0.8,"g":0.8,"b":0.8`),
    ("Dark", `"r":0.2,"g":0.6,"b":1`, `"r":0.2,"g":0.2,"b":0.2`),
  ]

  kit = component_json("Button", themes.flat_map(((theme, blue, gray)) => {
    ["Rest", "Hover", "Pressed", "Disabled"].map(state => {
      color = if state == "Disabled" { gray } else { blue }
      layer_json("State={state}, Theme={theme}", `"color":{` + color + "}")
    })
  }))

  rules = each(
    `{"Button": {"depends": {"color": ["State", "Theme"]}}}`,
    `{"Button": {"accept": [`
      + `{"what": "color", "in": "State=Disabled, Theme=Light", "found": "#CCCCCC"},`
      + `{"what": "color", "in": "State=Disabled, Theme=Dark", "found": "#333333"}]}}`,
  )

  with_tool(() => {
    expect run_with(kit, []).stdout.count("Odd: color") == 2
    outcome = run_with(kit, [rules])
    expect outcome.exit_code == 0 and outcome.stderr == ""
  })
}
