// These tests run the real main on kits whose layers could be taken for one another.
import server/scenarios { run_command, write_file }
import ./command { with_tool }
import ./kit_json { children_json, component_json, layer_json }

fn variant(name: Str, layers: [Text]) -> Text { layer_json(name, children_json(layers)) }

// The row of four whose active dot is `left_out` isn't drawn.
fn pager(left_out: Int? = none, is_numbered: Bool = false) -> Text {
  var variants = List<Text>()
  for count in 3..=4 {
    for active in 1..=count {
      if count == 4 and left_out == active { continue }
      dots = List.filled_by(count, at => {
        name: Text = if is_numbered { "Dot {at + 1}" } else { "Dot" }
        fill = if at + 1 == active { "blue" } else { "gray" }
        layer_json(name, "\"fill\":\"{fill}\"")
      })

      variants.push(variant("Count={count}, Active={active}", dots))
    }
  }

  component_json("Pager", variants)
}

test "a clean row of page dots passes, although they share a name" with scenarios {
  with_tool(() => {
    write_file("impossible.json", `{"Pager": ["Count=3, Active=4"]}`)
    outcome = run_command("- -i impossible.json", input: pager())
    expect outcome.exit_code == 0 and outcome.stderr == ""
    expect outcome.stdout == """
      Pager: 7 variants
        Depends on Active
          fill of Dot
          fill of Dot #2
          fill of Dot #3
          fill of Dot #4
        Depends on Count
          layer Dot #4
        The same throughout
          layer Dot
          layer Dot #2
          layer Dot #3

      0 findings in 1 component

      """
  })
}

test "the README's short row is blamed for a missing longer one, until its dots are numbered"
    with scenarios {
  active = each(1..=3)
  with_tool(() => {
    write_file("impossible.json", `{"Pager": ["Count=3, Active=4"]}`)
    shared = run_command("- -i impossible.json", input: pager(active)).stdout
    expect shared.contains(
      "Odd: layer Dot #4\n    found present in\n      Active={active}, Count=3\n"
    )

    numbered = run_command("- -i impossible.json", input: pager(active, is_numbered: true)).stdout
    expect numbered.contains("Missing: Active={active}, Count=4\n")
    expect numbered.ends_with("\n1 finding in 1 component\n")
  })
}

const label = `{"name":"Label","type":"TEXT"}`
const left_icon = `{"name":"Left icon","type":"INSTANCE","componentId":"1:1"}`
const right_icon = `{"name":"Right icon","type":"INSTANCE","componentId":"1:1"}`

const icon_rules = """
    Depends on Icon
      layer Left icon
      layer Label
      layer Right icon
    The same throughout
      componentId of Left icon
      type of Left icon
      type of Label
      and 2 more

  """

test "icons on opposite sides of the label aren't one renamed layer" with scenarios {
  kit = component_json("Button", [
    variant("Icon=End", [label, right_icon]),
    variant("Icon=Only", [left_icon]),
    variant("Icon=Start", [left_icon, label]),
  ])

  with_tool(() => {
    outcome = run_command("-", input: kit)
    expect outcome.exit_code == 0 and outcome.stderr == ""
    expect outcome.stdout == "Button: 3 variants\n{icon_rules}\n0 findings in 1 component\n"
  })
}

test "a label that's really renamed is still reported among such icons" with scenarios {
  variants = ["Large", "Medium", "Small"].flat_map(size => {
    alone: Text = if size == "Small" { label.replace("Label", "Text") } else { label }
    [
      variant("Icon=End, Size={size}", [label, right_icon]),
      variant("Icon=None, Size={size}", [alone]),
      variant("Icon=Only, Size={size}", [left_icon]),
      variant("Icon=Start, Size={size}", [left_icon, label]),
    ].list()
  })

  with_tool(() => {
    outcome = run_command("-", input: component_json("Button", variants))
    expect outcome.exit_code == 1 and outcome.stderr == ""
    expect outcome.stdout == "Button: 12 variants\n" + icon_rules + """

        Odd: name of layer Label
          found "Text" in
            Icon=None, Size=Small
          expected "Label", as in 8 of 9 comparable variants
            Icon=End, Size=Large
            Icon=End, Size=Medium
            Icon=End, Size=Small
            and 5 more

      1 finding in 1 component

      """
  })
}
