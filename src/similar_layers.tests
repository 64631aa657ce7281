// These tests run the real main on kits whose layers could be taken for one another.
import server/scenarios { run_command, write_file }
import ./main as tool

fn with_tool(scene: fn()) { scenarios.run(tool.main, autostart: false, scene) }

fn variant(name: Str, layers: [Text]) -> Text {
  "\{\"name\":\"{name}\",\"children\":[{layers.join(",")}]}"
}

fn component(name: Str, variants: [Text]) -> Text {
  `{"type":"COMPONENT_SET",` + variant(name, variants)[1..]
}

fn pager() -> Text {
  var variants = List<Text>()
  for count in 3..=4 {
    for active in 1..=count {
      fills = List.filled_by(count, at => if at + 1 == active { "blue" } else { "gray" })
      dots = fills.map(fill => `{"name":"Dot","fill":"` + fill + `"}`)
      variants.push(variant("Count={count}, Active={active}", dots))
    }
  }

  component("Pager", variants)
}

test "a clean row of page dots passes, although they share a name" with scenarios {
  with_tool(() => {
    write_file("impossible.json", `{"Pager": ["Count=3, Active=4"]}`)
    outcome = run_command("- -i impossible.json", input: pager())
    expect outcome.exit_code == 0 and outcome.stderr == ""
    expect outcome.stdout == """
      Pager: 7 variants
        Depends on Active
          fill of Dot
          fill of Dot #2
          fill of Dot #3
          fill of Dot #4
        Depends on Count
          layer Dot #4
        The same throughout
          layer Dot
          layer Dot #2
          layer Dot #3

      0 findings in 1 component

      """
  })
}
