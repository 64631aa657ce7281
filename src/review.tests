import ./samples { button, remove_label, rename_label, set_padding }

fn dissent_in(component: Component) -> List<Text> {
  var dissent = List<Text>()
  for pattern in Review(component, []).patterns {
    for group in pattern.rule.groups {
      for odd in group.dissenters() {
        dissent.push("{pattern.subject.aspect} of {odd.combination}")
      }
    }
  }

  dissent
}

test "each property gets its own axes" {
  expect Review(button(), []).patterns.map(it => "{it.subject.aspect} {it.rule.axes}")
    == [`property("padding") [0]`, "presence []", "name []", `property("opacity") [1]`]
  expect dissent_in(button()).is_empty()
}

test "each slip is blamed once, on its own variant" {
  var component = button()
  set_padding(edit component.variants[0], "12")
  remove_label(edit component.variants[4])
  rename_label(edit component.variants[8], "Text")
  expect dissent_in(component)
    == [`property("padding") of [2, 2]`, "presence of [1, 0]", "name of [0, 1]"]
}

test "a choice may govern whether a layer is there, but not its name" {
  var without = button(), renamed = button()
  for at in 0..3 {
    remove_label(edit without.variants[at])
    rename_label(edit renamed.variants[at], "Text")
  }

  expect dissent_in(without).is_empty()
  expect dissent_in(renamed) == ["name of [2, 0]", "name of [2, 1]", "name of [2, 2]"]
}
