import ./kit { Component }
import ./samples { button, rename_label, report_on, set_padding }

fn report_stating(component: Component, rules: [(Str, List<Text>)]) -> Text {
  stated =
    Map.of(rules, ((subject, axes)) => (Topic { component: "Button", subject }, Set.of(axes)))
  report_on(component, stated: stated).text
}

test "stated lists come first, and are ordered like the learned ones" {
  report = report_stating(button(), [
    ("name of layer Label", []),
    ("padding", ["State", "Size"]),
    ("layer Label", ["State"]),
  ])

  expect report == """
    Button: 9 variants
      Stated to depend on State
        layer Label
      Stated to depend on Size and State
        padding
      Stated to be the same throughout
        name of layer Label
      Depends on State
        opacity of Label

    0 findings in 1 component

    """
}

test "no axis is added to those stated, although every variant with one choice is blamed" {
  var component = button()
  for at in [1, 4, 7] { set_padding(edit component.variants[at], "99") }
  expect report_stating(component, []).ends_with("\n0 findings in 1 component\n")
  expect report_stating(component, [("padding", ["Size"])]).count("Odd: padding\n    found 99") == 3
}

test "a stated rule expects no value without a majority" {
  report = report_stating(button(), [("padding", [])])
  expect report.contains("Split: padding") and not report.contains("Odd:")
  expect report.contains(
    "no value is expected, since none has a majority of 9 comparable variants\n"
  )
}

test "a name may be stated to depend on a choice, and is still checked within it" {
  var component = button()
  for at in 0..4 { rename_label(edit component.variants[at], "Text") }
  report = report_stating(component, [("name of layer Label", ["Size"])])
  expect report.contains("found \"Text\" in\n      Size=M, State=Rest\n    expected \"Label\"")
  expect report.ends_with("\n1 finding in 1 component\n")
}

test "a rule is ignored where the component, the subject or one of the axes is another" {
  unstated = report_stating(button(), [])
  expect report_stating(button(), [("padding", ["State", "Theme"])]) == unstated
  expect report_stating(button(), [("opacity", []), ("Label", [])]) == unstated

  chip = Component { ..button(), name: "Chip" }
  expect report_stating(chip, [("padding", [])]) == report_stating(chip, [])
}
