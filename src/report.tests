import ./kit { Component, Layer, Property }
import ./samples { button, remove_label, rename_label, report_on, set_padding }

// What lies between the learned rules and the total, without its indent.
fn findings_in(component: Component) -> Text {
  paragraphs = report_on(component).text.split_text("\n\n").map(it => copy it)
  paragraphs[1..paragraphs.size - 1].join("\n").replace("\n  ", "\n").trim()
}

test "a faultless kit has only its rules" {
  expect report_on(button()).text == """
    Button: 9 variants
      Depends on Size
        padding
      Depends on State
        opacity of Label
      The same throughout
        layer Label

    0 findings in 1 component

    """
}

test "an odd value comes with the expected one and its siblings" {
  var component = button()
  set_padding(edit component.variants[0], "9")
  expect findings_in(component) == """
    Odd: padding
      found 9 in
        Size=S, State=Rest
      expected 8, as in 2 of 3 comparable variants with Size=S
        Size=S, State=Hover
        Size=S, State=Off
    """
}

test "without a majority, no value is offered" {
  var component = button()
  set_padding(edit component.variants[0], "9")
  component.variants[1].layers[0].properties.clear()
  expect findings_in(component) == """
    Split: padding
      found not set in
        Size=S, State=Hover
      found 8 in
        Size=S, State=Off
      found 9 in
        Size=S, State=Rest
      no value is expected, since none has a majority of 3 comparable variants with Size=S
    """
}

test "a renamed layer is found, and a long list is cut unless all is asked for" {
  var component = button()
  rename_label(edit component.variants[0], "Text")
  expect findings_in(component) == """
    Odd: name of layer Label
      found "Text" in
        Size=S, State=Rest
      expected "Label", as in 8 of 9 comparable variants
        Size=L, State=Hover
        Size=L, State=Off
        Size=L, State=Rest
        and 5 more
    """
  expect report_on(component, shows_all: true).text.count("Size=") == 9
}

test "a lost layer, a duplicate and a misnamed variant are found" {
  var component = button()
  component.variants.push(component.variants[1])
  component.variants.push(component.variants[1])
  component.variants[10].name = "Copy"
  remove_label(edit component.variants[0])
  expect findings_in(component).lines().filter(line => not line.starts_with("    ")).join("\n")
    == """
      Misnamed: 1 variant
        found these names, and didn't check their variants
        expected a choice for exactly Size, State, as in
      Duplicate: Size=S, State=Hover
        found 2 variants, and expected 1
      Odd: layer Label
        found absent in
        expected present, as in 9 of 10 comparable variants
      """
}

test "without a majority for the axes, none are expected and nothing is missing" {
  var component = button()
  component.variants.truncate(2)
  component.variants[1].name = "Kind=Link"
  expect findings_in(component) == """
    Misnamed: 2 variants
      found these names, and didn't check their variants
        "Kind=Link"
        "Size=S, State=Rest"
      no axes are expected, since no list of Axis=Choice pairs has a majority
    """
}

test "a missing variant comes with the values that it should have" {
  var component = button()
  component.variants.truncate(8)
  expect findings_in(component) == """
    Missing: Size=L, State=Off
      expected
        padding: 16
      as in 2 of 2 comparable variants with Size=L
        Size=L, State=Hover
        Size=L, State=Rest
      expected
        opacity of Label: 0.4
      as in 2 of 2 comparable variants with State=Off
        Size=M, State=Off
        Size=S, State=Off
      expected
        layer Label: present
      as in 8 of 8 comparable variants
        Size=L, State=Hover
        Size=L, State=Rest
        Size=M, State=Hover
        and 5 more
    """
}

test "a missing variant's lesser values are shown only on request" {
  var component = button()
  component.variants.truncate(8)
  for at in 0..7 {
    component.variants[at].layers[0].properties.push(Property { name: "radius", value: "4" })
  }

  expect findings_in(component).ends_with("\n  and more, which --all shows")
  expect not report_on(component).text.contains("layer Label: present")
  expect report_on(component, shows_all: true).text.contains("layer Label: present")
}

test "variants that are missing together are one finding" {
  var variants = List<kit.Variant>()
  for variant in button().variants[..8] {
    for theme in ["Dark", "Light"] {
      variants.push(kit.Variant { ..variant, name: "{variant.name}, Theme={theme}" })
    }
  }

  text = findings_in(Component { name: "Button", variants })
  expect text.starts_with("Missing: Size=L, State=Off, for every Theme\n")
  expect text.count("Missing") == 1
}

test "a missing variant isn't given a value that's split, or one for a layer it wouldn't have" {
  var component = button()
  component.variants.truncate(8)
  set_padding(edit component.variants[6], "17")
  for at in 6..8 { remove_label(edit component.variants[at]) }
  expect findings_in(component).cut_text("Missing: ").1 == """
    Size=L, State=Off
      expected
        layer Label: absent
      as in 2 of 2 comparable variants with Size=L
        Size=L, State=Hover
        Size=L, State=Rest
    """
}

test "a missing variant isn't given a layer's values because a namesake is there" {
  var component = button()
  component.variants.truncate(8)
  for at, edit variant in component.variants {
    variant.layers.push(Layer { name: "Label #2", properties: [], children: [] })
    variant.layers[0].children.push(2)
    if at >= 6 { continue }

    blur = Property { name: "blur", value: "2" }
    variant.layers.push(Layer { name: "Label", properties: [blur], children: [] })
    variant.layers[0].children.push(3)
  }

  missing =
    report_on(component, shows_all: true).text.cut_text("Missing: ").1.map(it => copy it) else ""
  expect missing.contains("layer Label #3: absent") and not missing.contains("blur")
}

test "a name can't control the terminal" {
  expect report_on(Component { name: "a\u{1b}[2J\nb", variants: [] }).text
    == "a\u{fffd}[2J\u{fffd}b: 0 variants\n\n0 findings in 1 component\n"
}
