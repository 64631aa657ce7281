import ./samples { button, rename_label, report_on, set_padding }

test stands_for {
  "8", :json("8")                   => true
  "8", :json("8.0001")              => false
  `"8"`, :json("8")                 => false
  "null", :unset                    => true
  "[]", :unset                      => true
  `{}`, :unset                      => true
  "false", :unset                   => false
  `"not set"`, :unset               => false
  "false", :json("false")           => true
  "false", :presence(false)         => true
  "true", :presence(true)           => true
  "true", :presence(false)          => false
  "null", :presence(false)          => false
  `"Say \"hi\""`, :name(`Say "hi"`) => true
  "8", :name("8")                   => false
}

test "hex stands for every color that's shown so, and channels for just one" {
  (blue, nearly_blue) = (`{"a":1,"b":1,"g":0.4,"r":0}`, `{"b":1,"g":0.4001,"r":0}`)
  expect stands_for(`"#0066FF"`, :json(each(blue, nearly_blue, `"#0066FF"`)))
  expect stands_for(blue, :json(blue)) and not stands_for(blue, :json(nearly_blue))
  expect not stands_for(`"#0066FF"`, :json(`{"a":0.5,"b":1,"g":0.4,"r":0}`))
  expect stands_for(`"#0066FF80"`, :json(`{"a":0.5,"b":1,"g":0.4,"r":0}`))
}

fn accept(subject: Str, text: Str, found: Str, component: Str = "Button") -> Acceptance {
  choices = Choices.parse(text) else panic("the test's choices can be read")
  Acceptance { topic: Topic { component, subject }, choices, found }
}

test "an acceptance of another component, subject, variant or value hides nothing" {
  var component = button()
  set_padding(edit component.variants[0], "9")
  expect report_on(component, [accept("padding", "Size=S", "9")]).finding_count == 0

  report = report_on(component, [
    accept("padding", "Size=S", "9", component: "Chip"),
    accept("opacity of Label", "Size=S", "9"),
    accept("padding", "Size=S, State=Off", "9"),
    accept("padding", "Size=S, Theme=Dark", "9"),
    accept("padding", "Size=S", "10"),
    accept("padding", "Size=S", "8"),
  ])

  expect report.text == report_on(component).text and report.used.is_empty()
}

test "a covered variant keeps its vote, so its siblings may still be blamed" {
  var component = button()
  for at in 0..5 { rename_label(edit component.variants[at], "Text") }
  report = report_on(component, [
    accept("name of layer Text", "Size=S", `"Text"`),
    accept("name of layer Text", "Size=L", `"Label"`),
  ])

  expect report.text.contains(
    "found \"Label\" in\n      Size=M, State=Off\n    expected \"Text\", as in 5 of 9 "
  )
  expect report.text.count(`name of layer Text: "Label" in Size=L`) == 3
  expect not report.text.contains(`name of layer Text: "Text"`)
}

test "a Split goes only if its uncovered variants agree" {
  var component = button()
  set_padding(edit component.variants[0], "9")
  set_padding(edit component.variants[1], "10")
  all = ["10", "8", "9"].map(found => accept("padding", "Size=S", found))
  expect report_on(component, all[..1]).text == report_on(component).text
  expect report_on(component, all[..1]).used.is_empty()
  for count in 2..=3 {
    report = report_on(component, all[..count])
    expect report.finding_count == 0 and report.used.size == count
    expect report.text.count("\n    padding: ") == count
  }
}

test "a variant that's covered twice has one line, and each copy of a duplicate has its own" {
  var component = button()
  rename_label(edit component.variants[0], "Text")
  component.variants.push(component.variants[0])
  both = ["Size=S", "State=Rest"].map(choices => accept("name of layer Label", choices, `"Text"`))
  report = report_on(component, both)
  expect report.text.count(`name of layer Label: "Text" in Size=S, State=Rest`) == 2
  expect report.used.size == 2
  expect report.finding_count == 1 and report.text.contains("Duplicate: Size=S, State=Rest")
}

test "the accepted lines are sorted as text, and then cut" {
  var component = button()
  names = ["9", "10", "b", "B", "a"]
  for at, name in names { rename_label(edit component.variants[at], name) }
  acceptances = ["Size=S", "Size=M"].flat_map(choices => {
    names.map(name => accept("name of layer Label", choices, json.quote(name)))
  })

  expect report_on(component, acceptances).text.cut_text("  Accepted\n").1 == """
        name of layer Label: "10" in Size=S, State=Hover
        name of layer Label: "9" in Size=S, State=Rest
        name of layer Label: "B" in Size=M, State=Rest
        and 2 more

    0 findings in 1 component

    """
}
