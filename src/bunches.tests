import ./wording

fn bunched_at(margin: Str, values: Str) -> Text {
  allowed = Tolerance.read(margin) else panic("the test's tolerance can be read")
  observations = values.words().map(it => Observation { combination: [], value: :json(it) })
  bunched(observations, allowed).map(it => wording.value_text(it.value)).join(" ")
}

test bunched_at {
  "0.01", "12 8 11.999999 20 12" => "11.999999 8 11.999999 20 11.999999"
  "0.3", "12.3 12 12.601"        => "12 12 12.601"
  "0.01", "1e-7 -0.005 10 9"     => "-0.005 -0.005 10 9"
  "1", `2 "1" [1] true 1`        => `1 "1" [1] true 1`
  "0", "12 11.999999"            => "12 11.999999"
  "1", ""                        => ""
}

test "a chain of close numbers is one bunch, in any order" {
  expect bunched_at("0.01", each("4 4.01 4.02 5", "4.02 4 4.01 5", "4.01 4.02 4 5")) == "4 4 4 5"
}
