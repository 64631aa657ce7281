import json

fn number(source: Str) -> Number {
  Number.parse(json.normalize(source)) else panic("the test's numbers can be read")
}

fn exceeds(a: Str, b: Str, margin: Str) -> Bool { number(a).exceeds(number(b), number(margin)) }

test exceeds {
  "12.3", "12", "0.3"                         => false
  "12.3", "12", "0.29999999999999999999"      => true
  "12.30000000000000000001", "12", "0.3"      => true
  "12", "12.3", "0"                           => false
  "0.005", "-0.005", "0.01"                   => false
  "0.005", "-0.0051", "0.01"                  => true
  "-7.699", "-8", "0.3"                       => true
  "1.5e-7", "0", "0.00000015"                 => false
  "1.5e-7", "0", "0.00000014"                 => true
  "9007199254740993", "9007199254740992", "0" => true
  "1000000000000000000001", "1e21", "1"       => false
}

test "an exponent may be of any size" {
  digits = each("999999999", "9".repeat(30))
  (huge, tiny) = ("1e{digits}", "1e-{digits}")
  expect exceeds(huge, "12", "1") and not exceeds("12", huge, "1")
  expect exceeds(huge, "-{tiny}", huge) and not exceeds(huge, tiny, huge)
  expect exceeds("1", "-{tiny}", "1") and not exceeds("1", tiny, "1")
  expect exceeds(tiny, "0", "0") and not exceeds(tiny, "0", "0.01")
}

test "a number may have any count of digits" {
  zeros = "0".repeat(6000)
  expect exceeds("12.3{zeros}1", "12", "0.3") and not exceeds("12.3", "12.{zeros}1", "0.3")
}

test "other JSON isn't a number" {
  expect Number.parse(each(`"12"`, `"1e2"`, "[12]", "[1.5]", "true", "false", `{"e":1}`)) is none
}

type Power = Int where -12 <= it <= 12

data Written { digits: i16, power: Power }

fn Written.text(self) -> Text { "{@digits}e{@power}" }

fn Written.in_least_units(self) -> i128 {
  var units = i128(@digits)
  for _ in 0..@power + 12 { units *= 10 }
  units
}

test "comparing agrees with arithmetic on whole units" (a: Written, b: Written, margin: Written) {
  difference = a.in_least_units() - b.in_least_units()
  expect exceeds(a.text(), b.text(), margin.text()) == (difference > margin.in_least_units())
  expect not exceeds(a.text(), b.text(), "{difference}e-12")
  expect exceeds(a.text(), b.text(), "{difference - 1}e-12")
}
