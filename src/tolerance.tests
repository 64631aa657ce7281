fn tolerance(text: Str) -> Tolerance {
  Tolerance.read(text) else panic("the test's tolerance can be read")
}

test "a tolerance is a plain decimal" {
  expect Tolerance.read(each("0", "0.0", "1", "0.01", "007.50")) is not none
}

test "anything else is refused" {
  text = each("", "-0.5", "-0", "+1", ".5", "5.", "1.2.3", "1e-3", "1px", " 1", "0,5", "NaN", "١")
  expect Tolerance.read(text) is none
}

test "numbers are the same if they differ by the tolerance or less, either way" {
  expect tolerance("0.3").equates(:json(each("12.3", "11.7", "12")), :json("12"))
  expect not tolerance("0.3").equates(:json(each("12.301", "11.699", "-12")), :json("12"))
  expect not tolerance(each("0", "0.000")).equates(:json("11.999999"), :json("12"))
}

test "other values are the same only if they're equal" {
  values: List<Value> = [
    :json("0"),
    :json(`"0"`),
    :json(`"1"`),
    :json("[0]"),
    :json("[1]"),
    :json("false"),
    :json(`{"b":0,"g":0,"r":0}`),
    :json(`{"b":1,"g":0,"r":0}`),
    :name("0"),
    :name("1"),
    :unset,
    :presence(true),
    :presence(false),
  ]

  for a in values {
    for b in values { expect tolerance("100").equates(a, b) == (a == b) }
  }
}

type Small = Int where -3 <= it <= 3

fn value_of(number: Small?) -> Value {
  if number is some(it) { :json("{it}") } else { :unset }
}

test "the extremes stand for all of the values" (numbers: List<Small?>, other: Small?, n: Small) {
  allowed = tolerance("{n.abs()}")
  values = numbers.map(it => value_of(it))
  expect allowed.extremes(values).all(it => allowed.equates(it, value_of(other)))
    == values.all(it => allowed.equates(it, value_of(other)))
  expect allowed.equates_all(values) == values.all(a => values.all(b => allowed.equates(a, b)))
}

test "closeness doesn't carry along a chain" {
  chain = ["4.01", "4", "4.02"].map(it => Value.json(it))
  expect tolerance("0.01").equates_all(chain[..2]) and not tolerance("0.01").equates_all(chain)
}
