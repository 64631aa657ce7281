// Says which values count as the same, when numbers may have rounding noise.
import ./number { Number, is_beyond, is_higher }
import ./rule { Value }

part tolerance_option, tolerance_proofs

// `margin` is the most that two numbers may differ by. With none, every value is compared exactly.
pub type Tolerance { written: Text, margin: Number? }
  where margin is not some(it) or not it.coefficient.negative

pub fn Tolerance.exact() -> Tolerance { Tolerance { written: "0", margin: none } }

pub fn Tolerance.has_margin(self) -> Bool { @margin is not none }

pub spec fn Tolerance.is_exact(self) -> Bool { @margin is none }

// The values are equal, or they're numbers and neither is more than the margin above the other.
pub spec fn Tolerance.are_same(self, a: Value, b: Value) -> Bool {
  opaque

  claim result or a != b
  claim if @is_exact() { result == (a == b) }

  a == b
    or (@margin is some(margin)
      and number_in(a) is some(first)
      and number_in(b) is some(second)
      and not is_beyond(first, second, margin)
      and not is_beyond(second, first, margin))
}

pub fn Tolerance.equates(self, a: Value, b: Value) -> Bool {
  claim result == @are_same(a, b)

  if a == b { return true }
  margin = @margin else return false
  first = number_in(a) else return false
  second = number_in(b) else return false
  not first.exceeds(second, margin) and not second.exceeds(first, margin)
}

// Returns true if every two of the values count as the same.
pub fn Tolerance.equates_all(self, values: [Value]) -> Bool {
  claim result == every a in values {
    every b in values { @are_same(a, b) }
  }

  ends = @extremes(values)
  ends.all(a => ends.all(b => @equates(a, b)))
}

// Picks at most two of the values, so that whatever is the same as those is the same as them all.
// That saves comparing every pair.
pub fn Tolerance.extremes(self, values: [Value]) -> List<Value> {
  claim every end in result { values.has(end) }
  claim every other: Value {
    if every end in result { @are_same(other, end) } {
      every it in values { @are_same(other, it) }
    }
  }

  first = values.first() else return []
  if @margin is none { return with_another(first, values) }
  var low = number_in(first) else return with_another(first, values)
  var high = low, lowest = first, highest = first
  for at, value in values {
    // This is why the two ends can stand for the rest.
    invariant every it in values[..at] { lies_between(it, low, high) }

    next = number_in(value) else return with_another(value, values)
    if low.is_above(next) { (lowest, low) = (value, next) }
    if next.is_above(high) { (highest, high) = (value, next) }
  }

  proof ends_stand_for_all(self, values, lowest, highest, low, high)
  [lowest, highest]
}

// A value that's compared exactly is the same only as itself, so any other one settles the matter.
fn with_another(exact: Value, values: [Value]) -> List<Value> {
  if values.first_where(it => it != exact) is some(other) { [exact, other] } else { [exact] }
}

pub fn number_in(value: Value) -> Number? {
  :json(text) = value else return none
  Number.parse(text)
}
