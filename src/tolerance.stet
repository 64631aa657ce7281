// Says which values count as the same, when numbers may have rounding noise.
import ./number { Number }
import ./rule { Value }

// `margin` is the most that two numbers may differ by. With none, every value is compared exactly.
pub type Tolerance { written: Text, margin: Number? }

pub Tolerance is Shown {
  fn text(self) -> Text { @written }
}

pub Tolerance is FromText {
  misfit = "must be a plain decimal that isn't negative, such as 0.01"

  fn read(text: Str) -> Tolerance? {
    (whole, fraction) = text.cut('.')
    if not are_digits(whole) or not are_digits(fraction else "0") { return none }
    margin = try Number.parse(text)
    Tolerance { written: text, margin: if margin.coefficient.is_zero() { none } else { margin } }
  }
}

fn are_digits(text: Str) -> Bool { not text.is_empty() and text.bytes.all(it => it.is_digit()) }

pub fn Tolerance.exact() -> Tolerance { Tolerance { written: "0", margin: none } }

pub spec fn Tolerance.is_exact(self) -> Bool { @margin is none }

pub fn Tolerance.equates(self, a: Value, b: Value) -> Bool {
  if a == b { return true }
  margin = @margin else return false
  first = number_in(a) else return false
  second = number_in(b) else return false
  not first.exceeds(second, margin) and not second.exceeds(first, margin)
}

// Returns true if every two of the values count as the same.
pub fn Tolerance.equates_all(self, values: [Value]) -> Bool {
  ends = @extremes(values)
  ends.all(a => ends.all(b => @equates(a, b)))
}

// Picks at most two of the values, so that whatever is the same as those is the same as them all.
// That saves comparing every pair.
pub fn Tolerance.extremes(self, values: [Value]) -> List<Value> {
  var lowest: (Value, Number)? = none, highest: (Value, Number)? = none
  for value in values {
    if @margin is none { return with_another(value, values) }
    number = number_in(value) else return with_another(value, values)
    if lowest is not some((_, low)) or low.exceeds(number, Number.zero()) {
      lowest = (value, number)
    }

    if highest is not some((_, high)) or number.exceeds(high, Number.zero()) {
      highest = (value, number)
    }
  }

  [lowest, highest].filter_map(it => it.map(end => end.0))
}

// A value that's compared exactly is the same only as itself, so any other one settles the matter.
fn with_another(exact: Value, values: [Value]) -> List<Value> {
  if values.first_where(it => it != exact) is some(other) { [exact, other] } else { [exact] }
}

fn number_in(value: Value) -> Number? {
  :json(text) = value else return none
  Number.parse(text)
}
