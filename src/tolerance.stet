// Says which values count as the same, when numbers may have rounding noise.
import ./number { Number, is_beyond, is_higher }
import ./rule { Observation, Value }

// `margin` is the most that two numbers may differ by. With none, every value is compared exactly.
pub type Tolerance { written: Text, margin: Number? }
  where margin is not some(it) or not it.coefficient.negative

pub Tolerance is Shown {
  fn text(self) -> Text { @written }
}

pub Tolerance is FromText {
  misfit = "must be a plain decimal that isn't negative, such as 0.01"

  fn read(text: Str) -> Tolerance? {
    (whole, fraction) = text.cut('.')
    if not are_digits(whole) or not are_digits(fraction else "0") { return none }
    margin = try Number.parse(text)
    Tolerance { written: text, margin: if margin.coefficient.is_zero() { none } else { margin } }
  }
}

fn are_digits(text: Str) -> Bool { not text.is_empty() and text.bytes.all(it => it.is_digit()) }

pub fn Tolerance.exact() -> Tolerance { Tolerance { written: "0", margin: none } }

pub spec fn Tolerance.is_exact(self) -> Bool { @margin is none }

// The values are equal, or they're numbers and neither is more than the margin above the other.
pub spec fn Tolerance.are_same(self, a: Value, b: Value) -> Bool {
  opaque

  claim result or a != b
  claim if @is_exact() { result == (a == b) }

  a == b
    or (@margin is some(margin)
      and number_in(a) is some(first)
      and number_in(b) is some(second)
      and not is_beyond(first, second, margin)
      and not is_beyond(second, first, margin))
}

pub fn Tolerance.equates(self, a: Value, b: Value) -> Bool {
  claim result == @are_same(a, b)

  if a == b { return true }
  margin = @margin else return false
  first = number_in(a) else return false
  second = number_in(b) else return false
  not first.exceeds(second, margin) and not second.exceeds(first, margin)
}

// Returns true if every two of the values count as the same.
pub fn Tolerance.equates_all(self, values: [Value]) -> Bool {
  claim result == every a in values {
    every b in values { @are_same(a, b) }
  }

  ends = @extremes(values)
  ends.all(a => ends.all(b => @equates(a, b)))
}

// Picks at most two of the values, so that whatever is the same as those is the same as them all.
// That saves comparing every pair.
pub fn Tolerance.extremes(self, values: [Value]) -> List<Value> {
  claim every end in result { values.has(end) }
  claim every other: Value {
    if every end in result { @are_same(other, end) } {
      every it in values { @are_same(other, it) }
    }
  }

  first = values.first() else return []
  if @margin is none { return with_another(first, values) }
  var low = number_in(first) else return with_another(first, values)
  var high = low, lowest = first, highest = first
  for at, value in values {
    invariant values.has(lowest) and number_in(lowest) == low
    invariant values.has(highest) and number_in(highest) == high

    // This is why the two ends can stand for the rest.
    invariant every it in values[..at] { lies_between(it, low, high) }

    next = number_in(value) else return with_another(value, values)
    if low.is_above(next) { (lowest, low) = (value, next) }
    if next.is_above(high) { (highest, high) = (value, next) }
  }

  prove every other: Value {
    every it in values {
      if @are_same(other, lowest) and @are_same(other, highest) { @are_same(other, it) }
    }
  } by {
    ends_stand_in(self, other, it, lowest, highest, low, high)
  }

  [lowest, highest]
}

spec fn lies_between(value: Value, low: Number, high: Number) -> Bool {
  number_in(value) is some(it) and not is_higher(low, it) and not is_higher(it, high)
}

// A value that's compared exactly is the same only as itself, so any other one settles the matter.
fn with_another(exact: Value, values: [Value]) -> List<Value> {
  if values.first_where(it => it != exact) is some(other) { [exact, other] } else { [exact] }
}

// Replaces each number with the lowest of its bunch. A bunch goes on until a number is more than
// the margin above the one before it, so a chain of close numbers is one bunch however wide it is.
pub fn Tolerance.bunched(self, observations: [Observation]) -> List<Observation> {
  claim result.size == observations.size
  claim every at, it in result { it.combination == observations[at].combination }

  // Noise never tells two variants apart, and only a chain can join two that really differ.
  claim every i, a in observations {
    every j, b in observations {
      is_one = result[i].value == result[j].value
      if @are_same(a.value, b.value) {
        is_one
      } else {
        not is_one or @has_chain(observations.map(it => it.value))
      }
    }
  }

  if @margin is none { return copy observations }
  values = observations.map(it => it.value)
  rising = numbers_in_order(values)
  lowest = @lowest_in_bunch(rising)
  prove if @has_chain(rising) { @has_chain(values) }
  prove every it in observations { values.has(it.value) }

  observations.map(it => Observation { ..it, value: lowest.get(it.value) else it.value })
}

spec fn Tolerance.has_chain(self, values: [Value]) -> Bool {
  any a in values {
    any b in values {
      any c in values { @are_same(a, b) and @are_same(b, c) and not @are_same(a, c) }
    }
  }
}

fn Tolerance.lowest_in_bunch(self, rising: [Value]) -> Map<Value, Value> {
  proved require not @is_exact() and is_rising(rising)
  claim every value: Value { result.has(value) == rising.has(value) }
  claim every value, low in result {
    rising.has(low) and (@are_same(value, low) or @has_chain(rising))
  }

  claim every a, a_low in result {
    every b, b_low in result { a_low == b_low or not @are_same(a, b) }
  }

  var lowest = Map<Value, Value>()
  for at, value in rising {
    invariant every it: Value { lowest.has(it) == rising[..at].has(it) }
    invariant every it, low in lowest {
      rising.has(low) and (@are_same(it, low) or @has_chain(rising))
    }

    invariant every a, a_low in lowest {
      every b, b_low in lowest { a_low == b_low or not @are_same(a, b) }
    }

    prove every i in 0..at {
      if @are_same(rising[i], value) {
        @are_same(rising[i], rising[at - 1]) and @are_same(rising[at - 1], value)
      }
    } by {
      between_is_close(self, rising[i], rising[at - 1], value)
    }

    is_linked = at > 0 and @equates(rising[at - 1], value)
    lowest[value] = if is_linked { lowest[rising[at - 1]] } else { value }
  }

  lowest
}

fn numbers_in_order(values: [Value]) -> List<Value> {
  claim is_rising(result)
  claim every value: Value {
    result.has(value) == (values.has(value) and number_in(value) is not none)
  }

  distinct = Set.of(values).keys()
  var numbers = distinct.filter_map(value => (value, try number_in(value)))

  numbers.sort_with((a, b) => b.1.is_above(a.1))
  prove every it in numbers { values.has(it.0) and number_in(it.0) == it.1 }
  prove every value in distinct {
    number_in(value) is none or any it in numbers { it.0 == value }
  }

  // The sort's own claim needs a comparison that's known to return, and a huge number's isn't.
  for at, it in numbers {
    invariant every j in 0..at {
      every i in 0..=j { not is_higher(numbers[i].1, numbers[j].1) }
    }

    if at > 0 and numbers[at - 1].1.is_above(it.1) { panic("they were just sorted") }
  }

  rising = numbers.map(it => it.0)
  prove every it in numbers { rising.has(it.0) }
  prove every value in rising { values.has(value) and number_in(value) is not none }
  prove every value in values { distinct.has(value) }
  rising
}

spec fn is_rising(values: [Value]) -> Bool {
  every j, later in values {
    every i in 0..=j { is_at_most(values[i], later) }
  }
}

spec fn is_at_most(a: Value, b: Value) -> Bool {
  number_in(a) is some(low) and number_in(b) is some(high) and not is_higher(low, high)
}

fn number_in(value: Value) -> Number? {
  :json(text) = value else return none
  Number.parse(text)
}

pub proof fn sameness_is_mutual(tolerance: Tolerance, a: Value, b: Value) {
  about tolerance.are_same(a, b)
  claim tolerance.are_same(a, b) == tolerance.are_same(b, a)
}

proof fn ends_stand_in(
  tolerance: Tolerance,
  other: Value,
  it: Value,
  lowest: Value,
  highest: Value,
  low: Number,
  high: Number,
) {
  require number_in(lowest) == low, number_in(highest) == high, lies_between(it, low, high)
  require not tolerance.is_exact()
  claim if tolerance.are_same(other, lowest) and tolerance.are_same(other, highest) {
    tolerance.are_same(other, it)
  }

  if tolerance.margin is some(margin)
      and number_in(other) is some(outer)
      and number_in(it) is some(inner) {
    number.an_end_is_further(inner, low, high, outer, margin)
    number.nothing_exceeds_itself(outer, margin)
  }
}

proof fn between_is_close(tolerance: Tolerance, lowest: Value, it: Value, highest: Value) {
  require not tolerance.is_exact(), is_at_most(lowest, it), is_at_most(it, highest)
  claim if tolerance.are_same(lowest, highest) {
    tolerance.are_same(lowest, it) and tolerance.are_same(it, highest)
  }

  if number_in(lowest) is some(low) and number_in(highest) is some(high) {
    ends_stand_in(tolerance, lowest, it, lowest, highest, low, high)
    ends_stand_in(tolerance, highest, it, lowest, highest, low, high)
  }
}
