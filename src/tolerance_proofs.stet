// Why two numbers can stand for all of those that lie between them.
part of tolerance

spec fn lies_between(value: Value, low: Number, high: Number) -> Bool {
  number_in(value) is some(it) and not is_higher(low, it) and not is_higher(it, high)
}

pub spec fn is_at_most(a: Value, b: Value) -> Bool {
  number_in(a) is some(low) and number_in(b) is some(high) and not is_higher(low, high)
}

pub proof fn sameness_is_mutual(tolerance: Tolerance, a: Value, b: Value) {
  about tolerance.are_same(a, b)
  claim tolerance.are_same(a, b) == tolerance.are_same(b, a)
}

proof fn ends_stand_for_all(
  tolerance: Tolerance,
  values: [Value],
  lowest: Value,
  highest: Value,
  low: Number,
  high: Number,
) {
  require number_in(lowest) == low, number_in(highest) == high, not tolerance.is_exact()
  require every it in values { lies_between(it, low, high) }
  claim every other: Value {
    every it in values {
      if tolerance.are_same(other, lowest) and tolerance.are_same(other, highest) {
        tolerance.are_same(other, it)
      }
    }
  } by {
    ends_stand_in(tolerance, other, it, lowest, highest, low, high)
  }
}

proof fn ends_stand_in(
  tolerance: Tolerance,
  other: Value,
  it: Value,
  lowest: Value,
  highest: Value,
  low: Number,
  high: Number,
) {
  require number_in(lowest) == low, number_in(highest) == high, lies_between(it, low, high)
  require not tolerance.is_exact()
  claim if tolerance.are_same(other, lowest) and tolerance.are_same(other, highest) {
    tolerance.are_same(other, it)
  }

  if tolerance.margin is some(margin)
      and number_in(other) is some(outer)
      and number_in(it) is some(inner) {
    number.an_end_is_further(inner, low, high, outer, margin)
    number.nothing_exceeds_itself(outer, margin)
  }
}

pub proof fn between_is_close(tolerance: Tolerance, lowest: Value, it: Value, highest: Value) {
  require not tolerance.is_exact(), is_at_most(lowest, it), is_at_most(it, highest)
  claim if tolerance.are_same(lowest, highest) {
    tolerance.are_same(lowest, it) and tolerance.are_same(it, highest)
  }

  if number_in(lowest) is some(low) and number_in(highest) is some(high) {
    ends_stand_in(tolerance, lowest, it, lowest, highest, low, high)
    ends_stand_in(tolerance, highest, it, lowest, highest, low, high)
  }
}
