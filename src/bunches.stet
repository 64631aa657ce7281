// Sorts close numbers into bunches, so that rounding noise doesn't change what's learned.
import ./number { Number, is_higher }
import ./rule { Observation, Value }
import ./tolerance { Tolerance, between_is_close, is_at_most, number_in }

part bunches_proofs

// Replaces each number with the lowest of its bunch. A bunch goes on until a number is more than
// the margin above the one before it, so a chain of close numbers is one bunch however wide it is.
pub fn bunched(observations: [Observation], tolerance: Tolerance) -> List<Observation> {
  claim result.size == observations.size
  claim every at, it in result { it.combination == observations[at].combination }

  // Noise never tells two variants apart, and only a chain can join two that really differ.
  claim every i, a in observations {
    every j, b in observations {
      is_one = result[i].value == result[j].value
      if tolerance.are_same(a.value, b.value) {
        is_one
      } else {
        not is_one or has_chain(observations.map(it => it.value), tolerance)
      }
    }
  }

  if not tolerance.has_margin() { return copy observations }
  values = observations.map(it => it.value)
  rising = numbers_in_order(values)
  lowest = lowest_in_bunch(rising, tolerance)
  prove if has_chain(rising, tolerance) { has_chain(values, tolerance) }
  prove every it in observations { values.has(it.value) }

  observations.map(it => Observation { ..it, value: lowest.get(it.value) else it.value })
}

fn lowest_in_bunch(rising: [Value], tolerance: Tolerance) -> Map<Value, Value> {
  proved require not tolerance.is_exact() and is_rising(rising)
  claim every value: Value { result.has(value) == rising.has(value) }
  claim are_bunches(result, rising, tolerance)

  var lowest = Map<Value, Value>()
  for at, value in rising {
    invariant every it: Value { lowest.has(it) == rising[..at].has(it) }
    invariant are_bunches(lowest, rising, tolerance)

    proof links_go_through_previous(rising, at, tolerance)
    is_linked = at > 0 and tolerance.equates(rising[at - 1], value)
    lowest[value] = if is_linked { lowest[rising[at - 1]] } else { value }
  }

  lowest
}

fn numbers_in_order(values: [Value]) -> List<Value> {
  claim is_rising(result)
  claim every value: Value {
    result.has(value) == (values.has(value) and number_in(value) is not none)
  }

  distinct = Set.of(values).keys()
  var numbers = distinct.filter_map(value => (value, try number_in(value)))

  numbers.sort_with((a, b) => b.1.is_above(a.1))
  prove every it in numbers { values.has(it.0) and number_in(it.0) == it.1 }
  prove every value in distinct {
    number_in(value) is none or any it in numbers { it.0 == value }
  }

  check_order(numbers)
  rising = numbers.map(it => it.0)
  prove every it in numbers { rising.has(it.0) }
  prove every value in rising { values.has(value) and number_in(value) is not none }
  rising
}

// The sort's own claim needs a comparison that's known to return, and a huge number's isn't.
fn check_order(numbers: [(Value, Number)]) {
  claim every j in 0..numbers.size {
    every i in 0..=j { not is_higher(numbers[i].1, numbers[j].1) }
  }

  for at, it in numbers {
    if at > 0 and numbers[at - 1].1.is_above(it.1) { panic("they were just sorted") }
  }
}
