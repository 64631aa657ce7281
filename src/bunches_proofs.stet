// What makes bunches right, and why it's enough to compare each number with the one before it.
part of bunches

spec fn has_chain(values: [Value], tolerance: Tolerance) -> Bool {
  any a in values {
    any b in values {
      any c in values {
        tolerance.are_same(a, b) and tolerance.are_same(b, c) and not tolerance.are_same(a, c)
      }
    }
  }
}

spec fn is_rising(values: [Value]) -> Bool {
  every j, later in values {
    every i in 0..=j { is_at_most(values[i], later) }
  }
}

// `lowest` gives numbers the lowest of their bunch. Only a chain takes one far from that, and two
// that are close never have different ones.
spec fn are_bunches(lowest: Map<Value, Value>, rising: [Value], tolerance: Tolerance) -> Bool {
  (every value, low in lowest {
    rising.has(low) and (tolerance.are_same(value, low) or has_chain(rising, tolerance))
  })
    and every a, a_low in lowest {
      every b, b_low in lowest { a_low == b_low or not tolerance.are_same(a, b) }
    }
}

proof fn links_go_through_previous(rising: [Value], at: Size, tolerance: Tolerance) {
  require not tolerance.is_exact(), is_rising(rising), at < rising.size
  claim every i in 0..at {
    if tolerance.are_same(rising[i], rising[at]) {
      tolerance.are_same(rising[i], rising[at - 1])
        and tolerance.are_same(rising[at - 1], rising[at])
    }
  } by {
    between_is_close(tolerance, rising[i], rising[at - 1], rising[at])
  }
}
