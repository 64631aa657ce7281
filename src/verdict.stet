// Decides every Odd and Split finding. Deliberate exceptions and rounding noise are let off here,
// once a group's expected value is settled, so they can't change it.
import ./acceptance { Exception, is_covered }
import ./rule { Group, Observation, Value }
import ./tolerance { Tolerance }

// What's left of a group's finding. `hidden` has the covered variants that were taken out of it, or
// that went with it.
pub data Verdict { is_reported: Bool, blamed: List<Observation>, hidden: List<Observation> }

pub fn Verdict.new(group: Group, exceptions: [Exception], tolerance: Tolerance) -> Verdict {
  // An Odd finding loses just its noise and its covered variants, and goes if nobody is left.
  claim if group.expected is some(expected) {
    off = group.dissenters().filter(it => not tolerance.equates(it.value, expected))
    result.blamed == off.filter(it => not is_covered(it, exceptions))
      and result.hidden == off.filter(it => is_covered(it, exceptions))
      and result.is_reported == (result.blamed.size > 0)
  }

  // A Split blames nobody, and goes just if its uncovered variants agree.
  claim if group.expected is none {
    result.blamed.is_empty()
      and result.is_reported == have_open_dispute(group.members, exceptions, tolerance)
      and result.hidden == hidden_by_split(group.members, exceptions, tolerance)
  }

  // A Split never goes in silence: the variants that aren't listed as accepted agree.
  claim if group.expected is none and not result.is_reported {
    agree_but_for(result.hidden, group.members, tolerance)
  }

  // Whatever is accepted, nobody new is blamed, and nobody else is let off but for noise.
  claim every it in result.blamed { group.dissenters().has(it) }
  claim if group.expected is some(expected) {
    every it in group.members {
      tolerance.are_same(it.value, expected)
        or is_covered(it, exceptions)
        or (result.is_reported and result.blamed.has(it))
    }
  }

  // No dispute between two other variants is lost, unless both are close to the expected value.
  claim if tolerance.is_exact() and have_open_dispute(group.members, exceptions, tolerance) {
    result.is_reported
  }

  // With no tolerance, a Split that goes lists each of its covered variants.
  claim if tolerance.is_exact() and group.expected is none and not result.is_reported {
    every it in group.members { result.hidden.has(it) == is_covered(it, exceptions) }
  }

  // With nothing accepted and no tolerance, each disagreement is reported in full.
  claim if exceptions.is_empty() { result.hidden.is_empty() }
  claim if exceptions.is_empty() and tolerance.is_exact() {
    result.is_reported == not group.is_unanimous() and result.blamed == group.dissenters()
  }

  expected = group.expected else return judge_split(group.members, exceptions, tolerance)

  odd = group.dissenters().filter(it => not tolerance.equates(it.value, expected))
  blamed = odd.filter(it => not is_covered(it, exceptions))
  hidden = odd.filter(it => is_covered(it, exceptions))
  Verdict { is_reported: not blamed.is_empty(), blamed, hidden }
}

// A Split is shown whole or not at all.
fn judge_split(members: [Observation], exceptions: [Exception], tolerance: Tolerance) -> Verdict {
  claim result.blamed.is_empty()
    and result.is_reported == have_open_dispute(members, exceptions, tolerance)
  claim result.hidden == hidden_by_split(members, exceptions, tolerance)
  claim result.is_reported or agree_but_for(result.hidden, members, tolerance)

  rest = members.filter(it => not is_covered(it, exceptions))
  if not agree(rest, tolerance) { return Verdict { is_reported: true, blamed: [], hidden: [] } }
  if agree(members, tolerance) {
    return Verdict { is_reported: false, blamed: [], hidden: [] }
  }

  uncovered = rest.map(it => it.value)
  values = members.map(it => it.value)
  noise = noise_around(uncovered, values, tolerance)
  hidden = members.filter(it => is_covered(it, exceptions) and not noise.has(it.value))
  prove every it in members { values.has(it.value) }
  prove every it in members {
    noise.has(it.value) == is_noise(it.value, uncovered, values, tolerance)
  }

  prove every it in members { is_covered(it, exceptions) or uncovered.has(it.value) }
  prove every it in members {
    is_covered(it, exceptions) or is_near(it.value, uncovered, tolerance)
  }

  prove every it in members { hidden.has(it) or is_near(it.value, uncovered, tolerance) }
  prove every it in members {
    hidden.has(it) or uncovered.has(it.value) or near_ones_agree(uncovered, values, tolerance)
  }

  prove not have_open_dispute(members, exceptions, tolerance)
  prove have_open_dispute(members, [], tolerance)
  prove every it in members {
    noise.has(it.value) == is_noise_in(it, members, exceptions, tolerance)
  }

  Verdict { is_reported: false, blamed: [], hidden }
}

// Finds the other values that could join the uncovered ones without bringing the Split back.
fn noise_around(uncovered: [Value], values: [Value], tolerance: Tolerance) -> Set<Value> {
  claim every value in values {
    result.has(value) == is_noise(value, uncovered, values, tolerance)
  }

  ends = tolerance.extremes(uncovered)
  near = values.filter(value => ends.all(end => tolerance.equates(value, end)))
  if tolerance.equates_all(near) { Set.of(near).difference(Set.of(uncovered)) } else { Set() }
}

fn agree(members: [Observation], tolerance: Tolerance) -> Bool {
  claim result == every a in members {
    every b in members { tolerance.are_same(a.value, b.value) }
  }

  tolerance.equates_all(members.map(it => it.value))
}

spec fn have_open_dispute(
  members: [Observation],
  exceptions: [Exception],
  tolerance: Tolerance,
) -> Bool {
  any a in members {
    any b in members {
      not tolerance.are_same(a.value, b.value)
        and not is_covered(a, exceptions)
        and not is_covered(b, exceptions)
    }
  }
}

spec fn is_near(value: Value, uncovered: [Value], tolerance: Tolerance) -> Bool {
  every it in uncovered { tolerance.are_same(value, it) }
}

spec fn near_ones_agree(uncovered: [Value], values: [Value], tolerance: Tolerance) -> Bool {
  every a in values {
    every b in values {
      if is_near(a, uncovered, tolerance) and is_near(b, uncovered, tolerance) {
        tolerance.are_same(a, b)
      }
    }
  }
}

// The value is the same as each uncovered one but equal to none, and all that are so near agree.
spec fn is_noise(value: Value, uncovered: [Value], values: [Value], tolerance: Tolerance) -> Bool {
  opaque
  not uncovered.has(value)
    and is_near(value, uncovered, tolerance)
    and near_ones_agree(uncovered, values, tolerance)
}

// A Split that goes takes its covered variants with it, but for noise. If they all agree, there was
// none to hide.
spec fn hidden_by_split(
  members: [Observation],
  exceptions: [Exception],
  tolerance: Tolerance,
) -> [Observation] {
  if have_open_dispute(members, exceptions, tolerance) { return [] }
  if not have_open_dispute(members, [], tolerance) { return [] }

  members.filter(
    it => is_covered(it, exceptions) and not is_noise_in(it, members, exceptions, tolerance)
  )
}

spec fn is_noise_in(
  member: Observation,
  members: [Observation],
  exceptions: [Exception],
  tolerance: Tolerance,
) -> Bool {
  opaque
  uncovered = members.filter(it => not is_covered(it, exceptions)).map(it => it.value)
  is_noise(member.value, uncovered, members.map(it => it.value), tolerance)
}

spec fn agree_but_for(hidden: [Observation], members: [Observation], tolerance: Tolerance) -> Bool {
  every a in members {
    every b in members {
      hidden.has(a) or hidden.has(b) or tolerance.are_same(a.value, b.value)
    }
  }
}
