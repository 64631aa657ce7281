// Finds the combinations that are missing. They come in blocks, such as all those with Size=Large
// and State=Loading, since a sparse component may lack far too many to list.
import ./grid { Axis, Combination, is_on }
import ./selection { Pick, Selection, covers, only }

pub spec fn any_covers(selections: [Selection], combination: Combination) -> Bool {
  any selection in selections { covers(selection, combination) }
}

pub fn find_gaps(axes: [Axis], drawn: [Combination], impossible: [Selection]) -> List<Selection> {
  require drawn.all(it => it.size == axes.size)

  // A combination is missing when, and only when, it's neither drawn nor impossible.
  claim every it: Combination {
    if is_on(axes, it) {
      any_covers(result, it) == not (drawn.has(it) or any_covers(impossible, it))
    }
  }

  uncovered(axes, only_each(drawn) + impossible)
}

fn only_each(drawn: [Combination]) -> List<Selection> {
  claim every it: Combination {
    if drawn.all(other => other.size == it.size) { any_covers(result, it) == drawn.has(it) }
  }

  drawn.map(combination => only(combination))
}

fn uncovered(axes: [Axis], taken: [Selection]) -> List<Selection> {
  claim every it: Combination {
    if is_on(axes, it) { any_covers(result, it) == not any_covers(taken, it) }
  }

  if taken.is_empty() { return [[]] }
  if taken.any(selection => selection.is_empty()) { return [] }

  axis = emptiest_axis(axes, taken)
  var gaps = List<Selection>()
  for choice in 0..axes[axis].choices.size {
    invariant every it: Combination {
      if is_on(axes, it) {
        any_covers(gaps, it) == (it[axis] < choice and not any_covers(taken, it))
      }
    }

    pick = Pick { axis, choice }
    gaps.append(narrowed(uncovered(axes, given(taken, pick)), pick))
  }

  gaps
}

// What the selections still ask for once this pick is made.
fn given(selections: [Selection], pick: Pick) -> List<Selection> {
  claim every it: Combination {
    if pick.is_in(it) { any_covers(result, it) == any_covers(selections, it) }
  }

  selections
    .filter(selection => selection.all(other => other.axis != pick.axis or other == pick))
    .map(selection => selection.filter(other => other.axis != pick.axis))
}

fn narrowed(selections: [Selection], pick: Pick) -> List<Selection> {
  claim every it: Combination {
    any_covers(result, it) == (pick.is_in(it) and any_covers(selections, it))
  }

  selections.map(selection => selection + [pick])
}

// Splitting where a choice is least filled keeps the blocks large. Any axis that's mentioned would
// give the same combinations, so an estimate will do.
fn emptiest_axis(axes: [Axis], taken: [Selection]) -> Size {
  var total = 0.0, shares = Map<Size, List<F64>>()
  for selection in taken {
    var share = 1.0
    for pick in selection { share /= F64(axes[pick.axis].choices.size) }
    total += share
    for pick in selection {
      edit by_choice =
        shares.get_or_insert_by(pick.axis, () => List.filled(axes[pick.axis].choices.size, 0.0))
      by_choice[pick.choice] += share
    }
  }

  // A selection that leaves an axis free fills each of its choices alike.
  fills = shares.map((axis, by_choice) => {
    least = by_choice.min() else panic("an axis has a choice")
    (total - by_choice.sum() + least * F64(by_choice.size), axis)
  })

  (_, axis) = fills.min() else panic("a selection has a pick")
  axis
}
