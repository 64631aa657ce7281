// Pairs the items of two lists without changing their order. A plain diff won't do for layers: if
// the first of three named "Dot" is renamed, it slides the other two along by one.
import ./fit { Fit }

// A pair, or an item that's left over, by position.
pub type Step = both(left: Size, right: Size) | left(Size) | right(Size)

pub spec fn lefts_in(steps: [Step]) -> Int { steps.count(step => step is not :right(_)) }

pub spec fn rights_in(steps: [Step]) -> Int { steps.count(step => step is not :left(_)) }

// The step takes the next item of one list or of both, once so many have been taken.
pub spec fn is_next(step: Step, lefts: Int, rights: Int) -> Bool {
  match step {
    :both(left, right) => left == lefts and right == rights
    :left(left) => left == lefts
    :right(right) => right == rights
  }
}

// The steps take each item of both lists once, in order.
pub spec fn covers_both(steps: [Step], left_size: Int, right_size: Int) -> Bool {
  lefts_in(steps) == left_size
    and rights_in(steps) == right_size
    and every at, step in steps { is_next(step, lefts_in(steps[..at]), rights_in(steps[..at])) }
}

// Pairs each item with the one in the same position.
pub fn one_to_one(size: Size) -> List<Step> {
  claim covers_both(result, size, size)

  var steps = List<Step>()
  for at in 0..size { steps.push(:both(at, at)) }

  steps
}

// Covers both lists, with the best total fit. `fit_of` returns none for items that can't be paired.
pub fn best_in_order(
  left_size: Size,
  right_size: Size,
  fit_of: fn(Size, Size) -> Fit?,
) -> List<Step> {
  claim covers_both(result, left_size, right_size)

  // best[i][j] is the best total for the left items from i on, and the right items from j on.
  var best = List.filled(left_size + 1, List.filled(right_size + 1, Fit {}))
  for i in reverse 0..left_size {
    invariant has_empty_edges(best, left_size, right_size)

    for j in reverse 0..right_size {
      best[i][j] = max(best[i + 1][j], best[i][j + 1])
      if fit_of(i, j) is some(pair) { best[i][j] = max(best[i][j], pair.plus(best[i + 1][j + 1])) }
    }
  }

  var steps = List<Step>(), left = 0, right = 0
  while left < left_size or right < right_size {
    invariant 0 <= left <= left_size and 0 <= right <= right_size
    invariant covers_both(steps, left, right)

    if left < left_size and best[left][right] == best[left + 1][right] {
      steps.push(:left(left))
      left += 1
    } else if right < right_size and best[left][right] == best[left][right + 1] {
      steps.push(:right(right))
      right += 1
    } else {
      steps.push(:both(left, right))
      left += 1
      right += 1
    }
  }

  steps
}

// Once either list has run out, nothing more can be paired.
spec fn has_empty_edges(best: [List<Fit>], left_size: Size, right_size: Size) -> Bool {
  best.size == left_size + 1
    and (every row in best { row.size == right_size + 1 and row[right_size] == Fit {} })
    and every it in best[left_size] { it == Fit {} }
}
