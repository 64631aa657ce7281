// Learns which axes govern a property, by finding the shortest account of its values.
//
// An account is a usual value, a line for each group that has another, and a line for each variant
// that isn't with its group's majority. Each axis after the first costs a line too, or any slip
// could be explained away by a rule that's narrow enough.
//
// That overcharges for a choice such as State=Disabled, whose axis multiplies the groups although
// only one of its choices matters. So such axes are added afterward.
import ./rule { Observation, Rule }
import ./selection { Pick, only }
import ./vote

// How many sets of axes of each size are extended. Eight axes have at most 70 sets of one size, so
// up to there every set is tried.
const beam_width = 70

// Two slips may well share a choice by chance.
const fewest_for_a_rule = 3

// `groups` hold positions in the observations.
data Candidate { axes: List<Size>, groups: List<List<Size>>, lines: Int, exceptions: Int }

fn Candidate.new(
  take axes: List<Size>,
  take groups: List<List<Size>>,
  values: [Size],
) -> Candidate {
  var groups_with = Map<Size, Int>(), exceptions = values.size
  for group in groups {
    votes = group.map(at => values[at])
    majority = vote.strict_majority(votes) else continue
    groups_with.increment(majority)
    exceptions -= votes.count(value => value == majority)
  }

  counts = groups_with.values()
  unusual_groups = counts.sum() - (counts.max() else 0)
  lines = unusual_groups + exceptions + max(axes.size - 1, 0)
  Candidate { axes, groups, lines, exceptions }
}

// What more than a third of the variants break isn't a pattern.
fn Candidate.is_broken(self, variant_count: Size) -> Bool { 3 * @exceptions > variant_count }

// Lower is better. Of two equally short accounts, the one that accuses fewer variants wins.
fn Candidate.rank(self, variant_count: Size) -> (Bool, Int, Int, Size, List<Size>) {
  (@is_broken(variant_count), @lines, @exceptions, @axes.size, @axes)
}

// The most axes that it can take to beat this. A longer account beats only a broken one, and even
// then each of its axes has to set another variant apart.
fn Candidate.most_axes_to_beat(self, variant_count: Size) -> Int {
  if @is_broken(variant_count) { variant_count - 1 } else { @lines + 1 }
}

pub fn governing_axes(observations: [Observation]) -> List<Size> {
  briefest = briefest_account(observations)
  if briefest.exceptions < fewest_for_a_rule { return briefest.axes }

  var axes = briefest.axes
  while overlooked_axis(axes, observations) is some(axis) { axes = (axes + [axis]).sorted() }

  axes
}

// Finds an axis with a choice whose variants mostly dissent. It's never one of `axes`, since the
// dissenters are a minority of each group.
fn overlooked_axis(axes: [Size], observations: [Observation]) -> Size? {
  totals = count_choices(observations)
  dissent = count_choices(Rule(axes, observations).groups.flat_map(group => group.dissenters()))
  suspects = dissent.filter_map((pick, count) => {
    if count >= fewest_for_a_rule and 2 * count > totals[pick] { (-count, pick.axis) } else { none }
  })

  (_, axis) = try suspects.min()
  axis
}

fn count_choices(observations: [Observation]) -> Map<Pick, Int> {
  var counts = Map<Pick, Int>()
  for it in observations {
    for pick in only(it.combination) { counts.increment(pick) }
  }

  counts
}

fn briefest_account(observations: [Observation]) -> Candidate {
  values = number_values(observations)
  varying = varying_axes(observations)
  var best = Candidate([], [List.filled_by(values.size, at => Size(at))], values)
  var beam: List<Candidate> = [best]

  while best.lines > 0 and beam.first() is some(leader) {
    if leader.axes.size >= best.most_axes_to_beat(values.size) { break }
    beam = extend(beam, varying, observations, values)
    beam.sort_by(candidate => candidate.rank(values.size))
    beam.truncate(beam_width)
    if beam.first() is some(next) and next.rank(values.size) < best.rank(values.size) {
      best = next
    }
  }

  best
}

// Returns every candidate that has one more axis than one of these.
fn extend(
  beam: [Candidate],
  varying: [Size],
  observations: [Observation],
  values: [Size],
) -> List<Candidate> {
  var extended = List<Candidate>(), tried = Set<List<Size>>()
  for candidate in beam {
    for axis in varying {
      axes = (candidate.axes + [axis]).sorted()
      if candidate.axes.has(axis) or tried.has(axes) { continue }
      tried.add(axes)
      groups = candidate.groups.flat_map(group => {
        group.group_by(at => observations[at].combination[axis]).values()
      })

      extended.push(Candidate(axes, groups, values))
    }
  }

  extended
}

// Gives equal values equal numbers, which are quicker to compare.
fn number_values(observations: [Observation]) -> List<Size> {
  var numbers = Map<rule.Value, Size>()
  observations.map(it => numbers.get_or_insert(it.value, numbers.size))
}

fn varying_axes(observations: [Observation]) -> List<Size> {
  first = observations.first() else return []
  List
    .filled_by(first.combination.size, axis => Size(axis))
    .filter(axis => observations.any(it => it.combination[axis] != first.combination[axis]))
}
