// The rules for learning, worked out in the slowest and most obvious way. This shares no code with
// the checker, so that one slip can't change both.
import ./rule { Observation, Value }

pub fn majority_of(members: [Observation]) -> Value? {
  for member in members {
    if 2 * members.count(it => it.value == member.value) > members.size { return member.value }
  }

  none
}

pub fn groups_on(axes: [Size], observations: [Observation]) -> List<List<Observation>> {
  observations.group_by(it => axes.map(axis => it.combination[axis])).values()
}

// `lines` counts the special cases, the exceptions and the axes after the first.
data Account { axes: List<Size>, is_broken: Bool, lines: Int, exceptions: Int }

fn account_by(axes: [Size], observations: [Observation]) -> Account {
  var majorities = List<Value>(), exceptions = 0
  for group in groups_on(axes, observations) {
    majority = majority_of(group)
    exceptions += group.count(it => majority != it.value)
    if majority is some(value) { majorities.push(value) }
  }

  usual = majorities.map(value => majorities.count(it => it == value)).max() else 0
  lines = majorities.size - usual + exceptions + max(axes.size - 1, 0)
  Account { axes, is_broken: exceptions > observations.size / 3, lines, exceptions }
}

// Has an account for every set of axes, with the best first.
fn ranked_accounts(axis_count: Size, observations: [Observation]) -> List<Account> {
  var sets: List<List<Size>> = [[]]
  for axis in 0..axis_count { sets.append(sets.map(axes => axes + [Size(axis)])) }
  sets
    .map(axes => account_by(axes, observations))
    .sorted_by(it => (it.is_broken, it.lines, it.exceptions, it.axes.size, it.axes[..]))
}

pub fn governing_axes(axis_count: Size, observations: [Observation]) -> List<Size> {
  var axes = ranked_accounts(axis_count, observations)[0].axes
  loop {
    blamed = groups_on(axes, observations).flat_map(group => {
      group.filter(it => majority_of(group) is some(value) and value != it.value)
    })

    var worst: Size? = none, most = 2
    for axis in 0..axis_count {
      for choice, holders in observations.group_by(it => it.combination[axis]) {
        count = blamed.count(it => it.combination[axis] == choice)
        if count > most and count > holders.size / 2 {
          worst = axis
          most = count
        }
      }
    }

    axes.push(worst else return axes.sorted())
  }
}
