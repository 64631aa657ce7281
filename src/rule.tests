// Each word is a choice on axis 0, and each of its letters is the value at a choice on axis 1.
fn by_first_axis(rows: Str) -> List<Group> {
  var observations = List<Observation>()
  for row, word in rows.words().list() {
    for column, letter in word.char_list() {
      observations.push(Observation { combination: [row, column], value: :json("{letter}") })
    }
  }

  Rule([0], observations).groups
}

test "a variant is compared only with those that share its governing choices" {
  groups = by_first_axis("aab bbb")
  expect groups[0].expected == Value.json("a")
  expect "{groups[0].siblings().map(it => it.combination)}" == "[[0, 0], [0, 1]]"
  expect "{groups[0].dissenters().map(it => it.combination)}" == "[[0, 2]]"
  expect groups.map(group => group.is_unanimous()) == [false, true]
}

test "without a majority, nothing is expected and nobody is blamed" {
  groups = by_first_axis(each("ab", "aabb", "aabc", "abc"))
  expect groups[0].expected is none and not groups[0].is_unanimous()
  expect groups[0].dissenters().is_empty() and groups[0].siblings().is_empty()
}
