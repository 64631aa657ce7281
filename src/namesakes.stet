// The rule for namesakes, which are layers that share a name and a parent, as in a row of dots.
//
// If a variant has fewer of them, their name can't tell which it lacks. Their kinds and values have
// to, so they're fitted to the columns like any other layers, with four additions. Those are below,
// in the order in which they apply.

// 1. Of equally common rows, the longest series is lined up first, since only it shows what each of
// its items is like. This counts the layers that carry on a series, such as "Dot Dot" or
// "Step Line Step Line".
pub fn series_length(lineup: [Text]) -> Int {
  var neighbors = Set<(Text, Text)>(), length = 0
  for at in 1..lineup.size {
    pair = (copy lineup[at - 1], copy lineup[at])
    if pair.0 == pair.1 or neighbors.has(pair) { length += 1 }
    neighbors.add(pair)
  }

  length
}

// 2. If several variants have equally few of them, a choice probably sets their number. A value
// that was seen just once is then no sign of a slip, since each dot may be active just once. This
// takes how many variants have each number of them.
pub fn count_varies(variants_by_count: Map<Int, Int>) -> Bool {
  most = variants_by_count.keys().max() else panic("a variant has the name")
  variants_by_count.any((count, variants) => count < most and variants > 1)
}

// 3. Where nothing else tells, the first ones are paired and the last are left over. So this says
// where a layer stands among the `count` in its row that have its name, or a column among the
// columns. It's spare if the other side has fewer of that name.
pub data Standing { name: Str, count: Int, earlier: Int, is_spare: Bool }

pub fn standings(own: [Text], other_side: [Text]) -> List<Standing> {
  var tallies = Map<Text, Tally>()
  for name in own { tallies.get_or_insert(name, Tally {}).own += 1 }
  for name in other_side {
    if edit tallies.get(name) is some(tally) { tally.other_side += 1 }
  }

  var all = List<Standing>()
  for name in own {
    edit tally = tallies[name]
    is_spare = tally.own > tally.other_side
    all.push(Standing { name, count: tally.own, earlier: tally.passed, is_spare })
    tally.passed += 1
  }

  all
}

data Tally { own: Int = 0, other_side: Int = 0, passed: Int = 0 }

// 4. If a row lacks one of them, the others may have been put in their columns by a guess, which
// mustn't become evidence for the next row. This takes the columns that the row's layers went to,
// and says of each column whether the row lacks one with its heading.
pub fn find_guesses(headings: [Text], homes: [Size?]) -> List<Bool> {
  var is_vacant = List.filled(headings.size, true), lacked = Set<Text>()
  for home in homes {
    if home is some(column) { is_vacant[column] = false }
  }

  for at, heading in headings {
    if is_vacant[at] { lacked.add(heading) }
  }

  headings.map(heading => lacked.has(heading))
}
