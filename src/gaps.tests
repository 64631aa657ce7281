fn switches(count: Size) -> List<Axis> {
  List.filled(count, Axis { name: "Switch", choices: ["Off", "On"] })
}

fn corner(number: Int) -> Combination { [number / 4, number / 2 % 2, number % 2] }

test "each missing combination is in just one block, and no block is empty" {
  first = [Pick { axis: 0, choice: 1 }, Pick { axis: 2, choice: 0 }].list()
  second = [Pick { axis: 1, choice: 1 }].list()
  rules: List<Selection> = [first, second]
  impossible = rules[..each(0..=2)]
  corners = List.filled_by(8, number => corner(number))
  for bits in 0..256 {
    var drawn = List<Combination>()
    for at, it in corners {
      if (bits >> at) & 1 == 1 { drawn.push(it) }
    }

    gaps = find_gaps(switches(3), drawn, impossible)
    expect gaps.all(gap => corners.any(it => gap.all(pick => pick.is_in(it))))
    for it in corners {
      is_impossible =
        (impossible.size > 0 and it[0] == 1 and it[2] == 0) or (impossible.size > 1 and it[1] == 1)
      expect gaps.count(gap => gap.all(pick => pick.is_in(it)))
        == Int(not drawn.has(it) and not is_impossible)
    }
  }
}

test "combinations that are missing together are one block" {
  drawn = [0, 1, 2, 4, 5, 6].map(number => corner(number))
  gaps = find_gaps(switches(3), drawn, [])
  expect gaps.size == 1
  expect gaps[0].sorted_by(it => it.axis)
    == [Pick { axis: 1, choice: 1 }, Pick { axis: 2, choice: 1 }]
}

test "two variants of 2^80 leave few blocks" {
  drawn = [List.filled(80, Size(0)), List.filled(80, Size(1))]
  expect find_gaps(switches(80), drawn, []).size == 2 * 79
}
