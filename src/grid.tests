import ./kit { Layer }

const frame = Layer { name: "", properties: [], children: [] }

fn grid_of(names: [Str]) -> Grid { Grid(names.map(name => Variant { name, layers: [frame] })) }

test "axes come from the names, whatever their order and spacing" {
  grid = grid_of(["State=Rest, Size=S", "Size = L,State=Rest"])
  expect grid.axes
    == [Axis { name: "Size", choices: ["L", "S"] }, Axis { name: "State", choices: ["Rest"] }]
  expect "{grid.combinations()}" == "[[0, 0], [1, 0]]"
}

test "a name that doesn't fit is set aside, and adds no choices" {
  odd = each("", "Button copy", "Size=", "=M", "Sise=M", "Size=M, Size=L", "Size=M, State=Rest")
  grid = grid_of(["Size=S", odd, "Size=L"])
  expect grid.axes == [Axis { name: "Size", choices: ["L", "S"] }]
  expect grid.misnamed == [odd]
}

test "no axes are assumed without a majority" {
  grid = grid_of(["Size=S", "State=Rest"])
  expect grid.axes.is_empty() and grid.placed.is_empty()
  expect grid.misnamed == ["Size=S", "State=Rest"]
}

test "a combination that's drawn twice is a duplicate" {
  grid = grid_of(["A=2, B=1", "A=1, B=1", "B=1, A=2"])
  expect grid.duplicates() == [Duplicate { combination: [1, 0], copies: 2 }]
}

type Padding = Size where it <= 3

// The claims read names through `parse_choices` too, so they can't show that it's right.
test "a name reads back as its choices, however it's spaced" (pairs: List<(u8, u8, Padding)>) {
  words = ["Size", "size", "Has icon", "Größe", "2", "a=b"]
  written = pairs.map(((axis, choice, _)) => (words[Int(axis) % 5], words[Int(choice) % 6]))
  name = List
    .filled_by(pairs.size, at => {
      space = ["", " ", "  ", "\u{a0}"][pairs[at].2]
      "{space}{written[at].0}{space}={space}{written[at].1}{space}"
    })
    .join(",")

  is_readable = pairs.size > 0 and Set.of(written.map(it => copy it.0)).size == pairs.size
  choices = parse_choices(name)
  expect (choices is not none) == is_readable
  if choices is some(read_back) {
    expect read_back.size == written.size and written.all(it => read_back.get(it.0) == it.1)
  }
}
