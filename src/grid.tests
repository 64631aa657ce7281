import ./kit { Layer }

const frame = Layer { name: "", properties: [], children: [] }

fn grid_of(names: [Str]) -> Grid { Grid(names.map(name => Variant { name, layers: [frame] })) }

test "axes come from the names, whatever their order and spacing" {
  grid = grid_of(["State=Rest, Size=S", "Size = L,State=Rest"])
  expect grid.axes
    == [Axis { name: "Size", choices: ["L", "S"] }, Axis { name: "State", choices: ["Rest"] }]
  expect "{grid.combinations()}" == "[[0, 0], [1, 0]]"
}

test "a name that doesn't fit is set aside, and adds no choices" {
  odd = each("", "Button copy", "Size=", "=M", "Sise=M", "Size=M, Size=L", "Size=M, State=Rest")
  grid = grid_of(["Size=S", odd, "Size=L"])
  expect grid.axes == [Axis { name: "Size", choices: ["L", "S"] }]
  expect grid.misnamed == [odd]
}

test "no axes are assumed without a majority" {
  grid = grid_of(["Size=S", "State=Rest"])
  expect grid.axes.is_empty() and grid.placed.is_empty()
  expect grid.misnamed == ["Size=S", "State=Rest"]
}

test "a combination that's drawn twice is a duplicate" {
  grid = grid_of(["A=2, B=1", "A=1, B=1", "B=1, A=2"])
  expect grid.duplicates() == [Duplicate { combination: [1, 0], copies: 2 }]
}
