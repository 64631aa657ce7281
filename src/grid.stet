// Places a component's variants on its axes, by reading their names.
import unicode
import ./kit { Variant }
import ./vote

// One way in which variants differ, such as Size, with its choices in alphabetical order.
pub data Axis { name: Text, choices: List<Text> }

// For each axis, the position of one of its choices.
pub type Combination = List<Size>

pub data Placed { combination: Combination, variant: Variant }

// `misnamed` has the names that don't give a choice for exactly these axes.
pub data Grid { axes: List<Axis>, placed: List<Placed>, misnamed: List<Text> }

// Reads a name such as "Size=Small, State=Hover" as a choice for each axis.
pub fn parse_choices(name: Str) -> Map<Text, Text>? {
  var choices = Map<Text, Text>()
  for pair in name.split(',') {
    (before, some(after)) = pair.cut('=') else return none
    axis = unicode.trim(before)
    choice = unicode.trim(after)
    if axis.is_empty() or choice.is_empty() or choices.has(axis) { return none }
    choices[axis] = choice
  }

  choices
}

// The axes are those that a strict majority of the readable names give. Without one, there are no
// axes, and every variant is misnamed.
pub fn Grid.new(take variants: List<Variant>) -> Grid {
  readable = variants.filter_map(variant => parse_choices(variant.name))
  axis_names = vote.strict_majority(readable.map(choices => choices.keys().sorted())) else []
  fitting = readable.filter(choices => choices.keys().sorted() == axis_names)
  axes = axis_names.map(name => {
    Axis { name, choices: Set.of(fitting.map(choices => choices[name])).keys().sorted() }
  })

  var placed = List<Placed>(), misnamed = List<Text>()
  for variant in take variants {
    if find_combination(axes, variant.name) is some(combination) {
      placed.push(Placed { combination, variant })
    } else {
      misnamed.push(variant.name)
    }
  }

  placed.sort_by(it => it.combination[..])
  Grid { axes, placed, misnamed }
}

fn find_combination(axes: [Axis], name: Str) -> Combination? {
  choices = try parse_choices(name)
  if choices.size != axes.size { return none }

  var combination = List<Size>()
  for axis in axes {
    combination.push(try axis.choices.find(try choices.get(axis.name)))
  }

  combination
}

pub fn Grid.combinations(self) -> List<Combination> { @placed.map(it => it.combination) }

pub data Duplicate { combination: Combination, copies: Size }

pub fn Grid.duplicates(self) -> List<Duplicate> {
  @placed.chunks_by(it => it.combination[..]).filter_map(run => {
    if run.size > 1 {
      Duplicate { combination: run[0].combination, copies: run.size }
    } else {
      none
    }
  })
}
