// Places a component's variants on its axes, by reading their names.
import unicode
import ./kit { Variant }
import ./vote

// One way in which variants differ, such as Size, with its choices in alphabetical order.
pub data Axis { name: Text, choices: List<Text> }

// For each axis, the position of one of its choices.
pub type Combination = List<Size>

pub data Placed { combination: Combination, variant: Variant }

// `misnamed` has the names that don't give a choice for exactly these axes.
pub data Grid { axes: List<Axis>, placed: List<Placed>, misnamed: List<Text> }

// Reads a name such as "Size=Small, State=Hover" as a choice for each axis.
pub fn parse_choices(name: Str) -> Map<Text, Text>? {
  var choices = Map<Text, Text>()
  for pair in name.split(',') {
    (before, some(after)) = pair.cut('=') else return none
    axis = unicode.trim(before)
    choice = unicode.trim(after)
    if axis.is_empty() or choice.is_empty() or choices.has(axis) { return none }
    choices[axis] = choice
  }

  choices
}

pub spec fn is_on(axes: [Axis], combination: Combination) -> Bool {
  combination.size == axes.size and every at, axis in axes { combination[at] < axis.choices.size }
}

// No two axes have one name, and nor do two choices of an axis.
pub spec fn are_distinct(axes: [Axis]) -> Bool {
  axes.all_distinct(axis => axis.name)
    and every axis in axes { axis.choices.all_distinct(it => it) }
}

// The name gives a choice for each of these axes, and for no other.
pub spec fn fits(name: Str, axes: [Axis]) -> Bool {
  parse_choices(name) is some(choices)
    and choices.size == axes.size
    and every axis in axes { choices.has(axis.name) }
}

// The name gives just the choices of this combination.
pub spec fn spells(name: Str, axes: [Axis], combination: Combination) -> Bool {
  is_on(axes, combination)
    and parse_choices(name) is some(choices)
    and choices.size == axes.size
    and every at, axis in axes { choices.get(axis.name) == axis.choices[combination[at]] }
}

pub spec fn is_drawn(variants: [Variant], axes: [Axis], combination: Combination) -> Bool {
  any variant in variants { spells(variant.name, axes, combination) }
}

spec fn gives(name: Str, axis: Str, choice: Str) -> Bool {
  parse_choices(name) is some(choices) and choices.get(axis) == choice
}

// The axes are those that a strict majority of the readable names give. Without one, there are no
// axes, and every variant is misnamed.
pub spec fn follow_majority(names: [Text], variants: [Variant]) -> Bool {
  is_usual(names, variants)
    or (names.is_empty() and every it in variants {
      if axes_named_by(it.name) is some(own) { not is_usual(own, variants) }
    })
}

spec fn is_usual(names: [Text], variants: [Variant]) -> Bool {
  2 * variants.count(it => axes_named_by(it.name) is some(own) and own == names)
    > variants.count(it => axes_named_by(it.name) is not none)
}

// An axis has no choice that no variant has.
pub spec fn are_all_used(axes: [Axis], variants: [Variant]) -> Bool {
  every axis in axes {
    every choice in axis.choices {
      any it in variants { fits(it.name, axes) and gives(it.name, axis.name, choice) }
    }
  }
}

// Each variant that fits is placed where its name says, once.
pub spec fn is_placing(placed: [Placed], axes: [Axis], variants: [Variant]) -> Bool {
  is_permutation(placed.map(it => it.variant), variants.filter(it => fits(it.name, axes)))
    and every it in placed { spells(it.variant.name, axes, it.combination) }
}

pub fn Grid.new(take variants: List<Variant>) -> Grid {
  claim are_distinct(result.axes)
  claim follow_majority(result.axes.map(axis => axis.name), old variants)
  claim are_all_used(result.axes, old variants)

  claim is_placing(result.placed, result.axes, old variants)
  claim result.placed.size + result.misnamed.size == (old variants).size
  claim result.misnamed
    == (old variants).filter(it => not fits(it.name, result.axes)).map(it => it.name)

  claim every it in result.placed { is_drawn(old variants, result.axes, it.combination) }
  claim every it: Combination {
    if is_drawn(old variants, result.axes, it) {
      any own in result.placed { own.combination == it }
    }
  }

  axes = axes_of(variants)
  var placed = List<Placed>(), misnamed = List<Text>()
  for at, variant in take variants {
    invariant every it in placed { spells(it.variant.name, axes, it.combination) }
    invariant placed.map(it => it.variant) == (old variants)[..at].filter(it => fits(it.name, axes))
    invariant placed.size + misnamed.size == at
    invariant misnamed
      == (old variants)[..at].filter(it => not fits(it.name, axes)).map(it => it.name)

    prove identical((old variants)[..at + 1], (old variants)[..at] + [variant])
    if find_combination(axes, variant.name) is some(combination) {
      prove fits(variant.name, axes)
      placed.push(Placed { combination, variant })
    } else {
      prove not fits(variant.name, axes)
      misnamed.push(variant.name)
    }
  }

  placed.sort_by(it => it.combination[..])
  prove every variant in old variants {
    if fits(variant.name, axes) {
      any it in placed { it.variant == variant }
    }
  }

  prove every it in placed { (old variants).has(it.variant) }
  prove every own in placed {
    every it: Combination {
      if spells(own.variant.name, axes, it) { it == own.combination }
    }
  } by {
    spelling_is_unique(own.variant.name, axes, it, own.combination)
  }

  prove every variant in old variants {
    every it: Combination {
      if spells(variant.name, axes, it) { fits(variant.name, axes) }
    }
  }

  prove every variant in old variants {
    every it: Combination {
      if spells(variant.name, axes, it) {
        any own in placed { own.combination == it }
      }
    }
  }

  Grid { axes, placed, misnamed }
}

fn axes_of(variants: [Variant]) -> List<Axis> {
  claim are_distinct(result) and follow_majority(result.map(axis => axis.name), variants)
  claim are_all_used(result, variants)
  claim every it in variants {
    if fits(it.name, result) {
      every axis in result {
        any choice in axis.choices { gives(it.name, axis.name, choice) }
      }
    }
  }

  readable = variants.filter_map(variant => parse_choices(variant.name))
  names = majority_axes(variants)
  fitting = readable.filter(choices => has_just(choices, names))
  axes = names.map(name => Axis { name, choices: choices_for(name, fitting) })
  prove every choices in readable {
    any it in variants {
      parse_choices(it.name) is some(own) and identical(own, choices)
    }
  }

  prove every it in variants {
    if parse_choices(it.name) is some(own) { fits(it.name, axes) == has_just(own, names) }
  }

  prove every it in variants {
    if fits(it.name, axes) and parse_choices(it.name) is some(own) {
      any choices in fitting { identical(own, choices) }
    }
  }

  prove every choices in fitting {
    any it in variants {
      fits(it.name, axes) and parse_choices(it.name) is some(own) and identical(own, choices)
    }
  }

  axes
}

fn majority_axes(variants: [Variant]) -> List<Text> {
  claim result.all_distinct(it => it)
  claim follow_majority(result, variants)

  votes = variants.filter_map(it => axes_named_by(it.name))
  prove every names in votes { vote.is_majority(names, votes) == is_usual(names, variants) } by {
    votes_are_counted(variants, names)
  }

  vote.strict_majority(votes) else []
}

proof fn votes_are_counted(variants: [Variant], names: [Text]) {
  claim variants.filter_map(it => axes_named_by(it.name)).count(own => own == names)
    == variants.count(it => axes_named_by(it.name) is some(own) and own == names)
  claim variants.filter_map(it => axes_named_by(it.name)).size
    == variants.count(it => axes_named_by(it.name) is not none)
}

// A name spells only one combination.
proof fn spelling_is_unique(name: Str, axes: [Axis], a: Combination, b: Combination) {
  require are_distinct(axes), spells(name, axes, a), spells(name, axes, b)
  claim a == b
}

// The claims about the majority count these, so its own have to say all that it does.
fn axes_named_by(name: Str) -> List<Text>? {
  claim (result is none) == (parse_choices(name) is none)
  claim if result is some(names) {
    names.is_sorted()
      and names.all_distinct(it => it)
      and parse_choices(name) is some(choices)
      and has_just(choices, names)
  }

  choices = try parse_choices(name)
  choices.keys().sorted()
}

fn has_just(choices: Map<Text, Text>, names: [Text]) -> Bool {
  choices.size == names.size and names.all(name => choices.has(name))
}

fn choices_for(axis: Str, fitting: [Map<Text, Text>]) -> List<Text> {
  claim result.all_distinct(it => it)
  claim every choice in result {
    any choices in fitting { choices.get(axis) == choice }
  }

  claim every choices in fitting {
    any choice in result { choices.get(axis) == choice }
  }

  Set.of(fitting.map(choices => choices[axis])).keys().sorted()
}

fn find_combination(axes: [Axis], name: Str) -> Combination? {
  claim if result is some(combination) { spells(name, axes, combination) }
  claim if result is none and fits(name, axes) {
    any axis in axes {
      every choice in axis.choices { not gives(name, axis.name, choice) }
    }
  }

  choices = try parse_choices(name)
  if choices.size != axes.size { return none }

  var combination = List<Size>()
  for axis in axes {
    combination.push(try axis.choices.find(try choices.get(axis.name)))
  }

  combination
}

pub fn Grid.combinations(self) -> List<Combination> { @placed.map(it => it.combination) }

pub data Duplicate { combination: Combination, copies: Size }

pub fn Grid.duplicates(self) -> List<Duplicate> {
  @placed.chunks_by(it => it.combination[..]).filter_map(run => {
    if run.size > 1 {
      Duplicate { combination: run[0].combination, copies: run.size }
    } else {
      none
    }
  })
}
