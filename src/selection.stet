// Sets of combinations, such as all those with Size=Large and Theme=Dark.
import ./grid { Combination }

pub data Pick { axis: Size, choice: Size }

// The combinations that have all of these picks. Every other axis is free.
pub type Selection = List<Pick>

pub fn Pick.is_in(self, combination: [Size]) -> Bool { combination.get(@axis) == @choice }

pub spec fn covers(selection: [Pick], combination: Combination) -> Bool {
  every pick in selection {
    pick.axis < combination.size and combination[pick.axis] == pick.choice
  }
}

// What `alike_on` gives, in a form that claims can use on any combination.
pub spec fn scope_of(axes: [Size], combination: [Size]) -> Selection {
  axes.map(axis => Pick { axis, choice: combination.get(axis) else 0 })
}

// Selects the combinations that agree with this one on these axes.
pub fn alike_on(axes: [Size], combination: [Size]) -> Selection {
  claim result == scope_of(axes, combination)

  axes.map(axis => Pick { axis, choice: combination[axis] })
}

// Two variants are comparable when, and only when, they make the same choices on the axes.
pub proof fn alike_means_same_choices(axes: [Size], a: [Size], b: [Size]) {
  claim if alike_on(axes, a) returns first and alike_on(axes, b) returns second {
    (first == second) == every axis in axes { a.get(axis) == b.get(axis) }
  }
}

// Selects just this combination.
pub fn only(combination: Combination) -> Selection {
  claim every other: Combination {
    if other.size == combination.size { covers(result, other) == (other == combination) }
  }

  List.filled_by(combination.size, axis => Pick { axis, choice: combination[axis] })
}
