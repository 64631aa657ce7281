// Choices by which the kit's author picks out variants, such as "Kind=Link, State=Loading".
import json
import ./grid { Axis, Combination, are_distinct, is_on, parse_choices }
import ./selection { Pick, Selection, covers }

// Each pair names an axis and one of its choices. `text` is how they were written.
pub data Choices { text: Text, pairs: List<(Text, Text)> }

pub fn Choices.parse(text: Str) -> Choices? {
  by_axis = try parse_choices(text)
  Choices { text, pairs: by_axis.entry_list().map(entry => (entry.key, entry.value)) }
}

pub fn read_choices(node: json.Node) -> Choices {
  Choices.parse(node.text())
    else fail node.error("must be Axis=Choice pairs between commas, with no axis twice")
}

// The combination has every one of these choices.
pub spec fn Choices.are_in(self, axes: [Axis], combination: Combination) -> Bool {
  every pair in @pairs { has_choice(axes, combination, pair.0, pair.1) }
}

spec fn has_choice(axes: [Axis], combination: Combination, name: Str, choice: Str) -> Bool {
  is_on(axes, combination) and any at, axis in axes {
    axis.name == name and axis.choices[combination[at]] == choice
  }
}

// Returns none if the component lacks one of the axes or choices.
pub fn Choices.selection_on(self, axes: [Axis]) -> Selection? {
  claim every it: Combination {
    if are_distinct(axes) and is_on(axes, it) {
      (result is some(selection) and covers(selection, it)) == @are_in(axes, it)
    }
  }

  var picks = List<Pick>()
  for at, (axis_name, choice_name) in @pairs {
    invariant every it: Combination {
      if are_distinct(axes) and is_on(axes, it) {
        covers(picks, it) == every pair in @pairs[..at] { has_choice(axes, it, pair.0, pair.1) }
      }
    }

    axis = try axes.find_where(it => it.name == axis_name)
    picks.push(Pick { axis, choice: try axes[axis].choices.find(choice_name) })
  }

  picks
}
