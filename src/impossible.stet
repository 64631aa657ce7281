// Combinations that the kit's author says can't exist. They have a file of their own, since the
// export is written afresh each time.
import json
import ./grid { Axis, Combination, are_distinct, is_on, parse_choices }
import ./selection { Pick, Selection, covers }

// Covers every combination that has all of these choices. `text` is how it was written.
pub data Declaration { component: Text, text: Text, choices: List<(Text, Text)> }

// Reads an object such as {"Button": ["Kind=Link, State=Loading"]}.
pub fn read_declarations(source: [u8]) -> List<Declaration> {
  document = json.parse(source)
  var declarations = List<Declaration>()
  for member in document.root().entries() {
    for item in member.value.items() { declarations.push(read_declaration(member.name, item)) }
  }

  declarations
}

pub fn read_declaration(component: Str, node: json.Node) -> Declaration {
  text = node.text()
  choices = parse_choices(text)
    else fail node.error("must be Axis=Choice pairs between commas, with no axis twice")
  pairs = choices.entry_list().map(entry => (entry.key, entry.value))
  Declaration { component, text, choices: pairs }
}

// The declaration names this component, and the combination has every choice that it lists.
pub spec fn rules_out(
  declaration: Declaration,
  component: Str,
  axes: [Axis],
  combination: Combination,
) -> Bool {
  declaration.component == component
    and every pair in declaration.choices { has_choice(axes, combination, pair.0, pair.1) }
}

spec fn has_choice(axes: [Axis], combination: Combination, name: Str, choice: Str) -> Bool {
  is_on(axes, combination) and any at, axis in axes {
    axis.name == name and axis.choices[combination[at]] == choice
  }
}

// Returns none if this is about another component, or an axis or a choice that this one lacks.
pub fn Declaration.selection_in(self, component: Str, axes: [Axis]) -> Selection? {
  claim every it: Combination {
    if are_distinct(axes) and is_on(axes, it) {
      (result is some(selection) and covers(selection, it)) == rules_out(self, component, axes, it)
    }
  }

  if @component != component { return none }

  var picks = List<Pick>()
  for at, (axis_name, choice_name) in @choices {
    invariant every it: Combination {
      if are_distinct(axes) and is_on(axes, it) {
        covers(picks, it) == every pair in @choices[..at] { has_choice(axes, it, pair.0, pair.1) }
      }
    }

    axis = try axes.find_where(it => it.name == axis_name)
    picks.push(Pick { axis, choice: try axes[axis].choices.find(choice_name) })
  }

  picks
}
