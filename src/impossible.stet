// Combinations that the kit's author says can't exist. They have a file of their own, since the
// export is written afresh each time.
import json
import ./choices { Choices, read_choices }
import ./grid { Axis, Combination, are_distinct, is_on }
import ./selection { Selection, covers }

// Rules out every combination that has all of these choices.
pub data Declaration { component: Text, choices: Choices }

// Reads an object such as {"Button": ["Kind=Link, State=Loading"]}.
pub fn read_declarations(source: [u8]) -> List<Declaration> {
  document = json.parse(source)
  var declarations = List<Declaration>()
  for member in document.root().entries() {
    for item in member.value.items() {
      declarations.push(Declaration { component: member.name, choices: read_choices(item) })
    }
  }

  declarations
}

// The declaration names this component, and the combination has every choice that it lists.
pub spec fn rules_out(
  declaration: Declaration,
  component: Str,
  axes: [Axis],
  combination: Combination,
) -> Bool {
  declaration.component == component and declaration.choices.are_in(axes, combination)
}

// Returns none if this is about another component, or an axis or a choice that this one lacks.
pub fn Declaration.selection_in(self, component: Str, axes: [Axis]) -> Selection? {
  claim every it: Combination {
    if are_distinct(axes) and is_on(axes, it) {
      (result is some(selection) and covers(selection, it)) == rules_out(self, component, axes, it)
    }
  }

  if @component != component { return none }
  @choices.selection_on(axes)
}
