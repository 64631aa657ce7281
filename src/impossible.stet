// Combinations that the kit's author says can't exist. They have a file of their own, since the
// export is written afresh each time.
import json
import ./grid { Axis, parse_choices }
import ./selection { Pick, Selection }

// Covers every combination that has all of these choices. `text` is how it was written.
pub data Declaration { component: Text, text: Text, choices: List<(Text, Text)> }

// Reads an object such as {"Button": ["Kind=Link, State=Loading"]}.
pub fn read_declarations(source: [u8]) -> List<Declaration> {
  document = json.parse(source)
  var declarations = List<Declaration>()
  for member in document.root().entries() {
    for item in member.value.items() {
      text = item.text()
      choices = parse_choices(text)
        else fail item.error("must be Axis=Choice pairs between commas, with no axis twice")
      pairs = choices.entry_list().map(entry => (entry.key, entry.value))
      declarations.push(Declaration { component: member.name, text, choices: pairs })
    }
  }

  declarations
}

// Returns none if this is about another component, or an axis or a choice that this one lacks.
pub fn Declaration.selection_in(self, component: Str, axes: [Axis]) -> Selection? {
  if @component != component { return none }

  var picks = List<Pick>()
  for (axis_name, choice_name) in @choices {
    axis = try axes.find_where(it => it.name == axis_name)
    picks.push(Pick { axis, choice: try axes[axis].choices.find(choice_name) })
  }

  picks
}
