// The deliberate exceptions that the kit's author accepts, and which variants each of them covers.
import json
import ./choices { Choices }
import ./grid { Axis, are_distinct, is_on }
import ./rule { Observation, Value }
import ./selection { Selection }
import ./topic { Topic }
import ./wording { hex_color }

// Covers the variants that have these choices and the value `found`, which is normalized JSON.
pub data Acceptance { topic: Topic, choices: Choices, found: Text }

// An acceptance, placed on one component's axes.
pub data Exception { acceptance: Acceptance, selection: Selection }

// The acceptance names this component and subject, and the variant's choices and value.
spec fn accepts(acceptance: Acceptance, topic: Topic, axes: [Axis], member: Observation) -> Bool {
  acceptance.topic == topic
    and acceptance.choices.are_in(axes, member.combination)
    and stands_for(acceptance.found, member.value)
}

pub fn exceptions_for(acceptances: [Acceptance], topic: Topic, axes: [Axis]) -> List<Exception> {
  claim every member: Observation {
    if are_distinct(axes) and is_on(axes, member.combination) {
      is_covered(member, result) == any it in acceptances { accepts(it, topic, axes, member) }
    }
  }

  acceptances.filter_map(acceptance => {
    if acceptance.topic != topic { return none }
    Exception { acceptance, selection: try acceptance.choices.selection_on(axes) }
  })
}

pub fn Exception.covers(self, member: Observation) -> Bool {
  @selection.all(pick => pick.is_in(member.combination))
    and stands_for(@acceptance.found, member.value)
}

// Only hex can stand for two values of a property.
pub proof fn value_is_exact(found: Str, text: Text) {
  claim if stands_for(found, :json(text)) and not found.starts_with(`"#`) { text == found }
}

fn stands_for(found: Str, value: Value) -> Bool {
  match value {
    :unset => found == "null" or found == "[]" or found == `{}`
    :presence(is_present) => found == if is_present { "true" } else { "false" }
    :name(name) => json.unquote(found) == name
    :json(text) => found == text
      or (found.starts_with(`"#`) and hex_color(text) is some(hex) and json.unquote(found) == hex)
  }
}

pub fn is_covered(member: Observation, exceptions: [Exception]) -> Bool {
  exceptions.any(it => it.covers(member))
}
