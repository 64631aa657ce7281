// Deliberate exceptions. They're applied to a finished review, so they can't change what's learned
// or expected.
import json
import ./grid { Axis }
import ./impossible { Declaration }
import ./rule { Group, Observation, Value }
import ./selection { Selection }
import ./stated { Topic }
import ./wording { hex_color }

// `variants` names the component and the choices. `found` is normalized JSON.
pub data Acceptance { subject: Text, variants: Declaration, found: Text }

// An acceptance, placed on one component's axes.
pub data Exception { acceptance: Acceptance, selection: Selection }

pub fn exceptions_for(acceptances: [Acceptance], topic: Topic, axes: [Axis]) -> List<Exception> {
  acceptances.filter_map(acceptance => {
    if acceptance.subject != topic.subject { return none }
    Exception { acceptance, selection: try acceptance.variants.selection_in(topic.component, axes) }
  })
}

pub fn Exception.covers(self, member: Observation) -> Bool {
  @selection.all(pick => pick.is_in(member.combination))
    and stands_for(@acceptance.found, member.value)
}

fn stands_for(found: Str, value: Value) -> Bool {
  match value {
    :unset => found == "null" or found == "[]" or found == `{}`
    :presence(is_present) => found == if is_present { "true" } else { "false" }
    :name(name) => json.unquote(found) == name
    :json(text) => found == text
      or (found.starts_with(`"#`) and hex_color(text) is some(hex) and json.unquote(found) == hex)
  }
}

// What's left of a group's finding. `hidden` has the covered variants that were taken out of it, or
// that went with it.
pub data Verdict { is_reported: Bool, blamed: List<Observation>, hidden: List<Observation> }

pub fn Verdict.new(group: Group, exceptions: [Exception]) -> Verdict {
  if group.expected is none { return judge_split(group.members, exceptions) }

  odd = group.blamed()
  blamed = odd.filter(it => not is_covered(it, exceptions))
  hidden = odd.filter(it => is_covered(it, exceptions))
  Verdict { is_reported: not blamed.is_empty(), blamed, hidden }
}

// A Split is shown whole or not at all.
fn judge_split(members: [Observation], exceptions: [Exception]) -> Verdict {
  rest = members.filter(it => not is_covered(it, exceptions))
  if rest.any(it => it.value != rest[0].value) {
    return Verdict { is_reported: true, blamed: [], hidden: [] }
  }

  Verdict {
    is_reported: false,
    blamed: [],
    hidden: members.filter(it => is_covered(it, exceptions)),
  }
}

fn is_covered(member: Observation, exceptions: [Exception]) -> Bool {
  exceptions.any(it => it.covers(member))
}
