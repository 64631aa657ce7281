// Reads the files in which the kit's author corrects the checker.
import json
import printf
import ./acceptance { Acceptance }
import ./choices { read_choices }
import ./export { max_json_depth }
import ./stated { Stated }
import ./topic { Topic }

// All that the rules files say, taken together.
pub type Rulebook { pub readonly stated: Stated, pub readonly acceptances: List<Acceptance> }

// Two different sets of axes were stated for this topic.
pub data Conflict { topic: Topic }

pub fn Rulebook.new() -> Rulebook { Rulebook { stated: Map(), acceptances: [] } }

// Reads an object such as {"Button": {"depends": {"padding": ["Size"]}, "accept": []}}.
pub fn Rulebook.add_file(edit self, source: [u8]) {
  // A name that's repeated within a file counts just as it would in a second file.
  options = json.Options { max_depth: max_json_depth, allow_duplicates: true }
  document = json.parse_with(source, options)
  for component in document.root().entries() {
    component.value.deny_unknown_names(["depends", "accept"])
    for member in component.value.entries() {
      if member.name == "accept" {
        @acceptances.append(member.value.list(f: item => read_acceptance(component.name, item)))
      } else {
        for rule in member.value.entries() {
          @add_rule(topic_of(component.name, rule.name), rule.value)
        }
      }
    }
  }
}

fn Rulebook.add_rule(edit self, topic: Topic, node: json.Node) {
  axes = Set.of(node.list(f: axis => axis.text()))
  if @stated.get(topic) is some(earlier) and earlier != axes { fail Conflict { topic } }

  @stated[topic] = axes
}

fn read_acceptance(component: Str, node: json.Node) -> Acceptance {
  node.deny_unknown_names(["what", "in", "found"])
  if node.has_duplicate_names() { fail node.error("has a duplicate key in an object") }

  // Null is a value here, so it mustn't be confused with a member that's left out.
  found = node.get("found") else fail node.at("found").error("is needed")
  Acceptance {
    topic: topic_of(component, node.at("what").text()),
    choices: read_choices(node.at("in")),
    found: json.normalize(found.json()),
  }
}

// A subject may be copied from the export as well as from a title, which hides control characters.
fn topic_of(component: Str, subject: Str) -> Topic {
  Topic { component, subject: printf.replace_control_chars(subject) }
}
