// Reads the files in which the kit's author corrects the checker.
import json
import printf
import ./export { max_json_depth }
import ./stated { Stated, Topic }

// All that the rules files say, taken together.
pub type Rulebook { pub readonly stated: Stated }

pub fn Rulebook.new() -> Rulebook { Rulebook { stated: Map() } }

// Reads an object such as {"Button": {"depends": {"padding": ["Size"]}}}.
pub fn Rulebook.add_file(edit self, source: [u8]) {
  // A name that's repeated within a file counts just as it would in a second file.
  options = json.Options { max_depth: max_json_depth, allow_duplicates: true }
  document = json.parse_with(source, options)
  for component in document.root().entries() {
    component.value.deny_unknown_names(["depends"])
    for member in component.value.entries() {
      for rule in member.value.entries() {
        @add_rule(topic_of(component.name, rule.name), rule.value)
      }
    }
  }
}

// A subject may be copied from the export as well as from a title, which hides control characters.
fn topic_of(component: Str, subject: Str) -> Topic {
  Topic { component, subject: printf.replace_control_chars(subject) }
}

fn Rulebook.add_rule(edit self, topic: Topic, node: json.Node) {
  axes = Set.of(node.list(f: axis => axis.text()))
  if @stated.get(topic) is some(earlier) and earlier != axes { fail Conflict { topic } }

  @stated[topic] = axes
}

// Two different sets of axes were stated for this topic.
pub data Conflict { topic: Topic }
