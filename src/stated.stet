// The axes that the kit's author says govern a subject, in place of those that would be learned.
import ./grid { Axis }

// `subject` is written as in a finding's title.
pub data Topic { component: Text, subject: Text }

pub fn Topic.text(self) -> Text { "{@subject} in {@component}" }

// The names of each topic's axes.
pub type Stated = Map<Topic, Set<Text>>

// Returns none if nothing is stated for the topic, or if the component lacks one of its axes.
pub fn stated_axes(stated: Stated, topic: Topic, axes: [Axis]) -> List<Size>? {
  names = try stated.get(topic)
  if not names.all(name => axes.any(axis => axis.name == name)) { return none }
  List.filled_by(axes.size, at => Size(at)).filter(at => names.has(axes[at].name))
}
