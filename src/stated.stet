// The axes that the kit's author says govern a subject, in place of those that would be learned.
import ./grid { Axis }
import ./topic { Topic }

// The names of each topic's axes.
pub type Stated = Map<Topic, Set<Text>>

// A rule is stated for the topic, and the component has all of its axes.
pub spec fn has_rule(stated: Stated, topic: Topic, axes: [Axis]) -> Bool {
  stated.get(topic) is some(names) and every name in names {
    any axis in axes { axis.name == name }
  }
}

// `used` has the positions of the stated axes, and of no others.
pub spec fn are_as_stated(used: [Size], stated: Stated, topic: Topic, axes: [Axis]) -> Bool {
  stated.get(topic) is some(names)
    and (every at in used { at < axes.size })
    and every at, axis in axes { used.has(at) == names.has(axis.name) }
}

// Returns none if nothing is stated for the topic, or if the component lacks one of its axes.
pub fn stated_axes(stated: Stated, topic: Topic, axes: [Axis]) -> List<Size>? {
  claim (result is not none) == has_rule(stated, topic, axes)
  claim if result is some(used) { are_as_stated(used, stated, topic, axes) }

  names = try stated.get(topic)
  if not names.all(name => axes.any(axis => axis.name == name)) { return none }
  List.filled_by(axes.size, at => Size(at)).filter(at => names.has(axes[at].name))
}
