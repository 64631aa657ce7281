// Says what a missing variant should look like.
import ./grid { Combination }
import ./patterns { Pattern, Subject }
import ./rule { Group, Value }
import ./selection { Pick, Selection }

// The siblings that have a value, among so many comparable variants.
pub data Support { scope: Selection, siblings: List<Combination>, comparable: Size }

pub data Expectation { subject: Subject, value: Value }

// Every expected value of a component. Those that have the same support are kept together.
pub type Forecast { by_support: Map<Support, List<Expectation>> }

// The siblings are more than half of the group, and each of them has the value.
spec fn backs(support: Support, value: Value, group: Group) -> Bool {
  support.scope == group.scope
    and support.comparable == group.members.size
    and 2 * support.siblings.size > group.members.size
    and support.siblings == group.members.filter(it => it.value == value).map(it => it.combination)
}

spec fn are_backed(by_support: Map<Support, List<Expectation>>, patterns: [Pattern]) -> Bool {
  every support, expectations in by_support {
    every it in expectations {
      any pattern in patterns {
        pattern.subject == it.subject
          and any group in pattern.rule.groups { backs(support, it.value, group) }
      }
    }
  }
}

pub fn Forecast.new(patterns: [Pattern]) -> Forecast {
  claim are_backed(result.by_support, patterns)

  var by_support = Map<Support, List<Expectation>>()

  // What depends on most axes says most about a variant, so it comes first.
  for at in patterns.sorted_indexes((a, b) => a.rule.axes.size > b.rule.axes.size) {
    invariant are_backed(by_support, patterns)

    subject = patterns[at].subject
    if subject.aspect is :name { continue }
    for group in patterns[at].rule.groups {
      invariant are_backed(by_support, patterns)

      value = group.expected else continue
      support = Support {
        scope: group.scope,
        siblings: group.siblings().map(it => it.combination),
        comparable: group.members.size,
      }

      prove backs(support, value, group)
      by_support.get_or_insert(support, []).push(Expectation { subject, value })
    }
  }

  Forecast { by_support }
}

// Passes on what's expected of every combination in the gap. That leaves out what depends on a free
// axis, and the properties of a layer that isn't known to be there.
pub fn Forecast.each_for(self, gap: [Pick], expected: fn(Support, [Expectation])) {
  var present = Set<List<Text>>()
  present.add([])
  for support, expectations in @by_support {
    if not support.applies_to(gap) { continue }
    for it in expectations {
      if it.value == :presence(true) { present.add(it.subject.layer) }
    }
  }

  for support, expectations in @by_support {
    if not support.applies_to(gap) { continue }
    relevant = expectations.filter(it => is_reached(it.subject, present))
    if not relevant.is_empty() { expected(support, relevant) }
  }
}

fn Support.applies_to(self, gap: [Pick]) -> Bool { @scope.all(pick => gap.has(pick)) }

fn is_reached(subject: Subject, present: Set<List<Text>>) -> Bool {
  depth = subject.layer.size - Int(subject.aspect is :presence)
  every size in 0..=depth { present.has(subject.layer[..size]) }
}
