// Given the axes that govern a property, says what to expect of it, and who disagrees.
import ./grid { Combination }
import ./selection { Pick, Selection, alike_on, scope_of }
import ./vote

// What one variant has for a property, for a layer's name, or for whether the layer is there.
pub type Value = unset | json(Text) | name(Text) | presence(Bool)

pub data Observation { combination: Combination, value: Value }

// Comparable variants: those that make the same choices on the governing axes.
pub type Group {
  pub readonly scope: Selection,
  pub readonly members: List<Observation>,
  pub readonly expected: Value?,
}
  // A value is expected when, and only when, more than half of the members have exactly that value.
  claim if @expected is some(value) { 2 * share(@members, value) > @members.size }
  claim if @expected is none {
    every member in @members { 2 * share(@members, member.value) <= @members.size }
  }

spec fn share(members: [Observation], value: Value) -> Int {
  members.count(member => member.value == value)
}

fn Group.new(take scope: Selection, take members: List<Observation>) -> Group {
  claim result.scope == old scope and result.members == old members

  expected = vote.strict_majority(members.map(member => member.value))
  Group { scope, members, expected }
}

// The members that support the expected value.
pub fn Group.siblings(self) -> List<Observation> {
  claim every sibling in result { @members.has(sibling) and @expected == sibling.value }
  claim if @expected is not none { 2 * result.size > @members.size }

  expected = @expected else return []
  @members.filter(member => member.value == expected)
}

// The members that differ from the expected value. A Verdict says which of them are blamed.
pub fn Group.dissenters(self) -> List<Observation> {
  claim every member in @members {
    result.has(member) == (@expected is not none and @expected != member.value)
  }

  // A value that half of the group has, as in a tie, is never dissent.
  claim every odd in result {
    @members.has(odd) and 2 * share(@members, odd.value) < @members.size
  }

  expected = @expected else return []
  @members.filter(member => member.value != expected)
}

pub fn Group.is_unanimous(self) -> Bool {
  claim result == every member in @members { member.value == @members[0].value }

  @members.all(member => @expected == member.value)
}

pub type Rule { pub readonly axes: List<Size>, pub readonly groups: List<Group> }

// Each observation is in one group, with just those that make the same choices on the rule's axes.
pub spec fn is_over(rule: Rule, observations: [Observation]) -> Bool {
  rule.groups.all_distinct(group => group.scope)
    and (every group in rule.groups {
      group.members.size > 0
        and group.members
          == observations.filter(it => scope_of(rule.axes, it.combination) == group.scope)
    })
    and every it in observations {
      any group in rule.groups { scope_of(rule.axes, it.combination) == group.scope }
    }
}

pub fn Rule.new(axes: [Size], observations: [Observation]) -> Rule {
  claim result.axes == axes and is_over(result, observations)

  var by_scope = Map<Selection, List<Observation>>()
  for at, observation in observations {
    invariant every scope, members in by_scope {
      members.size > 0
        and members == observations[..at].filter(it => scope_of(axes, it.combination) == scope)
    }

    invariant every it in observations[..at] { by_scope.has(scope_of(axes, it.combination)) }

    by_scope.get_or_insert(alike_on(axes, observation.combination), []).push(observation)
  }

  Rule { axes, groups: by_scope.map((scope, members) => Group(scope, members)) }
}
