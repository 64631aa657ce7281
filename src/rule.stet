// Given the axes that govern a property, says what to expect of it, and who disagrees.
import ./grid { Combination }
import ./selection { Pick, Selection, alike_on }
import ./vote

// What one variant has for a property, for a layer's name, or for whether the layer is there.
pub type Value = unset | json(Text) | presence(Bool)

pub data Observation { combination: Combination, value: Value }

// Comparable variants: those that make the same choices on the governing axes.
pub type Group {
  pub readonly scope: Selection,
  pub readonly members: List<Observation>,
  pub readonly expected: Value?,
}
  // A value is expected when, and only when, more than half of the members have exactly that value.
  claim if @expected is some(value) { 2 * share(@members, value) > @members.size }
  claim if @expected is none {
    every member in @members { 2 * share(@members, member.value) <= @members.size }
  }

spec fn share(members: [Observation], value: Value) -> Int {
  members.count(member => member.value == value)
}

fn Group.new(take scope: Selection, take members: List<Observation>) -> Group {
  claim result.scope == old scope and result.members == old members

  expected = vote.strict_majority(members.map(member => member.value))
  Group { scope, members, expected }
}

// The members that support the expected value.
pub fn Group.siblings(self) -> List<Observation> {
  claim every sibling in result { @members.has(sibling) and @expected == sibling.value }
  claim if @expected is not none { 2 * result.size > @members.size }

  expected = @expected else return []
  @members.filter(member => member.value == expected)
}

pub fn Group.blamed(self) -> List<Observation> {
  claim every member in @members {
    result.has(member) == (@expected is not none and @expected != member.value)
  }

  // Nobody is blamed for a value that half of the group has, as in a tie.
  claim every odd in result {
    @members.has(odd) and 2 * share(@members, odd.value) < @members.size
  }

  expected = @expected else return []
  @members.filter(member => member.value != expected)
}

pub fn Group.is_unanimous(self) -> Bool { @members.all(member => @expected == member.value) }

pub type Rule { pub readonly axes: List<Size>, pub readonly groups: List<Group> }

pub fn Rule.new(axes: [Size], observations: [Observation]) -> Rule {
  // A group has all the variants that are comparable, and no others.
  claim every group in result.groups {
    group.members == observations.filter(it => alike_on(axes, it.combination) == group.scope)
  }

  claim every it in observations {
    any group in result.groups { group.scope == alike_on(axes, it.combination) }
  }

  by_scope = observations.group_by(it => alike_on(axes, it.combination))
  Rule { axes, groups: by_scope.map((scope, members) => Group(scope, members)) }
}
