// Finds a rule for everything that can be said about each layer.
import ./bunches { bunched }
import ./grid { Combination, Placed }
import ./kit { Layer, Property, is_tree }
import ./layers { Slot, is_matching, is_sound, times_matched }
import ./learn
import ./occurrence { Occurrence, Spot, is_at, times_in }
import ./rule { Group, Observation, Rule, Value, is_over }
import ./tolerance { Tolerance }

pub type Aspect = presence | name | property(Text)

// `layer` is a path of names, which is empty for the variant's own frame.
pub data Subject { layer: List<Text>, aspect: Aspect }

// The rule's axes were learned, unless the kit's author stated them.
pub data Pattern { subject: Subject, rule: Rule, is_stated: Bool }

// What each variant that has a say really has. A layer's presence is compared among the variants
// that have its parent, and the rest among those that have the layer. So a lost layer is one
// finding, however much was in it.
spec fn facts(aspect: Aspect, slot: Slot, slots: [Slot], placed: [Placed]) -> List<Observation> {
  voters = if aspect is :presence { parents_of(slot, slots) } else { slot.occurrences }
  voters.map(it => Observation {
    combination: combination_of(it, placed),
    value: fact(aspect, slot, it),
  })
}

spec fn fact(aspect: Aspect, slot: Slot, voter: Occurrence) -> Value {
  match aspect {
    :presence => :presence(slot.occurrences.any(it => it.variant == voter.variant))
    :name => :name(voter.layer.name)
    :property(name) => {
      at = voter.layer.properties.find_where(it => it.name == name) else return :unset
      :json(voter.layer.properties[at].value)
    }
  }
}

spec fn parents_of(slot: Slot, slots: [Slot]) -> List<Occurrence> {
  if slot.parent is some(parent) and parent < slots.size { slots[parent].occurrences } else { [] }
}

spec fn combination_of(it: Occurrence, placed: [Placed]) -> Combination {
  if it.variant < placed.size { placed[it.variant].combination } else { [] }
}

spec fn is_about(pattern: Pattern, slot: Slot, slots: [Slot], placed: [Placed]) -> Bool {
  pattern.subject.layer == slot.path
    and is_over(pattern.rule, facts(pattern.subject.aspect, slot, slots, placed))
    and (pattern.subject.aspect is not :name or pattern.is_stated or pattern.rule.axes.is_empty())
}

// Any layer but the frame may be lost or renamed, and any property that one variant sets may be
// odd.
spec fn is_compared(aspect: Aspect, slot: Slot) -> Bool {
  match aspect {
    :presence | :name => slot.parent is not none
    :property(name) => any it in slot.occurrences { sets(it.layer.properties, name) }
  }
}

spec fn sets(properties: [Property], name: Str) -> Bool {
  any property in properties { property.name == name }
}

// Once the layers are matched, there's a pattern for all that's compared, and for nothing else.
spec fn describe(patterns: [Pattern], slots: [Slot], placed: [Placed]) -> Bool {
  (every pattern in patterns {
    any slot in slots {
      is_compared(pattern.subject.aspect, slot) and is_about(pattern, slot, slots, placed)
    }
  }) and every slot in slots { is_covered(slot, patterns, slots, placed) }
}

spec fn is_covered(slot: Slot, patterns: [Pattern], slots: [Slot], placed: [Placed]) -> Bool {
  every aspect: Aspect {
    if is_compared(aspect, slot) {
      any pattern in patterns {
        pattern.subject.aspect == aspect and is_about(pattern, slot, slots, placed)
      }
    }
  }
}

pub spec fn are_true_of(patterns: [Pattern], placed: [Placed]) -> Bool {
  any slots: List<Slot> {
    is_matching(slots, placed) and describe(patterns, slots, placed)
  }
}

pub spec fn obeys(pattern: Pattern, stated: List<Size>?) -> Bool {
  if stated is some(axes) {
    pattern.is_stated and pattern.rule.axes == axes
  } else {
    not pattern.is_stated
  }
}

pub fn find_patterns(
  placed: [Placed],
  tolerance: Tolerance,
  stated_for: fn(Subject) -> List<Size>?,
) -> List<Pattern> {
  claim are_true_of(result, placed)
  claim every pattern in result { obeys(pattern, stated_for(pattern.subject)) }

  slots = layers.match_layers(placed)
  var patterns = List<Pattern>()
  for at, slot in slots {
    invariant every pattern in patterns {
      any done in slots {
        is_compared(pattern.subject.aspect, done) and is_about(pattern, done, slots, placed)
      }
    }

    invariant every done in slots[..at] { is_covered(done, patterns, slots, placed) }

    patterns.append(aspects_of(slot).map(aspect => {
      stated = stated_for(Subject { layer: copy slot.path, aspect })
      pattern_of(aspect, slot, slots, placed, stated, tolerance)
    }))
  }

  patterns
}

fn aspects_of(slot: Slot) -> List<Aspect> {
  claim every aspect: Aspect { result.has(aspect) == is_compared(aspect, slot) }

  own: List<Aspect> = if slot.parent is none { [] } else { [:presence, :name] }
  own + property_names(slot).map(name => Aspect.property(name))
}

fn pattern_of(
  aspect: Aspect,
  slot: Slot,
  slots: [Slot],
  placed: [Placed],
  stated: List<Size>?,
  tolerance: Tolerance,
) -> Pattern {
  claim result.subject.aspect == aspect and is_about(result, slot, slots, placed)
  claim obeys(result, stated)

  observations = match aspect {
    :presence =>
      observe_presence(slot, slots[slot.parent else panic("the frame is always there")], placed)
    :name => observe(slot, placed, layer => :name(layer.name))
    :property(name) => observe(slot, placed, layer => property_value(layer, name))
  }

  prove observations == facts(aspect, slot, slots, placed)

  // No axes are learned for a name, since overrides are lost when a buyer switches variants.
  axes: List<Size> = stated
    else if aspect is :name { [] } else { learn.governing_axes(bunched(observations, tolerance)) }
  Pattern {
    subject: Subject { layer: slot.path, aspect },
    rule: Rule(axes, observations),
    is_stated: stated is not none,
  }
}

fn observe(slot: Slot, placed: [Placed], value_of: fn(Layer) -> Value) -> List<Observation> {
  slot.occurrences.map(it => {
    Observation { combination: placed[it.variant].combination, value: value_of(it.layer) }
  })
}

fn observe_presence(slot: Slot, parent: Slot, placed: [Placed]) -> List<Observation> {
  holders = Set.of(slot.occurrences.map(it => it.variant))
  parent.occurrences.map(it => {
    value = Value.presence(holders.has(it.variant))
    Observation { combination: placed[it.variant].combination, value }
  })
}

fn property_value(layer: Layer, name: Str) -> Value {
  if layer.property(name) is some(value) { :json(value) } else { :unset }
}

fn property_names(slot: Slot) -> List<Text> {
  claim every name: Text { result.has(name) == is_compared(:property(name), slot) }

  var names = Set<Text>()
  for at, occurrence in slot.occurrences {
    for done, property in occurrence.layer.properties {
      invariant every name: Text {
        names.has(name)
          == (sets(occurrence.layer.properties[..done], name)
            or any it in slot.occurrences[..at] { sets(it.layer.properties, name) })
      }

      names.add(property.name)
    }
  }

  names.keys().sorted()
}

// These two rule out the harms without `facts`, which would share a mistake that was made in it.
pub proof fn no_value_is_invented(
  patterns: [Pattern],
  slots: [Slot],
  placed: [Placed],
  pattern: Pattern,
  group: Group,
  member: Observation,
  property: Property,
) {
  require is_matching(slots, placed), describe(patterns, slots, placed)
  require any it in patterns { identical(it, pattern) }
  require any it in pattern.rule.groups { identical(it, group) }
  require group.members.has(member)
  require pattern.subject.aspect == :property(property.name), member.value == :json(property.value)
  claim any it in placed {
    it.combination == member.combination
      and any layer in it.variant.layers { layer.properties.has(property) }
  }

  if slots.first_where(it => is_about(pattern, it, slots, placed)) is some(slot) {
    prove is_sound(slot, placed)
    prove facts(pattern.subject.aspect, slot, slots, placed).has(member)
    prove any it in slot.occurrences {
      combination_of(it, placed) == member.combination
        and fact(pattern.subject.aspect, slot, it) == member.value
    }
  }
}

pub proof fn no_property_is_overlooked(
  patterns: [Pattern],
  slots: [Slot],
  placed: [Placed],
  variant: Size,
  position: Size,
  name: Text,
) {
  require is_matching(slots, placed), describe(patterns, slots, placed)
  require variant < placed.size,
    is_tree(placed[variant].variant.layers),
    position < placed[variant].variant.layers.size
  require sets(placed[variant].variant.layers[position].properties, name)
  claim any pattern in patterns {
    pattern.subject.aspect == :property(name) and any group in pattern.rule.groups {
      any member in group.members {
        member.combination == placed[variant].combination and member.value is :json(_)
      }
    }
  }

  spot = Spot { variant, position }
  prove times_matched(slots, spot) == 1
  prove any slot in slots { times_in(slot.occurrences, spot) > 0 }
  if slots.first_where(it => times_in(it.occurrences, spot) > 0) is some(slot) {
    prove any it in slot.occurrences { is_at(it, spot) }
    prove is_compared(:property(name), slot)
    prove is_covered(slot, patterns, slots, placed)
    prove any it in facts(:property(name), slot, slots, placed) {
      it.combination == placed[variant].combination and it.value is :json(_)
    }
  }
}
