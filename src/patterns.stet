// Learns a rule for everything that can be said about each layer.
import json
import ./grid { Placed }
import ./kit { Layer }
import ./layers { Slot }
import ./learn
import ./rule { Observation, Rule, Value }

pub type Aspect = presence | name | property(Text)

// `layer` is a path of names, which is empty for the variant's own frame.
pub data Subject { layer: List<Text>, aspect: Aspect }

pub data Pattern { subject: Subject, rule: Rule }

// A layer's presence is compared among the variants that have its parent, and the rest among those
// that have the layer. So a lost layer is one finding, however much was in it.
pub fn find_patterns(placed: [Placed]) -> List<Pattern> {
  slots = layers.match_layers(placed)
  var patterns = List<Pattern>()
  for slot in slots {
    if slot.parent is some(parent) {
      patterns.push(learned(slot, :presence, observe_presence(slot, slots[parent], placed)))

      // No choice may govern a name, since overrides are lost when a buyer switches variants.
      names = observe(slot, placed, layer => :json(json.quote(layer.name)))
      subject = Subject { layer: slot.path, aspect: :name }
      patterns.push(Pattern { subject, rule: Rule([], names) })
    }

    for name in property_names(slot) {
      values = observe(slot, placed, layer => property_value(layer, name))
      patterns.push(learned(slot, :property(name), values))
    }
  }

  patterns
}

fn learned(slot: Slot, take aspect: Aspect, observations: [Observation]) -> Pattern {
  axes = learn.governing_axes(observations)
  Pattern { subject: Subject { layer: slot.path, aspect }, rule: Rule(axes, observations) }
}

fn observe(slot: Slot, placed: [Placed], value_of: fn(Layer) -> Value) -> List<Observation> {
  slot.occurrences.map(it => {
    Observation { combination: placed[it.variant].combination, value: value_of(it.layer) }
  })
}

fn observe_presence(slot: Slot, parent: Slot, placed: [Placed]) -> List<Observation> {
  holders = Set.of(slot.occurrences.map(it => it.variant))
  parent.occurrences.map(it => {
    value = Value.presence(holders.has(it.variant))
    Observation { combination: placed[it.variant].combination, value }
  })
}

fn property_value(layer: Layer, name: Str) -> Value {
  if layer.property(name) is some(value) { :json(value) } else { :unset }
}

fn property_names(slot: Slot) -> List<Text> {
  var names = Set<Text>()
  for occurrence in slot.occurrences {
    for property in occurrence.layer.properties { names.add(property.name) }
  }

  names.keys().sorted()
}
