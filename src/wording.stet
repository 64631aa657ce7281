// How variants, layers and values are written for a reader.
import json
import printf
import ./grid { Axis, Combination }
import ./patterns { Subject }
import ./rule { Value }
import ./selection { Pick, only }

pub fn list_text(names: [Text]) -> Text {
  if names.size < 2 { return names.join("") }
  "{names[..names.size - 1].join(", ")} and {names[names.size - 1]}"
}

expect list_text(["Kind", "Size", "State"]) == "Kind, Size and State"

pub fn selection_text(axes: [Axis], selection: [Pick]) -> Text {
  selection
    .sorted_by(pick => pick.axis)
    .map(pick => "{axes[pick.axis].name}={axes[pick.axis].choices[pick.choice]}")
    .join(", ")
}

pub fn combination_text(axes: [Axis], combination: Combination) -> Text {
  selection_text(axes, only(combination))
}

// Rules files name a subject by this, so it's just what the report shows.
pub fn subject_text(subject: Subject) -> Text {
  layer = subject.layer.join(" > ")
  text: Text = match subject.aspect {
    :presence => "layer {layer}"
    :name => "name of layer {layer}"
    :property(name) => if subject.layer.is_empty() { name } else { "{name} of {layer}" }
  }

  printf.replace_control_chars(text)
}

pub fn value_text(value: Value) -> Text {
  match value {
    :unset => "not set"
    :presence(is_present) => if is_present { "present" } else { "absent" }
    :name(name) => json.quote(name)
    :json(text) => hex_color(text) else text
  }
}

// Hex rounds a color, so this adds the exact one if it would look like one of the others.
pub fn value_text_among(value: Value, others: [Value]) -> Text {
  text = value_text(value)
  :json(exact) = value else return text
  if text == exact { return text }  // Searching the others is slow, and only a color needs it.

  is_ambiguous = others.any(other => other != value and value_text(other) == text)
  if is_ambiguous { "{text} {exact}" } else { text }
}

data Color is json.Json { r: F64, g: F64, b: F64, a: F64 = 1.0 }

pub fn hex_color(text: Str) -> Text? {
  color = json.decode_strict<Color>(text) catch _ { return none }
  alpha: Text = if color.a == 1.0 { "" } else { try hex_channel(color.a) }
  "#{try hex_channel(color.r)}{try hex_channel(color.g)}{try hex_channel(color.b)}{alpha}"
}

fn hex_channel(level: F64) -> Text? {
  if not (0.0 <= level <= 1.0) { return none }
  (try (level * 255.0).round().to_int()).hex(2).upper_ascii()
}

test "a color is written in hex, unless that would hide something" {
  blue = Value.json(`{"a":1,"b":1,"g":0.4,"r":0}`)
  nearly_blue = Value.json(`{"a":1,"b":1,"g":0.4001,"r":0}`)
  expect value_text_among(blue, [blue, :unset]) == "#0066FF"
  expect value_text_among(blue, [nearly_blue]) == `#0066FF {"a":1,"b":1,"g":0.4,"r":0}`
  expect value_text(:json(`{"a":0.2,"b":0,"g":0,"r":0}`)) == "#00000033"
  expect value_text(:json(`{"b":255,"g":0,"r":0}`)) == `{"b":255,"g":0,"r":0}`
}
