// A small, faultless button, ways to spoil it, and its report.
import ./acceptance { Acceptance }
import ./kit { Component, Layer, Property, Variant }
import ./report { Report }
import ./review { Review }
import ./stated { Stated }

// Size governs the padding, and State governs the label's opacity.
pub fn button() -> Component {
  var variants = List<Variant>()
  for (size, padding) in [("S", "8"), ("M", "12"), ("L", "16")] {
    for (state, opacity) in [("Rest", "0.9"), ("Hover", "1"), ("Off", "0.4")] {
      frame = Layer {
        name: "",
        properties: [Property { name: "padding", value: padding }],
        children: [1],
      }

      label = Layer {
        name: "Label",
        properties: [Property { name: "opacity", value: opacity }],
        children: [],
      }

      variants.push(Variant { name: "Size={size}, State={state}", layers: [frame, label] })
    }
  }

  Component { name: "Button", variants }
}

pub fn set_padding(edit variant: Variant, value: Str) {
  variant.layers[0].properties[0].value = value
}

pub fn rename_label(edit variant: Variant, name: Str) { variant.layers[1].name = name }

pub fn remove_label(edit variant: Variant) { variant.layers[0].children.clear() }

pub fn report_on(
  component: Component,
  acceptances: [Acceptance] = [],
  stated: Stated = Map(),
  shows_all: Bool = false,
) -> Report {
  Report([Review(component, [], stated)], shows_all, acceptances)
}
