// Generates rules files for a generated kit, along with what they mean to the model.
import json
import random
import ./report_model { Accept, Comparison, comparisons_in, text_of }
import ./sketches { Sketch, axis_names, choices_text }

// `comparisons` have the stated axes in place of the learned ones, and `files` say all this in
// JSON.
pub data Rules {
  comparisons: List<Comparison>,
  stated: List<Text>,
  accepts: List<Accept>,
  files: List<Text>,
}

pub fn random_rules(kit: [Sketch], seed: u32, margin: Int = 0) -> Rules {
  var rng = random.new(seed)
  var rules = Rules { comparisons: comparisons_in(kit, margin), stated: [], accepts: [], files: [] }
  for edit comparison in rules.comparisons {
    if rng.chance(0.3) {
      axes = random_axes(edit rng)
      names = json.encode(axes.map(axis => axis_names[axis]))
      rules.files.push(`{"Tag":{"depends":{` + "{json.quote(comparison.title)}:{names}" + "}}}")
      rules.stated.push(comparison.title)
      comparison.axes = axes.sorted()
    }

    for member in comparison.observations {
      axes = random_axes(edit rng)
      if axes.is_empty() or rng.chance(0.8) { continue }
      value = text_of(member.value)
      rules.accepts.push(Accept { title: comparison.title, axes, like: member.combination, value })
    }
  }

  rules.files.append(rules.accepts.map(it => file_for(it)))
  rules
}

fn random_axes(edit rng: random.Rng) -> List<Size> {
  var axes: List<Size> = [0, 1, 2]
  rng.shuffle(edit axes)
  axes.truncate(rng.below(4))
  axes
}

fn file_for(accept: Accept) -> Text {
  found: Text = match accept.value {
    "not set" => "null"
    "present" => "true"
    "absent" => "false"
    else => accept.value
  }

  entry = json.object()
    .put("what", accept.title)
    .put("in", choices_text(accept.axes, accept.like))
    .finish()
  `{"Tag":{"accept":[{"found":` + found + "," + entry[1..] + "]}}"
}
