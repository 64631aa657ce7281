# Notes

## Open questions
- **Which export?** The spec names no format. The checker reads JSON in the shape of Figma's file
  export, which is also easy to write from another tool. No real export was at hand to try.
- **Does a variant count among its own comparable variants?** Here it does, which is the more
  cautious reading: two against one is a majority, but one against one and two against two aren't.
- **May a layer's name depend on a choice?** Here it may not. "Label" in every light variant and
  "Text" in every dark one is reported.
- **Is a layer that's both moved and renamed the same layer?** Here it isn't, so one name is
  reported absent and the other present. If that follows a choice, as when every Icon=Right variant has
  its label first and calls it "Text", it's learned as a rule and nothing is reported. Ignoring the
  place would catch that, but would take a leading and a trailing icon for one layer.
- **Are two layers that take turns in one place the same layer?** Here they are, if they're of one
  kind. So a "Ring" rectangle in Focus and an "Overlay" rectangle in Hover are reported as a rename.
  Letting a choice govern names would quiet that, and miss the "Label" and "Text" above.
- **How widely must a difference be kept to be a rule?** Here a choice that changes most of its
  variants is one, so a slip that was copied to every Hover variant isn't reported. But if only two of
  four kinds turn gray when disabled, those may be blamed. With one axis, or a grid of two by two, a
  slip can pass for a rule too. The alternative is to let the author declare what governs a property.
- **Should copies of a duplicate each have a vote?** Here they do, so three copies of one slip outvote
  two good siblings, which are then blamed. The duplicate is reported too. The alternative is one vote
  for each combination.
- **Should a layer's position inside its variant be compared?** Here it isn't, as the export gives it
  on the canvas. So a label that's been nudged by hand is missed.
- **Should same-named layers be reported as a fault?** Here they aren't, and which is which is inferred.
  If a variant lacks one, the inference can be wrong where they're identical, where one's value at one
  size is the other's at another, or where the commonest arrangement lacks one too. The finding then
  names the wrong layer, or offers the other one's value.

## Rules that must always hold
1. I'm only told to expect a value that more than half of the comparable variants share exactly.
2. The siblings that a finding cites really have that value, and a variant that has it is never blamed.
3. A combination that I declared impossible is never reported missing, and nor is one that I drew.
4. Every other combination of my choices is reported missing.
5. Reordering the variants in my file never changes which one is blamed.

## Other rules
Values
- Numbers are compared by exact value, with no tolerance: 8 is 8.0, but not 8.0001 or "8".
- A property that's left out, null, `[]` or `{}` is "not set", which counts as a value.
- Objects and lists of objects are compared part by part, as in `fills[0].color`. An `{r, g, b}` color
  and any other list are compared whole.
- A color is shown in hex, with its exact channels too if two in a disagreement would look the same.
- Ids, canvas positions, override lists and prototype links aren't compared. src/export.stet lists them.

Layers
- A layer is taken to be a renamed one if it has the same place among its neighbors, the same `type`
  and the same `componentId`, and no variant has both names as different layers. Where variants order
  their layers differently, it's enough that the two names are somewhere between the same neighbors.
- Where two layers could each be a third one renamed, but appear together, only one is taken to be it.
- A change in the order of layers isn't reported. A layer that moves to another parent is absent from
  one and present in the other.
- Layers that share a name and a parent are told apart by their order. If a variant has fewer of them,
  `type` and `componentId` say which it has, and then the other properties, by whether other variants
  have had those values there. That needs the commonest arrangement to have them all.
- A layer is shown by its commonest name. If an earlier one under that parent is shown so too, it gets
  the first free number, as in "Dot #2".
- A layer's name and properties are compared only among the variants that have the layer, and its
  presence among those that have its parent.

Learning
- Axes whose pattern more than a third of the variants break are chosen only if none do better.
- Of equally brief descriptions, the one with fewer exceptions wins, then the one with fewer axes, and
  then the first in alphabetical order.
- If most of the variants with some choice would then be blamed, and at least three, that choice's
  axis governs too. The one with the most blamed is added first, and then it's asked again.
- With only one axis, any difference in a property is taken to be governed by it.
- With up to eight axes, no set of them is overlooked. With more, only the 70 best sets of each size
  are extended.

Combinations
- An axis's choices are those that some variant has, so a choice that no variant has isn't missed.
- Names are matched exactly, apart from spaces around `=` and `,`. A choice can't contain a comma.
- Combinations that are missing together may be one finding, as in "Size=Small, State=Loading, for
  every Theme". It gives only the values that don't depend on the free axes.
- Each copy of a duplicate is checked. A misnamed variant is left out.
- A variant that's drawn although it was declared impossible is checked like any other.
- A declaration applies to every component of its name. One that names an unknown component, axis or
  choice hides nothing, and gets a warning that doesn't change the exit code.
- A file with no component in it is refused. So is one beyond the JSON reader's limits of 1 GiB and
  10,000 levels.
