# Notes

## Open questions
None.

## Rules that must always hold
1. I'm only told to expect a value that more than half of the comparable variants share exactly.
2. The siblings that a finding cites really have that value, and a variant that has it is never blamed.
3. A combination that I declared impossible is never reported missing, and nor is one that I drew.
4. Every other combination of my choices is reported missing.
5. Reordering the variants in my file never changes which one is blamed.
6. An acceptance hides only the subject, variants and value that it names. It never changes who else
   is blamed, or what's expected of them.
7. Where I state axes, just those are used, and an expected value still needs a strict majority.
8. Without `--rules`, nothing is stated or accepted, and the report says nothing of either.
9. A number that's more than the tolerance from the expected value is always reported, unless I
   accepted it.
10. Without `--tolerance`, or with 0, numbers are the same only if they're exactly equal.
11. Noise that leaves a subject's numbers in the same bunches never changes the axes that are learned
    for it.

## Other rules
Values
- The kit is JSON in the shape of Figma's file export. Known limit: no real export has been tried.
- A variant counts among its own comparable variants. So two against one is a majority, but one
  against one and two against two aren't.
- Numbers are compared by exact value, unless there's a tolerance: 8 is 8.0, but not 8.0001 or "8".
- A property that's left out, null, `[]` or `{}` is "not set", which counts as a value.
- Objects and lists of objects are compared part by part, as in `fills[0].color`. An `{r, g, b}` color
  and any other list are compared whole.
- A color is shown in hex, with its exact channels too if two in a disagreement would look the same.
- Ids, canvas positions, override lists and prototype links aren't compared. src/export.stet lists them.
  Known limit: the export gives a layer's position on the canvas, so a label that's been nudged inside
  its variant is missed.

Layers
- A layer's name depends on no choice, unless a rule states that it does. "Label" in every light
  variant and "Text" in every dark one is reported.
- A layer is taken to be a renamed one if it has the same place among its neighbors, the same `type`
  and the same `componentId`, and no variant has both names as different layers. Where variants order
  their layers differently, it's enough that the two names are somewhere between the same neighbors.
- So two layers of one kind that take turns in one place are the same layer. A "Ring" rectangle in
  Focus and an "Overlay" rectangle in Hover are a rename, unless the name is stated to depend on State.
- A name that's only ever before some third layer, such as the label, and one that's only ever after it
  are two layers. But a layer that's on both sides of it under one name may be renamed on either.
- A layer that's both moved and renamed is another layer, so one name is reported absent and the other
  present. Known limit: if that follows a choice, as when every Icon=Right variant has its label first
  and calls it "Text", it's learned as a rule and nothing is reported.
- Where two layers could each be a third one renamed, but appear together, only one is taken to be it.
- A change in the order of layers isn't reported. A layer that moves to another parent is absent from
  one and present in the other.
- If a variant has fewer of the layers that share a name and a parent, `type` and `componentId` say which
  it has, and then the other properties, by whether variants that lack none have had those values there.
  That needs the commonest arrangement to have them all. Next, it lacks those that fewer variants have.
- A value that one such layer has had just once may be a slip, so it counts for less. That doesn't apply
  if several variants have equally few of them, as when a choice sets the number of dots.
- Sharing a name isn't a fault. Known limit: if a variant lacks one such layer, the finding can name
  the wrong one, or offer the other's value. That happens where only the layers inside them differ, where
  one's value at one size is the other's at another, or where the commonest arrangement lacks one too.
- Known limit: if the only longer row whose second dot is active is missing or has a slip there, a shorter
  one may be blamed for lacking that dot, until the longer one is put right.
- A layer is shown by its commonest name. If an earlier one under that parent is shown so too, it gets
  the first free number, as in "Dot #2".
- A layer's name and properties are compared only among the variants that have the layer, and its
  presence among those that have its parent.

Learning
- Axes whose pattern more than a third of the variants break are chosen only if none do better.
- Of equally brief descriptions, the one with fewer exceptions wins, then the one with fewer axes, and
  then the first in alphabetical order.
- If most of the variants with some choice would then be blamed, and at least three, that choice's
  axis governs too. The one with the most blamed is added first, and then it's asked again.
- Known limits, which a stated rule overcomes: a slip that was copied to every Hover variant passes for
  a rule, and with one axis or a grid of two by two, so can a single slip. If only two of four kinds
  turn gray when disabled, those may be blamed.
- With only one axis, any difference in a property is taken to be governed by it.
- With up to eight axes, no set of them is overlooked. With more, only the 70 best sets of each size
  are extended.

Combinations
- An axis's choices are those that some variant has, so a choice that no variant has isn't missed.
- Names are matched exactly, apart from spaces around `=` and `,`. A choice can't contain a comma.
- Combinations that are missing together may be one finding, as in "Size=Small, State=Loading, for
  every Theme". It gives only the values that don't depend on the free axes. An axis with
  only one choice is never free.
- Each copy of a duplicate is checked, and has a vote. Known limit: three copies of one slip outvote
  two good siblings, which are then blamed. The duplicate is reported too.
- A misnamed variant is left out.
- A variant that's drawn although it was declared impossible is checked like any other.
- A declaration applies to every component of its name. One that names an unknown component, axis or
  choice hides nothing, and gets a warning that doesn't change the exit code.
- A file with no component in it is refused. So is one beyond the JSON reader's limits of 1 GiB and
  10,000 levels.

Rules files
- An entry applies to every component of its name, and to every subject whose title reads as it does.
- A file that can't be read, has another shape or has an unknown member is refused. A member that's
  null, other than "found", is another shape, and so is an acceptance that lacks or repeats one.
- A component, "depends", "accept" or a subject may be written twice, in one file or several, and all
  of it counts. Two different sets of axes for one subject of one component are refused, even if the
  kit lacks that component. An axis that's listed twice counts once.
- A stated rule that applies nowhere, or an acceptance that hides nothing, gets a warning that names its
  subject and doesn't change the exit code. Two acceptances that cover one hidden variant both hide it.

Stated rules
- Comparable variants are just those that make the same choices on the stated axes, even in a
  component with one axis. `[]` compares them all.
- A rule is ignored for a component that lacks its subject or one of its axes, as if it weren't stated.
- A rule doesn't change which layers are matched. A missing variant is offered no layer's name, even
  one whose axes are stated.
- The stated lists come before the learned ones, and are ordered like them.

Acceptances
- An acceptance covers each variant that has its choices and exactly its value. As in the export, `[]`
  and `{}` mean "not set" as null does. A layer's name is given as a string.
- Hex covers every color that's shown so, and has to be written as it's shown, in capitals.
- A covered variant still counts in learning and in every majority.
- It's left out of an Odd finding's "found" lists, and the finding goes if nobody is left. A variant that
  has the expected value was never blamed, so covering it hides nothing.
- A Split goes if its uncovered variants all agree. Otherwise it's shown whole, and nothing is hidden.
- "Accepted" has a line for each variant that was hidden, and for each copy of a duplicate, with the value
  as its finding would show it. The lines are sorted as text. Findings that went aren't counted.
- Missing, Duplicate and Misnamed findings can't be accepted.

Tolerance
- A plain decimal is digits, with at most one point that has digits on both sides. So `.5`, `5.`, `+1`,
  `-0` and `1e-3` are refused. Neither it nor a number in the kit is rounded, however long it is.
- If the option is repeated, the last one counts.
- It applies to each part that's compared by itself and is a number, such as `style.fontSize` or
  `effects[0].radius`.
- Bunches are made from all of a subject's numbers in one component, and only learning uses them.
- Close numbers don't pool their votes. So 11.999, 12, 12.001 and 20 are a Split that shows all four, and
  a missing variant is offered no value where noise leaves no majority.
- A variant with noise isn't blamed, and isn't cited as a sibling either, though it counts among the
  comparable variants. Two on opposite sides of the expected value pass even if they're further apart.
- With no majority, every two of the numbers have to be within the tolerance. Otherwise the Split is
  shown whole, noise and all. So at 0.01, the numbers 4, 4.01 and 4.02 are a Split.
- An acceptance still covers exactly its value, so 20 doesn't cover 20.001. One that covers only noise
  hides nothing, and gets the warning.
- A Split goes if its uncovered variants are all within the tolerance of one another. A covered number
  that's within it of each of them, and equal to none, is noise and gets no line under "Accepted". But
  if the covered numbers that are so close are too far from one another, they all get lines.
