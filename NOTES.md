# Notes

## Rules that must always hold
1. I'm only told to expect a value that more than half of the comparable variants share exactly, even
   where I've stated the axes or given a tolerance.
2. The siblings that a finding cites really have that value, and a variant that has it is never blamed.
3. A combination of my choices is reported missing exactly when I've neither drawn it nor declared it
   impossible.
4. Reordering the variants in my file never changes which one is blamed.
5. An acceptance hides only the subject, variants and value that it names. It never changes who else
   is blamed, or what's expected of them.
6. Where I state axes, just those are used, even in a component with one axis.
7. Numbers are compared by their exact values, and are never rounded: 8 is 8.0, but not 8.0001 or "8".
   Only a tolerance above 0 lets two different numbers count as the same. One that's further than that
   from the expected value is always reported, unless I accepted it.
8. Noise that leaves a subject's numbers in the same bunches never changes the axes that are learned
   for it.

## Other rules
These are the ones that neither SPEC.md nor README.md gives.

### Values
- A variant counts among its own comparable variants. So two against one is a majority, but one
  against one and two against two aren't.
- A property that's left out, null, `[]` or `{}` is "not set", which counts as a value. An acceptance
  may write it in any of those last three ways.
- Objects and lists of objects are compared part by part, as in `fills[0].color`, and a tolerance applies
  to each part that's a number. An `{r, g, b}` color and any other list are compared whole.
- A color is shown in hex, with its exact channels too if two in a disagreement would look the same.
- Override lists aren't compared. src/export.stet lists all the members that are ignored.

### Layers
- A layer's name and properties are compared only among the variants that have the layer, and its
  presence among those that have its parent.
- A layer is shown by its commonest name. If an earlier one under that parent is shown so too, it gets
  the first free number, as in "Dot #2".
- A layer is taken to be a renamed one if it has the same place among its neighbors, the same `type`
  and the same `componentId`, and no variant has both names as different layers. Where variants order
  their layers differently, it's enough that the two names are somewhere between the same neighbors.
  So a "Ring" rectangle in Focus and an "Overlay" rectangle in its place in Hover are one layer.
- A name that's only ever before any third layer, such as the label, and one that's only ever after it
  are two layers. But a layer that's on both sides of it under one name may be renamed on either.
- Where two layers could each be a third one renamed, but appear together, only one is taken to be it.
- A layer that moves to another parent, or is both moved and renamed, is another layer, so one is
  reported absent and the other present. Known limit: if that follows a choice, as when every Icon=Right
  variant has its label first and calls it "Text", it's learned as a rule and nothing is reported.
- Sharing a name isn't a fault. If a variant has fewer of the layers that share a name and a parent,
  `type` and `componentId` say which it has. Then the other properties do, by whether variants that lack
  none have had those values there. Next, it lacks those that fewer variants have.
- A value that one such layer has had just once may be a slip, so it counts for less. That doesn't apply
  if several variants have equally few of them, as when a choice sets the number of dots.
- Known limit: if a variant lacks one such layer, the finding can name the wrong one, or offer the
  other's value. That happens where only the layers inside them differ, where one's value at one size is
  the other's at another, or where the commonest arrangement lacks one too.

### Learning
- Axes whose pattern more than a third of the variants break are chosen only if none do better.
- Of equally brief descriptions, the one with fewer exceptions wins, then the one with fewer axes, and
  then the first in alphabetical order.
- If most of the variants with some choice would then be blamed, and at least three, that choice's
  axis governs too. The one with the most blamed is added first, and then it's asked again. So if only
  two of four kinds turn gray when disabled, those may be blamed, until their axes are stated.
- With only one axis, any difference in a property is taken to be governed by it. Known limit: there, or
  in a grid of two by two, a single slip can pass for a rule, until the axes are stated.
- With up to eight axes, no set of them is overlooked. With more, only the 70 best sets of each size
  are extended.

### Combinations
- Names are matched exactly, apart from spaces around `=` and `,`. A choice can't contain a comma.
- Combinations that are missing together may be one finding, as in "Size=Small, State=Loading, for
  every Theme". It gives only the values that don't depend on the free axes. An axis with only one
  choice is never free.
- A missing variant is offered no layer's name, even one whose axes are stated.
- Each copy of a duplicate is checked, and has a vote. Known limit: three copies of one slip outvote
  two good siblings, which are then blamed. The duplicate is reported too.
- A variant that's drawn although it was declared impossible is checked like any other.

### Files
- A kit with no component in it is refused. So is one beyond the JSON reader's limits of 1 GiB and
  10,000 levels.
- A declaration, a stated rule or an acceptance applies to every component of its name. The last two
  apply to every subject whose title reads as theirs does.
- A declaration that names an unknown component, axis or choice hides nothing, and gets a warning. The
  warning for a stated rule or an acceptance names its subject. No warning changes the exit code.
- A rules file is refused if it has an unknown member, a member other than "found" that's null, or an
  acceptance that lacks or repeats a member.
- A component, "depends", "accept" or a subject may be written twice, in one rules file or several, and
  all of it counts. An axis that's listed twice counts once. Two different sets of axes for one subject
  are refused even if the kit lacks that component.

### Stated rules and acceptances
- A stated rule doesn't change which layers are matched.
- The stated lists come before the learned ones, and are ordered like them.
- An acceptance gives a layer's name as a string, and hex as it's shown, in capitals. A tolerance doesn't
  widen what it covers, so 20 doesn't cover 20.001.
- An Odd finding goes if all of its blamed variants are covered. A Split that doesn't go is shown whole,
  with its covered variants and its noise. Findings that went aren't counted.
- Covering a variant that has the expected value, or only noise, hides nothing. Two acceptances that
  cover one hidden variant both hide it.
- "Accepted" has a line for each variant that was hidden, and for each copy of a duplicate, with the value
  as its finding would show it. The lines are sorted as text.

### Tolerance
- A plain decimal is digits, with at most one point that has digits on both sides. So `.5`, `5.`, `+1`,
  `-0` and `1e-3` are refused. If the option is repeated, the last one counts.
- Bunches are made from all of a subject's numbers in one component, and only learning uses them. So
  close numbers don't pool their votes, and a missing variant is offered no value where noise leaves no
  majority.
- A variant with noise isn't cited as a sibling, though it counts among the comparable variants. Two on
  opposite sides of the expected value pass even if they're further apart than the tolerance.
- A Split goes only if every two of its uncovered variants are within the tolerance. So at 0.01, the
  numbers 4, 4.01 and 4.02 are a Split.
- When a Split goes, a covered number that's within the tolerance of each uncovered one, and equal to
  none, is noise and gets no line under "Accepted". But if the covered numbers that are so close are too
  far from one another, they all get lines.
