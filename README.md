# The Odd Button Out

Learns how size, state, theme and any other choices change the components in an interface kit. Then
it finds the variants that break the pattern, the combinations that are missing and the layers whose
names change. Each finding gives the expected value and the siblings that support it.

    stet build
    tmp/main examples/button.json --impossible examples/impossible.json

That report begins:

    Button: 15 variants
      Depends on Size
        padding
      Depends on Theme
        color of Label
      The same throughout
        layer Label

      Odd: padding
        found 14 in
          Size=Medium, State=Hover, Theme=Light
        expected 12, as in 5 of 6 comparable variants with Size=Medium
          Size=Medium, State=Hover, Theme=Dark
          Size=Medium, State=Loading, Theme=Dark
          Size=Medium, State=Loading, Theme=Light
          and 2 more

`--all` prints every list in full, and `-` in place of the kit reads standard input. It exits with 0
if nothing was found, 1 if something was, and 2 if it couldn't read its input or write the report.

| Finding | Meaning |
|-|-|
| Odd | A property, a layer's name, or whether a layer is there, differs from the majority of comparable variants. |
| Split | Comparable variants disagree with no majority, so nothing is expected and nobody is blamed. |
| Missing | No variant has this combination. The finding says what it should look like. |
| Duplicate | Several variants have the same combination. |
| Misnamed | A variant's name doesn't give the axes that most others do. |

## What it reads
The kit is JSON in the shape of Figma's file export. Each object whose `type` is `COMPONENT_SET` is
a component, unless it lies inside another or is just a reference by `key`. Its `children` are its
variants, each named by a choice on every *axis*. A layer has a `name` and may have `children`, and
its other members are its properties.

    {"type": "COMPONENT_SET", "name": "Button", "children": [
      {"name": "Size=Small, State=Rest", "padding": 8,
       "children": [{"name": "Label", "style": {"fontSize": 12}}]}
    ]}

The `--impossible` file lists choices that can't go together, by component. An axis that's left out
may have any choice, so this covers both themes:

    {"Button": ["Size=Small, State=Loading"]}

To use several such files, repeat the option.

## How it learns
For each property, it picks the axes that describe the values most briefly, counting each special
case and each exception. It adds any axis with a choice that usually changes the value, as Disabled
may turn every kind gray. Variants that make the same choices on those axes are *comparable*. This is
an inference: a slip that was copied consistently can look like a rule, and a deliberate one-off
looks like a slip. So the report begins with what was learned.

## Correcting it
A `--rules` (or `-r`) file states what governs a subject, and accepts deliberate exceptions. A
*subject* is written as in a finding's title, such as `padding`, `color of Label`, `layer Icon` or
`name of layer Ring`. This is examples/rules.json:

    {"Button": {
      "depends": {"padding": ["Size"]},
      "accept": [{"what": "padding", "in": "Size=Medium, State=Hover", "found": 14}]}}

With it, the odd padding above is no longer a finding:

    tmp/main examples/button.json --impossible examples/impossible.json --rules examples/rules.json

    Button: 15 variants
      Stated to depend on Size
        padding
      Depends on Theme
        color of Label
      The same throughout
        layer Label
      Accepted
        padding: 14 in Size=Medium, State=Hover, Theme=Light

- **`depends`** gives a subject's axes in any order, and nothing is learned or added. `[]` means that
  it's the same throughout. The rule is ignored for a component that lacks the subject or an axis.
- **`accept`** covers each variant that has the choices in `in` and exactly the value in `found`. That's
  JSON as in the export, with `null` for not set, and `true` or `false` for whether a layer is there. A
  color may be given in the report's hex, as in `"#0066FF"`, which covers any color that's shown so.
- A covered variant is left out of an Odd finding, and a Split goes if its uncovered variants agree.
  It still counts in learning and in every majority. Other kinds of finding can't be accepted. A kit
  with no finding left exits with 0.

Either member may be left out, and the option may be repeated. A rule that applies nowhere, or an
acceptance that hides nothing, gets a warning on standard error. A file of another shape is refused
with exit 2, and so are two different sets of axes for one subject of one component.

## Letting rounding noise pass
Scaling a frame leaves numbers like 11.999999 where you drew 12. With `--tolerance N` (or `-t N`), two
numbers that differ by N or less count as the same. Here the 11.999999 passes, and the slip doesn't:

    tmp/main examples/scaled.json --tolerance 0.01

    Button: 6 variants
      Depends on Size
        padding

      Odd: padding
        found 8.500001 in
          Size=Small, State=Rest
        expected 8, as in 2 of 3 comparable variants with Size=Small
          Size=Small, State=Hover
          Size=Small, State=Pressed

    1 finding in 1 component

- N is a plain decimal such as `0.01` or `1`, and anything else is refused with exit 2. The default is 0.
  Differences are exact, so 12.3 is within 0.3 of 12.
- A number within N of the expected one isn't blamed, and numbers that are all within N of one another
  aren't a Split. Noise isn't a finding, and isn't listed as accepted.
- Colors, lists, strings such as "12" and "not set" are still compared exactly.
- An expected value still needs a majority that shares it exactly. If noise leaves none, a slip is
  reported in a Split, along with its noisy siblings.
- Learning still goes by exact values. So a property that's noisy in most variants may be learned to
  depend on every axis, which hides its slips. State its axes with `--rules` to find them.

## What's proved, and what's tested
The proofs begin once the files have been read, and end before the findings are put into words. They
hold whenever the check finishes. That it finishes, and doesn't crash, is only tested.

| Proved | Where the proof stops, and tests take over |
|-|-|
| The axes are those that most readable names give, with just the choices that some variant has. Each variant is placed where its name says, or listed as misnamed. | Splitting a name at its commas and equals signs, and finding duplicates. |
| The missing combinations are exactly those that no variant's name gives and no declaration for that component rules out. | Reading the declarations, and wording a block of combinations. |
| Each layer of each placed variant is matched exactly once, never with another of the same variant, and only with layers whose parents match. | Whether it's matched with the *right* layers, and the path that it's shown under. |
| Each matched layer's presence, name and properties are all compared, and each value is credited to the variant that has it. | Reading the layers and their values from the export. |
| Comparable variants are just those that make the same choices on a property's axes. A name has no axes, unless they're stated. | Learning the right axes. |
| A stated rule is used whenever the component has its subject and its axes, and then with just those axes. | Reading the rules files, wording a subject's title, and the warnings. |
| A value is expected when, and only when, more than half of the comparable variants have exactly that value. Its siblings have it. The variants that differ from it are blamed, and no others, before noise and accepted ones are let off. Without a majority nobody is. | Putting each disagreement in the report. |
| An acceptance covers just the variants that have its component, subject and choices, and a value that it stands for. Unless it's in hex, it stands for no property value but its own. | Which values hex, null, true, false and a layer's name stand for. |
| Two values count as the same just if they're equal, or are numbers whose exact difference is within the tolerance. With no tolerance, only equal ones do. | Reading the tolerance, taking 0 for none, and telling which values are numbers and what their digits are. |
| An Odd finding loses just its covered variants and those that count as the same as the expected value. A Split goes just if every two of its uncovered variants count as the same. Nobody new is blamed, and nobody else is let off. With nothing accepted, nothing is listed as accepted. | Applying the tolerance and the right acceptances to each finding, and wording the Accepted list. |
| Each value that's kept for missing variants has such a majority, and its siblings are just those that have it. | Choosing which of those apply to a missing variant. |
| Reordering the variants changes nothing that's learned or found, even among ties and duplicates. | Reading the export. |

The tests compare with slow, plain versions of the rules, on generated input:
- What's learned is what a search of every set of axes gives, for up to eight of them.
- The whole report has just the disagreements, duplicates and values for missing variants that it
  should, on kits with renamed, lost, moved, nested and same-named layers. In those kits it's clear
  which layer is which. Where it isn't, as when a layer is both moved and renamed, the tests check
  only that two names aren't matched if they appear together or are of different kinds, and that
  a layer that's never renamed isn't split in two.
- So does the report under generated rules files, with and without a tolerance, along with what it
  lists as stated and accepted.

Learning is also tested on kits that were made from a known rule, and never to blame most of the
variants with one choice, unless that's one or two.

Scripts run the built program on a kit of 1,101 variants with planted slips, with and without
over 1,100 acceptances and rounding noise, and on kits with up to 30,000 different layer names. It
hasn't been tried on a file that Figma itself exported.
