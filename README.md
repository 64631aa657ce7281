# The Odd Button Out

Learns how size, state, theme and any other choices change the components in an interface kit. Then
it finds the variants that break the pattern, the combinations that are missing and the layers whose
names change. Each finding gives the expected value and the siblings that support it.

    stet build
    tmp/main examples/button.json --impossible examples/impossible.json

That report begins:

    Button: 15 variants
      Depends on Size
        padding
      Depends on Theme
        color of Label
      The same throughout
        layer Label

      Odd: padding
        found 14 in
          Size=Medium, State=Hover, Theme=Light
        expected 12, as in 5 of 6 comparable variants with Size=Medium
          Size=Medium, State=Hover, Theme=Dark
          Size=Medium, State=Loading, Theme=Dark
          Size=Medium, State=Loading, Theme=Light
          and 2 more

`--all` prints every list in full, and `-` in place of the kit reads standard input. It exits with 0
if nothing was found, 1 if something was, and 2 if it couldn't read its input or write the report.

| Finding | Meaning |
|-|-|
| Odd | A property, a layer's name, or whether a layer is there, differs from the majority of comparable variants. |
| Split | Comparable variants disagree with no majority, so nothing is expected and nobody is blamed. |
| Missing | No variant has this combination. The finding says what it should look like. |
| Duplicate | Several variants have the same combination. |
| Misnamed | A variant's name doesn't give the axes that most others do. |

## What it reads
The kit is JSON in the shape of Figma's file export. Each object whose `type` is `COMPONENT_SET` is
a component, unless it lies inside another or is just a reference by `key`. Its `children` are its
variants, each named by a choice on every *axis*. A layer has a `name` and may have `children`, and
its other members are its properties.

    {"type": "COMPONENT_SET", "name": "Button", "children": [
      {"name": "Size=Small, State=Rest", "padding": 8,
       "children": [{"name": "Label", "style": {"fontSize": 12}}]}
    ]}

The `--impossible` file lists choices that can't go together, by component. An axis that's left out
may have any choice, so this covers both themes:

    {"Button": ["Size=Small, State=Loading"]}

To use several such files, repeat the option.

## How it learns
For each property, it picks the axes that describe the values most briefly, counting each special
case and each exception. It adds any axis with a choice that usually changes the value, as Disabled
may turn every kind gray. Variants that make the same choices on those axes are *comparable*. This is
an inference: a slip that was copied consistently can look like a rule, and a deliberate one-off
looks like a slip. So the report begins with what was learned.

Layers that share a name and a parent, such as a row of dots, are told apart by their order. If a variant
has fewer of them, their own properties tell which it lacks. Where nothing tells, it's taken to lack the
last ones, so a finding may name the last dot when you deleted the first.

A good short row can also be blamed for a fault in a longer one. Take a clean pager of three or four
dots, and leave out Count=4, Active=1. No longer row then shows the first dot active, so the short row's
dots are matched with the wrong ones, and Count=3, Active=1 is blamed for having "Dot #4". Active=2 and
Active=3 do the same, and so does a slip in the longer row's active dot. The blame goes when the longer
row is put right. To be sure, give such layers names of their own.

## Correcting it
A `--rules` (or `-r`) file states what governs a subject, and accepts deliberate exceptions. A
*subject* is written as in a finding's title, such as `padding`, `color of Label`, `layer Icon` or
`name of layer Ring`. This is examples/rules.json:

    {"Button": {
      "depends": {"padding": ["Size"]},
      "accept": [{"what": "padding", "in": "Size=Medium, State=Hover", "found": 14}]}}

With it, the odd padding above is no longer a finding:

    tmp/main examples/button.json --impossible examples/impossible.json --rules examples/rules.json

    Button: 15 variants
      Stated to depend on Size
        padding
      Depends on Theme
        color of Label
      The same throughout
        layer Label
      Accepted
        padding: 14 in Size=Medium, State=Hover, Theme=Light

- **`depends`** gives a subject's axes in any order, and nothing is learned or added. `[]` means that
  it's the same throughout. The rule is ignored for a component that lacks the subject or an axis.
- **`accept`** covers each variant that has the choices in `in` and exactly the value in `found`. That's
  JSON as in the export, with `null` for not set, and `true` or `false` for whether a layer is there. A
  color may be given in the report's hex, as in `"#0066FF"`, which covers any color that's shown so.
- A covered variant is left out of an Odd finding, and a Split goes if its uncovered variants agree.
  It still counts in learning and in every majority. Other kinds of finding can't be accepted. A kit
  with no finding left exits with 0.

Either member may be left out, and the option may be repeated. A rule that applies nowhere, or an
acceptance that hides nothing, gets a warning on standard error. A file of another shape is refused
with exit 2, and so are two different sets of axes for one subject of one component.

### A deliberate difference in just two variants may be blamed
Two variants can be too few to pass for a rule. Take four states in two themes, where each theme has
its own blue, and its own gray for Disabled. Both disabled buttons are told to be blue. Either state that
the state matters:

    {"Button": {"depends": {"color": ["State", "Theme"]}}}

Or accept the two grays, which keeps the other states compared with one another:

    {"Button": {"accept": [
      {"what": "color", "in": "State=Disabled, Theme=Light", "found": "#CCCCCC"},
      {"what": "color", "in": "State=Disabled, Theme=Dark", "found": "#333333"}]}}

## Letting rounding noise pass
Scaling a frame leaves numbers like 11.999999 where you drew 12. With `--tolerance N` (or `-t N`), two
numbers that differ by N or less count as the same. Here the 11.999999 passes, and the slip doesn't:

    tmp/main examples/scaled.json --tolerance 0.01

    Button: 6 variants
      Depends on Size
        padding

      Odd: padding
        found 8.500001 in
          Size=Small, State=Rest
        expected 8, as in 2 of 3 comparable variants with Size=Small
          Size=Small, State=Hover
          Size=Small, State=Pressed

    1 finding in 1 component

- N is a plain decimal such as `0.01` or `1`, and anything else is refused with exit 2. The default is 0.
  Differences are exact, so 12.3 is within 0.3 of 12.
- A number within N of the expected one isn't blamed, and numbers that are all within N of one another
  aren't a Split. Noise isn't a finding, and isn't listed as accepted.
- Colors, lists, strings such as "12" and "not set" are still compared exactly.
- An expected value still needs a majority that shares it exactly. If noise leaves none, a slip is
  reported in a Split, along with its noisy siblings.
- For learning, a subject's numbers are sorted into *bunches*, and each bunch counts as one number. A
  new bunch begins wherever a number is more than N above the one before it. So noise that leaves the
  numbers in the same bunches never changes the axes that are learned.
- A chain of close numbers is one bunch, however wide it is. At `-t 1`, paddings of 8, 9 and 10 for three
  sizes are learned to be the same throughout, and are then reported for being too far apart. Keep N
  below the smallest step that you mean, or state the axes.
- Layers are matched by exact values, and numbers are shown unrounded.

## What's proved, and what's tested
The proofs cover the check itself. Three things around it are only tested:
- Reading the kit, the other files and the tolerance. That includes splitting a variant's name into
  choices, and telling which values are numbers.
- Writing the report and the warnings, and choosing the exit code. That includes giving each finding
  the right acceptances and tolerance, and leaving no finding out.
- That the check finishes, and doesn't crash.

It isn't proved that every slip is found. A variant is checked only against its comparable variants, so
a property that's learned to depend on every axis can pass whatever its values are. Ids, positions,
prototype links and the order of layers aren't checked at all. The export gives a layer's position on the
canvas, so a label that's been nudged inside its variant is missed.

| Proved | Only tested |
|-|-|
| The axes are those that most readable variant names give, with just the choices that some variant has. Each variant counts under the choices in its name, or is misnamed. | Finding duplicates. |
| A combination is missing exactly when no variant has it and you haven't declared it impossible. | |
| Each layer is matched across the variants just once, never with another layer of its own variant, and only with layers whose parents match. Misnamed variants are left out. | That it's matched with the *right* layers, and so whether it was renamed. |
| Each matched layer's presence, name and properties go into the check, and each value is credited to the variant that has it. | |
| Variants are comparable exactly when they make the same choices on a property's axes. A layer's name depends on no axis, unless you state that it does. | Learning the right axes. |
| Numbers within the tolerance of each other are put in one bunch. If a subject's numbers form no chain, nothing else is. This relies on their being sorted, which is checked on every call. | That learning goes by those bunches, and which numbers are kept apart where there's a chain. |
| A rule that you state is used whenever the component has its subject and its axes, and then with just those axes. | The title that each subject goes by. |
| A value is expected exactly when more than half of the comparable variants have that very value. The siblings that support it have it. Without such a majority, nobody is blamed. | |
| A variant that differs from the expected value is blamed, unless it's within the tolerance or you accepted it. No other variant is. | |
| Comparable variants with no majority are a Split, unless those that you haven't accepted all count as the same as one another. | |
| Two values count as the same only when they're equal, or are numbers whose exact difference is within the tolerance. Then they always do. | |
| An acceptance covers only its own component, subject and choices. Unless it's in hex, it covers no other value that a property is set to. With no acceptances, nothing is listed as accepted. | Which values it does cover, as with hex, "not set", and a layer's presence or name. |
| The values that can be offered for a missing variant each have a strict majority, and their siblings are just those that have them. | That a missing variant is offered the right ones, and all of them. |
| Reordering the variants changes nothing that's learned or found, even among ties and duplicates. | |

The tests compare with slow, plain versions of the rules, on generated input:
- What's learned is what a search of every set of axes gives, for up to eight of them.
- The whole report has just the disagreements, duplicates and values for missing variants that it
  should, on kits with renamed, lost, moved, nested and same-named layers. In those kits it's clear
  which layer is which. Where it isn't, as when a layer is both moved and renamed, the tests check
  only that two names aren't matched if they appear together, are of different kinds or keep to opposite
  sides of a third, and that a layer that's never renamed isn't split in two.
- So does the report under generated rules files, with and without a tolerance, along with what it
  lists as stated and accepted.

Clean rows of dots, steps or stars of several lengths are tested to be matched as if they were numbered.

Learning is also tested on kits that were made from a known rule, to give the same axes when noise is
added within the bunches, and never to blame most of the variants with one choice, unless that's one
or two.

Scripts run the built program on a kit of 1,101 variants with planted slips, with and without
over 1,100 acceptances and rounding noise, and on kits with up to 30,000 different layer names. It
hasn't been tried on a file that Figma itself exported.
