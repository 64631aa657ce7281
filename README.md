# The Odd Button Out

The Odd Button Out is a command that checks an interface kit for mistakes. It's for designers who sell
or maintain a kit in which one button may have hundreds of *variants*, one for each mix of size, state
and theme. That's too many to check by eye.

It learns from the kit itself which choices govern each property, such as that padding depends only on
size. Then it finds the variants that break the pattern, the combinations that are missing and the layers
whose names change. Each finding gives the expected value and the variants that support it.

## Checking a kit
Build the program, and give it a kit's JSON export. From the top of this project, these commands check
a sample button, along with a file that lists the combinations which it isn't meant to have:

    stet build
    tmp/main examples/button.json --impossible examples/impossible.json

The report begins with what was learned, and the first of its three findings:

    Button: 15 variants
      Depends on Size
        padding
      Depends on Theme
        color of Label
      The same throughout
        layer Label

      Odd: padding
        found 14 in
          Size=Medium, State=Hover, Theme=Light
        expected 12, as in 5 of 6 comparable variants with Size=Medium
          Size=Medium, State=Hover, Theme=Dark
          Size=Medium, State=Loading, Theme=Dark
          Size=Medium, State=Loading, Theme=Light
          and 2 more

Size, State and Theme are this button's *axes*, and Small and Hover are *choices* on them. Variants are
*comparable* for a property when they make the same choices on the axes that govern it. Here the padding
depends on Size, so the six Medium variants are compared with one another. Five of them have 12, so
that's expected, and the one with 14 is blamed. A value is expected only when more than half of the
comparable variants have exactly that value.

There are five kinds of finding:

| Finding | Meaning |
|-|-|
| Odd | A property, a layer's name, or whether a layer is there, differs from the majority of comparable variants. |
| Split | Comparable variants disagree with no majority, so nothing is expected and nobody is blamed. |
| Missing | No variant has this combination. The finding says what it should look like. |
| Duplicate | Several variants have the same combination. |
| Misnamed | A variant's name doesn't give the axes that most others do, so it's left out of the check. |

Add `--all` to print every list in full, or write `-` in place of the kit to read standard input. The
program exits with 0 if nothing was found, 1 if something was, and 2 if it couldn't read its input or
write the report.

## What it reads
The kit is JSON in the shape of Figma's file export. Each object whose `type` is `COMPONENT_SET` is
a component, unless it lies inside another or is just a reference by `key`. Its `children` are its
variants, each named by a choice on every axis. A layer has a `name` and may have `children`, and its
other members are its properties.

    {"type": "COMPONENT_SET", "name": "Button", "children": [
      {"name": "Size=Small, State=Rest", "padding": 8,
       "children": [{"name": "Label", "style": {"fontSize": 12}}]}
    ]}

An axis has just the choices that some variant makes, and every combination of those is expected to be
drawn. The `--impossible` (or `-i`) file lists choices that can't go together, by component. An axis
that's left out may have any choice, so this covers both themes:

    {"Button": ["Size=Small, State=Loading"]}

To use several such files, repeat the option.

## How it learns, and what it can get wrong
For each property, it picks the axes that describe the values most briefly, counting each special
case and each exception. It adds any axis with a choice that usually changes the value, as Disabled
may turn every kind gray. No axes are learned for a layer's name, so "Label" in every light variant and
"Text" in every dark one is reported.

Learning is an inference, so read the start of the report, and correct it where it's wrong. A slip that
was copied to every Hover variant looks like a rule, and a deliberate one-off looks like a slip. A
property that's learned to depend on every axis can pass whatever its values are.

Ids, positions, prototype links and the order of layers aren't checked at all. The export gives a layer's
position on the canvas, so a label that's been nudged inside its variant is missed.

### Rows of dots, and other layers that share a name
Layers that share a name and a parent, such as a row of dots, are told apart by their order. If a variant
has fewer of them, their own properties tell which it lacks. Where nothing tells, it's taken to lack the
last ones, so a finding may name the last dot when you deleted the first.

A good short row can also be blamed for a fault in a longer one. Take a clean pager of three or four
dots, and leave out Count=4, Active=1. No longer row then shows the first dot active, so the short row's
dots are matched with the wrong ones, and Count=3, Active=1 is blamed for having "Dot #4". Active=2 and
Active=3 do the same, and so does a slip in the longer row's active dot. The blame goes when the longer
row is put right. To be sure, give such layers names of their own.

## Correcting it
A `--rules` (or `-r`) file states what governs a subject, and accepts deliberate exceptions. A
*subject* is written as in a finding's title, such as `padding`, `color of Label`, `layer Icon` or
`name of layer Ring`. This is examples/rules.json:

    {"Button": {
      "depends": {"padding": ["Size"]},
      "accept": [{"what": "padding", "in": "Size=Medium, State=Hover", "found": 14}]}}

With it, the odd padding above is no longer a finding, and the report begins like this:

    tmp/main examples/button.json --impossible examples/impossible.json --rules examples/rules.json

    Button: 15 variants
      Stated to depend on Size
        padding
      Depends on Theme
        color of Label
      The same throughout
        layer Label
      Accepted
        padding: 14 in Size=Medium, State=Hover, Theme=Light

- **`depends`** gives a subject's axes in any order, and nothing is learned or added. `[]` means that
  it's the same throughout. The rule is ignored for a component that lacks the subject or an axis.
- **`accept`** covers each variant that has the choices in `in` and exactly the value in `found`. That's
  JSON as in the export, with `null` for not set, and `true` or `false` for whether a layer is there. A
  color may be given in the report's hex, as in `"#0066FF"`, which covers any color that's shown so.
- A covered variant is left out of an Odd finding, and a Split goes if its uncovered variants agree.
  It still counts in learning and in every majority. Other kinds of finding can't be accepted. A kit
  with no finding left exits with 0.

Either member may be left out, and the option may be repeated. A rule that applies nowhere, or an
acceptance that hides nothing, gets a warning on standard error. A file that can't be read or has another
shape is refused with exit 2, and so are two different sets of axes for one subject of one component.

### A deliberate difference in just two variants may be blamed
Two variants can be too few to pass for a rule. Take four states in two themes, where each theme has
its own blue, and its own gray for Disabled. Both disabled buttons are told to be blue. Either state that
the state matters:

    {"Button": {"depends": {"color": ["State", "Theme"]}}}

Or accept the two grays, which keeps the other states compared with one another:

    {"Button": {"accept": [
      {"what": "color", "in": "State=Disabled, Theme=Light", "found": "#CCCCCC"},
      {"what": "color", "in": "State=Disabled, Theme=Dark", "found": "#333333"}]}}

## Letting rounding noise pass
Scaling a frame leaves numbers like 11.999999 where you drew 12. With `--tolerance N` (or `-t N`), two
numbers that differ by N or less count as the same. Here the 11.999999 passes, and the slip doesn't:

    tmp/main examples/scaled.json --tolerance 0.01

    Button: 6 variants
      Depends on Size
        padding

      Odd: padding
        found 8.500001 in
          Size=Small, State=Rest
        expected 8, as in 2 of 3 comparable variants with Size=Small
          Size=Small, State=Hover
          Size=Small, State=Pressed

    1 finding in 1 component

- N is a plain decimal such as `0.01` or `1`, and anything else is refused with exit 2. The default is 0.
  Differences are exact, so 12.3 is within 0.3 of 12.
- A number within N of the expected one isn't blamed, and numbers that are all within N of one another
  aren't a Split. Noise isn't a finding, and isn't listed as accepted.
- Colors, lists, strings such as "12" and "not set" are still compared exactly.
- An expected value still needs a majority that shares it exactly. If noise leaves none, a slip is
  reported in a Split, along with its noisy siblings.
- For learning, a subject's numbers are sorted into *bunches*, and each bunch counts as one number. A
  new bunch begins wherever a number is more than N above the one before it. So noise that leaves the
  numbers in the same bunches never changes the axes that are learned.
- A chain of close numbers is one bunch, however wide it is. At `-t 1`, paddings of 8, 9 and 10 for three
  sizes are learned to be the same throughout, and are then reported for being too far apart. Keep N
  below the smallest step that you mean, or state the axes.
- Layers are matched by exact values, and numbers are shown unrounded.

## What's proved, and what's only tested
The program is written in Stet, whose compiler proves claims about the code for every input. `stet prove`
checks the proofs, and `stet test --scripts` runs the tests. The proofs cover the check itself, between
reading the files and writing the report. They don't show that every slip is found.

### Proved
- **Missing variants.** A combination is missing exactly when no variant has it and you haven't
  declared it impossible. The axes are those that most readable names give, with just the choices that
  some variant has, and each variant either counts under the choices in its name or is misnamed.
- **Expected values.** A value is expected exactly when more than half of the comparable variants have
  that very value, and the variants that support it do have it. The values that can be offered for a
  missing variant each have such a majority too.
- **Blame.** A variant that differs from the expected value is blamed, unless it's within the
  tolerance or you accepted it. No other variant is. With no majority, nobody is blamed, and there's a
  Split unless the variants that you haven't accepted all count as the same.
- **Order.** Reordering the variants changes nothing that's learned or found, even among ties and
  duplicates.
- **What's compared.** Each layer is matched just once, never with another layer of its own variant,
  and only with layers whose parents match. Its presence, name and properties all go into the check,
  each credited to the variant that has it. Misnamed variants are left out. Variants are compared
  exactly when they make the same choices on the governing axes, and a layer's name has no such axes
  unless you state them.
- **Your corrections.** A rule that you state is used whenever the component has its subject and its
  axes, and then with just those axes. An acceptance covers only its own component, subject and
  choices. Unless it's in hex, it covers no other value that a property is set to. With no
  acceptances, nothing is hidden.
- **Tolerance.** Two values count as the same exactly when they're equal, or are numbers whose exact
  difference is within the tolerance. Such numbers are put in one bunch, and if a subject's numbers
  form no chain, nothing else is. That relies on their being sorted, which is checked on every call.

### Only tested
- **Reading.** Tests cover reading the kit, the other files and the tolerance, which includes
  splitting a name into choices and telling which values are numbers. No file that Figma itself
  exported has been tried.
- **Learning the right axes.** They're compared with a slow search of every set of up to eight axes,
  and with kits made from a known rule. Tests also check that learning goes by the bunches, which
  numbers a chain keeps apart, and that most of the variants with one choice are never blamed, unless
  that's one or two.
- **Matching the right layers,** and so finding renames. Generated kits have renamed, lost, moved,
  nested and same-named layers, and clean rows of dots have to match as if they were numbered. Where
  it's unclear which layer is which, the tests check only that two names aren't matched if they appear
  together, are of different kinds or keep to opposite sides of a third, and that a layer that's never
  renamed isn't split.
- **The report.** On generated kits, rules files and tolerances, it's compared with a slow, plain
  model. That checks that each group is judged with the right acceptances and tolerance, and that no
  finding is left out. It also checks the titles, the duplicates, what a missing variant is offered,
  and what's listed as stated and accepted. Plain examples cover the warnings, the exit codes, and
  which values hex, "not set" and a layer's presence or name stand for.
- **That the check finishes, and doesn't crash.** Scripts run the built program on a kit of 1,101
  variants with planted slips, with and without over 1,100 acceptances and rounding noise, and on kits
  with up to 30,000 different layer names.
