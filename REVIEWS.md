# Reviews

## 2027-01-08, at 6def2b0
Two bugs were found. The first thing under "For the owner to decide" could hurt more than either.

Tried, on the built program:
- Numbers at the edge of a tolerance, other spellings of one number, huge exponents, bad tolerances,
  and a tolerance together with acceptances and stated axes.
- Files that are cut short, doubled, nested, empty, in UTF-16 or nearly 10,000 levels deep, a report
  piped back in, and a full disk. Each was read rightly or refused with exit 2.
- 900 single slips in a kit of 96 variants. Each was reported, and shuffling 90 of those kits changed
  nothing. Also 2,500 small kits with optional and renamed layers.
- Large kits: 8,000 icons, 20 sparse axes (11 s, the slowest), and 5,000 layers under one parent
  (up to 5 s and 1.1 GB).

### Bug 1: icons on opposite sides of the label are reported as one renamed layer

    {"type": "COMPONENT_SET", "name": "Button", "children": [
      {"name": "Icon=End", "children": [
        {"name": "Label", "type": "TEXT"}, {"name": "Right icon", "type": "INSTANCE", "componentId": "1:1"}]},
      {"name": "Icon=Only", "children": [
        {"name": "Left icon", "type": "INSTANCE", "componentId": "1:1"}]},
      {"name": "Icon=Start", "children": [
        {"name": "Left icon", "type": "INSTANCE", "componentId": "1:1"}, {"name": "Label", "type": "TEXT"}]}]}

**Right answer:** no finding, and exit 0. NOTES.md takes a layer to be a renamed one only if it has the
same place among its neighbors, or is somewhere between the same neighbors. "Right icon" is only ever
after the label, and "Left icon" never is.

**What it did:** it exited with 1, and told the author to call the right icon "Left icon".

    Odd: name of layer Left icon
      found "Right icon" in
        Icon=End
      expected "Left icon", as in 2 of 3 comparable variants
        Icon=Only
        Icon=Start

With the choices called Trailing and Leading in place of End and Start, the same drawing has no finding.
It also happens in a kit with three sizes and an Icon=None, where every End variant is blamed.

### Bug 2: a missing variant is offered no value if a stated axis has only one choice

    {"type": "COMPONENT_SET", "name": "Button", "children": [
      {"name": "Size=Small, State=Rest, Theme=Light", "padding": 8},
      {"name": "Size=Small, State=Pressed, Theme=Light", "padding": 8},
      {"name": "Size=Large, State=Rest, Theme=Light", "padding": 12},
      {"name": "Size=Large, State=Pressed, Theme=Light", "padding": 12},
      {"name": "Size=Large, State=Hover, Theme=Light", "padding": 12}]}

Run it with `--rules` and `{"Button": {"depends": {"padding": ["Size", "Theme"]}}}`, as an author might
who has exported just the light theme.

**Right answer:** the missing variant should have `padding: 8`, as in 2 of 2 comparable variants with
Size=Small, Theme=Light. README.md says that the finding tells what it should look like, and NOTES.md
leaves out only what depends on a free axis. This finding has none. Without the rule, 8 is offered.

**What it did:** it said that there's no majority.

    Missing: Size=Small, State=Hover, Theme=Light
      no value is expected, since no majority applies

### For the owner to decide
README.md or NOTES.md names each of these gaps, and each was seen.

1. **Should a little noise be able to hide a slip?** Take two sizes in three states, with paddings of
   8, 8, 8 and 12, 12, 20. The 20 is blamed. Change one 12 to 11.999999, and `-t 0.01` gives "Depends on
   Size and State", no finding, no warning and exit 0. The ticket wants such a slip reported "also when
   its siblings are noisy", but it also forbids the tolerance to change what's learned, so this isn't
   counted as a bug. NOTES.md's second question says that it takes noise in most variants, but far less
   will do. Here is how often one slip was missed among 24 variants (3 sizes, 4 states, 2 themes):

   | Chance that a variant has noise | 10% | 20% | 30% | 40% | 50% |
   |-|-|-|-|-|-|
   | Kits that exited with 0, of 100 | 2 | 17 | 54 | 80 | 97 |

2. **Should there be a warning when a property is compared with nothing?** These exit with 0 too:
   8, 8, 8 and 12, 14, 20 in the grid above; one slip in a grid of two by two; any slip in a property of
   a component with one axis; and a slip that was copied to every Hover variant. Stating the axes is the
   remedy, but only for an author who suspects the property.
3. **Should a layer's position and order be checked?** A label that's nudged by 30 in one variant
   passes, and so does a background that's moved in front of its label. A buyer would see both.
4. **Should a layer that's both moved and renamed be reported?** "Label" in every Icon=Left variant and
   "Text" in every Icon=Right one passes.
5. **Should these good variants be blamed?** Three copies of one slip outvote two good siblings. If two
   of four kinds turn gray when disabled, both are blamed. In each case the expected value is wrong.
6. **Should close numbers pool their votes?** At `-t 0.01`, the numbers 11.999, 12, 12.001 and 20 are a
   Split, which doesn't point to the 20.
7. **Should noise affect which layers are matched?** Two layers named "Dot" are 4 and 8 wide, and one
   variant lacks the second. If its first is 3.999999 wide, `-t 0.01` reports the wrong one as absent,
   and expects 8 of the other.

## 2027-01-08, at bc2d00b
Two more bugs were found. The code hasn't changed since the review above, so its two are still open.

Tried, on the built program:
- 160 clean kits whose layers repeat (page dots, tabs, steps and breadcrumbs), with shared and with
  numbered names, and buttons with an icon on either side.
- 1,500 kits made from a known rule, with up to five variants taken out, to check the values offered
  and who is blamed. 53 of 4,439 offers differed from the rule, and 22 findings blamed a good variant.
  All were in kits with 23 variants or fewer left. The largest of each followed NOTES.md's rules.
- 1,800 kits with noise in a padding and no slip, at `-t 0.01`. All passed, but see question 3.
- A byte order mark, -0, half a surrogate pair, control characters, an empty set, two sets of one name,
  files through links and pipes, and each kind of file given in another's place. None was misread.
- 2,880 variants with 600 properties each (3 s, 600 MB), and 21,564 with 2,405 findings (5 s).

### Bug 1: a clean row of page dots is told that its active dots should be gray

    {"type": "COMPONENT_SET", "name": "Pager", "children": [
      {"name": "Count=3, Active=1", "children": [{"name": "Dot", "fill": "blue"}, {"name": "Dot", "fill": "gray"}, {"name": "Dot", "fill": "gray"}]},
      {"name": "Count=3, Active=2", "children": [{"name": "Dot", "fill": "gray"}, {"name": "Dot", "fill": "blue"}, {"name": "Dot", "fill": "gray"}]},
      {"name": "Count=3, Active=3", "children": [{"name": "Dot", "fill": "gray"}, {"name": "Dot", "fill": "gray"}, {"name": "Dot", "fill": "blue"}]},
      {"name": "Count=4, Active=1", "children": [{"name": "Dot", "fill": "blue"}, {"name": "Dot", "fill": "gray"}, {"name": "Dot", "fill": "gray"}, {"name": "Dot", "fill": "gray"}]},
      {"name": "Count=4, Active=2", "children": [{"name": "Dot", "fill": "gray"}, {"name": "Dot", "fill": "blue"}, {"name": "Dot", "fill": "gray"}, {"name": "Dot", "fill": "gray"}]},
      {"name": "Count=4, Active=3", "children": [{"name": "Dot", "fill": "gray"}, {"name": "Dot", "fill": "gray"}, {"name": "Dot", "fill": "blue"}, {"name": "Dot", "fill": "gray"}]},
      {"name": "Count=4, Active=4", "children": [{"name": "Dot", "fill": "gray"}, {"name": "Dot", "fill": "gray"}, {"name": "Dot", "fill": "gray"}, {"name": "Dot", "fill": "blue"}]}]}

Run it with `--impossible` and `{"Pager": ["Count=3, Active=4"]}`.

**Right answer:** no finding, and exit 0, as when the dots are named "Dot 1" to "Dot 4". NOTES.md says
that layers which share a name are told apart by their order, and that sharing a name isn't a fault.
Its known limit is that a finding about a lost layer may name the wrong one. Here nothing was lost, the
commonest arrangement has all four dots, and variants that have all four are blamed too.

**What it did:** it exited with 1, and blamed six of the seven variants in three findings. This is the
first, although the second dot of Active=1, Count=3 is gray:

    Odd: fill of Dot #2
      found "blue" in
        Active=1, Count=3
        Active=2, Count=4
      expected "gray", as in 5 of 7 comparable variants

Stating that each dot's fill depends on Active, which is true, gives five Splits. Tabs and steps that
share a name are blamed too. With three sizes and two themes added, the dots pass, but stating the true
axes then gives ten Splits.

### Bug 2: a variant is blamed for having a prototype link

    {"type": "COMPONENT_SET", "name": "Button", "children": [
      {"name": "Size=Small, State=Rest", "transitionNodeID": "1:2", "transitionDuration": 300, "transitionEasing": "EASE_OUT"},
      {"name": "Size=Small, State=Hover"}, {"name": "Size=Small, State=Pressed"},
      {"name": "Size=Large, State=Rest"}, {"name": "Size=Large, State=Hover"}, {"name": "Size=Large, State=Pressed"}]}

**Right answer:** no finding, and exit 0. README.md says that prototype links "aren't checked at all",
and the link is all that sets this variant apart. Figma's format gives a link's target, duration and
easing as these three members. That's from memory, since there's no real export here to check it by.

**What it did:** it exited with 1, with `Odd: transitionDuration` and `Odd: transitionEasing`, and
expected each to be "not set".

### For the owner to decide
Each of these was seen, and follows from a rule or a limit in NOTES.md.

1. **Should Disabled be blamed when there are just two themes?** Take four states in two themes, where
   each theme has its own blue, and its own gray for Disabled. Both disabled buttons are told to be blue,
   since it takes three variants to make a rule. That's a very ordinary small kit.
2. **Should two layers named "Icon" be told apart by their side?** Take Left=No/Yes and Right=No/Yes,
   with a plus before the label and an arrow after it. A lone plus is matched with the arrows, so the
   clean kit of four gets two Odd findings. With three sizes it passes, until the true axes are stated.
3. **Should noise get a good variant blamed?** Take three sizes in two states, with radii of 4, 4 and
   4, 4 and 8, 8, which passes. Change one 8 to 7.999999, and `-t 0.01` tells both large variants to
   be 4. The ticket wants exit 0 for mere noise, but forbids the tolerance to change what's learned.
   This is the other side of the first question in the review above.
4. **Should a variant that's missing in every theme be offered its colors?** If Size=Small, State=Hover
   is missing "for every Theme", nothing that depends on Theme is offered. If that leaves nothing, the
   report says that "no majority applies", although each theme's variants all agree.
5. **Should a mistyped choice be pointed out?** One "State=hover" in a grid of three by three gives
   three Missing findings. Two ask for more "hover" variants, and none says that the name is the slip.
