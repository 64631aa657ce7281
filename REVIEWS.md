# Reviews

## 2027-01-08, at 6def2b0
Two bugs were found. The first thing under "For the owner to decide" could hurt more than either.

Tried, on the built program:
- Numbers at the edge of a tolerance, other spellings of one number, huge exponents, bad tolerances,
  and a tolerance together with acceptances and stated axes.
- Files that are cut short, doubled, nested, empty, in UTF-16 or nearly 10,000 levels deep, a report
  piped back in, and a full disk. Each was read rightly or refused with exit 2.
- 900 single slips in a kit of 96 variants. Each was reported, and shuffling 90 of those kits changed
  nothing. Also 2,500 small kits with optional and renamed layers.
- Large kits: 8,000 icons, 20 sparse axes (11 s, the slowest), and 5,000 layers under one parent
  (up to 5 s and 1.1 GB).

### Bug 1: icons on opposite sides of the label are reported as one renamed layer

    {"type": "COMPONENT_SET", "name": "Button", "children": [
      {"name": "Icon=End", "children": [
        {"name": "Label", "type": "TEXT"}, {"name": "Right icon", "type": "INSTANCE", "componentId": "1:1"}]},
      {"name": "Icon=Only", "children": [
        {"name": "Left icon", "type": "INSTANCE", "componentId": "1:1"}]},
      {"name": "Icon=Start", "children": [
        {"name": "Left icon", "type": "INSTANCE", "componentId": "1:1"}, {"name": "Label", "type": "TEXT"}]}]}

**Right answer:** no finding, and exit 0. NOTES.md takes a layer to be a renamed one only if it has the
same place among its neighbors, or is somewhere between the same neighbors. "Right icon" is only ever
after the label, and "Left icon" never is.

**What it did:** it exited with 1, and told the author to call the right icon "Left icon".

    Odd: name of layer Left icon
      found "Right icon" in
        Icon=End
      expected "Left icon", as in 2 of 3 comparable variants
        Icon=Only
        Icon=Start

With the choices called Trailing and Leading in place of End and Start, the same drawing has no finding.
It also happens in a kit with three sizes and an Icon=None, where every End variant is blamed.

### Bug 2: a missing variant is offered no value if a stated axis has only one choice

    {"type": "COMPONENT_SET", "name": "Button", "children": [
      {"name": "Size=Small, State=Rest, Theme=Light", "padding": 8},
      {"name": "Size=Small, State=Pressed, Theme=Light", "padding": 8},
      {"name": "Size=Large, State=Rest, Theme=Light", "padding": 12},
      {"name": "Size=Large, State=Pressed, Theme=Light", "padding": 12},
      {"name": "Size=Large, State=Hover, Theme=Light", "padding": 12}]}

Run it with `--rules` and `{"Button": {"depends": {"padding": ["Size", "Theme"]}}}`, as an author might
who has exported just the light theme.

**Right answer:** the missing variant should have `padding: 8`, as in 2 of 2 comparable variants with
Size=Small, Theme=Light. README.md says that the finding tells what it should look like, and NOTES.md
leaves out only what depends on a free axis. This finding has none. Without the rule, 8 is offered.

**What it did:** it said that there's no majority.

    Missing: Size=Small, State=Hover, Theme=Light
      no value is expected, since no majority applies

### For the owner to decide
README.md or NOTES.md names each of these gaps, and each was seen.

1. **Should a little noise be able to hide a slip?** Take two sizes in three states, with paddings of
   8, 8, 8 and 12, 12, 20. The 20 is blamed. Change one 12 to 11.999999, and `-t 0.01` gives "Depends on
   Size and State", no finding, no warning and exit 0. The ticket wants such a slip reported "also when
   its siblings are noisy", but it also forbids the tolerance to change what's learned, so this isn't
   counted as a bug. NOTES.md's second question says that it takes noise in most variants, but far less
   will do. Here is how often one slip was missed among 24 variants (3 sizes, 4 states, 2 themes):

   | Chance that a variant has noise | 10% | 20% | 30% | 40% | 50% |
   |-|-|-|-|-|-|
   | Kits that exited with 0, of 100 | 2 | 17 | 54 | 80 | 97 |

2. **Should there be a warning when a property is compared with nothing?** These exit with 0 too:
   8, 8, 8 and 12, 14, 20 in the grid above; one slip in a grid of two by two; any slip in a property of
   a component with one axis; and a slip that was copied to every Hover variant. Stating the axes is the
   remedy, but only for an author who suspects the property.
3. **Should a layer's position and order be checked?** A label that's nudged by 30 in one variant
   passes, and so does a background that's moved in front of its label. A buyer would see both.
4. **Should a layer that's both moved and renamed be reported?** "Label" in every Icon=Left variant and
   "Text" in every Icon=Right one passes.
5. **Should these good variants be blamed?** Three copies of one slip outvote two good siblings. If two
   of four kinds turn gray when disabled, both are blamed. In each case the expected value is wrong.
6. **Should close numbers pool their votes?** At `-t 0.01`, the numbers 11.999, 12, 12.001 and 20 are a
   Split, which doesn't point to the 20.
7. **Should noise affect which layers are matched?** Two layers named "Dot" are 4 and 8 wide, and one
   variant lacks the second. If its first is 3.999999 wide, `-t 0.01` reports the wrong one as absent,
   and expects 8 of the other.
