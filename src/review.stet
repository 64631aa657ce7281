// Checks one component.
import ./gaps { any_covers, find_gaps }
import ./grid { Axis, Combination, Duplicate, Grid, is_on }
import ./impossible { Declaration }
import ./kit { Component, Variant }
import ./patterns { Pattern, find_patterns }
import ./selection { Selection }

// All that was learned and found. The report is written from this alone.
pub data Review {
  component: Text,
  axes: List<Axis>,
  drawn: List<Combination>,
  misnamed: List<Text>,
  duplicates: List<Duplicate>,
  patterns: List<Pattern>,
  impossible: List<Selection>,
  gaps: List<Selection>,
}

pub fn Review.new(component: Component, declarations: [Declaration]) -> Review {
  // What's missing is all that's neither drawn nor declared impossible, and nothing else.
  claim every it: Combination {
    if is_on(result.axes, it) {
      any_covers(result.gaps, it) == not (result.drawn.has(it) or any_covers(result.impossible, it))
    }
  }

  review_in_order(component.name, standard_order(component.variants), declarations)
}

// Reordering the variants changes nothing in the review, so it can't change who is blamed.
pub proof fn order_is_ignored(a: Component, b: Component, declarations: [Declaration]) {
  require a.name == b.name, is_permutation(a.variants, b.variants)
  claim if Review(a, declarations) returns first and Review(b, declarations) returns second {
    first == second
  }

  permutation_sorted(standard_order(a.variants), standard_order(b.variants), (x, y) => x < y)
}

// Sorts by whole contents, since two variants may have the same name.
fn standard_order(variants: [Variant]) -> List<Variant> {
  claim is_permutation(result, variants)
  claim result.sorted((x, y) => x < y)

  proof variants_can_be_sorted(variants)
  var ordered = copy variants
  ordered.sort_with((x, y) => x < y)
  ordered
}

proof fn variants_can_be_sorted(variants: [Variant]) {
  claim is_strict_weak_order(variants, (x, y) => x < y)
}

fn review_in_order(
  component: Str,
  take variants: List<Variant>,
  declarations: [Declaration],
) -> Review {
  grid = Grid(variants)
  drawn = grid.combinations()
  impossible = declarations.filter_map(it => it.selection_in(component, grid.axes))
  Review {
    component,
    axes: grid.axes,
    drawn,
    misnamed: grid.misnamed,
    duplicates: grid.duplicates(),
    patterns: find_patterns(grid.placed),
    impossible,
    gaps: find_gaps(grid.axes, drawn, impossible),
  }
}
