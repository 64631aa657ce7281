// Checks one component.
import ./gaps { any_covers, find_gaps }
import ./grid {
  Axis, Combination, Duplicate, Grid, Placed, are_all_used, are_distinct, fits, follow_majority,
  is_drawn, is_on, is_placing, spells,
}
import ./impossible { Declaration, rules_out }
import ./kit { Component, Variant }
import ./patterns { Pattern, Subject, are_true_of, find_patterns }
import ./selection { Selection }
import ./stated { Stated, are_as_stated, has_rule, stated_axes }
import ./tolerance { Tolerance }
import ./topic { Topic }
import ./wording { subject_text }

// What was learned and found, before anything is accepted. Its groups are still to be judged, with
// the tolerance that it was learned with.
pub data Review {
  component: Text,
  tolerance: Tolerance,
  axes: List<Axis>,
  drawn: List<Combination>,
  misnamed: List<Text>,
  duplicates: List<Duplicate>,
  patterns: List<Pattern>,
  gaps: List<Selection>,
}

spec fn is_declared(
  declarations: [Declaration],
  component: Str,
  axes: [Axis],
  combination: Combination,
) -> Bool {
  any declaration in declarations { rules_out(declaration, component, axes, combination) }
}

// What's missing is all that no variant's name gives and no declaration rules out.
spec fn lists_all_gaps(review: Review, variants: [Variant], declarations: [Declaration]) -> Bool {
  every it: Combination {
    if is_on(review.axes, it) {
      any_covers(review.gaps, it)
        == not (is_drawn(variants, review.axes, it)
          or is_declared(declarations, review.component, review.axes, it))
    }
  }
}

// Each variant is either on the axes, which have all of its choices, or named as one that isn't.
spec fn accounts_for(review: Review, variants: [Variant]) -> Bool {
  review.drawn.size + review.misnamed.size == variants.size and every variant in variants {
    if fits(variant.name, review.axes) {
      any it in review.drawn { spells(variant.name, review.axes, it) }
    } else {
      review.misnamed.has(variant.name)
    }
  }
}

pub fn Review.new(
  component: Component,
  declarations: [Declaration],
  stated: Stated = Map(),
  tolerance: Tolerance = Tolerance.exact(),
) -> Review {
  claim result.component == component.name and result.tolerance == tolerance
  claim follow_majority(result.axes.map(axis => axis.name), component.variants)
  claim are_distinct(result.axes) and are_all_used(result.axes, component.variants)
  claim accounts_for(result, component.variants)
  claim every it in result.drawn { is_drawn(component.variants, result.axes, it) }
  claim lists_all_gaps(result, component.variants, declarations)

  // The patterns are those of the variants that went in, each under the choices in its name.
  claim any placed: List<Placed> {
    is_placing(placed, result.axes, component.variants) and are_true_of(result.patterns, placed)
  }

  // A rule that's stated is used if the component has its axes, and then with just those.
  claim every it in result.patterns {
    topic = result.topic(it.subject)
    it.is_stated == has_rule(stated, topic, result.axes)
      and (not it.is_stated or are_as_stated(it.rule.axes, stated, topic, result.axes))
  }

  review_in_order(
    component.name,
    standard_order(component.variants),
    declarations,
    stated,
    tolerance,
  )
}

pub fn Review.topic(self, subject: Subject) -> Topic {
  Topic { component: @component, subject: subject_text(subject) }
}

// The topics whose stated rules were applied.
pub fn Review.stated_topics(self) -> List<Topic> {
  @patterns.filter_map(it => if it.is_stated { @topic(it.subject) } else { none })
}

// Reordering the variants changes nothing in the review, so it can't change who is blamed.
pub proof fn order_is_ignored(
  a: Component,
  b: Component,
  declarations: [Declaration],
  stated: Stated,
  tolerance: Tolerance,
) {
  require a.name == b.name, is_permutation(a.variants, b.variants)
  claim if Review(a, declarations, stated, tolerance) returns first
      and Review(b, declarations, stated, tolerance) returns second {
    first == second
  }

  permutation_sorted(standard_order(a.variants), standard_order(b.variants), (x, y) => x < y)
}

// Sorts by whole contents, since two variants may have the same name.
fn standard_order(variants: [Variant]) -> List<Variant> {
  claim is_permutation(result, variants)
  claim result.sorted((x, y) => x < y)

  proof variants_can_be_sorted(variants)
  var ordered = copy variants
  ordered.sort_with((x, y) => x < y)
  ordered
}

proof fn variants_can_be_sorted(variants: [Variant]) {
  claim is_strict_weak_order(variants, (x, y) => x < y)
}

fn review_in_order(
  component: Str,
  take variants: List<Variant>,
  declarations: [Declaration],
  stated: Stated,
  tolerance: Tolerance,
) -> Review {
  grid = Grid(variants)
  drawn = grid.combinations()
  impossible = selections_in(declarations, component, grid.axes)
  Review {
    component,
    tolerance,
    axes: grid.axes,
    drawn,
    misnamed: grid.misnamed,
    duplicates: grid.duplicates(),
    patterns: find_patterns(grid.placed, tolerance, subject => {
      stated_axes(stated, Topic { component, subject: subject_text(subject) }, grid.axes)
    }),
    gaps: find_gaps(grid.axes, drawn, impossible),
  }
}

fn selections_in(declarations: [Declaration], component: Str, axes: [Axis]) -> List<Selection> {
  claim every it: Combination {
    if are_distinct(axes) and is_on(axes, it) {
      any_covers(result, it) == is_declared(declarations, component, axes, it)
    }
  }

  declarations.filter_map(it => it.selection_in(component, axes))
}
