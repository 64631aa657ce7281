// The evidence that a layer belongs in a column, and the order in which it counts.
//
// A row's layers are first paired with the columns in order, for the best total fit. Each one
// that's left over then takes the vacant column that it fits best, or else gets a new one.
// namesakes.stet has what's added for layers that share a name.
import ./kit { Layer }
import ./lineups { Lineups }
import ./namesakes { Standing }
import ./profile { Profile }

// How well a layer fits a column, or the sum for several pairs. Higher is better, and a field
// counts only where all those above it tie.
pub data Fit {
  same_names: Int = 0,    // 1 if the layer has the column's name
  renames: Int = 0,       // 1 if it may be the column's layer under another name
  same_kinds: Int = 0,    // 1 if the column has had its `type` and `componentId`
  known_values: Int = 0,  // how many of its values the column has had
  support: Int = 0,       // how far the other variants back that up, as `support_for` counts it
  earliness: Int = 0,     // 1 less for each namesake before the layer, or before the column
}

Fit is Ordered

pub fn Fit.plus(self, other: Fit) -> Fit {
  Fit {
    same_names: @same_names + other.same_names,
    renames: @renames + other.renames,
    same_kinds: @same_kinds + other.same_kinds,
    known_values: @known_values + other.known_values,
    support: @support + other.support,
    earliness: @earliness + other.earliness,
  }
}

// Returns none if the layer can't go in the column, although it's in the right place. A rename
// needs both names to be spare. Where several columns share a name, a variant with the layer's name
// might lack just this one, so only a variant that has them all shows that it's another layer.
pub fn fit_in_order(
  layer: Layer,
  child: Standing,
  profile: Profile,
  column: Standing,
  lineups: Lineups,
) -> Fit? {
  earliness = -column.earlier - child.earlier
  if child.name == column.name {
    return Fit { ..likeness(layer, profile, lineups), same_names: 1, earliness }
  }

  is_renamed = child.is_spare
    and column.is_spare
    and profile.has_kind_of(layer)
    and not profile.all_appear_beside(layer.name, column.count, lineups)
    and not profile.is_opposite(layer.name, lineups)
  if is_renamed {
    Fit { ..likeness(layer, profile, lineups), renames: 1, earliness }
  } else {
    none
  }
}

// A layer that's out of the usual order has moved, if the column has had its name. It may also be
// renamed, since a choice can govern the order, as by putting the icon on the right. Its place then
// has to be shown by a variant that has the column's layer between the same neighbors.
pub fn fit_out_of_order(layer: Layer, profile: Profile, lineups: Lineups) -> Fit? {
  if profile.has_name(layer.name) {
    return Fit { ..likeness(layer, profile, lineups), same_names: 1 }
  }

  is_renamed = profile.has_place_of(layer.name, lineups)
    and profile.has_kind_of(layer)
    and not profile.appears_beside(layer.name, lineups)
    and not profile.is_opposite(layer.name, lineups)
  if is_renamed { Fit { ..likeness(layer, profile, lineups), renames: 1 } } else { none }
}

// The part of a fit that doesn't go by names or by order.
fn likeness(layer: Layer, profile: Profile, lineups: Lineups) -> Fit {
  sightings = profile.sightings_of(layer)
  confirmed = if lineups.count_varies(layer.name) { 0 } else { count_confirmed(sightings) }
  Fit {
    same_kinds: Int(profile.has_kind_of(layer)),
    known_values: sightings.size,
    support: support_for(profile.variant_count, confirmed),
  }
}

// A value that was seen only once may be a slip. Higher counts than two say no more, as they depend
// on how many variants make each choice.
fn count_confirmed(sightings: [Int]) -> Int { sightings.count(times => times > 1) }

// Two signs break a tie: a variant is likelier to lack the layer that fewer variants have, and a
// confirmed value is likelier to be right. Neither outranks the other, so they share a field, in
// which one more variant is worth one more confirmed value.
fn support_for(variant_count: Int, confirmed_values: Int) -> Int {
  variant_count + confirmed_values
}
