// A layer of one variant, and the terms that claims count those in.
import ./grid { Placed }
import ./kit { Layer }

// `variant` counts among the placed variants, and `position` among that variant's layers.
pub data Occurrence { variant: Size, position: Size, layer: read Layer }

pub fn occurrence_at(placed: [Placed], variant: Size, position: Size) -> Occurrence {
  Occurrence { variant, position, layer: placed[variant].variant.layers[position] }
}

pub fn names(occurrences: [Occurrence]) -> List<Text> { occurrences.map(it => it.layer.name) }

// The layer is credited to the variant that really has it.
pub spec fn is_from(it: Occurrence, placed: [Placed]) -> Bool {
  it.variant < placed.size
    and it.position < placed[it.variant].variant.layers.size
    and identical(it.layer, placed[it.variant].variant.layers[it.position])
}

pub spec fn holds(occurrences: [Occurrence], it: Occurrence) -> Bool {
  any other in occurrences { identical(other, it) }
}

pub spec fn layers_of(occurrences: [Occurrence], variant: Int) -> Int {
  occurrences.count(it => it.variant == variant)
}

// Where a layer is in the component.
pub spec data Spot { variant: Int, position: Int }

pub spec fn is_at(it: Occurrence, spot: Spot) -> Bool {
  it.variant == spot.variant and it.position == spot.position
}

pub spec fn times_in(occurrences: [Occurrence], spot: Spot) -> Int {
  occurrences.count(it => is_at(it, spot))
}
