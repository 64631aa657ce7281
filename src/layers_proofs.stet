// Why each layer is matched once: it's matched as often as its parent is, and the frame once.
part of layers

spec fn is_top(spot: Spot, placed: [Placed]) -> Bool {
  0 <= spot.variant < placed.size and spot.position == 0
}

// How many of these layers list the one at this spot as a child.
spec fn times_inside(parents: [Occurrence], spot: Spot) -> Int {
  parents.sum(it => if it.variant == spot.variant {
    times_child(it.layer, spot.position)
  } else {
    0
  })
}

spec fn times_reached(slots: [Slot], placed: [Placed], spot: Spot) -> Int {
  Int(is_top(spot, placed)) + slots.sum(slot => times_inside(slot.occurrences, spot))
}

proof fn matched_once(slots: [Slot], placed: [Placed], spot: Spot) {
  require is_in_tree(spot, placed)
  require every slot in slots { is_sound(slot, placed) }
  require every other: Spot {
    times_matched(slots, other) == times_reached(slots, placed, other)
  }

  decreases spot.position
  claim times_matched(slots, spot) == 1

  layers = placed[spot.variant].variant.layers
  if spot.position == 0 {
    prove every slot in slots { times_inside(slot.occurrences, spot) == 0 }
  } else {
    prove times_listed(layers, spot.position) == 1
    prove any layer in layers { times_child(layer, spot.position) > 0 }
    position = layers.find_where(layer => times_child(layer, spot.position) > 0) else -1
    prove 0 <= position < spot.position
    only_parent(layers, position, spot.position)
    parent = Spot { ..spot, position }
    prove every slot in slots {
      times_inside(slot.occurrences, spot) == times_in(slot.occurrences, parent)
    }

    matched_once(slots, placed, parent)
  }
}

proof fn only_parent(layers: [Layer], parent: Int, position: Int) {
  require 0 <= parent < layers.size, times_listed(layers, position) == 1
  require times_child(layers[parent], position) > 0
  claim every at, layer in layers { times_child(layer, position) == Int(at == parent) }
}
