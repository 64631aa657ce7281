// Works out which layers are the same layer in different variants, though some variants lack it, or
// have it in another position or under another name.
import ./columns { Column, Row, align, copies_in, has_at_most }
import ./grid { Placed }
import ./kit { Layer, is_tree, times_child, times_listed }
import ./occurrence { Occurrence, Spot, is_from, layers_of, names, occurrence_at, times_in }

part layers_proofs

// One layer of the component, in each variant that has it. `path` leads to it from the frame by
// the commonest names, and `parent` is a position among the slots.
pub data Slot { path: List<Text>, parent: Size?, occurrences: List<Occurrence> }

// The slots hold the variants' own layers, and each of those exactly once.
pub spec fn is_matching(slots: [Slot], placed: [Placed]) -> Bool {
  slots.size > 0
    and is_frame(slots[0], placed)
    and (every slot in slots { is_sound(slot, placed) })
    and (every at in 1..slots.size { is_nested(slots[at], slots[..at]) })
    and every spot: Spot {
      if is_in_tree(spot, placed) { times_matched(slots, spot) == 1 }
    }
}

pub spec fn is_frame(slot: Slot, placed: [Placed]) -> Bool {
  slot.path.is_empty()
    and slot.parent is none
    and slot.occurrences.size == placed.size
    and every at, it in slot.occurrences { it.variant == at and it.position == 0 }
}

// Each layer is credited to its own variant, and no variant has two votes.
pub spec fn is_sound(slot: Slot, placed: [Placed]) -> Bool {
  (every it in slot.occurrences { is_from(it, placed) })
    and every variant: Size { layers_of(slot.occurrences, variant) <= 1 }
}

// Layers are matched only if their parents are.
spec fn is_nested(slot: Slot, earlier: [Slot]) -> Bool {
  slot.parent is some(parent)
    and parent < earlier.size
    and every it in slot.occurrences { is_inside(it, earlier[parent].occurrences) }
}

spec fn is_inside(it: Occurrence, parents: [Occurrence]) -> Bool {
  any parent in parents {
    parent.variant == it.variant and parent.layer.children.has(it.position)
  }
}

// There's a layer at this spot, in a variant whose layers are a tree, as an export's always are.
spec fn is_in_tree(spot: Spot, placed: [Placed]) -> Bool {
  0 <= spot.variant < placed.size
    and 0 <= spot.position < placed[spot.variant].variant.layers.size
    and is_tree(placed[spot.variant].variant.layers)
}

pub spec fn times_matched(slots: [Slot], spot: Spot) -> Int {
  slots.sum(slot => times_in(slot.occurrences, spot))
}

// Returns the frame first, and each layer before those that are inside it.
pub fn match_layers(placed: [Placed]) -> List<Slot> {
  claim is_matching(result, placed)

  var slots = List<Slot>()
  var pending: List<Slot> = [frames(placed)]
  while not pending.is_empty() {
    invariant every slot in pending { is_sound(slot, placed) }
    invariant if slots.is_empty() {
      pending.size == 1 and is_frame(pending[0], placed)
    } else {
      is_frame(slots[0], placed) and every slot in pending { is_nested(slot, slots) }
    }

    invariant every spot: Spot {
      times_matched(slots, spot) + times_matched(pending, spot)
        == times_reached(slots, placed, spot)
    }

    slot = pending.pop() else panic("it isn't empty")
    pending.append(slots_inside(slot, slots.size, placed))
    slots.push(slot)
  }

  prove every spot: Spot {
    if is_in_tree(spot, placed) { times_matched(slots, spot) == 1 }
  } by {
    matched_once(slots, placed, spot)
  }

  slots
}

fn frames(placed: [Placed]) -> Slot {
  claim is_frame(result, placed) and is_sound(result, placed)
  claim every spot: Spot {
    times_in(result.occurrences, spot) == Int(is_top(spot, placed))
  }

  occurrences = List.filled_by(placed.size, variant => occurrence_at(placed, variant, 0))
  Slot { path: [], parent: none, occurrences }
}

// Matches the children of a slot's layers, and returns the last of them first. `parent` is that
// slot's position.
fn slots_inside(take slot: Slot, parent: Size, placed: [Placed]) -> List<Slot> {
  proved require is_sound(slot, placed)
  claim every spot: Spot {
    times_matched(result, spot) == times_inside((old slot).occurrences, spot)
  }

  claim every inner in result {
    is_sound(inner, placed)
      and inner.parent == parent
      and every it in inner.occurrences { is_inside(it, (old slot).occurrences) }
  }

  columns = match_children(slot.occurrences, placed)
  labels = label_columns(columns)
  var inner = List.filled_by(columns.size, at => {
    Slot { path: slot.path + [labels[at]], parent, occurrences: columns[at].layers }
  })

  inner.reverse()
  inner
}

fn match_children(take parents: List<Occurrence>, placed: [Placed]) -> List<Column> {
  proved require every it in parents { is_from(it, placed) }
  claim every spot: Spot { copies_in(result, spot) == times_inside(old parents, spot) }
  claim every variant: Size {
    has_at_most(result, variant, layers_of(old parents, variant))
  }

  claim every column in result {
    every it in column.layers { is_from(it, placed) and is_inside(it, old parents) }
  }

  rows = parents.map(it => children_of(it, placed))

  prove every spot: Spot {
    rows.sum(row => times_in(row, spot)) == times_inside(parents, spot)
  }

  align(rows)
}

fn children_of(parent: Occurrence, placed: [Placed]) -> Row {
  claim result.size == parent.layer.children.size
  claim every at, it in result {
    is_from(it, placed)
      and it.variant == parent.variant
      and it.position == parent.layer.children[at]
  }

  parent.layer.children.map(child => occurrence_at(placed, parent.variant, child))
}

// Labels each column by its commonest name, with a number if an earlier one has that label too. A
// layer may really be named "Dot #2", so a number is skipped if it's taken.
fn label_columns(columns: [Column]) -> List<Text> {
  var labels = Set<Text>(), uses = Map<Text, Int>()
  for column in columns {
    sorted_names = names(column.layers).sorted()
    runs = sorted_names.chunks_by(it => it[..])
    longest = runs.max_by(run => run.size) else panic("a column begins with one layer")
    name = longest[0]
    var label = copy name
    while labels.has(label) {
      edit number = uses.get_or_insert(name, 1)
      number += 1
      label = "{name} #{number}"
    }

    labels.add(label)
  }

  labels.keys()
}
