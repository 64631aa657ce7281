// Lines up the children of one layer as in a table, with a row for each variant and a column for
// each child. fit.stet says which column a layer belongs in.
import ./fit { Fit, fit_in_order, fit_out_of_order }
import ./kit { Layer }
import ./lineups { Lineups }
import ./namesakes
import ./occurrence { Occurrence, Spot, holds, is_at, layers_of, names, times_in }
import ./pairing { Step, covers_both, lefts_in, rights_in }
import ./profile { Profile }

pub type Row = List<Occurrence>

// A column's heading is the name of its first layer.
pub data Column { layers: List<Occurrence> = [], profile: Profile = Profile() }

fn Column.heading(self) -> Str { @layers[0].layer.name }

fn Column.add(edit self, child: Occurrence, lineups: Lineups, is_guess: Bool) {
  from child

  @profile.add(child.layer, lineups, is_guess)
  @layers.push(child)
}

pub spec fn copies_in(columns: [Column], spot: Spot) -> Int {
  columns.sum(column => times_in(column.layers, spot))
}

pub spec fn has_at_most(columns: [Column], variant: Int, most: Int) -> Bool {
  every column in columns { layers_of(column.layers, variant) <= most }
}

pub fn align(take rows: List<Row>) -> List<Column> {
  claim every column in result {
    every it in column.layers {
      any row in old rows { holds(row, it) }
    }
  }

  claim every spot: Spot {
    copies_in(result, spot) == (old rows).sum(row => times_in(row, spot))
  }

  claim every variant: Size {
    has_at_most(result, variant, (old rows).count(row => layers_of(row, variant) > 0))
  }

  var counts = Map<List<Text>, Int>()
  for row in rows { counts.increment(names(row)) }
  lineups = Lineups(counts)

  // The commonest rows go first, so that the odd ones are fitted to them.
  rows.sort_by(row => lineups.rank_of(names(row)))

  var columns = List<Column>()
  spec sorted = rows
  for at, row in take rows {
    invariant every spot: Spot {
      copies_in(columns, spot) == sorted[..at].sum(done => times_in(done, spot))
    }

    invariant every variant: Size {
      has_at_most(columns, variant, sorted[..at].count(done => layers_of(done, variant) > 0))
    }

    columns = add_row(columns, row, lineups)
  }

  for edit column in columns { column.layers.sort_by(it => it.variant) }

  columns
}

fn add_row(take columns: List<Column>, take row: Row, lineups: Lineups) -> List<Column> {
  from columns, row
  claim every column in result {
    every it in column.layers {
      holds(row, it) or any other in old columns { holds(other.layers, it) }
    }
  }

  claim every spot: Spot {
    copies_in(result, spot) == copies_in(old columns, spot) + times_in(row, spot)
  }

  claim every variant: Size {
    every most: Size {
      if has_at_most(old columns, variant, most) {
        has_at_most(result, variant, most + Int(layers_of(row, variant) > 0))
      }
    }
  }

  headings: List<Text> = columns.map(column => copy column.heading())
  steps = pair_up(columns, headings, row, lineups)
  homes = find_homes(steps, columns, row, lineups)
  is_guess = namesakes.find_guesses(headings, homes)
  for child, home in homes {
    invariant every at, column in columns {
      every it in column.layers { holds(row, it) or holds((old columns)[at].layers, it) }
    }

    invariant columns.size == (old columns).size
    invariant every spot: Spot {
      copies_in(columns, spot)
        == copies_in(old columns, spot)
          + range_list(0, child).count(at => homes[at] is not none and is_at(row[at], spot))
    }

    invariant every variant: Size {
      every at, column in columns {
        layers_of(column.layers, variant)
          <= layers_of((old columns)[at].layers, variant)
            + Int(layers_of(row, variant) > 0 and homes[..child].has(at))
      }
    }

    if home is some(column) { columns[column].add(row[child], lineups, is_guess[column]) }
  }

  with_new_columns(columns, steps, row, homes, lineups)
}

// For each layer of the row, finds the column that it belongs in, if there is one yet.
fn find_homes(
  steps: [Step],
  columns: [Column],
  row: [Occurrence],
  lineups: Lineups,
) -> List<Size?> {
  proved require covers_both(steps, columns.size, row.size)
  claim result.size == row.size and are_apart(result)
  claim every step in steps {
    if step is :both(_, child) { child < result.size and result[child] is not none }
  }

  var homes = List<Size?>(), vacancies = List<Size>()
  for at, step in steps {
    invariant homes.size == rights_in(steps[..at]) and are_apart(homes)
    invariant vacancies.all_distinct(it => it) and every it in vacancies { not homes.has(it) }
    invariant every it in vacancies { it < lefts_in(steps[..at]) }
    invariant every home in homes {
      if home is some(it) { it < lefts_in(steps[..at]) }
    }

    invariant every done in steps[..at] {
      if done is :both(_, child) { child < homes.size and homes[child] is not none }
    }

    match step {
      :both(column, _) => homes.push(column)
      :left(column) => vacancies.push(column)
      :right(_) => homes.push(none)
    }
  }

  // The steps keep to the columns' order, so a layer that's out of that order is left over.
  for child, it in row {
    invariant vacancies.all_distinct(at => at) and every at in vacancies { not homes.has(at) }

    if homes[child] is not none { continue }
    found = best_vacancy(vacancies, columns, it.layer, lineups) else continue
    homes[child] = vacancies.remove(found)
  }

  homes
}

// Returns a position in the vacancies.
fn best_vacancy(vacancies: [Size], columns: [Column], layer: Layer, lineups: Lineups) -> Size? {
  claim if result is some(found) { found < vacancies.size }

  var best: (Size, Fit)? = none
  for at, column in vacancies {
    own_fit = fit_out_of_order(layer, columns[column].profile, lineups) else continue
    if best is not some((_, best_fit)) or own_fit > best_fit { best = (at, own_fit) }
  }

  best.map(it => it.0)
}

spec fn are_apart(homes: [Size?]) -> Bool {
  every i, home in homes {
    every j in 0..i { home is none or homes[j] != home }
  }
}

// Gives each layer that has no home a column of its own.
fn with_new_columns(
  take columns: List<Column>,
  steps: [Step],
  take row: Row,
  homes: [Size?],
  lineups: Lineups,
) -> List<Column> {
  from columns, row
  proved require covers_both(steps, columns.size, row.size) and homes.size == row.size
  proved require every step in steps {
    if step is :both(_, child) { child < homes.size and homes[child] is not none }
  }

  claim every spot: Spot {
    copies_in(result, spot)
      == copies_in(old columns, spot)
        + range_list(0, row.size).count(at => homes[at] is none and is_at(row[at], spot))
  }

  claim every column in result {
    (any other in old columns { identical(other.layers, column.layers) })
      or (column.layers.size == 1 and holds(row, column.layers[0]))
  }

  // A new column may go anywhere after `earliest`, where the row's previous layer went.
  var merged = List<Column>(), earliest = 0
  for done, step in steps {
    invariant columns.size == (old columns).size
    invariant 0 <= lefts_in(steps[..done]) <= columns.size
      and 0 <= rights_in(steps[..done]) <= row.size
    invariant every at in lefts_in(steps[..done])..columns.size {
      identical(columns[at], (old columns)[at])
    }

    invariant every spot: Spot {
      copies_in(merged, spot)
        == copies_in((old columns)[..lefts_in(steps[..done])], spot)
          + range_list(0, rights_in(steps[..done]))
            .count(at => homes[at] is none and is_at(row[at], spot))
    }

    invariant every column in merged {
      (any other in old columns { identical(other.layers, column.layers) })
        or (column.layers.size == 1 and holds(row, column.layers[0]))
    }

    match step {
      :both(column, _) | :left(column) => {
        merged.push(replace(edit columns[column], Column {}))
        if step is :both(_, _) { earliest = merged.size }
      }
      :right(child) => if homes[child] is none {
        earliest += place_among(merged[earliest..], row[child].layer.name, lineups)
        var column = Column {}
        column.add(row[child], lineups, is_guess: false)
        merged.insert(earliest, column)
        earliest += 1
      }
    }
  }

  merged
}

// A row doesn't say where its new layer stands among the columns that it lacks, so this asks the
// commonest lineup that has both. A wrong guess would later be taken for the layer's place.
fn place_among(columns: [Column], name: Str, lineups: Lineups) -> Size {
  if columns.is_empty() { return 0 }

  follows = lineups.what_follows(name)
  columns.find_where(column => follows.get(column.heading()) == true) else columns.size
}

// Pairs columns with a row's layers, in order.
fn pair_up(columns: [Column], headings: [Text], row: [Occurrence], lineups: Lineups) -> List<Step> {
  proved require headings.size == columns.size
  claim covers_both(result, columns.size, row.size)

  child_names = names(row)
  if headings == child_names { return pairing.one_to_one(row.size) }

  of_columns = namesakes.standings(headings, child_names)
  of_children = namesakes.standings(child_names, headings)
  pairing.best_in_order(columns.size, row.size, (at, child) => {
    fit_in_order(row[child].layer, of_children[child], columns[at].profile, of_columns[at], lineups)
  })
}
