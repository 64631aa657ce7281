// Works out which layers are the same layer in different variants, though some variants lack it, or
// have it in another position or under another name.
import ./grid { Placed }
import ./kit { Layer }
import ./pairing { Fit }

// A layer of one variant. `variant` counts among the placed variants, and `position` among that
// variant's layers.
pub data Occurrence { variant: Size, position: Size, layer: read Layer }

// One layer of the component, in each variant that has it. `path` leads to it from the frame by
// the commonest names, and `parent` is a position among the slots.
pub data Slot { path: List<Text>, parent: Size?, occurrences: List<Occurrence> }

// Returns the frame first, and each layer before those that are inside it.
pub fn match_layers(placed: [Placed]) -> List<Slot> {
  frames = List.filled_by(placed.size, variant => occurrence_at(placed, variant, 0))
  var slots = List<Slot>()
  var pending: List<Slot> = [Slot { path: [], parent: none, occurrences: frames }]
  while pending.pop() is some(slot) {
    columns = align(slot.occurrences.map(parent => children_of(parent, placed)))
    labels = label_columns(columns)
    for at, column in reverse columns {
      path = slot.path + [labels[at]]
      pending.push(Slot { path, parent: slots.size, occurrences: column.layers })
    }

    slots.push(slot)
  }

  slots
}

fn occurrence_at(placed: [Placed], variant: Size, position: Size) -> Occurrence {
  Occurrence { variant, position, layer: placed[variant].variant.layers[position] }
}

// Children are lined up as in a table, with a row for each variant and a column for each layer.
type Row = List<Occurrence>

// A column's heading is the name of its first layer, and `aliases` are the others that it has.
data Column { layers: List<Occurrence>, aliases: Set<Text> = Set() }

fn Column.heading(self) -> Str { @layers[0].layer.name }

fn Column.has_name(self, name: Str) -> Bool { name == @heading() or @aliases.has(name) }

fn Column.add(edit self, child: Occurrence) {
  from child

  if not @has_name(child.layer.name) { @aliases.add(child.layer.name) }
  @layers.push(child)
}

fn children_of(parent: Occurrence, placed: [Placed]) -> Row {
  parent.layer.children.map(child => occurrence_at(placed, parent.variant, child))
}

fn names(occurrences: [Occurrence]) -> List<Text> { occurrences.map(it => it.layer.name) }

fn align(take rows: List<Row>) -> List<Column> {
  // The commonest rows go first, so that the odd ones are fitted to them.
  var counts = Map<List<Text>, Int>()
  for row in rows { counts.increment(names(row)) }
  rows.sort_by(row => -counts[names(row)])

  lineups = counts.keys().sorted_by(lineup => -counts[lineup])
  var columns = List<Column>()
  for row in take rows { columns = add_row(columns, row, lineups) }
  for edit column in columns { column.layers.sort_by(it => it.variant) }
  columns
}

// `lineups` has each different list of names that a row has, with the commonest first.
fn add_row(take columns: List<Column>, take row: Row, lineups: [List<Text>]) -> List<Column> {
  steps = pair_up(columns, row, lineups)
  var column_of = Map<Size, Size>(), strays = List<Size>(), vacancies = List<Size>()
  for step in steps {
    match step {
      :both(column, child) => column_of[child] = column
      :left(column) => vacancies.push(column)
      :right(child) => strays.push(child)
    }
  }

  // A layer that only moved is out of order, so it's found by its name.
  for child in strays {
    found = vacancies.find_where(it => columns[it].has_name(row[child].layer.name)) else continue
    column_of[child] = vacancies.remove(found)
  }

  for child, column in column_of { columns[column].add(row[child]) }

  // A new column may go anywhere after `earliest`, where the row's previous layer went.
  var merged = List<Column>(), earliest = 0
  for step in steps {
    match step {
      :both(column, _) | :left(column) => {
        merged.push(replace(edit columns[column], Column { layers: [] }))
        if step is :both(_, _) { earliest = merged.size }
      }
      :right(child) => if not column_of.has(child) {
        earliest += place_among(merged[earliest..], row[child].layer.name, lineups)
        merged.insert(earliest, Column { layers: [row[child]] })
        earliest += 1
      }
    }
  }

  merged
}

// A row doesn't say where its new layer stands among the columns that it lacks, so this asks the
// commonest lineup that has both. A wrong guess would later be taken for the layer's place.
fn place_among(columns: [Column], name: Str, lineups: [List<Text>]) -> Size {
  if columns.is_empty() { return 0 }

  var follows = Map<Text, Bool>()
  for lineup in lineups {
    own = lineup.find_where(it => it == name) else continue
    for at, other in lineup { _ = follows.get_or_insert(other, at > own) }
  }

  columns.find_where(column => follows.get(column.heading()) == true) else columns.size
}

// Pairs columns with a row's layers, in order. A layer may pair with a column of another name only
// if there aren't enough columns of its name, and there aren't enough layers of the column's.
fn pair_up(columns: [Column], row: [Occurrence], lineups: [List<Text>]) -> List<pairing.Step> {
  headings: List<Text> = columns.map(column => copy column.heading())
  if headings == names(row) {
    return List.filled_by(row.size, at => pairing.Step.both(at, at))
  }

  var surplus = Map<Text, Int>()
  for child in row { surplus.increment(child.layer.name) }
  for name in headings { surplus.get_or_insert(name, 0) -= 1 }

  pairing.best_in_order(columns.size, row.size, (at, child) => {
    column = columns[at]
    first = column.layers[0].layer
    layer = row[child].layer
    if layer.name == first.name {
      kinds = Int(is_same_kind(layer, first))
      return Fit { names: 1, kinds, likeness: likeness(layer, first) }
    }

    may_be_renamed = surplus[layer.name] > 0
      and surplus[first.name] < 0
      and column.layers.any(other => is_same_kind(layer, other.layer))
      and not appears_beside(layer.name, column, headings.count(it => it == first.name), lineups)
    if not may_be_renamed { return none }
    Fit { renames: 1, likeness: likeness(layer, first), popularity: column.layers.size }
  })
}

// A spinner in an icon's place is an instance of another component, and not a renamed icon.
fn is_same_kind(a: Layer, b: Layer) -> Bool {
  ["type", "componentId"].all(name => a.property(name) == b.property(name))
}

// A name can't be a column's new name if some variant has it as well as that column's layer. Where
// `namesakes` columns share a heading, that's only certain of a variant that has them all.
fn appears_beside(name: Str, column: Column, namesakes: Int, lineups: [List<Text>]) -> Bool {
  lineups.any(lineup => {
    lineup.any(it => it == name)
      and lineup.count(it => it != name and column.has_name(it)) >= namesakes
  })
}

fn likeness(a: Layer, b: Layer) -> Int {
  a.properties.count(property => b.properties.has(property))
}

// Labels each column by its commonest name, with a number if an earlier one has that label too. A
// layer may really be named "Dot #2", so a number is skipped if it's taken.
fn label_columns(columns: [Column]) -> List<Text> {
  var labels = Set<Text>(), uses = Map<Text, Int>()
  for column in columns {
    sorted_names = names(column.layers).sorted()
    runs = sorted_names.chunks_by(it => it[..])
    longest = runs.max_by(run => run.size) else panic("a column begins with one layer")
    name = longest[0]
    var label = copy name
    while labels.has(label) {
      edit number = uses.get_or_insert(name, 1)
      number += 1
      label = "{name} #{number}"
    }

    labels.add(label)
  }

  labels.keys()
}
