// Reads a table from CSV text.
part of tables

// Reads a header of names and then rows of numbers, ignoring spaces around each. A missing value is
// refused, since dropping its row or filling it in can create links, and is the caller's to choose.
// The columns in `leave_out`, such as ids and dates, aren't read, even if several have one name.
pub fn Table.from_csv(text: Str, separator: csv.Separator = ',', leave_out: [Text] = []) -> Table
    fails TableError {
  var columns = List<Column>()
  for (name, values) in take read_columns(text, separator, leave_out, number_in) {
    columns.push(Column { name, values })
  }

  Table(columns)
}

// The same, except that a cell is a gap if it's empty or is one of the markers. A row with no value
// in any kept column isn't counted.
pub fn Table.from_csv_with_gaps(
  text: Str,
  separator: csv.Separator = ',',
  leave_out: [Text] = [],
  markers: [Text] = ["NA"],
) -> Table fails TableError {
  cells = read_columns<F64?>(text, separator, leave_out, (cell, name, line) => {
    is_gap = cell.is_empty() or markers.any(marker => marker.trim() == cell)
    if is_gap { none } else { number_in(cell, name, line) }
  })

  var columns = List<ColumnWithGaps>()
  for (name, values) in take cells { columns.push(ColumnWithGaps { name, values }) }
  Table.with_gaps(columns)
}

fn number_in(cell: Str, name: Str, line: Size) -> F64 fails TableError {
  cell.to_float() else fail :not_a_number(name, line)
}

// Returns each kept column's name and values. `value_of` gets a cell, its column's name and its
// line.
fn read_columns<T: Plain>(
  text: Str,
  separator: csv.Separator,
  leave_out: [Text],
  value_of: fn(Str, Str, Size) -> T fails TableError,
) -> List<(Text, List<T>)> fails TableError {
  // Strict CSV allows no space beside a quote. Repairing that takes longer than reading does.
  leniency = csv.Leniency { trim_around_quotes: true }
  strict: Text = if text.has('"') { csv.repair(text, separator, leniency) } else { text }

  // `csv.named_reader` would refuse a repeated name, even one that's to be left out.
  var reader = csv.reader(strict, separator)
  has_header = reader.next() catch error { fail :bad_csv(error) }
  names: List<Text> = if has_header { reader.row.map(name => Text(name.trim())) } else { [] }
  kept = kept_positions(names, leave_out)
  var columns = kept.map(at => (names[at], List<T>()))
  while next_row(edit reader, names.size) {
    for at, edit (name, values) in columns {
      values.push(value_of(reader.row[kept[at]].trim(), name, reader.line))
    }
  }

  columns
}

// Where the columns that aren't left out are in a header.
fn kept_positions(names: [Text], leave_out: [Text]) -> List<Int> fails TableError {
  kept = List.filled_by(names.size, at => at).filter(at => not leave_out.has(names[at]))
  check_distinct(kept.map(at => names[at]).sorted())
  for name in leave_out {
    if not names.has(name) { fail :no_such_column(name) }
  }

  kept
}

// Reads a row that has to have this many cells, or returns false if there are no more.
fn next_row(edit reader: csv.Reader, cell_count: Size) -> Bool fails TableError {
  reader.max_cells = cell_count
  has_row = reader.next() catch error {
    kind = if error.kind is :too_many_cells { csv.ErrorKind.wrong_cell_count } else { error.kind }
    fail :bad_csv(csv.ParseError { line: error.line, kind })
  }

  if has_row and reader.row.size < cell_count {
    fail :bad_csv(csv.ParseError { line: reader.line, kind: :wrong_cell_count })
  }

  has_row
}
