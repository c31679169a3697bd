// A table of measurements, checked and reduced to what the tests need.
part gaps, gap_sums

import bitset { BitSet }
import csv
import math
import ./problems { Obstacle, Problem }
import ./subsets { is_rising }

// A test has `rows - 3` degrees of freedom, less one for each column that it accounts for.
pub const min_rows = 4

pub data Column { name: Text, values: List<F64> }

// A column in which none stands for a missing value.
pub data ColumnWithGaps { name: Text, values: List<F64?> }

// Why a table was refused.
pub type TableError =
  | duplicate_name(Text)
  | too_few_rows(Size)
  | uneven_columns(Text, Text)
  | not_finite(Text, Size)  // A column, and an index into its values.
  | constant(Text)
  | too_few_values(Text, Size)  // A column of a table with gaps, and how many values it has.
  | bad_csv(csv.ParseError)
  | not_a_number(Text, Size)  // A column, and a line of the CSV text, counted from 1.
  | no_such_column(Text)      // One that was to be left out.

TableError is Shown {
  fn text(self) -> Text {
    match self {
      :duplicate_name(name) => "two columns are named \"{name}\""
      :too_few_rows(count) => "a table needs at least {min_rows} rows, and this has {count}"
      :uneven_columns(a, b) => "columns \"{a}\" and \"{b}\" have different lengths"
      :not_finite(name, row) => "column \"{name}\" has no finite number at index {row}"
      :constant(name) => "column \"{name}\" never varies, so nothing can be learned about it"
      :too_few_values(name, count) =>
        "column \"{name}\" needs at least {min_rows} values, and has {count}"
      :bad_csv(error) => "{error}"
      :not_a_number(name, line) => "column \"{name}\" has no number on line {line}"
      :no_such_column(name) => "there's no column named \"{name}\" to leave out"
    }
  }
}

// The names are sorted, and a column's number is its position among them. So nothing that's worked
// out from a Table, not even a rounding error, can depend on the order that the columns came in.
pub type Table {
  pub readonly names: List<Text>,
  pub readonly row_count: Size,
  // The standardized columns' dot products, which are correlations where neither has a gap.
  internal readonly correlations: List<List<F64>>,
  // A test that loses rows has to go back to the values. A table with no gaps keeps none.
  series: List<Series> = [],
  gap_sums: List<GapSums> = [],  // For each column, if the table has gaps and these are worth it.
} where row_count >= min_rows
  claim every i in 0..@names.size {
    every j in 0..i { @names[j] < @names[i] }
  }

// Makes a table from columns of equal length, each with a name of its own.
pub fn Table.new(take columns: List<Column>) -> Table fails TableError {
  columns.sort_by(column => column.name[..])
  summarize(columns)
}

// The same, from columns that may have gaps. A row with no value in any of them isn't counted.
pub fn Table.with_gaps(take columns: List<ColumnWithGaps>) -> Table fails TableError {
  columns.sort_by(column => column.name[..])
  summarize_with_gaps(columns)
}

// Reads a header of names and then rows of numbers, ignoring spaces around each. A missing value is
// refused, since dropping its row or filling it in can create links, and is the caller's to choose.
// The columns in `leave_out`, such as ids and dates, aren't read, even if several have one name.
pub fn Table.from_csv(text: Str, separator: csv.Separator = ',', leave_out: [Text] = []) -> Table
    fails TableError {
  var columns = List<Column>()
  for (name, values) in take read_columns(text, separator, leave_out, number_in) {
    columns.push(Column { name, values })
  }

  Table(columns)
}

// The same, except that a cell is a gap if it's empty or is one of the markers. A row with no value
// in any kept column isn't counted.
pub fn Table.from_csv_with_gaps(
  text: Str,
  separator: csv.Separator = ',',
  leave_out: [Text] = [],
  markers: [Text] = ["NA"],
) -> Table fails TableError {
  cells = read_columns<F64?>(text, separator, leave_out, (cell, name, line) => {
    is_gap = cell.is_empty() or markers.any(marker => marker.trim() == cell)
    if is_gap { none } else { number_in(cell, name, line) }
  })

  var columns = List<ColumnWithGaps>()
  for (name, values) in take cells { columns.push(ColumnWithGaps { name, values }) }
  Table.with_gaps(columns)
}

fn number_in(cell: Str, name: Str, line: Size) -> F64 fails TableError {
  cell.to_float() else fail :not_a_number(name, line)
}

// Returns each kept column's name and values. `value_of` gets a cell, its column's name and its
// line.
fn read_columns<T: Plain>(
  text: Str,
  separator: csv.Separator,
  leave_out: [Text],
  value_of: fn(Str, Str, Size) -> T fails TableError,
) -> List<(Text, List<T>)> fails TableError {
  // Strict CSV allows no space beside a quote. Repairing that takes longer than reading does.
  leniency = csv.Leniency { trim_around_quotes: true }
  strict: Text = if text.has('"') { csv.repair(text, separator, leniency) } else { text }

  // `csv.named_reader` would refuse a repeated name, even one that's to be left out.
  var reader = csv.reader(strict, separator)
  has_header = reader.next() catch error { fail :bad_csv(error) }
  names: List<Text> = if has_header { reader.row.map(name => Text(name.trim())) } else { [] }
  kept = kept_positions(names, leave_out)
  var columns = kept.map(at => (names[at], List<T>()))
  while next_row(edit reader, names.size) {
    for at, edit (name, values) in columns {
      values.push(value_of(reader.row[kept[at]].trim(), name, reader.line))
    }
  }

  columns
}

// Where the columns that aren't left out are in a header.
fn kept_positions(names: [Text], leave_out: [Text]) -> List<Int> fails TableError {
  kept = List.filled_by(names.size, at => at).filter(at => not leave_out.has(names[at]))
  sorted = kept.map(at => names[at]).sorted()
  for at in 1..sorted.size {
    if sorted[at] == sorted[at - 1] { fail :duplicate_name(sorted[at]) }
  }

  for name in leave_out {
    if not names.has(name) { fail :no_such_column(name) }
  }

  kept
}

// Reads a row that has to have this many cells, or returns false if there are no more.
fn next_row(edit reader: csv.Reader, cell_count: Size) -> Bool fails TableError {
  reader.max_cells = cell_count
  has_row = reader.next() catch error {
    kind = if error.kind is :too_many_cells { csv.ErrorKind.wrong_cell_count } else { error.kind }
    fail :bad_csv(csv.ParseError { line: error.line, kind })
  }

  if has_row and reader.row.size < cell_count {
    fail :bad_csv(csv.ParseError { line: reader.line, kind: :wrong_cell_count })
  }

  has_row
}

fn summarize(columns: [Column]) -> Table fails TableError {
  proved require every i in 0..columns.size {
    every j in 0..i { columns[j].name <= columns[i].name }
  }

  claim if succeeds { result.names == columns.map(column => column.name) }

  names = columns.map(column => column.name)
  row_count = common_length(names, columns.map(column => column.values.size))
  if row_count < min_rows { fail :too_few_rows(row_count) }
  standardized = columns.map(column => standardize(column))
  Table { names, row_count, correlations: correlate(standardized) }
}

// Checks that some sorted columns have distinct names and one length, and returns it.
fn common_length(names: [Text], lengths: [Size]) -> Size fails TableError {
  proved require every i in 0..names.size {
    every j in 0..i { names[j] <= names[i] }
  }

  claim if succeeds { is_rising(names) }

  length = lengths.first() else fail :too_few_rows(0)
  for at, name in names {
    if at > 0 and name == names[at - 1] { fail :duplicate_name(name) }
    if lengths[at] != length { fail :uneven_columns(names[0], name) }
  }

  length
}

// Shifts and scales a column to a mean of 0 and a length of 1.
fn standardize(column: Column) -> List<F64> fails TableError {
  var largest = 0.0
  for row, value in column.values {
    if not value.is_finite() { fail :not_finite(column.name, row) }
    largest = max(largest, value.abs())
  }

  if column.values.all(value => value == column.values[0]) { fail :constant(column.name) }

  // Scaling by a power of two is exact, and keeps the squares from overflowing or vanishing.
  (_, exponent) = largest.frexp()
  var values = column.values.map(value => value.ldexp(-exponent))

  // The second pass removes the first mean's rounding error, which matters under a large offset.
  for _ in 0..2 {
    mean = math.sum(values) / F64(values.size)
    for edit value in values { value -= mean }
  }

  length = dot(values, values).sqrt()
  for edit value in values { value /= length }
  values
}

fn correlate(standardized: [List<F64>]) -> List<List<F64>> {
  var matrix = List.filled(standardized.size, List.filled(standardized.size, 1.0))
  for a in 0..standardized.size {
    for b in 0..a {
      correlation = dot(standardized[a], standardized[b])
      matrix[a][b] = correlation
      matrix[b][a] = correlation
    }
  }

  matrix
}

// Adds up in blocks, so that a long table's rounding errors don't pile up in one total.
fn dot(a: [F64], b: [F64]) -> F64 {
  block = 1024
  var total = 0.0
  for start in 0..a.size by block {
    end = min(start + block, a.size)
    total += math.dot(a[start..end], b[start..end])
  }

  total
}

internal fn Table.names_of(self, columns: [Size]) -> List<Text> {
  columns.map(column => @names[column])
}

pub fn Table.number_of(self, name: Str) -> Size fails Problem {
  claim fails == not @names.has(name)
  claim if succeeds {
    result == @position(name) and result < @names.size and @names[result] == name
  }

  at = @names.partition_point(other => other < name)
  if at == @names.size or @names[at] != name { fail :unknown_column(name) }
  at
}

// A column's number, for claims, or -1 if there's no such column.
pub spec fn Table.position(self, name: Str) -> Int { @names.find(name) else -1 }

pub spec fn Table.is_name_of(self, name: Str, column: Int) -> Bool {
  0 <= column < @names.size and @names[column] == name
}

pub proof fn names_are_distinct(table: Table) {
  claim every at, name in table.names { table.position(name) == at }
}

// Everything is learned from a Table, so this is why reordering the columns changes nothing.
pub proof fn column_order_is_ignored(columns: List<Column>, reordered: List<Column>) {
  require is_permutation(columns, reordered)
  claim if Table(columns) returns table { identical(Table(reordered), table) }
}

pub proof fn column_order_is_ignored_with_gaps(
  columns: List<ColumnWithGaps>,
  reordered: List<ColumnWithGaps>,
) {
  require is_permutation(columns, reordered)
  claim if Table.with_gaps(columns) returns table { identical(Table.with_gaps(reordered), table) }
}
