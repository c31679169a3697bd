// A table of measurements, checked and reduced to what the tests need.
part csv_reading, gaps, gap_sums

import bitset { BitSet }
import csv
import math
import ./arithmetic { correlate, dot }
import ./problems { Obstacle, Problem }
import ./subsets { is_rising }

// A test has `rows - 3` degrees of freedom, less one for each column that it accounts for.
pub const min_rows = 4

pub data Column { name: Text, values: List<F64> }

// A column in which none stands for a missing value.
pub data ColumnWithGaps { name: Text, values: List<F64?> }

// Why a table was refused.
pub type TableError =
  | duplicate_name(Text)
  | too_few_rows(Size)
  | uneven_columns(Text, Text)
  | not_finite(Text, Size)  // A column, and an index into its values.
  | constant(Text)
  | too_few_values(Text, Size)  // A column of a table with gaps, and how many values it has.
  | bad_csv(csv.ParseError)
  | not_a_number(Text, Size)  // A column, and a line of the CSV text, counted from 1.
  | no_such_column(Text)      // One that was to be left out.

TableError is Shown {
  fn text(self) -> Text {
    match self {
      :duplicate_name(name) => "two columns are named \"{name}\""
      :too_few_rows(count) => "a table needs at least {min_rows} rows, and this has {count}"
      :uneven_columns(a, b) => "columns \"{a}\" and \"{b}\" have different lengths"
      :not_finite(name, row) => "column \"{name}\" has no finite number at index {row}"
      :constant(name) => "column \"{name}\" never varies, so nothing can be learned about it"
      :too_few_values(name, count) =>
        "column \"{name}\" needs at least {min_rows} values, and has {count}"
      :bad_csv(error) => "{error}"
      :not_a_number(name, line) => "column \"{name}\" has no number on line {line}"
      :no_such_column(name) => "there's no column named \"{name}\" to leave out"
    }
  }
}

// The names are sorted, and a column's number is its position among them. So nothing that's worked
// out from a Table, not even a rounding error, can depend on the order that the columns came in.
pub type Table {
  pub readonly names: List<Text>,
  pub readonly row_count: Size,
  // The standardized columns' dot products, which are correlations where neither has a gap.
  internal readonly correlations: List<List<F64>>,
  // A test that loses rows has to go back to the values. A table with no gaps keeps none.
  internal readonly gaps: Gaps? = none,
} where row_count >= min_rows
  claim every i in 0..@names.size {
    every j in 0..i { @names[j] < @names[i] }
  }

// Makes a table from columns of equal length, each with a name of its own.
pub fn Table.new(take columns: List<Column>) -> Table fails TableError {
  columns.sort_by(column => column.name[..])
  summarize(columns)
}

// The same, from columns that may have gaps. A row with no value in any of them isn't counted.
pub fn Table.with_gaps(take columns: List<ColumnWithGaps>) -> Table fails TableError {
  columns.sort_by(column => column.name[..])
  summarize_with_gaps(columns)
}

fn summarize(columns: [Column]) -> Table fails TableError {
  proved require every i in 0..columns.size {
    every j in 0..i { columns[j].name <= columns[i].name }
  }

  claim if succeeds { result.names == columns.map(column => column.name) }

  names = columns.map(column => column.name)
  check_names_and_lengths(names, columns.map(column => column.values.size))
  row_count = columns[0].values.size
  if row_count < min_rows { fail :too_few_rows(row_count) }
  standardized = columns.map(column => standardize(column))
  Table { names, row_count, correlations: correlate(standardized) }
}

// Checks that there are columns, with distinct names and one length. Of two faults, it names the
// one at the earlier column.
fn check_names_and_lengths(names: [Text], lengths: [Size]) fails TableError {
  proved require names.is_sorted()
  claim if succeeds { is_rising(names) }

  length = lengths.first() else fail :too_few_rows(0)
  if lengths.find_where(other => other != length) is some(at) {
    check_distinct(names[..at + 1])
    fail :uneven_columns(names[0], names[at])
  }

  check_distinct(names)
}

fn check_distinct(names: [Text]) fails TableError {
  proved require names.is_sorted()
  claim if succeeds { is_rising(names) }

  for at in 1..names.size {
    if names[at] == names[at - 1] { fail :duplicate_name(names[at]) }
  }
}

fn standardize(column: Column) -> List<F64> fails TableError {
  if column.values.find_where(value => not value.is_finite()) is some(row) {
    fail :not_finite(column.name, row)
  }

  arithmetic.standardize(column.values) else fail :constant(column.name)
}

internal fn Table.names_of(self, columns: [Size]) -> List<Text> {
  columns.map(column => @names[column])
}

// This isn't a method, since a `pub` one would be part of the package's own calls.
pub fn names_of_pairs(table: Table, pairs: [(Size, Size)]) -> List<(Text, Text)> {
  pairs.map(((a, b)) => (table.names[a], table.names[b]))
}

pub fn Table.number_of(self, name: Str) -> Size fails Problem {
  claim fails == not @names.has(name)
  claim if succeeds {
    result == @position(name) and result < @names.size and @names[result] == name
  }

  at = @names.partition_point(other => other < name)
  if at == @names.size or @names[at] != name { fail :unknown_column(name) }
  at
}

// A column's number, for claims, or -1 if there's no such column.
pub spec fn Table.position(self, name: Str) -> Int { @names.find(name) else -1 }

pub spec fn Table.is_name_of(self, name: Str, column: Int) -> Bool {
  0 <= column < @names.size and @names[column] == name
}

pub proof fn names_are_distinct(table: Table) {
  claim every at, name in table.names { table.position(name) == at }
}

// Everything is learned from a Table, so this is why reordering the columns changes nothing.
pub proof fn column_order_is_ignored(columns: List<Column>, reordered: List<Column>) {
  require is_permutation(columns, reordered)
  claim if Table(columns) returns table { identical(Table(reordered), table) }
}

pub proof fn column_order_is_ignored_with_gaps(
  columns: List<ColumnWithGaps>,
  reordered: List<ColumnWithGaps>,
) {
  require is_permutation(columns, reordered)
  claim if Table.with_gaps(columns) returns table { identical(Table.with_gaps(reordered), table) }
}
