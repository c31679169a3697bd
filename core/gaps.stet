// What a table with gaps keeps, so that each test can use the rows that it has values in.
part of tables

// A column's values, with 0 in each gap, and the rows that those gaps are in.
type Series { values: List<F64>, gaps: BitSet }

fn summarize_with_gaps(columns: [ColumnWithGaps]) -> Table fails TableError {
  if columns.all(column => column.values.all(value => value is not none)) {
    return summarize(columns.map(column => without_gaps(column)))
  }

  names = columns.map(column => column.name)
  length = common_length(names, columns.map(column => column.values.size))
  for column in columns { check_values(column) }
  rows = List
    .filled_by(length, row => Size(row))
    .filter(row => columns.any(column => column.values[row] is not none))
  series = columns.map(column => Series(column, rows))
  standardized = columns.map(column => standardize_around_gaps(column, rows))
  Table {
    names,
    row_count: rows.size,
    correlations: correlate(standardized),
    series: if series.all(one => one.gaps.is_empty()) { [] } else { series },
  }
}

fn without_gaps(column: ColumnWithGaps) -> Column {
  Column { name: column.name, values: column.values.filter_map(value => value) }
}

// This comes before any row is dropped, so that an index is one into the caller's own list.
fn check_values(column: ColumnWithGaps) fails TableError {
  for row, cell in column.values {
    if cell is some(value) and not value.is_finite() { fail :not_finite(column.name, row) }
  }

  count = column.values.count(value => value is not none)
  if count < min_rows { fail :too_few_values(column.name, count) }
}

fn Series.new(column: ColumnWithGaps, rows: [Size]) -> Series {
  var series = Series { values: List.filled(rows.size, 0.0), gaps: BitSet() }
  for at, row in rows {
    if column.values[row] is some(value) { series.values[at] = value } else { series.gaps.add(at) }
  }

  series
}

// Standardizes the values that a column has, and puts 0 in each of its gaps.
fn standardize_around_gaps(column: ColumnWithGaps, rows: [Size]) -> List<F64> fails TableError {
  values = standardize(without_gaps(column))
  var spread = List.filled(rows.size, 0.0), next = 0
  for at, row in rows {
    if column.values[row] is none { continue }
    spread[at] = values[next]
    next += 1
  }

  spread
}

pub fn Table.has_gaps(self) -> Bool { not @series.is_empty() }

// How many rows have values in two columns and in all of a set.
internal fn Table.rows_with(self, first: Size, second: Size, given: [Size]) -> Size {
  if not @has_gaps() { return @row_count }
  @row_count - @lost_rows([first, second] + given).count()
}

// The rows in which any of these columns has a gap.
fn Table.lost_rows(self, columns: [Size]) -> BitSet {
  var lost = BitSet()
  for column in columns { lost.add_all(@series[column].gaps) }
  lost
}

// The correlations among some columns, in the order given, on the rows where they all have values.
internal fn Table.correlations_among(self, columns: [Size]) -> List<List<F64>> fails Obstacle {
  rows = @lost_rows(columns).complement(@row_count).list()
  correlate(columns.map(column => {
    (name, values) = (@names[column], @series[column].values)
    standardize(Column { name, values: rows.map(row => values[row]) }) catch error {
      if error is :constant(_) { fail Obstacle.never_varies(name) }
      panic("a table's values are finite")
    }
  }))
}
