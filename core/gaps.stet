// What a table with gaps keeps, so that each test can use the rows that it has values in.
part of tables

// With less of a column's variance left than this, taking rows out of the table's sums isn't
// accurate.
const least_kept_variance = 0.25

internal type Gaps {
  row_count: Size,       // The table's.
  series: List<Series>,  // For each column.
  sums: List<GapSums>?,  // For each column too, if they're worth keeping.
}

// A column's values, as given and as standardized. Each list has 0 in the rows that are gaps.
type Series {
  values: List<F64>,
  standardized: List<F64>,
  gaps: BitSet,
  filled: List<RowBlock>,  // The rows that aren't gaps.
}

// A bit for each of some rows. Every test counts its rows, which is quickest in blocks of one size.
type RowBlock = [u64; block_words]

const block_words = 16

fn summarize_with_gaps(columns: [ColumnWithGaps]) -> Table fails TableError {
  proved require every i in 0..columns.size {
    every j in 0..i { columns[j].name <= columns[i].name }
  }

  claim if succeeds { result.names == columns.map(column => column.name) }

  if columns.all(column => column.values.all(value => value is not none)) {
    return summarize(columns.map(column => without_gaps(column)))
  }

  names = columns.map(column => column.name)
  check_names_and_lengths(names, columns.map(column => column.values.size))
  for column in columns { check_values(column) }
  rows = List
    .filled_by(columns[0].values.size, row => Size(row))
    .filter(row => columns.any(column => column.values[row] is not none))
  series = columns.map(column => Series(column, rows))
  Table {
    names,
    row_count: rows.size,
    correlations: correlate(series.map(one => one.standardized)),
    gaps: gaps_in(series, rows.size),
  }
}

fn gaps_in(take series: List<Series>, row_count: Size) -> Gaps? {
  if series.all(one => one.gaps.is_empty()) { return none }
  Gaps { row_count, sums: sum_gaps(series, row_count), series }
}

fn without_gaps(column: ColumnWithGaps) -> Column {
  Column { name: column.name, values: column.values.filter_map(value => value) }
}

// This comes before any row is dropped, so that an index is one into the caller's own list.
fn check_values(column: ColumnWithGaps) fails TableError {
  for row, cell in column.values {
    if cell is some(value) and not value.is_finite() { fail :not_finite(column.name, row) }
  }

  count = column.values.count(value => value is not none)
  if count < min_rows { fail :too_few_values(column.name, count) }
}

fn Series.new(column: ColumnWithGaps, rows: [Size]) -> Series fails TableError {
  standardized = standardize(without_gaps(column))
  zeros = List.filled(rows.size, 0.0)
  filled = List.filled(rows.size.ceil_div(64 * block_words), [u64(0); block_words])
  var series = Series { values: zeros, standardized: zeros, gaps: BitSet(), filled }, next = 0
  for at, row in rows {
    if column.values[row] is some(value) {
      series.values[at] = value
      series.standardized[at] = standardized[next]
      series.filled[at / 64 / block_words][at / 64 % block_words] |= u64(1) << (at % 64)
      next += 1
    } else {
      series.gaps.add(at)
    }
  }

  series
}

pub fn Table.has_gaps(self) -> Bool { @gaps is not none }

// How many rows have values in two columns and in all of a set.
internal simd fn Table.rows_with(self, first: Size, second: Size, given: [Size]) -> Size {
  series = @gaps?.series else return @row_count
  var count = 0
  for at, filled in series[first].filled {
    var kept = filled
    keep_only(edit kept, series[second].filled[at])
    for column in given { keep_only(edit kept, series[column].filled[at]) }
    for word in kept { count += word.count_ones() }
  }

  count
}

inline fn keep_only(edit block: RowBlock, other: RowBlock) {
  for at in 0..block_words { block[at] &= other[at] }
}

// The rows in which any of these columns has a gap.
internal fn Gaps.lost_rows(self, columns: [Size]) -> BitSet {
  var lost = BitSet()
  for column in columns { lost.add_all(@series[column].gaps) }
  lost
}

// The correlations among some columns, in the order given, by taking the lost rows' share out of
// the `whole` table's. Returns none if most rows are lost, since adding up the rest is then less
// work. It also does if that leaves under a quarter of a column's variance, as when the lost rows
// have an outlier or the rest never vary, since rounding errors could swamp what's left.
internal simd fn Gaps.correlations_by_subtraction(
  self,
  whole: [List<F64>],
  columns: [Size],
  lost_rows: BitSet,
) -> List<List<F64>>? {
  if 2 * lost_rows.count() > @row_count { return none }
  rows = lost_rows.list()
  lost = columns.map(column => {
    values = @series[column].standardized
    rows.map(row => values[row])
  })

  // A whole column adds up to 0, and its squares to 1.
  sums = lost.map(values => math.sum(values))
  kept_count = F64(@row_count - rows.size)
  var matrix = List.filled(columns.size, List.filled(columns.size, 1.0)), lengths = List<F64>()
  for a in 0..columns.size {
    variance = 1.0 - dot(lost[a], lost[a]) - sums[a] * sums[a] / kept_count
    if variance < least_kept_variance { return none }
    lengths.push(variance.sqrt())
    for b in 0..a {
      covariance =
        whole[columns[a]][columns[b]] - dot(lost[a], lost[b]) - sums[a] * sums[b] / kept_count
      matrix[a][b] = covariance / (lengths[a] * lengths[b])
      matrix[b][a] = matrix[a][b]
    }
  }

  matrix
}

// The same correlations, from the values in the rows that are left.
internal fn Gaps.correlations_from_values(
  self,
  names: [Text],
  columns: [Size],
  lost_rows: BitSet,
) -> List<List<F64>> fails Obstacle {
  rows = lost_rows.complement(@row_count).list()
  correlate(columns.map(column => {
    values = @series[column].values
    arithmetic.standardize(rows.map(row => values[row]))
      else fail Obstacle.never_varies(names[column])
  }))
}
