// Fisher's z test of whether two columns are still related once some others are accounted for.
import ./problems { Obstacle, Problem }
import ./tables { Gaps, Table, min_rows }

// A column is redundant if the others leave less than this share of its variance unexplained. Below
// that, a test would mostly be measuring rounding errors.
const least_unexplained = 1e-12

// Most tests of a slow table have a p-value under this. Any other may come to remove a link, where
// the last digit can settle a tie between sets, so it mustn't depend on whether the table has sums.
const plainly_related = 1e-4

pub data Test {
  first: Size,
  second: Size,
  given: List<Size>,
  correlation: F64,
  p_value: F64,
  row_count: Size,
}

// Whether the test found no sign of a relation. A p-value right at the level counts as a sign.
pub fn Test.separates(self, significance: F64) -> Bool { @p_value > significance }

// The most columns that a test on this table can account for.
pub fn largest_set(table: Table) -> Size { table.row_count - min_rows }

// Runs a test on the rows that have values in all of its columns.
pub fn run(table: Table, first: Size, second: Size, given: [Size]) -> Test fails Problem {
  row_count = table.rows_with(first, second, given)
  if row_count < table.row_count and table.gaps is some(gaps) {
    return run_on_fewer_rows(table, gaps, first, second, given, row_count) catch obstacle {
      fail Problem.cannot_run(table.names_of(joined(first, second, given)), obstacle)
    }
  }

  if given.size > largest_set(table) { fail :too_few_rows_for_set(given.size) }
  Test(first, second, given, correlation_on_all_rows(table, first, second, given), row_count)
}

// A test that has lost rows takes the first of three routes that suits it. They agree up to
// rounding, and the quickest comes first:
// 1. From the sums that tests share, which reads just the rows with several gaps.
// 2. By subtraction from the whole table's correlations, which reads the lost rows.
// 3. From the values, which reads the rows that are left, and suits any test.
fn run_on_fewer_rows(
  table: Table,
  gaps: Gaps,
  first: Size,
  second: Size,
  given: [Size],
  row_count: Size,
) -> Test fails Obstacle {
  if row_count < min_rows + given.size { fail :too_few_left(row_count) }
  if gaps.partial_from_sums(table.correlations, first, second, given, row_count) is some(partial) {
    test = Test(first, second, given, partial, row_count)
    if test.p_value < plainly_related { return test }
  }

  columns = joined(first, second, given)
  lost_rows = gaps.lost_rows(columns)
  correlations = gaps.correlations_by_subtraction(table.correlations, columns, lost_rows)
    else gaps.correlations_from_values(table.names, columns, lost_rows)

  positions: List<Size> = List.filled_by(columns.size, at => at)
  correlation = partial_correlation(correlations, positions) else {
    involved = redundant(correlations, positions).map(at => columns[at])
    fail :determine_each_other(table.names_of(involved.sorted()))
  }

  Test(first, second, given, correlation, row_count)
}

fn Test.new(first: Size, second: Size, given: [Size], correlation: F64, row_count: Size) -> Test {
  z = correlation.abs().atanh() * F64(row_count - given.size - 3).sqrt()
  Test { first, second, given, correlation, p_value: (z / 2.0.sqrt()).erfc(), row_count }
}

// Runs a test for learning, or returns none if it's skipped. Gaps can leave a test unable to run.
// And if one that keeps under half of its pair's rows counted, a sparse column would explain real
// links away just by discarding rows.
pub fn run_unless_skipped(table: Table, first: Size, second: Size, given: [Size]) -> Test?
    fails Problem {
  claim if succeeds and result is some(test) and first < second < table.names.size {
    test.is_of(first, second, given) and is_counted(table, test)
  }

  claim every test: Test {
    if test.is_of(first, second, given) and is_counted(table, test) {
      succeeds and identical(result, some(test))
    }
  }

  if loses_most_rows(table, first, second, given) { return none }
  run(table, first, second, given) catch :cannot_run(_, _) { return none }
}

// Runs a test for a warning, and returns it if it separates its columns. One that's skipped
// doesn't. Nor does one that's refused, since a warning mustn't cost the caller their graph.
pub fn run_if_separating(
  table: Table,
  significance: F64,
  first: Size,
  second: Size,
  given: [Size],
) -> Test? {
  test = run_unless_skipped(table, first, second, given) catch problem {
    if problem is :redundant_columns(_) { return none }
    panic("the size limit allows for the table's rows")
  }

  if (try test).separates(significance) { test } else { none }
}

// Whether a set leaves under half of the rows that two columns share.
pub fn loses_most_rows(table: Table, first: Size, second: Size, given: [Size]) -> Bool {
  claim result == not keeps_half(table, first, second, given)

  2 * table.rows_with(first, second, given) < table.rows_with(first, second, [])
}

// A test that has lost no rows is never skipped, even if it's refused.
pub fn is_skipped(table: Table, first: Size, second: Size, given: [Size]) -> Bool {
  claim result == should_skip(table, first, second, given)

  test = run_unless_skipped(table, first, second, given) catch _ { return false }
  test is none
}

// Ranks the tests of a pair with sets of one size, so that the least has the highest p-value. With
// no gaps they all have the same rows, so the correlation does that, and is quicker to work out.
// Returns none if the test is skipped.
pub fn strength(table: Table, first: Size, second: Size, given: [Size]) -> F64? fails Problem {
  claim every test: Test {
    if test.is_of(first, second, given) and is_counted(table, test) {
      succeeds and identical(result, some(strength_of(table, test)))
    }
  }

  if table.has_gaps() {
    return -(try run_unless_skipped(table, first, second, given)).p_value
  }

  correlation_on_all_rows(table, first, second, given).abs()
}

fn correlation_on_all_rows(table: Table, first: Size, second: Size, given: [Size]) -> F64
    fails Problem {
  columns = joined(first, second, given)

  // Two copies of one measurement would each explain away the other's real links.
  partial_correlation(table.correlations, columns)
    else fail :redundant_columns(table.names_of(redundant(table.correlations, columns).sorted()))
}

// A test's columns. This allocates once, where `+` would twice.
fn joined(first: Size, second: Size, given: [Size]) -> List<Size> {
  List.filled_by(given.size + 2, at => if at < 2 { [first, second][at] } else { given[at - 2] })
}

// The correlation between what the rest of these columns leave unexplained of the first two, or
// none if one of the columns is redundant.
fn partial_correlation(correlations: [List<F64>], columns: [Size]) -> F64? {
  inverse = try inverse_correlations(correlations, columns)
  -inverse[1] / (inverse[0] * inverse[columns.size + 1]).sqrt()
}

// Inverts these columns' correlation matrix by Gauss-Jordan elimination, and returns its rows end
// to end. Returns none if one of the columns is redundant.
fn inverse_correlations(correlations: [List<F64>], columns: [Size]) -> List<F64>? {
  // Most of the time goes here, and a constant size lets the compiler unroll the loops.
  match columns.size {
    3 => invert(correlations, columns, 3)
    4 => invert(correlations, columns, 4)
    5 => invert(correlations, columns, 5)
    else => invert(correlations, columns, columns.size)
  }
}

inline fn invert(correlations: [List<F64>], columns: [Size], size: Size) -> List<F64>? {
  var matrix = List.filled(size * size, 0.0)
  for i in 0..size {
    for j in 0..size { matrix[i * size + j] = correlations[columns[i]][columns[j]] }
  }

  for k in 0..size {
    pivot = matrix[k * size + k]
    if pivot < least_unexplained { return none }
    matrix[k * size + k] = 1.0
    for j in 0..size { matrix[k * size + j] /= pivot }
    for i in 0..size {
      if i == k { continue }
      factor = replace(edit matrix[i * size + k], 0.0)
      for j in 0..size { matrix[i * size + j] -= factor * matrix[k * size + j] }
    }
  }

  // A pivot is what the earlier columns leave unexplained. The diagonal covers the later ones too.
  for k in 0..size {
    if 1.0 / matrix[k * size + k] < least_unexplained { return none }
  }

  matrix
}

// Narrows some columns with a redundancy down to those that take part in it.
fn redundant(correlations: [List<F64>], columns: [Size]) -> List<Size> {
  var involved = copy columns
  for column in columns {
    others = involved.filter(other => other != column)
    if inverse_correlations(correlations, others) is none { involved = others }
  }

  involved
}

// The claims here and on the search are written in terms of these definitions.

// Whether a test is just what running it on its set gives, and isn't one that learning skips.
pub spec fn is_counted(table: Table, test: Test) -> Bool {
  opaque
  is_run(table, test) and keeps_half(table, test.first, test.second, test.given)
}

// Whether a set leaves at least half of the rows that two columns share.
pub spec fn keeps_half(table: Table, first: Size, second: Size, given: [Size]) -> Bool {
  opaque
  table.rows_with(first, second, given) returns _
    and table.rows_with(first, second, []) returns _
    and 2 * table.rows_with(first, second, given) >= table.rows_with(first, second, [])
}

pub spec fn is_run(table: Table, test: Test) -> Bool {
  test.first < test.second < table.names.size
    and run(table, test.first, test.second, test.given) returns again
    and identical(again, test)
}

// Whether a test keeps under half of its pair's rows, or has lost rows and can't be run.
pub spec fn should_skip(table: Table, first: Size, second: Size, given: [Size]) -> Bool {
  opaque
  not keeps_half(table, first, second, given)
    or (table.rows_with(first, second, given) < table.row_count
      and run(table, first, second, given) fails _)
}

// What tests with sets of one size are ranked by. The least is the best explanation.
pub spec fn strength_of(table: Table, test: Test) -> F64 {
  if table.has_gaps() { -test.p_value } else { test.correlation.abs() }
}

pub spec fn Test.is_of(self, first: Size, second: Size, given: [Size]) -> Bool {
  @first == first and @second == second and @given == given
}
