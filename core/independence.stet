// Fisher's z test of whether two columns are still related once some others are accounted for.
import ./problems { Problem }
import ./tables { Table, min_rows }

// A column is redundant if the others leave less than this share of its variance unexplained. Below
// that, a test would mostly be measuring rounding errors.
const least_unexplained = 1e-12

pub data Test { first: Size, second: Size, given: List<Size>, correlation: F64, p_value: F64 }

// Whether the test found no sign of a relation. A p-value right at the level counts as a sign.
pub fn Test.separates(self, significance: F64) -> Bool { @p_value > significance }

// The most columns that a test on this table can account for.
pub fn largest_set(table: Table) -> Size { table.row_count - min_rows }

pub fn run(table: Table, first: Size, second: Size, given: [Size]) -> Test fails Problem {
  if given.size > largest_set(table) { fail :too_few_rows_for_set(given.size) }
  correlation = partial_correlation(table, first, second, given)
  Test { first, second, given, correlation, p_value: p_value_of(table, correlation, given.size) }
}

// The chance of a partial correlation at least this strong, if the columns are independent.
pub fn p_value_of(table: Table, correlation: F64, set_size: Size) -> F64 {
  z = correlation.abs().atanh() * F64(table.row_count - set_size - 3).sqrt()
  (z / 2.0.sqrt()).erfc()
}

// The correlation between what `given` leaves unexplained of `first` and of `second`.
pub fn partial_correlation(table: Table, first: Size, second: Size, given: [Size]) -> F64
    fails Problem {
  // Most of the time goes here. With arrays, the compiler unrolls the loops and allocates nothing.
  correlation = match given {
    [] => in_array(table, [first, second], [0.0; 4])
    [a] => in_array(table, [first, second, a], [0.0; 9])
    [a, b] => in_array(table, [first, second, a, b], [0.0; 16])
    [a, b, c] => in_array(table, [first, second, a, b, c], [0.0; 25])
    else => in_list(table, [first, second] + given)
  }

  // Two copies of one measurement would each explain away the other's real links.
  correlation else fail :redundant_columns(redundant_names(table, [first, second] + given))
}

fn in_list(table: Table, columns: [Size]) -> F64? {
  var matrix = List.filled(columns.size * columns.size, 0.0)
  by_inverting(table, columns, edit matrix)
}

inline fn in_array<n>(table: Table, columns: [Size], take matrix: [F64; n]) -> F64? {
  by_inverting(table, columns, edit matrix)
}

// Inverts these columns' correlation matrix by Gauss-Jordan elimination, with its rows end to end
// in `matrix`. Returns the partial correlation of the first two, or none if a column is redundant.
inline fn by_inverting(table: Table, columns: [Size], edit matrix: [F64]) -> F64? {
  size = columns.size
  for i, a in columns {
    for j, b in columns { matrix[i * size + j] = table.correlation(a, b) }
  }

  for k in 0..size {
    pivot = matrix[k * size + k]
    if pivot < least_unexplained { return none }
    matrix[k * size + k] = 1.0
    for j in 0..size { matrix[k * size + j] /= pivot }
    for i in 0..size {
      if i == k { continue }
      factor = replace(edit matrix[i * size + k], 0.0)
      for j in 0..size { matrix[i * size + j] -= factor * matrix[k * size + j] }
    }
  }

  // A pivot is what the earlier columns leave unexplained. The diagonal covers the later ones too.
  for k in 0..size {
    if 1.0 / matrix[k * size + k] < least_unexplained { return none }
  }

  -matrix[1] / (matrix[0] * matrix[size + 1]).sqrt()
}

// Narrows some columns with a redundancy down to those that take part in it.
fn redundant_names(table: Table, columns: [Size]) -> List<Text> {
  var involved = copy columns
  for column in columns {
    others = involved.filter(other => other != column)
    if others.size >= 2 and in_list(table, others) is none { involved = others }
  }

  table.names_of(involved.sorted())
}
