// Fisher's z test of whether two columns are still related once some others are accounted for.
import ./problems { Problem }
import ./tables { Table, min_rows }

// A column is redundant if the others leave less than this share of its variance unexplained. Below
// that, a test would mostly be measuring rounding errors.
const least_unexplained = 1e-12

pub data Test { first: Size, second: Size, given: List<Size>, correlation: F64, p_value: F64 }

// Whether the test found no sign of a relation. A p-value right at the level counts as a sign.
pub fn Test.separates(self, significance: F64) -> Bool { @p_value > significance }

// The most columns that a test on this table can account for.
pub fn largest_set(table: Table) -> Size { table.row_count - min_rows }

pub fn run(table: Table, first: Size, second: Size, given: [Size]) -> Test fails Problem {
  if given.size > largest_set(table) { fail :too_few_rows_for_set(given.size) }
  correlation = partial_correlation(table, first, second, given)
  z = correlation.abs().atanh() * F64(table.row_count - given.size - 3).sqrt()
  Test { first, second, given, correlation, p_value: (z / 2.0.sqrt()).erfc() }
}

// The correlation between what `given` leaves unexplained of `first` and of `second`.
pub fn partial_correlation(table: Table, first: Size, second: Size, given: [Size]) -> F64
    fails Problem {
  columns = [first, second] + given

  // Two copies of one measurement would each explain away the other's real links.
  inverse = inverse_correlations(table, columns)
    else fail :redundant_columns(redundant_names(table, columns))
  -inverse[1] / (inverse[0] * inverse[columns.size + 1]).sqrt()
}

// Inverts these columns' correlation matrix by Gauss-Jordan elimination, and returns its rows end
// to end. Returns none if one of the columns is redundant.
fn inverse_correlations(table: Table, columns: [Size]) -> List<F64>? {
  // Most of the time goes here, and a constant size lets the compiler unroll the loops.
  match columns.size {
    3 => invert(table, columns, 3)
    4 => invert(table, columns, 4)
    5 => invert(table, columns, 5)
    else => invert(table, columns, columns.size)
  }
}

inline fn invert(table: Table, columns: [Size], size: Size) -> List<F64>? {
  var matrix = List.filled(size * size, 0.0)
  for i in 0..size {
    for j in 0..size {
      matrix[i * size + j] = table.correlation(columns[i], columns[j])
    }
  }

  for k in 0..size {
    pivot = matrix[k * size + k]
    if pivot < least_unexplained { return none }
    matrix[k * size + k] = 1.0
    for j in 0..size { matrix[k * size + j] /= pivot }
    for i in 0..size {
      if i == k { continue }
      factor = replace(edit matrix[i * size + k], 0.0)
      for j in 0..size { matrix[i * size + j] -= factor * matrix[k * size + j] }
    }
  }

  // A pivot is what the earlier columns leave unexplained. The diagonal covers the later ones too.
  for k in 0..size {
    if 1.0 / matrix[k * size + k] < least_unexplained { return none }
  }

  matrix
}

// Narrows some columns with a redundancy down to those that take part in it.
fn redundant_names(table: Table, columns: [Size]) -> List<Text> {
  var involved = copy columns
  for column in columns {
    others = involved.filter(other => other != column)
    if inverse_correlations(table, others) is none { involved = others }
  }

  table.names_of(involved.sorted())
}
