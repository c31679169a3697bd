// Runs a test that has lost rows from sums that many tests share, which is its quickest route.
//
// The rows that a test loses are its columns' gaps, so it takes each column's sums off the whole
// table's. That takes off a row with several gaps too often, and only those few have to be read.
//
// Only the lower half of each matrix is used. Even so, the loops over one run its full width and
// skip the other half, since the compiler unrolls a loop best if its length is a constant. Stopping
// at the diagonal made `bench positive 50 2000 3 5` about 7% slower.
part of tables

// The sums grow with the cube of the columns, and for this many they take about 32 MB.
const max_summed_columns = 200

// This is far above the share of variance at which columns are found to determine each other.
const least_determinant = 1e-9

// Sums of the standardized values, over the rows where one column has gaps.
type GapSums {
  totals: List<F64>,              // Of each column.
  products: List<F64>,            // Of each two columns, at their `pair_index`.
  shared_gaps: List<List<Size>>,  // For each column, those of the rows where it has a gap too.
}

fn pair_index(a: Size, b: Size) -> Int { max(a, b) * (max(a, b) + 1) / 2 + min(a, b) }

// Each column's sums, or none if the table is too wide for them, or its gaps coincide so
// often that their lists would outgrow its values, and save little.
fn sum_gaps(series: [Series], row_count: Size) -> List<GapSums>? {
  if series.size > max_summed_columns { return none }
  var shared_count = 0
  for at, one in series {
    for other in series[..at] { shared_count += one.gaps.count_shared(other.gaps) }
  }

  if shared_count > series.size * row_count { return none }
  series.map(one => GapSums(series, one.gaps.list()))
}

simd fn GapSums.new(series: [Series], rows: [Size]) -> GapSums {
  lost = series.map(one => rows.map(row => one.standardized[row]))
  var products = List<F64>()
  for a in 0..lost.size {
    for b in 0..=a { products.push(dot(lost[a], lost[b])) }
  }

  GapSums {
    totals: lost.map(values => math.sum(values)),
    products,
    shared_gaps: series.map(one => rows.filter(row => one.gaps.has(row))),
  }
}

// The partial correlation of a test that keeps `row_count` rows, given the `whole` table's
// correlations. Returns none if there are no sums, they don't suit the test, or it's anywhere near
// one that can't be run.
internal fn Gaps.partial_from_sums(
  self,
  whole: [List<F64>],
  first: Size,
  second: Size,
  given: [Size],
  row_count: Size,
) -> F64? {
  sums = try @sums

  // If its columns' gaps mostly coincide, there are more rows to put back than it has lost.
  gap_total =
    gap_count(sums, first) + gap_count(sums, second) + given.sum(column => gap_count(sums, column))
  if gap_total > 2 * (@row_count - row_count) { return none }

  // A constant size lets the compiler unroll the loops.
  match given {
    [a] => partial_from(@covariances(sums, whole, [first, second, a], row_count))
    [a, b] => partial_from(@covariances(sums, whole, [first, second, a, b], row_count))
    [a, b, c] => partial_from(@covariances(sums, whole, [first, second, a, b, c], row_count))
    else => none
  }
}

fn gap_count(sums: [GapSums], column: Size) -> Size { sums[column].shared_gaps[column].size }

// The lower half of some columns' covariance matrix, on the rows where they all have values. It's
// scaled so that a whole column's variance is 1.
inline fn Gaps.covariances<n>(
  self,
  sums: [GapSums],
  whole: [List<F64>],
  columns: [Size; n],
  row_count: Size,
) -> [[F64; n]; n] {
  // A whole column adds up to 0.
  var totals = [0.0; n], products = [[0.0; n]; n]
  var lost_products = [sums[columns[0]].products[..]; n]
  for gap in 1..n { lost_products[gap] = sums[columns[gap]].products }
  for x in 0..n {
    for gap in 0..n {
      if gap != x { totals[x] -= sums[columns[gap]].totals[columns[x]] }
    }

    for y in 0..n {
      if y > x { continue }
      at = pair_index(columns[x], columns[y])
      products[x][y] = whole[columns[x]][columns[y]]
      for gap in 0..n {
        if gap != x and gap != y { products[x][y] -= lost_products[gap][at] }
      }
    }
  }

  for later in 1..n {
    for earlier in 0..later {
      @put_back(sums, columns, earlier, later, edit totals, edit products)
    }
  }

  share = 1.0 / F64(row_count)
  for x in 0..n {
    for y in 0..n {
      if y <= x { products[x][y] -= totals[x] * totals[y] * share }
    }
  }

  products
}

// Adds the rows that have their first gap in the column at `earlier`, and another in that at
// `later`. So a row is put back once for each gap but its first.
inline fn Gaps.put_back<n>(
  self,
  sums: [GapSums],
  columns: [Size; n],
  earlier: Size,
  later: Size,
  edit totals: [F64; n],
  edit products: [[F64; n]; n],
) {
  // Those two columns are 0 in these rows, so only the other n - 2 count.
  var others = [Size(0); n], values = [@series[columns[0]].standardized[..]; n]
  for x in 0..n - 2 {
    others[x] = position_skipping(x, earlier, later)
    values[x] = @series[columns[others[x]]].standardized[..@row_count]
  }

  var added_totals = [0.0; n], added_products = [[0.0; n]; n]
  for row in sums[columns[earlier]].shared_gaps[columns[later]] {
    if columns[..earlier].any(column => @series[column].gaps.has(row)) { continue }
    for x in 0..n - 2 {
      added_totals[x] += values[x][row]
      for y in 0..n - 2 {
        if y <= x { added_products[x][y] += values[x][row] * values[y][row] }
      }
    }
  }

  for x in 0..n - 2 {
    totals[others[x]] += added_totals[x]
    for y in 0..n - 2 {
      if y <= x { products[others[x]][others[y]] += added_products[x][y] }
    }
  }
}

// The position that's reached by counting to `count`, but stepping over `earlier` and then `later`.
inline fn position_skipping(count: Size, earlier: Size, later: Size) -> Size {
  var position = count
  if position >= earlier { position += 1 }
  if position >= later { position += 1 }
  position
}

// The correlation between what the other columns leave unexplained of the first two, or none if a
// column has little variance left, or the others all but determine it.
inline fn partial_from<n>(take matrix: [[F64; n]; n]) -> F64? {
  for x in 0..n {
    if matrix[x][x] < least_kept_variance { return none }
  }

  // No column has a smaller share of its variance unexplained than the matrix's determinant.
  var determinant = 1.0
  for last in reverse 2..n {
    determinant *= matrix[last][last]
    if determinant < least_determinant { return none }
    scale = 1.0 / matrix[last][last]
    for x in 0..n {
      for y in 0..n {
        if y <= x < last { matrix[x][y] -= matrix[last][x] * matrix[last][y] * scale }
      }
    }
  }

  (covariance, variances) = (matrix[1][0], matrix[0][0] * matrix[1][1])
  if determinant * (variances - covariance * covariance) < least_determinant { return none }
  covariance / variances.sqrt()
}
