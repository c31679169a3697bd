// Correlations between lists of numbers, worked out so as to keep rounding errors small.
import math

// Shifts and scales finite values to a mean of 0 and a length of 1. Returns none if they never
// vary.
pub fn standardize(raw: [F64]) -> List<F64>? {
  if raw.all(value => value == raw[0]) { return none }
  var largest = 0.0
  for value in raw { largest = max(largest, value.abs()) }

  // Scaling by a power of two is exact, and keeps the squares from overflowing or vanishing.
  (_, exponent) = largest.frexp()
  var values = raw.map(value => value.ldexp(-exponent))

  // The second pass removes the first mean's rounding error, which matters under a large offset.
  for _ in 0..2 {
    mean = math.sum(values) / F64(values.size)
    for edit value in values { value -= mean }
  }

  length = dot(values, values).sqrt()
  for edit value in values { value /= length }
  values
}

pub fn correlate(standardized: [List<F64>]) -> List<List<F64>> {
  var matrix = List.filled(standardized.size, List.filled(standardized.size, 1.0))
  for a in 0..standardized.size {
    for b in 0..a {
      correlation = dot(standardized[a], standardized[b])
      matrix[a][b] = correlation
      matrix[b][a] = correlation
    }
  }

  matrix
}

// Adds up in blocks, so that a long table's rounding errors don't pile up in one total.
pub fn dot(a: [F64], b: [F64]) -> F64 {
  block = 1024
  var total = 0.0
  for start in 0..a.size by block {
    end = min(start + block, a.size)
    total += math.dot(a[start..end], b[start..end])
  }

  total
}
