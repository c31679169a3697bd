// Tables, mostly of 64 rows, whose columns add up patterns that are exactly uncorrelated.
import directlinks { ColumnWithGaps, Table }

// Adds up a pattern for each weight. They start at 1, and switch between 1 and -1 every 1, 2, 4
// rows and so on. To be uncorrelated, five patterns need 32 rows, six need 64 and eight need 256.
pub fn mix(name: Str, weights: [F64], row_count: Size = 64, offset: F64 = 0.0) -> ColumnWithGaps {
  require row_count % (1 << weights.size) == 0

  values = List.filled_by(row_count, row => {
    var total = offset
    for at, weight in weights {
      total += if ((row >> at) & 1) == 0 { weight } else { -weight }
    }

    some(total)
  })

  ColumnWithGaps { name, values }
}

// Blanks the rows from `first` to `last`, counted from 1.
pub fn blank(take column: ColumnWithGaps, first: Size, last: Size) -> ColumnWithGaps {
  for row in first..=last { column.values[row - 1] = none }
  column
}

// a causes b, which causes c.
pub fn chain_columns(row_count: Size = 64) -> (ColumnWithGaps, ColumnWithGaps, ColumnWithGaps) {
  (
    mix("a", [1.0], row_count),
    mix("b", [1.0, 0.5], row_count),
    mix("c", [1.0, 0.5, 0.5], row_count),
  )
}

pub fn chain(row_count: Size = 64) -> Table {
  (a, b, c) = chain_columns(row_count)
  Table.with_gaps([a, b, c])
}

// The chain, with b blank in its first rows.
pub fn chain_with_gaps(gap_count: Size) -> Table {
  (a, b, c) = chain_columns()
  Table.with_gaps([a, blank(b, 1, gap_count), c])
}

// The chain, with a blank in its first half, and b in all but this many rows of the second.
pub fn overlapping(shared_count: Size) -> Table {
  (a, b, c) = chain_columns()
  Table.with_gaps([blank(a, 1, 32), blank(b, 33 + shared_count, 64), c])
}

// A chain whose effects are so weak that a and c seem unrelated, by default at a level of 0.05. Any
// gaps are in b's first rows.
pub fn weak_chain(effect: F64 = 0.5, row_count: Size = 32, gap_count: Size = 0) -> Table {
  Table.with_gaps([
    mix("a", [1.0], row_count),
    blank(mix("b", [effect, 1.0], row_count), 1, gap_count),
    mix("c", [effect * effect, effect, 1.0], row_count),
  ])
}

// A column that's 1 in the rows from `first` to `last`, counted from 1, and 0 elsewhere.
pub fn indicator(name: Str, first: Size, last: Size) -> ColumnWithGaps {
  ColumnWithGaps {
    name,
    values: List.filled_by(64, row => some(if first <= row + 1 <= last { 1.0 } else { 0.0 })),
  }
}

// x and y cause z.
pub fn collider_columns(noise: F64 = 1.0) -> (ColumnWithGaps, ColumnWithGaps, ColumnWithGaps) {
  (mix("x", [1.0]), mix("y", [0.0, 1.0]), mix("z", [1.0, 1.0, noise]))
}

// The collider, with x and y sharing only the middle half of the rows.
pub fn collider_with_sparse_ends() -> Table {
  (x, y, z) = collider_columns()
  Table.with_gaps([blank(x, 1, 16), blank(y, 49, 64), z])
}

// The collider, with z blank in its first rows.
pub fn collider_with_sparse_middle(gap_count: Size, noise: F64 = 1.0) -> Table {
  (x, y, z) = collider_columns(noise)
  Table.with_gaps([x, y, blank(z, 1, gap_count)])
}

// A total and its parts, with the total blank in its first rows.
pub fn payslips(gap_count: Size) -> Table {
  gross = blank(mix("gross", [1.0, 1.0]), 1, gap_count)
  Table.with_gaps([mix("net", [1.0]), mix("tax", [0.0, 1.0]), gross])
}

// Sales follow the heat, which is measured twice, in 32 rows.
pub fn two_thermometers() -> List<ColumnWithGaps> {
  [
    mix("celsius", [1.0], 32),
    mix("fahrenheit", [1.8, 0.1], 32, offset: 32.0),
    mix("sales", [1.0, 0.0, 0.5], 32),
  ]
}
