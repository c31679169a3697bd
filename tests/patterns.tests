// Tables with gaps, mostly of 64 rows, whose columns add up patterns that are exactly uncorrelated.
import directlinks { ColumnWithGaps, Table }

// The patterns start at 1, and switch between 1 and -1 every 1, 2, 4, 8 and 16 rows.
pub fn mix(name: Str, weights: [F64], row_count: Size = 64) -> ColumnWithGaps {
  values = List.filled_by(row_count, row => {
    var total = 0.0
    for at, weight in weights {
      total += if ((row >> at) & 1) == 0 { weight } else { -weight }
    }

    some(total)
  })

  ColumnWithGaps { name, values }
}

// Blanks the rows from `first` to `last`, counted from 1.
pub fn blank(take column: ColumnWithGaps, first: Size, last: Size) -> ColumnWithGaps {
  for row in first..=last { column.values[row - 1] = none }
  column
}

// a causes b, which causes c.
pub fn chain() -> (ColumnWithGaps, ColumnWithGaps, ColumnWithGaps) {
  (mix("a", [1.0]), mix("b", [1.0, 0.5]), mix("c", [1.0, 0.5, 0.5]))
}

// The chain, with b blank in its first rows.
pub fn chain_with_gaps(gap_count: Size) -> Table {
  (a, b, c) = chain()
  Table.with_gaps([a, blank(b, 1, gap_count), c])
}

// The chain, with a blank in its first half, and b in all but this many rows of the second.
pub fn overlapping(shared_count: Size) -> Table {
  (a, b, c) = chain()
  Table.with_gaps([blank(a, 1, 32), blank(b, 33 + shared_count, 64), c])
}

// A column that's 1 in the rows from `first` to `last`, counted from 1, and 0 elsewhere.
pub fn indicator(name: Str, first: Size, last: Size) -> ColumnWithGaps {
  ColumnWithGaps {
    name,
    values: List.filled_by(64, row => some(if first <= row + 1 <= last { 1.0 } else { 0.0 })),
  }
}

// x and y cause z, and only share the middle half of the rows.
pub fn collider() -> Table {
  (x, y) = (blank(mix("x", [1.0]), 1, 16), blank(mix("y", [0.0, 1.0]), 49, 64))
  Table.with_gaps([x, y, mix("z", [1.0, 1.0, 1.0])])
}

// A total and its parts, with the total blank in its first rows.
pub fn payslips(gap_count: Size) -> Table {
  gross = blank(mix("gross", [1.0, 1.0]), 1, gap_count)
  Table.with_gaps([mix("net", [1.0]), mix("tax", [0.0, 1.0]), gross])
}
