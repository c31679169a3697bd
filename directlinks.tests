fn table_of(columns: [(Str, List<Int>)]) -> Table {
  Table(columns.map(((name, values)) => Column { name, values: values.map(n => F64(n)) }))
}

const a: List<Int> = [2, 4, 15, 20, 7, 11, 3, 9]
const b: List<Int> = [1, 2, 3, 4, 6, 5, 2, 8]
const c: List<Int> = [0, 0, 1, 1, 3, 2, 5, 4]
const d: List<Int> = [5, 3, 8, 9, 1, 4, 4, 2]

fn small_table() -> Table { table_of([("a", a), ("b", b), ("c", c), ("d", d)]) }

// The expected numbers come from regressions in exact fractions, done in Python.
test "a test gives the partial correlation and Fisher's p-value" {
  cases: List<(List<Text>, F64, F64)> = [
    ([], 0.3373738320429479, 0.43237044308340045),
    (["c"], 0.4837546297051336, 0.29108295440130094),
    (["c", "d"], 0.9286548401271626, 0.004299242855271279),
  ]

  for (given, correlation, p_value) in cases {
    test = test_independence(small_table(), "a", "b", given)
    expect test.correlation.is_near(correlation, 1e-13) and test.p_value.is_near(p_value, 1e-13)
    expect test.first == "a" and test.second == "b" and test.given == given
    expect test_independence(small_table(), "b", "a", given.reversed()) == test
  }
}

test "a test needs different columns that exist, and enough rows" {
  expect test_independence(small_table(), "a", each("", "bb", "z")) fails :unknown_column(_)
  expect test_independence(small_table(), "a", "a") fails :repeated_column("a")
  expect test_independence(small_table(), "a", "b", ["b"]) fails :repeated_column("b")
  expect test_independence(small_table(), "a", "b", ["c", "c"]) fails :repeated_column("c")

  short = table_of([("a", a[..5]), ("b", b[..5]), ("c", c[..5]), ("d", d[..5])])
  expect test_independence(short, "a", "b", ["c"]) succeeds
  expect test_independence(short, "a", "b", ["c", "d"]) fails :too_few_rows_for_set(2)
}

test "a total is refused along with its parts, and bystanders aren't named" {
  total = List.filled_by(8, row => a[row] + b[row])
  table = table_of([("a", a), ("b", b), ("c", c), ("total", total)])
  expect test_independence(table, "a", "total", ["c"]) succeeds
  expect test_independence(table, "c", "total", ["a", "b"]) fails :redundant_columns([
    "a", "b", "total",
  ])
}

test "a small difference between two large columns is found to be redundant" {
  start = c.map(n => n * 10_000)
  end = List.filled_by(8, row => start[row] + b[row])
  table = table_of([("end", end), ("start", start), ("time", b)])
  expect test_independence(table, "end", "start") succeeds
  expect test_independence(table, "end", "start", ["time"]) fails :redundant_columns([
    "end", "start", "time",
  ])
}

test "rounding errors in a long table don't hide that three indicators add up to 1" {
  indicator =
    List.filled_by(3, which => List.filled_by(100_003, row => Int(row * row % 7 % 3 == which)))
  table = table_of([("a", indicator[0]), ("b", indicator[1]), ("c", indicator[2])])
  expect learn(table, 0.05) fails :redundant_columns(["a", "b", "c"])
}

test "nor do they hide it from a test that has lost rows" {
  gap_spacing = each(3, 50)
  columns = List.filled_by(3, which => ColumnWithGaps {
    name: ["a", "b", "c"][which],
    values: List.filled_by(100_003, row => if which == 0 and row % gap_spacing == 0 {
      none
    } else {
      some(F64(Int(row * row % 7 % 3 == which)))
    }),
  })

  expect test_independence(Table.with_gaps(columns), "a", "b", ["c"]) fails :cannot_run(
    _,
    :determine_each_other(["a", "b", "c"]),
  )
}
