import random
import ./independence

const xs: List<F64> = [1.0, 2.0, 3.0, 4.0, 5.0]
const ys: List<F64> = [2.0, 1.0, 4.0, 3.0, 5.0]

fn of(x: [F64], y: [F64]) -> Table {
  Table([Column { name: "y", values: y }, Column { name: "x", values: x }])
}

fn Table.correlation(self, a: Size, b: Size) -> F64 { @correlations[a][b] }

test "a table has sorted names and Pearson's correlations" {
  table = of(xs, ys)
  expect table.names == ["x", "y"] and table.row_count == 5
  expect table.correlation(0, 1).is_near(0.8, 1e-15)
  expect table.correlation(1, 0) == table.correlation(0, 1) and table.correlation(1, 1) == 1.0
}

test "units and offsets don't change a correlation" {
  (scale, offset) = each((3e307, 0.0), (5e-324, 0.0), (1.0, 9e15), (0.25, -1e9))
  expect of(xs.map(x => x * scale + offset), ys).correlation(0, 1).is_near(0.8, 1e-15)
}

test "a table that can't be tested is refused" {
  expect Table([]) fails :too_few_rows(0)
  expect of(xs[..3], ys[..3]) fails :too_few_rows(3)
  expect of(xs[..4], ys[..4]) succeeds
  expect of(xs, ys[..4]) fails :uneven_columns("x", "y")
  expect of(xs, [0.1; 5]) fails :constant("y")
  expect of([1.0, 2.0, each(F64.nan(), F64.infinity()), 4.0, 5.0], ys) fails :not_finite("x", 2)
}

test "a name can't be used twice" {
  columns = ["a", "b", "a"].map(name => Column { name, values: xs })
  expect Table(columns) fails :duplicate_name("a")
}

test "of a repeated name and an uneven length, the fault at the earlier column is named" {
  (a, b) = (Column { name: "a", values: xs }, Column { name: "b", values: xs })
  short = Column { name: "b", values: xs[..4] }
  expect Table([a, a, short]) fails :duplicate_name("a")
  expect Table([a, b, short]) fails :duplicate_name("b")
  expect Table([a, short, b]) fails :uneven_columns("a", "b")
}

test "any table that's accepted has a correlation from -1 to 1" (rows: List<(F64, F64)>) {
  table = of(rows.map(row => row.0), rows.map(row => row.1)) catch _ { return }
  expect table.correlation(0, 1).abs() <= 1.0 + 1e-14
}

test "CSV gives the same table as its columns do" {
  expect Table.from_csv("y, x\r\n2, 1\r\n1,2.0\r\n\"4\",+3\r\n3,4e0\r\n\r\n5,5\r\n") == of(xs, ys)
  expect Table.from_csv("x\ty\n1\t2\n2\t1\n3\t4\n4\t3\n5\t5", '\t') == of(xs, ys)
}

test "spaces around a cell are ignored, whether or not it's quoted" {
  separator: csv.Separator = each(',', ';', '\t')
  (start, line_end) = (each("", "\u{feff}"), each("\n", "\r\n"))
  (before, quote, after) = (each("", " "), each("", "\""), each("", "  "))
  rows = [["x", "y"], ["1", "2"], ["2", "1"], ["3", "4"], ["4", "3"], ["5", "5"]]
  lines = rows.map(
    row => row.map(cell => "{before}{quote}{cell}{quote}{after}").join("{Char(separator)}")
  )
  expect Table.from_csv(start + lines.join(line_end), separator) == of(xs, ys)
}

test "a separator beside a quoted cell isn't taken for a space, so a gap is still refused" {
  separator: csv.Separator = each('\t', ' ')
  text = "x,y,z\n1,2,3\n{each(`"4",,"6"`, `4,,"6"`, `"4",,6`)}\n".replace(",", "{Char(separator)}")
  expect Table.from_csv(text, separator) fails :not_a_number("y", 3)
}

test "CSV with a gap or a word in it is refused, with the place" {
  cell = each("", "NA", "nan", "1e999")
  expect Table.from_csv("x,y\n1,2\n2,{cell}\n") fails :not_a_number("y", 3)
  expect Table.from_csv("x,y\n1,2\n{each("2", "2,1,3")}\n") fails :bad_csv(csv.ParseError {
    line: 3,
    kind: :wrong_cell_count,
  })

  expect Table.from_csv(each("", "x,y\n")) fails :too_few_rows(0)
}

test "columns can be left out of CSV, whatever they hold" {
  text = """
    ,x, day ,y,
    r1,1,"Monday, late",2,
    r2,2,,1,
    r3,3,NA,4,
    r4,4,nan,3,
    r5,5,7,5,
    """
  expect Table.from_csv(text, leave_out: ["day", "", "day"]) == of(xs, ys)
  expect Table.from_csv(text, leave_out: [""]) fails :not_a_number("day", 2)
  expect Table.from_csv(text, leave_out: ["", "day", "Day"]) fails :no_such_column("Day")
  expect Table.from_csv(text, leave_out: ["", "day", "x", "y"]) fails :too_few_rows(0)
}

test "a name leaves out every column that has it" {
  name = each("id", " ")
  text = "{name},x,{name},y\nr1,1,s1,2\nr2,2,s2,1\nr3,3,s3,4\nr4,4,s4,3\nr5,5,s5,5\n"
  expect Table.from_csv(text, leave_out: [name.trim()]) == of(xs, ys)
  expect Table.from_csv_with_gaps(text, leave_out: [name.trim()]) == of(xs, ys)
}

test "kept columns that share a name are refused by it" {
  text = "a,x,b,x\nr1,1,s1,2\nr2,2,s2,1\nr3,3,s3,4\nr4,4,s4,3\nr5,5,s5,5\n"
  expect Table.from_csv(text, leave_out: each(["a", "b"], [])) fails :duplicate_name("x")
  expect Table.from_csv_with_gaps(text, leave_out: ["a", "b"]) fails :duplicate_name("x")
}

test "whatever the header, CSV gives the table or refusal that its kept columns do" (seed: u32) {
  var rng = random.new(seed)
  for _ in 0..20 {
    columns = List.filled_by(rng.between(2, 6), _ => Column {
      name: ["", "a", "b", "c"][rng.below(4)],
      values: List.filled_by(5, _ => rng.normal()),
    })

    leave_out = columns.map(column => column.name).filter(_ => rng.chance(0.3))
    header = columns.map(column => ["_", " _", `"_"`][rng.below(3)].replace("_", column.name))
    rows = List.filled_by(5, row => columns.map(column => "{column.values[row]}").join(","))
    text = ([header.join(",")] + rows).join("\n")
    expected = Table(columns.filter(column => not leave_out.has(column.name))) catch error {
      expect Table.from_csv(text, ',', leave_out) fails same and same == error
      expect Table.from_csv_with_gaps(text, ',', leave_out) fails same and same == error
      continue
    }

    expect Table.from_csv(text, ',', leave_out) == expected
    expect Table.from_csv_with_gaps(text, ',', leave_out) == expected
  }
}

fn with_gaps(x: [F64?], y: [F64?]) -> Table {
  Table.with_gaps([
    ColumnWithGaps { name: "y", values: y },
    ColumnWithGaps { name: "x", values: x },
  ])
}

fn filled(values: [F64]) -> List<F64?> { values.map(value => some(value)) }

test "with no gaps, asking for them gives the same table or refusal" (x: List<F64>, y: List<F64>) {
  for other in [y, x.reversed()] {
    table = of(x, other) catch error {
      expect with_gaps(filled(x), filled(other)) fails same and same == error
      continue
    }

    expect with_gaps(filled(x), filled(other)) == table
  }
}

test "a row with no values isn't counted, and isn't a gap" {
  blank: List<F64?> = [none]
  table = with_gaps(blank + filled(xs) + blank, blank + filled(ys) + blank)
  expect table == of(xs, ys) and not table.has_gaps()

  uneven = with_gaps(blank + filled(xs) + blank, blank + filled(ys) + filled([7.0]))
  expect uneven.row_count == 6 and uneven.has_gaps()
}

test "a column with gaps needs four finite values that vary" {
  y = filled(ys)
  expect with_gaps([1.0, none, 2.0, 3.0, 4.0], y) succeeds
  expect with_gaps([1.0, none, 2.0, none, 4.0], y) fails :too_few_values("x", 3)
  expect with_gaps([none, none], [none, none]) fails :too_few_values("x", 0)
  expect with_gaps([2.0, none, 2.0, 2.0, 2.0], y) fails :constant("x")
  expect with_gaps([1.0, none, 2.0, 3.0], y) fails :uneven_columns("x", "y")

  bad = each(F64.nan(), F64.infinity())
  expect with_gaps(
    [none, 1.0, none, bad, 3.0, 4.0],
    [none, 2.0, 1.0, 4.0, 3.0, 5.0],
  ) fails :not_finite("x", 3)

  twice = ColumnWithGaps { name: "x", values: [1.0, none, 2.0, 3.0, 4.0] }
  expect Table.with_gaps([twice, twice]) fails :duplicate_name("x")
}

test "in CSV, a gap is an empty cell or a marker, with or without spaces and quotes" {
  expected = with_gaps([1.0, 2.0, none, 4.0, 5.0], filled(ys))
  text = "x,y\n1,2\n2,1\nGAP,4\n4,3\nGAP,GAP\n5,5\n"
  gap = each("", "  ", `""`, "NA", " NA ", ` " NA" `)
  expect Table.from_csv_with_gaps(text.replace("GAP", gap)) == expected

  listed = text.replace("GAP", each("", "?", "nan", " -999"))
  expect Table.from_csv_with_gaps(listed, markers: ["?", "nan", "-999 "]) == expected
}

test "a marker is matched exactly, and other text is still refused" {
  cell = each("na", "N A", "NAN", "nan", "inf", "1e999", "?")
  expect Table.from_csv_with_gaps("x,y\n1,\n2,{cell}\n") fails :not_a_number("y", 3)
  expect Table.from_csv_with_gaps("x,y\n1,\n2,NA\n", markers: []) fails :not_a_number("y", 3)
  expect Table.from_csv_with_gaps("x,y\n1,\n2\n") fails :bad_csv(_)

  text = "x,y\n1,2\n2,1\n-999.0,4\n4,3\n5,5\n"
  expect Table.from_csv_with_gaps(text, markers: ["-999"]) == Table.from_csv(text)
}

// Whole numbers with few values make ties, flat columns and exact totals. Some have an outlier.
fn awkward_columns(edit rng: random.Rng) -> List<ColumnWithGaps> {
  row_count = rng.between(8, 120)
  var columns = List<List<F64>>()
  for _ in 0..5 {
    noise = [0.0, 1e-7, 1e-4, 1.0, 1.0, 1.0][rng.below(6)]
    var values = List.filled_by(row_count, _ => F64(rng.below(3)))
    if not columns.is_empty() { values = values.map(value => noise * value) }
    for cause in columns {
      if rng.chance(0.4) { continue }
      for row, edit value in values { value += cause[row] }
    }

    if rng.chance(0.1) { values[0] = 1e9 }
    columns.push(values)
  }

  List.filled_by(5, at => ColumnWithGaps {
    name: "x{at}",
    values: columns[at].map(value => if rng.chance(0.15) { none } else { some(value) }),
  })
}

test "the gaps' sums change no refusal, and no digit of a test that could remove a link" (
  seed: u32,
) {
  var rng = random.new(seed)
  for _ in 0..10 {
    table = Table.with_gaps(awkward_columns(edit rng)) catch _ { continue }
    plain = Table { ..table, gaps: table.gaps.map(gaps => Gaps { ..gaps, sums: none }) }
    for size in [3, 3, 4, 4, 5, 5] {
      columns: List<Size> = rng.sample([0, 1, 2, 3, 4], size)
      (a, b, given) = (columns[0], columns[1], columns[2..])
      expected = independence.run(plain, a, b, given) catch problem {
        expect independence.run(table, a, b, given) fails same and same == problem
        continue
      }

      test = independence.run(table, a, b, given)
      expect test.correlation.is_near(expected.correlation, 1e-6)
      if expected.p_value > 1e-4 { expect test == expected }
    }
  }
}

test "a table has no such sums if it's too wide, or its gaps mostly coincide" {
  (column_count, gap_count, has_sums) = each((200, 0, true), (201, 0, false), (20, 5, false))
  var rng = random.new(1)
  columns = List.filled_by(column_count, at => ColumnWithGaps {
    name: "x{at}",
    values: List.filled_by(10, row => if at > 0 and row < gap_count + Int(at == 1) {
      none
    } else {
      some(rng.normal())
    }),
  })

  expect Table.with_gaps(columns).gaps is some(gaps) and (gaps.sums is not none) == has_sums
}
