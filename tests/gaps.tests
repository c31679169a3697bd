// Each test uses the rows that have values in all of its columns.
import directlinks { Problem, Table, learn, test_independence }
import ./answers { as_text, sketch }
import ./patterns {
  blank, chain_columns, chain_with_gaps, collider_with_sparse_ends, indicator, mix, overlapping,
  payslips,
}

test "a removal that has lost rows says how many it used" {
  (gap_count, row_count) = each((16, 48), (32, 32))
  graph = learn(chain_with_gaps(gap_count), 0.01)
  expect sketch(graph) == "a-b b-c"
  expect as_text(graph.removals) == ["a and c given b (p = 1, {row_count} rows)"]
}

test "gaps in other columns cost a test no rows" {
  test = test_independence(chain_with_gaps(16), "a", "c")
  expect test == test_independence(chain_with_gaps(0), "a", "c")
  expect test.row_count == 64 and not test.has_lost_rows and not "{test}".contains("rows")
}

test "a collider is found from the rows that its ends share" {
  graph = learn(collider_with_sparse_ends(), 0.01)
  expect sketch(graph) == "x>z y>z"
  expect as_text(graph.removals) == ["x and y alone (p = 1, 32 rows)"]
}

test "a removal has the highest p-value, even if another set leaves less correlation" {
  (a, b) = (mix("a", [1.0, 0.8]), mix("b", [1.0, 0.0, 0.8]))
  (m, n) = (mix("m", [1.0, 0.0, 0.0, 0.3]), mix("n", [1.0, 0.0, 0.0, 0.0, 0.35]))
  table = Table.with_gaps([a, b, m, blank(n, 33, 64)])
  removal = learn(table, 0.01).removal("a", "b") else panic("it's removed")
  expect "{removal}" == "a and b given n (p = 0.438, 32 rows)"
  expect removal.correlation.to_fixed(3) == "0.146"
  expect test_independence(table, "a", "b", ["m"]).correlation.to_fixed(3) == "0.114"

  whole = learn(Table.with_gaps([a, b, m, n]), 0.01).removal("a", "b") else panic("it's removed")
  expect "{whole}" == "a and b given m (p = 0.374)"
}

test "a test needs four rows, and one more for each column in its set" {
  expect test_independence(overlapping(3), "b", "a") fails :cannot_run(["a", "b"], :too_few_left(3))
  expect test_independence(overlapping(4), "a", "b").row_count == 4
  expect test_independence(overlapping(4), "a", "c", ["b"]) fails :cannot_run(
    ["a", "c", "b"],
    :too_few_left(4),
  )
  expect test_independence(overlapping(5), "a", "c", ["b"]).row_count == 5
}

test "a test is refused if a column never varies on its rows" {
  (a, b, _) = chain_columns()
  table = Table.with_gaps([a, blank(b, 1, 16), indicator("flag", 1, 4)])
  expect test_independence(table, "a", "flag") succeeds
  expect test_independence(table, "a", "b", ["flag"]) fails :cannot_run(
    ["a", "b", "flag"],
    :never_varies("flag"),
  )
}

test "a test is refused if columns determine each other on its rows" {
  expect test_independence(payslips(16), "net", "tax", ["gross"]) fails :cannot_run(
    ["net", "tax", "gross"],
    :determine_each_other(["gross", "net", "tax"]),
  )
  expect test_independence(payslips(0), "net", "tax", ["gross"]) fails :redundant_columns([
    "gross", "net", "tax",
  ])
}

test "such a refusal gives the columns and the reason" {
  start = `the columns ["a", "b"] can't be tested on the rows where they all have values: `
  expect "{Problem.cannot_run(["a", "b"], :too_few_left(3))}" == start + "that leaves only 3 rows"
  expect "{Problem.cannot_run(["a", "b"], :never_varies("b"))}" == start + `"b" never varies there`
  expect "{Problem.cannot_run(["a", "b"], :determine_each_other(["a", "b"]))}"
    == start + `each of ["a", "b"] can be computed there from the rest of them`
}

test "CSV is read without both of its columns of ids" {
  text = "id,x,id,y\nr1,1,s1,2\nr2,2,s2,1\nr3,3,s3,4\nr4,4,s4,3\nr5,5,s5,5\n"
  graph = learn(Table.from_csv_with_gaps(text, leave_out: ["id"]), 0.01)
  expect as_text(graph.removals) == ["x and y alone (p = 0.12)"]
}

test "CSV is read with gaps, and without its ids" {
  text = "id,a,b\nr1,1,2\nr2,2,1\nr3,,3\nr4,3,5\nr5,4,4\nr6,5,9\nr7,7, NA\nr8,,\n"
  table = Table.from_csv_with_gaps(text, leave_out: ["id"])
  expect table.row_count == 7
  expect as_text(learn(table, 0.01).removals) == ["a and b alone (p = 0.0649, 5 rows)"]
  expect Table.from_csv_with_gaps(text.replace("NA", "-999"), ',', ["id"], ["-999"]) == table

  expect Table.from_csv_with_gaps(text) fails :not_a_number("id", 2)
  expect Table.from_csv_with_gaps(text, leave_out: ["id", "date"]) fails :no_such_column("date")
  expect Table.from_csv(text, leave_out: ["id"]) fails :not_a_number("a", 4)
  expect Table.from_csv_with_gaps(text, ',', ["id"], ["-999"]) fails :not_a_number("b", 8)
}
