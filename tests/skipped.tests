// The tests that learning skips, because of the rows that they lose to gaps.
import directlinks { Graph, Options, Ordering, Problem, Table, learn, test_independence }
import ./answers { as_text, sketch }
import ./patterns { blank, chain_columns, chain_with_gaps, indicator, mix, overlapping, payslips }

test "a test that keeps under half of its pair's rows removes no link, but can be asked for" {
  table = chain_with_gaps(33)
  expect sketch(learn(table, 0.01)) == "a-b a-c b-c"
  expect "{test_independence(table, "a", "c", ["b"])}" == "a and c given b (p = 0.935, 31 rows)"
}

test "that half is of the rows that the pair shares, and not of the table's" {
  (a, b, c) = chain_columns()
  graph = learn(Table.with_gaps([blank(a, 1, 16), blank(b, 1, 40), c]), 0.01)
  expect graph.removal("a", "c")?.row_count == 24
}

test "a skipped test doesn't explain a forbidden pair, or judge a triple" {
  options = Options {
    forbidden: [("a", "c")],
    orderings: [Ordering { earlier: ["a"], later: ["b"] }],
  }

  graph = learn(chain_with_gaps(33), 0.01, options)
  expect graph.unexplained_forbidden == [("a", "c")] and sketch(graph) == "a>b b-c"

  tested = learn(chain_with_gaps(32), 0.01, options)
  expect tested.unexplained_forbidden.is_empty() and sketch(tested) == "a>b b>c"
}

test "a total and its parts are only refused by a test that has lost no rows" {
  graph = learn(payslips(16), 0.01)
  expect sketch(graph) == "net>gross tax>gross"
  expect as_text(graph.removals) == ["net and tax alone (p = 1)"]
  expect learn(payslips(0), 0.01) fails :redundant_columns(["gross", "net", "tax"])

  whole = [mix("net", [1.0]), mix("tax", [0.0, 1.0]), mix("gross", [1.0, 1.0])]
  other = blank(mix("other", [0.0, 0.0, 1.0]), 1, 16)
  expect learn(Table.with_gaps(whole + [other]), 0.01) fails :redundant_columns([
    "gross", "net", "tax",
  ])
}

test "a pair that shares too few rows is refused, unless it's forbidden" {
  expect learn(overlapping(each(0, 3)), 0.01) fails :untestable_pairs([("a", "b")])
  graph = learn(overlapping(3), 0.01, Options { forbidden: [("b", "a")] })
  expect sketch(graph) == "a-c b-c" and graph.unexplained_forbidden == [("a", "b")]
}

test "every pair that can't be tested is named, sorted" {
  (a, b, c) = chain_columns()
  table = Table.with_gaps([indicator("mark", 5, 6), indicator("flag", 1, 4), a, blank(b, 1, 16), c])
  expect learn(table, 0.01) fails :untestable_pairs([("b", "flag"), ("b", "mark")])
  expect learn(table, 0.01, Options { forbidden: [("flag", "b")] }) fails :untestable_pairs([
    ("b", "mark"),
  ])

  expect "{Problem.untestable_pairs([("b", "flag"), ("b", "mark")])}"
    == `the pairs [("b", "flag"), ("b", "mark")] can't be tested on the rows that they share, `
      + "so forbid each pair or leave out one of its columns"
}

test "a copy with gaps is such a pair, and is named before a copy with none" {
  table = Table.with_gaps([mix("a", [1.0]), mix("b", [2.0]), blank(mix("c", [3.0]), 1, 1)])
  expect learn(table, 0.01) fails :untestable_pairs([("a", "c"), ("b", "c")])
}

fn warnings(graph: Graph) -> List<Text> { as_text(graph.not_fully_tested) }

test "a link with a skipped test is listed, and a forbidden pair isn't" {
  expect warnings(learn(chain_with_gaps(33), 0.01)) == ["a and c given b (31 of 64 rows)"]
  expect warnings(learn(chain_with_gaps(33), 0.01, Options { forbidden: [("a", "c")] })).is_empty()
  expect not "{learn(chain_with_gaps(each(0, 16, 32)), 0.01)}".contains("Not fully tested")
}

test "so is a link with a test that can't be run, though it keeps all of the pair's rows" {
  expect warnings(learn(payslips(16), 0.01))
    == ["gross and net given tax (48 of 48 rows)", "gross and tax given net (48 of 48 rows)"]
}

test "those links come after the forbidden pairs in the report" {
  graph = learn(overlapping(3), 0.01, Options { forbidden: [("a", "b")] })
  expect "{graph}".lines()[3..9] == [
    "Forbidden, but not explained away:",
    "  a and b",
    "Not fully tested:",
    "  a and c given b (3 of 32 rows)",
    "  b and c given a (3 of 35 rows)",
    "Assuming that:",
  ]
}

test "only sets of remaining neighbors count, up to the size limit" {
  expect warnings(learn(chain_with_gaps(33), 0.01, Options { max_set_size: 0 })).is_empty()

  // While s is a's neighbor, the test of a and b given s is skipped. Then c explains s away.
  (a, b) = (mix("a", [1.0, 0.5]), mix("b", [1.0, 0.5, 0.5]))
  (c, s) = (mix("c", [1.0]), blank(mix("s", [1.0, 0.0, 0.0, 0.5]), 1, 40))
  graph = learn(Table.with_gaps([a, b, c, s]), 0.01)
  expect graph.link("a", "b") is not none and graph.removal("a", "s")?.given == ["c"]
  expect warnings(graph) == ["a and c given s (24 of 64 rows)"]
}

test "a tie between sets goes by their names, whichever column's neighbors they are" {
  (a, b) = (mix("a", [1.0, 1.0]), mix("b", [1.0, 0.0, 1.0]))
  (near_a, near_b) = each(("x", "y"), ("y", "x"))
  sparse = [mix(near_a, [0.0, 1.0, 0.0, 0.3]), mix(near_b, [0.0, 0.0, 1.0, 0.0, 0.3])]
  graph = learn(Table.with_gaps([a, b] + sparse.map(column => blank(column, 1, 40))), 0.01)
  expect graph.link("a", near_a) is not none and graph.link("b", near_b) is not none
  expect graph.link("b", near_a) is none and graph.link("a", near_b) is none
  expect warnings(graph) == ["a and b given x (24 of 64 rows)"]
}
