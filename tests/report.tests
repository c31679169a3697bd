// How a graph and a refusal read as text.
import directlinks { Assumption, Options, Problem, Table, TableError, learn }
import ./patterns { overlapping, weak_chain }
import ./samples { as_orderings, exact, exact_level, learn_exact, parse_causes }

test "a report has the links, the removals and the assumptions" {
  expect "{learn(exact("a>c b>c c>d a>d"), exact_level)}" == """
    Links:
      a -> c: c isn't needed to separate a and b alone (p = 1)
      a -> d: the reverse would close a cycle with a -> c, c -> d
      b -> c: c isn't needed to separate a and b alone (p = 1)
      c -> d: b -> c, and c is needed to separate b and d given a, c (p = 1)
    Explained away:
      a and b alone (p = 1)
      b and d given a, c (p = 1)
    Assuming that:
      the rows are independent samples, and weren't picked by their values
      effects are linear, and noise is normally distributed
      nothing outside the table drives two of its columns
      no column feeds back into its own causes
      no effect cancels out, or is too weak for the tests to see
      no test mistakes chance for a relation
    """
}

test "a conflict gives both sides" {
  graph = learn_exact("a>b c>b", orderings: "b>a")
  expect "{graph.links[0]}"
    == "a -- b: the evidence conflicts "
      + "[a -> b: b isn't needed to separate a and c alone (p = 1)] "
      + "[b -> a: it's known that b comes before a]"
}

test "an unclear triple gives both tests" {
  report = "{learn(weak_chain(), 0.05)}"
  expect report.contains("  a -- b: nothing decides the direction\n")
  expect report.contains(
    "triples:\n  at b: a and c given b (p = 1), but also a and c alone (p = 0.232)\n"
  )
}

test "a refusal names the columns at fault" {
  expect "{TableError.constant("dose")}"
    == `column "dose" never varies, so nothing can be learned about it`
  expect "{Problem.circular_orderings(["a", "b"])}"
    == `the orderings go round in a circle, through ["a", "b"]`
}

fn refusal(table: Table, level: F64, options: Options) -> Text? {
  _ = learn(table, level, options) catch problem { return "{problem}" }
  none
}

test "faults are named in turn: the level, each option, and then the pairs that can't be tested" {
  table = overlapping(3)
  var options = Options {
    orderings: as_orderings(parse_causes("a>c c>a")),
    forbidden: [("a", "z")],
    known_causes: [("c", "c")],
  }

  expect refusal(table, 1.5, options) == "the significance level has to be between 0 and 1, not 1.5"
  expect refusal(table, 0.01, options) == `the orderings go round in a circle, through ["c", "a"]`
  options.orderings = []
  expect refusal(table, 0.01, options) == `the table has no column named "z"`
  options.forbidden = []
  expect refusal(table, 0.01, options)
    == `column "c" is named twice where different columns are needed`
  options.known_causes = []
  expect refusal(table, 0.01, options)
    == `the pairs [("a", "b")] can't be tested on the rows that they share, `
      + "so forbid each pair or leave out one of its columns"
}

test "so are those of CSV: a repeated name, an unknown one, a bad cell, and too few values" {
  rows = "\nr1,1,s1,2\nr2,2,s2,1\nr3,3,s3,\nr4,4,s4,\nr5,5,s5,5\n"
  (repeated, text) = ("a,x,b,x" + rows, "a,x,b,y" + rows)
  expect Table.from_csv(repeated, leave_out: ["z"]) fails error
    and "{error}" == `two columns are named "x"`
  expect Table.from_csv(text, leave_out: ["z"]) fails error
    and "{error}" == `there's no column named "z" to leave out`
  expect Table.from_csv(text, leave_out: ["a", "b"]) fails error
    and "{error}" == `column "y" has no number on line 4`
  expect Table.from_csv_with_gaps(text, leave_out: ["a", "b"]) fails error
    and "{error}" == `column "y" needs at least 4 values, and has 3`
}

test "a caller's own assumptions read as sentences" {
  expect "{Assumption.ordering("a", "b")}" == "a comes before b"
  expect "{Assumption.forbidden("a", "b")}" == "a and b have no direct link"
  expect "{Assumption.sets_large_enough(1)}"
    == "no link needs more than 1 column to explain it away"
}
