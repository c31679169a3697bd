// How a graph and a refusal read as text.
import directlinks { Assumption, Options, Problem, TableError, learn }
import ./patterns { weak_chain }
import ./samples { exact, exact_level, learn_exact }

test "a report has the links, the removals and the assumptions" {
  expect "{learn(exact("a>c b>c c>d a>d"), exact_level)}" == """
    Links:
      a -> c: c isn't needed to separate a and b alone (p = 1)
      a -> d: the reverse would close a cycle with a -> c, c -> d
      b -> c: c isn't needed to separate a and b alone (p = 1)
      c -> d: b -> c, and c is needed to separate b and d given a, c (p = 1)
    Explained away:
      a and b alone (p = 1)
      b and d given a, c (p = 1)
    Assuming that:
      the rows are independent samples, and weren't picked by their values
      effects are linear, and noise is normally distributed
      nothing outside the table drives two of its columns
      no column feeds back into its own causes
      no effect cancels out, or is too weak for the tests to see
      no test mistakes chance for a relation
    """
}

test "a conflict gives both sides" {
  graph = learn_exact("a>b c>b", orderings: "b>a")
  expect "{graph.links[0]}"
    == "a -- b: the evidence conflicts "
      + "[a -> b: b isn't needed to separate a and c alone (p = 1)] "
      + "[b -> a: it's known that b comes before a]"
}

test "an unclear triple gives both tests" {
  report = "{learn(weak_chain(), 0.05)}"
  expect report.contains("  a -- b: nothing decides the direction\n")
  expect report.contains(
    "triples:\n  at b: a and c given b (p = 1), but also a and c alone (p = 0.232)\n"
  )
}

test "a refusal names the columns at fault" {
  expect "{TableError.constant("dose")}"
    == `column "dose" never varies, so nothing can be learned about it`
  expect "{Problem.circular_orderings(["a", "b"])}"
    == `the orderings go round in a circle, through ["a", "b"]`
}

test "a caller's own assumptions read as sentences" {
  expect "{Assumption.ordering("a", "b")}" == "a comes before b"
  expect "{Assumption.forbidden("a", "b")}" == "a and b have no direct link"
  expect "{Assumption.sets_large_enough(1)}"
    == "no link needs more than 1 column to explain it away"
}
