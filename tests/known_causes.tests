// Links that the caller insists on.
import directlinks { Graph, Options, Ordering, Problem, Table, learn, test_independence }
import ./assumptions { standing }
import ./patterns { chain_with_gaps, mix }
import ./samples { exact, exact_level }

fn chain() -> Table { chain_with_gaps(0) }

fn knowing(table: Table, cause: Str, effect: Str) -> Graph {
  learn(table, 0.01, Options { known_causes: [(cause, effect)] })
}

fn removals(graph: Graph) -> List<Text> { graph.removals.map(test => "{test}") }

test "a known cause keeps a weak link that an ordering loses, and is an assumption" {
  table = Table.with_gaps([mix("x", [1.0]), mix("y", [0.2, 1.0])])
  ordered = learn(table, 0.01, Options { orderings: [Ordering { earlier: ["x"], later: ["y"] }] })
  expect ordered.links.is_empty() and removals(ordered) == ["x and y alone (p = 0.121)"]

  graph = knowing(table, "x", "y")
  expect graph.link("x", "y") is not none and graph.removals.is_empty()
  expect graph.assumptions() == standing + [:known_cause("x", "y")]
  expect "{graph}".ends_with("\n  x is a direct cause of y")
  expect "{test_independence(table, "x", "y")}" == "x and y alone (p = 0.121)"
}

test "a known cause has no removal and no untried sets" {
  graph = knowing(chain(), "a", "c")
  expect graph.links.size == 3 and graph.removals.is_empty()

  limited = learn(chain(), 0.01, Options { known_causes: [("a", "c")], max_set_size: 0 })
  expect limited.links.map(link => link.has_untried_sets) == [true, false, true]
  expect limited.assumptions() == standing + [:sets_large_enough(0), :known_cause("a", "c")]
}

test "a known cause mends a masked link" {
  table = Table.with_gaps([
    mix("celsius", [1.0]),
    mix("fahrenheit", [1.8, 0.05]),
    mix("sales", [1.0, 0.0, 1.0]),
  ])

  masked = learn(table, 0.01)
  expect masked.links.size == 1
    and masked.masked_links.map(warning => "{warning}")
      == ["sales may be linked to celsius or fahrenheit, which explain each other away"]

  graph = knowing(table, "celsius", "sales")
  expect graph.link("celsius", "sales") is not none and graph.masked_links.is_empty()
  expect removals(graph) == ["fahrenheit and sales given celsius (p = 1)"]
}

test "known causes are sorted by cause and then by effect, and every arrow assumes them all" {
  known_causes: List<(Text, Text)> = [("f", "e"), ("e", "d"), ("f", "d"), ("e", "d")]
  graph = learn(exact("a>b c>b e>d f>d f>e"), exact_level, Options { known_causes })
  expect graph.known_causes == [("e", "d"), ("f", "d"), ("f", "e")]
  expect graph.assumptions_behind("a", "b")
    == standing + [:known_cause("e", "d"), :known_cause("f", "d"), :known_cause("f", "e")]
}

test "a known cause needs two columns that exist" {
  expect knowing(chain(), "a", "z") fails :unknown_column("z")
  expect knowing(chain(), "z", "a") fails :unknown_column("z")
  expect knowing(chain(), "a", "a") fails :repeated_column("a")
}

test "a known cause can't be forbidden too, in either direction" {
  options = Options { known_causes: [("b", "a")], forbidden: [each(("a", "b"), ("b", "a"))] }
  expect learn(chain(), 0.01, options) fails :forbidden_cause("b", "a")
  expect "{Problem.forbidden_cause("b", "a")}"
    == `"b" is given as a direct cause of "a", but their link is forbidden`
}
