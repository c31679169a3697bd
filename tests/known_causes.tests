// Links that the caller insists on.
import directlinks { Graph, Options, Ordering, Problem, Table, learn, test_independence }
import ./answers { arrows_of, as_text, sketch, standing }
import ./patterns { chain, chain_with_gaps, mix, overlapping }
import ./samples { Study, exact, exact_level, learn_exact, name_of, noisy_studies }

fn knowing(table: Table, cause: Str, effect: Str) -> Graph {
  learn(table, 0.01, Options { known_causes: [(cause, effect)] })
}

test "a known cause keeps a weak link that an ordering loses, and is an assumption" {
  table = Table.with_gaps([mix("x", [1.0]), mix("y", [0.2, 1.0])])
  ordered = learn(table, 0.01, Options { orderings: [Ordering { earlier: ["x"], later: ["y"] }] })
  expect ordered.links.is_empty() and as_text(ordered.removals) == ["x and y alone (p = 0.121)"]

  graph = knowing(table, "x", "y")
  expect as_text(graph.links) == ["x -> y: it's known that x causes y"]
    and graph.removals.is_empty()
  expect graph.assumptions() == standing + [:known_cause("x", "y")]
  expect "{graph}".ends_with("\n  x is a direct cause of y")
  expect "{test_independence(table, "x", "y")}" == "x and y alone (p = 0.121)"
}

test "a known cause has no removal and no untried sets" {
  graph = knowing(chain(), "a", "c")
  expect sketch(graph) == "a-b a>c b-c" and graph.removals.is_empty()

  limited = learn(chain(), 0.01, Options { known_causes: [("a", "c")], max_set_size: 0 })
  expect sketch(limited) == "a-b a>c b-c"
  expect limited.links.map(link => link.has_untried_sets) == [true, false, true]
  expect limited.assumptions() == standing + [:sets_large_enough(0), :known_cause("a", "c")]
}

test "a known cause mends a masked link" {
  table = Table.with_gaps([
    mix("celsius", [1.0]),
    mix("fahrenheit", [1.8, 0.05]),
    mix("sales", [1.0, 0.0, 1.0]),
  ])

  masked = learn(table, 0.01)
  expect masked.links.size == 1
    and as_text(masked.masked_links)
      == ["sales may be linked to celsius or fahrenheit, which explain each other away"]

  graph = knowing(table, "celsius", "sales")
  expect sketch(graph) == "celsius-fahrenheit celsius>sales" and graph.masked_links.is_empty()
  expect as_text(graph.removals) == ["fahrenheit and sales given celsius (p = 1)"]
}

test "known causes are sorted by cause and then by effect, and every arrow assumes them all" {
  known_causes: List<(Text, Text)> = [("f", "e"), ("e", "d"), ("f", "d"), ("e", "d")]
  graph = learn(exact("a>b c>b e>d f>d f>e"), exact_level, Options { known_causes })
  expect graph.known_causes == [("e", "d"), ("f", "d"), ("f", "e")]
  expect graph.assumptions_behind("a", "b")
    == standing + [:known_cause("e", "d"), :known_cause("f", "d"), :known_cause("f", "e")]
}

test "a known cause needs two columns that exist" {
  expect knowing(chain(), "a", "z") fails :unknown_column("z")
  expect knowing(chain(), "z", "a") fails :unknown_column("z")
  expect knowing(chain(), "a", "a") fails :repeated_column("a")
}

test "a known cause can't be forbidden too, in either direction" {
  options = Options { known_causes: [("b", "a")], forbidden: [each(("a", "b"), ("b", "a"))] }
  expect learn(chain(), 0.01, options) fails :forbidden_cause("b", "a")
  expect "{Problem.forbidden_cause("b", "a")}"
    == `"b" is given as a direct cause of "a", but their link is forbidden`
}

test "other arrows build on a known cause" {
  graph = knowing(chain(), "a", "b")
  expect sketch(graph) == "a>b b>c" and as_text(graph.removals) == ["a and c given b (p = 1)"]
  expect graph.arrow("b", "c")?.premises == [:arrow("a", "b")]
  for (from, to) in [("a", "b"), ("b", "c")] {
    expect graph.assumptions_behind(from, to) == standing + [:known_cause("a", "b")]
  }

  expect sketch(knowing(chain(), "c", "b")) == "b>a c>b"
}

test "a known cause is its arrow's reason, even if an ordering agrees" {
  graph = learn(chain(), 0.01, Options {
    forbidden: [("a", "c")],
    orderings: [Ordering { earlier: ["a"], later: ["b"] }],
    known_causes: [("b", "c"), ("a", "b"), ("b", "c")],
  })

  expect as_text(graph.links)
    == ["a -> b: it's known that a causes b", "b -> c: it's known that b causes c"]
  expect graph.assumptions()
    == standing + [:forbidden("a", "c"), :known_cause("a", "b"), :known_cause("b", "c")]
}

test "so it is if a triple agrees" {
  graph = learn_exact("a>b c>b", known_causes: "a>b")
  expect sketch(graph) == "a>b c>b" and graph.arrow("a", "b")?.rule == :known_cause
  expect graph.arrow("c", "b")?.rule is some(:collider(_))
}

test "known causes come before orderings in the assumptions" {
  expect learn_exact("a>b c>d", orderings: "a>b", known_causes: "c>d").assumptions()
    == standing + [:known_cause("c", "d"), :ordering("a", "b")]
}

test "a known cause that the tests point the other way is a conflict, and is still assumed" {
  graph = learn_exact("a>b c>b", known_causes: "b>a")
  expect sketch(graph) == "a!b c>b"
  expect as_text(graph.links)[0]
    == "a -- b: the evidence conflicts "
      + "[a -> b: b isn't needed to separate a and c alone (p = 1)] "
      + "[b -> a: it's known that b causes a]"
  expect graph.assumptions_behind("c", "b") == standing + [:known_cause("b", "a")]
  expect sketch(learn_exact("a>b b>c", known_causes: "a>b c>b")) == "a!b b!c"
}

test "nothing is built on a known cause that's a conflict, unless it's an ordering too" {
  expect sketch(learn_exact("a>b c>b a>d", known_causes: "b>a")) == "a!b a-d c>b"
  expect sketch(learn_exact("a>b c>b a>d", orderings: "b>a", known_causes: "b>a")) == "a!b a>d c>b"
}

test "known causes that push along a chain from both ends only conflict where they meet" {
  table = Table.with_gaps(List.filled_by(6, at => mix(name_of(at), List.filled(at + 1, 1.0))))
  graph = learn(table, 0.01, Options { known_causes: [("a", "b"), ("f", "e")] })
  expect sketch(graph) == "a>b b>c c!d e>d f>e"
}

test "known causes that go round in a circle are conflicts" {
  expect as_text(learn_exact("a>b", known_causes: "a>b b>a").links) == [
    "a -- b: the evidence conflicts "
      + "[a -> b: it's known that a causes b] [b -> a: it's known that b causes a]",
  ]

  expect sketch(learn_exact("a>b b>c", known_causes: "a>b b>c c>a")) == "a!b a!c b!c"
}

test "so are known causes that lead against an ordering" {
  expect sketch(learn_exact("a>b", orderings: "b>a", known_causes: "a>b")) == "a!b"
  expect sketch(learn_exact("a>b b>c a>c", orderings: "c>a", known_causes: "a>b b>c"))
    == "a!b a!c b!c"

  // The ordering and the triple already point b at a, so the chain is broken there.
  expect sketch(learn_exact("a>b b>c", orderings: "c>a", known_causes: "a>b b>c")) == "a!b b>c"
}

test "a known cause isn't listed as not fully tested" {
  graph = knowing(chain_with_gaps(33), "a", "c")
  expect sketch(graph) == "a-b a>c b-c" and graph.not_fully_tested.is_empty()
  expect graph.assumptions() == standing + [:unrelated_gaps, :known_cause("a", "c")]
}

test "a known cause needs no rows to be tested on" {
  graph = knowing(overlapping(3), "a", "b")
  expect sketch(graph) == "a>b a-c b-c"
  expect "{graph}".lines()[4..8] == [
    "Not fully tested:",
    "  a and c given b (3 of 32 rows)",
    "  b and c given a (3 of 35 rows)",
    "Assuming that:",
  ]

  expect sketch(knowing(overlapping(0), "b", "a")) == "b>a a-c b-c"
  expect knowing(overlapping(3), "a", "c") fails :untestable_pairs([("a", "b")])
  expect test_independence(overlapping(3), "a", "b") fails :cannot_run(_, :too_few_left(3))
}

test "an exact copy can be a known cause, until another link's test has both" {
  copies = [mix("a", [1.0]), mix("b", [2.0])]
  expect sketch(knowing(Table.with_gaps(copies), "a", "b")) == "a>b"
  table = Table.with_gaps(copies + [mix("c", [1.0, 0.5])])
  expect knowing(table, "a", "b") fails :redundant_columns(["a", "b"])
}

test "whatever the data, a known cause is kept, cited and assumed" (seed: u32) {
  for Study { table, level, options, graph, .. } in noisy_studies(seed) {
    behind = arrows_of(graph).filter_map(((from, to)) => graph.assumptions_behind(from, to))
    expected = Set.of(options.known_causes).keys().sorted()
    for list in behind + [graph.assumptions()] {
      expect list.filter_map(one => if one is :known_cause(a, b) { (a, b) } else { none })
        == expected
    }

    for (cause, effect) in expected {
      link = graph.link(cause, effect) else panic("it's kept")
      expect "{link}".contains("{cause} -> {effect}: it's known that {cause} causes {effect}")
      expect not link.has_untried_sets and graph.removal(cause, effect) is none
    }

    expect learn(table, level, Options { ..options, known_causes: expected }) == graph
  }
}
