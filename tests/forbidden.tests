// Forbidden pairs whose links the data would keep.
import directlinks { Column, Options, Table, learn }
import random
import ./answers { sketch }
import ./patterns { chain, mix, two_thermometers }
import ./samples { exact, exact_level, exact_table, name_of, random_causes }

test "a plain chain has no warning" {
  graph = learn(chain(32), 0.01)
  expect graph.masked_links.is_empty() and graph.unexplained_forbidden.is_empty()
  expect "{graph}".lines()[..6] == [
    "Links:",
    "  a -- b: nothing decides the direction",
    "  b -- c: nothing decides the direction",
    "Explained away:",
    "  a and c given b (p = 1)",
    "Assuming that:",
  ]
}

test "a forbidden pair is explained only by a set within the size limit" {
  graph = learn(chain(32), 0.01, Options { forbidden: [("c", "a")] })
  expect graph.masked_links.is_empty() and graph.unexplained_forbidden.is_empty()

  limited = learn(chain(32), 0.01, Options { forbidden: [("c", "a")], max_set_size: 0 })
  expect limited.unexplained_forbidden == [("a", "c")]
}

test "a real link that's forbidden is reported, and stays forbidden" {
  graph = learn(chain(32), 0.01, Options { forbidden: [("b", "a")] })
  expect sketch(graph) == "b-c" and graph.unexplained_forbidden == [("a", "b")]
  expect graph.forbidden == [("a", "b")] and graph.assumptions().has(:forbidden("a", "b"))
  expect "{graph}".lines()[..5] == [
    "Links:",
    "  b -- c: nothing decides the direction",
    "Forbidden, but not explained away:",
    "  a and b",
    "Explained away:",
  ]
}

test "the pairs are sorted and listed once, however they're written" {
  options = Options { forbidden: [("c", "b"), ("b", "a"), ("a", "b")] }
  expect learn(exact("a>b a>c b>c"), exact_level, options).unexplained_forbidden
    == [("a", "b"), ("b", "c")]
}

test "masked links come first in the report" {
  others = [mix("x", [0.0, 0.0, 0.0, 1.0], 32), mix("y", [0.0, 0.0, 0.0, 1.0, 0.5], 32)]
  graph =
    learn(Table.with_gaps(two_thermometers() + others), 0.01, Options { forbidden: [("x", "y")] })
  expect "{graph}".lines().filter(line => line.ends_with(":")) == [
    "Links:",
    "Masked links:",
    "Forbidden, but not explained away:",
    "Explained away:",
    "Assuming that:",
  ]
}

test "an exact copy that's forbidden still gets a graph, and is unexplained" {
  table = Table.with_gaps([mix("a", [1.0], 32), mix("b", [2.0], 32)])
  graph = learn(table, 0.01, Options { forbidden: [("a", "b")] })
  expect graph.links.is_empty() and graph.unexplained_forbidden == [("a", "b")]
}

test "exact copies are refused once a test of a link has both, even if they're forbidden" {
  table = Table.with_gaps([mix("a", [1.0], 32), mix("b", [2.0], 32), mix("c", [1.0, 0.5], 32)])
  expect learn(table, 0.01, Options { forbidden: [("a", "b")] }) fails :redundant_columns([
    "a", "b",
  ])
}

// d drives a and c, and b is their difference. So the test of a and c given b can't be run.
test "a later set can explain a pair after a test that can't be run" {
  table = Table.with_gaps([
    mix("a", [1.0, 1.0], 32),
    mix("b", [0.0, 1.0, -1.0], 32),
    mix("c", [1.0, 0.0, 1.0], 32),
    mix("d", [1.0], 32),
  ])

  graph = learn(table, 0.01, Options { forbidden: [("a", "c"), ("b", "c"), ("c", "d")] })
  expect sketch(graph) == "b>a d>a"
  expect graph.unexplained_forbidden == [("b", "c"), ("c", "d")]
}

test "the size limit is lower in a short table" {
  table = Table([
    Column { name: "a", values: [1.0, 2.0, 3.0, 4.0] },
    Column { name: "b", values: [1.0, 2.1, 2.9, 4.0] },
    Column { name: "c", values: [1.1, 2.0, 3.0, 4.1] },
  ])

  graph = learn(table, 0.1, Options { forbidden: [("a", "c")] })
  expect sketch(graph) == "a-b b-c" and graph.unexplained_forbidden == [("a", "c")]
}

test "with no sampling error, a forbidden pair is reported just when it's a real link" (seed: u32) {
  var rng = random.new(seed)
  causes = random_causes(edit rng, 6, 0.4)
  table = exact_table(6, causes)
  for b in 0..6 {
    for a in 0..b {
      pair = (name_of(a), name_of(b))
      graph = learn(table, exact_level, Options { forbidden: [pair], max_set_size: 4 })
      is_real = causes.has((a, b)) or causes.has((b, a))
      expect graph.unexplained_forbidden == if is_real { [pair] } else { [] }
    }
  }
}
