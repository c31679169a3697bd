// Which way the links point, and why.
import directlinks { Graph, Options, Ordering, Table, learn }
import ./answers { as_text, sketch }
import ./patterns { mix, weak_chain }
import ./samples { exact, exact_columns, exact_level, learn_exact, parse_causes }

// Learns from the first `shown` columns, while the rest act unseen.
fn with_hidden(shown: Size, causes: Str) -> Graph {
  learn(Table(exact_columns(12, parse_causes(causes))[..shown]), exact_level)
}

test "a chain and a common cause can't be told apart" {
  expect sketch(learn_exact(each("a>b b>c", "c>b b>a", "b>a b>c"))) == "a-b b-c"
}

test "two unrelated causes point at their common effect" {
  graph = learn_exact("a>b c>b")
  expect sketch(graph) == "a>b c>b" and graph.arrow("b", "a") is none
  expect graph.arrow("a", "b")?.rule is some(:collider(test)) and test == graph.removal("a", "c")
}

test "arrows carry on where turning back would make a collider" {
  graph = learn_exact("a>c b>c c>d d>e")
  expect sketch(graph) == "a>c b>c c>d d>e"
  arrow = graph.arrow("d", "e") else panic("it's drawn")
  expect arrow.rule is :avoids_collider(test) and test.given == ["d"]
  expect arrow.premises == [:arrow("c", "d")]
}

test "an arrow is drawn where the opposite one would close a cycle" {
  graph = learn_exact("a>c b>c c>d a>d")
  expect sketch(graph) == "a>c a>d b>c c>d"
  arrow = graph.arrow("a", "d") else panic("it's drawn")
  expect arrow.rule == :avoids_cycle and arrow.premises == [:arrow("a", "c"), :arrow("c", "d")]
}

test "Meek's third rule" {
  graph = learn_exact("a>b a>c a>d b>d c>d")
  expect sketch(graph) == "a-b a-c a>d b>d c>d"
  expect graph.arrow("a", "d")?.premises == [:arrow("b", "d"), :arrow("c", "d")]
}

test "an unclear triple points nothing" { expect sketch(learn(weak_chain(), 0.05)) == "a-b b-c" }

test "a link that two colliders claim stays undirected, with both cases" {
  graph = with_hidden(4, "a>b d>c e>b e>c")
  expect sketch(graph) == "a>b b!c d>c" and graph.arrow("b", "c") is none
  :conflict(one, other) = graph.link("b", "c")?.direction else panic("it's a conflict")
  expect one.to == "c" and one.rule is :collider(test) and test == graph.removal("b", "d")
  expect other.to == "b" and other.rule is :collider(against) and against == graph.removal("a", "c")
}

test "an ordering points a link, and the rules build on it" {
  graph = learn_exact("a>b b>c", orderings: "a>b")
  expect sketch(graph) == "a>b b>c"
  expect graph.arrow("a", "b")?.rule == :known_order
  expect graph.arrow("b", "c")?.premises == [:ordering("a", "b")]
  expect sketch(learn_exact("a>b b>c", orderings: "b>c")) == "a-b b>c"
}

test "orderings hold between groups, and chain through a column that's linked to neither" {
  orderings = [
    Ordering { earlier: ["a", "b"], later: ["c"] },
    Ordering { earlier: ["c"], later: ["d"] },
  ]
  graph = learn(exact("a>b a>d b>d"), exact_level, Options { orderings })
  expect sketch(graph) == "a-b a>d b>d"
  expect graph.arrow("b", "d")?.premises == [:ordering("b", "c"), :ordering("c", "d")]
}

test "Meek's fourth rule" {
  expect sketch(learn_exact("a>b a>c a>d b>c c>d", orderings: "b>c")) == "a-b a-c a>d b>c c>d"
}

test "a link that the tests point against an ordering stays undirected" {
  graph = learn_exact("a>b c>b", orderings: "b>a")
  expect sketch(graph) == "a!b c>b"
  :conflict(one, other) = graph.link("a", "b")?.direction else panic("it's a conflict")
  expect one.rule is :collider(_) and other.rule == :known_order
}

test "orderings that would make a collider where the tests found none are a conflict" {
  expect sketch(learn_exact("a>b b>c", orderings: "a>b c>b")) == "a!b b!c"
}

test "no chain of arrows runs against an ordering" {
  expect sketch(learn_exact("a>c b>c c>e d>e")) == "a>c b>c c>e d>e"

  // If e is before a, then a>c would make c a collider between them, which the tests deny.
  expect sketch(learn_exact("a>c b>c c>e d>e", orderings: "e>a")) == "a!c b>c c>e d>e"
}

// README.md gives this limit. Here d>c would force c>b and b>a, against the ordering.
test "an ordering of columns that are three links apart points none of them" {
  expect sketch(learn_exact("a>b b>c", orderings: "a>c")) == "a-b b>c"
  expect sketch(learn_exact("a>b b>c c>d", orderings: "a>d")) == "a-b b-c c-d"
}

// NOTES.md allows this. The first ordering forces c>d, and the second forces d>c.
test "distant orderings that contradict each other leave a link undecided, and not a conflict" {
  expect sketch(learn_exact("a>b b>c c>d d>e e>f", orderings: "a>d f>c")) == "a-b b-c c-d d-e e-f"
}

test "orderings can't be circular, or name a column that isn't there" {
  expect learn_exact("a>b b>c", orderings: "a>b b>c c>a") fails :circular_orderings(["c", "a", "b"])
  expect learn_exact("a>b", orderings: "a>a") fails :circular_orderings(["a"])
  expect learn_exact("a>b", orderings: each("a>z", "z>a")) fails :unknown_column("z")
}

// m and the last column separate a and c equally well, so the one that sorts first is the
// removal's.
test "names settle an exact tie between sets, even where that changes an arrow" {
  last = each("n", "k")
  table = Table.with_gaps([
    mix("m", [1.0], 256),
    mix("a", [1.0, 1.0], 256),
    mix("c", [1.0, 0.0, 1.0], 256),
    mix("q", [2.0, 1.0, 1.0, 1.0], 256),
    mix(last, [2.0, 1.0, 1.0, 1.0, 1.0, 1.0], 256),
  ])

  graph = learn(table, 0.01, Options { orderings: [Ordering { earlier: ["a"], later: ["m"] }] })
  middles = graph.unclear_triples.map(triple => triple.middle)
  if last == "n" {
    expect as_text(graph.removals).has("a and c given m (p = 1)") and middles.is_empty()
    expect sketch(graph) == "a>m a>q m>c c>q q>n"
  } else {
    expect as_text(graph.removals).has("a and c given k (p = 1)") and middles == ["m"]
    expect sketch(graph) == "a>m a>q c-m c>q q>k"
  }
}
