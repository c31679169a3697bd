// Which way the links point, and why.
import directlinks { Graph, Table, learn }
import ./samples { exact, exact_columns, exact_level, parse_causes, sketch, weak_chain }

fn learned(causes: Str) -> Graph { learn(exact(causes), exact_level) }

// Learns from the first `shown` columns, while the rest act unseen.
fn with_hidden(shown: Size, causes: Str) -> Graph {
  learn(Table(exact_columns(12, parse_causes(causes))[..shown]), exact_level)
}

test "a chain and a common cause can't be told apart" {
  expect sketch(learned(each("a>b b>c", "c>b b>a", "b>a b>c"))) == "a-b b-c"
}

test "two unrelated causes point at their common effect" {
  graph = learned("a>b c>b")
  expect sketch(graph) == "a>b c>b" and graph.arrow("b", "a") is none
  expect graph.arrow("a", "b")?.rule is some(:collider(test)) and test == graph.removal("a", "c")
}

test "arrows carry on where turning back would make a collider" {
  graph = learned("a>c b>c c>d d>e")
  expect sketch(graph) == "a>c b>c c>d d>e"
  arrow = graph.arrow("d", "e") else panic("it's drawn")
  expect arrow.rule is :avoids_collider(test) and test.given == ["d"]
  expect arrow.premises == [:arrow("c", "d")]
}

test "an arrow is drawn where the opposite one would close a cycle" {
  graph = learned("a>c b>c c>d a>d")
  expect sketch(graph) == "a>c a>d b>c c>d"
  arrow = graph.arrow("a", "d") else panic("it's drawn")
  expect arrow.rule == :avoids_cycle and arrow.premises == [:arrow("a", "c"), :arrow("c", "d")]
}

test "Meek's third rule" {
  graph = learned("a>b a>c a>d b>d c>d")
  expect sketch(graph) == "a-b a-c a>d b>d c>d"
  expect graph.arrow("a", "d")?.premises == [:arrow("b", "d"), :arrow("c", "d")]
}

test "an unclear triple points nothing" { expect sketch(learn(weak_chain(), 0.05)) == "a-b b-c" }

test "a link that two colliders claim stays undirected, with both cases" {
  graph = with_hidden(4, "a>b d>c e>b e>c")
  expect sketch(graph) == "a>b b!c d>c" and graph.arrow("b", "c") is none
  :conflict(one, other) = graph.link("b", "c")?.direction else panic("it's a conflict")
  expect one.to == "c" and one.rule is :collider(test) and test == graph.removal("b", "d")
  expect other.to == "b" and other.rule is :collider(against) and against == graph.removal("a", "c")
}
