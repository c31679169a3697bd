// Triples whose middle has too few rows for the tests to say that it's a collider.
import directlinks { ColumnWithGaps, Graph, Options, Table, learn }
import random
import ./answers { arrows_of, as_text, sketch }
import ./patterns { blank, collider_columns, collider_with_sparse_middle, mix, weak_chain }
import ./samples { as_orderings }

// The lines of that section of the report.
fn listed(graph: Graph) -> List<Text> {
  lines = "{graph}".lines().map(line => Text(line))
  start = lines.find("Triples with too few rows:") else return []
  end = lines.find("Assuming that:") else panic("every report has assumptions")
  lines[start + 1..end].map(line => Text(line.trim()))
}

test "a chain whose middle has under half of its ends' rows isn't taken for a collider" {
  graph = learn(weak_chain(0.3, 256, gap_count: 136), 0.01, Options { max_set_size: each(0, 3) })
  expect sketch(graph) == "a-b b-c" and graph.unclear_triples.is_empty()
  expect as_text(graph.removals) == ["a and c alone (p = 0.171)"]
  expect listed(graph) == ["at b: a and c (120 of 256 rows)"]
}

test "such a triple passes no arrow on, though its links can be pointed" {
  graph =
    learn(weak_chain(0.3, 256, gap_count: 136), 0.01, Options { orderings: as_orderings([(0, 1)]) })
  expect sketch(graph) == "a>b b-c" and listed(graph) == ["at b: a and c (120 of 256 rows)"]
}

test "with just half of the rows, the tests judge the triple" {
  chain = learn(weak_chain(0.3, 256, gap_count: 128), 0.01)
  expect sketch(chain) == "a-b b-c" and chain.unclear_triples.size == 1
  expect listed(chain).is_empty()

  graph = learn(collider_with_sparse_middle(32), 0.01)
  expect sketch(graph) == "x>z y>z" and listed(graph).is_empty()
}

test "that half is of the rows that the ends share, and not of the table's" {
  (x, y, z) = collider_columns()
  sparse = learn(Table.with_gaps([blank(x, 1, 16), y, blank(z, 1, 41)]), 0.01)
  expect sketch(sparse) == "x-z y-z" and listed(sparse) == ["at z: x and y (23 of 48 rows)"]

  judged = learn(Table.with_gaps([blank(x, 1, 16), y, blank(z, 1, 40)]), 0.01)
  expect sketch(judged) == "x-z y-z" and listed(judged).is_empty()
  expect as_text(judged.unclear_triples)
    == ["at z: x and y given z (p = 0.014, 24 rows), but also x and y alone (p = 1, 48 rows)"]
}

test "a real collider is held back too, even if its ends are a forbidden pair" {
  graph =
    learn(collider_with_sparse_middle(33), 0.01, Options { forbidden: each([], [("y", "x")]) })
  expect sketch(graph) == "x-z y-z" and listed(graph) == ["at z: x and y (31 of 64 rows)"]
}

test "a collider stands if a test of its ends is skipped for another reason" {
  graph = learn(collider_with_sparse_middle(16, noise: 0.0), 0.01)
  expect sketch(graph) == "x>z y>z" and listed(graph).is_empty()
}

test "they come after the unclear triples, sorted by their middles and then by their ends" {
  causes = [mix("x", [1.0], 256), mix("y", [0.0, 1.0], 256), mix("z", [0.0, 0.0, 1.0], 256)]
  effects = [mix("m", [0.0, 1.0, 1.0, 1.0], 256), mix("n", [1.0, 1.0, 1.0, 0.0, 1.0], 256)]
  whole_chain = [[1.0], [0.3, 1.0], [0.09, 0.3, 1.0]].map(weights => [0.0; 5] + weights)
  others = List.filled_by(3, at => mix(["a", "b", "c"][at], whole_chain[at], 256))
  graph =
    learn(Table.with_gaps(causes + effects.map(column => blank(column, 1, 129)) + others), 0.01)
  expect "{graph}".lines().filter(line => line.ends_with(":")).last_items(3)
    == ["Unclear triples:", "Triples with too few rows:", "Assuming that:"]
  expect graph.sparse_triples.map(triple => triple.middle + triple.first + triple.second)
    == ["myz", "nxy", "nxz", "nyz"]
}

fn effect_of(edit rng: random.Rng, name: Str, cause: [F64?]) -> ColumnWithGaps {
  ColumnWithGaps { name, values: cause.map(cell => cell.map(value => 0.25 * value + rng.normal())) }
}

// A chain has no collider, so only a test that errs can give it an arrow.
test "however many gaps a weak chain's middle has, few of these tables get an arrow" {
  var rng = random.new(1), misled_count = 0
  gap_count = each(100, 500, 501, 700)
  for _ in 0..50 {
    a = effect_of(edit rng, "a", List.filled(1000, some(0.0)))
    b = effect_of(edit rng, "b", a.values)
    c = effect_of(edit rng, "c", b.values)
    graph = learn(Table.with_gaps([a, blank(b, 1, gap_count), c]), 0.01)
    if not arrows_of(graph).is_empty() { misled_count += 1 }
  }

  expect misled_count <= 2
}
