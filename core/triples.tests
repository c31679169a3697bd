import /tests/patterns { weak_chain }
import /tests/samples { exact, exact_level }

fn triples_of(table: Table, level: F64, forbidden: [(Size, Size)] = []) -> List<Triple> {
  found = skeleton.find(table, level, 3, Set.of(forbidden), Set())
  find(Search(table, level, 3, found))
}

test "a common effect is a collider" {
  expect triples_of(exact("a>b c>b"), exact_level)
    is [Triple { first: 0, middle: 1, second: 2, verdict: :collider(_) }]
}

test "a common cause or the middle of a chain is not" {
  found = triples_of(exact(each("b>a b>c", "a>b b>c", "c>b b>a")), exact_level)
  expect found is [Triple { first: 0, middle: 1, second: 2, verdict: :not_collider(_) }]
}

test "three columns that are all linked aren't a triple" {
  expect triples_of(exact("a>b a>c b>c"), exact_level).is_empty()
}

test "ends that are separated with the middle and without it are unclear" {
  [triple] = triples_of(weak_chain(), 0.05) else panic("there is one triple")
  expect triple.verdict is :unclear(one, other) and one.given == [1] and other.given == []
}

test "a forbidden pair is judged only if something separates it" {
  expect triples_of(exact("a>b c>b"), exact_level, [(0, 2)])
    is [Triple { verdict: :collider(_), .. }]
  expect triples_of(exact("a>b a>c b>c"), exact_level, [(0, 2)]).is_empty()
}
