// Finds where gaps keep a pair of columns from being tested.
import ./independence { is_skipped }
import ./problems { Problem }
import ./skeleton { Pair, neighbors_of }
import ./subsets { Candidates }
import ./tables { Table }
import ./triples { Search }

pub data SkippedTest { first: Size, second: Size, given: List<Size> }

// Fails if some pair can't even be tested alone. Its link would remain with no evidence at all.
pub fn check_pairs(table: Table, forbidden: Set<Pair>) fails Problem {
  if not table.has_gaps() { return }
  untestable = skeleton.allowed_pairs(table.names.size, forbidden)
    .filter(((a, b)) => is_skipped(table, a, b, []))
  if untestable.is_empty() { return }
  fail :untestable_pairs(untestable.map(((a, b)) => (table.names[a], table.names[b])))
}

// For each link that isn't fully tested, its skipped test with the smallest set.
pub fn find(search: Search) -> List<SkippedTest> {
  if not search.table.has_gaps() { return [] }
  neighbors = neighbors_of(search.table.names.size, search.found.links)
  var found = List<SkippedTest>()
  for (first, second) in search.found.links {
    if smallest_skipped_set(search, neighbors, first, second) is some(given) {
      found.push(SkippedTest { first, second, given })
    }
  }

  found
}

fn smallest_skipped_set(search: Search, neighbors: [List<Size>], a: Size, b: Size) -> List<Size>? {
  largest = min(search.max_set_size, max(neighbors[a].size, neighbors[b].size))
  for size in 0..largest + 1 {
    if first_skipped_set(search.table, neighbors, a, b, size) is some(set) { return set }
  }

  none
}

// The first by its names. That needn't be the first that's found, since all the sets of one
// column's neighbors come before the other's.
fn first_skipped_set(
  table: Table,
  neighbors: [List<Size>],
  a: Size,
  b: Size,
  size: Size,
) -> List<Size>? {
  var first: List<Size>? = none
  var candidates = Candidates(neighbors, a, b, size)
  while candidates.advance() {
    if first is some(set) and set < candidates.set() { continue }
    if is_skipped(table, a, b, candidates.set()) { first = candidates.set() }
  }

  first
}
