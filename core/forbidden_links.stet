// Checks the caller's forbidden pairs against the data.
import ./independence
import ./skeleton { Pair, neighbors_of }
import ./subsets { Candidates }
import ./triples { Search }

// The forbidden pairs that no small enough set of either column's remaining neighbors separates.
pub fn unexplained(search: Search) -> List<Pair> {
  neighbors = neighbors_of(search.table.names.size, search.found.links)
  search.found.forbidden.filter(((a, b)) => not is_explained(search, neighbors, a, b))
}

// Small sets come first, since there are few of them and one usually settles it.
fn is_explained(search: Search, neighbors: [List<Size>], a: Size, b: Size) -> Bool {
  largest = min(search.max_set_size, max(neighbors[a].size, neighbors[b].size))
  for size in 0..largest + 1 {
    var candidates = Candidates(neighbors, a, b, size)
    while candidates.advance() {
      if separates(search, a, b, candidates.set()) { return true }
    }
  }

  false
}

// A test that can't be run separates nothing, since a warning mustn't cost the caller their graph.
fn separates(search: Search, a: Size, b: Size, given: [Size]) -> Bool {
  test = independence.run(search.table, a, b, given) catch problem {
    if problem is :redundant_columns(_) { return false }
    panic("the size limit allows for the table's rows")
  }

  test.separates(search.significance)
}
