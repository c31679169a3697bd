// The first half of the algorithm, which finds the links and leaves their directions for later.
import ./independence { Test }
import ./problems { Problem }
import ./subsets { Candidates, is_rising }
import ./tables { Table }

// Two columns, with the lower number first.
pub type Pair = (Size, Size)

// Each list is sorted by its pairs of columns.
pub data Skeleton { links: List<Pair>, removals: List<Test>, forbidden: List<Pair> }

// Starts with every allowed pair linked, and removes the links that sets of 0, 1, 2 and more
// columns explain.
pub fn find(table: Table, significance: F64, max_set_size: Size, forbidden: Set<Pair>) -> Skeleton
    fails Problem {
  claim if succeeds {
    every test in result.removals { is_evidence(table, significance, test) }
  }

  claim if succeeds { is_partition(result, table.names.size, forbidden) }

  var links = allowed_pairs(table.names.size, forbidden), removals = List<Test>()
  for size in 0..=max_set_size {
    invariant every pair in links { is_allowed(pair, table.names.size, forbidden) }
    invariant every test in removals { is_allowed(pair_of(test), table.names.size, forbidden) }
    invariant is_rising(links) and are_apart(links, removals)

    // The neighbors stay fixed until the next size. That's what makes the algorithm independent of
    // order: one removal can't take away a set that another link was about to be tested with.
    neighbors = neighbors_of(table.names.size, links)
    if neighbors.all(near => near.size <= size) { break }

    var kept = List<Pair>()
    for at, (a, b) in links {
      invariant every test in removals { is_evidence(table, significance, test) }
      invariant accounts_for_all(kept + links[at..], removals, table.names.size, forbidden)
      invariant every test in removals { is_allowed(pair_of(test), table.names.size, forbidden) }
      invariant every pair in kept { links[..at].has(pair) }
      invariant is_rising(kept) and are_apart(kept + links[at..], removals)

      if best_explanation(table, neighbors, a, b, size) is some(test)
          and test.separates(significance) {
        removals.push(test)
      } else {
        kept.push((a, b))
      }
    }

    links = kept
  }

  removals.sort_by(test => (test.first, test.second))
  Skeleton { links, removals, forbidden: forbidden.keys().sorted() }
}

// The test with the set of this size that leaves the least correlation, and so has the highest
// p-value. Stopping at the first set that's good enough would make the evidence depend on the
// names.
fn best_explanation(table: Table, neighbors: [List<Size>], a: Size, b: Size, size: Size) -> Test?
    fails Problem {
  proved require every near in neighbors { is_rising(near) }
  claim if succeeds and result is some(test) {
    test.first == a
      and test.second == b
      and identical(independence.run(table, a, b, test.given), test)
  }

  var best: List<Size>? = none, least = F64.infinity()
  var candidates = Candidates(neighbors, a, b, size)
  while candidates.advance() {
    strength = independence.partial_correlation(table, a, b, candidates.set()).abs()
    if strength < least {
      least = strength
      best = candidates.set()
    }
  }

  independence.run(table, a, b, try best)
}

fn allowed_pairs(column_count: Size, forbidden: Set<Pair>) -> List<Pair> {
  claim every pair: Pair {
    result.has(pair) == is_allowed(pair, column_count, forbidden)
  }

  claim is_rising(result)

  var pairs = List<Pair>()
  for a in 0..column_count {
    for b in a + 1..column_count {
      invariant is_rising(pairs)
      invariant every pair: Pair {
        pairs.has(pair) == (pair < (a, b) and is_allowed(pair, column_count, forbidden))
      }

      if not forbidden.has((a, b)) { pairs.push((a, b)) }
    }
  }

  pairs
}

// For each column, those that it's linked to. If the links are sorted, so is each list.
pub fn neighbors_of(column_count: Size, links: [Pair]) -> List<List<Size>> {
  claim result.size == column_count
  claim every (a, b) in links { max(a, b) < column_count }
  claim every a, near in result {
    every b: Size { near.has(b) == is_linked(links, a, b) }
  }

  claim if are_sorted_pairs(links) {
    every near in result { is_rising(near) }
  }

  var neighbors = List.filled(column_count, List<Size>())
  for at, (a, b) in links {
    invariant every one, near in neighbors {
      every other: Size { near.has(other) == is_linked(links[..at], one, other) }
    }

    invariant if are_sorted_pairs(links) {
      every near in neighbors { is_rising(near) }
    }

    neighbors[a].push(b)
    neighbors[b].push(a)
  }

  neighbors
}

// The claims above are written in terms of these definitions.

// Whether each pair of columns is in just one of the three lists, and those are sorted.
pub spec fn is_partition(found: Skeleton, column_count: Int, forbidden: Set<Pair>) -> Bool {
  accounts_for_all(found.links, found.removals, column_count, forbidden)
    and are_apart(found.links, found.removals)
    and (every pair in found.links { is_allowed(pair, column_count, forbidden) })
    and (every test in found.removals { is_allowed(pair_of(test), column_count, forbidden) })
    and (every pair: Pair { found.forbidden.has(pair) == forbidden.has(pair) })
    and is_rising(found.links)
    and is_rising(found.forbidden)
    and every i in 0..found.removals.size {
      every j in 0..i { pair_of(found.removals[j]) < pair_of(found.removals[i]) }
    }
}

pub spec fn are_sorted_pairs(links: [Pair]) -> Bool {
  is_rising(links) and every (a, b) in links { a < b }
}

pub spec fn is_linked(links: [Pair], a: Int, b: Int) -> Bool {
  any link in links {
    (link.0 == a and link.1 == b) or (link.0 == b and link.1 == a)
  }
}

pub spec fn pair_of(test: Test) -> Pair { (test.first, test.second) }

// Whether no pair is removed twice, or both linked and removed.
pub spec fn are_apart(links: [Pair], removals: [Test]) -> Bool {
  every i, test in removals {
    not links.has(pair_of(test)) and every j in 0..i { pair_of(removals[j]) != pair_of(test) }
  }
}

pub spec fn is_allowed(pair: Pair, column_count: Int, forbidden: Set<Pair>) -> Bool {
  pair.0 < pair.1 < column_count and not forbidden.has(pair)
}

// Whether a test passes the level, and is just what running it on its set gives.
pub spec fn is_evidence(table: Table, significance: F64, test: Test) -> Bool {
  test.p_value > significance
    and test.first < test.second < table.names.size
    and independence.run(table, test.first, test.second, test.given) returns again
    and identical(again, test)
}

// Whether each allowed pair is still linked or has a test that removed it.
pub spec fn accounts_for_all(
  links: [Pair],
  removals: [Test],
  column_count: Int,
  forbidden: Set<Pair>,
) -> Bool {
  every pair: Pair {
    if is_allowed(pair, column_count, forbidden) {
      links.has(pair) or any test in removals { pair_of(test) == pair }
    }
  }
}
