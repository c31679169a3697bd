// The first half of the algorithm, which finds the links and leaves their directions for later.
part lemmas/skeleton

import parallel
import ./independence { Test, is_counted, is_run, strength_of }
import ./precedence { Step }
import ./problems { Problem }
import ./subsets { Candidates, is_near, is_rising }
import ./tables { Table }

// Two columns, with the lower number first.
pub type Pair = (Size, Size)

// Each list is sorted by its pairs of columns.
pub data Skeleton {
  links: List<Pair>,
  removals: List<Test>,
  forbidden: List<Pair>,
  causes: Set<Step>,  // The caller's known causes, whose links were kept without a test.
}

// Whether either of two columns is a known cause of the other.
pub fn is_known_cause(causes: Set<Step>, a: Size, b: Size) -> Bool {
  causes.has((a, b)) or causes.has((b, a))
}

// Starts with every allowed pair linked, and removes the links that sets of 0, 1, 2 and more
// columns explain. The links of known causes aren't tested.
pub fn find(
  table: Table,
  significance: F64,
  max_set_size: Size,
  forbidden: Set<Pair>,
  causes: Set<Step>,
) -> Skeleton fails Problem {
  claim if succeeds {
    every test in result.removals { is_evidence(table, significance, test) }
  }

  claim if succeeds { is_partition(result, table.names.size, forbidden) }

  // A known cause is never removed.
  claim if succeeds {
    identical(result.causes, causes)
      and every test in result.removals { not is_known_cause(causes, test.first, test.second) }
  }

  // No set that's small enough explains away any other link that remains.
  claim if succeeds {
    if is_monotonic(table, significance) {
      are_unexplained(table, significance, result.links, result.links, causes, max_set_size)
    }
  }

  claim if succeeds {
    every test in result.removals {
      test.given.size <= max_set_size
        and has_proper_set(test)
        and (not is_monotonic(table, significance)
          or is_best(table, significance, result.links, test))
    }
  }

  var links = allowed_pairs(table.names.size, forbidden), removals = List<Test>()
  for size in 0..max_set_size + 1 {
    invariant is_split(links, removals, table.names.size, forbidden)
    invariant if is_monotonic(table, significance) {
      are_unexplained(table, significance, links, links, causes, size - 1)
    }

    invariant every test in removals {
      is_evidence(table, significance, test)
        and not is_known_cause(causes, test.first, test.second)
        and test.given.size < size
        and has_proper_set(test)
        and (not is_monotonic(table, significance) or is_best(table, significance, links, test))
    }

    // The neighbors stay fixed until the next size. That's what makes the algorithm independent of
    // order: one removal can't take away a set that another link was about to be tested with.
    neighbors = neighbors_of(table.names.size, links)
    if neighbors.all(near => near.size <= size) {
      proof no_sets_are_left(neighbors, links, size)
      break
    }

    proof candidates_are_near(neighbors, links)

    // With the neighbors fixed, no link depends on another, so they're tested on all the cores.
    fates = parallel.map(links, ((a, b)) => {
      if is_known_cause(causes, a, b) {
        Fate.kept
      } else {
        fate_of(table, significance, neighbors, a, b, size)
      }
    })

    var kept = List<Pair>()
    for at, (a, b) in links {
      invariant is_split(kept + links[at..], removals, table.names.size, forbidden)
      invariant every pair in kept { links[..at].has(pair) }
      invariant if is_monotonic(table, significance) {
        are_unexplained(table, significance, kept, links, causes, size)
      }

      invariant every test in removals {
        is_evidence(table, significance, test)
          and not is_known_cause(causes, test.first, test.second)
          and test.given.size <= size
          and has_proper_set(test)
          and (not is_monotonic(table, significance) or is_best(table, significance, links, test))
      }

      match fates[at] {
        :kept => kept.push((a, b))
        :removed(test) => removals.push(test)
        :refused(problem) => fail problem
      }
    }

    proof fewer_links_have_fewer_candidates(kept, links)
    links = kept
  }

  removals.sort_by(test => (test.first, test.second))
  Skeleton { links, removals, forbidden: forbidden.keys().sorted(), causes }
}

// What the sets of one size make of a link.
type Fate = kept | removed(Test) | refused(Problem)

fn fate_of(
  table: Table,
  significance: F64,
  neighbors: [List<Size>],
  a: Size,
  b: Size,
  size: Size,
) -> Fate {
  proved require every near in neighbors { is_rising(near) }
  proved require a < b < table.names.size
  claim if result is :removed(test) {
    pair_of(test) == (a, b)
      and is_evidence(table, significance, test)
      and test.given.size == size
      and is_near(neighbors, a, b, test.given)
  }

  // If any of those sets separates the two, the link goes, and by a set that's as good.
  claim every other: Test {
    if is_monotonic(table, significance)
        and pair_of(other) == (a, b)
        and other.given.size == size
        and is_near(neighbors, a, b, other.given)
        and is_evidence(table, significance, other) {
      match result {
        :kept => false
        :removed(test) => strength_of(table, test) <= strength_of(table, other)
        :refused(_) => true
      }
    }
  }

  best = best_explanation(table, neighbors, a, b, size) catch problem { return :refused(problem) }
  if best is some(test) and test.separates(significance) { :removed(test) } else { :kept }
}

// Of the tests with sets of this size that aren't skipped, the one with the highest p-value.
// Stopping at the first set that's good enough would make the evidence depend on the names.
fn best_explanation(table: Table, neighbors: [List<Size>], a: Size, b: Size, size: Size) -> Test?
    fails Problem {
  proved require every near in neighbors { is_rising(near) }
  proved require a < b < table.names.size
  claim if succeeds and result is some(test) {
    test.first == a
      and test.second == b
      and is_counted(table, test)
      and test.given.size == size
      and is_near(neighbors, a, b, test.given)
  }

  claim if succeeds {
    every other: Test {
      if other.first == a
          and other.second == b
          and other.given.size == size
          and is_near(neighbors, a, b, other.given)
          and is_counted(table, other)
          and strength_of(table, other) < F64.infinity() {
        result is some(test) and strength_of(table, test) <= strength_of(table, other)
      }
    }
  }

  var best: List<Size>? = none, least = F64.infinity()
  var candidates = Candidates(neighbors, a, b, size)
  while candidates.advance() {
    invariant every set: List<Size> {
      if candidates.is_ahead(set) { set.size == size and is_near(neighbors, a, b, set) }
    }

    invariant match best {
      none => least == F64.infinity()
      some(set) => set.size == size
        and is_near(neighbors, a, b, set)
        and not least.is_nan()
        and identical(some(least), independence.strength(table, a, b, set))
    }

    invariant every other: Test {
      if other.first == a
          and other.second == b
          and other.given.size == size
          and is_near(neighbors, a, b, other.given)
          and is_counted(table, other) {
        candidates.is_ahead(other.given) or not strength_of(table, other) < least
      }
    }

    strength = independence.strength(table, a, b, candidates.set()) else continue
    if strength < least {
      least = strength
      best = candidates.set()
    }
  }

  independence.run_unless_skipped(table, a, b, try best)
}

pub fn allowed_pairs(column_count: Size, forbidden: Set<Pair>) -> List<Pair> {
  claim every pair: Pair {
    result.has(pair) == is_allowed(pair, column_count, forbidden)
  }

  claim is_rising(result)

  var pairs = List<Pair>()
  for a in 0..column_count {
    for b in a + 1..column_count {
      invariant every pair: Pair {
        pairs.has(pair) == (pair < (a, b) and is_allowed(pair, column_count, forbidden))
      }

      if not forbidden.has((a, b)) { pairs.push((a, b)) }
    }
  }

  pairs
}

// For each column, those that it's linked to. If the links are sorted, so is each list.
pub fn neighbors_of(column_count: Size, links: [Pair]) -> List<List<Size>> {
  claim result.size == column_count
  claim every (a, b) in links { max(a, b) < column_count }
  claim if are_sorted_pairs(links) { are_neighbors(result, links) }

  var neighbors = List.filled(column_count, List<Size>())
  for at, (a, b) in links {
    invariant every one, near in neighbors {
      every other: Size { near.has(other) == is_linked(links[..at], one, other) }
    }

    invariant if are_sorted_pairs(links) {
      every near in neighbors { is_rising(near) }
    }

    neighbors[a].push(b)
    neighbors[b].push(a)
  }

  neighbors
}

// The claims above are written in terms of these definitions.

// Whether each pair of columns is in just one of the three lists, and those are sorted.
pub spec fn is_partition(found: Skeleton, column_count: Int, forbidden: Set<Pair>) -> Bool {
  opaque
  is_split(found.links, found.removals, column_count, forbidden)
    and (every pair: Pair { found.forbidden.has(pair) == forbidden.has(pair) })
    and is_rising(found.forbidden)
    and every i in 0..found.removals.size {
      every j in 0..i { pair_of(found.removals[j]) < pair_of(found.removals[i]) }
    }
}

// Whether each allowed pair is linked or removed, just once, and no other pair is either.
pub spec fn is_split(
  links: [Pair],
  removals: [Test],
  column_count: Int,
  forbidden: Set<Pair>,
) -> Bool {
  accounts_for_all(links, removals, column_count, forbidden)
    and are_apart(links, removals)
    and (every pair in links { is_allowed(pair, column_count, forbidden) })
    and (every test in removals { is_allowed(pair_of(test), column_count, forbidden) })
    and is_rising(links)
}

// Whether a test's set is sorted, and has neither of its two columns.
pub spec fn has_proper_set(test: Test) -> Bool {
  is_rising(test.given) and not test.given.has(test.first) and not test.given.has(test.second)
}

// Whether a set is sorted, has neither of two columns, and is all neighbors of one of them.
pub spec fn is_neighbor_set(links: [Pair], a: Size, b: Size, set: [Size]) -> Bool {
  is_rising(set)
    and not set.has(a)
    and not set.has(b)
    and ((every column in set { is_linked(links, a, column) })
      or every column in set { is_linked(links, b, column) })
}

pub spec fn is_candidate(links: [Pair], test: Test) -> Bool {
  is_neighbor_set(links, test.first, test.second, test.given)
}

// Whether, among the tests of a pair with sets of one size, a weaker correlation passes the level
// whenever a stronger one does. That's so unless rounding runs backward right at the level. The
// prover can't see into `atanh` and `erfc`, and it's too slow to work them out for every set.
// A table with gaps has its tests ranked by their p-values, so this isn't asked of it.
pub spec fn is_monotonic(table: Table, significance: F64) -> Bool {
  opaque
  table.has_gaps() or every test: Test {
    if is_evidence(table, significance, test) {
      test.correlation.abs() <= 1.0 and every weaker: Test {
        if is_run(table, weaker)
            and pair_of(weaker) == pair_of(test)
            and weaker.given.size == test.given.size
            and weaker.correlation.abs() <= test.correlation.abs() {
          weaker.p_value > significance
        }
      }
    }
  }
}

// Whether no candidate of up to this size separates any of these pairs, but for known causes.
pub spec fn are_unexplained(
  table: Table,
  significance: F64,
  pairs: [Pair],
  links: [Pair],
  causes: Set<Step>,
  size: Int,
) -> Bool {
  opaque
  every test: Test {
    if pairs.has(pair_of(test))
        and not is_known_cause(causes, test.first, test.second)
        and is_candidate(links, test)
        and is_evidence(table, significance, test) {
      test.given.size > size
    }
  }
}

// Whether no smaller candidate separates a test's columns, and none as small does it better.
pub spec fn is_best(table: Table, significance: F64, links: [Pair], test: Test) -> Bool {
  opaque
  every other: Test {
    if pair_of(other) == pair_of(test)
        and is_candidate(links, other)
        and is_evidence(table, significance, other) {
      other.given.size > test.given.size
        or (other.given.size == test.given.size
          and strength_of(table, test) <= strength_of(table, other))
    }
  }
}

// Whether these are each column's neighbors, sorted.
pub spec fn are_neighbors(neighbors: [List<Size>], links: [Pair]) -> Bool {
  every a, near in neighbors {
    is_rising(near) and every b: Size { near.has(b) == is_linked(links, a, b) }
  }
}

pub spec fn are_sorted_pairs(links: [Pair]) -> Bool {
  is_rising(links) and every (a, b) in links { a < b }
}

pub spec fn is_linked(links: [Pair], a: Int, b: Int) -> Bool {
  any link in links {
    (link.0 == a and link.1 == b) or (link.0 == b and link.1 == a)
  }
}

pub spec fn pair_of(test: Test) -> Pair { (test.first, test.second) }

// Whether no pair is removed twice, or both linked and removed.
pub spec fn are_apart(links: [Pair], removals: [Test]) -> Bool {
  every i, test in removals {
    not links.has(pair_of(test)) and every j in 0..i { pair_of(removals[j]) != pair_of(test) }
  }
}

pub spec fn is_allowed(pair: Pair, column_count: Int, forbidden: Set<Pair>) -> Bool {
  pair.0 < pair.1 < column_count and not forbidden.has(pair)
}

// Whether a test passes the level, and counts.
pub spec fn is_evidence(table: Table, significance: F64, test: Test) -> Bool {
  test.p_value > significance and is_counted(table, test)
}

// Whether each allowed pair is still linked or has a test that removed it.
pub spec fn accounts_for_all(
  links: [Pair],
  removals: [Test],
  column_count: Int,
  forbidden: Set<Pair>,
) -> Bool {
  every pair: Pair {
    if is_allowed(pair, column_count, forbidden) {
      links.has(pair) or any test in removals { pair_of(test) == pair }
    }
  }
}
