// Finds where gaps keep a pair of columns from being tested.
import ./independence { is_skipped, should_skip }
import ./precedence { Step }
import ./problems { Problem }
import ./searches { Search }
import ./skeleton { Pair, is_known_cause }
import ./tables { Table }

pub data SkippedTest { first: Size, second: Size, given: List<Size> }

// Fails if some pair can't even be tested alone. Its link would remain with no evidence at all. A
// known cause needs none.
pub fn check_pairs(table: Table, forbidden: Set<Pair>, causes: Set<Step>) fails Problem {
  claim fails == any pair: Pair {
    skeleton.is_allowed(pair, table.names.size, forbidden)
      and not is_known_cause(causes, pair.0, pair.1)
      and should_skip(table, pair.0, pair.1, [])
  }

  if not table.has_gaps() { return }
  untestable = skeleton.allowed_pairs(table.names.size, forbidden)
    .filter(((a, b)) => not is_known_cause(causes, a, b) and is_skipped(table, a, b, []))
  if untestable.is_empty() { return }
  fail :untestable_pairs(tables.names_of_pairs(table, untestable))
}

// For each link that isn't fully tested, its skipped test with the smallest set.
pub fn find(search: Search) -> List<SkippedTest> {
  claim lists_skipped(search, result)

  if not search.table.has_gaps() { return [] }
  links = search.found.links
  var found = List<SkippedTest>()
  for at, (first, second) in links {
    invariant are_sorted(found)
    invariant every test in found {
      links[..at].has((test.first, test.second)) and is_of_link(search, test)
    }

    invariant every other: SkippedTest {
      if links[..at].has((other.first, other.second)) and is_of_link(search, other) {
        is_covered(found, other)
      }
    }

    if is_known_cause(search.found.causes, first, second) { continue }
    if smallest_skipped_set(search, first, second) is some(given) {
      found.push(SkippedTest { first, second, given })
    }
  }

  found
}

// Of those that are as small, the first by its names. That needn't be the first that's found, since
// the sets of one column's neighbors come before the other's.
fn smallest_skipped_set(search: Search, a: Size, b: Size) -> List<Size>? {
  proved require a < b < search.table.names.size
  claim if result is some(set) { is_skipped_set(search, a, b, set) }
  claim every other: List<Size> {
    if is_skipped_set(search, a, b, other) { result is some(set) and is_no_later(set, other) }
  }

  var smallest: List<Size>? = none, sets = search.neighbor_sets(a, b)
  while sets.advance() {
    invariant every set: List<Size> {
      if sets.is_ahead(set) { search.tries(a, b, set) }
    }

    invariant if smallest is some(set) {
      is_skipped_set(search, a, b, set) and every other: List<Size> {
        if sets.is_ahead(other) { set.size <= other.size }
      }
    }

    invariant every other: List<Size> {
      if is_skipped_set(search, a, b, other) {
        sets.is_ahead(other) or (smallest is some(set) and is_no_later(set, other))
      }
    }

    if smallest is some(set) {
      if set.size < sets.set().size { break }
      if set < sets.set() { continue }
    }

    if is_skipped(search.table, a, b, sets.set()) { smallest = sets.set() }
  }

  smallest
}

// The claims above are written in terms of these definitions.

pub spec fn is_skipped_set(search: Search, a: Size, b: Size, set: [Size]) -> Bool {
  search.tries(a, b, set) and should_skip(search.table, a, b, set)
}

// Whether this is a skipped test of a link, with a set that the search would otherwise try.
pub spec fn is_of_link(search: Search, test: SkippedTest) -> Bool {
  search.found.links.has((test.first, test.second))
    and not is_known_cause(search.found.causes, test.first, test.second)
    and is_skipped_set(search, test.first, test.second, test.given)
}

// Sets go by their size, and then by their columns.
pub spec fn is_no_later<T: Exact + Ordered>(set: [T], other: [T]) -> Bool {
  set.size < other.size or (set.size == other.size and set <= other)
}

// Whether a test's link is listed, with that test's set or an earlier one.
pub spec fn is_covered(listed: [SkippedTest], other: SkippedTest) -> Bool {
  any test in listed {
    test.first == other.first
      and test.second == other.second
      and is_no_later(test.given, other.given)
  }
}

pub spec fn are_sorted(tests: [SkippedTest]) -> Bool {
  every i, test in tests {
    every j in 0..i {
      (tests[j].first, tests[j].second) < (test.first, test.second)
    }
  }
}

pub spec fn lists_skipped(search: Search, listed: [SkippedTest]) -> Bool {
  opaque
  are_sorted(listed)
    and (every test in listed { is_of_link(search, test) })
    and every other: SkippedTest {
      if is_of_link(search, other) { is_covered(listed, other) }
    }
}
