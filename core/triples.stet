// What the tests say about two unlinked columns that share a neighbor.
//
// If both are causes of that middle column, it's a collider, and accounting for it relates them.
// Otherwise it's needed to separate them. Every set that separates them is consulted, and not just
// the one that removed their link, so that no arrow rests on which set was tried first.
import ./independence { Test, keeps_half }
import ./problems { Problem }
import ./skeleton { Pair, Skeleton, is_linked, neighbors_of, pair_of }
import ./subsets { Candidates, is_near, is_rising }
import ./tables { Table }

pub type Verdict =
  | collider(Test)       // No set that separates the ends has the middle column.
  | not_collider(Test)   // Every one has it.
  | unclear(Test, Test)  // The first of these has it, and the second doesn't.
  // No set has it, but it has so many gaps that every test with it is skipped.
  | too_few_rows

pub data Triple { first: Size, middle: Size, second: Size, verdict: Verdict }

// The end that's opposite this one, or none if the column isn't an end.
pub fn Triple.other_end(self, end: Size) -> Size? {
  if end == @first { @second } else if end == @second { @first } else { none }
}

// The links and removals, and how they were searched for.
pub data Search { table: read Table, found: read Skeleton, significance: F64, max_set_size: Size }

// Judges every triple whose ends some set separates. The ends of the others are a forbidden pair,
// about which the tests say nothing.
pub fn find(search: Search) -> List<Triple> fails Problem {
  proved require search.is_finished()
  claim if succeeds { search.has_triples(result) }

  found = search.found
  neighbors = neighbors_of(search.table.names.size, found.links)
  var triples = List<Triple>()
  for at, test in found.removals {
    invariant every done in found.removals[..at] { search.is_covered(triples, pair_of(done)) }

    triples.append(judge(search, neighbors, (test.first, test.second), test))
  }

  for at, pair in found.forbidden {
    invariant every triple in triples { search.supports(triple) }
    invariant every done in found.removals { search.is_covered(triples, pair_of(done)) }
    invariant every done in found.forbidden[..at] { search.is_covered(triples, done) }

    triples.append(judge(search, neighbors, pair, none))
  }

  triples
}

// The triples that have these ends.
fn judge(search: Search, neighbors: [List<Size>], ends: Pair, removal: read Test?) -> List<Triple>
    fails Problem {
  proved require search.can_judge(neighbors, ends, removal)
  claim if succeeds {
    search.is_covered(result, ends) and every triple in result { search.supports(triple) }
  }

  (first, second) = ends
  middles = neighbors[first].filter(column => subsets.has_sorted(neighbors[second], column))
  if middles.is_empty() { return [] }

  var triples = List<Triple>()
  witnesses = consult(search, neighbors, ends, removal, middles)
  for at, seen in witnesses {
    invariant every done in witnesses[..at] {
      (done.with_middle is none and done.without_middle is none) or any triple in triples {
        (triple.first, triple.second) == ends and triple.middle == done.middle
      }
    }

    if seen.verdict(search.table, ends) is some(verdict) {
      triples.push(Triple { first, middle: seen.middle, second, verdict })
    }
  }

  triples
}

// The middle and ends of each triple that has too few rows, sorted.
pub fn sparse(triples: [Triple]) -> List<(Size, Pair)> {
  claim lists_sparse(triples, result)

  held_back = triples.filter(triple => triple.verdict is :too_few_rows)
  Set.of(held_back.map(triple => (triple.middle, (triple.first, triple.second)))).keys().sorted()
}

// Runs every test of the ends, and sorts those that separate them by each middle column.
fn consult(
  search: Search,
  neighbors: [List<Size>],
  ends: Pair,
  removal: read Test?,
  middles: [Size],
) -> List<Witnesses> fails Problem {
  proved require search.can_judge(neighbors, ends, removal)
  claim if succeeds {
    are_genuine(result, middles, search, ends) and every test: Test {
      if search.separates(test, ends) { have_noted(result, test) }
    }
  }

  (first, second) = ends
  proof skeleton.candidates_are_near(neighbors, search.found.links)
  prove every test: Test {
    if is_near(neighbors, first, second, test.given) {
      test.given.size <= max(neighbors[first].size, neighbors[second].size)
    }
  } by {
    // The set may be of either column's neighbors.
    subsets.is_smaller(test.given, neighbors[first], second)
    subsets.is_smaller(test.given, neighbors[second], first)
  }

  // The removal's own set counts too, even if its columns are no longer neighbors.
  var witnesses = middles.map(middle => Witnesses { middle })
  if removal is some(test) { record(edit witnesses, test) }
  largest = min(search.max_set_size, max(neighbors[first].size, neighbors[second].size))
  for size in 0..largest + 1 {
    invariant every test: Test {
      if search.separates(test, ends) {
        have_noted(witnesses, test)
          or (size <= test.given.size <= largest and is_near(neighbors, first, second, test.given))
      }
    }

    var candidates = Candidates(neighbors, first, second, size)
    while candidates.advance() {
      invariant are_genuine(witnesses, middles, search, ends)
      invariant every set: List<Size> {
        if candidates.is_ahead(set) { set.size == size and is_near(neighbors, first, second, set) }
      }

      invariant every test: Test {
        if search.separates(test, ends) {
          have_noted(witnesses, test)
            or candidates.is_ahead(test.given)
            or (size < test.given.size <= largest and is_near(neighbors, first, second, test.given))
        }
      }

      test =
        independence.run_unless_skipped(search.table, first, second, candidates.set()) else continue
      if test.separates(search.significance) { record(edit witnesses, test) }
    }
  }

  witnesses
}

// The first separating test that had the middle column in its set, and the first that didn't.
type Witnesses { middle: Size, with_middle: Test? = none, without_middle: Test? = none }

fn record(edit witnesses: [Witnesses], test: Test) {
  claim have_noted(witnesses, test)
  claim every at, seen in witnesses {
    before = (old witnesses)[at]
    seen.middle == before.middle
      and identical(
        seen.with_middle,
        if before.with_middle is none and test.given.has(seen.middle) {
          some(test)
        } else {
          before.with_middle
        },
      )
      and identical(
        seen.without_middle,
        if before.without_middle is none and not test.given.has(seen.middle) {
          some(test)
        } else {
          before.without_middle
        },
      )
  }

  for edit seen in witnesses {
    edit slot = if test.given.has(seen.middle) { seen.with_middle } else { seen.without_middle }
    if slot is none { slot = test }
  }
}

fn Witnesses.verdict(self, table: Table, ends: Pair) -> Verdict? {
  match (@with_middle, @without_middle) {
    (none, some(_)) if independence.loses_most_rows(table, ends.0, ends.1, [@middle]) =>
      :too_few_rows
    (none, some(test)) => :collider(test)
    (some(test), none) => :not_collider(test)
    (some(one), some(other)) => :unclear(one, other)
    (none, none) => none
  }
}

// The claims above are written in terms of these definitions.

// Whether this is one of the tests that a triple with these ends is judged by.
pub spec fn Search.separates(self, test: Test, ends: Pair) -> Bool {
  pair_of(test) == ends
    and not is_linked(@found.links, test.first, test.second)
    and skeleton.is_evidence(@table, @significance, test)
    and ((any removal in @found.removals { identical(removal, test) })
      or (test.given.size <= @max_set_size and skeleton.is_candidate(@found.links, test)))
}

pub spec fn Search.is_between(self, middle: Int, ends: Pair) -> Bool {
  is_linked(@found.links, ends.0, middle) and is_linked(@found.links, ends.1, middle)
}

// Whether a triple is really there, and its verdict is what the tests say.
pub spec fn Search.supports(self, triple: Triple) -> Bool {
  ends = (triple.first, triple.second)
  has_enough_rows = keeps_half(@table, triple.first, triple.second, [triple.middle])
  is_never_needed = every other: Test {
    if @separates(other, ends) { not other.given.has(triple.middle) }
  }

  @is_between(triple.middle, ends) and match triple.verdict {
    :collider(test) => @separates(test, ends) and is_never_needed and has_enough_rows
    :too_few_rows =>
      (any test: Test { @separates(test, ends) }) and is_never_needed and not has_enough_rows
    :not_collider(test) => @separates(test, ends) and every other: Test {
      if @separates(other, ends) { other.given.has(triple.middle) }
    }
    :unclear(one, other) => @separates(one, ends)
      and one.given.has(triple.middle)
      and @separates(other, ends)
      and not other.given.has(triple.middle)
  }
}

// Whether every triple with these ends is listed, if anything separates them.
pub spec fn Search.is_covered(self, triples: [Triple], ends: Pair) -> Bool {
  every test: Test {
    every middle: Size {
      if @separates(test, ends) and @is_between(middle, ends) {
        any triple in triples {
          (triple.first, triple.second) == ends and triple.middle == middle
        }
      }
    }
  }
}

pub spec fn Search.has_triples(self, triples: [Triple]) -> Bool {
  opaque
  (every triple in triples { @supports(triple) })
    and every ends: Pair { @is_covered(triples, ends) }
}

pub spec fn lists_sparse(triples: [Triple], listed: [(Size, Pair)]) -> Bool {
  is_rising(listed) and every item: (Size, Pair) {
    listed.has(item) == any triple in triples {
      triple.verdict is :too_few_rows and item == (triple.middle, (triple.first, triple.second))
    }
  }
}

// Whether each pair is just one of linked, removed by a real test, and forbidden.
pub spec fn Search.is_finished(self) -> Bool {
  opaque
  (every test in @found.removals { skeleton.is_evidence(@table, @significance, test) })
    and any forbidden: Set<Pair> {
      skeleton.is_partition(@found, @table.names.size, forbidden)
        and every (a, b) in forbidden { a < b < @table.names.size }
    }
}

spec fn Search.can_judge(self, neighbors: [List<Size>], ends: Pair, removal: Test?) -> Bool {
  skeleton.are_neighbors(neighbors, @found.links)
    and neighbors.size == @table.names.size
    and ends.0 < ends.1 < neighbors.size
    and not is_linked(@found.links, ends.0, ends.1)
    and (if removal is some(test) { @separates(test, ends) } else { true })
    and every test in @found.removals {
      if pair_of(test) == ends { identical(removal, some(test)) }
    }
}

// Whether each middle column has witnesses, which separate the ends and are on the right side.
spec fn are_genuine(witnesses: [Witnesses], middles: [Size], search: Search, ends: Pair) -> Bool {
  witnesses.size == middles.size and every at, seen in witnesses {
    seen.middle == middles[at]
      and (if seen.with_middle is some(test) {
        search.separates(test, ends) and test.given.has(seen.middle)
      } else {
        true
      })
      and if seen.without_middle is some(test) {
        search.separates(test, ends) and not test.given.has(seen.middle)
      } else {
        true
      }
  }
}

// Whether each middle column has a witness on the same side as this test.
spec fn have_noted(witnesses: [Witnesses], test: Test) -> Bool {
  every seen in witnesses {
    if test.given.has(seen.middle) {
      seen.with_middle is not none
    } else {
      seen.without_middle is not none
    }
  }
}
