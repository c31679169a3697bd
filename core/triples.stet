// What the tests say about two unlinked columns that share a neighbor.
//
// If both are causes of that middle column, it's a collider, and accounting for it relates them.
// Otherwise it's needed to separate them. Every set that separates them is consulted, and not just
// the one that removed their link, so that no arrow rests on which set was tried first.
import ./independence { Test, keeps_half }
import ./problems { Problem }
import ./searches { Search }
import ./skeleton { Pair, is_linked, pair_of }
import ./subsets { is_rising }
import ./tables { Table }

pub type Verdict =
  | collider(Test)       // No set that separates the ends has the middle column.
  | not_collider(Test)   // Every one has it.
  | unclear(Test, Test)  // The first of these has it, and the second doesn't.
  // No set has it, but it has so many gaps that every test with it is skipped.
  | too_few_rows

pub data Triple { first: Size, middle: Size, second: Size, verdict: Verdict }

// The end that's opposite this one, or none if the column isn't an end.
pub fn Triple.other_end(self, end: Size) -> Size? {
  if end == @first { @second } else if end == @second { @first } else { none }
}

// Judges every triple whose ends some set separates. The ends of the others are a forbidden pair,
// about which the tests say nothing.
pub fn find(search: Search) -> List<Triple> fails Problem {
  claim if succeeds { has_triples(search, result) }

  found = search.found
  var triples = List<Triple>()
  for at, test in found.removals {
    invariant every done in found.removals[..at] { is_covered(search, triples, pair_of(done)) }

    triples.append(judge(search, (test.first, test.second), test))
  }

  for at, pair in found.forbidden {
    invariant every triple in triples { supports(search, triple) }
    invariant every done in found.removals { is_covered(search, triples, pair_of(done)) }
    invariant every done in found.forbidden[..at] { is_covered(search, triples, done) }

    triples.append(judge(search, pair, none))
  }

  triples
}

// The triples that have these ends.
fn judge(search: Search, ends: Pair, removal: read Test?) -> List<Triple> fails Problem {
  proved require can_judge(search, ends, removal)
  claim if succeeds {
    is_covered(search, result, ends) and every triple in result { supports(search, triple) }
  }

  (first, second) = ends
  neighbors = search.neighbors
  middles = neighbors[first].filter(column => subsets.has_sorted(neighbors[second], column))
  if middles.is_empty() { return [] }

  var triples = List<Triple>()
  witnesses = consult(search, ends, removal, middles)
  for at, seen in witnesses {
    invariant every done in witnesses[..at] {
      (done.with_middle is none and done.without_middle is none) or any triple in triples {
        (triple.first, triple.second) == ends and triple.middle == done.middle
      }
    }

    if seen.verdict(search.table, ends) is some(verdict) {
      triples.push(Triple { first, middle: seen.middle, second, verdict })
    }
  }

  triples
}

// The middle and ends of each triple that has too few rows, sorted.
pub fn sparse(triples: [Triple]) -> List<(Size, Pair)> {
  claim lists_sparse(triples, result)

  held_back = triples.filter(triple => triple.verdict is :too_few_rows)
  Set.of(held_back.map(triple => (triple.middle, (triple.first, triple.second)))).keys().sorted()
}

// Runs every test of the ends, and sorts those that separate them by each middle column.
fn consult(search: Search, ends: Pair, removal: read Test?, middles: [Size]) -> List<Witnesses>
    fails Problem {
  proved require can_judge(search, ends, removal)
  claim if succeeds {
    are_genuine(result, middles, search, ends) and every test: Test {
      if is_witness(search, test, ends) { have_noted(result, test) }
    }
  }

  (first, second) = ends

  // The removal's own set counts too, even if its columns are no longer neighbors.
  var witnesses = middles.map(middle => Witnesses { middle })
  if removal is some(test) { record(edit witnesses, test) }
  var sets = search.neighbor_sets(first, second)
  while sets.advance() {
    invariant every set: List<Size> {
      if sets.is_ahead(set) { search.tries(first, second, set) }
    }

    invariant every test: Test {
      if is_witness(search, test, ends) { have_noted(witnesses, test) or sets.is_ahead(test.given) }
    }

    test = independence.run_unless_skipped(search.table, first, second, sets.set()) else continue
    if test.separates(search.significance) { record(edit witnesses, test) }
  }

  witnesses
}

// The first separating test that had the middle column in its set, and the first that didn't.
type Witnesses { middle: Size, with_middle: Test? = none, without_middle: Test? = none }

fn record(edit witnesses: [Witnesses], test: Test) {
  claim have_noted(witnesses, test)
  claim every at, seen in witnesses {
    before = (old witnesses)[at]
    seen.middle == before.middle
      and identical(
        seen.with_middle,
        if before.with_middle is none and test.given.has(seen.middle) {
          some(test)
        } else {
          before.with_middle
        },
      )
      and identical(
        seen.without_middle,
        if before.without_middle is none and not test.given.has(seen.middle) {
          some(test)
        } else {
          before.without_middle
        },
      )
  }

  for edit seen in witnesses {
    edit slot = if test.given.has(seen.middle) { seen.with_middle } else { seen.without_middle }
    if slot is none { slot = test }
  }
}

fn Witnesses.verdict(self, table: Table, ends: Pair) -> Verdict? {
  match (@with_middle, @without_middle) {
    (none, some(_)) if independence.loses_most_rows(table, ends.0, ends.1, [@middle]) =>
      :too_few_rows
    (none, some(test)) => :collider(test)
    (some(test), none) => :not_collider(test)
    (some(one), some(other)) => :unclear(one, other)
    (none, none) => none
  }
}

// The claims above are written in terms of these definitions.

// Whether this is one of the tests that a triple with these ends is judged by.
pub spec fn is_witness(search: Search, test: Test, ends: Pair) -> Bool {
  pair_of(test) == ends
    and not is_linked(search.found.links, test.first, test.second)
    and skeleton.is_evidence(search.table, search.significance, test)
    and ((any removal in search.found.removals { identical(removal, test) })
      or search.tries(test.first, test.second, test.given))
}

pub spec fn is_between(search: Search, middle: Int, ends: Pair) -> Bool {
  is_linked(search.found.links, ends.0, middle) and is_linked(search.found.links, ends.1, middle)
}

// Whether a triple is really there, and its verdict is what the tests say.
pub spec fn supports(search: Search, triple: Triple) -> Bool {
  ends = (triple.first, triple.second)
  has_enough_rows = keeps_half(search.table, triple.first, triple.second, [triple.middle])
  is_never_needed = every other: Test {
    if is_witness(search, other, ends) { not other.given.has(triple.middle) }
  }

  is_between(search, triple.middle, ends) and match triple.verdict {
    :collider(test) => is_witness(search, test, ends) and is_never_needed and has_enough_rows
    :too_few_rows => (any test: Test { is_witness(search, test, ends) })
      and is_never_needed
      and not has_enough_rows
    :not_collider(test) => is_witness(search, test, ends) and every other: Test {
      if is_witness(search, other, ends) { other.given.has(triple.middle) }
    }
    :unclear(one, other) => is_witness(search, one, ends)
      and one.given.has(triple.middle)
      and is_witness(search, other, ends)
      and not other.given.has(triple.middle)
  }
}

// Whether every triple with these ends is listed, if anything separates them.
pub spec fn is_covered(search: Search, triples: [Triple], ends: Pair) -> Bool {
  every test: Test {
    every middle: Size {
      if is_witness(search, test, ends) and is_between(search, middle, ends) {
        any triple in triples {
          (triple.first, triple.second) == ends and triple.middle == middle
        }
      }
    }
  }
}

pub spec fn has_triples(search: Search, triples: [Triple]) -> Bool {
  opaque
  (every triple in triples { supports(search, triple) })
    and every ends: Pair { is_covered(search, triples, ends) }
}

pub spec fn lists_sparse(triples: [Triple], listed: [(Size, Pair)]) -> Bool {
  is_rising(listed) and every item: (Size, Pair) {
    listed.has(item) == any triple in triples {
      triple.verdict is :too_few_rows and item == (triple.middle, (triple.first, triple.second))
    }
  }
}

spec fn can_judge(search: Search, ends: Pair, removal: Test?) -> Bool {
  ends.0 < ends.1 < search.table.names.size
    and not is_linked(search.found.links, ends.0, ends.1)
    and (if removal is some(test) { is_witness(search, test, ends) } else { true })
    and every test in search.found.removals {
      if pair_of(test) == ends { identical(removal, some(test)) }
    }
}

// Whether each middle column has witnesses, which separate the ends and are on the right side.
spec fn are_genuine(witnesses: [Witnesses], middles: [Size], search: Search, ends: Pair) -> Bool {
  witnesses.size == middles.size and every at, seen in witnesses {
    seen.middle == middles[at]
      and (if seen.with_middle is some(test) {
        is_witness(search, test, ends) and test.given.has(seen.middle)
      } else {
        true
      })
      and if seen.without_middle is some(test) {
        is_witness(search, test, ends) and not test.given.has(seen.middle)
      } else {
        true
      }
  }
}

// Whether each middle column has a witness on the same side as this test.
spec fn have_noted(witnesses: [Witnesses], test: Test) -> Bool {
  every seen in witnesses {
    if test.given.has(seen.middle) {
      seen.with_middle is not none
    } else {
      seen.without_middle is not none
    }
  }
}
