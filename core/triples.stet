// What the tests say about two unlinked columns that share a neighbor.
//
// If both are causes of that middle column, it's a collider, and accounting for it relates them.
// Otherwise it's needed to separate them. Every set that separates them is consulted, and not just
// the one that removed their link, so that no arrow rests on which set was tried first.
import ./independence { Test }
import ./problems { Problem }
import ./skeleton { Skeleton, neighbors_of }
import ./subsets { Candidates }
import ./tables { Table }

pub type Verdict =
  | collider(Test)       // No set that separates the ends has the middle column.
  | not_collider(Test)   // Every one has it.
  | unclear(Test, Test)  // The first of these has it, and the second doesn't.

pub data Triple { first: Size, middle: Size, second: Size, verdict: Verdict }

// The end that's opposite this one, or none if the column isn't an end.
pub fn Triple.other_end(self, end: Size) -> Size? {
  if end == @first { @second } else if end == @second { @first } else { none }
}

// Judges every triple whose ends some set separates. The ends of the others are a forbidden pair,
// about which the tests say nothing.
pub fn find(table: Table, found: Skeleton, significance: F64, max_set_size: Size) -> List<Triple>
    fails Problem {
  proved require skeleton.are_sorted_pairs(found.links)

  neighbors = neighbors_of(table.names.size, found.links)
  unlinked = found.removals.map(test => ((test.first, test.second), some(test)))
    + found.forbidden.map(pair => (pair, none))
  var triples = List<Triple>()
  for ((first, second), removal) in unlinked {
    middles = neighbors[first].filter(column => subsets.has_sorted(neighbors[second], column))
    if middles.is_empty() { continue }

    // The removal's own set counts too, even if its columns are no longer neighbors.
    var witnesses = middles.map(middle => Witnesses { middle })
    if removal is some(test) { record(edit witnesses, test) }
    for size in 0..=min(max_set_size, max(neighbors[first].size, neighbors[second].size)) {
      var candidates = Candidates(neighbors, first, second, size)
      while candidates.advance() {
        test = independence.run(table, first, second, candidates.set())
        if test.separates(significance) { record(edit witnesses, test) }
      }
    }

    for seen in witnesses {
      if seen.verdict() is some(verdict) {
        triples.push(Triple { first, middle: seen.middle, second, verdict })
      }
    }
  }

  triples
}

// The first separating test that had the middle column in its set, and the first that didn't.
type Witnesses { middle: Size, with_middle: Test? = none, without_middle: Test? = none }

fn record(edit witnesses: [Witnesses], test: Test) {
  for edit seen in witnesses {
    edit slot = if test.given.has(seen.middle) { seen.with_middle } else { seen.without_middle }
    if slot is none { slot = test }
  }
}

fn Witnesses.verdict(self) -> Verdict? {
  match (@with_middle, @without_middle) {
    (none, some(test)) => :collider(test)
    (some(test), none) => :not_collider(test)
    (some(one), some(other)) => :unclear(one, other)
    (none, none) => none
  }
}
