// The finished search for links, which the triples and the warnings are all worked out from.
import ./skeleton { Pair, Skeleton }
import ./subsets { Candidates, is_near, is_rising }
import ./tables { Table }

// The links and removals, and how they were searched for.
pub type Search {
  pub readonly table: read Table,
  pub readonly significance: F64,
  pub readonly max_set_size: Size,
  pub readonly found: Skeleton,
  pub readonly neighbors: List<List<Size>>,  // Each column's, by the links that remain.
}
  claim is_finished(@table, @significance, @found)
  claim @neighbors.size == @table.names.size and skeleton.are_neighbors(@neighbors, @found.links)

pub fn Search.new(
  table: Table,
  significance: F64,
  max_set_size: Size,
  take found: Skeleton,
) -> Search {
  proved require is_finished(table, significance, found)

  neighbors = skeleton.neighbors_of(table.names.size, found.links)
  Search { table, significance, max_set_size, found, neighbors }
}

// Steps through the sets that `Search.tries` for two columns, once each and smallest first.
pub type NeighborSets {
  neighbors: [List<Size>],
  a: Size,
  b: Size,
  largest: Size,
  size: Size = 0,
  candidates: Candidates,  // The sets of that size.
}
  claim max(@a, @b) < @neighbors.size and @size <= @largest
  claim every near in @neighbors { is_rising(near) }
  claim every set: List<Size> {
    if @candidates.is_ahead(set) { set.size == @size and is_near(@neighbors, @a, @b, set) }
  }

pub fn Search.neighbor_sets(self, a: Size, b: Size) -> NeighborSets {
  proved require max(a, b) < @table.names.size
  claim every set: List<Size> { result.is_ahead(set) == @tries(a, b, set) }

  most_neighbors = max(@neighbors[a].size, @neighbors[b].size)
  prove every set: List<Size> {
    if is_near(@neighbors, a, b, set) { set.size <= most_neighbors }
  } by {
    // The set may be of either column's neighbors.
    subsets.is_smaller(set, @neighbors[a], b)
    subsets.is_smaller(set, @neighbors[b], a)
  }

  NeighborSets {
    neighbors: @neighbors,
    a,
    b,
    largest: min(@max_set_size, most_neighbors),
    candidates: Candidates(@neighbors, a, b, 0),
  }
}

// The set that `advance` stopped at.
pub fn NeighborSets.set(self) -> [Size] { @candidates.set() }

// Moves to the next set, or returns false if there are no more.
pub fn NeighborSets.advance(edit self) -> Bool {
  claim every set: List<Size> {
    (old self).is_ahead(set) == (result and (set == @set() or @is_ahead(set)))
  }

  claim if result {
    (old self).is_ahead(@set()) and every set: List<Size> {
      if @is_ahead(set) { @set().size <= set.size }
    }
  }

  while not @candidates.advance() {
    if @size == @largest { return false }
    @size += 1
    @candidates = Candidates(@neighbors, @a, @b, @size)
  }

  true
}

// The claims above are written in terms of these definitions.

// Whether a set is small enough, and is of either column's remaining neighbors.
pub spec fn Search.tries(self, a: Size, b: Size, set: [Size]) -> Bool {
  set.size <= @max_set_size and skeleton.is_neighbor_set(@found.links, a, b, set)
}

// Whether `advance` has yet to stop at this set.
pub spec fn NeighborSets.is_ahead(self, set: [Size]) -> Bool {
  @candidates.is_ahead(set) or (@size < set.size <= @largest and is_near(@neighbors, @a, @b, set))
}

// Whether each pair is just one of linked, removed by a real test, and forbidden.
pub spec fn is_finished(table: Table, significance: F64, found: Skeleton) -> Bool {
  opaque
  (every test in found.removals {
    skeleton.is_evidence(table, significance, test) and skeleton.has_proper_set(test)
  })
    and any forbidden: Set<Pair> {
      skeleton.is_partition(found, table.names.size, forbidden)
        and every (a, b) in forbidden { a < b < table.names.size }
    }
}
