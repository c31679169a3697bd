// The finished search for links, which the triples and the warnings are all worked out from.
import ./skeleton { Pair, Skeleton }
import ./tables { Table }

// The links and removals, and how they were searched for.
pub type Search {
  pub readonly table: read Table,
  pub readonly significance: F64,
  pub readonly max_set_size: Size,
  pub readonly found: Skeleton,
  pub readonly neighbors: List<List<Size>>,  // Each column's, by the links that remain.
}
  claim is_finished(@table, @significance, @found)
  claim @neighbors.size == @table.names.size and skeleton.are_neighbors(@neighbors, @found.links)

pub fn Search.new(
  table: Table,
  significance: F64,
  max_set_size: Size,
  take found: Skeleton,
) -> Search {
  proved require is_finished(table, significance, found)

  neighbors = skeleton.neighbors_of(table.names.size, found.links)
  Search { table, significance, max_set_size, found, neighbors }
}

// Whether each pair is just one of linked, removed by a real test, and forbidden.
pub spec fn is_finished(table: Table, significance: F64, found: Skeleton) -> Bool {
  opaque
  (every test in found.removals { skeleton.is_evidence(table, significance, test) })
    and any forbidden: Set<Pair> {
      skeleton.is_partition(found, table.names.size, forbidden)
        and every (a, b) in forbidden { a < b < table.names.size }
    }
}
