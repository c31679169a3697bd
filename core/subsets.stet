// The sets of columns that are tried as explanations of a link.

// Visits, once each, the sets of `size` columns that are all neighbors of `a` or all neighbors of
// `b`, leaving out those two. If anything separates them, the direct causes of one of them do, so
// no other set needs trying. Each list of neighbors has to be sorted, and then each set is.
pub fn each_candidate<E>(
  neighbors: [List<Size>],
  a: Size,
  b: Size,
  size: Size,
  visit: fn([Size]) fails E,
) fails E {
  if size == 0 { return visit([]) }
  near_a = neighbors[a].filter(column => column != b)
  near_b = neighbors[b].filter(column => column != a)
  each_subset(near_a, size, visit)
  each_subset(near_b, size, set => {
    if not set.all(column => has_sorted(near_a, column)) { visit(set) }
  })
}

pub fn has_sorted(columns: [Size], column: Size) -> Bool {
  columns.get(columns.partition_point(other => other < column)) == column
}

// Visits each choice of `size` items from `pool`, in dictionary order.
fn each_subset<E>(pool: [Size], size: Size, visit: fn([Size]) fails E) fails E {
  if size > pool.size { return }
  spare = pool.size - size
  var positions = List.filled_by(size, i => i), chosen = copy pool[..size]
  loop {
    visit(chosen)

    // Advance the last position that has room, and pack the later ones in behind it.
    var settled = size
    while settled > 0 and positions[settled - 1] == spare + settled - 1 { settled -= 1 }
    if settled == 0 { return }
    moved = settled - 1
    start = positions[moved] + 1
    for i in moved..size {
      positions[i] = start + i - moved
      chosen[i] = pool[positions[i]]
    }
  }
}

// Whether a list is sorted, and has no repeats.
pub spec fn is_rising<T: Exact + Ordered>(items: [T]) -> Bool {
  every i in 0..items.size {
    every j in 0..i { items[j] < items[i] }
  }
}
