// The sets of columns that are tried as explanations of a link.
part lemmas/subsets

// Steps through the sets of one size whose columns are all neighbors of `a` or all neighbors of
// `b`, leaving out those two, and stops at each once. If anything separates them, the direct causes
// of one of them do, so no other set needs trying.
pub type Candidates {
  subsets: Subsets,        // Of the neighbors of `a`, and then those of `b`.
  other_pool: List<Size>,  // The other column's neighbors.
  is_at_b: Bool = false,
}
  claim is_rising(@other_pool)

// Each list of neighbors has to be sorted, and then each set is.
pub fn Candidates.new(neighbors: [List<Size>], a: Size, b: Size, size: Size) -> Candidates {
  require max(a, b) < neighbors.size
  proved require every near in neighbors { is_rising(near) }
  claim every set: List<Size> {
    result.is_ahead(set) == (set.size == size and is_near(neighbors, a, b, set))
  }

  // Every pair of columns is tried with the empty set, so don't copy their neighbors for that.
  var near_a = List<Size>(), near_b = List<Size>()
  if size > 0 {
    near_a = neighbors[a].filter(column => column != a and column != b)
    near_b = neighbors[b].filter(column => column != a and column != b)
  }

  Candidates { subsets: Subsets(near_a, size), other_pool: near_b }
}

// The set that `advance` stopped at.
pub fn Candidates.set(self) -> [Size] { @subsets.chosen }

// Moves to the next set, or returns false if there are no more.
pub fn Candidates.advance(edit self) -> Bool {
  claim if result { (old self).is_ahead(@set()) }
  claim every set: List<Size> {
    (old self).is_ahead(set) == (result and (set == @set() or @is_ahead(set)))
  }

  if not @is_at_b {
    if @subsets.advance() { return true }
    swap(edit @subsets.pool, edit @other_pool)
    @subsets.has_started = false
    @is_at_b = true
  }

  while @subsets.advance() {
    invariant every set: List<Size> { (old self).is_ahead(set) == @is_ahead(set) }

    if not @subsets.chosen.all(column => has_sorted(@other_pool, column)) { return true }
  }

  false
}

// Whether `advance` has yet to stop at this set.
pub spec fn Candidates.is_ahead(self, set: [Size]) -> Bool {
  if @is_at_b {
    @subsets.is_ahead(set) and not is_subset(set, @other_pool)
  } else {
    @subsets.is_ahead(set)
      or (set.size == @subsets.size
        and is_subset(set, @other_pool)
        and not is_subset(set, @subsets.pool))
  }
}

pub fn has_sorted<T: Plain + Ordered>(items: [T], item: T) -> Bool {
  claim if is_rising(items) { result == items.has(item) }

  items.get(items.partition_point(other => other < item)) == item
}

// Steps through each choice of `size` items from a pool, in dictionary order.
type Subsets {
  pool: List<Size>,
  size: Size,
  has_started: Bool = false,
  positions: List<Size> = [],  // Where the chosen items are in the pool.
  chosen: List<Size> = [],
}
  claim is_rising(@pool)
  claim if @has_started {
    @positions.size == @size
      and @chosen.size == @size
      and is_rising(@positions)
      and every i, position in @positions {
        position <= @pool.size - @size + i and @chosen[i] == @pool[position]
      }
  }

fn Subsets.new(take pool: List<Size>, size: Size) -> Subsets {
  proved require is_rising(pool)

  Subsets { pool, size }
}

fn Subsets.advance(edit self) -> Bool {
  claim @pool == old @pool and @size == old @size
  claim if result { (old self).is_ahead(@chosen) }
  claim if not result { identical(self, old self) }
  claim every set: List<Size> {
    (old self).is_ahead(set) == (result and (set == @chosen or @is_ahead(set)))
  }

  if not @has_started {
    prove every set: List<Size> {
      if is_subset(set, @pool) {
        set.size <= @pool.size and (set == @pool[..set.size] or is_before(@pool[..set.size], set))
      }
    } by {
      first_is_first(set, @pool)
    }

    if @size > @pool.size { return false }
    @positions = List.filled_by(@size, i => i)
    @chosen = copy @pool[..@size]
    @has_started = true
    return true
  }

  // Advance the last position that has room, and pack the later ones in behind it.
  spare = @pool.size - @size
  var settled = @size
  while settled > 0 and @positions[settled - 1] == spare + settled - 1 {
    invariant every i in settled..@size { @positions[i] == spare + i }

    settled -= 1
  }

  // No set has a later item in any of the positions that have no room.
  prove every set: List<Size> {
    every i in settled..@size {
      if is_subset(set, @pool) and set.size == @size { set[i] <= @chosen[i] }
    }
  } by {
    takes_room(set, @pool, i, @positions[i] + 1)
  }

  if settled == 0 { return false }
  moved = settled - 1
  start = @positions[moved] + 1
  for i in moved..@size {
    invariant @positions.size == @size and @chosen.size == @size
    invariant every j in 0..moved {
      @positions[j] == (old @positions)[j] and @chosen[j] == (old @chosen)[j]
    }

    invariant every j in moved..i {
      @positions[j] == start + j - moved and @chosen[j] == @pool[start + j - moved]
    }

    @positions[i] = start + i - moved
    @chosen[i] = @pool[@positions[i]]
  }

  prove every set: List<Size> {
    if is_subset(set, @pool) and set.size == @size {
      is_before(old @chosen, set) == (set == @chosen or is_before(@chosen, set))
    }
  } by {
    takes_room(set, @pool, moved, start)
    none_is_skipped(old @chosen, @chosen, moved, set)
  }

  true
}

spec fn Subsets.is_ahead(self, set: [Size]) -> Bool {
  set.size == @size and is_subset(set, @pool) and (not @has_started or is_before(@chosen, set))
}

// Whether a list is sorted, and has no repeats.
pub spec fn is_rising<T: Exact + Ordered>(items: [T]) -> Bool {
  every i in 0..items.size {
    every j in 0..i { items[j] < items[i] }
  }
}

// Whether these are some of the pool's columns, sorted and with no repeats.
pub spec fn is_subset(set: [Size], pool: [Size]) -> Bool {
  is_rising(set) and every column in set { pool.has(column) }
}

// Whether a set is made of one column's neighbors or the other's, and has neither of the two.
pub spec fn is_near(neighbors: [List<Size>], a: Size, b: Size, set: [Size]) -> Bool {
  max(a, b) < neighbors.size
    and not set.has(a)
    and not set.has(b)
    and (is_subset(set, neighbors[a]) or is_subset(set, neighbors[b]))
}
