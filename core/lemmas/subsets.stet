// Why stepping through subsets in dictionary order misses none.
part of subsets

// Dictionary order, for lists of one size.
spec fn is_before(a: [Size], b: [Size]) -> Bool {
  any i in 0..min(a.size, b.size) {
    a[i] < b[i] and every j in 0..i { a[j] == b[j] }
  }
}

// If a subset's item `i` is at or past a position in the pool, each later one is further on still.
proof fn takes_room(set: [Size], pool: [Size], i: Int, position: Int) {
  claim if is_rising(pool)
      and is_subset(set, pool)
      and 0 <= i < set.size
      and 0 <= position <= pool.size
      and (position == 0 or pool[position - 1] < set[i]) {
    position + set.size - i <= pool.size
      and every j in i..set.size { pool[position + j - i] <= set[j] }
  }

  decreases set.size - i

  if 0 <= i < set.size { takes_room(set, pool, i + 1, position + 1) }
}

proof fn first_is_first(set: [Size], pool: [Size]) {
  require is_rising(pool) and is_subset(set, pool)
  claim set.size <= pool.size and (set == pool[..set.size] or is_before(pool[..set.size], set))

  takes_room(set, pool, 0, 0)
}

proof fn none_is_skipped(last: [Size], next: [Size], moved: Int, set: [Size]) {
  require last.size == next.size and set.size == next.size and 0 <= moved < next.size
  require last[moved] < next[moved] and every i in 0..moved { last[i] == next[i] }
  require every i in moved + 1..set.size { set[i] <= last[i] }
  require if last[moved] < set[moved] {
    every i in moved..set.size { next[i] <= set[i] }
  }

  claim is_before(last, set) == (set == next or is_before(next, set))
}

// A subset that leaves out one of the pool's columns is smaller than the pool.
pub proof fn is_smaller(set: [Size], pool: [Size], left_out: Size) {
  claim if is_rising(pool) and is_subset(set, pool) {
    set.size <= pool.size and (set.size < pool.size or set.has(left_out) or not pool.has(left_out))
  }

  takes_room(set, pool, 0, 0)
  if set.size == pool.size and pool.find(left_out) is some(at) { takes_room(set, pool, at, at + 1) }
}
