// Which columns have to come before which, given some steps from an earlier column to a later one.

// An earlier column and a later one.
pub type Step = (Size, Size)

pub type Precedence {
  // Whether steps lead from the row's column to the other. Each column leads to itself.
  reaches: List<List<Bool>>,
  // Each column's steps, apart from those that were already implied when they were added.
  successors: List<List<Size>>,
}
  claim every row in @reaches { row.size == @reaches.size }
  claim @successors.size == @reaches.size
  claim every a in 0..@reaches.size { @reaches[a][a] }
  claim every a, later in @successors {
    every b in later { b < @reaches.size and @reaches[a][b] }
  }
  claim every a in 0..@reaches.size {
    every b in 0..@reaches.size {
      every c in 0..@reaches.size {
        if @reaches[a][b] and @reaches[b][c] { @reaches[a][c] }
      }
    }
  }

pub fn Precedence.new(column_count: Size) -> Precedence {
  claim result.column_count() == column_count
  claim every step: Step { not result.has_step(step) }

  Precedence {
    reaches: List.filled_by(column_count, a => List.filled_by(column_count, b => a == b)),
    successors: List.filled(column_count, List<Size>()),
  }
}

pub fn Precedence.column_count(self) -> Size { @reaches.size }

pub fn Precedence.leads(self, from: Size, to: Size) -> Bool {
  claim result == @has_path(from, to)

  @reaches[from][to]
}

// The same for claims, with an answer even for a number that isn't a column's.
pub spec fn Precedence.has_path(self, from: Int, to: Int) -> Bool {
  0 <= from < @reaches.size and 0 <= to < @reaches.size and @reaches[from][to]
}

// Whether this step was added, and wasn't already implied.
pub spec fn Precedence.has_step(self, step: Step) -> Bool {
  step.0 < @successors.size and @successors[step.0].has(step.1)
}

// Whether this has every path that `other` has.
pub spec fn Precedence.extends(self, other: Precedence) -> Bool {
  @reaches.size == other.reaches.size and every a in 0..@reaches.size {
    every b in 0..@reaches.size {
      if other.has_path(a, b) { @has_path(a, b) }
    }
  }
}

// Adds a step, even one that closes a loop.
pub fn Precedence.add(edit self, earlier: Size, later: Size) {
  claim @extends(old self) and @has_path(earlier, later)

  claim every step: Step {
    @has_step(step)
      == ((old self).has_step(step)
        or (step == (earlier, later) and not (old self).has_path(earlier, later)))
  }

  // The only new paths are those through the step.
  claim every a in 0..@column_count() {
    every b in 0..@column_count() {
      @has_path(a, b)
        == ((old self).has_path(a, b)
          or ((old self).has_path(a, earlier) and (old self).has_path(later, b)))
    }
  }

  if @leads(earlier, later) { return }
  @successors[earlier].push(later)
  onward = copy @reaches[later]
  for at, edit row in @reaches {
    invariant every a in 0..@reaches.size {
      every b in 0..@reaches.size {
        @reaches[a][b]
          == ((old @reaches)[a][b] or (a < at and (old @reaches)[a][earlier] and onward[b]))
      }
    }

    if row[earlier] and not row[later] { include(edit row, onward) }
  }
}

fn include(edit row: [Bool], others: [Bool]) {
  require row.size == others.size
  claim every column in 0..row.size { row[column] == ((old row)[column] or others[column]) }

  for column in 0..row.size { row[column] = row[column] | others[column] }
}

// The fewest steps that lead from one column to another, which it has to lead to.
pub fn Precedence.path(self, from: Size, to: Size) -> List<Step> {
  claim lead(result, from, to) and every step in result { @has_step(step) }

  // A breadth-first search, among just the columns that lead on to `to`.
  var trails: List<(Size, List<Step>)> = [(from, [])]
  var is_seen = List.filled_by(@reaches.size, column => column == from)
  for at in 0..@reaches.size {
    invariant every (end, steps) in trails {
      lead(steps, from, end) and every step in steps { @has_step(step) }
    }

    (column, steps) = copy trails[at]
    if column == to { return steps }
    for next in @successors[column] {
      if @leads(next, to) and not is_seen[next] {
        is_seen[next] = true
        trails.push((next, steps + [(column, next)]))
      }
    }
  }

  panic("`from` leads to `to`")
}

// A ranking gives each column a number, which is higher for later ones.
pub spec fn is_forward(ranking: [Int], from: Int, to: Int) -> Bool {
  0 <= from < ranking.size and 0 <= to < ranking.size and ranking[from] < ranking[to]
}

pub spec fn are_forward(ranking: [Int], steps: [Step]) -> Bool {
  every (from, to) in steps { is_forward(ranking, from, to) }
}

// Whether these steps force one column to be the other, or to come before it.
pub spec fn lead(steps: [Step], from: Int, to: Int) -> Bool {
  every ranking: List<Int> {
    if are_forward(ranking, steps) { from == to or is_forward(ranking, from, to) }
  }
}
