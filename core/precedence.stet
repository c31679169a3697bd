// Which columns have to come before which, given some steps from an earlier column to a later one.
import graph

// An earlier column and a later one.
pub type Step = (Size, Size)

pub type Precedence {
  // Whether steps lead from the row's column to the other. Each column leads to itself.
  reaches: List<List<Bool>>,
  // Each column's steps, apart from those that were already implied when they were added.
  successors: List<List<Int>>,
}
  claim every row in @reaches { row.size == @reaches.size }
  claim every a in 0..@reaches.size { @reaches[a][a] }
  claim every a in 0..@reaches.size {
    every b in 0..@reaches.size {
      every c in 0..@reaches.size {
        if @reaches[a][b] and @reaches[b][c] { @reaches[a][c] }
      }
    }
  }

pub fn Precedence.new(column_count: Size) -> Precedence {
  claim result.column_count() == column_count

  Precedence {
    reaches: List.filled_by(column_count, a => List.filled_by(column_count, b => a == b)),
    successors: List.filled(column_count, List<Int>()),
  }
}

pub fn Precedence.column_count(self) -> Size { @reaches.size }

pub fn Precedence.leads(self, from: Size, to: Size) -> Bool {
  claim result == @has_path(from, to)

  @reaches[from][to]
}

// The same for claims, with an answer even for a number that isn't a column's.
pub spec fn Precedence.has_path(self, from: Int, to: Int) -> Bool {
  0 <= from < @reaches.size and 0 <= to < @reaches.size and @reaches[from][to]
}

// Whether this has every path that `other` has.
pub spec fn Precedence.extends(self, other: Precedence) -> Bool {
  @reaches.size == other.reaches.size and every a in 0..@reaches.size {
    every b in 0..@reaches.size {
      if other.has_path(a, b) { @has_path(a, b) }
    }
  }
}

// Adds a step, even one that closes a loop.
pub fn Precedence.add(edit self, earlier: Size, later: Size) {
  claim @extends(old self) and @has_path(earlier, later)

  // The only new paths are those through the step.
  claim every a in 0..@column_count() {
    every b in 0..@column_count() {
      @has_path(a, b)
        == ((old self).has_path(a, b)
          or ((old self).has_path(a, earlier) and (old self).has_path(later, b)))
    }
  }

  if @leads(earlier, later) { return }
  @successors[earlier].push(later)
  onward = copy @reaches[later]
  for at, edit row in @reaches {
    invariant every a in 0..@reaches.size {
      every b in 0..@reaches.size {
        @reaches[a][b]
          == ((old @reaches)[a][b] or (a < at and (old @reaches)[a][earlier] and onward[b]))
      }
    }

    if row[earlier] and not row[later] { include(edit row, onward) }
  }
}

fn include(edit row: [Bool], others: [Bool]) {
  require row.size == others.size
  claim every column in 0..row.size { row[column] == ((old row)[column] or others[column]) }

  for column in 0..row.size { row[column] = row[column] | others[column] }
}

// The steps that lead from one column to another, which it has to lead to.
pub fn Precedence.path(self, from: Size, to: Size) -> List<Step> {
  if from == to { return [] }
  columns = graph.Graph.of_lists(@successors).shortest_path(from, column => column == to)
    else panic("`from` leads to `to`")
  List.filled_by(columns.size - 1, at => (columns[at], columns[at + 1]))
}
