// Which columns have to come before which, given some steps from an earlier column to a later one.
import graph

// An earlier column and a later one.
pub type Step = (Size, Size)

pub type Precedence {
  // Whether steps lead from the row's column to the other. Each column leads to itself.
  reaches: List<List<Bool>>,
  // Each column's steps, apart from those that were already implied when they were added.
  successors: List<List<Int>>,
}

pub fn Precedence.new(column_count: Size) -> Precedence {
  Precedence {
    reaches: List.filled_by(column_count, a => List.filled_by(column_count, b => a == b)),
    successors: List.filled(column_count, List<Int>()),
  }
}

pub fn Precedence.column_count(self) -> Size { @reaches.size }

pub fn Precedence.leads(self, from: Size, to: Size) -> Bool { @reaches[from][to] }

// Adds a step, even one that closes a loop.
pub fn Precedence.add(edit self, earlier: Size, later: Size) {
  if @leads(earlier, later) { return }
  @successors[earlier].push(later)
  onward = copy @reaches[later]
  for edit row in @reaches {
    if row[earlier] and not row[later] { include(edit row, onward) }
  }
}

fn include(edit row: [Bool], others: [Bool]) {
  require row.size == others.size

  for column in 0..row.size { row[column] = row[column] | others[column] }
}

// The steps that lead from one column to another, which it has to lead to.
pub fn Precedence.path(self, from: Size, to: Size) -> List<Step> {
  if from == to { return [] }
  columns = graph.Graph.of_lists(@successors).shortest_path(from, column => column == to)
    else panic("`from` leads to `to`")
  List.filled_by(columns.size - 1, at => (columns[at], columns[at + 1]))
}
