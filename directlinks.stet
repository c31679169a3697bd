// Learns which columns of a numeric table are directly linked, by the order-independent PC
// algorithm.

pub module

import ./core/evidence
import ./core/independence
import ./core/problems
import ./core/tables

pub type Column = tables.Column
pub type Table = tables.Table
pub type TableError = tables.TableError
pub type Problem = problems.Problem
pub type Test = evidence.Test

// Tests whether columns `a` and `b` are still related once those in `given` are accounted for.
pub fn test_independence(table: Table, a: Str, b: Str, given: [Text] = []) -> Test fails Problem {
  (x, y) = (table.number_of(a), table.number_of(b))
  others = given.map(name => table.number_of(name)).sorted()
  var seen = Set<Size>()
  for column in [x, y] + others {
    if not seen.add(column) { fail :repeated_column(table.names[column]) }
  }

  evidence.name_test(table, independence.run(table, min(x, y), max(x, y), others))
}
