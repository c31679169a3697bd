// Finds where gaps keep a pair of columns from being tested.
import ./independence { is_skipped }
import ./problems { Problem }
import ./skeleton { Pair }
import ./tables { Table }

// Fails if some pair can't even be tested alone. Its link would remain with no evidence at all.
pub fn check_pairs(table: Table, forbidden: Set<Pair>) fails Problem {
  if not table.has_gaps() { return }
  untestable = skeleton.allowed_pairs(table.names.size, forbidden)
    .filter(((a, b)) => is_skipped(table, a, b, []))
  if untestable.is_empty() { return }
  fail :untestable_pairs(untestable.map(((a, b)) => (table.names[a], table.names[b])))
}
