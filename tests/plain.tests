// A slow, plain version of the search for links. It shares no code with the package, and gets its
// partial correlations from the raw values, by regression.
import directlinks { Column, Options, Table, learn }
import random
import ./samples { Study, as_names, name_of, noisy_columns, noisy_studies }

pub fn dot(a: [F64], b: [F64]) -> F64 { List.filled_by(a.size, row => a[row] * b[row]).sum() }

// What's left of `values` after regressing it on vectors that are at right angles to each other.
pub fn residual(values: [F64], basis: [List<F64>]) -> List<F64> {
  var left = copy values
  for vector in basis {
    slope = dot(left, vector) / dot(vector, vector)
    for row, edit value in left { value -= slope * vector[row] }
  }

  left
}

pub fn p_value(columns: [Column], a: Int, b: Int, given: [Int]) -> F64 {
  row_count = columns[a].values.size
  var basis: List<List<F64>> = [List.filled(row_count, 1.0)]
  for column in given { basis.push(residual(columns[column].values, basis)) }
  (x, y) = (residual(columns[a].values, basis), residual(columns[b].values, basis))
  r = dot(x, y) / (dot(x, x) * dot(y, y)).sqrt()
  z = 0.5 * ((1.0 + r) / (1.0 - r)).ln() * F64(row_count - given.size - 3).sqrt()
  1.0 - (z.abs() / 2.0.sqrt()).erf()
}

pub fn every_set_of(column_count: Size) -> List<List<Int>> {
  numbers = List.filled_by(column_count, column => column)
  List.filled_by(1 << column_count, bits => numbers.filter(c => ((bits >> c) & 1) == 1))
}

// For each pair that's explained away, the best of the smallest sets that do it.
fn plain_removals(
  columns: [Column],
  level: F64,
  max_set_size: Int,
  forbidden: (Int, Int),
  known_causes: [(Int, Int)],
) -> Map<(Text, Text), List<Text>> {
  every_set = every_set_of(columns.size)
  var links = Set<(Int, Int)>(), removals = Map<(Text, Text), List<Text>>()
  for b in 0..columns.size {
    for a in 0..b {
      if (a, b) != forbidden { links.add((a, b)) }
    }
  }

  for size in 0..=min(max_set_size, columns[0].values.size - 4) {
    before = copy links
    for (a, b) in before {
      if known_causes.has((a, b)) or known_causes.has((b, a)) { continue }
      sets = every_set.filter(set => {
        set.size == size
          and not set.has(a)
          and not set.has(b)
          and [a, b].any(end => set.all(c => before.has((min(c, end), max(c, end)))))
      })

      if sets.max_by(set => p_value(columns, a, b, set)) is some(best)
          and p_value(columns, a, b, best) > level {
        _ = links.swap_remove((a, b))
        removals[(name_of(a), name_of(b))] = best.map(name_of)
      }
    }
  }

  removals
}

test "the removals and their sets are those of the plain version" (seed: u32) {
  var rng = random.new(seed)
  columns = noisy_columns(edit rng)
  (level, max_set_size) = (0.01 + rng.float() / 2.0, rng.below(5))
  known: List<(Int, Int)> = each([], [(0, 1)], [(2, 1), (1, 0)])
  options = Options { max_set_size, forbidden: [("a", "c")], known_causes: as_names(known) }
  graph = learn(Table(columns), level, options)
  found = Map.of(graph.removals, removal => ((removal.first, removal.second), removal.given))
  expect found == plain_removals(columns, level, max_set_size, (0, 2), known)
  expect graph.links.size + graph.removals.size + 1 == columns.size * (columns.size - 1) / 2
}

// The forbidden pairs that no small enough set of either column's neighbors separates.
fn plain_unexplained(study: Study) -> List<(Text, Text)> {
  Study { columns, level, options, graph, .. } = study
  limit = min(options.max_set_size, columns[0].values.size - 4)
  var found = List<(Text, Text)>()
  for a in 0..columns.size {
    for b in a + 1..columns.size {
      (first, second) = (name_of(a), name_of(b))
      if not options.forbidden.has((first, second)) and not options.forbidden.has((second, first)) {
        continue
      }

      sets = every_set_of(columns.size).filter(set => {
        set.size <= limit
          and [a, b].any(end => set.all(c => graph.link(name_of(end), name_of(c)) is not none))
      })

      if sets.all(set => p_value(columns, a, b, set) <= level) { found.push((first, second)) }
    }
  }

  found
}

test "the unexplained forbidden pairs are those of the plain version" (seed: u32) {
  for study in noisy_studies(seed) {
    expect study.graph.unexplained_forbidden == plain_unexplained(study)
  }
}
