// Tables that are made from known causes.
import directlinks { Column, ColumnWithGaps, Graph, Options, Ordering, Table, learn }
import random

// On an exact table, this level removes a link only if no more than a rounding error is left.
pub const exact_level = 0.999_999_999_9

// A cause and its effect, by number.
pub type Cause = (Int, Int)

pub fn name_of(column: Int) -> Text { "{Char(u8(Int('a') + column))}" }

// Reads "a>b c>b" as two causes.
pub fn parse_causes(text: Str) -> List<Cause> {
  text.words().map(word => (Int(word[0] - 'a'), Int(word[2] - 'a')))
}

pub fn as_orderings(steps: [Cause]) -> List<Ordering> {
  steps.map(((a, b)) => Ordering { earlier: [name_of(a)], later: [name_of(b)] })
}

pub fn as_names(pairs: [Cause]) -> List<(Text, Text)> {
  pairs.map(((a, b)) => (name_of(a), name_of(b)))
}

// A table whose columns a, b, c and so on have exactly the correlations that the causes imply. Each
// column's noise is a different Walsh function, and those are uncorrelated with no sampling error.
pub fn exact_table(column_count: Size, causes: [Cause]) -> Table {
  Table(exact_columns(column_count, causes))
}

pub fn exact_columns(column_count: Size, causes: [Cause]) -> List<Column> {
  with_effects(List.filled_by(column_count, walsh), causes)
}

fn walsh(column: Int) -> List<F64> {
  List.filled_by(32, row => if u8(row & (column + 1)).count_ones() % 2 == 0 { 1.0 } else { -1.0 })
}

// An exact table for causes that are written as `parse_causes` reads them.
pub fn exact(text: Str) -> Table {
  causes = parse_causes(text)
  exact_table((causes.map(((from, to)) => max(from, to)).max() else 0) + 1, causes)
}

// Learns from such a table. In the orderings, a>b says that a comes before b.
pub fn learn_exact(causes: Str, orderings: Str = "", known_causes: Str = "") -> Graph {
  learn(exact(causes), exact_level, Options {
    orderings: as_orderings(parse_causes(orderings)),
    known_causes: as_names(parse_causes(known_causes)),
  })
}

// Causes with no loop among them, where each pair of columns has this chance of being linked.
pub fn random_causes(edit rng: random.Rng, column_count: Size, chance: F64) -> List<Cause> {
  var order = List.filled_by(column_count, column => column), causes = List<Cause>()
  rng.shuffle(edit order)
  for at, effect in order {
    for cause in order[..at] {
      if rng.chance(chance) { causes.push((cause, effect)) }
    }
  }

  causes
}

// Few rows from many causes, some of them hidden, so that tests often err and disagree.
pub fn noisy_columns(edit rng: random.Rng) -> List<Column> {
  (shown, hidden, row_count) = (rng.between(3, 7), rng.below(3), rng.between(5, 200))
  causes = random_causes(edit rng, shown + hidden, 0.4)
  sampled_columns(edit rng, shown + hidden, row_count, causes)[..shown]
}

// Independent rows with normal noise, from the same effects that `exact_columns` has.
pub fn sampled_columns(
  edit rng: random.Rng,
  column_count: Size,
  row_count: Size,
  causes: [Cause],
) -> List<Column> {
  noise = List.filled_by(column_count, _ => List.filled_by(row_count, _ => rng.normal()))
  with_effects(noise, causes)
}

// Blanks each of a column's values with this chance.
pub fn with_random_gaps(edit rng: random.Rng, column: Column, chance: F64) -> ColumnWithGaps {
  values = column.values.map(value => if rng.chance(chance) { none } else { some(value) })
  ColumnWithGaps { name: column.name, values }
}

// A noisy table, all that it was learned with, and the graph.
pub data Study { columns: List<Column>, table: Table, level: F64, options: Options, graph: Graph }

// What the caller knows is drawn with no regard to the causes, so the data often contradicts it.
// The known causes may also contradict each other or the orderings. Each of the options is
// sometimes left at its default.
pub fn noisy_study(edit rng: random.Rng, columns: List<Column>) -> Study {
  (table, level) = (Table(columns), if rng.chance(0.5) { 0.3 } else { 0.01 + rng.float() / 2.0 })
  var options = Options {}
  if rng.chance(0.7) { options.orderings = random_orderings(edit rng, table.names) }
  if rng.chance(0.5) { options.max_set_size = rng.below(6) }
  if rng.chance(0.5) {
    for _ in 0..=rng.below(4) {
      pair = rng.sample(table.names, 2)
      options.forbidden.push((pair[0], pair[1]))
    }
  }

  if rng.chance(0.35) {
    for _ in 0..=rng.below(5) {
      pair = rng.sample(table.names, 2)
      if not has_either_way(options.forbidden, pair[0], pair[1]) {
        options.known_causes.push((pair[0], pair[1]))
      }
    }
  }

  Study { columns, table, level, options, graph: learn(table, level, options) }
}

pub fn has_either_way(pairs: [(Text, Text)], a: Text, b: Text) -> Bool {
  pairs.has((a, b)) or pairs.has((b, a))
}

// Orderings between small groups, which may be empty, overlap or chain, but make no circle.
fn random_orderings(edit rng: random.Rng, names: [Text]) -> List<Ordering> {
  var order = copy names
  rng.shuffle(edit order)
  List.filled_by(1 + rng.below(5), _ => {
    cut = 1 + rng.below(order.size - 1)
    Ordering {
      earlier: order[..cut].filter(_ => rng.chance(1.0 / F64(cut))),
      later: order[cut..].filter(_ => rng.chance(1.0 / F64(order.size - cut))),
    }
  })
}

// A generated test gets few seeds, and most tables miss the rarer rules, so each seed makes many.
pub fn noisy_studies(seed: u32) -> List<Study> {
  var rng = random.new(seed)
  List.filled_by(15, _ => {
    columns = noisy_columns(edit rng)
    noisy_study(edit rng, columns)
  })
}

// Each earlier and later column of the orderings.
pub fn ordered_pairs(orderings: [Ordering]) -> List<(Text, Text)> {
  orderings.flat_map(
    ordering => ordering.earlier.flat_map(earlier => ordering.later.map(later => (earlier, later)))
  )
}

// Adds each cause's values to its effect's. The weights follow no pattern, so no paths cancel.
fn with_effects(noise: [List<F64>], causes: [Cause]) -> List<Column> {
  var values = copy noise, rng = random.new(0)
  weights = causes.map(_ => 0.5 + rng.float() / 2.0)

  // Each pass settles at least one more generation.
  for _ in noise {
    var next = copy noise
    for at, (from, to) in causes {
      for row, value in values[from] { next[to][row] += weights[at] * value }
    }

    values = next
  }

  List.filled_by(values.size, column => Column { name: name_of(column), values: values[column] })
}
