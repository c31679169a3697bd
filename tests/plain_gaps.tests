// A slow, plain version of learning from a table with gaps. For each test, it copies out the rows
// that are complete, and runs the regression in plain.tests on them.
import directlinks {
  Column, ColumnWithGaps, Graph, Options, SkippedTest, SparseTriple, Table, Test, learn,
  test_independence,
}
import random
import ./answers { cases_of }
import ./plain { dot, every_set_of, p_value, residual }
import ./samples { name_of, noisy_columns, random_causes, sampled_columns, with_random_gaps }

type Pair = (Int, Int)

// Gaps of every density. Sometimes one column is often flat, and another is a total.
fn gappy_columns(edit rng: random.Rng) -> List<ColumnWithGaps> {
  var whole = copy noisy_columns(edit rng).first_items(5)
  if rng.chance(0.3) {
    whole[2].values = whole[2].values.map(value => max(value, 1.0))
  }

  var columns = whole.map(column => {
    chance = [0.0, 0.0, 0.05, 0.2, 0.5, 0.7][rng.below(6)]
    with_random_gaps(edit rng, column, chance)
  })

  if rng.chance(0.3) {
    (a, b) = (whole[0].values, whole[1].values)
    values = List.filled_by(a.size, row => if row % 5 == 0 { none } else { some(a[row] + b[row]) })
    columns.push(ColumnWithGaps { name: name_of(columns.size), values })
    columns[0].values[0] = a[0]  // So the total has a gap in a row that counts.
  }

  columns
}

// Just these columns, on the rows where they all have values.
fn complete(columns: [ColumnWithGaps], chosen: [Int]) -> List<Column> {
  rows = List
    .filled_by(columns[0].values.size, row => row)
    .filter(row => chosen.all(column => columns[column].values[row] is not none))
  chosen.map(column => Column {
    name: columns[column].name,
    values: rows.filter_map(row => columns[column].values[row]),
  })
}

fn rows_left(columns: [ColumnWithGaps], chosen: [Int]) -> Size {
  complete(columns, chosen)[0].values.size
}

fn can_run(columns: [Column]) -> Bool {
  ones = List.filled(columns[0].values.size, 1.0)
  if ones.size < 4 + columns.size - 2 { return false }
  var basis: List<List<F64>> = [ones]
  for Column { values, .. } in columns {
    (centered, left) = (residual(values, [ones]), residual(values, basis))
    if values.min() == values.max() or dot(left, left) < 1e-12 * dot(centered, centered) {
      return false
    }

    basis.push(left)
  }

  true
}

// A test's p-value, or none if it's skipped. None of these tables is refused by a test that has
// lost no rows.
fn p_unless_skipped(columns: [ColumnWithGaps], pair: Pair, set: [Int]) -> F64? {
  used = complete(columns, [pair.0, pair.1] + set)
  share = F64(used[0].values.size) / F64(rows_left(columns, [pair.0, pair.1]))
  if not can_run(used) or share < 0.5 { return none }
  p_value(used, 0, 1, List.filled_by(set.size, at => at + 2))
}

// The sets of either column's neighbors, by size and then by names.
fn sets_near(column_count: Size, links: [Pair], pair: Pair, limit: Int) -> List<List<Int>> {
  ends = [pair.0, pair.1]
  sets = every_set_of(column_count).filter(set => {
    set.size <= limit
      and ends.all(end => not set.has(end))
      and ends.any(end => set.all(other => links.has((min(end, other), max(end, other)))))
  })

  sets.sorted_by(set => (set.size, set[..]))
}

fn names_of(pair: Pair) -> (Text, Text) { (name_of(pair.0), name_of(pair.1)) }

fn all_pairs(column_count: Size) -> List<Pair> {
  every_set_of(column_count).filter(set => set.size == 2).map(set => (set[0], set[1])).sorted()
}

type Study {
  columns: List<ColumnWithGaps>,
  level: F64,
  limit: Int,
  forbidden: List<Pair>,
  known: List<Pair>,  // Those in which one column is a known cause of the other.
  graph: Graph,
}

// Checks which pairs are refused as untestable, and learns again with those forbidden too.
fn gappy_study(edit rng: random.Rng) -> Study? {
  columns = gappy_columns(edit rng)
  table = Table.with_gaps(columns) catch error {
    expect error is :too_few_values(_, _) | :constant(_)
    return none
  }

  (level, max_set_size) = (0.01 + rng.float() / 2.0, rng.below(5))
  pairs = all_pairs(columns.size)
  var forbidden = pairs.filter(_ => rng.chance(0.1))
  share_known = if rng.chance(0.25) { 0.3 } else { 0.0 }
  known = pairs.filter(pair => not forbidden.has(pair) and rng.chance(share_known))
  known_causes = known.map(((a, b)) => names_of(if rng.chance(0.5) { (a, b) } else { (b, a) }))
  untestable = pairs.filter(pair => {
    not forbidden.has(pair) and not known.has(pair) and p_unless_skipped(columns, pair, []) is none
  })

  if not untestable.is_empty() {
    expect learn(table, level, Options {
      forbidden: forbidden.map(names_of),
      known_causes,
      max_set_size,
    }) fails :untestable_pairs(named) and named == untestable.map(names_of)

    forbidden = (forbidden + untestable).sorted()
  }

  counted = List
    .filled_by(columns[0].values.size, row => row)
    .count(row => columns.any(column => column.values[row] is not none))
  expect table.row_count == counted
  graph =
    learn(table, level, Options { forbidden: forbidden.map(names_of), known_causes, max_set_size })
  Study { columns, level, limit: min(max_set_size, counted - 4), forbidden, known, graph }
}

fn gappy_studies(seed: u32) -> List<Study> {
  var rng = random.new(seed)
  [0; 4].filter_map(_ => gappy_study(edit rng))
}

// Checks each removal, and returns the links. A total and its parts make sets that tie, so a
// removal is known by the size of its set and its p-value.
fn plain_links(study: Study) -> List<Pair> {
  Study { columns, level, limit, forbidden, known, graph } = study
  var links = all_pairs(columns.size).filter(pair => not forbidden.has(pair))
  for size in 0..=limit {
    before = copy links
    for pair in before {
      if known.has(pair) { continue }
      sets = sets_near(columns.size, before, pair, size).filter(set => set.size == size)
      best = sets.filter_map(set => p_unless_skipped(columns, pair, set)).max() else continue
      if best <= level { continue }
      links.retain(link => link != pair)
      removal = graph.removal(name_of(pair.0), name_of(pair.1)) else panic("it's removed")
      expect removal.given.size == size and removal.p_value.is_near(best, 1e-7)
    }
  }

  links
}

test "with gaps, the links and the warnings are those of the plain version" (seed: u32) {
  for study in gappy_studies(seed) {
    Study { columns, level, limit, forbidden, known, graph } = study
    links = plain_links(study)
    expect graph.links.map(link => (link.first, link.second)) == links.map(names_of)

    unexplained = forbidden.filter(
      pair => sets_near(columns.size, links, pair, limit)
        .all(set => not (p_unless_skipped(columns, pair, set) is some(p) and p > level))
    )
    expect graph.unexplained_forbidden == unexplained.map(names_of)

    expect graph.not_fully_tested == links.filter_map(pair => {
      if known.has(pair) { return none }
      sets = sets_near(columns.size, links, pair, limit)
      set = try sets.first_where(one => p_unless_skipped(columns, pair, one) is none)
      SkippedTest {
        first: name_of(pair.0),
        second: name_of(pair.1),
        given: set.map(name_of),
        row_count: rows_left(columns, [pair.0, pair.1] + set),
        shared_row_count: rows_left(columns, [pair.0, pair.1]),
      }
    })
  }
}

fn cited_tests(graph: Graph) -> List<Test> {
  behind_arrows = cases_of(graph).filter_map(arrow => match arrow.rule {
    :collider(test) | :avoids_collider(test) => some(test)
    :known_cause | :known_order | :avoids_cycle => none
  })

  unclear = graph.unclear_triples.flat_map(triple => [triple.with_middle, triple.without_middle])
  graph.removals + behind_arrows + unclear
}

// The sets that a triple with these ends is judged by.
fn separating_sets(study: Study, links: [Pair], ends: Pair) -> List<List<Int>> {
  var sets = sets_near(study.columns.size, links, ends, study.limit)
    .filter(set => p_unless_skipped(study.columns, ends, set) is some(p) and p > study.level)
  if study.graph.removal(name_of(ends.0), name_of(ends.1)) is some(test) {
    sets.push(numbers_of(test.given))
  }

  sets
}

test "the triples with too few rows are those of the plain version" (seed: u32) {
  for study in gappy_studies(seed) {
    (columns, links) = (study.columns, plain_links(study))
    var expected = List<SparseTriple>()
    for middle in 0..columns.size {
      for (a, b) in all_pairs(columns.size) {
        is_triple = not links.has((a, b))
          and [a, b].all(end => links.has((min(end, middle), max(end, middle))))
        if not is_triple { continue }
        sets = separating_sets(study, links, (a, b))
        (kept, shared) = (rows_left(columns, [a, b, middle]), rows_left(columns, [a, b]))
        if sets.is_empty() or sets.any(set => set.has(middle)) or 2 * kept >= shared { continue }
        expected.push(SparseTriple {
          middle: name_of(middle),
          first: name_of(a),
          second: name_of(b),
          row_count: kept,
          shared_row_count: shared,
        })
      }
    }

    expect study.graph.sparse_triples == expected
  }
}

fn numbers_of(names: [Text]) -> List<Int> { names.map(name => Int(name[0] - 'a')) }

fn expect_numbers_of_complete_rows(columns: [ColumnWithGaps], test: Test) {
  table = Table(complete(columns, numbers_of([test.first, test.second] + test.given)))
  alone = test_independence(table, test.first, test.second, test.given)
  expect test.row_count == table.row_count
  expect test.correlation.is_near(alone.correlation, 1e-9)
  expect test.p_value.is_near(alone.p_value, 1e-9)
}

test "a cited test isn't one that's skipped, and has the numbers of its complete rows" (seed: u32) {
  for Study { columns, graph, .. } in gappy_studies(seed) {
    for test in cited_tests(graph) {
      ends = numbers_of([test.first, test.second])
      expect p_unless_skipped(columns, (ends[0], ends[1]), numbers_of(test.given)) is not none
      expect_numbers_of_complete_rows(columns, test)
    }
  }
}

test "a test is unmoved by units, offsets and wild values in the rows that it loses" {
  (scale, offset) = each((1.0, 0.0), (1e-300, 0.0), (1e290, 0.0), (1.0, 1e12))
  wild = each(0.0, 3.0, 30.0, 1e4, 1e6, 1e9, 1e17) * scale + offset
  var rng = random.new(1)
  var columns = List.filled_by(3, column => ColumnWithGaps {
    name: name_of(column),
    values: List.filled_by(40, _ => some(rng.normal() * scale + offset)),
  })

  (columns[0].values[0], columns[0].values[1]) = (wild, each(wild, -wild, F64.max_value()))
  (columns[2].values[0], columns[2].values[1]) = (none, none)
  table = Table.with_gaps(columns)
  expect_numbers_of_complete_rows(columns, test_independence(table, "a", "b", ["c"]))
  expect_numbers_of_complete_rows(columns, test_independence(table, "a", "c"))
}

test "with gaps too, reordering the columns changes nothing" (seed: u32) {
  var rng = random.new(seed), columns = gappy_columns(edit rng)
  table = Table.with_gaps(columns) catch _ { return }
  rng.shuffle(edit columns)
  expect Table.with_gaps(columns) == table
}

// Only a plain relation keeps the shared sums' numbers, so here all the columns move together. They
// have many rows with several gaps, and sometimes more rows than are counted in one block.
test "any test, however strong its relation, has the numbers of its complete rows" (seed: u32) {
  var rng = random.new(seed)
  row_count = [100, 200, 1100][rng.below(3)]
  whole = sampled_columns(edit rng, 6, row_count, random_causes(edit rng, 6, 1.0))
  columns = whole.map(column => {
    chance = [0.0, 0.05, 0.3][rng.below(3)]
    with_random_gaps(edit rng, column, chance)
  })

  table = Table.with_gaps(columns)
  for size in 2..=6 {
    for _ in 0..4 {
      names = rng.sample(table.names, size)
      if not can_run(complete(columns, numbers_of(names))) { continue }
      expect_numbers_of_complete_rows(
        columns,
        test_independence(table, names[0], names[1], names[2..]),
      )
    }
  }
}
