// Checks that the assumptions are enough. Each sample comes from known causes, so each assumption
// is either true or false of it, and a graph can only be wrong if one that it lists is false.
import directlinks { Assumption, Column, Options, Table, Test, learn, test_independence }
import random
import ./answers { arrows_of }
import ./samples {
  Cause, as_names, as_orderings, exact_columns, exact_level, name_of, random_causes,
  sampled_columns, with_random_gaps,
}

type World {
  causes: List<(Text, Text)>,  // Among the table's columns.
  order: List<Text>,           // When each column really happens, earliest first.
  has_hidden_cause: Bool,
  table: Table,
  level: F64,
  options: Options,
  tests: List<CheckedTest>,  // Of every pair, with every set.
}

type CheckedTest { test: Test, is_really_related: Bool, is_skipped: Bool }

const shown = 5

// Each thing that can go wrong is rare, so that it's often the only one.
fn random_world(edit rng: random.Rng, has_gaps: Bool) -> World {
  steps = random_causes(edit rng, shown, 1.0)
  causes = steps.filter(_ => rng.chance(0.3))
  hidden: List<Cause> = if rng.chance(0.1) { [(shown, 0), (shown, 1)] } else { [] }
  row_count = if not has_gaps and rng.chance(0.1) { 30 } else { 1000 }
  columns = sampled_columns(edit rng, shown + 1, row_count, causes + hidden)[..shown]
  table = if has_gaps { with_sparse_column(edit rng, columns) } else { Table(columns) }
  ideal = Table(exact_columns(shown + 1, causes + hidden)[..shown])

  var options = Options { orderings: as_orderings(steps.filter(_ => rng.chance(0.1))) }
  if rng.chance(0.1) { options.orderings = as_orderings([(1, 0)]) }
  if rng.chance(0.1) { options.forbidden = [("b", "c")] }
  if rng.chance(0.1) { options.max_set_size = rng.below(2) }
  if options.forbidden.is_empty() and rng.chance(0.3) {
    options.known_causes = as_names(causes.filter(_ => rng.chance(0.5)))
    if rng.chance(0.3) { options.known_causes.push(("d", "e")) }
  }

  World {
    causes: as_names(causes),
    order: table.names.sorted_by(name => steps.count(step => name_of(step.1) == name)),
    has_hidden_cause: not hidden.is_empty(),
    table,
    level: 0.01 + rng.float() / 10.0,
    options,
    tests: every_test(table, ideal),
  }
}

// One column has about half of its values, so that tests with it in their set are often skipped.
fn with_sparse_column(edit rng: random.Rng, columns: [Column]) -> Table {
  sparse = name_of(rng.below(shown))
  Table.with_gaps(columns.map(column => {
    with_random_gaps(edit rng, column, if column.name == sparse { 0.5 } else { 0.05 })
  }))
}

// `ideal` has the correlations that `table` would have with no sampling error.
fn every_test(table: Table, ideal: Table) -> List<CheckedTest> {
  var sets: List<List<Text>> = [[]], tests = List<CheckedTest>()
  for name in table.names { sets = sets + sets.map(set => set + [name]) }
  for at, b in table.names {
    for a in table.names[..at] {
      for set in sets {
        if set.has(a) or set.has(b) { continue }
        test = test_independence(table, a, b, set)
        tests.push(CheckedTest {
          test,
          is_skipped: 2 * test.row_count < test_independence(table, a, b).row_count,
          is_really_related: test_independence(ideal, a, b, set).p_value <= exact_level,
        })
      }
    }
  }

  tests
}

fn World.is_linked(self, a: Text, b: Text) -> Bool { @causes.has((a, b)) or @causes.has((b, a)) }

fn World.can_separate(self, a: Text, b: Text, size: Size) -> Bool {
  @tests.any(checked => {
    (checked.test.first, checked.test.second) == (a, b)
      and checked.test.given.size <= size
      and not checked.is_really_related
  })
}

fn World.bears_out(self, assumption: Assumption) -> Bool {
  match assumption {
    :independent_rows | :linear_and_normal | :no_feedback | :unrelated_gaps => true
    :no_hidden_causes => not @has_hidden_cause
    :faithful =>
      @tests.all(checked => not checked.is_really_related or checked.test.p_value <= @level)
    :no_chance_relations =>
      @tests.all(checked => checked.is_really_related or checked.test.p_value > @level)
    :no_skipped_explanation =>
      @tests.all(checked => checked.is_really_related or not checked.is_skipped)
    :sets_large_enough(size) => @tests.all(checked => {
      checked.is_really_related or @can_separate(checked.test.first, checked.test.second, size)
    })
    :forbidden(a, b) => not @is_linked(a, b)
    :known_cause(cause, effect) => @causes.has((cause, effect))
    :ordering(earlier, later) =>
      @order.first_where(name => name == earlier or name == later) == earlier
  }
}

test "a link or an arrow is only wrong if an assumption that's listed for it is false" (seed: u32) {
  var rng = random.new(seed)
  for round in 0..13 {
    world = random_world(edit rng, has_gaps: round >= 10)
    graph = learn(world.table, world.level, world.options)
    if graph.assumptions().all(assumption => world.bears_out(assumption)) {
      expect graph.links.size == world.causes.size
      expect graph.links.all(link => world.is_linked(link.first, link.second))
      expect arrows_of(graph).all(arrow => world.causes.has(arrow))
    }

    for (from, to) in arrows_of(graph) {
      behind = graph.assumptions_behind(from, to) else panic("it's drawn")
      if behind.all(assumption => world.bears_out(assumption)) {
        expect world.causes.has((from, to))
      }
    }
  }
}
