// What the caller is told about each pair of columns. Columns go by name here, and not by number.
part wording

import ./independence
import ./masking
import ./orientation
import ./precedence { Precedence, Step }
import ./searches { Search }
import ./skeleton { Pair, is_known_cause }
import ./skipped_tests
import ./tables { Table }
import ./triples { Triple }

// A test of whether two columns are still related once those in `given` are accounted for.
pub data Test {
  first: Text,  // This sorts before `second`.
  second: Text,
  given: List<Text>,  // Sorted. It's empty if the two were compared alone.
  correlation: F64,  // The partial correlation that's left.
  p_value: F64,  // The chance of one at least that strong, if the two are really independent.
  row_count: Size,  // How many rows have values in all of its columns. It used just those.
  has_lost_rows: Bool,  // Whether that's fewer than the table has.
}

// Two columns that nothing explained away, or of which one is a known cause of the other.
pub data Link {
  first: Text,  // This sorts before `second`.
  second: Text,
  direction: Direction,
  // Whether there are sets of neighbors that were too large to try, and might explain it away.
  has_untried_sets: Bool,
}

pub type Direction =
  | undecided  // No rule gives either direction.
  | arrow(Arrow)
  // There's a case for each direction, so neither is drawn. Their premises may have been withdrawn.
  | conflict(Arrow, Arrow)

// A direction for a link, and the case for it.
pub data Arrow { from: Text, to: Text, rule: Rule, premises: List<Premise> }

pub type Rule =
  // The caller named `from` as a direct cause of `to`.
  | known_cause
  // The caller's orderings put `from` before `to`.
  | known_order
  // The test separated `from` and another neighbor of `to` without `to`, so both point at it.
  | collider(Test)
  // The premises lead from `from` to `to`, so the opposite arrow would close a cycle.
  | avoids_cycle
  // The test needed `from` to separate two of its neighbors, so they don't both point at it. With
  // the premises, the opposite arrow would force them to.
  | avoids_collider(Test)

// Something that a rule built on: another arrow, or one of the caller's orderings.
pub type Premise = arrow(Text, Text) | ordering(Text, Text)

// Two unlinked columns that are both linked to `middle`, and that were separated both with it and
// without it. The tests disagree on whether both point at it, so no arrow is drawn from this
// triple.
pub data UnclearTriple { middle: Text, with_middle: Test, without_middle: Test }

// Two unlinked columns that would both point at `middle`, except that it has values in under half
// of the rows that they share. No test could dispute that, so no arrow is drawn from this triple.
pub data SparseTriple {
  middle: Text,
  first: Text,  // This sorts before `second`.
  second: Text,
  row_count: Size,         // How many rows have values in all three columns.
  shared_row_count: Size,  // How many have values in the two ends.
}

// Two columns that each explained away the other's link to `target`. Either may really be linked to
// it, as when one is a near copy of the other, or a rounded total of which the other is a part.
pub data MaskedLink {
  target: Text,
  first: Text,  // This sorts before `second`.
  second: Text,
  // If one of the two is forbidden to have that link, its test isn't among the graph's removals.
  first_removal: Test,   // It separates `first` from `target`, and has `second` in its set.
  second_removal: Test,  // It separates `second` from `target`, and has `first` in its set.
}

// A test of a link that learning skipped because of gaps, and that might have explained it away.
pub data SkippedTest {
  first: Text,  // This sorts before `second`.
  second: Text,
  given: List<Text>,       // Sorted.
  row_count: Size,         // How many rows have values in the two columns and all of the set.
  shared_row_count: Size,  // How many have values in the two columns.
}

// Searches a list that's sorted by pairs of names, since it can have an item for every pair.
pub fn find_pair<T: Copy>(items: [T], a: Str, b: Str, names_of: fn(T) -> (Str, Str)) -> T? {
  wanted = (min(a, b), max(a, b))
  item = try items.get(items.partition_point(other => names_of(other) < wanted))
  if names_of(item) == wanted { item } else { none }
}

pub fn name_test(table: Table, test: independence.Test) -> Test {
  claim is_named_test(table, test, result)

  Test {
    first: table.names[test.first],
    second: table.names[test.second],
    given: table.names_of(test.given),
    correlation: test.correlation,
    p_value: test.p_value,
    row_count: test.row_count,
    has_lost_rows: test.row_count < table.row_count,
  }
}

pub fn name_skipped(table: Table, test: skipped_tests.SkippedTest) -> SkippedTest {
  claim is_named_skipped(table, test, result) and has_row_counts(table, test, result)

  SkippedTest {
    first: table.names[test.first],
    second: table.names[test.second],
    given: table.names_of(test.given),
    row_count: table.rows_with(test.first, test.second, test.given),
    shared_row_count: table.rows_with(test.first, test.second, []),
  }
}

pub fn name_masked(table: Table, masked: masking.MaskedLink) -> MaskedLink {
  claim is_named_masked(table, masked, result)

  MaskedLink {
    target: table.names[masked.target],
    first: table.names[masked.first],
    second: table.names[masked.second],
    first_removal: name_test(table, masked.first_removal),
    second_removal: name_test(table, masked.second_removal),
  }
}

pub fn name_if_unclear(table: Table, triple: Triple) -> UnclearTriple? {
  :unclear(with_middle, without_middle) = triple.verdict else return none
  UnclearTriple {
    middle: table.names[triple.middle],
    with_middle: name_test(table, with_middle),
    without_middle: name_test(table, without_middle),
  }
}

pub fn name_sparse(table: Table, middle: Size, ends: Pair) -> SparseTriple {
  claim is_named_sparse(table, middle, ends, result)

  SparseTriple {
    middle: table.names[middle],
    first: table.names[ends.0],
    second: table.names[ends.1],
    row_count: table.rows_with(ends.0, ends.1, [middle]),
    shared_row_count: table.rows_with(ends.0, ends.1, []),
  }
}

pub fn name_links(
  search: Search,
  directions: [orientation.Direction],
  orderings: Precedence,
) -> List<Link> {
  claim result.size == search.found.links.size
  claim every at, (a, b) in search.found.links {
    is_named(search.table, orderings, (a, b), directions[at], result[at])
      and not (is_known_cause(search.found.causes, a, b) and result[at].has_untried_sets)
  }

  Search { table, max_set_size, found, neighbors, .. } = search
  List.filled_by(found.links.size, at => {
    (a, b) = found.links[at]
    Link {
      first: table.names[a],
      second: table.names[b],
      direction: name_direction(table, orderings, directions[at]),
      has_untried_sets: not is_known_cause(found.causes, a, b)
        and max(neighbors[a].size, neighbors[b].size) - 1 > max_set_size,
    }
  })
}

pub spec fn is_named_test(table: Table, test: independence.Test, named: Test) -> Bool {
  table.is_name_of(named.first, test.first)
    and table.is_name_of(named.second, test.second)
    and named.given.size == test.given.size
    and (every at, column in test.given { table.is_name_of(named.given[at], column) })
    and identical(named.correlation, test.correlation)
    and identical(named.p_value, test.p_value)
    and named.row_count == test.row_count
    and named.has_lost_rows == (test.row_count < table.row_count)
}

pub spec fn is_named_masked(table: Table, masked: masking.MaskedLink, named: MaskedLink) -> Bool {
  table.is_name_of(named.target, masked.target)
    and table.is_name_of(named.first, masked.first)
    and table.is_name_of(named.second, masked.second)
    and is_named_test(table, masked.first_removal, named.first_removal)
    and is_named_test(table, masked.second_removal, named.second_removal)
}

pub spec fn is_named_skipped(
  table: Table,
  test: skipped_tests.SkippedTest,
  named: SkippedTest,
) -> Bool {
  table.is_name_of(named.first, test.first)
    and table.is_name_of(named.second, test.second)
    and named.given.size == test.given.size
    and every at, column in test.given { table.is_name_of(named.given[at], column) }
}

pub spec fn has_row_counts(
  table: Table,
  test: skipped_tests.SkippedTest,
  named: SkippedTest,
) -> Bool {
  opaque
  table.rows_with(test.first, test.second, test.given) returns _
    and table.rows_with(test.first, test.second, []) returns _
    and named.row_count == table.rows_with(test.first, test.second, test.given)
    and named.shared_row_count == table.rows_with(test.first, test.second, [])
}

// This leaves its counts of rows aside.
pub spec fn is_named_sparse(table: Table, middle: Size, ends: Pair, named: SparseTriple) -> Bool {
  table.is_name_of(named.middle, middle)
    and table.is_name_of(named.first, ends.0)
    and table.is_name_of(named.second, ends.1)
}

// Whether a link has this pair's names and this direction.
pub spec fn is_named(
  table: Table,
  orderings: Precedence,
  pair: Pair,
  direction: orientation.Direction,
  link: Link,
) -> Bool {
  table.is_name_of(link.first, pair.0)
    and table.is_name_of(link.second, pair.1)
    and match direction {
      :undecided => link.direction is :undecided
      :arrow(arrow) =>
        link.direction is :arrow(named) and is_named_arrow(table, orderings, arrow, named)
      :conflict(one, other) => link.direction is :conflict(named_one, named_other)
        and is_named_arrow(table, orderings, one, named_one)
        and is_named_arrow(table, orderings, other, named_other)
    }
}

pub spec fn is_named_arrow(
  table: Table,
  orderings: Precedence,
  arrow: orientation.Arrow,
  named: Arrow,
) -> Bool {
  opaque
  table.is_name_of(named.from, arrow.from)
    and table.is_name_of(named.to, arrow.to)
    and (every step in arrow.premises {
      any premise in named.premises { is_named_premise(table, orderings, step, premise) }
    })
    and (every premise in named.premises {
      any step in arrow.premises { is_named_premise(table, orderings, step, premise) }
    })
    and match arrow.rule {
      :known_cause => named.rule is :known_cause
      :known_order => named.rule is :known_order
      :collider(test) => named.rule is :collider(same) and is_named_test(table, test, same)
      :avoids_cycle => named.rule is :avoids_cycle
      :avoids_collider(test) =>
        named.rule is :avoids_collider(same) and is_named_test(table, test, same)
    }
}

pub spec fn is_named_premise(
  table: Table,
  orderings: Precedence,
  step: Step,
  premise: Premise,
) -> Bool {
  (premise is :ordering(_, _)) == orderings.has_path(step.0, step.1) and match premise {
    :arrow(a, b) | :ordering(a, b) => table.is_name_of(a, step.0) and table.is_name_of(b, step.1)
  }
}

fn name_direction(
  table: Table,
  orderings: Precedence,
  direction: orientation.Direction,
) -> Direction {
  match direction {
    :undecided => :undecided
    :arrow(arrow) => :arrow(name_arrow(table, orderings, arrow))
    :conflict(one, other) =>
      :conflict(name_arrow(table, orderings, one), name_arrow(table, orderings, other))
  }
}

fn name_arrow(table: Table, orderings: Precedence, arrow: orientation.Arrow) -> Arrow {
  claim is_named_arrow(table, orderings, arrow, result)

  rule: Rule = match arrow.rule {
    :known_cause => :known_cause
    :known_order => :known_order
    :collider(test) => :collider(name_test(table, test))
    :avoids_cycle => :avoids_cycle
    :avoids_collider(test) => :avoids_collider(name_test(table, test))
  }

  var premises = List<Premise>()
  for (a, b) in arrow.premises {
    (earlier, later) = (table.names[a], table.names[b])
    premises.push_unique(
      if orderings.leads(a, b) { :ordering(earlier, later) } else { :arrow(earlier, later) }
    )
  }

  Arrow { from: table.names[arrow.from], to: table.names[arrow.to], rule, premises }
}
