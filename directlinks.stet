// Learns which columns of a numeric table are directly linked, by the order-independent PC
// algorithm.

pub module

import graph
import ./core/assumptions
import ./core/by_name
import ./core/evidence
import ./core/findings
import ./core/independence
import ./core/knowledge
import ./core/problems
import ./core/promises
import ./core/skeleton
import ./core/tables

pub type Column = tables.Column
pub type ColumnWithGaps = tables.ColumnWithGaps
pub type Table = tables.Table
pub type TableError = tables.TableError
pub type Problem = problems.Problem
pub type Obstacle = problems.Obstacle
pub type Ordering = knowledge.Ordering
pub type Test = evidence.Test
pub type Link = evidence.Link
pub type Direction = evidence.Direction
pub type Arrow = evidence.Arrow
pub type Rule = evidence.Rule
pub type Premise = evidence.Premise
pub type UnclearTriple = evidence.UnclearTriple
pub type SparseTriple = evidence.SparseTriple
pub type MaskedLink = evidence.MaskedLink
pub type SkippedTest = evidence.SkippedTest
pub type Assumption = assumptions.Assumption

pub data Options {
  // Orderings chain: if a is before b and b is before c, then a is before c.
  orderings: List<Ordering> = [],
  // Pairs of columns that are known to have no direct link, in either direction.
  forbidden: List<(Text, Text)> = [],
  // Pairs of columns of which the first is known to be a direct cause of the second. Their links
  // are kept without a test.
  known_causes: List<(Text, Text)> = [],
  // The most columns that are accounted for at once. Each one more can take many times as long.
  max_set_size: Size = 3,
}

pub type Graph {
  pub readonly columns: List<Text>,  // Sorted.
  pub readonly links: List<Link>,  // Sorted by their names.
  pub readonly removals: List<Test>,  // The test that removed each link, sorted likewise.
  pub readonly forbidden: List<(Text, Text)>,  // The pairs that the caller ruled out, sorted.
  pub readonly known_causes: List<(Text, Text)>,  // The caller's, sorted by cause and then effect.
  pub readonly unclear_triples: List<UnclearTriple>,
  // The triples with too few rows to be colliders, sorted by `middle` and then by the two ends.
  pub readonly sparse_triples: List<SparseTriple>,
  // Where a real link may have been removed, sorted by `target` and then by the two columns.
  pub readonly masked_links: List<MaskedLink>,
  // The forbidden pairs that no set separates, so that the data would keep their links. Sorted.
  pub readonly unexplained_forbidden: List<(Text, Text)>,
  // For each link that had a test skipped, the one with the smallest set. Sorted like the links.
  pub readonly not_fully_tested: List<SkippedTest>,
  // The largest sets that could be tried: the caller's limit, or less if the table is short.
  pub readonly max_set_size: Size,
  has_gaps: Bool,  // Whether the table had any.
}
  // The lookups by name depend on these.
  claim promises.are_links_sorted(@links)
  claim promises.are_tests_sorted(@removals)
  claim every link in @links { promises.is_pointed_along(link) }
  claim every link in @links {
    if link.direction is :arrow(arrow) { promises.are_premises_drawn(@links, arrow) }
  }

// Learns the graph. A link is removed if some test of it has a p-value above `significance`, so a
// lower level leaves fewer links. The link of a known cause isn't tested.
pub fn learn(table: Table, significance: F64, options: Options = Options {}) -> Graph
    fails Problem {
  // core/guarantees.stet defines each of these, and README.md gives them in the same groups.
  spec study = study_of(table, significance, options, result)
  spec is_monotonic = skeleton.is_monotonic(table, significance)

  // Links.
  claim if succeeds {
    result.columns == table.names and study.links_only_its_columns()
  }

  claim if succeeds {
    result.max_set_size == min(options.max_set_size, table.row_count - 4)
  }

  claim if succeeds { study.accounts_for_every_pair(options.forbidden) }
  claim if succeeds { study.links_no_forbidden_pair(options.forbidden) }
  claim if succeeds { study.removes_no_linked_or_forbidden_pair(options.forbidden) }
  claim if succeeds { study.lists_forbidden(options.forbidden) }
  claim if succeeds { study.has_real_removals() }
  claim if succeeds { study.lists_causes(result.known_causes) }
  claim if succeeds { study.keeps_every_cause() }
  claim if succeeds and is_monotonic { study.keeps_no_explained_link() }
  claim if succeeds and is_monotonic { study.has_best_removals() }

  // Warnings.
  claim if succeeds { study.lists_masked_links(result.masked_links) }
  claim if succeeds { study.lists_unexplained(result.unexplained_forbidden) }
  claim if succeeds { study.lists_skipped(result.not_fully_tested) }
  claim if succeeds { study.lists_sparse(result.sparse_triples) }
  claim if succeeds { study.drops_no_link_silently(result.unexplained_forbidden) }
  claim if succeeds and is_monotonic { study.keeps_no_link_silently(result.not_fully_tested) }

  // Directions.
  claim if succeeds { study.has_no_cycle() }
  claim if succeeds { study.heeds_all_evidence() }
  claim if succeeds { study.cites_no_sparse_collider() }
  claim if succeeds { study.gives_every_reason() }
  claim if succeeds { study.fits_every_explanation() }

  if not 0.0 < significance < 1.0 { fail :bad_significance(significance) }
  known = knowledge.Knowledge(table, options.orderings, options.forbidden, options.known_causes)
  found = findings.find(table, significance, options.max_set_size, known)
  learned = name_findings(found, known)

  // Each step is proved of columns' numbers, and these lemmas carry that over to their names.
  proof {
    named = study_of(table, significance, options, learned)
    findings.Findings { search, triples, oriented, .. } = found
    facts = found.facts(known)
    (links, removals, directions) = (learned.links, learned.removals, oriented.directions)

    // Links.
    by_name.each_pair_is_listed_once(
      table, search.found, links, removals, known.forbidden, options.forbidden,
    )
    by_name.forbidden_pairs_are_the_callers(
      table, search.found, learned.forbidden, known.forbidden, options.forbidden,
    )
    by_name.known_causes_are_the_callers(
      table,
      known.causes,
      known.causes.keys().sorted(),
      learned.known_causes,
      options.known_causes,
    )
    by_name.known_causes_are_kept(table, links, facts, directions, options.known_causes)
    by_name.explained_links_are_gone(
      table, significance, search.max_set_size, search.found, links, removals, options.known_causes,
    )
    by_name.removals_are_the_best(table, significance, search.found, links, removals)

    // Warnings.
    by_name.masked_links_agree(search, named, found.masked, learned.masked_links)
    by_name.unexplained_pairs_agree(search, named, found.unexplained, learned.unexplained_forbidden)
    by_name.skipped_tests_agree(search, named, found.skipped, learned.not_fully_tested)
    by_name.uncounted_tests_are_listed(named, learned.not_fully_tested)
    by_name.sparse_triples_agree(search, named, triples, found.sparse, learned.sparse_triples)

    // Directions.
    by_name.no_route_returns(table, oriented.order, links, options.orderings)
    by_name.triples_agree(search, named, triples)
    by_name.evidence_is_heeded(
      named, triples, facts.links, directions, known.orderings, oriented.order,
    )
    by_name.directions_have_reasons(search, named, facts, directions)
    by_name.cited_colliders_have_rows(named)
    by_name.explanations_have_every_arrow(search, named, facts, directions)
  }

  learned
}

fn name_findings(found: findings.Findings, known: knowledge.Knowledge) -> Graph {
  proved require found.is_directed_by(known)

  (search, table) = (found.search, found.search.table)
  links = evidence.name_links(search, found.oriented.directions, known.orderings)
  proof {
    by_name.links_are_pointed_along(table, links, found.facts(known), found.oriented.directions)
    by_name.premises_are_drawn(table, links, found.facts(known), found.oriented.directions)
  }

  Graph {
    columns: table.names,
    links,
    removals: search.found.removals.map(test => evidence.name_test(table, test)),
    forbidden: tables.names_of_pairs(table, search.found.forbidden),
    known_causes: tables.names_of_pairs(table, known.causes.keys().sorted()),
    unclear_triples: found.triples.filter_map(triple => evidence.name_if_unclear(table, triple)),
    sparse_triples: found.sparse.map(((middle, ends)) => evidence.name_sparse(table, middle, ends)),
    masked_links: found.masked.map(masked => evidence.name_masked(table, masked)),
    unexplained_forbidden: tables.names_of_pairs(table, found.unexplained),
    not_fully_tested: found.skipped.map(test => evidence.name_skipped(table, test)),
    max_set_size: search.max_set_size,
    has_gaps: table.has_gaps(),
  }
}

spec fn study_of(
  table: Table,
  significance: F64,
  options: Options,
  learned: Graph,
) -> promises.Study {
  promises.Study {
    table,
    significance,
    orderings: options.orderings,
    causes: options.known_causes,
    max_set_size: learned.max_set_size,
    links: learned.links,
    removals: learned.removals,
    forbidden: learned.forbidden,
  }
}

// The link between two columns, which can be named in either order.
pub fn Graph.link(self, a: Str, b: Str) -> Link? {
  claim match result {
    some(found) => promises.joins(found, a, b) and any link in @links { identical(link, found) }
    none => not promises.is_linked(@links, a, b)
  }

  evidence.find_pair(@links, a, b, link => (link.first, link.second))
}

// The arrow from one column to the other, if one is drawn that way.
pub fn Graph.arrow(self, from: Str, to: Str) -> Arrow? {
  claim (result is not none) == promises.has_arrow(@links, from, to)
  claim if result is some(found) {
    found.from == from
      and found.to == to
      and any link in @links { link.direction is :arrow(arrow) and identical(arrow, found) }
  }

  :arrow(arrow) = (try @link(from, to)).direction else return none
  if arrow.from == from { arrow } else { none }
}

// The test that removed the link between two columns, which can be named in either order.
pub fn Graph.removal(self, a: Str, b: Str) -> Test? {
  claim match result {
    some(found) => promises.is_about(found, a, b)
      and any test in @removals { identical(test, found) }
    none => every test in @removals { not promises.is_about(test, a, b) }
  }

  evidence.find_pair(@removals, a, b, test => (test.first, test.second))
}

// All that the graph rests on. Of the caller's orderings, it has those that some arrow was built
// on.
pub fn Graph.assumptions(self) -> List<Assumption> {
  claim promises.names_causes(result, @known_causes)

  arrows = @links.filter_map(link => if link.direction is :arrow(arrow) { arrow } else { none })
  @assumptions_of(arrows.flat_map(arrow => arrow.premises))
}

// What one arrow rests on, or none if it isn't drawn. Of the caller's orderings, it has those that
// this arrow was built on, directly or through other arrows.
pub fn Graph.assumptions_behind(self, from: Str, to: Str) -> List<Assumption>? {
  claim (result is not none) == promises.has_arrow(@links, from, to)
  claim if result is some(found) { promises.names_causes(found, @known_causes) }
  claim if result is some(found) and @arrow(from, to) is some(arrow) {
    promises.names_orderings(found, @links, arrow.premises)
  }

  @assumptions_of((try @arrow(from, to)).premises)
}

fn Graph.assumptions_of(self, premises: [Premise]) -> List<Assumption> {
  claim promises.names_orderings(result, @links, premises)
  claim promises.names_causes(result, @known_causes)

  var found = copy assumptions.standing
  if @has_gaps { found.push(:unrelated_gaps) }
  if not @not_fully_tested.is_empty() { found.push(:no_skipped_explanation) }
  if @links.any(link => link.has_untried_sets) { found.push(:sets_large_enough(@max_set_size)) }
  for (a, b) in @forbidden { found.push(:forbidden(a, b)) }
  for (cause, effect) in @known_causes { found.push(:known_cause(cause, effect)) }
  reached = graph.reachable(premises, premise => @premises_of(premise))
  prove every trail: List<Premise> {
    if promises.is_trail(@links, trail) and premises.has(trail[0]) {
      reached.has(trail[trail.size - 1])
    }
  } by {
    by_name.trail_stays_inside(@links, reached, trail)
  }

  for premise in reached {
    invariant every done in reached {
      if done is :ordering(earlier, later) and not _rest.has(done) {
        any assumption in found {
          assumption is :ordering(a, b) and a == earlier and b == later
        }
      }
    }

    if premise is :ordering(earlier, later) { found.push(:ordering(earlier, later)) }
  }

  found
}

fn Graph.premises_of(self, premise: Premise) -> List<Premise> {
  claim every base: Premise {
    result.has(base) == promises.is_built_on(@links, premise, base)
  }

  match premise {
    :arrow(from, to) => @arrow(from, to)?.premises else panic("an arrow's premises are drawn")
    :ordering(_, _) => []
  }
}

// A report for a person to read, which core/wording.stet lays out.
Graph is Shown {
  fn text(self) -> Text {
    report = evidence.Report {
      links: @links,
      masked_links: @masked_links,
      unexplained_forbidden: @unexplained_forbidden,
      not_fully_tested: @not_fully_tested,
      removals: @removals,
      unclear_triples: @unclear_triples,
      sparse_triples: @sparse_triples,
      assumptions: @assumptions(),
    }

    report.text()
  }
}

// Tests whether columns `a` and `b` are still related once those in `given` are accounted for.
pub fn test_independence(table: Table, a: Str, b: Str, given: [Text] = []) -> Test fails Problem {
  // Asking again about a removal's columns gives that removal.
  claim every test: Test {
    if test.first == a
        and test.second == b
        and test.given == given
        and promises.has_proper_set(test)
        and promises.is_reproducible(table, test) {
      succeeds and identical(result, test)
    }
  }

  (x, y) = (table.number_of(a), table.number_of(b))
  var others = given.map(name => table.number_of(name))
  spec unsorted = others
  others.sort()
  proof by_name.numbers_are_unique(table, a, b, given, unsorted, others)
  columns = [x, y] + others

  var seen = Set<Size>()
  for at, column in columns {
    invariant every other in seen { columns[..at].has(other) }

    if not seen.add(column) { fail :repeated_column(table.names[column]) }
  }

  evidence.name_test(table, independence.run(table, min(x, y), max(x, y), others))
}
