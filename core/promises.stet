// The terms in which `learn` states its claims, by the names that the caller sees. None of this is
// compiled.
part guarantees

import ./assumptions { Assumption }
import ./evidence {
  Arrow, Link, MaskedLink, Premise, SkippedTest, SparseTriple, Test, is_named_skipped,
  is_named_test,
}
import ./independence
import ./knowledge { Ordering, is_forbidden, is_known_cause, is_ordered }
import ./precedence { is_forward }
import ./skipped_tests { is_no_later }
import ./subsets { is_rising }
import ./tables { Table }

// Whether running a test on just the columns that it names gives just what it says.
pub spec fn is_reproducible(table: Table, test: Test) -> Bool {
  opaque
  any numbered: independence.Test {
    is_named_test(table, numbered, test) and independence.is_run(table, numbered)
  }
}

// Whether a test is reproducible, and keeps at least half of the rows that its two columns share.
// Any test that learning skips fails one of those.
pub spec fn is_counted(table: Table, test: Test) -> Bool {
  opaque
  any numbered: independence.Test {
    is_named_test(table, numbered, test) and independence.is_counted(table, numbered)
  }
}

// Whether this is a real test, which isn't skipped, and finds its two columns unrelated.
pub spec fn separates(table: Table, significance: F64, test: Test) -> Bool {
  test.p_value > significance and is_counted(table, test)
}

// Whether a test's set is sorted, with no repeats, and has neither of its two columns.
pub spec fn has_proper_set(test: Test) -> Bool {
  is_rising(test.given) and not test.given.has(test.first) and not test.given.has(test.second)
}

// Whether a set is sorted, has neither of two columns, and is all neighbors of one of them.
pub spec fn is_neighbor_set(links: [Link], a: Text, b: Text, set: [Text]) -> Bool {
  is_rising(set)
    and not set.has(a)
    and not set.has(b)
    and ((every name in set { is_linked(links, a, name) })
      or every name in set { is_linked(links, b, name) })
}

pub spec fn is_candidate(links: [Link], test: Test) -> Bool {
  is_neighbor_set(links, test.first, test.second, test.given)
}

// Whether no smaller set of neighbors separates a test's columns, and none as small does it better.
pub spec fn is_best(table: Table, significance: F64, links: [Link], test: Test) -> Bool {
  opaque
  every other: Test {
    if other.first == test.first
        and other.second == test.second
        and is_candidate(links, other)
        and separates(table, significance, other) {
      other.given.size > test.given.size
        or (other.given.size == test.given.size and is_as_good(table, test, other))
    }
  }
}

// With no gaps, all tests have the same rows, so less correlation stands for a higher p-value.
pub spec fn is_as_good(table: Table, test: Test, other: Test) -> Bool {
  if table.has_gaps() {
    test.p_value >= other.p_value
  } else {
    test.correlation.abs() <= other.correlation.abs()
  }
}

// Whether each link has its names in order, and the list is sorted by them, with no repeats.
pub spec fn are_links_sorted(links: [Link]) -> Bool {
  every i, link in links {
    link.first < link.second and every j in 0..i {
      (links[j].first, links[j].second) < (link.first, link.second)
    }
  }
}

pub spec fn are_tests_sorted(tests: [Test]) -> Bool {
  every i, test in tests {
    test.first < test.second and every j in 0..i {
      (tests[j].first, tests[j].second) < (test.first, test.second)
    }
  }
}

pub spec fn is_about(test: Test, a: Str, b: Str) -> Bool {
  (test.first == a and test.second == b) or (test.first == b and test.second == a)
}

pub spec fn joins(link: Link, a: Str, b: Str) -> Bool {
  (link.first == a and link.second == b) or (link.first == b and link.second == a)
}

pub spec fn is_linked(links: [Link], a: Str, b: Str) -> Bool {
  any link in links { joins(link, a, b) }
}

// Whether a link's arrow is between its own two columns, and a conflict has a case for each way.
pub spec fn is_pointed_along(link: Link) -> Bool {
  match link.direction {
    :undecided => true
    :arrow(arrow) => joins(link, arrow.from, arrow.to)
    :conflict(one, other) =>
      joins(link, one.from, one.to) and other.from == one.to and other.to == one.from
  }
}

pub spec fn has_arrow(links: [Link], from: Str, to: Str) -> Bool {
  any link in links {
    link.direction is :arrow(arrow) and arrow.from == from and arrow.to == to
  }
}

// Whether a known cause has a link with no untried sets, and is the reason for its arrow or for one
// side of its conflict.
pub spec fn keeps_cause(links: [Link], cause: Str, effect: Str) -> Bool {
  any link in links {
    joins(link, cause, effect) and not link.has_untried_sets and match link.direction {
      :undecided => false
      :arrow(arrow) => is_cause(arrow, cause, effect)
      :conflict(one, other) => is_cause(one, cause, effect) or is_cause(other, cause, effect)
    }
  }
}

pub spec fn is_cause(arrow: Arrow, cause: Str, effect: Str) -> Bool {
  arrow.from == cause and arrow.to == effect and arrow.rule is :known_cause
}

// Whether a route goes along arrows and the caller's orderings.
pub spec fn is_chain(links: [Link], orderings: [Ordering], route: [Text]) -> Bool {
  route.size >= 2 and every i in 1..route.size {
    has_arrow(links, route[i - 1], route[i]) or is_ordered(orderings, route[i - 1], route[i])
  }
}

// The same, starting along an arrow.
pub spec fn is_route(links: [Link], orderings: [Ordering], route: [Text]) -> Bool {
  is_chain(links, orderings, route) and has_arrow(links, route[0], route[1])
}

// A graph's links, removals and forbidden pairs, and what they were learned from.
pub spec data Study {
  table: Table,
  significance: F64,
  orderings: List<Ordering>,
  causes: List<(Text, Text)>,  // The known ones.
  max_set_size: Int,
  links: List<Link>,
  removals: List<Test>,
  forbidden: List<(Text, Text)>,
}

// Whether a small enough set of either column's neighbors separates them. The empty set counts, and
// a test that's skipped or can't be run doesn't.
pub spec fn Study.is_separable(self, first: Str, second: Str) -> Bool {
  any test: Test {
    test.first == first
      and test.second == second
      and test.given.size <= @max_set_size
      and is_candidate(@links, test)
      and separates(@table, @significance, test)
  }
}

// Whether the first set has `b`, and the second is the same set with `a` in its place.
pub spec fn is_swapped(one: [Text], other: [Text], a: Text, b: Text) -> Bool {
  one.has(b) and every name: Text {
    other.has(name) == (name == a or (name != b and one.has(name)))
  }
}

pub spec fn Study.is_removal(self, test: Test) -> Bool {
  any removal in @removals { identical(removal, test) }
}

// Whether a test separates a forbidden pair, by the set of `a`'s removal with `a` in `b`'s place.
pub spec fn Study.stands_in(self, test: Test, removal: Test, a: Text, b: Text) -> Bool {
  @forbidden.has((test.first, test.second))
    and has_proper_set(test)
    and is_swapped(removal.given, test.given, a, b)
    and separates(@table, @significance, test)
}

// Whether these are two columns' tests with the target, with each in the other's set. One is a real
// removal, and the other is one too or stands in for one.
pub spec fn Study.is_masked(self, masked: MaskedLink) -> Bool {
  (one, other) = (masked.first_removal, masked.second_removal)
  (a, b) = (masked.first, masked.second)
  a < b
    and is_about(one, a, masked.target)
    and is_about(other, b, masked.target)
    and one.given.has(b)
    and other.given.has(a)
    and ((@is_removal(one) and @is_removal(other))
      or (@is_removal(one) and @stands_in(other, one, a, b))
      or (@is_removal(other) and @stands_in(one, other, b, a)))
}

pub spec fn masked_names(masked: MaskedLink) -> (Text, Text, Text) {
  (masked.target, masked.first, masked.second)
}

// Whether learning skips the test of these columns. This leaves its counts of rows aside.
pub spec fn is_skipped(table: Table, test: SkippedTest) -> Bool {
  any numbered: skipped_tests.SkippedTest {
    is_named_skipped(table, numbered, test)
      and independence.should_skip(table, numbered.first, numbered.second, numbered.given)
  }
}

pub spec fn has_true_row_counts(table: Table, test: SkippedTest) -> Bool {
  any numbered: skipped_tests.SkippedTest {
    is_named_skipped(table, numbered, test) and evidence.has_row_counts(table, numbered, test)
  }
}

// Whether this is a skipped test of a link, with a small enough set of either column's neighbors.
// A known cause has no tests to skip.
pub spec fn Study.skips(self, test: SkippedTest) -> Bool {
  opaque
  test.first < test.second
    and is_linked(@links, test.first, test.second)
    and not is_known_cause(@causes, test.first, test.second)
    and test.given.size <= @max_set_size
    and is_neighbor_set(@links, test.first, test.second, test.given)
    and is_skipped(@table, test)
}

// Whether a column has values in at least half of the rows that two others share.
pub spec fn has_enough_rows(table: Table, a: Str, middle: Str, b: Str) -> Bool {
  (one, between, other) = (table.position(a), table.position(middle), table.position(b))
  min(one, min(between, other)) >= 0
    and independence.keeps_half(table, min(one, other), max(one, other), [between])
}

// Whether the middle of any collider that an arrow cites has enough rows to be tested.
pub spec fn could_be_disputed(table: Table, arrow: Arrow) -> Bool {
  if arrow.rule is :collider(test) {
    has_enough_rows(table, test.first, arrow.to, test.second)
  } else {
    true
  }
}

// Whether a test separates two unlinked columns, and is their removal or has a set that's tried.
pub spec fn Study.is_witness(self, test: Test, a: Str, b: Str) -> Bool {
  is_about(test, a, b)
    and not is_linked(@links, a, b)
    and separates(@table, @significance, test)
    and ((any removal in @removals { identical(removal, test) })
      or (test.given.size <= @max_set_size and is_candidate(@links, test)))
}

// Whether two columns are both linked to a third, and something separates them.
pub spec fn Study.is_triple(self, a: Str, middle: Text, b: Str) -> Bool {
  is_linked(@links, a, middle)
    and is_linked(@links, b, middle)
    and any test: Test { @is_witness(test, a, b) }
}

// No test needs the middle to separate the ends.
pub spec fn Study.looks_like_collider(self, a: Str, middle: Text, b: Str) -> Bool {
  @is_triple(a, middle, b) and every test: Test {
    if @is_witness(test, a, b) { not test.given.has(middle) }
  }
}

// The tests say that both ends point at the middle.
pub spec fn Study.is_collider(self, a: Str, middle: Text, b: Str) -> Bool {
  opaque
  @looks_like_collider(a, middle, b) and has_enough_rows(@table, a, middle, b)
}

// They would say so, but the middle has too few rows.
pub spec fn Study.is_sparse(self, a: Str, middle: Text, b: Str) -> Bool {
  opaque
  @looks_like_collider(a, middle, b) and not has_enough_rows(@table, a, middle, b)
}

pub spec fn sparse_names(triple: SparseTriple) -> (Text, Text, Text) {
  (triple.middle, triple.first, triple.second)
}

// The tests say that they don't both point at it.
pub spec fn Study.needs_middle(self, a: Str, middle: Text, b: Str) -> Bool {
  opaque
  @is_triple(a, middle, b) and every test: Test {
    if @is_witness(test, a, b) { test.given.has(middle) }
  }
}

// Whether arrows and orderings lead from one column to the other, or they're the same one.
pub spec fn Study.leads(self, from: Str, to: Str) -> Bool {
  opaque
  from == to or any route: List<Text> {
    is_chain(@links, @orderings, route) and route[0] == from and route[route.size - 1] == to
  }
}

// Whether there's evidence for pointing a link this way: a chain that already leads there, a
// collider, or a triple that the opposite arrow would make into one against the tests.
pub spec fn Study.has_evidence(self, from: Text, to: Text) -> Bool {
  opaque
  @leads(from, to)
    or (any other in @table.names { @is_collider(from, to, other) })
    or (any other in @table.names { @needs_middle(other, from, to) and @leads(other, from) })
    or any a in @table.names {
      any b in @table.names {
        @needs_middle(a, from, b) and @leads(a, to) and @leads(b, to)
      }
    }
}

// Whether a link points the way that any evidence for that direction says, or is a conflict.
pub spec fn Study.heeds(self, link: Link, from: Text, to: Text) -> Bool {
  opaque
  not @has_evidence(from, to) or match link.direction {
    :undecided => false
    :arrow(arrow) => arrow.from == from and arrow.to == to
    :conflict(_, _) => true
  }
}

// A ranking gives each of the table's columns a number. It stands for one way that the causes could
// run, in which every link points from the lower number to the higher.
pub spec fn Study.is_before(self, ranking: [Int], a: Str, b: Str) -> Bool {
  is_forward(ranking, @table.position(a), @table.position(b))
}

pub spec fn Study.collides(self, ranking: [Int], a: Str, middle: Str, b: Str) -> Bool {
  @is_before(ranking, a, middle) and @is_before(ranking, b, middle)
}

pub spec fn Study.passes_on(self, ranking: [Int], a: Str, middle: Str, b: Str) -> Bool {
  @is_before(ranking, middle, a) or @is_before(ranking, middle, b)
}

// Whether a ranking agrees with the caller's orderings and known causes, and with what the tests
// say of each triple.
pub spec fn Study.is_explained_by(self, ranking: [Int]) -> Bool {
  opaque
  every a in @table.names {
    every b in @table.names {
      (not is_ordered(@orderings, a, b) or @is_before(ranking, a, b))
        and (not @causes.has((a, b)) or @is_before(ranking, a, b))
        and every middle in @table.names {
          (not @is_collider(a, middle, b) or @collides(ranking, a, middle, b))
            and (not @needs_middle(a, middle, b) or @passes_on(ranking, a, middle, b))
        }
    }
  }
}

// Whether the test or the known cause that an arrow's rule cites is what the rule says, and each
// premise is one of the caller's orderings or is about a link.
pub spec fn Study.has_true_citations(self, arrow: Arrow) -> Bool {
  (every premise in arrow.premises {
    match premise {
      :ordering(earlier, later) => is_ordered(@orderings, earlier, later)
      :arrow(from, to) => is_linked(@links, from, to) and arrow.rule is not :known_order
    }
  })
    and match arrow.rule {
      :known_cause => @causes.has((arrow.from, arrow.to)) and arrow.premises.is_empty()
      :known_order | :avoids_cycle => true
      :collider(test) => @is_witness(test, test.first, test.second)
        and @is_collider(test.first, arrow.to, test.second)
      :avoids_collider(test) => @is_witness(test, test.first, test.second)
        and @needs_middle(test.first, arrow.from, test.second)
    }
}

// Whether a ranking agrees with an arrow's premises, and with what its rule cites.
pub spec fn Study.grants(self, ranking: [Int], arrow: Arrow) -> Bool {
  (every premise in arrow.premises {
    match premise {
      :arrow(a, b) | :ordering(a, b) => @is_before(ranking, a, b)
    }
  })
    and match arrow.rule {
      :known_cause => @is_before(ranking, arrow.from, arrow.to)
      :known_order | :avoids_cycle => true
      :collider(test) => @collides(ranking, test.first, arrow.to, test.second)
      :avoids_collider(test) => @passes_on(ranking, test.first, arrow.from, test.second)
    }
}

// Whether what an arrow cites is true, and leaves no way for it to point backward.
pub spec fn Study.has_reason(self, arrow: Arrow) -> Bool {
  opaque
  @has_true_citations(arrow) and every ranking: List<Int> {
    if @grants(ranking, arrow) { @is_before(ranking, arrow.from, arrow.to) }
  }
}

pub spec fn are_premises_drawn(links: [Link], arrow: Arrow) -> Bool {
  every premise in arrow.premises {
    if premise is :arrow(from, to) { has_arrow(links, from, to) }
  }
}

// Whether each premise in a trail is an arrow that was built on the next one.
pub spec fn is_trail(links: [Link], trail: [Premise]) -> Bool {
  trail.size >= 1 and every i in 1..trail.size { is_built_on(links, trail[i - 1], trail[i]) }
}

pub spec fn is_built_on(links: [Link], built: Premise, base: Premise) -> Bool {
  built is :arrow(from, to) and any link in links {
    link.direction is :arrow(arrow)
      and arrow.from == from
      and arrow.to == to
      and arrow.premises.has(base)
  }
}

// Whether a list has every ordering that these premises rest on, however indirectly.
pub spec fn names_orderings(found: [Assumption], links: [Link], premises: [Premise]) -> Bool {
  every trail: List<Premise> {
    if is_trail(links, trail)
        and premises.has(trail[0])
        and trail[trail.size - 1] is :ordering(earlier, later) {
      any assumption in found {
        assumption is :ordering(a, b) and a == earlier and b == later
      }
    }
  }
}

pub spec fn names_causes(found: [Assumption], causes: [(Text, Text)]) -> Bool {
  every (cause, effect) in causes {
    any assumption in found {
      assumption is :known_cause(a, b) and a == cause and b == effect
    }
  }
}
