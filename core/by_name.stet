// The steps of the algorithm are proved of columns' numbers. These lemmas carry that over to the
// names in the graph. None of this is compiled.
part lemmas/arrows_by_name
part lemmas/causes_by_name
part lemmas/forbidden_by_name
part lemmas/masked_by_name
part lemmas/reasons_by_name
part lemmas/skipped_by_name
part lemmas/triples_by_name

import ./evidence {
  Arrow, Link, MaskedLink, Premise, SkippedTest, SparseTriple, Test, is_named_arrow,
  is_named_masked, is_named_skipped, is_named_test,
}
import ./forbidden_links
import ./independence
import ./knowledge {
  Ordering, holds_causes, holds_forbidden, holds_orderings, is_forbidden, is_known_cause,
}
import ./masking
import ./orientation { Direction, Facts, calls_for }
import ./precedence { Precedence, Step }
import ./promises {
  Study, is_chain, are_links_sorted, are_tests_sorted, is_candidate, is_linked, is_route, separates,
}
import ./searches { Search }
import ./skeleton { Pair, Skeleton, pair_of }
import ./skipped_tests
import ./subsets { is_rising }
import ./tables { Table }
import ./triples { Triple }

// Whether these are the skeleton's links and removals, by name.
pub spec fn is_named_skeleton(
  table: Table,
  found: Skeleton,
  links: [Link],
  removals: [Test],
) -> Bool {
  links.size == found.links.size
    and removals.size == found.removals.size
    and (every at, (a, b) in found.links {
      table.is_name_of(links[at].first, a) and table.is_name_of(links[at].second, b)
    })
    and every at, test in found.removals { is_named_test(table, test, removals[at]) }
}

pub proof fn each_pair_is_listed_once(
  table: Table,
  found: Skeleton,
  links: [Link],
  removals: [Test],
  pairs: Set<Pair>,
  forbidden: [(Text, Text)],
) {
  require is_named_skeleton(table, found, links, removals)
  require holds_forbidden(table, pairs, forbidden)
  require skeleton.is_partition(found, table.names.size, pairs)
  claim are_links_sorted(links) and are_tests_sorted(removals)
  claim every link in links { not is_forbidden(forbidden, link.first, link.second) }
  claim every test in removals {
    not is_linked(links, test.first, test.second)
      and not is_forbidden(forbidden, test.first, test.second)
  }

  claim every a in table.names {
    every b in table.names {
      if a < b and not is_forbidden(forbidden, a, b) {
        (any link in links { link.first == a and link.second == b })
          or any test in removals { test.first == a and test.second == b }
      }
    }
  }
}

pub proof fn forbidden_pairs_are_the_callers(
  table: Table,
  found: Skeleton,
  named: [(Text, Text)],
  pairs: Set<Pair>,
  forbidden: [(Text, Text)],
) {
  require named.size == found.forbidden.size
  require every at, (a, b) in found.forbidden {
    table.is_name_of(named[at].0, a) and table.is_name_of(named[at].1, b)
  }

  require holds_forbidden(table, pairs, forbidden)
  require is_rising(found.forbidden)
  require every pair: Pair { found.forbidden.has(pair) == pairs.has(pair) }
  claim is_rising(named)
  claim every pair: (Text, Text) {
    named.has(pair) == (pair.0 < pair.1 and is_forbidden(forbidden, pair.0, pair.1))
  }

  prove every j in 0..table.names.size {
    every i in 0..j {
      if is_forbidden(forbidden, table.names[i], table.names[j]) {
        found.forbidden.has((i, j)) and named.has((table.names[i], table.names[j]))
      }
    }
  }
}

proof fn links_agree(table: Table, found: Skeleton, links: [Link], removals: [Test]) {
  require is_named_skeleton(table, found, links, removals)
  claim every a, one in table.names {
    every b, other in table.names {
      is_linked(links, one, other) == skeleton.is_linked(found.links, a, b)
    }
  }
}

proof fn sets_agree(table: Table, numbered: independence.Test, test: Test) {
  require is_named_test(table, numbered, test)
  claim promises.has_proper_set(test) == skeleton.has_proper_set(numbered)
  claim every at, name in table.names { test.given.has(name) == numbered.given.has(at) }
}

proof fn candidates_agree(
  table: Table,
  found: Skeleton,
  links: [Link],
  removals: [Test],
  numbered: independence.Test,
  test: Test,
) {
  require is_named_skeleton(table, found, links, removals)
  require is_named_test(table, numbered, test)
  claim is_candidate(links, test) == skeleton.is_candidate(found.links, numbered)

  links_agree(table, found, links, removals)
  sets_agree(table, numbered, test)
}

pub proof fn explained_links_are_gone(
  table: Table,
  significance: F64,
  max_set_size: Size,
  found: Skeleton,
  links: [Link],
  removals: [Test],
  causes: [(Text, Text)],
) {
  require is_named_skeleton(table, found, links, removals)
  require skeleton.are_sorted_pairs(found.links) and holds_causes(table, found.causes, causes)
  require not skeleton.is_monotonic(table, significance)
    or skeleton.are_unexplained(
      table, significance, found.links, found.links, found.causes, max_set_size,
    )
  claim every test: Test {
    if skeleton.is_monotonic(table, significance)
        and is_candidate(links, test)
        and test.given.size <= max_set_size
        and separates(table, significance, test) {
      not is_linked(links, test.first, test.second)
        or is_known_cause(causes, test.first, test.second)
    }
  }

  prove every test: Test {
    every numbered: independence.Test {
      if is_named_test(table, numbered, test) {
        is_candidate(links, test) == skeleton.is_candidate(found.links, numbered)
      }
    }
  } by {
    candidates_agree(table, found, links, removals, numbered, test)
  }
}

pub proof fn removals_are_the_best(
  table: Table,
  significance: F64,
  found: Skeleton,
  links: [Link],
  removals: [Test],
) {
  require is_named_skeleton(table, found, links, removals)
  require every test in found.removals {
    skeleton.is_evidence(table, significance, test)
      and skeleton.has_proper_set(test)
      and (not skeleton.is_monotonic(table, significance)
        or skeleton.is_best(table, significance, found.links, test))
  }

  claim every test in removals {
    separates(table, significance, test)
      and promises.has_proper_set(test)
      and (not skeleton.is_monotonic(table, significance)
        or promises.is_best(table, significance, links, test))
  }

  prove every at, test in removals { promises.has_proper_set(test) } by {
    sets_agree(table, found.removals[at], test)
  }

  prove every test: Test {
    every numbered: independence.Test {
      if is_named_test(table, numbered, test) {
        is_candidate(links, test) == skeleton.is_candidate(found.links, numbered)
      }
    }
  } by {
    candidates_agree(table, found, links, removals, numbered, test)
  }
}

// Looking up the names in a test finds the columns that it was run on.
pub proof fn numbers_are_unique(
  table: Table,
  a: Str,
  b: Str,
  given: [Text],
  numbers: [Size],
  sorted: [Size],
) {
  require numbers.size == given.size
    and every at, name in given { table.is_name_of(name, numbers[at]) }
  require if is_rising(numbers) { sorted == numbers }
  claim every test: Test {
    every numbered: independence.Test {
      if test.first == a
          and test.second == b
          and test.given == given
          and promises.has_proper_set(test)
          and is_named_test(table, numbered, test) {
        numbered.given == sorted and skeleton.has_proper_set(numbered)
      }
    }
  }
}
