// The links that aren't fully tested are the same by name as by number.
part of by_name

spec fn are_named_columns(table: Table, columns: [Size], names: [Text]) -> Bool {
  names.size == columns.size and every at, column in columns { table.is_name_of(names[at], column) }
}

proof fn set_orders_agree(
  table: Table,
  set: [Size],
  other: [Size],
  names: [Text],
  other_names: [Text],
) {
  require are_named_columns(table, set, names) and are_named_columns(table, other, other_names)
  require set.size == other.size
  claim (set <= other) == (names <= other_names)
  decreases set.size

  if set.size > 0 {
    set_orders_agree(table, set[1..], other[1..], names[1..], other_names[1..])
  }
}

proof fn skips_agree(
  search: Search,
  study: Study,
  numbered: skipped_tests.SkippedTest,
  test: SkippedTest,
) {
  require is_named_search(search, study) and is_named_skipped(study.table, numbered, test)
  claim study.skips(test) == skipped_tests.is_of_link(search, numbered)

  links_agree(study.table, search.found, study.links, study.removals)
  prove skeleton.are_sorted_pairs(search.found.links)
  prove is_rising(test.given) == is_rising(numbered.given)
  prove every at, name in study.table.names { test.given.has(name) == numbered.given.has(at) }
  prove every other: skipped_tests.SkippedTest {
    if is_named_skipped(study.table, other, test) { other == numbered }
  }

  prove every end, one in study.table.names {
    (every name in test.given { is_linked(study.links, one, name) })
      == every column in numbered.given { skeleton.is_linked(search.found.links, end, column) }
  }

  unfold study.skips(test)
}

spec fn are_named_skipped(
  table: Table,
  skipped: [skipped_tests.SkippedTest],
  listed: [SkippedTest],
) -> Bool {
  listed.size == skipped.size and every at, test in skipped {
    is_named_skipped(table, test, listed[at]) and evidence.has_row_counts(table, test, listed[at])
  }
}

proof fn skipped_test_is_covered(
  search: Search,
  study: Study,
  skipped: [skipped_tests.SkippedTest],
  listed: [SkippedTest],
  numbered: skipped_tests.SkippedTest,
  other: SkippedTest,
) {
  require is_named_search(search, study) and skipped_tests.lists_skipped(search, skipped)
  require are_named_skipped(study.table, skipped, listed)
  require is_named_skipped(study.table, numbered, other) and study.skips(other)
  claim any test in listed {
    test.first == other.first
      and test.second == other.second
      and skipped_tests.is_no_later(test.given, other.given)
  }

  skips_agree(search, study, numbered, other)
  prove every at, test in skipped {
    if test.given.size == numbered.given.size {
      (test.given <= numbered.given) == (listed[at].given <= other.given)
    }
  } by {
    set_orders_agree(study.table, test.given, numbered.given, listed[at].given, other.given)
  }
}

pub proof fn skipped_tests_agree(
  search: Search,
  study: Study,
  skipped: [skipped_tests.SkippedTest],
  listed: [SkippedTest],
) {
  require is_named_search(search, study) and skipped_tests.lists_skipped(search, skipped)
  require are_named_skipped(study.table, skipped, listed)
  claim study.lists_skipped(listed)

  prove every at, test in listed { study.skips(test) } by {
    skips_agree(search, study, skipped[at], test)
  }

  prove every other: SkippedTest {
    every numbered: skipped_tests.SkippedTest {
      if study.skips(other) and is_named_skipped(study.table, numbered, other) {
        any test in listed {
          test.first == other.first
            and test.second == other.second
            and skipped_tests.is_no_later(test.given, other.given)
        }
      }
    }
  } by {
    skipped_test_is_covered(search, study, skipped, listed, numbered, other)
  }
}

// A test that can be run either counts or is skipped, and then its link is listed.
pub proof fn uncounted_tests_are_listed(study: Study, listed: [SkippedTest]) {
  require study.lists_skipped(listed)
  claim every test: Test {
    if is_linked(study.links, test.first, test.second)
        and not is_known_cause(study.causes, test.first, test.second)
        and is_candidate(study.links, test)
        and test.given.size <= study.max_set_size
        and promises.is_reproducible(study.table, test)
        and not promises.is_counted(study.table, test) {
      any skipped in listed {
        skipped.first == test.first and skipped.second == test.second
      }
    }
  } by {
    uncounted_test_is_skipped(study, test, SkippedTest {
      first: test.first,
      second: test.second,
      given: test.given,
      row_count: 0,
      shared_row_count: 0,
    })
  }
}

proof fn uncounted_test_is_skipped(study: Study, test: Test, skipped: SkippedTest) {
  require is_linked(study.links, test.first, test.second) and is_candidate(study.links, test)
  require test.given.size <= study.max_set_size
  require not is_known_cause(study.causes, test.first, test.second)
  require promises.is_reproducible(study.table, test) and not promises.is_counted(study.table, test)
  require (skipped.first, skipped.second, skipped.given) == (test.first, test.second, test.given)
  claim study.skips(skipped)
}
