// The masked links are the same by name as by number.
part of by_name

// A test has one name, and a name stands for one test.
proof fn named_tests_agree(table: Table, one: independence.Test, named: Test) {
  require is_named_test(table, one, named)
  claim every other: independence.Test {
    is_named_test(table, other, named) == identical(other, one)
  }

  claim every other: Test { is_named_test(table, one, other) == identical(other, named) }
}

proof fn removals_agree(search: Search, study: Study, numbered: independence.Test, test: Test) {
  require is_named_search(search, study) and is_named_test(study.table, numbered, test)
  claim study.is_removal(test) == masking.is_removal(search, numbered)
  claim separates(study.table, study.significance, test)
    == skeleton.is_evidence(study.table, study.significance, numbered)
  claim study.forbidden.has((test.first, test.second))
    == search.found.forbidden.has(pair_of(numbered))

  named_tests_agree(study.table, numbered, test)
}

proof fn swaps_agree(
  table: Table,
  one: [Size],
  other: [Size],
  one_named: [Text],
  other_named: [Text],
  a: Size,
  b: Size,
) {
  require are_named_columns(table, one, one_named) and are_named_columns(table, other, other_named)
  require max(a, b) < table.names.size
  claim promises.is_swapped(one_named, other_named, table.names[a], table.names[b])
    == masking.is_swapped(one, other, a, b)

  prove every at, name in table.names {
    one_named.has(name) == one.has(at) and other_named.has(name) == other.has(at)
  }
}

proof fn cases_agree(
  search: Search,
  study: Study,
  numbered: masking.MaskedLink,
  masked: MaskedLink,
) {
  require is_named_search(search, study) and is_named_masked(study.table, numbered, masked)
  claim study.is_masked(masked) == masking.is_masked(search, numbered)

  (one, other) = (numbered.first_removal, numbered.second_removal)
  (one_named, other_named) = (masked.first_removal, masked.second_removal)
  removals_agree(search, study, one, one_named)
  removals_agree(search, study, other, other_named)
  sets_agree(study.table, one, one_named)
  sets_agree(study.table, other, other_named)
  swaps_agree(
    study.table, one.given, other.given, one_named.given, other_named.given, numbered.first,
    numbered.second,
  )
  swaps_agree(
    study.table, other.given, one.given, other_named.given, one_named.given, numbered.second,
    numbered.first,
  )
}

spec fn are_named_masked(table: Table, found: [masking.MaskedLink], listed: [MaskedLink]) -> Bool {
  listed.size == found.size
    and every at, masked in found { is_named_masked(table, masked, listed[at]) }
}

// A case is listed, given the numbers of its two tests.
proof fn case_is_listed(
  search: Search,
  study: Study,
  found: [masking.MaskedLink],
  listed: [MaskedLink],
  masked: MaskedLink,
  one: independence.Test,
  other: independence.Test,
) {
  require is_named_search(search, study) and masking.lists_masked(search, found)
  require are_named_masked(study.table, found, listed) and study.is_masked(masked)
  require is_named_test(study.table, one, masked.first_removal)
  require is_named_test(study.table, other, masked.second_removal)
  claim any same in listed { identical(same, masked) }

  (first, target) = if masked.first_removal.first == masked.first {
    (one.first, one.second)
  } else {
    (one.second, one.first)
  }

  second = if masked.second_removal.first == masked.second { other.first } else { other.second }
  numbered = masking.MaskedLink { target, first, second, first_removal: one, second_removal: other }
  cases_agree(search, study, numbered, masked)
  named_tests_agree(study.table, one, masked.first_removal)
  named_tests_agree(study.table, other, masked.second_removal)
}

pub proof fn masked_links_agree(
  search: Search,
  study: Study,
  found: [masking.MaskedLink],
  listed: [MaskedLink],
) {
  require is_named_search(search, study) and masking.lists_masked(search, found)
  require are_named_masked(study.table, found, listed)
  claim study.lists_masked_links(listed)

  prove every at, masked in listed { study.is_masked(masked) } by {
    cases_agree(search, study, found[at], masked)
  }

  prove every masked: MaskedLink {
    every one: independence.Test {
      every other: independence.Test {
        if study.is_masked(masked)
            and is_named_test(study.table, one, masked.first_removal)
            and is_named_test(study.table, other, masked.second_removal) {
          any same in listed { identical(same, masked) }
        }
      }
    }
  } by {
    case_is_listed(search, study, found, listed, masked, one, other)
  }
}
