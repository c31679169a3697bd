// The forbidden pairs that nothing separates are the same by name as by number.
part of by_name

pub spec fn are_named_pairs(table: Table, pairs: [Pair], named: [(Text, Text)]) -> Bool {
  named.size == pairs.size and every at, (a, b) in pairs {
    table.is_name_of(named[at].0, a) and table.is_name_of(named[at].1, b)
  }
}

proof fn separable_pairs_agree(search: Search, study: Study, a: Size, b: Size) {
  require is_named_search(search, study) and search.found.forbidden.has((a, b))
  require a < b < study.table.names.size

  spec names = study.table.names
  claim forbidden_links.is_separable(search, (a, b)) == study.is_separable(names[a], names[b])

  prove every test: Test {
    every numbered: independence.Test {
      if is_named_test(study.table, numbered, test) {
        is_candidate(study.links, test) == skeleton.is_candidate(search.found.links, numbered)
      }
    }
  } by {
    candidates_agree(study.table, search.found, study.links, study.removals, numbered, test)
  }

  prove every numbered: independence.Test {
    if forbidden_links.explains(search, numbered, (a, b)) { study.is_separable(names[a], names[b]) }
  } by {
    witness_has_a_name(search, study, numbered)
  }
}

pub proof fn unexplained_pairs_agree(
  search: Search,
  study: Study,
  unexplained: [Pair],
  named: [(Text, Text)],
) {
  require is_named_search(search, study) and forbidden_links.lists_unexplained(search, unexplained)
  require are_named_pairs(study.table, unexplained, named)
  claim study.lists_unexplained(named)

  prove every at, pair in search.found.forbidden {
    forbidden_links.is_separable(search, pair)
      == study.is_separable(study.forbidden[at].0, study.forbidden[at].1)
  } by {
    separable_pairs_agree(search, study, pair.0, pair.1)
  }
}
