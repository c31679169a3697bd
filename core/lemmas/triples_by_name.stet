// The triples that were judged are the colliders, and the others, that the graph's names describe.
part of by_name

pub spec fn is_named_search(search: Search, study: Study) -> Bool {
  identical(search.table, study.table)
    and identical(search.significance, study.significance)
    and search.max_set_size == study.max_set_size
    and is_named_skeleton(study.table, search.found, study.links, study.removals)
    and are_named_pairs(study.table, search.found.forbidden, study.forbidden)
    and holds_causes(study.table, search.found.causes, study.causes)
}

proof fn witness_has_a_number(search: Search, study: Study, test: Test, a: Text, b: Text) {
  require is_named_search(search, study) and study.is_witness(test, a, b)
  claim any numbered: independence.Test {
    is_named_test(study.table, numbered, test)
      and triples.is_witness(search, numbered, pair_of(numbered))
  }

  prove every numbered: independence.Test {
    if is_named_test(study.table, numbered, test) {
      is_candidate(study.links, test) == skeleton.is_candidate(search.found.links, numbered)
    }
  } by {
    candidates_agree(study.table, search.found, study.links, study.removals, numbered, test)
  }
}

proof fn named_test_is_a_witness(
  search: Search,
  study: Study,
  numbered: independence.Test,
  test: Test,
) {
  require is_named_search(search, study) and triples.is_witness(search, numbered, pair_of(numbered))
  require is_named_test(study.table, numbered, test)
  claim study.is_witness(test, test.first, test.second)

  candidates_agree(study.table, search.found, study.links, study.removals, numbered, test)
}

proof fn witness_has_a_name(search: Search, study: Study, numbered: independence.Test) {
  require is_named_search(search, study) and triples.is_witness(search, numbered, pair_of(numbered))
  claim any test: Test {
    is_named_test(study.table, numbered, test) and study.is_witness(test, test.first, test.second)
  }

  names = study.table.names
  named_test_is_a_witness(search, study, numbered, Test {
    first: names[numbered.first],
    second: names[numbered.second],
    given: numbered.given.map(column => names[column]),
    correlation: numbered.correlation,
    p_value: numbered.p_value,
    row_count: numbered.row_count,
    has_lost_rows: numbered.row_count < study.table.row_count,
  })
}

// Whether some witness for two columns has the middle one in its set, or lacks it, as `has` says.
spec fn has_witness(search: Search, ends: Pair, middle: Size, has: Bool) -> Bool {
  any test: independence.Test {
    triples.is_witness(search, test, ends) and test.given.has(middle) == has
  }
}

proof fn witnesses_agree(search: Search, study: Study, a: Size, middle: Size, b: Size, has: Bool) {
  require is_named_search(search, study)
  require a <= b < study.table.names.size and middle < study.table.names.size

  spec names = study.table.names
  claim has_witness(search, (a, b), middle, has) == any test: Test {
    study.is_witness(test, names[a], names[b]) and test.given.has(names[middle]) == has
  }

  prove every test: Test {
    if study.is_witness(test, names[a], names[b]) and test.given.has(names[middle]) == has {
      has_witness(search, (a, b), middle, has)
    }
  } by {
    witness_has_a_number(search, study, test, names[a], names[b])
  }

  prove every numbered: independence.Test {
    if triples.is_witness(search, numbered, (a, b)) and numbered.given.has(middle) == has {
      any test: Test {
        study.is_witness(test, names[a], names[b]) and test.given.has(names[middle]) == has
      }
    }
  } by {
    witness_has_a_name(search, study, numbered)
  }
}

pub spec fn has_ends(triple: Triple, a: Int, b: Int) -> Bool {
  (triple.first == a and triple.second == b) or (triple.first == b and triple.second == a)
}

// Whether the colliders and the triples that need their middle are just those that are listed.
pub spec fn are_named_triples(study: Study, judged: [Triple]) -> Bool {
  opaque
  every a, one in study.table.names {
    every middle, name in study.table.names {
      every b, other in study.table.names {
        study.is_collider(one, name, other) == (any triple in judged {
          triple.middle == middle and has_ends(triple, a, b) and triple.verdict is :collider(_)
        })
          and study.needs_middle(one, name, other) == any triple in judged {
            triple.middle == middle
              and has_ends(triple, a, b)
              and triple.verdict is :not_collider(_)
          }
      }
    }
  }
}

proof fn listed_as_witnessed(search: Search, judged: [Triple], a: Size, middle: Size, b: Size) {
  require triples.has_triples(search, judged) and a <= b

  spec is_between = triples.is_between(search, middle, (a, b))
  spec inside = has_witness(search, (a, b), middle, true)
  spec outside = has_witness(search, (a, b), middle, false)
  spec has_enough_rows = independence.keeps_half(search.table, a, b, [middle])
  claim if is_between and (inside or outside) {
    any triple in judged { triple.middle == middle and has_ends(triple, a, b) }
  }

  claim every triple in judged {
    if triple.middle == middle and has_ends(triple, a, b) {
      is_between and match triple.verdict {
        :collider(_) => outside and not inside and has_enough_rows
        :too_few_rows => outside and not inside and not has_enough_rows
        :not_collider(_) => inside and not outside
        :unclear(_, _) => inside and outside
      }
    }
  }
}

proof fn verdicts_agree(
  search: Search,
  study: Study,
  judged: [Triple],
  a: Size,
  middle: Size,
  b: Size,
) {
  require is_named_search(search, study) and triples.has_triples(search, judged)
  require a <= b < study.table.names.size and middle < study.table.names.size

  spec names = study.table.names
  claim study.is_collider(names[a], names[middle], names[b]) == any triple in judged {
    triple.middle == middle and has_ends(triple, a, b) and triple.verdict is :collider(_)
  }

  claim study.needs_middle(names[a], names[middle], names[b]) == any triple in judged {
    triple.middle == middle and has_ends(triple, a, b) and triple.verdict is :not_collider(_)
  }

  claim study.is_sparse(names[a], names[middle], names[b]) == any triple in judged {
    triple.middle == middle and has_ends(triple, a, b) and triple.verdict is :too_few_rows
  }

  tables.names_are_distinct(study.table)
  links_agree(study.table, search.found, study.links, study.removals)
  witnesses_agree(search, study, a, middle, b, true)
  witnesses_agree(search, study, a, middle, b, false)
  listed_as_witnessed(search, judged, a, middle, b)
}

pub proof fn triples_agree(search: Search, study: Study, judged: [Triple]) {
  require is_named_search(search, study) and triples.has_triples(search, judged)

  spec names = study.table.names
  claim are_named_triples(study, judged)

  prove every a in 0..names.size {
    every middle in 0..names.size {
      every b in 0..names.size {
        study.is_collider(names[a], names[middle], names[b]) == (any triple in judged {
          triple.middle == middle and has_ends(triple, a, b) and triple.verdict is :collider(_)
        })
          and study.needs_middle(names[a], names[middle], names[b]) == any triple in judged {
            triple.middle == middle
              and has_ends(triple, a, b)
              and triple.verdict is :not_collider(_)
          }
      }
    }
  } by {
    verdicts_agree(search, study, judged, min(a, b), middle, max(a, b))
  }
}

pub proof fn sparse_triples_agree(
  search: Search,
  study: Study,
  judged: [Triple],
  sparse: [(Size, Pair)],
  listed: [SparseTriple],
) {
  require is_named_search(search, study) and triples.has_triples(search, judged)
  require triples.lists_sparse(judged, sparse) and listed.size == sparse.size
  require every at, (middle, ends) in sparse {
    evidence.is_named_sparse(study.table, middle, ends, listed[at])
  }

  spec names = study.table.names
  claim study.lists_sparse(listed)

  prove every triple in judged { triple.first < triple.second }
  prove every a in 0..names.size {
    every middle in 0..names.size {
      every b in a + 1..names.size {
        study.is_sparse(names[a], names[middle], names[b]) == sparse.has((middle, (a, b)))
      }
    }
  } by {
    verdicts_agree(search, study, judged, a, middle, b)
  }
}
