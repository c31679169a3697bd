// What `learn` claims of every graph, in the terms that promises.stet defines.
part of promises

// Links. In these, `forbidden` is the caller's own list.

pub spec fn Study.links_only_its_columns(self) -> Bool {
  every link in @links {
    @table.names.has(link.first) and @table.names.has(link.second)
  }
}

// No link vanishes without a reason.
pub spec fn Study.accounts_for_every_pair(self, forbidden: [(Text, Text)]) -> Bool {
  every a in @table.names {
    every b in @table.names {
      if a < b and not is_forbidden(forbidden, a, b) {
        (any link in @links { link.first == a and link.second == b })
          or any test in @removals { test.first == a and test.second == b }
      }
    }
  }
}

pub spec fn Study.links_no_forbidden_pair(self, forbidden: [(Text, Text)]) -> Bool {
  every link in @links { not is_forbidden(forbidden, link.first, link.second) }
}

pub spec fn Study.removes_no_linked_or_forbidden_pair(self, forbidden: [(Text, Text)]) -> Bool {
  every test in @removals {
    not is_linked(@links, test.first, test.second)
      and not is_forbidden(forbidden, test.first, test.second)
  }
}

// The graph has just the caller's forbidden pairs, sorted and once each.
pub spec fn Study.lists_forbidden(self, forbidden: [(Text, Text)]) -> Bool {
  is_rising(@forbidden) and every pair: (Text, Text) {
    @forbidden.has(pair) == (pair.0 < pair.1 and is_forbidden(forbidden, pair.0, pair.1))
  }
}

// Each removal is a real test of just the columns that it names, which isn't one that's skipped,
// and passed the level.
pub spec fn Study.has_real_removals(self) -> Bool {
  every test in @removals {
    separates(@table, @significance, test)
      and has_proper_set(test)
      and test.given.size <= @max_set_size
  }
}

// Whether a list has just the caller's known causes, sorted and once each.
pub spec fn Study.lists_causes(self, listed: [(Text, Text)]) -> Bool {
  is_rising(listed) and every pair: (Text, Text) { listed.has(pair) == @causes.has(pair) }
}

// A known cause is never removed, and its link points its way or is a conflict that cites it.
pub spec fn Study.keeps_every_cause(self) -> Bool {
  every (cause, effect) in @causes { keeps_cause(@links, cause, effect) }
}

// Known causes aside, no link remains that a small enough set of either column's neighbors explains
// away.
pub spec fn Study.keeps_no_explained_link(self) -> Bool {
  every test: Test {
    if is_candidate(@links, test)
        and test.given.size <= @max_set_size
        and separates(@table, @significance, test) {
      not is_linked(@links, test.first, test.second)
        or is_known_cause(@causes, test.first, test.second)
    }
  }
}

// No such set would have been better than a removal's own.
pub spec fn Study.has_best_removals(self) -> Bool {
  every test in @removals { is_best(@table, @significance, @links, test) }
}

// Warnings.

// Whether a list has every masked link and nothing else, sorted by their names, with no repeats.
pub spec fn Study.lists_masked_links(self, listed: [MaskedLink]) -> Bool {
  opaque
  (every masked in listed { @is_masked(masked) })
    and (every masked: MaskedLink {
      if @is_masked(masked) {
        any other in listed { identical(other, masked) }
      }
    })
    and every i in 0..listed.size {
      every j in 0..i { masked_names(listed[j]) < masked_names(listed[i]) }
    }
}

// Whether a list has just the forbidden pairs that nothing separates, sorted and with no repeats.
pub spec fn Study.lists_unexplained(self, listed: [(Text, Text)]) -> Bool {
  opaque
  is_rising(listed) and every pair: (Text, Text) {
    listed.has(pair) == (@forbidden.has(pair) and not @is_separable(pair.0, pair.1))
  }
}

// Whether a list has just the links with a skipped test, sorted and once each, and has the test
// with the smallest set, and of those the first by its names.
pub spec fn Study.lists_skipped(self, listed: [SkippedTest]) -> Bool {
  opaque
  (every test in listed { @skips(test) and has_true_row_counts(@table, test) })
    and (every other: SkippedTest {
      if @skips(other) {
        any test in listed {
          test.first == other.first
            and test.second == other.second
            and is_no_later(test.given, other.given)
        }
      }
    })
    and every i, test in listed {
      every j in 0..i {
        (listed[j].first, listed[j].second) < (test.first, test.second)
      }
    }
}

// Whether a list has just the triples with too few rows, sorted by their names, with no repeats.
pub spec fn Study.lists_sparse(self, listed: [SparseTriple]) -> Bool {
  opaque
  (every triple in listed {
    triple.first < triple.second and @is_sparse(triple.first, triple.middle, triple.second)
  })
    and (every a in @table.names {
      every middle in @table.names {
        every b in @table.names {
          if a < b and @is_sparse(a, middle, b) {
            any triple in listed { sparse_names(triple) == (middle, a, b) }
          }
        }
      }
    })
    and every i in 0..listed.size {
      every j in 0..i { sparse_names(listed[j]) < sparse_names(listed[i]) }
    }
}

// No link is missing without a word unless some test really finds its columns unrelated.
pub spec fn Study.drops_no_link_silently(self, unexplained: [(Text, Text)]) -> Bool {
  every a in @table.names {
    every b in @table.names {
      if a < b and not is_linked(@links, a, b) and not unexplained.has((a, b)) {
        any test: Test {
          is_about(test, a, b) and separates(@table, @significance, test)
        }
      }
    }
  }
}

// If the caller can explain a link away by asking for a test, it doesn't remain without a word,
// unless they gave it as a known cause.
pub spec fn Study.keeps_no_link_silently(self, not_fully_tested: [SkippedTest]) -> Bool {
  every test: Test {
    if is_linked(@links, test.first, test.second)
        and not is_known_cause(@causes, test.first, test.second)
        and is_candidate(@links, test)
        and test.given.size <= @max_set_size
        and is_reproducible(@table, test)
        and test.p_value > @significance {
      any skipped in not_fully_tested {
        skipped.first == test.first and skipped.second == test.second
      }
    }
  }
}

// Directions.

// Arrows never form a cycle, whether alone or with the orderings.
pub spec fn Study.has_no_cycle(self) -> Bool {
  every route: List<Text> {
    if is_route(@links, @orderings, route) { route[route.size - 1] != route[0] }
  }
}

// No arrow is drawn against any evidence, so a link with evidence for both directions is a
// conflict. Nor is a link left undecided if there's evidence for either.
pub spec fn Study.heeds_all_evidence(self) -> Bool {
  every link in @links {
    @heeds(link, link.first, link.second) and @heeds(link, link.second, link.first)
  }
}

// No collider is drawn, or set against another arrow, if its middle has too few rows for any test
// to dispute it.
pub spec fn Study.cites_no_sparse_collider(self) -> Bool {
  every link in @links {
    match link.direction {
      :undecided => true
      :arrow(arrow) => could_be_disputed(@table, arrow)
      :conflict(one, other) => could_be_disputed(@table, one) and could_be_disputed(@table, other)
    }
  }
}

// Each arrow has a reason that implies it, as has each side of a conflict.
pub spec fn Study.gives_every_reason(self) -> Bool {
  every link in @links {
    match link.direction {
      :undecided => true
      :arrow(arrow) => @has_reason(arrow)
      :conflict(one, other) => @has_reason(one) and @has_reason(other)
    }
  }
}

// Whatever order the causes really run in, if the tests, the orderings and the known causes are
// right about it, then no arrow is wrong and no link is called a conflict.
pub spec fn Study.fits_every_explanation(self) -> Bool {
  every ranking: List<Int> {
    every link in @links {
      if @is_explained_by(ranking) {
        match link.direction {
          :undecided => true
          :arrow(arrow) => @is_before(ranking, arrow.from, arrow.to)
          :conflict(_, _) => false
        }
      }
    }
  }
}
