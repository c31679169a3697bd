// Finds where two columns explained away each other's link to a third.
import ./evidence { MaskedLink, Test, find_pair }
import ./promises { are_tests_sorted, has_proper_set, is_about, is_masked, masked_names }

pub fn find(removals: [Test]) -> List<MaskedLink> {
  proved require are_in_order(removals)
  claim promises.lists_masked_links(result, removals)

  var found = List<MaskedLink>()
  for at, removal in removals {
    invariant are_distinct(found)
    invariant every masked in found {
      is_masked(removals, masked)
        and any done in removals[..at] { identical(done, masked.first_removal) }
    }

    invariant every masked: MaskedLink {
      if is_masked(removals, masked)
          and any done in removals[..at] { identical(done, masked.first_removal) } {
        is_listed(found, masked)
      }
    }

    // Either of a removal's two columns can be the target.
    found.append(cases_from(removals, removal, removal.first, removal.second))
    found.append(cases_from(removals, removal, removal.second, removal.first))
  }

  found.sort_by(masked => (masked.target[..], masked.first[..], masked.second[..]))
  found
}

// The cases in which this removal, of `first` from `target`, is the first of the two.
fn cases_from(removals: [Test], removal: Test, first: Str, target: Str) -> List<MaskedLink> {
  proved require are_in_order(removals) and is_about(removal, first, target)
  proved require any test in removals { identical(test, removal) }
  claim are_distinct(result)
  claim every masked in result {
    is_masked(removals, masked)
      and masked.first == first
      and masked.target == target
      and identical(masked.first_removal, removal)
  }

  claim every masked: MaskedLink {
    if is_masked(removals, masked)
        and masked.first == first
        and identical(masked.first_removal, removal) {
      is_listed(result, masked)
    }
  }

  var found = List<MaskedLink>()
  for at, second in removal.given {
    invariant every masked in found {
      is_masked(removals, masked)
        and masked.first == first
        and masked.target == target
        and identical(masked.first_removal, removal)
        and removal.given[..at].has(masked.second)
    }

    invariant every masked: MaskedLink {
      if is_masked(removals, masked)
          and masked.first == first
          and identical(masked.first_removal, removal)
          and removal.given[..at].has(masked.second) {
        is_listed(found, masked)
      }
    }

    if second < first { continue }
    other = find_pair(removals, second, target, test => (test.first, test.second)) else continue
    if other.given.has(first) {
      found.push(MaskedLink {
        target,
        first,
        second,
        first_removal: removal,
        second_removal: other,
      })
    }
  }

  found
}

// The claims above are written in terms of these definitions.

// Whether the removals are sorted, as is each one's set.
spec fn are_in_order(removals: [Test]) -> Bool {
  are_tests_sorted(removals) and every test in removals { has_proper_set(test) }
}

spec fn is_listed(found: [MaskedLink], masked: MaskedLink) -> Bool {
  any other in found { identical(other, masked) }
}

spec fn are_distinct(found: [MaskedLink]) -> Bool {
  every i in 0..found.size {
    every j in 0..i { masked_names(found[j]) != masked_names(found[i]) }
  }
}
