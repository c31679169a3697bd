// Finds where two columns explained away each other's link to a third.
import ./evidence { MaskedLink, Test, find_pair }
import ./independence
import ./knowledge { is_forbidden }
import ./promises { are_tests_sorted, has_proper_set, is_about, is_masked, masked_names }
import ./subsets { is_rising }
import ./tables { Table }

// A graph's removals and forbidden pairs, and what they were learned from.
pub data Absences {
  table: read Table,
  significance: F64,
  removals: [Test],
  forbidden: [(Text, Text)],
}

pub fn find(absences: Absences) -> List<MaskedLink> {
  proved require absences.are_in_order()
  claim promises.lists_masked_links(absences, result)

  removals = absences.removals
  var found = List<MaskedLink>()
  for at, removal in removals {
    invariant are_distinct(found)
    invariant every masked in found {
      is_masked(absences, masked) and absences.is_found_from(removals[..at], masked)
    }

    invariant every masked: MaskedLink {
      if is_masked(absences, masked) and absences.is_found_from(removals[..at], masked) {
        is_listed(found, masked)
      }
    }

    // Either of a removal's two columns can be the target.
    found.append(cases_from(absences, removal, removal.first, removal.second))
    found.append(cases_from(absences, removal, removal.second, removal.first))
  }

  found.sort_by(masked => (masked.target[..], masked.first[..], masked.second[..]))
  found
}

// The cases that are found from this removal, of `a` from `target`.
fn cases_from(absences: Absences, removal: Test, a: Text, target: Text) -> List<MaskedLink> {
  proved require absences.are_in_order() and absences.removes(removal, a, target)
  claim are_distinct(result)
  claim every masked in result {
    is_masked(absences, masked) and masked.target == target and absences.roles(masked).0 == a
  }

  claim every masked: MaskedLink {
    if is_masked(absences, masked) and masked.target == target and absences.roles(masked).0 == a {
      is_listed(result, masked)
    }
  }

  var found = List<MaskedLink>()
  for at, b in removal.given {
    invariant are_distinct(found)
    invariant every masked in found {
      is_masked(absences, masked)
        and masked.target == target
        and absences.roles(masked).0 == a
        and removal.given[..at].has(absences.roles(masked).1)
    }

    invariant every masked: MaskedLink {
      if is_masked(absences, masked)
          and masked.target == target
          and absences.roles(masked).0 == a
          and removal.given[..at].has(absences.roles(masked).1) {
        is_listed(found, masked)
      }
    }

    if case_with(absences, removal, a, b, target) is some(masked) { found.push(masked) }
  }

  found
}

// The case of `a` and a column `b` of its removal's set, if there's one to be found from there.
fn case_with(absences: Absences, removal: Test, a: Text, b: Text, target: Text) -> MaskedLink? {
  proved require absences.are_in_order() and absences.removes(removal, a, target)
  proved require removal.given.has(b)
  claim if result is some(masked) {
    is_masked(absences, masked) and masked.target == target and absences.roles(masked) == (a, b)
  }

  claim every masked: MaskedLink {
    if is_masked(absences, masked)
        and masked.target == target
        and absences.roles(masked) == (a, b) {
      identical(result, some(masked))
    }
  }

  if find_pair(absences.forbidden, b, target, pair => (pair.0, pair.1)) is some((first, second)) {
    test = try separating_test(absences, first, second, swapped(removal.given, a, b))
    return if a < b {
      MaskedLink { target, first: a, second: b, first_removal: removal, second_removal: test }
    } else {
      MaskedLink { target, first: b, second: a, first_removal: test, second_removal: removal }
    }
  }

  // A case with two removals is found from the first.
  if b < a { return none }
  other = try find_pair(absences.removals, b, target, test => (test.first, test.second))
  if not other.given.has(a) { return none }
  MaskedLink { target, first: a, second: b, first_removal: removal, second_removal: other }
}

// The same set, with `a` in the place of `b`.
fn swapped(set: [Text], a: Text, b: Text) -> List<Text> {
  proved require is_rising(set) and set.has(b) and not set.has(a)
  claim is_rising(result) and promises.is_swapped(set, result, a, b)
  claim every other: List<Text> {
    if is_rising(other) and promises.is_swapped(set, other, a, b) { other == result }
  }

  names = set.map(name => if name == b { a } else { name }).sorted()
  prove every other: List<Text> {
    if is_rising(other) and promises.is_swapped(set, other, a, b) { other == names }
  } by {
    same_members_sorted(other, names, (one, next) => one < next)
  }

  names
}

// The test of two columns with this set, if it separates them.
fn separating_test(absences: Absences, first: Text, second: Text, given: [Text]) -> Test? {
  proved require first < second
  claim if result is some(test) { absences.is_separating(test, first, second, given) }
  claim every test: Test {
    if absences.is_separating(test, first, second, given) { identical(result, some(test)) }
  }

  table = absences.table
  (a, b) = (number_in(table, first), number_in(table, second))
  set = given.map(name => number_in(table, name))
  test = try independence.run_if_separating(table, absences.significance, a, b, set)
  evidence.name_test(table, test)
}

fn number_in(table: Table, name: Str) -> Size {
  claim table.is_name_of(name, result)

  table.number_of(name) catch _ { panic("a graph only names its table's columns") }
}

// The claims above are written in terms of these definitions.

// Whether the two lists are sorted and have no pair in common, and each removal's set is sorted.
spec fn Absences.are_in_order(self) -> Bool {
  are_tests_sorted(@removals)
    and is_rising(@forbidden)
    and (every (a, b) in @forbidden { a < b })
    and every test in @removals {
      has_proper_set(test) and not is_forbidden(@forbidden, test.first, test.second)
    }
}

spec fn Absences.removes(self, removal: Test, a: Str, target: Str) -> Bool {
  is_about(removal, a, target) and promises.is_removal(self, removal)
}

// The column whose removal a case is found from, and then the other.
spec fn Absences.roles(self, masked: MaskedLink) -> (Text, Text) {
  if is_forbidden(@forbidden, masked.first, masked.target) {
    (masked.second, masked.first)
  } else {
    (masked.first, masked.second)
  }
}

spec fn Absences.is_found_from(self, removals: [Test], masked: MaskedLink) -> Bool {
  any removal in removals { is_about(removal, @roles(masked).0, masked.target) }
}

spec fn Absences.is_separating(self, test: Test, first: Str, second: Str, given: [Text]) -> Bool {
  test.first == first
    and test.second == second
    and test.given == given
    and promises.separates(@table, @significance, test)
}

spec fn is_listed(found: [MaskedLink], masked: MaskedLink) -> Bool {
  any other in found { identical(other, masked) }
}

spec fn are_distinct(found: [MaskedLink]) -> Bool {
  every i in 0..found.size {
    every j in 0..i { masked_names(found[j]) != masked_names(found[i]) }
  }
}
