// Finds where two columns explained away each other's link to a third, by one of two rules:
// 1. Each is in the set that removed the other's link.
// 2. One's link is forbidden, but it's in the set that removed the other's, and swapping the two in
//    that set separates the forbidden pair.
import ./independence { Test }
import ./searches { Search }
import ./skeleton { Pair, has_proper_set, pair_of }
import ./subsets { is_rising }

pub data MaskedLink {
  target: Size,
  first: Size,  // This is less than `second`.
  second: Size,
  first_removal: Test,
  second_removal: Test,
}

pub fn find(search: Search) -> List<MaskedLink> {
  claim lists_masked(search, result)

  removals = search.found.removals
  var found = List<MaskedLink>()
  for at, removal in removals {
    invariant are_distinct(found)
    invariant every masked in found {
      is_masked(search, masked) and is_found_from(search, removals[..at], masked)
    }

    invariant every masked: MaskedLink {
      if is_masked(search, masked) and is_found_from(search, removals[..at], masked) {
        is_listed(found, masked)
      }
    }

    // Either of a removal's two columns can be the target.
    found.append(cases_from(search, removal, removal.first, removal.second))
    found.append(cases_from(search, removal, removal.second, removal.first))
  }

  found.sort_by(masked => (masked.target, masked.first, masked.second))
  found
}

// The cases that are found from this removal, of `a` from `target`.
fn cases_from(search: Search, removal: Test, a: Size, target: Size) -> List<MaskedLink> {
  proved require removes(search, removal, a, target)
  claim are_distinct(result)
  claim every masked in result {
    is_masked(search, masked) and masked.target == target and roles(search, masked).0 == a
  }

  claim every masked: MaskedLink {
    if is_masked(search, masked) and masked.target == target and roles(search, masked).0 == a {
      is_listed(result, masked)
    }
  }

  var found = List<MaskedLink>()
  for at, b in removal.given {
    invariant are_distinct(found)
    invariant every masked in found {
      is_masked(search, masked)
        and masked.target == target
        and roles(search, masked).0 == a
        and removal.given[..at].has(roles(search, masked).1)
    }

    invariant every masked: MaskedLink {
      if is_masked(search, masked)
          and masked.target == target
          and roles(search, masked).0 == a
          and removal.given[..at].has(roles(search, masked).1) {
        is_listed(found, masked)
      }
    }

    if case_with(search, removal, a, b, target) is some(masked) { found.push(masked) }
  }

  found
}

// The case of `a` and a column `b` of its removal's set, if there's one to be found from there.
fn case_with(search: Search, removal: Test, a: Size, b: Size, target: Size) -> MaskedLink? {
  proved require removes(search, removal, a, target) and removal.given.has(b)
  claim if result is some(masked) {
    is_masked(search, masked) and masked.target == target and roles(search, masked) == (a, b)
  }

  claim every masked: MaskedLink {
    if is_masked(search, masked) and masked.target == target and roles(search, masked) == (a, b) {
      identical(result, some(masked))
    }
  }

  pair = (min(b, target), max(b, target))
  other = try if subsets.has_sorted(search.found.forbidden, pair) {
    stand_in(search, pair, swapped(removal.given, a, b))
  } else {
    mutual_removal(search, pair, a, b)
  }

  (first_removal, second_removal) = if a < b { (removal, other) } else { (other, removal) }
  MaskedLink { target, first: min(a, b), second: max(a, b), first_removal, second_removal }
}

// The first rule: the removal of `b`'s pair, if it has `a` in its set. Either removal would lead to
// such a case, so it's only found from the first column's.
fn mutual_removal(search: Search, pair: Pair, a: Size, b: Size) -> Test? {
  claim every test: Test {
    identical(result, some(test))
      == (a < b and pair_of(test) == pair and is_removal(search, test) and test.given.has(a))
  }

  if b <= a { return none }
  removals = search.found.removals
  test = try removals.get(removals.partition_point(other => (other.first, other.second) < pair))
  if (test.first, test.second) == pair and test.given.has(a) { test } else { none }
}

// The second rule: the test of a forbidden pair with this set, if it separates them.
fn stand_in(search: Search, pair: Pair, set: [Size]) -> Test? {
  proved require pair.0 < pair.1 < search.table.names.size
  claim every test: Test {
    identical(result, some(test))
      == (test.is_of(pair.0, pair.1, set)
        and skeleton.is_evidence(search.table, search.significance, test))
  }

  independence.run_if_separating(search.table, search.significance, pair.0, pair.1, set)
}

// The same set, with `a` in the place of `b`.
fn swapped(set: [Size], a: Size, b: Size) -> List<Size> {
  proved require is_rising(set) and set.has(b) and not set.has(a)
  claim is_rising(result) and is_swapped(set, result, a, b)
  claim every other: List<Size> {
    if is_rising(other) and is_swapped(set, other, a, b) { other == result }
  }

  columns = set.map(column => if column == b { a } else { column }).sorted()
  prove every other: List<Size> {
    if is_rising(other) and is_swapped(set, other, a, b) { other == columns }
  } by {
    same_members_sorted(other, columns, (one, next) => one < next)
  }

  columns
}

// The claims above are written in terms of these definitions.

// Whether the first set has `b`, and the second is the same set with `a` in its place.
pub spec fn is_swapped(one: [Size], other: [Size], a: Size, b: Size) -> Bool {
  one.has(b) and every column: Size {
    other.has(column) == (column == a or (column != b and one.has(column)))
  }
}

pub spec fn is_about(test: Test, a: Size, b: Size) -> Bool {
  pair_of(test) == (a, b) or pair_of(test) == (b, a)
}

pub spec fn is_removal(search: Search, test: Test) -> Bool {
  any removal in search.found.removals { identical(removal, test) }
}

// Whether a test separates a forbidden pair, by the set of `a`'s removal with `a` in `b`'s place.
pub spec fn stands_in(search: Search, test: Test, removal: Test, a: Size, b: Size) -> Bool {
  search.found.forbidden.has(pair_of(test))
    and has_proper_set(test)
    and is_swapped(removal.given, test.given, a, b)
    and skeleton.is_evidence(search.table, search.significance, test)
}

// Whether a case fits either rule.
pub spec fn is_masked(search: Search, masked: MaskedLink) -> Bool {
  (one, other) = (masked.first_removal, masked.second_removal)
  (a, b) = (masked.first, masked.second)
  a < b
    and is_about(one, a, masked.target)
    and is_about(other, b, masked.target)
    and one.given.has(b)
    and other.given.has(a)
    and ((is_removal(search, one) and is_removal(search, other))
      or (is_removal(search, one) and stands_in(search, other, one, a, b))
      or (is_removal(search, other) and stands_in(search, one, other, b, a)))
}

pub spec fn columns_of(masked: MaskedLink) -> (Size, Size, Size) {
  (masked.target, masked.first, masked.second)
}

// Whether a list has every case and nothing else, sorted and with no repeats.
pub spec fn lists_masked(search: Search, listed: [MaskedLink]) -> Bool {
  opaque
  (every masked in listed { is_masked(search, masked) })
    and (every masked: MaskedLink {
      if is_masked(search, masked) { is_listed(listed, masked) }
    })
    and every i in 0..listed.size {
      every j in 0..i { columns_of(listed[j]) < columns_of(listed[i]) }
    }
}

spec fn removes(search: Search, removal: Test, a: Size, target: Size) -> Bool {
  is_about(removal, a, target) and is_removal(search, removal)
}

// The column whose removal a case is found from, and then the other.
spec fn roles(search: Search, masked: MaskedLink) -> (Size, Size) {
  if search.found.forbidden.has(pair_of(masked.first_removal)) {
    (masked.second, masked.first)
  } else {
    (masked.first, masked.second)
  }
}

spec fn is_found_from(search: Search, removals: [Test], masked: MaskedLink) -> Bool {
  any removal in removals { is_about(removal, roles(search, masked).0, masked.target) }
}

pub spec fn is_listed(found: [MaskedLink], masked: MaskedLink) -> Bool {
  any other in found { identical(other, masked) }
}

spec fn are_distinct(found: [MaskedLink]) -> Bool {
  every i in 0..found.size {
    every j in 0..i { columns_of(found[j]) != columns_of(found[i]) }
  }
}
