// Finds where two columns explained away each other's link to a third.
import ./evidence { MaskedLink, Test, find_pair }

// The removals have to be sorted, as a graph's are.
pub fn find(removals: [Test]) -> List<MaskedLink> {
  var found = List<MaskedLink>()
  for removal in removals {
    // Either of a removal's two columns can be the target.
    found.append(cases_from(removals, removal, removal.first, removal.second))
    found.append(cases_from(removals, removal, removal.second, removal.first))
  }

  found.sort_by(masked => (masked.target[..], masked.first[..], masked.second[..]))
  found
}

// The cases in which this removal, of `first` from `target`, is the first of the two.
fn cases_from(removals: [Test], removal: Test, first: Str, target: Str) -> List<MaskedLink> {
  var found = List<MaskedLink>()
  for second in removal.given {
    if second < first { continue }
    other = find_pair(removals, second, target, test => (test.first, test.second)) else continue
    if other.given == with_replaced(removal.given, second, first) {
      found.push(MaskedLink {
        target,
        first,
        second,
        first_removal: removal,
        second_removal: other,
      })
    }
  }

  found
}

// A set with one column in another's place, sorted again.
fn with_replaced(set: [Text], removed: Str, added: Str) -> List<Text> {
  set.map(name => if name == removed { Text(added) } else { name }).sorted()
}
