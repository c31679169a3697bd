// How the sets that the search tries relate to the links.
part of skeleton

proof fn candidates_are_near(neighbors: [List<Size>], links: [Pair]) {
  require are_neighbors(neighbors, links)
  claim every test: Test {
    if max(test.first, test.second) < neighbors.size {
      is_candidate(links, test) == is_near(neighbors, test.first, test.second, test.given)
    }
  }
}

proof fn no_sets_are_left(neighbors: [List<Size>], links: [Pair], size: Int) {
  require are_neighbors(neighbors, links)
  require every near in neighbors { near.size <= size }
  require every (a, b) in links { max(a, b) < neighbors.size }
  claim every test: Test {
    if links.has(pair_of(test)) and is_candidate(links, test) { test.given.size < size }
  } by {
    subsets.is_smaller(test.given, neighbors[test.first], test.second)
    subsets.is_smaller(test.given, neighbors[test.second], test.first)
  }
}

proof fn fewer_links_have_fewer_candidates(fewer: [Pair], links: [Pair]) {
  require every pair in fewer { links.has(pair) }
  claim every test: Test {
    if is_candidate(fewer, test) { is_candidate(links, test) }
  }
}
