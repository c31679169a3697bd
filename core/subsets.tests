fn members(bits: Int) -> List<Size> {
  List.filled_by(8, i => Size(i)).filter(i => ((bits >> i) & 1) == 1)
}

test "the candidates are the subsets of either column's other neighbors, once each" (
  near_0: u8,
  near_1: u8,
) {
  // Neither column is its own neighbor.
  neighbors = [members(near_0 & ~1), members(near_1 & ~2)]
  for size in 0..=7 {
    var visited = List<List<Size>>(), candidates = Candidates(neighbors, 0, 1, size)
    while candidates.advance() { visited.push(candidates.set()) }
    expected = List.filled_by(64, bits => members(bits << 2)).filter(set => {
      set.size == size and neighbors.any(near => set.all(column => near.has(column)))
    })

    expect visited.sorted() == expected.sorted()
  }
}
