type Column = Int where 0 <= it < 6

test "one column leads to another just when steps do, and the path is made of them" (
  steps: List<(Column, Column)>,
) {
  var precedence = Precedence(6)
  for (earlier, later) in steps { precedence.add(earlier, later) }
  for from in 0..6 {
    var reached = Set.of([from])
    for _ in 0..6 {
      for (earlier, later) in steps {
        if reached.has(earlier) { reached.add(later) }
      }
    }

    for to in 0..6 { expect precedence.leads(from, to) == reached.has(to) }
    for to in reached {
      var at = from
      for (earlier, later) in precedence.path(from, to) {
        expect earlier == at and steps.has((earlier, later))
        at = later
      }

      expect at == to
    }
  }
}

test "a path takes the fewest steps, and ends even if they form a loop" {
  var precedence = Precedence(6)
  for (earlier, later) in [(0, 4), (0, 1), (1, 2), (2, 0), (4, 5), (2, 3), (5, 3)] {
    precedence.add(earlier, later)
  }

  expect precedence.path(1, 5) == [(1, 2), (2, 0), (0, 4), (4, 5)]
  expect precedence.path(1, 3) == [(1, 2), (2, 3)] and precedence.path(2, 2) == []
}
