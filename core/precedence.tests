type Column = Int where 0 <= it < 6

test "one column leads to another just when steps do, and the path is made of them" (
  steps: List<(Column, Column)>,
) {
  var precedence = Precedence(6)
  for (earlier, later) in steps { precedence.add(earlier, later) }
  for from in 0..6 {
    var reached = Set.of([from])
    for _ in 0..6 {
      for (earlier, later) in steps {
        if reached.has(earlier) { reached.add(later) }
      }
    }

    for to in 0..6 { expect precedence.leads(from, to) == reached.has(to) }
    for to in reached {
      var at = from
      for (earlier, later) in precedence.path(from, to) {
        expect earlier == at and steps.has((earlier, later))
        at = later
      }

      expect at == to
    }
  }
}
