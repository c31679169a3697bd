// What the caller is told about each pair of columns. Columns go by name here, and not by number.
import ./independence
import ./tables { Table }
import ./triples { Triple }

// A test of whether two columns are still related once those in `given` are accounted for.
pub data Test {
  first: Text,  // This sorts before `second`.
  second: Text,
  given: List<Text>,  // Sorted. It's empty if the two were compared alone.
  correlation: F64,   // The partial correlation that's left.
  p_value: F64,       // The chance of one at least that strong, if the two are really independent.
}

// Two columns that nothing explained away.
pub data Link {
  first: Text,  // This sorts before `second`.
  second: Text,
}

// Two unlinked columns that are both linked to `middle`, and that were separated both with it and
// without it. The tests disagree on whether both point at it, so no arrow is drawn from this
// triple.
pub data UnclearTriple { middle: Text, with_middle: Test, without_middle: Test }

pub fn name_test(table: Table, test: independence.Test) -> Test {
  Test {
    first: table.names[test.first],
    second: table.names[test.second],
    given: table.names_of(test.given),
    correlation: test.correlation,
    p_value: test.p_value,
  }
}

pub fn name_if_unclear(table: Table, triple: Triple) -> UnclearTriple? {
  :unclear(with_middle, without_middle) = triple.verdict else return none
  UnclearTriple {
    middle: table.names[triple.middle],
    with_middle: name_test(table, with_middle),
    without_middle: name_test(table, without_middle),
  }
}
