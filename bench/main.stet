// Times the package on a made-up table, and scores its graph against the true causes.
// Its arguments are the number of columns, of rows and of causes for each column, and then, if the
// table is to have gaps, the percentage of cells that are blank. If the word "positive" comes
// before those, all the effects are, which is much slower to learn.
import codec
import directlinks { Column, ColumnWithGaps, Graph, Table }
import random
import sha256

type Sample { columns: List<Column>, causes: Set<(Text, Text)> }

// With positive effects, all the columns move together.
type Signs = mixed | positive

// Each column is noise, plus some earlier ones times their weights.
fn make_sample(signs: Signs, column_count: Size, row_count: Size, causes_each: Size) -> Sample {
  var rng = random.new(1), columns = List<Column>(), causes = Set<(Text, Text)>()
  for number in 0..column_count {
    var effect = Column { name: "x{number}", values: List.filled_by(row_count, _ => rng.normal()) }
    earlier = List.filled_by(number, at => at)
    weights = match signs {
      :mixed => mixed_weights(edit rng, earlier, 2.0 * F64(causes_each) / F64(column_count))
      :positive => rng.sample(earlier, min(causes_each, number)).map(at => (at, 0.4))
    }

    for (at, weight) in weights {
      cause = columns[at]
      causes.add((cause.name, effect.name))
      for row, edit value in effect.values { value += weight * cause.values[row] }
    }

    columns.push(effect)
  }

  Sample { columns, causes }
}

// Picks each column with this chance, and gives it a weight of either sign.
fn mixed_weights(edit rng: random.Rng, columns: [Int], chance: F64) -> List<(Int, F64)> {
  columns.filter_map(at => {
    if not rng.chance(chance) { return none }
    (at, (0.3 + 0.5 * rng.float()) * if rng.chance(0.5) { 1.0 } else { -1.0 })
  })
}

// Two builds have the same one if they give the same removals, to the last digit.
fn fingerprint(graph: Graph) -> Text {
  var hash = sha256.Sha256()
  for at, test in graph.removals {
    if at > 0 { hash.add("\n") }
    hash.add("{test} {test.correlation} {test.p_value}")
  }

  codec.hex(hash.digest()[..8])
}

fn blank_some(columns: [Column], chance: F64) -> List<ColumnWithGaps> {
  var rng = random.new(2)
  columns.map(column => ColumnWithGaps {
    name: column.name,
    values: column.values.map(value => if rng.chance(chance) { none } else { some(value) }),
  })
}

fn main() -> u8 {
  args = Env.args()
  is_positive = args.first() is some(word) and "{word}" == "positive"
  numbers = args[Int(is_positive)..].map(arg => Size.of(try arg.to_int()))
  if numbers.size > 4 or numbers.has(none) { return usage() }
  [some(column_count), some(row_count), some(causes_each), ..] = numbers else return usage()

  signs: Signs = if is_positive { :positive } else { :mixed }
  Sample { columns, causes } = make_sample(signs, column_count, row_count, causes_each)
  gappy = if numbers is [_, _, _, some(percent)] {
    blank_some(columns, F64(percent) / 100.0)
  } else {
    none
  }

  start = Clock.monotonic()
  table = if take gappy is some(blanked) { Table.with_gaps(blanked) } else { Table(columns) }
  summarized = Clock.monotonic()
  graph = directlinks.learn(table, 0.01)
  Console.print("table in {summarized - start}, graph in {Clock.monotonic() - summarized}")

  var tally = Map<Text, Int>()
  for link in graph.links {
    is_true = causes.has((link.first, link.second)) or causes.has((link.second, link.first))
    tally.increment(match link.direction {
      _ if not is_true => "false link"
      :arrow(arrow) => if causes.has((arrow.from, arrow.to)) {
        "right arrow"
      } else {
        "wrong arrow"
      }
      :undecided => "undecided"
      :conflict(_, _) => "conflict"
    })
  }

  Console.print("{causes.size} true links: {tally}")
  Console.print("{graph.not_fully_tested.size} links aren't fully tested")
  Console.print("{graph.links.size} links, and removals with the fingerprint {fingerprint(graph)}")
  0
}

fn usage() -> u8 {
  Log.line("usage: bench [positive] COLUMNS ROWS CAUSES [PERCENT_BLANK]")
  2
}
