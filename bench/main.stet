// Times the package on a made-up table, and scores its graph against the true causes.
// Its arguments are the number of columns, of rows and of causes for each column, and then, if the
// table is to have gaps, the percentage of cells that are blank.
import directlinks { Column, ColumnWithGaps, Table }
import random

type Sample { columns: List<Column>, causes: Set<(Text, Text)> }

fn make_sample(column_count: Size, row_count: Size, causes_each: F64) -> Sample {
  var rng = random.new(1), columns = List<Column>(), causes = Set<(Text, Text)>()
  chance = 2.0 * causes_each / F64(column_count)
  for number in 0..column_count {
    var effect = Column { name: "x{number}", values: List.filled_by(row_count, _ => rng.normal()) }
    for cause in columns {
      if not rng.chance(chance) { continue }
      causes.add((cause.name, effect.name))
      weight = (0.3 + 0.5 * rng.float()) * if rng.chance(0.5) { 1.0 } else { -1.0 }
      for row, edit value in effect.values { value += weight * cause.values[row] }
    }

    columns.push(effect)
  }

  Sample { columns, causes }
}

fn blank_some(columns: [Column], chance: F64) -> List<ColumnWithGaps> {
  var rng = random.new(2)
  columns.map(column => ColumnWithGaps {
    name: column.name,
    values: column.values.map(value => if rng.chance(chance) { none } else { some(value) }),
  })
}

fn main() -> u8 {
  numbers = Env.args().map(arg => Size.of(try arg.to_int()))
  if numbers.size > 4 or numbers.has(none) { return usage() }
  [some(column_count), some(row_count), some(causes_each), ..] = numbers else return usage()

  Sample { columns, causes } = make_sample(column_count, row_count, F64(causes_each))
  gappy = if numbers is [_, _, _, some(percent)] {
    blank_some(columns, F64(percent) / 100.0)
  } else {
    none
  }

  start = Clock.monotonic()
  table = if take gappy is some(blanked) { Table.with_gaps(blanked) } else { Table(columns) }
  summarized = Clock.monotonic()
  graph = directlinks.learn(table, 0.01)
  Console.print("table in {summarized - start}, graph in {Clock.monotonic() - summarized}")

  var tally = Map<Text, Int>()
  for link in graph.links {
    is_true = causes.has((link.first, link.second)) or causes.has((link.second, link.first))
    tally.increment(match link.direction {
      _ if not is_true => "false link"
      :arrow(arrow) => if causes.has((arrow.from, arrow.to)) {
        "right arrow"
      } else {
        "wrong arrow"
      }
      :undecided => "undecided"
      :conflict(_, _) => "conflict"
    })
  }

  Console.print("{causes.size} true links: {tally}")
  Console.print("{graph.not_fully_tested.size} links aren't fully tested")
  0
}

fn usage() -> u8 {
  Log.line("usage: bench COLUMNS ROWS CAUSES [PERCENT_BLANK]")
  2
}
