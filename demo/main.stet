// Makes up a year of days at a beach, and recovers what drives what from the numbers alone.
import directlinks { Column, Options, Ordering, Table }
import random

fn beach_days() -> Table {
  var rng = random.new(1)
  heat = List.filled_by(365, _ => 20.0 + 5.0 * rng.normal())
  tourists = List.filled_by(365, _ => 500.0 + 100.0 * rng.normal())
  ice_cream = heat.map(degrees => 10.0 * degrees + 30.0 * rng.normal())
  swimmers = List.filled_by(365, day => 6.0 * heat[day] + 0.3 * tourists[day] + 25.0 * rng.normal())
  rescues = swimmers.map(count => 0.03 * count + rng.normal())
  Table([
    Column { name: "heat", values: heat },
    Column { name: "tourists", values: tourists },
    Column { name: "ice_cream", values: ice_cream },
    Column { name: "swimmers", values: swimmers },
    Column { name: "rescues", values: rescues },
  ])
}

fn main() {
  table = beach_days()
  alone = directlinks.test_independence(table, "ice_cream", "rescues")
  Console.print("Ice cream and rescues have a correlation of {alone.correlation.to_fixed(2)}.\n")
  Console.print("{directlinks.learn(table, 0.01)}\n")

  // The numbers can't say whether heat sells ice cream or ice cream warms the beach, but we can.
  orderings = [Ordering { earlier: ["heat"], later: ["ice_cream"] }]
  graph = directlinks.learn(table, 0.01, Options { orderings })
  if graph.arrow("heat", "ice_cream") is some(arrow) { Console.print("With an ordering, {arrow}.") }
}
