// Checks the arrows against their meaning, with no use of Meek's rules.
import directlinks { Column, Options, Ordering, Table, learn }
import random
import ./answers { arrows_of }
import ./samples {
  Cause, Study, as_names, as_orderings, exact_level, exact_table, name_of, noisy_columns,
  noisy_studies, random_causes,
}

fn every_order(column_count: Int) -> List<List<Int>> {
  var orders: List<List<Int>> = [[]]
  for column in 0..column_count {
    orders = orders.flat_map(
      order => List.filled_by(order.size + 1, at => order[..at] + [column] + order[at..])
    )
  }

  orders
}

fn colliders(causes: [Cause]) -> Set<(Int, Int, Int)> {
  var found = Set<(Int, Int, Int)>()
  for (a, middle) in causes {
    for (b, effect) in causes {
      if effect == middle and a < b and not causes.has((a, b)) and not causes.has((b, a)) {
        found.add((a, middle, b))
      }
    }
  }

  found
}

// Two sets of causes give the same independences just if they have the same links and colliders.
// Returns every direction that a link has in some such set that respects the orderings.
fn possible_directions(column_count: Int, causes: [Cause], orderings: [Cause]) -> Set<Cause> {
  true_colliders = colliders(causes)
  var possible = Set<Cause>()
  for rank in every_order(column_count) {
    if orderings.any(((a, b)) => rank[a] > rank[b]) { continue }
    pointed = causes.map(((a, b)) => if rank[a] < rank[b] { (a, b) } else { (b, a) })
    if colliders(pointed) == true_colliders { possible.extend(pointed) }
  }

  possible
}

test "with no sampling error, an arrow is drawn just where every explanation has it" (seed: u32) {
  var rng = random.new(seed)
  causes = random_causes(edit rng, 6, 0.3 + rng.float() / 2.0)
  share_known = each(0.0, 0.2)
  orderings = causes.filter(_ => rng.chance(share_known))
  share_named = each(0.0, 0.2)
  named = causes.filter(_ => rng.chance(share_named))
  graph = learn(exact_table(6, causes), exact_level, Options {
    orderings: as_orderings(orderings),
    known_causes: as_names(named),
    max_set_size: 4,
  })

  possible = possible_directions(6, causes, orderings + named)
  for (from, to) in causes {
    direction = graph.link(name_of(from), name_of(to))?.direction
    if possible.has((to, from)) {
      expect direction == :undecided
    } else {
      expect direction is some(:arrow(arrow)) and arrow.from == name_of(from)
    }
  }
}

test "with no sampling error, true knowledge of any columns makes no wrong arrow" (seed: u32) {
  var rng = random.new(seed)

  // These all fit one order. Some are the causes, and the caller knows about some of the others.
  var causes = List<Cause>(), orderings = List<Cause>(), forbidden = List<(Text, Text)>()
  for (from, to) in random_causes(edit rng, 6, 1.0) {
    if rng.chance(0.15) { orderings.push((from, to)) }
    if rng.chance(0.5) {
      causes.push((from, to))
    } else if rng.chance(0.3) {
      forbidden.push((name_of(to), name_of(from)))
    }
  }

  options = Options { orderings: as_orderings(orderings), forbidden, max_set_size: 4 }
  graph = learn(exact_table(6, causes), exact_level, options)
  possible = possible_directions(6, causes, orderings)
  expect graph.links.size == causes.size
  expect graph.links.all(link => link.direction is not :conflict(_, _))
  for (from, to) in possible { expect graph.arrow(name_of(to), name_of(from)) is none }
}

test "whatever the data, arrows and orderings make no cycle, and premises are drawn" (seed: u32) {
  var rng = random.new(seed)
  columns = noisy_columns(edit rng)
  orderings = random_causes(edit rng, columns.size, 0.15)
  graph = learn(Table(columns), 0.3, Options { orderings: as_orderings(orderings) })
  known = orderings.map(((a, b)) => (name_of(a), name_of(b)))

  // If there's no cycle, taking away the steps that nothing leads to leaves none in the end.
  var steps = arrows_of(graph) + known
  for _ in columns {
    steps = steps.filter(step => steps.any(other => other.1 == step.0))
  }

  expect steps.is_empty()

  for link in graph.links {
    :arrow(arrow) = link.direction else continue
    for premise in arrow.premises {
      match premise {
        :arrow(from, to) => expect graph.arrow(from, to) is not none
        :ordering(earlier, later) => expect known.has((earlier, later))
      }
    }
  }
}

// Sorting the columns by name hides any dependence on their order, so this changes the names.
test "renaming the columns changes no link and no direction" (seed: u32) {
  var rng = random.new(seed)
  for Study { columns, level, options, graph, .. } in noisy_studies(seed) {
    var names = columns.map(column => column.name)
    rng.shuffle(edit names)
    new_name = Map.of_pairs(List.filled_by(names.size, at => (columns[at].name, names[at])))
    table = Table(columns.map(column => Column { ..column, name: new_name[column.name] }))
    renamed = learn(table, level, Options {
      ..options,
      orderings: options.orderings.map(ordering => Ordering {
        earlier: ordering.earlier.map(name => new_name[name]),
        later: ordering.later.map(name => new_name[name]),
      }),
      forbidden: options.forbidden.map(((a, b)) => (new_name[a], new_name[b])),
      known_causes: options.known_causes.map(((a, b)) => (new_name[a], new_name[b])),
    })

    expect renamed.links.size == graph.links.size
    expect renamed.unclear_triples.size == graph.unclear_triples.size
    for link in graph.links {
      direction = renamed.link(new_name[link.first], new_name[link.second])?.direction
      match link.direction {
        :undecided => expect direction == :undecided
        :arrow(arrow) =>
          expect direction is some(:arrow(same)) and same.from == new_name[arrow.from]
        :conflict(_, _) => expect direction is some(:conflict(_, _))
      }
    }

    for removal in graph.removals {
      expect renamed.removal(new_name[removal.first], new_name[removal.second])?.given
        == removal.given.map(name => new_name[name]).sorted()
    }
  }
}
