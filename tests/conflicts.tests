// Works out each triple's evidence again through the public calls, on data that often disagrees
// with itself, and checks the directions against it.
import directlinks { Graph, Table, learn, test_independence }
import random
import ./samples { noisy_columns }

const level = 0.3

fn is_linked(graph: Graph, a: Str, b: Str) -> Bool { graph.link(a, b) is not none }

// The sets of up to three neighbors that separate two columns, and the one that removed their link.
fn separating_sets(table: Table, graph: Graph, a: Str, b: Str) -> List<List<Text>> {
  var sets: List<List<Text>> = [[]]
  for name in graph.columns {
    if name != a and name != b { sets = sets + sets.map(set => set + [name]) }
  }

  sets.filter(set => {
    is_candidate = set.size <= min(3, table.row_count - 4)
      and [a, b].any(end => set.all(name => is_linked(graph, end, name)))
    graph.removal(a, b)?.given == set
      or (is_candidate and test_independence(table, a, b, set).p_value > level)
  })
}

fn check_triple(graph: Graph, a: Str, middle: Text, b: Str, sets: [List<Text>]) {
  with_middle = sets.count(set => set.has(middle))
  is_listed = graph.unclear_triples.any(triple => {
    triple.middle == middle and triple.with_middle.first == a and triple.with_middle.second == b
  })

  expect is_listed == (0 < with_middle < sets.size)
  if with_middle == 0 {
    for end in [a, b] {
      expect graph.arrow(end, middle) is not none
        or graph.link(end, middle)?.direction is some(:conflict(_, _))
    }
  } else if with_middle == sets.size {
    expect graph.arrow(a, middle) is none or graph.arrow(b, middle) is none
  }
}

test "no arrow goes against a triple's evidence, and none of that evidence is dropped" (seed: u32) {
  var rng = random.new(seed)
  table = Table(noisy_columns(edit rng))
  graph = learn(table, level)
  for removal in graph.removals {
    (a, b) = (removal.first, removal.second)
    sets = separating_sets(table, graph, a, b)
    for middle in graph.columns {
      if is_linked(graph, a, middle) and is_linked(graph, b, middle) {
        check_triple(graph, a, middle, b, sets)
      }
    }
  }
}
