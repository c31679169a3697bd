// What the graph and its arrows say that they rest on.
import directlinks { Assumption, Column, Options, Ordering, Table, learn }
import random
import ./answers { arrows_of, standing }
import ./patterns { chain_with_gaps, collider_with_sparse_ends, payslips }
import ./samples {
  Study, as_orderings, exact, exact_level, exact_table, learn_exact, noisy_studies, random_causes,
  sampled_columns,
}

test "an arrow from the tests alone rests on the method's assumptions" {
  graph = learn(exact("a>b c>b"), exact_level)
  expect graph.assumptions() == standing and graph.assumptions_behind("a", "b") == standing
  expect graph.assumptions_behind("b", "a") is none and graph.assumptions_behind("a", "c") is none
}

test "an arrow between unrelated columns says that it could be chance" {
  var rng = random.new(1)
  graph = learn(Table(sampled_columns(edit rng, 20, 200, [])), 0.05)
  (from, to) = arrows_of(graph).first() else panic("this sample has an arrow")
  behind = graph.assumptions_behind(from, to) else panic("it's drawn")
  expect behind.has(:no_chance_relations)
}

test "an arrow names the orderings that it was built on, however indirectly, and no others" {
  graph = learn_exact("a>b b>c c>d e>f g>h", orderings: "a>b e>f a>h")
  expect graph.assumptions_behind("c", "d") == standing + [:ordering("a", "b")]
  expect graph.assumptions() == standing + [:ordering("a", "b"), :ordering("e", "f")]
}

test "with no sampling error, an arrow stays if only the orderings behind it are given" (
  seed: u32,
) {
  var rng = random.new(seed)
  steps = random_causes(edit rng, 7, 1.0)
  table = exact_table(7, steps.filter(_ => rng.chance(0.35)))
  orderings = as_orderings(steps.filter(_ => rng.chance(0.25)))
  graph = learn(table, exact_level, Options { orderings, max_set_size: 5 })
  for (from, to) in arrows_of(graph) {
    behind = graph.assumptions_behind(from, to) else panic("it's drawn")
    named = behind.filter_map(assumption => if assumption is :ordering(earlier, later) {
      Ordering { earlier: [earlier], later: [later] }
    } else {
      none
    })

    again = learn(table, exact_level, Options { orderings: named, max_set_size: 5 })
    expect again.arrow(from, to) is not none
  }
}

test "a forbidden link is an assumption" {
  graph = learn(exact("a>b c>b"), exact_level, Options { forbidden: [("c", "a")] })
  expect graph.assumptions_behind("a", "b") == standing + [:forbidden("a", "c")]
}

test "a search that was cut short says so, and for which links" {
  table = exact("a>b a>c a>d e>f")
  graph = learn(table, exact_level, Options { max_set_size: 1 })
  expect graph.links.map(link => link.has_untried_sets) == [true, true, true, false]
  expect graph.assumptions() == standing + [:sets_large_enough(1)]
  expect learn(table, exact_level, Options { max_set_size: 2 }).assumptions() == standing
}

test "larger sets only remove the links that said they had some untried" (seed: u32) {
  for Study { table, level, options, graph, .. } in noisy_studies(seed) {
    unlimited = learn(table, level, Options { ..options, max_set_size: table.names.size })
    for link in graph.links {
      expect link.has_untried_sets or unlimited.link(link.first, link.second) is not none
    }

    expect graph.assumptions().has(:sets_large_enough(graph.max_set_size))
      == graph.links.any(link => link.has_untried_sets)
  }
}

test "a short table cuts the search short too" {
  table = Table([
    Column { name: "a", values: [1.0, 2.0, 3.0, 4.0] },
    Column { name: "b", values: [1.0, 2.1, 3.0, 4.0] },
    Column { name: "c", values: [1.0, 2.0, 3.1, 4.0] },
  ])

  graph = learn(table, 0.05)
  expect graph.links.size == 3 and graph.assumptions() == standing + [:sets_large_enough(0)]
}

test "gaps are assumed to be unrelated to the values, by the graph and by each arrow" {
  expect learn(chain_with_gaps(0), 0.01).assumptions() == standing
  expect learn(chain_with_gaps(each(1, 16, 32)), 0.01).assumptions() == standing + [:unrelated_gaps]
  expect learn(collider_with_sparse_ends(), 0.01).assumptions_behind(each("x", "y"), "z")
    == standing + [:unrelated_gaps]
}

test "a link that isn't fully tested adds an assumption, before any of the caller's" {
  both = standing + [:unrelated_gaps, :no_skipped_explanation]
  expect learn(chain_with_gaps(33), 0.01).assumptions() == both
  expect learn(payslips(16), 0.01).assumptions_behind("net", "gross") == both

  options = Options { forbidden: [("net", "tax")] }
  expect learn(payslips(16), 0.01, options).assumptions() == both + [:forbidden("net", "tax")]
  expect "{learn(chain_with_gaps(33), 0.01)}".lines().last_items(2) == [
    "  whether a value is missing has nothing to do with the table's values",
    "  no skipped test would explain a link away",
  ]
}
