// Checks the reason that's given for each arrow, and for each side of a conflict, on noisy tables.
import directlinks { Arrow, Assumption, Graph, Premise, test_independence }
import ./answers { arrows_of, cases_of }
import ./conflicts { Triple, triples_of }
import ./samples { Study, noisy_studies, ordered_pairs }

fn step_of(premise: Premise) -> (Text, Text) {
  match premise {
    :arrow(a, b) | :ordering(a, b) => (a, b)
  }
}

// Whether the columns can be put in an order in which all the steps go forward.
fn can_all_hold(steps: [(Text, Text)]) -> Bool {
  var left = copy steps
  for _ in steps {
    left = left.filter(step => left.any(other => other.1 == step.0))
  }

  left.is_empty()
}

// The ways for the links of the triple that a rule cites to point, if its test is right. This
// expects the triple to be as the rule says.
fn ways_allowed(study: Study, triples: [Triple], arrow: Arrow) -> List<List<(Text, Text)>> {
  (test, middle) = match arrow.rule {
    :known_cause => {
      expect study.options.known_causes.has((arrow.from, arrow.to))
      return [[(arrow.from, arrow.to)]]
    }
    :known_order | :avoids_cycle => return [[]]
    :collider(test) => (test, arrow.to)
    :avoids_collider(test) => (test, arrow.from)
  }

  (a, b) = (test.first, test.second)
  triple = triples.first_where(other => (other.first, other.middle, other.second) == (a, middle, b))
    else panic("the test is of a triple's ends")
  expect triple.sets.has(test.given) and test == test_independence(study.table, a, b, test.given)
  if arrow.rule is :collider(_) {
    expect triple.is_collider()
    return [[(a, middle), (b, middle)]]
  }

  expect triple.needs_middle()
  [[(a, middle), (middle, b)], [(middle, a), (b, middle)], [(middle, a), (middle, b)]]
}

test "an arrow's rule, test and premises leave no way to point it backward" (seed: u32) {
  for study in noisy_studies(seed) {
    triples = triples_of(study)
    for arrow in cases_of(study.graph) {
      steps = arrow.premises.map(step_of)
      ways = ways_allowed(study, triples, arrow)
      expect ways.all(way => not can_all_hold(way + steps + [(arrow.to, arrow.from)]))

      // Premises that contradict each other or the test would imply anything.
      if study.graph.arrow(arrow.from, arrow.to) is not none {
        expect ways.any(way => can_all_hold(way + steps + [(arrow.from, arrow.to)]))
      }
    }
  }
}

test "a case's premises are the caller's orderings and other links, as its rule needs" (seed: u32) {
  for Study { options, graph, .. } in noisy_studies(seed) {
    known = ordered_pairs(options.orderings)
    for arrow in cases_of(graph) {
      expect arrow.premises.is_empty() == (arrow.rule is :collider(_) | :known_cause)
      for premise in arrow.premises {
        match premise {
          :ordering(earlier, later) => expect known.has((earlier, later))
          :arrow(from, to) => {
            expect arrow.rule != :known_order and (from, to) != (arrow.from, arrow.to)
            expect graph.link(from, to) is not none
          }
        }
      }
    }
  }
}

// The orderings at the bottom of an arrow's premises. A chain of premises that's longer than
// `depth` has gone round in a circle.
fn orderings_under(graph: Graph, from: Str, to: Str, depth: Int) -> List<Assumption> {
  max_depth 30

  expect depth > 0
  arrow = graph.arrow(from, to) else panic("an arrow's premises are drawn")
  arrow.premises.flat_map(premise => match premise {
    :ordering(earlier, later) => [Assumption.ordering(earlier, later)]
    :arrow(a, b) => orderings_under(graph, a, b, depth - 1)
  })
}

fn expect_orderings(found: [Assumption], expected: [Assumption]) {
  named = found.filter(assumption => assumption is :ordering(_, _))
  expect Set.of(named) == Set.of(expected) and Set.of(named).size == named.size
}

test "no arrow rests on itself, and each names just the orderings that it rests on" (seed: u32) {
  for Study { graph, .. } in noisy_studies(seed) {
    var all_orderings = List<Assumption>()
    for (from, to) in arrows_of(graph) {
      expected = orderings_under(graph, from, to, graph.links.size)
      found = graph.assumptions_behind(from, to) else panic("it's drawn")
      expect_orderings(found, expected)
      expect graph.forbidden.all(((a, b)) => found.has(:forbidden(a, b)))
      expect graph.assumptions_behind(to, from) is none
      all_orderings.extend(expected)
    }

    expect_orderings(graph.assumptions(), all_orderings)
  }
}
