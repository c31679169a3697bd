// Works out each triple's evidence again through the public calls, on data that often disagrees
// with itself and with what the caller knows, and checks the directions against it.
import directlinks { Graph, test_independence }
import ./answers { arrows_of }
import ./samples { Study, noisy_studies, ordered_pairs }

// Two unlinked columns that are both linked to `middle`, and the sets that separate them.
pub data Triple { first: Text, middle: Text, second: Text, sets: List<List<Text>> }

pub fn Triple.is_collider(self) -> Bool { @sets.all(set => not set.has(@middle)) }
pub fn Triple.needs_middle(self) -> Bool { @sets.all(set => set.has(@middle)) }

fn is_linked(graph: Graph, a: Str, b: Str) -> Bool { graph.link(a, b) is not none }

// The small sets of neighbors that separate two columns, and any that removed their link.
fn separating_sets(study: Study, a: Str, b: Str) -> List<List<Text>> {
  var sets: List<List<Text>> = [[]]
  for name in study.graph.columns {
    if name != a and name != b { sets = sets + sets.map(set => set + [name]) }
  }

  sets.filter(set => {
    is_candidate = set.size <= min(study.options.max_set_size, study.table.row_count - 4)
      and [a, b].any(end => set.all(name => is_linked(study.graph, end, name)))
    study.graph.removal(a, b)?.given == set
      or (is_candidate and test_independence(study.table, a, b, set).p_value > study.level)
  })
}

// The triples whose ends something separates, whether those were explained away or forbidden.
pub fn triples_of(study: Study) -> List<Triple> {
  graph = study.graph
  var triples = List<Triple>()
  for at, second in graph.columns {
    for first in graph.columns[..at] {
      middles = graph.columns.filter(
        middle => is_linked(graph, first, middle) and is_linked(graph, second, middle)
      )
      if middles.is_empty() or is_linked(graph, first, second) { continue }
      sets = separating_sets(study, first, second)
      if sets.is_empty() { continue }
      for middle in middles { triples.push(Triple { first, middle, second, sets }) }
    }
  }

  triples
}

// Each column with itself, and with those that these arrows and the orderings lead to from it.
fn chains_of(study: Study, arrows: [(Text, Text)]) -> Set<(Text, Text)> {
  var chains = Set.of(arrows + ordered_pairs(study.options.orderings))
  names = study.graph.columns
  for via in names {
    chains.add((via, via))
    for a in names {
      for b in names {
        if chains.has((a, via)) and chains.has((via, b)) { chains.add((a, b)) }
      }
    }
  }

  chains
}

fn has_evidence(
  study: Study,
  triples: [Triple],
  chains: Set<(Text, Text)>,
  from: Text,
  to: Text,
) -> Bool {
  if study.options.known_causes.has((from, to)) { return true }
  chains.has((from, to)) or triples.any(triple => {
    ends = [triple.first, triple.second]
    if triple.is_collider() { return triple.middle == to and ends.has(from) }

    // Would the opposite arrow put both ends before the middle?
    triple.needs_middle()
      and triple.middle == from
      and (ends.all(end => chains.has((end, to)))
        or (ends.has(to) and ends.all(end => end == to or chains.has((end, from)))))
  })
}

test "no arrow goes against any evidence, and none of that evidence is dropped" (seed: u32) {
  for study in noisy_studies(seed) {
    (triples, chains) = (triples_of(study), chains_of(study, arrows_of(study.graph)))
    for link in study.graph.links {
      if link.direction is :conflict(_, _) { continue }
      for (from, to) in [(link.first, link.second), (link.second, link.first)] {
        expect has_evidence(study, triples, chains, from, to)
          == (study.graph.arrow(from, to) is not none)
      }
    }
  }
}

// Follows the evidence a step at a time. A link that it comes to point both ways is set aside, and
// the arrows start over. Returns those links, each way round.
fn plain_conflicts(study: Study) -> Set<(Text, Text)> {
  triples = triples_of(study)
  ways = study.graph.links.flat_map(link => [(link.first, link.second), (link.second, link.first)])
  var conflicts = Set<(Text, Text)>(), arrows = List<(Text, Text)>()
  loop {
    chains = chains_of(study, arrows)
    called_for = ways.filter(
      ((from, to)) => not conflicts.has((from, to))
        and has_evidence(study, triples, chains, from, to)
    )
    if called_for == arrows { return conflicts }
    contested = called_for.filter(((from, to)) => called_for.has((to, from)))
    conflicts.extend(contested)
    arrows = if contested.is_empty() { called_for } else { [] }
  }
}

// Once no order fits the evidence, the claims would let a conflict be built on made-up arrows.
test "a link is a conflict just when following the evidence points it both ways" (seed: u32) {
  for study in noisy_studies(seed) {
    conflicts = plain_conflicts(study)
    for link in study.graph.links {
      expect (link.direction is :conflict(_, _)) == conflicts.has((link.first, link.second))
    }
  }
}

test "the unclear triples are those that are separated both ways, with a test of each" (seed: u32) {
  for study in noisy_studies(seed) {
    unclear =
      triples_of(study).filter(triple => not triple.is_collider() and not triple.needs_middle())
    expect study.graph.unclear_triples.size == unclear.size
    for Triple { first, middle, second, sets } in unclear {
      listed = study.graph.unclear_triples.first_where(triple => {
        (triple.with_middle.first, triple.middle, triple.with_middle.second)
          == (first, middle, second)
      }) else panic("it's listed")

      expect listed.with_middle.given.has(middle) and not listed.without_middle.given.has(middle)
      for test in [listed.with_middle, listed.without_middle] {
        expect sets.has(test.given)
        expect test == test_independence(study.table, first, second, test.given)
      }
    }
  }
}
