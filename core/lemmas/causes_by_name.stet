// The known causes that were kept by number are the ones that the caller named.
part of by_name

pub proof fn known_causes_are_the_callers(
  table: Table,
  steps: Set<Step>,
  sorted: [Step],
  named: [(Text, Text)],
  causes: [(Text, Text)],
) {
  require holds_causes(table, steps, causes) and are_named_pairs(table, sorted, named)
  require is_rising(sorted) and every step: Step { sorted.has(step) == steps.has(step) }
  claim is_rising(named)
  claim every pair: (Text, Text) { named.has(pair) == causes.has(pair) }

  prove every a, cause in table.names {
    every b, effect in table.names {
      if causes.has((cause, effect)) { sorted.has((a, b)) and named.has((cause, effect)) }
    }
  }
}

pub proof fn known_causes_are_kept(
  table: Table,
  links: [Link],
  facts: Facts,
  directions: [Direction],
  causes: [(Text, Text)],
) {
  require holds_causes(table, facts.causes, causes)
  require are_named_directions(table, links, facts, directions)
  require every (a, b) in facts.causes { skeleton.is_linked(facts.links, a, b) }
  require every at, (a, b) in facts.links {
    (not facts.causes.has((a, b)) or orientation.cites_cause(directions[at], a, b))
      and (not facts.causes.has((b, a)) or orientation.cites_cause(directions[at], b, a))
      and not (skeleton.is_known_cause(facts.causes, a, b) and links[at].has_untried_sets)
  }

  claim every (cause, effect) in causes { promises.keeps_cause(links, cause, effect) }

  prove every (a, b) in facts.causes { promises.keeps_cause(links, table.names[a], table.names[b]) }
}
