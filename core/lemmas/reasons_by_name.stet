// The reasons that orienting gave are still reasons once they're named.
part of by_name

// Whether these are the facts that the study describes.
pub spec fn are_named_facts(search: Search, study: Study, facts: Facts) -> Bool {
  is_named_search(search, study)
    and triples.has_triples(search, facts.triples)
    and are_named_triples(study, facts.triples)
    and facts.links == search.found.links
    and identical(facts.causes, search.found.causes)
    and knowledge.has_only_orderings(study.table, facts.orderings, study.orderings)
}

// Whether the links have these directions, which have reasons.
pub spec fn are_named_directions(
  table: Table,
  links: [Link],
  facts: Facts,
  directions: [Direction],
) -> Bool {
  directions.size == facts.links.size
    and links.size == facts.links.size
    and every at, pair in facts.links {
      evidence.is_named(table, facts.orderings, pair, directions[at], links[at])
        and orientation.fits(directions[at], pair)
        and facts.are_behind(directions[at])
    }
}

proof fn verdicts_are_named(search: Search, study: Study, judged: [Triple]) {
  require is_named_search(search, study) and triples.has_triples(search, judged)
  require are_named_triples(study, judged)

  spec names = study.table.names
  claim every triple in judged {
    max(triple.first, max(triple.middle, triple.second)) < names.size and match triple.verdict {
      :collider(test) => triples.is_witness(search, test, (triple.first, triple.second))
        and study.is_collider(names[triple.first], names[triple.middle], names[triple.second])
      :not_collider(test) => triples.is_witness(search, test, (triple.first, triple.second))
        and study.needs_middle(names[triple.first], names[triple.middle], names[triple.second])
      :unclear(_, _) | :too_few_rows => true
    }
  }
}

proof fn citations_are_true(
  search: Search,
  study: Study,
  facts: Facts,
  arrow: orientation.Arrow,
  named: Arrow,
) {
  require are_named_facts(search, study, facts) and facts.are_behind_arrow(arrow)
  require is_named_arrow(study.table, facts.orderings, arrow, named)
  claim study.has_true_citations(named)

  verdicts_are_named(search, study, facts.triples)
  prove every step: Step {
    if facts.orderings.has_step(step) { facts.orderings.has_path(step.0, step.1) }
  }

  match (arrow.rule, named.rule) {
    (:collider(test), :collider(same)) | (:avoids_collider(test), :avoids_collider(same)) => {
      named_test_is_a_witness(search, study, test, same)
    }
    else => {}
  }
}

proof fn reason_is_named(
  search: Search,
  study: Study,
  facts: Facts,
  arrow: orientation.Arrow,
  named: Arrow,
) {
  require are_named_facts(search, study, facts) and facts.are_behind_arrow(arrow)
  require is_named_arrow(study.table, facts.orderings, arrow, named)
  claim study.has_reason(named)

  citations_are_true(search, study, facts, arrow, named)
  tables.names_are_distinct(study.table)
  prove every ranking: List<Int> {
    if study.grants(ranking, named) { precedence.are_forward(ranking, arrow.premises) }
  }
}

pub proof fn directions_have_reasons(
  search: Search,
  study: Study,
  facts: Facts,
  directions: [Direction],
) {
  require are_named_facts(search, study, facts)
    and are_named_directions(study.table, study.links, facts, directions)
  claim every at, link in study.links {
    match link.direction {
      :undecided => true
      :arrow(arrow) => study.has_reason(arrow)
      :conflict(one, other) => study.has_reason(one) and study.has_reason(other)
    }
  } by {
    if directions[at] is :arrow(arrow) and link.direction is :arrow(named) {
      reason_is_named(search, study, facts, arrow, named)
    }

    // Each side of a conflict is named as an arrow is.
    if directions[at] is :conflict(one, other)
        and link.direction is :conflict(named_one, named_other) {
      reason_is_named(search, study, facts, one, named_one)
      reason_is_named(search, study, facts, other, named_other)
    }
  }
}

pub proof fn cited_colliders_have_rows(study: Study) {
  require study.gives_every_reason()
  claim study.cites_no_sparse_collider()
}

pub proof fn links_are_pointed_along(
  table: Table,
  links: [Link],
  facts: Facts,
  directions: [Direction],
) {
  require are_named_directions(table, links, facts, directions)
  claim every link in links { promises.is_pointed_along(link) }
}

pub proof fn premises_are_drawn(
  table: Table,
  links: [Link],
  facts: Facts,
  directions: [Direction],
) {
  require are_named_directions(table, links, facts, directions)
  require every direction in directions {
    if direction is :arrow(arrow) {
      every step in arrow.premises { orientation.is_in_force(step, facts.orderings, directions) }
    }
  }

  claim every link in links {
    if link.direction is :arrow(arrow) { promises.are_premises_drawn(links, arrow) }
  }

  prove every step: Step {
    if facts.orderings.has_step(step) { facts.orderings.has_path(step.0, step.1) }
  }
}

proof fn explanations_are_allowed(search: Search, study: Study, facts: Facts, ranking: List<Int>) {
  require are_named_facts(search, study, facts) and study.is_explained_by(ranking)
  claim facts.allow(ranking)

  tables.names_are_distinct(study.table)
  verdicts_are_named(search, study, facts.triples)
}

pub proof fn explanations_have_every_arrow(
  search: Search,
  study: Study,
  facts: Facts,
  directions: [Direction],
) {
  require are_named_facts(search, study, facts)
    and are_named_directions(study.table, study.links, facts, directions)
  claim every ranking: List<Int> {
    every at, link in study.links {
      if study.is_explained_by(ranking) {
        match link.direction {
          :undecided => true
          :arrow(arrow) => study.is_before(ranking, arrow.from, arrow.to)
          :conflict(_, _) => false
        }
      }
    }
  } by {
    tables.names_are_distinct(study.table)
    explanations_are_allowed(search, study, facts, ranking)

    // Whatever has a reason goes forward, which both sides of a conflict can't do.
    if directions[at] is :arrow(arrow) { orientation.reasons_are_sound(facts, arrow) }
    if directions[at] is :conflict(one, other) {
      orientation.reasons_are_sound(facts, one)
      orientation.reasons_are_sound(facts, other)
    }
  }
}

// A set that has the premises of each of its arrows has the whole of any trail that starts in it.
pub proof fn trail_stays_inside(links: [Link], reached: Set<Premise>, trail: [Premise]) {
  require every built in reached {
    every base: Premise {
      if promises.is_built_on(links, built, base) { reached.has(base) }
    }
  }

  require promises.is_trail(links, trail) and reached.has(trail[0])
  claim reached.has(trail[trail.size - 1])
  decreases trail.size

  if trail.size > 1 { trail_stays_inside(links, reached, trail[..trail.size - 1]) }
}
