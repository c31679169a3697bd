// What's proved of the directions holds of the graph's arrows.
part of by_name

// Whether arrows and orderings all go forward in one order, and nothing leads back against an
// arrow.
pub spec fn all_go_forward(
  table: Table,
  order: Precedence,
  links: [Link],
  orderings: [Ordering],
) -> Bool {
  holds_orderings(table, order, orderings) and every link in links {
    if link.direction is :arrow(arrow) {
      order.has_path(table.position(arrow.from), table.position(arrow.to))
        and not order.has_path(table.position(arrow.to), table.position(arrow.from))
    }
  }
}

proof fn chain_is_a_path(
  table: Table,
  order: Precedence,
  links: [Link],
  orderings: [Ordering],
  route: [Text],
) {
  require all_go_forward(table, order, links, orderings) and is_chain(links, orderings, route)
  claim order.has_path(table.position(route[0]), table.position(route[1]))
  claim order.has_path(table.position(route[1]), table.position(route[route.size - 1]))
  decreases route.size

  if route.size > 2 {
    chain_is_a_path(table, order, links, orderings, route[..route.size - 1])
  }
}

pub proof fn no_route_returns(
  table: Table,
  order: Precedence,
  links: [Link],
  orderings: [Ordering],
) {
  require all_go_forward(table, order, links, orderings)
  claim every route: List<Text> {
    if is_route(links, orderings, route) { route[route.size - 1] != route[0] }
  } by {
    chain_is_a_path(table, order, links, orderings, route)
  }
}

proof fn evidence_has_a_number(
  study: Study,
  judged: [Triple],
  order: Precedence,
  from: Size,
  to: Size,
) {
  require are_named_triples(study, judged) and order.column_count() == study.table.names.size
  require all_go_forward(study.table, order, study.links, study.orderings)
  require max(from, to) < study.table.names.size
  claim if study.has_evidence(study.table.names[from], study.table.names[to]) {
    order.has_path(from, to) or any triple in judged { calls_for(triple, order, from, to) }
  }

  tables.names_are_distinct(study.table)
  prove every route: List<Text> {
    if is_chain(study.links, study.orderings, route) {
      order.has_path(study.table.position(route[0]), study.table.position(route[route.size - 1]))
    }
  } by {
    chain_is_a_path(study.table, order, study.links, study.orderings, route)
  }

  names = study.table.names
  is_called_for = any triple in judged { calls_for(triple, order, from, to) }
  prove every other in 0..names.size {
    if study.is_collider(names[from], names[to], names[other]) { is_called_for }
  }

  prove every other in 0..names.size {
    if study.needs_middle(names[other], names[from], names[to]) and order.has_path(other, from) {
      is_called_for
    }
  }

  prove every a in 0..names.size {
    every b in 0..names.size {
      if study.needs_middle(names[a], names[from], names[b])
          and order.has_path(a, to)
          and order.has_path(b, to) {
        is_called_for
      }
    }
  }
}

pub proof fn evidence_is_heeded(
  study: Study,
  judged: [Triple],
  pairs: [Pair],
  directions: [Direction],
  orderings: Precedence,
  order: Precedence,
) {
  require are_named_triples(study, judged) and order.column_count() == study.table.names.size
  require all_go_forward(study.table, order, study.links, study.orderings)
  require pairs.size == study.links.size and directions.size == pairs.size
  require every at, (a, b) in pairs {
    evidence.is_named(study.table, orderings, (a, b), directions[at], study.links[at])
      and orientation.heeds(directions[at], judged, order, a, b)
      and orientation.heeds(directions[at], judged, order, b, a)
  }

  claim every at, link in study.links {
    study.heeds(link, link.first, link.second) and study.heeds(link, link.second, link.first)
  } by {
    link_heeds_evidence(study, judged, order, directions[at], link, pairs[at].0, pairs[at].1)

    // The same goes for the other direction.
    link_heeds_evidence(study, judged, order, directions[at], link, pairs[at].1, pairs[at].0)
  }
}

proof fn link_heeds_evidence(
  study: Study,
  judged: [Triple],
  order: Precedence,
  direction: Direction,
  link: Link,
  from: Size,
  to: Size,
) {
  require are_named_triples(study, judged) and order.column_count() == study.table.names.size
  require all_go_forward(study.table, order, study.links, study.orderings)
  require max(from, to) < study.table.names.size
  require orientation.heeds(direction, judged, order, from, to)
  require match direction {
    :undecided => true
    :arrow(arrow) => link.direction is :arrow(named)
      and study.table.is_name_of(named.from, arrow.from)
      and study.table.is_name_of(named.to, arrow.to)
    :conflict(_, _) => link.direction is :conflict(_, _)
  }

  claim study.heeds(link, study.table.names[from], study.table.names[to])

  evidence_has_a_number(study, judged, order, from, to)
}
