// The terms in which `learn` states its claims, by the names that the caller sees. None of this is
// compiled.
import ./evidence { Link, Test, name_test }
import ./independence
import ./knowledge { Ordering, holds_orderings }
import ./precedence { Precedence }
import ./tables { Table }

// Whether running a test on just the columns that it names gives just what it says.
pub spec fn is_reproducible(table: Table, test: Test) -> Bool {
  any numbered: independence.Test {
    identical(name_test(table, numbered), test)
      and independence.run(table, numbered.first, numbered.second, numbered.given) returns again
      and identical(again, numbered)
  }
}

pub spec fn has_arrow(links: [Link], from: Text, to: Text) -> Bool {
  any link in links {
    link.direction is :arrow(arrow) and arrow.from == from and arrow.to == to
  }
}

pub spec fn is_ordered(orderings: [Ordering], earlier: Text, later: Text) -> Bool {
  any ordering in orderings { ordering.earlier.has(earlier) and ordering.later.has(later) }
}

// Whether a route starts along an arrow, and goes on along arrows and the caller's orderings.
pub spec fn is_route(links: [Link], orderings: [Ordering], route: [Text]) -> Bool {
  route.size >= 2 and has_arrow(links, route[0], route[1]) and every i in 1..route.size {
    has_arrow(links, route[i - 1], route[i]) or is_ordered(orderings, route[i - 1], route[i])
  }
}

// If arrows and orderings all go forward in one order, and nothing leads back against an arrow,
// then no route comes back to its start.
pub proof fn no_route_returns(
  table: Table,
  order: Precedence,
  links: [Link],
  orderings: [Ordering],
  route: [Text],
) {
  require every link in links {
    if link.direction is :arrow(arrow) {
      order.has_path(table.position(arrow.from), table.position(arrow.to))
        and not order.has_path(table.position(arrow.to), table.position(arrow.from))
    }
  }

  require holds_orderings(table, order, orderings)
  require is_route(links, orderings, route)
  claim order.has_path(table.position(route[1]), table.position(route[route.size - 1]))
  claim route[route.size - 1] != route[0]
  decreases route.size

  if route.size > 2 {
    no_route_returns(table, order, links, orderings, route[..route.size - 1])
  }
}
