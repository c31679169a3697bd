// What the caller already knows about the columns, checked and turned from names into numbers.
import ./precedence { Precedence, Step }
import ./problems { Problem }
import ./skeleton { Pair }
import ./tables { Table }

// Each earlier column comes before each later one, as in time, so no later one is a cause of an
// earlier one, even indirectly. It doesn't say that any of them are linked.
pub data Ordering { earlier: List<Text>, later: List<Text> }

pub data Knowledge { orderings: Precedence, forbidden: Set<Pair>, causes: Set<Step> }

// If several of these are at fault, the first is the one that's refused.
pub fn Knowledge.new(
  table: Table,
  orderings: [Ordering],
  forbidden: [(Text, Text)],
  causes: [(Text, Text)],
) -> Knowledge fails Problem {
  order = order_from(table, orderings)
  pairs = forbidden_pairs(table, forbidden)
  Knowledge { orderings: order, forbidden: pairs, causes: known_causes(table, causes, pairs) }
}

fn order_from(table: Table, orderings: [Ordering]) -> Precedence fails Problem {
  claim if succeeds { holds_orderings(table, result, orderings) }
  claim if succeeds {
    has_only_orderings(table, result, orderings) and result.column_count() == table.names.size
  }

  var order = Precedence(table.names.size)
  for ordering in orderings {
    later = ordering.later.map(name => table.number_of(name))
    spec before = order
    for name in ordering.earlier {
      invariant order.extends(before) and has_only_orderings(table, order, orderings)

      put_before(edit order, table, table.number_of(name), later)
    }
  }

  order
}

fn put_before(edit order: Precedence, table: Table, earlier: Size, later: [Size]) fails Problem {
  claim order.extends(old order)
  claim every step: Step {
    if order.has_step(step) {
      (old order).has_step(step) or (step.0 == earlier and later.has(step.1))
    }
  }

  claim if succeeds {
    every column in later { order.has_path(earlier, column) }
  }

  for column in later {
    if order.leads(column, earlier) {
      circle = [earlier] + order.path(column, earlier).map(step => step.0)
      fail :circular_orderings(table.names_of(circle))
    }

    order.add(earlier, column)
  }
}

pub spec fn holds_orderings(table: Table, order: Precedence, orderings: [Ordering]) -> Bool {
  every ordering in orderings {
    every earlier in ordering.earlier {
      every later in ordering.later {
        order.has_path(table.position(earlier), table.position(later))
      }
    }
  }
}

// Whether each step is one that the caller gave.
pub spec fn has_only_orderings(table: Table, order: Precedence, orderings: [Ordering]) -> Bool {
  every step: Step {
    if order.has_step(step) {
      max(step.0, step.1) < table.names.size
        and is_ordered(orderings, table.names[step.0], table.names[step.1])
    }
  }
}

pub spec fn is_ordered(orderings: [Ordering], earlier: Str, later: Str) -> Bool {
  any ordering in orderings { ordering.earlier.has(earlier) and ordering.later.has(later) }
}

fn forbidden_pairs(table: Table, forbidden: [(Text, Text)]) -> Set<Pair> fails Problem {
  claim if succeeds { holds_forbidden(table, result, forbidden) }

  var pairs = Set<Pair>()
  for at, (one, other) in forbidden {
    invariant holds_forbidden(table, pairs, forbidden[..at])

    (a, b) = (table.number_of(one), table.number_of(other))
    if a == b { fail :repeated_column(one) }
    pairs.add((min(a, b), max(a, b)))
  }

  pairs
}

pub spec fn holds_forbidden(table: Table, pairs: Set<Pair>, forbidden: [(Text, Text)]) -> Bool {
  (every (a, b) in pairs { a < b < table.names.size })
    and (every (a, b) in forbidden { a != b and table.names.has(a) and table.names.has(b) })
    and every b in 0..table.names.size {
      every a in 0..b {
        pairs.has((a, b)) == is_forbidden(forbidden, table.names[a], table.names[b])
      }
    }
}

pub spec fn is_forbidden(forbidden: [(Text, Text)], a: Text, b: Text) -> Bool {
  forbidden.has((a, b)) or forbidden.has((b, a))
}

// A cause can't be forbidden too, since its link would have to be both kept and left out.
fn known_causes(table: Table, causes: [(Text, Text)], forbidden: Set<Pair>) -> Set<Step>
    fails Problem {
  claim if succeeds { holds_causes(table, result, causes) }
  claim if succeeds {
    every (a, b) in result { a != b and not forbidden.has((min(a, b), max(a, b))) }
  }

  var steps = Set<Step>()
  for at, (cause, effect) in causes {
    invariant holds_causes(table, steps, causes[..at])

    (a, b) = (table.number_of(cause), table.number_of(effect))
    if a == b { fail :repeated_column(cause) }
    if forbidden.has((min(a, b), max(a, b))) { fail :forbidden_cause(cause, effect) }
    steps.add((a, b))
  }

  steps
}

pub spec fn holds_causes(table: Table, steps: Set<Step>, causes: [(Text, Text)]) -> Bool {
  opaque
  (every (a, b) in steps { max(a, b) < table.names.size })
    and (every (a, b) in causes { table.names.has(a) and table.names.has(b) })
    and every a in 0..table.names.size {
      every b in 0..table.names.size {
        steps.has((a, b)) == causes.has((table.names[a], table.names[b]))
      }
    }
}

// Whether either of two columns is given as a cause of the other.
pub spec fn is_known_cause(causes: [(Text, Text)], a: Text, b: Text) -> Bool {
  causes.has((a, b)) or causes.has((b, a))
}
