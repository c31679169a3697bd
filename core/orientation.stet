// The second half of the algorithm, which points the links.
import ./independence { Test }
import ./precedence { Precedence, Step }
import ./skeleton { Pair }
import ./triples { Triple }

pub type Rule = known_order | collider(Test) | avoids_cycle | avoids_collider(Test)

// A direction for a link and the case for it. The premises are the steps that the rule built on.
pub data Arrow { from: Size, to: Size, rule: Rule, premises: List<Step> }

pub type Direction = undecided | arrow(Arrow) | conflict(Arrow, Arrow)

// Returns a direction for each link. `known` holds the caller's orderings.
//
// Each round judges every link against the arrows of the rounds before, so no link wins a dispute
// by coming first. A link with a case for both directions is a conflict for good. Other arrows may
// have been built on it, so they're all withdrawn and derived again without it. That also deals
// with a cycle, since the rest of it makes a case against each of its arrows.
pub fn orient(links: [Pair], triples: [Triple], known: Precedence) -> List<Direction> {
  var triples_at = List.filled(known.column_count(), List<Triple>())
  for triple in triples { triples_at[triple.middle].push(triple) }

  var directions = List.filled(links.size, Direction.undecided), drawn = copy known
  loop {
    var has_new_arrow = false, has_new_conflict = false
    for at, (a, b) in links {
      next = revise(directions[at], a, b, Grounds { triples_at, known, drawn }) else continue
      if next is :arrow(_) { has_new_arrow = true } else { has_new_conflict = true }
      directions[at] = next
    }

    if has_new_conflict {
      for edit direction in directions {
        if direction is :arrow(_) { direction = :undecided }
      }

      drawn = known
    } else if has_new_arrow {
      for direction in directions {
        if direction is :arrow(arrow) { drawn.add(arrow.from, arrow.to) }
      }
    } else {
      return directions
    }
  }
}

// All that a case for an arrow can draw on.
type Grounds {
  triples_at: [List<Triple>],  // By their middle column.
  known: read Precedence,
  drawn: read Precedence,  // The known orderings, and the arrows so far.
}

// A link's new direction, or none if there's no reason to change it.
fn revise(current: Direction, a: Size, b: Size, grounds: Grounds) -> Direction? {
  match current {
    :conflict(_, _) => none
    :arrow(arrow) => :conflict(arrow, try grounds.case_for(arrow.to, arrow.from))
    :undecided => match (grounds.case_for(a, b), grounds.case_for(b, a)) {
      (some(one), some(other)) => :conflict(one, other)
      (some(arrow), none) | (none, some(arrow)) => :arrow(arrow)
      (none, none) => none
    }
  }
}

// The most direct case for pointing a link this way, if there is one.
fn Grounds.case_for(self, from: Size, to: Size) -> Arrow? {
  if @known.leads(from, to) {
    return Arrow { from, to, rule: :known_order, premises: @known.path(from, to) }
  }

  for triple in @triples_at[to] {
    if triple.verdict is :collider(test) and triple.other_end(from) is not none {
      return Arrow { from, to, rule: :collider(test), premises: [] }
    }
  }

  // Meek's rule 2, for a path of any length.
  if @drawn.leads(from, to) {
    return Arrow { from, to, rule: :avoids_cycle, premises: @drawn.path(from, to) }
  }

  for triple in @triples_at[from] {
    if triple.verdict is :not_collider(test) and @would_collide(triple, to) is some(premises) {
      return Arrow { from, to, rule: :avoids_collider(test), premises }
    }
  }

  none
}

// If an arrow from `neighbor` to the triple's middle would make both ends point at the middle,
// returns the steps that show it.
fn Grounds.would_collide(self, triple: Triple, neighbor: Size) -> List<Step>? {
  // Meek's rule 1: the neighbor is one end, and the other already comes before the middle.
  if triple.other_end(neighbor) is some(end) and @drawn.leads(end, triple.middle) {
    return @drawn.path(end, triple.middle)
  }

  // Meek's rules 3 and 4: both ends lead to the neighbor, so both would come before the middle.
  if @drawn.leads(triple.first, neighbor) and @drawn.leads(triple.second, neighbor) {
    return @drawn.path(triple.first, neighbor) + @drawn.path(triple.second, neighbor)
  }

  none
}
