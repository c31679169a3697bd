// The second half of the algorithm, which points the links.
part reasons, lemmas/orientation

import ./independence { Test }
import ./precedence { Precedence, Step, are_forward, is_forward }
import ./skeleton { Pair }
import ./triples { Triple }

pub type Rule = known_cause | known_order | collider(Test) | avoids_cycle | avoids_collider(Test)

// A direction for a link and the case for it. The premises are the steps that the rule built on.
pub data Arrow { from: Size, to: Size, rule: Rule, premises: List<Step> }

pub type Direction = undecided | arrow(Arrow) | conflict(Arrow, Arrow)

pub data Orientation {
  directions: List<Direction>,
  order: ProofOnly<Precedence>,  // The caller's orderings and the arrows together.
}

// Returns a direction for each link. The caller's orderings and known causes are evidence like any
// other.
//
// Each round judges every link against the arrows of the rounds before, so no link wins a dispute
// by coming first. A link with a case for both directions is a conflict for good. Other arrows may
// have been built on it, so they're all withdrawn and derived again without it. That also deals
// with a cycle, since the rest of it makes a case against each of its arrows.
pub fn orient(
  links: [Pair],
  triples: [Triple],
  orderings: Precedence,
  causes: Set<Step>,
) -> Orientation {
  require every (a, b) in links { a != b and max(a, b) < orderings.column_count() }
  require every triple in triples {
    max(triple.first, max(triple.middle, triple.second)) < orderings.column_count()
  }

  claim result.directions.size == links.size and result.order.extends(orderings)
  claim every at, link in links { fits(result.directions[at], link) }

  // Every arrow goes forward in one order, and nothing leads back, so there's no cycle.
  claim every direction in result.directions {
    if direction is :arrow(arrow) {
      result.order.has_path(arrow.from, arrow.to)
        and not result.order.has_path(arrow.to, arrow.from)
    }
  }

  // Nothing is against an arrow, and no link is called undecided if an ordering, a chain of arrows
  // or a triple calls for a direction.
  claim every at, (a, b) in links {
    heeds(result.directions[at], triples, result.order, a, b)
      and heeds(result.directions[at], triples, result.order, b, a)
  }

  // A known cause is its link's arrow, or else one side of a conflict.
  claim every at, (a, b) in links {
    (not causes.has((a, b)) or cites_cause(result.directions[at], a, b))
      and (not causes.has((b, a)) or cites_cause(result.directions[at], b, a))
  }

  // Each arrow has a reason, as has each side of a conflict, and an arrow's premises are drawn.
  spec facts = Facts { links, triples, orderings, causes }
  claim every direction in result.directions { facts.are_behind(direction) }
  claim every direction in result.directions {
    if direction is :arrow(arrow) {
      every step in arrow.premises { is_in_force(step, orderings, result.directions) }
    }
  }

  triples_at = by_middle(triples, orderings.column_count())
  var directions = List.filled(links.size, Direction.undecided), drawn = copy orderings
  loop {
    decreases (directions.count(is_uncontested), directions.count(is_undecided))

    // `drawn` has every arrow, so a round with no news has looked for a way back along all of them.
    invariant every direction in directions {
      if direction is :arrow(arrow) { drawn.has_path(arrow.from, arrow.to) }
    }

    invariant every step: Step {
      if drawn.has_step(step) { is_in_force(step, orderings, directions) }
    }

    invariant every direction in directions {
      facts.are_behind(direction) and stands_on(direction, drawn)
    }

    proof steps_can_be_premises(facts, directions)
    grounds = Grounds { triples_at, orderings, causes, drawn, facts: proof_only(facts) }
    match revise_all(edit directions, links, grounds) {
      :nothing => return Orientation { directions, order: proof_only(drawn) }
      :arrows => draw(edit drawn, directions)
      :conflicts => {
        directions = directions.map(direction => if direction is :arrow(_) {
          Direction.undecided
        } else {
          direction
        })

        drawn = orderings
      }
    }
  }
}

fn by_middle(triples: [Triple], column_count: Size) -> List<List<Triple>> {
  claim result.size == column_count
  claim every triple in triples {
    triple.middle < column_count and any other in result[triple.middle] { identical(other, triple) }
  }

  claim every middle, near in result {
    every triple in near {
      triple.middle == middle and any other in triples { identical(other, triple) }
    }
  }

  var triples_at = List.filled(column_count, List<Triple>())
  for triple in triples { triples_at[triple.middle].push(triple) }
  triples_at
}

fn draw(edit drawn: Precedence, directions: [Direction]) {
  claim drawn.extends(old drawn)
  claim every direction in directions {
    if direction is :arrow(arrow) { drawn.has_path(arrow.from, arrow.to) }
  }

  claim every step: Step {
    if (old drawn).has_step(step) {
      drawn.has_step(step)
    } else {
      not drawn.has_step(step)
        or (not (old drawn).has_path(step.0, step.1) and has_arrow(directions, step))
    }
  }

  for direction in directions {
    if direction is :arrow(arrow) { drawn.add(arrow.from, arrow.to) }
  }
}

// The most disruptive kind of change that a round made.
type News = nothing | arrows | conflicts

fn revise_all(edit directions: [Direction], links: [Pair], grounds: Grounds) -> News {
  require directions.size == links.size
  proved require grounds.are_valid() and every (a, b) in links { a != b }
  proved require every at, link in links { fits(directions[at], link) }
  claim every at, link in links {
    if fits((old directions)[at], link) { fits(directions[at], link) }
  }

  claim if result == :nothing {
    identical(directions, old directions)
      and every at, link in links { grounds.is_settled(directions[at], link) }
  }

  claim has_progressed(old directions, directions, result)
  claim every at, direction in old directions {
    if grounds.are_behind(direction) { grounds.are_behind(directions[at]) }
  }

  claim every at, direction in old directions {
    if direction is :arrow(_) and result != :conflicts { identical(directions[at], direction) }
  }

  var news = News.nothing
  for at, (a, b) in links {
    directions[at] = revise(directions[at], a, b, grounds) else continue
    if directions[at] is :conflict(_, _) {
      news = :conflicts
    } else if news == :nothing {
      news = :arrows
    }
  }

  news
}

// All that a case for an arrow can draw on.
type Grounds {
  triples_at: [List<Triple>],  // By their middle column.
  orderings: read Precedence,
  causes: read Set<Step>,
  drawn: read Precedence,  // The caller's orderings, and the arrows so far.
  facts: ProofOnly<Facts>,
}

// A link's new direction, or none if there's no reason to change it.
fn revise(current: Direction, a: Size, b: Size, grounds: Grounds) -> Direction? {
  proved require grounds.are_valid() and a != b and fits(current, (a, b))
  claim if result is some(next) and grounds.are_behind(current) { grounds.are_behind(next) }
  claim if result is some(next) {
    is_uncontested(current)
      and (is_undecided(current) or not is_uncontested(next))
      and not is_undecided(next)
  }

  claim match result {
    some(next) => if fits(current, (a, b)) { fits(next, (a, b)) } else { true }
    none => grounds.is_settled(current, (a, b))
  }

  match current {
    :conflict(_, _) => none
    :arrow(arrow) => :conflict(arrow, try grounds.case_for(arrow.to, arrow.from))
    :undecided => match (grounds.case_for(a, b), grounds.case_for(b, a)) {
      (some(one), some(other)) => :conflict(one, other)
      (some(arrow), none) | (none, some(arrow)) => :arrow(arrow)
      (none, none) => none
    }
  }
}

// The most direct case for pointing a link this way, if there is one.
fn Grounds.case_for(self, from: Size, to: Size) -> Arrow? {
  proved require @are_valid() and from != to
  claim if result is some(arrow) {
    @facts.are_behind_arrow(arrow) and every step in arrow.premises { @drawn.has_step(step) }
  }

  claim match result {
    some(arrow) => arrow.from == from and arrow.to == to
    none => @has_no_case(from, to)
  }

  if @causes.has((from, to)) { return Arrow { from, to, rule: :known_cause, premises: [] } }
  if @orderings.leads(from, to) {
    return Arrow { from, to, rule: :known_order, premises: @orderings.path(from, to) }
  }

  for triple in @triples_at[to] {
    if triple.verdict is :collider(test) and triple.other_end(from) is not none {
      return Arrow { from, to, rule: :collider(test), premises: [] }
    }
  }

  // Meek's rule 2, for a path of any length.
  if @drawn.leads(from, to) {
    return Arrow { from, to, rule: :avoids_cycle, premises: @drawn.path(from, to) }
  }

  for triple in @triples_at[from] {
    if triple.verdict is :not_collider(test) and @would_collide(triple, to) is some(premises) {
      return Arrow { from, to, rule: :avoids_collider(test), premises }
    }
  }

  none
}

// If an arrow from `neighbor` to the triple's middle would make both ends point at the middle,
// returns the steps that show it.
fn Grounds.would_collide(self, triple: Triple, neighbor: Size) -> List<Step>? {
  claim if result is some(steps) {
    (every step in steps { @drawn.has_step(step) }) and every ranking: List<Int> {
      if are_forward(ranking, steps) and leaves_middle(ranking, triple) {
        is_forward(ranking, triple.middle, neighbor)
      }
    }
  }

  // Meek's rule 1: the neighbor is one end, and the other already comes before the middle.
  if triple.other_end(neighbor) is some(end) and @drawn.leads(end, triple.middle) {
    return @drawn.path(end, triple.middle)
  }

  // Meek's rules 3 and 4: both ends lead to the neighbor, so both would come before the middle.
  if @drawn.leads(triple.first, neighbor) and @drawn.leads(triple.second, neighbor) {
    return @drawn.path(triple.first, neighbor) + @drawn.path(triple.second, neighbor)
  }

  none
}

// The claims above are written in terms of these definitions.

// Whether a direction is about this link, and a conflict has one case for each way.
pub spec fn fits(direction: Direction, link: Pair) -> Bool {
  match direction {
    :undecided => true
    :arrow(arrow) => link == (arrow.from, arrow.to) or link == (arrow.to, arrow.from)
    :conflict(one, other) => (link == (one.from, one.to) or link == (one.to, one.from))
      and other.from == one.to
      and other.to == one.from
  }
}

// Whether a triple is evidence for an arrow. Both ends of a collider point at its middle. If the
// tests say that it's no collider, the middle points at one end when the other comes before it, and
// at any column that both ends lead to. A triple that's unclear or has too few rows points nothing.
pub spec fn calls_for(triple: Triple, order: Precedence, from: Size, to: Size) -> Bool {
  match triple.verdict {
    :collider(_) => to == triple.middle and (from == triple.first or from == triple.second)
    :not_collider(_) => from == triple.middle
      and ((to == triple.first and order.has_path(triple.second, from))
        or (to == triple.second and order.has_path(triple.first, from))
        or (order.has_path(triple.first, to) and order.has_path(triple.second, to)))
    :unclear(_, _) | :too_few_rows => false
  }
}

// Whether a link points this way or is a conflict, if there's any evidence for this way.
pub spec fn heeds(
  direction: Direction,
  triples: [Triple],
  order: Precedence,
  from: Size,
  to: Size,
) -> Bool {
  has_evidence = order.has_path(from, to)
    or any triple in triples { calls_for(triple, order, from, to) }
  match direction {
    :undecided => not has_evidence
    :arrow(arrow) => not has_evidence or (arrow.from == from and arrow.to == to)
    :conflict(_, _) => true
  }
}

pub spec fn cites_cause(direction: Direction, cause: Size, effect: Size) -> Bool {
  match direction {
    :undecided => false
    :arrow(arrow) => is_cause(arrow, cause, effect)
    :conflict(one, other) => is_cause(one, cause, effect) or is_cause(other, cause, effect)
  }
}

pub spec fn is_cause(arrow: Arrow, cause: Size, effect: Size) -> Bool {
  arrow.from == cause and arrow.to == effect and arrow.rule is :known_cause
}

spec fn Grounds.has_no_case(self, from: Size, to: Size) -> Bool {
  max(from, to) < @triples_at.size
    and not @causes.has((from, to))
    and not @drawn.has_path(from, to)
    and (every triple in @triples_at[to] {
      if triple.middle == to { not calls_for(triple, @drawn, from, to) }
    })
    and every triple in @triples_at[from] {
      if triple.middle == from { not calls_for(triple, @drawn, from, to) }
    }
}

spec fn Grounds.is_settled(self, direction: Direction, link: Pair) -> Bool {
  match direction {
    :undecided => @has_no_case(link.0, link.1) and @has_no_case(link.1, link.0)
    :arrow(arrow) => @has_no_case(arrow.to, arrow.from)
    :conflict(_, _) => true
  }
}

spec fn is_undecided(direction: Direction) -> Bool { direction is :undecided }
spec fn is_uncontested(direction: Direction) -> Bool { direction is not :conflict(_, _) }

// Why the rounds end: each one adds a conflict, or else an arrow.
spec fn has_progressed(before: [Direction], after: [Direction], news: News) -> Bool {
  match news {
    :nothing => identical(after, before)
    :arrows => after.count(is_uncontested) == before.count(is_uncontested)
      and after.count(is_undecided) < before.count(is_undecided)
    :conflicts => after.count(is_uncontested) < before.count(is_uncontested)
  }
}
