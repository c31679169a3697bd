// What it means for an arrow to have a reason. None of this is compiled.
part of orientation

// What the directions are worked out from.
pub spec data Facts {
  links: List<Pair>,
  triples: List<Triple>,
  orderings: Precedence,
  causes: Set<Step>,
}

// Whether a ranking of the columns agrees with the orderings, the known causes and each triple's
// verdict.
pub spec fn Facts.allow(self, ranking: [Int]) -> Bool {
  (every step: Step {
    if @orderings.has_step(step) { is_forward(ranking, step.0, step.1) }
  })
    and (every (from, to) in @causes { is_forward(ranking, from, to) })
    and every triple in @triples { agrees_with(ranking, triple) }
}

pub spec fn agrees_with(ranking: [Int], triple: Triple) -> Bool {
  match triple.verdict {
    :collider(_) => is_forward(ranking, triple.first, triple.middle)
      and is_forward(ranking, triple.second, triple.middle)
    :not_collider(_) => leaves_middle(ranking, triple)
    :unclear(_, _) | :too_few_rows => true
  }
}

pub spec fn leaves_middle(ranking: [Int], triple: Triple) -> Bool {
  is_forward(ranking, triple.middle, triple.first)
    or is_forward(ranking, triple.middle, triple.second)
}

// Whether a step is an ordering, or a link's direction in every ranking that the facts allow.
pub spec fn Facts.can_build_on(self, step: Step) -> Bool {
  @orderings.has_step(step)
    or (not @orderings.has_path(step.0, step.1)
      and skeleton.is_linked(@links, step.0, step.1)
      and @force(step.0, step.1))
}

pub spec fn Facts.force(self, from: Int, to: Int) -> Bool {
  every ranking: List<Int> {
    if @allow(ranking) { is_forward(ranking, from, to) }
  }
}

// Whether an arrow is a known cause, or its rule cites a real triple, if it needs one, and with the
// premises implies it.
pub spec fn Facts.are_behind_arrow(self, arrow: Arrow) -> Bool {
  opaque
  (every step in arrow.premises { @can_build_on(step) })
    and (arrow.rule is :known_cause) == @causes.has((arrow.from, arrow.to))
    and match arrow.rule {
      :known_cause => arrow.premises.is_empty()
      :known_order => is_implied(arrow)
        and every step in arrow.premises { @orderings.has_step(step) }
      :avoids_cycle => is_implied(arrow)
      :collider(test) => any triple in @triples {
        identical(triple.verdict, :collider(test))
          and triple.middle == arrow.to
          and is_implied_by(arrow, triple)
      }
      :avoids_collider(test) => any triple in @triples {
        identical(triple.verdict, :not_collider(test))
          and triple.middle == arrow.from
          and is_implied_by(arrow, triple)
      }
    }
}

pub spec fn is_implied(arrow: Arrow) -> Bool {
  every ranking: List<Int> {
    if are_forward(ranking, arrow.premises) { is_forward(ranking, arrow.from, arrow.to) }
  }
}

pub spec fn is_implied_by(arrow: Arrow, triple: Triple) -> Bool {
  every ranking: List<Int> {
    if are_forward(ranking, arrow.premises) and agrees_with(ranking, triple) {
      is_forward(ranking, arrow.from, arrow.to)
    }
  }
}

pub spec fn Facts.are_behind(self, direction: Direction) -> Bool {
  match direction {
    :undecided => true
    :arrow(arrow) => @are_behind_arrow(arrow)
    :conflict(one, other) => @are_behind_arrow(one) and @are_behind_arrow(other)
  }
}

// Whether a step is one of the orderings, or else is drawn as an arrow.
pub spec fn is_in_force(step: Step, orderings: Precedence, directions: [Direction]) -> Bool {
  orderings.has_step(step)
    or (not orderings.has_path(step.0, step.1) and has_arrow(directions, step))
}

pub spec fn has_arrow(directions: [Direction], step: Step) -> Bool {
  any direction in directions {
    direction is :arrow(arrow) and (arrow.from, arrow.to) == step
  }
}

spec fn stands_on(direction: Direction, drawn: Precedence) -> Bool {
  if direction is :arrow(arrow) {
    every step in arrow.premises { drawn.has_step(step) }
  } else {
    true
  }
}

spec fn Grounds.are_valid(self) -> Bool {
  identical(@orderings, @facts.orderings)
    and identical(@causes, @facts.causes)
    and (every step: Step {
      if @orderings.has_step(step) { @drawn.has_step(step) }
    })
    and (every step: Step {
      if @drawn.has_step(step) { @facts.can_build_on(step) }
    })
    and every middle, near in @triples_at {
      every triple in near {
        triple.middle == middle and any other in @facts.triples { identical(other, triple) }
      }
    }
}

spec fn Grounds.are_behind(self, direction: Direction) -> Bool {
  @facts.are_behind(direction) and stands_on(direction, @drawn)
}
