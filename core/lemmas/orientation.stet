// Why an arrow with a reason is one that the facts force.
part of orientation

pub proof fn reasons_are_sound(facts: Facts, arrow: Arrow) {
  require facts.are_behind_arrow(arrow)
  claim facts.force(arrow.from, arrow.to)
}

proof fn steps_can_be_premises(facts: Facts, directions: [Direction]) {
  require directions.size == facts.links.size
  require every at, link in facts.links {
    fits(directions[at], link) and facts.are_behind(directions[at])
  }

  claim every step: Step {
    if is_in_force(step, facts.orderings, directions) { facts.can_build_on(step) }
  }
}
