// A graph's answers, in the forms that tests compare.
import directlinks { Arrow, Assumption, Graph }

// What every graph assumes. It's written out here so as not to rely on the package's own list.
pub const standing: List<Assumption> = [
  :independent_rows,
  :linear_and_normal,
  :no_hidden_causes,
  :no_feedback,
  :faithful,
  :no_chance_relations,
]

// Writes an arrow as a>b, an undecided link as a-b and a conflict as a!b.
pub fn sketch(graph: Graph) -> Text {
  words = graph.links.map(link => match link.direction {
    :arrow(arrow) => "{arrow.from}>{arrow.to}"
    :undecided => "{link.first}-{link.second}"
    :conflict(_, _) => "{link.first}!{link.second}"
  })

  words.join(" ")
}

// Each link, removal or warning, as the report gives it.
pub fn as_text<T: Shown>(items: [T]) -> List<Text> { items.map(item => "{item}") }

pub fn arrows_of(graph: Graph) -> List<(Text, Text)> {
  graph.links.filter_map(link => if link.direction is :arrow(arrow) {
    (arrow.from, arrow.to)
  } else {
    none
  })
}

// The arrows, and both sides of each conflict.
pub fn cases_of(graph: Graph) -> List<Arrow> {
  graph.links.flat_map(link => match link.direction {
    :undecided => List<Arrow>()
    :arrow(arrow) => [arrow]
    :conflict(one, other) => [one, other]
  })
}
