// Why a question about a table has no answer.
pub type Problem =
  | bad_significance(F64)
  | unknown_column(Text)
  | repeated_column(Text)
  | circular_orderings(List<Text>)  // Each comes before the next, and the last before the first.
  | forbidden_cause(Text, Text)     // A known cause and its effect, whose link is also forbidden.
  | too_few_rows_for_set(Size)
  | redundant_columns(List<Text>)
  // A test that has lost rows to gaps: its two columns and then its set, and the reason.
  | cannot_run(List<Text>, Obstacle)
  // The pairs that have lost rows to gaps and can't be tested even alone, sorted.
  | untestable_pairs(List<(Text, Text)>)

// Why a test can't be run on the rows that have values in all of its columns.
pub type Obstacle = too_few_left(Size) | never_varies(Text) | determine_each_other(List<Text>)

Problem is Shown {
  fn text(self) -> Text {
    match self {
      :bad_significance(level) => "the significance level has to be between 0 and 1, not {level}"
      :unknown_column(name) => "the table has no column named \"{name}\""
      :repeated_column(name) =>
        "column \"{name}\" is named twice where different columns are needed"
      :circular_orderings(names) => "the orderings go round in a circle, through {names}"
      :forbidden_cause(cause, effect) =>
        "\"{cause}\" is given as a direct cause of \"{effect}\", but their link is forbidden"
      :too_few_rows_for_set(size) =>
        "the table has too few rows to account for {size.with_noun("column", "columns")}"
      :redundant_columns(names) =>
        "each of the columns {names} can be computed from the rest of them, so leave one out"
      :cannot_run(names, obstacle) =>
        "the columns {names} can't be tested on the rows where they all have values: {obstacle}"
      :untestable_pairs(pairs) => "the pairs {pairs} can't be tested on the rows that they share, "
        + "so forbid each pair or leave out one of its columns"
    }
  }
}

Obstacle is Shown {
  fn text(self) -> Text {
    match self {
      :too_few_left(count) => "that leaves only {count.with_noun("row", "rows")}"
      :never_varies(name) => "\"{name}\" never varies there"
      :determine_each_other(names) => "each of {names} can be computed there from the rest of them"
    }
  }
}
