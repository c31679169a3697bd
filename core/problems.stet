// Why a question about a table has no answer.
pub type Problem =
  | bad_significance(F64)
  | unknown_column(Text)
  | repeated_column(Text)
  | circular_orderings(List<Text>)  // Each comes before the next, and the last before the first.
  | too_few_rows_for_set(Size)
  | redundant_columns(List<Text>)

Problem is Shown {
  fn text(self) -> Text {
    match self {
      :bad_significance(level) => "the significance level has to be between 0 and 1, not {level}"
      :unknown_column(name) => "the table has no column named \"{name}\""
      :repeated_column(name) =>
        "column \"{name}\" is named twice where different columns are needed"
      :circular_orderings(names) => "the orderings go round in a circle, through {names}"
      :too_few_rows_for_set(size) =>
        "the table has too few rows to account for {size.with_noun("column", "columns")}"
      :redundant_columns(names) =>
        "each of the columns {names} can be computed from the rest of them, so leave one out"
    }
  }
}
