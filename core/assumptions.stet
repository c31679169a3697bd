// What has to be true of the world for a graph to be read as causes and effects.

pub type Assumption =
  | independent_rows
  | linear_and_normal
  | no_hidden_causes
  | no_feedback
  | faithful
  // Each test of unrelated columns breaks this about as often as the significance level says.
  | no_chance_relations
  // The table has gaps, so a test's rows have to be a fair sample of all of them.
  | unrelated_gaps
  // Some link isn't fully tested.
  | no_skipped_explanation
  // The search stopped at sets of this size, though some link had larger ones to try.
  | sets_large_enough(Size)
  | forbidden(Text, Text)
  | known_cause(Text, Text)  // The first is a direct cause of the second.
  | ordering(Text, Text)

// The method always makes these.
pub const standing: List<Assumption> = [
  :independent_rows,
  :linear_and_normal,
  :no_hidden_causes,
  :no_feedback,
  :faithful,
  :no_chance_relations,
]

Assumption is Shown {
  fn text(self) -> Text {
    match self {
      :independent_rows => "the rows are independent samples, and weren't picked by their values"
      :linear_and_normal => "effects are linear, and noise is normally distributed"
      :no_hidden_causes => "nothing outside the table drives two of its columns"
      :no_feedback => "no column feeds back into its own causes"
      :faithful => "no effect cancels out, or is too weak for the tests to see"
      :no_chance_relations => "no test mistakes chance for a relation"
      :unrelated_gaps => "whether a value is missing has nothing to do with the table's values"
      :no_skipped_explanation => "no skipped test would explain a link away"
      :sets_large_enough(size) =>
        "no link needs more than {size.with_noun("column", "columns")} to explain it away"
      :forbidden(a, b) => "{a} and {b} have no direct link"
      :known_cause(cause, effect) => "{cause} is a direct cause of {effect}"
      :ordering(earlier, later) => "{earlier} comes before {later}"
    }
  }
}
