// How the report is laid out, and how the evidence in it reads.
part of evidence

import printf
import ./assumptions { Assumption }

// The parts of a graph that its report shows.
pub data Report {
  links: [Link],
  masked_links: [MaskedLink],
  unexplained_forbidden: [(Text, Text)],
  not_fully_tested: [SkippedTest],
  removals: [Test],
  unclear_triples: [UnclearTriple],
  sparse_triples: [SparseTriple],
  assumptions: List<Assumption>,
}

Report is Shown {
  fn text(self) -> Text {
    var report = ""
    add_section(edit report, "Links", @links)
    add_section(edit report, "Masked links", @masked_links)
    unexplained = @unexplained_forbidden.map(((a, b)) => "{a} and {b}")
    add_section(edit report, "Forbidden, but not explained away", unexplained)
    add_section(edit report, "Not fully tested", @not_fully_tested)
    add_section(edit report, "Explained away", @removals)
    add_section(edit report, "Unclear triples", @unclear_triples)
    add_section(edit report, "Triples with too few rows", @sparse_triples)
    add_section(edit report, "Assuming that", @assumptions)
    report.trim_end()
  }
}

fn add_section<T: Shown>(edit report: Text, title: Str, items: [T]) {
  if items.is_empty() { return }
  report.add("{title}:\n")
  for item in items { report.add("  {item}\n") }
}

Test is Shown {
  fn text(self) -> Text {
    given = if @given.is_empty() { "alone" } else { "given {@given.join(", ")}" }
    rows = if @has_lost_rows { ", {@row_count} rows" } else { "" }
    "{@first} and {@second} {given} (p = {printf.format_double(@p_value, 'g', 3)}{rows})"
  }
}

Link is Shown {
  fn text(self) -> Text {
    match @direction {
      :undecided => "{@first} -- {@second}: nothing decides the direction"
      :arrow(arrow) => arrow.text()
      :conflict(one, other) => "{@first} -- {@second}: the evidence conflicts [{one}] [{other}]"
    }
  }
}

Arrow is Shown {
  fn text(self) -> Text {
    premises = @premises.map(premise => premise.text()).join(", ")
    reason = match @rule {
      :known_cause => "it's known that {@from} causes {@to}"
      :known_order => "it's known that {premises}"
      :collider(test) => "{@to} isn't needed to separate {test}"
      :avoids_cycle => "the reverse would close a cycle with {premises}"
      :avoids_collider(test) => "{premises}, and {@from} is needed to separate {test}"
    }

    "{@from} -> {@to}: {reason}"
  }
}

Premise is Shown {
  fn text(self) -> Text {
    match self {
      :arrow(from, to) => "{from} -> {to}"
      :ordering(earlier, later) => "{earlier} comes before {later}"
    }
  }
}

UnclearTriple is Shown {
  fn text(self) -> Text { "at {@middle}: {@with_middle}, but also {@without_middle}" }
}

SparseTriple is Shown {
  fn text(self) -> Text {
    "at {@middle}: {@first} and {@second} ({@row_count} of {@shared_row_count} rows)"
  }
}

MaskedLink is Shown {
  fn text(self) -> Text {
    "{@target} may be linked to {@first} or {@second}, which explain each other away"
  }
}

SkippedTest is Shown {
  fn text(self) -> Text {
    "{@first} and {@second} given {@given.join(", ")} ({@row_count} of {@shared_row_count} rows)"
  }
}
