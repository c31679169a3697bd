// Which links remain, and the evidence for those that don't.
import directlinks { Column, Graph, MaskedLink, Options, Table, learn, test_independence }
import random
import ./patterns { weak_chain }
import ./samples {
  Study, exact, exact_level, exact_table, name_of, noisy_columns, noisy_studies, random_causes,
}

fn pairs(graph: Graph) -> Text { graph.links.map(link => link.first + link.second).join(" ") }

test "a common cause explains away the link between its effects" {
  graph = learn(exact("c>a c>b"), exact_level)
  expect pairs(graph) == "ac bc" and graph.columns == ["a", "b", "c"]
  expect graph.removals.size == 1 and graph.removal("b", "a")?.given == ["c"]
  expect graph.link("c", "a") is not none and graph.link("a", "b") is none
  expect graph.removal("a", "c") is none
}

test "unrelated columns need nothing to explain them" {
  expect learn(exact("a>c b>c"), exact_level).removal("a", "b")?.given == []
}

test "sets grow to three columns, unless the caller says otherwise" {
  three = exact("c>a c>b d>a d>b e>a e>b")
  expect learn(three, exact_level).removal("a", "b")?.given == ["c", "d", "e"]
  expect learn(three, exact_level, Options { max_set_size: 2 }).link("a", "b") is not none

  four = exact("c>a c>b d>a d>b e>a e>b f>a f>b")
  expect learn(four, exact_level).link("a", "b") is not none
  unlimited = learn(four, exact_level, Options { max_set_size: 1 << 56 })
  expect unlimited.removal("a", "b")?.given == ["c", "d", "e", "f"]
}

test "a p-value right at the level keeps the link" {
  table = exact("a>b")
  p_value = test_independence(table, "a", "b").p_value
  expect pairs(learn(table, p_value)) == "ab"
  expect pairs(learn(table, p_value.nextafter(0.0))) == ""
}

test "one column has no links" {
  graph = learn(exact(""), 0.05)
  expect graph.columns == ["a"] and graph.links.is_empty() and graph.removals.is_empty()
}

test "the level has to be between 0 and 1" {
  expect learn(exact("a>b"), each(0.0, 1.0, -0.05, 5.0, F64.nan())) fails :bad_significance(_)
}

test "one measurement in two units is refused" {
  celsius = [3.0, 18.0, 11.0, 25.0, 7.0]
  table = Table([
    Column { name: "celsius", values: celsius },
    Column { name: "fahrenheit", values: celsius.map(degrees => degrees * 1.8 + 32.0) },
  ])

  expect learn(table, 0.05) fails :redundant_columns(["celsius", "fahrenheit"])
}

test "of many pairs of copies, the first by its names is the one that's refused" {
  var rng = random.new(1)
  columns = List.filled_by(40, pair => {
    values = List.filled_by(8, _ => rng.normal())
    ["a", "b"].map(end => Column { name: "{pair.zero_pad(2)}{end}", values })
  })

  expect learn(Table(columns.flatten()), 0.05) fails :redundant_columns(["00a", "00b"])
}

test "a rounded copy of a column isn't refused, and the two explain away each other's links" {
  var rng = random.new(1)
  heat = List.filled_by(1000, _ => 15.0 + 8.0 * rng.normal())
  celsius = Column { name: "celsius", values: heat }
  fahrenheit = Column {
    name: "fahrenheit",
    values: heat.map(degrees => (degrees * 1.8 + 32.0).round()),
  }

  sales = Column { name: "sales", values: heat.map(degrees => degrees + 4.0 * rng.normal()) }
  expect learn(Table([celsius, sales]), 0.01).link("celsius", "sales") is not none

  graph = learn(Table([celsius, fahrenheit, sales]), 0.01)
  expect graph.removal("celsius", "sales")?.given == ["fahrenheit"]
  expect graph.removal("fahrenheit", "sales")?.given == ["celsius"]
  expect graph.masked_links
    is [MaskedLink { target: "sales", first: "celsius", second: "fahrenheit", .. }]
}

test "reordering the columns changes nothing" (seed: u32) {
  var rng = random.new(seed), columns = noisy_columns(edit rng)
  graph = learn(Table(columns), 0.2)
  rng.shuffle(edit columns)
  expect learn(Table(columns), 0.2) == graph
}

test "each pair is linked, or has a test that can be run again" (seed: u32) {
  var rng = random.new(seed)
  table = Table(noisy_columns(edit rng))
  graph = learn(table, 0.2)
  for at, a in graph.columns {
    for b in graph.columns[..at] {
      expect (graph.link(a, b) is none) != (graph.removal(a, b) is none)
    }
  }

  for removal in graph.removals {
    expect removal.p_value > 0.2
    expect test_independence(table, removal.first, removal.second, removal.given) == removal
  }
}

test "whatever the options, the lookups find each pair in just one list" (seed: u32) {
  for Study { options, graph, .. } in noisy_studies(seed) {
    for at, b in graph.columns {
      for a in graph.columns[..at] {
        is_forbidden = options.forbidden.has((a, b)) or options.forbidden.has((b, a))
        links = graph.links.filter(link => link.first == a and link.second == b)
        removals = graph.removals.filter(test => test.first == a and test.second == b)
        expect graph.forbidden.count(pair => pair == (a, b)) == Int(is_forbidden)
        expect links.size + removals.size + Int(is_forbidden) == 1
        expect graph.link(a, b) == links.first() and graph.link(b, a) == links.first()
        expect graph.removal(a, b) == removals.first() and graph.removal(b, a) == removals.first()
      }
    }
  }
}

// The proof that links are removed takes this for granted, as `skeleton.is_monotonic`.
test "with sets of one size, a stronger correlation has a lower p-value" (seed: u32) {
  var rng = random.new(seed)
  table = Table(noisy_columns(edit rng))
  size = rng.below(min(table.names.size - 1, table.row_count - 3))
  tests = List.filled_by(30, _ => {
    names = rng.sample(table.names, size + 2)
    test_independence(table, names[0], names[1], names[2..])
  })

  for test in tests {
    expect test.correlation.abs() <= 1.0
    for weaker in tests {
      if weaker.correlation.abs() <= test.correlation.abs() {
        expect weaker.p_value >= test.p_value
      }
    }
  }
}

test "a forbidden link is left out without a test, however it's written" {
  options = Options { forbidden: [("c", "b"), ("b", "a"), ("a", "b")] }
  graph = learn(exact("a>b a>c b>c"), exact_level, options)
  expect pairs(graph) == "ac" and graph.removals.is_empty()
  expect graph.forbidden == [("a", "b"), ("b", "c")]
}

test "a forbidden link needs two columns that exist" {
  expect learn(exact("a>b"), 0.05, Options { forbidden: [("a", "z")] }) fails :unknown_column("z")
  expect learn(exact("a>b"), 0.05, Options { forbidden: [("a", "a")] }) fails :repeated_column("a")
}

test "with no sampling error, the links are exactly the true ones" (seed: u32) {
  var rng = random.new(seed)
  causes = random_causes(edit rng, 7, 0.4)
  graph = learn(exact_table(7, causes), exact_level, Options { max_set_size: 5 })
  expected = causes.map(((from, to)) => name_of(min(from, to)) + name_of(max(from, to)))
  expect pairs(graph) == expected.sorted().join(" ")
}

// With weights that were multiples of the golden ratio, b and d all but cancelled given a and f.
test "a true link isn't lost to a coincidence among the sample's weights" {
  table = exact("c>d d>b c>f d>f b>e d>a g>a b>a f>a e>a")
  expect pairs(learn(table, exact_level, Options { max_set_size: 5 }))
    == "ab ad ae af ag bd be cd cf df"
}

test "tests that disagree about a triple are both reported" {
  graph = learn(weak_chain(), 0.05)
  [triple] = graph.unclear_triples else panic("there is one triple")
  expect triple.middle == "b" and triple.with_middle.given == ["b"]
  expect triple.without_middle == graph.removal("a", "c")
}
