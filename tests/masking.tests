// Two columns that explain away each other's link to a third.
import directlinks { Column, Graph, MaskedLink, Options, Table, Test, learn, test_independence }
import random
import ./answers { as_text, sketch }
import ./patterns { blank, mix, two_thermometers }
import ./samples {
  Study, has_either_way, noisy_columns, noisy_study, random_causes, sampled_columns,
}

fn masked_names(graph: Graph) -> List<Text> {
  graph.masked_links.map(masked => "{masked.target}: {masked.first} {masked.second}")
}

test "a near copy masks a link, and both removals are given" {
  graph = learn(Table.with_gaps(two_thermometers()), 0.01)
  expect sketch(graph) == "celsius-fahrenheit"
  expect masked_names(graph) == ["sales: celsius fahrenheit"]
  masked = graph.masked_links[0]
  expect "{masked.first_removal}" == "celsius and sales given fahrenheit (p = 0.558)"
  expect "{masked.second_removal}" == "fahrenheit and sales given celsius (p = 1)"
}

test "the report has masked links between the links and the removals" {
  expect "{learn(Table.with_gaps(two_thermometers()), 0.01)}".lines()[..5] == [
    "Links:",
    "  celsius -- fahrenheit: nothing decides the direction",
    "Masked links:",
    "  sales may be linked to celsius or fahrenheit, which explain each other away",
    "Explained away:",
  ]
}

test "two columns can mask several links" {
  power = mix("power", [1.0, 0.0, 0.0, 0.5], 32)
  graph = learn(Table.with_gaps(two_thermometers() + [power]), 0.01)
  expect masked_names(graph) == ["power: celsius fahrenheit", "sales: celsius fahrenheit"]
}

test "of three near copies, only the two that remove each other are named" {
  kelvin = mix("kelvin", [1.0, 0.0, 0.0, 0.1], 32, offset: 273.0)
  graph = learn(Table.with_gaps(two_thermometers() + [kelvin]), 0.01)
  expect graph.removal("kelvin", "sales")?.given == ["celsius"]
  expect masked_names(graph) == ["sales: celsius fahrenheit"]
}

// A tax that's named "levy" sorts between the two, so they have different places in their sets.
test "the two sets can share other columns" {
  tax = each("tax", "levy")
  table = Table.with_gaps([
    mix("net", [1.0], 32),
    mix(tax, [0.0, 1.0], 32),
    mix("gross", [1.0, 1.0, 0.1], 32),
    mix("spend", [2.0, 3.0, 0.0, 0.5], 32),
  ])

  graph = learn(table, 0.01)
  expect masked_names(graph) == ["spend: gross net"]
  masked = graph.masked_links[0]
  with_net = if tax == "tax" { "net, tax" } else { "levy, net" }
  expect "{masked.first_removal}" == "gross and spend given {with_net} (p = 1)"
  expect "{masked.second_removal}" == "net and spend given gross, {tax} (p = 0.0437)"
}

// y follows a total, which is its parts' sum but for rounding.
fn rounded_total() -> Table {
  total = [1.0, 1.0, 0.01]
  Table.with_gaps([
    mix("a", [1.0]),
    mix("b", [0.0, 1.0]),
    mix("total", total),
    mix("y", total + [1.0]),
  ])
}

fn masking_tests(graph: Graph) -> List<Text> {
  graph.masked_links.flat_map(masked => ["{masked.first_removal}", "{masked.second_removal}"])
}

test "a total and each of its parts mask a link, though their sets differ" {
  graph = learn(rounded_total(), 0.01)
  expect sketch(graph) == "a>total b>total"
  expect as_text(graph.masked_links) == [
    "y may be linked to a or total, which explain each other away",
    "y may be linked to b or total, which explain each other away",
  ]
  expect masking_tests(graph) == [
    "a and y given total (p = 1)",
    "total and y given a, b (p = 0.939)",
    "b and y given total (p = 1)",
    "total and y given a, b (p = 0.939)",
  ]
}

test "forbidding a near copy's link doesn't silence the warning, and gives it no removal" {
  (forbidden, removed) = each(("fahrenheit", "celsius"), ("celsius", "fahrenheit"))
  graph =
    learn(Table.with_gaps(two_thermometers()), 0.01, Options { forbidden: [(forbidden, "sales")] })
  expect masked_names(graph) == ["sales: celsius fahrenheit"]
  expect masking_tests(graph) == [
    "celsius and sales given fahrenheit (p = 0.558)",
    "fahrenheit and sales given celsius (p = 1)",
  ]
  expect graph.removals.map(test => test.first) == [removed]
  expect graph.forbidden == [(forbidden, "sales")] and graph.unexplained_forbidden.is_empty()
}

test "nor does forbidding the links of a total's parts" {
  graph = learn(rounded_total(), 0.01, Options { forbidden: [("a", "y"), ("b", "y")] })
  expect masked_names(graph) == ["y: a total", "y: b total"]
  expect masking_tests(graph) == [
    "a and y given b, total (p = 1)",
    "total and y given a, b (p = 0.939)",
    "b and y given a, total (p = 1)",
    "total and y given a, b (p = 0.939)",
  ]
}

test "with both pairs forbidden, no link is removed, so none is masked" {
  options = Options { forbidden: [("celsius", "sales"), ("fahrenheit", "sales")] }
  expect learn(Table.with_gaps(two_thermometers()), 0.01, options).masked_links.is_empty()
}

test "a forbidden pair masks nothing if the other column doesn't separate it" {
  (a, b) = (mix("a", [1.0]), mix("b", [1.0, 1.0]))
  (c, d) = (mix("c", [1.0, 1.0, 1.0]), mix("d", [1.0, 1.0, 1.0, 1.0]))
  graph = learn(Table.with_gaps([a, b, c, d]), 0.01, Options { forbidden: [("b", "d")] })
  expect graph.removal("a", "d")?.given == ["b"] and graph.masked_links.is_empty()
}

// b is a near copy of a, which causes c and is blank in its first rows.
fn sparse_original(gap_count: Size) -> Table {
  (a, b) = (blank(mix("a", [1.0]), 1, gap_count), mix("b", [1.0, 0.05]))
  Table.with_gaps([a, b, mix("c", [1.0, 0.0, 0.5])])
}

test "nor if that test is skipped" {
  gap_count = each(32, 33)
  table = sparse_original(gap_count)
  graph = learn(table, 0.01, Options { forbidden: [("b", "c")] })
  expect graph.removal("a", "c")?.given == ["b"]
  expect test_independence(table, "b", "c", ["a"]).p_value > 0.01
  expect masked_names(graph) == if gap_count == 32 { ["c: a b"] } else { [] }
}

test "a forbidden pair's test can have lost rows, and still isn't a removal" {
  graph = learn(sparse_original(32), 0.01, Options { forbidden: [("b", "c")] })
  tests = masking_tests(graph)
  expect tests == ["a and c given b (p = 0.598, 32 rows)", "b and c given a (p = 1, 32 rows)"]
  expect as_text(graph.removals) == tests[..1]
}

// What `a` explained `b` away from `c` by: its removal, or the test that stands for one.
fn plain_explanation(study: Study, a: Text, b: Text, c: Text) -> Test? {
  if study.graph.removal(b, c) is some(removal) {
    return if removal.given.has(a) { removal } else { none }
  }

  set = (try study.graph.removal(a, c)).given
  if not has_either_way(study.options.forbidden, b, c) or not set.has(b) { return none }
  test = test_independence(study.table, b, c, set.filter(name => name != b) + [a])
  if test.p_value > study.level { test } else { none }
}

// The rules, tried on every three columns.
fn plain_masked_links(study: Study) -> List<MaskedLink> {
  names = study.graph.columns
  var found = List<MaskedLink>()
  for c in names {
    for at, a in names {
      for b in names[at + 1..] {
        found.push(MaskedLink {
          target: c,
          first: a,
          second: b,
          first_removal: plain_explanation(study, b, a, c) else continue,
          second_removal: plain_explanation(study, a, b, c) else continue,
        })
      }
    }
  }

  found
}

// Adds near copies of some columns, and deals out the names again so that those sort anywhere.
fn with_near_copies(edit rng: random.Rng, take columns: List<Column>) -> List<Column> {
  for number in 0..rng.below(4) {
    values = columns[rng.below(columns.size)].values.map(value => value + 0.1 * rng.normal())
    columns.push(Column { name: "copy{number}", values })
  }

  var names = columns.map(column => column.name)
  rng.shuffle(edit names)
  for at, edit column in columns { column.name = names[at] }
  columns
}

test "the masked links are those of the plain version, in any order of the columns" (seed: u32) {
  var rng = random.new(seed)
  for _ in 0..5 {
    originals = noisy_columns(edit rng)
    var columns = with_near_copies(edit rng, originals)
    study = noisy_study(edit rng, columns)
    expect study.graph.masked_links == plain_masked_links(study)
    rng.shuffle(edit columns)
    expect learn(Table(columns), study.level, study.options) == study.graph
  }
}

// Few random pairs are in a position to mask, so this forbids some that were removed by a set.
test "so they are when many of the pairs that could mask are forbidden" (seed: u32) {
  var rng = random.new(seed)
  for _ in 0..5 {
    originals = noisy_columns(edit rng)
    columns = with_near_copies(edit rng, originals)
    var study = noisy_study(edit rng, columns)
    for test in study.graph.removals {
      if test.given.is_empty() or rng.chance(0.6) { continue }
      study.options.forbidden.push((test.second, test.first))
    }

    study.graph = learn(study.table, study.level, study.options)
    expect study.graph.masked_links == plain_masked_links(study)
  }
}

test "adding a near copy of a column loses none of these tables' links without a warning" {
  var rng = random.new(1), lost_count = 0
  for _ in 0..20 {
    causes = random_causes(edit rng, 6, 0.3)
    columns = sampled_columns(edit rng, 6, 500, causes)
    twin = Column {
      name: "twin",
      values: columns[0].values.map(value => value + 0.01 * rng.normal()),
    }

    (before, after) = (learn(Table(columns), 0.01), learn(Table(columns + [twin]), 0.01))
    for target in before.columns {
      if before.link("a", target) is not none
          and after.link("a", target) is none
          and after.link("twin", target) is none {
        lost_count += 1
        expect masked_names(after).has("{target}: a twin")
      }
    }
  }

  expect lost_count >= 20
}

test "nor does it if the copy's false link is forbidden" {
  var rng = random.new(1), lost_count = 0
  twin_name = each("A", "twin")
  for _ in 0..20 {
    columns = sampled_columns(edit rng, 3, 500, [(0, 1), (2, 1)])
    values = columns[0].values.map(value => value + 0.01 * rng.normal())
    table = Table(columns + [Column { name: twin_name, values }])
    graph = learn(table, 0.01, Options { forbidden: [(twin_name, "b")] })
    if graph.link("a", "b") is none {
      lost_count += 1
      expect masked_names(graph).has(if twin_name == "A" { "b: A a" } else { "b: a twin" })
    }
  }

  expect lost_count >= 15
}

// Some parts, their total, and a column y that follows it, all saved to two decimals.
fn sampled_total(edit rng: random.Rng, part_count: Size) -> Table {
  var columns = sampled_columns(edit rng, part_count, 500, [])
  total = List.filled_by(500, row => columns.sum(column => column.values[row]))
  columns.push(Column { name: "total", values: total })
  columns.push(Column { name: "y", values: total.map(value => value + rng.normal()) })
  for edit column in columns {
    for edit value in column.values { value = (100.0 * value).round() / 100.0 }
  }

  Table(columns)
}

test "a rounded total of any parts loses none of these tables' links without a warning" {
  var rng = random.new(1), lost_count = 0
  part_count = each(2, 3)
  for _ in 0..20 {
    graph = learn(sampled_total(edit rng, part_count), 0.01)
    if graph.links.all(link => link.second != "y") {
      lost_count += 1
      expect graph.masked_links.any(masked => masked.target == "y" and masked.second == "total")
    }
  }

  expect lost_count >= 15
}
