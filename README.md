# directlinks
Two measurements may move together only because a third drives both. This package takes a numeric table and works out which columns are directly linked, by the order-independent PC algorithm. It points the links where the pattern implies a direction, and leaves the rest open. It also returns the test behind each missing link and the assumptions behind each arrow.

## Using it
Add it to your program with `stet add PATH_TO_THIS_FOLDER local/directlinks`. The package reaches no files or network. This example reads a file itself, so its package.stet needs `may read beach.csv`.

```stet
import io
import local/directlinks { Options, Ordering, Table }

fn main() {
  table = Table.from_csv(io.read_text("beach.csv"))
  graph = directlinks.learn(table, 0.01, Options {
    orderings: [Ordering { earlier: ["heat", "tourists"], later: ["ice_cream"] }],
    forbidden: [("heat", "tourists")],
  })

  for link in graph.links {
    match link.direction {
      :arrow(arrow) => Console.print("{arrow.from} -> {arrow.to}")
      :undecided | :conflict(_, _) => Console.print("{link.first} -- {link.second}")
    }
  }

  if graph.removal("ice_cream", "swimmers") is some(test) {
    Console.print("ice cream and swimmers are explained by {test.given}, p = {test.p_value}")
  }

  Console.print("{graph}")  // The whole report, with warnings, reasons and assumptions.
}
```

demo/main.stet is a whole program that makes up its own data. Build it with `stet build demo/main.stet -o tmp/demo`, and run `tmp/demo`.

| Call | What it gives |
|-|-|
| `Table(columns)`, `Table.from_csv(text)` | A table, from a list of `Column { name, values }` or from CSV with a header. It needs four rows or more, distinct names, no missing values and no constant column, or it fails with a `TableError`. With `leave_out: ["id", "date"]`, no CSV column with one of those names is read, even if the name is repeated. |
| `Table.with_gaps(columns)`, `Table.from_csv_with_gaps(text)` | The same, for a table that may have missing values. See [Gaps](#gaps). |
| `learn(table, significance, options)` | A `Graph`, or a `Problem`. A link goes if a test of it has a p-value above the level, so a lower level leaves fewer links. |
| `graph.links`, `graph.link(a, b)` | The links. Each is an `:arrow`, `:undecided`, or a `:conflict` with the case for each side. |
| `graph.arrow(from, to)` | An arrow, with the rule that drew it and the arrows and orderings that it built on. |
| `graph.removals`, `graph.removal(a, b)` | The test that removed a link: its set of columns, partial correlation, p-value and `row_count`. |
| `graph.forbidden` | The pairs that you ruled out, which have no removal. |
| `graph.known_causes` | The causes that you named, whose links weren't tested. |
| `graph.masked_links` | A warning that two columns, `first` and `second`, explained away each other's link to a `target`. It has their `first_removal` and `second_removal`. For a forbidden pair, that's the test that separates it, which isn't in `graph.removals`. |
| `graph.unexplained_forbidden` | A warning of the forbidden pairs that the data doesn't explain away. |
| `graph.not_fully_tested` | A warning of the links that had a test skipped because of gaps. Each has the set, its `row_count` and the pair's `shared_row_count`. |
| `graph.unclear_triples` | Where the tests disagree on whether two columns both point at a third. |
| `graph.sparse_triples` | Where two columns would both point at a third, but it has too few rows. Each has its `middle`, `first` and `second`, their `row_count` and the ends' `shared_row_count`. See [Gaps](#gaps). |
| `graph.assumptions()`, `graph.assumptions_behind(from, to)` | What has to be true for the graph, or one arrow, to be read as cause and effect. |
| `test_independence(table, a, b, given)` | One test, such as a removal's, run again. |

| Option | Meaning |
|-|-|
| `orderings` | Which columns come before which, as in time, so that no later one is a cause of an earlier one. They chain with each other and with arrows, so don't use one just to say that b isn't a cause of a. If the tests point a link the other way, it's a conflict. |
| `forbidden` | Pairs with no direct link in either direction. |
| `known_causes` | Pairs of which the first is a direct cause of the second. See [Known causes](#known-causes). |
| `max_set_size` | The most columns that are accounted for at once, 3 by default. A link that had larger sets to try says `has_untried_sets`. |

## Known causes
```stet
graph = directlinks.learn(table, 0.01, Options { known_causes: [("heat", "ice_cream")] })
```

**Name a known cause when you know that the effect is there, and is direct,** as from an experiment. Direct means that it doesn't all pass through other columns of the table. The link is kept without a test, so it stays even if it's too weak for your rows to show, and nothing warns you if it's false. The report says "heat -> ice_cream: it's known that heat causes ice_cream", other arrows can build on it, and the graph and every arrow assume that "heat is a direct cause of ice_cream". `test_independence` still tells you what the data says.

**Use an ordering when you only know which comes first,** or that one affects the other but perhaps through a third column. The tests then decide whether there's a link, and the ordering only points it.

A known cause doesn't beat other evidence about its direction. If the tests, your orderings or your other known causes point it the opposite way, the link stays, but as a `:conflict` with both sides, and nothing is built on it. Tests often err on a short table, so that needn't mean that you're wrong: on made-up tables of 12 columns and 200 rows, one true cause in seven was a conflict. Give it as an ordering too if it should still point other links, and keep any chain of arrows from leading back.

An unknown name, one column at both ends, or a pair that's also forbidden (`:forbidden_cause`) is refused.

## Gaps
A missing value is refused unless you ask for gaps. In a `ColumnWithGaps { name, values }`, a gap is `none`. In CSV it's an empty cell or a marker, which is "NA" unless you list others instead:

```stet
table = Table.from_csv_with_gaps(text, leave_out: ["id", "date"], markers: ["NA", "-999"])
```

A marker is matched as text, so -999 doesn't match -999.0. A row with no value in any kept column isn't counted, and each column needs four values or more, which have to vary.

Each test uses just the rows that have values in its two columns and all of its set. If that's fewer than the table has, the test `has_lost_rows`, and the report says "a and c given b (p = 1, 48 rows)". Learning skips two kinds of test that have lost rows, and a skipped test separates nothing:
- One that can't be run, because fewer rows are left than four plus the size of its set, or on those rows a column never varies, or some determine each other exactly. `test_independence` refuses it with `:cannot_run`, its columns and the reason.
- One that keeps under half of the rows that its two columns share. Otherwise a sparse column would explain real links away just by discarding rows. `test_independence` still answers it.

**Triples with too few rows:** "at b: a and c (120 of 256 rows)". The tests would have a and c both point at b, as a collider, but b has values in under half of the rows that those two share. So every test that could show it to be the middle of a chain is skipped. Such a triple is evidence for neither direction, whatever `max_set_size` is, and the report lists it after the unclear triples.
- This costs some right arrows, since a real collider with so few rows isn't drawn either. Fill in more of the middle's values, or point its links with an ordering or a known cause.
- A collider still stands, with no warning, if its middle has half of the rows or more and another test of its ends is skipped. That may be one with a larger set, or one that can't be run.

**If `learn` fails with `:untestable_pairs`,** each pair that it names can't be tested even alone. `test_independence(table, a, b)` says why.
- Leave out one of the two columns, or get more rows that have both. A column that's in many of the pairs is the one to leave out, as is one of two copies.
- Forbid the pair only if you know that it has no direct link. The data can't check that, so it's listed as not explained away.
- If you know that one is a direct cause of the other, name it in `known_causes`, and the pair needs no test.

**Gaps mislead if whether a value is missing has to do with the table's values,** as when high earners don't give their income, or only sick patients get a blood test. A test's rows are then not a fair sample, which can make a link, hide one or point an arrow wrongly. The package can't tell, so it lists this among the assumptions. Gaps that are pure chance have costs too. A test with fewer rows misses weak links more often, so look at a removal's `row_count`. And gaps add up across a set: with 30% of cells blank, sets of two or more are mostly skipped, and many false links remain.

## Warnings
The package warns of two ways that a real link can go missing, and one that a false link can remain. The warnings are in the graph, and in the report straight after "Links:". None changes a link, arrow or removal, so acting on it is up to you.

**Masked links:** "sales may be linked to celsius or fahrenheit, which explain each other away". Each of the two was in the set that removed the other from sales, whatever else those sets held. So don't read those removals as saying that neither matters. The same line appears if you forbade one of the two links, say fahrenheit's, the set that removed celsius has fahrenheit in it, and that set with celsius in its place separates fahrenheit and sales. A test that's skipped or can't be run separates nothing.
- If you know which of the two is a direct cause of the target, name it in `known_causes`, as in `("celsius", "sales")`. Its link is then kept, and can still explain the other's away.
- If you forbade one of the two links, the other is the one that may be real. Forbidding a link doesn't keep its column out of the sets, so it can still explain the other's away. Name the other as a known cause if you're sure of it, or leave the forbidden one's column out and learn again.
- If the two measure the same thing, leave one out and learn again. If they're distinct, the data can't tell which is linked. Get more rows, or learn with each left out in turn to see what the other is linked to.
- A rounded total is named with each of its parts in turn. Leave out the total, or one of the parts.
- Of three near copies, only two may be named. Leave one out, and look at the warnings again.
- It doesn't prove a copy or a link. Distinct columns can do this too, and a wide table often has many cases.
- A link can still be lost without fitting either rule, as when a third column is what removed one of the two. So an empty list doesn't show that none was.

**Forbidden, but not explained away:** "a and b". No set separates the two, among the empty set and the sets of either one's remaining neighbors, up to `graph.max_set_size`. The pair stays forbidden, and stays among the assumptions.
- Check your reason for forbidding it, since a wrong one changes other links and arrows too. Learn again without it, and compare. If you're sure of it, look for a common cause that isn't in the table.
- A larger set might explain the pair, so try a higher `max_set_size`. Like a link, it can also be chance.
- A test that's skipped, or can't be run because columns determine each other exactly, separates nothing. So a forbidden pair of exact copies is listed, if the table gets a graph.

**Not fully tested:** "a and c given b (31 of 64 rows)". A test of that link was skipped, with a set of either column's remaining neighbors, up to `graph.max_set_size`. The line has the smallest such set, the rows that it leaves and the rows that the pair shares. The link may be indirect, so the graph and every arrow assume that "no skipped test would explain a link away".
- Ask `test_independence` for that test. A p-value at or under the level speaks for the link. A higher one may only mean too few rows, so compare its correlation with the pair's alone. Other sets may have been skipped too.
- Fill in more of the set's values if you can. Leaving a sparse column out ends its warnings, but if it drives two others, their false link remains without one.
- If the set leaves half of the rows or more, the test can't be run, and `test_independence` says why. For a total and its parts, leave one out.

## The method, and what it can't see
The test is Fisher's z on partial correlations. Links are removed by PC-stable (Colombo and Maathuis, 2014), colliders are found by the conservative rule (Ramsey, Spirtes and Zhang, 2006), and Meek's rules do the rest.

A link can be chance. The level applies to each test, with no correction for how many there are, so 100 unrelated columns keep about 45 links at 0.01, and a few of those get arrows. Lower the level for a wide table.

A removal means that the data showed no relation, which isn't proof of none. A curved relation or a weak one can be missed, and a cause that isn't in the table can leave a false link or arrow. If a test of a link or a triple has lost no rows, and meets columns that determine each other exactly, such as a total and its parts, `learn` fails and names them. A near copy isn't refused, such as one temperature in two units after rounding, and nor is a rounded total. They can then explain away each other's real links, which is usually reported as masking.

## How long it takes
`learn` tests links on all of the machine's cores, unless `STET_CORES` gives fewer, and its answers are the same on any number. These times were measured on one machine, mostly by bench/main.stet, and include making the table. They aren't limits: a table can take much longer, and still gets the exact answer.

| Columns × rows | Causes | No gaps, one core | 5% blank, one core | 5% blank, four cores |
|-|-|-|-|-|
| 100 × 2,000 | Two each, of mixed signs (`bench 100 2000 2 5`) | 0.02 s | 0.15 s | 0.1 s |
| 100 × 2,000 | Four each, of mixed signs | 0.08 s | 0.5 s | 0.25 s |
| 100 × 2,000 | One column drives the rest | 2 s | 14 s | 7 s |
| 100 × 2,000 | Three each, all positive (`bench positive 100 2000 3 5`) | 10 s | 25 s | 6 s |
| 100 × 20,000 | Two each, of mixed signs | 0.04 s | 0.75 s | 0.45 s |
| 100 × 200,000 | Two each, of mixed signs | 0.45 s | 29 s | 18 s |
| 1,000 × 5,000 | Two each, of mixed signs | 1.2 s, 120 MB | 35 s, 250 MB | 14 s |

**Time grows steeply with a column's neighbors,** counting those that only larger sets will remove. Positive effects make all the columns move together, so that table takes 60 million tests, and 60 columns that share a cause outside the table take 8 s on one core with no gaps. Checking a forbidden pair can take as long as testing a link. A lower `max_set_size` is quicker, but can leave many false links.

**The cost of gaps grows with the rows,** since a test that has lost rows has to go back to the values. A table of up to 200 columns with few gaps keeps sums that spare most tests most of that, for about 30 MB at that width. Even so, with two causes for each of 100 columns and 5% blank, on one core `learn` takes about 8 times as long at 2,000 rows, 40 times at 20,000 and 350 times at 200,000. A table with no gaps costs no more to learn from if it's read with gaps.

## What's proved
The claims are on `learn` and `Graph` in directlinks.stet, in terms that core/promises.stet defines. They hold of every graph that `learn` returns, whatever the table and options. They take each test's numbers as given, including its count of rows and whether it can be run, since that arithmetic is only tested.

A *neighbor set* of two columns is the empty set, or some of the columns that one of the two is still linked to in the final graph. It has at most `graph.max_set_size` columns, which is your limit, or less if the table is short. A set *separates* the two if its test isn't skipped and has a p-value above the level. Other sets aren't covered, so one of them may explain a link away, or do so better than the set that's reported.

With no gaps, the rules marked † compare sets of one size by correlation, and suppose that a weaker one passes the level whenever a stronger one does. That's only tested, and rounding could break it right at the level.

Links:
- Each pair of columns is just one of linked, removed and forbidden, and is listed once. `graph.forbidden` has just your pairs.
- Each removal has a p-value above the level, isn't a test that's skipped, and is just what `test_independence` gives for the columns that it names.
- Each known cause keeps its link, with no removal and no untried sets. `graph.known_causes` has just yours, sorted and once each.
- No neighbor set separates two linked columns, unless the link is a known cause. †
- No neighbor set that separates a removed pair is smaller than the removal's own set, or is as small and has a higher p-value. †
- Reordering the columns gives an identical table, with or without gaps, and so an identical graph. Reading them from CSV is only tested.

Warnings:
- `masked_links` has every case that fits either rule under [Warnings](#warnings) and no other, sorted and once each. Each has the graph's own removals, or for a forbidden pair the real test that separates it. A link can still be lost without fitting either rule.
- `unexplained_forbidden` has every forbidden pair that no neighbor set separates and no other, sorted and once each.
- So if two columns aren't linked, either some set separates them, or they're in `unexplained_forbidden`.
- `not_fully_tested` has every link that has a skipped test with a neighbor set and isn't a known cause, and no other, sorted and once each. Each has the smallest such set, and of those the first by its names.
- So if `test_independence` explains a link away with a neighbor set, the link is gone, is a known cause or is in `not_fully_tested`. †

Directions:
- Arrows never form a cycle, whether alone or together with your orderings. They can form one with a known cause whose link is a conflict.
- Each known cause is the reason for its link's arrow, or for one side of its conflict.
- No arrow is drawn against any evidence, so a link with evidence both ways is a conflict, and no link with evidence is called undecided. Evidence is a known cause, a collider, a chain of arrows and orderings, or Meek's first, third or fourth rule. A triple is judged by the removal of its two ends, and by every neighbor set that separates them.
- That evidence builds only on your orderings and the arrows that are drawn. So an arrow next to a conflict may be in dispute too: if two known causes push along a chain from opposite ends, only the links where they meet are conflicts.
- No arrow, nor either side of a conflict, cites a collider whose middle has values in under half of the rows that its ends share. `sparse_triples` has every triple that would otherwise be a collider and no other, sorted and once each.
- Each arrow, and each side of a conflict, has a reason that implies it: if its premises and the triple or known cause that it cites are right, it can't point the other way. The test that it cites is real and isn't skipped, the triple is as its rule says, and the orderings and known causes are yours.
- The arrows that an arrow builds on are drawn. Of those that a conflict's side builds on, it's only proved that they're links.
- If some order of the columns fits your orderings, your known causes and every triple's verdict, then no arrow goes against that order, and there's no conflict.

Reading a graph:
- Its lists of links, removals and forbidden pairs are sorted, and `link`, `arrow` and `removal` find an item just when it's there.
- `assumptions_behind` names every ordering that an arrow was built on, however indirectly.
- `assumptions()` and `assumptions_behind` name every known cause.

## What's only tested
- The test's arithmetic, and which set a removal gets among columns that later stop being neighbors. These are compared with exact fractions and with a plain version that uses regression. On tables that have no sampling error, the links are compared with the true causes.
- That with gaps, each test uses just its complete rows. The graph's tests are compared with tables of just those rows, and its links, warnings and untestable pairs with a plain version.
- That the sums which speed up a table with gaps change no refusal, and no digit of a test whose p-value is above 0.0001. Other tests agree up to rounding.
- That a table with no gaps is the same table however it's read.
- That on tables with no sampling error an arrow is drawn wherever every possible explanation has it, if any orderings are between linked columns. This is compared with a search through all the explanations. An ordering of distant columns can imply an arrow that isn't drawn. With links a - b - c - d, no collider, and a before d, every explanation has c -> d, but that link stays undecided.
- When the evidence conflicts, that no arrow rests on itself through its premises, and that only the links which it points both ways are conflicts.
- That the assumptions are enough: on samples from known causes, a link or an arrow is only wrong if one that's listed for it is false.
- That the warnings catch real links. On tables with no sampling error, one forbidden pair is reported just when it's a true link. On some sampled tables, each link that a near copy or a rounded total takes away is reported as masked, even if the copy's own link is forbidden.
- That renaming the columns changes no link or direction either, unless two sets tie exactly. Names then settle which one a removal gets, and that can change a direction.
- `unclear_triples`, the counts of rows in `sparse_triples`, `has_untried_sets` on other links, the rest of what `assumptions()` and `assumptions_behind` list and its order, and the report's wording.
- Which inputs are refused, and that all others get a graph. The code that finds the warnings has no way to refuse one. Indexes and sums that aren't proved safe are checked at run time, so a bug there would panic.
