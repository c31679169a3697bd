# directlinks
Two measurements may move together only because a third drives both. This package takes a table of numbers and works out which columns are directly linked. It points each link where the data implies a direction, and leaves the rest open. It also gives you the test behind each missing link and the assumptions behind each arrow. It reaches no files or network.

## Learning a graph
Make a program with `stet new beach tool empty`. In its folder, run `stet add PATH_TO_THIS_FOLDER local/directlinks`, and put this in src/main.stet:

```stet
import local/directlinks { Table }

const days = """
  heat,tourists,ice_cream,swimmers
  31,580,339,222
  16,480,175,109
  33,440,339,203
  32,590,300,242
  31,470,301,208
  17,600,174,157
  24,380,239,139
  18,410,164,119
  22,470,244,155
  31,530,363,214
  27,610,228,220
  29,520,306,210
  """

fn main() {
  table = Table.from_csv(days)
  graph = directlinks.learn(table, 0.05)
  Console.print("{graph}")
}
```

`stet run` then prints this report:

```text
Links:
  heat -- ice_cream: nothing decides the direction
  heat -> swimmers: swimmers isn't needed to separate heat and tourists alone (p = 0.54)
  tourists -> swimmers: swimmers isn't needed to separate heat and tourists alone (p = 0.54)
Explained away:
  heat and tourists alone (p = 0.54)
  ice_cream and swimmers given heat (p = 0.439)
  ice_cream and tourists alone (p = 0.653)
Assuming that:
  the rows are independent samples, and weren't picked by their values
  effects are linear, and noise is normally distributed
  nothing outside the table drives two of its columns
  no column feeds back into its own causes
  no effect cancels out, or is too weak for the tests to see
  no test mistakes chance for a relation
```

The package starts with every pair of columns linked. It then tests whether each pair is still related once a *set* of other columns is accounted for. If the p-value is above your *level*, here 0.05, the set *separates* the pair, and that test is the link's *removal*. So a lower level leaves fewer links.

- **"Links" are what remains.** Heat and tourists are unrelated, yet both are linked to swimmers, so both point at it. Two unlinked columns that are both linked to a third make a *triple*, and it's a *collider* if both ends point at the middle. The numbers can't say whether heat sells ice cream or ice cream warms the beach, so that link is undecided. A link with evidence for both directions would be shown as a *conflict*.
- **"Explained away" has the removals.** Ice cream and swimmers rise together, but the heat accounts for that.
- **"Assuming that" is what has to be true** for you to read the graph as cause and effect.
- Any other section is a [warning](#warnings).

You can add what you know as [options](#options), and read the graph through its [fields](#calls). Real data needs many more rows than this example has. demo/main.stet makes up a year of them, and uses an ordering to point the undecided link.

## What's proved
These hold of every graph that `learn` returns, whatever the table and options. They take each test's numbers as given, including its count of rows and whether it can be run, since that arithmetic is only tested. A test that's [skipped because of gaps](#gaps) separates nothing.

They only cover *neighbor sets*, so another set may explain a link away, or do so better than the one that's reported. A neighbor set of two columns is empty, or has only columns that one of the two is linked to in the final graph. It has at most `graph.max_set_size` columns, which is your limit, or less if the table is short.

With no gaps, the rules marked † suppose that among sets of one size, a weaker correlation passes the level whenever a stronger one does. That's only tested, and rounding could break it right at the level.

**Links**
- Each pair of columns is listed once, as linked, removed or forbidden. The graph's forbidden pairs and known causes are just yours.
- Each removal separates its pair, and is just what `test_independence` gives for the columns that it names.
- Each known cause keeps its link, with no untried sets. It's the reason for the link's arrow, or for one side of its conflict.
- No neighbor set separates two linked columns, unless the link is a known cause. †
- No neighbor set that separates a removed pair is smaller than the removal's set, or is as small and has a higher p-value. †
- Reordering the columns gives an identical table, with or without gaps, and so an identical graph. Reading them from CSV is only tested.

**Warnings**
- The masked links, unexplained forbidden pairs, links that aren't fully tested and triples with too few rows are just the cases that [Warnings](#warnings) describes, sorted and once each. A link can still be lost without fitting either rule for masking.
- If two columns aren't linked, either some set separates them, or they're listed as forbidden but not explained away.
- If `test_independence` explains a link away with a neighbor set, the link is gone, is a known cause or is listed as not fully tested. †

**Directions**
- Arrows never form a cycle, alone or with your orderings. They can form one with a known cause whose link is a conflict.
- No arrow is drawn against any evidence, and no link with evidence is left undecided. Evidence is a known cause, a collider, a chain of arrows and orderings, or Meek's first, third or fourth rule. Those point a link away from a triple's middle if the opposite arrow would make it a collider, against the tests. A triple is judged by the removal of its ends, and by every neighbor set that separates them.
- That evidence builds only on your orderings and the arrows that are drawn, so an arrow beside a conflict may be in dispute too. If two known causes push along a chain from opposite ends, only the links where they meet are conflicts.
- No arrow, nor either side of a conflict, cites a collider whose middle has values in under half of the rows that its ends share.
- Each arrow, and each side of a conflict, has a reason that leaves no way for it to point backward, if what it cites is right. It only cites real tests that aren't skipped, triples that are as it says, and your own orderings and known causes.
- The arrows that an arrow builds on are drawn. Of those that a conflict's side builds on, it's only proved that they're links.
- If some order of the columns fits your orderings, your known causes and what the tests say of every triple, then no arrow goes against that order, and there's no conflict.

**Reading a graph**
- Its links, removals, forbidden pairs and known causes are sorted, and `link`, `arrow` and `removal` find an item just when it's there.
- The assumptions of the graph and of each arrow name every known cause. An arrow's also name every ordering that it was built on, however indirectly.

The claims are on `learn` and `Graph` in directlinks.stet, and core/guarantees.stet and core/promises.stet define their terms.

## What's only tested
- A test's arithmetic is compared with exact fractions and with a slow, plain version. That version also checks which set a removal gets among columns that later stop being neighbors.
- With gaps, tests are compared with tables of just their complete rows, and the links, warnings and untestable pairs with a plain version. A table with no gaps is the same however it's read.
- The sums that speed up a table with gaps change no refusal, and no digit of a test whose p-value is above 0.0001. Other tests agree up to rounding.
- On tables with no sampling error, the links are the true ones, and an arrow is drawn wherever every possible explanation has it. That needs any orderings to be between linked columns. With the links a - b - c - d, no collider, and a before d, every explanation has c -> d, but that link stays undecided.
- When the evidence conflicts, no arrow rests on itself, and only the links that it points both ways are conflicts.
- On samples from known causes, a link or an arrow is only wrong if an assumption that's listed for it is false.
- With no sampling error, one forbidden pair is reported just when it's a true link. On some sampled tables, each link that a near copy or a rounded total takes away is reported as masked, even if the copy's own link is forbidden.
- Renaming the columns changes no link or direction, unless two sets tie exactly. Names then settle which one a removal gets, and that can change an arrow.
- Tests also cover the unclear triples, the counts of rows in `sparse_triples`, `has_untried_sets` on other links, the rest of the assumptions and their order, and the report's wording.
- They cover which inputs are refused, and that all others get a graph. The code that finds the warnings has no way to refuse one. Indexes and sums that aren't proved safe are checked at run time, so a bug there would panic.

## What the method can't see
**A link can be chance.** The level applies to each test, with no correction for how many there are. So 100 unrelated columns keep about 45 links at 0.01, and a few of those get arrows. Lower the level for a wide table.

**A removal isn't proof of no relation.** A curved or weak one can be missed, and a cause that isn't in the table can leave a false link or arrow.

**Copies and totals hide links.** If columns determine each other exactly in a test of a link or a triple that has lost no rows, `learn` fails and names them. A near copy or a rounded total isn't refused. It can explain real links away, which is usually reported as masking.

**Gaps mislead if they have to do with the table's values,** as when high earners don't give their income. They can then make a link, hide one or point an arrow wrongly, and the package can't tell. Even chance gaps make weak links easier to miss, so look at a removal's `row_count`. With 30% of cells blank, sets of two or more are mostly skipped, and many false links remain.

## Reference
The test is Fisher's z on partial correlations. Links are removed by the order-independent PC algorithm (Colombo and Maathuis, 2014), colliders are found by the conservative rule (Ramsey, Spirtes and Zhang, 2006), and Meek's rules do the rest.

### Calls
| Call | What it gives |
|-|-|
| `Table(columns)`, `Table.from_csv(text)` | A table, from a list of `Column { name, values }` or from CSV with a header. It needs four rows or more, distinct names, no missing values and no constant column, or it fails with a `TableError`. `leave_out: ["id"]` skips every CSV column of that name. |
| `Table.with_gaps(columns)`, `Table.from_csv_with_gaps(text)` | The same, with [gaps](#gaps) allowed. |
| `learn(table, significance, options)` | A `Graph`, or it fails with a `Problem`. |
| `graph.links`, `graph.link(a, b)` | The links. Each is an `:arrow`, `:undecided`, or a `:conflict` with the case for each side. |
| `graph.arrow(from, to)` | An arrow, with its rule and the arrows and orderings that it built on. |
| `graph.removals`, `graph.removal(a, b)` | A removal's set, partial correlation, p-value and `row_count`. |
| `graph.forbidden`, `graph.known_causes` | The pairs that you gave, which have no removal. |
| `graph.assumptions()`, `graph.assumptions_behind(from, to)` | What the graph, or one arrow, assumes. |
| `test_independence(table, a, b, given)` | One test, such as a removal's, run again. |

### Options
Pass these as in `learn(table, 0.01, Options { known_causes: [("heat", "ice_cream")] })`.

- **`orderings`** say that no later column is a cause of an earlier one, as in `[Ordering { earlier: ["heat"], later: ["ice_cream"] }]`. They only point links, and the tests still decide which links there are. They chain with each other and with arrows, so don't use one just to say that b isn't a cause of a. If the tests point a link the other way, it's a conflict.
- **`forbidden`** pairs have no direct link in either direction.
- **`max_set_size`** is the most columns that are accounted for at once, 3 by default. A link that had larger sets to try says `has_untried_sets`.
- **`known_causes`** are pairs of which the first is a direct cause of the second, as an experiment might show. If the effect may all pass through other columns, use an ordering. The link is kept without a test, and other arrows can build on it, so nothing warns you if it's false.

A known cause doesn't beat other evidence. If anything points it the opposite way, its link is a conflict, and nothing is built on it. That needn't mean that you're wrong: on made-up tables of 12 columns and 200 rows, one true cause in seven was a conflict. Give it as an ordering too if it should still point other links, and keep any chain of arrows from leading back.

### Gaps
A missing value is refused unless you ask for gaps. In a `ColumnWithGaps`, a gap is `none`. In CSV it's an empty cell or "NA", and `markers: ["?", "-999"]` takes the place of "NA". Markers are matched as text, so -999 doesn't match -999.0. A row with no value in any kept column isn't counted, and each column needs four values or more, which have to vary.

Each test uses just the rows that have values in its two columns and all of its set. If that's fewer than the table has, it `has_lost_rows`, and the report gives their number. Learning skips two kinds of test that have lost rows:
- One can't be run, because fewer rows are left than four plus the size of its set, or on those rows a column never varies, or some determine each other exactly. `test_independence` refuses it with `:cannot_run` and the reason.
- The other keeps under half of the rows that its two columns share, which would let a sparse column explain links away just by discarding rows. `test_independence` still answers it.

If a pair can't be tested even alone, `learn` fails with `:untestable_pairs`. Leave out one of its columns, or get more rows that have both. If you know the answer, you can instead forbid the pair or name it as a known cause.

### Warnings
Each warning is a list in the graph and a section of the report. The first two say that a real link may be missing, the third that a false one may remain, and the last two that a triple points no link.

**Masked links** (`masked_links`) read "sales may be linked to celsius or fahrenheit, which explain each other away". The first rule is that each of the two was in the set that removed the other from sales. The second is that one's link is forbidden, but it was in the set that removed the other, and swapping the two in that set separates the forbidden pair. Each case has its two tests, though a forbidden pair's isn't in `graph.removals`.
- If you know which is the direct cause, name it as a known cause. Forbidding the other's link isn't enough, since that doesn't keep its column out of the sets.
- If the two measure the same thing, or are a rounded total and a part, leave one out and learn again. Of three near copies, only two may be named.
- Distinct columns can do this too, and a wide table often has many cases, so one doesn't prove a copy or a link. Get more rows, or leave each out in turn.
- An empty list doesn't show that no link was lost, since a third column may have removed one of the two.

**Forbidden, but not explained away** (`unexplained_forbidden`) has the forbidden pairs that no neighbor set separates. A test that can't be run separates nothing, so a pair of exact copies is listed. The pair stays forbidden, and stays an assumption.
- Check your reason for forbidding it, since a wrong one changes other links and arrows too. It may also be chance, need a higher `max_set_size`, or have a common cause outside the table.

**Not fully tested** (`not_fully_tested`) reads "a and c given b (31 of 64 rows)". It has each link, known causes aside, whose test with some neighbor set was skipped. It gives the smallest such set, or the first by name of those as small, with the rows that it leaves and the rows that the pair shares. Other sets may have been skipped too.
- Ask `test_independence` for that test, which answers it or says why it can't be run. A p-value at or under the level speaks for the link, but a higher one may only mean too few rows.
- Fill in more of the set's values if you can. Leaving a sparse column out ends its warnings, but if it drives two others, their false link remains without one.

**Unclear triples** (`unclear_triples`) have ends that were separated both with the middle and without it, so the tests disagree on whether it's a collider.

**Triples with too few rows** (`sparse_triples`) read "at b: a and c (120 of 256 rows)". The tests would make b a collider, but it has values in under half of the rows that a and c share, so every test that could dispute that is skipped. Such a triple is held back whatever `max_set_size` is.
- This costs some right arrows. Fill in more of the middle's values, or point its links with an ordering or a known cause.
- A collider still stands, with no warning, if its middle has half of the rows or more and another test of its ends is skipped.

### How long it takes
`learn` uses all of the machine's cores, unless `STET_CORES` gives fewer, and gives the same graph or refusal on any number. These times were measured on one machine, mostly by bench/main.stet, and include making the table. They aren't limits: a table can take much longer, and still gets the exact answer.

| Columns × rows | Causes | No gaps, one core | 5% blank, one core | 5% blank, four cores |
|-|-|-|-|-|
| 100 × 2,000 | Two each, of mixed signs (`bench 100 2000 2 5`) | 0.02 s | 0.15 s | 0.1 s |
| 100 × 2,000 | Four each, of mixed signs | 0.08 s | 0.5 s | 0.25 s |
| 100 × 2,000 | One column drives the rest | 2 s | 14 s | 7 s |
| 100 × 2,000 | Three each, all positive (`bench positive 100 2000 3 5`) | 10 s | 25 s | 6 s |
| 100 × 20,000 | Two each, of mixed signs | 0.04 s | 0.75 s | 0.45 s |
| 100 × 200,000 | Two each, of mixed signs | 0.45 s | 29 s | 18 s |
| 1,000 × 5,000 | Two each, of mixed signs | 1.2 s, 120 MB | 35 s, 250 MB | 14 s |

**Time grows steeply with a column's neighbors,** counting those that only larger sets will remove. The table of positive effects takes 60 million tests, and 60 columns that share a cause outside the table take 8 s on one core with no gaps. Checking a forbidden pair can take as long as testing a link. A lower `max_set_size` is quicker, but can leave many false links.

**The cost of gaps grows with the rows.** A table of up to 200 columns with few gaps keeps sums that save most of it, in about 30 MB at that width. Even so, with two causes for each of 100 columns, 5% blank makes `learn` on one core take about 8 times as long at 2,000 rows, 40 times at 20,000 and 350 times at 200,000. A table with no gaps costs no more to learn from if it's read with gaps.
