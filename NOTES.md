# Notes

## Rules that must always hold
1. No link vanishes without a reason. Each pair of columns is linked, forbidden, or removed by a test that names its exact set of columns and gives the same answer when it's run again.
2. Reordering the columns never changes which links remain, or which warnings are given.
3. Arrows never form a cycle.
4. A link with conflicting evidence about its direction stays undirected.
5. What I know is respected. A forbidden link never appears, no chain of arrows leads from a later column to an earlier one, and a known cause is never removed. The graph and every arrow say that they assume each known cause.
6. An arrow is drawn only where the pattern, my orderings or my known causes imply it, and it says what it rests on.
7. A skipped test never removes a link or supports an arrow, and no collider is drawn whose middle has values in under half of the rows that its ends share.
8. The lists of masked links, unexplained forbidden pairs, links that aren't fully tested and triples with too few rows have every case that fits their rules, and no other.
9. The first two of those warnings change no link, arrow, removal or assumption, and never cause an input to be refused.
10. Every test that the graph cites has, up to rounding, the numbers of a table of just its columns and their complete rows.
11. A table with no gaps gets the same answers, as fast, however it's read.

## Other rules
These are the ones that SPEC.md and README.md don't give.

### Tables
- Names are compared byte for byte. In CSV, spaces around names, numbers and markers are ignored. The first row is always the header, even if it's all numbers. A column with a blank name is like any other, so "" leaves out all the blank ones.
- The cells of a CSV column that's left out can hold anything, but the text still has to be valid CSV. Kept columns that share a name are refused first, then an unknown name to leave out, and then a bad cell.
- Non-finite numbers are refused, as is text that isn't a marker of a gap.
- When gaps are asked for, a row with no values isn't a gap. A column with too few values, or that never varies, is refused by name, but if nothing at all is blank, a short table is refused for its rows.

### Refusals by `learn`
- Faults are named in this order: the level, the orderings, the forbidden pairs, the known causes, the untestable pairs, and columns that determine each other in a test that has lost no rows.
- The level has to be between 0 and 1. An option is refused if it has an unknown name, or a pair with one column at both ends. So are orderings that go round in a circle, and a known cause that's also forbidden (`:forbidden_cause`).
- A refusal for untestable pairs names them all, sorted.
- Columns determine each other "exactly" if less than 10^-12 of one's variance is left unexplained. Forbidding a pair of exact copies doesn't avoid a refusal if a test of a link or a triple has both and has lost no rows, as when they share a neighbor.

### Tests and links
- A table of n rows allows sets of at most n - 4 columns, however many gaps it has.
- If a test can't be run for several reasons, `test_independence` gives its columns and the first of too few rows, a column that never varies, and columns that determine each other.
- A removal's set is one of the smallest that the search found to work, and of those the one with the highest p-value.
- A known cause that's given twice counts once. Its columns are neighbors for sets and triples like any link's, and its test can still be asked for directly.

### Directions
- A known cause's arrow says "it's known that a causes b", even if an ordering or a triple points it the same way. Known causes that go round in a circle, alone or with orderings, are conflicts and aren't refused.
- An ordering still points other links when its own link is a conflict. Two orderings of distant columns that force opposite arrows need not be reported as a conflict.
- A triple that's unclear or has too few rows is evidence for neither direction, so other evidence can still point its links.
- A forbidden pair can be the ends of a collider, but only if some test separates the two.
- If one link of a collider is a conflict, the other keeps its arrow. Arrows that were built on a conflict are withdrawn, and a link that was once found to be a conflict stays one, so its sides often cite arrows that aren't drawn.

### The report and its lists
- The report's sections are, in order, the links, masked links, forbidden pairs that aren't explained away, links that aren't fully tested, removals, unclear triples, triples with too few rows, and assumptions. An empty section is left out.
- A pair's two names are sorted, except a known cause's. Masked links are sorted by their target and then by their pair, and triples with too few rows by their middle and then by their ends.
- After the six standing assumptions, the graph and each arrow assume that "whether a value is missing has nothing to do with the table's values" if the table has a gap, and then that "no skipped test would explain a link away" if any link isn't fully tested.
- For each known cause, even one that's a conflict, they assume that "a is a direct cause of b". These come straight after the forbidden pairs, sorted by cause and then by effect.
