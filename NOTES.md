# Notes

## Rules that must always hold
1. Every link removed by testing comes with the exact set of columns that explained it away, and running that test again gives the same answer.
2. No link vanishes without a reason: each pair of columns is linked, forbidden or explained away.
3. Reordering the columns never changes which links remain.
4. Arrows never form a cycle.
5. A link with conflicting evidence about its direction stays undirected.
6. What I know is respected: a forbidden link never appears, and no chain of arrows leads from a later column to an earlier one.
7. An arrow is drawn only where the pattern, my orderings or my known causes imply it, and it says what it rests on.
8. The list of masked links has every case that fits either of its rules, and that of unexplained forbidden pairs every case that fits its own. They have no other, whatever the order of the columns.
9. Those two warnings change no link, arrow, removal or assumption, and never cause an input to be refused.
10. Every test that the graph cites has, up to rounding, the numbers of a table of just its columns and their complete rows.
11. A skipped test never removes a link or supports an arrow, and every link that isn't fully tested is listed, unless it's a known cause.
12. A table with no gaps gets the same answers, as fast, however it's read.
13. A link that I name as a known cause is never removed, and the graph and every arrow say that they assume it.
14. No collider is drawn whose middle has values in under half of the rows that its ends share, and every triple that's held back for that is listed.

## Other rules
- Columns a and b mask a link to c when each is in the set that removed the other from c, whatever else those sets hold. Each case is listed once, with c, the two columns in sorted order and their two removals, and the list is sorted by c and then by the two. A table with a near copy of a column, or with a rounded total and its parts, isn't refused.
- They also mask it when b and c are forbidden, the set that removed a from c has b in it, and that set with a in b's place separates b and c. A test that's skipped or can't be run separates nothing. The case has that test in place of b's removal, and the pair stays forbidden, with no removal.
- A forbidden pair is unexplained when no set separates the two at the level, among the empty set and the sets of either column's remaining neighbors, up to `graph.max_set_size`. In this check, a test that's skipped, or can't be run because columns determine each other exactly, separates nothing. Each pair's names are sorted, as is the list. Such a pair is still forbidden, and still an assumption.
- Forbidding a pair of exact copies doesn't always avoid a refusal. The table is still refused if a test of a link or a triple has both and has lost no rows, as when they share a neighbor.
- In the report, "Masked links:", "Forbidden, but not explained away:" and "Not fully tested:" come straight after "Links:", in that order, and "Triples with too few rows:" comes straight after "Unclear triples:". An empty section is left out.
- An ordering doesn't beat the data. If the tests point a link against it, the link is a conflict.
- An ordering of distant columns need not point a link, even if every explanation has that arrow. Two such orderings that force opposite arrows need not be reported as a conflict.
- Small sets have up to three columns by default.
- A forbidden link rules out both directions.
- A p-value exactly at the level keeps the link.
- A removal's set is one of the smallest that the search found to work, and of those the one with the highest p-value. An exact tie is settled by the columns' names, even where that changes an arrow.
- A table of n rows allows sets of at most n - 4 columns, whatever `max_set_size` says and however many gaps it has. `graph.max_set_size` is the limit that applied.
- Columns determine each other "exactly" if less than 10^-12 of one's variance is left unexplained.
- Orderings only affect directions, never which links remain. Orderings that go round in a circle are refused, as is any name that the table doesn't have.
- A known cause is two columns, of which the first is a direct cause of the second. One that's given twice counts once. An unknown name, one column at both ends, or a pair that's also forbidden is refused, after any fault in the other options.
- Learning doesn't test a known cause's link, so it has no removal and no untried sets, and is never listed as not fully tested or as untestable. Its columns are neighbors for sets and triples, like any link's. Its test can still be asked for directly.
- A known cause's arrow says "it's known that a causes b", even if an ordering or a triple points it the same way, and other arrows can build on it. If anything points it the other way, be it the data or known causes and orderings that go round in a circle, it's a conflict with that as one side. Then nothing is built on it, and unlike an ordering it rules out no other arrow.
- An unclear triple is evidence for neither direction, so its links can still be pointed by other evidence.
- A triple that would be a collider has too few rows if its middle has values in under half of the rows that its ends share, whatever the size limit. Like an unclear triple, it's evidence for neither direction. Each is listed once, with both counts of rows, sorted by its middle and then by its sorted ends. A collider still stands if another test of its ends is skipped.
- A forbidden pair can be the ends of a collider, but only if some test separates the two.
- If one link of a collider is a conflict, the other keeps its arrow. Arrows that were built on a conflict are withdrawn, and a link that was once found to be a conflict stays one, so its sides often cite arrows that aren't drawn. An ordering still points other links when its own link is a conflict. Evidence isn't passed on through a conflict, so the arrows beside one stay, even if they lead back to a known cause.
- Names are compared byte for byte. In CSV, spaces around names and numbers are ignored. The first row is always the header, even if it's all numbers, and a column with a blank name, such as an exported row index, is a column like any other.
- CSV columns can be left out by name, with or without gaps, and an unknown name is refused. A name leaves out every column that has it, so "" leaves out all the blank ones. Their cells can hold anything, but the text still has to be valid CSV. If kept columns share a name, the table is refused with that name, before an unknown name or a bad cell.
- A gap is refused unless the caller asks for gaps. In CSV it's an empty cell or a marker, which is "NA" unless the caller lists others instead. Spaces are trimmed from both the cell and the marker, and then they're compared as text, so the marker -999 doesn't match -999.0. Other text and non-finite numbers are refused.
- When gaps are asked for, a row with no value in any kept column isn't counted, and isn't a gap. A column with fewer than four values, or whose values never vary, is refused by name. If nothing at all is blank, a short table is refused for its rows instead.
- A test uses the rows that have values in its two columns and all of its set. If that's fewer than the table has, it has lost rows, and the report gives their number.
- A test that has lost rows can't be run if fewer are left than four plus the size of its set, or if on those rows a column never varies or some determine each other exactly. Asked for directly, it's refused with its columns and the first of those reasons that applies.
- Learning skips such a test, and one that keeps under half of the rows that its two columns share. That second kind is still answered if asked for directly. A skipped test separates nothing, for links, triples and forbidden pairs alike.
- If a pair's test with the empty set has lost rows and can't be run, learning fails unless the pair is forbidden or a known cause, and names every such pair, sorted. That comes after any fault in the level or the options, and before a refusal by a test that has lost no rows.
- A link isn't fully tested if a test of it is skipped with some set of either column's remaining neighbors, up to `graph.max_set_size`. Each such link is listed once, sorted, with the smallest such set, the rows that it leaves and the rows that the pair shares. Of sets as small, it has the first by their sorted names, whichever column's neighbors they are.
- No time is promised for tables in general, with or without gaps, and a slow one still gets the exact answer. With three positive causes for each of 100 columns, 2,000 rows and 5% blank, learning takes about 6 s on four cores and 25 s on one.
- The cost of gaps grows with the rows. With two causes for each of 100 columns and 20,000 rows, 5% blank takes about 40 times as long to learn as none.
- Learning uses all the cores, and gives the same graph or refusal on any number.
- After the six standing assumptions, the graph and each arrow assume that "whether a value is missing has nothing to do with the table's values" if the table has a gap, and then that "no skipped test would explain a link away" if any link isn't fully tested.
- For each known cause, even one that's a conflict, the graph and each arrow assume that "a is a direct cause of b". These come straight after the forbidden pairs, sorted by cause and then by effect.
