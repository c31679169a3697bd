# Notes

## Open questions
- **Should a near copy of a column be refused?** Only exact copies are. Given a temperature in Celsius and again in rounded Fahrenheit, each explains away the other's links, so sales that follow the heat closely are linked to neither, with no warning. That's the rule in SPEC.md, and README.md tells users to leave one out. The package could instead fail or report it when two columns remove each other's link to a third, but that also happens with distinct measurements that are closely related.
- **Does a known ordering beat the data?** SPEC.md says that a link with conflicting evidence stays undirected, and doesn't say whether an ordering counts as evidence. Here it does. If the tests point a link against an ordering, the link stays undirected and both sides are reported, since that often means a hidden common cause. Most other PC packages let the ordering win silently.
- **Should an ordering of distant columns point a link?** With links a - b - c - d, no collider, and a before d, every explanation has c -> d. Meek's rules look at one triple at a time and don't find it, so the link stays undecided, and the report says that nothing decides it. Likewise, two such orderings that force opposite arrows aren't reported as a conflict. On small drawn graphs with one to three true orderings, about one in seven missed an arrow this way, and none did when the orderings split all the columns into earlier and later. Drawing it would take a new kind of `Rule`, beyond the usual PC algorithm.
- **Should a forbidden link that the data contradicts be reported?** It isn't. If nothing separates a forbidden pair, the graph only lists it as an assumption, though the data going against an ordering is reported as a conflict.
- **How small is a "small set"?** Up to three columns, unless the caller says otherwise. With no limit, one column that drives forty others would take 2^39 tests for each link.
- **Does a forbidden link have a direction?** No: it rules out both. To rule out one direction, give an ordering.

## Rules that must always hold
1. Every link removed by testing comes with the exact set of columns that explained it away, and running that test again gives the same answer.
2. No link vanishes without a reason: each pair of columns is linked, forbidden or explained away.
3. Reordering the columns never changes which links remain.
4. Arrows never form a cycle.
5. A link with conflicting evidence about its direction stays undirected.
6. What I know is respected: a forbidden link never appears, and no chain of arrows leads from a later column to an earlier one.
7. An arrow is drawn only where the pattern or my orderings imply it, and it says what it rests on.

## Other rules
- A p-value exactly at the level keeps the link.
- A removal's set is one of the smallest that the search found to work, and of those the one with the highest p-value. A tie is settled by the columns' names.
- A table of n rows allows sets of at most n - 4 columns, whatever `max_set_size` says. `graph.max_set_size` is the limit that applied.
- Columns determine each other "exactly" if less than 10^-12 of one's variance is left unexplained.
- Orderings only affect directions, never which links remain. Orderings that go round in a circle are refused, as is any name that the table doesn't have.
- An unclear triple is evidence for neither direction, so its links can still be pointed by other evidence.
- A forbidden pair can be the ends of a collider, but only if some test separates the two.
- If one link of a collider is a conflict, the other keeps its arrow. Arrows that were built on a conflict are withdrawn, and a link that was once found to be a conflict stays one, so its sides often cite arrows that aren't drawn. An ordering still points other links when its own link is a conflict.
- Names are compared byte for byte. In CSV, spaces around names and numbers are ignored. The first row is always the header, even if it's all numbers, and a column with a blank name, such as an exported row index, is a column like any other.
