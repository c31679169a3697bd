# Reviews

## 2027-01-09, of 2930ccf
Two bugs, and no wrong link, arrow or number. All of this was seen through a caller that isn't committed.

Tried:
- About 9,500 tables of whole numbers with many ties, gaps, forbidden pairs and known causes, against a separate model in exact arithmetic. The links, removals, refusals by `learn`, unexplained pairs and links not fully tested all agreed. Renaming the columns changed no link or direction in those, or in 30,000 more.
- Odd CSV: a byte order mark, quotes, cells of several lines, tabs, blank lines, and repeated or non-ASCII names.
- 1,000 columns with a full ordering, with every cause known, with all of those reversed, and with 90,000 forbidden pairs. Each took about a second or less.
- 100 columns of 2,000 rows, with up to 80% of cells blank at random, and with gaps in blocks.

### Bugs
**1. A table with three causes for each column and a few gaps takes minutes.** This script writes 100 columns of 2,000 rows, with 5% of cells blank. Read it with `from_csv_with_gaps`, and learn at 0.01 with no options.

```python
import random
r = random.Random(1); cols = []
for j in range(100):
    causes = r.sample(cols, min(3, j))
    cols.append([r.gauss(0, 1) + 0.4 * sum(c[i] for c in causes) for i in range(2000)])
print(",".join(f"x{j}" for j in range(100)))
for row in zip(*cols):
    print(",".join("" if r.random() < 0.05 else f"{v:.4f}" for v in row))
```

- Right: seconds. NOTES.md says "With gaps, 100 columns of 2,000 rows take seconds at most if each column has a few causes", which is the owner's answer in TICKET.md. README.md gives 1.4 s for four causes.
- Seen: `learn` takes 152 s in an optimized build, and 10 s with nothing blank. It's still 61 s with `max_set_size: 2`, which is README.md's remedy, and that leaves 1,579 links for 294 true ones. Seeds 2 and 3 took 136 s and 209 s, with three runs at once. With weights of 0.6 and each column scaled to a variance of 1 as it's made, all three seeds were stopped at 280 s.
- The effects here are all positive, as is common among prices or test scores. Similar tables with mixed signs, which is all that the benchmark makes, take about 1.4 s.

**2. Two columns with the same name can't be left out of CSV.** Call `Table.from_csv(text, leave_out: ["id"])` on this, which a join of two tables would export:

```
id,x,id,y
r1,1,s1,2
r2,2,s2,1
r3,3,s3,4
r4,4,s4,3
r5,5,s5,5
```

- Right: a table of x and y, with 5 rows. NOTES.md says "A name leaves out every column that has it".
- Seen: it's refused with "two columns have the same name, on line 1", which doesn't say which name. So is such a file read with gaps, and one with the header `x, ,y, ` and `leave_out: [""]`. The headers `id,x, id,y` and `x,,y,` are accepted, though spaces around names are meant to be ignored.

### For the owner to decide
These follow NOTES.md or README.md, but could mislead a user. The patterns u1 to u6 start at +1 and switch sign every 1, 2, 4, 8, 16 and 32 rows. The level is 0.01.

- **Should arrows be drawn that lead back to a known cause?** On 256 rows, take b = u1, y = u2, x = u3, c = b + y + u4 and a = b + c + x + 2 u5, with a known to cause b. That link is a conflict, but b -> c and c -> a are drawn. Each assumes both that "a is a direct cause of b" and that "no column feeds back into its own causes", which can't be so if the two arrows are right. Nothing on either arrow says so. This goes with the first open question in NOTES.md.
- **Should a conflict take in the whole chain that's in dispute?** On 64 rows, take a = u1, b = a + u2, and so on to f = e + u6, with the known causes (a, b) and (f, e). The graph has b -> c and e -> d, and only c -- d is a conflict. Yet with (f, e) alone it has c -> b, so the known causes point b and c both ways, and the arrow goes to whichever is nearer. Rule 5 holds only because evidence isn't passed on through a conflict.
- **Should known causes that contradict each other be refused?** (x, y) with (y, x) gets a graph that assumes both, and also that nothing feeds back. The link does show as a conflict. This is the second open question in NOTES.md.
- **Is it acceptable that a near copy can, rarely, take a real link away with no warning of masking?** On 300 made-up tables of 10 columns and 500 rows, adding one near copy lost 743 real links, and 1 of those wasn't reported. With two or three copies, all were.

## 2027-01-09, of e9ca4ed
One small bug, and four questions that matter more. This review looked where the one above didn't. No code has changed since that one, so its bugs and questions still stand.

Tried, from a program that added the package with `stet add` and isn't committed:
- Directions, on about 3,000 tables with no sampling error and with true known causes, orderings and forbidden pairs, against a search through every explanation. None of 12,960 arrows was wrong or needed an ordering that it didn't list. Two tables lacked an arrow, and both had an ordering of distant columns, as README.md allows.
- About 9,600 tests against exact fractions, with gaps, outliers, offsets of 10^13, scales from 10^-300 to 10^290, and columns that all but determine each other. The numbers and refusals agreed, up to rounding.
- 8,000 CSV texts with four separators, padding, and quotes and line breaks in columns that are left out. Each gave the same tests as its plain form, or the right line for a bad cell. Also files cut short, and the same file twice.
- README.md's example, 3,000 columns, 300,000 rows, a chain of 1,000 arrows, high levels, and no limit on sets.

Below, the patterns u1 to u6 start at +1 and switch sign every 1, 2, 4, 8, 16 and 32 rows. Noise is standard normal, and the level is 0.01.

### Bugs
**1. Renaming a column can change a direction, if two sets tie.** On 256 rows, take m = u1, a = m + u2, c = m + u3, q = a + c + u4 and n = q + u5 + u6, with the ordering a before m. Learn, and then learn again with n called k.

- Right: the same directions both times, since no value changed. README.md says "renaming the columns changes no link or direction either". NOTES.md lets names settle which of two tied sets a removal shows, but doesn't say that arrows may follow.
- Seen: with n, there's "m -> c" and no unclear triple. With k, there's "c -- m: nothing decides the direction", and an unclear triple at m. The removal of a and c is given m in the first and given k in the second, with the same p-value. Of the 120 ways to share out the five names, 60 give each answer. It's the same with a known cause in place of the ordering.
- It takes an exact tie, as in a designed table, so measured data should seldom meet it.

### For the owner to decide
These follow NOTES.md, but could hurt a user. The worst is first.

- **Should a collider be drawn, with no warning, when the test that could dispute it was skipped?** On 1,000 rows, take a = noise, b = 0.25 a + noise and c = 0.25 b + noise. With b blank in 500 rows, 1 of 200 such tables has a -> b and the wrong arrow c -> b, and 159 have an unclear triple instead. With b blank in 501 rows, **160 of the same 200 have the wrong arrow**, since "a and c given b" is now skipped. Nothing says so: "Not fully tested" covers only links and is empty, and the arrows assume nothing about skipped tests. Rule 11 says that a skipped test never supports an arrow, yet these are drawn only because one was skipped.
- **Should a total that was rounded take away its real links without a word?** On 64 rows, take a = u1, b = u2, total = a + b + 0.01 u3 and y = total + u4. Though y's correlation with total is 0.82, y has no link, and there's no warning. The total explains away each part, and the two parts together explain away the total, which doesn't fit the rule for masking. Of 200 tables of 1,000 rows with noise for a, b and u4, and an exact total, all were refused. Of 200 more, saved to two decimals, none was refused, and 194 lost the link with no warning. So did 117 of 200 with height, weight, body mass index and an effect of that index.
- **Should forbidding the right pair silence the warning of masking?** On 32 rows, take celsius = u1, fahrenheit = 32 + 1.8 u1 + 0.1 u2 and sales = u1 + 0.5 u3, which is reported as masked. Forbid (fahrenheit, sales), which is true. The real link from celsius is still removed, given fahrenheit, and now neither list has a warning. That happened on 198 of 200 sampled tables with a near copy. The ticket for the warnings asked for empty lists with the other pair forbidden, but README.md says that such a loss "is reported as masking".
- **Are minutes acceptable for a long table with a few gaps?** `bench 100 200000 2 5` takes 414 s to learn, and 0.1 s with nothing blank. At 20,000 rows it's 4 s against 0.02 s. NOTES.md promises seconds only for 2,000 rows, but README.md's "about 15 times as long as with no gaps" doesn't say that the factor grows with the rows.
