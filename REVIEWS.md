# Reviews

## 2027-01-09, of 2930ccf
Two bugs, and no wrong link, arrow or number. All of this was seen through a caller that isn't committed.

Tried:
- About 9,500 tables of whole numbers with many ties, gaps, forbidden pairs and known causes, against a separate model in exact arithmetic. The links, removals, refusals by `learn`, unexplained pairs and links not fully tested all agreed. Renaming the columns changed no link or direction in those, or in 30,000 more.
- Odd CSV: a byte order mark, quotes, cells of several lines, tabs, blank lines, and repeated or non-ASCII names.
- 1,000 columns with a full ordering, with every cause known, with all of those reversed, and with 90,000 forbidden pairs. Each took about a second or less.
- 100 columns of 2,000 rows, with up to 80% of cells blank at random, and with gaps in blocks.

### Bugs
**1. A table with three causes for each column and a few gaps takes minutes.** This script writes 100 columns of 2,000 rows, with 5% of cells blank. Read it with `from_csv_with_gaps`, and learn at 0.01 with no options.

```python
import random
r = random.Random(1); cols = []
for j in range(100):
    causes = r.sample(cols, min(3, j))
    cols.append([r.gauss(0, 1) + 0.4 * sum(c[i] for c in causes) for i in range(2000)])
print(",".join(f"x{j}" for j in range(100)))
for row in zip(*cols):
    print(",".join("" if r.random() < 0.05 else f"{v:.4f}" for v in row))
```

- Right: seconds. NOTES.md says "With gaps, 100 columns of 2,000 rows take seconds at most if each column has a few causes", which is the owner's answer in TICKET.md. README.md gives 1.4 s for four causes.
- Seen: `learn` takes 152 s in an optimized build, and 10 s with nothing blank. It's still 61 s with `max_set_size: 2`, which is README.md's remedy, and that leaves 1,579 links for 294 true ones. Seeds 2 and 3 took 136 s and 209 s, with three runs at once. With weights of 0.6 and each column scaled to a variance of 1 as it's made, all three seeds were stopped at 280 s.
- The effects here are all positive, as is common among prices or test scores. Similar tables with mixed signs, which is all that the benchmark makes, take about 1.4 s.

**2. Two columns with the same name can't be left out of CSV.** Call `Table.from_csv(text, leave_out: ["id"])` on this, which a join of two tables would export:

```
id,x,id,y
r1,1,s1,2
r2,2,s2,1
r3,3,s3,4
r4,4,s4,3
r5,5,s5,5
```

- Right: a table of x and y, with 5 rows. NOTES.md says "A name leaves out every column that has it".
- Seen: it's refused with "two columns have the same name, on line 1", which doesn't say which name. So is such a file read with gaps, and one with the header `x, ,y, ` and `leave_out: [""]`. The headers `id,x, id,y` and `x,,y,` are accepted, though spaces around names are meant to be ignored.

### For the owner to decide
These follow NOTES.md or README.md, but could mislead a user. The patterns u1 to u6 start at +1 and switch sign every 1, 2, 4, 8, 16 and 32 rows. The level is 0.01.

- **Should arrows be drawn that lead back to a known cause?** On 256 rows, take b = u1, y = u2, x = u3, c = b + y + u4 and a = b + c + x + 2 u5, with a known to cause b. That link is a conflict, but b -> c and c -> a are drawn. Each assumes both that "a is a direct cause of b" and that "no column feeds back into its own causes", which can't be so if the two arrows are right. Nothing on either arrow says so. This goes with the first open question in NOTES.md.
- **Should a conflict take in the whole chain that's in dispute?** On 64 rows, take a = u1, b = a + u2, and so on to f = e + u6, with the known causes (a, b) and (f, e). The graph has b -> c and e -> d, and only c -- d is a conflict. Yet with (f, e) alone it has c -> b, so the known causes point b and c both ways, and the arrow goes to whichever is nearer. Rule 5 holds only because evidence isn't passed on through a conflict.
- **Should known causes that contradict each other be refused?** (x, y) with (y, x) gets a graph that assumes both, and also that nothing feeds back. The link does show as a conflict. This is the second open question in NOTES.md.
- **Is it acceptable that a near copy can, rarely, take a real link away with no warning of masking?** On 300 made-up tables of 10 columns and 500 rows, adding one near copy lost 743 real links, and 1 of those wasn't reported. With two or three copies, all were.
