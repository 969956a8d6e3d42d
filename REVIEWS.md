# Reviews

## 2027-01-09, at 641e3e2
No wrong amount, share or switch was found. There are two bugs of cost, and two small ones of wording.

### What was tried
- 160,000 drawn comparisons went through a built caller, and were checked against a new model in
  Python. They had figures, requirements, facts that only one version has, renames, reordering, groups,
  every rounding mode with negative divisors, and the ends of Int. Shares, rounding, listing order,
  switches, "only together" sets and refusals agreed, apart from bug 4. The 250 with more than eight
  causes that count weren't checked.
- Pairs of large tables that differ in one detail, to compare their time and memory at twenty causes.
- Empty versions, odd names, 100,000 renames, `stet add`, and the gaps that README.md and NOTES.md
  name. JavaScript wasn't tried.

### Bugs
Bugs 1 and 2 have twenty causes. The fact "h0", listed first, goes from 0 to 1, and "f0" to "f18" go
from 1 to 2. The section "fee" is the figure "price" times the sum of "f0" to "f18". Any other "h" fact
is 1 in both versions, and no row changes.

**1. Reading a figure that has more than one row multiplies the work, to minutes.** In each table below
"price" depends on "h0" alone, so it has just two values. The answer should take about a second, as it
does for the table on the right. README.md says "What's read is kept, so reading it again is one
lookup", and that reading something many times doesn't multiply the work. The answers were right.

| The table | Took | Nearly the same table | Took |
|-|-|-|-|
| The figure "use" adds up a year's hourly readings, "h0" to "h8759". "price" has the rows "high" (requires use at least 8,760: 30) and "low" (20). | 227 s | With one more figure, which reads "use" and which nothing reads. | 1.0 s |
| "price" has 10,000 rows. Row i, from 0, requires "h0" plus 9,998 to be at most i, and yields i. | 312 s | With "price" as a section. | 0.8 s |
| "price" has the rows "high" (when "h0" is above 0) and "low". Each adds up "h0" to "h8759". | 69 s | With just one of those rows, always matching. | 0.8 s |

With 1,000 readings or rows, the three took 20, 21 and 5 s. README.md gives 1,000 rows one or two seconds.

**2. A rate card takes 1 MB for each figure that's never read.** "price" has 10,000 rows, and row i
reads the figure "p{i}" when the fact "product" equals i. The product is 7 in both versions. Each "p"
figure has the rows "high" (when "h0" is above 0: 30) and "low" (20).
- It should take tens of megabytes, since only "p7" is ever read. README.md says "A figure is only worked
  out when something reads it, so you can pass your whole rate card". With each price as one row, 20 plus
  10 times "h0", the same amounts took 73 MB and 0.8 s.
- It took 10 GB and 13 s, and gave the right answer. 1,000 figures took 1 GB, and 5,000 took 5 GB.

**3. README.md's advice on a refused mixture can fail.** Both versions have the sections "fine" (when
"permit" is `missing`: 50) and "parking" (when "zone" equals "A": the fact "permit"). The zone goes from
"B" to "A", and only the new version has "permit", 5. That's refused as a mixture, and README.md says
"you can group it with the row that needs it".
- With "permit" and the row of "parking" in a group, it should then be explained, from 50 to 5.
- It's refused just as before: "after changing only fact 'zone', row 'p' of 'parking' needs the fact
  'permit', which is missing". Grouping "permit" with "zone" does work.

**4. A circle in the new version can start with the wrong member.** The old sections are "a" and "b",
each 1. The new version lists "b", which reads "a", and then "a", which reads "b".
- NOTES.md says that it starts with the one whose changes would be listed first, which goes by the old
  order. So it should be "'a' and 'b' need each other".
- It's "in the new version, 'b' and 'a' need each other".

### For the owner to decide
These are as README.md or NOTES.md describes them, but could hurt a user. The first two belong to the
open question in NOTES.md.
1. **When two checks cancel out, the wrong change is blamed.** The old version has no facts, and the
   sections "fine" ("permit" is `missing`: 50) and "pets" ("pets" is `given`: 50). The new one has both
   facts, and drops the section "pets". The amount falls from 50 to 0 because the fine ends, and neither
   version charges for pets. Yet "permit" gets 0 and has no switch, and the removed row of "pets" gets -50.
   If that section stays, both facts get 0, while with a charge of 51 they get -50 and 51.
2. **One fine changes how unrelated new facts are treated.** "charging" is car times 9 when "plan" equals
   "car" and "car" is `given`. The plan goes from "basic" to "car", and only the new version has "car", 40.
   The shares are "plan" 360 and "car" 0, as the ticket asks. Add the section "fine" to both versions, and a
   permit to the new one, and they become 180 and 180. In the same way, 20 new facts that are checked in
   rows that never match get zero without the fine, and with it are refused as 21 causes.
3. **A rate card that's looked up by a fact soon passes the limit.** A section has 21 rows, each reading its
   own price when "product" equals its number. The product stays the same, and all the prices change. That's
   refused as 21 causes, though only one price is ever read.
4. **The owner has already settled these.** A misspelled name in a group is ignored without a word, so the
   group's share leaves that change out. Renaming a section of 5,000 gives shares of -5,000 and 5,000.
5. **A very deep table panics, and isn't refused.** A chain of 300,000 figures ran out of stack. That's
   unlikely in a native program, but README.md gives 1,000 for JavaScript.
