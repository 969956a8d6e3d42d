# Reviews

## 2027-01-09, at 641e3e2
No wrong amount, share or switch was found. There are two bugs of cost, and two small ones of wording.

### What was tried
- 160,000 drawn comparisons went through a built caller, and were checked against a new model in
  Python. They had figures, requirements, facts that only one version has, renames, reordering, groups,
  every rounding mode with negative divisors, and the ends of Int. Shares, rounding, listing order,
  switches, "only together" sets and refusals agreed, apart from bug 4. The 250 with more than eight
  causes that count weren't checked.
- Pairs of large tables that differ in one detail, to compare their time and memory at twenty causes.
- Empty versions, odd names, 100,000 renames, `stet add`, and the gaps that README.md and NOTES.md
  name. JavaScript wasn't tried.

### Bugs
Bugs 1 and 2 have twenty causes. The fact "h0", listed first, goes from 0 to 1, and "f0" to "f18" go
from 1 to 2. The section "fee" is the figure "price" times the sum of "f0" to "f18". Any other "h" fact
is 1 in both versions, and no row changes.

**1. Reading a figure that has more than one row multiplies the work, to minutes.** In each table below
"price" depends on "h0" alone, so it has just two values. The answer should take about a second, as it
does for the table on the right. README.md says "What's read is kept, so reading it again is one
lookup", and that reading something many times doesn't multiply the work. The answers were right.

| The table | Took | Nearly the same table | Took |
|-|-|-|-|
| The figure "use" adds up a year's hourly readings, "h0" to "h8759". "price" has the rows "high" (requires use at least 8,760: 30) and "low" (20). | 227 s | With one more figure, which reads "use" and which nothing reads. | 1.0 s |
| "price" has 10,000 rows. Row i, from 0, requires "h0" plus 9,998 to be at most i, and yields i. | 312 s | With "price" as a section. | 0.8 s |
| "price" has the rows "high" (when "h0" is above 0) and "low". Each adds up "h0" to "h8759". | 69 s | With just one of those rows, always matching. | 0.8 s |

With 1,000 readings or rows, the three took 20, 21 and 5 s. README.md gives 1,000 rows one or two seconds.

**2. A rate card takes 1 MB for each figure that's never read.** "price" has 10,000 rows, and row i
reads the figure "p{i}" when the fact "product" equals i. The product is 7 in both versions. Each "p"
figure has the rows "high" (when "h0" is above 0: 30) and "low" (20).
- It should take tens of megabytes, since only "p7" is ever read. README.md says "A figure is only worked
  out when something reads it, so you can pass your whole rate card". With each price as one row, 20 plus
  10 times "h0", the same amounts took 73 MB and 0.8 s.
- It took 10 GB and 13 s, and gave the right answer. 1,000 figures took 1 GB, and 5,000 took 5 GB.

**3. README.md's advice on a refused mixture can fail.** Both versions have the sections "fine" (when
"permit" is `missing`: 50) and "parking" (when "zone" equals "A": the fact "permit"). The zone goes from
"B" to "A", and only the new version has "permit", 5. That's refused as a mixture, and README.md says
"you can group it with the row that needs it".
- With "permit" and the row of "parking" in a group, it should then be explained, from 50 to 5.
- It's refused just as before: "after changing only fact 'zone', row 'p' of 'parking' needs the fact
  'permit', which is missing". Grouping "permit" with "zone" does work.

**4. A circle in the new version can start with the wrong member.** The old sections are "a" and "b",
each 1. The new version lists "b", which reads "a", and then "a", which reads "b".
- NOTES.md says that it starts with the one whose changes would be listed first, which goes by the old
  order. So it should be "'a' and 'b' need each other".
- It's "in the new version, 'b' and 'a' need each other".

### For the owner to decide
These are as README.md or NOTES.md describes them, but could hurt a user. The first two belong to the
open question in NOTES.md.
1. **When two checks cancel out, the wrong change is blamed.** The old version has no facts, and the
   sections "fine" ("permit" is `missing`: 50) and "pets" ("pets" is `given`: 50). The new one has both
   facts, and drops the section "pets". The amount falls from 50 to 0 because the fine ends, and neither
   version charges for pets. Yet "permit" gets 0 and has no switch, and the removed row of "pets" gets -50.
   If that section stays, both facts get 0, while with a charge of 51 they get -50 and 51.
2. **One fine changes how unrelated new facts are treated.** "charging" is car times 9 when "plan" equals
   "car" and "car" is `given`. The plan goes from "basic" to "car", and only the new version has "car", 40.
   The shares are "plan" 360 and "car" 0, as the ticket asks. Add the section "fine" to both versions, and a
   permit to the new one, and they become 180 and 180. In the same way, 20 new facts that are checked in
   rows that never match get zero without the fine, and with it are refused as 21 causes.
3. **A rate card that's looked up by a fact soon passes the limit.** A section has 21 rows, each reading its
   own price when "product" equals its number. The product stays the same, and all the prices change. That's
   refused as 21 causes, though only one price is ever read.
4. **The owner has already settled these.** A misspelled name in a group is ignored without a word, so the
   group's share leaves that change out. Renaming a section of 5,000 gives shares of -5,000 and 5,000.
5. **A very deep table panics, and isn't refused.** A chain of 300,000 figures ran out of stack. That's
   unlikely in a native program, but README.md gives 1,000 for JavaScript.

## 2027-01-09, at fda16be
This looked where the review above didn't. The code is the same, so that one's bugs still stand.
There are two more: a program that uses the package can't be released, and requirements can take minutes.

### What was tried
- Taking a program that imports the package through `stet add`, `build`, `prove` and `release`.
  README.md's two examples print what it says.
- 11,518 drawn comparisons against another new model, of which 2,800 had 9 to 16 causes that count,
  and three had twenty. Amounts, shares, rounding, switches, "only together" sets and which were
  refused all agreed. The reasons for refusals weren't compared.
- All but those three again as JavaScript and as Wasm, with numbers above 2^53 and text beyond ASCII.
  Both printed just what the native program did. Deep formulas and chains were also run there, and
  in tasks.
- The cost of long sections, many sections, 100,000 groups, a group of 100,000 changes, 100,000
  reversed rows, and renamed rows that differ only deep inside.
- Everyday edits to a tariff, such as a new plan, a moved threshold, and a permit beside a cap.

### Bugs
**1. A program that uses the package can't be released.** Make a project with `stet new . tool`, remove
its sample rules and tests, and add the package as README.md says. Put README.md's first example, the
taxi, in src/main.stet, and run `stet release`.
- It should be released. SPEC.md asks for "a package that other programs import", and the program has
  no claim or `must` line of its own. The same project is released if its `main` only prints a line,
  and doesn't import the package.
- After three minutes it says "release: FAILED: 6 claims aren't proved", and the release isn't built.
  All six are the package's: absences.stet:17, fractions.stet:11, regions.stet:104,
  proofs/lineups.stet:19 and 20, and proofs/offers.stet:95. `stet prove` fails there too.
- It's the same with `--fresh`, and a second, unrelated caller failed as well. That was on stet
  20270105-b000e3838. No claim was shown to be false.
- Nothing gives warning. `stet add`, `check`, `build`, `run` and `stet prove deps` all pass in the
  caller's project, and so does `stet release` in the package's own folder.

**2. A section whose rows have requirements takes minutes at twenty causes.** The causes are the facts
"f0" to "f19", and no row changes. Each table should take a few seconds, as the one on the right does.
README.md says "With twenty causes, 1,000 rows took one or two seconds", and "A section that depends
on all twenty costs a third of a second". Unlike bug 1 above, no figure has more than one row, and the
first table has no figure at all.

| The table | Took | A table with the same answer | Took |
|-|-|-|-|
| Weight bands. Each fact goes from 1 to 2, and "weight" stays 5,000. The section has 5,000 rows. Row i, from 1, requires "weight" to be at most i, and yields the sum of the twenty facts times i. | 140 s | With each requirement written as the condition `at_most(i)`. | 1.3 s |
| A tax table. "f{k}" goes from 4,000 to 4,001 + k, and the figure "income" adds them up. The section has 2,000 rows. Row i, from 1, requires "income" to be below 50i, and yields 10i. | 83 s | With just rows 1,590 to 1,610. Only five rows are ever used. | 2.2 s |

With 1,000 weight bands and a weight of 1,000, it took 36 s, against 0.8 s. The answers were right.

**Another input for bug 1 above.** Twenty facts go from 1 to 2. Each of 950 sections adds one of them to
twenty prices, which each have the rows "high" (when "f0" is above 1: 3) and "low" (2). That took 33 s,
and 1.8 s with each price as one row, "f0" plus 1.

### For the owner to decide
These follow README.md or NOTES.md, but could hurt a user.
1. **A new permit gets nothing if last year's amount happened not to need it.** This belongs to the open
   question in NOTES.md, and needs no checks that cancel out. "parking" has the rows "resident" (when
   "permit" is `given`: hours) and "visitor" (hours times 3). Only the new version has a permit.
   - If the hours go from 1 to 100, "hours" gets 198, and "permit" gets -101 and switches the row. If they
     go from 0 to 100, "hours" gets 100, and "permit" gets 0 and has no switch. A cap that held down the
     old amount has the same effect.
   - A switch can then name a row that neither version used. Keep the hours at 0, put the row "city"
     first (when "zone" equals "A": 50), and move the zone from "B" to "A". The zone is said to switch
     from "resident" to "city" in every order, though the old version used "visitor".
2. **Everyday edits to a figure's rows are refused,** as a mixture in which "no row of 'price' matches".
   Each needs a group made by hand, which is what the last ticket set out to spare new facts.
   - "price" gains a row for the plan "gold", and the customer moves to that plan.
   - Its one row goes from "2026", 20, to "2027", 30. README.md says only that such rows "can get shares".
   - Its rows "low" (kwh below 100: 20) and "high" (kwh at least 100: 30) both move to 120, and kwh is 110.
     In a section that's explained, but the gap between the rows yields 0. So as the amount falls from 30 to
     20, "low" gets 5 and "high" gets -15.
3. **Sections that no change touches still cost time.** Beside twenty causes, 100,000 fixed lines took 193 s
   as a section each, and 1.2 s as one sum. That's about the rate that README.md gives for 20,000 rows.
   Calling `share_of` for each of 100,000 shares took 35 s.
4. **JavaScript runs out of stack sooner than README.md's 750 figures suggests.** A loan's balance over 600
   months, as a figure for each month with interest, a payment and a floor of 0, panicked. 480 months worked.
   A sum of a year's 8,760 hourly readings panicked both as JavaScript and as Wasm.
