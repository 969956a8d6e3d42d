# Why the Amount Changed
This Stet package explains why a fee, a score or an allowance changed. You give it the old and new
facts, and the old and new table of rules. It divides the difference between the two amounts among the
facts that changed and the rules that were edited.

Each change gets its Shapley value, which is its effect averaged over every order in which the changes
could have happened. So changes that interact are treated evenly, and the shares add up exactly.

## Getting started
Add the package to your project with `stet add PATH/TO/THIS/FOLDER acme/why_changed`, using a scope of
your own in place of `acme`. That checks its proofs, which takes two to four minutes the first time. It
uses no ports, so it needs no grants.

Put this in your src/main.stet, and run it with `stet run`. A taxi ride went from 10 km to 13, while the
rate went from 200 cents to 251.

```stet
import acme/why_changed { Row, Section, Version }

fn taxi(km: Int, cents_per_km: Int) -> Version {
  rate = Row { name: "rate", amount: :times(:fact("km"), :fixed(cents_per_km)) }
  Version {
    facts: Map.of_pairs([("km", :number(km))]),
    sections: [Section { name: "fare", rows: [rate] }],
  }
}

fn main() {
  explanation = why_changed.explain(taxi(10, 200), taxi(13, 251))
  Console.print("{explanation.old_amount} to {explanation.new_amount}")
  for share in explanation.shares {
    Console.print("{share.cause}: {share.exact}, or about {share.rounded}")
  }
}
```
```text
2000 to 3263
fact 'km': 1353/2, or about 677
row 'rate' of 'fare': 1173/2, or about 586
```
The longer ride accounts for 677 of the extra 1,263 cents, and the higher rate for the other 586.
[demo/main.stet](demo/main.stet) is a fuller example that prints a report, and you can run it from this
folder with `stet run demo/main.stet`.

## Writing a table
A `Version` holds the facts and the table as they stood at one time, and `version.amount()` works out
what it yields.
- **Facts** are named numbers, texts and flags. Numbers are Ints, so count money in cents.
- **The table** is a list of sections, whose amounts add up. A section yields the amount of its first
  row that matches, or 0 if none does.
- **A row** matches if all of its conditions hold, and then all of its requirements. A `Condition` in
  `when` checks one fact, by `equals`, `one_of`, `none_of`, `below`, `at_most`, `at_least`, `above`,
  `given` or `missing`. A `Requirement` in `requires` compares two formulas, by `below`, `at_most`,
  `equal`, `at_least` or `above`.
- **A row's amount** is a formula of `fixed`, `fact`, `amount_of`, `plus`, `minus`, `times`, `divided`
  (with a rounding mode), `lesser` and `greater`.
- **Figures** are prices, limits and worked-out quantities. A `Figure` has a name and rows, as a
  section does, but isn't added to the amount.

`:amount_of(name)` reads what a section or a figure yields, wherever that's listed. So you can state
each price or subtotal once, and its share goes there. Here a new price gets all of its effect,
including the tax on it.

```stet
import acme/why_changed { Figure, Formula, Row, Section, Version }

fn always(amount: Formula) -> List<Row> { [Row { name: "all", amount }] }

fn bill(price: Int) -> Version {
  vat = Formula.divided(:times(:amount_of("energy"), :fixed(20)), :fixed(100), :half_up)
  Version {
    facts: Map.of_pairs([("kwh", :number(100))]),
    figures: [Figure { name: "price", rows: always(:fixed(price)) }],
    sections: [
      Section { name: "vat", rows: always(vat) },
      Section { name: "energy", rows: always(:times(:fact("kwh"), :amount_of("price"))) },
    ],
  }
}

fn main() {
  for share in why_changed.explain(bill(20), bill(30)).shares {
    Console.print("{share.cause}: {share.exact}")
  }
}
```
```text
row 'all' of 'price': 1200
```
Sections and figures share one set of names, and facts have their own. A figure is only worked out when
something reads it, so you can pass your whole rate card. One that's read needs a matching row, since a
price of 0 would be a guess.

## Reading the explanation
`explain` compares the two versions by name, and finds the facts and rows that differ. Each such change
is a *cause*, and gets a share. To weigh the causes, it works out the amount for each *mixture*, which
is the facts and the table once only some of the causes have happened.

| In the `Explanation` | What it is |
|-|-|
| `old_amount`, `new_amount`, `difference()` | These are what the two versions yield, and the new minus the old. |
| `shares`, `share_of(cause)` | Each cause has a `Share`, with the `changes` that it covers. |
| `share.exact` | This is the share, as a `Fraction` with a `numerator` and a `denominator`. |
| `share.rounded` | This is the share in whole units. These add up too, so equal shares can end up one apart. |
| `share.switches` | Each is a way that the cause moves a `section` or a figure `from` one row `to` another, with `how_often` as a fraction of all the orders. A figure only switches in the orders where it's read both just before and just after the cause. |
| `together()` | This goes through the sets of `causes` that matter only together. A set's `dependents` move the amount by `effect` after all the rest of the set, and not after only some of it. |
| `orders` | This is the number of orders of the causes that count toward the limit below. |

## Grouping changes
A `Group` makes several changes one cause, so that they happen together and get one share. You need
groups in two cases, and `explain` tells you so by failing with a `Refusal`, which prints as a sentence.

The first is that **more than 20 causes are refused**, since they're too many to weigh exactly. A group
counts as one, and changes that can't matter, such as renames, don't count.

The second is that **every mixture needs an amount**. So everyday edits to a figure's rows are refused
until they're grouped. Here the row "2026" is replaced by "2027", and the mixture that has only lost the
old row has no price at all.

```stet
import acme/why_changed { Figure, Group, Row, Section, Version }

fn bill(year: Text, price: Int) -> Version {
  fee = Row { name: "all", amount: :times(:fact("kwh"), :amount_of("price")) }
  Version {
    facts: Map.of_pairs([("kwh", :number(100))]),
    figures: [Figure { name: "price", rows: [Row { name: year, amount: :fixed(price) }] }],
    sections: [Section { name: "fee", rows: [fee] }],
  }
}

fn main() {
  (before, after) = (bill("2026", 20), bill("2027", 30))
  _ = why_changed.explain(before, after) catch refusal { Console.print("Refused: {refusal}") }

  new_price = Group { name: "new price", changes: [:row("price", "2026"), :row("price", "2027")] }
  for share in why_changed.explain(before, after, [new_price]).shares {
    Console.print("{share.cause}: {share.exact}")
  }
}
```
```text
Refused: after changing only row '2026' of 'price', no row of 'price' matches
group 'new price': 1000
```
Two other common edits have the same way out.
- **A threshold that two rows both state.** Say that "price" has the rows "low" (below 100 kWh: 20) and
  "high" (at least 100 kWh: 30), and both limits move to 120. Once only "high" has moved, 110 kWh has no
  price. Group `:row("price", "low")` with `:row("price", "high")`, and the group gets all of the fall
  from 3,300 to 2,200. If you state the threshold once, as a figure that both rows' requirements read,
  you need no group.
- **A new plan with its price.** Say that "price" gains a row "gold", and the customer moves to that
  plan. Once only the plan has changed, it has no price. Group `:fact("plan")` with
  `:row("price", "gold")`.

## What's proved
These are proved of `explain`, for any facts, tables, figures and groups. They cover every cause that's
listed, whether or not it counts toward the limit. No rule relies on a check at run time.

**The shares**
- The old and new amounts are what the two tables yield.
- Every difference between the versions is listed exactly once, under its group or else by itself,
  and nothing else is listed. That includes which rows are renames, and which group takes each.
- Each exact share is its cause's effect on what the table yields, averaged over every order of all
  the causes.
- The exact shares add up to the new amount minus the old one. So do the rounded shares, and each is
  less than one unit from its exact share.
- A cause that moves the amount in no mixture gets zero, both exact and rounded.
- Two causes that are interchangeable in every mixture get the same exact share.
- A change that can't matter, as listed below, gets zero and has no switches. So does a group of only
  those.
- An added or removed fact counts just if the version that lacks it comes to a `given` or `missing`
  check on it. If not, it gets zero by itself, and has no switches.

**The mixtures**
- A fact that both versions have keeps its old value until its change happens, and then has the new one.
- A fact that only one version has can be read in every mixture, and never takes another value. A
  `given` check always finds it, unless the version that lacks it comes to such a check.
- An added or removed row is never tried before a row that's above it in its own version.
- Giving an unedited row an unused name in the new version changes no mixture's amount, so long as no
  other row of its section is just like it.
- Moving a piece of a formula into a new figure changes neither the list of changes nor any version's
  or mixture's amount. The figure has to replace that piece everywhere, and have one row that always
  matches and is the same in both versions.

**The refusals**
- Nothing is guessed. There's an explanation only if the table yields an amount in every mixture.
- A circle is never given a value. If working out a section runs into one, the table has no amount.
- Every refusal is for one of the faults listed below. The version or mixture that it names has no
  amount, or the name is both a section and a figure, or the groups clash, or more than 20 causes
  count. In that last case, it lists just those causes.
- `explain` and `version.amount()` always end, and don't panic unless they run out of memory or stack.

**Where the proofs stop**
- The code is proved to match some definitions, and that those say what's written here and in NOTES.md
  is only tested. [meaning.stet](meaning.stet) defines what a table yields and which checks it comes
  to. [mixing.stet](mixing.stet) defines a difference, a rename, a mixture, a kept fact and what can't
  matter. [causes.stet](causes.stet) defines what a group takes, and [effects.stet](effects.stet) the
  orders.
- A program with a claim of its own about an explanation proves the package's claims again, which takes
  a few minutes. It can't yet prove that its call of `explain` never panics or always ends, though
  that's proved here.
- `stet add` reports ten unproved guards and a loop that may not end. The claims rule out all of those
  but running out of stack.

## What's only tested
- Tests check which shares are rounded up, and the order that shares and their changes are listed in.
- They check the switches of the causes that count, including where a figure is read, and which causes
  matter only together.
- They check which refusal comes first, its wording, and the row, flaw, figure or circle that it gives
  as its reason.
- For a renamed row or a piece that's moved into a figure, the proofs cover the amounts. That the other
  shares then stay the same is only tested.
- Both the code and the definition of `divided` leave its rounding to std's `mul_div`, so the rounding
  modes are only tested here. So are `difference`, `share_of`, and that a fraction is in its lowest
  terms.
- Nothing is proved about time or memory. Tests check that reading something many times, or having many
  bands that their requirements rule out, doesn't multiply the work.
- The scripts in slow/, which are run by hand, check that the examples above print what's shown and
  that a program that uses the package can be released.

The tests compare generated versions with a slow model that builds each mixture. Those versions have
every kind of fact, check and formula, facts that only one of them has, rows that are renamed or alike,
and figures and sections that read each other. The model walks through every order of up to five causes,
and checks the shares of up to ten, or eight where amounts are read. Written examples cover repeated
names, bad groups and the ends of Int's range.

Three scripts run large tables. test/largest.stet checks each share of twenty causes, among as many as
200,000 changes that can't matter, and runs figures that are many, deep or read from everywhere.
test/time.stet and test/memory.stet put limits on a hundred tables with bands, prices and rate cards.

## The rules in detail
[NOTES.md](NOTES.md) has the finer points, such as the order that shares are listed in.

### What counts as a change
A `Change` is one of these, and its `section` may be a figure. The order of the facts, figures and
sections isn't a change.

| Change | What happened |
|-|-|
| `:fact(name)` | A fact was changed, added or removed. |
| `:row(section, name)` | A row was edited, added or removed. |
| `:rename(section, from, to)` | A row only got another name. By itself, that gets zero. |
| `:order(section)` | The rows that both versions have, renamed ones included, were reordered. |

Within a section, a row that only the old version has and one that only the new version has are one
row, renamed, if they have the same formula, and the same conditions and requirements in the same
order. Where several are alike, the first old one is paired with the first new one, and so on, and the
rest are removed or added. A group takes a rename by listing it, or the row under either name, or both.

A row that's renamed and also edited, or that moves to another section, is a removal and an addition.
So are the rows of a renamed section. In a section those can get shares even if the amount stays the
same, and in a figure they can be refused, so put them in one group.

### What a mixture has
In a mixture, whatever is read comes from that mixture's facts and rows. A section that only one version
has yields 0 while it has no rows. A figure that has rows in only one version has them in every mixture.
They get zero, and the share goes to the row that starts or stops reading the figure.

Every mixture is weighed, even one that no real history would pass through. So editing a row that
neither version uses can get a share, or a refusal, if some mixture uses that row.

### Facts that only one version has
A fact that's added or removed has one value, and a formula or a check that reads it gets that value in
every mixture of the versions. So a new charge can come with a new fact. A version that needs a fact
that it lacks is still refused.

Only `given` and `missing` can tell that such a fact has come or gone. To see whether they do, work out
the version that lacks the fact, by itself and in the usual order.
- If that never comes to a `given` or `missing` check on the fact, the fact is *kept*. It's given in
  every mixture, gets zero, and doesn't count toward the limit. The share goes to the change that starts
  or stops its being read. The fact is still listed, and stays kept if you put it in a group.
- If it does come to such a check, as with a fine for when "permit" is `missing`, the fact counts,
  whatever the amounts are. In a mixture, every `given` and `missing` check on it follows its change.

A version doesn't come to a check that's after a condition that didn't hold, below the row that matched,
or in a figure that isn't read.

So if one row checks that two new facts are both `given`, the old version only comes to the first.
Unless another row comes to the second, the first gets the whole share and the second gets zero. Put
them in a group to give them one share.

### What counts toward the limit
These changes *can't matter*, so they don't count toward the 20, and nor does a group that has no
other change. They're still listed, with zero, and there may be any number of them.
- A rename.
- A fact that only one version has, and that's kept.
- A row of a figure that has rows in only one version.
- A change to a figure that no section leads to, following the rows of both versions together.
- A fact that no row names in either version, or that only such figures name.

Any other change counts, even if it never moves the amount, as with the price of a product that this
customer doesn't have. So a refusal may be for causes that would all get zero, and you can put those in
one group.

### What's refused
| Refusal | What to do |
|-|-|
| `:too_many_causes` | More than 20 causes count, and it lists those. Group some. |
| `:old_version`, `:new_version` | Mend that version. It repeats a name, or no row matches in a figure that's read, or some sections or figures need each other in a circle. Or a row that's reached needs a fact that's missing or of another kind, reads an unknown name, divides by zero or overflows. |
| `:changed_kind` | This name is a section in one version and a figure in the other. Rename one. |
| `:mixture` | Both versions work, but not a mixture of them, as when it reaches a row that needs a fact that neither version has, no row of a figure matches, an old row divides by a fact that's now 0, or an old row and a new one read each other. It names the causes that had happened. Group one of those with the change that it can't do without, such as the fact that's now 0 with the edit to the row that divided by it. For a missing fact, you can also supply it in either version, or start the row's conditions with `given` in both. |
| `:bad_groups` | Two groups share a name or a change, or take the same rename. |

## Time, memory and stack
Each cause that counts doubles the work. These tables were measured with twenty, on a machine whose
speed varied twofold. The least that twenty causes took was under a second and 35 MB.

| The table | Took |
|-|-|
| 1,000 rows with conditions, and 20,000 | 1 s and 45 MB, and 8 s and 90 MB |
| 5,000 rows with one condition each, of which the first always matches | 6 to 14 s |
| 5,000 weight bands, as requirements on one fact | 1 s |
| A tax table of 2,000 rows on an income that depends on all twenty, of which five are used | 1 to 2 s |
| The same, with 200 rows that are all used, and with 2,000 | 3 s, and 30 s |
| 200 rows that each compare a different formula on all twenty | 6 s |
| 1,000 sections that each depend on three causes | 1 to 2 s |
| 950 sections that each read twenty prices of two rows | 2 to 4 s |
| A price on one cause that has 10,000 rows, or adds up 8,760 facts | 1 s |
| A rate card of 10,000 prices with two rows each, of which one is read, and of 100,000 | 1 s and 85 MB, and 2 s and 480 MB |
| A sum of 200 figures that each switch rows | 10 s and 40 MB |
| The same, in a row whose requirement depends on all twenty | 25 s and 60 MB |
| A chain of 100 sections that depend on all twenty | 15 s and 1.9 GB |
| A chain of 1,000 such figures | 55 s and 60 MB |
| Twenty causes among 100,000 changed facts and 100,000 renames, or 100,000 new facts or changed prices | 1 s |

- **Each section** costs one or two milliseconds, even if no change touches it. One that depends on all
  twenty causes costs a third of a second, and one or two more for each hundred facts that it adds up.
- **A row of a section** costs time for each mixture in which its conditions hold, even if a row above
  it always matches. Where the section depends on all twenty, that's up to 3 ms a row. So 5,000 rows
  with one condition each took 6 to 14 seconds, against under one for twenty such rows.
- **A row that's ruled out ahead** costs next to nothing. That happens if its conditions hold in no
  mixture. A row that its requirements rule out is nearly always found where those of its section or
  figure depend on up to ten causes in all. With more, it's found where there are at least 32 rows, they
  compare the same formula with their limits, and this row's limit is outside that formula's least and
  greatest values.
- **Any other row with requirements** is tried in each mixture that gets to it. For a million mixtures
  that's about 30 ms, and more for a long formula.
- **A figure** is worked out once for each mixture of its own causes, and reading it again is one
  lookup. A section or a figure that's read, and that depends on all twenty, takes 16 MB, unless it's a
  figure that just one other figure reads. One that's never read takes only the room for its rows,
  unless it's worked out ahead to rule out a row.
- **Finding a figure's switches** goes by the causes of the conditions and requirements that lead to
  it, and of its own. If that's all twenty, it takes about a tenth of a second and 130 KB for each
  figure that's read, and 16 MB if its own row depends on them all. A row that's the first to compare a
  figure that can switch is then tried in each mixture too.

A formula takes stack for each level that it's nested, and a long sum nests one for each term. So does a
chain of figures or sections that each read the next. A table that's too deep panics, and isn't refused.
JavaScript and Wasm run out much sooner than a native program, and sooner still when each figure has a
longer formula. A loan of 600 monthly figures was too deep for both, and so was a sum of a year's 8,760
hourly readings. These are about the most that fitted, and a browser may hold less. Tests run
a sum of 100,000 terms and a chain of 30,000 figures, natively.

| The table | Native, in `main` | JavaScript | Wasm |
|-|-|-|-|
| A sum of facts | 800,000 terms | 3,500 | 3,500 |
| A chain of figures that each add 1 to the next | 100,000 figures | 750 | 600 |
| A loan, with a figure for each month's interest, payment and floor | 80,000 months | 500 | 450 |

## Finding your way in the code
[why_changed.stet](why_changed.stet) has `explain` and its claims, and [rules.stet](rules.stet) has the
types that a table is written in. `explain` finds the differences in changes.stet, gathers them in
causes.stet, works out every mixture in mixtures.stet, and divides the difference in explanation.stet.
The laws of mixtures are in mixing_laws.stet and naming.stet, and the lemmas are in proofs/.

In the code, a *part* is a figure or a section, and only a fact is *kept*. A row *names* all the facts
and amounts that it mentions, and *reads* those that trying it gets to.

The tests in tests/ share tests/helpers.tests, and
[test/support/checks.stet](test/support/checks.stet) says which script a large case belongs in. Before a
change lands, run `stet prove --thorough` and `stet test --thorough --scripts`. Run the scripts in slow/
too if it touches a proof or an example above.
