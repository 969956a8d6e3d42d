# Why the Amount Changed
A Stet package that divides the difference between two rule-based amounts, such as last year's fee
and this year's, among the facts that changed and the rules that were edited. Each change's share is
its Shapley value: its effect, averaged over every order in which the changes could have happened.

Add it to your project with `stet add PATH/TO/THIS/FOLDER acme/why_changed`, with a scope of your own
in place of `acme`. It uses no ports, so it needs no grants.

```stet
import acme/why_changed { Row, Section, Version }

fn taxi(km: Int, cents_per_km: Int) -> Version {
  rate = Row { name: "rate", amount: :times(:fact("km"), :fixed(cents_per_km)) }
  Version {
    facts: Map.of_pairs([("km", :number(km))]),
    sections: [Section { name: "fare", rows: [rate] }],
  }
}

fn main() {
  explanation = why_changed.explain(taxi(10, 200), taxi(13, 251))
  Console.print("{explanation.old_amount} to {explanation.new_amount}")
  for share in explanation.shares {
    Console.print("{share.cause}: {share.exact}, or about {share.rounded}")
  }
}
```
```text
2000 to 3263
fact 'km': 1353/2, or about 677
row 'rate' of 'fare': 1173/2, or about 586
```
[demo/main.stet](demo/main.stet) is a fuller example, with conditions, a group and a printed report.

## What you supply
A `Version` is the facts and the table as they stood at one time. `version.amount()` evaluates one.
- **Facts** are named numbers, texts and flags. Numbers are Ints, so count money in cents.
- **The table** is a list of sections, whose amounts add up. A section yields the amount of its first
  row that matches, or 0 if none does.
- **A row** matches if all of its conditions hold. Each checks one fact, by `equals`, `one_of`,
  `none_of`, `below`, `at_most`, `at_least`, `above`, `given` or `missing`.
- **A row's amount** is a formula of `fixed`, `fact`, `plus`, `minus`, `times`, `divided` (with a
  rounding mode), `lesser` and `greater`.

The two versions are compared by name. A `Change` is one of these:

| Change | What happened |
|-|-|
| `:fact(name)` | A fact was changed, added or removed. |
| `:row(section, name)` | A row was edited, added or removed. |
| `:order(section)` | The rows that a section kept were reordered. |

Each change is a *cause*, and gets a share. To have several count as one cause, pass groups:
`explain(before, after, [Group { name: "the move", changes: [:fact("rent"), :fact("street")] }])`.

## What you get
| In the `Explanation` | What it is |
|-|-|
| `old_amount`, `new_amount`, `difference()` | What the two versions yield, and the new minus the old. |
| `shares`, `share_of(cause)` | A `Share` for each cause, with the `changes` that it covers. |
| `share.exact` | The share, as a `Fraction` with a `numerator` and a `denominator`. |
| `share.rounded` | The share in whole units. These add up too, so equal shares can end up one apart. |
| `share.switches` | Each way that the cause moves a `section` `from` one row `to` another, and `how_often`, as a fraction of the orders. |
| `together()` | Each set of `causes` that has `dependents`, which move the amount (by `effect`) after all the rest of the set, and not after only part of it. |

## What's refused
`explain` fails with a `Refusal`, which prints as a sentence.

| Refusal | What to do |
|-|-|
| `:too_many_causes` | There are more than 20. Group some. |
| `:old_version`, `:new_version` | Mend that version. It repeats a name, or a row that's reached needs a fact that's missing or of another kind, divides by zero or overflows. |
| `:mixture` | Both versions work, but not a mixture of them, as when a new row reads a fact that only the new version has. Group the two changes, supply the old value, or put a `given` condition first. |
| `:bad_groups` | Two groups share a name or a change. |

Each cause doubles the work. Twenty causes and 1,000 rows took about a second and 50 MB. A section
that depends on all twenty costs far more than the others, at about a third of a second.

## What's proved
For every explanation that's returned:
- The exact shares add up to the new amount minus the old one.
- So do the rounded shares, and each is less than one unit from its exact share.

And for whatever amounts the mixtures of old and new come to:
- A cause that never moves the amount gets zero, both exact and rounded.
- Two causes that are interchangeable in every mixture get the same exact share.

Working out those amounts from the tables is only tested, though each call checks that the first and
last are what the two versions yield.

## What's only tested
Generated versions are compared with a slow model that builds each mixture and walks through every
order. That covers the list of changes, the groups, the size of each share, the switches, the causes
that matter only together, and the refusal of a missing fact. Examples cover each check and formula,
the other refusals, the ends of Int's range, and twenty causes at once.
