# Notes

## Open questions about the spec
None.

## Rules that must always hold
1. The shares add up exactly to the new amount minus the old one.
2. A change that never affects the amount gets zero.
3. Interchangeable changes get equal shares.
4. A share is the change's effect, averaged over every order in which the changes could have happened.
5. The old and new amounts are the ones that the old and new tables really yield, and every
   difference between the two versions is listed exactly once.
6. Nothing is estimated or guessed. Too many changes, a missing fact, an unknown name, a figure that's
   read and has no matching row, or a number that doesn't fit is refused, with the reason.
7. No mixture tries an added or removed row before a row that's above it in its own version.
8. Giving an unedited row an unused name changes no other cause's exact share, so long as no other
   row of its section or figure is just like it.
9. A change that can't matter is listed, gets zero, and never takes an explanation over the limit.
   That's a rename, a fact that's kept, a row of a figure that has rows in only one version,
   a change to a figure that no section leads to, or a fact that's named by no other row than such a
   figure's. Leading follows the rows of both versions together.
10. Naming a part of a formula changes no amount and no share. That is, replacing it everywhere by a
    new figure, whose one row always matches and is the same in both versions.
11. Working out always ends. A circle is refused, and never given a value.
12. A version that needs a fact that it lacks is refused, even if the other version has that fact.
    A mixture is only refused for a missing fact if neither version has it.
13. Whether an added or removed fact counts depends only on the version that lacks it. It counts if
    working that out comes to a `given` or `missing` check on it, and otherwise it's kept.

## Other rules that a user would notice
- A table is a list of sections that add up. In each one, the first row that matches yields an amount.
- A figure has rows as a section does, but isn't added up, and is only worked out when it's read.
  What's said below of a section's rows goes for a figure's too.
- In a mixture, whatever is read comes from that mixture's facts and rows. A section that only one
  version has yields 0 while it has no rows. A figure that has rows in only one keeps them.
- A kept fact is given in every mixture, even if it's in a group.
- If a row checks that two new facts are both `given`, the old version only comes to the first. So unless
  another row comes to the second, that's kept, and the first gets the whole share.
- A name that's a section in one version and a figure in the other is refused, even if it has no rows.
  That's checked after the two versions and before the groups, and the refusal gives the first such
  name among the old version's figures and then its sections.
- A circle's refusal lists just its members, each needing the next, and starts with the one whose
  changes would be listed first.
- A share is an exact fraction, and rounding it is a separate step.
- The limit is 20 causes, with a group counted as one. A cause doesn't count if all of its changes
  that happened can't matter, and there may be any number of those.
- A refusal for too many causes counts and lists only those that count.
- An explanation's `orders` is the number of orders of the causes that count, since that of them all
  may not fit in an Int. The shares and `how_often` are the same either way.
- A mixture that has no amount is refused, as when it needs a fact that neither version has.
- A group may list changes that didn't happen. Those are ignored, as is a misspelled name, and the
  group is left out if none of its changes happened.
- The order of the facts, the figures and the sections isn't a change, and nor is a section or a
  figure without rows.
- In a mixture, an added or removed row goes in the first place that's below all the rows above it in
  its own version. So where the other order has no place for it, it gives way: from `a, b` to
  `b, new, a`, the old order has `new` below both, and the order gets half of its effect on `a`.
- An added row goes before a removed one that competes for its place, so explaining backward needn't
  give the opposite shares. Replacing a row of 10 with one of 30 gives the removal -5 and the addition
  25, while undoing that gives them -15 and -5.
- A row's conditions and then its comparisons are tried in order, until one doesn't hold. What's never
  reached may lack its facts, or read an unknown name or its own section.
- A formula reads all that it names, from left to right, even in `lesser` or a product with 0.
- Comparing a fact with a value of another kind is refused, and texts are compared byte for byte.
- Shares are listed with the facts first, then figure by figure and then section by section, with each
  one's order after its rows. Facts, figures, sections and rows go in the old version's order, followed
  by those that are new. A rename stands where its old row would have, and a group where its first
  change would have.
- A cause's switches list the figures before the sections. A figure only switches in an order where
  it's read both just before and just after the cause, and `how_often` is a fraction of all the orders.
- A rename by itself has no switches, and is in no "only together" set.
- Switches and the refusal of a mixture call a renamed row by its new name. A refusal of the old
  version calls it by its old one.
- Rounding is by the largest remainder, and a tie goes to the share that's listed first.
- A switch between two rows that yield the same amount is listed. A new amount for a row that stays
  in use isn't a switch.
- "Only together" is judged from the old version, so causes that each move the old amount alone
  aren't listed, even if they interact.
