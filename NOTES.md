# Notes

## Open questions about the spec
None.

## Rules that must always hold
1. The shares add up exactly to the new amount minus the old one.
2. A change that never affects the amount gets zero.
3. Interchangeable changes get equal shares.
4. A share is the change's effect, averaged over every order in which the changes could have happened.
5. The old and new amounts are the ones that the old and new tables really yield, and every
   difference between the two versions is listed exactly once.
6. Nothing is estimated or guessed. Too many changes, a missing fact or a number that doesn't fit is
   refused, with the reason.
7. No mixture tries an added or removed row before a row that's above it in its own version.
8. Giving an unedited row an unused name changes no other cause's exact share, so long as no other
   row of its section is just like it.
9. A change that can't matter is listed, gets zero, and never takes an explanation over the limit.
   That's a rename, or a fact that no row names in either version.

## Other rules that a user would notice
- A table is a list of sections that add up. In each one, the first row that matches yields an amount.
- A share is an exact fraction, and rounding it is a separate step.
- The limit is 20 causes, with a group counted as one. A cause doesn't count if all of its changes
  that happened can't matter, and there may be any number of those.
- A refusal for too many causes counts and lists only those that count.
- An explanation's `orders` is the number of orders of the causes that count, since that of them all
  may not fit in an Int. The shares and `how_often` are the same either way.
- A mixture that has no amount is refused, as when a new row reads a fact that the old facts lack.
- A group may list changes that didn't happen. Those are ignored, as is a misspelled name, and the
  group is left out if none of its changes happened.
- The order of the facts and of the sections isn't a change, and nor is a section without rows.
- In a mixture, an added or removed row goes in the first place that's below all the rows above it in
  its own version. So where the other order has no place for it, it gives way: from `a, b` to
  `b, new, a`, the old order has `new` below both, and the order gets half of its effect on `a`.
- An added row goes before a removed one that competes for its place, so explaining backward needn't
  give the opposite shares. Replacing a row of 10 with one of 30 gives the removal -5 and the addition
  25, while undoing that gives them -15 and -5.
- A row's conditions are tried in order, until one doesn't hold. A row that's never reached may lack
  its facts.
- Comparing a fact with a value of another kind is refused, and texts are compared byte for byte.
- Shares are listed with the facts first, and then section by section, with a section's order after
  its rows. Facts, sections and rows go in the old version's order, followed by those that are new.
  A rename stands where its old row would have, and a group where its first change would have.
- A rename by itself has no switches, and is in no "only together" set.
- Switches and the refusal of a mixture call a renamed row by its new name. A refusal of the old
  version calls it by its old one.
- Rounding is by the largest remainder, and a tie goes to the share that's listed first.
- A switch between two rows that yield the same amount is listed. A new amount for a row that stays
  in use isn't a switch.
- "Only together" is judged from the old version, so causes that each move the old amount alone
  aren't listed, even if they interact.
