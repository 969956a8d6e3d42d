# Notes

## Open questions about the spec
- **What is a table?** The spec doesn't say. Here it's a list of sections. In each section the first
  row that matches yields an amount, and the sections add up.
- **Can whole shares be both equal and exact?** Not always: two interchangeable changes can't split
  one cent. So a share is an exact fraction, and rounding it is a separate step.
- **How many changes are too many?** More than 20, with a group counted as one. The orders of 21
  changes can't be counted in an Int, and each further change doubles the time and the memory.
- **What if a mixture has no amount,** as when a new row reads a fact that the old facts lack? It's
  refused, since any stand-in for that amount would move the shares.
- **Where does an added or removed row go if the other order has no place for it?** From `a, b` to
  `b, new, a`, the old order can't have `new` both below `b` and above `a`. It goes below both. So if
  `new` overrides `a`, the order gets half of that effect, even if `a` and `b` never both match.
  Grouping the row with the order avoids that. The alternative is to settle each pair of matching rows
  by itself, but then a mixture wouldn't be a table.
- **Should explaining backward give the opposite shares?** Where an added row and a removed one
  compete for a place, the added one goes first. So replacing a row of 10 with one of 30 gives the
  removal -5 and the addition 25, while undoing that gives them -15 and -5. The alternative is to
  average over both places.
- **Should a fact that no row reads count toward the 20?** It does, though it's known to get zero. So a
  record with 21 changed fields is refused until they're grouped, even if the table reads only one.
- **Should a misspelled name in a group be refused?** A group may list changes that didn't happen, so
  that it can be reused, and is left out if none of them did. A misspelling is ignored in the same way.

## Rules that must always hold
1. The shares add up exactly to the new amount minus the old one.
2. A change that never affects the amount gets zero.
3. Interchangeable changes get equal shares.
4. A share is the change's effect, averaged over every order in which the changes could have happened.
5. The old and new amounts are the ones that the old and new tables really yield, and every
   difference between the two versions is listed exactly once.
6. Nothing is estimated or guessed. Too many changes, a missing fact or a number that doesn't fit is
   refused, with the reason.
7. No mixture tries an added or removed row before a row that's above it in its own version.
8. Giving an unedited row an unused name changes no other cause's exact share, so long as no other
   row of its section is just like it.

## Other rules that a user would notice
- The order of the facts and of the sections isn't a change, and nor is a section without rows.
- In a mixture, an added or removed row goes in the first place that's below all the rows above it in
  its own version.
- A row's conditions are tried in order, until one doesn't hold. A row that's never reached may lack
  its facts.
- Comparing a fact with a value of another kind is refused, and texts are compared byte for byte.
- Shares are listed with the facts first, and then section by section, with a section's order after
  its rows. Facts, sections and rows go in the old version's order, followed by those that are new.
  A rename stands where its old row would have, and a group where its first change would have.
- A rename by itself has no switches, and is in no "only together" set.
- Switches and the refusal of a mixture call a renamed row by its new name. A refusal of the old
  version calls it by its old one.
- Rounding is by the largest remainder, and a tie goes to the share that's listed first.
- A switch between two rows that yield the same amount is listed. A new amount for a row that stays
  in use isn't a switch.
- "Only together" is judged from the old version, so causes that each move the old amount alone
  aren't listed, even if they interact.
