# Notes

## Open questions about the spec
None.

## Rules that must always hold
1. A share is the change's effect, averaged over every order in which the changes could have happened.
2. The shares add up exactly to the new amount minus the old one.
3. A change that never affects the amount gets zero.
4. Interchangeable changes get equal shares.
5. The old and new amounts are the ones that the old and new tables really yield, and every
   difference between the two versions is listed exactly once.
6. Nothing is estimated or guessed, and working out always ends. A version or a mixture that has no
   amount is refused, with the reason. That may be a missing fact, an unknown name, a figure that's
   read and has no matching row, a number that doesn't fit, or a circle. A version can't use a fact
   that only the other has, while a mixture only lacks a fact if both versions do.
7. More than 20 causes that count are refused, and the refusal counts and lists only those. A cause,
   which may be a group, counts unless none of its changes that happened can matter. A change that
   can't matter is still listed, and gets zero. These are the ones that can't:
   - A rename.
   - A kept fact. That's one that only one version has, where working out the version that lacks it
     never comes to a `given` or `missing` check on it. It depends on that version alone.
   - A row of a figure that has rows in only one version.
   - A change to a figure that no section leads to, following the rows of both versions together.
   - A fact that no row names, other than the rows of figures that no section leads to.
8. No mixture tries an added or removed row before a row that's above it in its own version.
9. Giving an unedited row an unused name changes no other cause's exact share, so long as no other
   row of its section or figure is just like it.
10. Naming a piece of a formula changes no amount and no share. That is, replacing it everywhere by a
    new figure, whose one row always matches and is the same in both versions.

## Other rules that a user would notice
What's said here of a section's rows goes for a figure's too.

**Working out an amount**
- A row's conditions and then its requirements are tried in order, until one doesn't hold. What's never
  reached may lack its facts, or read an unknown name or its own section.
- A formula reads all that it names, from left to right, even in `lesser` or a product with 0.
- Texts are compared byte for byte.

**Changes and mixtures**
- Adding or removing a section or a figure that has no rows isn't a change.
- A group may list changes that didn't happen. Those are ignored, as is a misspelled name, and the
  group is left out if none of its changes happened.
- In a mixture, an added or removed row goes in the first place that's below all the rows above it in
  its own version. So where the other order has no place for it, it gives way: from `a, b` to
  `b, new, a`, the old order has `new` below both, and the order gets half of its effect on `a`.
- An added row goes before a removed one that competes for its place, so explaining backward needn't
  give the opposite shares. Replacing a row of 10 with one of 30 gives the removal -5 and the addition
  25, while undoing that gives them -15 and -5.

**The explanation**
- Shares are listed with the facts first, then figure by figure and then section by section, with each
  one's order after its rows. Facts, figures, sections and rows go in the old version's order, followed
  by those that are new. A rename stands where its old row would have, and a group where its first
  change would have.
- Rounding is by the largest remainder, and a tie goes to the share that's listed first.
- A cause's switches list the figures before the sections. A switch between two rows that yield the
  same amount is listed, and a new amount for a row that stays in use isn't a switch.
- "Only together" is judged from the old version, so causes that each move the old amount alone
  aren't listed, even if they interact. A rename by itself is in no such set.
- Switches and the refusal of a mixture call a renamed row by its new name. A refusal of the old
  version calls it by its old one.

**Refusals**
- A name that's a section in one version and a figure in the other is refused even if it has no rows.
  That's checked after the two versions and before the groups, and the refusal gives the first such
  name among the old version's figures and then its sections.
- A circle's refusal lists just its members, each needing the next. For the old or the new version, it
  starts with the member that this version lists first, taking its figures before its sections. For a
  mixture, it starts with the member whose changes would be listed first.
