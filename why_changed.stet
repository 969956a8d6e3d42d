// Explains why an amount changed, by dividing the difference among the changed facts and edited
// rules. Each one's share is its Shapley value: its effect, averaged over all the orders in which
// the changes could have happened.

pub module

import ./causes
import ./changes
import ./explanation
import ./fractions
import ./mixtures
import ./rules
import ./shapley
import ./switches
import ./together

pub type Denominator = fractions.Denominator

pub type Value = rules.Value
pub type Check = rules.Check
pub type Condition = rules.Condition
pub type Formula = rules.Formula
pub type Row = rules.Row
pub type Section = rules.Section
pub type Version = rules.Version
pub type Flaw = rules.Flaw
pub type NoAmount = rules.NoAmount

pub type Change = changes.Change
pub type Group = causes.Group
pub type Cause = causes.Cause
pub type GroupError = causes.GroupError

pub type Explanation = explanation.Explanation
pub type Share = explanation.Share
pub type Switch = switches.Switch
pub type Together = together.Together
pub type TogetherSets = together.TogetherSets
pub type Fraction = fractions.Fraction

// The most causes that `explain` accepts.
pub const max_causes = shapley.max_causes

pub type Refusal =
  | old_version(NoAmount)
  | new_version(NoAmount)
  | mixture(List<Cause>, NoAmount)  // There's no amount once just these causes have happened.
  | too_many_causes(List<Cause>)    // These are all of them, to choose groups from.
  | bad_groups(GroupError)

Refusal is Shown {
  fn text(self) -> Text {
    match self {
      :old_version(reason) => "in the old version, {reason}"
      :new_version(reason) => "in the new version, {reason}"
      :mixture(happened, reason) => {
        "after changing only {happened.map(cause => "{cause}").join(" and ")}, {reason}"
      }
      :bad_groups(reason) => "{reason}"
      :too_many_causes(all) => {
        "{all.size} causes are too many to weigh exactly, so group them into at most {max_causes}"
      }
    }
  }
}

// Divides the difference between the two versions' amounts among the changes. Each group gets one
// share, and so does each change that's in no group.
pub fn explain(before: Version, after: Version, groups: [Group] = []) -> Explanation fails Refusal {
  old_amount = before.amount() catch reason { fail Refusal.old_version(reason) }
  new_amount = after.amount() catch reason { fail Refusal.new_version(reason) }

  gathered = causes.gather(changes.between(before, after), groups) catch reason {
    fail Refusal.bad_groups(reason)
  }

  if gathered.size > max_causes { fail Refusal.too_many_causes(gathered.keys()) }
  outcomes = mixtures.evaluate(before, after, gathered.values()) catch undefined {
    fail Refusal.mixture(shapley.members(undefined.mixture, gathered.keys()), undefined.reason)
  }

  if outcomes.amounts.first() != old_amount or outcomes.amounts.last() != new_amount {
    panic("the first and last mixtures are the two versions")
  }

  explanation.divide(gathered.entry_list(), outcomes)
}
