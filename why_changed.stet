// Explains why an amount changed, by dividing the difference among the changed facts and edited
// rules. Each one's share is its Shapley value: its effect, averaged over all the orders in which
// the changes could have happened.

pub module

import ./changes
import ./explanation
import ./fractions
import ./mixtures
import ./rules
import ./shapley { Position }

pub type Denominator = fractions.Denominator

pub type Value = rules.Value
pub type Check = rules.Check
pub type Condition = rules.Condition
pub type Formula = rules.Formula
pub type Row = rules.Row
pub type Section = rules.Section
pub type Version = rules.Version
pub type Flaw = rules.Flaw
pub type NoAmount = rules.NoAmount

pub type Change = changes.Change

pub type Explanation = explanation.Explanation
pub type Share = explanation.Share
pub type Fraction = fractions.Fraction

// The most causes that `explain` accepts.
pub const max_causes = shapley.max_causes

pub type Refusal =
  | old_version(NoAmount)
  | new_version(NoAmount)
  | mixture(List<Change>, NoAmount)  // There's no amount once just these causes have happened.
  | too_many_causes(List<Change>)

Refusal is Shown {
  fn text(self) -> Text {
    match self {
      :old_version(reason) => "in the old version, {reason}"
      :new_version(reason) => "in the new version, {reason}"
      :mixture(causes, reason) => {
        "after changing only {causes.map(cause => "{cause}").join(" and ")}, {reason}"
      }
      :too_many_causes(causes) => {
        "{causes.size} causes are too many to weigh exactly, so group them into at most {max_causes}"
      }
    }
  }
}

// Divides the difference between the two versions' amounts among the changes.
pub fn explain(before: Version, after: Version) -> Explanation fails Refusal {
  old_amount = before.amount() catch reason { fail Refusal.old_version(reason) }
  new_amount = after.amount() catch reason { fail Refusal.new_version(reason) }

  causes = changes.between(before, after)
  if causes.size > max_causes { fail Refusal.too_many_causes(causes) }
  var positions = Map<Change, Position>()
  for position, change in causes { positions[change] = position }

  amounts = mixtures.amounts(before, after, positions, causes.size) catch undefined {
    fail Refusal.mixture(shapley.members(undefined.mixture, causes), undefined.reason)
  }

  if amounts[0] != old_amount or amounts[amounts.size - 1] != new_amount {
    panic("the first and last mixtures are the two versions")
  }

  explanation.divide(causes, amounts)
}
