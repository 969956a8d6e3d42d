// Explains why an amount changed, by dividing the difference among the changed facts and edited
// rules. Each one's share is its Shapley value: its effect, averaged over all the orders in which
// the changes could have happened.

pub module

must only panic explicitly

part proofs/explain

import ./absences
import ./causes
import ./changes
import ./comparisons
import ./effects
import ./explanation
import ./fractions
import ./leads
import ./meaning
import ./mixing
import ./mixtures
import ./rules
import ./shapley
import ./switches
import ./together

pub type Denominator = fractions.Denominator

pub type Value = rules.Value
pub type Check = rules.Check
pub type Condition = rules.Condition
pub type Formula = rules.Formula
pub type Relation = rules.Relation
pub type Requirement = rules.Requirement
pub type Row = rules.Row
pub type Section = rules.Section
pub type Figure = rules.Figure
pub type Version = rules.Version
pub type Flaw = rules.Flaw
pub type NoAmount = rules.NoAmount

pub type Change = changes.Change
pub type Group = causes.Group
pub type Cause = causes.Cause
pub type GroupError = causes.GroupError

pub type Explanation = explanation.Explanation
pub type Share = explanation.Share
pub type Switch = switches.Switch
pub type Together = together.Together
pub type TogetherSets = together.TogetherSets
pub type Fraction = fractions.Fraction

// The most causes that `explain` accepts. A cause doesn't count toward this if it has nothing but
// changes that can't matter, such as renames and edits to figures that no section leads to.
pub const max_causes = shapley.max_causes

pub type Refusal =
  | old_version(NoAmount)
  | new_version(NoAmount)
  | changed_kind(Text)  // This names a section in one version, and a figure in the other.
  | mixture(List<Cause>, NoAmount)  // There's no amount once just these causes have happened.
  | too_many_causes(List<Cause>)  // These are all that count, to choose groups from.
  | bad_groups(GroupError)

Refusal is Shown {
  fn text(self) -> Text {
    match self {
      :old_version(reason) => "in the old version, {reason}"
      :new_version(reason) => "in the new version, {reason}"
      :changed_kind(name) => "'{name}' is a section in one version and a figure in the other"
      :mixture(happened, reason) => {
        "after changing only {happened.map(cause => "{cause}").join(" and ")}, {reason}"
      }
      :bad_groups(reason) => "{reason}"
      :too_many_causes(all) => {
        "{all.size} causes are too many to weigh exactly, so group them into at most {max_causes}"
      }
    }
  }
}

// Divides the difference between the two versions' amounts among the changes. Each group gets one
// share, and so does each change that's in no group.
pub fn explain(before: Version, after: Version, groups: [Group] = []) -> Explanation fails Refusal {
  // The old and new amounts are what the two tables yield.
  claim if succeeds {
    meaning.amount(before) == result.old_amount and meaning.amount(after) == result.new_amount
  }

  // Every difference is listed once, under its group or else by itself, and nothing else is listed.
  claim if succeeds { result.shares.all_distinct(share => share.cause) }
  claim if succeeds {
    every change: Change {
      if mixing.differs(before, after, change) {
        any share in result.shares { share.cause == causes.cause_of(change, groups) }
      }
    }
  }

  claim if succeeds {
    every share in result.shares {
      share.changes.size > 0 and every change: Change {
        share.changes.count_of(change)
          == if is_due_to([share.cause], change, before, after, groups) { 1 } else { 0 }
      }
    }
  }

  // The table yields an amount in every mixture of the causes, so none is guessed.
  claim if succeeds { listing(before, after, result).has_every_amount() }

  // A share is its cause's effect on those amounts, averaged over every order of all the causes.
  claim if succeeds {
    every at, share in result.shares {
      share.exact.numerator * effects.all_orders(result.shares.size).size
        == listing(before, after, result).total_over_orders(at) * share.exact.denominator
    }
  }

  claim if succeeds {
    count = result.shares.count(share => mixing.counts(before, after, share.changes))
    result.orders == effects.all_orders(count).size
  }

  // A cause that never moves the amount gets zero.
  claim if succeeds {
    every at, share in result.shares {
      if listing(before, after, result).never_matters(at) { share.is_zero() }
    }
  }

  // Interchangeable causes get the same exact share.
  claim if succeeds {
    every a, first in result.shares {
      every b, second in result.shares {
        if listing(before, after, result).are_interchangeable(a, b) { first.exact == second.exact }
      }
    }
  }

  // Changes that can't matter get zero, whatever else changed.
  claim if succeeds {
    every share in result.shares {
      if not mixing.counts(before, after, share.changes) {
        share.is_zero() and share.switches == []
      }
    }
  }

  // A fact that only one version has gets zero by itself, unless the other comes to a check on it.
  claim if succeeds {
    every share in result.shares {
      if share.changes is [:fact(name)] and mixing.is_kept(before, after, name) {
        share.is_zero() and share.switches == []
      }
    }
  }

  // Each refusal is for a real fault, so whatever has none of these is explained.
  claim if fails :old_version(_) { meaning.amount(before) is none }
  claim if fails :new_version(_) { meaning.amount(after) is none }
  claim if fails :changed_kind(name) { mixing.changes_kind(before, after, name) }
  claim if fails :bad_groups(_) { causes.clash(groups, before, after) }
  claim if fails :too_many_causes(all) {
    all.size > 20 and are_the_causes_that_count(all, before, after, groups)
  }

  claim if fails :mixture(blamed, _) {
    every happened: List<Change> {
      if every change: Change {
        happened.has(change) == is_due_to(blamed, change, before, after, groups)
      } {
        mixing.amount_after(before, after, happened) is none
      }
    }
  }

  claim if succeeds {
    mixing.are_comparable(before, after)
      and not causes.clash(groups, before, after)
      and result.shares.count(share => mixing.counts(before, after, share.changes)) <= 20
  }

  // Only a formula or a chain of reads that's too deep for the stack can make it panic.
  claim never panics except ["deep recursion", "deep values"]
  claim terminates

  // These only check the versions. Their amounts come back as the first and last mixtures'.
  _ = before.amount() catch reason { fail Refusal.old_version(reason) }
  _ = after.amount() catch reason { fail Refusal.new_version(reason) }
  if changes.first_to_change_kind(before, after) is some(name) { fail Refusal.changed_kind(name) }

  pairs = changes.paired(before, after)
  gathered = causes.between(before, after, pairs, groups) catch reason {
    fail Refusal.bad_groups(reason)
  }

  led_to = leads.from_sections(before, after, pairs)
  kept = absences.kept_facts(before, after)
  counted = causes.counted(gathered, before, after, pairs, led_to, kept)
  named = counted.map(at => gathered[at].key)
  members = counted.map(at => gathered[at].value)
  proof causes_divide_the_changes(before, after, groups, gathered, counted)
  if counted.size > max_causes { fail Refusal.too_many_causes(named) }

  outcomes = mixtures.evaluate(before, after, pairs, kept, members) catch undefined {
    blamed = shapley.members(undefined.mixture, named)
    proof blaming(before, after, groups, gathered, counted, undefined.mixture, blamed)
    fail Refusal.mixture(blamed, undefined.reason)
  }

  explained = explanation.divide(gathered, counted, outcomes)
  spec weighing = effects.Weighing {
    listing: listing(before, after, explained),
    counted,
    members,
    amounts: outcomes.amounts,
  }

  proof ends_are_the_versions(before, after, members)
  prove weighing.is_sound()
  proof shares_are_fair(weighing, explained)
  proof counted_once(before, after, explained.shares, counted)
  proof effects.no_amount_is_missing(weighing)
  proof effects.orders_are_counted(counted.size)
  explained
}

spec fn listing(before: Version, after: Version, explained: Explanation) -> effects.Listing {
  effects.Listing { before, after, causes: explained.changes_by_cause() }
}

// Whether the versions differ by this change, and it belongs to one of these causes.
spec fn is_due_to(
  named: [Cause],
  change: Change,
  before: Version,
  after: Version,
  groups: [Group],
) -> Bool {
  mixing.differs(before, after, change) and named.has(causes.cause_of(change, groups))
}

// The list has each cause of a difference that can matter once, and nothing else.
spec fn are_the_causes_that_count(
  all: [Cause],
  before: Version,
  after: Version,
  groups: [Group],
) -> Bool {
  all.all_distinct(cause => cause) and every cause: Cause {
    all.has(cause) == any change: Change {
      is_due_to([cause], change, before, after, groups)
        and not mixing.cannot_matter(before, after, change)
    }
  }
}
