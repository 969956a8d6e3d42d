// What a caller gets back, and how it's put together from the mixtures' amounts.

import ./causes { Cause }
import ./changes { Change }
import ./fractions { Fraction }
import ./mixtures { Outcomes }
import ./rounding
import ./shapley
import ./switches { Switch }
import ./together { Packed, TogetherSets }

// A cause's part in the difference.
pub data Share {
  cause: Cause,

  // The change, or those of the group's changes that happened.
  changes: List<Change>,

  // How far the cause moves the amount, averaged over all the orders.
  exact: Fraction,

  // The exact share rounded up or down, so that these add up to the difference too. Equal shares
  // can end up one apart.
  rounded: i128,

  // The rows that it switches in at least one order, figure by figure and then section by section.
  switches: List<Switch>,
}

pub spec fn Share.is_zero(self) -> Bool {
  @exact.numerator == 0 and @exact.denominator == 1 and @rounded == 0
}

pub type Explanation {
  pub readonly old_amount: Int,
  pub readonly new_amount: Int,

  // The number of orders in which the causes that count toward the limit could have happened. It's
  // a common denominator of the shares.
  pub readonly orders: Int,

  // One for each cause, even if it had no effect.
  pub readonly shares: List<Share>,

  // The causes that count toward the limit, and the sets of those that matter only together.
  counted: List<Cause>,
  together_sets: List<Packed>,
} where counted.size <= shapley.max_causes
  // The shares add up exactly to the difference.
  claim @orders >= 1 and every share in @shares { share.exact.is_in_units_of(@orders) }
  claim @shares.sum(share => share.exact.in_units_of(@orders))
    == (@new_amount - @old_amount) * @orders

  // So do the rounded ones, and each is less than 1 away from its exact share.
  claim @shares.sum(share => share.rounded) == @new_amount - @old_amount
  claim every share in @shares {
    -@orders < share.exact.in_units_of(@orders) - share.rounded * @orders < @orders
  }

pub Explanation is Equal

pub spec fn Explanation.changes_by_cause(self) -> [List<Change>] {
  @shares.map(share => share.changes)
}

// The new amount minus the old one. Like a share, it can be too large for an Int.
pub fn Explanation.difference(self) -> i128 { i128(@new_amount) - @old_amount }

// Returns the share of a cause, or none if there was no such change.
pub fn Explanation.share_of(self, cause: Cause) -> read Share? {
  @shares.first_where(share => share.cause == cause)
}

// Goes through the sets of causes that matter only together, the smallest first. Their effects are
// already part of the shares.
pub fn Explanation.together(self) -> TogetherSets { together.unpack(@together_sets, @counted) }

// Divides the difference among the causes at the `counted` places, given the amount for each
// mixture of those. The rest get zero.
internal fn divide(
  gathered: [MapEntry<Cause, List<Change>>],
  counted: [Size],
  outcomes: Outcomes,
) -> Explanation {
  require counted.size <= shapley.max_causes, outcomes.amounts.size == 1 << counted.size
  require outcomes.switches.size == counted.size, every at in counted { at < gathered.size }
  proved require counted.all_distinct(at => at)
  spec amounts = outcomes.amounts

  claim result.old_amount == amounts[0] and result.new_amount == amounts[amounts.size - 1]
  claim result.shares.size == gathered.size
  claim every at, share in result.shares {
    share.cause == gathered[at].key and share.changes == gathered[at].value
  }

  claim result.orders == shapley.factorial(counted.size)
  claim every at, share in result.shares {
    counted.has(at) or (share.is_zero() and share.switches == [])
  }

  claim every position, at in counted {
    result.shares[at].exact.in_units_of(result.orders)
      == shapley.exact_total(amounts, counted.size, position)
  }

  claim every position, at in counted {
    if shapley.never_matters(amounts, position) { result.shares[at].is_zero() }
  }

  claim every a in 0..counted.size {
    every b in 0..counted.size {
      if shapley.are_interchangeable(amounts, a, b) {
        result.shares[counted[a]].exact == result.shares[counted[b]].exact
      }
    }
  }

  old_amount = outcomes.amounts[0]
  new_amount = outcomes.amounts[outcomes.amounts.size - 1]
  orders = shapley.orders(counted.size)
  totals = shapley.total_effects(outcomes.amounts, counted.size)
  rounded = rounding.apportion(totals, orders)
  var shares = gathered.map(entry => {
    Share { cause: entry.key, changes: entry.value, exact: Fraction(0), rounded: 0, switches: [] }
  })

  for position, at in counted {
    invariant shares.size == gathered.size and every place, share in shares {
      share.cause == gathered[place].key
        and share.changes == gathered[place].value
        and share.exact.is_in_units_of(orders)
        and (counted[..position].has(place) or (share.is_zero() and share.switches == []))
    }

    invariant every done in 0..position {
      share = shares[counted[done]]
      share.exact == Fraction(totals[done], orders) and share.rounded == rounded[done]
    }

    invariant shares.sum(share => share.exact.in_units_of(orders)) == totals[..position].sum()
    invariant shares.sum(share => share.rounded) == rounded[..position].sum()

    prove shares[at].is_zero()
    edit share = shares[at]
    share.exact = Fraction(totals[position], orders)
    share.rounded = rounded[position]
    share.switches = outcomes.switches[position]
  }

  Explanation {
    old_amount,
    new_amount,
    orders,
    shares,
    counted: counted.map(at => gathered[at].key),
    together_sets: together.find(outcomes.amounts, counted.size),
  }
}
