// How the modules' claims add up to those of `explain`.

part of why_changed

spec fn are_counted(
  counted: [Size],
  gathered: [MapEntry<Cause, List<Change>>],
  before: Version,
  after: Version,
) -> Bool {
  counted.all_distinct(at => at)
    and (every at in counted { at < gathered.size })
    and every at, entry in gathered { counted.has(at) == mixing.counts(before, after, entry.value) }
}

proof fn causes_divide_the_changes(
  before: Version,
  after: Version,
  groups: [Group],
  gathered: [MapEntry<Cause, List<Change>>],
  counted: [Size],
) {
  require causes.are_causes(gathered, before, after, groups)
  require are_counted(counted, gathered, before, after)

  members = counted.map(at => gathered[at].value)
  named = counted.map(at => gathered[at].key)
  claim comparisons.share_no_change(members)
  claim cover_the_differences(members, before, after)
  claim are_the_causes_that_count(named, before, after, groups)
  claim every entry in gathered {
    every change: Change {
      entry.value.has(change) == is_due_to([entry.key], change, before, after, groups)
    }
  }

  prove every entry in gathered {
    every change: Change {
      entry.value.has(change) == is_due_to([entry.key], change, before, after, groups)
    }
  }
}

spec fn cover_the_differences(members: [List<Change>], before: Version, after: Version) -> Bool {
  every change: Change {
    if mixing.differs(before, after, change) and not mixing.cannot_matter(before, after, change) {
      any at in 0..members.size { members[at].has(change) }
    }
  }
}

proof fn ends_are_the_versions(before: Version, after: Version, members: [List<Change>]) {
  require mixing.are_comparable(before, after)
  require meaning.amount(before) is not none, meaning.amount(after) is not none
  require members.size <= max_causes, cover_the_differences(members, before, after)

  last = (1 << members.size) - 1
  claim mixing.amount_after(before, after, mixing.changes_in(members, 0)) == meaning.amount(before)
  claim mixing.amount_after(before, after, mixing.changes_in(members, last))
    == meaning.amount(after)

  prove every at in 0..members.size { shapley.contains(last, at) and not shapley.contains(0, at) }
  mixing.mixtures_run_from_old_to_new(before, after, mixing.changes_in(members, 0))
  mixing.mixtures_run_from_old_to_new(before, after, mixing.changes_in(members, last))
}

proof fn counted_once(before: Version, after: Version, shares: [Share], counted: [Int]) {
  require counted.all_distinct(at => at), every at in counted { 0 <= at < shares.size }
  require every at, share in shares {
    counted.has(at) == mixing.counts(before, after, share.changes)
  }

  claim shares.count(share => mixing.counts(before, after, share.changes)) == counted.size

  effects.all_are_left(shares.size, counted)
}

// What `divide` says of the causes that count holds of all the causes that are listed.
proof fn shares_are_fair(w: effects.Weighing, explained: Explanation) {
  shares = explained.shares

  require w.is_sound(), shares.size == w.listing.causes.size
  require explained.orders == shapley.factorial(w.counted.size)
  require every at, share in shares { w.counted.has(at) or share.is_zero() }
  require every position, at in w.counted {
    shares[at].exact.in_units_of(explained.orders)
      == shapley.exact_total(w.amounts, w.counted.size, position)
  }

  require every position, at in w.counted {
    if shapley.never_matters(w.amounts, position) { shares[at].is_zero() }
  }

  require every a in 0..w.counted.size {
    every b in 0..w.counted.size {
      if shapley.are_interchangeable(w.amounts, a, b) {
        shares[w.counted[a]].exact == shares[w.counted[b]].exact
      }
    }
  }

  claim every at, share in shares {
    share.exact.numerator * effects.all_orders(shares.size).size
      == w.listing.total_over_orders(at) * share.exact.denominator
  } by {
    if w.counted.find(at) is some(position) {
      effects.orders_of_all_agree(w, position)
      same_fraction(
        share.exact,
        explained.orders,
        w.listing.total_over_orders(at),
        effects.all_orders(shares.size).size,
      )
    } else {
      // A cause that doesn't count has no effect in any order.
      effects.the_rest_total_zero(w, at)
    }
  }

  claim every at, share in shares {
    if w.listing.never_matters(at) { share.is_zero() }
  } by {
    // One that doesn't count already has zero.
    if w.counted.find(at) is some(position) { effects.idle_in_mixtures(w, position, at) }
  }

  claim every a, first in shares {
    every b, second in shares {
      if w.listing.are_interchangeable(a, b) { first.exact == second.exact }
    }
  } by {
    match (w.counted.find(a), w.counted.find(b)) {
      (some(one), some(other)) => effects.interchangeable_in_mixtures(w, one, other)
      (some(one), none) => effects.idle_in_mixtures(w, one, b)
      (none, some(other)) => effects.idle_in_mixtures(w, other, a)
      (none, none) => {}
    }
  }
}

proof fn same_fraction(exact: Fraction, parts: Int, total: Int, orders: Int) {
  require parts >= 1, exact.is_in_units_of(parts)
  require total * parts == exact.in_units_of(parts) * orders
  claim exact.numerator * orders == total * exact.denominator
}

proof fn blaming(
  before: Version,
  after: Version,
  groups: [Group],
  gathered: [MapEntry<Cause, List<Change>>],
  counted: [Size],
  m: Int,
  blamed: [Cause],
) {
  require causes.are_causes(gathered, before, after, groups)
  require every at in counted { at < gathered.size }

  members = counted.map(at => gathered[at].value)
  named = counted.map(at => gathered[at].key)

  require every cause: Cause {
    blamed.has(cause) == any at in 0..named.size { shapley.contains(m, at) and named[at] == cause }
  }

  claim every happened: List<Change> {
    if every change: Change {
      happened.has(change) == is_due_to(blamed, change, before, after, groups)
    } {
      mixing.amount_after(before, after, happened)
        == mixing.amount_after(before, after, mixing.changes_in(members, m))
    }
  } by {
    prove every other: Change {
      mixing.changes_in(members, m).has(other) == is_due_to(blamed, other, before, after, groups)
    }

    mixing.mixtures_agree(before, after, happened, mixing.changes_in(members, m))
  }
}
