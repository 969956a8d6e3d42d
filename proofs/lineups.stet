// Why a lineup has each version's rows in their own order, and lets none overtake another.

part of mixing

spec fn are_in_both(common: [Text], was: [Text], now: [Text]) -> Bool {
  (every name in common { was.has(name) and now.has(name) })
    and (every name in was { common.has(name) or not now.has(name) })
    and every name in now { common.has(name) or not was.has(name) }
}

// Like `woven`, with the rows of only one version.
spec fn rebuilt(common: [Text], count: Int, own: [Text]) -> [Text] {
  decreases count

  last = common.get(count - 1) else return fillers(own, common, count)
  rebuilt(common, count - 1, own) + [last] + fillers(own, common, count)
}

proof fn weaving_keeps_both(common: [Text], count: Int, was: [Text], now: [Text]) {
  require are_in_both(common, was, now), 0 <= count <= common.size
  claim in_both(woven(common, count, was, now), was) == rebuilt(common, count, was)
  claim in_both(woven(common, count, was, now), now) == rebuilt(common, count, now)

  fillers_belong_to_one(common, count, was, now)
  fillers_belong_to_one(common, count, now, was)

  // Without these steps it takes a long search, which a caller's proof may give up on.
  one_gap_is_filtered(common, count, was, now, was)
  one_gap_is_filtered(common, count, was, now, now)
  if count > 0 {
    weaving_keeps_both(common, count - 1, was, now)
    prove was.has(common[count - 1]) and now.has(common[count - 1])  // So neither filter drops it.
  }
}

proof fn one_gap_is_filtered(common: [Text], count: Int, was: [Text], now: [Text], own: [Text]) {
  require 0 <= count <= common.size

  in_gap = in_both(fillers(now, common, count), own) + in_both(fillers(was, common, count), own)
  claim in_both(woven(common, count, was, now), own)
    == if count == 0 {
      in_gap
    } else {
      in_both(woven(common, count - 1, was, now), own) + in_both([common[count - 1]], own) + in_gap
    }
}

proof fn fillers_belong_to_one(common: [Text], gap: Int, own: [Text], other: [Text]) {
  require are_in_both(common, own, other)
  claim in_both(fillers(own, common, gap), own) == fillers(own, common, gap)
  claim in_both(fillers(own, common, gap), other) == []
}

proof fn rebuilding_restores(own: [Text], other: [Text], end: Int) {
  common = in_both(own, other)

  require own.all_distinct(name => name), 0 <= end <= own.size

  claim rebuilt(common, in_both(own[..end], other).size, own[..end]) == own[..end]

  if end > 0 {
    above = own[..end - 1]
    last = own[end - 1]
    gap = in_both(above, other).size
    rebuilding_restores(own, other, end - 1)
    gaps_count_the_common(own, other, end - 1)
    gaps_count_the_common(own, other, end)
    prove own[..end] == above + [last]
    if other.has(last) {
      prove common[gap] == last
      earlier_gaps_are_untouched(common, gap, above, last)
      later_gaps_are_empty(above, common, gap + 1)
    } else if gap > 0 {
      earlier_gaps_are_untouched(common, gap - 1, above, last)
    }
  }
}

pub proof fn one_more_above(own: [Text], at: Int, common: [Text]) {
  require common.all_distinct(name => name), 0 <= at < own.size
  claim gap_below(own[..at + 1], common)
    == max(gap_below(own[..at], common), (common.find(own[at]) else -1) + 1)
}

// In a version's own order, a row's gap is just the number of common rows above it.
proof fn gaps_count_the_common(own: [Text], other: [Text], end: Int) {
  require own.all_distinct(name => name), 0 <= end <= own.size
  claim in_both(own, other) == in_both(own[..end], other) + in_both(own[end..], other)
  claim gap_below(own[..end], in_both(own, other)) == in_both(own[..end], other).size

  prove own == own[..end] + own[end..]
  prove every name in in_both(own[end..], other) { not own[..end].has(name) }
}

proof fn earlier_gaps_are_untouched(common: [Text], count: Int, above: [Text], last: Text) {
  require 0 <= count <= common.size, common.has(last) or count < gap_below(above, common)
  claim rebuilt(common, count, above + [last]) == rebuilt(common, count, above)

  if count > 0 { earlier_gaps_are_untouched(common, count - 1, above, last) }
}

proof fn later_gaps_are_empty(own: [Text], common: [Text], gap: Int) {
  require gap > gap_below(own, common)
  claim fillers(own, common, gap) == []

  if own.size > 0 { later_gaps_are_empty(own[..own.size - 1], common, gap) }
}

proof fn fillers_are_complete(own: [Text], common: [Text], gap: Int) {
  claim every at, name in own {
    if not common.has(name) and gap_below(own[..at], common) == gap {
      fillers(own, common, gap).has(name)
    }
  }

  if own.size > 0 { fillers_are_complete(own[..own.size - 1], common, gap) }
}

// The order has the first `count` common rows, and this version's rows for the first `gaps` gaps.
spec fn has_start(order: [Text], own: [Text], common: [Text], count: Int, gaps: Int) -> Bool {
  (every at, name in common { at >= count or order.has(name) }) and every at, name in own {
    common.has(name) or gap_below(own[..at], common) >= gaps or order.has(name)
  }
}

proof fn weaving_drops_nothing(common: [Text], count: Int, was: [Text], now: [Text]) {
  require 0 <= count <= common.size
  claim has_start(woven(common, count, was, now), was, common, count, count + 1)
  claim has_start(woven(common, count, was, now), now, common, count, count + 1)

  fillers_are_complete(was, common, count)
  fillers_are_complete(now, common, count)
  if count > 0 { weaving_drops_nothing(common, count - 1, was, now) }
}

proof fn weaving_keeps_below(common: [Text], count: Int, was: [Text], now: [Text]) {
  require was.all_distinct(name => name), now.all_distinct(name => name)
  require are_in_both(common, was, now), 0 <= count <= common.size
  claim stay_below(woven(common, count, was, now), now, was)
  claim stay_below(woven(common, count, was, now), was, now)

  start: [Text] = if count > 0 {
    woven(common, count - 1, was, now) + [common[count - 1]]
  } else {
    []
  }

  if count > 0 {
    weaving_keeps_below(common, count - 1, was, now)
    weaving_drops_nothing(common, count - 1, was, now)
  }

  // The last gap takes its added rows, and then its removed ones.
  filling_keeps_below(start, common, count, now, was, now.size)
  filling_keeps_below(start + fillers(now, common, count), common, count, was, now, was.size)
}

proof fn filling_keeps_below(
  order: [Text],
  common: [Text],
  gap: Int,
  own: [Text],
  other: [Text],
  end: Int,
) {
  require own.all_distinct(name => name), 0 <= end <= own.size
  require stay_below(order, own, other), has_start(order, own, common, gap, gap)
  claim stay_below(order + fillers(own[..end], common, gap), own, other)

  if end > 0 {
    above = own[..end - 1]
    filling_keeps_below(order, common, gap, own, other, end - 1)
    if not common.has(own[end - 1]) and gap_below(above, common) == gap {
      fillers_are_complete(above, common, gap)
      one_more_keeps_below(order + fillers(above, common, gap), own, other, end - 1)
    }
  }
}

proof fn one_more_keeps_below(order: [Text], own: [Text], other: [Text], at: Int) {
  require own.all_distinct(name => name), 0 <= at < own.size
  require stay_below(order, own, other), every name in own[..at] { order.has(name) }
  claim stay_below(order + [own[at]], own, other)
}
