// Why a lineup has each version's rows in their own order.

part of mixing

// Like `woven`, with the rows of only one version.
spec fn rebuilt(leaders: [Text], own: [Text], other: [Text]) -> [Text] {
  last = leaders.last() else return followers(own, other, none)
  rebuilt(leaders[..leaders.size - 1], own, other) + [last] + followers(own, other, last)
}

proof fn weaving_keeps_both(leaders: [Text], was: [Text], now: [Text]) {
  require every name in leaders { was.has(name) and now.has(name) }
  claim kept(woven(leaders, was, now), was) == rebuilt(leaders, was, now)
  claim kept(woven(leaders, was, now), now) == rebuilt(leaders, now, was)

  followers_belong_to_one(was, now, leaders.last())
  followers_belong_to_one(now, was, leaders.last())
  if leaders.size > 0 { weaving_keeps_both(leaders[..leaders.size - 1], was, now) }
}

proof fn followers_belong_to_one(own: [Text], other: [Text], leader: Text?) {
  claim kept(followers(own, other, leader), own) == followers(own, other, leader)
  claim kept(followers(own, other, leader), other) == []
}

proof fn rebuilding_restores(own: [Text], other: [Text]) {
  require own.all_distinct(name => name)
  claim rebuilt(kept(own, other), own, other) == own

  if own.last() is some(last) {
    above = own[..own.size - 1]
    leaders = kept(above, other)
    rebuilding_restores(above, other)
    prove own == above + [last]
    if other.has(last) {
      other_leaders_are_untouched(leaders, above, last, other)
      only_names_lead(above, other, last)
    } else {
      if leaders.last() is some(leader) {
        kept_names_are_distinct(above, other)
        other_leaders_are_untouched(leaders[..leaders.size - 1], above, last, other)
      }
    }
  }
}

proof fn other_leaders_are_untouched(leaders: [Text], above: [Text], last: Text, other: [Text]) {
  require other.has(last) or (kept(above, other).last() is some(leader) and not leaders.has(leader))
  claim rebuilt(leaders, above + [last], other) == rebuilt(leaders, above, other)

  if leaders.size > 0 {
    other_leaders_are_untouched(leaders[..leaders.size - 1], above, last, other)
  }
}

proof fn only_names_lead(own: [Text], other: [Text], leader: Text) {
  require not own.has(leader)
  claim followers(own, other, leader) == []
}

proof fn kept_names_are_distinct(own: [Text], other: [Text]) {
  require own.all_distinct(name => name)
  claim kept(own, other).all_distinct(name => name)
}

// Both lineups have the same rows.
pub proof fn lineups_agree(was: [Text], now: [Text], name: Text) {
  claim lineup(was, now, true).has(name) == lineup(was, now, false).has(name)

  woven_names(kept(was, now), was, now, name)
  woven_names(kept(now, was), was, now, name)
}

proof fn woven_names(leaders: [Text], was: [Text], now: [Text], name: Text) {
  claim woven(leaders, was, now).has(name)
    == (woven([], was, now).has(name)
      or any leader in leaders { comes_with(leader, was, now, name) })

  if leaders.size > 0 { woven_names(leaders[..leaders.size - 1], was, now, name) }
}

spec fn comes_with(leader: Text, was: [Text], now: [Text], name: Text) -> Bool {
  name == leader or followers(now, was, leader).has(name) or followers(was, now, leader).has(name)
}
