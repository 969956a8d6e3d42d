// How the parts' claims add up to those of `explain`.

part of why_changed

proof fn causes_divide_the_changes(
  before: Version,
  after: Version,
  groups: [Group],
  gathered: [MapEntry<Cause, List<Change>>],
) {
  require causes.are_causes(gathered, before, after, groups)

  members = gathered.map(entry => entry.value)
  claim comparisons.share_no_change(members)
  claim cover_the_differences(members, before, after)
  claim every entry in gathered {
    every change: Change {
      entry.value.has(change) == is_due_to([entry.key], change, before, after, groups)
    }
  }

  prove every entry in gathered {
    is_due_to([entry.key], entry.value[0], before, after, groups)
  }
}

spec fn cover_the_differences(members: [List<Change>], before: Version, after: Version) -> Bool {
  every change: Change {
    if mixing.differs(before, after, change) {
      any at in 0..members.size { members[at].has(change) }
    }
  }
}

proof fn ends_are_the_versions(before: Version, after: Version, members: [List<Change>]) {
  require meaning.has_unique_names(before), meaning.has_unique_names(after)
  require members.size <= max_causes, cover_the_differences(members, before, after)

  last = (1 << members.size) - 1
  claim mixing.amount_after(before, after, mixing.changes_in(members, 0)) == meaning.amount(before)
  claim mixing.amount_after(before, after, mixing.changes_in(members, last))
    == meaning.amount(after)

  prove every at in 0..members.size { shapley.contains(last, at) and not shapley.contains(0, at) }
  mixing.mixtures_run_from_old_to_new(before, after, mixing.changes_in(members, 0))
  mixing.mixtures_run_from_old_to_new(before, after, mixing.changes_in(members, last))
}

proof fn blaming(
  before: Version,
  after: Version,
  groups: [Group],
  gathered: [MapEntry<Cause, List<Change>>],
  m: Int,
  blamed: [Cause],
) {
  members = gathered.map(entry => entry.value)

  require causes.are_causes(gathered, before, after, groups)
  require every cause: Cause {
    blamed.has(cause)
      == any at in 0..gathered.size { shapley.contains(m, at) and gathered[at].key == cause }
  }

  claim every happened: List<Change> {
    if every change: Change {
      happened.has(change) == is_due_to(blamed, change, before, after, groups)
    } {
      mixing.amount_after(before, after, happened)
        == mixing.amount_after(before, after, mixing.changes_in(members, m))
    }
  } by {
    prove every other: Change {
      mixing.changes_in(members, m).has(other) == is_due_to(blamed, other, before, after, groups)
    }

    mixing.mixtures_agree(before, after, happened, mixing.changes_in(members, m))
  }
}
