// Gathers changes into the causes that get a share each.

import ./absences
import ./changes { Change, Pairs }
import ./inputs { Inputs }
import ./leads
import ./mixing
import ./rules { Version }
import ./versions

// Changes that are taken to happen together, and get one share. It may list changes that didn't
// happen, so the same groups can be used for many comparisons. It takes a rename by listing that,
// or the row under either of its names.
pub data Group { name: Text, changes: List<Change> }

pub type Cause = change(Change) | group(Text)

Cause is Shown {
  fn text(self) -> Text {
    match self {
      :change(change) => "{change}"
      :group(name) => "group '{name}'"
    }
  }
}

pub type GroupError = duplicate_name(Text) | in_two_groups(Change)

GroupError is Shown {
  fn text(self) -> Text {
    match self {
      :duplicate_name(name) => "two groups are named '{name}'"
      :in_two_groups(change) => "{change} is in two groups"
    }
  }
}

pub spec fn Group.takes(self, change: Change) -> Bool {
  @changes.has(change)
    or (change is :rename(part, from, to)
      and (@changes.has(:row(part, from)) or @changes.has(:row(part, to))))
}

// The group that takes the change, or else the change by itself.
pub spec fn cause_of(change: Change, groups: [Group]) -> Cause {
  if groups.first_where(group => group.takes(change)) is some(group) {
    :group(group.name)
  } else {
    :change(change)
  }
}

// No two groups share a name or a change.
pub spec fn are_apart(groups: [Group]) -> Bool {
  every b in 0..groups.size {
    every a in 0..b {
      groups[a].name != groups[b].name
        and every change in groups[b].changes { not groups[a].changes.has(change) }
    }
  }
}

pub spec fn is_taken_twice(change: Change, groups: [Group]) -> Bool {
  any b in 0..groups.size {
    any a in 0..b { groups[a].takes(change) and groups[b].takes(change) }
  }
}

// Two groups share a name, list the same change or take the same rename.
pub spec fn clash(groups: [Group], before: Version, after: Version) -> Bool {
  not are_apart(groups) or any change: Change {
    mixing.differs(before, after, change) and is_taken_twice(change, groups)
  }
}

// These are the causes of the differences, and each has its own differences once and no others.
pub spec fn are_causes(
  gathered: [MapEntry<Cause, List<Change>>],
  before: Version,
  after: Version,
  groups: [Group],
) -> Bool {
  gathered.all_distinct(entry => entry.key)
    and (every change: Change {
      if mixing.differs(before, after, change) {
        any entry in gathered { entry.key == cause_of(change, groups) }
      }
    })
    and every entry in gathered {
      entry.value.size > 0 and every change: Change {
        entry.value.count_of(change)
          == if mixing.differs(before, after, change) and cause_of(change, groups) == entry.key {
            1
          } else {
            0
          }
      }
    }
}

// Lists the causes of the differences between two versions, each with its changes.
internal fn between(
  before: Version,
  after: Version,
  pairs: Pairs,
  groups: [Group],
) -> List<MapEntry<Cause, List<Change>>> fails GroupError {
  proved require changes.are_paired(pairs, before, after)
  claim fails == clash(groups, before, after)
  claim if succeeds { are_causes(result, before, after, groups) }

  gather(changes.between(before, after, pairs), groups).entry_list()
}

// Returns the places of the causes that count toward the limit. The others have nothing but changes
// that can't matter, so they don't have to be weighed.
internal fn counted(
  gathered: [MapEntry<Cause, List<Change>>],
  before: Version,
  after: Version,
  pairs: Pairs,
  led_to: Inputs,
  kept: Set<Text>,
) -> List<Size> {
  proved require changes.are_paired(pairs, before, after)
  proved require leads.are_led_to(led_to, before, after), absences.are_kept(kept, before, after)
  claim result.all_distinct(at => at) and every at in result { at < gathered.size }
  claim every at, entry in gathered { result.has(at) == mixing.counts(before, after, entry.value) }

  proof leads.it_tells_what_can_matter(before, after, pairs, led_to, kept)
  var places = List<Size>()
  for at, entry in gathered {
    if entry.value.any(change => leads.can_matter(change, pairs, led_to, kept)) { places.push(at) }
  }

  places
}

// Returns each cause with its changes. A group stands where its first change would have, and is
// left out if it has none.
fn gather(happened: [Change], groups: [Group]) -> Map<Cause, List<Change>> fails GroupError {
  claim succeeds
    == (are_apart(groups) and every change in happened { not is_taken_twice(change, groups) })
  claim if succeeds {
    every change in happened { result.has(cause_of(change, groups)) }
  }

  claim if succeeds {
    every cause, members in result {
      members.size > 0 and members == happened.filter(change => cause_of(change, groups) == cause)
    }
  }

  owners = group_of_each(groups)
  var gathered = Map<Cause, List<Change>>()
  for at, change in happened {
    invariant every cause: Cause {
      (gathered.get(cause) else [])
        == happened[..at].filter(done => cause_of(done, groups) == cause)
    }

    invariant every _, members in gathered { members.size > 0 }
    invariant every done in happened[..at] { gathered.has(cause_of(done, groups)) }
    invariant every done in happened[..at] { not is_taken_twice(done, groups) }

    cause: Cause = if taker(change, owners) is some(name) { :group(name) } else { :change(change) }
    prove cause == cause_of(change, groups)
    gathered.get_or_insert(cause, []).push(change)
  }

  gathered
}

// Returns the name of the group that takes a change, given the group that lists each one.
fn taker(change: Change, owners: Map<Change, Text>) -> Text? fails GroupError {
  :rename(part, from, to) = change else return owners.get(change)
  var found: Text? = none
  for listed in [change, :row(part, from), :row(part, to)] {
    name = owners.get(listed) else continue
    if found is some(other) and other != name { fail GroupError.in_two_groups(change) }
    found = name
  }

  found
}

spec fn owner(change: Change, groups: [Group]) -> Text? {
  if groups.first_where(group => group.changes.has(change)) is some(group) {
    group.name
  } else {
    none
  }
}

fn group_of_each(groups: [Group]) -> Map<Change, Text> fails GroupError {
  claim succeeds == are_apart(groups)
  claim if succeeds {
    every change: Change { result.get(change) == owner(change, groups) }
  }

  if versions.first_repeat(groups.map(group => group.name[..])) is some(name) {
    fail GroupError.duplicate_name(name)
  }

  var owners = Map<Change, Text>()
  for at, group in groups {
    invariant are_apart(groups[..at])
    invariant every change: Change { owners.get(change) == owner(change, groups[..at]) }

    for done, change in group.changes {
      invariant every earlier in group.changes[..done] { owner(earlier, groups[..at]) is none }
      invariant every other: Change {
        owners.get(other)
          == if group.changes[..done].has(other) { group.name } else { owner(other, groups[..at]) }
      }

      if owners.get_or_insert(change, group.name) != group.name {
        fail GroupError.in_two_groups(change)
      }
    }
  }

  owners
}
