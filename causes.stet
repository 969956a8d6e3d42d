// Gathers changes into the causes that get a share each.

import ./changes { Change }
import ./rules

// Changes that are taken to happen together, and get one share. It may list changes that didn't
// happen, so the same groups can be used for many comparisons.
pub data Group { name: Text, changes: List<Change> }

pub type Cause = change(Change) | group(Text)

Cause is Shown {
  fn text(self) -> Text {
    match self {
      :change(change) => "{change}"
      :group(name) => "group '{name}'"
    }
  }
}

pub type GroupError = duplicate_name(Text) | in_two_groups(Change)

GroupError is Shown {
  fn text(self) -> Text {
    match self {
      :duplicate_name(name) => "two groups are named '{name}'"
      :in_two_groups(change) => "{change} is in two groups"
    }
  }
}

// Returns each cause with its changes. A group stands where its first change would have, and is
// left out if it has none.
pub fn gather(happened: [Change], groups: [Group]) -> Map<Cause, List<Change>> fails GroupError {
  owners = group_of_each(groups)
  var gathered = Map<Cause, List<Change>>()
  for change in happened {
    cause: Cause = if owners.get(change) is some(name) { :group(name) } else { :change(change) }
    gathered.get_or_insert(cause, []).push(change)
  }

  gathered
}

fn group_of_each(groups: [Group]) -> Map<Change, Text> fails GroupError {
  if rules.first_repeat(groups.map(group => group.name)) is some(name) {
    fail GroupError.duplicate_name(name)
  }

  var owners = Map<Change, Text>()
  for group in groups {
    for change in group.changes {
      if owners.get_or_insert(change, group.name) != group.name {
        fail GroupError.in_two_groups(change)
      }
    }
  }

  owners
}
