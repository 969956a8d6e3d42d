// Remembers what's been worked out for a part, for all the mixtures that agree on some causes.

import ./regions
import ./shapley { Mixture }

// Where a memo holds the value for the mixtures in which these have `happened`, of its causes.
pub data Slot { at: Size, happened: Mixture }

// Each mixture of the causes has a slot of its own.
pub fn Slot.of(mixture: Mixture, causes: Mixture) -> Slot {
  Slot { at: regions.rank(mixture, causes), happened: mixture & causes }
}

// They all share one slot, so only the last value is remembered.
pub fn Slot.only(mixture: Mixture, causes: Mixture) -> Slot {
  Slot { at: 0, happened: mixture & causes }
}

pub data Entry<T: Plain> { happened: Int, value: T }

// No mixture is negative, so this marks an empty entry. An optional would make each one larger, and
// there may be a million for each part.
const empty = -1

pub spec fn Entry.is_filled(self) -> Bool { @happened != empty }

// It takes no room until something is put in it, and then only as far as the last slot that's used.
pub type Memo<T: Plain> { pub readonly entries: List<Entry<T>> }

pub fn Memo.new() -> Memo<T> { Memo { entries: [] } }

pub fn Memo.get(self, slot: Slot) -> T? {
  entry = try @entries.get(slot.at)
  if entry.happened == slot.happened { entry.value } else { none }
}

pub fn Memo.put(edit self, slot: Slot, value: T) {
  @entries.grow_to(slot.at + 1, Entry { happened: empty, value })
  @entries[slot.at] = Entry { happened: slot.happened, value }
}
