// Finds the row that a part uses in a mixture, and the watched figures that it reads there.
//
// That's the same in all mixtures that agree on the causes of its conditions and requirements. So a
// figure's rows are gone through once for each mixture of those, however often it's read.

part proofs/choices

import ./meaning
import ./memos { Memo, Slot }
import ./offers { Offer }
import ./rules { Flaw, NoAmount, Row }
import ./shapley { Mixture, either }
import ./sheets { Sheet }
import ./switches
import ./tracing
import ./watches { Watch }
import ./workings { Workings }

// The row is given by its place in `row_names`, and the figures by theirs in the sheet.
data Choice { row: Int?, reads: List<Size> }

pub type Choices {
  pub readonly sheet: read Sheet,
  pub readonly decided_by: List<Mixture>,  // By part.
  pub readonly row_names: Set<Text>,
  work: Workings,
  watch: read Watch,
  found: Set<Choice>,
  made: List<Memo<Size>>,  // Each figure's choices, by their places in `found`.
}
  claim @decided_by.size == @sheet.parts.size and @watch.sheet.parts.size == @sheet.parts.size
  claim @made.size == @sheet.parts.size and @work.is_idle() and identical(@work.sheet, @sheet)
  claim every place, causes in @decided_by {
    decide(causes, @sheet, @sheet.parts.value_at(place).offers)
  }
  claim every choice in @found.keys() { switches.is_place(choice.row, @row_names) }

  // Whatever a part is found to read has an amount, wherever the part has one.
  claim every place, memo in @made {
    every entry in memo.entries {
      if entry.is_filled() {
        entry.value < @found.size
          and can_read(
            @found.keys()[entry.value].reads,
            @sheet,
            place,
            entry.happened,
            @decided_by[place],
          )
      }
    }
  }

// These have amounts wherever the part has one, and just `happened` of the `causes` have happened.
pub spec fn can_read(
  reads: [Size],
  sheet: Sheet,
  place: Int,
  happened: Int,
  causes: Mixture,
) -> Bool {
  every other in reads {
    other < sheet.parts.size and every m: Mixture {
      if m & causes == happened and sheet.has_amount(place, m) { sheet.has_amount(other, m) }
    }
  }
}

internal fn Choices.new(take work: Workings, watch: Watch) -> Choices {
  require watch.sheet.parts.size == work.sheet.parts.size
  proved require work.is_idle()
  claim identical(result.sheet, (old work).sheet)

  sheet = work.sheet
  Choices {
    sheet,
    decided_by: List.filled_by(
      sheet.parts.size,
      place => deciding(sheet, sheet.parts.value_at(place).offers),
    ),
    row_names: Set(),
    work,
    watch,
    found: Set(),
    made: List.filled(sheet.parts.size, Memo<Size>.new()),
  }
}

// Returns the causes that decide which of the offers matches first.
fn deciding(sheet: Sheet, offered: [Offer]) -> Mixture {
  claim decide(result, sheet, offered)

  var causes: Mixture = 0
  for at, offer in offered {
    invariant decide(causes, sheet, offered[..at])

    causes = either(causes, deciding_one(sheet, offer))
  }

  causes
}

fn deciding_one(sheet: Sheet, offer: Offer) -> Mixture {
  claim every m: Mixture {
    every n: Mixture {
      if m & result == n & result { is_alike(offer, sheet, m, n) }
    }
  }

  var causes: Mixture = 0
  for at, requirement in offer.row.requires {
    invariant every m: Mixture {
      every n: Mixture {
        if m & causes == n & causes {
          every done in offer.row.requires[..at] {
            sheet.is_met_in(m, done) == sheet.is_met_in(n, done)
          }
        }
      }
    }

    causes = either(causes, sheet.causes_compared(requirement))
  }

  checked = if offer.is_checked { 0 } else { sheet.causes_checked(offer.row.when) }
  either(either(causes, checked), offer.region.decided())
}

// Returns the places of the watched figures that the part reads in this mixture.
internal fn Choices.reads(edit self, place: Size, mixture: Mixture) -> List<Size> {
  proved require @sheet.has_amount(place, mixture)
  claim identical(@sheet, old @sheet) and @decided_by == old @decided_by
  claim can_read(result, @sheet, place, mixture & @decided_by[place], @decided_by[place])

  slot = Slot.of(mixture, @decided_by[place])
  if @made[place].get(slot) is some(choice) { return @found.key_at(choice).reads }

  var all = Set<Size>()
  name = row_in_use(edit @work, place, mixture, proof_only(@decided_by[place]), edit all) catch _ {
    never
  }

  reads = all.keys().filter(other => @watch.has(other))
  prove can_read(reads, @sheet, place, slot.happened, @decided_by[place])

  // A section is only asked about each mixture once.
  if not @sheet.parts.value_at(place).is_figure { return reads }
  row: Int? = if name is some(text) { place_in(edit @row_names, text) } else { none }
  choice = place_in(edit @found, Choice { row, reads })
  @made[place].put(slot, choice)
  reads
}

// Adds the item if it's new.
fn place_in<T: Key + Copy + Owned>(edit set: Set<T>, take item: T) -> Size {
  claim result < set.size and set.key_at(result) == item and (old set).size <= set.size
  claim every at in 0..set.size {
    if at < (old set).size { set.key_at(at) == (old set).key_at(at) } else { at == result }
  }

  if set.position(item) is some(at) { return at }
  set.put(item)
  set.size - 1
}

// Returns the place in `row_names` of the row that a figure uses, if `reads` has been asked.
pub fn Choices.row_in(self, place: Size, mixture: Mixture) -> Int? {
  require place < @sheet.parts.size
  claim switches.is_place(result, @row_names)

  choice = try @made[place].get(Slot.of(mixture, @decided_by[place]))
  @found.key_at(choice).row
}

// Returns the name of the part's first row that matches, and adds the places of all that it reads.
fn row_in_use(
  edit work: Workings,
  place: Size,
  mixture: Mixture,
  causes: ProofOnly<Mixture>,
  edit reads: Set<Size>,
) -> Text? fails Flaw | NoAmount {
  spec start = (old work).sheet
  proved require work.is_idle(), work.sheet.has_amount(place, mixture), reads.size == 0
  proved require decide(causes, work.sheet, work.sheet.parts.value_at(place).offers)
  claim succeeds and work.is_idle() and identical(work.sheet, start) and start.has_places(reads)
  claim every n: Mixture {
    if n & causes == mixture & causes and start.has_amount(place, n) {
      start.have_amounts(reads, n)
    }
  }

  sheet = work.sheet
  offered = sheet.parts.value_at(place).offers
  for at, offer in offered {
    invariant every n: Mixture {
      if n & causes == mixture & causes and sheet.has_amount(place, n) {
        sheet.have_amounts(reads, n)
          and offers.verdict(offered[..at], n, sheet.facts_in(n), sheet.known_in(n)) is :no_match
      }
    }

    proof one_more_is_tried(sheet, place, at)
    prove every n: Mixture {
      if n & causes == mixture & causes { is_alike(offer, sheet, mixture, n) }
    }

    if not offer.region.includes(mixture) or not sheet.passes(mixture, offer) { continue }
    proof what_is_read_has_an_amount(offer.row, sheet, mixture)
    if tracing.try_row(edit work, mixture, offer.row, edit reads) { return offer.row.name }
  }

  none
}
