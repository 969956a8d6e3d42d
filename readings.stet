// Finds the mixtures in which each figure is read, and from those, the figures' switches.
//
// Working out the amounts doesn't show that, since what's been kept for one mixture isn't worked
// out again for the next. So this goes back over the rows that lead to a figure that can switch, a
// region of mixtures at a time.

import ./choices { Choices }
import ./links
import ./mixture_sets { MixtureSet }
import ./regions { Region }
import ./shapley { Count, Mixture, Position }
import ./sheets { Part, Sheet }
import ./switches { Switch }
import ./workings { Workings }

// Says of each part whether it's a figure that can switch, or might lead to one.
internal fn watched(sheet: Sheet, readers: [List<Size>]) -> List<Bool> {
  require readers.size == sheet.parts.size
  proved require links.are_within(readers, sheet.parts.size)
  claim result.size == sheet.parts.size

  switching: List<Mixture> = List.filled_by(sheet.parts.size, place => {
    if can_switch(sheet.parts.value_at(place)) { 1 } else { 0 }
  })

  links.spread(switching, readers).map(leads_to_one => leads_to_one != 0)
}

// Returns each cause's switches of figures.
internal fn find_switches(
  take work: Workings,
  readers: [List<Size>],
  is_watched: [Bool],
  count: Count,
) -> List<List<Switch>> {
  spec parts = (old work).sheet.parts
  require is_watched.size == work.sheet.parts.size
  proved require work.is_idle(), readers.size == parts.size, links.are_within(readers, parts.size)
  proved require every place in 0..parts.size {
    parts.value_at(place).depends_on < 1 << count and every m in 0..1 << count {
      parts.value_at(place).is_figure or work.sheet.has_amount(place, m)
    }
  }

  claim result.size == count

  sheet = work.sheet
  var found = List.filled(count, List<Switch>())
  var chosen = Choices(work, is_watched)
  var readings = unread(chosen.decided_by, sheet, readers)
  for place in 0..sheet.parts.size {
    if sheet.parts.value_at(place).is_figure or not is_watched[place] { continue }
    prove every m: Mixture { sheet.has_amount(place, m) } by {
      sheets.parts_have_their_places(sheet, place, m)
      prove sheet.has_amount(place, m & sheet.parts.value_at(place).depends_on)
    }

    follow(edit chosen, place, Region.everywhere(), edit readings)
  }

  for place, is_read in readings {
    if is_read.is_empty() or not can_switch(sheet.parts.value_at(place)) { continue }
    for cause in 0..count {
      found[cause].append(in_figure(chosen, place, is_read, cause))
    }
  }

  found
}

fn can_switch(part: Part) -> Bool {
  part.is_figure and part.depends_on != 0 and part.row_names().size > 1
}

// Returns an empty set for the mixtures in which each part is read. A figure's set goes by the
// causes that decide its own row, and the rows of all that lead to it.
fn unread(decided_by: [Mixture], sheet: Sheet, readers: [List<Size>]) -> List<MixtureSet> {
  require readers.size == sheet.parts.size, decided_by.size == sheet.parts.size
  proved require links.are_within(readers, sheet.parts.size)
  claim result.size == sheet.parts.size

  var figures_read = List.filled(sheet.parts.size, List<Size>())
  for place in 0..sheet.parts.size {
    invariant figures_read.size == readers.size and links.are_within(figures_read, readers.size)

    if not sheet.parts.value_at(place).is_figure { continue }
    for reader in readers[place] { figures_read[reader].push(place) }
  }

  links.spread(decided_by, figures_read).map(causes => MixtureSet(causes))
}

// The part at this place is worked out throughout the region. This notes where it reads each
// watched figure, and goes on to those.
fn follow(edit chosen: Choices, place: Size, region: Region, edit readings: [MixtureSet]) {
  spec sheet = (old chosen).sheet
  decreases left_to_read(readings)
  proved require place < chosen.sheet.parts.size, readings.size == chosen.sheet.parts.size
  proved require every m: Mixture {
    if region.has(m) { chosen.sheet.has_amount(place, m) }
  }

  claim identical(chosen.sheet, sheet)
  claim chosen.decided_by == (old chosen).decided_by
  claim left_to_read(readings) <= left_to_read(old readings)
  claim terminates

  causes = chosen.decided_by[place]
  for happened in Region.over(region.undecided & causes).mixtures() {
    alike = region.with_just(happened, causes)
    reads = chosen.reads(place, alike.happened)
    for other in reads {
      invariant left_to_read(readings) <= left_to_read(old readings)

      // allow(deep-input): it goes as deep as the caller's table does, which README.md warns of.
      if readings[other].add(alike) { follow(edit chosen, other, alike, edit readings) }
    }
  }
}

spec fn left_to_read(readings: [MixtureSet]) -> Int {
  claim result >= 0

  readings.sum(is_read => is_read.room())
}

// Returns the switches that a cause makes in the figure at this place.
fn in_figure(chosen: Choices, place: Size, is_read: MixtureSet, cause: Position) -> List<Switch> {
  require place < chosen.sheet.parts.size

  if not shapley.has(chosen.decided_by[place] & is_read.causes, cause) { return [] }
  name = chosen.sheet.parts.key_at(place)
  switches.tally(name, chosen.row_names, is_read.causes, cause, (earlier, later) => {
    if is_read.has(earlier) and is_read.has(later) {
      (chosen.row_in(place, earlier), chosen.row_in(place, later))
    } else {
      (none, none)
    }
  })
}
