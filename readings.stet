// Finds the mixtures in which each figure is read, and from those, the figures' switches.
//
// Working out the amounts doesn't show that, since what's remembered from one mixture isn't worked
// out again for the next. So this goes back over the rows that lead to a figure that can switch, a
// region of mixtures at a time.

import ./choices { Choices }
import ./links
import ./mixture_sets { MixtureSet }
import ./regions { Region }
import ./shapley { Count, Mixture, Position }
import ./sheets { Sheet }
import ./sifting
import ./switches { Switch }
import ./trials { Trials }
import ./watches { Watch, can_switch }
import ./workings { Workings }

// All that's needed to find the figures' switches, once it's known that each mixture has an amount.
pub type Search {
  // It may have more offers than the amounts need: those that read a watched figure in vain.
  pub readonly sheet: Sheet,
  watch: Watch,
  readers: [List<Size>],
}
  claim @watch.sheet.parts.size == @sheet.parts.size and @readers.size == @sheet.parts.size
  claim links.are_within(@readers, @sheet.parts.size)

// Returns none if no figure can switch.
internal fn Search.prepare(sheet: Sheet, readers: [List<Size>], edit trial: Trials) -> Search? {
  from sheet, readers
  proved require identical(trial.sheet, sheet)
  proved require readers.size == sheet.parts.size, links.are_within(readers, sheet.parts.size)
  claim identical(trial.sheet, sheet)
  claim if result is some(search) { search.sheet.has_the_parts_of(sheet) }

  watch = try Watch.over(sheet, readers)
  sifted = sifting.sift(sheet, edit trial, watch)
  Search { sheet: sifted, watch, readers }
}

// Returns each cause's switches of figures.
internal fn Search.find_switches(self, take work: Workings, count: Count) -> List<List<Switch>> {
  proved require work.is_idle(), @sheet.has_the_parts_of(work.sheet)
  proved require @sheet.has_causes_below(count), @sheet.yields_every_section(count)
  claim result.size == count

  sheet = @sheet
  var found = List.filled(count, List<Switch>())
  var chosen = Choices(work.moved_to(sheet), @watch)
  var readings = unread(chosen.decided_by, sheet, @readers)
  for place in 0..sheet.parts.size {
    if sheet.parts.value_at(place).is_figure or not @watch.leads_to_a_switch[place] { continue }
    prove every m: Mixture { sheet.has_amount(place, m) } by {
      sheets.parts_have_their_places(sheet, place, m)
      prove sheet.has_amount(place, m & sheet.parts.value_at(place).depends_on)
    }

    follow(edit chosen, place, Region.everywhere(), edit readings)
  }

  for place, is_read in readings {
    if is_read.is_empty() or not can_switch(sheet.parts.value_at(place)) { continue }
    for cause in 0..count {
      found[cause].append(in_figure(chosen, place, is_read, cause))
    }
  }

  found
}

// Returns an empty set for the mixtures in which each part is read. A figure's set goes by the
// causes that decide its own row, and the rows of all that lead to it.
fn unread(decided_by: [Mixture], sheet: Sheet, readers: [List<Size>]) -> List<MixtureSet> {
  require readers.size == sheet.parts.size, decided_by.size == sheet.parts.size
  proved require links.are_within(readers, sheet.parts.size)
  claim result.size == sheet.parts.size

  var figures_read = List.filled(sheet.parts.size, List<Size>())
  for place in 0..sheet.parts.size {
    invariant figures_read.size == readers.size and links.are_within(figures_read, readers.size)

    if not sheet.parts.value_at(place).is_figure { continue }
    for reader in readers[place] { figures_read[reader].push(place) }
  }

  links.spread(decided_by, figures_read).map(causes => MixtureSet(causes))
}

// The part at this place is worked out throughout the region. This notes where it reads each
// watched figure, and goes on to those.
fn follow(edit chosen: Choices, place: Size, region: Region, edit readings: [MixtureSet]) {
  spec sheet = (old chosen).sheet
  decreases left_to_read(readings)
  proved require place < chosen.sheet.parts.size, readings.size == chosen.sheet.parts.size
  proved require every m: Mixture {
    if region.has(m) { chosen.sheet.has_amount(place, m) }
  }

  claim identical(chosen.sheet, sheet)
  claim chosen.decided_by == (old chosen).decided_by
  claim left_to_read(readings) <= left_to_read(old readings)
  claim terminates

  causes = chosen.decided_by[place]
  for happened in Region.over(region.undecided & causes).mixtures() {
    alike = region.with_just(happened, causes)
    reads = chosen.reads(place, alike.happened)
    for other in reads {
      invariant left_to_read(readings) <= left_to_read(old readings)

      // allow(deep-input): it goes as deep as the caller's table does, which README.md warns of.
      if readings[other].add(alike) { follow(edit chosen, other, alike, edit readings) }
    }
  }
}

spec fn left_to_read(readings: [MixtureSet]) -> Int {
  claim result >= 0

  readings.sum(is_read => is_read.room())
}

// Returns the switches that a cause makes in the figure at this place.
fn in_figure(chosen: Choices, place: Size, is_read: MixtureSet, cause: Position) -> List<Switch> {
  require place < chosen.sheet.parts.size

  if not shapley.has(chosen.decided_by[place] & is_read.causes, cause) { return [] }
  name = chosen.sheet.parts.key_at(place)
  switches.tally(name, chosen.row_names, is_read.causes, cause, (earlier, later) => {
    if is_read.has(earlier) and is_read.has(later) {
      (chosen.row_in(place, earlier), chosen.row_in(place, later))
    } else {
      (none, none)
    }
  })
}
