// Finds the mixtures in which each figure is read, and from those, the figures' switches.
//
// Working out the amounts doesn't show that, since what's been kept for one mixture isn't worked
// out again for the next. So this goes back over the rows that lead to a figure that can switch.

import ./links
import ./meaning
import ./offers
import ./regions { Region, rank }
import ./rules { Flaw, NoAmount, Row }
import ./shapley { Count, Mixture, Position }
import ./sheets { Part, Sheet }
import ./switches { Switch }
import ./workings { Workings }

// What's been found of a figure that can switch, or that leads to one.
type Reading {
  // Whether it's read depends on these causes, which are those of the sections that lead to it.
  causes: Mixture,
  is_read: List<Bool>,  // By the rank of a mixture of those.

  // The place in `row_names` of the row that it uses, by the rank of a mixture of its own causes.
  // That's left empty for a figure with only one row to use.
  rows: List<Int?>,
  row_names: Set<Text>,
}
  claim @is_read.size == 1 << @causes.count_ones()
  claim every row in @rows { switches.is_place(row, @row_names) }

// Says of each part whether it's a figure that can switch, or might lead to one.
internal fn watched(sheet: Sheet, readers: [List<Size>]) -> List<Bool> {
  require readers.size == sheet.parts.size
  proved require links.are_within(readers, sheet.parts.size)
  claim result.size == sheet.parts.size

  switching: List<Mixture> = List.filled_by(sheet.parts.size, place => {
    if can_switch(sheet.parts.value_at(place)) { 1 } else { 0 }
  })

  links.spread(switching, readers).map(leads_to_one => leads_to_one != 0)
}

// Returns each cause's switches of figures.
internal fn find_switches(
  edit work: Workings,
  readers: [List<Size>],
  is_watched: [Bool],
  count: Count,
) -> List<List<Switch>> {
  spec parts = (old work).sheet.parts
  require is_watched.size == work.sheet.parts.size
  proved require work.is_idle(), readers.size == parts.size, links.are_within(readers, parts.size)
  proved require every place in 0..parts.size {
    parts.value_at(place).depends_on < 1 << count and every m in 0..1 << count {
      parts.value_at(place).is_figure or work.sheet.has_amount(place, m)
    }
  }

  claim result.size == count

  sheet = work.sheet
  var found = List.filled(count, List<Switch>())
  if not is_watched.has(true) { return found }

  var readings = unread(sheet, readers, is_watched)
  for place in 0..sheet.parts.size {
    section = sheet.parts.value_at(place)
    if section.is_figure or not is_watched[place] { continue }
    for mixture in Region.over(section.depends_on).mixtures() {
      follow(edit work, place, mixture, section.depends_on, edit readings)
    }
  }

  for place in 0..sheet.parts.size {
    reading = readings[place] else continue
    if reading.rows.is_empty() { continue }
    figure = sheet.parts.value_at(place)
    for cause in 0..count {
      found[cause].append(reading.switches(sheet.parts.key_at(place), figure.depends_on, cause))
    }
  }

  found
}

fn can_switch(part: Part) -> Bool {
  part.is_figure and part.depends_on != 0 and part.row_names().size > 1
}

// Returns a reading, with nothing found yet, at the place of each watched figure.
fn unread(sheet: Sheet, readers: [List<Size>], is_watched: [Bool]) -> List<Reading?> {
  require readers.size == sheet.parts.size, is_watched.size == sheet.parts.size
  proved require links.are_within(readers, sheet.parts.size)
  claim result.size == sheet.parts.size

  var own = List.filled(sheet.parts.size, Mixture(0))
  var figures_read = List.filled(sheet.parts.size, List<Size>())
  for place in 0..sheet.parts.size {
    invariant figures_read.size == own.size and links.are_within(figures_read, own.size)

    part = sheet.parts.value_at(place)
    if not part.is_figure {
      own[place] = part.depends_on
    } else if is_watched[place] {
      for reader in readers[place] { figures_read[reader].push(place) }
    }
  }

  causes = links.spread(own, figures_read)
  List.filled_by(sheet.parts.size, place => {
    part = sheet.parts.value_at(place)
    if part.is_figure and causes[place] != 0 { some(Reading(part, causes[place])) } else { none }
  })
}

fn Reading.new(figure: Part, causes: Mixture) -> Reading {
  Reading {
    causes,
    is_read: List.filled(1 << causes.count_ones(), false),
    row_names: figure.row_names(),
    rows: [],
  }
}

// The part at this place is worked out in every mixture that agrees with this one on the `settled`
// causes, and reads the same in all of them. This notes that, and goes on to the figures it reads.
fn follow(
  edit work: Workings,
  place: Size,
  mixture: Mixture,
  settled: Mixture,
  edit readings: [Reading?],
) {
  decreases left_to_read(readings)
  proved require work.is_idle(), work.sheet.has_amount(place, mixture)
  proved require readings.size == work.sheet.parts.size
  claim work.is_idle() and identical(work.sheet, (old work).sheet)
  claim left_to_read(readings) <= left_to_read(old readings)
  claim terminates

  sheet = work.sheet
  var reads = Set<Size>()
  row = row_in_use(edit work, place, mixture, edit reads) catch _ { never }
  if edit readings[place] is some(reading) and row is some(name) {
    reading.note_row(rank(mixture, sheet.parts.value_at(place).depends_on), name)
  }

  for other in reads {
    invariant work.is_idle() and identical(work.sheet, sheet)
    invariant left_to_read(readings) <= left_to_read(old readings)

    prove sheet.has_amount(other, mixture)
    is_news = edit readings[other] is some(reading) and reading.note_read(mixture, settled)

    // allow(deep-input): it goes as deep as the caller's table does, which README.md warns of.
    if is_news { follow(edit work, other, mixture, settled, edit readings) }
  }
}

spec fn left_to_read(readings: [Reading?]) -> Int {
  claim result >= 0

  readings.sum(reading => if reading is some(found) { found.is_read.count_of(false) } else { 0 })
}

// Returns the name of the part's first row that matches, and adds the places of all that it reads.
fn row_in_use(edit work: Workings, place: Size, mixture: Mixture, edit reads: Set<Size>) -> Text?
    fails Flaw | NoAmount {
  proved require work.is_idle(), work.sheet.has_amount(place, mixture)
  proved require work.sheet.have_amounts(reads, mixture)
  claim succeeds and work.is_idle() and identical(work.sheet, (old work).sheet)
  claim work.sheet.have_amounts(reads, mixture)

  sheet = work.sheet
  offered = sheet.parts.value_at(place).offers
  spec facts = sheet.facts_in(mixture)
  spec known = sheet.known_in(mixture)
  proof sheets.parts_have_their_places(sheet, place, mixture)
  prove offers.verdict(offered, mixture, facts, known) is not :flawed
  for at, offer in offered {
    invariant work.is_idle() and identical(work.sheet, sheet) and sheet.have_amounts(reads, mixture)
    invariant offers.verdict(offered[..at], mixture, facts, known) is :no_match

    proof offers.offers_stop(offered, at + 1, mixture, facts, known)
    if not offer.region.includes(mixture) or not sheet.passes(mixture, offer) { continue }
    if meets_all(edit work, offer.row, mixture, edit reads) {
      sheet.add_reads(offer.row.amount, edit reads)
      return offer.row.name
    }
  }

  none
}

// Says whether the row's requirements are met, and adds the places that those it tried have read.
fn meets_all(edit work: Workings, row: Row, mixture: Mixture, edit reads: Set<Size>) -> Bool
    fails Flaw | NoAmount {
  spec facts = (old work).sheet.facts_in(mixture)
  spec known = (old work).sheet.known_in(mixture)
  proved require work.is_idle(), work.sheet.have_amounts(reads, mixture)
  claim identical(work.sheet, (old work).sheet)
  claim meaning.all_are_met(row.requires, facts, known) == if succeeds { result } else { none }
  claim if succeeds { work.is_idle() and work.sheet.have_amounts(reads, mixture) }

  for at, requirement in row.requires {
    invariant meaning.all_are_met(row.requires[..at], facts, known) == true

    proof meaning.requirements_stop(row.requires, at + 1, facts, known)
    is_met = work.meets(mixture, requirement)
    work.sheet.add_compared(requirement, edit reads)
    if not is_met { return false }
  }

  true
}

fn Reading.note_row(edit self, slot: Mixture, name: Text) {
  claim @is_read == old @is_read

  if @row_names.size < 2 { return }
  @rows.grow_to(slot + 1, none)
  @rows[slot] = @row_names.position(name)
}

// Notes that the figure is read wherever the `settled` causes are as in this mixture. Returns false
// if that was all known.
fn Reading.note_read(edit self, mixture: Mixture, settled: Mixture) -> Bool {
  claim @is_read.count_of(false) + (if result { 1 } else { 0 }) <= (old @is_read).count_of(false)

  first = rank(mixture, @causes)
  open = rank(@causes & ~settled, @causes)
  var is_news = false
  for others in Region.over(open).mixtures() {
    if not @is_read[first | others] {
      @is_read[first | others] = true
      is_news = true
    }
  }

  is_news
}

// Returns the switches that a cause makes in the figure, which depends on its `own` causes.
fn Reading.switches(self, figure: Str, own: Mixture, cause: Position) -> List<Switch> {
  if not shapley.has(own & @causes, cause) { return [] }
  switches.tally(figure, @row_names, @causes, cause, (earlier, later) => {
    if @row_in(earlier, own) is some(from) and @row_in(later, own) is some(to) {
      (from, to)
    } else {
      (none, none)
    }
  })
}

// Returns the place of the row in use, or none if the figure isn't read.
fn Reading.row_in(self, mixture: Mixture, own: Mixture) -> Int? {
  claim switches.is_place(result, @row_names)

  if @is_read[rank(mixture, @causes)] { try @rows.get(rank(mixture, own)) } else { none }
}
