// Finds the mixtures in which each figure is read, and from those, the figures' switches.
//
// Working out the amounts doesn't show that, since what's been kept for one mixture isn't worked
// out again for the next. So this goes back over the rows that lead to a figure that can switch.

import ./links
import ./regions { Region, rank }
import ./rules { Flaw, NoAmount, Row }
import ./shapley { Count, Mixture }
import ./sheets { Part, Sheet }
import ./switches { Switch }
import ./workings { Workings }

// What's been found of a figure that can switch, or that leads to one.
data Reading {
  // Whether it's read depends on these causes, which are those of the sections that lead to it.
  causes: Mixture,
  is_read: List<Bool>,  // By the rank of a mixture of those.

  // The row that it uses, by the rank of a mixture of its own causes.
  row_names: Set<Text>,
  rows: List<Int?>,
}

// Returns each cause's switches of figures. Every mixture of the causes has to have an amount.
pub fn switches(edit work: Workings, readers: [List<Size>], count: Count) -> List<List<Switch>> {
  sheet = work.sheet
  var found = List.filled(count, List<Switch>())
  switching: List<Mixture> = sheet.parts.map((_, part) => if can_switch(part) { 1 } else { 0 })
  if not switching.has(1) { return found }

  is_watched = links.spread(switching, readers).map(leads_to_one => leads_to_one != 0)
  var readings = unread(sheet, readers, is_watched)
  for place in 0..sheet.parts.size {
    section = sheet.parts.value_at(place)
    if section.is_figure or not is_watched[place] { continue }
    for mixture in Region.over(section.depends_on).mixtures() {
      follow(edit work, place, mixture, section.depends_on, edit readings)
    }
  }

  for place, reading in readings {
    if switching[place] == 0 { continue }
    figure = sheet.parts.value_at(place)
    rows = reading.rows_where_read(figure.depends_on)
    for cause in 0..count {
      if not shapley.has(figure.depends_on, cause) { continue }
      name = sheet.parts.key_at(place)
      found[cause].append(switches.in_figure(name, reading.row_names, reading.causes, cause, rows))
    }
  }

  found
}

fn can_switch(part: Part) -> Bool {
  part.is_figure and part.depends_on != 0 and part.row_names().size > 1
}

// Returns a reading, with nothing found yet, by the place of each watched figure.
fn unread(sheet: Sheet, readers: [List<Size>], is_watched: [Bool]) -> Map<Size, Reading> {
  var own = List.filled(sheet.parts.size, Mixture(0))
  var figures_read = List.filled(sheet.parts.size, List<Size>())
  for place in 0..sheet.parts.size {
    part = sheet.parts.value_at(place)
    if not part.is_figure {
      own[place] = part.depends_on
    } else if is_watched[place] {
      for reader in readers[place] { figures_read[reader].push(place) }
    }
  }

  var readings = Map<Size, Reading>()
  for place, causes in links.spread(own, figures_read) {
    part = sheet.parts.value_at(place)
    if not part.is_figure or not is_watched[place] or causes == 0 { continue }
    is_read = List.filled(1 << causes.count_ones(), false)
    readings[place] = Reading { causes, is_read, row_names: part.row_names(), rows: [] }
  }

  readings
}

// The part at this place is worked out in every mixture that agrees with this one on the `settled`
// causes, and reads the same in all of them. This notes that, and goes on to the figures it reads.
fn follow(
  edit work: Workings,
  place: Size,
  mixture: Mixture,
  settled: Mixture,
  edit readings: Map<Size, Reading>,
) {
  sheet = work.sheet
  part = sheet.parts.value_at(place)
  var reads = Set<Size>()
  row = row_in_use(edit work, part, mixture, edit reads) catch _ { never }
  if edit readings.get(place) is some(reading) and row is some(used) {
    reading.note_row(rank(mixture, part.depends_on), used)
  }

  for other in reads {
    is_news = edit readings.get(other) is some(reading) and reading.note_read(mixture, settled)
    if is_news { follow(edit work, other, mixture, settled, edit readings) }
  }
}

// Returns the part's first row that matches, and adds the places of all that the part reads.
fn row_in_use(edit work: Workings, part: Part, mixture: Mixture, edit reads: Set<Size>) -> read Row?
    fails Flaw | NoAmount {
  from part

  sheet = work.sheet
  for offer in part.offers {
    if not offer.region.includes(mixture) or not sheet.passes(mixture, offer) { continue }
    if meets_all(edit work, offer.row, mixture, edit reads) {
      sheet.add_reads(offer.row.amount, edit reads)
      return offer.row
    }
  }

  none
}

fn meets_all(edit work: Workings, row: Row, mixture: Mixture, edit reads: Set<Size>) -> Bool
    fails Flaw | NoAmount {
  for requirement in row.requires {
    work.sheet.add_reads(requirement.left, edit reads)
    work.sheet.add_reads(requirement.right, edit reads)
    if not work.meets(mixture, requirement) { return false }
  }

  true
}

fn Reading.note_row(edit self, slot: Mixture, row: Row) {
  if @row_names.size < 2 { return }
  @rows.grow_to(slot + 1, none)
  @rows[slot] = @row_names.position(row.name)
}

// Notes that the figure is read wherever the `settled` causes are as in this mixture. Returns false
// if that was all known.
fn Reading.note_read(edit self, mixture: Mixture, settled: Mixture) -> Bool {
  first = rank(mixture, @causes)
  var is_news = false
  for others in Region.over(rank(@causes & ~settled, @causes)).mixtures() {
    if not replace(edit @is_read[first | others], true) { is_news = true }
  }

  is_news
}

// Lists the row in use by the rank of each mixture of the causes, with none where it isn't read.
fn Reading.rows_where_read(self, depends_on: Mixture) -> List<Int?> {
  own = rank(depends_on, @causes)
  List.filled_by(@is_read.size, at => if @is_read[at] { @rows[rank(at, own)] } else { none })
}
