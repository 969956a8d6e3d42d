// Which figures have to be watched, in order to find the figures' switches.
//
// A figure only switches where it's read. So it matters where each one that can switch is read, and
// each one that might lead to such a figure. Those are the watched figures.

import ./links
import ./offers { Offer }
import ./regions { Region }
import ./rules { Requirement }
import ./sheets { Part, Sheet }

pub type Watch {
  pub readonly sheet: read Sheet,
  pub readonly leads_to_a_switch: List<Bool>,  // By part.
}
  claim @leads_to_a_switch.size == @sheet.parts.size

pub fn can_switch(part: Part) -> Bool {
  part.is_figure and part.depends_on != 0 and part.row_names().size > 1
}

// Returns none if no figure can switch.
internal fn Watch.over(sheet: Sheet, readers: [List<Size>]) -> Watch? {
  from sheet
  proved require readers.size == sheet.parts.size, links.are_within(readers, sheet.parts.size)
  claim if result is some(watch) { identical(watch.sheet, sheet) }

  switching = List.filled_by(sheet.parts.size, place => can_switch(sheet.parts.value_at(place)))
  if not switching.has(true) { return none }
  Watch { sheet, leads_to_a_switch: links.reached(switching, readers) }
}

// Whether the part at this place is a watched figure.
pub fn Watch.has(self, place: Size) -> Bool {
  require place < @sheet.parts.size

  @leads_to_a_switch[place] and @sheet.parts.value_at(place).is_figure
}

// The watched figure at this place is read by the mixtures of a region.
data Sighting { figure: Size, region: Region }

// What one part's offers, as far as they've been gone through, are sure to read.
pub type Sightings { watch: read Watch, sure: Set<Sighting> }

pub fn Sightings.new(watch: Watch) -> Sightings { Sightings { watch, sure: Set() } }

// Returns the place of the offer's first requirement that reads a watched figure, where no earlier
// offer is sure to read it.
pub fn Sightings.first_to_read_more(self, offer: Offer) -> Size? {
  claim if result is some(at) { at < offer.row.requires.size }

  offer.row.requires.find_where(requirement => {
    @made_by(requirement, offer.region).any(sighting => not @sure.has(sighting))
  })
}

// Notes that every mixture of the region tries the requirement, unless it has stopped earlier.
pub fn Sightings.add(edit self, requirement: Requirement, region: Region) {
  @sure.extend(@made_by(requirement, region))
}

fn Sightings.made_by(self, requirement: Requirement, region: Region) -> List<Sighting> {
  var places = Set<Size>()
  @watch.sheet.add_compared(requirement, edit places)
  var found = List<Sighting>()
  for figure in places {
    if @watch.has(figure) { found.push(Sighting { figure, region }) }
  }

  found
}
