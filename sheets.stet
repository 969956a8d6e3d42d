// A table that's been made ready to run, either as one version or in any mixture of two.

import ./changes { Pairs }
import ./comparisons { Comparison }
import ./links
import ./offers { Offer }
import ./regions { Region }
import ./rules { Flaw, Formula, Section, Value, Version }
import ./shapley { Mixture }

// A version is the same in every mixture.
pub type Source = version(read Version) | mixtures(read Comparison)

// A figure or a section.
pub data Part {
  is_figure: Bool,
  offers: List<Offer>,

  // What it yields is the same in all mixtures that agree on these causes.
  depends_on: Mixture,

  // A figure that only one other figure reads, with the same causes, is only asked for an amount
  // again while that one is being worked out. So it needn't keep a list that may have a million.
  // That isn't so if a section reads it, since a section goes through the mixtures once for each
  // row.
  keeps_only_the_last: Bool = false,
}

// The figures are listed before the sections.
pub type Sheet { pub readonly source: Source, pub readonly parts: Map<Str, Part> }

pub fn Sheet.of_version(version: Version) -> Sheet {
  var parts = Map<Str, Part>()
  for figure in version.figures { parts.put(figure.name, fixed_part(figure, is_figure: true)) }
  for section in version.sections {
    parts.put(section.name, fixed_part(section, is_figure: false))
  }

  Sheet { source: :version(version), parts }
}

fn fixed_part(section: Section, is_figure: Bool) -> Part {
  offered = section.rows.map(row => Offer { row, region: Region.everywhere(), is_checked: false })
  Part { is_figure, offers: offered, depends_on: 0 }
}

// Lists, for each figure and section, the places of those that might read it.
pub fn readers(pairs: Pairs) -> List<List<Size>> {
  var found = List.filled(pairs.size, List<Size>())
  for place in 0..pairs.size {
    for name in pairs.value_at(place).inputs.amounts {
      if pairs.position(name) is some(other) { found[other].push(place) }
    }
  }

  found
}

pub fn Sheet.of_mixtures(comparison: Comparison, pairs: Pairs, readers: [List<Size>]) -> Sheet {
  from comparison, pairs

  own = pairs.map((name, rows) => comparison.causes_of(rows.possible_changes(name)))
  var parts = Map<Str, Part>()
  causes = links.spread(own, readers)
  for place, depends_on in causes {
    name = pairs.key_at(place)
    rows = pairs.value_at(place)
    offered = offers.of_mixtures(comparison, name, rows)
    keeps_only_the_last = rows.is_figure
      and readers[place] is [reader]
      and pairs.value_at(reader).is_figure
      and causes[reader] == depends_on
    parts.put(name, Part {
      is_figure: rows.is_figure,
      offers: offered,
      depends_on,
      keeps_only_the_last,
    })
  }

  Sheet { source: :mixtures(comparison), parts }
}

pub fn Sheet.fact_in(self, mixture: Mixture, name: Str) -> read Value? {
  from self

  match @source {
    :version(version) => version.facts.get(name)
    :mixtures(comparison) => comparison.fact_in(mixture, name)
  }
}

// Says whether the conditions of an offer's row hold, in a mixture that it's offered to.
pub fn Sheet.passes(self, mixture: Mixture, offer: Offer) -> Bool fails Flaw {
  if offer.is_checked { return true }
  for condition in offer.row.when {
    if not condition.holds(@fact_in(mixture, condition.fact)) { return false }
  }

  true
}

// Adds the places of the parts that a formula reads.
pub fn Sheet.add_reads(self, formula: Formula, edit places: Set<Size>) {
  match formula {
    :fixed(_) | :fact(_) => {}
    :amount_of(name) => if @parts.position(name) is some(place) { places.add(place) }
    :plus(a, b)
        | :minus(a, b)
        | :times(a, b)
        | :divided(a, b, _)
        | :lesser(a, b)
        | :greater(a, b) => {
      @add_reads(a, edit places)
      @add_reads(b, edit places)
    }
  }
}

// Returns each of the offers' rows once. Switches tell rows apart by their places in this.
pub fn Part.row_names(self) -> Set<Text> { Set.of(@offers.map(offer => offer.row.name)) }
