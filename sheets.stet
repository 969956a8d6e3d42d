// A table that's been made ready to run, either as one version or in any mixture of two.

part proofs/sheets

import ./changes { Change, Pairs }
import ./comparisons { Comparison }
import ./links
import ./matching
import ./meaning { Facts, Known, Table, Verdict }
import ./mixing
import ./offers { Offer }
import ./regions { Region }
import ./rules { Condition, Flaw, Formula, Requirement, Row, Value, Version }
import ./shapley { Mixture, either }
import ./versions

// A version is the same in every mixture.
pub type Source = version(read Version) | mixtures(read Comparison)

// A figure or a section.
pub data Part {
  is_figure: Bool,
  offers: List<Offer>,

  // What it yields is the same in all mixtures that agree on these causes.
  depends_on: Mixture,

  // A figure that only one other figure reads, with the same causes, is only asked for an amount
  // again while that one is being worked out. So it needn't remember what may be a million.
  // That isn't so if a section reads it, since a section goes through the mixtures once for each
  // row.
  remembers_only_the_last: Bool = false,
}

// The figures are listed before the sections.
pub type Sheet { pub readonly source: Source, pub readonly parts: Map<Str, Part> }
  claim every m: Mixture { @source.table_in(m).names() == names_of(@parts) }
  claim every name, part in @parts { part.is_of(@source, name) }

pub spec fn Source.table_in(self, mixture: Int) -> Table {
  match self {
    :version(version) => meaning.table_of(version)
    :mixtures(comparison) => comparison.table_in(mixture)
  }
}

pub spec fn names_of(parts: Map<Str, Part>) -> [Text] { parts.entry_list().map(entry => entry.key) }

pub spec fn Part.is_of(self, source: Source, name: Text) -> Bool {
  every m: Mixture {
    table = source.table_in(m)
    alike = source.table_in(m & @depends_on)
    @is_figure == table.is_figure(name)
      and alike.known().get(name) == table.known().get(name)
      and alike.verdict_of(name) == table.verdict_of(name)
      and stand_for(@offers, m, table, name)
  }
}

// The offers come to the same as the part's rows. With fewer amounts to read, they only fail if the
// rows do.
pub spec fn stand_for(offered: [Offer], m: Int, table: Table, name: Text) -> Bool {
  offers.verdict(offered, m, table.facts, table.known()) == table.verdict_of(name)
    and every less: Known {
      if less.is_within(table.known())
          and offers.verdict(offered, m, table.facts, less) is :flawed {
        meaning.verdict(table.rows_of(name), table.facts, less) is :flawed
      }
    }
}

pub spec fn Sheet.facts_in(self, mixture: Int) -> Facts { @source.table_in(mixture).facts }

pub spec fn Sheet.known_in(self, mixture: Int) -> Known { @source.table_in(mixture).known() }

pub spec fn Sheet.name_at(self, place: Int) -> Text { names_of(@parts).get(place) else "" }

pub spec fn Sheet.verdict_in(self, mixture: Int, place: Int) -> Verdict {
  @source.table_in(mixture).verdict_of(@name_at(place))
}

internal fn Sheet.of_version(version: Version) -> Sheet {
  proved require meaning.has_unique_names(version)
  claim identical(result.source, :version(version))
  claim result.parts.size == version.figures.size + version.sections.size
  claim every at in version.figures.size..result.parts.size {
    not result.parts.value_at(at).is_figure
  }

  claim every at, verdict in meaning.table_of(version).verdicts() {
    result.verdict_in(0, version.figures.size + at) == verdict
  }

  spec names = mixing.own_figures(version) + mixing.own_sections(version)
  proof mixing.tables_have_their_parts(version)
  var parts = Map<Str, Part>()
  parts.reserve(version.figures.size + version.sections.size)
  for at in 0..version.figures.size + version.sections.size {
    invariant names_of(parts) == names[..at]

    is_figure = at < version.figures.size
    own = versions.part_at(version, at)
    offered = own.rows.map(row => Offer { row, region: Region.everywhere(), is_checked: false })
    part = Part { is_figure, offers: offered, depends_on: 0 }
    prove own == meaning.parts_of(version)[at] and own.name == names[at]
    proof versions_offer_their_rows(version, at, part)
    prove not parts.has(own.name)
    parts.put(own.name, part)
  }

  Sheet { source: :version(version), parts }
}

// Lists, for each figure and section, the places of those that might read it.
pub fn readers(pairs: Pairs) -> List<List<Size>> {
  claim are_readers(result, pairs, pairs.size)

  var found = List.filled(pairs.size, List<Size>())
  for place in 0..pairs.size {
    amounts = pairs.value_at(place).inputs.amounts
    for name in amounts {
      invariant every other in 0..pairs.size {
        if amounts.has(pairs.key_at(other)) and not _rest.has(pairs.key_at(other)) {
          found[other].has(place)
        }
      }

      if pairs.position(name) is some(other) { found[other].push(place) }
    }
  }

  found
}

// The lists have the readers among the first `count` parts.
pub spec fn are_readers(readers: [List<Size>], pairs: Pairs, count: Int) -> Bool {
  readers.size == pairs.size
    and links.are_within(readers, pairs.size)
    and every reader in 0..min(count, pairs.size) {
      every place in 0..pairs.size {
        if pairs.value_at(reader).inputs.amounts.has(pairs.key_at(place)) {
          readers[place].has(reader)
        }
      }
    }
}

internal fn Sheet.of_mixtures(
  comparison: Comparison,
  pairs: Pairs,
  readers: [List<Size>],
) -> Sheet {
  from comparison, pairs
  proved require changes.are_paired(pairs, comparison.before, comparison.after)
  proved require are_readers(readers, pairs, pairs.size)
  claim identical(result.source, :mixtures(comparison)) and result.parts.size == pairs.size
  claim result.has_causes_below(comparison.causes.size)

  causes = causes_of_each(comparison, pairs, readers)
  var parts = Map<Str, Part>()
  proof changes.keys_are_listed_once(pairs)
  for place, depends_on in causes {
    invariant names_of(parts) == changes.keys_of(pairs)[..place]
    invariant every name, part in parts {
      part.is_of(:mixtures(comparison), name) and part.depends_on < 1 << comparison.causes.size
    }

    name = pairs.key_at(place)
    rows = pairs.value_at(place)
    offered = offers.of_mixtures(comparison, name, rows)
    remembers_only_the_last = rows.is_figure
      and readers[place] is [reader]
      and pairs.value_at(reader).is_figure
      and causes[reader] == depends_on
    part = Part { is_figure: rows.is_figure, offers: offered, depends_on, remembers_only_the_last }
    prove name == changes.keys_of(pairs)[place] and not parts.has(name)
    proof mixtures_offer_their_rows(comparison, name, part)
    parts.put(name, part)
  }

  Sheet { source: :mixtures(comparison), parts }
}

// Returns the causes that each part may depend on: its own, and those of all that it might read.
fn causes_of_each(comparison: Comparison, pairs: Pairs, readers: [List<Size>]) -> List<Mixture> {
  proved require changes.are_paired(pairs, comparison.before, comparison.after)
  proved require are_readers(readers, pairs, pairs.size)
  claim result.size == pairs.size
  claim every place, causes in result {
    causes < 1 << comparison.causes.size
      and depends_only_on(comparison, pairs.key_at(place), causes)
  }

  var own = List<Mixture>()
  for place in 0..pairs.size {
    invariant own.size == place and every at, causes in own {
      causes < 1 << comparison.causes.size and are_own(comparison, pairs.key_at(at), causes)
    }

    name = pairs.key_at(place)
    rows = pairs.value_at(place)
    proof changes.all_are_possible(comparison.before, comparison.after, name, rows)
    own.push(comparison.causes_of(rows.possible_changes(name)))
  }

  all = links.spread(own, readers)
  prove every place, causes in all { depends_only_on(comparison, pairs.key_at(place), causes) } by {
    reading_brings_no_others(comparison, pairs, readers, own, all, place)
  }

  all
}

// They differ in nothing but their offers.
pub spec fn Sheet.has_the_parts_of(self, other: Sheet) -> Bool {
  identical(@source, other.source)
    and @parts.size == other.parts.size
    and names_of(@parts) == names_of(other.parts)
    and every place in 0..@parts.size {
      (own, theirs) = (@parts.value_at(place), other.parts.value_at(place))
      own.is_figure == theirs.is_figure and own.depends_on == theirs.depends_on
    }
}

internal fn Sheet.set_offers(edit self, place: Size, take offered: List<Offer>) {
  require place < @parts.size
  proved require every m: Mixture { stand_for(offered, m, @source.table_in(m), @name_at(place)) }
  claim @has_the_parts_of(old self)

  @parts.value_at(place).offers = offered
}

pub spec fn Sheet.value_in(self, mixture: Int, formula: Formula) -> Int? {
  meaning.value_of(formula, @facts_in(mixture), @known_in(mixture))
}

pub spec fn Sheet.is_met_in(self, mixture: Int, requirement: Requirement) -> Bool? {
  meaning.is_met(requirement, @facts_in(mixture), @known_in(mixture))
}

// Returns the causes that a formula's value may depend on.
pub fn Sheet.causes_of(self, formula: Formula) -> Mixture {
  claim every m: Mixture {
    every n: Mixture {
      if m & result == n & result { @value_in(m, formula) == @value_in(n, formula) }
    }
  }

  match formula {
    :fixed(_) => 0
    :fact(name) => @causes_of_fact(name)
    :amount_of(name) => {
      proof names_have_one_place(self, name)
      @parts.get(name)?.depends_on else 0
    }
    :plus(a, b)
      | :minus(a, b)
      | :times(a, b)
      | :divided(a, b, _)
      | :lesser(a, b)
      | :greater(a, b) => either(@causes_of(a), @causes_of(b))
  }
}

fn Sheet.causes_of_fact(self, name: Str) -> Mixture {
  claim every m: Mixture {
    every n: Mixture {
      if m & result == n & result { @facts_in(m).agree_on(@facts_in(n), name) }
    }
  }

  :mixtures(comparison) = @source else return 0
  if comparison.fact(name).cause is some(cause) { 1 << cause } else { 0 }
}

// The same for whether some conditions hold.
pub fn Sheet.causes_checked(self, when: [Condition]) -> Mixture {
  claim every m: Mixture {
    every n: Mixture {
      if m & result == n & result {
        meaning.all_hold(when, @facts_in(m)) == meaning.all_hold(when, @facts_in(n))
      }
    }
  }

  var causes: Mixture = 0
  for condition in when { causes = either(causes, @causes_of_fact(condition.fact)) }

  causes
}

// The same for whether a requirement is met.
pub fn Sheet.causes_compared(self, requirement: Requirement) -> Mixture {
  claim every m: Mixture {
    every n: Mixture {
      if m & result == n & result { @is_met_in(m, requirement) == @is_met_in(n, requirement) }
    }
  }

  either(@causes_of(requirement.left), @causes_of(requirement.right))
}

pub fn Sheet.fact_in(self, mixture: Mixture, name: Str) -> read Value? {
  from self
  claim result == @facts_in(mixture).get(name)

  match @source {
    :version(version) => version.facts.get(name)
    :mixtures(comparison) => comparison.fact_in(mixture, name)
  }
}

fn Sheet.seen_by(self, mixture: Mixture, condition: Condition) -> read Value? {
  from self
  claim result == @facts_in(mixture).seen_by(condition)

  match @source {
    :version(version) => version.facts.get(condition.fact)
    :mixtures(comparison) => {
      fact = comparison.fact(condition.fact)
      fact.seen_by(condition.check, shapley.has_happened(mixture, fact.cause))
    }
  }
}

// Says whether the conditions of an offer's row hold, in a mixture that it's offered to.
pub fn Sheet.passes(self, mixture: Mixture, offer: Offer) -> Bool fails Flaw {
  spec hold = meaning.all_hold(offer.row.when, @facts_in(mixture))
  claim (if offer.is_checked { true } else { hold }) == if succeeds { result } else { none }

  offer.is_checked or @first_to_fail(mixture, offer.row.when) is none
}

// Tries the conditions in order, and returns the place of the first that doesn't hold.
pub fn Sheet.first_to_fail(self, mixture: Mixture, when: [Condition]) -> Size? fails Flaw {
  spec facts = @facts_in(mixture)
  claim meaning.all_hold(when, facts) == if succeeds { result is none } else { none }
  claim if succeeds and result is some(at) {
    at < when.size
      and meaning.all_hold(when[..at], facts) == true
      and meaning.all_hold(when[..at + 1], facts) == false
  }

  for at, condition in when {
    invariant meaning.all_hold(when[..at], facts) == true

    proof meaning.conditions_stop(when, at + 1, facts)
    if not matching.holds(condition, @seen_by(mixture, condition)) { return at }
  }

  none
}

pub spec fn Sheet.has_amount(self, place: Int, mixture: Int) -> Bool {
  0 <= place < @parts.size and @known_in(mixture).get(@name_at(place)) is not none
}

pub spec fn Sheet.has_causes_below(self, count: Int) -> Bool {
  0 <= count <= shapley.max_causes
    and every place in 0..@parts.size { @parts.value_at(place).depends_on < 1 << count }
}

// Each section has an amount in each mixture of the first `count` causes.
pub spec fn Sheet.yields_every_section(self, count: Int) -> Bool {
  0 <= count <= shapley.max_causes and every place in 0..@parts.size {
    every m in 0..1 << count { @parts.value_at(place).is_figure or @has_amount(place, m) }
  }
}

pub spec fn Sheet.have_amounts(self, places: Set<Size>, mixture: Int) -> Bool {
  every place: Size {
    if places.has(place) { @has_amount(place, mixture) }
  }
}

pub spec fn Sheet.has_places(self, places: Set<Size>) -> Bool {
  every place: Size {
    if places.has(place) { place < @parts.size }
  }
}

// Adds the places of the parts that a formula reads.
pub fn Sheet.add_reads(self, formula: Formula, edit places: Set<Size>) {
  claim every place: Size {
    places.has(place)
      == ((old places).has(place)
        or (place < @parts.size and meaning.uses_amount(formula, @name_at(place))))
  }

  match formula {
    :fixed(_) | :fact(_) => {}
    :amount_of(name) => if @parts.position(name) is some(place) { places.add(place) }
    :plus(a, b)
        | :minus(a, b)
        | :times(a, b)
        | :divided(a, b, _)
        | :lesser(a, b)
        | :greater(a, b) => {
      @add_reads(a, edit places)
      @add_reads(b, edit places)
    }
  }
}

// The same for both sides of a requirement.
pub fn Sheet.add_compared(self, requirement: Requirement, edit places: Set<Size>) {
  @add_reads(requirement.left, edit places)
  @add_reads(requirement.right, edit places)
}

// Returns each of the offers' rows once. Switches tell rows apart by their places in this.
pub fn Part.row_names(self) -> Set<Text> {
  claim every offer in @offers { result.has(offer.row.name) }

  Set.of(@offers.map(offer => offer.row.name))
}
