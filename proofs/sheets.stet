// Why a sheet stands for its table, and a part can be remembered by the causes that it depends on.

part of sheets

spec fn offer_everywhere(offers: [Offer], rows: [Row]) -> Bool {
  offers.size == rows.size and every at, offer in offers {
    offer.row == rows[at] and offer.region == Region.everywhere() and not offer.is_checked
  }
}

proof fn offers_are_the_rows(offered: [Offer], rows: [Row], m: Mixture, facts: Facts) {
  require offer_everywhere(offered, rows)
  claim every known: Known {
    offers.verdict(offered, m, facts, known) == meaning.verdict(rows, facts, known)
  }

  if rows.size > 0 {
    offers_are_the_rows(offered[..rows.size - 1], rows[..rows.size - 1], m, facts)
  }
}

proof fn versions_offer_their_rows(version: Version, at: Int, part: Part) {
  require meaning.has_unique_names(version), 0 <= at < meaning.parts_of(version).size
  require part.is_figure == (at < version.figures.size)
  require offer_everywhere(part.offers, meaning.parts_of(version)[at].rows)
  claim part.is_of(:version(version), meaning.parts_of(version)[at].name)

  own = meaning.parts_of(version)[at]
  table = meaning.table_of(version)
  prove table.rows_of(own.name) == own.rows
  prove every m: Mixture {
    every known: Known {
      offers.verdict(part.offers, m, table.facts, known)
        == meaning.verdict(own.rows, table.facts, known)
    }
  } by {
    offers_are_the_rows(part.offers, own.rows, m, table.facts)
  }
}

// The changes that bear on the part itself belong to these causes.
spec fn are_own(comparison: Comparison, name: Text, causes: Mixture) -> Bool {
  every change: Change {
    if mixing.bears_on(comparison.before, comparison.after, name, change) {
      comparison.covers(causes, change)
    }
  }
}

spec fn depends_only_on(comparison: Comparison, name: Text, causes: Mixture) -> Bool {
  every m: Mixture {
    comparison.table_in(m & causes).known().get(name) == comparison.table_in(m).known().get(name)
      and comparison.table_in(m & causes).verdict_of(name)
        == comparison.table_in(m).verdict_of(name)
  }
}

// The parts that have no causes but these.
spec fn parts_within(pairs: Pairs, all: [Mixture], causes: Mixture) -> [Text] {
  claim every name: Text {
    result.has(name) == (pairs.position(name) is some(at) and is_within(all, at, causes))
  }

  claim every name in result { name.size <= Size.max_items() }

  changes.keys_of(pairs)
    .filter(name => pairs.position(name) is some(at) and is_within(all, at, causes))
}

spec fn is_within(all: [Mixture], place: Int, causes: Mixture) -> Bool {
  all.get(place) is some(found) and found & causes == found
}

proof fn reading_brings_no_others(
  comparison: Comparison,
  pairs: Pairs,
  readers: [List<Size>],
  own: [Mixture],
  all: [Mixture],
  place: Int,
) {
  require changes.are_paired(pairs, comparison.before, comparison.after)
  require are_readers(readers, pairs, pairs.size)
  require own.size == pairs.size, all.size == pairs.size, 0 <= place < pairs.size
  require every at, causes in own {
    are_own(comparison, pairs.key_at(at), causes) and causes & all[at] == causes
  }

  require every at in 0..pairs.size { links.is_passed_on(all, readers, at) }
  claim depends_only_on(comparison, pairs.key_at(place), all[place])

  before = comparison.before
  after = comparison.after
  causes = all[place]
  inside = parts_within(pairs, all, causes)
  changes.keys_are_listed_once(pairs)
  prove inside.has(pairs.key_at(place))
  prove every reader in inside {
    every name in mixing.part_names(before, after) {
      if mixing.names_amount(before, after, reader, name) { inside.has(name) }
    }
  } by {
    changes.pairs_say_it_all(pairs, before, after, reader)
    if pairs.position(reader) is some(target) and pairs.position(name) is some(source) {
      prove readers[source].has(target) and links.is_passed_on(all, readers, source)
      prove all[source] & all[target] == all[source] and all[target] & causes == all[target]
    }
  }

  name = pairs.key_at(place)
  prove every m: Mixture {
    comparison.table_in(m & causes).known().get(name) == comparison.table_in(m).known().get(name)
      and comparison.table_in(m & causes).verdict_of(name)
        == comparison.table_in(m).verdict_of(name)
  } by {
    one = comparison.changes_in(m & causes)
    other = comparison.changes_in(m)
    prove every part in inside {
      every change: Change {
        if mixing.bears_on(before, after, part, change) { one.has(change) == other.has(change) }
      }
    } by {
      if pairs.position(part) is some(at) {
        prove are_own(comparison, part, own[at])
        comparisons.other_causes_are_ignored(comparison, own[at], causes, m)
      }
    }

    mixing.parts_are_independent(before, after, inside, one, other)
  }
}

proof fn mixtures_offer_their_rows(comparison: Comparison, name: Text, part: Part) {
  require mixing.part_names(comparison.before, comparison.after).has(name)
  require part.is_figure == mixing.figure_names(comparison.before, comparison.after).has(name)
  require depends_only_on(comparison, name, part.depends_on)
  require every m: Mixture {
    every known: Known {
      offers.verdict(part.offers, m, comparison.facts_in(m), known)
        == meaning.verdict(comparison.rows_in(m, name), comparison.facts_in(m), known)
    }
  }

  claim part.is_of(:mixtures(comparison), name)
}

// What a sheet's claims say of one part in one mixture.
pub proof fn parts_have_their_places(sheet: Sheet, place: Int, m: Mixture) {
  require 0 <= place < sheet.parts.size

  name = sheet.name_at(place)
  part = sheet.parts.value_at(place)
  table = sheet.source.table_in(m)
  claim name == sheet.parts.key_at(place) and table.names().has(name)
  claim part.is_figure == table.is_figure(name)
  claim sheet.known_in(m & part.depends_on).get(name) == sheet.known_in(m).get(name)
  claim sheet.verdict_in(m & part.depends_on, place) == sheet.verdict_in(m, place)
  claim sheet.known_in(m).get(name) == table.yield_given(name, sheet.known_in(m))
  claim stand_for(part.offers, m, table, name)

  prove name == sheet.parts.key_at(place) and part.is_of(sheet.source, name)
  meaning.parts_yield_what_their_rows_say(table, name)
}

pub proof fn names_have_one_place(sheet: Sheet, name: Text) {
  claim names_of(sheet.parts).has(name) == sheet.parts.has(name)
  claim if sheet.parts.position(name) is some(place) { sheet.name_at(place) == name }
  claim every place in 0..sheet.parts.size {
    if sheet.name_at(place) == name { sheet.parts.position(name) == place }
  }
}
