// Why mixtures that agree on the deciding causes go through a part's offers alike.

part of choices

// The offer is tried alike in the two mixtures.
spec fn is_alike(offer: Offer, sheet: Sheet, m: Int, n: Int) -> Bool {
  offer.region.has(m) == offer.region.has(n)
    and (offer.is_checked
      or meaning.all_hold(offer.row.when, sheet.facts_in(m))
        == meaning.all_hold(offer.row.when, sheet.facts_in(n)))
    and are_met_alike(offer.row, sheet, m, n)
}

spec fn are_met_alike(row: Row, sheet: Sheet, m: Int, n: Int) -> Bool {
  every required in row.requires { sheet.is_met_in(m, required) == sheet.is_met_in(n, required) }
}

spec fn decide(causes: Mixture, sheet: Sheet, offered: [Offer]) -> Bool {
  every m: Mixture {
    every n: Mixture {
      if m & causes == n & causes {
        every offer in offered { is_alike(offer, sheet, m, n) }
      }
    }
  }
}

// In a part that has an amount, an offer that's got to either matches or is passed over.
proof fn one_more_is_tried(sheet: Sheet, place: Int, at: Int) {
  require 0 <= place < sheet.parts.size, 0 <= at < sheet.parts.value_at(place).offers.size

  offered = sheet.parts.value_at(place).offers
  claim every n: Mixture {
    (facts, known) = (sheet.facts_in(n), sheet.known_in(n))
    own: meaning.Verdict = if offered[at].region.has(n) {
      offered[at].verdict(facts, known)
    } else {
      :no_match
    }

    if sheet.has_amount(place, n) and offers.verdict(offered[..at], n, facts, known) is :no_match {
      own is not :flawed and offers.verdict(offered[..at + 1], n, facts, known) == own
    }
  } by {
    sheets.parts_have_their_places(sheet, place, n)
    offers.offers_stop(offered, at + 1, n, sheet.facts_in(n), sheet.known_in(n))
  }
}

proof fn requirements_are_met_alike(row: Row, sheet: Sheet, m: Mixture, end: Int) {
  require 0 <= end <= row.requires.size
  claim every n: Mixture {
    if are_met_alike(row, sheet, m, n) {
      meaning.all_are_met(row.requires[..end], sheet.facts_in(n), sheet.known_in(n))
        == meaning.all_are_met(row.requires[..end], sheet.facts_in(m), sheet.known_in(m))
    }
  }

  if end > 0 { requirements_are_met_alike(row, sheet, m, end - 1) }
}

// A row reads the same in mixtures that meet its requirements alike, and is flawed without that.
proof fn what_is_read_has_an_amount(row: Row, sheet: Sheet, m: Mixture) {
  claim every n: Mixture {
    if are_met_alike(row, sheet, m, n) {
      meaning.all_are_met(row.requires, sheet.facts_in(n), sheet.known_in(n))
        == meaning.all_are_met(row.requires, sheet.facts_in(m), sheet.known_in(m))
    }
  } by {
    requirements_are_met_alike(row, sheet, m, row.requires.size)
  }

  claim every n: Mixture {
    every place: Size {
      if are_met_alike(row, sheet, m, n)
          and meaning.checked_verdict(row, sheet.facts_in(n), sheet.known_in(n)) is not :flawed
          and tracing.gets_to(sheet, row, place, m) {
        sheet.has_amount(place, n)
      }
    }
  } by {
    one_is_read_alike(row, sheet, place, m, n)
  }
}

proof fn one_is_read_alike(row: Row, sheet: Sheet, place: Int, m: Mixture, n: Mixture) {
  (facts, known) = (sheet.facts_in(n), sheet.known_in(n))

  require are_met_alike(row, sheet, m, n), tracing.gets_to(sheet, row, place, m)

  claim sheet.has_amount(place, n) or meaning.checked_verdict(row, facts, known) is :flawed

  if sheet.has_amount(place, n) { return }
  name = sheet.name_at(place)
  requirements_are_met_alike(row, sheet, m, row.requires.size)

  // Whichever formula reads the part has no value: the amount, or a side of a requirement.
  meaning.reading_nothing_fails(row.amount, facts, known, name)
  prove every at in 0..row.requires.size {
    if meaning.gets_to_at(row.requires, at, name, sheet.facts_in(m), sheet.known_in(m)) {
      meaning.all_are_met(row.requires, facts, known) is none
    }
  } by {
    requirements_are_met_alike(row, sheet, m, at)
    meaning.reading_nothing_fails(row.requires[at].left, facts, known, name)
    meaning.reading_nothing_fails(row.requires[at].right, facts, known, name)
    meaning.requirements_stop(row.requires, at + 1, facts, known)
  }
}
