// Why mixtures that agree on the deciding causes go through a part's offers alike.

part of choices

// The offer is tried alike in the two mixtures.
spec fn is_alike(offer: Offer, sheet: Sheet, m: Int, n: Int) -> Bool {
  offer.region.has(m) == offer.region.has(n)
    and (offer.is_checked
      or meaning.all_hold(offer.row.when, sheet.facts_in(m))
        == meaning.all_hold(offer.row.when, sheet.facts_in(n)))
    and are_met_alike(offer.row, sheet, m, n)
}

spec fn are_met_alike(row: Row, sheet: Sheet, m: Int, n: Int) -> Bool {
  every required in row.requires { sheet.is_met_in(m, required) == sheet.is_met_in(n, required) }
}

spec fn decide(causes: Mixture, sheet: Sheet, offered: [Offer]) -> Bool {
  every m: Mixture {
    every n: Mixture {
      if m & causes == n & causes {
        every offer in offered { is_alike(offer, sheet, m, n) }
      }
    }
  }
}

// In a part that has an amount, an offer that's got to either matches or is passed over.
proof fn one_more_is_tried(sheet: Sheet, place: Int, at: Int) {
  require 0 <= place < sheet.parts.size, 0 <= at < sheet.parts.value_at(place).offers.size

  offered = sheet.parts.value_at(place).offers
  claim every n: Mixture {
    (facts, known) = (sheet.facts_in(n), sheet.known_in(n))
    own: meaning.Verdict = if offered[at].region.has(n) {
      offered[at].verdict(facts, known)
    } else {
      :no_match
    }

    if sheet.has_amount(place, n) and offers.verdict(offered[..at], n, facts, known) is :no_match {
      own is not :flawed and offers.verdict(offered[..at + 1], n, facts, known) == own
    }
  } by {
    sheets.parts_have_their_places(sheet, place, n)
    offers.offers_stop(offered, at + 1, n, sheet.facts_in(n), sheet.known_in(n))
  }
}

proof fn requirements_are_met_alike(row: Row, sheet: Sheet, m: Mixture, end: Int) {
  require 0 <= end <= row.requires.size
  claim every n: Mixture {
    if are_met_alike(row, sheet, m, n) {
      meaning.all_are_met(row.requires[..end], sheet.facts_in(n), sheet.known_in(n))
        == meaning.all_are_met(row.requires[..end], sheet.facts_in(m), sheet.known_in(m))
    }
  }

  if end > 0 { requirements_are_met_alike(row, sheet, m, end - 1) }
}
