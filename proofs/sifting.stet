// Why the offers that are left come to the same as all of them.

part of sifting

spec fn verdict_of(sheet: Sheet, offer: Offer, m: Int) -> Verdict {
  offer.verdict(sheet.facts_in(m), sheet.known_in(m))
}

spec fn has_stopped(sheet: Sheet, offered: [Offer], m: Int) -> Bool {
  offers.verdict(offered, m, sheet.facts_in(m), sheet.known_in(m)) is not :no_match
}

// They give the same verdict. With fewer amounts to read they still do, if all of them give one.
spec fn are_as_good(sheet: Sheet, left: [Offer], all: [Offer], m: Int) -> Bool {
  (facts, known) = (sheet.facts_in(m), sheet.known_in(m))
  offers.verdict(left, m, facts, known) == offers.verdict(all, m, facts, known)
    and every less: Known {
      if less.is_within(known) and offers.verdict(all, m, facts, less) is not :flawed {
        offers.verdict(left, m, facts, less) == offers.verdict(all, m, facts, less)
      }
    }
}

// If the case says whether it matches, that's what these requirements come to.
spec fn Case.is_right(
  self,
  sheet: Sheet,
  offer: Offer,
  requires: [Requirement],
  few: Mixture,
) -> Bool {
  @matches is none
    or (offer.is_checked and every m: Mixture {
      if m & few == @happened {
        meaning.all_are_met(requires, sheet.facts_in(m), sheet.known_in(m)) == @matches
      }
    })
}

proof fn one_more_is_tried(
  sheet: Sheet,
  offer: Offer,
  done: Int,
  few: Mixture,
  earlier: Case,
  later: Case,
) {
  requires = offer.row.requires

  require 0 <= done < requires.size, earlier.is_right(sheet, offer, requires[..done], few)
  require later.happened == earlier.happened
  require if earlier.matches == true {
    later.matches is none or every m: Mixture {
      if m & few == later.happened { sheet.is_met_in(m, requires[done]) == later.matches }
    }
  } else {
    later.matches == earlier.matches
  }

  claim later.is_right(sheet, offer, requires[..done + 1], few)
}

proof fn the_rest_are_left_open(sheet: Sheet, offer: Offer, end: Int, few: Mixture, tried: [Case]) {
  requires = offer.row.requires

  require 0 <= end <= requires.size
  require every case in tried { case.is_right(sheet, offer, requires[..end], few) }

  claim every case in tried { case.left_open().is_right(sheet, offer, requires, few) }

  prove every m: Mixture {
    (facts, known) = (sheet.facts_in(m), sheet.known_in(m))
    meaning.all_are_met(requires[..end], facts, known) != false
      or meaning.all_are_met(requires, facts, known) == false
  } by {
    meaning.requirements_stop(requires, end, sheet.facts_in(m), sheet.known_in(m))
  }
}

proof fn the_rest_do_not_match(
  sheet: Sheet,
  offer: Offer,
  reaching: [Mixture],
  cases: [Case],
  few: Mixture,
  m: Mixture,
) {
  require reaching.has(m & few), cases.size == reaching.size
  require every at, case in cases {
    case.happened == reaching[at] and case.is_right(sheet, offer, offer.row.requires, few)
  }

  possible = cases.filter(case => case.matches != false).map(case => case.happened)
  claim possible.has(m & few) or verdict_of(sheet, offer, m) is :no_match

  if reaching.find(m & few) is some(at) {
    prove cases[at].happened == m & few
      and cases[at].is_right(sheet, offer, offer.row.requires, few)
  }
}

proof fn one_more_may_stop(sheet: Sheet, offered: [Offer], at: Int) {
  require 0 <= at < offered.size
  claim every m: Mixture {
    has_stopped(sheet, offered[..at + 1], m)
      == (has_stopped(sheet, offered[..at], m)
        or (offered[at].region.has(m) and verdict_of(sheet, offered[at], m) is not :no_match))
  }
}

proof fn one_more_is_sifted(
  sheet: Sheet,
  earlier: [Offer],
  left: [Offer],
  offered: [Offer],
  at: Int,
  narrowed: Region?,
  m: Mixture,
) {
  require 0 <= at < offered.size, are_as_good(sheet, earlier, offered[..at], m)

  offer = offered[at]

  require if narrowed is some(region) {
    identical(left, earlier + [Offer { ..offer, region }])
  } else {
    identical(left, earlier)
  }

  require if regions.is_in(narrowed, m) {
    offer.region.has(m)
  } else {
    not offer.region.has(m)
      or has_stopped(sheet, offered[..at], m)
      or verdict_of(sheet, offer, m) is :no_match
  }

  claim are_as_good(sheet, left, offered[..at + 1], m)

  (facts, known) = (sheet.facts_in(m), sheet.known_in(m))

  prove every less: Known {
    if less.is_within(known) and offers.verdict(offered[..at + 1], m, facts, less) is not :flawed {
      offers.verdict(left, m, facts, less) == offers.verdict(offered[..at + 1], m, facts, less)
    }
  } by {
    verdicts_stay(offered[..at], m, facts, less, known)
  }
}

proof fn verdicts_stay(offered: [Offer], m: Int, facts: meaning.Facts, less: Known, known: Known) {
  require less.is_within(known)
  claim offers.verdict(offered, m, facts, less) is :flawed
    or offers.verdict(offered, m, facts, less) == offers.verdict(offered, m, facts, known)

  if offered.last() is some(last) {
    verdicts_stay(offered[..offered.size - 1], m, facts, less, known)
    offers.offers_stay(last, facts, less, known)
  }
}

proof fn sifted_parts_are_the_same(sheet: Sheet, place: Int, left: [Offer]) {
  require 0 <= place < sheet.parts.size

  part = sheet.parts.value_at(place)

  require every m: Mixture { are_as_good(sheet, left, part.offers, m) }

  claim every m: Mixture {
    sheets.stand_for(left, m, sheet.source.table_in(m), sheet.name_at(place))
  }
}
