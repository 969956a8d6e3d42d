// Takes offers away from the mixtures that wouldn't stop at them, going by their requirements.
//
// Conditions have already narrowed each offer's region. Requirements may read other amounts, so
// they're settled here, once there's a sheet to run. One that depends on a few causes is tried once
// for each mixture of those, and not for each of a million. One that depends on more may be settled
// by its spans. Whatever isn't settled is left to be tried as usual, so no amount or refusal
// changes.

part proofs/sifting

import ./meaning { Known, Verdict }
import ./offers { Offer }
import ./regions { Region }
import ./rules { Requirement }
import ./shapley { Mixture }
import ./sheets { Part, Sheet }
import ./trials { Trials }

// Measuring a span may take a million mixtures, even for a figure that's only read in a few. So
// that's left for parts with at least this many offers, where it can save many times as much.
const many_offers = 32

// Returns the same table, with only the offers that may be needed. Each figure that `is_watched` is
// still read in the same mixtures.
internal fn sift(sheet: Sheet, edit trial: Trials, is_watched: [Bool]) -> Sheet {
  from sheet
  require is_watched.size == sheet.parts.size
  proved require identical(trial.sheet, sheet)
  claim result.has_the_parts_of(sheet) and identical(trial.sheet, sheet)

  var sifted = copy sheet, places = Set<Size>()
  for place in 0..sheet.parts.size {
    if not sheet.parts.value_at(place).is_figure { places.add(place) }
  }

  // A figure is only sifted once an offer that's left might read it.
  var done = 0
  while done < places.size {
    decreases (1 << 48) - done
    invariant sheet.has_places(places)

    place = places.key_at(done)
    done += 1
    part = sheet.parts.value_at(place)
    few = choose_causes(sheet, part)

    // If it has no other causes, sifting it would be as much work as running it.
    if few != part.depends_on and part.offers.any(offer => not offer.row.requires.is_empty()) {
      left = sift_offers(edit trial, part.offers, few, is_watched)
      proof sifted_parts_are_the_same(sheet, place, left)
      sifted.set_offers(place, left)
    }

    for offer in sifted.parts.value_at(place).offers {
      for requirement in offer.row.requires { sheet.add_compared(requirement, edit places) }
      sheet.add_reads(offer.row.amount, edit places)
    }
  }

  sifted
}

// Chooses the causes to try in every mixture: those of as many requirements as there's room for,
// and then of conditions.
fn choose_causes(sheet: Sheet, part: Part) -> Mixture {
  var few: Mixture = 0
  for offer in part.offers {
    for requirement in offer.row.requires { few = joined(few, sheet.causes_compared(requirement)) }
  }

  for offer in part.offers { few = joined(few, offer.region.decided()) }
  few
}

fn joined(few: Mixture, more: Mixture) -> Mixture {
  if (few | more).count_ones() <= trials.few_causes { few | more } else { few }
}

// What's known of an offer in all the mixtures that have just these of the few causes.
data Case { happened: Mixture, matches: Bool? }

// The watched figures that the offers so far read, each with a region where that's sure to happen.
type Noted = Set<(Size, Mixture, Mixture)>

fn sift_offers(
  edit trial: Trials,
  offered: [Offer],
  few: Mixture,
  is_watched: [Bool],
) -> List<Offer> {
  from offered
  spec sheet = (old trial).sheet
  require is_watched.size == trial.sheet.parts.size
  claim identical(trial.sheet, sheet)
  claim every m: Mixture { are_as_good(sheet, result, offered, m) }

  // The mixtures of the few causes that aren't sure to have stopped at an earlier offer.
  var open = Set<Mixture>()
  for happened in Region.over(few).mixtures() {
    invariant every m: Mixture { open.has(m & few) or _rest.has(m & few) }

    open.add(happened)
  }

  may_measure = offered.size >= many_offers
  var left = List<Offer>(), noted = Noted()
  for at, offer in offered {
    invariant identical(trial.sheet, sheet)
    invariant every m: Mixture { are_as_good(sheet, left, offered[..at], m) }
    invariant every m: Mixture { open.has(m & few) or has_stopped(sheet, offered[..at], m) }

    reaching = open.keys().filter(happened => offer.region.allows(happened, few))
    cases = try_cases(edit trial, offer, reaching, few, may_measure, is_watched, edit noted)
    possible = cases.filter(case => case.matches != false).map(case => case.happened)
    narrowed = offer.region.around(possible, few)
    spec earlier = left
    if narrowed is some(region) { left.push(Offer { ..offer, region }) }
    prove every m: Mixture { are_as_good(sheet, left, offered[..at + 1], m) } by {
      if offer.region.has(m) and open.has(m & few) {
        prove reaching.has(m & few)
        the_rest_do_not_match(sheet, offer, reaching, cases, few, m)
      }

      one_more_is_sifted(sheet, earlier, left, offered, at, narrowed, m)
    }

    proof one_more_may_stop(sheet, offered, at)
    if offer.region.decided() & few != offer.region.decided() { continue }
    for case in cases {
      invariant every m: Mixture {
        open.has(m & few) or has_stopped(sheet, offered[..at + 1], m)
      }

      if case.matches == true { open.swap_remove(case.happened) }
    }
  }

  left
}

// Tries the offer's requirements in order, for each of these mixtures of the few causes.
fn try_cases(
  edit trial: Trials,
  offer: Offer,
  reaching: [Mixture],
  few: Mixture,
  may_measure: Bool,
  is_watched: [Bool],
  edit noted: Noted,
) -> List<Case> {
  spec sheet = (old trial).sheet
  require is_watched.size == trial.sheet.parts.size
  claim identical(trial.sheet, sheet)
  claim result.size == reaching.size and every at, case in result {
    case.happened == reaching[at] and case.is_right(sheet, offer, offer.row.requires, few)
  }

  // An offer that isn't checked fails the mixtures that get to it.
  var cases =
    reaching.map(happened => Case { happened, matches: if offer.is_checked { true } else { none } })
  for done, requirement in offer.row.requires {
    invariant cases.size == reaching.size and every at, case in cases {
      case.happened == reaching[at] and case.is_right(sheet, offer, offer.row.requires[..done], few)
    }

    is_everywhere = cases.all(case => case.matches == true)
    is_needed =
      reads_more(trial.sheet, requirement, offer.region, is_everywhere, is_watched, edit noted)
    causes = trial.sheet.causes_compared(requirement)
    is_by_case = causes & few == causes and not is_needed
    is_by_span =
      may_measure and not is_by_case and not is_needed and cases.any(case => case.matches == true)
    throughout = if is_by_span { trial.settle(requirement) } else { none }
    for at in 0..cases.size {
      invariant cases.size == reaching.size and every other, case in cases {
        tried = if other < at { done + 1 } else { done }
        case.happened == reaching[other]
          and case.is_right(sheet, offer, offer.row.requires[..tried], few)
      }

      spec earlier = cases[at]
      if cases[at].matches == true {
        cases[at].matches = if is_by_case {
          trial.is_met(cases[at].happened, requirement)
        } else {
          throughout
        }
      }

      proof one_more_is_tried(sheet, offer, done, few, earlier, cases[at])
    }
  }

  cases
}

// Says whether the requirement reads a watched figure that no earlier offer has read throughout the
// region. Then it has to be tried, even where it won't be met, or the figure would lose switches.
fn reads_more(
  sheet: Sheet,
  requirement: Requirement,
  region: Region,
  is_tried_everywhere: Bool,
  is_watched: [Bool],
  edit noted: Noted,
) -> Bool {
  require is_watched.size == sheet.parts.size

  var places = Set<Size>(), is_more = false
  sheet.add_compared(requirement, edit places)
  for place in places {
    reading = (place, region.happened, region.undecided)
    if not is_watched[place] or not sheet.parts.value_at(place).is_figure or noted.has(reading) {
      continue
    }

    is_more = true
    if is_tried_everywhere { noted.add(reading) }
  }

  is_more
}
