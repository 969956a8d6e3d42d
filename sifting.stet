// Takes offers away from the mixtures that wouldn't stop at them, going by their requirements.
//
// Conditions have already narrowed each offer's region. Requirements may read other amounts, so
// they're settled here, once there's a sheet to run. One that depends on a few causes is tried once
// for each mixture of those, and not for each of a million. One that depends on more may be settled
// by its spans. Whatever isn't settled is left to be tried as usual, so no amount or refusal
// changes.

part proofs/sifting

import ./meaning { Known, Verdict }
import ./offers { Offer }
import ./regions { Region }
import ./rules { Requirement }
import ./shapley { Mixture }
import ./sheets { Part, Sheet }
import ./trials { Trials }
import ./watches { Sightings, Watch }

// Measuring a span may take a million mixtures, even for a figure that's only read in a few. So
// that's left for parts with at least this many offers, where it can save many times as much.
const many_offers = 32

// Returns the same table, with only the offers that its amounts may need. Given a watch, it also
// leaves those that make a difference to where a watched figure is read.
internal fn sift(sheet: Sheet, edit trial: Trials, watch: read Watch? = none) -> Sheet {
  from sheet
  proved require identical(trial.sheet, sheet)
  claim result.has_the_parts_of(sheet) and identical(trial.sheet, sheet)

  var sifted = copy sheet, places = Set<Size>()
  for place in 0..sheet.parts.size {
    if not sheet.parts.value_at(place).is_figure { places.add(place) }
  }

  // A figure is only sifted once an offer that's left might read it.
  var done = 0
  while done < places.size {
    decreases (1 << 48) - done
    invariant sheet.has_places(places)

    place = places.key_at(done)
    done += 1
    part = sheet.parts.value_at(place)
    few = choose_causes(sheet, part)

    // If it has no other causes, sifting it would be as much work as running it.
    if few != part.depends_on and part.offers.any(offer => not offer.row.requires.is_empty()) {
      left = sift_offers(edit trial, part.offers, few, watch)
      proof sifted_parts_are_the_same(sheet, place, left)
      sifted.set_offers(place, left)
    }

    for offer in sifted.parts.value_at(place).offers {
      for requirement in offer.row.requires { sheet.add_compared(requirement, edit places) }
      sheet.add_reads(offer.row.amount, edit places)
    }
  }

  sifted
}

// Chooses the causes to try in every mixture: those of as many requirements as there's room for,
// and then of conditions.
fn choose_causes(sheet: Sheet, part: Part) -> Mixture {
  var few: Mixture = 0
  for offer in part.offers {
    for requirement in offer.row.requires { few = joined(few, sheet.causes_compared(requirement)) }
  }

  for offer in part.offers { few = joined(few, offer.region.decided()) }
  few
}

fn joined(few: Mixture, more: Mixture) -> Mixture {
  if (few | more).count_ones() <= trials.few_causes { few | more } else { few }
}

// What's known of an offer in all the mixtures that have just these of the few causes.
data Case { happened: Mixture, matches: Bool? }

// What's still known if there are more requirements, which haven't been tried.
fn Case.left_open(self) -> Case {
  if @matches == true { Case { ..self, matches: none } } else { self }
}

fn sift_offers(
  edit trial: Trials,
  offered: [Offer],
  few: Mixture,
  watch: read Watch?,
) -> List<Offer> {
  from offered
  spec sheet = (old trial).sheet
  claim identical(trial.sheet, sheet)
  claim every m: Mixture { are_as_good(sheet, result, offered, m) }

  // The mixtures of the few causes that aren't sure to have stopped at an earlier offer.
  var open = Set<Mixture>()
  for happened in Region.over(few).mixtures() {
    invariant every m: Mixture { open.has(m & few) or _rest.has(m & few) }

    open.add(happened)
  }

  may_measure = offered.size >= many_offers
  var sightings: Sightings? = if watch is some(found) { Sightings(found) } else { none }
  var left = List<Offer>()
  for at, offer in offered {
    invariant identical(trial.sheet, sheet)
    invariant every m: Mixture { are_as_good(sheet, left, offered[..at], m) }
    invariant every m: Mixture { open.has(m & few) or has_stopped(sheet, offered[..at], m) }

    reaching = open.keys().filter(happened => offer.region.allows(happened, few))
    reader = sightings?.first_to_read_more(offer)
    end = reader else offer.row.requires.size
    var cases = try_cases(edit trial, offer, end, reaching, few, may_measure)

    // That requirement has to be tried even where it won't be met, or a figure would lose switches.
    if reader is not none and edit sightings is some(seen) {
      if cases.all(case => case.matches == true) { seen.add(offer.row.requires[end], offer.region) }
      spec tried = cases
      cases = cases.map(case => case.left_open())
      proof the_rest_are_left_open(sheet, offer, end, few, tried)
    }

    possible = cases.filter(case => case.matches != false).map(case => case.happened)
    narrowed = offer.region.around(possible, few)
    spec earlier = left
    if narrowed is some(region) { left.push(Offer { ..offer, region }) }
    prove every m: Mixture { are_as_good(sheet, left, offered[..at + 1], m) } by {
      if offer.region.has(m) and open.has(m & few) {
        prove reaching.has(m & few)
        the_rest_do_not_match(sheet, offer, reaching, cases, few, m)
      }

      one_more_is_sifted(sheet, earlier, left, offered, at, narrowed, m)
    }

    proof one_more_may_stop(sheet, offered, at)
    if offer.region.decided() & few != offer.region.decided() { continue }
    for case in cases {
      invariant every m: Mixture {
        open.has(m & few) or has_stopped(sheet, offered[..at + 1], m)
      }

      if case.matches == true { open.swap_remove(case.happened) }
    }
  }

  left
}

// Tries the offer's requirements up to `end` in order, for each of these mixtures of the few
// causes.
fn try_cases(
  edit trial: Trials,
  offer: Offer,
  end: Size,
  reaching: [Mixture],
  few: Mixture,
  may_measure: Bool,
) -> List<Case> {
  spec sheet = (old trial).sheet
  require end <= offer.row.requires.size
  claim identical(trial.sheet, sheet)
  claim result.size == reaching.size and every at, case in result {
    case.happened == reaching[at] and case.is_right(sheet, offer, offer.row.requires[..end], few)
  }

  // An offer that isn't checked fails the mixtures that get to it.
  var cases =
    reaching.map(happened => Case { happened, matches: if offer.is_checked { true } else { none } })
  for done, requirement in offer.row.requires[..end] {
    // Each case is right about the requirements so far.
    invariant cases.size == reaching.size and every at, case in cases {
      case.happened == reaching[at] and case.is_right(sheet, offer, offer.row.requires[..done], few)
    }

    causes = trial.sheet.causes_compared(requirement)
    is_by_case = causes & few == causes
    is_by_span = may_measure and not is_by_case and cases.any(case => case.matches == true)
    throughout = if is_by_span { trial.settle(requirement) } else { none }
    for at in 0..cases.size {
      invariant cases.size == reaching.size and every other, case in cases {
        tried = if other < at { done + 1 } else { done }
        case.happened == reaching[other]
          and case.is_right(sheet, offer, offer.row.requires[..tried], few)
      }

      spec earlier = cases[at]
      if cases[at].matches == true {
        cases[at].matches = if is_by_case {
          trial.is_met(cases[at].happened, requirement)
        } else {
          throughout
        }
      }

      proof one_more_is_tried(sheet, offer, done, few, earlier, cases[at])
    }
  }

  cases
}
