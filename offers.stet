// Finds the mixtures in which each version of a row has to be tried.
//
// A condition is about one fact, so it's tried just twice, with the old value and the new. That
// settles it for a whole region of mixtures.

part proofs/offers

import ./changes { PartPair }
import ./comparisons { Comparison }
import ./matching
import ./meaning { Facts, Known, Verdict }
import ./mixing
import ./regions { Region }
import ./rules { Condition, Row, Value }
import ./shapley { Mixture }

// A row for the mixtures in a region to try, if no earlier offer has matched.
pub data Offer {
  row: read Row,
  region: Region,

  // Whether its conditions are known to hold there. Otherwise they still have to be tried.
  is_checked: Bool,
}

pub spec fn Offer.verdict(self, facts: Facts, known: Known) -> Verdict {
  if @is_checked {
    meaning.checked_verdict(@row, facts, known)
  } else {
    meaning.row_verdict(@row, facts, known)
  }
}

// A mixture tries its offers in order, until one matches or can't be evaluated.
pub spec fn verdict(offers: [Offer], mixture: Int, facts: Facts, known: Known) -> Verdict {
  last = offers.last() else return :no_match
  earlier = verdict(offers[..offers.size - 1], mixture, facts, known)
  if earlier is :no_match and last.region.has(mixture) {
    last.verdict(facts, known)
  } else {
    earlier
  }
}

// Returns the offers that give each mixture its own rows of a part, in its own order.
internal fn of_mixtures(comparison: Comparison, part: Text, rows: PartPair) -> List<Offer> {
  from rows
  proved require rows.is_of(comparison.before, comparison.after, part)
  claim every m: Mixture {
    every known: Known {
      verdict(result, m, comparison.facts_in(m), known)
        == meaning.verdict(comparison.rows_in(m, part), comparison.facts_in(m), known)
    }
  }

  (in_old_order, in_new_order) = Region.everywhere().split(comparison.cause_of(:order(part)))
  as_before = of_lineup(comparison, part, rows, in_old_order, is_reordered: false)
  reordered = of_lineup(comparison, part, rows, in_new_order, is_reordered: true)
  proof one_after_the_other(as_before, reordered)
  as_before + reordered
}

// Offers each mixture in the region the version of each row that it has, if any.
fn of_lineup(
  comparison: Comparison,
  part: Text,
  rows: PartPair,
  region: Region?,
  is_reordered: Bool,
) -> List<Offer> {
  from rows
  spec order = mixing.lineup_of(comparison.before, comparison.after, part, is_reordered)
  proved require rows.is_of(comparison.before, comparison.after, part)
  claim are_offers_of(result, comparison, part, order, region)

  var offers = List<Offer>()
  whole = region else return offers
  lineup = rows.lineup(is_reordered)
  for at, name in lineup {
    // The offers so far stand for the rows so far.
    invariant are_offers_of(offers, comparison, part, lineup[..at], region)

    spec earlier = offers
    offer_versions(comparison, part, rows, name, whole, edit offers)
    proof one_more_row(earlier, offers, comparison, part, lineup, at, whole)
  }

  offers
}

// Offers the old version of a row where it hasn't been edited, and the new one where it has.
fn offer_versions(
  comparison: Comparison,
  part: Text,
  rows: PartPair,
  name: Text,
  region: Region,
  edit offers: List<Offer>,
) {
  from rows
  proved require rows.is_of(comparison.before, comparison.after, part)
  claim adds_the_row(old offers, offers, comparison, part, name, region)

  prove rows.is_one_sided() == mixing.is_one_sided(comparison.before, comparison.after, part)
  (unedited, edited): (Region?, Region?) = if rows.is_one_sided() {
    (region, region)
  } else {
    region.split(comparison.cause_of(:row(part, name)))
  }

  prove every m: Mixture {
    row_in(comparison, m, part, name)
      == if not region.has(m) {
        row_in(comparison, m, part, name)
      } else if regions.is_in(unedited, m) and rows.before.has(name) {
        rows.before.get(name)
      } else if regions.is_in(edited, m) {
        rows.after.get(name)
      } else {
        none
      }
  }

  if unedited is some(narrowed) and rows.before.get(name) is some(row) {
    offer_row(comparison, row, narrowed, edit offers)
  }

  if edited is some(narrowed) and rows.after.get(name) is some(row) {
    offer_row(comparison, row, narrowed, edit offers)
  }
}

// Narrows the region to where the row's conditions hold, and offers it there.
fn offer_row(comparison: Comparison, row: Row, region: Region, edit offers: List<Offer>) {
  from row
  claim every m: Mixture {
    every known: Known {
      facts = comparison.facts_in(m)
      earlier = verdict(old offers, m, facts, known)
      verdict(offers, m, facts, known)
        == if earlier is :no_match and region.has(m) {
          meaning.row_verdict(row, facts, known)
        } else {
          earlier
        }
    }
  }

  var held = region
  for at, condition in row.when {
    invariant every m: Mixture {
      held.has(m)
        == (region.has(m) and meaning.all_hold(row.when[..at], comparison.facts_in(m)) == true)
    }

    // The mixtures that a flaw has taken out of `held` have an offer that fails them.
    invariant has_flaws(old offers, offers, comparison, row.when[..at], region)

    proof one_more_condition(comparison, row.when, at)
    fact = comparison.fact(condition.fact)
    (unchanged, changed) = held.split(fact.cause)
    with_old = where_holds(
      row,
      condition,
      fact.seen_by(condition.check, has_changed: false),
      unchanged,
      edit offers,
    )
    with_new = where_holds(
      row,
      condition,
      fact.seen_by(condition.check, has_changed: true),
      changed,
      edit offers,
    )

    prove has_flaws(old offers, offers, comparison, row.when[..at + 1], region)
    held = match (with_old, with_new) {
      (some(_), some(_)) => held
      (some(narrowed), none) | (none, some(narrowed)) => narrowed
      (none, none) => return
    }
  }

  offers.push(Offer { row, region: held, is_checked: true })
}

// Returns the region if the condition holds for the value that its fact has there. If it can't be
// evaluated, the row is offered unchecked, so that it only fails a mixture that gets that far.
fn where_holds(
  row: Row,
  condition: Condition,
  value: read Value?,
  region: Region?,
  edit offers: List<Offer>,
) -> Region? {
  from row
  spec passes = meaning.passes(value, condition.check)
  claim result == if passes == true { region } else { none }
  claim every m: Mixture {
    every facts: Facts {
      every known: Known {
        earlier = verdict(old offers, m, facts, known)
        is_offered = passes is none and regions.is_in(region, m)
        verdict(offers, m, facts, known)
          == if earlier is :no_match and is_offered {
            meaning.row_verdict(row, facts, known)
          } else {
            earlier
          }
      }
    }
  }

  tried = try region
  holds = matching.holds(condition, value) catch _ {
    offers.push(Offer { row, region: tried, is_checked: false })
    return none
  }

  if holds { tried } else { none }
}
