// Finds the mixtures in which each version of a row has to be tried.
//
// A condition is about one fact, so it's tried just twice, with the old value and the new. That
// settles it for a whole region of mixtures.

import ./changes { SectionPair }
import ./comparisons { Comparison }
import ./meaning { Facts, Known, Verdict }
import ./regions { Region }
import ./rules { Condition, Row, Value }
import ./shapley { Mixture }

// A row for the mixtures in a region to try, if no earlier offer has matched.
pub data Offer {
  row: read Row,
  region: Region,

  // Whether its conditions are known to hold there. Otherwise they still have to be tried.
  is_checked: Bool,
}

pub spec fn Offer.verdict(self, facts: Facts, known: Known) -> Verdict {
  if @is_checked {
    meaning.checked_verdict(@row, facts, known)
  } else {
    meaning.row_verdict(@row, facts, known)
  }
}

// A mixture tries its offers in order, until one matches or can't be evaluated.
pub spec fn verdict(offers: [Offer], mixture: Int, facts: Facts, known: Known) -> Verdict {
  last = offers.last() else return :no_match
  earlier = verdict(offers[..offers.size - 1], mixture, facts, known)
  if earlier is :no_match and last.region.has(mixture) {
    last.verdict(facts, known)
  } else {
    earlier
  }
}

// Returns the offers that give each mixture its own rows of a section, in its own order.
pub fn of_mixtures(comparison: Comparison, section: Text, rows: SectionPair) -> List<Offer> {
  from rows
  proved require rows.is_of(comparison.before, comparison.after, section)
  claim every m: Mixture {
    every known: Known {
      verdict(result, m, comparison.facts_in(m), known)
        == meaning.verdict(comparison.rows_in(m, section), comparison.facts_in(m), known)
    }
  }

  (in_old_order, in_new_order) = Region.everywhere().split(comparison.cause_of(:order(section)))
  var offers = List<Offer>()
  if in_old_order is some(region) {
    offers.append(of_lineup(comparison, section, rows, rows.lineup(is_reordered: false), region))
  }

  if in_new_order is some(region) {
    offers.append(of_lineup(comparison, section, rows, rows.lineup(is_reordered: true), region))
  }

  offers
}

// Offers each mixture in the region the version of each row that it has, if any.
fn of_lineup(
  comparison: Comparison,
  section: Text,
  rows: SectionPair,
  lineup: [Text],
  region: Region,
) -> List<Offer> {
  from rows

  var offers = List<Offer>()
  for name in lineup {
    (unedited, edited): (Region?, Region?) = if rows.keeps_its_rows() {
      (region, region)
    } else {
      region.split(comparison.cause_of(:row(section, name)))
    }

    if unedited is some(part) and rows.before.get(name) is some(row) {
      offer_row(comparison, row, part, edit offers)
    }

    if edited is some(part) and rows.after.get(name) is some(row) {
      offer_row(comparison, row, part, edit offers)
    }
  }

  offers
}

// Narrows the region to where the row's conditions hold, and offers it there.
fn offer_row(comparison: Comparison, row: Row, region: Region, edit offers: List<Offer>) {
  from row

  var matching = region
  for condition in row.when {
    fact = comparison.fact(condition.fact)
    (unchanged, changed) = matching.split(fact.cause)
    with_old = where_holds(row, condition, fact.before, unchanged, edit offers)
    with_new = where_holds(row, condition, fact.after, changed, edit offers)
    matching = match (with_old, with_new) {
      (some(_), some(_)) => matching
      (some(part), none) | (none, some(part)) => part
      (none, none) => return
    }
  }

  offers.push(Offer { row, region: matching, is_checked: true })
}

// Returns the region if the condition holds for the value that its fact has there. If it can't be
// evaluated, the row is offered unchecked, so that it only fails a mixture that gets that far.
fn where_holds(
  row: Row,
  condition: Condition,
  value: Value?,
  region: Region?,
  edit offers: List<Offer>,
) -> Region? {
  from row

  part = try region
  holds = condition.holds(value) catch _ {
    offers.push(Offer { row, region: part, is_checked: false })
    return none
  }

  if holds { part } else { none }
}
