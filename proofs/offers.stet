// Why a mixture's offers come to the same as its rows.

part of offers

// Once an offer has matched or failed, the later ones make no difference.
pub proof fn offers_stop(offers: [Offer], tried: Int, m: Int, facts: Facts, known: Known) {
  require 0 <= tried <= offers.size
  claim if verdict(offers[..tried], m, facts, known) is not :no_match {
    verdict(offers, m, facts, known) == verdict(offers[..tried], m, facts, known)
  }
}

pub proof fn offers_stay(offer: Offer, facts: Facts, known: Known, more: Known) {
  require known.is_within(more)
  claim offer.verdict(facts, known) is :flawed
    or offer.verdict(facts, known) == offer.verdict(facts, more)

  meaning.requirements_stay(offer.row.requires, facts, known, more)
  meaning.value_stays(offer.row.amount, facts, known, more)
}

proof fn one_after_the_other(first: [Offer], second: [Offer]) {
  claim every m: Mixture {
    every facts: Facts {
      every known: Known {
        earlier = verdict(first, m, facts, known)
        verdict(first + second, m, facts, known)
          == if earlier is :no_match { verdict(second, m, facts, known) } else { earlier }
      }
    }
  }

  if second.last() is some(last) { one_after_the_other(first, second[..second.size - 1]) }
}

spec fn row_in(comparison: Comparison, m: Int, part: Text, name: Text) -> Row? {
  mixing.row_after(comparison.before, comparison.after, comparison.changes_in(m), part, name)
}

// In the region, they stand for each mixture's rows of these names. Elsewhere none matches.
spec fn are_offers_of(
  offers: [Offer],
  comparison: Comparison,
  part: Text,
  order: [Text],
  region: Region?,
) -> Bool {
  every m: Mixture {
    every known: Known {
      happened = comparison.changes_in(m)
      rows = mixing.rows_after(comparison.before, comparison.after, happened, part, order)
      facts = comparison.facts_in(m)
      verdict(offers, m, facts, known)
        == if regions.is_in(region, m) { meaning.verdict(rows, facts, known) } else { :no_match }
    }
  }
}

// The later offers go on to each mixture's row of this name.
spec fn adds_the_row(
  offers: [Offer],
  later: [Offer],
  comparison: Comparison,
  part: Text,
  name: Text,
  region: Region,
) -> Bool {
  every m: Mixture {
    every known: Known {
      facts = comparison.facts_in(m)
      earlier = verdict(offers, m, facts, known)
      verdict(later, m, facts, known)
        == if earlier is :no_match
            and region.has(m)
            and row_in(comparison, m, part, name) is some(row) {
              meaning.row_verdict(row, facts, known)
            } else {
              earlier
            }
    }
  }
}

proof fn one_more_row(
  offers: [Offer],
  later: [Offer],
  comparison: Comparison,
  part: Text,
  order: [Text],
  at: Int,
  region: Region,
) {
  require 0 <= at < order.size, are_offers_of(offers, comparison, part, order[..at], region)
  require adds_the_row(offers, later, comparison, part, order[at], region)
  claim are_offers_of(later, comparison, part, order[..at + 1], region)
}

// The later offers also fail the mixtures in which these conditions can't be evaluated.
spec fn has_flaws(
  offers: [Offer],
  later: [Offer],
  comparison: Comparison,
  when: [Condition],
  region: Region,
) -> Bool {
  every m: Mixture {
    every known: Known {
      facts = comparison.facts_in(m)
      earlier = verdict(offers, m, facts, known)
      is_flawed = earlier is :no_match and region.has(m) and meaning.all_hold(when, facts) is none
      verdict(later, m, facts, known) == if is_flawed { :flawed } else { earlier }
    }
  }
}

proof fn one_more_condition(comparison: Comparison, when: [Condition], at: Int) {
  require 0 <= at < when.size
  claim every m: Mixture {
    facts = comparison.facts_in(m)
    earlier = meaning.all_hold(when[..at], facts)
    meaning.all_hold(when[..at + 1], facts)
      == if earlier == true {
        meaning.passes(facts.seen_by(when[at]), when[at].check)
      } else {
        earlier
      }
  }

  claim every m: Mixture {
    so_far = meaning.all_hold(when[..at + 1], comparison.facts_in(m))
    so_far == true or meaning.all_hold(when, comparison.facts_in(m)) == so_far
  }
}
