// A row that keeps its contents under another name.

import random { Rng }
import why_changed { Condition, Fraction, Row, Section, Version, explain }
import ./drawing
import ./helpers { row, summary, version }

fn flat(name: Str, amount: Int) -> Row { row(name, [], :fixed(amount)) }

fn senior(name: Str) -> Row {
  Row { name, when: [Condition { fact: "age", check: :at_least(65) }], amount: :fixed(10) }
}

test "a rename is one change, and gets zero" {
  explanation = explain(version([], [flat("standard", 5000)]), version([], [flat("basic", 5000)]))
  expect explanation.old_amount == 5000 and explanation.new_amount == 5000
  expect summary(explanation) == ["row 'standard' of 'fee' renamed 'basic': 0"]
  expect explanation.shares[0].switches == [] and explanation.together().count() == 0
}

test "two renames each get zero" {
  before = version([("age", 70)], [senior("senior"), flat("other", 1000)])
  after = version([("age", 70)], [senior("pensioner"), flat("adult", 1000)])
  expect summary(explain(before, after))
    == ["row 'senior' of 'fee' renamed 'pensioner': 0", "row 'other' of 'fee' renamed 'adult': 0"]
}

// Renames about half of the unedited rows that are like no other in their section, and says how
// many that was.
fn rename_some(edit rng: Rng, edit own: Version, other: Version) -> Int {
  var count = 0
  for edit section in own.sections {
    others = (other.sections.first_where(found => found.name == section.name) else continue).rows
    both = section.rows + others
    for edit kept in section.rows {
      alike = both.count(found => found.when == kept.when and found.amount == kept.amount)
      if others.has(kept) and alike == 2 and rng.below(2) == 0 {
        kept.name = "unused {kept.name}"
        count += 1
      }
    }
  }

  count
}

test "giving unedited rows unused names changes no other share" (seed: u64) {
  set_time_limit(120s)
  var rng = random.new(seed)
  for _ in 0..10 {
    drawn = drawing.comparison(edit rng)
    var before = copy drawn.before, after = copy drawn.after
    count = if rng.below(2) == 0 {
      rename_some(edit rng, edit before, after)
    } else {
      rename_some(edit rng, edit after, before)
    }

    plain = explain(drawn.before, drawn.after, drawn.groups) catch _ {
      expect explain(before, after, drawn.groups) fails _
      continue
    }

    renamed = explain(before, after, drawn.groups)
    for share in plain.shares { expect renamed.share_of(share.cause)?.exact == share.exact }
    expect renamed.together().list() == plain.together().list()

    extra = renamed.shares.filter(share => plain.share_of(share.cause) is none)
    expect extra.all(share => share.exact == Fraction(0) and share.switches == [])
    expect extra.size == count
  }
}
