import random
import ./absences
import ./changes { Change }
import ./comparisons { Comparison }
import ./readings
import ./tests/drawing
import ./why_changed
import ./workings { Workings }

fn offer_count(sheet: Sheet) -> Int { sheet.parts.values().sum(part => part.offers.size) }

// That the amounts stay is proved, but not that the same figures are read.
test "sifting leaves out most of a long table, and none of its figures' switches" {
  set_time_limit(120s)
  var rng = random.new(1), all = 0, left = 0, with_switches = 0
  for _ in 0..60 {
    drawn = drawing.banded_comparison(edit rng)
    (before, after) = (drawn.before, drawn.after)
    pairs = changes.paired(before, after)
    causes: List<List<Change>> = changes.between(before, after, pairs).map(change => [change])
    _ = why_changed.explain(before, after) catch _ { continue }

    comparison = Comparison(before, after, absences.kept_facts(before, after), causes)
    readers = sheets.readers(pairs)
    sheet = Sheet.of_mixtures(comparison, pairs, readers)
    is_watched = readings.watched(sheet, readers)
    var trial = Trials(sheet)
    sifted = sift(sheet, edit trial, is_watched)
    switches = readings.find_switches(Workings(sheet), readers, is_watched, causes.size)
    expect readings.find_switches(Workings(sifted), readers, is_watched, causes.size) == switches

    all += offer_count(sheet)
    left += offer_count(sifted)
    if switches.any(found => not found.is_empty()) { with_switches += 1 }
  }

  expect left < all * 2 / 3 and with_switches > 20
}
