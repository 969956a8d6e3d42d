import random
import ./absences
import ./changes { Change }
import ./comparisons { Comparison }
import ./tests/drawing
import ./why_changed

fn offer_count(sheet: Sheet) -> Int { sheet.parts.values().sum(part => part.offers.size) }

// That the amounts stay is proved, but not that the same figures are read.
test "sifting leaves out most of a long table, and none of its figures' switches" {
  set_time_limit(120s)
  var rng = random.new(1), all = 0, left = 0, with_switches = 0
  for _ in 0..60 {
    drawn = drawing.banded_comparison(edit rng)
    (before, after) = (drawn.before, drawn.after)
    pairs = changes.paired(before, after)
    causes: List<List<Change>> = changes.between(before, after, pairs).map(change => [change])
    _ = why_changed.explain(before, after) catch _ { continue }

    comparison = Comparison(before, after, absences.kept_facts(before, after), causes)
    readers = sheets.readers(pairs)
    sheet = Sheet.of_mixtures(comparison, pairs, readers)
    var trial = Trials(sheet)
    sifted = Search.prepare(sheet, readers, edit trial) else panic("a banded figure can switch")
    switches = Search { ..sifted, sheet }.find_switches(Workings(sheet), causes.size)
    expect sifted.find_switches(Workings(sheet), causes.size) == switches

    all += offer_count(sheet)
    left += offer_count(sifted.sheet)
    if switches.any(found => not found.is_empty()) { with_switches += 1 }
  }

  expect left < all * 2 / 3 and with_switches > 20
}
