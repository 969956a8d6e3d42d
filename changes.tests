import ./rules { Section, Value }

// Each letter names a row. A capital letter is the same row with another amount.
fn lettered(letters: Str) -> Version {
  rows = letters.char_list().map(letter => {
    Row { name: "{letter.lower_ascii()}", amount: :fixed(Int(letter)) }
  })

  Version { facts: Map(), sections: [Section { name: "s", rows }] }
}

fn differences(before: Version, after: Version) -> List<Change> {
  between(before, after, paired(before, after))
}

fn row_changes(before: Str, after: Str) -> List<Change> {
  differences(lettered(before), lettered(after))
}

test row_changes {
  "abc", "abc"  => []
  "abc", "aBc"  => [:row("s", "b")]
  "abc", "xac"  => [:row("s", "b"), :row("s", "x")]
  "abc", "cab"  => [:order("s")]
  "abc", "CxAb" => [:row("s", "a"), :row("s", "c"), :row("s", "x"), :order("s")]
}

test "a fact is a change if it was changed, added or removed, and not if it only moved" {
  one = Value.number(1)
  before: Map<Text, Value> = Map.of_pairs([("same", one), ("changed", one), ("removed", one)])
  after: Map<Text, Value> = Map.of_pairs([("added", one), ("changed", :text("1")), ("same", one)])
  expect differences(
    Version { facts: before, sections: [] },
    Version { facts: after, sections: [] },
  ) == [:fact("changed"), :fact("removed"), :fact("added")]
}

test "a section that comes or goes is a change to each of its rows" {
  empty = Version { facts: Map(), sections: [] }
  expect differences(empty, lettered("ab")) == [:row("s", "a"), :row("s", "b")]
  expect differences(lettered("ab"), empty) == [:row("s", "a"), :row("s", "b")]
}

test "the order of the sections isn't a change" {
  first = lettered("ab").sections[0]
  second = Section { ..lettered("AB").sections[0], name: "t" }
  before = Version { facts: Map(), sections: [first, second] }
  expect differences(before, Version { facts: Map(), sections: [second, first] }) == []
}

fn lineup(before: Str, after: Str, is_reordered: Bool) -> Text {
  pair = PartPair(lettered(before).sections[0].rows, lettered(after).sections[0].rows)
  pair.lineup(is_reordered).join("")
}

test lineup {
  "abc", "xayc", false => "xaybc"
  "abc", "xayc", true  => "xaybc"
  "arb", "bxya", false => "arbxy"
  "arb", "bxya", true  => "bxyar"
  "abr", "bxay", false => "abxyr"
  "abr", "bxay", true  => "bxayr"
  "abr", "ba", true    => "bar"
  "ab", "xy", false    => "xyab"
}

type Letter = a | b | c | d | e

fn spelled(letters: [Letter]) -> Text {
  Set.of(letters).keys().map(each_one => each_one.name).join("")
}

test "a lineup keeps its own version's order" (first: List<Letter>, second: List<Letter>) {
  before = spelled(first)
  after = spelled(second)
  expect lineup(before, after, false).bytes.filter(letter => before.has(letter)) == before.bytes
  expect lineup(before, after, true).bytes.filter(letter => after.has(letter)) == after.bytes
}

// The letters above this one that `common` has, in alphabetical order.
fn common_above(letters: Str, letter: u8, common: Str) -> List<u8> {
  letters.cut(letter).0.bytes.filter(above => common.has(above)).sorted()
}

test "a row that comes or goes keeps its place among the others, if they leave it one" (
  first: List<Letter>,
  second: List<Letter>,
) {
  own = spelled(first)
  other = spelled(second)
  common = other.bytes.filter(letter => own.has(letter))
  for letter in own.bytes {
    above = common_above(own, letter, other)
    if other.has(letter) or common[..above.size].sorted() != above { continue }
    for mixed in [lineup(own, other, true), lineup(other, own, false)] {
      expect common_above(mixed, letter, common.utf8_lossy()) == above
    }
  }
}
