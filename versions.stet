// Checks the names in one version, and works out its amount.

import ./meaning
import ./rules { NoAmount, Section, Version }
import ./sheets { Sheet }
import ./workings { Workings }

internal fn amount(version: Version) -> Int fails NoAmount {
  claim meaning.amount(version) == if succeeds { result } else { none }

  check_names(version)
  spec verdicts = meaning.table_of(version).verdicts()
  sheet = Sheet.of_version(version)
  var work = Workings(sheet), total = i128(0)
  for at in 0..version.sections.size {
    invariant not verdicts[..at].has(:flawed) and total == verdicts[..at].sum(done => done.amount())
    invariant work.is_idle() and identical(work.sheet, sheet)

    prove verdicts[at] == sheet.verdict_in(0, version.figures.size + at)
    proof sheets.parts_have_their_places(sheet, version.figures.size + at, 0)
    total += work.amount_of(0, version.figures.size + at)
  }

  Int.of(total) else fail NoAmount.total_overflow
}

// The figures come before the sections.
internal fn part_at(version: Version, place: Size) -> read Section {
  require place < version.figures.size + version.sections.size
  claim result == meaning.parts_of(version)[place]

  if place < version.figures.size {
    version.figures[place]
  } else {
    version.sections[place - version.figures.size]
  }
}

// Two versions are compared by the names of their sections, figures and rows, so those are unique.
fn check_names(version: Version) fails NoAmount {
  claim succeeds == meaning.has_unique_names(version)

  if first_repeat(names_of(version.sections)) is some(name) {
    fail NoAmount.duplicate_section(name)
  }

  if not version.figures.is_empty()
      and first_repeat(names_of(version.figures) + names_of(version.sections)) is some(name) {
    fail NoAmount.duplicate_name(name)
  }

  for figure in version.figures { check_row_names(figure) }
  for section in version.sections { check_row_names(section) }
}

fn check_row_names(part: Section) fails NoAmount {
  claim succeeds == part.rows.all_distinct(row => row.name)

  if first_repeat(part.rows.map(row => row.name[..])) is some(name) {
    fail NoAmount.duplicate_row(part.name, name)
  }
}

internal fn names_of(parts: [Section]) -> List<Str> { parts.map(part => part.name[..]) }

internal fn first_repeat(names: [Str]) -> Text? {
  claim (result is none) == names.all_distinct(name => name)

  if names.size < 2 { return none }
  var seen = Set<Str>()
  seen.reserve(names.size)
  for at, name in names {
    invariant every other: Text { seen.has(other) == names[..at].has(other) }

    if seen.has(name) { return name }
    seen.put(name)
  }

  none
}
