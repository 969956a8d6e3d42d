// Why following what each part reads, by places, goes through just the parts that are worked out.

part of absences

spec fn is_sheet_of(sheet: Sheet, version: Version) -> Bool {
  identical(sheet.source, :version(version)) and meaning.amount(version) is not none
}

spec fn is_worked_out(sheet: Sheet, place: Int) -> Bool {
  0 <= place < sheet.parts.size and sheet.source.table_in(0).works_out(sheet.name_at(place))
}

spec fn gets_to(sheet: Sheet, reader: Int, place: Int) -> Bool {
  0 <= place < sheet.parts.size
    and sheet.source.table_in(0).gets_to(sheet.name_at(reader), sheet.name_at(place))
}

spec fn are_checked(checked: Set<Text>, sheet: Sheet, done: Set<Size>) -> Bool {
  every fact: Text {
    checked.has(fact) == any place in 0..sheet.parts.size {
      done.has(place) and sheet.source.table_in(0).checks_in(sheet.name_at(place), fact)
    }
  }
}

proof fn sections_come_last(sheet: Sheet, version: Version) {
  require is_sheet_of(sheet, version)
  claim sheet.parts.size == version.figures.size + version.sections.size
  claim every at, section in version.sections {
    sheet.name_at(version.figures.size + at) == section.name
  }

  claim every place in version.figures.size..sheet.parts.size { is_worked_out(sheet, place) }

  meaning.sections_are_worked_out(meaning.table_of(version))
}

proof fn one_is_worked_out(sheet: Sheet, version: Version, place: Int) {
  (table, name) = (meaning.table_of(version), sheet.name_at(place))

  require is_sheet_of(sheet, version), is_worked_out(sheet, place)

  claim place < meaning.parts_of(version).size
    and meaning.parts_of(version)[place].rows == table.rows_of(name)
  claim table.verdict_of(name) is not :flawed
  claim every other in 0..sheet.parts.size {
    if gets_to(sheet, place, other) { is_worked_out(sheet, other) }
  } by {
    meaning.one_gets_to_the_next(table, name, sheet.name_at(other))
  }

  mixing.tables_have_their_parts(version)
  meaning.what_is_worked_out_has_an_amount(table)
  prove name == meaning.parts_of(version)[place].name
}

// What follows once nothing that's read is left to go through.
proof fn all_are_worked_out(sheet: Sheet, version: Version, done: Set<Size>, checked: Set<Text>) {
  table = meaning.table_of(version)

  require is_sheet_of(sheet, version), are_checked(checked, sheet, done)
  require every place in version.figures.size..sheet.parts.size { done.has(place) }
  require every reader: Size {
    if done.has(reader) {
      is_worked_out(sheet, reader) and every place in 0..sheet.parts.size {
        if gets_to(sheet, reader, place) { done.has(place) }
      }
    }
  }

  claim every fact: Text { checked.has(fact) == table.comes_to_a_check(fact) }

  sections_come_last(sheet, version)
  meaning.what_is_worked_out_has_an_amount(table)
  prove sheets.names_of(sheet.parts) == sheet.source.table_in(0).names()
  prove every at, section in version.sections { is_done(sheet, done, section.name) } by {
    sheets.names_have_one_place(sheet, section.name)
    prove sheet.name_at(version.figures.size + at) == section.name
  }

  prove every reader: Text {
    every name: Text {
      if is_done(sheet, done, reader) and table.gets_to(reader, name) { is_done(sheet, done, name) }
    }
  } by {
    sheets.names_have_one_place(sheet, reader)
    sheets.names_have_one_place(sheet, name)
    meaning.one_gets_to_the_next(table, reader, name)
    prove table.names().has(name)
    if sheet.parts.position(reader) is some(from) and sheet.parts.position(name) is some(to) {
      prove gets_to(sheet, from, to)
    }
  }

  meaning.no_more_is_worked_out(table, name => is_done(sheet, done, name))
  prove every name in table.names() {
    every fact: Text {
      if table.works_out(name) and table.checks_in(name, fact) { checked.has(fact) }
    }
  } by {
    sheets.names_have_one_place(sheet, name)
    prove is_done(sheet, done, name)
  }

  prove every place in 0..sheet.parts.size { table.names().has(sheet.name_at(place)) }
}

spec fn is_done(sheet: Sheet, done: Set<Size>, name: Text) -> Bool {
  sheet.parts.position(name) is some(place) and done.has(place)
}
