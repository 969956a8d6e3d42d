// What can be read while some parts are being worked out.

part of workings

spec fn size_of(formula: Formula) -> Int {
  claim result >= 1

  match formula {
    :fixed(_) | :fact(_) | :amount_of(_) => 1
    :plus(a, b)
      | :minus(a, b)
      | :times(a, b)
      | :divided(a, b, _)
      | :lesser(a, b)
      | :greater(a, b) => 1 + size_of(a) + size_of(b)
  }
}

proof fn paths_are_not_free(sheet: Sheet, path: [Size], name: Text) {
  require every place in path { place < sheet.parts.size }
  claim free(sheet, path).has(name)
    == (sheet.parts.position(name) is some(place) and not path.has(place))

  if path.size > 0 { paths_are_not_free(sheet, path[..path.size - 1], name) }
}

proof fn free_names_are_parts(sheet: Sheet, path: [Size]) {
  claim every name in free(sheet, path) { sheets.names_of(sheet.parts).has(name) }

  if path.size > 0 { free_names_are_parts(sheet, path[..path.size - 1]) }
}

proof fn less_is_known(sheet: Sheet, path: [Size], m: Mixture) {
  claim known_off(sheet, path, m).is_within(sheet.known_in(m))
  claim if path.size == 0 { identical(known_off(sheet, path, m), sheet.known_in(m)) }

  table = sheet.source.table_in(m)
  free_names_are_parts(sheet, path)
  meaning.more_are_known(table, free(sheet, path), table.names())
}
