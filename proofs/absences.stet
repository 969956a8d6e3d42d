// How what's found in one version says which facts are kept.

part of absences

spec fn is_checked_in(parts: [Section], led_to: Set<Text>, fact: Text) -> Bool {
  any part in parts {
    led_to.has(part.name) and any row in part.rows { meaning.checks_for(row, fact) }
  }
}

spec fn is_checked(version: Version, led_to: Set<Text>, fact: Text) -> Bool {
  is_checked_in(version.figures, led_to, fact) or is_checked_in(version.sections, led_to, fact)
}

proof fn checks_are_found(before: Version, after: Version, version: Version, led_to: Set<Text>) {
  require meaning.has_unique_names(version), identical(version, before) or identical(version, after)
  require every name: Text { led_to.has(name) == mixing.is_led_to(before, after, name) }
  claim every fact: Text {
    is_checked(version, led_to, fact) == mixing.checks_for(before, after, version, fact)
  } by {
    parts = meaning.parts_of(version)
    prove every part in parts {
      mixing.part_names(before, after).has(part.name)
        and mixing.rows_of(version, part.name) == part.rows
    }
  }
}

proof fn filling_tells(own: Version, other: Version, filled: Version) {
  require meaning.has_unique_names(own)
  require identical(filled, Version { ..own, facts: filled.facts })
  require every fact: Text {
    filled.facts.get(fact) == (own.facts.get(fact) else other.facts.get(fact))
  }

  claim mixing.is_moved_by(own, other) == (meaning.amount(filled) != meaning.amount(own)) by {
    (one, two) = (meaning.table_of(filled), mixing.with_facts_of(own, other))
    prove every name in one.names() { one.is_like(two, name) and two.is_like(one, name) } by {
      mixing.facts_agree(one.rows_of(name), one.facts, two.facts)
    }

    meaning.amounts_agree(one, two)
  }
}
