// Finds the changes that can matter, by following what the sections lead to.

import ./absences
import ./changes { Change, Pairs }
import ./inputs { Inputs }
import ./mixing
import ./rules { Version }

// Whether these are the names that the sections lead to, and the facts that their rows name.
pub spec fn are_led_to(found: Inputs, before: Version, after: Version) -> Bool {
  (every name: Text {
    found.amounts.has(name) == mixing.is_led_to(before, after, name)
  })
    and every name: Text {
      found.facts.has(name) == mixing.is_named(before, after, name)
    }
}

// Returns the sections, and all that they might read, directly or through others. It follows the
// rows of both versions together, since a mixture can.
internal fn from_sections(before: Version, after: Version, pairs: Pairs) -> Inputs {
  proved require changes.are_paired(pairs, before, after)
  claim are_led_to(result, before, after)

  var found = Inputs {}
  var pending = pairs.keys().filter(name => pairs.get(name)?.is_figure == false)
  prove every name: Text {
    pending.has(name) == mixing.section_names(before, after).has(name)
  } by {
    changes.pairs_say_it_all(pairs, before, after, name)
  }

  proof mixing.sections_are_led_to(before, after)
  while pending.pop() is some(name) {
    decreases ((1 << 48) - found.amounts.size, pending.size)
    invariant every other: Text {
      if found.amounts.has(other) or pending.has(other) { mixing.is_led_to(before, after, other) }
    }

    invariant every other in mixing.section_names(before, after) {
      found.amounts.has(other) or pending.has(other)
    }

    invariant every reader: Text {
      every other: Text {
        if found.amounts.has(reader) and mixing.names_amount(before, after, reader, other) {
          found.amounts.has(other) or pending.has(other)
        }
      }
    }

    invariant every fact: Text {
      found.facts.has(fact) == any reader in mixing.part_names(before, after) {
        found.amounts.has(reader) and mixing.names_fact(before, after, reader, fact)
      }
    }

    proof changes.pairs_say_it_all(pairs, before, after, name)
    prove every other: Text {
      if mixing.names_amount(before, after, name, other) { mixing.is_led_to(before, after, other) }
    } by {
      mixing.one_leads_to_the_next(before, after, name, other)
    }

    if not found.amounts.add(name) { continue }
    pair = pairs.get(name) else continue
    found.facts.add_all(pair.inputs.facts)
    pending.append(pair.inputs.amounts.keys())
  }

  proof mixing.no_route_leaves(before, after, name => found.amounts.has(name))
  found
}

// `led_to` is what `from_sections` returns, and `kept` has the facts that are kept.
pub fn can_matter(change: Change, pairs: Pairs, led_to: Inputs, kept: Set<Text>) -> Bool {
  match change {
    :fact(name) => led_to.facts.has(name) and not kept.has(name)
    :rename(_, _, _) => false
    :row(owner, _) | :order(owner) => {
      pairs.get(owner) is some(pair) and led_to.amounts.has(owner) and not pair.is_one_sided()
    }
  }
}

pub proof fn it_tells_what_can_matter(
  before: Version,
  after: Version,
  pairs: Pairs,
  led_to: Inputs,
  kept: Set<Text>,
) {
  require changes.are_paired(pairs, before, after), are_led_to(led_to, before, after)
  require absences.are_kept(kept, before, after)
  claim every change: Change {
    can_matter(change, pairs, led_to, kept) != mixing.cannot_matter(before, after, change)
  } by {
    if change is :row(owner, _) | :order(owner) {
      changes.pairs_say_it_all(pairs, before, after, owner)
    }
  }
}
