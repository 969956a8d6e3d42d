// Finds the changes that can matter, by following what the sections lead to.

import ./changes { Change, Pairs }
import ./rules { Inputs }

// Returns the sections, and all that they might read, directly or through others. It follows the
// rows of both versions together, since a mixture can.
pub fn from_sections(pairs: Pairs) -> Inputs {
  var found = Inputs {}
  var pending = pairs.keys().filter(name => pairs.get(name)?.is_figure == false)
  while pending.pop() is some(name) {
    if not found.amounts.add(name) { continue }
    pair = pairs.get(name) else continue
    found.facts.add_all(pair.inputs.facts)
    pending.append(pair.inputs.amounts.keys())
  }

  found
}

// `led_to` is what `from_sections` returns.
pub fn can_matter(change: Change, pairs: Pairs, led_to: Inputs) -> Bool {
  match change {
    :fact(name) => led_to.facts.has(name)
    :rename(_, _, _) => false
    :row(owner, _) | :order(owner) => {
      pairs.get(owner) is some(pair) and led_to.amounts.has(owner) and not pair.keeps_its_rows()
    }
  }
}
