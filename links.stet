// Follows links between the places in a list, such as from each part to those that read it.

import ./shapley { Mixture }

// Says of each place whether it's a start, or one links to it, directly or through others.
internal fn reached(is_start: [Bool], links: [List<Size>]) -> List<Bool> {
  proved require links.size == is_start.size, are_within(links, is_start.size)
  claim result.size == is_start.size

  var is_reached = copy is_start, found = List<Size>()
  for place in 0..is_start.size {
    if is_start[place] { found.push(place) }
  }

  var done = 0
  while done < found.size {
    decreases (1 << 48) - done

    source = found[done]
    done += 1
    for target in links[source] {
      if is_reached[target] { continue }
      is_reached[target] = true
      found.push(target)
    }
  }

  is_reached
}

// Gives each place its own causes, and those of every place that links to it, directly or through
// others. The links may go in circles.
internal fn spread(own: [Mixture], links: [List<Size>]) -> List<Mixture> {
  require links.size == own.size
  proved require are_within(links, own.size)
  claim result.size == own.size
  claim every place, causes in own { causes & result[place] == causes }
  claim every source in 0..own.size { is_passed_on(result, links, source) }
  claim every count in 0..=shapley.max_causes {
    if every causes in own { causes < 1 << count } {
      every causes in result { causes < 1 << count }
    }
  }

  var causes = copy own, pending = List.filled_by(own.size, place => Size(place))
  while pending.pop() is some(source) {
    decreases pending.size + lacking(causes)

    // A place goes back on the list whenever it gains a cause, so none is left to pass on at the
    // end.
    invariant every place in 0..own.size {
      pending.has(place) or is_passed_on(causes, links, place)
    }

    spec left = pending.size + lacking(causes)
    for done, target in links[source] {
      invariant pending.size + lacking(causes) <= left
      invariant every place in 0..own.size {
        place == source or pending.has(place) or is_passed_on(causes, links, place)
      }

      invariant every earlier in links[source][..done] {
        causes[source] & causes[earlier] == causes[source]
      }

      joined = causes[target] | causes[source]
      if joined != causes[target] {
        prove joined > causes[target]
        prove every count in 0..=shapley.max_causes {
          if causes[target] < 1 << count and causes[source] < 1 << count { joined < 1 << count }
        }

        causes[target] = joined
        pending.push(target)
      }
    }
  }

  causes
}

pub spec fn are_within(links: [List<Size>], size: Int) -> Bool {
  every targets in links {
    every target in targets { target < size }
  }
}

// Whatever the place links to has all of its causes.
pub spec fn is_passed_on(causes: [Mixture], links: [List<Size>], source: Int) -> Bool {
  0 <= source < min(causes.size, links.size) and every target in links[source] {
    target < causes.size and causes[source] & causes[target] == causes[source]
  }
}

spec fn lacking(causes: [Mixture]) -> Int { causes.sum(found => (1 << shapley.max_causes) - found) }
