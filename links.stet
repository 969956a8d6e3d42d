// Follows links between the places in a list, such as from each section to those that read it.

import ./shapley { Mixture }

// Gives each place its own causes, and those of every place that links to it, directly or through
// others. The links may go in circles.
pub fn spread(own: [Mixture], links: [List<Size>]) -> List<Mixture> {
  var causes = copy own, pending = List.filled_by(own.size, place => Size(place))
  while pending.pop() is some(source) {
    for target in links[source] {
      joined = causes[target] | causes[source]
      if joined != causes[target] {
        causes[target] = joined
        pending.push(target)
      }
    }
  }

  causes
}
