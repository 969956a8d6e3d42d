// Giving a piece of a formula a name of its own.

import random
import why_changed { Formula, Section, Version, explain }
import ./drawing
import ./helpers { just, of }

// The formula, and every formula inside it.
fn pieces(formula: Formula) -> List<Formula> {
  match formula {
    :fixed(_) | :fact(_) | :amount_of(_) => [formula]
    :plus(a, b)
      | :minus(a, b)
      | :times(a, b)
      | :divided(a, b, _)
      | :lesser(a, b)
      | :greater(a, b) => [formula] + pieces(a) + pieces(b)
  }
}

fn all_pieces(version: Version) -> List<Formula> {
  (version.figures + version.sections).flat_map(part => part.rows).flat_map(row => {
    row.requires.flat_map(required => pieces(required.left) + pieces(required.right))
      + pieces(row.amount)
  })
}

fn replaced(formula: Formula, piece: Formula) -> Formula {
  if formula == piece { return of("named") }
  match formula {
    :fixed(_) | :fact(_) | :amount_of(_) => formula
    :plus(a, b) => :plus(replaced(a, piece), replaced(b, piece))
    :minus(a, b) => :minus(replaced(a, piece), replaced(b, piece))
    :times(a, b) => :times(replaced(a, piece), replaced(b, piece))
    :divided(a, b, rounding) => :divided(replaced(a, piece), replaced(b, piece), rounding)
    :lesser(a, b) => :lesser(replaced(a, piece), replaced(b, piece))
    :greater(a, b) => :greater(replaced(a, piece), replaced(b, piece))
  }
}

fn replace_in(edit parts: List<Section>, piece: Formula) {
  for edit part in parts {
    for edit row in part.rows {
      row.amount = replaced(row.amount, piece)
      for edit required in row.requires {
        required.left = replaced(required.left, piece)
        required.right = replaced(required.right, piece)
      }
    }
  }
}

fn with_name_for(piece: Formula, take version: Version) -> Version {
  replace_in(edit version.figures, piece)
  replace_in(edit version.sections, piece)
  version.figures.push(just("named", piece))
  version
}

test "naming a piece of a formula changes nothing in an explanation" (seed: u64) {
  set_time_limit(120s)
  var rng = random.new(seed)
  for at in 0..10 {
    drawn = if at < 3 {
      drawing.comparison(edit rng)
    } else {
      drawing.linked_comparison(edit rng, 4)
    }

    piece = rng.choice(all_pieces(drawn.before) + all_pieces(drawn.after)) else continue
    before = with_name_for(piece, drawn.before)
    after = with_name_for(piece, drawn.after)
    plain = explain(drawn.before, drawn.after, drawn.groups) catch _ {
      expect explain(before, after, drawn.groups) fails _
      continue
    }

    expect explain(before, after, drawn.groups) == plain
  }
}
