// Collects the names that rows mention, whether or not trying them would get that far.

import ./meaning
import ./rules { Formula, Row }

// The names of the facts, and of the amounts, that some rows might read.
pub data Inputs { facts: Set<Text> = Set(), amounts: Set<Text> = Set() }

internal fn Inputs.add_rows(edit self, rows: [Row]) {
  claim every name: Text {
    @facts.has(name)
      == ((old @facts).has(name) or any row in rows { meaning.names_fact(row, name) })
  }

  claim every name: Text {
    @amounts.has(name)
      == ((old @amounts).has(name) or any row in rows { meaning.names_amount(row, name) })
  }

  for row in rows { @add_row(row) }
}

fn Inputs.add_row(edit self, row: Row) {
  claim every name: Text {
    @facts.has(name) == ((old @facts).has(name) or meaning.names_fact(row, name))
  }

  claim every name: Text {
    @amounts.has(name) == ((old @amounts).has(name) or meaning.names_amount(row, name))
  }

  for at, condition in row.when {
    invariant every name: Text {
      @facts.has(name)
        == ((old @facts).has(name) or any done in row.when[..at] { done.fact == name })
    }

    @facts.add(condition.fact)
  }

  spec checked = @facts
  for at, requirement in row.requires {
    invariant every name: Text {
      @facts.has(name)
        == (checked.has(name) or any done in row.requires[..at] {
          meaning.uses_fact(done.left, name) or meaning.uses_fact(done.right, name)
        })
    }

    invariant every name: Text {
      @amounts.has(name)
        == ((old @amounts).has(name) or any done in row.requires[..at] {
          meaning.uses_amount(done.left, name) or meaning.uses_amount(done.right, name)
        })
    }

    @add_formula(requirement.left)
    @add_formula(requirement.right)
  }

  @add_formula(row.amount)
}

fn Inputs.add_formula(edit self, formula: Formula) {
  claim every name: Text {
    @facts.has(name) == ((old @facts).has(name) or meaning.uses_fact(formula, name))
  }

  claim every name: Text {
    @amounts.has(name) == ((old @amounts).has(name) or meaning.uses_amount(formula, name))
  }

  match formula {
    :fixed(_) => {}
    :fact(name) => @facts.add(name)
    :amount_of(name) => @amounts.add(name)
    :plus(a, b)
        | :minus(a, b)
        | :times(a, b)
        | :divided(a, b, _)
        | :lesser(a, b)
        | :greater(a, b) => {
      @add_formula(a)
      @add_formula(b)
    }
  }
}
