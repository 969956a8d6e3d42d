// That giving a piece of a formula a name of its own changes no amount. None of this is run.

part proofs/naming

import ./changes { Change }
import ./meaning { Facts, Known, Table, Yield }
import ./mixing
import ./rules { Formula, Requirement, Row, Version }

// A new figure, whose one row always matches and yields the piece.
pub data Naming { figure: Text, row: Text, piece: Formula }

spec fn Naming.only_row(self) -> Row { Row { name: @row, amount: @piece } }

// Replaces the piece by the figure, wherever it's found.
spec fn Naming.in_formula(self, formula: Formula) -> Formula {
  if formula == @piece { return :amount_of(@figure) }
  match formula {
    :fixed(_) | :fact(_) | :amount_of(_) => formula
    :plus(a, b) => :plus(@in_formula(a), @in_formula(b))
    :minus(a, b) => :minus(@in_formula(a), @in_formula(b))
    :times(a, b) => :times(@in_formula(a), @in_formula(b))
    :divided(a, b, rounding) => :divided(@in_formula(a), @in_formula(b), rounding)
    :lesser(a, b) => :lesser(@in_formula(a), @in_formula(b))
    :greater(a, b) => :greater(@in_formula(a), @in_formula(b))
  }
}

spec fn Naming.in_requirement(self, required: Requirement) -> Requirement {
  Requirement { ..required, left: @in_formula(required.left), right: @in_formula(required.right) }
}

spec fn Naming.in_row(self, row: Row) -> Row {
  requires = row.requires.map(required => @in_requirement(required))
  Row { ..row, requires, amount: @in_formula(row.amount) }
}

spec fn Naming.in_rows(self, rows: [Row]) -> [Row] { rows.map(row => @in_row(row)) }

spec fn Naming.is_unread_in(self, rows: [Row]) -> Bool {
  every row in rows { not meaning.names_amount(row, @figure) }
}

// The figure's name is new to `version`, and `named` is that version with the figure added anywhere
// and the piece replaced everywhere else.
spec fn Naming.turns(self, version: Version, named: Version) -> Bool {
  not meaning.uses_amount(@piece, @figure)
    and not (mixing.own_figures(version) + mixing.own_sections(version)).has(@figure)
    and (every name: Text { @is_unread_in(mixing.rows_of(version, name)) })
    and identical(named.facts, version.facts)
    and mixing.own_sections(named) == mixing.own_sections(version)
    and (every name: Text {
      mixing.own_figures(named).has(name)
        == (name == @figure or mixing.own_figures(version).has(name))
    })
    and mixing.rows_of(named, @figure) == [@only_row()]
    and every name: Text {
      name == @figure or mixing.rows_of(named, name) == @in_rows(mixing.rows_of(version, name))
    }
}

// The version yields what it did, or still has no amount.
pub proof fn naming_keeps_a_version(naming: Naming, version: Version, named: Version) {
  require meaning.has_unique_names(version), meaning.has_unique_names(named)
  require naming.turns(version, named)
  claim meaning.amount(named) == meaning.amount(version)

  mixing.tables_have_their_parts(version)
  mixing.tables_have_their_parts(named)
  tables_keep_their_amount(naming, meaning.table_of(version), meaning.table_of(named))
}

// If it's done in both versions, they have the same differences, and each mixture of those has the
// same amount. A share is an average of differences between such amounts.
pub proof fn naming_keeps_each_mixture(
  naming: Naming,
  before: Version,
  after: Version,
  named_before: Version,
  named_after: Version,
  happened: [Change],
) {
  require naming.turns(before, named_before), naming.turns(after, named_after)
  claim every change: Change {
    mixing.differs(named_before, named_after, change) == mixing.differs(before, after, change)
  } by {
    differences_stay(naming, before, after, named_before, named_after, change)
  }

  claim mixing.amount_after(named_before, named_after, happened)
    == mixing.amount_after(before, after, happened)

  mixtures_are_named(naming, before, after, named_before, named_after, happened)
  tables_keep_their_amount(
    naming,
    mixing.table_after(before, after, happened),
    mixing.table_after(named_before, named_after, happened),
  )
}
