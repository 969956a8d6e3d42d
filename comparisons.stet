// Two versions, with the cause that each of their differences belongs to.

import ./absences
import ./changes { Change }
import ./meaning { Facts }
import ./mixing
import ./rules { Check, Row, Value, Version }
import ./shapley { Mixture, Position, has_happened }

// A fact's value before and after its cause has happened. If only one version has the fact, both
// are that version's value, and it's withheld on the other side unless it's kept.
pub data Fact {
  before: Value?,
  after: Value?,
  cause: Position?,
  is_withheld_before: Bool = false,
  is_withheld_after: Bool = false,
}

const unknown_fact = Fact { before: none, after: none, cause: none }

// Only `given` and `missing` notice that a fact is withheld.
pub fn Fact.seen_by(self, check: Check, has_changed: Bool) -> read Value? {
  from self

  is_withheld = if has_changed { @is_withheld_after } else { @is_withheld_before }
  if is_withheld and check is :given | :missing { return none }
  if has_changed { @after } else { @before }
}

pub type Comparison {
  pub readonly before: read Version,
  pub readonly after: read Version,

  // The changes of each cause.
  pub readonly causes: [List<Change>],

  positions: Map<Change, Position>,
  facts: Map<Text, Fact>,
} where causes.size <= shapley.max_causes
  claim mixing.are_comparable(@before, @after)
  claim are_positions(@positions, @causes)
  claim every name: Text {
    @facts.has(name) == (@before.facts.has(name) or @after.facts.has(name))
  }
  claim every name, fact in @facts {
    (was, now) = (@before.facts.get(name), @after.facts.get(name))
    is_kept = mixing.is_kept(@before, @after, name)
    fact.before == (was else now)
      and fact.after == (now else was)
      and fact.is_withheld_before == (was is none and not is_kept)
      and fact.is_withheld_after == (now is none and not is_kept)
      and fact.cause == @positions.get(:fact(name))
  }

pub spec fn share_no_change(causes: [List<Change>]) -> Bool {
  every b in 0..causes.size {
    every a in 0..b {
      every change in causes[a] { not causes[b].has(change) }
    }
  }
}

spec fn are_positions(positions: Map<Change, Position>, causes: [List<Change>]) -> Bool {
  (every change, at in positions { at < causes.size and causes[at].has(change) })
    and every at, members in causes {
      every change in members { positions.get(change) == at }
    }
}

pub spec fn Comparison.changes_in(self, mixture: Int) -> [Change] {
  mixing.changes_in(@causes, mixture)
}

pub spec fn Comparison.facts_in(self, mixture: Int) -> Facts {
  mixing.facts_after(@before, @after, @changes_in(mixture))
}

internal fn Comparison.new(
  before: Version,
  after: Version,
  kept: Set<Text>,
  causes: [List<Change>],
) -> Comparison {
  require causes.size <= shapley.max_causes
  proved require mixing.are_comparable(before, after)
  proved require absences.are_kept(kept, before, after)
  proved require share_no_change(causes)
  claim identical(result.before, before)
    and identical(result.after, after)
    and result.causes == causes

  var positions = Map<Change, Position>()
  for position, members in causes {
    invariant are_positions(positions, causes[..position])

    for done, change in members {
      invariant every other, at in positions { at <= position and causes[at].has(other) }
      invariant every at in 0..position {
        every other in causes[at] { positions.get(other) == at }
      }

      invariant every other in members[..done] { positions.get(other) == position }

      positions[change] = position
    }
  }

  facts = Map.of(before.facts.keys() + after.facts.keys(), name => {
    cause = positions.get(Change.fact(name))
    (was, now) = (before.facts.get(name), after.facts.get(name))
    fact = Fact {
      before: was else now,
      after: now else was,
      cause,
      is_withheld_before: was is none and not kept.has(name),
      is_withheld_after: now is none and not kept.has(name),
    }

    (name, fact)
  })

  Comparison { before, after, causes, positions, facts }
}

// Returns none for something that didn't change.
pub fn Comparison.cause_of(self, change: Change) -> Position? {
  claim result == @positions.get(change)
  claim every m: Mixture { @changes_in(m).has(change) == has_happened(m, result) }

  @positions.get(change)
}

pub fn Comparison.fact(self, name: Str) -> read Fact {
  from self
  claim every m: Mixture {
    @facts_in(m).get(name)
      == if has_happened(m, result.cause) { result.after } else { result.before }
  }

  claim every m: Mixture {
    is_withheld = if has_happened(m, result.cause) {
      result.is_withheld_after
    } else {
      result.is_withheld_before
    }

    @facts_in(m).is_given(name) == (result.before is not none and not is_withheld)
  }

  claim (result.before is none) == (result.after is none)

  prove every m: Mixture {
    @changes_in(m).has(:fact(name)) == has_happened(m, @positions.get(:fact(name)))
  }

  @facts.get(name) else unknown_fact
}

pub fn Comparison.fact_in(self, mixture: Mixture, name: Str) -> read Value? {
  from self
  claim result == @facts_in(mixture).get(name)

  fact = @fact(name)
  if has_happened(mixture, fact.cause) { fact.after } else { fact.before }
}

pub spec fn Comparison.rows_in(self, mixture: Int, part: Text) -> [Row] {
  mixing.mixed_rows(@before, @after, @changes_in(mixture), part)
}

pub spec fn Comparison.table_in(self, mixture: Int) -> meaning.Table {
  mixing.table_after(@before, @after, @changes_in(mixture))
}

pub spec fn Comparison.verdict_in(self, mixture: Int, part: Text) -> meaning.Verdict {
  @table_in(mixture).verdict_of(part)
}

// The change belongs to one of these causes, if to any.
pub spec fn Comparison.covers(self, causes: Mixture, change: Change) -> Bool {
  if @positions.get(change) is some(at) { shapley.has(causes, at) } else { true }
}

// Then leaving other causes out of a mixture makes no difference to whether it has happened.
pub proof fn other_causes_are_ignored(
  comparison: Comparison,
  few: Mixture,
  many: Mixture,
  m: Mixture,
) {
  require few & many == few
  claim every change: Change {
    if comparison.covers(few, change) {
      comparison.changes_in(m & many).has(change) == comparison.changes_in(m).has(change)
    }
  }
}

// Returns the causes that any of these changes belong to.
pub fn Comparison.causes_of(self, changes: [Change]) -> Mixture {
  claim result < 1 << @causes.size
  claim every change in changes { @covers(result, change) }

  var found: Mixture = 0
  for done, change in changes {
    invariant every earlier in changes[..done] { @covers(found, earlier) }

    if @cause_of(change) is some(position) { found |= 1 << position }
  }

  found
}
