import random
import why_changed { Cause, Change, Explanation, Fraction, NoAmount, Refusal, Switch, Together }
import why_changed { Condition, Row, Section, Version, explain }
import ./drawing { Drawn }
import ./model

fn cause_of(drawn: Drawn, change: Change) -> Cause {
  owner = drawn.groups.first_where(group => {
    model.ways_to_list(change).any(listed => group.changes.has(listed))
  }) else return :change(change)

  :group(owner.name)
}

// The version in which just these causes have happened.
fn after_only(drawn: Drawn, causes: [Cause]) -> Version {
  all = model.differences(drawn.before, drawn.after).keys()
  model.mixed(drawn.before, drawn.after, all.filter(change => causes.has(cause_of(drawn, change))))
}

fn check_changes(drawn: Drawn, explanation: Explanation) {
  all = model.differences(drawn.before, drawn.after).keys()
  causes = Set.of(all.map(change => cause_of(drawn, change))).keys()
  expect explanation.shares.map(share => share.cause) == causes
  for share in explanation.shares {
    expect share.changes == all.filter(change => cause_of(drawn, change) == share.cause)
    expect explanation.share_of(share.cause) == share
  }
}

fn check_shares(drawn: Drawn, explanation: Explanation) {
  expect explanation.old_amount == model.amount(drawn.before)
  expect explanation.new_amount == model.amount(drawn.after)

  orders = model.all_orders(explanation.shares.size)
  var totals = List.filled(explanation.shares.size, i128(0))
  for order in orders {
    causes = order.map(at => explanation.shares[at].cause)
    amounts =
      List.filled_by(order.size + 1, done => model.amount(after_only(drawn, causes[..done])))
    for step, at in order { totals[at] += amounts[step + 1] - amounts[step] }
  }

  check_totals(drawn, explanation, totals, orders.size)
}

// The totals are over the orders of all the causes, even those that don't count toward the limit.
fn check_totals(drawn: Drawn, explanation: Explanation, totals: [i128], orders: Int) {
  count = explanation.shares.count(share => {
    share.changes.any(change => model.counts(drawn.before, drawn.after, change))
  })

  expect explanation.orders == model.factorial(count)
  expect explanation.shares.map(share => share.exact)
    == totals.map(total => Fraction(total, orders))
  expect explanation.shares.map(share => share.rounded) == model.rounded(totals, orders)
}

fn check_switches(drawn: Drawn, explanation: Explanation) {
  orders = model.all_orders(explanation.shares.size)
  var counts = List.filled(explanation.shares.size, Map<(Text, Text?, Text?), Int>())
  all = List.filled_by(explanation.shares.size, at => at)
  in_use = Map.of(subsets(all), set => {
    (set, model.rows_in_use(after_only(drawn, set.map(at => explanation.shares[at].cause))))
  })

  for order in orders {
    for step, at in order {
      later = in_use[order[..=step].sorted()]
      for part, from in in_use[order[..step].sorted()] {
        if later.get(part) is some(to) and from != to { counts[at].increment((part, from, to)) }
      }
    }
  }

  for at, share in explanation.shares {
    expected = counts[at].map(((part, from, to), count) => {
      Switch { section: part, from, to, how_often: Fraction(count, orders.size) }
    })

    expect share.switches.size == expected.size and expected.all(one => share.switches.has(one))
  }
}

fn subsets<T: Copy + Owned>(causes: [T]) -> List<List<T>> {
  last = causes.last() else return [[]]
  without = subsets(causes[..causes.size - 1])
  without + without.map(subset => subset + [last])
}

// What `last` does to the amount once the others in the set have happened.
fn effect(drawn: Drawn, set: [Cause], last: Cause) -> i128 {
  others = set.filter(cause => cause != last)
  model.amount(after_only(drawn, set)) - model.amount(after_only(drawn, others))
}

fn check_together(drawn: Drawn, explanation: Explanation) {
  var expected = List<Together>()
  for set in subsets(explanation.shares.map(share => share.cause)) {
    smaller = subsets(set).filter(subset => subset != set)
    dependents = set.filter(cause => {
      effect(drawn, set, cause) != 0 and smaller.all(subset => effect(drawn, subset, cause) == 0)
    })

    if set.size < 2 or dependents.is_empty() { continue }
    joint = effect(drawn, set, dependents[0])
    expect dependents.all(cause => effect(drawn, set, cause) == joint)
    expected.push(Together { causes: set, dependents, effect: joint })
  }

  expect explanation.together().list() == expected.sorted_by(set => set.causes.size)
}

// The version or mixture that a refusal blames has no amount, for just the reason that it gives.
fn check_refusal(drawn: Drawn, refusal: Refusal) {
  (blamed, reason) = match refusal {
    :old_version(reason) => (drawn.before, reason)
    :new_version(reason) => (drawn.after, reason)
    :mixture(causes, reason) => (after_only(drawn, causes), reason)
    :too_many_causes(_) | :bad_groups(_) | :changed_kind(_) => panic("none is drawn: {refusal}")
  }

  expect model.amount(blamed) fails found and found == reason
  if refusal is not :old_version(_) { expect model.amount(drawn.before) succeeds }
  if refusal is :mixture(_, _) { expect model.amount(drawn.after) succeeds }
}

fn check_all(drawn: Drawn) {
  explanation = explain(drawn.before, drawn.after, drawn.groups) catch refusal {
    return check_refusal(drawn, refusal)
  }

  check_changes(drawn, explanation)
  check_shares(drawn, explanation)
  check_switches(drawn, explanation)
  check_together(drawn, explanation)
}

test "an explanation or a refusal is what the model gives" (seed: u64) {
  set_time_limit(120s)
  var rng = random.new(seed)
  for _ in 0..10 { check_all(drawing.comparison(edit rng)) }
}

test "so it is for tables that read their own amounts" (seed: u64) {
  set_time_limit(120s)
  var rng = random.new(seed)
  for _ in 0..3 { check_all(drawing.linked_comparison(edit rng, 3)) }
}

test "so it is for versions that have different facts" (seed: u64) {
  set_time_limit(120s)
  var rng = random.new(seed)
  check_all(drawing.uneven_comparison(edit rng))
}

// Counts the orders by the set that a cause comes after, since there are too many to walk through.
fn totals_by_sets(drawn: Drawn, causes: [Cause]) -> List<i128> {
  amounts = Map.of(subsets(causes), set => (set, model.amount(after_only(drawn, set))))
  var totals = List.filled(causes.size, i128(0))
  for set, amount in amounts {
    for at, cause in causes {
      if not set.has(cause) { continue }
      earlier = set.filter(other => other != cause)
      orders = model.factorial(earlier.size) * model.factorial(causes.size - set.size)
      totals[at] += (amount - amounts[earlier]) * orders
    }
  }

  totals
}

fn check_by_sets(drawn: Drawn) {
  explanation = explain(drawn.before, drawn.after, drawn.groups) catch refusal {
    return check_refusal(drawn, refusal)
  }

  check_changes(drawn, explanation)
  totals = totals_by_sets(drawn, explanation.shares.map(share => share.cause))
  check_totals(drawn, explanation, totals, model.factorial(totals.size))
}

test "each of up to ten causes gets its own share" (seed: u64) {
  set_time_limit(120s)
  var rng = random.new(seed)
  for _ in 0..3 { check_by_sets(drawing.busy_comparison(edit rng)) }
}

test "so does each of up to eight, where amounts are read" (seed: u64) {
  set_time_limit(120s)
  var rng = random.new(seed)
  check_by_sets(drawing.linked_comparison(edit rng, 6))
}

test "facts that no row reads get nothing, and leave the rest as it was" (seed: u64) {
  set_time_limit(120s)
  var rng = random.new(seed)
  drawn = drawing.busy_comparison(edit rng)
  plain = explain(drawn.before, drawn.after, drawn.groups) catch _ { return }

  // They're listed among the other facts. A row that's never reached names some of them, so that
  // those count, and move the rows' causes to the highest positions.
  var before = drawn.before, after = drawn.after
  idle = List.filled_by(43 - plain.shares.size, at => "idle{at}")
  for name in idle { before.facts[name] = :flag(true) }
  when = idle[30..].map(fact => Condition { fact, check: :given })
  rows: List<Row> = [
    Row { name: "first", amount: :fixed(0) },
    Row { name: "unreached", when, amount: :fixed(1) },
  ]
  before.sections.push(Section { name: "idle", rows })
  after.sections.push(Section { name: "idle", rows })
  padded = explain(before, after, drawn.groups)

  expect padded.shares.size == 43
  expect padded.shares.filter(share => plain.share_of(share.cause) is not none) == plain.shares
  expect padded.together().list() == plain.together().list()
  for name in idle {
    expect padded.share_of(:change(:fact(name))) is some(share)
      and share.exact == Fraction(0)
      and share.rounded == 0
      and share.switches == []
  }
}

fn kind_of(reason: NoAmount) -> Str {
  match reason {
    :flawed_row(_, _, :missing_fact(_)) => "missing fact"
    :flawed_row(_, _, :wrong_kind(_)) => "wrong kind"
    :flawed_row(_, _, :division_by_zero) => "division by zero"
    :flawed_row(_, _, :overflow) => "overflow"
    :flawed_row(_, _, :unknown_name(_)) => "unknown name"
    :no_matching_row(_) => "no matching row"
    :circle(_) => "circle"
    :total_overflow => "total overflow"
    :duplicate_section(_) | :duplicate_name(_) | :duplicate_row(_, _) => "repeated name"
  }
}

// A mixture that has no amount between two sound versions is too rare to leave to chance.
test "most drawn comparisons are explained, and the rest have a mixture with each flaw" {
  set_time_limit(120s)
  var rng = random.new(1), explained = 0, flaws = Set<Text>()
  for _ in 0..10_000 {
    drawn = drawing.comparison(edit rng)
    _ = explain(drawn.before, drawn.after, drawn.groups) catch refusal {
      check_refusal(drawn, refusal)
      if refusal is :mixture(_, reason) { flaws.add(kind_of(reason)) }
      continue
    }

    explained += 1
  }

  expect explained > 7000
  expect flaws.keys().sorted()
    == ["division by zero", "missing fact", "overflow", "total overflow", "wrong kind"]
}

test "so are most that read their own amounts, and some go in a circle only in a mixture" {
  set_time_limit(120s)
  var rng = random.new(1), explained = 0, figure_switches = 0, flaws = Set<Text>()
  for _ in 0..4000 {
    drawn = drawing.linked_comparison(edit rng, 3)
    explanation = explain(drawn.before, drawn.after, drawn.groups) catch refusal {
      check_refusal(drawn, refusal)
      if refusal is :mixture(_, reason) { flaws.add(kind_of(reason)) }
      continue
    }

    explained += 1
    switches = explanation.shares.flat_map(share => share.switches)
    if switches.any(switch => drawing.is_figure(switch.section)) {
      figure_switches += 1
      check_switches(drawn, explanation)
    }
  }

  expect explained > 2000 and figure_switches > 100
  expect flaws.has("circle") and flaws.has("no matching row")
}

// The harm is judged from the versions alone, and not by the model's rule for which facts are kept.
test "different facts never cost a version its amount, and only matter where they're checked for" {
  set_time_limit(120s)
  var rng = random.new(1), all_kept = 0, with_a_share = 0
  for _ in 0..2000 {
    Drawn { before, after, .. } = drawing.uneven_comparison(edit rng)
    explanation = explain(before, after) catch refusal {
      expect not (refusal is :mixture(_, :flawed_row(_, _, :missing_fact(fact)))
        and (before.facts.has(fact) or after.facts.has(fact)))
      continue
    }

    expect explanation.old_amount == model.amount(before)
    expect explanation.new_amount == model.amount(after)
    moving = ["x", "y", "z"].filter(fact => {
      explanation.share_of(:change(:fact(fact)))?.exact != Fraction(0)
    })

    expect moving.all(fact => checks_for(if before.facts.has(fact) { after } else { before }, fact))
    if moving.is_empty() { all_kept += 1 } else { with_a_share += 1 }
  }

  expect all_kept > 400 and with_a_share > 200
}

test "whether an added or removed fact counts depends only on the version that lacks it" {
  set_time_limit(120s)
  var rng = random.new(1), counting = 0
  for _ in 0..1000 {
    Drawn { before, after, .. } = drawing.uneven_comparison(edit rng)
    if model.differences(before, after).size > 8 { continue }
    explanation = explain(before, after) catch _ { continue }
    var count = 0
    for share in explanation.shares {
      change = share.changes[0]
      if change is :fact(fact) and before.facts.has(fact) != after.facts.has(fact) {
        if counts_by_itself(if before.facts.has(fact) { after } else { before }, fact) {
          count += 1
          counting += 1
        }
      } else if model.counts(before, after, change) {
        count += 1
      }
    }

    expect explanation.orders == model.factorial(count)
  }

  expect counting > 100
}

// Whether the fact counts when it's added to the version, beside one other cause that moves
// nothing.
fn counts_by_itself(lacking: Version, fact: Text) -> Bool {
  var having = copy lacking
  having.facts[fact] = :number(1)
  having.sections.push(Section { name: "nothing", rows: [Row { name: "all", amount: :fixed(0) }] })

  // Only one that counts can be refused.
  explanation = explain(lacking, having) catch _ { return true }
  explanation.orders == 2
}

fn checks_for(version: Version, fact: Text) -> Bool {
  conditions =
    (version.figures + version.sections).flat_map(part => part.rows).flat_map(row => row.when)
  conditions.has(Condition { fact, check: :given })
    or conditions.has(Condition { fact, check: :missing })
}
