// Tells a tenant why their monthly housing allowance changed. Amounts are in cents.

import decimal
import unicode
import why_changed { Cause, Condition, Explanation, Figure, Formula, Group, Requirement, Row }
import why_changed { Section, Switch, Version }

fn percent(formula: Formula, rate: Formula) -> Formula {
  :divided(:times(formula, rate), :fixed(100), :half_up)
}

// These are the same in both years. The numbers that changed are figures, and get the shares.
fn standing_rules() -> List<Section> {
  low_income = Row {
    name: "low income",
    requires: [Requirement { left: :fact("income"), relation: :below, right: :amount_of("limit") }],
    amount: percent(:fact("rent"), :amount_of("rate")),
  }

  standard = Row { name: "standard", amount: percent(:fact("rent"), :fixed(10)) }
  heating = Row { name: "all", amount: percent(:amount_of("rent support"), :fixed(20)) }
  [
    Section { name: "rent support", rows: [low_income, standard] },
    Section { name: "heating", rows: [heating] },
  ]
}

fn figure(name: Str, amount: Int) -> Figure {
  Figure { name, rows: [Row { name: "all", amount: :fixed(amount) }] }
}

fn last_year() -> Version {
  Version {
    facts: Map.of_pairs([
      ("income", :number(2600_00)),
      ("rent", :number(900_00)),
      ("children", :number(1)),
      ("street", :text("Mill Lane")),
    ]),
    sections: standing_rules(),
    figures: [figure("limit", 2000_00), figure("rate", 30)],
  }
}

fn this_year() -> Version {
  family = Row {
    name: "two or more",
    when: [Condition { fact: "children", check: :at_least(2) }],
    amount: :times(:fact("children"), :amount_of("per child")),
  }

  Version {
    facts: Map.of_pairs([
      ("income", :number(2100_00)),
      ("rent", :number(1000_00)),
      ("children", :number(2)),
      ("street", :text("Quay Road")),
    ]),
    sections: standing_rules() + [Section { name: "children", rows: [family] }],
    figures: [figure("limit", 2200_00), figure("rate", 35), figure("per child", 25_00)],
  }
}

fn money(cents: i128) -> Text { decimal.text(cents, 2) }

fn listed(causes: [Cause]) -> Text { causes.map(cause => "{cause}").join(" and ") }

fn described(switch: Switch) -> Text {
  "{switch.from else "no row"} to {switch.to else "no row"} in {switch.how_often} of the orders"
}

fn print_report(explanation: Explanation) {
  Console.print("From {money(explanation.old_amount)} to {money(explanation.new_amount)}:")
  lines: List<List<Text>> = explanation.shares.map(share => {
    ["{share.cause}", money(share.rounded), share.switches.map(described).join(", ")]
  })

  Console.print(unicode.format_table(lines, [:left, :right]))
  for set in explanation.together() {
    Console.print("Only together: {listed(set.causes)} ({money(set.effect)})")
  }
}

fn main() {
  move = Group { name: "the move", changes: [:fact("rent"), :fact("street")] }
  print_report(why_changed.explain(last_year(), this_year(), [move]))
}
