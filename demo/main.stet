// Tells a tenant why their monthly housing allowance changed. Amounts are in cents.

import decimal
import unicode
import why_changed { Cause, Condition, Explanation, Formula, Group, Row, Section, Switch, Version }

fn percent(formula: Formula, rate: Int) -> Formula {
  :divided(:times(formula, :fixed(rate)), :fixed(100), :half_up)
}

fn rent_support(low_income_limit: Int, low_income_rate: Int) -> Section {
  Section {
    name: "rent support",
    rows: [
      Row {
        name: "low income",
        when: [Condition { fact: "income", check: :below(low_income_limit) }],
        amount: percent(:fact("rent"), low_income_rate),
      },
      Row { name: "standard", amount: percent(:fact("rent"), 10) },
    ],
  }
}

fn last_year() -> Version {
  Version {
    facts: Map.of_pairs([
      ("income", :number(2600_00)),
      ("rent", :number(900_00)),
      ("children", :number(1)),
      ("street", :text("Mill Lane")),
    ]),
    sections: [rent_support(2000_00, 30)],
  }
}

fn this_year() -> Version {
  family = Row {
    name: "two or more",
    when: [Condition { fact: "children", check: :at_least(2) }],
    amount: :times(:fact("children"), :fixed(25_00)),
  }

  Version {
    facts: Map.of_pairs([
      ("income", :number(2100_00)),
      ("rent", :number(1000_00)),
      ("children", :number(2)),
      ("street", :text("Quay Road")),
    ]),
    sections: [rent_support(2200_00, 35), Section { name: "children", rows: [family] }],
  }
}

fn money(cents: i128) -> Text { decimal.text(cents, 2) }

fn listed(causes: [Cause]) -> Text { causes.map(cause => "{cause}").join(" and ") }

fn described(switch: Switch) -> Text {
  "{switch.from else "no row"} to {switch.to else "no row"} in {switch.how_often} of the orders"
}

fn print_report(explanation: Explanation) {
  Console.print("From {money(explanation.old_amount)} to {money(explanation.new_amount)}:")
  lines: List<List<Text>> = explanation.shares.map(share => {
    ["{share.cause}", money(share.rounded), share.switches.map(described).join(", ")]
  })

  Console.print(unicode.format_table(lines, [:left, :right]))
  for set in explanation.together() {
    Console.print("Only together: {listed(set.causes)} ({money(set.effect)})")
  }
}

fn main() {
  move = Group { name: "the move", changes: [:fact("rent"), :fact("street")] }
  print_report(why_changed.explain(last_year(), this_year(), [move]))
}
