// Checks that a large table takes little more memory than its rows do.
// support/checks.stet says which script a new case belongs in.

import unix { Process }
import why_changed { Condition, Figure, Formula, Fraction, Row }
import ./support/checks { confirm, confirm_amounts, confirm_shares, confirm_switch }
import ./support/tables { Move, Tariff, band, just, priced, sum_of, two_rows }

fn confirm_peak(shape: Str, megabytes: Int) {
  :ok(_, _, bytes) = Process.resource_usage() else panic("the usage can be read")
  Console.print("{shape}: {bytes / 1_000_000} MB")
  confirm("{shape} take under {megabytes} MB", bytes < megabytes * 1_000_000)
}

// "price" reads the figure "p{i}" when the product is i, and the product is 7.
fn rate_card(price: fn(Text) -> Figure) -> Tariff {
  rows = List.filled_by(10_000, at => {
    when = [Condition { fact: "product", check: :equals(:number(at)) }]
    Row { name: "r{at}", when, amount: :amount_of("p{at}") }
  })

  var tariff =
    priced(1, [Figure { name: "price", rows }] + List.filled_by(10_000, at => price("p{at}")))
  tariff.facts.push(Move { fact: "product", from: 7, to: 7 })
  tariff
}

fn unread_prices() {
  shape = "10,000 prices of two rows"
  explanation = rate_card(name => two_rows(name, "h0", 0, :fixed(30), :fixed(20))).timed(shape).0
  confirm_peak(shape, 100)
  confirm_amounts(shape, explanation, 380, 1140)
  confirm_shares(shape, explanation, [Fraction(285)] + List.filled(19, Fraction(25)))
  confirm_switch(shape, explanation, "p7", "low", "high")
}

// What an unread price would depend on, or lead to, if it were read.
type Unread = requirement | every_cause | another_price | many_bands

// A price that's never read takes only the room for its rows, whatever is in them and whatever else
// decides the row of its reader.
fn every_kind_of_unread_price() {
  for unread in Unread.all {
    var tariff = rate_card(name => just(name, :fixed(20)))
    sum = Formula.amount_of("sum")
    low = Row { name: "low", amount: :fixed(20) }
    for number, edit figure in tariff.figures[100..] {
      figure.rows = match unread {
        :requirement => [band(0, :fact("h0"), :above, 0, :fixed(30)), low]
        :every_cause => [band(0, :amount_of("sum"), :above, 30, :amount_of("sum")), low]
        :another_price => [Row { name: "all", amount: :amount_of("base") }]
        :many_bands => if number % 100 == 0 {
          List.filled_by(
            50,
            at => band(at, :plus(copy sum, :fixed(number)), :below, at, :fixed(at)),
          )
        } else {
          [low]
        }
      }
    }

    tariff.figures[0].rows.insert(0, band(-1, sum, :above, 30, :fixed(25)))
    tariff.figures.push(just("sum", :plus(:fact("h0"), sum_of("f", 19))))
    tariff.figures.push(two_rows("base", "h0", 0, :fixed(30), :fixed(20)))
    shape = "unread prices with {unread}"
    _ = tariff.timed(shape)
    confirm_peak(shape, 200)
  }
}

fn main() {
  // Only the peak of the whole run can be read, so the lowest limit has to come first.
  unread_prices()
  every_kind_of_unread_price()
}
