import ./helpers { april, bought, march, sold }
import ./line { Amount, Kind, Money }

test "a statement counts what's booked by the closing date" {
  late = Line { ..sold("C", 7), booked: april(1) }
  cheaper = Line { ..bought("B", 10), goods: Money { amount: 10, yen: 1480 } }
  books = Books([sold("A", 100), sold("B", 10), late, bought("A", 90), cheaper], Choices {})
  statement = books.statement(march(31))
  expect (statement.seller_balance, statement.buyer_balance) == (16_500, 14_980)
  expect statement.totals == Layers { exchange: 20, dispute: 1500 }
  expect books.statement(april(1)).totals
    == Layers { exchange: 20, dispute: 1500, unresolved: 1050 }
}

type Few = Int where 0 <= it <= 3

test "every line is in exactly one item" (drawn: List<(Side, Kind, Few, Few, Few)>) {
  var lines = List<Line>()
  for number, (side, kind, name, target, size) in drawn {
    lines.push(Line {
      ..sold("R{name}", Amount(size - 1)),
      side,
      kind,
      number,
      applies_to: "R{target}",
    })
  }

  gathered = Books(lines, Choices {}).items.flat_map(item => item.lines)
  expect gathered.sorted_by(line => line.number) == lines
}
