import ./helpers { april, invoice, march }
import ./line { Amount, Kind, Money, Side }

fn sold(reference: Str, dollars: Amount) -> Line {
  invoice(:seller, dollars, dollars.to_int(:down) * 150, reference: reference)
}

fn bought(reference: Str, dollars: Amount) -> Line {
  Line { ..sold(reference, dollars), side: :buyer }
}

fn grouping(lines: [Line], choices: Choices = Choices {}) -> List<Text> {
  Books(lines, choices).items
    .map(item => "{item.basis.name}: {item.lines.map(line => line.reference).join(", ")}")
}

test "references are paired whatever their case and punctuation" {
  expect grouping([sold("INV-7", 1), sold("1-11", 2), bought("inv 7", 3), bought("11-1", 4)])
    == ["reference: INV-7, inv 7", "none_found: 1-11", "none_found: 11-1"]
}

test "a fee joins its invoice, and a credit note with the same number doesn't" {
  fee = Line { ..sold("F-1", 5), kind: :fee, applies_to: "A" }
  note = Line { ..sold("A", -10), kind: :credit_note }
  expect grouping([sold("A", 100), fee, note, bought("A", 100), Line { ..note, side: :buyer }])
    == ["reference: A, F-1, A", "reference: A, A"]
}

test "a credit note is netted only if that accounts for the invoice's difference" {
  note = Line { ..sold("CN", -10), kind: :credit_note, applies_to: "A" }
  expect grouping([sold("A", 100), note, bought("A", 90)]) == ["netted: A, CN, A"]
  expect grouping([sold("A", 100), note, bought("A", 100)]) == ["reference: A, A", "none_found: CN"]
}

test "one reference in two currencies is paired" {
  expect grouping([sold("A", 100), Line { ..bought("A", 90), currency: "EUR" }])
    == ["reference: A, A"]
}

test "an amount pairs two documents only if it's theirs alone, and their dates are near" {
  expect grouping([sold("A", 100), Line { ..bought("P", 100), booked: april(24) }])
    == ["amount: A, P"]
  expect grouping([sold("A", 100), Line { ..bought("P", 100), booked: april(25) }]).size == 2
  expect grouping([sold("A", 100), Line { ..bought("P", 100), currency: "EUR" }]).size == 2
  expect grouping([sold("A", 100), sold("B", 100), bought("P", 100)]).size == 3
  expect grouping([sold("A", 100), sold("B", 100)]).size == 2
}

test "the accountant can pair, re-pair and separate" {
  (a, p, q) = (sold("A", 100), bought("P", 100), bought("Q", 70))
  var choices = Choices {}
  choices.pair(a, q)
  expect grouping([a, p, q], choices: choices) == ["hand: A, Q", "none_found: P"]
  expect grouping([a, p], choices: choices) == ["none_found: A", "none_found: P"]
  choices.pair(a, p)
  expect grouping([a, p, q], choices: choices) == ["hand: A, P", "none_found: Q"]
  choices.separate([a, p])
  expect grouping([a, p, q], choices: choices).size == 3
}

test "a statement counts what's booked by the closing date" {
  late = Line { ..sold("C", 7), booked: april(1) }
  cheaper = Line { ..bought("B", 10), goods: Money { amount: 10, yen: 1480 } }
  books = Books([sold("A", 100), sold("B", 10), late, bought("A", 90), cheaper], Choices {})
  statement = books.statement(march(31))
  expect (statement.seller_balance, statement.buyer_balance) == (16_500, 14_980)
  expect statement.totals == Layers { exchange: 20, dispute: 1500 }
  expect books.statement(april(1)).totals
    == Layers { exchange: 20, dispute: 1500, unresolved: 1050 }
}

type Few = Int where 0 <= it <= 3

test "every line is in exactly one item" (drawn: List<(Side, Kind, Few, Few, Few)>) {
  var lines = List<Line>()
  for number, (side, kind, name, target, size) in drawn {
    lines.push(Line {
      ..sold("R{name}", Amount(size - 1)),
      side,
      kind,
      number,
      applies_to: "R{target}",
    })
  }

  gathered = Books(lines, Choices {}).items.flat_map(item => item.lines)
  expect gathered.sorted_by(line => line.number) == lines
}
