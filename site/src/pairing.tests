import time { Date }
import ./books { Books }
import ./helpers { april, bought, march, revaluation, sold }
import ./item { Item }
import ./layers { Layers }
import ./line { Amount, Kind, Side }
import ./opening { Carried, Opening }
import ./summary { main_line }

fn grouping(lines: [Line], choices: Choices = Choices {}, opening: Opening? = none) -> List<Text> {
  Books(lines, choices, opening: opening).items
    .map(item => "{item.basis.name}: {item.lines.map(line => line.reference).join(", ")}")
}

test "references are paired whatever their case and punctuation" {
  expect grouping([sold("INV-7", 1), sold("1-11", 2), bought("inv 7", 3), bought("11-1", 4)])
    == ["reference: INV-7, inv 7", "none_found: 1-11", "none_found: 11-1"]
}

test "a fee joins its invoice, and a credit note with the same number doesn't" {
  fee = Line { ..sold("F-1", 5), kind: :fee, applies_to: "A" }
  note = Line { ..sold("A", -10), kind: :credit_note }
  expect grouping([sold("A", 100), fee, note, bought("A", 100), Line { ..note, side: :buyer }])
    == ["reference: A, F-1, A", "reference: A, A"]
}

test "a credit note is netted only if that accounts for the invoice's difference" {
  note = Line { ..sold("CN", -10), kind: :credit_note, applies_to: "A" }
  expect grouping([sold("A", 100), note, bought("A", 90)]) == ["netted: A, CN, A"]
  expect grouping([sold("A", 100), note, bought("A", 100)]) == ["reference: A, A", "none_found: CN"]
}

test "one reference in two currencies is paired" {
  expect grouping([sold("A", 100), Line { ..bought("A", 90), currency: "EUR" }])
    == ["currencies: A, A"]
}

test "an amount pairs two documents only if it's theirs alone, and their dates are near" {
  expect grouping([sold("A", 100), Line { ..bought("P", 100), booked: april(24) }])
    == ["amount: A, P"]
  expect grouping([sold("A", 100), Line { ..bought("P", 100), booked: april(25) }]).size == 2
  expect grouping([sold("A", 100), Line { ..bought("P", 100), currency: "EUR" }]).size == 2
  expect grouping([sold("A", 100), sold("B", 100), bought("P", 100)]).size == 3
  expect grouping([sold("A", 100), sold("B", 100)]).size == 2
}

test "the accountant can pair, re-pair and separate" {
  (a, p, q) = (sold("A", 100), bought("P", 100), bought("Q", 70))
  var choices = Choices {}
  choices.pair(a, q)
  expect grouping([a, p, q], choices: choices) == ["hand: A, Q", "none_found: P"]
  expect grouping([a, p], choices: choices) == ["none_found: A", "none_found: P"]
  choices.pair(a, p)
  expect grouping([a, p, q], choices: choices) == ["hand: A, P", "none_found: Q"]
  choices.separate(Books([a, p, q], choices).items[0].documents)
  expect grouping([a, p, q], choices: choices).size == 3
}

type Few = Int where 0 <= it <= 3

data Drawn { side: Side, kind: Kind, name: Few, target: Few, size: Few, month: Few, is_euro: Bool }

type Decision = pair(Few, Few) | separate(Few)

fn lines_of(drawn: [Drawn]) -> List<Line> {
  var lines = List<Line>()
  for number, one in drawn {
    lines.push(Line {
      ..sold("R{one.name}", Amount(one.size - 1)),
      side: one.side,
      kind: one.kind,
      number,
      applies_to: "R{one.target}",
      booked: march(1).plus_months(one.month) else panic("that's in 2026"),
      currency: if one.is_euro { "EUR" } else { "USD" },
    })
  }

  lines
}

fn item_of(books: Books, line: Line) -> Item {
  books.items.first_where(item => item.lines.has(line)) else panic("it's in an item")
}

fn without_partner(books: Books, side: Side) -> List<Item> {
  books.items.filter(item => item.basis == :none_found and main_line(item.lines).side == side)
}

test "each decision by hand is followed, and loses no line" (
  drawn: List<Drawn>,
  decisions: List<Decision>,
) {
  lines = lines_of(drawn)
  var choices = Choices {}, books = Books(lines, choices)
  for decision in decisions {
    match decision {
      :pair(first, second) => {
        sale = without_partner(books, :seller).get(first) else continue
        purchase = without_partner(books, :buyer).get(second) else continue
        choices.pair(main_line(sale.lines), main_line(purchase.lines))
        paired = item_of(Books(lines, choices), sale.lines[0])
        expect paired.basis == :hand
        expect paired.lines == (sale.lines + purchase.lines).sorted_by(line => line.number)
      }
      :separate(at) => {
        joined = books.items
            .filter(item => item.basis is not (:reference | :none_found | :no_invoice))
            .get(at)
          else continue
        choices.separate(joined.documents)
        apart = Books(lines, choices)
        for line in joined.lines {
          // An invoice that has lost its partner may be joined by the notes that cancel it.
          item = item_of(apart, line)
          kept = item.lines.filter(other => item.basis != :credited or joined.lines.has(other))
          expect kept.size < joined.lines.size
        }
      }
    }

    books = Books(lines, choices)
    expect books.items.flat_map(item => item.lines).sorted_by(line => line.number) == lines
  }
}

fn groups(lines: [Line]) -> List<List<Int>> {
  Books(lines, Choices {}).items.map(item => item.lines.map(line => line.number).sorted()).sorted()
}

test "the order of the rows doesn't change what's paired" (drawn: List<Drawn>) {
  lines = lines_of(drawn)
  expect groups(lines) == groups(lines.reversed())
}

test "an invoice finds its partner though its fee is listed above it" {
  fee = Line { ..sold("F-1", 5), kind: :fee, applies_to: "A" }
  expect grouping([fee, sold("A", 100), bought("P", 105)]) == ["amount: F-1, A, P"]
  expect grouping([fee, sold("A", 100), Line { ..bought("A", 90), currency: "EUR" }])
    == ["currencies: F-1, A, A"]
}

test "a document in parts is dated by its earliest" {
  second_part = Line { ..sold("A", 60), booked: april(30) }
  expect grouping([second_part, sold("A", 40), bought("P", 100)]) == ["amount: A, A, P"]
}

test "a payment is never guessed to be a credit note, by its reference or by its amount" {
  note = Line { ..sold("A", -100), kind: :credit_note }
  paid = Line { ..bought(each("A", "P"), -100), kind: :payment }
  expect grouping([note, paid]).size == 2
}

test "a credit note isn't netted against an invoice that has no partner" {
  note = Line { ..sold("CN", -100), kind: :credit_note, applies_to: "A" }
  expect grouping([sold("A", 100), note, bought("P", 100)]) == ["amount: A, P", "none_found: CN"]
}

test "a buyer's document follows the latest choice, until it has a partner by reference" {
  (a, b, q) = (sold("A", 100), sold("B", 80), bought("Q", 70))
  var choices = Choices {}
  choices.pair(a, q)
  choices.pair(b, q)
  expect grouping([a, b, q], choices: choices) == ["none_found: A", "hand: B, Q"]
  expect grouping([b, sold("Q", 70), q], choices: choices) == ["none_found: B", "reference: Q, Q"]
}

fn credit(
  side: Side,
  reference: Str,
  dollars: Amount,
  booked: Date,
  applies_to: Str = "A",
) -> Line {
  Line { ..sold(reference, -dollars), side, kind: :credit_note, booked, applies_to }
}

test "a return that both sides record under their own numbers can be in transit" {
  sent = Line { ..credit(:buyer, "DN", 10, march(26)), shipped: march(26) }
  received = Line { ..credit(:seller, "CN", 10, april(6)), arrived: april(6) }
  lines = [sold("A", 100), received, Line { ..bought("A", 100), arrived: march(10) }, sent]
  expect grouping(lines) == ["reference: A, A", "amount: CN, DN"]
  expect Books(lines, Choices {}).statement(march(31)).totals == Layers { transit: 1500 }
}

test "another credit note doesn't stop the one that accounts for the difference being netted" {
  rebate = credit(:seller, "CN-1", 10, march(12))
  other = credit(:seller, "CN-2", 5, each(march(11), april(6)))
  expect grouping([sold("A", 100), rebate, other, bought("A", 90)])
    == ["netted: A, CN-1, A", "none_found: CN-2"]
}

// How the buyer records a credit note that it hasn't taken off the invoice.
type Recorded = not_at_all | same_number | own_number | own_number_and_invoice
type LaterNotes = List<Recorded> where it.size <= 3

test "an invoice is netted with just the credit notes that the buyer took off it" (
  taken_off: Few,
  later: LaterNotes,
) {
  // No two sets of notes come to the same amount.
  notes = List.filled_by(
    taken_off + later.size,
    at => credit(:seller, "CN{at}", Amount(2.pow(at)), march(11 + at)),
  )
  net = bought("A", 100 + notes[..taken_off].sum(note => note.amount()))
  var expected: List<List<Line>> = [[sold("A", 100)] + notes[..taken_off] + [net]]
  for at, recorded in later {
    note = notes[taken_off + at]
    expected.push(match recorded {
      :not_at_all => [note]
      :same_number => [note, Line { ..note, side: :buyer }]
      :own_number => [note, Line { ..note, side: :buyer, reference: "DN{at}", applies_to: "" }]
      :own_number_and_invoice => [note, Line { ..note, side: :buyer, reference: "DN{at}" }]
    })
  }

  expect Books(expected.flat_map(lines => lines), Choices {}).items.map(item => item.lines)
    == expected
}

test "an invoice that's set apart from one credit note isn't netted with the next" {
  (first, second) = (credit(:seller, "C", 10, march(11)), credit(:seller, "D", 10, march(12)))
  lines = [sold("A", 100), first, second, bought("A", 90)]
  expect grouping(lines) == ["netted: A, C, A", "none_found: D"]

  var choices = Choices {}
  choices.separate(Books(lines, choices).items[0].documents)
  expect grouping(lines, choices: choices) == ["reference: A, A", "none_found: C", "none_found: D"]
}

fn fee_of(side: Side, reference: Str, dollars: Amount, applies_to: Str) -> Line {
  Line { ..sold(reference, 0), side, kind: :fee, applies_to, fees: sold(reference, dollars).goods }
}

test "a fee that both sides have is paired, though only one says which invoice it's for" {
  lines = [
    sold("A", 100), fee_of(:seller, "F", 4, "A"), bought("A", 100), fee_of(:buyer, "F", 4, ""),
  ]
  expect grouping(lines) == ["reference: A, A", "reference: F, F"]
}

test "a dash under Applies to isn't an invoice that gathers fees" {
  lines = [fee_of(:seller, "F", 4, "-"), fee_of(:buyer, "G", 5, "—")]
  expect grouping(lines) == ["none_found: F", "none_found: G"]
}

table Mention | applies_to: Str {
  blank       | ""
  dash        | "-"
  invoice     | "A"
  other       | "B"
  absent      | "Last month’s"
}

test "ledgers with the same fees agree, whichever invoice each says that they're for" (
  mentions: List<(Mention, Mention)>,
) {
  var lines: List<Line> = [sold("A", 100), bought("A", 100), sold("B", 70), bought("P", 70)]
  for at, (sellers, buyers) in mentions {
    lines.push(fee_of(:seller, "F{at}", 4, sellers.applies_to))
    lines.push(fee_of(:buyer, "F{at}", 4, buyers.applies_to))
  }

  statement = Books(lines, Choices {}).statement(march(31))
  expect statement.explained_items.all(explained => explained.layers == Layers {})
}

test "fees that share a name stay with their invoices, where the ledgers don't disagree" {
  lines = [
    sold("A", 100), fee_of(:seller, "Freight", 4, "A"), sold("B", 70),
    fee_of(:seller, "Freight", 3, "B"), bought("A", 100), fee_of(:buyer, "Freight", 4, "A"),
    bought("B", 73),
  ]
  expect grouping(lines) == ["reference: A, Freight, A, Freight", "reference: B, Freight, B"]
}

test "an invoice finds its partner though the other side has a fee that names it" {
  (ours, theirs) = (fee_of(:seller, "F", 4, "A"), fee_of(:buyer, "F", 4, "A"))
  expect grouping([sold("A", 100), ours, bought("P", 100), theirs]) == ["amount: A, F, P, F"]
}

test "one side's fee is paired with the other's invoice of the same number" {
  expect grouping([fee_of(:seller, "F", 4, ""), bought("F", 4)]) == ["reference: F, F"]
}

// The page offers to set an item apart unless it has one of these bases.
test "an item that's paired by reference, or not at all, holds no guess to overrule" (
  drawn: List<Drawn>,
) {
  lines = lines_of(drawn)
  for item in Books(lines, Choices {}).items {
    if item.basis is not (:reference | :none_found | :no_invoice) { continue }
    var choices = Choices {}
    choices.separate(item.documents)
    expect item.lines.all(line => item_of(Books(lines, choices), item.lines[0]).lines.has(line))
  }
}

test "a fee that stands by itself is set apart under its own number" {
  lines = [
    fee_of(:seller, "F", 5, "A"),
    credit(:seller, "CN", 1, march(11), applies_to: "F"),
    fee_of(:buyer, "F", 4, "B"),
  ]
  var choices = Choices {}
  choices.separate(Books(lines, choices).items[0].documents)
  expect grouping(lines) == ["netted: F, CN, F"]
  expect choices.kept_apart == Set.of(["invoice:f:USD", "credit_note:cn:USD"].map(key => Key(key)))
}

test "credit notes of one amount aren't paired ahead of netting if they're for different invoices" {
  lines = [
    sold("A", 1000),
    sold("B", 3000),
    credit(:seller, "CN-1", 200, march(12)),
    bought("A", 800),
    bought("B", 3000),
    credit(:buyer, "DN-9", 200, march(12), applies_to: "B"),
  ]
  expect grouping(lines) == ["netted: A, CN-1, A", "reference: B, B", "none_found: DN-9"]
  expect Books(lines, Choices {})
      .statement(march(31)).explained_items
      .map(explained => explained.layers)
    == [Layers {}, Layers {}, Layers { unresolved: 30_000 }]
}

fn signed_as(lines: [Line], basis: Basis) -> Opening {
  [host, guest] = Books(lines, Choices {}).items.flat_map(item => item.documents.map(key => key))
    else panic("there are two documents")
  Opening {
    closing: march(31),
    items: [Carried { lines }],
    pairs: [SignedPair { host, guest, basis }],
  }
}

test "a signed pair is no third candidate, and can be set apart or paired otherwise" {
  (a, p, q) = (sold("A", 100), bought("P", 100), bought("Q", 100))
  opening = signed_as([a, p], :amount)
  var choices = Choices {}
  expect grouping([sold("B", 100), q], opening: opening) == ["amount: A, P", "amount: B, Q"]
  choices.separate(Books([], choices, opening: opening).items[0].documents)
  expect grouping([], choices: choices, opening: opening) == ["none_found: A", "none_found: P"]
  choices.pair(a, q)
  expect grouping([q], choices: choices, opening: opening) == ["hand: A, Q", "none_found: P"]
}

test "a signed pair holds when one of its documents gains a line on the other side" {
  (a, p, basis) = (sold("A", 100), bought("P", 100), each(Basis.amount, Basis.hand))
  var choices = Choices {}
  if basis == :hand { choices.pair(a, p) }
  note = Line { ..bought("CN", -130), kind: :credit_note, applies_to: "P" }
  (opening, pasted) = (signed_as([a, p], basis), [sold("P", -30), bought("A", 5), note])
  expect grouping(pasted, choices: choices, opening: opening)
    == ["{basis.name}: A, P, P, A", "none_found: CN"]

  choices.separate(Books(pasted, choices, opening: opening).items[0].documents)
  expect grouping(pasted[..2], choices: choices, opening: opening)
    == ["reference: A, A", "reference: P, P"]
}

test "a new credit note is netted against what a signed one has left of its invoice" {
  note = Line { ..sold("CN-1", -10), kind: :credit_note, applies_to: "A" }
  opening = signed_as([sold("A", 100), note, bought("A", 90)], :netted)
  second = Line { ..note, reference: "CN-2" }
  expect grouping([second], opening: opening) == ["netted: A, CN-1, A", "none_found: CN-2"]
  expect grouping([second, bought("A", -10)], opening: opening) == ["netted: A, CN-1, CN-2, A, A"]
}

test "a revaluation joins the invoice that it applies to, or else that its reference names" {
  (reference, applies_to) = each(("FX", "a"), ("B", "A"), ("A", ""), ("A", "-"))
  revalued = revaluation(each(Side.all), 5, applies_to: applies_to, reference: reference)
  expect grouping([revalued, sold("A", 100), sold("B", 70)])
    == ["none_found: {reference}, A", "none_found: B"]
}

test "revaluations of anything but an invoice in their currency go by their own reference" {
  other = each(
    Line { ..sold("A", 100), currency: "EUR" },
    Line { ..sold("A", -100), kind: each(Kind.credit_note, Kind.payment) },
    fee_of(:seller, "A", 4, ""),
    fee_of(:seller, "F", 4, "A"),
    sold("FX-03", 0),
  )
  lines = [
    other,
    revaluation(:seller, 5, applies_to: "A"),
    revaluation(:buyer, 7, applies_to: "B", reference: "fx 03"),
    Line { ..revaluation(:buyer, 5), currency: "GBP" },
  ]
  expect grouping(lines)
    == ["none_found: {other.reference}", "no_invoice: FX-03, fx 03", "no_invoice: FX-03"]
}

test "a revaluation never changes which other lines are paired, or their items' ids" (
  drawn: List<Drawn>,
  kept_apart: Few?,
) {
  lines = lines_of(drawn)
  var choices = Choices {}
  if kept_apart is some(at) and Books(lines, choices).items.get(at) is some(item) {
    choices.separate(item.documents)
  }

  expect others_by_item(lines, choices)
    == others_by_item(lines.filter(line => line.kind != :revaluation), choices)
}

fn others_by_item(lines: [Line], choices: Choices) -> Map<Key, (Basis, List<Line>)> {
  Map.of(
    Books(lines, choices).items.filter(item => item.basis != :no_invoice),
    item => (item.id, (item.basis, item.lines.filter(line => line.kind != :revaluation))),
  )
}
