// The documents that hold back each other's suggestions. fees.tests has the same for fees.
import ./advice { suggestions }
import ./books { Books }
import ./choices { Choices }
import ./corrections { Assignments }
import ./helpers { april, explanations, invoice, march, march_with, revaluation }
import ./line { Line, Money }

const shipment = Line { ..invoice(:seller, 10, 1500), shipped: march(25), arrived: april(5) }

fn suggested_for(lines: [Line]) -> Assignments {
  suggestions(Books(lines, Choices {}).statement(march(31)), Map(), :on_shipment)
}

test "neither side is told to book a shipment that it may have under another number" {
  sales = [shipment, Line { ..shipment, reference: "A-2" }]
  purchases = sales.map(sale => Line { ..sale, side: :buyer, reference: "PO {sale.reference}" })
  expect suggested_for(sales[..] + purchases).is_empty()

  // If the buyer books them after the close, it does have to accrue both.
  late = purchases.map(purchase => Line { ..purchase, booked: april(8) })
  expect suggested_for(sales[..] + late).values() == [:buyer, :buyer]
}

type Dollars = Int where 1 <= it <= 3

test "nothing is suggested for ledgers that have the same documents, however they're numbered" (
  documents: List<(Dollars, Bool, Bool)>,
) {
  var lines = List<Line>()
  for at, (dollars, is_fee, is_renumbered) in documents {
    worth = invoice(:seller, Amount(dollars), dollars * 150).goods
    sale = if is_fee {
      Line { ..shipment, reference: "A{at}", kind: :fee, goods: Money {}, fees: worth }
    } else {
      Line { ..shipment, reference: "A{at}", goods: worth }
    }

    lines.push(sale)
    lines.push(Line {
      ..sale,
      side: :buyer,
      reference: if is_renumbered { "P{at}" } else { "A{at}" },
    })
  }

  expect suggested_for(lines).is_empty()
}

fn afloat(side: Side, reference: Str, dollars: Amount) -> Line {
  Line {
    ..invoice(side, dollars, (dollars * 150).to_int(:half_up), reference: reference),
    booked: if side == :seller { march(25) } else { march(26) },
    shipped: march(25),
    arrived: april(6),
  }
}

const inv_1 = afloat(:seller, "INV-1", 10_000)

test "neither side is told to book a shipment that it may have for a slightly different amount" {
  order = afloat(:buyer, "PO-7", each(9900, 9500))
  expect suggested_for([inv_1, order]).is_empty()
  expect suggested_for([inv_1, Line { ..order, shipped: none, arrived: none }]).is_empty()
}

fn suggested_yen(lines: [Line]) -> List<(Side, Int)> {
  suggested_for(lines).map((difference, side) => (side, difference.yen))
}

test "a document that's more than 5% from the seller's holds nothing back" {
  expect suggested_yen([inv_1, afloat(:buyer, "PO-7", 9499.99)])
    == [(:buyer, 1_500_000), (:seller, -1_424_999)]
}

// Hundreds of dollars. 19 and 21 are just 5% from 20.
type Hundreds = Int where 17 <= it <= 23

data Loose { side: Side, hundreds: Hundreds, is_return: Bool, is_euro: Bool }

fn Loose.dollars(self) -> Int {
  @hundreds * if @is_return { -100 } else { 100 }
}

// Each is at sea under its own number, and none is paired.
fn all_at_sea(documents: [Loose]) -> Statement {
  var lines = List<Line>(), choices = Choices {}
  for at, one in documents {
    line = Line {
      ..afloat(one.side, "R{at}", Amount(one.dollars())),
      currency: if one.is_euro { "EUR" } else { "USD" },
    }

    choices.separate(Books([line], choices).items[0].documents)
    lines.push(line)
  }

  Books(lines, choices).statement(march(31))
}

fn may_be_same(a: Loose, b: Loose) -> Bool {
  sellers = if a.side == :seller { a } else { b }
  a.side != b.side
    and a.is_euro == b.is_euro
    and (a.dollars() - b.dollars()).abs() <= 5 * sellers.hundreds
}

test "a shipment gets a suggestion just if the other side has nothing like it" (
  documents: List<Loose>,
) {
  statement = all_at_sea(documents)
  suggested = suggestions(statement, Map(), :on_shipment).map((difference, _) => difference.item_id)
  for at, one in documents {
    expect suggested.has(statement.explained_items[at].item.id)
      == not documents.any(other => may_be_same(one, other))
  }
}

test "the document that's named is the nearest of those that are like it" (documents: List<Loose>) {
  statement = all_at_sea(documents)
  found = find(statement)
  for at, one in documents {
    alike = documents.filter(other => may_be_same(one, other))
    named = found.get(statement.explained_items[at].item.id).map(all => {
      [only] = all else panic("it has no fees")
      documents[only.other.name.replace("R", "").to_int() else panic("it's named by its position")]
    })

    if named is some(other) { expect alike.has(other) }
    expect named.map(other => (other.hundreds - one.hundreds).abs())
      == alike.map(other => (other.hundreds - one.hundreds).abs()).min()
  }
}

test "a nearer document that isn't within 5% of its own amount doesn't hide one that is" {
  sales = [afloat(:seller, "LOW", 9510), afloat(:seller, "HIGH", 10_520)]
  expect suggested_yen(sales[..] + [afloat(:buyer, "PO-7", 10_000)]) == [(:buyer, 1_426_500)]
}

test "the largest amounts can be compared" {
  huge = Line { ..inv_1, goods: Money { amount: 1_000_000_000_000_000, yen: 1 } }
  order = Line { ..huge, side: :buyer, reference: "PO-7" }
  near = Line { ..order, goods: Money { amount: 950_000_000_000_000, yen: 1 } }
  far = Line { ..order, goods: Money { amount: -1_000_000_000_000_000, yen: -1 } }
  expect suggested_for([huge, near]).is_empty() and suggested_for([huge, far]).size == 2
}

test "a lot that the buyer may have under another number isn't booked twice either" {
  first = Line { ..invoice(:seller, 70, 10_500, reference: "INV-1"), shipped: march(2) }
  lines: List<Line> = [first, Line { ..first, side: :buyer }, inv_1]
  expect suggested_yen(lines) == [(:buyer, 1_500_000)]

  order = afloat(:buyer, "PO-7", 9900)
  expect suggested_for(lines + [order]).is_empty()
  expect suggested_yen(lines + [order, Line { ..inv_1, side: :buyer, booked: april(6) }])
    == [(:buyer, 1_500_000), (:seller, -1_485_000)]
}

test "only a document in the same currency holds back a suggestion" {
  in_euros = Line {
    ..afloat(:buyer, "PO-7", 0),
    currency: "EUR",
    goods: Money { amount: 10_000, yen: 1_620_000 },
  }

  expect suggested_yen([inv_1, in_euros]) == [(:buyer, 1_500_000), (:seller, -1_620_000)]
}

test "a revaluation is no possible partner, by itself or on an invoice that isn't booked yet" {
  voided = invoice(:buyer, 0, 0, reference: "PO-7")
  lines = [
    voided,
    revaluation(:seller, 2000, applies_to: each("", "INV-1")),
    revaluation(:buyer, 2000, reference: "RV-9"),
    Line { ..inv_1, booked: april(2) },
  ]
  expect find(Books(lines, Choices {}).statement(march(31))).is_empty()
}

test "a lot and the document that's like it name each other, and say how to pair them" {
  first = "A-1;2026-03-10;USD;70;150;;;2026-03-02\n"
  told = explanations(
    march_with(first + "A-1;2026-03-10;USD;100;150;;;2026-03-09", first + "P;2026-03-10;USD;99;150")
  )
  ending = "which has no partner either. So no correction is suggested. To pair them, give both the same reference."
  expect told["A-1 (shipped 9 Mar 2026)"].ends_with("the buyer’s P, for USD 99.00, {ending}")
  expect told["P"].ends_with("the seller’s A-1 (shipped 9 Mar 2026), for USD 100.00, {ending}")
}
