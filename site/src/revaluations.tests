// Revaluations, followed from the pasted rows to the figures.
import ./agreed { Agreed }
import ./corrections { settle }
import ./extract { books_of, extract_of }
import ./helpers {
  booked_balances, march, march_with, month_after, named_layers, report_on, signed, statement_of,
  through_a_file, with_rows, with_suggestions,
}
import ./journal { Posting }
import ./layers { Layers }
import ./line { Side }
import ./next_month
import ./notes
import ./pairing { Basis }
import ./work { Work, Workpaper }

const sale = "A;2026-03-02;USD;1000;150\n"
const purchase = "A;2026-03-09;USD;1000;152\n"

fn revalued(reference: Str, yen: Int, applies_to: Str, date: Str = "2026-03-31") -> Text {
  "{reference};{date};USD;;;Revaluation;{applies_to};;;{yen}\n"
}

fn postings(work: Work) -> List<Posting> {
  settle(statement_of(work), work.assignments).corrections.map(journal.posting)
}

fn agreed_march() -> Work { march_with(sale + revalued("FX-03", 2000, "A"), purchase) }

test "a revaluation closes its invoice's rate difference, from its date" {
  work = agreed_march()
  expect named_layers(work) == [("A", Layers {})] and booked_balances(work) == (152_000, 152_000)
  expect with_suggestions(work).assignments.is_empty()
  expect named_layers(Work { ..work, closing: march(30) }) == [("A", Layers { exchange: -2000 })]
}

const revalued_down = "A;2026-03-09;USD;1000;149\nA;2026-03-31;USD;0;;評価替;;;;▲500"

test "both sides' revaluations net with the rate difference, which the buyer corrects" {
  work = march_with(sale + revalued("FX-03", 2000, "A"), revalued_down)
  expect named_layers(work) == [("A", Layers { exchange: 3500 })]
  expect booked_balances(work) == (152_000, 148_500)
  expect postings(with_suggestions(work))
    == [Posting { debit: "Exchange gain or loss", credit: "Intercompany payable", yen: 3500 }]
}

test "the limit of 20% applies to the revalued yen" {
  (yen, layers) = each(
    (28_200, Layers { exchange: 29_700 }),
    (28_201, Layers { unresolved: 29_701 }),
    (200_000, Layers { unresolved: 201_500 }),
  )
  expect named_layers(march_with(sale + revalued("FX-03", yen, "A"), revalued_down))
    == [("A", layers)]
}

test "a revaluation without an invoice is all exchange, and its suggestion opens no gap" {
  alone = each(revalued("FX-03", 2000, ""), revalued("FX-03", 2000, "A").replace("USD", "EUR"))
  work = with_suggestions(march_with(sale + alone, purchase))
  expect named_layers(work)
    == [("A", Layers { exchange: -2000 }), ("FX-03", Layers { exchange: 2000 })]
  settlement = settle(statement_of(work), work.assignments)
  expect settlement.corrections.size == 2
  expect (settlement.seller_balance, settlement.buyer_balance) == (152_000, 152_000)
}

test "revaluations under two references aren't paired, though their yen are equal" {
  work = march_with(sale + revalued("FX-03", 2000, ""), purchase + revalued("RV-9", 2000, ""))
  expect named_layers(work) == [
    ("A", Layers { exchange: -2000 }),
    ("FX-03", Layers { exchange: 2000 }),
    ("RV-9", Layers { exchange: -2000 }),
  ]
  expect with_suggestions(work).assignments.size == 3
}

test "revaluations under one reference are one item, and all exchange whatever their size" {
  work = march_with(revalued("FX", 9_000_000, "X"), revalued("FX", -1, "Y"))
  expect named_layers(work) == [("FX", Layers { exchange: 9_000_001 })]
}

test "invoices that are paired by amount have the revaluations of either" {
  work = march_with(
    "INV-1;2026-03-02;USD;1000;150\n" + revalued("FX-03", 2000, "INV-1"),
    "PO-7;2026-03-09;USD;1000;149\n" + revalued("RV-9", 3000, each("PO-7", "INV-1")),
  )
  expect named_layers(work) == [("INV-1", Layers {})]
    and booked_balances(work) == (152_000, 152_000)
  expect books_of(work).items[0].basis == Basis.amount
}

test "a revaluation joins the first of its invoice's lots" {
  lots = ["A;2026-03-02;USD;6000;150;;;2026-03-02\n", "A;2026-03-10;USD;4000;150;;;2026-03-10\n"]
  work = march_with(
    each(lots.join(""), lots.reversed().join("")) + revalued("FX-03", 20_000, "A"),
    "A;2026-03-12;USD;6000;149\nA;2026-03-20;USD;4000;149",
  )
  expect named_layers(work).sorted_by(item => -item.1.exchange) == [
    ("A (shipped 2 Mar 2026)", Layers { exchange: 26_000 }),
    ("A (shipped 10 Mar 2026)", Layers { exchange: 4000 }),
  ]
}

test "a revaluation doesn't put amounts that differ down to rates" {
  (buyer, layers) = each(
    ("A;2026-03-09;USD;900;150", Layers { dispute: 17_000 }),
    ("A;2026-03-09;EUR;1000;160", Layers { unresolved: -8000 }),
    ("", Layers { unresolved: 152_000 }),
    (purchase + "F;2026-03-09;USD;10;150;Fee;A", Layers { fees: -1500 }),
  )
  expect named_layers(march_with(sale + revalued("FX-03", 2000, "A"), buyer)) == [("A", layers)]
}

const shipment = "A;2026-03-25;USD;1000;150;;;2026-03-25;2026-04-06\n"

test "goods at sea are in transit at their revalued yen, as far as they're accepted" {
  (buyer, layers) = each(
    ("", Layers { transit: 152_000 }),
    ("A;2026-04-06;USD;1000;149", Layers { transit: 152_000 }),
    ("A;2026-04-06;USD;900;149", Layers { transit: 136_800, dispute: 15_200 }),
  )
  expect named_layers(march_with(shipment + revalued("FX-03", 2000, "A"), buyer)) == [("A", layers)]
}

test "a revaluation after the close doesn't refuse goods that are at sea" {
  work = march_with(shipment, revalued("RV-9", 3000, "A", date: "2026-04-01"))
  expect named_layers(work) == [("A", Layers { transit: 150_000 })]
}

test "a revaluation by the side that hasn't booked the goods at sea is unresolved" {
  later = each("", "A;2026-04-06;USD;1000;149\n", "A;2026-04-06;USD;1200;149\n")
  (early, late) = (shipment, later + revalued("RV-9", 3000, "A"))
  expect named_layers(march_with(early, late))
    == [("A", Layers { transit: 150_000, unresolved: -3000 })]
  expect named_layers(march_with(late, early))
    == [("A", Layers { transit: -150_000, unresolved: 3000 })]
}

test "last month's revaluation is passed over, and this month's joins the invoice that came forward" {
  paper = through_a_file(signed(agreed_march()))
  work = with_rows(
    next_month.after(paper) else panic("it's signed"),
    revalued("FX-03", 2000, "A") + revalued("FX-04", -2000, "A", date: "2026-04-01"),
    "",
  )
  expect extract_of(work, :seller).passed_over.map(line => line.reference) == ["FX-03"]
  expect report_on(work).totals[0].figures.map(figure => figure.yen)
    == [152_000, 0, 0, -2000, 150_000]
  expect named_layers(work) == [("A", Layers { exchange: -2000 })]
}

test "a revaluation of an invoice whose total alone came forward is an item of its own" {
  quiet = with_rows(month_after(agreed_march()), "", "")
  work = with_rows(month_after(quiet), revalued("FX-05", 1000, "A", date: "2026-05-31"), "")
  expect named_layers(work) == [("FX-05", Layers { exchange: 1000 })]
  expect Agreed(statement_of(work)).yen == 152_000
}

fn notes_in(work: Work) -> List<Text> {
  items = books_of(work).items
  items.map(item => notes.on_item(work.notes, item)) + notes.strays(work.notes, items).values()
}

const late_sale = "A;2026-04-02;USD;1000;150\n"

test "a correction and a note follow a revaluation when its invoice comes" {
  var first = with_suggestions(march_with(revalued("FX-03", 2000, "A"), ""))
  notes.rewrite(edit first.notes, books_of(first).items[0], "Asked Lim")
  work = with_rows(month_after(first), late_sale, late_sale)
  expect named_layers(work) == [("A", Layers {})] and booked_balances(work) == (152_000, 152_000)
  expect notes_in(work) == ["Asked Lim"]
}

test "one reference may revalue many invoices, and its own item's correction and note are on no other" {
  rows = "B;2026-03-02;USD;70;150\n" + revalued("FX", 140, "B") + revalued("FX", 2000, "A")
  var first = with_suggestions(march_with(rows, "B;2026-03-09;USD;70;152"))
  notes.rewrite(edit first.notes, books_of(first).items[1], "Asked Lim")
  expect notes_in(first) == ["", "Asked Lim"]

  work = with_rows(month_after(first), late_sale, late_sale)
  expect named_layers(work) == [("B", Layers {}), ("A", Layers {})]
  expect notes_in(work) == ["", "", "Asked Lim"]
}

test "a signed pair doesn't take in a later revaluation that has the reference of one of its own" {
  first = march_with(sale + revalued("FX", 2000, "A"), "P;2026-03-09;USD;1000;152")
  work = with_rows(month_after(first), revalued("FX", 70, "", date: "2026-04-30"), "")
  expect named_layers(work) == [("A", Layers {}), ("FX", Layers { exchange: 70 })]
}

type Few = Int where 0 <= it <= 3

// R0 and R1 are invoices. These are too small and too few to take either past the limit of 20%.
data Drawn { side: Side, name: Few, target: Few?, yen: i8, is_euro: Bool, is_late: Bool }
type Drawings = List<Drawn> where it.size <= 12

fn Drawn.row(self) -> Text {
  applies_to = @target.map(at => "R{at}") else ""
  row = revalued(
    "R{@name}",
    @yen,
    applies_to,
    date: if @is_late { "2026-04-01" } else { "2026-03-31" },
  )
  if @is_euro { row.replace("USD", "EUR") } else { row }
}

test "beside invoices that agree, revaluations are all exchange, and the suggestions leave no gap" (
  drawn: Drawings,
) {
  rows = Side.all.map(side => drawn.filter(one => one.side == side).map(one => one.row()).join(""))
  [sold, bought] = Side.all.map(side => drawn.sum(one => if one.side == side and not one.is_late {
    Int(one.yen)
  } else {
    0
  })) else panic("there are two sides")

  work = with_suggestions(
    march_with(
      rows[0] + "R0;2026-03-02;USD;1000;150\nR1;2026-03-02;USD;500;150",
      rows[1] + "R0;2026-03-09;USD;1000;152\nP;2026-03-09;USD;500;150",
    )
  )
  statement = statement_of(work)
  expect booked_balances(work) == (225_000 + sold, 227_000 + bought)
  expect statement.totals == Layers { exchange: sold - bought - 2000 }
  expect settle(statement, work.assignments).buyer_balance == 225_000 + sold
}
