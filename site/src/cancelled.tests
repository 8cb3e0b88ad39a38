// An invoice that only one side has, and has cancelled by credit notes.
import ./extract { books_of }
import ./helpers {
  corrected_balances, explanations, go_on, layers_in, march_with, statement_of, suggested,
  with_rows, with_suggestions,
}
import ./layers { Layers, explain }
import ./line { Ownership, Side }
import ./work { Work }

const at_sea = "A;2026-03-25;USD;1000;150;;;2026-03-25;2026-04-06\n"
const reissued = "A2;2026-03-26;USD;1100;150\n"

fn credit_row(reference: Str, dollars: Int, day: Str = "03-26", rate: Int = 150) -> Text {
  "{reference};2026-{day};USD;{dollars};{rate};Credit note;A\n"
}

test "an invoice and the credit notes that cancel it are one item, with nothing to correct" {
  notes = each(credit_row("CN-1", 1000), credit_row("CN-1", 600) + credit_row("CN-2", 400))
  work = march_with(at_sea + notes + reissued, reissued)
  expect corrected_balances(with_suggestions(work)) == (165_000, 165_000)
    and suggested(work).is_empty()
  expect layers_in(work) == [Layers {}, Layers {}]
  expect explanations(work)["A"] == "The seller has cancelled this invoice by crediting it in full."
}

test "any yen that are left are unresolved" {
  work = march_with(at_sea + credit_row("CN-1", 1000, rate: 152) + reissued, reissued)
  expect layers_in(work) == [Layers { unresolved: -2000 }, Layers {}] and suggested(work).is_empty()
  expect explanations(work)["A"].ends_with(" in full. The ¥2,000 that’s left is unresolved.")
}

test "a credit note for less than the invoice doesn't cancel it" {
  work = march_with(at_sea + credit_row("CN-1", 900) + reissued, reissued)
  expect layers_in(work)
    == [Layers { transit: 150_000 }, Layers { unresolved: -135_000 }, Layers {}]
  expect suggested(work) == [(:buyer, :transit, 150_000)]
}

test "an invoice that's cancelled next month is in transit until then, and then has no difference" {
  note = credit_row("CN-1", 1000, day: "04-03")
  march = march_with(at_sea + each("", note), "")
  expect statement_of(march).totals == Layers { transit: 150_000 }
  expect suggested(march) == [(:buyer, :transit, 150_000)]

  april = with_rows(go_on(march), note, "")
  expect april.opening?.reversals.size == 1
  for work in [april, go_on(april)] {
    expect corrected_balances(work) == (0, 0) and layers_in(work) == [Layers {}]
  }
}

test "only that side's notes for that invoice and currency cancel it, and only all together" {
  note = credit_row("CN-1", 1000)
  (seller, buyer) = each(
    (note.replace("USD", "EUR"), ""),
    (note.replace(";A\n", ";B\n"), ""),
    (note + credit_row("CN-2", 5), ""),
    (note + "F-1;2026-03-25;USD;25;150;Fee;A", ""),
    (credit_row("CN-1", 600) + credit_row("CN-1", 400).replace(";A\n", ";B\n"), ""),
    ("", note),
    (note, note),
    (note, credit_row("DN-7", 1000)),
    (note, "PO-7;2026-03-26;USD;1000;150"),
  )
  expect books_of(march_with(at_sea + seller, buyer)).items.all(item => item.basis != :credited)
}

test "it's cancelled though it was set apart from the buyer's invoice of the same amount" {
  var work = march_with(at_sea + credit_row("CN-1", 1000), "PO-7;2026-03-26;USD;1000;150")
  work.choices.separate(books_of(work).items[0].documents)
  expect layers_in(work) == [Layers {}, Layers { unresolved: -150_000 }]
}

test "the buyer's late booking of a cancelled invoice is paired with it" {
  april = go_on(march_with(at_sea + credit_row("CN-1", 1000), ""))
  work = with_rows(april, "", "{each("A", "PO-7")};2026-04-06;USD;1000;150")
  expect layers_in(work) == [Layers {}, Layers { unresolved: -150_000 }]
}

test "a note that's like the buyer's holds back what's left of its invoice" {
  rows = at_sea + credit_row("CN-1", 600) + credit_row("CN-2", 400, day: "04-03")
  expect suggested(march_with(rows, "")) == [(:buyer, :transit, 60_000)]
  expect suggested(march_with(rows, credit_row("DN-7", 590))).is_empty()
}

table When | day: Str {
  early    | "03-10"
  at_close | "03-31"
  later    | "04-02"
}

table Voyage | dates: Str {
  undated    | ";"
  under_way  | "2026-03-25;2026-04-06"
  over       | "2026-03-02;2026-03-09"
}

type Few = Int where 1 <= it <= 3

data Row { booked: When, voyage: Voyage, hundreds: Few, is_dearer: Bool }

fn Row.text(self, reference: Str, kind: Str, dollars: Int) -> Text {
  rate = if @is_dearer { 152 } else { 150 }
  "{reference};2026-{@booked.day};USD;{dollars};{rate};{kind};A;{@voyage.dates}\n"
}

type Notes = List<Row> where 1 <= it.size <= 3

// The invoice is for whatever its notes come to, less its own side's fee.
data Cancelled {
  side: Side,
  invoice: Row,
  notes: Notes,
  fee: Row?,
  others_fee: Row?,
  revalued_by: Side?,
  usual: Ownership,
}

fn Cancelled.work(self) -> Work {
  var work = Work { ..march_with("", ""), usual_ownership: @usual }
  edit own = work.company(@side).ledger
  own.add(
    @invoice.text("A", "Invoice", @notes.sum(note => note.hundreds * 100) - (@fee?.hundreds else 0))
  )
  for at, note in @notes {
    own.add(note.text("CN{at}", "Credit note", note.hundreds * 100))
  }

  if @fee is some(fee) { own.add(fee.text("F", "Fee", fee.hundreds)) }
  if @others_fee is some(fee) {
    work.company(@side.other()).ledger.add(fee.text("G", "Fee", fee.hundreds))
  }

  if @revalued_by is some(side) {
    work.company(side).ledger.add("FX;2026-03-31;USD;;;Revaluation;A;;;200\n")
  }

  work
}

test "an invoice is cancelled once all of it is booked, and until then is its lines so far" (
  drawn: Cancelled,
) {
  work = drawn.work()
  statement = statement_of(work)
  is_all_booked =
    ([drawn.invoice] + drawn.notes).all(row => row.booked != :later) and drawn.fee?.booked != :later
  if is_all_booked {
    expect suggested(work).is_empty()
    expect statement.totals == Layers { unresolved: statement.gap() }
  } else {
    expect statement.totals
      == explain(books_of(work).lines.filter(line => line.booked <= work.closing), work.closing)

    // The other side will never book it, so it isn't late in doing so.
    expect suggested(work).all(((_, layer, _)) => layer != :unresolved)
  }

  expect statement.explained_items.size == 1
  expect explanations(work)["A"].contains("cancelled") == is_all_booked
}

test "the other side's documents are treated as they are with a cancelled invoice set apart" (
  drawn: Cancelled,
  others: List<(Row, Bool)>,
) {
  // Each is 1% short of a round amount, and so may be like the invoice or a note, but isn't paired.
  var work = drawn.work()
  for at, (row, is_return) in others {
    text = row.text("P{at}", if is_return { "Credit note" } else { "Invoice" }, row.hundreds * 99)
    work.company(drawn.side.other()).ledger.add(text.replace(";A;", ";;"))
  }

  if books_of(work).items.any(item => item.basis == :amount) { return }
  var apart = copy work
  apart.choices.separate(
    Set.of(books_of(drawn.work()).items.flat_map(item => item.documents.map(key => key)))
  )
  expect books_of(apart).items.size == 1 + drawn.notes.size + others.size
  expect about_others(work) == about_others(apart)
}

fn about_others(work: Work) -> List<Text> {
  told = explanations(work).filter((name, _) => name.starts_with("P")).map((_, text) => Text(text))
  told
    + with_suggestions(work).assignments
      .filter((difference, _) => Str(difference.item_id).contains(":p"))
      .map((difference, side) => "{difference.item_id} {side.name}")
}
