// Short ways to write dates, ledger lines and months in tests.
import time { Date }
import ./advice
import ./books { Statement }
import ./corrections { settle }
import ./extract { books_of }
import ./layers { Layer, Layers }
import ./line { Amount, Line, Money, Side }
import ./next_month
import ./report { Report }
import ./sample
import ./summary
import ./work { SignOff, Work, Workpaper }
import ./work_file

pub fn march(day: Int) -> Date { Date.of(2026, 3, day) else panic("March has that day") }

pub fn april(day: Int) -> Date { Date.of(2026, 4, day) else panic("April has that day") }

pub fn may(day: Int) -> Date { Date.of(2026, 5, day) else panic("May has that day") }

// An invoice in dollars, booked on 10 March.
pub fn invoice(side: Side, dollars: Amount, yen: Int, reference: Str = "A-1") -> Line {
  Line {
    side,
    number: 1,
    reference,
    booked: march(10),
    currency: "USD",
    goods: Money { amount: dollars, yen },
  }
}

// The same, at 150.
pub fn sold(reference: Str, dollars: Amount) -> Line {
  invoice(:seller, dollars, dollars.to_int(:down) * 150, reference: reference)
}

pub fn bought(reference: Str, dollars: Amount) -> Line {
  Line { ..sold(reference, dollars), side: :buyer }
}

// A revaluation in dollars, booked on 31 March.
pub fn revaluation(
  side: Side,
  yen: Int,
  applies_to: Str = "A-1",
  reference: Str = "FX-03",
) -> Line {
  Line {
    ..invoice(side, 0, yen, reference: reference),
    kind: :revaluation,
    applies_to,
    booked: march(31),
  }
}

pub fn statement_of(work: Work) -> Statement { books_of(work).statement(work.closing) }

// A draft, whose ledgers have no problems.
pub fn report_on(work: Work) -> Report { Report(Workpaper(work), statement_of(work), 0) }

// Each item's layers, in the statement's order.
pub fn layers_in(work: Work) -> List<Layers> {
  statement_of(work).explained_items.map(explained => explained.layers)
}

pub fn named_layers(work: Work) -> List<(Text, Layers)> {
  statement_of(work).explained_items
    .map(explained => (summary.name(explained.item), explained.layers))
}

pub fn with_suggestions(take work: Work) -> Work {
  Work { ..work, assignments: advice.suggestions(statement_of(work), Map(), work.usual_ownership) }
}

pub fn signed(work: Work) -> Workpaper {
  var paper = Workpaper(work)
  figures = report_on(work).figures
  paper.sign(SignOff { preparer: "Sato", reviewer: "", date: work.closing, figures })
  paper
}

pub fn through_a_file(paper: Workpaper) -> Workpaper {
  work_file.read(work_file.write(paper)) else panic("it's a file of the work")
}

pub fn month_after(work: Work) -> Work { next_month.after(signed(work)) else panic("it's signed") }

// Accepts the suggestions, signs, and starts next month.
pub fn go_on(work: Work) -> Work { month_after(with_suggestions(work)) }

// The seller's and the buyer's, before this month's corrections.
pub fn booked_balances(work: Work) -> (Int, Int) {
  statement = statement_of(work)
  (statement.seller_balance, statement.buyer_balance)
}

// The same, after the corrections that are assigned.
pub fn corrected_balances(work: Work) -> (Int, Int) {
  settlement = settle(statement_of(work), work.assignments)
  (settlement.seller_balance, settlement.buyer_balance)
}

pub fn suggested(work: Work) -> List<(Side, Layer, Int)> {
  with_suggestions(work).assignments.map((it, side) => (side, it.layer, it.yen))
}

// Each item's explanation in the report, by its name.
pub fn explanations(work: Work) -> Map<Text, Text> {
  table = report_on(work).details.last() else panic("it has explanations")
  Map.of(table.rows, row => match (row[0], row[2]) {
    (:words(name), :prose(told)) => (Text(name), Text(told))
    else => panic("it's a name and an explanation")
  })
}

pub fn pasted(take work: Work, seller: Str, buyer: Str) -> Work {
  work.seller.ledger = seller
  work.buyer.ledger = buyer
  work
}

// The headings of one of the example's ledgers, and its last rows, which were booked in April.
pub fn april_rows(side: Side) -> Text {
  rows = sample.example().company(side).ledger.lines()
  ([rows[0]] + rows[rows.size - (if side == :seller { 3 } else { 4 })..]).join("\n") + "\n"
}

// The example's April, after a March in which the suggestions were accepted.
pub fn example_april() -> Work {
  pasted(month_after(with_suggestions(sample.example())), april_rows(:seller), april_rows(:buyer))
}

pub const short_headings = "Ref;Date;Ccy;Amount;Rate;Type;Applies to;Shipped;Arrived;Yen\n"

pub fn with_rows(work: Work, seller: Str, buyer: Str) -> Work {
  pasted(work, short_headings + seller, short_headings + buyer)
}

pub fn march_with(seller: Str, buyer: Str) -> Work {
  with_rows(Work { month_end: march(31), closing: march(31) }, seller, buyer)
}

pub fn all_assigned_to(take work: Work, side: Side) -> Work {
  for difference in settle(statement_of(work), Map()).open { work.assignments[difference] = side }
  work
}
