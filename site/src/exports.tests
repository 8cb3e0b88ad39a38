import time
import ./advice
import ./books { Books }
import ./helpers {
  all_assigned_to, april, example_april, invoice, march, march_with, month_after, report_on,
  with_rows, with_suggestions,
}
import ./ledger
import ./line { Line, Side }
import ./report_helpers { printed_rows, signature_on, signed_report }
import ./sample
import ./work { Work, Workpaper }

test "the spreadsheet has every figure as a plain number, and no formula" {
  rows = csv.rows(spreadsheet(signed_report()), ',').map(row => row.join("|"))
  expect rows.filter(row => not row.is_empty()) == [
    "Intercompany reconciliation at 31 Mar 2026",
    "Ito & Co <Kobe> (seller) and The buyer (buyer)",
    "Signed off on 3 Apr 2026 by Sato, and reviewed by Mori",
    "As booked|Yen",
    "Seller’s receivable|150000",
    "Buyer’s payable|148900",
    "Gap|1100",
    "The gap in layers|Yen",
    "Goods in transit|0",
    "Exchange rates|2000",
    "Fees|0",
    "Disputes|0",
    "Unresolved|-900",
    "All layers|1100",
    "After corrections|Yen",
    "Seller’s corrections|0",
    "Buyer’s corrections|2000",
    "Corrected receivable|150000",
    "Corrected payable|150900",
    "Carried forward|-900",
    "Corrections to post",
    "Side|Document|Layer|Debit|Credit|Yen",
    "Buyer|A-1|Exchange rates|Exchange gain or loss|Intercompany payable|2000",
    "Differences carried forward",
    "Document|Layer|Yen",
    "'007|Unresolved|-900",
    "Documents",
    "Seller’s documents|Buyer’s documents|Seller|Buyer|Gap|Goods in transit|Exchange rates|Fees|Disputes|Unresolved",
    "A-1|A-1|150000|148000|2000|0|2000|0|0|0",
    "|'007|0|900|-900|0|0|0|0|-900",
    "Explanations",
    "Document|Pairing|Explanation|Note",
    "A-1|Paired by reference|Both sides have USD 1,000.00 in their books. Their exchange rates differ, which accounts for ¥2,000.|",
    "'007|In one ledger only|Only the buyer has booked this. It can’t count as in transit without both a shipment date and an arrival date.|'=Ask <Lim>",
  ]
}

test "the document has the same figures, and shows what was typed as text" {
  page = document(signed_report())
  expect page.contains("<td>Carried forward</td><td class='yen'>−¥900</td>")
  expect page.contains("<td>Intercompany payable</td><td class='yen'>¥2,000</td>")
  expect page.contains("Ito &amp; Co &lt;Kobe&gt;") and page.contains("=Ask &lt;Lim&gt;")
  expect page.contains("Signed off on 3 Apr 2026 by Sato")
}

test "the document has every table, row by row" {
  expect printed_rows(signed_report()) == [
    "Intercompany reconciliation at 31 Mar 2026",
    "Ito & Co <Kobe> (seller) and The buyer (buyer)",
    "Signed off on 3 Apr 2026 by Sato, and reviewed by Mori",
    "As booked",
    "Seller’s receivable|¥150,000",
    "Buyer’s payable|¥148,900",
    "Gap|¥1,100",
    "The gap in layers",
    "Goods in transit|¥0",
    "Exchange rates|¥2,000",
    "Fees|¥0",
    "Disputes|¥0",
    "Unresolved|−¥900",
    "All layers|¥1,100",
    "After corrections",
    "Seller’s corrections|¥0",
    "Buyer’s corrections|¥2,000",
    "Corrected receivable|¥150,000",
    "Corrected payable|¥150,900",
    "Carried forward|−¥900",
    "Corrections to post",
    "Side|Document|Layer|Debit|Credit|Yen",
    "Buyer|A-1|Exchange rates|Exchange gain or loss|Intercompany payable|¥2,000",
    "Differences carried forward",
    "Document|Layer|Yen",
    "007|Unresolved|−¥900",
    "Documents",
    "Seller’s documents|Buyer’s documents|Seller|Buyer|Gap|Goods in transit|Exchange rates|Fees|Disputes|Unresolved",
    "A-1|A-1|¥150,000|¥148,000|¥2,000|¥0|¥2,000|¥0|¥0|¥0",
    "|007|¥0|¥900|−¥900|¥0|¥0|¥0|¥0|−¥900",
    "Explanations",
    "Document|Pairing|Explanation|Note",
    "A-1|Paired by reference|Both sides have USD 1,000.00 in their books. Their exchange rates differ, which accounts for ¥2,000.|",
    "007|In one ledger only|Only the buyer has booked this. It can’t count as in transit without both a shipment date and an arrival date.|=Ask <Lim>",
  ]
}

// A draft in which every suggestion has been accepted.
fn draft_of(lines: [Line], closing: time.Date) -> Report {
  var work = Work { month_end: closing, closing }
  statement = Books(lines, work.choices).statement(closing)
  work.assignments = advice.suggestions(statement, Map(), :on_shipment)
  Report(Workpaper(work), statement, 0)
}

fn example_at(closing: time.Date) -> Report {
  work = sample.example()
  (sold, bought) =
    (ledger.read(work.seller.ledger, :seller), ledger.read(work.buyer.ledger, :buyer))
  draft_of(sold.lines + bought.lines, closing)
}

// Both exports as rows of cells, with their yen as plain numbers.
fn both_exports(report: Report) -> List<List<List<Text>>> {
  printed = printed_rows(report).map(row => row.split('|').list().map(cell => {
    if not cell.starts_with("¥") and not cell.starts_with("−¥") { return Text(cell) }
    cell.replace("¥", "").replace(",", "").replace("−", "-")
  }))

  sheet = csv.rows(spreadsheet(report), ',') catch _ { panic("it's CSV") }
  [printed, sheet]
}

// The rows under a table's title and headings.
fn table_of(rows: [List<Text>], title: Str) -> List<List<Text>> {
  start = rows.find_where(row => row.size == 1 and row[0] == title) else panic("it has that table")
  rest = rows[start + 2..]
  rest[..(rest.find_where(row => row.size == 1) else rest.size)]
}

fn number_in(cell: Str) -> Int { cell.to_int() else panic("it's a number") }

fn figure(rows: [List<Text>], label: Str) -> Int {
  row = rows.first_where(row => row.size == 2 and row[0] == label) else panic("it has that figure")
  number_in(row[1])
}

test "both exports list the example's documents as they were worked out by hand" {
  for rows in both_exports(example_at(march(31))) {
    expect table_of(rows, "Documents").map(row => row.join("|")) == [
      "INV-2601|inv 2601|12583200|12440400|142800|0|142800|0|0|0",
      "INV-2602|inv 2602|6480000|6480000|0|0|0|0|0|0",
      "INV-2603|inv 2603|7551600|7209000|342600|0|99000|243600|0|0",
      "INV-2604|inv 2604|7813000|7122200|690800|0|0|0|690800|0",
      "INV-2605|PO-88213|4320000|4262400|57600|0|57600|0|0|0",
      "INV-2606, CN-0311|inv 2606|4200000|4200000|0|0|0|0|0|0",
      "INV-2607||385000|0|385000|0|0|0|0|385000",
      "INV-2608|inv 2608|1260000|0|1260000|0|0|0|0|1260000",
      "INV-2609|inv 2609|2797200|0|2797200|2797200|0|0|0|0",
      "INV-2610|inv 2610|1812000|0|1812000|1721400|0|0|90600|0",
      "INV-2611||880200|0|880200|880200|0|0|0|0",
      "INV-2613|inv 2613|0|0|0|0|0|0|0|0",
      "CN-0312|CN-0312|0|-476800|476800|476800|0|0|0|0",
      "INV-2612|inv 2612|0|940000|-940000|-940000|0|0|0|0",
      "|BK-0331|0|-18500|18500|0|0|18500|0|0",
    ]
  }
}

// Does what an auditor would, from the export alone: foots each table, and posts the journal.
fn expect_to_tie_out(rows: [List<Text>], document_count: Int) {
  documents = table_of(rows, "Documents")
  expect documents.size == document_count and table_of(rows, "Explanations").size == document_count
  totals = [
    "Seller’s receivable", "Buyer’s payable", "Gap", "Goods in transit", "Exchange rates", "Fees",
    "Disputes", "Unresolved",
  ]
  for at, label in totals {
    expect documents.sum(row => number_in(row[at + 2])) == figure(rows, label)
  }

  var debited = Map<Text, Int>()
  for row in table_of(rows, "Corrections to post") {
    debited.get_or_insert(row[3], 0) += number_in(row[5])
    debited.get_or_insert(row[4], 0) -= number_in(row[5])
  }

  receivable = figure(rows, "Seller’s receivable") + debited["Intercompany receivable"]
  payable = figure(rows, "Buyer’s payable") - debited["Intercompany payable"]
  expect receivable == figure(rows, "Corrected receivable")
  expect payable == figure(rows, "Corrected payable")
  expect receivable - payable == figure(rows, "Carried forward")
  expect receivable - payable
    == table_of(rows, "Differences carried forward").sum(row => number_in(row[2]))
}

test "both exports tie out as the closing date moves" {
  for rows in both_exports(example_at(each(march(29), march(31), april(2), april(6)))) {
    expect_to_tie_out(rows, 15)
  }
}

test "both exports of a long ledger have every document" {
  set_time_limit(120s)
  var lines = List<Line>()
  for at in 1..=1200 {
    sale = invoice(:seller, 100, 15_000 + at, reference: "R{at}")
    lines.push(Line { ..sale, shipped: march(20), arrived: april(9), ownership: :on_arrival })
    if at % 3 > 0 {
      lines.push(invoice(:buyer, if at % 3 == 1 { 100 } else { 90 }, 14_000, reference: "R{at}"))
    }
  }

  for rows in both_exports(draft_of(lines, march(31))) { expect_to_tie_out(rows, 1200) }
}

test "an export says if rows were left out, whether or not it's signed" {
  var paper = Workpaper(Work { month_end: march(31), closing: march(31) })
  statement = Books([], paper.work.choices).statement(march(31))
  rows = printed_rows(Report(paper, statement, 1))
  expect rows[2] == "Draft, and incomplete: the ledgers have 1 problem"
  expect rows.count(row => row == "There are none.") == 4

  // A later version of the page may find a problem in a ledger that has been signed.
  paper.sign(signature_on(paper.work, statement))
  expect printed_rows(Report(paper, statement, 2))[2]
    == "Signed off on 3 Apr 2026 by Sato, but incomplete: the ledgers have 2 problems"
}

fn joined(rows: [List<Text>]) -> List<Text> { rows.map(row => row.join("|")) }

// The yen of one side's roll-forward. In the spreadsheet, its title has a heading beside it.
fn rolled(rows: [List<Text>], side: Side) -> List<Int> {
  start = rows.find_where(row => row[0].starts_with("{side.label}’s roll-forward"))
    else panic("it has that table")
  rows[start + 1..start + 6].map(row => number_in(row[1]))
}

test "both exports of the example's April have its roll-forward, reversals and agreed balance" {
  for rows in both_exports(report_on(with_suggestions(example_april()))) {
    expect rolled(rows, :seller) == [47_865_500, 2_198_200, 0, 1_904_480, 51_968_180]
    expect rolled(rows, :buyer) == [46_699_100, -3_997_400, 0, 7_177_780, 49_879_480]
    expect joined(table_of(rows, "Reversals to post")) == [
      "1 Apr 2026|Seller|INV-2610|Goods in transit|Intercompany receivable|Intercompany sales|1721400",
      "1 Apr 2026|Seller|CN-0312|Goods in transit|Intercompany receivable|Intercompany sales|476800",
      "1 Apr 2026|Buyer|INV-2608|Unresolved|Intercompany payable|Suspense|1260000",
      "1 Apr 2026|Buyer|INV-2609|Goods in transit|Intercompany payable|Goods in transit|2797200",
      "1 Apr 2026|Buyer|INV-2611|Goods in transit|Intercompany payable|Goods in transit|880200",
      "1 Apr 2026|Buyer|INV-2612|Goods in transit|Goods in transit|Intercompany payable|940000",
    ]
    expect table_of(rows, "Corrections to post").map(row => row[1])
      == ["INV-2609", "INV-2613", "CN-0312"]
    expect joined(table_of(rows, "Documents")) == [
      "Agreed balance brought forward||35116300|35116300|0|0|0|0|0|0",
      "INV-2604|inv 2604|7813000|7122200|690800|0|0|0|690800|0",
      "INV-2607||385000|0|385000|0|0|0|0|385000",
      "INV-2608|inv 2608|1260000|1260000|0|0|0|0|0|0",
      "INV-2609|inv 2609|2797200|2767600|29600|0|29600|0|0|0",
      "INV-2610|inv 2610|1812000|1711140|100860|0|0|0|100860|0",
      "INV-2611||880200|0|880200|0|0|0|0|880200",
      "INV-2613|inv 2613|1443840|1439040|4800|0|4800|0|0|0",
      "CN-0312|CN-0312|-479360|-476800|-2560|0|-2560|0|0|0",
      "INV-2612|inv 2612|940000|940000|0|0|0|0|0|0",
    ]
    expect table_of(rows, "Explanations")
        .filter(row => row[2].ends_with(" Differing since 31 Mar 2026."))
        .map(row => row[0])
      == ["INV-2604", "INV-2607", "INV-2609", "INV-2610", "INV-2611", "CN-0312"]
  }
}

test "both exports mark late entries, which leave the opening balances as they were" {
  var work = example_april()
  work.seller.ledger = sample.example().seller.ledger
    + "INV-2699\t\t2026-03-30\tJPY\t70000\nINV-2607\t\t2026-03-16\tJPY\t385000"
  for rows in both_exports(report_on(work)) {
    expect rolled(rows, :seller) == [47_865_500, 2_198_200, 455_000, 1_904_480, 52_423_180]
    expect rolled(rows, :buyer)[..3] == [46_699_100, -3_997_400, 0]
    expect joined(table_of(rows, "Late entries"))
      == ["16 Mar 2026|Seller|INV-2607|385000", "30 Mar 2026|Seller|INV-2699|70000"]
    expect table_of(rows, "Documents").map(row => row[0]).filter(name => name.contains("late"))
      == ["INV-2607, INV-2607 (late entry)", "INV-2699 (late entry)"]
  }
}

test "an item's row has its earlier correction, which the explanation gives with any excess" {
  first =
    all_assigned_to(march_with("A;2026-03-10;USD;1000;150", "A;2026-03-10;USD;900;150"), :seller)
  corrected = "At 31 Mar 2026 the seller corrected +¥15,000 under Disputes."
  (row, figures, ending) = each(
    ("A;2026-04-10;USD;10;150", "136500|135000|1500|0|0|0|1500|0", " exchange rates. {corrected}"),
    (
      "CN-1;2026-04-10;USD;100;150;Credit note;A",
      "120000|135000|-15000|0|0|0|0|-15000",
      " in their books. {corrected} Of that, +¥15,000 is an excess over what that layer has, and comes off Unresolved.",
    ),
  )
  for rows in both_exports(report_on(with_rows(month_after(first), row, ""))) {
    expect table_of(rows, "Documents").map(cells => cells[2..].join("|")) == [figures]
    expect table_of(rows, "Explanations")[0][2].ends_with(ending)
  }
}
