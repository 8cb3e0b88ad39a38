import ./books { Books }
import ./corrections { Difference }
import ./helpers { april, invoice, march }
import ./work { Company, SignOff, Work, Workpaper }

// The buyer is to correct A-1's ¥2,000 of exchange difference, and 007's ¥900 is left open.
fn signed_report() -> Report {
  var work = Work {
    seller: Company { name: "Ito & Co <Kobe>" },
    month_end: march(31),
    closing: march(31),
  }

  lines = [
    invoice(:seller, 1000, 150_000),
    invoice(:buyer, 1000, 148_000),
    invoice(:buyer, 6, 900, reference: "007"),
  ]
  books = Books(lines, work.choices)
  work.assignments[Difference { item_id: books.items[0].id, layer: :exchange, yen: 2000 }] = :buyer
  work.notes[books.items[1].id] = "=Ask <Lim>"

  var paper = Workpaper(work)
  paper.sign(SignOff { preparer: "Sato", reviewer: "Mori", date: april(3) })
  Report(paper, books.statement(march(31)), 0)
}

test "the spreadsheet has every figure as a plain number, and no formula" {
  rows = csv.rows(spreadsheet(signed_report()), ',').map(row => row.join("|"))
  expect rows.filter(row => not row.is_empty()) == [
    "Intercompany reconciliation at 31 Mar 2026",
    "Ito & Co <Kobe> (seller) and The buyer (buyer)",
    "Signed off on 3 Apr 2026 by Sato, and reviewed by Mori",
    "As booked|Yen",
    "Seller’s receivable|150000",
    "Buyer’s payable|148900",
    "Gap|1100",
    "The gap in layers|Yen",
    "Goods in transit|0",
    "Exchange rates|2000",
    "Fees|0",
    "Disputes|0",
    "Unresolved|-900",
    "All layers|1100",
    "After corrections|Yen",
    "Seller’s corrections|0",
    "Buyer’s corrections|2000",
    "Corrected receivable|150000",
    "Corrected payable|150900",
    "Carried forward|-900",
    "Corrections to post",
    "Side|Document|Layer|Debit|Credit|Yen",
    "Buyer|A-1|Exchange rates|Exchange gain or loss|Intercompany payable|2000",
    "Differences carried forward",
    "Document|Layer|Yen",
    "'007|Unresolved|-900",
    "Documents",
    "Seller’s documents|Buyer’s documents|Seller|Buyer|Gap|Goods in transit|Exchange rates|Fees|Disputes|Unresolved",
    "A-1|A-1|150000|148000|2000|0|2000|0|0|0",
    "|'007|0|900|-900|0|0|0|0|-900",
    "Explanations",
    "Document|Pairing|Explanation|Note",
    "A-1|Paired by reference|Both sides have USD 1,000.00 in their books. Their exchange rates differ, which accounts for ¥2,000.|",
    "'007|In one ledger only|Only the buyer has booked this. It can’t count as in transit without both a shipment date and an arrival date.|'=Ask <Lim>",
  ]
}

test "the document has the same figures, and shows what was typed as text" {
  page = document(signed_report())
  expect page.contains("<td>Carried forward</td><td class='yen'>−¥900</td>")
  expect page.contains("<td>Intercompany payable</td><td class='yen'>¥2,000</td>")
  expect page.contains("Ito &amp; Co &lt;Kobe&gt;") and page.contains("=Ask &lt;Lim&gt;")
  expect page.contains("Signed off on 3 Apr 2026 by Sato")
}
