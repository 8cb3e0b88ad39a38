import test_tabs { BrowserTab, css, open_tab }
import ./page_helpers { open_with_ledgers }

with test_tabs

test "a document opens to its story and both sides' lines" {
  tab = open_tab("/")
  tab.click("INV-2610")
  expect tab.texts(css(".story")) == [
    "The goods were on their way on 31 Mar, and only the seller had booked them. Ownership passes on "
      + "arrival, so they hadn’t changed hands, and were booked too early. Once everything is booked, "
      + "the seller has USD 12,000.00 and the buyer USD 11,400.00.",
  ]
  expect tab.texts(css(".lines.buyer .line > *")) == [
    "Invoice inv 2610",
    "USD 11,400.00 = ¥1,711,140",
    "At ¥150.10 to the USD",
    "Line 13, booked 7 Apr, after the close",
  ]
  expect tab.attribute("Seller corrects INV-2610, Goods in transit", "data-tip") == "Suggested"
  tab.press("escape")
  expect tab.count(css(".story")) == 0
}

test "each layer is assigned by itself, and a second press takes it back" {
  tab = open_tab("/")
  tab.click("INV-2603")
  expect tab.is_visible("Includes fees of EUR 1,500.00")
  tab.click("Buyer corrects INV-2603, Fees")
  tab.click("Buyer corrects INV-2603, Exchange rates")
  tab.click("Seller corrects INV-2603, Fees")
  tab.click("Buyer corrects INV-2603, Exchange rates")
  tab.click("Close")
  expect tab.texts(css(".layer-chip:has(i)")) == ["Fees +¥243,600 → Seller"]
}

test "a note stays with its own document, even if the sheet is closed at once" {
  tab = open_tab("/")
  tab.click("INV-2604")
  tab.type("Note for the reconciliation", "Price list is out of date")
  tab.press("escape")
  tab.click("INV-2603")
  expect tab.value("Note for the reconciliation") == ""
  tab.reload()
  tab.click("INV-2604")
  expect tab.value("Note for the reconciliation") == "Price list is out of date"
}

test "a note is still there once its document has found a partner" {
  tab = open_tab("/")
  tab.click("Ledgers")
  tab.paste("Buyer’s ledger", "P\tInvoice\t2 Mar 2026\tJPY\t500\n")
  tab.click("Reconcile")
  tab.click("P")
  tab.type("Note for the reconciliation", "Asked Lim")
  tab.click("Close")
  tab.click("Ledgers")
  tab.paste("Seller’s ledger", "A\tInvoice\t2026-03-01\tJPY\t500\n")
  tab.click("Reconcile")
  tab.click("A")
  expect tab.value("Note for the reconciliation") == "Asked Lim"
  tab.type("Note for the reconciliation", "Lim agrees")
  expect tab.value("Note for the reconciliation") == "Lim agrees"
}

test "a note whose document is renamed is shown until it's discarded" {
  tab = open_tab("/")
  tab.click("INV-2607")
  tab.type("Note for the reconciliation", "Asked Lim")
  tab.click("Close")
  tab.click("Ledgers")
  tab.type("Seller’s ledger", "Ref,Date,Ccy,Amount\nINV-2670,2026-03-16,JPY,385000")
  tab.click("Sign off")
  expect tab.texts(css(".stray-note span"))
    == ["The ledgers no longer have INV2607, so its note is left out of the export: “Asked Lim”"]
  tab.click("Discard the note on INV2607")
  expect tab.count(css(".stray-note")) == 0
}

fn open_two_lots() -> BrowserTab {
  tab = open_with_ledgers(
    "Ref,Date,Ccy,Amount,Rate,Shipped,Arrived\n"
      + "A,2026-03-10,USD,6000,150,2026-03-10,2026-03-20\n"
      + "A,2026-03-26,USD,4000,150,2026-03-26,2026-04-06",
    "Ref,Date,Ccy,Amount,Rate\nA,2026-03-20,USD,6000,149",
  )
  tab.click("Reconcile")
  tab
}

test "each lot goes by its shipment date, on every screen and in the export" {
  tab = open_two_lots()
  expect tab.texts(css(".reference, .items .layer-chip")) == [
    "A (shipped 26 Mar 2026)", "Goods in transit +¥600,000",
    "A (shipped 10 Mar 2026)", "Exchange rates +¥6,000",
  ]
  tab.click("Correct")
  tab.click("Buyer corrects A (shipped 26 Mar 2026), Goods in transit")
  tab.click("A (shipped 10 Mar 2026)")
  expect tab.texts(css(".heading h2, .heading strong")) == ["A (shipped 10 Mar 2026)", "+¥6,000"]
  tab.click("Close")
  tab.click("Sign off")
  tab.click("Spreadsheet (CSV)")
  for row in [
    "Buyer,A (shipped 26 Mar 2026),Goods in transit,Goods in transit,Intercompany payable,600000",
    "A (shipped 10 Mar 2026),Exchange rates,6000",
    "A (shipped 10 Mar 2026),A (shipped 10 Mar 2026),900000,894000,6000,0,6000,0,0,0",
    "A (shipped 26 Mar 2026),,600000,0,600000,600000,0,0,0,0",
    "A (shipped 26 Mar 2026),Paired by reference,",
  ] {
    expect tab.downloads()[0].body.contains(row)
  }
}
