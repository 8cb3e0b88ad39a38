import test_tabs { css, open_tab }
import ./page_helpers { open_with_ledgers }

with test_tabs

test "a pair that was guessed can be separated, and joined again by hand from either end" {
  tab = open_tab("/")
  tab.click("INV-2605")
  tab.click("These don’t belong together")
  expect tab.texts(css(".heading strong")) == ["+¥4,320,000"]
  tab.click("Close")
  expect tab.texts(css(".step .figure"))
    == ["+¥4,935,600", "+¥241,800", "+¥262,100", "+¥781,400", "+¥1,702,600", "¥7,923,500"]

  tab.click("PO-88213")
  tab.type("Note for the reconciliation", "Booked under our order number")
  tab.type("Pair with a seller’s document", "INV")
  expect tab.texts(css("[role=option]")) == [
    "INV-2605 · SGD 38,400.00 · 11 Mar",
    "INV-2611 · EUR 5,400.00 · 30 Mar",
    "INV-2607 · JPY 385,000 · 16 Mar",
  ]
  tab.click("INV-2605 · SGD 38,400.00 · 11 Mar")
  expect tab.texts(css(".heading p, .heading strong"))
    == ["Stainless pipe · Paired by hand", "+¥57,600"]
  expect tab.value("Note for the reconciliation") == "Booked under our order number"
}

test "a netted credit note can be set apart, which leaves its invoice in dispute" {
  tab = open_tab("/")
  tab.click("INV-2606")
  tab.click("These don’t belong together")
  expect tab.texts(css(".difference .layer-chip")) == ["Disputes +¥300,000"]
  tab.click("Close")
  expect tab.is_visible("CN-0311") and tab.texts(css("#gap")) == ["¥7,923,500"]
}

test "two documents that only share a number, in different currencies, can be set apart" {
  tab = open_tab("/")
  tab.click("Ledgers")
  tab.paste("Buyer’s ledger", "INV-2607\tInvoice\t2 Mar 2026\tEUR\t10\t1,600\n")
  tab.click("Reconcile")
  tab.click("INV-2607")
  expect tab.texts(css(".heading strong")) == ["+¥383,400"]
  tab.click("These don’t belong together")
  expect tab.texts(css(".heading strong")) == ["+¥385,000"]
}

test "two documents that may be one shipment name each other, and are left to the accountant" {
  headings = "Ref,Date,Ccy,Amount,Rate,Shipped,Arrived\n"
  tab = open_with_ledgers(
    "{headings}INV-1,2026-03-25,USD,10000,150,2026-03-25,2026-04-06",
    "{headings}PO-7,2026-03-26,USD,9900,150,2026-03-25,2026-04-06",
  )
  tab.click("Correct")
  expect tab.is_visible("0 of 2 differences assigned") and tab.is_visible("Go to sign-off")
  tab.click("Buyer corrects INV-1, Goods in transit")
  expect tab.is_visible("1 of 2 differences assigned")

  ending = "which has no partner either. So no correction is suggested."
  tab.click("INV-1")
  expect tab.texts(css(".story"))[0].ends_with("the buyer’s PO-7, for USD 9,900.00, {ending}")
  tab.click("Close")
  tab.click("PO-7")
  expect tab.texts(css(".story"))[0].ends_with("the seller’s INV-1, for USD 10,000.00, {ending}")
  tab.type("Pair with a seller’s document", "INV")
  tab.click("INV-1 · USD 10,000.00 · 25 Mar")
  expect tab.texts(css(".difference .layer-chip")) == ["Disputes +¥15,000"]
}

test "two fees that may be one name each other, and either can be assigned by hand" {
  sale = "Ref,Date,Ccy,Amount,Rate,Type,Applies to\nA,2026-03-05,USD,1000,150,,\n"
  tab = open_with_ledgers(
    "{sale}F-1,2026-03-09,USD,25,150,Fee,A",
    "{sale}FR-9,2026-03-09,USD,25,150,Fee,",
  )
  tab.click("Correct")
  expect tab.is_visible("0 of 2 differences assigned") and tab.is_visible("Go to sign-off")
  tab.click("Seller corrects A, Fees")
  tab.click("Seller corrects FR-9, Fees")
  expect tab.texts(css(".face-off strong")) == ["¥153,750", "¥0", "¥153,750"]

  tab.click("A")
  expect tab.texts(css(".story"))[0].contains("may be the buyer’s FR-9, for USD 25.00")
  tab.click("Close")
  tab.click("FR-9")
  expect tab.texts(css(".story"))[0]
    .contains("may be on A, where the seller’s fees are greater by USD 25.00")
}

test "a cancelled invoice says so, and can be set apart from its credit note" {
  headings = "Ref;Date;Ccy;Amount;Rate;Type;Applies to;Shipped;Arrived\n"
  rows =
    "A;2026-03-25;USD;1000;150;;;2026-03-25;2026-04-06\nCN-1;2026-03-26;USD;1000;152;Credit note;A"
  tab = open_with_ledgers(headings + rows, headings)
  tab.click("Reconcile")
  tab.click("A")
  expect tab.texts(css(".heading p, .story, .difference .layer-chip")) == [
    "Invoice · Credited in full",
    "The seller has cancelled this invoice by crediting it in full. The ¥2,000 that’s left is unresolved.",
    "Unresolved −¥2,000",
  ]
  tab.click("These don’t belong together")
  expect tab.texts(css(".difference .layer-chip")) == ["Goods in transit +¥150,000"]
}
