import test_tabs { css, open_tab }

with test_tabs

test "a pair that was guessed can be separated, and joined again by hand from either end" {
  tab = open_tab("/")
  tab.click("INV-2605")
  tab.click("These don’t belong together")
  expect tab.texts(css(".heading strong")) == ["+¥4,320,000"]
  tab.click("Close")
  expect tab.texts(css(".step .figure"))
    == ["+¥4,935,600", "+¥241,800", "+¥262,100", "+¥781,400", "+¥1,702,600", "¥7,923,500"]

  tab.click("PO-88213")
  tab.type("Note for the reconciliation", "Booked under our order number")
  tab.type("Pair with a seller’s document", "INV")
  expect tab.texts(css("[role=option]")) == [
    "INV-2605 · SGD 38,400.00 · 11 Mar",
    "INV-2611 · EUR 5,400.00 · 30 Mar",
    "INV-2607 · JPY 385,000 · 16 Mar",
  ]
  tab.click("INV-2605 · SGD 38,400.00 · 11 Mar")
  expect tab.texts(css(".heading p, .heading strong"))
    == ["Stainless pipe · Paired by hand", "+¥57,600"]
  expect tab.value("Note for the reconciliation") == "Booked under our order number"
}

test "a netted credit note can be set apart, which leaves its invoice in dispute" {
  tab = open_tab("/")
  tab.click("INV-2606")
  tab.click("These don’t belong together")
  expect tab.texts(css(".difference .layer-chip")) == ["Disputes +¥300,000"]
  tab.click("Close")
  expect tab.is_visible("CN-0311") and tab.texts(css("#gap")) == ["¥7,923,500"]
}

test "two documents that only share a number, in different currencies, can be set apart" {
  tab = open_tab("/")
  tab.click("Ledgers")
  tab.paste("Buyer’s ledger", "INV-2607\tInvoice\t2 Mar 2026\tEUR\t10\t1,600\n")
  tab.click("Reconcile")
  tab.click("INV-2607")
  expect tab.texts(css(".heading strong")) == ["+¥383,400"]
  tab.click("These don’t belong together")
  expect tab.texts(css(".heading strong")) == ["+¥385,000"]
}
