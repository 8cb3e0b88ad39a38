import test_tabs { css, open_tab }
import ./page_helpers { open_with_ledgers }

with test_tabs

const headings = "Reference\tDate\tCurrency\tAmount\tRate\tShipped\tArrived\n"
const sale = "A-1\t2026-03-20\tUSD\t1,000\t150\t2026-03-20\t2026-04-02\n"

test "pasted ledgers are compared at the month end that's chosen" {
  tab = open_with_ledgers(headings + sale, headings + "a1\t2026-04-02\tUSD\t1,000\t149")
  expect tab.is_visible("1 line read, from 20 Mar 2026 to 20 Mar 2026")
  tab.type("Seller’s name", "Kaiyo")
  tab.type("Month end", "2026-04-30")
  tab.click("Compare the ledgers")
  expect tab.texts(css(".face-off h2"))
    == ["Kaiyo", "Gap on 30 Apr 2026", "Asanagi Asia, Singapore"]
  expect tab.texts(css(".layer-chip")) == ["Exchange rates +¥1,000"]
}

test "the usual terms decide who's suggested where a line has none" {
  tab = open_with_ledgers(headings + sale, headings)
  tab.type("Where a line has no terms, ownership passes", "on arrival")
  tab.click("Compare the ledgers")
  tab.click("A-1")
  expect tab.attribute("Seller corrects A-1, Goods in transit", "data-tip") == "Suggested"
}

test "a bad row is named, and the figures warn that it's missing" {
  tab = open_with_ledgers(headings + sale + "A-2\t2026-03-21\tUSD\t5", headings)
  expect tab.is_visible("Line 3: It needs a Rate or a Yen value.")
  tab.click("Compare the ledgers")
  expect tab.is_visible("These figures are incomplete, because the ledgers have 1 problem.")
  tab.click("Show me")
  expect tab.is_visible("Seller’s ledger")
}

test "a title is passed over, and the page says so" {
  tab = open_with_ledgers("Receivables\nMarch 2026\n{headings}{sale}", headings)
  expect tab.texts(css(".what-was-read .warning"))
    == ["Passed over as a title: 2 rows above the headings"]
}

test "Undo brings back a ledger that was pasted over" {
  tab = open_with_ledgers("", "")
  tab.click("Reconcile")
  expect tab.is_visible("There’s nothing to compare yet")
  tab.click("Paste the ledgers")
  tab.click("Undo")
  expect tab.value("Buyer’s ledger").starts_with("Invoice no")
    and tab.value("Seller’s ledger") == ""
}

test "a tab that's typed into a ledger is saved like any other key" {
  tab = open_with_ledgers("Reference", "")
  tab.press_in("Seller’s ledger", "tab")
  typed = tab.value("Seller’s ledger")
  expect typed.has('\t')
  tab.reload()
  tab.click("Ledgers")
  expect tab.value("Seller’s ledger") == typed
}

test "a file can be dropped on a ledger, unless it isn't UTF-8" {
  tab = open_with_ledgers("", "")
  tab.add_file(
    "march.csv",
    "text/csv",
    "\u{feff}Ref,Date,Ccy,Amount\r\nB,2026-03-05,JPY,\"7,000\"\r\n".bytes,
  )
  tab.add_file("old.csv", "text/csv", [0x8b, 0xe0, 0x8a, 0x7a])
  tab.drop_files(css(".ledger-buyer"), ["march.csv"])
  tab.drop_files(css(".ledger-buyer"), ["old.csv"])
  expect tab.has_text(css(".toast"), "isn’t UTF-8")
  tab.click("Compare the ledgers")
  expect tab.texts(css(".face-off strong")) == ["¥0", "−¥7,000", "¥7,000"]
}

test "amounts that differ aren't called agreed because their yen happen to match" {
  tab = open_with_ledgers(headings + sale, headings + "A-1\t2026-03-20\tUSD\t1,200\t125")
  tab.click("Compare the ledgers")
  expect tab.texts(css(".chips")) == ["The yen agree, but the amounts don’t"]
}

test "long ledgers are counted to their last rows, on the page and in its export" {
  set_time_limit(120s)
  var sold: Text = headings, bought: Text = headings
  for at in 1..=600 {
    sold.add("R{at}\t2026-03-20\tUSD\t100\t150\n")
    bought.add("R{at}\t2026-03-20\tUSD\t{if at == 600 { 90 } else { 100 }}\t148\n")
  }

  tab = open_with_ledgers("", "")
  tab.paste("Seller’s ledger", sold)
  tab.paste("Buyer’s ledger", bought)
  expect tab.texts(css(".what-was-read"))
    == List.filled(2, Text("600 lines read, from 20 Mar 2026 to 20 Mar 2026"))
  tab.click("Compare the ledgers")

  // 599 invoices are ¥200 apart, and the last is ¥15,000 against ¥13,320.
  expect tab.texts(css(".face-off strong")) == ["¥9,000,000", "¥121,480", "¥8,878,520"]
  expect tab.texts(css(".step .figure")) == ["¥0", "+¥119,800", "¥0", "+¥1,680", "¥0", "¥121,480"]
  tab.click("Sign off")
  tab.click("Spreadsheet (CSV)")
  expect tab.downloads()[0].body.contains("R600,R600,15000,13320,1680,0,0,0,1680,0")
}

// In thousandths, these amounts are past what a JavaScript number holds exactly.
test "the largest ledgers are still right to the yen" {
  tab = open_with_ledgers(
    headings + "A\t2026-03-20\tIDR\t999,999,999,999,999.999\t1\t2026-03-20\t2026-04-02",
    headings + "A\t2026-04-02\tIDR\t999,999,999,999,999.998\t1",
  )
  tab.click("Compare the ledgers")

  // The shortfall is worth a thousandth of a yen, and the accepted part is rounded down.
  expect tab.texts(css(".layer-chip")) == ["Goods in transit +¥999,999,999,999,999", "Disputes +¥1"]
}

test "Undo brings back what was typed, after a file of about its size has replaced it" {
  tab = open_with_ledgers(headings + sale, "")
  tab.add_file("old.tsv", "text/plain", (headings + sale.replace("-20", "-19")).bytes)
  tab.drop_files(css(".ledger-buyer"), ["old.tsv"])
  tab.type("Buyer’s ledger", headings + sale)
  tab.drop_files(css(".ledger-buyer"), ["old.tsv"])
  tab.click("Undo")
  expect tab.value("Buyer’s ledger") == headings + sale
}

test "Undo goes back through every ledger that was opened, however little they differ" {
  versions = ["A", "A1", "B1", "B12345", "C12345", "C", ""].map(name => headings + name + sale)
  tab = open_tab("/")
  tab.click("Ledgers")
  for at, version in versions {
    tab.add_file("{at}.tsv", "text/plain", version.bytes)
    tab.drop_files(css(".ledger-seller"), ["{at}.tsv"])
  }

  for version in versions.reversed() {
    expect tab.value("Seller’s ledger") == version
    tab.click("Undo")
  }
}

test "keys in a row are undone together, and each paste by itself" {
  tab = open_with_ledgers("", "")
  tab.type("Seller’s ledger", "Ref")
  tab.paste("Seller’s ledger", "er")
  tab.press_in("Seller’s ledger", "e")
  tab.press_in("Seller’s ledger", "n")
  for version in ["Referen", "Refer", "Ref", ""] {
    expect tab.value("Seller’s ledger") == version
    tab.click("Undo")
  }
}

const with_yen = "Ref;Date;Ccy;Amount;Rate;Yen;Type;Applies to;Fee\n"

const revalued_sale =
  "{with_yen}A;2026-03-02;USD;1000;150\nFX-03;2026-03-31;USD;;;2,000;Revaluation;A\n"

test "a revaluation is shown on its invoice, or by itself with no partner to choose" {
  tab = open_with_ledgers(
    revalued_sale,
    "{with_yen}A;2026-03-09;USD;1000;152\nRV-9;2026-03-31;USD;0;;▲500;評価替",
  )
  expect tab.texts(css(".guide dd")).count(text => text.contains("evaluation")) == 3
  tab.click("Compare the ledgers")
  expect tab.texts(css(".face-off strong")) == ["¥152,000", "¥500", "¥151,500"]
  expect tab.texts(css("td .seller > *")) == ["—", "Not in its ledger", "¥152,000", "USD 1,000.00"]
  expect tab.texts(css("td .buyer > *"))
    == ["−¥500", "Revaluation only", "¥152,000", "USD 1,000.00"]
  expect tab.texts(css(".chips")) == ["Exchange rates +¥500", "Agreed"]

  tab.click("A")
  expect tab.texts(css(".story")) == [
    "Both sides have USD 1,000.00 in their books. The seller’s figure includes a revaluation of ¥2,000.",
  ]
  expect tab.texts(css(".seller .line b, .seller .line span"))
    == ["Invoice A", "USD 1,000.00 = ¥150,000", "Revaluation FX-03", "+¥2,000 on USD"]

  tab.click("Close")
  tab.click("RV-9")
  expect tab.texts(css(".heading p, .story")) == [
    "Revaluation · No invoice to join",
    "This has no invoice in USD to join, so it’s all put down to exchange rates. "
      + "The buyer’s figure includes a revaluation of −¥500.",
  ]
  expect not tab.is_visible("Pair with a seller’s document")
  expect not tab.is_visible("These don’t belong together")
}

test "revaluations that are refused are named, and stop the sign-off" {
  rows = """
    F;2026-03-31;USD;10;;2000;Revaluation
    F;2026-03-31;USD;;;2000;Revaluation;;5
    F;2026-03-31;JPY;;;2000;Revaluation
    F;2026-03-31;USD;;152;;Revaluation
    """
  tab = open_with_ledgers(with_yen + rows, with_yen + "A;2026-03-09;USD;1000;152")
  expect tab.texts(css(".what-was-read .danger")) == [
    "Line 2: It’s a Revaluation, so its Amount has to be blank or zero.",
    "Line 3: It’s a Revaluation, so its Fee has to be blank or zero.",
    "Line 4: It’s a Revaluation, so it needs a foreign Currency.",
    "Line 5: It’s a Revaluation, so it needs a Yen value.",
  ]
  tab.click("Sign off")
  expect tab.is_disabled("Sign and lock") and tab.is_visible("Mend the ledgers’ problems first.")
}
