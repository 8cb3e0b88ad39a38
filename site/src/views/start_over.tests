import test_tabs { BrowserTab, css, open_tab }

with test_tabs

test "the untouched example gives way to empty ledgers at once" {
  tab = open_tab("/")
  tab.type("Closing date", "3")
  tab.click("Use my own ledgers")
  expect tab.value("Seller’s ledger") == "" and tab.value("Buyer’s name") == ""
  expect tab.is_disabled("Compare the ledgers")

  tab.type(
    "Seller’s ledger",
    "Ref,Date,Ccy,Amount\nA,2031-01-31,JPY,1\nB,2031-02-03,JPY,20\nC,2031-02-28,JPY,300",
  )
  tab.click("Close on 28 Feb 2031")
  tab.click("Compare the ledgers")
  expect tab.texts(css(".face-off h2")) == ["The seller", "Gap on 28 Feb 2031", "The buyer"]
  expect tab.texts(css("#gap")) == ["¥321"] and tab.count(css(".notice")) == 0
}

test "work is only replaced if the accountant agrees" {
  tab = open_tab("/")
  tab.click("Ledgers")
  tab.type("Seller’s name", "Kaiyo")
  tab.click("Start afresh")
  tab.click("Cancel")
  expect tab.value("Seller’s name") == "Kaiyo"
  tab.click("Load the example")
  tab.click("Replace it")
  expect tab.texts(css(".face-off .seller h2")) == ["Asanagi Metals, Kobe"]
}

test "signed work is only replaced if she agrees, even if it's the untouched example" {
  tab = open_tab("/")
  tab.click("Sign off")
  tab.type("Prepared by", "Sato")
  tab.click("Carry forward 14 open differences, ¥7,923,500 in all")
  tab.click("Sign and lock")
  tab.click("Ledgers")
  tab.click("Start afresh")
  tab.click("Cancel")
  tab.click("Sign off")
  expect tab.texts(css(".stage"))[0].ends_with(" by Sato")
}

fn empty_the_ledgers(tab: BrowserTab) {
  tab.click("Ledgers")
  tab.type("Seller’s ledger", "")
  tab.type("Buyer’s ledger", "")
}

test "notes aren't erased without asking, just because the ledgers have been emptied" {
  tab = open_tab("/")
  tab.click("INV-2604")
  tab.type("Note for the reconciliation", "Asked Lim")
  tab.click("Close")
  empty_the_ledgers(tab)
  tab.click("Load the example")
  expect tab.is_visible("Replace it")
}
