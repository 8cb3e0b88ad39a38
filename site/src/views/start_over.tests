import test_tabs { css, open_tab }
import ./page_helpers { type_ledgers }

with test_tabs

test "the untouched example gives way to empty ledgers at once" {
  tab = open_tab("/")
  tab.type("Closing date", "3")
  tab.click("Use my own ledgers")
  expect tab.value("Seller’s ledger") == "" and tab.value("Buyer’s name") == ""
  expect tab.is_disabled("Compare the ledgers")

  tab.type(
    "Seller’s ledger",
    "Ref,Date,Ccy,Amount\nA,2031-01-31,JPY,1\nB,2031-02-03,JPY,20\nC,2031-02-28,JPY,300",
  )
  tab.click("Close on 28 Feb 2031")
  tab.click("Compare the ledgers")
  expect tab.texts(css(".face-off h2")) == ["The seller", "Gap on 28 Feb 2031", "The buyer"]
  expect tab.texts(css("#gap")) == ["¥321"] and tab.count(css(".notice")) == 0
}

test "work is only replaced if the accountant agrees" {
  tab = open_tab("/")
  tab.click("Ledgers")
  tab.type("Seller’s name", "Kaiyo")
  tab.click("Start afresh")
  tab.click("Cancel")
  expect tab.value("Seller’s name") == "Kaiyo"
  tab.click("Load the example")
  tab.click("Replace it")
  expect tab.texts(css(".face-off .seller h2")) == ["Asanagi Metals, Kobe"]
}

test "signed work is only replaced if she agrees, even if it's the untouched example" {
  tab = open_tab("/")
  tab.click("Sign off")
  tab.type("Prepared by", "Sato")
  tab.click("Carry forward 14 open differences, ¥7,923,500 in all")
  tab.click("Sign and lock")
  tab.click("Ledgers")
  tab.click("Start afresh")
  tab.click("Cancel")
  tab.click("Sign off")
  expect tab.texts(css(".stage"))[0].ends_with(" by Sato")
}

test "notes aren't erased without asking, just because the ledgers have been emptied" {
  tab = open_tab("/")
  tab.click("INV-2604")
  tab.type("Note for the reconciliation", "Asked Lim")
  tab.click("Close")
  type_ledgers(tab, "", "")
  tab.click("Load the example")
  expect tab.is_visible("Replace it")
}

type Entered = nothing | name | terms | note | assignment | pair | ledger_in_undo

test "she's asked before anything that she entered is erased, and only then" {
  set_time_limit(120s)
  entered = each(Entered.all)
  tab = open_tab("/")
  tab.click("Use my own ledgers")
  if entered is :note | :assignment | :pair | :ledger_in_undo {
    tab.paste("Seller’s ledger", "Ref,Date,Ccy,Amount\nA,2020-01-05,JPY,1")
    tab.paste("Buyer’s ledger", "Ref,Date,Ccy,Amount\nP,2020-01-05,JPY,2")
    tab.click("Reconcile")
    tab.click("A")
    if entered == :note { tab.type("Note for the reconciliation", "Asked Lim") }
    if entered == :assignment { tab.click("Buyer corrects A, Unresolved") }
    if entered == :pair {
      tab.type("Pair with a buyer’s document", "P")
      tab.click("P · JPY 2 · 5 Jan")
    }

    tab.click("Close")
    type_ledgers(tab, "", "")
  }

  if entered == :name { tab.type("Seller’s name", "Kaiyo") }
  if entered == :terms {
    tab.type("Where a line has no terms, ownership passes", "on arrival")
  }

  // A reload leaves what's saved, and nothing to undo.
  if entered != :ledger_in_undo { tab.reload() }
  tab.click("Ledgers")
  tab.click("Load the example")
  expect tab.is_visible("Replace it") == (entered != :nothing)
}
