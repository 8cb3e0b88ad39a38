// Steps that several of the page's tests take.
import json
import test_tabs { BrowserTab, css, open_tab }
import ../work { Workpaper }

pub fn open_on(paper: Workpaper) -> BrowserTab {
  tab = open_tab("/")
  tab.store(:local, "workpaper", json.encode(paper))
  tab.reload()
  tab
}

// It stays on the Ledgers screen.
pub fn open_with_ledgers(seller: Str, buyer: Str) -> BrowserTab {
  tab = open_tab("/")
  type_ledgers(tab, seller, buyer)
  tab
}

pub fn type_ledgers(tab: BrowserTab, seller: Str, buyer: Str) {
  tab.click("Ledgers")
  tab.type("Seller’s ledger", seller)
  tab.type("Buyer’s ledger", buyer)
}

pub fn saved_file(tab: BrowserTab) -> Text {
  tab.click("Save the work to a file")
  file = tab.downloads().last() else panic("it's downloaded")
  file.body.utf8_lossy()
}

pub fn open_work_file(tab: BrowserTab, bytes: [u8]) {
  tab.add_file("chosen.json", "application/json", bytes)
  tab.type(css(".top-bar [type=file]"), "chosen.json")
}

// The texts that match, `width` to a row, with spaces between them.
pub fn rows_shown(tab: BrowserTab, selector: Str, width: Int) -> List<Text> {
  tab.texts(css(selector)).chunks(width).map(row => row.join(" "))
}

// On a phone, a small laptop and a large one.
pub fn expect_screens_to_fit(tab: BrowserTab) {
  for width in [390, 1024, 1360] {
    tab.resize(width, 800)
    for screen in ["Ledgers", "Reconcile", "Correct", "Sign off"] {
      tab.click(screen)
      expect not tab.overflows_horizontally(css("html"))
      if screen is "Reconcile" | "Correct" {
        expect not tab.overflows_horizontally(css(":has(> table)"))
      }
    }
  }
}
