import test_tabs { BrowserTab, css, open_tab }
import ./page_helpers { rows_shown }

with test_tabs

const carry_forward = "Carry forward 3 open differences, ¥1,166,400 in all"

fn ready_to_sign() -> BrowserTab {
  tab = open_tab("/")
  tab.click("Correct")
  tab.click("Accept 11 suggestions")
  tab.click("Go to sign-off")
  tab
}

fn open_and_sign() -> BrowserTab {
  tab = ready_to_sign()
  tab.type("Prepared by", " Sato Emi ")
  tab.click(carry_forward)
  tab.click("Sign and lock")
  tab
}

test "the statement shows the gap, its layers and the corrected balances" {
  expect rows_shown(ready_to_sign(), "dt, dd", 2) == [
    "Seller’s receivable ¥50,082,200", "Buyer’s payable ¥42,158,700", "Gap ¥7,923,500",
    "Goods in transit ¥4,935,600", "Exchange rates ¥299,400", "Fees ¥262,100", "Disputes ¥781,400",
    "Unresolved ¥1,645,000", "All layers ¥7,923,500",
    "Seller’s corrections −¥2,216,700", "Buyer’s corrections ¥4,540,400",
    "Corrected receivable ¥47,865,500", "Corrected payable ¥46,699,100",
    "Carried forward ¥1,166,400",
  ]
}

test "signing needs a name, and a tick for just the differences that are open" {
  tab = ready_to_sign()
  tab.click(carry_forward)
  tab.type("Prepared by", "\u{3000}")
  expect tab.is_disabled("Sign and lock") and tab.is_visible("Give the preparer’s name.")
  tab.type("Prepared by", "Sato")
  expect not tab.is_disabled("Sign and lock")
  tab.click("Undo")
  expect not tab.is_checked("Carry forward 14 open differences, ¥7,923,500 in all")
  tab.press_in("Prepared by", "enter")
  expect tab.texts(css(".stage")) == ["Draft, not signed off"]
}

test "ledgers that are missing or have problems can't be signed" {
  (ledger, obstacle) =
    each(("", "Paste both ledgers first."), ("?", "Mend the ledgers’ problems first."))
  tab = open_tab("/")
  tab.click("Ledgers")
  tab.type("Buyer’s ledger", ledger)
  tab.click("Sign off")
  expect tab.is_disabled("Sign and lock") and tab.is_visible(obstacle)
}

test "a closing date that was left moved is pointed out before signing" {
  tab = open_tab("/")
  tab.click("A day later")
  tab.click("Sign off")
  expect tab.texts(css(".paper h2")) == ["Intercompany reconciliation at 1 Apr 2026"]
  tab.click("Back to 31 Mar")
  expect tab.texts(css(".paper h2")) == ["Intercompany reconciliation at 31 Mar 2026"]
}

test "signed work is locked in every tab, until it's reopened" {
  tab = open_and_sign()
  expect tab.texts(css(".stage"))[0].ends_with(" by Sato Emi") and tab.count(css(".seal")) == 1
  expect tab.is_disabled("Undo")

  other = open_tab("/")
  expect other.is_disabled("Closing date") and other.is_disabled("A day later")
  other.click("Correct")
  expect other.is_disabled("Seller corrects INV-2604, Disputes") and other.is_disabled("Clear all")
  other.click("Reopen")
  other.click("Cancel")
  expect other.is_disabled("Clear all")
  other.click("Reopen")
  other.click("Withdraw the sign-off")
  expect not other.is_disabled("Clear all")
  expect tab.texts(css(".stage")) == ["Draft, not signed off"] and tab.count(css(".seal")) == 0
}

test "an export says whether it's signed, and has the page's figures" {
  tab = open_and_sign()
  tab.click("Spreadsheet (CSV)")
  tab.click("Reopen")
  tab.click("Withdraw the sign-off")
  tab.click("Printable document")
  [sheet, draft] = tab.downloads() else panic("there are two")
  expect sheet.name == "reconciliation-2026-03-31-signed.csv"
  expect sheet.body.contains("by Sato Emi") and sheet.body.contains("Carried forward,1166400")
  expect draft.name == "reconciliation-2026-03-31-draft.html"
  expect draft.body.contains("Draft, not signed off") and not draft.body.contains("Sato")
}

test "a tick lapses when another tab changes what's open" {
  tab = ready_to_sign()
  tab.type("Prepared by", "Sato")
  tab.click(carry_forward)
  expect not tab.is_disabled("Sign and lock")
  other = open_tab("/")
  other.click("Correct")
  other.click("Seller corrects INV-2604, Disputes")
  expect tab.is_disabled("Sign and lock")
  expect not tab.is_checked("Carry forward 2 open differences, ¥475,600 in all")
}

test "the printable document that's downloaded has the documents and the sign-off" {
  tab = open_and_sign()
  tab.click("Printable document")
  [page] = tab.downloads() else panic("there's one")
  expect page.name == "reconciliation-2026-03-31-signed.html" and page.body.contains("by Sato Emi")
  expect page.body.contains("<td>INV-2605</td><td>PO-88213</td><td class='yen'>¥4,320,000</td>")
}

// This stands in for a later version of the page, which reads the same work otherwise.
fn alter_saved(tab: BrowserTab, from: Str, to: Str) {
  saved = tab.stored(:local, "workpaper") else panic("it's saved")
  (before, some(after)) = saved.cut_text(from) else panic("it has that text")
  tab.store(:local, "workpaper", "{before}{to}{after}")
  tab.reload()
}

fn expect_exports(tab: BrowserTab, stage: Str) {
  tab.click("Sign off")
  for (button, extension) in [("Printable document", "html"), ("Spreadsheet (CSV)", "csv")] {
    tab.click(button)
    file = tab.downloads().last() else panic("it's downloaded")
    expect file.name.ends_with("-{stage}.{extension}")
    expect file.body.contains("Sato") == (stage == "signed")
    expect file.body.contains("Draft") == (stage == "draft")
  }
}

test "figures that have changed aren't exported under the old signature" {
  tab = open_and_sign()
  tab.reload()
  expect tab.count(css(".notice.trouble")) == 0
  expect_exports(tab, "signed")

  alter_saved(tab, "6,480,000", "6,490,000")
  expect_exports(tab, "draft")
}

const until_signed = "Its exports are unsigned drafts until it’s reopened and signed again."

fn expect_on_every_screen(tab: BrowserTab, warning: Str) {
  for screen in ["Ledgers", "Reconcile", "Correct", "Sign off"] {
    tab.click(screen)
    expect tab.texts(css(".notice.trouble span")) == ["{warning} {until_signed}"]
  }
}

fn signed_totals(tab: BrowserTab) -> List<Text> {
  rows_shown(tab, ".signed-totals tbody :is(th, td)", 3)
}

fn expect_to_be_signed_again(tab: BrowserTab) {
  expect tab.count(css(".seal")) == 0
  tab.click("Reopen")
  tab.click("Withdraw the sign-off")
  tab.type("Prepared by", "Sato Emi")
  tab.click(css(".signing [type=checkbox]"))
  tab.click("Sign and lock")
  expect tab.count(css(".seal")) == 1 and tab.count(css(".notice.trouble, .signed-totals")) == 0
  expect_exports(tab, "signed")
}

test "every screen says that signed figures have changed, until they're signed again" {
  set_time_limit(120s)
  tab = open_and_sign()
  alter_saved(tab, "6,480,000", "6,490,000")
  expect_on_every_screen(tab, "The figures have changed since this was signed.")
  expect signed_totals(tab) == [
    "Goods in transit ¥4,935,600 ¥4,935,600",
    "Exchange rates ¥299,400 ¥299,400",
    "Fees ¥262,100 ¥262,100",
    "Disputes ¥781,400 ¥791,400",
    "Unresolved ¥1,645,000 ¥1,645,000",
    "Gap ¥7,923,500 ¥7,933,500",
  ]
  expect tab.texts(css(".signed-totals :is(p, strong)")) == ["¥791,400", "¥7,933,500"]
  expect_to_be_signed_again(tab)
}

test "a change of pairing is noticed though the totals are the same" {
  tab = open_and_sign()
  alter_saved(tab, "PO-88213", "inv 2605")
  expect_exports(tab, "draft")
  expect tab.texts(css(".signed-totals :is(p, strong)"))
    == ["These totals are the same, but another figure, a pairing or a journal entry isn’t."]
}

// Signed work with one row, as an earlier version of the page saved it.
fn open_saved(row: Str, more_of_sign_off: Str) -> BrowserTab {
  tab = open_tab("/")
  tab.store(
    :local,
    "workpaper",
    `{"work":{"seller":{"name":"","ledger":"Ref;Date;Ccy;Amount\n`
      + row
      + `"},"buyer":{"name":"","ledger":"Ref;Date;Ccy;Amount"},"month_end":"2026-03-31",`
      + `"closing":"2026-03-31","usual_ownership":"on_shipment",`
      + `"choices":{"pairs":{},"kept_apart":[]},"assignments":[],"notes":{}},`
      + `"sign_off":{"preparer":"Sato","reviewer":"","date":"2026-04-03"`
      + more_of_sign_off
      + `}}`,
  )
  tab.reload()
  tab
}

test "work that was signed without its figures opens locked, and says that they can't be checked" {
  set_time_limit(120s)
  tab = open_saved("A;2026-03-10;JPY;500", "")
  expect tab.texts(css("#gap")) == ["¥500"] and tab.is_disabled("A day later")
  expect_on_every_screen(
    tab,
    "This was signed before figures were kept, so its figures can’t be checked.",
  )
  expect signed_totals(tab).is_empty()
  expect_exports(tab, "draft")
  expect_to_be_signed_again(tab)
}

test "the signed totals are shown even if no row can be read any more" {
  figures = `,"figures":{"gap":12,"layers":{"unresolved":12},"digest":"00"}`
  tab = open_saved("A;2026-03-10;JPY;12.000", figures)
  expect_exports(tab, "draft")
  expect signed_totals(tab)[4..] == ["Unresolved ¥12 ¥0", "Gap ¥12 ¥0"]
}
