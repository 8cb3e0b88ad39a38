import test_tabs { BrowserTab, css, open_tab }
import ../helpers {
  april_rows, example_april, go_on, march_with, month_after, signed, with_rows, with_suggestions,
}
import ../sample
import ./page_helpers {
  expect_screens_to_fit, open_on, open_work_file, rows_shown, saved_file, type_ledgers,
}

with test_tabs

fn sign_with_suggestions(tab: BrowserTab, count: Int) {
  tab.click("Correct")
  tab.click("Accept {count} suggestions")
  tab.click("Go to sign-off")
  expect not tab.is_visible("Start next month")
  tab.type("Prepared by", "Sato")
  tab.click(css(".signing [type=checkbox]"))
  tab.click("Sign and lock")
}

fn start_next(tab: BrowserTab) {
  tab.click("Start next month")
  tab.click("Download and start")
}

fn roll_forward(tab: BrowserTab) -> List<Text> {
  tab.click("Sign off")
  rows_shown(tab, ".paper :is(dt, dd)", 2)[..10]
}

const april_rolled: List<Text> = [
  "Opening balance ¥47,865,500", "Reversals ¥2,198,200", "Late entries ¥0",
  "This month’s lines ¥1,904,480", "Resulting balance ¥51,968,180",
  "Opening balance ¥46,699,100", "Reversals −¥3,997,400", "Late entries ¥0",
  "This month’s lines ¥7,177,780", "Resulting balance ¥49,879,480",
]

test "the example goes from March through April to May" {
  set_time_limit(120s)
  tab = open_tab("/")
  sign_with_suggestions(tab, 11)
  start_next(tab)
  expect tab.value("Month end") == "2026-04-30" and tab.value("Seller’s ledger") == ""
  expect tab.value("Buyer’s name") == "Asanagi Asia, Singapore" and tab.is_disabled("Undo")
  expect not tab.is_visible("Close on 31 Mar 2026")
  type_ledgers(tab, april_rows(:seller), april_rows(:buyer))
  expect roll_forward(tab) == april_rolled

  sign_with_suggestions(tab, 3)
  start_next(tab)
  tab.click("Compare the ledgers")
  expect tab.texts(css(".face-off .gap h2")) == ["Gap on 31 May 2026"]
  expect tab.texts(css(".face-off strong")) == ["¥51,968,180", "¥2,056,860", "¥49,911,320"]
  expect tab.downloads().map(file => file.name)
    == ["reconciliation-2026-03-31-signed.json", "reconciliation-2026-04-30-signed.json"]
}

test "the file that it downloads is the signed month, in a fresh browser" {
  tab = open_on(signed(with_suggestions(sample.example())))
  tab.click("Sign off")
  start_next(tab)

  fresh = open_tab("/", browser: "home")
  open_work_file(fresh, tab.downloads()[0].body)
  expect fresh.texts(css("#gap")) == ["¥7,923,500"] and fresh.is_disabled("Closing date")
  fresh.click("Sign off")
  fresh.click("Spreadsheet (CSV)")
  expect fresh.downloads()[0].name == "reconciliation-2026-03-31-signed.csv"
  expect fresh.is_visible("Start next month")
}

test "an unsigned April's file has all its figures, and doesn't offer the next month" {
  fresh = open_tab("/", browser: "home")
  open_work_file(fresh, saved_file(open_on(Workpaper(example_april()))))
  expect fresh.texts(css("#gap")) == ["¥2,088,700"] and roll_forward(fresh) == april_rolled
  expect not fresh.is_visible("Start next month")
}

test "signed work whose figures have changed doesn't offer it" {
  var paper = Workpaper(with_suggestions(sample.example()))
  paper.sign(signed(sample.example()).sign_off else panic("it's signed"))
  tab = open_on(paper)
  tab.click("Sign off")
  expect tab.is_visible("To be signed again") and not tab.is_visible("Start next month")
}

test "nothing is started if she cancels, or if another tab reopens the work while she's asked" {
  tab = open_on(signed(sample.example()))
  tab.click("Sign off")
  tab.click("Start next month")
  tab.click("Cancel")
  tab.click("Start next month")
  other = open_tab("/")
  other.click("Reopen")
  other.click("Withdraw the sign-off")
  tab.click("Download and start")
  expect tab.has_text(css(".toast"), "No month can be started") and tab.downloads().is_empty()
  expect other.texts(css(".face-off .gap h2")) == ["Gap on 31 Mar 2026"]
}

test "the month end and the closing date stay after the signed close" {
  set_time_limit(120s)
  tab = open_on(Workpaper(month_after(with_suggestions(example_april()))))
  tab.click("Ledgers")
  tab.type("Month end", "2026-04-30")
  tab.type("Seller’s ledger", "Ref,Date,Ccy,Amount\nX,2026-03-31,JPY,5")
  expect tab.texts(css(".notice.trouble, .what-was-read .danger")) == [
    "The month end has to be after the signed close of 30 Apr 2026, so it’s still 31 May 2026.",
    "Line 2: It’s dated on or before 31 Mar 2026, the close before last, so it can’t be a late entry.",
  ]
  expect tab.value("Month end") == "2026-05-31"

  tab.type("Month end", "2026-05-03")
  tab.click("Compare the ledgers")
  tab.type("Closing date", "-14")
  expect tab.texts(css(".face-off .gap h2")) == ["Gap on 1 May 2026"]
  expect tab.value("Closing date") == "-2" and tab.is_disabled("A day earlier")
  expect tab.count(css(".slider g:has(rect)")) == 17
}

test "each ledger says how many rows it passed over, and how many are late" {
  var work = example_april()
  work.seller.ledger = sample.example().seller.ledger + "INV-2699\t\t2026-03-30\tJPY\t70000"
  work.buyer.ledger = sample.example().buyer.ledger
  tab = open_on(Workpaper(work))
  tab.click("Ledgers")
  expect tab.texts(css(".what-was-read p")) == [
    "4 lines read, from 30 Mar 2026 to 9 Apr 2026",
    "Passed over as counted already: 12 rows",
    "1 late entry, dated on or before the signed close",
    "4 lines read, from 2 Apr 2026 to 14 Apr 2026",
    "Passed over as counted already: 9 rows",
  ]
}

test "a ledger says how many rows brought new dates, and the figures follow them" {
  sale = "A;2026-03-25;USD;1000;150;;;2026-03-25;"
  april = go_on(march_with("{sale}2026-05-05", ""))
  tab = open_on(Workpaper(with_rows(april, "{sale}2026-04-20", "")))
  expect tab.texts(css(".chips .layer-chip")) == ["Unresolved +¥150,000"]
  tab.click("Ledgers")
  expect tab.texts(css(".ledger-seller .what-was-read p"))
    == ["Passed over as counted already: 1 row", "Brought new shipment or arrival dates: 1 row"]
}

test "a payment that bounces in the next month is refused, and stops the sign-off" {
  paid = "A;2026-03-05;USD;1000;150\nP-1;2026-03-27;USD;-1000;150;Payment"
  bounce = "P-1R;2026-04-02;USD;1000;150;Payment"
  tab = open_on(Workpaper(with_rows(go_on(march_with(paid, paid)), bounce, bounce)))
  expect tab.texts(css(".face-off strong")) == ["¥0", "¥0", "¥0"]
  tab.click("Show me")
  problem = "Line 2: Earlier months wrote credit notes and payments with a minus. If it reverses one, make its Type Invoice."
  expect tab.texts(css(".what-was-read .danger")) == [problem, problem]
  tab.click("Sign off")
  tab.type("Prepared by", "Sato")
  expect tab.is_disabled("Sign and lock")
}

test "a month that has only an agreed balance is shown, and isn't replaced without asking" {
  row = "A;2026-03-10;JPY;500"
  tab = open_on(Workpaper(month_after(month_after(march_with(row, row)))))
  expect tab.texts(css(".face-off strong")) == ["¥500", "¥0", "¥500"]
  tab.click("Ledgers")
  tab.click("Start afresh")
  expect tab.is_visible("Replace it")
}

test "a later month fits a phone and a laptop, and survives being used at random" {
  set_time_limit(120s)
  tab = open_on(Workpaper(example_april()))
  expect_screens_to_fit(tab)
  tab.run_random_steps(60)
}
