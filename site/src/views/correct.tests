import test_tabs { BrowserTab, css, open_tab, wait }
import ../helpers { example_april }
import ../work { Workpaper }
import ./page_helpers { open_on, rows_shown }

with test_tabs

fn open_corrections() -> BrowserTab {
  tab = open_tab("/")
  tab.click("Correct")
  tab
}

test "the suggestions follow ownership, and leave the disputes and the missing invoice" {
  tab = open_corrections()
  tab.click("Accept 11 suggestions")

  // The seller reverses INV-2610, and books the return and the bank's charge: 1,721,400 + 476,800
  // + 18,500. The buyer books 2,797,200 + 880,200 at sea, 299,400 of rates, 243,600 of freight and
  // 1,260,000 that it missed, and reverses INV-2612's 940,000.
  expect tab.texts(css(".face-off p"))
    == ["after corrections of −¥2,216,700", "after corrections of +¥4,540,400"]
  expect tab.texts(css(".face-off strong")) == ["¥47,865,500", "¥1,166,400", "¥46,699,100"]
  expect tab.is_visible("11 of 14 differences assigned") and tab.is_visible("Go to sign-off")

  tab.click("Seller corrects INV-2604, Disputes")
  tab.click("Seller corrects INV-2610, Disputes")
  tab.click("Buyer corrects INV-2607, Unresolved")
  expect tab.texts(css(".face-off strong")) == ["¥47,084,100", "¥0", "¥47,084,100"]
}

test "a suggestion never overrides the accountant's own choice" {
  tab = open_corrections()
  tab.click("Seller corrects INV-2601, Exchange rates")
  tab.click("Accept 10 suggestions")
  tab.type("Search differences", "INV-2601")
  wait(1s)
  expect tab.texts(css(".posting span"))
    == ["Dr Exchange gain or loss", "Cr Intercompany receivable"]
}

test "a correction is set aside while the date makes it wrong, and comes back with the date" {
  tab = open_corrections()
  tab.click("Buyer corrects INV-2609, Goods in transit")
  tab.click("Reconcile")
  tab.click("A day later")
  tab.click("A day later")
  tab.click("Correct")
  expect tab.texts(css("#gap")) == ["¥5,155,900"]
  expect tab.has_text(css(".notice"), "Set aside: 1 assignment")
  tab.click("Undo")
  expect tab.texts(css("#gap")) == ["¥5,126,300"] and tab.count(css(".notice")) == 0
}

test "clearing every assignment can be undone" {
  tab = open_corrections()
  tab.click("Accept 11 suggestions")
  tab.click("Clear all")
  expect tab.texts(css("#gap")) == ["¥7,923,500"]
  tab.click("Undo")
  expect tab.texts(css("#gap")) == ["¥1,166,400"]
}

test "the differences are listed layer by layer, the largest first" {
  expect rows_shown(open_corrections(), ".reference, .layer-chip, strong.number", 3) == [
    "INV-2609 Goods in transit +¥2,797,200",
    "INV-2610 Goods in transit +¥1,721,400",
    "INV-2612 Goods in transit −¥940,000",
    "INV-2611 Goods in transit +¥880,200",
    "CN-0312 Goods in transit +¥476,800",
    "INV-2601 Exchange rates +¥142,800",
    "INV-2603 Exchange rates +¥99,000",
    "INV-2605 Exchange rates +¥57,600",
    "INV-2603 Fees +¥243,600",
    "BK-0331 Fees +¥18,500",
    "INV-2604 Disputes +¥690,800",
    "INV-2610 Disputes +¥90,600",
    "INV-2608 Unresolved +¥1,260,000",
    "INV-2607 Unresolved +¥385,000",
  ]
}

test "a dispute that the buyer corrects is posted to its purchases" {
  tab = open_corrections()
  tab.click("Buyer corrects INV-2604, Disputes")
  expect tab.texts(css(".posting span")) == ["Dr Intercompany purchases", "Cr Intercompany payable"]
}

test "last month's timing corrections are listed to be reversed, apart from the new ones" {
  expect open_corrections().count(css(".reversals")) == 0

  tab = open_on(Workpaper(example_april()))
  tab.click("Correct")
  tab.click("Accept 3 suggestions")
  expect tab.is_visible("3 of 7 differences assigned")
  expect tab.texts(css(".reversals h2")) == ["6 reversals to post on 1 Apr 2026"]
  expect tab.texts(css(".reversals tbody :is(strong, span)")).chunks(6).map(row => row.join("|"))
    == [
      "INV-2610|Goods in transit|+¥1,721,400|Seller|Dr Intercompany receivable|Cr Intercompany sales",
      "CN-0312|Goods in transit|+¥476,800|Seller|Dr Intercompany receivable|Cr Intercompany sales",
      "INV-2608|Unresolved|−¥1,260,000|Buyer|Dr Intercompany payable|Cr Suspense",
      "INV-2609|Goods in transit|−¥2,797,200|Buyer|Dr Intercompany payable|Cr Goods in transit",
      "INV-2611|Goods in transit|−¥880,200|Buyer|Dr Intercompany payable|Cr Goods in transit",
      "INV-2612|Goods in transit|+¥940,000|Buyer|Dr Goods in transit|Cr Intercompany payable",
    ]
}
