import test_tabs { BrowserTab, css, open_tab, wait }
import ../helpers {
  all_assigned_to, example_april, march_with, month_after, with_rows, with_suggestions,
}
import ../work { Workpaper }
import ./page_helpers { open_on, rows_shown }

with test_tabs

fn gaps(tab: BrowserTab) -> List<Text> { rows_shown(tab, ".reference, .items .gap", 2) }

test "every document is listed once with its gap, the latest first" {
  tab = open_tab("/")
  expect gaps(tab) == [
    "INV-2612 −¥940,000", "CN-0312 +¥476,800", "INV-2613 ¥0", "BK-0331 +¥18,500",
    "INV-2611 +¥880,200", "INV-2610 +¥1,812,000", "INV-2609 +¥2,797,200", "INV-2608 +¥1,260,000",
    "INV-2607 +¥385,000", "INV-2606 ¥0", "INV-2605 +¥57,600", "INV-2604 +¥690,800",
    "INV-2603 +¥342,600", "INV-2602 ¥0", "INV-2601 +¥142,800",
  ]
  expect tab.texts(css(".chips .muted")) == ["After the close", "Agreed", "Agreed"]
}

test "a row shows what each side has booked, and the layers between them" {
  tab = open_tab("/")
  tab.type("Search documents", "one reel")
  wait(1s)
  expect tab.texts(css(".items .seller > *")) == ["¥1,812,000", "USD 12,000.00"]
  expect tab.texts(css(".items .buyer > *")) == ["—", "Booked 7 Apr"]
  expect tab.texts(css(".layer-chip")) == ["Goods in transit +¥1,721,400", "Disputes +¥90,600"]
  expect tab.attribute(css(".voyage"), "aria-label") == "Shipped 27 Mar, arrival 7 Apr"

  // 27 March is the eleventh of the 29 days, and the voyage takes eleven more.
  route = tab.attribute(css(".route"), "style") else ""
  expect route.contains("left: 36.2%") and route.contains("width: 37.9%")
}

test "choosing a layer lists its documents, which follow the closing date" {
  tab = open_tab("/")
  tab.click(css(".step.layer-transit"))
  expect tab.texts(css(".reference")) == ["INV-2612", "CN-0312", "INV-2611", "INV-2610", "INV-2609"]
  expect tab.count(css(".ship")) == 5
  tab.type("Closing date", "14")
  expect tab.is_visible("There’s nothing in this layer on this date.")
  tab.click("Goods in transit only · Show all")
  expect tab.count(css(".reference")) == 15 and tab.count(css(".ship")) == 0
}

test "the table sorts by each side's yen, and by the gap" {
  (heading, lowest) = each(
    ("Seller’s books", ["INV-2613", "CN-0312", "INV-2612", "BK-0331", "INV-2607"]),
    ("Buyer’s books", ["CN-0312", "BK-0331", "INV-2607", "INV-2608", "INV-2609"]),
    ("Gap", ["INV-2612", "INV-2602", "INV-2606", "INV-2613", "BK-0331"]),
  )
  tab = open_tab("/")
  tab.click(heading)
  expect tab.texts(css(".reference"))[..5].join(" ") == lowest.join(" ")
}

test "a line that's booked on the closing date is in the books, and the voyage's line follows" {
  tab = open_tab("/")
  tab.type("Search documents", "Bearing")
  wait(1s)
  tab.type("Closing date", "2")
  expect tab.texts(css(".items .buyer > *")) == ["¥2,767,600", "USD 18,500.00"]
  expect (tab.attribute(css(".voyage .closing"), "style") else "").contains("left: 56.9%")
}

test "the agreed balance is one row, which opens to list what's in it" {
  tab = open_on(Workpaper(example_april()))
  expect gaps(tab) == [
    "INV-2612 ¥0", "CN-0312 −¥2,560", "INV-2613 +¥4,800", "Agreed balance brought forward ¥0",
    "INV-2611 +¥880,200", "INV-2610 +¥100,860", "INV-2609 +¥29,600", "INV-2608 ¥0",
    "INV-2607 +¥385,000", "INV-2604 +¥690,800",
  ]
  expect tab.count(css(".items :is(.seller, .buyer) > span", text: "¥35,116,300")) == 2

  tab.click("Agreed balance brought forward")
  expect tab.texts(css(".reference"))
    == ["BK-0331", "INV-2606", "INV-2605", "INV-2603", "INV-2602", "INV-2601"]
  amounts = ["−¥18,500", "¥4,200,000", "¥4,320,000", "¥7,551,600", "¥6,480,000", "¥12,583,200"]
  for side in [css(".items .seller > span"), css(".items .buyer > span")] {
    expect tab.texts(side).join(" ") == amounts.join(" ")
  }

  tab.click(css(".step.layer-dispute"))
  expect tab.texts(css(".reference")) == ["INV-2610", "INV-2604"]
}

test "a pairing in the agreed balance can be overruled, and its correction follows its document" {
  tab = open_on(Workpaper(example_april()))
  tab.click("Agreed balance brought forward")
  tab.click("INV-2605")
  expect tab.has_text(css(".item-sheet"), "so its note isn’t exported")
  tab.click("These don’t belong together")
  tab.click("Close")
  tab.click("Agreed balance only · Show all")
  expect gaps(tab).has("INV-2605 +¥4,262,400") and gaps(tab).has("PO-88213 −¥4,262,400")
  expect tab.texts(css("#gap")) == ["¥2,088,700"]
}

test "May's items say since when they differ, and a late entry is marked" {
  may = with_rows(month_after(with_suggestions(example_april())), "X;2026-04-30;JPY;5", "")
  tab = open_on(Workpaper(may))
  since = "Differing since 31 Mar 2026"
  expect tab.texts(css(".reference, .mark")) == [
    "Agreed balance brought forward", "X", "Late entry", "INV-2611", since, "INV-2610", since,
    "INV-2607", since, "INV-2604", since,
  ]
  tab.click("X")
  expect tab.is_visible("Line 2, a late entry, booked 30 Apr 2026")
  tab.click("Close")
  tab.click("Agreed balance brought forward")
  expect tab.has_text(css(".earlier"), "It also has ¥35,116,300 from last month’s")
}

test "an item that's listed again has its note, its correction, and both months' lines" {
  var first = march_with("A;2026-03-10;USD;1000;150", "A;2026-03-10;USD;900;150")
  first.notes["invoice:a:USD"] = "Asked Lim"
  credit = "CN-1;2026-04-10;USD;100;150;Credit note;A"
  tab = open_on(Workpaper(with_rows(month_after(all_assigned_to(first, :seller)), credit, "")))
  expect tab.texts(css(".items .seller > *")) == ["¥120,000", "USD 900.00", "−¥15,000 corrected"]
  expect tab.texts(css(".layer-chip")) == ["Unresolved −¥15,000"]
  tab.click("A")
  expect tab.value("Note for the reconciliation") == "Asked Lim"
  expect tab.has_text(css(".story"), "under Disputes. Of that, +¥15,000 is an excess")
  expect tab.texts(css(".lines.seller small:last-child"))
    == ["Brought forward, booked 10 Mar 2026", "Line 2, booked 10 Apr"]
}
