import test_tabs { css, open_tab, wait }

with test_tabs

test "every document is listed once with its gap, the latest first" {
  tab = open_tab("/")
  expect tab.texts(css(".reference, .items .gap")).chunks(2).map(row => row.join(" ")) == [
    "INV-2612 −¥940,000", "CN-0312 +¥476,800", "INV-2613 ¥0", "BK-0331 +¥18,500",
    "INV-2611 +¥880,200", "INV-2610 +¥1,812,000", "INV-2609 +¥2,797,200", "INV-2608 +¥1,260,000",
    "INV-2607 +¥385,000", "INV-2606 ¥0", "INV-2605 +¥57,600", "INV-2604 +¥690,800",
    "INV-2603 +¥342,600", "INV-2602 ¥0", "INV-2601 +¥142,800",
  ]
  expect tab.texts(css(".chips .muted")) == ["After the close", "Agreed", "Agreed"]
}

test "a row shows what each side has booked, and the layers between them" {
  tab = open_tab("/")
  tab.type("Search documents", "one reel")
  wait(1s)
  expect tab.texts(css(".items .seller > *")) == ["¥1,812,000", "USD 12,000.00"]
  expect tab.texts(css(".items .buyer > *")) == ["—", "Booked 7 Apr"]
  expect tab.texts(css(".layer-chip")) == ["Goods in transit +¥1,721,400", "Disputes +¥90,600"]
  expect tab.attribute(css(".voyage"), "aria-label") == "Shipped 27 Mar, arrival 7 Apr"

  // 27 March is the eleventh of the 29 days, and the voyage takes eleven more.
  route = tab.attribute(css(".route"), "style") else ""
  expect route.contains("left: 36.2%") and route.contains("width: 37.9%")
}

test "choosing a layer lists its documents, which follow the closing date" {
  tab = open_tab("/")
  tab.click(css(".step.layer-transit"))
  expect tab.texts(css(".reference")) == ["INV-2612", "CN-0312", "INV-2611", "INV-2610", "INV-2609"]
  expect tab.count(css(".ship")) == 5
  tab.type("Closing date", "14")
  expect tab.is_visible("There’s nothing in this layer on this date.")
  tab.click("Goods in transit only · Show all")
  expect tab.count(css(".reference")) == 15 and tab.count(css(".ship")) == 0
}

test "the table sorts by each side's yen, and by the gap" {
  (heading, lowest) = each(
    ("Seller’s books", ["INV-2613", "CN-0312", "INV-2612", "BK-0331", "INV-2607"]),
    ("Buyer’s books", ["CN-0312", "BK-0331", "INV-2607", "INV-2608", "INV-2609"]),
    ("Gap", ["INV-2612", "INV-2602", "INV-2606", "INV-2613", "BK-0331"]),
  )
  tab = open_tab("/")
  tab.click(heading)
  expect tab.texts(css(".reference"))[..5].join(" ") == lowest.join(" ")
}

test "a line that's booked on the closing date is in the books, and the voyage's line follows" {
  tab = open_tab("/")
  tab.type("Search documents", "Bearing")
  wait(1s)
  tab.type("Closing date", "2")
  expect tab.texts(css(".items .buyer > *")) == ["¥2,767,600", "USD 18,500.00"]
  expect (tab.attribute(css(".voyage .closing"), "style") else "").contains("left: 56.9%")
}
