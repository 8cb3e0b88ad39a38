import test_tabs { css, open_tab }

with test_tabs

test "sliding the closing date moves arrived goods out of transit" {
  tab = open_tab("/")
  tab.type("Closing date", "2")

  // INV-2609 has arrived, and leaves ¥29,600 of exchange difference in place of its ¥2,797,200.
  expect tab.texts(css(".gap h2")) == ["Gap on 2 Apr 2026"]
  expect tab.texts(css(".step .figure"))
    == ["+¥2,138,400", "+¥329,000", "+¥262,100", "+¥781,400", "+¥1,645,000", "¥5,155,900"]

  tab.click("Back to 31 Mar")
  expect tab.texts(css("#gap")) == ["¥7,923,500"]
}

test "the buttons move a day at a time, and stop at the ends" {
  tab = open_tab("/")
  tab.type("Closing date", "-13")
  tab.click("A day earlier")
  expect tab.texts(css(".cursor")) == ["17 Mar"] and tab.is_disabled("A day earlier")
  tab.click("A day later")
  expect tab.texts(css(".cursor")) == ["18 Mar"]
}

test "a click on a day's column closes the books on that day" {
  tab = open_tab("/")
  width = tab.bounding_box("Closing date").width
  tab.point_at("Closing date", width * 3.5 / 29.0, 100.0)
  tab.pointer_down()
  tab.pointer_up()
  expect tab.texts(css(".cursor")) == ["20 Mar"]
}

test "a drag is undone in one step, and the date outlasts a reload" {
  tab = open_tab("/")
  for offset in ["1", "2", "3"] { tab.type("Closing date", offset) }
  tab.press("control+z")
  expect tab.texts(css(".cursor")) == ["31 Mar"] and tab.is_disabled("Undo")
  tab.click("Redo")
  tab.reload()
  expect tab.texts(css(".cursor")) == ["3 Apr"]
}

test "Undo can't erase what another tab has done" {
  (first, second) = (open_tab("/"), open_tab("/"))
  first.type("Closing date", "1")
  second.type("Closing date", "5")
  expect first.texts(css(".cursor")) == ["5 Apr"] and first.is_disabled("Undo")
}

test "the closing date's column is drawn from that day's layers" {
  tab = open_tab("/")
  transit = tab.attribute(css("g.closing .layer-transit"), "height")?.to_float() else 0.0
  fees = tab.attribute(css("g.closing .layer-fees"), "height")?.to_float() else 0.0
  expect (transit / fees - 4_935_600.0 / 262_100.0).abs() < 0.01
  expect tab.attribute(css("g.closing .layer-fees"), "x") == "14.1"
  expect tab.texts(css(".axis span")) == ["17 Mar", "24 Mar", "31 Mar", "7 Apr", "14 Apr"]
}
