import test_tabs { css, open_tab }
import ./views/page_helpers { expect_screens_to_fit }

with test_tabs

test "the page opens on the example, with its balances and its layers" {
  tab = open_tab("/")
  expect tab.texts(css(".face-off strong")) == ["¥50,082,200", "¥7,923,500", "¥42,158,700"]
  expect tab.texts(css(".step .name"))
    == ["Goods in transit", "Exchange rates", "Fees", "Disputes", "Unresolved", "Total gap"]
  expect tab.texts(css(".step .figure"))
    == ["+¥4,935,600", "+¥299,400", "+¥262,100", "+¥781,400", "+¥1,645,000", "¥7,923,500"]
}

test "a layer's bar starts where the one before it ends" {
  style = open_tab("/").attribute(css(".step.layer-unresolved .bar"), "style") else ""
  expect style.contains("left: 79.2%") and style.contains("width: 20.8%")
}

test "every screen fits a phone and a laptop" {
  set_time_limit(120s)
  expect_screens_to_fit(open_tab("/"))
}

test "the page survives being used at random" {
  set_time_limit(120s)
  open_tab("/").run_random_steps(150)
}

test "saved work that can't be read is reported" {
  tab = open_tab("/")
  tab.store(:local, "workpaper", "damaged")
  tab.reload()
  expect tab.is_visible("The work that was saved in this browser couldn’t be read.")
}

test "the work goes on when the browser has no room to save it" {
  tab = open_tab("/")
  tab.set_storage_full(true)
  tab.click("A day later")
  tab.click("A day later")
  expect tab.texts(css("#gap")) == ["¥5,155,900"]
}
