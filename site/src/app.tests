import test_tabs { css, open_tab }

with test_tabs

test "the page opens on the example, with its balances and its layers" {
  tab = open_tab("/")
  expect tab.texts(css(".face-off strong")) == ["¥50,082,200", "¥7,923,500", "¥42,158,700"]
  expect tab.texts(css(".step .name"))
    == ["Goods in transit", "Exchange rates", "Fees", "Disputes", "Unresolved", "Total gap"]
  expect tab.texts(css(".step .figure"))
    == ["+¥4,935,600", "+¥299,400", "+¥262,100", "+¥781,400", "+¥1,645,000", "¥7,923,500"]
}

test "a layer's bar starts where the one before it ends" {
  style = open_tab("/").attribute(css(".step.layer-unresolved .bar"), "style") else ""
  expect style.contains("left: 79.2%") and style.contains("width: 20.8%")
}
