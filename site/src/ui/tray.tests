import test_tabs { css, open_tab }

with test_tabs

test "the tray shows what's in a bite" {
  tab = open_tab("/")
  tab.click("Pilaf")
  expect tab.attribute("Pilaf", "data-tip") == "4 seed and 2 meat in each bite"
  expect tab.count(css(".tray [aria-pressed=true] .seed")) == 4
  expect tab.count(css(".tray [aria-pressed=true] .meat")) == 2
}
