import test_tabs { BrowserTab, css, wait }
import ../looking { open_undrawn_garden }

with test_tabs

// Each entry's cells, with a bar between them.
fn entries_in(tab: BrowserTab) -> List<Text> {
  tab.texts(css("dialog td")).chunks(7).map(cells => cells.join(" | "))
}

test "the book is empty at first, and lists the oldest flock as it arrives" {
  set_time_limit(5m)
  tab = open_undrawn_garden()
  tab.click("The Queen's book")
  expect tab.is_visible("No griffin has reached the palace yet.")

  wait(20s)
  expect entries_in(tab) == ["5. Quince", "4. Rufus", "3. Marigold", "2. Pippin", "1. Saffron"].map(
    name => "{name} | blue, blue, blue, blue | Noble | No | 216 | 216 | five noble griffins"
  )
  expect tab.texts(css("figcaption")) == ["5. Quince"]

  tab.click("2. Pippin")
  expect tab.texts(css("figcaption")) == ["2. Pippin"]
}
