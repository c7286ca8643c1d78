import test_tabs { BrowserTab, becomes_true, css, open_tab }

with test_tabs

// ## Where a leaflet opens

fn is_in_view(tab: BrowserTab, target: Str) -> Bool {
  (box, leaflet) = (tab.bounding_box(target), tab.bounding_box(css("dialog")))
  leaflet.y <= box.y and box.y + min(box.height, 40.0) <= leaflet.y + leaflet.height
}

fn is_at_start_of_help(tab: BrowserTab) -> Bool {
  is_in_view(tab, css("dialog h2")) and is_in_view(tab, css("dialog h2 + p"))
}

test "the help opens at its title every time, and keys scroll it to its end" {
  set_time_limit(5m)
  tab = open_tab("/")
  for (width, height) in [(375, 667), (1280, 800), (1366, 768)] {
    tab.resize(width, height)
    for key in ["end", "pagedown", "down"] {
      if key == "end" { tab.click("How to play") } else { tab.press("?") }
      expect is_at_start_of_help(tab) and not is_in_view(tab, "Back to the garden")

      for _ in 0..(if key == "down" { 30 } else { 3 }) { tab.press(key) }
      expect becomes_true(2s, () => is_in_view(tab, "Back to the garden"))
      tab.press("escape")
    }
  }
}

// The book is for choosing from, so it opens with the focus on its newest entry instead.
test "each leaflet that's for reading opens at its title, on a screen of any shape" {
  set_time_limit(10m)
  tab = open_tab("/")
  leaflet = each("Accounts", "How to play")
  for width in [320, 568, 844, 1280] {
    for height in [260, 320, 390, 568, 800] {
      tab.resize(width, height)
      tab.click(leaflet)
      expect is_in_view(tab, css("dialog h2"))
      tab.press("escape")
    }
  }
}
